// Tries every length for each star.
fn slowly_matches(pattern: [u8], field: [u8]) -> Bool {
  first = pattern.first() else return field.is_empty()
  if first == '*' {
    return slowly_matches(pattern[1..], field)
      or (not field.is_empty() and slowly_matches(pattern, field[1..]))
  }

  field.first() == first.lower_ascii() and slowly_matches(pattern[1..], field[1..])
}

fn all_words(letters: [Str], max_size: Int) -> List<Text> {
  if max_size == 0 { return [""] }
  shorter = all_words(letters, max_size - 1)
  var words = shorter.flat_map(word => letters.map(letter => "{word}{letter}"))
  words.push("")
  words
}

test "only a star is special, in every short pattern" {
  fields = all_words(["a", "?", `\`, "é"], 3)
  for text in all_words(["*", "A", "?", `\`, "é"], 4) {
    pattern = Pattern(text)
    for field in fields { expect pattern.matches(field) == slowly_matches(text, field) }
  }
}

expect Pattern("[ab]").matches("[ab]") and not Pattern("[ab]").matches("a")
expect not Pattern("É").matches("é")
expect not Pattern("{"*a".repeat(2_000)}*b*").matches("a".repeat(65_536))
