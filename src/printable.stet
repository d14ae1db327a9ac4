// Turns a sender's bytes into text that's safe to put on one line of a terminal.

// Whether the text has no line ending, no other control character, and no change of direction.
pub spec fn is_printable(text: Str) -> Bool {
  every char in text.chars { not char.is_unsafe_to_print() }
}

// Writes a backslash as `\\`, and each byte of an unsafe character or of invalid UTF-8 as `\xNN`.
// Nothing is lost, so different messages never come out the same and fold by mistake.
pub fn escape(bytes: [u8]) -> Text {
  claim is_printable(result)

  var text = "", at = 0
  while at < bytes.size {
    if bytes.decode_char(at) is some((char, size)) and not char.is_unsafe_to_print() {
      if char == '\\' { text.push('\\') }
      text.push_char(char)
      at += size
    } else {
      text.add("\\x{bytes[at].hex(2)}")
      at += 1
    }
  }

  text
}
