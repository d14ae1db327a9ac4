// A pattern for a whole field. `*` stands for any characters or none, and ASCII case is ignored.
import glob

pub type Pattern { wildcard: Text }

// The library gives a meaning to a backslash and to "?", which here are ordinary.
pub fn Pattern.new(text: Str) -> Pattern {
  Pattern { wildcard: text.lower_ascii().replace(`\`, `\\`).replace("?", `\?`) }
}

// This takes linear time, however many stars there are.
pub fn Pattern.matches(self, lowercase_field: Str) -> Bool {
  glob.matches_wildcard(@wildcard, lowercase_field)
}
