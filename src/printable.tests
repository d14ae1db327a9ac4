expect escape("Tür offen") == "Tür offen"
expect escape("one\ntwo\u{1b}[2J") == `one\x0atwo\x1b[2J`
expect escape(`C:\x0a`) == `C:\\x0a`
expect escape(['T', 0xfc, 'r']) == `T\xfcr`
expect escape("\u{202e}") == `\xe2\x80\xae`

fn unescape(text: [u8]) -> List<u8> {
  match text {
    [] => []
    ['\\', '\\', ..] => concat([text[..1], unescape(text[2..])])
    ['\\', 'x', _, _, ..] => {
      byte = u8(text[2..4].parse_digits(16) else panic("not hex"))
      concat([[byte], unescape(text[4..])])
    }
    else => concat([text[..1], unescape(text[1..])])
  }
}

test "any bytes come out safe to print, and can be recovered" (bytes: List<u8>) {
  text = escape(bytes)
  expect not text.char_list().any(char => char.is_unsafe_to_print())
  expect unescape(text) == bytes
}
