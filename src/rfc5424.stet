// Reads the new style of message (RFC 5424). After its priority, that is:
//
//     1 TIMESTAMP HOST APP PROCESS MESSAGE-ID STRUCTURED-DATA TEXT
import time
import ./message { Event, host_name, Message }
import ./printable { escape }

const byte_order_mark = "\u{feff}"

// Returns none if `body` isn't in this style. What it leaves out is taken from `defaults`.
pub fn parse(body: [u8], defaults: Event) -> Event? {
  claim if defaults.message.is_printable() and result is some(event) {
    event.message.is_printable()
  }

  (stamp, after_stamp) = try cut_field(try body.strip_prefix("1 "))
  (host, after_host) = try cut_field(after_stamp)
  (app, after_app) = try cut_field(after_host)
  (process, after_process) = try cut_field(after_app)
  (message_id, rest) = try cut_field(after_process)
  (structured_data, text) = cut_structured_data(rest)
  Event {
    time: if stamp.is_empty() { defaults.time } else { try time.parse(stamp) },
    message: Message {
      ..defaults.message,
      host: if host.is_empty() { defaults.message.host } else { try host_name(host) },
      app: escape(app),
      process: escape(process),
      message_id: escape(message_id),
      structured_data: escape(structured_data),
      text: escape(text.strip_prefix(byte_order_mark) else text),
    },
  }
}

// Returns the first field, which is empty if it's the nil value "-", and what follows its space.
fn cut_field(bytes: [u8]) -> ([u8], [u8])? {
  (field, rest) = bytes.cut(' ')
  (if field == "-" { field[..0] } else { field }, try rest)
}

// Returns the structured data and the text. If the first is malformed, all of it is text.
fn cut_structured_data(bytes: [u8]) -> ([u8], [u8]) {
  if bytes == "-" { return (bytes[..0], bytes[..0]) }
  if bytes.strip_prefix("- ") is some(text) { return (bytes[..0], text) }

  var end = 0
  while element_size(bytes[end..]) is some(size) { end += size }
  (bytes[..end], bytes[end..].strip_prefix(" ") else bytes[end..])
}

// Measures the element at the start of `bytes`, such as `[origin ip="10.0.0.1"]`.
fn element_size(bytes: [u8]) -> Size? {
  if not bytes.starts_with("[") { return none }
  var is_quoted = false, is_escaped = false
  for at, byte in bytes {
    match byte {
      _ if is_escaped => is_escaped = false
      '\\' if is_quoted => is_escaped = true
      '"' => is_quoted = not is_quoted
      ']' if not is_quoted => return at + 1
      else => {}
    }
  }

  none
}
