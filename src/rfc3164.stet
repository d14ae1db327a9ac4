// Reads the old style of message (RFC 3164). After its priority, that is:
//
//     Mmm dd hh:mm:ss HOST APP[PROCESS]: TEXT
//
// Devices leave out any of those parts.
import addr
import time
import zone { Zone }
import ./dating
import ./message { Event, host_name }
import ./printable { escape }

const name_bytes = ascii_set_where(c => c is 'a'..='z' | 'A'..='Z' | '0'..='9' | '.' | '-' | '_')

// `event` starts with the time of arrival and the sender's address, which stand if `body` has no
// time or no host.
pub fn parse(body: [u8], take event: Event, local_zone: Zone) -> Event {
  var rest = body

  // With no timestamp, the first word is likelier to be text than a host (RFC 3164, 4.3.2).
  if cut_timestamp(rest, event.time, local_zone) is some((stated, after_stamp)) {
    event.time = stated
    (word, after_word) = cut_word(after_stamp)
    if parse_host(word) is some(host) {
      event.message.host = host
      rest = after_word
    } else {
      rest = after_stamp
    }
  }

  (tag, after_tag) = cut_word(rest)
  if parse_tag(tag) is some((app, process)) {
    event.message.app = escape(app)
    event.message.process = escape(process)
    rest = after_tag
  }

  event.message.text = escape(rest)
  event
}

// Returns the first word, and what follows the space after it.
fn cut_word(bytes: [u8]) -> ([u8], [u8]) {
  (word, rest) = bytes[bytes.skip(0, " ")..].cut(' ')
  (word, rest else bytes[..0])
}

fn cut_timestamp(bytes: [u8], now: Moment, local_zone: Zone) -> (Moment, [u8])? {
  (first, after_first) = cut_word(bytes)

  // Relays such as rsyslog put an RFC 3339 time in an old-style header.
  if time.parse(first) is some(stated) { return (stated, after_first) }

  month_index = try time.month_names.find_where(name => first.equals_no_case_ascii(name[..3]))
  (day, after_day) = cut_word(after_first)
  (clock, rest) = cut_word(after_day)
  today = local_zone.to_local(now).date
  local = zone.LocalTime {
    date: try dating.infer_date(month_index + 1, try day.parse_digits(10), today),
    time: try time.TimeOfDay.parse(clock.strip_suffix(":") else clock),
  }

  (dating.moment_of(local, local_zone, now), rest)
}

// The host may be missing, so this takes only a word that looks like a usual name or an address.
fn parse_host(word: [u8]) -> Text? {
  if word.all(byte => byte.is_digit()) { return none }  // Some devices put the year here.
  is_usual = word.all(byte => name_bytes.has(byte)) or addr.parse(word) is not none
  if is_usual { host_name(word) } else { none }
}

// Reads "app:" or "app[process]:".
fn parse_tag(word: [u8]) -> ([u8], [u8])? {
  (app, bracketed) = (try word.strip_suffix(":")).cut('[')
  if app.is_empty() { return none }
  process = bracketed else return (app, app[..0])
  (app, try process.strip_suffix("]"))
}
