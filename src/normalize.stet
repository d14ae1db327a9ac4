// Makes an Event of whatever a device sends. Nothing is refused: what can't be understood is kept
// as text, under the sender's address and the time that it arrived.
import zone { Zone }
import ./message { Event, Facility, Message, Severity }
import ./rfc3164
import ./rfc5424

pub const max_message_size = 65_536  // more than any datagram holds

type Priority = Int where 0 <= it <= 191

const default_priority: Priority = 13  // user.notice, from RFC 3164, 4.3.3

const line_endings = ascii_set("\r\n\0")

pub data Arrival { sender: Text, time: Moment, is_truncated: Bool = false }

// Returns none only if the frame has nothing in it but line endings.
pub fn event_of(frame: [u8], arrival: Arrival, local_zone: Zone) -> Event? {
  line = frame[..(try frame.find_last_where(byte => not line_endings.has(byte))) + 1]
  (priority, body) = cut_priority(line) else (default_priority, line)
  defaults = Event {
    time: arrival.time,
    message: Message {
      host: arrival.sender,
      sender: arrival.sender,
      facility: Facility.all[priority / 8],
      severity: Severity.all[priority % 8],
      is_truncated: arrival.is_truncated,
    },
  }

  rfc5424.parse(body, defaults) else rfc3164.parse(body, defaults, local_zone)
}

// Splits "<34>rest" into 34 and "rest".
fn cut_priority(line: [u8]) -> (Priority, [u8])? {
  (digits, rest) = (try line.strip_prefix("<")).cut('>')
  if digits.size > 3 { return none }
  (try Priority.of(try digits.parse_digits(10)), try rest)
}
