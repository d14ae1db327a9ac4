// Makes an Event of whatever a device sends. Nothing is refused: what can't be understood is kept
// as text, under the sender's address and the time that it arrived.
import zone { Zone }
import ./dating { Stamp }
import ./message { Event, Facility, Message, Severity }
import ./printable { is_printable }
import ./rfc3164
import ./rfc5424

pub const max_message_size = 65_536  // more than any datagram holds

type Priority = Int where 0 <= it <= 191

const default_priority: Priority = 13  // user.notice, from RFC 3164, 4.3.3

const line_endings = ascii_set("\r\n\0")

pub data Arrival { sender: Text, time: Moment, is_truncated: Bool = false }

// The size of the priority that the frame begins with, such as 4 for "<34>", or 0 if there's none.
spec fn priority_size(frame: [u8]) -> Int {
  [3, 4, 5].first_where(size => is_priority(frame, size)) else 0
}

spec fn is_priority(frame: [u8], size: Int) -> Bool {
  3 <= size <= frame.size
    and frame[0] == '<'
    and frame[size - 1] == '>'
    and frame[1..size - 1].parse_digits(10) is some(code)
    and code <= 191
}

spec fn without_line_endings(bytes: [u8]) -> [u8] {
  last = bytes.find_last_where(byte => byte is not '\r' | '\n' | '\0') else return []
  bytes[..last + 1]
}

spec fn body_of(frame: [u8]) -> [u8] { without_line_endings(frame[priority_size(frame)..]) }

// The timestamp, if one in the usual layout comes first in the frame, apart from any priority.
spec fn usual_stamp_in(frame: [u8]) -> Stamp? { rfc3164.usual_stamp(body_of(frame)) }

// Returns none only if the frame has nothing in it but line endings.
pub fn event_of(frame: [u8], arrival: Arrival, local_zone: Zone) -> Event? {
  // A December message received in January is dated to the year just ended.
  claim if usual_stamp_in(frame) is some(stamp)
      and stamp.month == 12
      and dating.year_just_ended(arrival.time, local_zone) is some(year) {
    result is some(event) and stamp.is_at(event.time, year, local_zone)
  }

  // A time that says UTC isn't shifted, whatever the local zone is, unless it's dated on arrival.
  claim if usual_stamp_in(frame) is some(stamp)
      and not stamp.is_dated_on_arrival(local_zone, arrival.time)
      and stamp.utc_moment(local_zone, arrival.time) is some(moment) {
    result is some(event) and event.time == moment
  }

  // Apart from December's, a message from a clock that isn't set is dated on arrival, in any zone.
  claim if usual_stamp_in(frame) is some(stamp)
      and stamp.is_dated_on_arrival(local_zone, arrival.time) {
    result is some(event) and event.time == arrival.time
  }

  claim if is_printable(arrival.sender) and result is some(event) { event.message.is_printable() }

  line = frame[..(try frame.find_last_where(byte => not line_endings.has(byte))) + 1]
  (priority, body) = cut_priority(line) else (default_priority, line)

  // The claims drop the priority first, and the code drops the line endings first. This step shows
  // that both come to the same body, and that it can't begin with RFC 5424's "1 ".
  prove if usual_stamp_in(frame) is not none {
    body == body_of(frame) and (body[0].is_letter() or body[0] == '*')
  }

  defaults = Event {
    time: arrival.time,
    message: Message {
      host: arrival.sender,
      sender: arrival.sender,
      facility: Facility.all[priority / 8],
      severity: Severity.all[priority % 8],
      is_truncated: arrival.is_truncated,
    },
  }

  rfc5424.parse(body, defaults) else rfc3164.parse(body, defaults, local_zone)
}

// Splits "<34>rest" into 34 and "rest".
fn cut_priority(line: [u8]) -> (Priority, [u8])? {
  (digits, rest) = (try line.strip_prefix("<")).cut('>')
  if digits.size > 3 { return none }
  (try Priority.of(try digits.parse_digits(10)), try rest)
}
