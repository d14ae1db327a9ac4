// Helpers that the other tests share.
import time
import zone { Zone }
import ./message { Event, Message, Severity }
import ./normalize { Arrival }
import ./state { Room }
import ./tally { Tally }

pub const plenty = Room { runs: 1 << 30, discards: 1 << 30 }

pub fn moment(text: Str) -> Moment { time.parse(text) else panic("not a time") }

pub fn event(host: Str, severity: Severity, text: Str, second: Int = 0) -> Event {
  Event {
    message: Message { host, sender: "10.0.0.9", facility: :user, severity, text },
    time: Moment.from_seconds(second),
  }
}

// The event that the server makes of a frame, which mustn't be empty.
pub fn received(
  frame: [u8],
  time: Moment,
  local_zone: Zone = Zone.new_utc(),
  sender: Str = "10.0.0.9",
) -> Event {
  normalize.event_of(frame, Arrival { sender, time }, local_zone) else panic("the frame is empty")
}

pub fn tally_of(count: Int, first_second: Int, last_second: Int) -> Tally {
  Tally { count, first: Moment.from_seconds(first_second), last: Moment.from_seconds(last_second) }
}
