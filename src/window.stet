// The times and severities that a reader wants, which every request for messages may narrow.
import ./message { Severity }
import ./tally { Tally }

// An age can reach back further than any timestamp, so no date will do for the default.
const earliest = Moment.epoch() - Duration.from_seconds(Int.max_value())

pub data Window {
  since: Moment = earliest,
  until: Moment? = none,
  severity: Severity = :debug,  // the least severe that's wanted
}

spec fn Window.wants(self, severity: Severity, time: Moment) -> Bool {
  Int(severity) <= Int(@severity) and @since <= time and (@until is not some(end) or time <= end)
}

// Only a tally's first and last times are known, so it matches if the range overlaps that span.
pub fn Window.matches(self, severity: Severity, tally: Tally) -> Bool {
  // No tally is passed over if it may hold a wanted message.
  claim every time: Moment {
    if tally.first <= time <= tally.last and @wants(severity, time) { result }
  }

  if @until is some(until) and tally.first > until { return false }
  tally.last >= @since and severity.rank >= @severity.rank
}

pub fn Window.is_backward(self) -> Bool { @until is some(until) and until < @since }
