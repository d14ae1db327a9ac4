// A number of messages, with the earliest and the latest of their times.
pub data Tally { count: Int, first: Moment, last: Moment } where count >= 1, first <= last

pub fn Tally.one(time: Moment) -> Tally { Tally { count: 1, first: time, last: time } }

// Datagrams can arrive out of order, so either side may hold the first time.
pub fn Tally.plus(self, other: Tally) -> Tally {
  claim result.count == @count + other.count
  claim result.first <= @first and result.first <= other.first
  claim result.last >= @last and result.last >= other.last

  // No time is made up.
  claim result.first == @first or result.first == other.first
  claim result.last == @last or result.last == other.last

  Tally {
    count: @count + other.count,
    first: min(@first, other.first),
    last: max(@last, other.last),
  }
}
