// A number of messages, with the earliest and the latest of their times.
pub data Tally { count: Int, first: Moment, last: Moment } where count >= 1, first <= last

pub fn Tally.one(time: Moment) -> Tally {
  claim result.count == 1 and result.first == time and result.last == time

  Tally { count: 1, first: time, last: time }
}

// Whether this counts exactly the messages of `a` and `b`. No time is lost, and none is made up.
pub spec fn Tally.is_sum_of(self, a: Tally, b: Tally) -> Bool {
  @count == a.count + b.count
    and (@first <= a.first and @first <= b.first and (@first == a.first or @first == b.first))
    and (@last >= a.last and @last >= b.last and (@last == a.last or @last == b.last))
}

// Whether this has at least as many messages as `part`, and its times reach as far both ways.
pub spec fn Tally.covers(self, part: Tally) -> Bool {
  @count >= part.count and @first <= part.first and @last >= part.last
}

// Datagrams can arrive out of order, so either side may hold the first time.
pub fn Tally.plus(self, other: Tally) -> Tally {
  claim result.is_sum_of(self, other)

  Tally {
    count: @count + other.count,
    first: min(@first, other.first),
    last: max(@last, other.last),
  }
}
