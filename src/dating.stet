// Dates an old-style timestamp, which has no year and no time zone.
import time
import zone { Zone }

// Returns the year that puts `month` in the twelve months that end with next month. Messages are
// about the past, but a device's clock may run a little ahead, even over New Year.
pub fn infer_year(month: time.Month, today: time.Date) -> Int {
  // A December message received in January is dated to the year just ended.
  claim if month == 12 and today.month == 1 { result == today.year - 1 }
  claim if month == today.month { result == today.year }

  // No message is dated past next month, or more than ten months back.
  claim -10 <= (result - today.year) * 12 + month - today.month <= 1

  if month == 1 and today.month == 12 { return today.year + 1 }
  if month > today.month + 1 { today.year - 1 } else { today.year }
}

// Returns none if the inferred year has no such day, as most have no February 29.
pub fn infer_date(month: time.Month, day: Int, today: time.Date) -> time.Date? {
  claim if result is some(date) {
    date.year == infer_year(month, today) and date.month == month and date.day == day
  }

  time.Date.of(infer_year(month, today), month, day)
}

// When the clocks change, a local time can mean two moments. This takes the one nearer to `now`.
pub fn moment_of(local: zone.LocalTime, local_zone: Zone, now: Moment) -> Moment {
  match local_zone.to_moment(local) {
    :unique(moment) => moment
    :ambiguous(earlier, later) | :skipped(earlier, later) => {
      if now - earlier <= later - now { earlier } else { later }
    }
  }
}
