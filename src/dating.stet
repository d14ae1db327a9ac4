// Dates an old-style timestamp, which seldom has a year or a time zone.
import time
import zone { Zone }

// Returns the year that puts `month` in the twelve months that end with next month. Messages are
// about the past, but a device's clock may run a little ahead, even over New Year.
pub fn infer_year(month: time.Month, today: time.Date) -> Int {
  // A December message received in January is dated to the year just ended.
  claim if month == 12 and today.month == 1 { result == today.year - 1 }
  claim if month == today.month { result == today.year }

  // No message is dated past next month, or more than ten months back.
  claim -10 <= (result - today.year) * 12 + month - today.month <= 1

  if month == 1 and today.month == 12 { return today.year + 1 }
  if month > today.month + 1 { today.year - 1 } else { today.year }
}

// Returns none if the inferred year has no such day, as most have no February 29.
fn infer_date(month: time.Month, day: Int, today: time.Date) -> time.Date? {
  claim if result is some(date) {
    date.year == infer_year(month, today) and date.month == month and date.day == day
  }

  time.Date.of(infer_year(month, today), month, day)
}

// What an old-style timestamp says. The day may be one that the month doesn't have.
pub data Stamp {
  year: Int? = none,
  month: time.Month,
  day: Int,
  time: time.TimeOfDay,
  is_utc: Bool,  // The name of any other zone, such as CST, is ambiguous and isn't used.
  is_clock_unset: Bool = false,
}

// Whether `moment` is when the clocks showed the stamp in that year: those of UTC if it says so,
// and otherwise the local ones. If they skipped it, it's only near.
pub spec fn Stamp.is_at(self, moment: Moment, year: Int, local_zone: Zone) -> Bool {
  date = time.Date.of(year, @month, @day) else return false
  if @is_utc { return moment == date.at(@time) }

  local = zone.LocalTime { date, time: @time }
  local.is_near(moment)
    and (local_zone.shows(moment, local)
      or every other: Moment { not local_zone.shows(other, local) })
}

// Returns the year that has just ended, if it's January in the zone. The calendar's first two
// years are left out.
pub spec fn year_just_ended(now: Moment, local_zone: Zone) -> Int? {
  today = local_zone.to_local(now).date
  if today.month == 1 and today.year > 1 { today.year - 1 } else { none }
}

// The moment that a stamp with no year states, if it says UTC and the inferred year has its day.
pub spec fn Stamp.utc_moment(self, local_zone: Zone, now: Moment) -> Moment? {
  if @year is not none or not @is_utc { return none }
  year = infer_year(@month, local_zone.to_local(now).date)
  (try time.Date.of(year, @month, @day)).at(@time)
}

// The year that the stamp gives, or else the one that's inferred.
spec fn Stamp.full_year(self, local_zone: Zone, now: Moment) -> Int {
  @year else infer_year(@month, local_zone.to_local(now).date)
}

// Whether the stamp is a real day from a clock that isn't set, and the rule for December doesn't
// cover it.
pub spec fn Stamp.is_dated_on_arrival(self, local_zone: Zone, now: Moment) -> Bool {
  @is_clock_unset
    and time.Date.of(@full_year(local_zone, now), @month, @day) is not none
    and (@year is not none or @month != 12 or local_zone.to_local(now).date.month != 1)
}

// Returns the time to file a message under, if it has this stamp and arrives `now`. Returns none if
// the year, whether stated or inferred, has no such day.
pub fn Stamp.moment(self, local_zone: Zone, now: Moment) -> Moment? {
  claim if @year is none
      and @month == 12
      and 1 <= @day <= 31
      and year_just_ended(now, local_zone) is some(year) {
    result is some(moment) and @is_at(moment, year, local_zone)
  }

  claim if @is_dated_on_arrival(local_zone, now) { result == now }

  // A clock that has been set is believed. The library's claims leave out the calendar's two ends.
  claim if not @is_clock_unset
      and 0 < @full_year(local_zone, now) < 9999
      and result is some(moment) {
    @is_at(moment, @full_year(local_zone, now), local_zone)
  }

  // Whether a stamp can be read doesn't depend on whether its clock is set.
  claim (result is none) == (time.Date.of(@full_year(local_zone, now), @month, @day) is none)

  date = if @year is some(year) {
    try time.Date.of(year, @month, @day)
  } else {
    try infer_date(@month, @day, local_zone.to_local(now).date)
  }

  // A December message received in January is in the year just ended, even if its clock isn't set.
  if @is_clock_unset and not @is_in_december_just_ended(local_zone, now) { return now }
  if @is_utc { return date.at(@time) }
  moment_of(zone.LocalTime { date, time: @time }, local_zone, now)
}

// A stamp that gives its own year doesn't count.
fn Stamp.is_in_december_just_ended(self, local_zone: Zone, now: Moment) -> Bool {
  @year is none and @month == 12 and local_zone.to_local(now).date.month == 1
}

// When the clocks change, a local time can mean two moments. This takes the one nearer to `now`.
fn moment_of(local: zone.LocalTime, local_zone: Zone, now: Moment) -> Moment {
  match local_zone.to_moment(local) {
    :unique(moment) => moment
    :ambiguous(earlier, later) | :skipped(earlier, later) => {
      if now - earlier <= later - now { earlier } else { later }
    }
  }
}
