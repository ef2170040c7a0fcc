// Counts age so that 365 days of it always make a year.
//
// A spirit's age is a sum of separate stays, so it has no one anniversary. The night before
// 29 February and the night after it each count as half a day, which lets the stays be added up and
// still come to a year on the anniversary. So stays are counted in half days, and only their sum is
// rounded.
import time { Date }

pub const days_per_year = 365
const half_days_per_year = 2 * days_per_year
const years_in_calendar = 10_000

// The half days of age from one date to another, which are none if `until` isn't later.
pub fn half_days_of_age(since: Date, until: Date) -> Int {
  claim result >= 0

  max(half_day_number(until) - half_day_number(since), 0)
}

pub fn whole_days(half_days: Int) -> Int { half_days / 2 }

pub fn whole_years(days: Int) -> Int { days / days_per_year }

// The first day on which spirit is this many years old, if it had `half_days` of age when its stay
// began. This is none if that's after the calendar's last day, 9999-12-31.
pub fn comes_of_age(since: Date, half_days: Int, years: Int) -> Date? {
  require 0 <= half_days and whole_years(whole_days(half_days)) < years
  claim every until: Date {
    (half_days + half_days_of_age(since, until) >= 2 * 365 * years)
      == (result is some(on) and on <= until)
  }

  years_left = years - whole_years(whole_days(half_days))
  if years_left > years_in_calendar { return none }
  half_days_left = half_days_per_year * years_left - half_days % half_days_per_year
  first_date_from(half_day_number(since) + half_days_left)
}

// A year of age is reached on the anniversary, and never before it.
pub proof fn years_end_on_anniversaries(since: Date, until: Date, years: Int) {
  require years >= 1

  spec is_reached = half_days_of_age(since, until) >= 2 * 365 * years
  spec is_due = until.year > since.year + years
    or (until.year == since.year + years
      and (until.month > since.month or (until.month == since.month and until.day >= since.day)))

  claim is_reached == is_due
}

// With the next lemma, this settles the count between any two dates.
pub proof fn only_leap_nights_count_half(evening: Date, morning: Date) {
  require time.days_between(evening, morning) == 1

  spec is_leap_night =
    (evening.month, evening.day) == (2, 29) or (morning.month, morning.day) == (2, 29)
  claim half_days_of_age(evening, morning) == if is_leap_night { 1 } else { 2 }
}

pub proof fn splitting_changes_nothing(since: Date, middle: Date, until: Date) {
  require since.day_number() <= middle.day_number() <= until.day_number()

  claim half_days_of_age(since, middle) + half_days_of_age(middle, until)
    == half_days_of_age(since, until)
}

// 29 February is halfway between 28 February and 1 March.
fn half_day_number(date: Date) -> Int {
  if is_leap_day(date) { 2 * day_number(date) - 1 } else { 2 * day_number(date) }
}

// The first date whose half day number is at least this.
fn first_date_from(number: Int) -> Date? {
  require number >= 1
  claim every date: Date {
    (half_day_number(date) >= number) == (result is some(first) and first <= date)
  }

  date = try date_numbered(number.ceil_div(2))
  leap_day = Date.of(date.year, 2, 29) else return date
  if half_day_number(leap_day) == number { leap_day } else { date }
}

fn is_leap_day(date: Date) -> Bool { date.month == 2 and date.day == 29 }

const days_before_month = [0, 31, 59, 90, 120, 151, 181, 212, 243, 273, 304, 334]

// 29 February and 1 March have the same number.
fn day_number(date: Date) -> Int {
  days_per_year * date.year + days_before_month[date.month - 1] + date.day
}

// The date that has this number, and isn't 29 February.
fn date_numbered(number: Int) -> Date? {
  require number >= 1
  claim (result is none) == (number > 365 * 10_000)
  claim if result is some(date) { day_number(date) == number and not is_leap_day(date) }

  year = (number - 1) / days_per_year
  day_of_year = number - days_per_year * year
  month = days_before_month.count(before => before < day_of_year)
  Date.of(year, month, day_of_year - days_before_month[month - 1])
}
