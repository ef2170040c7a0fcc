// Counts days of age so that 365 of them always make a year.
//
// A spirit's age is a sum of separate stays, so it has no one anniversary. Leaving out 29 February
// lets the stays be added up, and still has one unbroken stay come of age on its anniversary.
import time { Date }

pub const days_per_year = 365
const years_in_calendar = 10_000

// The days of age from one date to another, which are none if `until` isn't later.
pub fn days_of_age(since: Date, until: Date) -> Int {
  claim result >= 0

  // Spirit that's filled on 29 February starts to age on 1 March, and spirit that's drawn on that
  // day stopped on 28 February.
  end = if is_leap_day(until) { day_number(until) - 1 } else { day_number(until) }
  max(end - day_number(since), 0)
}

pub fn whole_years(days: Int) -> Int { days / days_per_year }

// The first day on which spirit is this many years old, if it had `days` of age when its stay
// began. This is none if that's after the calendar's last day, 9999-12-31.
pub fn comes_of_age(since: Date, days: Int, years: Int) -> Date? {
  require 0 <= days and whole_years(days) < years
  claim every until: Date {
    (days + days_of_age(since, until) >= 365 * years) == (result is some(on) and on <= until)
  }

  years_left = years - whole_years(days)
  if years_left > years_in_calendar { return none }
  date_numbered(day_number(since) + days_per_year * years_left - days % days_per_year)
}

// A year of age is reached on the anniversary, and never before it.
pub proof fn years_end_on_anniversaries(since: Date, until: Date, years: Int) {
  require years >= 1

  spec is_reached = days_of_age(since, until) >= 365 * years
  spec is_due = until.year > since.year + years
    or (until.year == since.year + years
      and (until.month > since.month or (until.month == since.month and until.day >= since.day)))

  claim is_reached == is_due
}

pub proof fn splitting_changes_nothing(since: Date, middle: Date, until: Date) {
  require since.day_number() <= middle.day_number() <= until.day_number()

  claim days_of_age(since, middle) + days_of_age(middle, until) == days_of_age(since, until)
}

fn is_leap_day(date: Date) -> Bool { date.month == 2 and date.day == 29 }

const days_before_month = [0, 31, 59, 90, 120, 151, 181, 212, 243, 273, 304, 334]

// 29 February and 1 March have the same number.
fn day_number(date: Date) -> Int {
  days_per_year * date.year + days_before_month[date.month - 1] + date.day
}

// The date that has this number, and isn't 29 February.
fn date_numbered(number: Int) -> Date? {
  require number >= 1
  claim (result is none) == (number > 365 * 10_000)
  claim if result is some(date) { day_number(date) == number and not is_leap_day(date) }

  year = (number - 1) / days_per_year
  day_of_year = number - days_per_year * year
  month = days_before_month.count(before => before < day_of_year)
  Date.of(year, month, day_of_year - days_before_month[month - 1])
}
