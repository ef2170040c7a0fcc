import time
import ./fixtures { date }

fn days_of_age(since: Date, until: Date) -> Int { whole_days(half_days_of_age(since, until)) }

fn years(since: Str, until: Str) -> Int { whole_years(days_of_age(date(since), date(until))) }

test "an age is reached on the anniversary, whichever leap days come between" {
  expect years("2010-03-01", "2020-02-29") == 9
  expect years("2010-03-01", "2020-03-01") == 10
  expect years("2012-03-01", "2022-02-28") == 9
  expect years("2012-03-01", "2022-03-01") == 10
}

test "a fill on 29 February comes of age on that date, or on 1 March in a year without one" {
  expect years("2012-02-29", "2015-02-28") == 2
  expect years("2012-02-29", "2015-03-01") == 3
  expect years("2012-02-29", "2016-02-28") == 3
  expect years("2012-02-29", "2016-02-29") == 4
  expect years("2012-02-29", "2016-03-01") == 4
}

test "the ends of the calendar" {
  expect years("0000-01-01", "9999-12-31") == 9999
  expect days_of_age(date("9999-12-31"), date("0000-01-01")) == 0
  expect days_of_age(date("2012-02-29"), date("2012-02-29")) == 0
}

test "days of age never exceed the days that passed" (since: Date, until: Date) {
  expect days_of_age(since, until) <= max(time.days_between(since, until), 0)
}

test "splitting a stay changes nothing" (a: Date, b: Date, c: Date) {
  dates = [a, b, c].sorted()
  expect half_days_of_age(dates[0], dates[1]) + half_days_of_age(dates[1], dates[2])
    == half_days_of_age(dates[0], dates[2])
}

test "spirit comes of age sooner by the half days that it had" {
  expect comes_of_age(date("2010-05-01"), 0, 12) == date("2022-05-01")
  expect comes_of_age(date("2023-12-31"), 2 * (3 * 365 - 59), 3) == date("2024-02-28")
  expect comes_of_age(date("2023-12-31"), 2 * (3 * 365 - 59) - 1, 3) == date("2024-02-29")
  expect comes_of_age(date("2022-12-31"), 2 * (3 * 365 - 59) - 1, 3) == date("2023-03-01")
  expect comes_of_age(date("2023-12-31"), 2 * (3 * 365 - 60), 3) == date("2024-03-01")
  expect comes_of_age(date("2012-02-29"), 0, 4) == date("2016-02-29")
}

test "no spirit comes of age after the calendar ends" {
  expect comes_of_age(date("9987-12-31"), 0, 12) == date("9999-12-31")
  expect comes_of_age(date("9988-01-01"), 0, 12) is none
  expect comes_of_age(date("0000-01-01"), 2, 10_000) == date("9999-12-31")
  expect comes_of_age(date("0000-01-01"), 1, 10_000) is none
  expect comes_of_age(date("0000-01-01"), 0, each(10_000, 10_001, Int.max_value())) is none
}

test "every day of a year can be the one on which spirit comes of age" {
  for since in [date("2022-12-31"), date("2023-12-31"), date("2024-02-29")] {
    for short in 1..=730 {
      on = comes_of_age(since, 730 - short, 1) else panic("it's within a year")
      eve = on.plus_days(-1) else panic("it's after `since`")
      expect half_days_of_age(since, eve) < short <= half_days_of_age(since, on) <= short + 1
    }
  }
}
