import time
import ./fixtures { date }

fn years(since: Str, until: Str) -> Int { whole_years(days_of_age(date(since), date(until))) }

test "an age is reached on the anniversary, whichever leap days come between" {
  expect years("2010-03-01", "2020-02-29") == 9
  expect years("2010-03-01", "2020-03-01") == 10
  expect years("2012-03-01", "2022-02-28") == 9
  expect years("2012-03-01", "2022-03-01") == 10
}

test "a fill on 29 February comes of age on 1 March" {
  expect years("2012-02-29", "2015-02-28") == 2
  expect years("2012-02-29", "2015-03-01") == 3
  expect years("2012-02-29", "2016-02-29") == 3
  expect years("2012-02-29", "2016-03-01") == 4
}

test "the ends of the calendar" {
  expect years("0000-01-01", "9999-12-31") == 9999
  expect days_of_age(date("9999-12-31"), date("0000-01-01")) == 0
  expect days_of_age(date("2012-02-29"), date("2012-02-29")) == 0
}

test "days of age never exceed the days that passed" (since: Date, until: Date) {
  expect days_of_age(since, until) <= max(time.days_between(since, until), 0)
}

test "splitting a stay adds no days" (a: Date, b: Date, c: Date) {
  dates = [a, b, c].sorted()
  expect days_of_age(dates[0], dates[1]) + days_of_age(dates[1], dates[2])
    <= days_of_age(dates[0], dates[2])
}
