// Finds the age of the youngest spirit in a bottling, and when it would be old enough.
part proofs/age

import time { Date }
import ./calendar
import ./drops { Stay, days_in_casks, half_days_in_casks }
import ./trail { Lot, Source, Trail, came_from, holds }

// The age in whole years that a label may state, which is none if the trail has a gap.
pub fn stated_age(trail: Trail) -> Int? {
  claim (result is none) == any drop: [Stay] { trail.has(drop) and drops.has_gap(drop) }
  claim every drop: [Stay] {
    if result is some(years) and trail.has(drop) { 365 * years <= days_in_casks(drop) }
  }

  claim if result is some(years) {
    any drop: [Stay] { trail.has(drop) and days_in_casks(drop) < 365 * (years + 1) }
  }

  if trail.has_gap() { return none }
  calendar.whole_years(youngest_days(trail))
}

// The days of age of the youngest spirit in the bottle. Amounts play no part in it.
pub fn youngest_days(trail: Trail) -> Int {
  claim result >= 0
  claim every drop: [Stay] {
    if trail.has(drop) { result <= days_in_casks(drop) }
  }

  claim any drop: [Stay] { trail.has(drop) and result == days_in_casks(drop) }

  ages = youngest_ages(trail)
  prove every drop: [Stay] {
    if trail.has(drop) { ages[trail.bottle()] <= half_days_in_casks(drop) }
  } by {
    no_drop_is_younger(trail, ages, trail.bottle(), drop)
  }

  proof some_drop_is_as_young(trail, ages, trail.bottle())
  calendar.whole_days(ages[trail.bottle()])
}

// The first day on which all the spirit would be this old, if it waited in the containers that the
// bottling draws from. This is none if it's old enough already, or if no date would do.
pub fn old_enough_on(trail: Trail, years: Int) -> Date? {
  claim if trail.has_gap() { result is none }
  claim if not trail.has_gap() and is_too_young(trail, years) {
    every day: Date {
      is_old_enough_on(trail, years, day) == (result is some(on) and on <= day)
    }
  }

  if trail.has_gap() { return none }

  ages = youngest_ages(trail)
  bottle = trail.lots[trail.bottle()]
  prove every day: Date {
    is_old_enough_on(trail, years, day) == are_of_age(trail, ages, bottle.sources, years, day)
  } by {
    sources_set_the_age(trail, ages, years, day)
  }

  var latest: Date? = none
  for done, source in bottle.sources {
    // `latest` is when the sources so far are all of age, unless they are by the bottling.
    invariant is_first_day(trail, ages, bottle.sources[..done], years, latest)

    lot = trail.lots[source.lot]
    days = calendar.whole_days(ages[source.lot] + lot.half_days_added(bottle.since))
    if calendar.whole_years(days) >= years { continue }

    // Spirit gets no older in a tank, however long it waits.
    if not lot.is_cask() { return none }

    on = try calendar.comes_of_age(lot.since, ages[source.lot], years)
    latest = max(on, latest else on)
  }

  latest
}

// For each lot, the age of its youngest spirit on its first day, in half days.
fn youngest_ages(trail: Trail) -> List<Int> {
  claim result.size == trail.lots.size
  claim every at in 0..result.size { is_youngest(trail, result, at) }

  var ages = List<Int>()
  for at in 0..trail.lots.size {
    // Each age so far is the least of what arrived in its lot. The lemmas take that to drops.
    invariant ages.size == at and every done in 0..at { is_youngest(trail, ages, done) }

    ages.push(youngest_on_entry(trail, ages, at))
  }

  ages
}

// The age of the youngest spirit in a lot on its first day, given that of each earlier lot.
fn youngest_on_entry(trail: Trail, ages: [Int], at: Size) -> Int {
  require at < trail.lots.size and ages.size == at

  lot = trail.lots[at]
  if lot.is_start() { return 0 }
  arriving =
    lot.sources.map(source => ages[source.lot] + trail.lots[source.lot].half_days_added(lot.since))
  arriving.min() else panic("a lot where no spirit starts has a source")
}
