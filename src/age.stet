// Finds the age of the youngest spirit in a bottling.
part proofs/age

import ./calendar
import ./drops { Stay, days_in_casks }
import ./trail { Lot, Trail, came_from, holds }

// The age in whole years that a label may state, which is none if the trail has a gap.
pub fn stated_age(trail: Trail) -> Int? {
  claim (result is none) == any lot in trail.lots { lot.gaps.size > 0 }
  claim (result is none) == any drop: [Stay] { trail.has(drop) and drops.has_gap(drop) }
  claim every drop: [Stay] {
    if result is some(years) and trail.has(drop) { 365 * years <= days_in_casks(drop) }
  }

  claim if result is some(years) {
    any drop: [Stay] { trail.has(drop) and days_in_casks(drop) < 365 * (years + 1) }
  }

  if trail.has_gap() { return none }
  calendar.whole_years(youngest_days(trail))
}

// The days of age of the youngest spirit in the bottle. Amounts play no part in it.
pub fn youngest_days(trail: Trail) -> Int {
  claim result >= 0
  claim every drop: [Stay] {
    if trail.has(drop) { result <= days_in_casks(drop) }
  }

  claim any drop: [Stay] { trail.has(drop) and result == days_in_casks(drop) }

  var ages = List<Int>()
  for at in 0..trail.lots.size {
    // Each age so far is the least of what arrived in its lot. The lemmas take that to drops.
    invariant ages.size == at and every done in 0..at { is_youngest(trail, ages, done) }

    ages.push(youngest_on_entry(trail, ages, at))
  }

  prove every drop: [Stay] {
    if trail.has(drop) { ages[trail.bottle()] <= days_in_casks(drop) }
  } by {
    no_drop_is_younger(trail, ages, trail.bottle(), drop)
  }

  proof some_drop_is_as_young(trail, ages, trail.bottle())
  ages[trail.bottle()]
}

// The age of the youngest spirit in a lot on its first day, given that of each earlier lot.
fn youngest_on_entry(trail: Trail, ages: [Int], at: Size) -> Int {
  require at < trail.lots.size and ages.size == at

  lot = trail.lots[at]
  if lot.new_make is not none or lot.gaps.size > 0 { return 0 }
  arriving =
    lot.sources.map(source => ages[source.lot] + trail.lots[source.lot].days_added(lot.since))
  arriving.min() else panic("a lot that has no new make and no gap has a source")
}
