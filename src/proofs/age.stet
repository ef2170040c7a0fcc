// Shows that the least age at each lot is the least over all the drops in it, and that a bottle is
// old enough on a day just when the lots that it draws on are.
part of age

spec fn is_youngest(trail: Trail, ages: [Int], at: Int) -> Bool {
  lot = trail.lots.get(at) else return false
  age = ages.get(at) else return false
  if lot.stay().is_start() { return age == 0 }

  age >= 0
    and every source in lot.sources { age <= age_on(trail, ages, source.lot, lot.since) }
    and any source in lot.sources { age == age_on(trail, ages, source.lot, lot.since) }
}

// The half days of age of the youngest spirit in a lot, if it stays there until some day.
spec fn age_on(trail: Trail, ages: [Int], at: Int, day: Date) -> Int {
  lot = trail.lots.get(at) else return 0
  (ages.get(at) else 0) + lot.half_days_added(day)
}

proof fn no_drop_is_younger(trail: Trail, ages: [Int], at: Int, drop: [Stay]) {
  require ages.size == trail.lots.size and every i in 0..ages.size { is_youngest(trail, ages, i) }
  decreases drop.size

  claim if holds(trail.lots, at, drop) { ages[at] <= half_days_in_casks(drop) }

  if came_from(trail.lots, at, drop) is some(from) {
    no_drop_is_younger(trail, ages, from, drop[..drop.size - 1])
  }
}

proof fn some_drop_is_as_young(trail: Trail, ages: [Int], at: Int) {
  require ages.size == trail.lots.size and every i in 0..ages.size { is_youngest(trail, ages, i) }
  require 0 <= at < ages.size
  decreases at

  claim any drop: [Stay] {
    holds(trail.lots, at, drop) and ages[at] == half_days_in_casks(drop)
  }

  lot = trail.lots[at]
  if lot.stay().is_start() {
    prove holds(trail.lots, at, [lot.stay()]) and half_days_in_casks([lot.stay()]) == 0
  } else if lot.sources.first_where(it => ages[at] == age_on(trail, ages, it.lot, lot.since))
      is some(source) {
    some_drop_is_as_young(trail, ages, source.lot)
    prove every drop: [Stay] {
      if holds(trail.lots, source.lot, drop) and ages[source.lot] == half_days_in_casks(drop) {
        holds(trail.lots, at, drop + [lot.stay()])
          and ages[at] == half_days_in_casks(drop + [lot.stay()])
      }
    }
  }
}

spec fn is_too_young(trail: Trail, years: Int) -> Bool {
  any drop: [Stay] { trail.has(drop) and days_in_casks(drop) < 365 * years }
}

spec fn is_old_enough_on(trail: Trail, years: Int, day: Date) -> Bool {
  every drop: [Stay] {
    if trail.has(drop) { drops.days_if_bottled_on(drop, day) >= 365 * years }
  }
}

spec fn are_of_age(trail: Trail, ages: [Int], sources: [Source], years: Int, day: Date) -> Bool {
  every source in sources { age_on(trail, ages, source.lot, day) >= 2 * 365 * years }
}

spec fn is_first_day(
  trail: Trail,
  ages: [Int],
  sources: [Source],
  years: Int,
  first: Date?,
) -> Bool {
  bottled = trail.lots[trail.lots.size - 1].since
  on = first else return are_of_age(trail, ages, sources, years, bottled)
  bottled < on and every day: Date { are_of_age(trail, ages, sources, years, day) == (on <= day) }
}

// Whatever day it's bottled on, the youngest drop is the youngest of one of the bottle's sources.
proof fn sources_set_the_age(trail: Trail, ages: [Int], years: Int, day: Date) {
  require ages.size == trail.lots.size and every i in 0..ages.size { is_youngest(trail, ages, i) }
  require not trail.has_gap()

  spec last = trail.lots.size - 1
  spec sources = trail.lots[last].sources
  claim is_old_enough_on(trail, years, day) == are_of_age(trail, ages, sources, years, day)

  if sources.first_where(it => age_on(trail, ages, it.lot, day) < 2 * 365 * years) is some(source) {
    some_drop_is_as_young(trail, ages, source.lot)
    prove every drop: [Stay] {
      if holds(trail.lots, source.lot, drop) and ages[source.lot] == half_days_in_casks(drop) {
        trail.has(drop + [trail.lots[last].stay()])
          and drops.days_if_bottled_on(drop + [trail.lots[last].stay()], day) < 365 * years
      }
    }
  } else {
    prove every drop: [Stay] {
      if trail.has(drop) { drops.days_if_bottled_on(drop, day) >= 365 * years }
    } by {
      if came_from(trail.lots, last, drop) is some(from) {
        no_drop_is_younger(trail, ages, from, drop[..drop.size - 1])
      }
    }
  }
}
