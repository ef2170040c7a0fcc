// Shows that the least age at each lot is the least over all the drops in it.
part of age

spec fn is_youngest(trail: Trail, ages: [Int], at: Int) -> Bool {
  lot = trail.lots.get(at) else return false
  age = ages.get(at) else return false
  if lot.new_make is not none or lot.gaps.size > 0 { return age == 0 }

  age >= 0
    and every source in lot.sources { age <= on_arrival(trail, ages, source.lot, lot) }
    and any source in lot.sources { age == on_arrival(trail, ages, source.lot, lot) }
}

spec fn on_arrival(trail: Trail, ages: [Int], from: Int, into: Lot) -> Int {
  lot = trail.lots.get(from) else return 0
  (ages.get(from) else 0) + lot.days_added(into.since)
}

proof fn no_drop_is_younger(trail: Trail, ages: [Int], at: Int, drop: [Stay]) {
  require ages.size == trail.lots.size and every i in 0..ages.size { is_youngest(trail, ages, i) }
  decreases drop.size

  claim if holds(trail.lots, at, drop) { ages[at] <= days_in_casks(drop) }

  if came_from(trail.lots, at, drop) is some(from) {
    no_drop_is_younger(trail, ages, from, drop[..drop.size - 1])
  }
}

proof fn some_drop_is_as_young(trail: Trail, ages: [Int], at: Int) {
  require ages.size == trail.lots.size and every i in 0..ages.size { is_youngest(trail, ages, i) }
  require 0 <= at < ages.size
  decreases at

  claim any drop: [Stay] {
    holds(trail.lots, at, drop) and ages[at] == days_in_casks(drop)
  }

  lot = trail.lots[at]
  if lot.stay().is_start() {
    prove holds(trail.lots, at, [lot.stay()]) and days_in_casks([lot.stay()]) == 0
  } else if lot.sources.first_where(it => ages[at] == on_arrival(trail, ages, it.lot, lot))
      is some(source) {
    some_drop_is_as_young(trail, ages, source.lot)
    prove every drop: [Stay] {
      if holds(trail.lots, source.lot, drop) and ages[source.lot] == days_in_casks(drop) {
        holds(trail.lots, at, drop + [lot.stay()])
          and ages[at] == days_in_casks(drop + [lot.stay()])
      }
    }
  }
}
