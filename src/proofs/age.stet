// Shows that the least age at each lot is the least over all the routes to it.
part of age

spec fn is_youngest(trail: Trail, ages: [Int], at: Int) -> Bool {
  lot = trail.lots.get(at) else return false
  age = ages.get(at) else return false
  if lot.new_make is not none or lot.gap is not none { return age == 0 }

  age >= 0
    and every source in lot.sources { age <= on_arrival(trail, ages, source.lot, lot) }
    and any source in lot.sources { age == on_arrival(trail, ages, source.lot, lot) }
}

spec fn on_arrival(trail: Trail, ages: [Int], from: Int, into: Lot) -> Int {
  lot = trail.lots.get(from) else return 0
  (ages.get(from) else 0) + lot.days_added(into.since)
}

proof fn no_route_is_younger(trail: Trail, ages: [Int], route: [Int]) {
  require ages.size == trail.lots.size and every at in 0..ages.size { is_youngest(trail, ages, at) }

  claim if trail.is_route(route) { ages[route[route.size - 1]] <= trail.days_in_casks(route) }

  if route.size > 1 { no_route_is_younger(trail, ages, route[..route.size - 1]) }
}

spec fn youngest_source(trail: Trail, ages: [Int], at: Int) -> Int? {
  lot = try trail.lots.get(at)
  if lot.new_make is not none or lot.gap is not none { return none }
  age = try ages.get(at)
  found = try lot.sources.find_where(source => age == on_arrival(trail, ages, source.lot, lot))
  lot.sources[found].lot
}

spec fn youngest_route(trail: Trail, ages: [Int], at: Int) -> [Int] {
  decreases at
  claim 0 < result.size <= max(at, 0) + 1 and result[result.size - 1] == at

  if youngest_source(trail, ages, at) is some(from) and 0 <= from < at {
    youngest_route(trail, ages, from) + [at]
  } else {
    [at]
  }
}

proof fn route_is_as_young(trail: Trail, ages: [Int], at: Int) {
  require ages.size == trail.lots.size and every i in 0..ages.size { is_youngest(trail, ages, i) }
  require 0 <= at < ages.size
  decreases at

  claim trail.is_route(youngest_route(trail, ages, at))
  claim ages[at] == trail.days_in_casks(youngest_route(trail, ages, at))

  if youngest_source(trail, ages, at) is some(from) { route_is_as_young(trail, ages, from) }
}
