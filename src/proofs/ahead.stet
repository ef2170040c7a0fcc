// Shows that no drop gains less age than a lot has ahead of it, and that some drop gains just that.
part of ahead

spec fn are_half_days_ahead(trail: Trail, ahead: [Int], first: Int) -> Bool {
  ahead.size == trail.lots.size
    and ahead[ahead.size - 1] == 0
    and every half_days in ahead { half_days >= 0 }
    and every into in max(first, 0)..ahead.size {
      every source in trail.lots[into].sources {
        is_no_more_than_via(trail, ahead, source.lot, into)
      }
    }
}

spec fn is_no_more_than_via(trail: Trail, ahead: [Int], from: Int, into: Int) -> Bool {
  0 <= from < into < ahead.size == trail.lots.size
    and ahead[from]
      <= trail.lots[from].stay().half_days_until(trail.lots[into].stay()) + ahead[into]
}

proof fn drop_gains_no_less(trail: Trail, ahead: [Int], at: Int, drop: [Stay]) {
  require are_half_days_ahead(trail, ahead, 0) and holds(trail.lots, at, drop)
  decreases at

  claim every earlier in 0..ahead.size {
    if is_on_its_way(trail, drop, earlier) {
      ahead[earlier] <= drops.half_days_in_casks(drop) + ahead[at]
    }
  }

  if came_from(trail.lots, at, drop) is some(from) {
    drop_gains_no_less(trail, ahead, from, drop[..drop.size - 1])
  }
}

// Whether a lot's half days ahead are those of a draw from it, by a lot from `first` on.
spec fn has_a_way(trail: Trail, ahead: [Int], from: Int, first: Int) -> Bool {
  any into in max(first, 0)..trail.lots.size { is_via(trail, ahead, from, into) }
}

spec fn is_via(trail: Trail, ahead: [Int], from: Int, into: Int) -> Bool {
  0 <= from < into < ahead.size == trail.lots.size
    and trail.lots[into].draws_on(from)
    and ahead[from]
      == trail.lots[from].stay().half_days_until(trail.lots[into].stay()) + ahead[into]
}

// Whether no lot from `first` on draws on a lot, so that it still has its starting value.
spec fn has_no_way_yet(trail: Trail, ahead: [Int], from: Int, first: Int) -> Bool {
  ahead.get(from) == Int.max_value()
    and every into in max(first, 0)..trail.lots.size { not trail.lots[into].draws_on(from) }
}

proof fn some_drop_gains_no_more(trail: Trail, ahead: [Int], at: Int, drop: [Stay]) {
  require ahead.size == trail.lots.size
    and ahead[ahead.size - 1] == 0
    and holds(trail.lots, at, drop)
  require every from in 0..ahead.size - 1 { has_a_way(trail, ahead, from, 0) }
  decreases trail.lots.size - at
  claim any longer: [Stay] {
    trail.has(longer)
      and drops.half_days_in_casks(longer) == drops.half_days_in_casks(drop) + ahead[at]
  }

  if range_list(0, ahead.size).first_where(it => is_via(trail, ahead, at, it)) is some(into) {
    some_drop_gains_no_more(trail, ahead, into, drop + [trail.lots[into].stay()])
  }
}
