// Shows that a drop which breaks a condition goes through one of its faults.
part of faults

spec fn has_entered(trail: Trail, drop: [Stay], found: [Entry]) -> Bool {
  any entry in found { is_on_its_way(trail, drop, entry.lot) }
}

// Chosen spirit that starts in a lot, or arrives there from tanks alone, has an entry there or is
// passed on.
spec fn is_entered(
  trail: Trail,
  starts: [Bool],
  is_past: [Bool],
  uncasked: [Origin?],
  found: [Entry],
  at: Int,
) -> Bool {
  if not 0 <= at < uncasked.size <= trail.lots.size { return false }
  if not trail.lots.size == starts.size == is_past.size { return false }
  lot = trail.lots[at]
  has_entry = any entry in found { entry.lot == at }
  has_some = starts[at] or any source in lot.sources { uncasked[source.lot] is not none }
  (if starts[at] and is_past[at] { has_entry })
    and (if has_some {
      if lot.vessel is :tank { uncasked[at] is not none } else { has_entry }
    })
}

proof fn drop_has_entered(
  trail: Trail,
  starts: [Bool],
  is_past: [Bool],
  uncasked: [Origin?],
  found: [Entry],
  at: Int,
  drop: [Stay],
) {
  require wood.are_past_casks(trail, is_past) and holds(trail.lots, at, drop)
  require every i in 0..trail.lots.size { is_entered(trail, starts, is_past, uncasked, found, i) }
  require every i, lot in trail.lots {
    if lot.stay() == drop[0] { starts.get(i) == true }
  }

  decreases at

  claim has_entered(trail, drop, found)
    or (trail.lots[at].vessel is :tank and uncasked.get(at) is some(some(_)) and not is_past[at])

  if came_from(trail.lots, at, drop) is some(from) {
    drop_has_entered(trail, starts, is_past, uncasked, found, from, drop[..drop.size - 1])
  }
}

spec fn are_days_ahead(trail: Trail, ahead: [Int], first: Int) -> Bool {
  ahead.size == trail.lots.size
    and ahead[ahead.size - 1] == 0
    and every days in ahead { days >= 0 }
    and every into in max(first, 0)..ahead.size {
      every source in trail.lots[into].sources {
        is_no_more_than_via(trail, ahead, source.lot, into)
      }
    }
}

spec fn is_no_more_than_via(trail: Trail, ahead: [Int], from: Int, into: Int) -> Bool {
  0 <= from < into < ahead.size == trail.lots.size
    and ahead[from] <= trail.lots[from].stay().days_until(trail.lots[into].stay()) + ahead[into]
}

proof fn drop_gains_no_less(trail: Trail, ahead: [Int], at: Int, drop: [Stay]) {
  require are_days_ahead(trail, ahead, 0) and holds(trail.lots, at, drop)
  decreases at

  claim every earlier in 0..ahead.size {
    if is_on_its_way(trail, drop, earlier) {
      ahead[earlier] <= drops.days_in_casks(drop) + ahead[at]
    }
  }

  if came_from(trail.lots, at, drop) is some(from) {
    drop_gains_no_less(trail, ahead, from, drop[..drop.size - 1])
  }
}

spec fn gives_a_finish(trail: Trail, draw: LastDraw, rule: FinishRule) -> Bool {
  every drop: [Stay] {
    if wood.left_by(trail, drop, draw) {
      drops.has_first_wood(drop, rule.types) and drops.days_of_finish(drop, rule.types) >= rule.days
    }
  }
}

spec fn has_casks(trail: Trail, suspects: [Size]) -> Bool {
  every at, lot in trail.lots { lot.vessel is :tank or suspects.has(at) }
}

spec fn has_last_casks(trail: Trail, suspects: [Size]) -> Bool {
  every at in 0..trail.lots.size {
    if wood.is_last_cask(trail, at) { suspects.has(at) }
  }
}
