// Shows that each drop of the chosen new make goes through an entry.
part of entries

pub spec fn has_entered(trail: Trail, drop: [Stay], found: [Entry]) -> Bool {
  any entry in found { is_on_its_way(trail, drop, entry.lot) }
}

// Chosen spirit that starts in a lot, or arrives there from tanks alone, has an entry there or is
// passed on.
spec fn is_entered(
  trail: Trail,
  starts: [Bool],
  is_past: [Bool],
  uncasked: [Origin?],
  found: [Entry],
  at: Int,
) -> Bool {
  if not 0 <= at < uncasked.size <= trail.lots.size { return false }
  if not trail.lots.size == starts.size == is_past.size { return false }
  lot = trail.lots[at]
  has_entry = any entry in found { entry.lot == at }
  has_some = starts[at] or any source in lot.sources { uncasked[source.lot] is not none }
  (if starts[at] and is_past[at] { has_entry })
    and (if has_some {
      if lot.vessel is :tank { uncasked[at] is not none } else { has_entry }
    })
}

proof fn drop_has_entered(
  trail: Trail,
  starts: [Bool],
  is_past: [Bool],
  uncasked: [Origin?],
  found: [Entry],
  at: Int,
  drop: [Stay],
) {
  require wood.are_past_casks(trail, is_past) and holds(trail.lots, at, drop)
  require every i in 0..trail.lots.size { is_entered(trail, starts, is_past, uncasked, found, i) }
  require every i, lot in trail.lots {
    if lot.stay() == drop[0] { starts.get(i) == true }
  }

  decreases at

  claim has_entered(trail, drop, found)
    or (trail.lots[at].vessel is :tank and uncasked.get(at) is some(some(_)) and not is_past[at])

  if came_from(trail.lots, at, drop) is some(from) {
    drop_has_entered(trail, starts, is_past, uncasked, found, from, drop[..drop.size - 1])
  }
}
