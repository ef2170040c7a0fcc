// Shows that each drop of the chosen new make has an entry, and that each entry has such a drop.
part of entries

pub spec fn has_entered(trail: Trail, drop: [Stay], found: [Entry]) -> Bool {
  any entry in found {
    is_on_its_way(trail, drop, entry.lot)
      and if drops.first_cask(drop) is some(first) { trail.lots[entry.lot].stay() == first }
  }
}

// Chosen spirit that starts in a lot, or arrives there from tanks alone, has an entry there or is
// passed on. No other lot has an entry or passes any on.
spec fn is_entered(
  trail: Trail,
  starts: [Bool],
  is_past: [Bool],
  uncasked: [Origin?],
  found: [Entry],
  at: Int,
) -> Bool {
  if not 0 <= at < uncasked.size <= trail.lots.size { return false }
  if not trail.lots.size == starts.size == is_past.size { return false }
  lot = trail.lots[at]
  has_entry = any entry in found { entry.lot == at }
  has_some = starts[at] or any source in lot.sources { uncasked[source.lot] is not none }
  (if starts[at] and is_past[at] { has_entry })
    and (if has_some {
      if lot.vessel is :tank { uncasked[at] is not none } else { has_entry }
    })
    and (if has_entry { has_some })
    and (if uncasked[at] is not none { has_some and lot.vessel is :tank })
}

proof fn drop_has_entered(
  trail: Trail,
  starts: [Bool],
  is_past: [Bool],
  uncasked: [Origin?],
  found: [Entry],
  at: Int,
  drop: [Stay],
) {
  require wood.are_past_casks(trail, is_past) and holds(trail.lots, at, drop)
  require every i in 0..trail.lots.size { is_entered(trail, starts, is_past, uncasked, found, i) }
  require every i, lot in trail.lots {
    if lot.stay() == drop[0] { starts.get(i) == true }
  }

  decreases at

  claim has_entered(trail, drop, found) or (drops.first_cask(drop) is none and not is_past[at])
  claim if drops.first_cask(drop) is none { uncasked.get(at) is some(some(_)) }

  if came_from(trail.lots, at, drop) is some(from) {
    drop_has_entered(trail, starts, is_past, uncasked, found, from, drop[..drop.size - 1])
  }
}

proof fn some_drop_is_uncasked(
  trail: Trail,
  starts: [Bool],
  is_past: [Bool],
  uncasked: [Origin?],
  found: [Entry],
  at: Int,
) {
  require every i in 0..trail.lots.size { is_entered(trail, starts, is_past, uncasked, found, i) }
  require every i, lot in trail.lots {
    if starts.get(i) == true { lot.new_make is not none }
  }

  require 0 <= at < trail.lots.size
  require uncasked.get(at) is some(some(_)) or any entry in found { entry.lot == at }
  decreases at
  claim has_uncasked_spirit(trail, at)

  lot = trail.lots[at]
  if starts[at] {
    prove holds(trail.lots, at, [lot.stay()]) and drops.last_cask([lot.stay()]) is none
  } else if lot.sources.first_where(it => uncasked[it.lot] is not none) is some(source) {
    some_drop_is_uncasked(trail, starts, is_past, uncasked, found, source.lot)
    prove every drop: [Stay] {
      if holds(trail.lots, source.lot, drop) and drops.last_cask(drop) is none {
        holds(trail.lots, at, drop + [lot.stay()]) and drops.last_cask(drop + [lot.stay()]) is none
      }
    }
  }
}

proof fn uncasked_spirit_is_bottled(trail: Trail, at: Int) {
  require has_uncasked_spirit(trail, at) and trail.lots[at].vessel is :cask(_)
  claim is_first_cask(trail, at)

  prove every drop: [Stay] {
    if holds(trail.lots, at, drop) and drops.last_cask(drop) is none {
      any longer: [Stay] {
        trail.has(longer) and drops.first_cask(longer) == drop.last()
      }
    }
  } by {
    has_had_no_cask(drop)
    keeps_its_first_cask(trail, at, drop)
  }
}

proof fn has_had_no_cask(drop: [Stay]) {
  require drop.size > 0 and drops.last_cask(drop) is none
  claim drops.first_cask(drop[..drop.size - 1]) is none

  if drop.size > 1 { has_had_no_cask(drop[..drop.size - 1]) }
}

proof fn keeps_its_first_cask(trail: Trail, at: Int, drop: [Stay]) {
  require holds(trail.lots, at, drop) and drops.first_cask(drop) is not none
  decreases trail.lots.size - at
  claim any longer: [Stay] {
    trail.has(longer) and drops.first_cask(longer) == drops.first_cask(drop)
  }

  if at < trail.lots.size - 1 and trail.lots.find_last_where(it => it.draws_on(at)) is some(into) {
    keeps_its_first_cask(trail, into, drop + [trail.lots[into].stay()])
  }
}
