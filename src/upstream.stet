// Walks back from some lots to those that their spirit came from.
import ./trail { Lot }

// The positions of the lots at `ends`, their sources, those lots' sources and so on, in order. It
// only goes back into a lot that's open, and never looks at the rest.
pub fn lots_behind(lots: [Lot], ends: [Size], is_open: pure fn(Lot) -> Bool) -> List<Size> {
  proved require every at, lot in lots {
    every source in lot.sources { source.lot < at }
  }

  claim trail.are_rising(result) and every at in ends { result.has(at) }
  claim every at in result {
    at < lots.size and every source in lots[at].sources {
      if is_open(lots[source.lot]) { result.has(source.lot) }
    }
  }

  // All that it has leads to one of the ends.
  claim every at in result {
    any end in ends { at <= end }
      and (ends.has(at) or any into in result { at < into and lots[into].draws_on(at) })
  }

  var found = Set.of(ends), waiting = copy ends
  while waiting.pop() is some(at) {
    invariant lead_to_ends(lots, ends, found) and every at in waiting { found.has(at) }
    invariant every at in found { waiting.has(at) or is_followed(lots, at, is_open, found) }

    for done, source in lots[at].sources {
      invariant lead_to_ends(lots, ends, found) and found.has(at)
      invariant every other in waiting { found.has(other) }
      invariant every other in found {
        other == at or waiting.has(other) or is_followed(lots, other, is_open, found)
      }

      invariant every earlier in lots[at].sources[..done] {
        if is_open(lots[earlier.lot]) { found.has(earlier.lot) }
      }

      if is_open(lots[source.lot]) and not found.has(source.lot) {
        found.add(source.lot)
        waiting.push(source.lot)
      }
    }
  }

  found.keys().sorted()
}

// Whether all of a lot's open sources have been found.
spec fn is_followed(lots: [Lot], at: Int, is_open: pure fn(Lot) -> Bool, found: Set<Size>) -> Bool {
  lots.get(at) is some(lot) and every source in lot.sources {
    source.lot < at and if is_open(lots[source.lot]) { found.has(source.lot) }
  }
}

// Whether the ends have all been found, and anything else that has is a source of something found.
spec fn lead_to_ends(lots: [Lot], ends: [Size], found: Set<Size>) -> Bool {
  every at in ends { found.has(at) } and every at in found {
    any end in ends { at <= end }
      and (ends.has(at)
        or any into in at + 1..lots.size { found.has(into) and lots[into].draws_on(at) })
  }
}
