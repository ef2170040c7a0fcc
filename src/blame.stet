// A fault is in one lot, but a refusal names a whole filling, and only once. This gathers the
// faults of each filling.
import ./faults { Fault, Reason }
import ./trail { Trail }

pub data Blame {
  first_lot: Size,        // the first that's at fault, which the filling is named from
  reason: Reason,         // that lot's, or for an age, that of the youngest spirit
  lots: List<Size> = [],  // those at fault that may have spirit which fits the reason
}

// One for each filling that has any of these faults, in the order of their first lots.
pub fn by_filling(trail: Trail, take found: List<Fault>) -> List<Blame> {
  claim every blame in result { is_among(blame, old found) }
  claim every fault in old found {
    any blame in result { answers_for(trail, blame, fault) }
  }

  claim every later in 0..result.size {
    every earlier in 0..later {
      trail.lots.get(result[earlier].first_lot)?.filling
        != trail.lots.get(result[later].first_lot)?.filling
    }
  }

  found.sort_by(fault => fault.lot)
  var blames = List<Blame>(), positions = Map<Size, Size>()
  for done, fault in found {
    invariant are_indexed(trail, blames, positions)
    invariant every blame in blames { is_among(blame, found[..done]) }
    invariant every earlier in found[..done] {
      trail.lots.get(earlier.lot) is some(lot)
        and positions.get(lot.filling) is some(at)
        and answers_for(trail, blames[at], earlier)
    }

    at = positions.get_or_insert(trail.lots[fault.lot].filling, blames.size)
    if at == blames.size {
      blames.push(Blame { first_lot: fault.lot, reason: fault.reason })
    }

    blames[at].add(fault)
  }

  blames
}

// All the new make that enters a lot ages alike, so only a lot with the least age has the youngest
// spirit. But it may be of several origins, and its fault gives just one, so any lot may have
// another's.
fn Blame.add(edit self, fault: Fault) {
  if fault.reason is :too_young(days) and @reason is :too_young(least) {
    if days > least { return }
    if days < least {
      @reason = fault.reason
      @lots.clear()
    }
  }

  @lots.push(fault.lot)
}

// Whether `positions` finds each blame by its filling, and has nothing else.
spec fn are_indexed(trail: Trail, blames: [Blame], positions: Map<Size, Size>) -> Bool {
  every at, blame in blames {
    trail.lots.get(blame.first_lot) is some(lot) and positions.get(lot.filling) == at
  }
    and every filling, at in positions {
      blames.get(at) is some(blame) and trail.lots.get(blame.first_lot)?.filling == filling
    }
}

// Whether its first lot and its reason are each some fault's.
pub spec fn is_among(blame: Blame, found: [Fault]) -> Bool {
  any fault in found { fault.lot == blame.first_lot }
    and any fault in found { fault.reason == blame.reason }
}

// Whether a fault is in the blamed filling, no earlier than it's named from.
pub spec fn answers_for(trail: Trail, blame: Blame, fault: Fault) -> Bool {
  blame.first_lot <= fault.lot < trail.lots.size
    and trail.lots[blame.first_lot].filling == trail.lots[fault.lot].filling
    and stands_for(blame.reason, fault.reason)
}

// Whether one reason can be shown for another, which it can unless it's a greater age.
pub spec fn stands_for(shown: Reason, reason: Reason) -> Bool {
  if shown is :too_young(least) and reason is :too_young(days) { least <= days }
}
