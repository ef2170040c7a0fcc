// Finds how much older spirit gets on its way from each lot to the bottle. For the lot where it
// first went into a cask, that's its whole age.
part proofs/ahead

import ./drops { Stay }
import ./entries
import ./trail { Trail, came_from, holds, is_on_its_way }

// The least age that any spirit gains between each lot's first day and the bottle.
pub fn least_half_days(trail: Trail) -> List<Int> {
  claim result.size == trail.lots.size and every half_days in result { half_days >= 0 }
  claim every drop: [Stay] {
    every at in 0..result.size {
      if trail.has(drop) and is_on_its_way(trail, drop, at) {
        result[at] <= drops.half_days_in_casks(drop)
      }
    }
  }

  claim every at in 0..result.size {
    if entries.has_uncasked_spirit(trail, at) {
      any drop: [Stay] {
        trail.has(drop) and drops.half_days_in_casks(drop) == result[at]
      }
    }
  }

  var ahead = List.filled(trail.lots.size, Int.max_value())
  ahead[trail.bottle()] = 0
  for at, lot in reverse trail.lots {
    // No draw by a later lot offers a quicker way to the bottle.
    invariant are_half_days_ahead(trail, ahead, at)

    // And some draw offers that very way, unless none has been seen yet.
    invariant every from in 0..trail.lots.size - 1 {
      has_a_way(trail, ahead, from, at) or has_no_way_yet(trail, ahead, from, at)
    }

    for done, source in lot.sources {
      invariant are_half_days_ahead(trail, ahead, at + 1)
      invariant every earlier in 0..done {
        is_no_more_than_via(trail, ahead, lot.sources[earlier].lot, at)
      }

      invariant every from in 0..trail.lots.size - 1 {
        has_a_way(trail, ahead, from, at)
          or (has_no_way_yet(trail, ahead, from, at + 1)
            and every earlier in 0..done { lot.sources[earlier].lot != from })
      }

      half_days = trail.lots[source.lot].half_days_added(lot.since) + ahead[at]
      ahead[source.lot] = min(ahead[source.lot], half_days)
    }
  }

  prove every drop: [Stay] {
    every at in 0..ahead.size {
      if trail.has(drop) and is_on_its_way(trail, drop, at) {
        ahead[at] <= drops.half_days_in_casks(drop)
      }
    }
  } by {
    if trail.has(drop) { drop_gains_no_less(trail, ahead, trail.lots.size - 1, drop) }
  }

  prove every at in 0..ahead.size {
    every drop: [Stay] {
      if holds(trail.lots, at, drop) {
        any longer: [Stay] {
          trail.has(longer)
            and drops.half_days_in_casks(longer) == drops.half_days_in_casks(drop) + ahead[at]
        }
      }
    }
  } by {
    some_drop_gains_no_more(trail, ahead, at, drop)
  }

  ahead
}
