// Finds where the new make on a trail first went into a cask.
part proofs/entries

import ./drops { Stay }
import ./trail { Origin, Trail, came_from, holds, is_on_its_way }
import ./wood

pub data Entry { lot: Size, origin: Origin }

// The first cask that each chosen new make went into, since a clerk leaves out casks and not the
// receiver that filled them. For new make that was never in a cask, it's the tank that it went
// into.
pub fn entries_of(trail: Trail, is_chosen: pure fn(Origin) -> Bool) -> List<Entry> {
  claim every drop: [Stay] {
    if trail.has(drop) and drops.origin_of(drop) is some(origin) and is_chosen(origin) {
      has_entered(trail, drop, result)
    }
  }

  is_past = wood.past_casks(trail)
  starts = trail.lots.map(lot => lot.new_make is some(made) and is_chosen(made.origin))
  var uncasked = List<Origin?>(), found = List<Entry>()
  for at, lot in trail.lots {
    // Chosen spirit is passed on from tank to tank until it has an entry.
    invariant uncasked.size == at
      and every done in 0..at { is_entered(trail, starts, is_past, uncasked, found, done) }

    var chosen = lot.sources.filter_map(source => uncasked[source.lot]).first()
    if starts[at] and lot.new_make is some(made) {
      chosen = made.origin
      if is_past[at] { found.push(Entry { lot: at, origin: made.origin }) }
    }

    if lot.is_cask() and chosen is some(origin) { found.push(Entry { lot: at, origin }) }
    uncasked.push(if lot.is_cask() { none } else { chosen })
  }

  prove every drop: [Stay] {
    if trail.has(drop) and drops.origin_of(drop) is some(origin) and is_chosen(origin) {
      has_entered(trail, drop, found)
    }
  } by {
    drop_has_entered(trail, starts, is_past, uncasked, found, trail.lots.size - 1, drop)
  }

  found
}
