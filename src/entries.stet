// Finds where the new make on a trail first went into a cask.
part proofs/entries

import ./drops { Stay }
import ./trail { Origin, Trail, came_from, holds, is_on_its_way }
import ./wood

pub data Entry { lot: Size, origin: Origin }

// The first cask that each chosen new make went into, since a clerk leaves out casks and not the
// receiver that filled them. For new make that was never in a cask, it's the tank that it went
// into.
pub fn entries_of(trail: Trail, is_chosen: pure fn(Origin) -> Bool) -> List<Entry> {
  claim every entry in result { has_uncasked_spirit(trail, entry.lot) }
  claim every drop: [Stay] {
    if trail.has(drop) and drops.origin_of(drop) is some(origin) and is_chosen(origin) {
      has_entered(trail, drop, result)
    }
  }

  is_past = wood.past_casks(trail)
  starts = trail.lots.map(lot => lot.new_make is some(made) and is_chosen(made.origin))
  var uncasked = List<Origin?>(), found = List<Entry>()
  for at, lot in trail.lots {
    // Chosen spirit is passed on from tank to tank until it has an entry.
    invariant uncasked.size == at
      and every done in 0..at { is_entered(trail, starts, is_past, uncasked, found, done) }
    invariant every entry in found { entry.lot < at }

    var chosen = lot.sources.filter_map(source => uncasked[source.lot]).first()
    if starts[at] and lot.new_make is some(made) {
      chosen = made.origin
      if is_past[at] { found.push(Entry { lot: at, origin: made.origin }) }
    }

    if lot.is_cask() and chosen is some(origin) { found.push(Entry { lot: at, origin }) }
    uncasked.push(if lot.is_cask() { none } else { chosen })
  }

  prove every entry in found { has_uncasked_spirit(trail, entry.lot) } by {
    some_drop_is_uncasked(trail, starts, is_past, uncasked, found, entry.lot)
  }

  prove every drop: [Stay] {
    if trail.has(drop) and drops.origin_of(drop) is some(origin) and is_chosen(origin) {
      has_entered(trail, drop, found)
    }
  } by {
    drop_has_entered(trail, starts, is_past, uncasked, found, trail.lots.size - 1, drop)
  }

  found
}

// The positions of the lots in which any of the bottle's spirit first went into a cask, in order.
pub fn first_casks(trail: Trail) -> List<Size> {
  claim every at in result { is_first_cask(trail, at) }
  claim if not trail.has_gap() { has_first_casks(trail, result) }

  found = entries_of(trail, _ => true)
  casks = found.map(entry => entry.lot).filter(at => trail.lots[at].is_cask())
  proof trail.has_only_its_lots()
  prove every at in casks { is_first_cask(trail, at) } by { uncasked_spirit_is_bottled(trail, at) }
  casks
}

// Whether some of a lot's spirit had been in no cask before it.
pub spec fn has_uncasked_spirit(trail: Trail, at: Int) -> Bool {
  any drop: [Stay] {
    holds(trail.lots, at, drop) and drops.last_cask(drop) is none
  }
}

pub spec fn is_first_cask(trail: Trail, at: Int) -> Bool {
  trail.lots.get(at) is some(lot)
    and any drop: [Stay] { trail.has(drop) and drops.first_cask(drop) == lot.stay() }
}

pub spec fn has_first_casks(trail: Trail, casks: [Size]) -> Bool {
  every drop: [Stay] {
    if trail.has(drop) and drops.first_cask(drop) is some(first) {
      any at in casks { trail.lots.get(at)?.stay() == first }
    }
  }
}
