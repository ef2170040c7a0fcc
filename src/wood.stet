// Works out how the spirit on a trail ended its time in casks.
part proofs/wood

import time { Date }
import ./drops { Stay }
import ./trail { Litres, Lot, Trail, came_from, holds }

// For each lot, whether it's outside any cask and some of it gets to the bottle without entering
// one.
pub fn past_casks(trail: Trail) -> List<Bool> {
  claim are_past_casks(trail, result)

  trail.ways_to_bottle(trail.lots.map(lot => not lot.is_cask()))
}

// A draw that took some of the bottle's spirit out of the last cask that it was in.
pub data LastDraw { lot: Size, into: Size, litres: Litres }

pub fn last_draws(trail: Trail) -> List<LastDraw> {
  claim every draw in result { is_last_cask(trail, draw.lot) }
  claim every drop: [Stay] {
    if trail.has(drop) and drops.last_cask(drop) is not none {
      any draw in result { left_by(trail, drop, draw) }
    }
  }

  is_past = past_casks(trail)
  var draws = List<LastDraw>()
  for at in 0..trail.lots.size {
    invariant are_last_draws(trail, is_past, draws, at)

    if is_past[at] { draws.append(draws_from_casks(trail, at)) }
  }

  prove every draw in draws { is_last_cask(trail, draw.lot) } by {
    some_drop_left(trail, is_past, draw.lot, draw.into)
  }

  prove every drop: [Stay] {
    if trail.has(drop) and drops.last_cask(drop) is not none {
      any draw in draws { left_by(trail, drop, draw) }
    }
  } by {
    drop_left_by_a_draw(trail, is_past, draws, trail.lots.size - 1, drop)
  }

  draws
}

fn draws_from_casks(trail: Trail, into: Size) -> List<LastDraw> {
  require into < trail.lots.size
  claim every draw in result {
    draw.into == into and is_draw_from_cask(trail, draw.lot, into)
  }

  claim every from in 0..into {
    if is_draw_from_cask(trail, from, into) {
      any draw in result { draw.lot == from }
    }
  }

  trail.lots[into].sources.filter_map(source => {
    if trail.lots[source.lot].is_cask() {
      LastDraw { lot: source.lot, into, litres: source.litres }
    } else {
      none
    }
  })
}

// Whether a lot is the last cask of some drop in the bottle.
pub spec fn is_last_cask(trail: Trail, at: Int) -> Bool {
  trail.lots.get(at) is some(lot)
    and lot.vessel is :cask(_)
    and any drop: [Stay] { trail.has(drop) and drops.last_cask(drop) == lot.step }
}

// Whether this is the draw that took a drop out of its last cask.
pub spec fn left_by(trail: Trail, drop: [Stay], draw: LastDraw) -> Bool {
  early = until_last_draw(drop)
  holds(trail.lots, draw.into, early)
    and came_from(trail.lots, draw.into, early) == draw.lot
    and drops.last_cask(drop) == trail.lots[draw.lot].step
}

// A drop as it was just after it left its last cask.
pub spec fn until_last_draw(drop: [Stay]) -> [Stay] {
  [.., stay, _] = drop else return drop
  if stay.vessel is :cask(_) { drop } else { until_last_draw(drop[..drop.size - 1]) }
}

// What all of a lot's spirit has had of a finish in some types of cask.
pub data Finish {
  days: Int = 0,                 // by the calendar, in those types since it was last in any other
  is_second_wood: Bool = false,  // whether it aged in another type first
}

pub fn Finish.lasted(self, days: Int) -> Bool { @is_second_wood and @days >= days }

// The finish of spirit that stays in a lot until a date.
pub fn Finish.after(self, lot: Lot, until: Date, types: [Text]) -> Finish {
  days = max(time.days_between(lot.since, until), 0)
  match lot.vessel {
    :tank => self
    :cask(cask_type) if types.has(cask_type) => Finish { ..self, days: @days + days }
    :cask(_) => Finish { days: 0, is_second_wood: @is_second_wood or days > 0 }
  }
}

// The least finish of any spirit in each lot, on the lot's first day.
pub fn finishes(trail: Trail, types: [Text]) -> List<Finish> {
  claim result.size == trail.lots.size
  claim every at, finish in result { is_least_of_drops(trail, types, at, finish) }

  var least = List<Finish>()
  for at in 0..trail.lots.size {
    invariant least.size == at
      and every done in 0..at { is_least_of_sources(trail, types, least, done) }

    least.push(finish_on_entry(trail, types, least, at))
  }

  prove every at, finish in least { is_least_of_drops(trail, types, at, finish) } by {
    finish_is_least(trail, types, least, at)
  }

  least
}

// The least finish in a lot on its first day, given that of each earlier lot.
fn finish_on_entry(trail: Trail, types: [Text], least: [Finish], at: Size) -> Finish {
  require at < trail.lots.size and least.size == at

  lot = trail.lots[at]
  if lot.is_start() { return Finish {} }
  arriving =
    lot.sources.map(source => least[source.lot].after(trail.lots[source.lot], lot.since, types))
  days = arriving.map(finish => finish.days).min()
    else panic("a lot where no spirit starts has a source")
  Finish { days, is_second_wood: arriving.all(finish => finish.is_second_wood) }
}

// Whether all the drops in a lot have had this finish, and no more can be said of them all.
pub spec fn is_least_of_drops(trail: Trail, types: [Text], at: Int, finish: Finish) -> Bool {
  every drop: [Stay] {
    if holds(trail.lots, at, drop) { has_had(drop, types, finish) }
  }
    and any drop: [Stay] {
      holds(trail.lots, at, drop) and drops.days_of_finish(drop, types) == finish.days
    }
    and (finish.is_second_wood or any drop: [Stay] {
      holds(trail.lots, at, drop) and not drops.has_first_wood(drop, types)
    })
}

pub spec fn has_had(drop: [Stay], types: [Text], finish: Finish) -> Bool {
  drops.days_of_finish(drop, types) >= finish.days
    and if finish.is_second_wood { drops.has_first_wood(drop, types) }
}
