// Works out how the spirit on a trail ended its time in casks.
import time { Date }
import ./trail { Litres, Lot, Trail }

// For each lot, whether it's outside any cask and some of it gets to the bottle without entering
// one.
pub fn past_casks(trail: Trail) -> List<Bool> {
  var is_past = List.filled(trail.lots.size, false)
  is_past[trail.bottle()] = true
  for at, lot in reverse trail.lots {
    if not is_past[at] { continue }
    for source in lot.sources {
      if not trail.lots[source.lot].is_cask() { is_past[source.lot] = true }
    }
  }

  is_past
}

// A draw that took some of the bottle's spirit out of the last cask that it was in.
pub data LastDraw { lot: Size, into: Size, litres: Litres }

pub fn last_draws(trail: Trail) -> List<LastDraw> {
  var draws = List<LastDraw>()
  for at, is_past in past_casks(trail) {
    if not is_past { continue }
    for source in trail.lots[at].sources {
      if trail.lots[source.lot].is_cask() {
        draws.push(LastDraw { lot: source.lot, into: at, litres: source.litres })
      }
    }
  }

  draws
}

// What all of a lot's spirit has had of a finish in some types of cask.
pub data Finish {
  days: Int = 0,                 // in those types, since it was last in a cask of any other
  is_second_wood: Bool = false,  // whether it aged in another type first
}

pub fn Finish.lasted(self, days: Int) -> Bool { @is_second_wood and @days >= days }

// The finish of spirit that stays in a lot until a date.
pub fn Finish.after(self, lot: Lot, until: Date, types: [Text]) -> Finish {
  days = lot.days_added(until)
  match lot.vessel {
    :tank => self
    :cask(cask_type) if types.has(cask_type) => Finish { ..self, days: @days + days }
    :cask(_) => Finish { days: 0, is_second_wood: @is_second_wood or days > 0 }
  }
}

// The least finish of any spirit in each lot, on the lot's first day.
pub fn finishes(trail: Trail, types: [Text]) -> List<Finish> {
  var least = List<Finish>()
  for lot in trail.lots {
    if lot.new_make is not none or lot.gap is not none {
      least.push(Finish {})
      continue
    }

    arriving = lot.sources.map(source => {
      least[source.lot].after(trail.lots[source.lot], lot.since, types)
    })

    days = arriving.map(finish => finish.days).min()
      else panic("a lot that has no new make and no gap has a source")
    least.push(Finish { days, is_second_wood: arriving.all(finish => finish.is_second_wood) })
  }

  least
}
