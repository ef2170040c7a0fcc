// A trail is the history of one bottling: every lot that went into it, and how they mixed.
//
// One drop's way from its fill to the bottle is a route. A solera has too many routes to list, so
// the code makes passes over the lots, and only claims speak of routes.
import json { Json }
import time { Date }
import ./calendar
import ./drops { Stay }

// Litres of pure alcohol, which adding water doesn't change.
pub type Litres = Decimal(2)

pub type Spirit = malt | grain

pub Spirit is Json

pub data Origin { distillery: Text, region: Text, country: Text, spirit: Spirit }
pub data NewMake { origin: Origin, litres: Litres }

// A cask is any container that qualifies for aging, and a tank is any other.
pub type Vessel = cask(cask_type: Text) | tank

pub type Gap =
  | no_type              // the container's type isn't recorded
  | no_origin            // a fill's distillery or kind of spirit isn't recorded
  | no_fill              // spirit was drawn from a container that the records show as empty
  | overdrawn(on: Date)  // more was drawn than the records show going in

// Spirit that came from an earlier lot, which `lot` gives the position of.
pub data Source { lot: Size, litres: Litres }

// What a container holds from the day that something goes in until something else does. Any draw
// from a lot has some of all the spirit in it.
pub data Lot {
  container: Text,
  vessel: Vessel,
  step: Size,     // how many draws and arrivals came before it, which identifies it on any trail
  filling: Size,  // the step of the container's first lot since it was last emptied
  since: Date,
  new_make: NewMake? = none,
  sources: List<Source> = [],
  gap: Gap? = none,
} where new_make is not none or gap is not none or sources.size > 0

pub spec fn Lot.stay(self) -> Stay {
  Stay {
    container: @container,
    vessel: @vessel,
    step: @step,
    filling: @filling,
    since: @since,
    new_make: @new_make?.origin,
    has_gap: @gap is not none,
  }
}

pub spec fn are_in_order(lots: [Lot]) -> Bool {
  every later in 0..lots.size {
    every earlier in 0..later { lots[earlier].step < lots[later].step }
  }
}

pub fn Lot.is_cask(self) -> Bool { @vessel is :cask(_) }

pub fn Lot.is_tank_or_one_of(self, cask_types: [Text]) -> Bool {
  if @vessel is :cask(cask_type) { cask_types.has(cask_type) } else { true }
}

// Where this lot's new make was distilled, if it has any.
pub fn Lot.distillery(self) -> Str? { @new_make?.origin.distillery }

// The age that this lot adds to spirit that stays in it until a date.
pub fn Lot.days_added(self, until: Date) -> Int {
  claim result >= 0
  claim if @vessel is :tank { result == 0 }

  if @is_cask() { calendar.days_of_age(@since, until) } else { 0 }
}

// Each lot comes after its sources, and the last is the bottling itself.
pub data Trail { lots: List<Lot> }
  where lots.size > 0 and every at, lot in lots {
    every source in lot.sources { source.lot < at }
  }

// Makes a trail of the lots at these rising positions, without what they drew from any others.
pub fn of_lots(all: [Lot], positions: [Size]) -> Trail {
  var renumbered = Map<Size, Size>(), lots = List<Lot>()
  for at in positions {
    sources = all[at].sources.filter_map(source => {
      Source { ..source, lot: try renumbered.get(source.lot) }
    })

    renumbered[at] = lots.size
    lots.push(Lot { ..all[at], sources })
  }

  Trail { lots }
}

pub fn Trail.bottle(self) -> Size { @lots.size - 1 }

pub fn Trail.has_gap(self) -> Bool { @lots.any(lot => lot.gap is not none) }

// The trail of the spirit that went through none of the lots that are left out, if there is any.
pub fn Trail.without(self, is_left_out: [Bool]) -> Trail? {
  require is_left_out.size == @lots.size

  var has_spirit = List<Bool>()
  for at, lot in @lots {
    is_start = lot.new_make is not none or lot.gap is not none
    is_fed = is_start or lot.sources.any(source => has_spirit[source.lot])
    has_spirit.push(is_fed and not is_left_out[at])
  }

  if not has_spirit[@bottle()] { return none }

  var is_needed = List.filled(@lots.size, false), kept = List<Size>()
  is_needed[@bottle()] = true
  for at, lot in reverse @lots {
    if not (is_needed[at] and has_spirit[at]) { continue }
    kept.push(at)
    for source in lot.sources { is_needed[source.lot] = true }
  }

  of_lots(@lots, kept.reversed())
}

// Whether some spirit entered the records at the first of these lots, and went through each in
// turn.
pub spec fn Trail.is_route(self, route: [Int]) -> Bool {
  at = route.last() else return false
  if not 0 <= at < @lots.size { return false }
  if route.size == 1 {
    return @lots[at].new_make is not none or @lots[at].gap is not none
  }

  @is_route(route[..route.size - 1])
    and any source in @lots[at].sources { source.lot == route[route.size - 2] }
}

pub spec fn Trail.reaches_bottle(self, route: [Int]) -> Bool {
  @is_route(route) and route[route.size - 1] == @lots.size - 1
}

// The days that spirit spent in casks on a route, before it entered the last lot.
pub spec fn Trail.days_in_casks(self, route: [Int]) -> Int {
  if route.size < 2 { return 0 }
  from = @lots.get(route[route.size - 2]) else return 0
  into = @lots.get(route[route.size - 1]) else return 0
  stay = if from.vessel is :cask(_) { calendar.days_of_age(from.since, into.since) } else { 0 }
  @days_in_casks(route[..route.size - 1]) + stay
}
