// A trail is the history of one bottling: every lot that went into it, and how they mixed.
part proofs/trail

import json { Json }
import time { Date }
import ./calendar
import ./drops { Stay }

// Litres of pure alcohol, which adding water doesn't change.
pub type Litres = Decimal(2)

pub type Spirit = malt | grain

pub Spirit is Json

pub data Origin { distillery: Text, region: Text, country: Text, spirit: Spirit }
pub data NewMake { origin: Origin, litres: Litres }

// A cask is any container that qualifies for aging, and a tank is any other.
pub type Vessel = cask(cask_type: Text) | tank

pub type Gap =
  | no_type               // the container's type isn't recorded
  | no_origin             // a fill's distillery or kind of spirit isn't recorded
  | no_fill               // spirit was drawn from a container that the records show as empty
  | overdrawn(on: Date)   // more was drawn than the records show going in
  | gauged_with_no_fill   // a regauge found spirit in a container that the records show as empty
  | overgauged(on: Date)  // more was found than the books showed, in a filling that was regauged

pub Gap is Shown {
  fn text(self) -> Text {
    match self {
      :no_type => "its type isn't recorded"
      :no_origin => "a fill's distillery or spirit isn't recorded"
      :no_fill => "spirit was drawn when none was recorded in it"
      :overdrawn(on) => "by {on}, more was drawn than was put in"
      :gauged_with_no_fill => "spirit was gauged when none was recorded in it"
      :overgauged(on) => "by {on}, more was found than the books showed"
    }
  }
}

// `since` is the day of the fill for `no_origin`, and otherwise the day that the filling began.
pub data DatedGap { container: Text, since: Date, gap: Gap }

// A filling whose gains were all within tolerance, and their total.
pub data Gain {
  container: Text,
  since: Date,  // the day that the filling began
  litres: Litres,
  filling: Size,  // the step that began it, since a container may be filled twice in a day
}

// Spirit that came from an earlier lot, which `lot` gives the position of.
pub data Source { lot: Size, litres: Litres }

// What a container holds from the day that something goes in until something else does. Any draw
// from a lot has some of all the spirit in it.
pub data Lot {
  container: Text,
  vessel: Vessel,
  step: Size,     // how many draws, arrivals and regauges came before it, so no two lots share one
  filling: Size,  // the step of the container's first lot since it was last emptied
  filling_since: Date,
  since: Date,
  litres: Litres = 0,  // what the books show in the container at first, or 0 for a bottling
  new_make: NewMake? = none,
  sources: List<Source> = [],
  gaps: List<Gap> = [],  // a refusal gives the first
} where new_make is not none or gaps.size > 0 or sources.size > 0

pub spec fn Lot.stay(self) -> Stay {
  Stay {
    container: @container,
    vessel: @vessel,
    step: @step,
    filling: @filling,
    since: @since,
    new_make: @new_make?.origin,
    has_gap: @gaps.size > 0,
  }
}

pub spec fn Lot.draws_on(self, at: Int) -> Bool {
  any source in @sources { source.lot == at }
}

pub spec fn Lot.could_be_a_bottle(self) -> Bool { @vessel is :tank and @new_make is none }

pub spec fn are_in_order(lots: [Lot]) -> Bool {
  every later in 0..lots.size {
    every earlier in 0..later { lots[earlier].step < lots[later].step }
  }
}

// Whether spirit starts in this lot. It enters the records by a fill, and anything could have
// entered at a gap. Any other lot has a source.
pub fn Lot.is_start(self) -> Bool {
  claim result == @stay().is_start()

  @new_make is not none or @gaps.size > 0
}

pub fn Lot.is_cask(self) -> Bool { @vessel is :cask(_) }

pub fn Lot.is_tank_or_one_of(self, cask_types: [Text]) -> Bool {
  if @vessel is :cask(cask_type) { cask_types.has(cask_type) } else { true }
}

fn Lot.dated(self, gap: Gap) -> DatedGap {
  since = if gap is :no_origin { @since } else { @filling_since }
  DatedGap { container: @container, since, gap }
}

pub spec fn Lot.has(self, dated: DatedGap) -> Bool {
  @gaps.has(dated.gap) and @dated(dated.gap) == dated
}

pub spec fn are_distinct(gaps: [DatedGap]) -> Bool {
  every later in 0..gaps.size {
    every earlier in 0..later { gaps[earlier] != gaps[later] }
  }
}

// Where this lot's new make was distilled, if it has any.
pub fn Lot.distillery(self) -> Str? { @new_make?.origin.distillery }

// The age that this lot adds to spirit that stays in it until a date.
pub fn Lot.half_days_added(self, until: Date) -> Int {
  claim result >= 0
  claim if @vessel is :tank { result == 0 }

  if @is_cask() { calendar.half_days_of_age(@since, until) } else { 0 }
}

// Each lot comes after its sources, and the last is the bottling itself.
pub type Trail { pub readonly lots: List<Lot> }
  where lots.size > 0 and every at, lot in lots {
    every source in lot.sources { source.lot < at }
  }
  claim are_in_order(@lots) and @lots[@lots.size - 1].could_be_a_bottle()
  claim every at in 0..@lots.size - 1 { is_drawn_on(@lots, at) }

// Makes a trail of the lots at these rising positions, without what they drew from any others.
pub fn of_lots(all: [Lot], positions: [Size]) -> Trail {
  proved require are_in_order(all) and lead_to_a_bottle(all, positions)
  claim is_cut_from(result.lots, all, positions)

  var renumbered = Map<Size, Size>(), lots = List<Lot>()
  for done, at in positions {
    invariant is_cut_from(lots, all, positions[..done])
    invariant every earlier in 0..done { renumbered.get(positions[earlier]) == earlier }
    invariant every from, into in renumbered { into < done and positions[into] == from }

    sources = renumber(all[at].sources, renumbered)
    renumbered[at] = lots.size
    lots.push(Lot { ..all[at], sources })
  }

  Trail { lots }
}

fn renumber(sources: [Source], renumbered: Map<Size, Size>) -> List<Source> {
  claim every kept in result {
    any source in sources { renumbered.get(source.lot) == kept.lot }
  }

  claim every source in sources {
    if renumbered.get(source.lot) is some(at) {
      any kept in result { kept.lot == at }
    }
  }

  sources.filter_map(source => Source { ..source, lot: try renumbered.get(source.lot) })
}

pub fn Trail.bottle(self) -> Size { @lots.size - 1 }

pub fn Trail.has_gap(self) -> Bool {
  claim result == any lot in @lots { lot.gaps.size > 0 }
  claim result == any drop: [Stay] { @has(drop) and drops.has_gap(drop) }

  proof @has_only_its_lots()
  proof @has_all_its_lots()
  @lots.any(lot => lot.gaps.size > 0)
}

// Each gap once, in order of date, then of container and then of wording.
pub fn Trail.gaps(self) -> List<DatedGap> {
  claim are_distinct(result) and (result.size > 0) == @has_gap()
  claim every dated: DatedGap {
    result.has(dated) == any lot in @lots { lot.has(dated) }
  }

  var found = Set<DatedGap>()
  for done, lot in @lots {
    invariant every dated: DatedGap {
      found.has(dated) == any earlier in 0..done { @lots[earlier].has(dated) }
    }

    found.extend(lot.gaps.map(gap => lot.dated(gap)))
  }

  prove every lot in @lots {
    if lot.gaps.first() is some(gap) { found.has(lot.dated(gap)) }
  }

  found.keys().sorted_by(it => (it.since, it.container, it.gap.text()))
}

// The trail of the spirit that went through none of the lots that are left out, if there is any.
pub fn Trail.without(self, is_left_out: [Bool]) -> Trail? {
  require is_left_out.size == @lots.size
  claim every drop: [Stay] {
    (result is some(rest) and rest.has(drop))
      == (@has(drop) and avoids_lots(drop, @lots, is_left_out))
  }

  has_spirit = @spirit_left(is_left_out)
  prove every drop: [Stay] {
    if @has(drop) and avoids_lots(drop, @lots, is_left_out) { has_spirit[@lots.size - 1] }
  } by {
    drop_is_left(@lots, is_left_out, has_spirit, @lots.size - 1, drop)
  }

  if not has_spirit[@bottle()] { return none }

  positions = @needed(has_spirit)
  rest = of_lots(@lots, positions)
  prove every drop: [Stay] {
    rest.has(drop) == (@has(drop) and avoids_lots(drop, @lots, is_left_out))
  } by {
    cut_keeps_drops(rest.lots, @lots, is_left_out, has_spirit, positions, positions.size - 1, drop)
  }

  rest
}

pub spec fn avoids_lots(drop: [Stay], lots: [Lot], is_left_out: [Bool]) -> Bool {
  every at, lot in lots {
    if is_left_out.get(at) == true { not drops.passes(drop, lot.step) }
  }
}

// For each lot, whether any spirit gets to it without going through one that's left out.
fn Trail.spirit_left(self, is_left_out: [Bool]) -> List<Bool> {
  require is_left_out.size == @lots.size
  claim result.size == @lots.size and is_spirit_left(@lots, is_left_out, result)

  var has_spirit = List<Bool>()
  for at, lot in @lots {
    is_fed = lot.is_start() or lot.sources.any(source => has_spirit[source.lot])
    has_spirit.push(is_fed and not is_left_out[at])
  }

  has_spirit
}

// The positions of the lots whose spirit gets to the bottle through lots that have some.
fn Trail.needed(self, has_spirit: [Bool]) -> List<Size> {
  require has_spirit.size == @lots.size and has_spirit[@lots.size - 1]
  claim lead_to_a_bottle(@lots, result) and are_needed(@lots, has_spirit, result)

  is_needed = @ways_to_bottle(has_spirit)
  positions_of(is_needed)
}

// For each lot, whether there's a way from it to the bottle that only has lots which are open.
pub fn Trail.ways_to_bottle(self, is_open: [Bool]) -> List<Bool> {
  require is_open.size == @lots.size
  claim are_ways_to_bottle(@lots, is_open, result)

  var has_way = List.filled(@lots.size, false)
  has_way[@bottle()] = true
  for at, lot in reverse @lots {
    invariant every from in 0..@lots.size - 1 {
      has_way[from] == (is_open[from] and is_drawn_on_a_way(@lots, has_way, from, at))
    }

    if has_way[at] { open_ways(edit has_way, lot.sources, is_open) }
  }

  has_way
}

fn open_ways(edit has_way: List<Bool>, sources: [Source], is_open: [Bool]) {
  require is_open.size == has_way.size
  claim has_way.size == old has_way.size
  claim every at in 0..has_way.size {
    has_way[at]
      == ((old has_way)[at] or (is_open[at] and any source in sources { source.lot == at }))
  }

  for source in sources {
    if is_open[source.lot] { has_way[source.lot] = true }
  }
}

fn positions_of(is_chosen: [Bool]) -> List<Size> {
  claim are_rising(result) and every at in result { at < is_chosen.size and is_chosen[at] }
  claim every at in 0..is_chosen.size {
    if is_chosen[at] { result.has(at) }
  }

  var positions = List<Size>()
  for at, is_this_one in is_chosen {
    if is_this_one { positions.push(at) }
  }

  positions
}

// Whether this drop is in the bottle.
pub spec fn Trail.has(self, drop: [Stay]) -> Bool { holds(@lots, @lots.size - 1, drop) }

pub spec fn is_on_its_way(trail: Trail, drop: [Stay], at: Int) -> Bool {
  trail.lots.get(at) is some(lot) and drops.passes(drop, lot.step)
}

// Whether this drop is in a lot, having begun in one where spirit starts, and gone from each lot to
// one that draws on it.
pub spec fn holds(lots: [Lot], at: Int, drop: [Stay]) -> Bool {
  decreases drop.size
  claim if result {
    0 < drop.size <= at + 1 <= lots.size and drop[drop.size - 1] == lots[at].stay()
  }

  lot = lots.get(at) else return false
  if drop.last() != lot.stay() { return false }
  if drop.size == 1 { return lot.stay().is_start() }
  came_from(lots, at, drop) is some(from) and holds(lots, from, drop[..drop.size - 1])
}

// The source of a lot in which a drop made its last stay but one.
pub spec fn came_from(lots: [Lot], at: Int, drop: [Stay]) -> Int? {
  claim if result is some(from) {
    0 <= from < at < lots.size
      and drop.size > 1
      and lots[at].draws_on(from)
      and lots[from].step == drop[drop.size - 2].step
  }

  lot = try lots.get(at)
  stay = try drop.get(drop.size - 2)
  found =
    try lot.sources.find_where(source => source.lot < at and lots[source.lot].step == stay.step)
  lot.sources[found].lot
}
