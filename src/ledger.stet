// Replays the movements in order of date, and traces a bottling back through the lots that they
// made.
part proofs/ledger

import time { Date }
import ./drops { Stay }
import ./history { History }
import ./records { Amount, Bottling, Draw, Fill, Mistake, Movement, Records, Regauge, Tolerance }
import ./trail { DatedGap, Gain, Gap, Litres, Lot, NewMake, Origin, Source, Trail, Vessel }
import ./upstream

pub type Ledger {
  lots: List<Lot>,
  bottlings: Map<Text, Size>,  // each one's position in `lots`
  gains: Map<Size, Gain>,      // by filling
  pub readonly history: ProofOnly<History>,
}
  // Each lot has the vessel, date, origin, gaps and sources that the records give it.
  claim agrees(@history, @lots, @history.steps.size)
  claim finds_bottlings(@history, @lots, @bottlings, @history.steps.size)
  claim has_gains(@history, @gains, @history.steps.size)

// A ledger that has been written up to some step of its history.
data Replay {
  history: ProofOnly<History>,
  step: Size = 0,
  lots: List<Lot> = [],
  stocks: Map<Text, Stock> = Map(),  // for each container that hasn't been emptied
  bottlings: Map<Text, Size> = Map(),
  gains: Map<Size, Gain> = Map(),
}

// A container's current filling.
data Stock {
  filling: Size,
  since: Date,
  lots: List<Size> = [],
  litres: Litres = 0,     // by the books, which don't know of evaporation
  allowance: Litres = 0,  // how much more may yet be found than the books show
  shortfall: Gap? = none,
  is_regauged: Bool = false,
}

pub fn replay(supplied: Records) -> Ledger {
  claim if succeeds {
    result.history.is_of(supplied)
      and records.has_no_repeats(supplied.movements)
      and supplied.names_only_listed_types()
      and supplied.identifies_its_distilleries()
  }

  supplied.validate()
  order = in_order(supplied.movements)
  spec steps = history.steps_in_order(supplied, order)
  var state = Replay { history: proof_only(History { steps }) }
  for done, at in order {
    // The lots and stocks are what the history shows after the movements so far.
    invariant state.is_sound() and state.history.steps == steps
    invariant state.step == history.steps_in_order(supplied, order[..done]).size

    proof steps_of_next(supplied, order, done)
    state.apply(supplied, supplied.movements[at]) catch problem {
      fail Mistake { place: :movement(at), problem }
    }
  }

  Ledger {
    lots: state.lots,
    bottlings: state.bottlings,
    gains: state.gains,
    history: state.history,
  }
}

// The movements' positions. Those on the same day happen in the order that they're listed.
fn in_order(movements: [Movement]) -> List<Int> {
  claim history.is_in_order(movements, result)

  var order = List.filled_by(movements.size, at => at)
  order.sort_by_int(at => movements[at].date().day_number())
  order
}

fn Replay.apply(edit self, supplied: Records, movement: Movement) {
  spec steps = history.steps_of(supplied, movement)
  proved require @is_sound() and are_next(@history, @step, steps)
  claim if succeeds { @is_sound() and @step == old @step + steps.size }
  claim identical(@history, old @history)

  match movement {
    :fill(fill) => @put_in(supplied, fill.into, fill.date, :fill(fill))
    :transfer(transfer) => {
      draw = Draw { from: transfer.from, litres: transfer.litres, empties: transfer.empties }
      sources = @draw_all(supplied, [draw], transfer.date)
      @put_in(supplied, transfer.into, transfer.date, :drawn(sources))
    }
    :blend(blend) => {
      sources = @draw_all(supplied, blend.draws, blend.date)
      @put_in(supplied, blend.into, blend.date, :drawn(sources))
    }
    :bottling(bottling) => {
      sources = @draw_all(supplied, bottling.draws, bottling.date)
      @bottle(bottling.name, bottling.date, sources)
    }
    :regauge(regauge) => @regauge(supplied, regauge)
  }
}

fn Replay.bottle(edit self, name: Str, date: Date, take sources: List<Source>) {
  proved require @is_sound() and @were_just_drawn(sources)
  proved require @history.steps.get(@step)
    == history.Step { container: name, vessel: :tank, date, action: :bottle(sources.size) }
  claim @is_sound() and @step == old @step + 1 and identical(@history, old @history)

  @bottlings[name] = @lots.size
  @lots.push(Lot {
    container: name,
    vessel: :tank,
    step: @step,
    filling: @step,
    filling_since: date,
    since: date,
    sources,
  })

  @step += 1
  proof keeps_gains(@history, @gains, @step - 1)
}

type Inflow = fill(Fill) | drawn(List<Source>)

// Starts a new lot from what goes in and whatever the container still holds.
fn Replay.put_in(edit self, supplied: Records, container: Str, date: Date, inflow: Inflow) {
  proved require @is_sound() and if inflow is :drawn(drawn) { @were_just_drawn(drawn) }
  proved require @history.steps.get(@step)
    == history.step_in(supplied, container, date, inflow.action(supplied))
  claim if succeeds { @is_sound() and @step == old @step + 1 }
  claim identical(@history, old @history)

  proof @begins_step_in(container)
  edit stock = @stocks.get_or_insert(container, Stock { filling: @step, since: date })
  if stock.litres == 0 and stock.shortfall is none { stock = Stock { filling: @step, since: date } }
  prove stock.is_like(@history.found(@step), @lots)

  var sources = List<Source>(), new_make: NewMake? = none, gaps = List<Gap>()
  if stock.shortfall is some(gap) { gaps.push(gap) }
  if stock.litres > 0 {
    sources.push(Source { lot: stock.lots[stock.lots.size - 1], litres: stock.litres })
  }

  held = stock.litres
  match inflow {
    :fill(fill) => {
      new_make = new_make_of(supplied, fill)
      if new_make is none { gaps.push(:no_origin) }
      stock.add(container, fill.litres)
    }
    :drawn(drawn) => {
      sources.extend(drawn)
      stock.add_all(container, drawn)
    }
  }

  listing = listing_of(supplied, container)
  stock.raise_allowance(stock.litres - held, listing.tolerance)
  prove stock.litres >= held
  prove @history.holding(container, @step + 1) == history.Holding {
    ..@history.found(@step),
    latest: @step,
    amount: stock.litres.units,
    allowance: stock.allowance.units,
  }

  if listing.vessel is none { gaps.push(:no_type) }

  // These two are the hard parts of `is_begun`, and its proof is slow without them.
  prove are_sources(@history, @lots, @lots.size, sources, @step)
  prove every gap: Gap { gaps.has(gap) == @history.has_gap(@step, gap, @step + 1) }
  stock.lots.push(@lots.size)
  @lots.push(Lot {
    container,
    vessel: listing.vessel else :tank,
    step: @step,
    filling: stock.filling,
    filling_since: stock.since,
    since: date,
    litres: stock.litres,
    new_make,
    sources,
    gaps,
  })

  @step += 1
  proof @is_still_sound(old self)
}

fn Stock.add(edit self, container: Str, litres: Litres) {
  @litres = @litres.checked_add(litres) else fail records.Problem.too_much(container)
}

fn Stock.add_all(edit self, container: Str, sources: [Source]) {
  claim identical(self, Stock { ..old self, litres: @litres })
  claim if succeeds {
    @litres.units == old @litres.units + sources.sum(source => source.litres.units)
  }

  for source in sources { @add(container, source.litres) }
}

// The books have to show what went in already. The limit keeps a vat from saving up.
fn Stock.raise_allowance(edit self, went_in: Litres, tolerance: Tolerance) {
  claim identical(self, Stock { ..old self, allowance: @allowance })
  claim @allowance.units == max(
    old @allowance.units,
    min(
      old @allowance.units + history.share_of(went_in.units, tolerance.units),
      history.share_of(@litres.units, tolerance.units),
    ),
  )

  room = share_of(@litres, tolerance) - @allowance
  rise = min(share_of(went_in, tolerance), room)
  if rise > 0 { @allowance += rise }
}

fn share_of(litres: Litres, tolerance: Tolerance) -> Litres {
  claim result.units == history.share_of(litres.units, tolerance.units)

  litres.mul_div(tolerance.units, 10_000, :down) else panic("a share is less than the whole")
}

fn Replay.draw_all(edit self, supplied: Records, draws: [Draw], date: Date) -> List<Source> {
  proved require @is_sound()
  proved require every at, draw in draws {
    @history.steps.get(@step + at) == history.draw_step(supplied, draw, date)
  }

  claim identical(@history, old @history)
  claim if succeeds {
    @is_sound()
      and @step == old @step + draws.size
      and result.size == draws.size
      and @were_just_drawn(result)
      and result.sum(source => source.litres.units) == draws.sum(draw => draw.litres.units)
  }

  var sources = List<Source>()
  for draw in draws {
    lot = @measure(supplied, draw.from, date, :draw(draw.litres, draw.empties))
    sources.push(Source { lot, litres: draw.litres })
  }

  sources
}

fn Replay.regauge(edit self, supplied: Records, regauge: Regauge) {
  proved require @is_sound()
  proved require @history.steps.get(@step) == history.arrival_of(supplied, :regauge(regauge))
  claim if succeeds { @is_sound() and @step == old @step + 1 }
  claim identical(@history, old @history)

  if regauge.litres > 0 {
    _ = @measure(supplied, regauge.container, regauge.date, :regauge(regauge.litres))
  } else {
    _ = @stocks.swap_remove(regauge.container)
    @step += 1
    proof @is_still_sound(old self)
  }
}

// Either of these shows that a container held some spirit.
type Reading = draw(Amount, empties: Bool) | regauge(Amount)

fn Reading.litres(self) -> Amount {
  match self {
    :draw(litres, _) | :regauge(litres) => litres
  }
}

// What the books show after a reading, given what they showed before.
fn Reading.leaves(self, shown: Litres) -> Litres {
  match self {
    :draw(litres, _) => if litres > shown { 0 } else { shown - litres }
    :regauge(litres) => litres
  }
}

// Sets a reading against the books, and returns the position of the lot that was measured.
fn Replay.measure(
  edit self,
  supplied: Records,
  container: Str,
  date: Date,
  reading: Reading,
) -> Size {
  proved require @is_sound()
  proved require @history.steps.get(@step)
    == history.step_in(supplied, container, date, reading.action())
  claim if succeeds {
    @is_sound() and @step == old @step + 1 and keeps_steps(@lots, old @lots)
  }

  claim if succeeds { @lots.get(result)?.step == @history.found(old @step).latest }
  claim identical(@history, old @history)

  proof @begins_step_in(container)
  edit stock = @stocks.get_or_insert(container, Stock { filling: @step, since: date })
  if stock.lots.is_empty() {
    stock.start_from_nothing(edit @lots, container, listing_of(supplied, container), reading)
  }

  prove stock.is_measured_by(@history, @lots, @step)
  match stock.judge(reading, date) {
    :nothing_new => {}
    :gain(litres) => add_gain(edit @gains, container, stock, litres)
    :shortfall(gap) => {
      // The extra spirit could have gone in at any time, so earlier draws may have had some too.
      mark_gaps(edit @lots, stock.lots, gap)
      _ = @gains.swap_remove(stock.filling)
    }
  }

  stock.litres = reading.leaves(stock.litres)
  lot = stock.lots[stock.lots.size - 1]
  if reading is :draw(_, true) { _ = @stocks.swap_remove(container) }
  @step += 1
  proof @is_still_sound(old self)
  lot
}

// Spirit was found in an empty container, so this new filling begins with a lot that's a gap.
fn Stock.start_from_nothing(
  edit self,
  edit lots: List<Lot>,
  container: Str,
  take listing: Listing,
  reading: Reading,
) {
  gap: Gap = if reading is :regauge(_) { :gauged_with_no_fill } else { :no_fill }
  gaps: List<Gap> = if listing.vessel is none { [gap, :no_type] } else { [gap] }
  @shortfall = gap
  @lots.push(lots.size)
  lots.push(Lot {
    container,
    vessel: listing.vessel else :tank,
    step: @filling,
    filling: @filling,
    filling_since: @since,
    since: @since,
    gaps,
  })
}

// What a reading adds to its filling's record. Once a filling has a shortfall, nothing more does.
type Finding = nothing_new | gain(Litres) | shortfall(Gap)

// A gain that fits comes off the allowance, and the first that doesn't is the filling's shortfall.
// How that's worded depends on whether the filling has been regauged, counting this reading.
fn Stock.judge(edit self, reading: Reading, date: Date) -> Finding {
  if reading is :regauge(_) { @is_regauged = true }
  gain = max(reading.litres() - @litres, 0)
  fits = gain <= @allowance
  if fits { @allowance -= gain }

  if gain == 0 or @shortfall is not none { return :nothing_new }
  if fits { return :gain(gain) }
  gap: Gap = if @is_regauged { :overgauged(date) } else { :overdrawn(date) }
  @shortfall = gap
  :shortfall(gap)
}

fn add_gain(edit gains: Map<Size, Gain>, container: Str, stock: Stock, litres: Litres) {
  earlier = gains.get(stock.filling)?.litres else 0
  total = earlier.checked_add(litres) else fail records.Problem.too_much(container)
  gains[stock.filling] = Gain {
    container,
    since: stock.since,
    litres: total,
    filling: stock.filling,
  }
}

fn mark_gaps(edit lots: List<Lot>, positions: [Size], gap: Gap) {
  claim lots.size == old lots.size
  claim every at, lot in lots { is_marked(lot, (old lots)[at], gap, positions.has(at)) }

  for at in positions { lots[at].gaps.push(gap) }
}

fn new_make_of(supplied: Records, fill: Fill) -> NewMake? {
  claim result?.origin == history.origin_of(supplied, fill)

  name = try fill.distillery
  site = supplied.distilleries.get(name) else panic("`validate` found every distillery")
  spirit = try fill.spirit
  origin = Origin { distillery: name, region: site.region, country: site.country, spirit }
  NewMake { origin, litres: fill.litres }
}

// What a container's type says of it. `vessel` is none if its type isn't recorded.
data Listing { vessel: Vessel?, tolerance: Tolerance }

fn listing_of(supplied: Records, container: Str) -> Listing {
  claim result.vessel == history.vessel_of(supplied, container)
  claim result.tolerance.units == history.tolerance_of(supplied, container)

  listed = supplied.containers.get(container) else panic("`validate` found every container")
  name = listed else return Listing { vessel: none, tolerance: 0 }
  container_type = supplied.container_types.get(name) else panic("`validate` found every type")
  vessel: Vessel = if container_type.qualifies { :cask(name) } else { :tank }
  Listing { vessel, tolerance: container_type.tolerance }
}

// Every lot that contributed to a bottling, or none if no bottling has this name.
pub fn Ledger.trace(self, bottling: Str) -> Trail? {
  claim (result is none) == (@history.bottling(bottling, @history.steps.size) is none)

  // Every spirit that could have reached the bottle is followed, and no other.
  claim if result is some(traced) {
    every drop: [Stay] { traced.has(drop) == @history.is_bottled(bottling, drop) }
  }

  // Its lots have the gaps that the records give them.
  claim if result is some(traced) {
    every lot in traced.lots {
      every dated: DatedGap { lot.has(dated) == @history.has_dated_gap(lot.step, dated) }
    }
  }

  last = try @bottlings.get(bottling)
  positions = upstream.lots_behind(@lots, [last], _ => true)
  traced = trail.of_lots(@lots, positions)
  proof cut_agrees(@history, traced.lots, @lots, positions)
  prove every drop: [Stay] { traced.has(drop) == @history.is_bottled(bottling, drop) } by {
    has_the_same_drops(@history, traced.lots, traced.lots.size - 1, drop)
  }

  traced
}

// The gains of a trail's fillings, in the order that those began.
pub fn Ledger.gains_on(self, traced: Trail) -> List<Gain> {
  spec end = @history.steps.size
  claim trail.are_rising(result.map(gain => gain.filling))
  claim every gain in result {
    @history.has_gain(gain, end) and any lot in traced.lots { lot.filling == gain.filling }
  }

  claim every lot in traced.lots {
    if @history.is_let_pass(lot.filling, end) {
      any gain in result { gain.filling == lot.filling }
    }
  }

  var fillings = Set<Size>()
  for done, lot in traced.lots {
    invariant every filling in fillings {
      @gains.has(filling) and any lot in traced.lots { lot.filling == filling }
    }

    invariant every earlier in traced.lots[..done] {
      if @gains.has(earlier.filling) { fillings.has(earlier.filling) }
    }

    if @gains.has(lot.filling) { fillings.add(lot.filling) }
  }

  ordered = sorted_keys(fillings)
  prove every filling in ordered {
    @gains.has(filling) and any lot in traced.lots { lot.filling == filling }
  }

  prove every filling: Size { is_gain(@history, @gains.get(filling), filling, end) }
  gains = ordered.map(filling => @gains[filling])
  prove every at, filling in ordered { gains[at].filling == filling }
  prove every lot in traced.lots {
    if @history.is_let_pass(lot.filling, end) { ordered.has(lot.filling) }
  }

  gains
}

fn sorted_keys(found: Set<Size>) -> List<Size> {
  claim trail.are_rising(result)
  claim every at in result { found.has(at) }
  claim every at in found { result.has(at) }

  found.keys().sorted()
}
