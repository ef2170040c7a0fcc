// What the records say happened, with no lots or trails. Only claims use these terms.
//
// It shares no code with the ledger, which is proved to follow it. Keep the two apart.
import time { Date }
import ./drops { Stay }
import ./records { Draw, Fill, Movement, Records }
import ./trail { DatedGap, Gain, Gap, Origin, Vessel }

// A movement is a step for each of its draws, and then one for their arrival. A regauge is one
// step.
pub spec data History { steps: List<Step> }

// For a bottling, `container` is its name. `vessel` is none if the container has no type.
// `tolerance` is in hundredths of a percent.
pub spec data Step {
  container: Text,
  vessel: Vessel?,
  tolerance: Int = 0,
  date: Date,
  action: Action,
}

// Amounts are in hundredths of a litre.
pub spec type Action =
  | draw(amount: Int, empties: Bool)
  | fill(amount: Int, origin: Origin?)
  | pour(amount: Int, draw_count: Int)
  | bottle(draw_count: Int)
  | regauge(amount: Int)

pub spec fn History.is_of(self, supplied: Records) -> Bool {
  any order: [Int] {
    is_in_order(supplied.movements, order) and @steps == steps_in_order(supplied, order)
  }
}

// Every movement happens once, in order of date, and those on one day as they're listed.
pub spec fn is_in_order(movements: [Movement], order: [Int]) -> Bool {
  order.size == movements.size
    and every at in order { 0 <= at < movements.size }
    and every later in 0..order.size {
      every earlier in 0..later { comes_before(movements, order[earlier], order[later]) }
    }
}

spec fn comes_before(movements: [Movement], a: Int, b: Int) -> Bool {
  first = movements.get(a) else return false
  second = movements.get(b) else return false
  days_apart = date_of(second).day_number() - date_of(first).day_number()
  days_apart > 0 or (days_apart == 0 and a < b)
}

pub spec fn date_of(movement: Movement) -> Date {
  match movement {
    :fill(fill) => fill.date
    :transfer(transfer) => transfer.date
    :blend(blend) => blend.date
    :bottling(bottling) => bottling.date
    :regauge(regauge) => regauge.date
  }
}

pub spec fn steps_in_order(supplied: Records, order: [Int]) -> [Step] {
  at = order.last() else return []
  movement = supplied.movements.get(at) else return []
  steps_in_order(supplied, order[..order.size - 1]) + steps_of(supplied, movement)
}

pub spec fn steps_of(supplied: Records, movement: Movement) -> [Step] {
  draws = draws_of(movement)
  draws.map(draw => draw_step(supplied, draw, date_of(movement))) + [arrival_of(supplied, movement)]
}

pub spec fn draws_of(movement: Movement) -> [Draw] {
  match movement {
    :fill(_) | :regauge(_) => []
    :transfer(it) => [Draw { from: it.from, litres: it.litres, empties: it.empties }]
    :blend(blend) => blend.draws
    :bottling(bottling) => bottling.draws
  }
}

pub spec fn draw_step(supplied: Records, draw: Draw, date: Date) -> Step {
  step_in(supplied, draw.from, date, :draw(draw.litres.units, draw.empties))
}

pub spec fn arrival_of(supplied: Records, movement: Movement) -> Step {
  draws = draws_of(movement)
  pour: Action = :pour(draws.sum(draw => draw.litres.units), draws.size)
  match movement {
    :fill(it) =>
      step_in(supplied, it.into, it.date, :fill(it.litres.units, origin_of(supplied, it)))
    :transfer(it) => step_in(supplied, it.into, it.date, pour)
    :blend(it) => step_in(supplied, it.into, it.date, pour)
    :bottling(it) => Step {
      container: it.name,
      vessel: :tank,
      date: it.date,
      action: :bottle(draws.size),
    }
    :regauge(it) => step_in(supplied, it.container, it.date, :regauge(it.litres.units))
  }
}

pub spec fn step_in(supplied: Records, container: Text, date: Date, action: Action) -> Step {
  Step {
    container,
    vessel: vessel_of(supplied, container),
    tolerance: tolerance_of(supplied, container),
    date,
    action,
  }
}

pub spec fn vessel_of(supplied: Records, container: Str) -> Vessel? {
  listed = try supplied.containers.get(container)
  name = try listed
  container_type = try supplied.container_types.get(name)
  if container_type.qualifies { :cask(name) } else { :tank }
}

pub spec fn tolerance_of(supplied: Records, container: Str) -> Int {
  listed = supplied.containers.get(container) else return 0
  name = listed else return 0
  supplied.container_types.get(name)?.tolerance.units else 0
}

pub spec fn origin_of(supplied: Records, fill: Fill) -> Origin? {
  distillery = try fill.distillery
  site = try supplied.distilleries.get(distillery)
  Origin { distillery, region: site.region, country: site.country, spirit: try fill.spirit }
}

// What the books show in one container. `filling` and `latest` are the steps that began its first
// and its latest stay since it was emptied.
pub spec data Holding {
  filling: Int,
  latest: Int,
  amount: Int = 0,
  allowance: Int = 0,
  is_short: Bool = false,
  is_regauged: Bool = false,
}

// What a container holds before a step, which is none if it's unused or was recorded as emptied.
pub spec fn History.holding(self, container: Str, before: Int) -> Holding? {
  decreases before
  claim if result is some(held) {
    0 <= held.filling <= held.latest < before <= @steps.size
      and held.allowance >= 0
      and @steps[held.filling].container == container
      and @steps[held.filling].action is not :bottle(_)
  }

  at = before - 1
  step = try @steps.get(at)
  was = @holding(container, at)
  if step.container != container { return was }

  held = step.finds(was, at)
  match step.action {
    :draw(amount, empties) => if empties {
      none
    } else {
      Holding { ..held.after_finding(amount), amount: max(held.amount - amount, 0) }
    }
    :fill(amount, _) | :pour(amount, _) => Holding {
      ..held,
      latest: at,
      amount: held.amount + amount,
      allowance: held.allowance_with(amount, step.tolerance),
    }
    :bottle(_) => was
    :regauge(amount) => if amount == 0 {
      none
    } else {
      Holding { ..held.after_finding(amount), amount, is_regauged: true }
    }
  }
}

// What goes in raises the allowance by its tolerance, but not above that of what the books then
// show. It never lowers it.
pub spec fn Holding.allowance_with(self, amount: Int, tolerance: Int) -> Int {
  raised = @allowance + share_of(amount, tolerance)
  limit = share_of(@amount + amount, tolerance)
  max(@allowance, min(raised, limit))
}

// The tolerance of an amount, rounded down.
pub spec fn share_of(amount: Int, tolerance: Int) -> Int {
  opaque
  amount * tolerance / 10_000
}

// A gain that fits in the allowance comes off it, and any other leaves the filling short.
pub spec fn Holding.after_finding(self, amount: Int) -> Holding {
  gain = max(amount - @amount, 0)
  if gain <= @allowance {
    Holding { ..self, allowance: @allowance - gain }
  } else {
    Holding { ..self, is_short: true }
  }
}

// A step begins a new filling if its container is empty. One that the books show as exactly
// drained counts as empty when something new goes in.
pub spec fn Step.finds(self, was: Holding?, at: Int) -> Holding {
  fresh = Holding { filling: at, latest: at }
  held = was else return fresh
  match @action {
    :draw(_, _) | :regauge(_) => held
    :fill(_, _) | :pour(_, _) => if held.amount == 0 and not held.is_short { fresh } else { held }
    :bottle(_) => fresh
  }
}

// What a step finds in its own container.
pub spec fn History.found(self, at: Int) -> Holding {
  step = @steps.get(at) else return Holding { filling: at, latest: at }
  step.finds(@holding(step.container, at), at)
}

// The amount by which a draw or a regauge exceeds the books, which show 0 in an empty container.
pub spec fn History.gain(self, at: Int) -> Int {
  step = @steps.get(at) else return 0
  match step.action {
    :draw(amount, _) | :regauge(amount) => max(amount - @found(at).amount, 0)
    :fill(_, _) | :pour(_, _) | :bottle(_) => 0
  }
}

// Whether a step has a gain that doesn't fit. An empty container has no allowance.
pub spec fn History.falls_short(self, at: Int) -> Bool { @gain(at) > @found(at).allowance }

pub spec fn History.is_short(self, filling: Int, before: Int) -> Bool {
  any at in 0..before { @falls_short(at) and @found(at).filling == filling }
}

// The first step at which a filling fell short, of those before some step.
pub spec fn History.first_shortfall(self, filling: Int, before: Int) -> Int? {
  decreases before
  claim (result is not none) == @is_short(filling, before)
  claim if result is some(at) { 0 <= at < before and at < @steps.size }

  at = before - 1
  if at < 0 { return none }
  if @first_shortfall(filling, at) is some(earlier) { return earlier }
  if @falls_short(at) and @found(at).filling == filling { at } else { none }
}

// What's wrong with a filling's amounts. Only the first thing counts.
pub spec fn History.shortfall(self, filling: Int, before: Int) -> Gap? {
  @gap_left_by(try @first_shortfall(filling, before))
}

// The gap that a step leaves if it's the first at which its filling falls short.
pub spec fn History.gap_left_by(self, at: Int) -> Gap? {
  step = try @steps.get(at)
  is_regauge = step.action is :regauge(_)
  if @found(at).filling == at {
    return if is_regauge { :gauged_with_no_fill } else { :no_fill }
  }

  if is_regauge or @found(at).is_regauged { :overgauged(step.date) } else { :overdrawn(step.date) }
}

// Whether the stay that a step begins has this gap, as the records up to some later step show it.
pub spec fn History.has_gap(self, at: Int, gap: Gap, before: Int) -> Bool {
  step = @steps.get(at) else return false
  match gap {
    :no_type => step.vessel is none
    :no_origin => step.action is :fill(_, none)
    :no_fill | :overdrawn(_) | :gauged_with_no_fill | :overgauged(_) =>
      @shortfall(@found(at).filling, before) == gap
  }
}

// The same for a line of a report. A fill has its own date, and any other gap has its filling's.
pub spec fn History.has_dated_gap(self, at: Int, dated: DatedGap) -> Bool {
  from = if dated.gap is :no_origin { at } else { @found(at).filling }
  @has_gap(at, dated.gap, @steps.size)
    and @steps.get(at)?.container == dated.container
    and @steps.get(from)?.date == dated.since
}

// The total of a filling's gains that fit in its allowance, of those before some step.
pub spec fn History.gains_passed(self, filling: Int, before: Int) -> Int {
  decreases before
  claim result >= 0
  claim if before <= filling { result == 0 }

  at = before - 1
  if at < 0 { return 0 }
  earlier = @gains_passed(filling, at)
  if @found(at).filling == filling and not @falls_short(at) { earlier + @gain(at) } else { earlier }
}

// Whether a filling had gains, all of which passed, as the records up to some step show it.
pub spec fn History.is_let_pass(self, filling: Int, before: Int) -> Bool {
  @gains_passed(filling, before) > 0 and not @is_short(filling, before)
}

// Whether this is such a filling, with its container, its first day and the total of its gains.
pub spec fn History.has_gain(self, gain: Gain, before: Int) -> Bool {
  @is_let_pass(gain.filling, before)
    and @steps.get(gain.filling) is some(first)
    and first.container == gain.container
    and first.date == gain.since
    and gain.litres.units == @gains_passed(gain.filling, before)
}

// Whether the spirit of the stay that one step began goes on to the stay that another begins,
// because some was drawn for it, or was still in the container. No amount is too small.
pub spec fn History.feeds(self, from: Int, into: Int) -> Bool {
  step = @steps.get(into) else return false
  is_left = @found(into).amount > 0 and @found(into).latest == from
  match step.action {
    :draw(_, _) | :regauge(_) => false
    :fill(_, _) => is_left
    :pour(_, count) | :bottle(count) => is_left
      or any at in into - count..into { @found(at).latest == from }
  }
}

// The stay that a step begins, as the records up to some later step show it. A shortfall puts a gap
// in the whole filling.
pub spec fn History.stay(self, at: Int, before: Int) -> Stay? {
  step = try @steps.get(at)
  filling = @found(at).filling
  Stay {
    container: step.container,
    vessel: step.vessel else :tank,
    step: at,
    filling,
    since: step.date,
    new_make: if step.action is :fill(_, origin) { origin } else { none },
    has_gap: step.vessel is none or step.action is :fill(_, none) or @is_short(filling, before),
  }
}

// The step that bottles under a name, of those before some step. Records can't repeat a name.
pub spec fn History.bottling(self, name: Str, before: Int) -> Int? {
  decreases before
  claim if result is some(at) {
    0 <= at < before <= @steps.size
      and @steps[at].action is :bottle(_)
      and @steps[at].container == name
  }

  step = try @steps.get(before - 1)
  if step.action is :bottle(_) and step.container == name {
    before - 1
  } else {
    @bottling(name, before - 1)
  }
}

// Whether some spirit could have made these stays, one after another.
pub spec fn History.is_drop(self, drop: [Stay]) -> Bool {
  stay = drop.last() else return false
  if @stay(stay.step, @steps.size) != stay { return false }
  if drop.size == 1 { return stay.is_start() }
  @feeds(drop[drop.size - 2].step, stay.step) and @is_drop(drop[..drop.size - 1])
}

pub spec fn History.is_bottled(self, name: Str, drop: [Stay]) -> Bool {
  @is_drop(drop) and drop.last()?.step == @bottling(name, @steps.size)
}
