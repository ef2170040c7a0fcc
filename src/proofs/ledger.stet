// Shows that a replay keeps to its history, one step at a time.
part of ledger

spec fn Replay.is_sound(self) -> Bool {
  @step <= @history.steps.size
    and agrees(@history, @lots, @step)
    and finds_bottlings(@history, @lots, @bottlings, @step)
    and has_stocks(@history, @lots, @stocks, @step)
    and has_shortfalls(@history, @stocks, @step)
    and has_gains(@history, @gains, @step)
}

spec fn agrees(past: History, lots: [Lot], before: Int) -> Bool {
  trail.are_in_order(lots)
    and has_stays(past, lots, before)
    and has_gaps(past, lots, before)
    and has_sources(past, lots)
}

spec fn has_gaps(past: History, lots: [Lot], before: Int) -> Bool {
  opaque
  every lot in lots { has_its_gaps(past, lot, before) }
}

spec fn has_its_gaps(past: History, lot: Lot, before: Int) -> Bool {
  past.steps.get(lot.filling)?.date == lot.filling_since
    and every gap: Gap { lot.gaps.has(gap) == past.has_gap(lot.step, gap, before) }
}

spec fn has_stays(past: History, lots: [Lot], before: Int) -> Bool {
  opaque
  every lot in lots {
    lot.step < before and past.stay(lot.step, before) == lot.stay()
  }
}

spec fn has_sources(past: History, lots: [Lot]) -> Bool {
  opaque
  every at, lot in lots { are_sources(past, lots, at, lot.sources, lot.step) }
}

// Whether these are all the lots that feed a step, and no others.
spec fn are_sources(past: History, lots: [Lot], at: Int, sources: [Source], step: Int) -> Bool {
  at <= lots.size
    and every source in sources { source.lot < at and past.feeds(lots[source.lot].step, step) }
    and every from in 0..step {
      if past.feeds(from, step) {
        any source in sources { lots[source.lot].step == from }
      }
    }
}

spec fn finds_bottlings(
  past: History,
  lots: [Lot],
  bottlings: Map<Text, Size>,
  before: Int,
) -> Bool {
  opaque
  every name: Text {
    match bottlings.get(name) {
      some(at) =>
        at < lots.size and lots[at].vessel is :tank and past.bottling(name, before) == lots[at].step
      none => past.bottling(name, before) is none
    }
  }
}

spec fn has_stocks(past: History, lots: [Lot], stocks: Map<Text, Stock>, before: Int) -> Bool {
  opaque
  every container: Text {
    is_stock(past, lots, stocks.get(container), past.holding(container, before), before)
  }
}

spec fn has_shortfalls(past: History, stocks: Map<Text, Stock>, before: Int) -> Bool {
  opaque
  every container: Text {
    if stocks.get(container) is some(stock) { stock.has_shortfall(past, container, before) }
  }
}

spec fn has_gains(past: History, gains: Map<Size, Gain>, before: Int) -> Bool {
  opaque
  every filling: Size { is_gain(past, gains.get(filling), filling, before) }
}

spec fn is_gain(past: History, kept: Gain?, filling: Int, before: Int) -> Bool {
  gain = kept else return not past.is_let_pass(filling, before)
  gain.filling == filling and past.has_gain(gain, before)
}

spec fn Stock.has_shortfall(self, past: History, container: Str, before: Int) -> Bool {
  past.steps.get(@filling) is some(first)
    and first.container == container
    and first.date == @since
    and @shortfall == past.shortfall(@filling, before)
}

spec fn is_stock(
  past: History,
  lots: [Lot],
  kept: Stock?,
  shown: history.Holding?,
  before: Int,
) -> Bool {
  held = shown else return kept is none
  stock = kept else return false
  stock.is_like(held, lots)
    and held.is_short == past.is_short(held.filling, before)
    and stock.lots.size > 0
}

spec fn Stock.is_like(self, held: history.Holding, lots: [Lot]) -> Bool {
  @filling == held.filling
    and @litres.units == held.amount
    and held.amount >= 0
    and @allowance.units == held.allowance
    and (@shortfall is not none) == held.is_short
    and @is_regauged == held.is_regauged
    and every at in @lots { at < lots.size and lots[at].filling == @filling }
    and every at, lot in lots {
      if lot.filling == @filling { @lots.has(at) }
    }
    and if @lots.last() is some(latest) {
      lots[latest].step == held.latest
    } else {
      held.amount == 0
    }
}

// Whether this is the stock that a reading is set against. If the container was empty, it has just
// begun with a shortfall, which the history doesn't show until after the step.
spec fn Stock.is_measured_by(self, past: History, lots: [Lot], at: Int) -> Bool {
  held = past.found(at)
  @lots.size > 0
    and @is_like(history.Holding { ..held, is_short: held.is_short or held.filling == at }, lots)
    and held.is_short == past.is_short(held.filling, at)
}

spec fn Replay.were_just_drawn(self, sources: [Source]) -> Bool {
  sources.size <= @step and every at, source in sources {
    source.lot < @lots.size
      and source.litres > 0
      and @lots[source.lot].step == @history.found(@step - sources.size + at).latest
  }
}

spec fn Inflow.action(self, supplied: Records) -> history.Action {
  match self {
    :fill(fill) => :fill(fill.litres.units, history.origin_of(supplied, fill))
    :drawn(sources) => :pour(sources.sum(source => source.litres.units), sources.size)
  }
}

spec fn Reading.action(self) -> history.Action {
  match self {
    :draw(litres, empties) => :draw(litres.units, empties)
    :regauge(litres) => :regauge(litres.units)
  }
}

spec fn keeps_steps(lots: [Lot], was: [Lot]) -> Bool {
  was.size <= lots.size and every at, lot in was { lots[at].step == lot.step }
}

spec fn is_marked(lot: Lot, was: Lot, gap: Gap, is_chosen: Bool) -> Bool {
  lot.sources == was.sources
    and lot.filling_since == was.filling_since
    and every it: Gap {
      lot.gaps.has(it) == (was.gaps.has(it) or (is_chosen and it == gap))
    }
    and lot.stay() == Stay { ..was.stay(), has_gap: was.gaps.size > 0 or is_chosen }
}

spec fn are_next(past: History, first: Int, steps: [history.Step]) -> Bool {
  0 <= first
    and first + steps.size <= past.steps.size
    and every at, step in steps { past.steps[first + at] == step }
}

// Whether a step is the first at which this filling falls short.
spec fn begins_shortfall(past: History, at: Int, filling: Int) -> Bool {
  past.falls_short(at) and past.found(at).filling == filling and not past.is_short(filling, at)
}

// What's known of a container and its filling as a step begins, and how that step changes them.
proof fn Replay.begins_step_in(self, container: Text) {
  spec past = @history
  spec at = @step
  spec filling = past.found(at).filling

  require @is_sound() and past.steps.get(at)?.container == container

  claim is_stock(past, @lots, @stocks.get(container), past.holding(container, at), at)
  claim if @stocks.get(container) is some(stock) { stock.has_shortfall(past, container, at) }
  claim is_gain(past, @gains.get(filling), filling, at)

  claim if filling == at { past.shortfall(filling, at) is none }
  claim past.shortfall(filling, at + 1)
    == if begins_shortfall(past, at, filling) {
      past.gap_left_by(at)
    } else {
      past.shortfall(filling, at)
    }

  claim past.is_short(filling, at + 1) == (past.is_short(filling, at) or past.falls_short(at))
  claim past.gains_passed(filling, at + 1)
    == past.gains_passed(filling, at) + if past.falls_short(at) { 0 } else { past.gain(at) }
}

// Whether the lots from before a step are unchanged, but for the gap that it leaves in them.
spec fn are_marked(past: History, lots: [Lot], was: [Lot], at: Int) -> Bool {
  past.gap_left_by(at) is some(gap) and was.size <= lots.size and every done, lot in was {
    is_marked(lots[done], lot, gap, begins_shortfall(past, at, lot.filling))
  }
}

// Whether a lot is the one that a step begins.
spec fn is_begun(past: History, lots: [Lot], new: Int, at: Int) -> Bool {
  lots.get(new) is some(lot)
    and lot.step == at
    and past.stay(at, at + 1) == lot.stay()
    and has_its_gaps(past, lot, at + 1)
    and are_sources(past, lots, new, lot.sources, at)
}

// Any step but a bottling changes just one container's stock, and the lots and gains of one
// filling. So a replay stays sound if those are right.
proof fn Replay.is_still_sound(self, was: Replay) {
  spec past = was.history
  spec at = was.step
  spec container = past.steps[at].container
  spec filling = past.found(at).filling

  require was.is_sound() and at < past.steps.size and past.steps[at].action is not :bottle(_)
  require @step == at + 1 and identical(@history, past) and identical(@bottlings, was.bottlings)
  require are_marked(past, @lots, was.lots, at)
  require @lots.size == was.lots.size
    or (@lots.size == was.lots.size + 1 and is_begun(past, @lots, was.lots.size, at))
  require every other: Text {
    if other != container { @stocks.get(other) == was.stocks.get(other) }
  }

  require is_stock(past, @lots, @stocks.get(container), past.holding(container, at + 1), at + 1)
  require if @stocks.get(container) is some(stock) { stock.has_shortfall(past, container, at + 1) }
  require every other: Size {
    if other == filling {
      is_gain(past, @gains.get(other), other, at + 1)
    } else {
      @gains.get(other) == was.gains.get(other)
    }
  }

  claim @is_sound()

  still_agrees(past, @lots, was.lots, at)
  still_has_stocks(past, @lots, was.lots, @stocks, was.stocks, at)
  still_has_shortfalls(past, @stocks, was.stocks, at)
  still_has_gains(past, @gains, was.gains, at)
}

proof fn still_agrees(past: History, lots: [Lot], was: [Lot], at: Int) {
  require agrees(past, was, at) and are_marked(past, lots, was, at)
  require lots.size == was.size
    or (lots.size == was.size + 1 and is_begun(past, lots, was.size, at))
  claim agrees(past, lots, at + 1)

  prove has_stays(past, lots, at + 1)
  prove has_sources(past, lots)
  prove every done in 0..was.size { has_its_gaps(past, lots[done], at + 1) }
}

proof fn still_has_shortfalls(
  past: History,
  stocks: Map<Text, Stock>,
  was: Map<Text, Stock>,
  at: Int,
) {
  require has_shortfalls(past, was, at) and 0 <= at < past.steps.size
  require every container: Text {
    if container != past.steps[at].container { stocks.get(container) == was.get(container) }
  }

  require if stocks.get(past.steps[at].container) is some(stock) {
    stock.has_shortfall(past, past.steps[at].container, at + 1)
  }

  claim has_shortfalls(past, stocks, at + 1)
}

// A step changes the gains of its own filling at most.
proof fn still_has_gains(past: History, gains: Map<Size, Gain>, was: Map<Size, Gain>, at: Int) {
  require has_gains(past, was, at) and 0 <= at < past.steps.size
  require every filling: Size {
    if filling == past.found(at).filling {
      is_gain(past, gains.get(filling), filling, at + 1)
    } else {
      gains.get(filling) == was.get(filling)
    }
  }

  claim has_gains(past, gains, at + 1)
}

proof fn keeps_gains(past: History, gains: Map<Size, Gain>, at: Int) {
  require has_gains(past, gains, at) and 0 <= at < past.steps.size and past.gain(at) == 0
  claim has_gains(past, gains, at + 1)
}

proof fn still_has_stocks(
  past: History,
  lots: [Lot],
  old_lots: [Lot],
  stocks: Map<Text, Stock>,
  was: Map<Text, Stock>,
  at: Int,
) {
  require has_stocks(past, old_lots, was, at) and are_marked(past, lots, old_lots, at)
  require every new in old_lots.size..lots.size { lots[new].filling == past.found(at).filling }
  require every container: Text {
    if container != past.steps[at].container { stocks.get(container) == was.get(container) }
  }

  require is_stock(
    past,
    lots,
    stocks.get(past.steps[at].container),
    past.holding(past.steps[at].container, at + 1),
    at + 1,
  )
  claim has_stocks(past, lots, stocks, at + 1)
}

proof fn steps_of_next(supplied: Records, order: [Int], done: Int) {
  require 0 <= done < order.size and every at in order { 0 <= at < supplied.movements.size }

  spec before = history.steps_in_order(supplied, order[..done])
  spec next = history.steps_of(supplied, supplied.movements[order[done]])
  claim history.steps_in_order(supplied, order[..done + 1]).size == before.size + next.size
  claim are_next(History { steps: history.steps_in_order(supplied, order) }, before.size, next)

  if done < order.size - 1 { steps_of_next(supplied, order[..order.size - 1], done) }
}

// Lots that are cut out along with all of their sources still agree with the history.
proof fn cut_agrees(past: History, lots: [Lot], all: [Lot], positions: [Size]) {
  require agrees(past, all, past.steps.size)
  require trail.are_rising(positions) and trail.is_cut_from(lots, all, positions)
  require every at in positions {
    every source in all[at].sources { positions.has(source.lot) }
  }

  claim agrees(past, lots, past.steps.size)
}

proof fn has_the_same_drops(past: History, lots: [Lot], at: Int, drop: [Stay]) {
  require agrees(past, lots, past.steps.size) and 0 <= at < lots.size
  decreases at
  claim trail.holds(lots, at, drop) == (past.is_drop(drop) and drop.last()?.step == lots[at].step)

  if trail.came_from(lots, at, drop) is some(from) {
    has_the_same_drops(past, lots, from, drop[..drop.size - 1])
  }
}
