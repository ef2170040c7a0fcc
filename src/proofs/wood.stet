// Shows that the passes over the lots find each drop's last cask and its finish.
part of wood

pub spec fn are_past_casks(trail: Trail, is_past: [Bool]) -> Bool {
  lots = trail.lots
  is_past.size == lots.size and is_past[lots.size - 1] and every from in 0..lots.size - 1 {
    is_past[from]
      == (lots[from].vessel is :tank
        and any into in 0..lots.size { is_past[into] and lots[into].draws_on(from) })
  }
}

spec fn is_draw_from_cask(trail: Trail, from: Int, into: Int) -> Bool {
  0 <= from < into < trail.lots.size
    and trail.lots[into].draws_on(from)
    and trail.lots[from].vessel is :cask(_)
}

spec fn are_last_draws(trail: Trail, is_past: [Bool], draws: [LastDraw], before: Int) -> Bool {
  before <= is_past.size
    and every draw in draws {
      draw.into < before and is_past[draw.into] and is_draw_from_cask(trail, draw.lot, draw.into)
    }
    and every into in 0..before {
      every from in 0..into {
        if is_past[into] and is_draw_from_cask(trail, from, into) {
          any draw in draws { draw.lot == from and draw.into == into }
        }
      }
    }
}

proof fn drop_left_by_a_draw(
  trail: Trail,
  is_past: [Bool],
  draws: [LastDraw],
  at: Int,
  drop: [Stay],
) {
  require are_past_casks(trail, is_past) and are_last_draws(trail, is_past, draws, is_past.size)
  require holds(trail.lots, at, drop) and is_past[at] and drops.last_cask(drop) is not none
  decreases at
  claim any draw in draws { left_by(trail, drop, draw) }

  if came_from(trail.lots, at, drop) is some(from) {
    if trail.lots[from].vessel is :tank {
      drop_left_by_a_draw(trail, is_past, draws, from, drop[..drop.size - 1])
    }
  }
}

proof fn some_drop_left(trail: Trail, is_past: [Bool], from: Int, into: Int) {
  require are_past_casks(trail, is_past) and is_draw_from_cask(trail, from, into) and is_past[into]
  claim is_last_cask(trail, from)

  trail.has_a_drop_in(from)
  keeps_its_last_cask(trail, is_past, into, trail.a_drop_in(from) + [trail.lots[into].stay()])
}

proof fn keeps_its_last_cask(trail: Trail, is_past: [Bool], at: Int, drop: [Stay]) {
  require are_past_casks(trail, is_past) and holds(trail.lots, at, drop) and is_past[at]
  decreases trail.lots.size - at
  claim any longer: [Stay] {
    trail.has(longer) and drops.last_cask(longer) == drops.last_cask(drop)
  }

  next = range_list(0, is_past.size).first_where(it => is_past[it] and trail.lots[it].draws_on(at))
  if at < trail.lots.size - 1 and next is some(into) {
    keeps_its_last_cask(trail, is_past, into, drop + [trail.lots[into].stay()])
  }
}

spec fn is_least_of_sources(trail: Trail, types: [Text], least: [Finish], at: Int) -> Bool {
  lot = trail.lots.get(at) else return false
  finish = least.get(at) else return false
  if lot.stay().is_start() { return finish.days == 0 and not finish.is_second_wood }

  every source in lot.sources {
    finish.days <= days_on_arrival(trail, types, least, source.lot, lot)
  }
    and any source in lot.sources {
      finish.days == days_on_arrival(trail, types, least, source.lot, lot)
    }
    and finish.is_second_wood
      == every source in lot.sources { is_second_on_arrival(trail, types, least, source.lot, lot) }
}

spec fn days_on_arrival(trail: Trail, types: [Text], least: [Finish], from: Int, into: Lot) -> Int {
  stay = trail.lots.get(from)?.stay() else return 0
  if stay.is_other_wood(types) {
    0
  } else {
    (least.get(from)?.days else 0) + stay.nights_until(into.stay())
  }
}

spec fn is_second_on_arrival(
  trail: Trail,
  types: [Text],
  least: [Finish],
  from: Int,
  into: Lot,
) -> Bool {
  stay = trail.lots.get(from)?.stay() else return false
  least.get(from)?.is_second_wood == true
    or (stay.is_other_wood(types) and stay.nights_until(into.stay()) > 0)
}

spec fn are_least(trail: Trail, types: [Text], least: [Finish]) -> Bool {
  least.size == trail.lots.size
    and every at in 0..least.size { is_least_of_sources(trail, types, least, at) }
}

proof fn finish_is_least(trail: Trail, types: [Text], least: [Finish], at: Int) {
  require are_least(trail, types, least) and 0 <= at < least.size
  claim is_least_of_drops(trail, types, at, least[at])

  prove every drop: [Stay] {
    if holds(trail.lots, at, drop) { has_had(drop, types, least[at]) }
  } by {
    no_drop_has_less(trail, types, least, at, drop)
  }

  some_drop_has_no_longer(trail, types, least, at)
  if not least[at].is_second_wood { some_drop_has_no_first_wood(trail, types, least, at) }
}

proof fn no_drop_has_less(trail: Trail, types: [Text], least: [Finish], at: Int, drop: [Stay]) {
  require are_least(trail, types, least) and holds(trail.lots, at, drop)
  decreases at
  claim has_had(drop, types, least[at])

  if came_from(trail.lots, at, drop) is some(from) {
    no_drop_has_less(trail, types, least, from, drop[..drop.size - 1])
  }
}

proof fn some_drop_has_no_longer(trail: Trail, types: [Text], least: [Finish], at: Int) {
  require are_least(trail, types, least) and 0 <= at < least.size
  decreases at
  claim any drop: [Stay] {
    holds(trail.lots, at, drop) and drops.days_of_finish(drop, types) == least[at].days
  }

  lot = trail.lots[at]
  if lot.stay().is_start() {
    prove holds(trail.lots, at, [lot.stay()]) and drops.days_of_finish([lot.stay()], types) == 0
  } else if lot.sources.first_where(
    it => least[at].days == days_on_arrival(trail, types, least, it.lot, lot)
  ) is some(source) {
    some_drop_has_no_longer(trail, types, least, source.lot)
    prove every drop: [Stay] {
      if holds(trail.lots, source.lot, drop)
          and drops.days_of_finish(drop, types) == least[source.lot].days {
        holds(trail.lots, at, drop + [lot.stay()])
          and drops.days_of_finish(drop + [lot.stay()], types) == least[at].days
      }
    }
  }
}

proof fn some_drop_has_no_first_wood(trail: Trail, types: [Text], least: [Finish], at: Int) {
  require are_least(trail, types, least) and 0 <= at < least.size and not least[at].is_second_wood
  decreases at
  claim any drop: [Stay] {
    holds(trail.lots, at, drop) and not drops.has_first_wood(drop, types)
  }

  lot = trail.lots[at]
  if lot.stay().is_start() {
    prove holds(trail.lots, at, [lot.stay()]) and not drops.has_first_wood([lot.stay()], types)
  } else if lot.sources.first_where(
    it => not is_second_on_arrival(trail, types, least, it.lot, lot)
  ) is some(source) {
    some_drop_has_no_first_wood(trail, types, least, source.lot)
    prove every drop: [Stay] {
      if holds(trail.lots, source.lot, drop) and not drops.has_first_wood(drop, types) {
        holds(trail.lots, at, drop + [lot.stay()])
          and not drops.has_first_wood(drop + [lot.stay()], types)
      }
    }
  }
}

pub proof fn tanks_add_no_finish(drop: [Stay], types: [Text]) {
  decreases drop.size
  claim drops.days_of_finish(drop, types) == drops.days_of_finish(until_last_draw(drop), types)
  claim drops.has_first_wood(drop, types) == drops.has_first_wood(until_last_draw(drop), types)

  if drop.size > 1 { tanks_add_no_finish(drop[..drop.size - 1], types) }
}
