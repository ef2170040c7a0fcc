// Shows that a history's dates never go back, that a bottling keeps its own, that each arrival adds
// something, and that its gains come out of allowances.
part of harm

spec fn are_by_date(steps: [Step]) -> Bool {
  every later in 0..steps.size {
    every earlier in 0..later {
      steps[earlier].date.day_number() <= steps[later].date.day_number()
    }
  }
}

proof fn history_is_by_date(supplied: Records, past: History) {
  require past.is_of(supplied)
  claim are_by_date(past.steps)

  prove every order: [Int] {
    if history.is_in_order(supplied.movements, order) {
      are_by_date(history.steps_in_order(supplied, order))
    }
  } by {
    steps_are_by_date(supplied, order)
  }
}

proof fn steps_are_by_date(supplied: Records, order: [Int]) {
  require every at in order { 0 <= at < supplied.movements.size }
  require every at in 1..order.size {
    day_of(supplied, order[at - 1]) <= day_of(supplied, order[at])
  }

  spec steps = history.steps_in_order(supplied, order)
  claim are_by_date(steps)
  claim every step in steps {
    order.last() is some(last) and step.date.day_number() <= day_of(supplied, last)
  }

  if order.last() is some(last) {
    steps_are_by_date(supplied, order[..order.size - 1])
    prove every step in history.steps_of(supplied, supplied.movements[last]) {
      step.date.day_number() == day_of(supplied, last)
    }
  }
}

spec fn day_of(supplied: Records, at: Int) -> Int {
  if supplied.movements.get(at) is some(movement) {
    history.date_of(movement).day_number()
  } else {
    0
  }
}

proof fn ages_from_its_fill(past: History, drop: [Stay]) {
  require are_by_date(past.steps) and past.is_drop(drop)

  spec filled = drop[0].since
  spec today = drop[drop.size - 1].since
  claim filled.day_number() <= today.day_number()
  claim drops.half_days_in_casks(drop) <= calendar.half_days_of_age(filled, today)
  claim if spends_every_night_in_casks(drop) {
    drops.half_days_in_casks(drop) == calendar.half_days_of_age(filled, today)
  }

  if drop.size > 1 {
    ages_from_its_fill(past, drop[..drop.size - 1])
    calendar.splitting_changes_nothing(filled, drop[drop.size - 2].since, today)
  }
}

proof fn first_cask_is_earliest(past: History, drop: [Stay]) {
  require are_by_date(past.steps) and past.is_drop(drop)
  claim if drops.first_cask(drop) is some(first) {
    first.since <= drop[drop.size - 1].since
      and every stay in drop { stay.vessel is :tank or first.since <= stay.since }
  }

  if drop.size > 1 { first_cask_is_earliest(past, drop[..drop.size - 1]) }
}

spec fn is_bottled_on_its_date(steps: [Step], bottling: Bottling) -> Bool {
  every step in steps {
    if step.action is :bottle(_) and step.container == bottling.name { step.date == bottling.date }
  }
}

proof fn steps_keep_its_date(supplied: Records, order: [Int], bottling: Bottling) {
  require records.has_no_repeats(supplied.movements) and supplied.movements.has(:bottling(bottling))
  claim is_bottled_on_its_date(history.steps_in_order(supplied, order), bottling)

  if order.last() is some(last) and supplied.movements.get(last) is some(movement) {
    steps_keep_its_date(supplied, order[..order.size - 1], bottling)
    prove is_bottled_on_its_date(history.steps_of(supplied, movement), bottling)
  }
}

spec fn all_add_some(steps: [Step]) -> Bool {
  every step in steps {
    match step.action {
      :fill(amount, _) | :pour(amount, _) => amount > 0
      :regauge(amount) => amount >= 0
      :draw(_, _) | :bottle(_) => true
    }
  }
}

proof fn steps_add_some(supplied: Records, order: [Int]) {
  claim all_add_some(history.steps_in_order(supplied, order))

  if order.last() is some(last) and supplied.movements.get(last) is some(movement) {
    steps_add_some(supplied, order[..order.size - 1])
  }
}

proof fn nothing_is_owed(past: History, container: Text, before: Int) {
  require all_add_some(past.steps)
  decreases before
  claim if past.holding(container, before) is some(held) { held.amount >= 0 }

  if before > 0 { nothing_is_owed(past, container, before - 1) }
}

proof fn is_still_held(past: History, drop: [Stay], container: Text, until: Int) {
  require all_add_some(past.steps) and past.is_drop(drop)
  require is_kept(past, container, drop[drop.size - 1].step, until)
  decreases until

  spec kept = topped_up(past, drop, container, until)
  claim past.is_drop(kept) and drop.is_prefix_of(kept)
  claim past.holding(container, until) is some(held)
    and held.amount > 0
    and held.latest == kept[kept.size - 1].step

  nothing_is_owed(past, container, until - 1)
  if until - 1 > drop[drop.size - 1].step { is_still_held(past, drop, container, until - 1) }
}

proof fn holds_the_same(past: History, container: Text, from: Int, until: Int) {
  require 0 <= from <= until <= past.steps.size and is_untouched(past, container, from, until)
  decreases until
  claim past.holding(container, until) == past.holding(container, from)

  if from < until { holds_the_same(past, container, from, until - 1) }
}

// Whether a container has the same tolerance at all of its steps.
spec fn keep_to(steps: [Step], container: Text, tolerance: Int) -> Bool {
  tolerance >= 0 and every step in steps {
    if step.container == container and step.action is not :bottle(_) { step.tolerance == tolerance }
  }
}

proof fn steps_keep_to_their_tolerance(supplied: Records, order: [Int], container: Text) {
  spec tolerance = history.tolerance_of(supplied, container)
  claim keep_to(history.steps_in_order(supplied, order), container, tolerance)

  if order.last() is some(last) and supplied.movements.get(last) is some(movement) {
    steps_keep_to_their_tolerance(supplied, order[..order.size - 1], container)
  }
}

spec fn allowance_left(past: History, filling: Int, before: Int) -> Int {
  first = past.steps.get(filling) else return 0
  held = past.holding(first.container, before) else return 0
  if held.filling == filling { held.allowance } else { 0 }
}

// What went in covers both the gains that have passed and those that still could.
proof fn gains_are_covered(past: History, filling: Int, tolerance: Int, before: Int) {
  require 0 <= filling < past.steps.size and 0 <= before <= past.steps.size
  require all_add_some(past.steps) and keep_to(past.steps, past.steps[filling].container, tolerance)
  decreases before
  claim (past.gains_passed(filling, before) + allowance_left(past, filling, before)) * 10_000
    <= went_in(past, filling, before) * tolerance

  if before > 0 {
    spec at = before - 1
    gains_are_covered(past, filling, tolerance, at)

    // A gain only moves litres from the allowance to the total, so their sum grows by no more than
    // the tolerance of what goes in.
    spec added = went_in(past, filling, before) - went_in(past, filling, at)
    prove past.gains_passed(filling, before) + allowance_left(past, filling, before)
      <= past.gains_passed(filling, at)
        + allowance_left(past, filling, at)
        + history.share_of(added, tolerance)
  }
}

proof fn gain_is_counted(past: History, at: Int, before: Int) {
  require 0 <= at < before
  decreases before
  claim past.falls_short(at) or past.gains_passed(past.found(at).filling, before) >= past.gain(at)

  if at < before - 1 { gain_is_counted(past, at, before - 1) }
}

proof fn has_only_real_stays(past: History, drop: [Stay]) {
  claim if past.is_drop(drop) {
    every stay in drop { past.stay(stay.step, past.steps.size) == stay }
  }

  if drop.size > 1 { has_only_real_stays(past, drop[..drop.size - 1]) }
}
