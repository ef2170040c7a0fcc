// Shows that a history's dates never go back, and that each arrival adds something.
part of harm

spec fn are_by_date(steps: [Step]) -> Bool {
  every later in 0..steps.size {
    every earlier in 0..later {
      steps[earlier].date.day_number() <= steps[later].date.day_number()
    }
  }
}

proof fn steps_are_by_date(supplied: Records, order: [Int]) {
  require every at in order { 0 <= at < supplied.movements.size }
  require every at in 1..order.size {
    day_of(supplied, order[at - 1]) <= day_of(supplied, order[at])
  }

  spec steps = history.steps_in_order(supplied, order)
  claim are_by_date(steps)
  claim every step in steps {
    order.last() is some(last) and step.date.day_number() <= day_of(supplied, last)
  }

  if order.last() is some(last) {
    steps_are_by_date(supplied, order[..order.size - 1])
    prove every step in history.steps_of(supplied, supplied.movements[last]) {
      step.date.day_number() == day_of(supplied, last)
    }
  }
}

spec fn day_of(supplied: Records, at: Int) -> Int {
  if supplied.movements.get(at) is some(movement) {
    history.date_of(movement).day_number()
  } else {
    0
  }
}

proof fn is_no_older_than_its_fill(past: History, drop: [Stay]) {
  require are_by_date(past.steps) and past.is_drop(drop)

  spec filled = drop[0].since
  spec today = drop[drop.size - 1].since
  claim filled.day_number() <= today.day_number()
  claim drops.days_in_casks(drop) <= calendar.days_of_age(filled, today)

  if drop.size > 1 {
    is_no_older_than_its_fill(past, drop[..drop.size - 1])
    calendar.splitting_adds_no_days(filled, drop[drop.size - 2].since, today)
  }
}

spec fn all_add_some(steps: [Step]) -> Bool {
  every step in steps {
    match step.action {
      :fill(amount, _) | :pour(amount, _) => amount > 0
      :regauge(amount) => amount >= 0
      :draw(_, _) | :bottle(_) => true
    }
  }
}

proof fn steps_add_some(supplied: Records, order: [Int]) {
  claim all_add_some(history.steps_in_order(supplied, order))

  if order.last() is some(last) and supplied.movements.get(last) is some(movement) {
    steps_add_some(supplied, order[..order.size - 1])
  }
}

proof fn nothing_is_owed(past: History, container: Text, before: Int) {
  require all_add_some(past.steps)
  decreases before
  claim if past.holding(container, before) is some(held) { held.amount >= 0 }

  if before > 0 { nothing_is_owed(past, container, before - 1) }
}

proof fn is_still_held(past: History, drop: [Stay], container: Text, until: Int) {
  require all_add_some(past.steps) and past.is_drop(drop)
  require is_kept(past, container, drop[drop.size - 1].step, until)
  decreases until

  spec kept = topped_up(past, drop, container, until)
  claim past.is_drop(kept) and drop.is_prefix_of(kept)
  claim past.holding(container, until) is some(held)
    and held.amount > 0
    and held.latest == kept[kept.size - 1].step

  nothing_is_owed(past, container, until - 1)
  if until - 1 > drop[drop.size - 1].step { is_still_held(past, drop, container, until - 1) }
}
