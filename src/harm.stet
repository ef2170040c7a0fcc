// Ten harms that can't happen. history.stet and drops.stet restate the rules, and could share a
// mistake with the code, so these say what a buyer relies on, and are proved from those rules.
part proofs/harm

import ./calendar
import ./drops { Stay }
import ./history { History, Step }
import ./labels { Review, Verdict }
import ./promises { Bottle }
import ./records { Bottling, Definitions, Records }
import ./trail { DatedGap }

// However the spirit was moved, a bottle never says "12 years old" before the twelfth anniversary
// of the day that any of it was filled.
pub proof fn no_age_is_accepted_early(
  supplied: Records,
  bottle: Bottle,
  verdict: Verdict,
  drop: [Stay],
) {
  require bottle.past.is_of(supplied)
    and promises.is_right_verdict(verdict, bottle, supplied.definitions)
  require bottle.has(drop) and drop.size <= Size.max_items()

  spec filled = drop[0].since
  spec bottled = drop[drop.size - 1].since
  claim if verdict.about is :age(years) and verdict.refusal is none {
    (bottled.year, bottled.month, bottled.day) >= (filled.year + years, filled.month, filled.day)
  }

  history_is_by_date(supplied, bottle.past)
  ages_from_its_fill(bottle.past, drop)
  if verdict.about is :age(years) and verdict.refusal is none {
    prove drops.support(drop, drop, [:aged(years)])
  }
}

// Nor is it refused from that anniversary on, if there's no gap and the spirit spent every night in
// casks. In a year with no 29 February, the first day that isn't before that date is 1 March.
pub proof fn no_age_is_refused_late(supplied: Records, bottle: Bottle, verdict: Verdict) {
  require bottle.past.is_of(supplied)
    and promises.is_right_verdict(verdict, bottle, supplied.definitions)
  require not bottle.has_gap()
  require verdict.about is :age(years) and every drop: [Stay] {
    if bottle.has(drop) {
      spends_every_night_in_casks(drop) and has_had_anniversary(drop, years)
    }
  }

  claim verdict.refusal is none

  history_is_by_date(supplied, bottle.past)
  if verdict.about is :age(years) {
    prove every drop: [Stay] {
      if bottle.has(drop) { drops.days_in_casks(drop) >= 365 * years }
    } by {
      ages_from_its_fill(bottle.past, drop)
      calendar.years_end_on_anniversaries(drop[0].since, drop[drop.size - 1].since, years)
    }
  }
}

pub spec fn spends_every_night_in_casks(drop: [Stay]) -> Bool {
  every at in 1..drop.size {
    drop[at - 1].vessel is :cask(_) or drop[at - 1].since == drop[at].since
  }
}

pub spec fn has_had_anniversary(drop: [Stay], years: Int) -> Bool {
  filled = drop.first()?.since else return false
  bottled = drop.last()?.since else return false
  (bottled.year, bottled.month, bottled.day) >= (filled.year + years, filled.month, filled.day)
}

// A single cask never has spirit that was added on a later day. Whenever any of the bottle's spirit
// went into a cask, all the rest had gone into that same filling by the end of the day.
pub proof fn no_single_cask_has_later_spirit(
  supplied: Records,
  bottle: Bottle,
  verdict: Verdict,
  drop: [Stay],
  other: [Stay],
) {
  require bottle.past.is_of(supplied)
    and promises.is_right_verdict(verdict, bottle, supplied.definitions)
  require verdict.refusal is none
    and promises.conditions_of(verdict.about, supplied.definitions) is some(required)
    and required.has(:one_cask)
  require bottle.has(drop) and bottle.has(other)

  claim every stay in drop {
    if stay.vessel is :cask(_) {
      any its in other { its.filling == stay.filling and its.since <= stay.since }
    }
  }

  history_is_by_date(supplied, bottle.past)
  first_cask_is_earliest(bottle.past, drop)
  prove drops.meet(drop, other, :one_cask)
}

// The clerk is never told to wait for a day that isn't later than the bottling's.
pub proof fn no_date_has_passed(
  supplied: Records,
  past: History,
  bottling: Bottling,
  review: Review,
  verdict: Verdict,
) {
  require past.is_of(supplied) and records.has_no_repeats(supplied.movements)
  require supplied.movements.has(:bottling(bottling))
  require promises.is_right_review(review, past, bottling, supplied.definitions)
  require review.verdicts.has(verdict)
  claim if verdict.refusal?.old_enough_on is some(on) { review.date < on }

  prove every order: [Int] {
    is_bottled_on_its_date(history.steps_in_order(supplied, order), bottling)
  } by {
    steps_keep_its_date(supplied, order, bottling)
  }

  spec bottle = Bottle { past, name: bottling.name }
  prove every drop: [Stay] {
    if bottle.has(drop) { drop.last()?.since == review.date }
  }

  prove every drop: [Stay] {
    if bottle.has(drop) {
      drops.days_if_bottled_on(drop, review.date) == drops.days_in_casks(drop)
    }
  }

  if verdict.about is :age(years) and verdict.refusal is not none {
    prove not bottle.is_old_enough_on(years, review.date)
  }
}

// Nor is she told that waiting will mend spirit that's too young, if it's drawn from a tank.
pub proof fn no_wait_in_a_tank_counts(
  bottle: Bottle,
  verdict: Verdict,
  definitions: Definitions,
  drop: [Stay],
) {
  require promises.is_right_verdict(verdict, bottle, definitions)
  require bottle.has(drop) and drop.size > 1 and drop[drop.size - 2].vessel is :tank
  require verdict.about is :age(years) and drops.days_in_casks(drop) < 365 * years
  claim verdict.refusal is some(refused) and refused.old_enough_on is none
}

// Whatever its label says, a bottling never passes if any of its spirit has a gap.
pub proof fn no_gap_passes(
  review: Review,
  past: History,
  bottling: Bottling,
  definitions: Definitions,
) {
  require promises.is_right_review(review, past, bottling, definitions)
  require Bottle { past, name: bottling.name }.has_gap()
  claim not review.is_accepted()
}

// Spirit can't be hidden by topping up its container, regauging it or drawing some off. Until it's
// recorded as emptied or a draw takes all that the books show, the next draw has that spirit too.
pub proof fn no_spirit_is_hidden(
  supplied: Records,
  past: History,
  drop: [Stay],
  container: Text,
  until: Int,
) {
  require past.is_of(supplied) and past.is_drop(drop)
  require is_kept(past, container, drop[drop.size - 1].step, until)

  spec kept = topped_up(past, drop, container, until)
  claim past.is_drop(kept) and drop.is_prefix_of(kept)
  claim past.holding(container, until)?.latest == kept[kept.size - 1].step

  prove every order: [Int] { all_add_some(history.steps_in_order(supplied, order)) } by {
    steps_add_some(supplied, order)
  }

  is_still_held(past, drop, container, until)
}

// Whether spirit goes into a container at one step, and nothing drains it before another.
pub spec fn is_kept(past: History, container: Text, since: Int, until: Int) -> Bool {
  0 <= since < until <= past.steps.size
    and past.steps[since].container == container
    and past.steps[since].action is :fill(_, _) | :pour(_, _)
    and every at in since..until {
      if past.steps[at].container == container {
        match past.steps[at].action {
          :draw(amount, empties) => not empties and amount < past.found(at).amount
          :regauge(amount) => amount > 0
          :fill(_, _) | :pour(_, _) | :bottle(_) => true
        }
      }
    }
}

// A drop that stays where it is, with a new stay for each top-up.
pub spec fn topped_up(past: History, drop: [Stay], container: Text, until: Int) -> [Stay] {
  decreases until

  at = until - 1
  if at <= (drop.last()?.step else at) { return drop }
  stay = past.stay(at, past.steps.size) else return drop
  earlier = topped_up(past, drop, container, at)
  if stay.container == container and past.steps[at].action is :fill(_, _) | :pour(_, _) {
    earlier + [stay]
  } else {
    earlier
  }
}

// A regauge above 0 neither loses spirit nor makes it younger, even if the books showed nothing
// left. The container's next step finds the stay that it was in before, and a top-up carries it on.
pub proof fn no_regauge_disturbs_spirit(past: History, container: Text, at: Int, next: Int) {
  require 0 <= at < next < past.steps.size and is_untouched(past, container, at + 1, next)
  require past.steps[at].container == container and past.steps[next].container == container
  require past.steps[at].action is :regauge(amount) and amount > 0
  require past.steps[next].action is not :bottle(_)
  claim if past.holding(container, at) is some(was) {
    past.found(next).latest == was.latest
      and past.found(next).filling == was.filling
      and if past.steps[next].action is :fill(_, _) | :pour(_, _) { past.feeds(was.latest, next) }
  }

  holds_the_same(past, container, at + 1, next)
}

pub spec fn is_untouched(past: History, container: Text, from: Int, until: Int) -> Bool {
  every at in from..until { past.steps.get(at)?.container != container }
}

// However often a container is topped up, drawn from and regauged, the gains that pass in one
// filling never add up to more than its tolerance of the litres recorded going in.
pub proof fn no_gains_outgrow_the_tolerance(supplied: Records, past: History, filling: Int) {
  require past.is_of(supplied) and 0 <= filling < past.steps.size

  spec end = past.steps.size
  spec container = past.steps[filling].container
  spec tolerance = history.tolerance_of(supplied, container)
  claim past.gains_passed(filling, end) * 10_000 <= went_in(past, filling, end) * tolerance

  prove every order: [Int] {
    all_add_some(history.steps_in_order(supplied, order))
      and keep_to(history.steps_in_order(supplied, order), container, tolerance)
  } by {
    steps_add_some(supplied, order)
    steps_keep_to_their_tolerance(supplied, order, container)
  }

  gains_are_covered(past, filling, tolerance, end)
}

// All that was recorded going into a filling before some step.
pub spec fn went_in(past: History, filling: Int, before: Int) -> Int {
  decreases before

  step = past.steps.get(before - 1) else return 0
  earlier = went_in(past, filling, before - 1)
  if past.found(before - 1).filling != filling { return earlier }
  if step.action is :fill(amount, _) | :pour(amount, _) { earlier + amount } else { earlier }
}

// If more was ever found than the books showed, in a filling that gave a bottle any spirit, then
// that filling is in the review, among either its gains or its gaps.
pub proof fn no_gain_goes_unseen(
  review: Review,
  past: History,
  bottling: Bottling,
  definitions: Definitions,
  at: Int,
) {
  spec filling = past.found(at).filling
  spec bottle = Bottle { past, name: bottling.name }

  require promises.is_right_review(review, past, bottling, definitions)
  require 0 <= at < past.steps.size and past.gain(at) > 0 and bottle.has_some_of(filling)
  require past.steps[filling].container.size <= Size.max_items()

  claim any gain in review.gains { gain.filling == filling } or any dated in review.gaps {
    dated.container == past.steps[filling].container
      and dated.since == past.steps[filling].date
      and dated.gap is :overdrawn(_) | :overgauged(_) | :no_fill | :gauged_with_no_fill
  }

  if past.shortfall(filling, past.steps.size) is some(gap) {
    spec first = past.steps[filling]
    spec dated = DatedGap { container: first.container, since: first.date, gap }
    prove every drop: [Stay] {
      if past.is_drop(drop) {
        every stay in drop {
          if stay.filling == filling { past.has_dated_gap(stay.step, dated) }
        }
      }
    } by {
      has_only_real_stays(past, drop)
    }

    // Every stay in the filling has its gap, so the one that reached the bottle has.
    prove review.gaps.has(dated)
  } else {
    // All of the filling's gains passed, and this one keeps their total above 0.
    gain_is_counted(past, at, past.steps.size)
    prove past.is_let_pass(filling, past.steps.size)
    prove any gain in review.gains { gain.filling == filling }
  }
}
