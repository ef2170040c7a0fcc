// Three harms that can't happen. history.stet and drops.stet restate the rules, and could share a
// mistake with the code, so these say what a buyer relies on, and are proved from those rules.
part proofs/harm

import ./calendar
import ./drops { Stay }
import ./history { History, Step }
import ./labels { Review, Verdict }
import ./promises { Bottle }
import ./records { Bottling, Definitions, Records }

// However the spirit was moved, a bottle never says "12 years old" before the twelfth anniversary
// of the day that any of it was filled.
pub proof fn no_age_is_accepted_early(
  supplied: Records,
  bottle: Bottle,
  verdict: Verdict,
  drop: [Stay],
) {
  require bottle.past.is_of(supplied)
    and promises.is_right_verdict(verdict, bottle, supplied.definitions)
  require bottle.has(drop) and drop.size <= Size.max_items()

  spec filled = drop[0].since
  spec bottled = drop[drop.size - 1].since
  claim if verdict.about is :age(years) and verdict.refusal is none {
    (bottled.year, bottled.month, bottled.day) >= (filled.year + years, filled.month, filled.day)
  }

  prove every order: [Int] {
    if history.is_in_order(supplied.movements, order) {
      are_by_date(history.steps_in_order(supplied, order))
    }
  } by {
    steps_are_by_date(supplied, order)
  }

  is_no_older_than_its_fill(bottle.past, drop)
  if verdict.about is :age(years) and verdict.refusal is none {
    prove drops.support(drop, drop, [:aged(years)])
  }
}

// Whatever its label says, a bottling never passes if any of its spirit has a gap.
pub proof fn no_gap_passes(
  review: Review,
  past: History,
  bottling: Bottling,
  definitions: Definitions,
) {
  require promises.is_right_review(review, past, bottling, definitions)
  require Bottle { past, name: bottling.name }.has_gap()
  claim not review.is_accepted()
}

// Spirit can't be hidden by topping up its container, regauging it or drawing some off. Until it's
// recorded as emptied or a draw takes all that the books show, the next draw has that spirit too.
pub proof fn no_spirit_is_hidden(
  supplied: Records,
  past: History,
  drop: [Stay],
  container: Text,
  until: Int,
) {
  require past.is_of(supplied) and past.is_drop(drop)
  require is_kept(past, container, drop[drop.size - 1].step, until)

  spec kept = topped_up(past, drop, container, until)
  claim past.is_drop(kept) and drop.is_prefix_of(kept)
  claim past.holding(container, until)?.latest == kept[kept.size - 1].step

  prove every order: [Int] { all_add_some(history.steps_in_order(supplied, order)) } by {
    steps_add_some(supplied, order)
  }

  is_still_held(past, drop, container, until)
}

// Whether spirit goes into a container at one step, and nothing drains it before another.
pub spec fn is_kept(past: History, container: Text, since: Int, until: Int) -> Bool {
  0 <= since < until <= past.steps.size
    and past.steps[since].container == container
    and past.steps[since].action is :fill(_, _) | :pour(_, _)
    and every at in since..until {
      if past.steps[at].container == container {
        match past.steps[at].action {
          :draw(amount, empties) => not empties and amount < past.found(at).amount
          :regauge(amount) => amount > 0
          :fill(_, _) | :pour(_, _) | :bottle(_) => true
        }
      }
    }
}

// A drop that stays where it is, with a new stay for each top-up.
pub spec fn topped_up(past: History, drop: [Stay], container: Text, until: Int) -> [Stay] {
  decreases until

  at = until - 1
  if at <= (drop.last()?.step else at) { return drop }
  stay = past.stay(at, past.steps.size) else return drop
  earlier = topped_up(past, drop, container, at)
  if stay.container == container and past.steps[at].action is :fill(_, _) | :pour(_, _) {
    earlier + [stay]
  } else {
    earlier
  }
}
