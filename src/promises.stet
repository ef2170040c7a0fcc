// What a review has to say, given the records. Books.review is proved to keep to this.
import time { Date }
import ./conditions { Condition }
import ./drops { Stay }
import ./history { History }
import ./labels { Claim, Offer, Refusal, Review, Verdict }
import ./records { Bottling, Definitions }
import ./refusal { Culprit }
import ./trail { DatedGap, Gain }

// The spirit that the records put in a bottling, less any that was in some casks.
pub spec data Bottle { past: History, name: Text, left_out: List<Culprit> = [] }

pub spec fn Bottle.has(self, drop: [Stay]) -> Bool {
  @past.is_bottled(@name, drop) and refusal.avoids_culprits(drop, @left_out)
}

pub spec fn Bottle.has_gap(self) -> Bool {
  any drop: [Stay] { @has(drop) and drops.has_gap(drop) }
}

pub spec fn Bottle.has_some_of(self, filling: Int) -> Bool {
  any drop: [Stay] {
    @has(drop) and any stay in drop { stay.filling == filling }
  }
}

pub spec fn Bottle.supports(self, required: [Condition]) -> Bool {
  every drop: [Stay] {
    every other: [Stay] {
      if @has(drop) and @has(other) { drops.support(drop, other, required) }
    }
  }
}

pub spec fn Bottle.is_old_enough_on(self, years: Int, date: Date) -> Bool {
  not @has_gap() and every drop: [Stay] {
    if @has(drop) { drops.days_if_bottled_on(drop, date) >= 365 * years }
  }
}

// There's a verdict on the label's age and then on each of its claims, and they're all right.
pub spec fn is_right_review(
  review: Review,
  past: History,
  bottling: Bottling,
  definitions: Definitions,
) -> Bool {
  bottle = Bottle { past, name: bottling.name }
  review.bottling == bottling.name
    and review.date == bottling.date
    and review.verdicts.map(verdict => verdict.about) == claims_on(bottling)
    and every verdict in review.verdicts { is_right_verdict(verdict, bottle, definitions) }
    and are_right_gaps(review.gaps, bottle)
    and are_right_gains(review.gains, bottle)
    and is_right_offer(review.supported, bottle, definitions)
}

// They're the gaps of the stays that any spirit in the bottle made, and none is repeated. There's
// one just when a gap would refuse a claim.
pub spec fn are_right_gaps(gaps: [DatedGap], bottle: Bottle) -> Bool {
  trail.are_distinct(gaps) and (gaps.size > 0) == bottle.has_gap() and every dated: DatedGap {
    gaps.has(dated) == any drop: [Stay] {
      bottle.has(drop) and any stay in drop { bottle.past.has_dated_gap(stay.step, dated) }
    }
  }
}

// There's one for each filling that gave the bottle some spirit and had gains, all of which passed,
// in the order that they began.
pub spec fn are_right_gains(gains: [Gain], bottle: Bottle) -> Bool {
  past = bottle.past
  trail.are_rising(gains.map(gain => gain.filling))
    and every gain in gains {
      past.has_gain(gain, past.steps.size) and bottle.has_some_of(gain.filling)
    }
    and every filling: Int {
      if bottle.has_some_of(filling) and past.is_let_pass(filling, past.steps.size) {
        any gain in gains { gain.filling == filling }
      }
    }
}

pub spec fn claims_on(bottling: Bottling) -> [Claim] {
  defined = bottling.label.claims.map(wording => Claim.defined(wording))
  if bottling.label.age is some(years) { [Claim.age(years)] + defined } else { defined }
}

// A claim is accepted if every drop in the bottle supports it, and is otherwise refused.
pub spec fn is_right_verdict(verdict: Verdict, bottle: Bottle, definitions: Definitions) -> Bool {
  required = conditions_of(verdict.about, definitions) else return false
  refused = verdict.refusal else return bottle.supports(required)
  not bottle.supports(required)
    and is_right_refusal(refused, bottle, required, definitions)
    and is_right_date(refused.old_enough_on, verdict.about, bottle)
    and if verdict.about is :age(_) and not bottle.has_gap() {
      shows_the_youngest(refused.culprits, bottle)
    }
}

// Each cask is named with the age of some spirit in the bottle, and no spirit is younger than the
// least of those.
pub spec fn shows_the_youngest(culprits: [Culprit], bottle: Bottle) -> Bool {
  every culprit in culprits {
    culprit.reason is :too_young(days)
      and any drop: [Stay] { bottle.has(drop) and drops.days_in_casks(drop) == days }
  }
    and every drop: [Stay] {
      if bottle.has(drop) {
        any culprit in culprits {
          culprit.reason is :too_young(days) and days <= drops.days_in_casks(drop)
        }
      }
    }
}

// Only an age gets a date. The bottle would be old enough from that day on and never before it, and
// there's none only if no day would do.
pub spec fn is_right_date(date: Date?, about: Claim, bottle: Bottle) -> Bool {
  :age(years) = about else return date is none
  every day: Date {
    bottle.is_old_enough_on(years, day) == (date is some(on) and on <= day)
  }
}

pub spec fn conditions_of(about: Claim, definitions: Definitions) -> List<Condition>? {
  match about {
    :age(years) => [Condition.aged(years)]
    :defined(wording) => definitions.get(wording)
  }
}

// It names at least one cask and none twice, and each gave the bottle some spirit. The spirit that
// was in none of them supports the claim, and the offer is about just that spirit.
pub spec fn is_right_refusal(
  refused: Refusal,
  bottle: Bottle,
  required: [Condition],
  definitions: Definitions,
) -> Bool {
  rest = Bottle { ..bottle, left_out: refused.culprits }
  refused.culprits.size > 0
    and refusal.are_distinct(refused.culprits)
    and every culprit in refused.culprits {
      any drop: [Stay] {
        bottle.has(drop) and any stay in drop { culprit.begins(stay) }
      }
    }
    and rest.supports(required)
    and match refused.without_them {
      some(offer) => is_right_offer(offer, rest, definitions)
      none => every drop: [Stay] { not rest.has(drop) }
    }
}

// It has the age of the youngest drop, unless there's a gap, and just the claims that are
// supported.
pub spec fn is_right_offer(offer: Offer, bottle: Bottle, definitions: Definitions) -> Bool {
  is_right_age(offer.age, bottle)
    and every wording in offer.claims { definitions.has(wording) }
    and every wording, definition in definitions {
      offer.claims.has(wording) == bottle.supports(definition)
    }
}

spec fn is_right_age(age: Int?, bottle: Bottle) -> Bool {
  years = age else return any drop: [Stay] { bottle.has(drop) and drops.has_gap(drop) }
  every drop: [Stay] {
    if bottle.has(drop) {
      not drops.has_gap(drop) and drops.days_in_casks(drop) >= 365 * years
    }
  }
    and any drop: [Stay] {
      bottle.has(drop) and drops.days_in_casks(drop) < 365 * (years + 1)
    }
}
