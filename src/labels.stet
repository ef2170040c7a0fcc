// Checks each bottling's label against the records.
import time { Date }
import ./age
import ./conditions { Condition, Years }
import ./drops { Stay }
import ./ledger { Ledger }
import ./promises { Bottle }
import ./records { Bottling, Definitions, Movement, Records }
import ./refusal { Culprit }
import ./trail { DatedGap, Gain, Trail }

// Records that have been replayed, and are ready for questions.
pub type Books {
  ledger: Ledger,
  definitions: Definitions,
  bottlings: Map<Text, Bottling>,
  pub readonly supplied: ProofOnly<Records>,
}
  claim @ledger.history.is_of(@supplied) and identical(@definitions, @supplied.definitions)
  claim are_bottlings_of(@bottlings, @supplied.movements)
  // No claim is judged by a definition that names an unlisted cask type.
  claim @supplied.names_only_listed_types()
  // Nor by a distillery that has no name or no country.
  claim @supplied.identifies_its_distilleries()

// Fails with a records.Mistake if the records can't be meant.
pub fn Books.new(supplied: Records) -> Books fails records.Mistake {
  claim if succeeds { identical(result.supplied, supplied) }

  replayed = ledger.replay(supplied)
  Books {
    ledger: replayed,
    definitions: supplied.definitions,
    bottlings: bottlings_of(supplied.movements),
    supplied: proof_only(supplied),
  }
}

fn bottlings_of(movements: [Movement]) -> Map<Text, Bottling> {
  claim if records.has_no_repeats(movements) { are_bottlings_of(result, movements) }

  var bottlings = Map<Text, Bottling>()
  for movement in movements {
    if movement is :bottling(bottling) { bottlings[bottling.name] = bottling }
  }

  bottlings
}

spec fn are_bottlings_of(bottlings: Map<Text, Bottling>, movements: [Movement]) -> Bool {
  every movement in movements {
    if movement is :bottling(bottling) { bottlings.get(bottling.name) == bottling }
  }
    and every name, bottling in bottlings {
      name == bottling.name and movements.has(:bottling(bottling))
    }
}

// In the order that the records list them.
pub fn Books.bottling_names(self) -> List<Text> { @bottlings.keys() }

pub data Review {
  bottling: Text,
  date: Date,
  verdicts: List<Verdict>,
  gaps: List<DatedGap>,  // all that reached the bottle, in the report's order
  gains: List<Gain>,     // those that were let pass, in the order that their fillings began
  supported: Offer,
}

// A label with no claims passes, unless there's a gap behind it.
pub fn Review.is_accepted(self) -> Bool {
  claim result == (@gaps.is_empty() and every verdict in @verdicts { verdict.refusal is none })

  @gaps.is_empty() and @verdicts.all(verdict => verdict.is_accepted())
}

pub type Claim = age(Years) | defined(Text)
pub data Verdict { about: Claim, refusal: Refusal? }

pub fn Verdict.is_accepted(self) -> Bool { @refusal is none }

pub data Refusal {
  culprits: List<Culprit>,
  went_into: List<Text>,        // the other containers that their spirit reached on its way
  without_them: Offer?,         // none if no spirit would be left
  old_enough_on: Date? = none,  // only for a label's age, and only if waiting would mend it
}

// All that a label could say.
pub data Offer { age: Int?, claims: List<Text> }

// This is none if no bottling has that name. `past` is what the supplied records say happened, by
// the claim on Books.
pub fn Books.review(self, name: Str) -> Review? {
  spec past = @ledger.history
  claim (result is not none) == any movement in @supplied.movements {
    movement is :bottling(bottling) and bottling.name == name
  }

  claim every movement in @supplied.movements {
    if movement is :bottling(bottling) and bottling.name == name {
      result is some(review)
        and promises.is_right_review(review, past, bottling, @supplied.definitions)
    }
  }

  bottling = try @bottlings.get(name)
  traced = @ledger.trace(name) else panic("the ledger has every bottling")
  bottle: ProofOnly<Bottle> = proof_only(Bottle { past, name })
  gaps = traced.gaps()
  prove promises.are_right_gaps(gaps, bottle) by {
    traced.has_only_its_lots()
    traced.has_all_its_lots()
  }

  gains = @ledger.gains_on(traced)
  prove promises.are_right_gains(gains, bottle) by {
    traced.has_only_its_lots()
    traced.has_all_its_lots()
  }

  verdicts = claims_on(bottling).map(about => judge(traced, bottle, about, @definitions))
  Review {
    bottling: name,
    date: bottling.date,
    verdicts,
    gaps,
    gains,
    supported: offer(traced, bottle, @definitions),
  }
}

fn claims_on(bottling: Bottling) -> List<Claim> {
  claim result == promises.claims_on(bottling)

  var claims = List<Claim>()
  if bottling.label.age is some(years) { claims.push(:age(years)) }
  claims.append(bottling.label.claims.map(wording => Claim.defined(wording)))
  claims
}

spec fn is_trail_of(traced: Trail, bottle: Bottle) -> Bool {
  every drop: [Stay] { traced.has(drop) == bottle.has(drop) }
}

fn judge(
  traced: Trail,
  bottle: ProofOnly<Bottle>,
  about: Claim,
  definitions: Definitions,
) -> Verdict {
  proved require is_trail_of(traced, bottle) and bottle.left_out.is_empty()
  claim result.about == about and promises.is_right_verdict(result, bottle, definitions)

  required: List<Condition> = match about {
    :age(years) => [:aged(years)]
    :defined(wording) => definitions.get(wording) else panic("`validate` found every claim")
  }

  if conditions.supports(traced, required) { return Verdict { about, refusal: none } }
  var refused = refuse(traced, bottle, required, definitions)
  if about is :age(years) { refused.old_enough_on = age.old_enough_on(traced, years) }
  Verdict { about, refusal: refused }
}

fn refuse(
  traced: Trail,
  bottle: ProofOnly<Bottle>,
  required: [Condition],
  definitions: Definitions,
) -> Refusal {
  proved require is_trail_of(traced, bottle) and bottle.left_out.is_empty()
  proved require not conditions.is_supported(traced, required)
  claim promises.is_right_refusal(result, bottle, required, definitions)
  claim result.old_enough_on is none
  claim if required is [:aged(_)] and not bottle.has_gap() {
    promises.shows_the_youngest(result.culprits, bottle)
  }

  explanation = refusal.explain(traced, required)
  left: ProofOnly<Bottle> = proof_only(Bottle { ..bottle, left_out: explanation.culprits })
  prove left.supports(required)
  without_them = if explanation.rest is some(rest) { offer(rest, left, definitions) } else { none }
  Refusal { culprits: explanation.culprits, went_into: explanation.went_into.keys(), without_them }
}

fn offer(traced: Trail, bottle: ProofOnly<Bottle>, definitions: Definitions) -> Offer {
  proved require is_trail_of(traced, bottle)
  claim promises.is_right_offer(result, bottle, definitions)

  var claims = List<Text>()
  for wording, definition in definitions {
    invariant every offered in claims { definitions.has(offered) and not _rest.has(offered) }
    invariant every done, its in definitions {
      _rest.has(done) or claims.has(done) == bottle.supports(its)
    }

    if conditions.supports(traced, definition) { claims.push(wording) }
  }

  Offer { age: age.stated_age(traced), claims }
}
