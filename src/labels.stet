// The library's entry point: checks each bottling's label against the records.
import time { Date }
import ./age
import ./conditions { Condition, Years }
import ./ledger { Ledger }
import ./records { Bottling, Definitions, Records }
import ./refusal { Culprit }
import ./trail { Trail }

// Records that have been replayed, and are ready for questions.
pub type Books { ledger: Ledger, definitions: Definitions, bottlings: Map<Text, Bottling> }

// Fails with a records.Mistake if the records can't be meant.
pub fn Books.new(supplied: Records) -> Books {
  var bottlings = Map<Text, Bottling>()
  for movement in supplied.movements {
    if movement is :bottling(bottling) { bottlings[bottling.name] = bottling }
  }

  Books { ledger: ledger.replay(supplied), definitions: supplied.definitions, bottlings }
}

// In the order that the records list them.
pub fn Books.bottling_names(self) -> List<Text> { @bottlings.keys() }

pub data Review { bottling: Text, date: Date, verdicts: List<Verdict>, supported: Offer }

pub fn Review.is_accepted(self) -> Bool { @verdicts.all(verdict => verdict.is_accepted()) }

pub type Claim = age(Years) | defined(Text)
pub data Verdict { about: Claim, refusal: Refusal? }

pub fn Verdict.is_accepted(self) -> Bool { @refusal is none }

pub data Refusal {
  culprits: List<Culprit>,
  went_into: List<Text>,  // the other containers that their spirit reached on its way
  without_them: Offer?,   // none if no spirit would be left
}

// All that a label could say.
pub data Offer { age: Int?, claims: List<Text> }

// This is none if no bottling has that name.
pub fn Books.review(self, name: Str) -> Review? {
  bottling = try @bottlings.get(name)
  traced = @ledger.trace(name) else panic("the ledger has every bottling")

  var claims = List<Claim>()
  if bottling.label.age is some(years) { claims.push(:age(years)) }
  for wording in bottling.label.claims { claims.push(:defined(wording)) }

  verdicts = claims.map(about => judge(traced, about, @definitions))
  Review { bottling: name, date: bottling.date, verdicts, supported: offer(traced, @definitions) }
}

fn judge(traced: Trail, about: Claim, definitions: Definitions) -> Verdict {
  claim result.about == about
  claim if result.is_accepted() {
    every lot in traced.lots { lot.gap is none }
  }

  claim if about is :age(years) {
    result.is_accepted() == (not traced.has_gap() and conditions.has_all_aged(traced, 365 * years))
  }

  claim if about is :defined(wording) {
    definitions.get(wording) is some(definition)
      and result.is_accepted() == conditions.is_supported(traced, definition)
  }

  required: List<Condition> = match about {
    :age(years) => [:aged(years)]
    :defined(wording) => definitions.get(wording) else panic("`validate` found every claim")
  }

  if conditions.supports(traced, required) { return Verdict { about, refusal: none } }
  Verdict { about, refusal: refuse(traced, required, definitions) }
}

fn refuse(traced: Trail, required: [Condition], definitions: Definitions) -> Refusal {
  explanation = refusal.explain(traced, required)
  Refusal {
    culprits: explanation.culprits,
    went_into: explanation.went_into.keys(),
    without_them: explanation.rest.map(rest => offer(rest, definitions)),
  }
}

fn offer(traced: Trail, definitions: Definitions) -> Offer {
  claim if result.age is some(years) { conditions.has_all_aged(traced, 365 * years) }
  claim if traced.has_gap() { result.age is none and result.claims.is_empty() }
  claim every wording in result.claims {
    definitions.get(wording) is some(definition) and conditions.is_supported(traced, definition)
  }

  var claims = List<Text>()
  for wording, definition in definitions {
    if conditions.supports(traced, definition) { claims.push(wording) }
  }

  Offer { age: age.stated_age(traced), claims }
}
