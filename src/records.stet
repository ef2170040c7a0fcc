// What the clerk supplies, and how it's written in JSON.
import json { Json }
import time { Date }
import ./conditions { Condition, FinishRule, Years }
import ./trail { Litres, Spirit }

pub data Records {
  container_types: Map<Text, ContainerType>,
  containers: Map<Text, Text?>,  // each one's type, or none if that isn't known
  distilleries: Map<Text, Distillery>,
  definitions: Definitions = Map(),
  movements: List<Movement>,
}

pub data ContainerType {
  qualifies: Bool,  // whether time in it counts as age
  tolerance: Tolerance = 0,
}

// How far its gauges may disagree.
pub type Percent = Decimal(2)
pub type Tolerance = Percent where 0 <= it <= 2, "must be a percentage from 0 to 2"

pub data Distillery { region: Text, country: Text }

// What each claim means, by its wording on a label.
pub type Definitions = Map<Text, Definition>
pub type Definition = List<Condition> where it.size > 0, "needs at least one condition"

pub type Movement =
  | fill(Fill)
  | transfer(Transfer)
  | blend(Blend)
  | bottling(Bottling)
  | regauge(Regauge)

pub type Amount = Litres where it > 0, "must be more than 0"
pub type Contents = Litres where it >= 0, "can't be negative"
pub type Draws = List<Draw> where it.size > 0, "needs at least one draw"

// Unless a draw `empties` its container, what the books show as left stays there.
pub data Draw { from: Text, litres: Amount, empties: Bool = false }

pub data Fill { date: Date, into: Text, litres: Amount, distillery: Text?, spirit: Spirit? }
pub data Transfer { date: Date, from: Text, into: Text, litres: Amount, empties: Bool = false }
pub data Blend { date: Date, draws: Draws, into: Text }
pub data Bottling { date: Date, name: Text, draws: Draws, label: Label = Label {} }
pub data Label { age: Years? = none, claims: List<Text> = [] }

// What a container was found to hold. Finding nothing empties it.
pub data Regauge { date: Date, container: Text, litres: Contents }

pub Records is Json
pub Movement is Json { tag = :member("type") }

pub fn Movement.date(self) -> Date {
  match self {
    :fill(fill) => fill.date
    :transfer(transfer) => transfer.date
    :blend(blend) => blend.date
    :bottling(bottling) => bottling.date
    :regauge(regauge) => regauge.date
  }
}

// An unknown field is refused, since a misspelled one could change what the records say.
pub fn parse(source: [u8]) -> Records { json.decode_strict<Records>(source) }

// Something in the records that can't be meant. Unlike a gap, it stops the whole check: a top-up
// that's booked to a misspelled cask would otherwise leave the real cask looking untouched.
pub data Mistake { place: Place, problem: Problem }

pub type Place = container(Text) | distillery(Text) | definition(Text) | movement(Size)

pub type Problem =
  | unlisted_type(Text)
  | unlisted_container(Text)
  | unlisted_distillery(Text)
  | undefined_claim(Text)
  | into_itself(Text)
  | repeated_bottling(Text)
  | too_much(Text)
  | blank_name
  | blank_country

pub Mistake is Shown {
  fn text(self) -> Text {
    place = match @place {
      :container(name) => "container {json.quote(name)}"
      :distillery(name) => "distillery {json.quote(name)}"
      :definition(wording) => "definition {json.quote(wording)}"
      :movement(at) => "movements[{at}]"
    }

    problem = match @problem {
      :unlisted_type(name) => "{json.quote(name)} isn't in container_types"
      :unlisted_container(name) => "{json.quote(name)} isn't in containers"
      :unlisted_distillery(name) => "{json.quote(name)} isn't in distilleries"
      :undefined_claim(name) => "{json.quote(name)} isn't in definitions"
      :into_itself(name) => "{json.quote(name)} is drawn into itself"
      :repeated_bottling(name) => "another bottling is named {json.quote(name)}"
      :too_much(name) => "{json.quote(name)} would hold too many litres to count"
      :blank_name => "its name is blank"
      :blank_country => "its country is blank"
    }

    "{place}: {problem}"
  }
}

// Fails with the first mistake, if there is one.
pub fn Records.validate(self) fails Mistake {
  claim if succeeds { has_no_repeats(@movements) and @names_only_listed_types() }
  claim if succeeds { @identifies_its_distilleries() }

  for name, container_type in @containers {
    if container_type is some(named) and not @container_types.has(named) {
      fail Mistake { place: :container(name), problem: :unlisted_type(named) }
    }
  }

  for name, site in @distilleries {
    if name.is_blank() {
      fail Mistake { place: :distillery(name), problem: :blank_name }
    }

    if site.country.is_blank() {
      fail Mistake { place: :distillery(name), problem: :blank_country }
    }
  }

  for wording, definition in @definitions {
    for condition in definition {
      if @unlisted_type_in(condition) is some(named) {
        fail Mistake { place: :definition(wording), problem: :unlisted_type(named) }
      }
    }
  }

  var bottlings = Set<Text>()
  for at, movement in @movements {
    invariant every done in 0..at {
      if @movements[done] is :bottling(it) { bottlings.has(it.name) }
    }

    if @problem_in(movement) is some(problem) { fail Mistake { place: :movement(at), problem } }
    if movement is :bottling(bottling) {
      if bottlings.has(bottling.name) {
        fail Mistake { place: :movement(at), problem: :repeated_bottling(bottling.name) }
      }

      bottlings.add(bottling.name)
    }
  }
}

// Whether no two bottlings have the same name.
pub spec fn has_no_repeats(movements: [Movement]) -> Bool {
  every later in 0..movements.size {
    every earlier in 0..later {
      if movements[earlier] is :bottling(a) and movements[later] is :bottling(b) {
        a.name != b.name
      }
    }
  }
}

// Whether every listed distillery has a name and a country.
pub spec fn Records.identifies_its_distilleries(self) -> Bool {
  every name, site in @distilleries { not name.is_blank() and not site.country.is_blank() }
}

// Whether every type that a definition names is in `container_types`.
pub spec fn Records.names_only_listed_types(self) -> Bool {
  every _, definition in @definitions {
    every condition in definition {
      every name in types_named_by(condition) { @container_types.has(name) }
    }
  }
}

spec fn types_named_by(condition: Condition) -> [Text] {
  match condition {
    :matured_in(types) => types
    :finished_in(rule) => rule.types
    :aged(_) | :origin(_) | :one_distillery | :one_cask | :one_last_cask => []
  }
}

// With a type misspelled in a finish, the real one would count as the first wood. An origin needn't
// be listed, since misspelling one can only refuse a claim.
fn Records.unlisted_type_in(self, condition: Condition) -> Text? {
  match condition {
    :matured_in(types) | :finished_in(FinishRule { types, .. }) =>
      types.first_where(name => not @container_types.has(name))
    :aged(_) | :origin(_) | :one_distillery | :one_cask | :one_last_cask => none
  }
}

fn Records.problem_in(self, movement: Movement) -> Problem? {
  match movement {
    :fill(fill) => @container_problem(fill.into) else @distillery_problem(try fill.distillery)
    :transfer(transfer) => @move_problem(transfer.from, transfer.into)
    :blend(blend) => blend.draws.filter_map(draw => @move_problem(draw.from, blend.into)).first()
    :bottling(bottling) => bottling.draws.filter_map(draw => @container_problem(draw.from)).first()
      else bottling.label.claims.filter_map(name => @claim_problem(name)).first()
    :regauge(regauge) => @container_problem(regauge.container)
  }
}

fn Records.move_problem(self, from: Str, into: Str) -> Problem? {
  if from == into { return :into_itself(from) }
  @container_problem(from) else @container_problem(into)
}

fn Records.container_problem(self, name: Str) -> Problem? {
  if @containers.has(name) { none } else { :unlisted_container(name) }
}

fn Records.distillery_problem(self, name: Str) -> Problem? {
  if @distilleries.has(name) { none } else { :unlisted_distillery(name) }
}

fn Records.claim_problem(self, name: Str) -> Problem? {
  if @definitions.has(name) { none } else { :undefined_claim(name) }
}
