// Explains a refusal: which casks are responsible, and what would be left without them.
part proofs/refusal

import time { Date }
import ./blame { Blame }
import ./conditions { Condition }
import ./drops { Stay }
import ./faults { Fault, Reason }
import ./fills
import ./trail { Lot, Trail }

// A container's contents from a date until it was next emptied.
pub data Culprit {
  container: Text,
  since: Date,
  reason: Reason,
  step: Size,     // its first lot's, since a container may be filled twice in a day
  filling: Size,  // that lot's too
  fill: BlamedFill? = none,
}

// Where spirit that's blamed for its age, origin or distillery came from. A culprit has none if
// it's the culprit's own container and date.
pub data BlamedFill { into: Text, date: Date }

internal spec fn Culprit.begins(self, stay: Stay) -> Bool {
  stay.container == @container
    and stay.since == @since
    and stay.step == @step
    and stay.filling == @filling
}

// Whether a drop was in none of these casks at any time that they're named for.
pub spec fn avoids_culprits(drop: [Stay], culprits: [Culprit]) -> Bool {
  every culprit in culprits {
    every stay in drop {
      not (stay.filling == culprit.filling and stay.step >= culprit.step)
    }
  }
}

pub spec fn are_distinct(culprits: [Culprit]) -> Bool {
  every later in 0..culprits.size {
    every earlier in 0..later { culprits[earlier].filling != culprits[later].filling }
  }
}

pub data Explanation {
  culprits: List<Culprit>,
  went_into: Set<Text>,  // the other containers that their spirit reached on its way
  rest: Trail?,          // the bottling without them, or none if nothing is left
}

// Leaves out the gaps, and then what breaks each condition in the spirit that's left. A filling is
// named once, but not always for its earliest fault, since that's only found if some of its spirit
// reached the bottle without going through what's named already.
pub fn explain(traced: Trail, required: [Condition]) -> Explanation {
  // A refusal names a cask, and each that's named gave the bottle some spirit, and is named once.
  claim conditions.is_supported(traced, required) or result.culprits.size > 0
  claim every culprit in result.culprits { is_on(traced, culprit) }
  claim are_distinct(result.culprits)

  // What's left is just the spirit that avoids them, and it supports the claim.
  claim every drop: [Stay] {
    (result.rest is some(rest) and rest.has(drop))
      == (traced.has(drop) and avoids_culprits(drop, result.culprits))
  }

  claim if result.rest is some(rest) { conditions.is_supported(rest, required) }

  claim if is_refused_for_age(traced, required) { shows_the_youngest(traced, result.culprits) }

  var search = Search(traced, required)

  // What to keep is chosen last, so that it isn't something that another condition rules out.
  turns = required.sorted_by(turn)
  prove every condition in turns { required.has(condition) }
  prove every condition in required { turns.has(condition) }
  for done, condition in turns {
    invariant search.has_mended(traced, required, turns[..done])

    search.mend(proof_only(traced), condition)
  }

  culprits = search.named.values()
  prove every drop: [Stay] {
    avoids_culprits(drop, culprits) == avoids_named(drop, search.named)
  }

  Explanation { culprits, went_into: containers_reached(traced, search.named), rest: search.rest }
}

pub spec fn is_on(traced: Trail, culprit: Culprit) -> Bool {
  any drop: [Stay] {
    traced.has(drop) and any stay in drop { culprit.begins(stay) }
  }
}

// Whether an age is all that's asked for, and is refused with no gap.
pub spec fn is_refused_for_age(traced: Trail, required: [Condition]) -> Bool {
  required is [:aged(_)] and not traced.has_gap() and not conditions.is_supported(traced, required)
}

pub spec fn shows_the_youngest(traced: Trail, culprits: [Culprit]) -> Bool {
  every culprit in culprits { faults.is_a_true_age(traced, culprit.reason) }
    and every drop: [Stay] {
      if traced.has(drop) {
        any culprit in culprits {
          faults.is_no_older(culprit.reason, drops.days_in_casks(drop))
        }
      }
    }
}

table needs_a_cask(condition: Condition) -> Bool {
  :aged(_) or :origin(_) or :one_distillery                        => false
  :matured_in(_) or :finished_in(_) or :one_cask or :one_last_cask => true
}

table turn(condition: Condition) -> Int {
  :aged(_) or :origin(_) or :matured_in(_) or :finished_in(_) => 0
  :one_distillery => 1
  :one_cask       => 2
  :one_last_cask  => 3
}

// The casks that have been named so far, by their filling, and what's left without them.
data Search { named: Map<Size, Culprit> = Map(), rest: Trail? }

// Begins by leaving out the gaps, and for a claim about wood, the spirit that never aged.
fn Search.new(traced: Trail, required: [Condition]) -> Search {
  claim result.has_mended(traced, required, [])

  var search = Search { rest: traced }
  search.leave_out(proof_only(traced), faults.gaps(traced))
  if required.any(needs_a_cask) and search.rest is some(rest) {
    search.leave_out(proof_only(traced), faults.never_aged(rest))
  }

  search
}

// Leaves out what breaks a condition.
fn Search.mend(edit self, traced: ProofOnly<Trail>, condition: Condition) {
  proved require @is_sound(traced) and @is_ready_for([condition])
  claim @is_sound(traced) and @meets(condition)
  claim every drop: [Stay] {
    if @has(drop) { (old self).has(drop) }
  }

  claim if old @named.is_empty() and is_refused_for_age(traced, [condition]) {
    shows_the_youngest(traced, @named.values())
  }

  rest = @rest else return
  found = faults.against(rest, condition)
  prove if @named.is_empty() and is_refused_for_age(traced, [condition]) {
    every drop: [Stay] {
      if traced.has(drop) {
        any fault in found { faults.is_no_older(fault.reason, drops.days_in_casks(drop)) }
      }
    }
  }

  @leave_out(traced, found)
}

fn Search.leave_out(edit self, traced: ProofOnly<Trail>, take found: List<Fault>) {
  proved require @is_sound(traced)
  claim @is_sound(traced)
  claim every drop: [Stay] {
    if @has(drop) {
      old @rest is some(rest) and faults.avoids_faults(rest, drop, old found)
    }
  }

  claim if old @named.is_empty() and old @rest is not none { shows(@named, old found) }

  if found.is_empty() { return }
  rest = @rest.take() else return

  // Each of its lots gives the bottle some spirit that isn't left out, so none is named yet.
  proof rest.has_all_its_lots()
  name_casks(edit @named, rest, found)
  is_left_out = rest.lots.map(lot => is_named(@named, lot))
  @rest = rest.without(is_left_out)

  proof rest.has_only_its_lots()
  prove every drop: [Stay] {
    @has(drop) == (rest.has(drop) and avoids_named(drop, @named))
  }
}

// If a filling was named already, that was from a later lot, so the new culprit takes its place.
fn name_casks(edit named: Map<Size, Culprit>, rest: Trail, take found: List<Fault>) {
  proved require every lot in rest.lots { not covers(named, lot.stay()) }
  claim adds_lots_of(named, old named, rest)
  claim every fault in old found {
    fault.lot < rest.lots.size and covers(named, rest.lots[fault.lot].stay())
  }

  claim if (old named).is_empty() { shows(named, old found) }

  culprits = culprits_of(rest, found)
  spec all = culprits
  for done, culprit in take culprits {
    invariant adds_lots_of(named, old named, rest)
    invariant every earlier in all[..done] { named.get(earlier.filling) == earlier }

    named[culprit.filling] = culprit
  }
}

// A culprit for each filling that has any of these faults.
fn culprits_of(rest: Trail, take found: List<Fault>) -> List<Culprit> {
  claim are_distinct(result)
  claim every culprit in result {
    any lot in rest.lots { culprit.begins(lot.stay()) }
      and any fault in old found { fault.reason == culprit.reason }
  }

  claim every fault in old found {
    rest.lots.get(fault.lot) is some(lot) and any culprit in result {
      culprit.filling == lot.filling
        and culprit.step <= lot.step
        and blame.stands_for(culprit.reason, fault.reason)
    }
  }

  blames = blame.by_filling(rest, found)
  first_fills = fills.behind(rest, blames)
  List.filled_by(blames.size, at => culprit_of(rest, blames[at], first_fills[at]))
}

fn culprit_of(rest: Trail, blamed: Blame, first_fill: Size?) -> Culprit {
  lot = rest.lots[blamed.first_lot]
  Culprit {
    container: lot.container,
    since: lot.since,
    reason: blamed.reason,
    step: lot.step,
    filling: lot.filling,
    fill: if first_fill is some(at) { blamed_fill(rest.lots[at], lot) } else { none },
  }
}

fn blamed_fill(filled: Lot, named: Lot) -> BlamedFill? {
  if filled.container == named.container and filled.since == named.since { return none }
  BlamedFill { into: filled.container, date: filled.since }
}

// A cask can't be left out in part, so its later top-ups go with the first lot that's at fault.
fn is_named(named: Map<Size, Culprit>, lot: Lot) -> Bool {
  named.get(lot.filling) is some(culprit) and culprit.step <= lot.step
}

// This looks at the whole trail, since a container that one fault took out of what's left may have
// had spirit from another.
fn containers_reached(traced: Trail, named: Map<Size, Culprit>) -> Set<Text> {
  var is_reached = List<Bool>(), containers = Set<Text>()
  for at, lot in traced.lots {
    is_left_out = is_named(named, lot)
    is_reached.push(is_left_out or lot.sources.any(source => is_reached[source.lot]))
    if is_reached[at] and not is_left_out and at != traced.bottle() {
      containers.add(lot.container)
    }
  }

  containers
}
