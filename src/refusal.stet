// Explains a refusal: which casks are responsible, and what would be left without them.
part proofs/refusal

import time { Date }
import ./conditions { Condition }
import ./drops { Stay }
import ./faults { Fault, Reason }
import ./trail { Lot, Trail }

// A container's contents from a date until it was next emptied.
pub data Culprit {
  container: Text,
  since: Date,
  reason: Reason,
  step: Size,     // its first lot's, since a container may be filled twice in a day
  filling: Size,  // that lot's too
}

internal spec fn Culprit.begins(self, stay: Stay) -> Bool {
  stay.container == @container
    and stay.since == @since
    and stay.step == @step
    and stay.filling == @filling
}

// Whether a drop was in none of these casks at any time that they're named for.
pub spec fn avoids(drop: [Stay], culprits: [Culprit]) -> Bool {
  every culprit in culprits {
    every stay in drop {
      not (stay.filling == culprit.filling and stay.step >= culprit.step)
    }
  }
}

pub spec fn are_distinct(culprits: [Culprit]) -> Bool {
  every later in 0..culprits.size {
    every earlier in 0..later { culprits[earlier].filling != culprits[later].filling }
  }
}

pub data Explanation {
  culprits: List<Culprit>,
  went_into: Set<Text>,  // the other containers that their spirit reached on its way
  rest: Trail?,          // the bottling without them, or none if nothing is left
}

// Leaves out what breaks each condition in turn, so a cask is named only for its first fault.
pub fn explain(traced: Trail, required: [Condition]) -> Explanation {
  // A refusal names a cask, and each that's named gave the bottle some spirit, and is named once.
  claim conditions.is_supported(traced, required) or result.culprits.size > 0
  claim every culprit in result.culprits { is_on(traced, culprit) }
  claim are_distinct(result.culprits)

  // What's left is just the spirit that avoids them, and it supports the claim.
  claim every drop: [Stay] {
    (result.rest is some(rest) and rest.has(drop))
      == (traced.has(drop) and avoids(drop, result.culprits))
  }

  claim if result.rest is some(rest) { conditions.is_supported(rest, required) }

  var search = Search { rest: traced }
  if search.rest is some(rest) { search.leave_out(proof_only(traced), faults.gaps(rest)) }
  prove search.is_ready_for([])
  if required.any(needs_a_cask) and search.rest is some(rest) {
    search.leave_out(proof_only(traced), faults.never_aged(rest))
  }

  prove search.is_ready_for(required)

  // What to keep is chosen last, so that it isn't something that another condition rules out.
  turns = required.sorted_by(turn)
  prove every condition in turns { required.has(condition) }
  prove every condition in required { turns.has(condition) }
  for done, condition in turns {
    invariant search.is_sound(traced) and search.is_ready_for(required)
    invariant every earlier in 0..done { search.meets(turns[earlier]) }

    if search.rest is some(rest) {
      search.leave_out(proof_only(traced), faults.against(rest, condition))
    }
  }

  culprits = search.named.values()
  prove every drop: [Stay] { avoids(drop, culprits) == avoids_named(drop, search.named) }
  Explanation { culprits, went_into: containers_reached(traced, search.named), rest: search.rest }
}

pub spec fn is_on(traced: Trail, culprit: Culprit) -> Bool {
  any drop: [Stay] {
    traced.has(drop) and any stay in drop { culprit.begins(stay) }
  }
}

table needs_a_cask(condition: Condition) -> Bool {
  :aged(_) or :origin(_) or :one_distillery                        => false
  :matured_in(_) or :finished_in(_) or :one_cask or :one_last_cask => true
}

table turn(condition: Condition) -> Int {
  :aged(_) or :origin(_) or :matured_in(_) or :finished_in(_) => 0
  :one_distillery => 1
  :one_cask       => 2
  :one_last_cask  => 3
}

// The casks that have been named so far, by their filling, and what's left without them.
data Search { named: Map<Size, Culprit> = Map(), rest: Trail? }

fn Search.leave_out(edit self, traced: ProofOnly<Trail>, take found: List<Fault>) {
  proved require @is_sound(traced)
  claim @is_sound(traced)
  claim every drop: [Stay] {
    if @has(drop) {
      old @rest is some(rest) and faults.avoids(rest, drop, old found)
    }
  }

  rest = @rest.take() else return
  found.sort_by(fault => fault.lot)
  name_casks(edit @named, rest, found)
  is_left_out = rest.lots.map(lot => is_named(@named, lot))
  @rest = rest.without(is_left_out)

  proof rest.has_only_its_lots()
  proof rest.has_all_its_lots()
  prove every drop: [Stay] {
    @has(drop) == (rest.has(drop) and avoids_named(drop, @named))
  }
}

// If a cask was named already, it was for a later lot, so this fault takes that one's place.
fn name_casks(edit named: Map<Size, Culprit>, rest: Trail, found: [Fault]) {
  claim adds_lots_of(named, old named, rest)
  claim every fault in found {
    fault.lot < rest.lots.size and covers(named, rest.lots[fault.lot].stay())
  }

  for done, fault in found {
    invariant adds_lots_of(named, old named, rest)
    invariant every earlier in found[..done] {
      earlier.lot < rest.lots.size and covers(named, rest.lots[earlier.lot].stay())
    }

    lot = rest.lots[fault.lot]
    if is_named(named, lot) { continue }
    named[lot.filling] = Culprit {
      container: lot.container,
      since: lot.since,
      reason: fault.reason,
      step: lot.step,
      filling: lot.filling,
    }
  }
}

// A cask can't be left out in part, so its later top-ups go with the first lot that's at fault.
fn is_named(named: Map<Size, Culprit>, lot: Lot) -> Bool {
  named.get(lot.filling) is some(culprit) and culprit.step <= lot.step
}

// This looks at the whole trail, since a container that one fault took out of what's left may have
// had spirit from another.
fn containers_reached(traced: Trail, named: Map<Size, Culprit>) -> Set<Text> {
  var is_reached = List<Bool>(), containers = Set<Text>()
  for at, lot in traced.lots {
    is_left_out = is_named(named, lot)
    is_reached.push(is_left_out or lot.sources.any(source => is_reached[source.lot]))
    if is_reached[at] and not is_left_out and at != traced.bottle() {
      containers.add(lot.container)
    }
  }

  containers
}
