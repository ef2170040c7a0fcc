// Explains a refusal: which casks are responsible, and what would be left without them.
import time { Date }
import ./conditions { Condition }
import ./faults { Fault, Reason }
import ./trail { Lot, Trail }

// A container's contents from a date until it was next emptied.
pub data Culprit {
  container: Text,
  since: Date,
  reason: Reason,
  step: Size,  // its first lot's, since a container may be filled twice in a day
}

pub data Explanation {
  culprits: List<Culprit>,
  went_into: Set<Text>,  // the other containers that their spirit reached on its way
  rest: Trail?,          // the bottling without them, or none if nothing is left
}

// Leaves out what breaks each condition in turn, so a cask is named only for its first fault.
pub fn explain(traced: Trail, required: [Condition]) -> Explanation {
  var search = Search { rest: traced }
  search.leave_out(rest => faults.gaps(rest))
  if required.any(needs_a_cask) { search.leave_out(rest => faults.never_aged(rest)) }

  // What to keep is chosen last, so that it isn't something that another condition rules out.
  for condition in required.sorted_by(turn) {
    search.leave_out(rest => faults.against(rest, condition))
  }

  went_into = containers_reached(traced, search.named)
  Explanation { culprits: search.named.values(), went_into, rest: search.rest }
}

table needs_a_cask(condition: Condition) -> Bool {
  :aged(_) or :origin(_) or :one_distillery                        => false
  :matured_in(_) or :finished_in(_) or :one_cask or :one_last_cask => true
}

table turn(condition: Condition) -> Int {
  :aged(_) or :origin(_) or :matured_in(_) or :finished_in(_) => 0
  :one_distillery => 1
  :one_cask       => 2
  :one_last_cask  => 3
}

// The casks that have been named so far, by their filling, and what's left without them.
data Search { named: Map<Size, Culprit> = Map(), rest: Trail? }

fn Search.leave_out(edit self, find: fn(Trail) -> List<Fault>) {
  rest = @rest.take() else return

  // If a cask was named already, it was for a later lot, so this fault takes that one's place.
  for fault in find(rest).sorted_by(fault => fault.lot) {
    lot = rest.lots[fault.lot]
    if is_named(@named, lot) { continue }
    @named[lot.filling] = Culprit {
      container: lot.container,
      since: lot.since,
      reason: fault.reason,
      step: lot.step,
    }
  }

  @rest = rest.without(rest.lots.map(lot => is_named(@named, lot)))
}

// A cask can't be left out in part, so its later top-ups go with the first lot that's at fault.
fn is_named(named: Map<Size, Culprit>, lot: Lot) -> Bool {
  named.get(lot.filling) is some(culprit) and culprit.step <= lot.step
}

// This looks at the whole trail, since a container that one fault took out of what's left may have
// had spirit from another.
fn containers_reached(traced: Trail, named: Map<Size, Culprit>) -> Set<Text> {
  var is_reached = List<Bool>(), containers = Set<Text>()
  for at, lot in traced.lots {
    is_left_out = is_named(named, lot)
    is_reached.push(is_left_out or lot.sources.any(source => is_reached[source.lot]))
    if is_reached[at] and not is_left_out and at != traced.bottle() {
      containers.add(lot.container)
    }
  }

  containers
}
