// Explains a refusal: which casks are responsible, and what would be left without them.
import time { Date }
import ./conditions { Condition }
import ./faults { Fault, Reason }
import ./trail { Lot, Trail }

// A container's contents from a date until it was next emptied.
pub data Culprit { container: Text, since: Date, reason: Reason }

pub data Explanation {
  culprits: List<Culprit> = [],
  went_into: Set<Text> = Set(),  // the other containers that their spirit reached on its way
  rest: Trail?,                  // the bottling without them, or none if nothing is left
}

// Leaves out what breaks each condition in turn, so a cask is named only for its first fault.
pub fn explain(traced: Trail, required: [Condition]) -> Explanation {
  var explanation = Explanation { rest: traced }
  explanation.leave_out(rest => faults.gaps(rest))
  if required.any(needs_a_cask) { explanation.leave_out(rest => faults.never_aged(rest)) }

  // What to keep is chosen last, so that it isn't something that another condition rules out.
  for condition in required.sorted_by(turn) {
    explanation.leave_out(rest => faults.against(rest, condition))
  }

  explanation
}

table needs_a_cask(condition: Condition) -> Bool {
  :aged(_) or :origin(_) or :one_distillery                        => false
  :matured_in(_) or :finished_in(_) or :one_cask or :one_last_cask => true
}

table turn(condition: Condition) -> Int {
  :aged(_) or :origin(_) or :matured_in(_) or :finished_in(_) => 0
  :one_distillery => 1
  :one_cask       => 2
  :one_last_cask  => 3
}

fn Explanation.leave_out(edit self, find: fn(Trail) -> List<Fault>) {
  rest = @rest.take() else return

  // A cask can't be left out in part, so its later top-ups go with the first lot that's at fault.
  var first_faults = Map<Size, Size>()
  for fault in find(rest).sorted_by(fault => fault.lot) {
    lot = rest.lots[fault.lot]
    if first_faults.has(lot.filling) { continue }
    first_faults[lot.filling] = fault.lot
    @culprits.push(Culprit { container: lot.container, since: lot.since, reason: fault.reason })
  }

  var is_left_out = List<Bool>(), is_reached = List<Bool>()
  for at, lot in rest.lots {
    is_left_out.push(first_faults.get(lot.filling) is some(first) and at >= first)
    is_reached.push(is_left_out[at] or lot.sources.any(source => is_reached[source.lot]))
    if is_reached[at] and not is_left_out[at] and at != rest.bottle() {
      @went_into.add(lot.container)
    }
  }

  @rest = rest.without(is_left_out)
}
