// The conditions that a claim is defined by, and whether a trail meets them.
import json { Json }
import ./age
import ./calendar
import ./drops { Stay }
import ./trail { Origin, Spirit, Trail }
import ./wood

pub type Years = Int where it >= 1, "must be at least 1"
pub type Days = Int where it >= 1, "must be at least 1"
pub type Names = List<Text> where it.size > 0, "needs at least one name"

// Each has to be true of every spirit in the bottle.
pub type Condition =
  | aged(Years)
  | origin(OriginRule)
  | matured_in(Names)        // it has aged, and only in these types of cask
  | finished_in(FinishRule)  // it aged in some other type, and ended with a time in these
  | one_distillery
  | one_cask       // as the next, and it was in no other cask or filling
  | one_last_cask  // it has aged, and left one last cask with no refill between draws

pub type OriginRule = distillery(Names) | region(Names) | country(Names) | spirit(Spirit)
pub data FinishRule { types: Names, days: Days }

pub Condition is Json

pub fn OriginRule.allows(self, origin: Origin) -> Bool {
  claim if self is :distillery(names) {
    result == any name in names { name == origin.distillery }
  }

  claim if self is :region(names) {
    result == any name in names { name == origin.region }
  }

  claim if self is :country(names) {
    result == any name in names { name == origin.country }
  }

  claim if self is :spirit(spirit) { result == (spirit == origin.spirit) }

  match self {
    :distillery(names) => names.has(origin.distillery)
    :region(names) => names.has(origin.region)
    :country(names) => names.has(origin.country)
    :spirit(spirit) => spirit == origin.spirit
  }
}

// Whether the records support a claim that has these conditions.
pub fn supports(trail: Trail, conditions: [Condition]) -> Bool {
  claim if result {
    every lot in trail.lots { lot.gap is none }
  }

  claim if result {
    every condition in conditions { is_true_of(trail, condition) }
  }

  claim if not result and not trail.has_gap() {
    any condition in conditions {
      not (is_true_of(trail, condition) and is_proved_exact(condition))
    }
  }

  not trail.has_gap() and conditions.all(condition => meets(trail, condition))
}

// What an accepted condition is proved to mean. A finish and a last cask are left to the tests.
pub spec fn is_true_of(trail: Trail, condition: Condition) -> Bool {
  match condition {
    :aged(years) => has_all_aged(trail, 365 * years)
    :origin(rule) => every lot in trail.lots {
      if lot.new_make is some(made) { rule.allows(made.origin) }
    }
    :matured_in(types) => has_all_aged(trail, 1) and every lot in trail.lots {
      if lot.vessel is :cask(cask_type) { types.has(cask_type) }
    }
    :one_distillery => every a in trail.lots {
      every b in trail.lots {
        if a.new_make is some(one) and b.new_make is some(other) {
          one.origin.distillery == other.origin.distillery
        }
      }
    }
    :one_cask => has_all_aged(trail, 1) and every a in trail.lots {
      every b in trail.lots {
        if a.vessel is :cask(_) and b.vessel is :cask(_) { a.filling == b.filling }
      }
    }
    :finished_in(_) | :one_last_cask => true
  }
}

// Whether `is_true_of` says all that the condition asks for.
pub spec fn is_proved_exact(condition: Condition) -> Bool {
  condition is :aged(_) | :origin(_) | :matured_in(_) | :one_distillery
}

pub spec fn has_all_aged(trail: Trail, days: Int) -> Bool {
  every drop: [Stay] {
    if trail.has(drop) { drops.days_in_casks(drop) >= days }
  }
}

fn meets(trail: Trail, condition: Condition) -> Bool {
  claim if result { is_true_of(trail, condition) }
  claim if is_true_of(trail, condition) and is_proved_exact(condition) { result }

  match condition {
    :aged(years) => calendar.whole_years(age.youngest_days(trail)) >= years
    :origin(rule) => trail.lots.all(lot => {
      if lot.new_make is some(made) { rule.allows(made.origin) } else { true }
    })
    :matured_in(types) => has_aged(trail) and trail.lots.all(lot => lot.is_tank_or_one_of(types))
    :finished_in(rule) => wood.finishes(trail, rule.types)[trail.bottle()].lasted(rule.days)
    :one_distillery => is_one_distillery(trail)
    :one_cask => has_aged(trail) and is_one_filling(trail) and is_one_last_lot(trail)
    :one_last_cask => has_aged(trail) and is_one_last_lot(trail)
  }
}

// Spirit that was never in a cask was never in a wrong one either, so a claim about wood needs
// this.
fn has_aged(trail: Trail) -> Bool { age.youngest_days(trail) > 0 }

fn is_one_distillery(trail: Trail) -> Bool {
  first = trail.lots.first_where(lot => lot.new_make is not none) else return true
  trail.lots.all(lot => lot.new_make is none or lot.distillery() == first.distillery())
}

fn is_one_filling(trail: Trail) -> Bool {
  first = trail.lots.first_where(lot => lot.is_cask()) else return true
  trail.lots.all(lot => not lot.is_cask() or lot.filling == first.filling)
}

// Draws from before and after a refill differ, even if nobody recorded that the cask was emptied.
fn is_one_last_lot(trail: Trail) -> Bool {
  Set.of(wood.last_draws(trail).map(draw => draw.lot)).size == 1
}
