// The conditions that a claim is defined by, and whether a trail meets them.
import json { Json }
import ./age
import ./calendar
import ./drops { Stay }
import ./entries
import ./trail { Origin, Spirit, Trail }
import ./wood

pub type Years = Int where it >= 1, "must be at least 1"
pub type Days = Int where it >= 1, "must be at least 1"
pub type Names = List<Text> where it.size > 0, "needs at least one name"

// Each has to be true of every spirit in the bottle.
pub type Condition =
  | aged(Years)
  | origin(OriginRule)
  | matured_in(Names)        // it has aged, and only in these types of cask
  | finished_in(FinishRule)  // it aged in some other type, and ended with a time in these
  | one_distillery
  | one_cask       // as the next, and it was in no other cask or filling, and went in on one day
  | one_last_cask  // it has aged, and left one last cask with no refill between draws

pub type OriginRule = distillery(Names) | region(Names) | country(Names) | spirit(Spirit)
pub data FinishRule { types: Names, days: Days }

pub Condition is Json

pub fn OriginRule.allows(self, origin: Origin) -> Bool {
  claim if self is :distillery(names) {
    result == any name in names { name == origin.distillery }
  }

  claim if self is :region(names) {
    result == any name in names { name == origin.region }
  }

  claim if self is :country(names) {
    result == any name in names { name == origin.country }
  }

  claim if self is :spirit(spirit) { result == (spirit == origin.spirit) }

  match self {
    :distillery(names) => names.has(origin.distillery)
    :region(names) => names.has(origin.region)
    :country(names) => names.has(origin.country)
    :spirit(spirit) => spirit == origin.spirit
  }
}

// Whether the records support a claim that has these conditions.
pub fn supports(trail: Trail, conditions: [Condition]) -> Bool {
  claim result == is_supported(trail, conditions)

  not trail.has_gap() and conditions.all(condition => meets(trail, condition))
}

pub spec fn is_supported(trail: Trail, conditions: [Condition]) -> Bool {
  every drop: [Stay] {
    every other: [Stay] {
      if trail.has(drop) and trail.has(other) { drops.support(drop, other, conditions) }
    }
  }
}

spec fn is_true_of(trail: Trail, condition: Condition) -> Bool {
  every drop: [Stay] {
    every other: [Stay] {
      if trail.has(drop) and trail.has(other) { drops.meet(drop, other, condition) }
    }
  }
}

pub spec fn has_all_aged(trail: Trail, days: Int) -> Bool {
  every drop: [Stay] {
    if trail.has(drop) { drops.days_in_casks(drop) >= days }
  }
}

fn meets(trail: Trail, condition: Condition) -> Bool {
  claim if not trail.has_gap() { result == is_true_of(trail, condition) }

  match condition {
    :aged(years) => calendar.whole_years(age.youngest_days(trail)) >= years
    :origin(rule) => is_all_from(trail, rule)
    :matured_in(types) => has_aged(trail) and is_all_in(trail, types)
    :finished_in(rule) => has_finish(trail, rule)
    :one_distillery => is_one_distillery(trail)
    :one_cask => has_aged(trail)
      and is_one_filling(trail)
      and is_one_last_lot(trail)
      and is_casked_on_one_day(trail)
    :one_last_cask => has_aged(trail) and is_one_last_lot(trail)
  }
}

// Spirit that was never in a cask was never in a wrong one either, so a claim about wood needs
// this.
fn has_aged(trail: Trail) -> Bool {
  claim result == has_all_aged(trail, 1)

  age.youngest_days(trail) > 0
}

fn is_all_from(trail: Trail, rule: OriginRule) -> Bool {
  claim if not trail.has_gap() { result == is_true_of(trail, :origin(rule)) }

  proof trail.has_only_its_lots()
  proof trail.has_all_its_lots()
  trail.lots.all(lot => if lot.new_make is some(made) { rule.allows(made.origin) } else { true })
}

fn is_all_in(trail: Trail, types: [Text]) -> Bool {
  claim result == every drop: [Stay] {
    if trail.has(drop) {
      every stay in drop { not stay.is_other_wood(types) }
    }
  }

  proof trail.has_only_its_lots()
  proof trail.has_all_its_lots()
  trail.lots.all(lot => lot.is_tank_or_one_of(types))
}

fn has_finish(trail: Trail, rule: FinishRule) -> Bool {
  claim result == is_true_of(trail, :finished_in(rule))

  wood.finishes(trail, rule.types)[trail.bottle()].lasted(rule.days)
}

fn is_one_distillery(trail: Trail) -> Bool {
  claim if not trail.has_gap() { result == is_true_of(trail, :one_distillery) }

  proof trail.has_only_its_lots()
  proof trail.has_all_its_lots()
  first = trail.lots.first_where(lot => lot.new_make is not none) else return true
  trail.lots.all(lot => lot.new_make is none or lot.distillery() == first.distillery())
}

fn is_one_filling(trail: Trail) -> Bool {
  claim result == every drop: [Stay] {
    every other: [Stay] {
      if trail.has(drop) and trail.has(other) { drops.share_a_filling(drop, other) }
    }
  }

  proof trail.has_only_its_lots()
  proof trail.has_all_its_lots()
  first = trail.lots.first_where(lot => lot.is_cask()) else return true
  trail.lots.all(lot => not lot.is_cask() or lot.filling == first.filling)
}

// Spirit that's poured back has been in a cask before, so it isn't counted again.
fn is_casked_on_one_day(trail: Trail) -> Bool {
  claim if not trail.has_gap() and has_all_aged(trail, 1) {
    result == every drop: [Stay] {
      every other: [Stay] {
        if trail.has(drop) and trail.has(other) {
          drops.first_cask(drop)?.since == drops.first_cask(other)?.since
        }
      }
    }
  }

  casks = entries.first_casks(trail)
  casks.all(at => trail.lots[at].since == trail.lots[casks[0]].since)
}

// Draws from before and after a refill differ, even if nobody recorded that the cask was emptied.
fn is_one_last_lot(trail: Trail) -> Bool {
  claim if has_all_aged(trail, 1) { result == is_true_of(trail, :one_last_cask) }

  draws = wood.last_draws(trail)
  draws.all(draw => draw.lot == draws[0].lot)
}
