// What it means for a claim to be true of the spirit in a bottle. Only claims use these terms.
//
// A drop is the list of stays that some spirit made, from where it entered the records. A solera
// has too many to list, so the code makes passes over lots, and is proved to agree with this.
import time { Date }
import ./calendar
import ./conditions { Condition, OriginRule }
import ./trail { Origin, Vessel }

// A stay lasts until the drop's next one begins. A top-up begins a new one in the same container.
pub spec data Stay {
  container: Text,
  vessel: Vessel,
  step: Int,     // the step of the records that began it
  filling: Int,  // the step that first put something in since the container was last emptied
  since: Date,
  new_make: Origin?,  // what that step put in, if it was a fill
  has_gap: Bool,
}

// Spirit enters the records by a fill, and anything could have entered at a gap.
pub spec fn Stay.is_start(self) -> Bool { @new_make is not none or @has_gap }

pub spec fn Stay.half_days_until(self, next: Stay) -> Int {
  if @vessel is :cask(_) { calendar.half_days_of_age(@since, next.since) } else { 0 }
}

// A finish goes by the calendar.
pub spec fn Stay.nights_until(self, next: Stay) -> Int {
  if @vessel is :cask(_) { max(time.days_between(@since, next.since), 0) } else { 0 }
}

// A drop's age as its last stay begins.
pub spec fn half_days_in_casks(drop: [Stay]) -> Int {
  claim result >= 0

  [.., stay, next] = drop else return 0
  half_days_in_casks(drop[..drop.size - 1]) + stay.half_days_until(next)
}

// Only the sum is rounded down.
pub spec fn days_in_casks(drop: [Stay]) -> Int { half_days_in_casks(drop) / 2 }

// A bottled drop's age if it had stayed where it was drawn from, and been bottled on another day.
pub spec fn days_if_bottled_on(drop: [Stay], date: Date) -> Int {
  [.., stay, bottled] = drop else return 0
  waited = stay.half_days_until(Stay { ..bottled, since: date })
  (half_days_in_casks(drop[..drop.size - 1]) + waited) / 2
}

pub spec fn has_gap(drop: [Stay]) -> Bool {
  any stay in drop { stay.has_gap }
}

pub spec fn passes(drop: [Stay], step: Int) -> Bool {
  any stay in drop { stay.step == step }
}

pub spec fn origin_of(drop: [Stay]) -> Origin? { drop.first()?.new_make }

pub spec fn Stay.is_other_wood(self, types: [Text]) -> Bool {
  @vessel is :cask(cask_type) and not types.has(cask_type)
}

// Whether it spent a day or more in a cask that isn't of these types.
pub spec fn has_first_wood(drop: [Stay], types: [Text]) -> Bool {
  [.., stay, next] = drop else return false
  (stay.is_other_wood(types) and stay.nights_until(next) > 0)
    or has_first_wood(drop[..drop.size - 1], types)
}

// Its days in casks since it was last in one that isn't of these types.
pub spec fn days_of_finish(drop: [Stay], types: [Text]) -> Int {
  claim result >= 0

  [.., stay, next] = drop else return 0
  if stay.is_other_wood(types) { return 0 }
  days_of_finish(drop[..drop.size - 1], types) + stay.nights_until(next)
}

// Its first stay in a cask.
pub spec fn first_cask(drop: [Stay]) -> Stay? {
  claim match result {
    some(first) => first.vessel is :cask(_) and drop.has(first)
    none => half_days_in_casks(drop) == 0 and every stay in drop { stay.vessel is :tank }
  }

  stay = try drop.last()
  if first_cask(drop[..drop.size - 1]) is some(first) { return first }
  if stay.vessel is :cask(_) { stay } else { none }
}

// The step that began the last stay in a cask that it has left. A refill begins another.
pub spec fn last_cask(drop: [Stay]) -> Int? {
  claim if result is some(step) { passes(drop, step) } else { half_days_in_casks(drop) == 0 }

  [.., stay, _] = drop else return none
  if stay.vessel is :cask(_) { stay.step } else { last_cask(drop[..drop.size - 1]) }
}

// A condition is true of a bottle if this holds for every two of its drops, which may be the same.
pub spec fn meet(drop: [Stay], other: [Stay], condition: Condition) -> Bool {
  has_aged = days_in_casks(drop) > 0
  match condition {
    :aged(years) => days_in_casks(drop) >= 365 * years
    :origin(rule) => origin_of(drop) is some(origin) and is_from(origin, rule)
    :matured_in(types) => has_aged and every stay in drop { not stay.is_other_wood(types) }
    :finished_in(rule) =>
      has_first_wood(drop, rule.types) and days_of_finish(drop, rule.types) >= rule.days
    :one_distillery =>
      origin_of(drop) is some(origin) and origin_of(other)?.distillery == origin.distillery
    :one_cask => has_aged
      and last_cask(drop) == last_cask(other)
      and share_a_filling(drop, other)
      and first_cask(drop)?.since == first_cask(other)?.since
    :one_last_cask => has_aged and last_cask(drop) == last_cask(other)
  }
}

pub spec fn is_from(origin: Origin, rule: OriginRule) -> Bool {
  match rule {
    :distillery(names) => names.has(origin.distillery)
    :region(names) => names.has(origin.region)
    :country(names) => names.has(origin.country)
    :spirit(spirit) => origin.spirit == spirit
  }
}

// Whether all the stays that they made in casks were in one filling.
pub spec fn share_a_filling(drop: [Stay], other: [Stay]) -> Bool {
  every a in drop {
    every b in other {
      if a.vessel is :cask(_) and b.vessel is :cask(_) { a.filling == b.filling }
    }
  }
}

// The same for a whole claim, which a gap never supports.
pub spec fn support(drop: [Stay], other: [Stay], required: [Condition]) -> Bool {
  not has_gap(drop) and every condition in required { meet(drop, other, condition) }
}
