// Finds the lots where a trail goes wrong. Every drop that breaks a condition passes through one
// of that condition's faults, so the spirit that avoids them all meets it.
part proofs/faults

import time { Date }
import ./ahead
import ./calendar
import ./conditions { Condition, FinishRule, OriginRule }
import ./drops { Stay }
import ./entries { entries_of }
import ./shares
import ./trail { Gap, Origin, Trail, is_on_its_way }
import ./wood { Finish, LastDraw }

pub data Fault { lot: Size, reason: Reason }

pub type Reason =
  | gap(Gap)
  | too_young(days: Int)
  | wrong_origin(Origin)
  | wrong_wood(cask_type: Text)
  | no_first_wood
  | short_finish(days: Int)
  | other_distillery(found: Text, kept: Text)
  | other_cask(kept: Text, since: Date)
  | refilled
  | topped_up

// Whether a drop is in the bottle, and goes through none of these faults.
pub spec fn avoids_faults(trail: Trail, drop: [Stay], faults: [Fault]) -> Bool {
  trail.has(drop) and every fault in faults { not is_on_its_way(trail, drop, fault.lot) }
}

pub spec fn is_mended(trail: Trail, faults: [Fault], condition: Condition) -> Bool {
  every drop: [Stay] {
    every other: [Stay] {
      if avoids_faults(trail, drop, faults) and avoids_faults(trail, other, faults) {
        drops.meet(drop, other, condition)
      }
    }
  }
}

// Whether a reason gives the age of some spirit in the bottle.
pub spec fn is_a_true_age(trail: Trail, reason: Reason) -> Bool {
  reason is :too_young(days)
    and any drop: [Stay] { trail.has(drop) and drops.days_in_casks(drop) == days }
}

pub spec fn is_no_older(reason: Reason, days: Int) -> Bool {
  reason is :too_young(shown) and shown <= days
}

// Whether the faults all give true ages, and none of the spirit that's too young is younger than
// all.
pub spec fn give_ages(trail: Trail, faults: [Fault], least_days: Int) -> Bool {
  every fault in faults { is_a_true_age(trail, fault.reason) } and every drop: [Stay] {
    if trail.has(drop) and drops.days_in_casks(drop) < least_days {
      any fault in faults { is_no_older(fault.reason, drops.days_in_casks(drop)) }
    }
  }
}

pub fn gaps(trail: Trail) -> List<Fault> {
  claim if not trail.has_gap() { result.is_empty() }
  claim every drop: [Stay] {
    if avoids_faults(trail, drop, result) { not drops.has_gap(drop) }
  }

  proof trail.has_only_its_lots()
  proof trail.has_all_its_lots()
  var faults = List<Fault>()
  for at, lot in trail.lots {
    invariant every done in 0..at {
      if trail.lots[done].gaps.size > 0 {
        any fault in faults { fault.lot == done }
      }
    }

    if lot.gaps.first() is some(gap) { faults.push(Fault { lot: at, reason: :gap(gap) }) }
  }

  faults
}

// The trail has to be free of gaps, and for a condition on wood, of spirit that never aged.
pub fn against(trail: Trail, condition: Condition) -> List<Fault> {
  claim if is_ready_for(trail, condition) { is_mended(trail, result, condition) }
  claim if not trail.has_gap() and condition is :aged(years) {
    give_ages(trail, result, 365 * years)
  }

  match condition {
    :aged(years) => too_young(trail, i128(years) * calendar.days_per_year)
    :origin(rule) => wrong_origins(trail, rule)
    :matured_in(types) => wrong_wood(trail, types)
    :finished_in(rule) => unfinished(trail, rule)
    :one_distillery => other_distilleries(trail)
    :one_cask => other_casks(trail, cask_lots(trail), entries.first_casks(trail))
    :one_last_cask => other_casks(trail, wood.last_draws(trail).map(draw => draw.lot), [])
  }
}

pub spec fn is_ready_for(trail: Trail, condition: Condition) -> Bool {
  not trail.has_gap()
    and (condition is :aged(_) | :origin(_) | :one_distillery or conditions.has_all_aged(trail, 1))
}

pub fn never_aged(trail: Trail) -> List<Fault> {
  claim every drop: [Stay] {
    if not trail.has_gap() and avoids_faults(trail, drop, result) { drops.days_in_casks(drop) > 0 }
  }

  too_young(trail, 1)
}

fn wrong_origins(trail: Trail, rule: OriginRule) -> List<Fault> {
  claim if not trail.has_gap() { is_mended(trail, result, :origin(rule)) }

  proof trail.has_only_its_lots()
  entries_of(trail, origin => not rule.allows(origin))
    .map(entry => Fault { lot: entry.lot, reason: :wrong_origin(entry.origin) })
}

// A label may ask for more days than an Int can count.
fn too_young(trail: Trail, least_days: i128) -> List<Fault> {
  claim every drop: [Stay] {
    if not trail.has_gap() and avoids_faults(trail, drop, result) {
      drops.days_in_casks(drop) >= least_days
    }
  }

  claim if not trail.has_gap() { give_ages(trail, result, least_days) }

  proof trail.has_only_its_lots()
  days = ahead.least_half_days(trail).map(calendar.whole_days)
  entries_of(trail, _ => true)
    .filter(entry => days[entry.lot] < least_days)
    .map(entry => Fault { lot: entry.lot, reason: :too_young(days[entry.lot]) })
}

fn wrong_wood(trail: Trail, types: [Text]) -> List<Fault> {
  claim every drop: [Stay] {
    if avoids_faults(trail, drop, result) {
      every stay in drop { not stay.is_other_wood(types) }
    }
  }

  proof trail.has_only_its_lots()
  var faults = List<Fault>()
  for at, lot in trail.lots {
    invariant every done in 0..at {
      if trail.lots[done].stay().is_other_wood(types) {
        any fault in faults { fault.lot == done }
      }
    }

    if lot.vessel is :cask(cask_type) and not types.has(cask_type) {
      faults.push(Fault { lot: at, reason: :wrong_wood(cask_type) })
    }
  }

  faults
}

fn unfinished(trail: Trail, rule: FinishRule) -> List<Fault> {
  claim if conditions.has_all_aged(trail, 1) { is_mended(trail, result, :finished_in(rule)) }

  finishes = wood.finishes(trail, rule.types)
  var faults = List<Fault>()
  draws = wood.last_draws(trail)
  for done, draw in draws {
    invariant every earlier in 0..done {
      gives_a_finish(trail, draws[earlier], rule)
        or any fault in faults { fault.lot == draws[earlier].lot }
    }

    if finish_fault(trail, draw, rule, finishes[draw.lot]) is some(reason) {
      faults.push(Fault { lot: draw.lot, reason })
    }
  }

  faults
}

// What's lacking in the spirit of a last draw, given the least finish in its lot.
fn finish_fault(trail: Trail, draw: LastDraw, rule: FinishRule, least: Finish) -> Reason? {
  proved require wood.is_least_of_drops(trail, rule.types, draw.lot, least)
  claim if result is none { gives_a_finish(trail, draw, rule) }

  lot = trail.lots[draw.lot]
  finish = least.after(lot, trail.lots[draw.into].since, rule.types)
  prove every drop: [Stay] {
    if wood.left_by(trail, drop, draw) { wood.has_had(drop, rule.types, finish) }
  } by {
    wood.tanks_add_no_finish(drop, rule.types)
  }

  if finish.lasted(rule.days) { return none }
  match lot.vessel {
    :cask(cask_type) if not rule.types.has(cask_type) => :wrong_wood(cask_type)
    else => if finish.is_second_wood { :short_finish(finish.days) } else { :no_first_wood }
  }
}

fn other_distilleries(trail: Trail) -> List<Fault> {
  claim if not trail.has_gap() { is_mended(trail, result, :one_distillery) }

  proof trail.has_only_its_lots()
  kept = shares.main_distillery(trail)
  entries_of(trail, origin => origin.distillery != kept).map(entry => Fault {
    lot: entry.lot,
    reason: :other_distillery(entry.origin.distillery, kept),
  })
}

// Keeps one last cask. If that was refilled between draws, only the draws from before can be kept.
// For a single cask, `first_casks` has the lots that took new make. Any of the kept cask's that's
// from a later day than its first is a top-up.
fn other_casks(trail: Trail, suspects: [Size], first_casks: [Size]) -> List<Fault> {
  claim if conditions.has_all_aged(trail, 1) and has_last_casks(trail, suspects) {
    is_mended(trail, result, :one_last_cask)
  }

  claim if conditions.has_all_aged(trail, 1)
      and has_casks(trail, suspects)
      and entries.has_first_casks(trail, first_casks) {
    is_mended(trail, result, :one_cask)
  }

  // Only a filling that was some spirit's first cask could be a single cask by itself.
  preferred = Set.of(first_casks.map(at => trail.lots[at].filling))
  draws = wood.last_draws(trail)
  filling = shares.main_filling(trail, draws, preferred)
  kept = trail.lots.first_where(lot => lot.filling == filling) else panic("it came from a lot")
  first_drawn = draws.map(draw => draw.lot).filter(at => trail.lots[at].filling == filling).min()
    else panic("the filling came from a draw")

  filled = first_casks.filter(at => trail.lots[at].filling == filling and at <= first_drawn)
  top_up = filled.first_where(at => trail.lots[at].since != trail.lots[filled[0]].since)

  faults = suspects.filter_map(at => {
    if trail.lots[at].filling != filling {
      return Fault { lot: at, reason: :other_cask(kept.container, kept.since) }
    }

    if top_up is some(first) and at >= first { return Fault { lot: at, reason: :topped_up } }
    if at > first_drawn { Fault { lot: at, reason: :refilled } } else { none }
  })

  proof trail.has_only_its_lots()
  prove every at in suspects {
    (trail.lots[at].filling == filling and at <= first_drawn and at < (top_up else at + 1))
      or any fault in faults { fault.lot == at }
  }

  prove every drop: [Stay] {
    if has_last_casks(trail, suspects)
        and avoids_faults(trail, drop, faults)
        and drops.last_cask(drop) is some(step) {
      step == trail.lots[first_drawn].step
    }
  }

  prove every drop: [Stay] {
    if has_casks(trail, suspects) and avoids_faults(trail, drop, faults) {
      every stay in drop { stay.vessel is :tank or stay.filling == filling }
    }
  }

  prove every drop: [Stay] {
    if has_casks(trail, suspects)
        and entries.has_first_casks(trail, first_casks)
        and avoids_faults(trail, drop, faults)
        and drops.last_cask(drop) is not none
        and drops.first_cask(drop) is some(first) {
      top_up is none and filled.size > 0 and first.since == trail.lots[filled[0]].since
    }
  }

  faults
}

fn cask_lots(trail: Trail) -> List<Size> {
  claim has_casks(trail, result)

  List.filled_by(trail.lots.size, at => Size(at)).filter(at => trail.lots[at].is_cask())
}
