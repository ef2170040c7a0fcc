// Finds the lots where a trail goes wrong. Every drop that breaks a condition passes through one
// of that condition's faults, so the spirit that avoids them all meets it.
part proofs/faults

import time { Date }
import ./ahead
import ./calendar
import ./conditions { Condition, FinishRule, OriginRule }
import ./drops { Stay }
import ./entries { entries_of }
import ./shares
import ./trail { Gap, Origin, Trail, is_on_its_way }
import ./wood { Finish, LastDraw }

pub data Fault { lot: Size, reason: Reason }

pub type Reason =
  | gap(Gap)
  | too_young(days: Int)
  | wrong_origin(Origin)
  | wrong_wood(cask_type: Text)
  | no_first_wood
  | short_finish(days: Int)
  | other_distillery(found: Text, kept: Text)
  | other_cask(kept: Text, since: Date)
  | refilled
  | topped_up

// Whether a drop is in the bottle, and goes through none of these faults.
pub spec fn avoids_faults(trail: Trail, drop: [Stay], faults: [Fault]) -> Bool {
  trail.has(drop) and every fault in faults { not is_on_its_way(trail, drop, fault.lot) }
}

pub spec fn is_mended(trail: Trail, faults: [Fault], condition: Condition) -> Bool {
  every drop: [Stay] {
    every other: [Stay] {
      if avoids_faults(trail, drop, faults) and avoids_faults(trail, other, faults) {
        drops.meet(drop, other, condition)
      }
    }
  }
}

// Whether a reason gives the age of some spirit in the bottle.
pub spec fn is_a_true_age(trail: Trail, reason: Reason) -> Bool {
  reason is :too_young(days)
    and any drop: [Stay] { trail.has(drop) and drops.days_in_casks(drop) == days }
}

pub spec fn is_no_older(reason: Reason, days: Int) -> Bool {
  reason is :too_young(shown) and shown <= days
}

// Whether the faults all give true ages, and none of the spirit that's too young is younger than
// all.
pub spec fn give_ages(trail: Trail, faults: [Fault], least_days: Int) -> Bool {
  every fault in faults { is_a_true_age(trail, fault.reason) } and every drop: [Stay] {
    if trail.has(drop) and drops.days_in_casks(drop) < least_days {
      any fault in faults { is_no_older(fault.reason, drops.days_in_casks(drop)) }
    }
  }
}

pub fn gaps(trail: Trail) -> List<Fault> {
  claim if not trail.has_gap() { result.is_empty() }
  claim every drop: [Stay] {
    if avoids_faults(trail, drop, result) { not drops.has_gap(drop) }
  }

  proof trail.has_only_its_lots()
  var faults = List<Fault>()
  for at, lot in trail.lots {
    invariant every done in 0..at {
      if trail.lots[done].gaps.size > 0 {
        any fault in faults { fault.lot == done }
      }
    }

    if lot.gaps.first() is some(gap) { faults.push(Fault { lot: at, reason: :gap(gap) }) }
  }

  faults
}

// The trail has to be free of gaps, and for a condition on wood, of spirit that never aged.
pub fn against(trail: Trail, condition: Condition) -> List<Fault> {
  claim if is_ready_for(trail, condition) { is_mended(trail, result, condition) }
  claim if not trail.has_gap() and condition is :aged(years) {
    give_ages(trail, result, 365 * years)
  }

  match condition {
    :aged(years) => too_young(trail, i128(years) * calendar.days_per_year)
    :origin(rule) => wrong_origins(trail, rule)
    :matured_in(types) => wrong_wood(trail, types)
    :finished_in(rule) => unfinished(trail, rule)
    :one_distillery => other_distilleries(trail)
    :one_cask => other_casks(trail)
    :one_last_cask => other_last_casks(trail)
  }
}

pub spec fn is_ready_for(trail: Trail, condition: Condition) -> Bool {
  not trail.has_gap()
    and (condition is :aged(_) | :origin(_) | :one_distillery or conditions.has_all_aged(trail, 1))
}

pub fn never_aged(trail: Trail) -> List<Fault> {
  claim every drop: [Stay] {
    if not trail.has_gap() and avoids_faults(trail, drop, result) { drops.days_in_casks(drop) > 0 }
  }

  too_young(trail, 1)
}

fn wrong_origins(trail: Trail, rule: OriginRule) -> List<Fault> {
  claim if not trail.has_gap() { is_mended(trail, result, :origin(rule)) }

  proof trail.has_only_its_lots()
  entries_of(trail, origin => not rule.allows(origin))
    .map(entry => Fault { lot: entry.lot, reason: :wrong_origin(entry.origin) })
}

// A label may ask for more days than an Int can count.
fn too_young(trail: Trail, least_days: i128) -> List<Fault> {
  claim every drop: [Stay] {
    if not trail.has_gap() and avoids_faults(trail, drop, result) {
      drops.days_in_casks(drop) >= least_days
    }
  }

  claim if not trail.has_gap() { give_ages(trail, result, least_days) }

  proof trail.has_only_its_lots()
  days = ahead.least_half_days(trail).map(calendar.whole_days)
  entries_of(trail, _ => true)
    .filter(entry => days[entry.lot] < least_days)
    .map(entry => Fault { lot: entry.lot, reason: :too_young(days[entry.lot]) })
}

fn wrong_wood(trail: Trail, types: [Text]) -> List<Fault> {
  claim every drop: [Stay] {
    if avoids_faults(trail, drop, result) {
      every stay in drop { not stay.is_other_wood(types) }
    }
  }

  proof trail.has_only_its_lots()
  var faults = List<Fault>()
  for at, lot in trail.lots {
    invariant every done in 0..at {
      if trail.lots[done].stay().is_other_wood(types) {
        any fault in faults { fault.lot == done }
      }
    }

    if lot.vessel is :cask(cask_type) and not types.has(cask_type) {
      faults.push(Fault { lot: at, reason: :wrong_wood(cask_type) })
    }
  }

  faults
}

fn unfinished(trail: Trail, rule: FinishRule) -> List<Fault> {
  claim if conditions.has_all_aged(trail, 1) { is_mended(trail, result, :finished_in(rule)) }

  finishes = wood.finishes(trail, rule.types)
  var faults = List<Fault>()
  draws = wood.last_draws(trail)
  for done, draw in draws {
    invariant every earlier in 0..done {
      gives_a_finish(trail, draws[earlier], rule)
        or any fault in faults { fault.lot == draws[earlier].lot }
    }

    if finish_fault(trail, draw, rule, finishes[draw.lot]) is some(reason) {
      faults.push(Fault { lot: draw.lot, reason })
    }
  }

  faults
}

// What's lacking in the spirit of a last draw, given the least finish in its lot.
fn finish_fault(trail: Trail, draw: LastDraw, rule: FinishRule, least: Finish) -> Reason? {
  proved require wood.is_least_of_drops(trail, rule.types, draw.lot, least)
  claim if result is none { gives_a_finish(trail, draw, rule) }

  lot = trail.lots[draw.lot]
  finish = least.after(lot, trail.lots[draw.into].since, rule.types)
  prove every drop: [Stay] {
    if wood.left_by(trail, drop, draw) { wood.has_had(drop, rule.types, finish) }
  } by {
    wood.tanks_add_no_finish(drop, rule.types)
  }

  if finish.lasted(rule.days) { return none }
  match lot.vessel {
    :cask(cask_type) if not rule.types.has(cask_type) => :wrong_wood(cask_type)
    else => if finish.is_second_wood { :short_finish(finish.days) } else { :no_first_wood }
  }
}

fn other_distilleries(trail: Trail) -> List<Fault> {
  claim if not trail.has_gap() { is_mended(trail, result, :one_distillery) }

  proof trail.has_only_its_lots()
  kept = shares.main_distillery(trail)
  entries_of(trail, origin => origin.distillery != kept).map(entry => Fault {
    lot: entry.lot,
    reason: :other_distillery(entry.origin.distillery, kept),
  })
}

// Where only one cask is allowed, this is the filling that's kept. Its lots from `cut_at` on are at
// fault all the same.
data KeptCask { filling: Size, container: Text, since: Date, cut_at: Size, cut_for: Reason }

// Keeps the last cask that gave the most. If that was refilled between draws, only the draws from
// before can be kept.
fn keep_a_cask(trail: Trail, draws: [LastDraw], preferred: Set<Size>) -> KeptCask {
  claim every draw in draws {
    if trail.lots.get(draw.lot)?.filling == result.filling { draw.lot >= result.cut_at - 1 }
  }

  filling = shares.main_filling(trail, draws, preferred)
  first = trail.lots.first_where(lot => lot.filling == filling) else panic("it came from a lot")
  first_drawn = draws.map(draw => draw.lot).filter(at => trail.lots[at].filling == filling).min()
    else panic("the filling came from a draw")
  KeptCask {
    filling,
    container: first.container,
    since: first.since,
    cut_at: first_drawn + 1,
    cut_for: :refilled,
  }
}

// A fault for each of these lots of casks that isn't kept.
fn KeptCask.faults_among(self, trail: Trail, suspects: [Size]) -> List<Fault> {
  claim every at in suspects {
    @keeps(trail, at) or any fault in result { fault.lot == at }
  }

  suspects.filter_map(at => {
    if trail.lots[at].filling != @filling {
      return Fault { lot: at, reason: :other_cask(@container, @since) }
    }

    if at >= @cut_at { Fault { lot: at, reason: @cut_for } } else { none }
  })
}

fn other_last_casks(trail: Trail) -> List<Fault> {
  claim if conditions.has_all_aged(trail, 1) { is_mended(trail, result, :one_last_cask) }

  draws = wood.last_draws(trail)
  kept = keep_a_cask(trail, draws, preferred: Set())
  faults = kept.faults_among(trail, draws.map(draw => draw.lot))

  prove every drop: [Stay] {
    if avoids_faults(trail, drop, faults) and drops.last_cask(drop) is some(step) {
      step == trail.lots[kept.cut_at - 1].step
    }
  }

  faults
}

// For a single cask, every other cask on the trail is at fault, and so is a top-up of the kept one.
fn other_casks(trail: Trail) -> List<Fault> {
  claim if is_ready_for(trail, :one_cask) { is_mended(trail, result, :one_cask) }

  // Only a filling that was some spirit's first cask could be a single cask by itself.
  first_casks = entries.first_casks(trail)
  preferred = Set.of(first_casks.map(at => trail.lots[at].filling))
  var kept = keep_a_cask(trail, wood.last_draws(trail), preferred)
  spec first_drawn = kept.cut_at - 1
  if kept.first_top_up(trail, first_casks) is some(at) {
    kept.cut_at = at
    kept.cut_for = :topped_up
  }

  faults = kept.faults_among(trail, cask_lots(trail))

  proof trail.has_only_its_lots()
  prove every drop: [Stay] {
    if avoids_faults(trail, drop, faults) and drops.last_cask(drop) is some(step) {
      step == trail.lots[first_drawn].step and kept.cut_at == first_drawn + 1
    }
  }

  prove every drop: [Stay] {
    if avoids_faults(trail, drop, faults) {
      every stay in drop { stay.vessel is :tank or stay.filling == kept.filling }
    }
  }

  prove every drop: [Stay] {
    if not trail.has_gap()
        and avoids_faults(trail, drop, faults)
        and drops.first_cask(drop) is some(first) {
      any at in first_casks {
        kept.keeps(trail, at) and trail.lots[at].since == first.since
      }
    }
  }

  faults
}

// Of the kept lots that took new make, the first that did so on a later day than another.
fn KeptCask.first_top_up(self, trail: Trail, first_casks: [Size]) -> Size? {
  claim if result is some(at) { at < @cut_at }
  claim if result is none {
    every a in first_casks {
      every b in first_casks {
        if @keeps(trail, a) and @keeps(trail, b) { trail.lots[a].since == trail.lots[b].since }
      }
    }
  }

  filled = first_casks.filter(at => trail.lots[at].filling == @filling and at < @cut_at)
  first_day = trail.lots[try filled.first()].since
  filled.first_where(at => trail.lots[at].since != first_day)
}

fn cask_lots(trail: Trail) -> List<Size> {
  claim every at, lot in trail.lots { lot.vessel is :tank or result.has(at) }

  List.filled_by(trail.lots.size, at => Size(at)).filter(at => trail.lots[at].is_cask())
}
