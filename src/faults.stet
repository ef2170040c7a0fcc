// Finds the lots where a trail goes wrong. Every drop that breaks a condition passes through one
// of that condition's faults, so the spirit that avoids them all meets it.
import time { Date }
import ./calendar
import ./conditions { Condition, FinishRule }
import ./trail { Gap, Litres, Lot, Origin, Trail }
import ./wood

pub data Fault { lot: Size, reason: Reason }

pub type Reason =
  | gap(Gap)
  | too_young(days: Int)
  | wrong_origin(Origin)
  | wrong_wood(cask_type: Text)
  | no_first_wood
  | short_finish(days: Int)
  | other_distillery(found: Text, kept: Text)
  | other_cask(kept: Text, since: Date)
  | refilled

pub fn gaps(trail: Trail) -> List<Fault> {
  var faults = List<Fault>()
  for at, lot in trail.lots {
    if lot.gap is some(gap) { faults.push(Fault { lot: at, reason: :gap(gap) }) }
  }

  faults
}

// The trail has to be free of gaps, and for a condition on wood, of spirit that never aged.
pub fn against(trail: Trail, condition: Condition) -> List<Fault> {
  match condition {
    :aged(years) => too_young(trail, days => calendar.whole_years(days) < years)
    :origin(rule) => entries(trail, origin => not rule.allows(origin))
      .map(entry => Fault { lot: entry.lot, reason: :wrong_origin(entry.origin) })
    :matured_in(types) => wrong_wood(trail, types)
    :finished_in(rule) => unfinished(trail, rule)
    :one_distillery => other_distilleries(trail)
    :one_cask => other_casks(trail, cask_lots(trail), first_fillings(trail))
    :one_last_cask => other_casks(trail, wood.last_draws(trail).map(draw => draw.lot), Set())
  }
}

pub fn never_aged(trail: Trail) -> List<Fault> { too_young(trail, days => days == 0) }

data Entry { lot: Size, origin: Origin }

// The first cask that each chosen new make went into, since a clerk leaves out casks and not the
// receiver that filled them. For new make that was never in a cask, it's the tank that it went
// into.
fn entries(trail: Trail, is_chosen: fn(Origin) -> Bool) -> List<Entry> {
  is_past = wood.past_casks(trail)
  var uncasked = List<Origin?>(), found = List<Entry>()
  for at, lot in trail.lots {
    var chosen = lot.sources.filter_map(source => uncasked[source.lot]).first()
    if lot.new_make is some(made) and is_chosen(made.origin) {
      chosen = made.origin
      if is_past[at] { found.push(Entry { lot: at, origin: made.origin }) }
    }

    if lot.is_cask() and chosen is some(origin) { found.push(Entry { lot: at, origin }) }
    uncasked.push(if lot.is_cask() { none } else { chosen })
  }

  found
}

fn too_young(trail: Trail, is_too_few: fn(Int) -> Bool) -> List<Fault> {
  ahead = least_days_ahead(trail)
  entries(trail, _ => true)
    .filter(entry => is_too_few(ahead[entry.lot]))
    .map(entry => Fault { lot: entry.lot, reason: :too_young(ahead[entry.lot]) })
}

// The least age that any spirit gains between each lot's first day and the bottle.
fn least_days_ahead(trail: Trail) -> List<Int> {
  var ahead = List.filled(trail.lots.size, Int.max_value())
  ahead[trail.bottle()] = 0
  for at, lot in reverse trail.lots {
    for source in lot.sources {
      days = trail.lots[source.lot].days_added(lot.since) + ahead[at]
      ahead[source.lot] = min(ahead[source.lot], days)
    }
  }

  ahead
}

fn wrong_wood(trail: Trail, types: [Text]) -> List<Fault> {
  var faults = List<Fault>()
  for at, lot in trail.lots {
    if lot.vessel is :cask(cask_type) and not types.has(cask_type) {
      faults.push(Fault { lot: at, reason: :wrong_wood(cask_type) })
    }
  }

  faults
}

fn unfinished(trail: Trail, rule: FinishRule) -> List<Fault> {
  finishes = wood.finishes(trail, rule.types)
  wood.last_draws(trail).filter_map(draw => {
    lot = trail.lots[draw.lot]
    finish = finishes[draw.lot].after(lot, trail.lots[draw.into].since, rule.types)
    if finish.lasted(rule.days) { return none }

    reason: Reason = match lot.vessel {
      :cask(cask_type) if not rule.types.has(cask_type) => :wrong_wood(cask_type)
      else => if finish.is_second_wood { :short_finish(finish.days) } else { :no_first_wood }
    }

    Fault { lot: draw.lot, reason }
  })
}

// Keeps the distillery that gave the most.
fn other_distilleries(trail: Trail) -> List<Fault> {
  per_litre = shares_per_litre(trail)
  var shares = Map<Text, F64>()
  for at, lot in trail.lots {
    made = lot.new_make else continue
    shares.get_or_insert(made.origin.distillery, 0.0) += per_litre[at] * as_float(made.litres)
  }

  kept = shares.entry_list().max_by(entry => entry.value)?.key
    else panic("a trail with no gap has new make")
  entries(trail, origin => origin.distillery != kept).map(entry => Fault {
    lot: entry.lot,
    reason: :other_distillery(entry.origin.distillery, kept),
  })
}

// Keeps the last cask that gave the most, from among the preferred fillings if there are any. If
// that was refilled between draws, only the draws from before can be kept.
fn other_casks(trail: Trail, suspects: [Size], preferred: Set<Size>) -> List<Fault> {
  per_litre = shares_per_litre(trail)
  draws = wood.last_draws(trail)
  var shares = Map<Size, F64>()
  for draw in draws {
    share = per_litre[draw.into] * as_float(draw.litres)
    shares.get_or_insert(trail.lots[draw.lot].filling, 0.0) += share
  }

  filling = shares.entry_list().max_by(entry => (preferred.has(entry.key), entry.value))?.key
    else panic("spirit that aged has a last cask")
  kept = trail.lots.first_where(lot => lot.filling == filling) else panic("it came from a lot")
  first_drawn = draws.map(draw => draw.lot).filter(at => trail.lots[at].filling == filling).min()
    else panic("the filling came from a draw")

  suspects.filter_map(at => {
    if trail.lots[at].filling != filling {
      return Fault { lot: at, reason: :other_cask(kept.container, kept.since) }
    }

    if at > first_drawn { Fault { lot: at, reason: :refilled } } else { none }
  })
}

fn cask_lots(trail: Trail) -> List<Size> {
  List.filled_by(trail.lots.size, at => Size(at)).filter(at => trail.lots[at].is_cask())
}

// The fillings that were some spirit's first cask. No other could be a single cask by itself.
fn first_fillings(trail: Trail) -> Set<Size> {
  Set.of(entries(trail, _ => true).map(entry => trail.lots[entry.lot].filling))
}

// Roughly how much of the bottle each litre that went into a lot makes up. This only chooses what
// to keep after a refusal, and never decides a claim.
fn shares_per_litre(trail: Trail) -> List<F64> {
  var shares = List.filled(trail.lots.size, 0.0), per_litre = List.filled(trail.lots.size, 0.0)
  shares[trail.bottle()] = 1.0
  for at, lot in reverse trail.lots {
    per_litre[at] = shares[at] / litres_in(lot)
    for source in lot.sources {
      shares[source.lot] += per_litre[at] * as_float(source.litres)
    }
  }

  per_litre
}

fn litres_in(lot: Lot) -> F64 {
  var total = if lot.new_make is some(made) { as_float(made.litres) } else { 0.0 }
  for source in lot.sources { total += as_float(source.litres) }
  total
}

fn as_float(litres: Litres) -> F64 { F64(litres.units) / 100.0 }
