// Works out roughly how much of a bottling came from each distillery or cask. That only chooses
// what to keep after a refusal, and never decides a claim.
import ./trail { Litres, Lot, Trail }
import ./wood { LastDraw }

// The distillery that gave the most of what's on the trail.
pub fn main_distillery(trail: Trail) -> Text {
  per_litre = bottled_per_litre(trail, _ => true)
  var shares = Map<Text, F64>()
  for at, lot in trail.lots {
    made = lot.new_make else continue
    shares.get_or_insert(made.origin.distillery, 0.0) += per_litre[at] * as_float(made.litres)
  }

  shares.entry_list().max_by(entry => entry.value)?.key
    else panic("a trail with no gap has new make")
}

// The last cask that gave the most of what's on the trail, from among the preferred fillings if
// there are any.
pub fn main_filling(trail: Trail, draws: [LastDraw], preferred: Set<Size>) -> Size {
  per_litre = bottled_per_litre(trail, lot => not lot.is_cask())
  left = left_per_litre(trail)
  var shares = Map<Size, F64>()
  for draw in draws {
    share = left[draw.lot] * as_float(draw.litres) * per_litre[draw.into]
    shares.get_or_insert(trail.lots[draw.lot].filling, 0.0) += share
  }

  shares.entry_list().max_by(entry => (preferred.has(entry.key), entry.value))?.key
    else panic("spirit that aged has a last cask")
}

// Roughly how much of each litre that went into a lot gets to the bottle through lots that are
// open.
fn bottled_per_litre(trail: Trail, is_open: fn(Lot) -> Bool) -> List<F64> {
  var per_litre = List.filled(trail.lots.size, 0.0)
  per_litre[trail.bottle()] = 1.0
  for at, lot in reverse trail.lots {
    for source in lot.sources {
      from = trail.lots[source.lot]
      if is_open(from) {
        per_litre[source.lot] += per_litre[at] * as_float(source.litres) / as_float(from.litres)
      }
    }
  }

  per_litre
}

// For each lot before the bottle, roughly how much of each litre in it hasn't been left out.
fn left_per_litre(trail: Trail) -> List<F64> {
  var left = List<F64>()
  for lot in trail.lots[..trail.bottle()] {
    var litres = if lot.new_make is some(made) { as_float(made.litres) } else { 0.0 }
    for source in lot.sources { litres += left[source.lot] * as_float(source.litres) }
    left.push(litres / as_float(lot.litres))
  }

  left
}

fn as_float(litres: Litres) -> F64 { F64(litres.units) / 100.0 }
