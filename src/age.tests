import ./fixtures { date }
import ./trail { NewMake, Origin, Source, Vessel }

fn filled(since: Str, vessel: Vessel = :cask("barrel")) -> Lot {
  origin = Origin { distillery: "Ardle", region: "Speyside", country: "Scotland", spirit: :malt }
  new_make = NewMake { origin, litres: 100 }
  Lot {
    container: "",
    vessel,
    step: 0,
    filling: 0,
    filling_since: date(since),
    since: date(since),
    new_make,
  }
}

fn mixed(since: Str, from: [Size], vessel: Vessel = :tank) -> Lot {
  sources = from.map(lot => Source { lot, litres: 0.01 })
  Lot {
    container: "",
    vessel,
    step: 0,
    filling: 0,
    filling_since: date(since),
    since: date(since),
    sources,
  }
}

// These tests make their lots by hand, so that they don't depend on the ledger.
fn trail_from_lots(lots: [Lot]) -> Trail {
  positions = List.filled_by(lots.size, at => Size(at))
  trail.of_lots(positions.map(at => Lot { ..lots[at], step: at, filling: at }), positions)
}

test "the youngest spirit sets the age" {
  lots = [filled("1990-01-01"), filled("2012-01-02"), mixed("2020-01-01", [0, 1])]
  expect stated_age(trail_from_lots(lots)) == 7
}

test "stays in casks add up, and a stay in a tank adds nothing" {
  lots = [
    filled("2000-01-01"),
    mixed("2005-01-01", [0]),
    mixed("2015-01-01", [1], :cask("butt")),
    mixed("2017-01-11", [2]),
  ]
  expect youngest_days(trail_from_lots(lots)) == 7 * 365 + 10
}

test "a gap leaves no age to state" {
  lots = [Lot { ..filled("2000-01-01"), gaps: [:no_origin] }, mixed("2020-01-01", [0])]
  expect stated_age(trail_from_lots(lots)) is none
}
