// Helpers that several modules' tests share.
import time { Date }
import ./labels { Books, Review }
import ./ledger
import ./records {
  Amount, Blend, Bottling, Contents, Draw, Fill, Label, Movement, Records, Regauge, Transfer,
}
import ./trail { Spirit, Trail }

pub fn date(text: Str) -> Date { Date.parse(text) else panic("a test's date is valid") }

// B1 to B3 are bourbon barrels, S1 to S3 are sherry butts, P1 is a port pipe, T1 and T2 are tanks,
// V1 and V2 are vats with a tolerance of 0.5%, and X has no type.
const lists = """
  \{
    "container_types": \{
      "bourbon": \{"qualifies": true}, "sherry": \{"qualifies": true}, "port": \{"qualifies": true},
      "steel": \{"qualifies": false}, "vat": \{"qualifies": false, "tolerance": 0.5}
    },
    "containers": \{
      "B1": "bourbon", "B2": "bourbon", "B3": "bourbon",
      "S1": "sherry", "S2": "sherry", "S3": "sherry", "P1": "port",
      "T1": "steel", "T2": "steel", "V1": "vat", "V2": "vat", "X": null
    },
    "distilleries": \{
      "Ardle": \{"region": "Speyside", "country": "Scotland"},
      "Brack": \{"region": "Islay", "country": "Scotland"},
      "Corrib": \{"region": "Connacht", "country": "Ireland"}
    },
    "definitions": \{
      "Speyside": [\{"origin": \{"region": ["Speyside"]}}],
      "single malt": [\{"origin": \{"spirit": "malt"}}, "one_distillery", \{"aged": 3}],
      "single cask": ["one_cask"],
      "sherry matured": [\{"matured_in": ["sherry"]}],
      "sherry finished": [\{"finished_in": \{"types": ["sherry"], "days": 180}}]
    },
    "movements": []
  }
  """

pub fn warehouse(movements: [Movement]) -> Records {
  empty = records.parse(lists) catch _ { panic("the tests' lists are valid") }
  Records { ..empty, movements: copy movements }
}

pub fn fill(
  on: Str,
  into: Str,
  litres: Amount = 100,
  distillery: Str = "Ardle",
  spirit: Spirit = :malt,
) -> Movement {
  :fill(Fill { date: date(on), into, litres, distillery, spirit })
}

pub fn unknown_fill(on: Str, into: Str, litres: Amount = 100) -> Movement {
  :fill(Fill { date: date(on), into, litres, distillery: none, spirit: none })
}

// A draw that empties its container.
pub fn all_of(from: Str, litres: Amount = 100) -> Draw { Draw { from, litres, empties: true } }

pub fn part_of(from: Str, litres: Amount) -> Draw { Draw { from, litres } }

pub fn transfer(on: Str, draw: Draw, into: Str) -> Movement {
  :transfer(Transfer {
    date: date(on),
    from: draw.from,
    into,
    litres: draw.litres,
    empties: draw.empties,
  })
}

pub fn blend(on: Str, draws: [Draw], into: Str) -> Movement {
  :blend(Blend { date: date(on), draws: copy draws, into })
}

pub fn bottle(on: Str, draws: [Draw], name: Str = "batch", label: Label = Label {}) -> Movement {
  :bottling(Bottling { date: date(on), name, draws: copy draws, label })
}

pub fn regauge(on: Str, container: Str, litres: Contents) -> Movement {
  :regauge(Regauge { date: date(on), container, litres })
}

// The trail of the bottling that's named "batch".
pub fn trail_of(movements: [Movement]) -> Trail {
  ledger.replay(warehouse(movements)).trace("batch") else panic("a test has a batch")
}

// The review of that bottling.
pub fn review_of(movements: [Movement]) -> Review {
  Books(warehouse(movements)).review("batch") else panic("a test has a batch")
}
