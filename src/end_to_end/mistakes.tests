// Mistakes in the records, which stop the whole check, and what isn't one.
import server/scenarios { CommandResult }
import ../conditions { FinishRule }
import ../fixtures { all_of, bottle, fill, regauge, transfer }
import ../main { failure }
import ../records { Distillery, Label, Movement }
import ./setting { Setting, ardle, check, cork, one_distillery }

// Barrel A is filled, and bottled 12 years later.
fn one_barrel() -> List<Movement> {
  [fill("2010-01-01", "A"), bottle("2022-01-01", [all_of("A", 80)], "X", Label { age: 12 })]
}

test "a misspelled type can't get a finish accepted" with scenarios {
  rule = FinishRule { types: ["sherry butt", "sherry hogshed"], days: 180 }
  setting = Setting {
    hogsheads: ["H"],
    butts: ["S"],
    definitions: [("sherry finished", [:finished_in(rule)])],
  }

  source = setting.records([
    fill("2010-01-01", "H"),
    transfer("2020-01-01", all_of("H", 80), "S"),
    bottle("2022-01-01", [all_of("S", 78)], "X", Label { claims: ["sherry finished"] }),
  ])
  expect check(source)
    == failure(`definition "sherry finished": "sherry hogshed" isn't in container_types`)
}

test "a misspelled type stops the check even if no label uses its definition" with scenarios {
  setting = Setting {
    barrels: ["A"],
    definitions: [("sherry matured", [:matured_in(["shery butt"])])],
  }

  expect check(setting.records(one_barrel()))
    == failure(`definition "sherry matured": "shery butt" isn't in container_types`)
}

test "a definition may name a type with no container, or an unlisted origin" with scenarios {
  setting = Setting {
    barrels: ["A"],
    distilleries: [ardle, cork],
    definitions: [
      ("sherry matured", [:matured_in(["sherry butt"])]),
      ("Highland", [:origin(:region(["Highland"]))]),
      ("Irish", [:origin(:country(["Ireland"]))]),
      ("ours", [:origin(:distillery(["Ardle", "Brack"]))]),
    ],
  }

  stdout = """
    X, bottled 2022-01-01
      accepted: 12 years old
      The records support: 12 years old; ours

    """
  expect check(setting.records(one_barrel())) == CommandResult { stdout }
}

test "a placeholder with a blank country isn't one distillery" with scenarios {
  setting = Setting {
    barrels: ["B1", "B2"],
    distilleries: [ardle, ("TBC", Distillery { region: "", country: "" })],
    definitions: [one_distillery],
  }

  source = setting.records([
    fill("2000-01-01", "B1", 100, "TBC"),
    fill("2000-01-01", "B2", 100, "TBC"),
    bottle("2020-01-01", [all_of("B1", 80), all_of("B2", 80)], "Bought in", Label {
      age: 20,
      claims: ["one distillery"],
    }),
  ])
  expect check(source) == failure(`distillery "TBC": its country is blank`)
}

test "a blank distillery stops the check even if it's unused, but a blank region doesn't"
    with scenarios {
  var setting = Setting {
    barrels: ["A"],
    distilleries: [("Ardle", Distillery { region: "", country: "Scotland" })],
  }

  expect check(setting.records(one_barrel())).exit_code == 0

  setting.distilleries.push((" ", Distillery { region: "Speyside", country: "Scotland" }))
  expect check(setting.records(one_barrel())) == failure(`distillery " ": its name is blank`)
}

test "a tolerance above 2 stops the check" with scenarios {
  setting = Setting { barrels: ["B1"], vat_tolerance: 0.5 }
  source = setting.records([
    fill("2010-05-01", "B1", 100),
    bottle("2023-01-09", [all_of("B1", 80)], "Batch", Label { age: 12 }),
  ])
  expect check(source.replace("0.50", "2.01"))
    == failure(`line 1: "container_types.steel vat.tolerance": must be a percentage from 0 to 2`)
}

test "a regauge of an unlisted container stops the check" with scenarios {
  setting = Setting { barrels: ["B1"] }
  source = setting.records([
    fill("2010-05-01", "B1", 100),
    bottle("2023-01-09", [all_of("B1", 80)], "Batch", Label { age: 12 }),
    regauge("2020-06-01", "b1", 90),
  ])
  expect check(source) == failure(`movements[2]: "b1" isn't in containers`)
}
