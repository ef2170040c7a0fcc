// The tests in this folder run the real command on records of their own, and compare all that it
// prints. There's a file for each subject, and this one has what they share.
import json
import server/scenarios { CommandResult, run_command, write_file }
import ../conditions { FinishRule }
import ../main { with_tool }
import ../records { ContainerType, Definition, Distillery, Movement, Records, Tolerance }

// What the records list besides their movements. A test gives just what it needs.
pub data Setting {
  barrels: List<Text> = [],    // "bourbon barrel"
  butts: List<Text> = [],      // "sherry butt"
  hogsheads: List<Text> = [],  // "sherry hogshead"
  vats: List<Text> = [],       // "steel vat", the one type that doesn't qualify
  untyped: List<Text> = [],
  barrel_tolerance: Tolerance = 0,
  vat_tolerance: Tolerance = 0,
  distilleries: List<(Text, Distillery)> = [ardle],
  definitions: List<(Text, Definition)> = [],
}

// A fill is from Ardle unless it names another.
pub const ardle: (Text, Distillery) =
  ("Ardle", Distillery { region: "Speyside", country: "Scotland" })

pub const bow: (Text, Distillery) = ("Bow", Distillery { region: "Islay", country: "Scotland" })
pub const cork: (Text, Distillery) = ("Cork", Distillery { region: "Munster", country: "Ireland" })

pub const speyside: (Text, Definition) = ("Speyside", [:origin(:region(["Speyside"]))])
pub const one_distillery: (Text, Definition) = ("one distillery", [:one_distillery])
pub const single_cask: (Text, Definition) = ("single cask", [:one_cask])
pub const one_last_cask: (Text, Definition) = ("one last cask", [:one_last_cask])

pub const sherry_finished: (Text, Definition) =
  ("sherry finished", [:finished_in(FinishRule { types: ["sherry butt"], days: 180 })])

// The records, in JSON.
pub fn Setting.records(self, movements: [Movement]) -> Text {
  var containers = Map<Text, Text?>()
  for name in @barrels { containers[name] = "bourbon barrel" }
  for name in @butts { containers[name] = "sherry butt" }
  for name in @hogsheads { containers[name] = "sherry hogshead" }
  for name in @vats { containers[name] = "steel vat" }
  for name in @untyped { containers[name] = none }

  json.encode(Records {
    container_types: Map.of_pairs([
      ("bourbon barrel", ContainerType { qualifies: true, tolerance: @barrel_tolerance }),
      ("sherry butt", ContainerType { qualifies: true }),
      ("sherry hogshead", ContainerType { qualifies: true }),
      ("steel vat", ContainerType { qualifies: false, tolerance: @vat_tolerance }),
    ]),
    containers,
    distilleries: Map.of_pairs(@distilleries),
    definitions: Map.of_pairs(@definitions),
    movements: copy movements,
  })
}

// Runs the command on a file that holds `source`. `names` are the bottlings to check, as they would
// be typed.
pub fn check(source: Str, names: Str = "") -> CommandResult {
  var outcome = CommandResult {}
  with_tool(() => {
    write_file("in", source)
    outcome = run_command("in {names}")
  })

  outcome
}
