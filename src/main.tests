// These tests run the real main on a simulated machine.
import tasks
import server/scenarios { CommandResult, run_command, start_command, write_file }
import ./conditions { Condition, FinishRule }
import ./fixtures { all_of, bottle, fill, part_of, transfer, unknown_fill }
import ./records { ContainerType, Distillery, Label, Movement, Records }

const demo: Str = embed "../demo/warehouse.json"

fn with_tool(scene: fn()) {
  scenarios.run(main, autostart: false, files: [("in", demo)], scene)
}

fn failure(message: Str) -> CommandResult {
  CommandResult { exit_code: 2, stderr: "label-check: {message}\n" }
}

const batch_7 = """
  Batch 7, bottled 2027-01-11
    REFUSED: 12 years old
      B103 (since 2017-09-20) gives spirit aged only 9 years and 43 days
      Spirit from it went into VAT1
      Without it: 13 years old; single malt Scotch; Speyside; sherry finished
    accepted: single malt Scotch
    REFUSED: sherry finished
      B103 (since 2017-09-20) is the wrong type of cask: bourbon barrel
      Spirit from it went into VAT1
      Without it: 13 years old; single malt Scotch; Speyside; sherry finished
    The records support: 9 years old; single malt Scotch; Speyside

  """

const cask_202 = """
  Cask 202, bottled 2027-01-12
    accepted: 18 years old
    accepted: single cask
    accepted: sherry matured
    The records support: 18 years old; single malt Scotch; Speyside; single cask; sherry matured

  """

test "the exit code says whether every claim was accepted" with scenarios {
  with_tool(() => {
    expect run_command("in") == CommandResult { exit_code: 1, stdout: "{batch_7}\n{cask_202}" }
    expect run_command("in 'Cask 202'") == CommandResult { stdout: cask_202 }
    expect run_command("in 'Cask 202' 'Batch 7'")
      == CommandResult { exit_code: 1, stdout: "{cask_202}\n{batch_7}" }
    expect run_command("--help").stdout.contains("usage")
  })
}

test "a check that can't be made prints no verdicts" with scenarios {
  with_tool(() => {
    expect run_command("x") == failure(`"x": no such file or folder`)
    expect run_command("in 'Cask 202' Z") == failure(`no bottling is named "Z"`)

    write_file("in", demo.replace(`"into": "B103"`, `"into": "B1O3"`))
    expect run_command("in") == failure(`movements[3]: "B1O3" isn't in containers`)

    write_file("in", demo.replace("126.5", "0"))
    expect run_command("in") == failure(`line 30: "movements[2].litres": must be more than 0`)

    write_file("in", "[]")
    expect run_command("in") == failure("line 1: must be an object")

    write_file("in", `{"container_types":{},"containers":{},"distilleries":{},"movements":[]}`)
    expect run_command("in") == failure("the records have no bottlings")
  })
}

test "a mistake in a list names its entry, and gives one line" with scenarios {
  with_tool(() => {
    write_file("in", demo.replace(`"region": "Speyside", `, ""))
    expect run_command("in") == failure(`line 16: "distilleries.Glen Ardle.region": is needed`)

    write_file("in", demo.replace(`"days": 180`, `"days": 0`))
    expect run_command("in")
      == failure(`line 25: "definitions.sherry finished[0].finished_in.days": must be at least 1`)
  })
}

// Replaces the demo with these records. Each definition has one condition.
fn write_records(
  containers: [(Text, Text?)],
  definitions: [(Text, Condition)],
  movements: [Movement],
) {
  var supplied = Records {
    container_types: Map.of(
      ["bourbon barrel", "sherry butt", "sherry hogshead", "steel vat"],
      name => (Text(name), ContainerType { qualifies: name != "steel vat" }),
    ),
    containers: Map.of_pairs(containers),
    distilleries: Map.of_pairs([
      ("Ardle", Distillery { region: "Speyside", country: "Scotland" }),
      ("Bow", Distillery { region: "Islay", country: "Scotland" }),
    ]),
    movements: copy movements,
  }

  for (wording, condition) in definitions { supplied.definitions[wording] = [condition] }
  write_file("in", json.encode(supplied))
}

test "a misspelled type can't get a finish accepted" with scenarios {
  with_tool(() => {
    rule = FinishRule { types: ["sherry butt", "sherry hogshed"], days: 180 }
    write_records(
      [("H", "sherry hogshead"), ("S", "sherry butt")],
      [("sherry finished", :finished_in(rule))],
      [
        fill("2010-01-01", "H"),
        transfer("2020-01-01", all_of("H", 80), "S"),
        bottle("2022-01-01", [all_of("S", 78)], "X", Label { claims: ["sherry finished"] }),
      ],
    )
    expect run_command("in")
      == failure(`definition "sherry finished": "sherry hogshed" isn't in container_types`)
  })
}

fn write_one_barrel(definitions: [(Text, Condition)]) {
  write_records([("A", "bourbon barrel")], definitions, [
    fill("2010-01-01", "A"),
    bottle("2022-01-01", [all_of("A", 80)], "X", Label { age: 12 }),
  ])
}

test "a misspelled type stops the check even if no label uses its definition" with scenarios {
  with_tool(() => {
    write_one_barrel([("sherry matured", :matured_in(["shery butt"]))])
    expect run_command("in")
      == failure(`definition "sherry matured": "shery butt" isn't in container_types`)
  })
}

test "a definition may name a type with no container, or an unlisted origin" with scenarios {
  with_tool(() => {
    write_one_barrel([
      ("sherry matured", :matured_in(["sherry butt"])),
      ("Highland", :origin(:region(["Highland"]))),
      ("Irish", :origin(:country(["Ireland"]))),
      ("ours", :origin(:distillery(["Ardle", "Brack"]))),
    ])
    stdout = """
      X, bottled 2022-01-01
        accepted: 12 years old
        The records support: 12 years old; ours

      """
    expect run_command("in") == CommandResult { stdout }
  })
}

test "a gap is named in the report" with scenarios {
  with_tool(() => {
    write_file("in", demo.replace(`"litres": 220`, `"litres": 320`))
    expect run_command("in 'Cask 202'").stdout.lines()[1..4] == [
      "  REFUSED: 18 years old",
      "    S202 (since 2008-06-02) has a gap in its records: by 2027-01-12, more was drawn than was put in",
      "    Without it: no spirit is left",
    ]
  })
}

const speyside: (Text, Condition) = ("Speyside", :origin(:region(["Speyside"])))

test "a gap is listed even if its cask is blamed for something else" with scenarios {
  with_tool(() => {
    draws = [part_of("A", 50), part_of("B", 80), part_of("V", 20)]
    write_records(
      [("A", "bourbon barrel"), ("B", "sherry butt"), ("V", "steel vat")],
      [speyside],
      [
        fill("2010-01-01", "B"),
        fill("2018-01-01", "A", 100, "Bow"),
        transfer("2018-06-01", part_of("A", 20), "V"),
        unknown_fill("2019-01-01", "A", 10),
        bottle("2024-01-01", draws, "X", Label { claims: ["Speyside"] }),
      ],
    )
    stdout = """
      X, bottled 2024-01-01
        REFUSED: Speyside
          A (since 2018-01-01) gives malt spirit from Bow, Islay, Scotland
          Spirit from it went into V
          Without it: 14 years old; Speyside
        GAP: A (since 2019-01-01): a fill's distillery or spirit isn't recorded
        The records support: no claim

      """
    expect run_command("in") == CommandResult { exit_code: 1, stdout }
  })
}

test "with no label, a gap is listed for just the bottling that it reached" with scenarios {
  with_tool(() => {
    write_records(
      [("A", "bourbon barrel")],
      [speyside],
      [
        fill("2010-01-01", "A"),
        bottle("2022-01-01", [part_of("A", 30)], "Early"),
        unknown_fill("2022-06-01", "A", 5),
        bottle("2023-01-01", [all_of("A", 40)], "Late"),
      ],
    )
    early = """
      Early, bottled 2022-01-01
        The records support: 12 years old; Speyside

      """
    late = """
      Late, bottled 2023-01-01
        GAP: A (since 2022-06-01): a fill's distillery or spirit isn't recorded
        The records support: no claim

      """
    expect run_command("in") == CommandResult { exit_code: 1, stdout: "{early}\n{late}" }
    expect run_command("in Early") == CommandResult { stdout: early }
  })
}

test "gaps of every kind are listed in order, and each once" with scenarios {
  with_tool(() => {
    write_records(
      [("U", none), ("V", "steel vat"), ("N", "sherry butt")],
      [speyside],
      [
        unknown_fill("2010-01-01", "U", 10),
        unknown_fill("2011-01-01", "U", 10),
        unknown_fill("2011-01-01", "U", 5),
        transfer("2012-01-01", all_of("U", 26), "V"),
        transfer("2012-01-01", all_of("N", 4), "V"),
        bottle("2022-01-01", [all_of("V", 31)], "X"),
      ],
    )
    stdout = """
      X, bottled 2022-01-01
        GAP: U (since 2010-01-01): a fill's distillery or spirit isn't recorded
        GAP: U (since 2010-01-01): by 2012-01-01, more was drawn than was put in
        GAP: U (since 2010-01-01): its type isn't recorded
        GAP: U (since 2011-01-01): a fill's distillery or spirit isn't recorded
        GAP: N (since 2012-01-01): spirit was drawn when none was recorded in it
        GAP: V (since 2012-01-01): by 2022-01-01, more was drawn than was put in
        The records support: no claim

      """
    expect run_command("in") == CommandResult { exit_code: 1, stdout }
  })
}

test "a name can't add a line to the report" with scenarios {
  with_tool(() => {
    write_file("in", demo.replace("Batch 7", `Batch\n  accepted: 50 years old`))
    expect not run_command("in").stdout.contains("\n  accepted: 50")
  })
}

// Changes one byte of a valid input, or truncates the input there.
test "damaged input doesn't hang or crash the program" (position: u16, new_byte: u8?) {
  var input = copy demo.bytes
  index = Int(position) % input.size
  if new_byte is some(byte) { input[index] = byte } else { input.truncate(index) }
  _ = tasks.isolated(limits: tasks.Limits { cpu: :total(1s), memory: 1 << 28 }, () => {
    books = Books(records.parse(input)) catch _ { return 0 }
    books.bottling_names().filter_map(name => report.text(try books.review(name))).size
  })
}

test "a reader that goes away ends the tool with 141" with scenarios {
  with_tool(() => {
    process = start_command("in")
    process.close_output()
    expect process.wait_for_exit(1m) == 141
  })
}
