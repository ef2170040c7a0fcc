// These tests run the real main on a simulated machine.
import tasks
import server/scenarios { CommandResult, read_file, run_command, start_command, write_file }
import ./conditions { Condition, FinishRule }
import ./fixtures { all_of, blend, bottle, fill, part_of, regauge, transfer, unknown_fill }
import ./records { ContainerType, Distillery, Label, Movement, Records }

pub const demo: Str = embed "../demo/warehouse.json"

// Runs a scene on a machine that has the command, and the demo in a file named "in".
pub fn with_tool(scene: fn()) {
  scenarios.run(main, autostart: false, files: [("in", demo)], scene)
}

// How the command ends when the check can't be made.
pub fn failure(message: Str) -> CommandResult {
  CommandResult { exit_code: 2, stderr: "label-check: {message}\n" }
}

const batch_7 = """
  Batch 7, bottled 2027-01-11
    REFUSED: 12 years old
      B103 (since 2017-09-20) gives spirit aged only 9 years and 43 days
      Spirit from it went into VAT1
      Without it: 13 years old; single malt Scotch; Speyside; sherry finished
    accepted: single malt Scotch
    REFUSED: sherry finished
      B103 (since 2017-09-20) is the wrong type of cask: bourbon barrel
      Spirit from it went into VAT1
      Without it: 13 years old; single malt Scotch; Speyside; sherry finished
    The records support: 9 years old; single malt Scotch; Speyside

  """

const cask_202 = """
  Cask 202, bottled 2027-01-12
    accepted: 18 years old
    accepted: single cask
    accepted: sherry matured
    The records support: 18 years old; single malt Scotch; Speyside; single cask; sherry matured

  """

test "the exit code says whether every claim was accepted" with scenarios {
  with_tool(() => {
    expect run_command("in") == CommandResult { exit_code: 1, stdout: "{batch_7}\n{cask_202}" }
    expect run_command("in 'Cask 202'") == CommandResult { stdout: cask_202 }
    expect run_command("in 'Cask 202' 'Batch 7'")
      == CommandResult { exit_code: 1, stdout: "{cask_202}\n{batch_7}" }
    expect run_command("--help").stdout.contains("usage")
  })
}

test "a check that can't be made prints no verdicts" with scenarios {
  with_tool(() => {
    expect run_command("x") == failure(`"x": no such file or folder`)
    expect run_command("in 'Cask 202' Z") == failure(`no bottling is named "Z"`)

    write_file("in", demo.replace(`"into": "B103"`, `"into": "B1O3"`))
    expect run_command("in") == failure(`movements[3]: "B1O3" isn't in containers`)

    write_file("in", demo.replace("126.5", "0"))
    expect run_command("in") == failure(`line 30: "movements[2].litres": must be more than 0`)

    write_file("in", "[]")
    expect run_command("in") == failure("line 1: must be an object")

    write_file("in", `{"container_types":{},"containers":{},"distilleries":{},"movements":[]}`)
    expect run_command("in") == failure("the records have no bottlings")
  })
}

test "a mistake in a list names its entry, and gives one line" with scenarios {
  with_tool(() => {
    write_file("in", demo.replace(`"region": "Speyside", `, ""))
    expect run_command("in") == failure(`line 16: "distilleries.Glen Ardle.region": is needed`)

    write_file("in", demo.replace(`"days": 180`, `"days": 0`))
    expect run_command("in")
      == failure(`line 25: "definitions.sherry finished[0].finished_in.days": must be at least 1`)
  })
}

// Replaces the demo with these records. Each definition has one condition.
fn write_records(
  containers: [(Text, Text?)],
  definitions: [(Text, Condition)],
  movements: [Movement],
) {
  var supplied = Records {
    container_types: Map.of(
      ["bourbon barrel", "sherry butt", "sherry hogshead", "steel vat"],
      name => (Text(name), ContainerType { qualifies: name != "steel vat" }),
    ),
    containers: Map.of_pairs(containers),
    distilleries: Map.of_pairs([
      ("Ardle", Distillery { region: "Speyside", country: "Scotland" }),
      ("Bow", Distillery { region: "Islay", country: "Scotland" }),
      ("Cork", Distillery { region: "Munster", country: "Ireland" }),
    ]),
    movements: copy movements,
  }

  for (wording, condition) in definitions { supplied.definitions[wording] = [condition] }
  write_file("in", json.encode(supplied))
}

test "a cask that was topped up with other spirit isn't a single cask" with scenarios {
  with_tool(() => {
    write_records(
      [("B1", "bourbon barrel")],
      [("single cask", :one_cask), ("one last cask", :one_last_cask)],
      [
        fill("2000-01-01", "B1"),
        bottle("2012-01-01", [part_of("B1", 99)], "First", Label { claims: ["single cask"] }),
        fill("2012-01-02", "B1", 100, "Cork"),
        fill("2013-06-01", "B1", 5),
        bottle("2025-01-02", [all_of("B1", 80)], "Second", Label {
          claims: ["single cask", "one last cask"],
        }),
      ],
    )
    stdout = """
      First, bottled 2012-01-01
        accepted: single cask
        The records support: 12 years old; single cask; one last cask

      Second, bottled 2025-01-02
        REFUSED: single cask
          B1 (since 2012-01-02) was topped up with other spirit
          Without it: no spirit is left
        accepted: one last cask
        The records support: 11 years old; one last cask

      """
    expect run_command("in") == CommandResult { exit_code: 1, stdout }
  })
}

test "a single cask may have two fills in a day and its own spirit back, but no refill between draws"
    with scenarios {
  with_tool(() => {
    write_records(
      [("B1", "bourbon barrel"), ("B2", "bourbon barrel"), ("V", "steel vat"), ("W", "steel vat")],
      [("single cask", :one_cask)],
      [
        fill("2010-05-01", "B1", 60),
        fill("2010-05-01", "B1", 40),
        transfer("2015-01-01", part_of("B1", 10), "V"),
        transfer("2015-01-01", all_of("V", 10), "B1"),
        bottle("2022-05-01", [all_of("B1", 80)], "Its own spirit", Label {
          age: 12,
          claims: ["single cask"],
        }),
        fill("2010-05-01", "B2"),
        transfer("2021-01-01", part_of("B2", 40), "W"),
        fill("2021-02-01", "B2", 40),
        bottle("2022-05-01", [all_of("W", 40), all_of("B2", 80)], "Between draws", Label {
          claims: ["single cask"],
        }),
      ],
    )
    stdout = """
      Its own spirit, bottled 2022-05-01
        accepted: 12 years old
        accepted: single cask
        The records support: 12 years old; single cask

      Between draws, bottled 2022-05-01
        REFUSED: single cask
          B2 (since 2021-02-01) was refilled after some of this bottling was drawn from it
          Without it: 10 years old; single cask
        The records support: 1 year old

      """
    expect run_command("in") == CommandResult { exit_code: 1, stdout }
  })
}

test "a finish counts 29 February as a day" with scenarios {
  with_tool(() => {
    label = Label { claims: ["sherry finished"] }
    write_records(
      [("B1", "bourbon barrel"), ("S1", "sherry butt")],
      [("sherry finished", :finished_in(FinishRule { types: ["sherry butt"], days: 180 }))],
      [
        fill("2010-01-01", "B1"),
        transfer("2023-09-03", all_of("B1", 80), "S1"),
        bottle("2024-02-29", [part_of("S1", 30)], "Short", label),
        bottle("2024-03-01", [all_of("S1", 45)], "Long enough", label),
      ],
    )
    stdout = """
      Short, bottled 2024-02-29
        REFUSED: sherry finished
          S1 (since 2023-09-03) gives spirit finished for only 179 days
          Without it: no spirit is left
        The records support: 14 years old

      Long enough, bottled 2024-03-01
        accepted: sherry finished
        The records support: 14 years old; sherry finished

      """
    expect run_command("in") == CommandResult { exit_code: 1, stdout }
  })
}

test "a refused age shows the youngest spirit, and the top-up that it came from" with scenarios {
  with_tool(() => {
    write_records(
      [("B1", "bourbon barrel"), ("B2", "bourbon barrel")],
      [("Scotch", :aged(3))],
      [
        fill("2010-01-01", "B1"),
        fill("2019-12-01", "B1", 1),
        fill("2011-01-01", "B2"),
        bottle("2020-01-01", [all_of("B1", 80), all_of("B2", 80)], "Topped up", Label {
          age: 12,
          claims: ["Scotch"],
        }),
      ],
    )
    stdout = """
      Topped up, bottled 2020-01-01
        REFUSED: 12 years old
          B1 (since 2010-01-01) gives spirit aged only 31 days
            That spirit came from the fill into B1 on 2019-12-01
          B2 (since 2011-01-01) gives spirit aged only 9 years and 0 days
          Without them: no spirit is left
          Old enough on 2031-12-01
        REFUSED: Scotch
          B1 (since 2019-12-01) gives spirit aged only 31 days
          Without it: 9 years old; Scotch
        The records support: no claim

      """
    expect run_command("in") == CommandResult { exit_code: 1, stdout }
  })
}

test "a refusal leads to the fill that was left on a vat's books" with scenarios {
  with_tool(() => {
    write_records(
      [
        ("B1", "bourbon barrel"),
        ("B2", "bourbon barrel"),
        ("S1", "sherry butt"),
        ("V", "steel vat"),
      ],
      [("Speyside", :origin(:region(["Speyside"]))), ("one distillery", :one_distillery)],
      [
        fill("2000-01-01", "B1"),
        fill("2019-01-01", "V", 50, "Cork"),
        fill("2019-01-02", "V", 50, "Cork"),
        transfer("2019-01-03", part_of("V", 99.99), "B2"),
        transfer("2020-01-01", all_of("B1", 80), "V"),
        transfer("2020-01-01", all_of("V", 80), "S1"),
        bottle("2021-01-01", [all_of("S1", 78)], "Heel", Label {
          age: 20,
          claims: ["Speyside", "one distillery"],
        }),
      ],
    )
    stdout = """
      Heel, bottled 2021-01-01
        REFUSED: 20 years old
          S1 (since 2020-01-01) gives spirit aged only 1 year and 0 days
            That spirit came from the fill into V on 2019-01-01
          Without it: no spirit is left
          Old enough on 2040-01-01
        REFUSED: Speyside
          S1 (since 2020-01-01) gives malt spirit from Cork, Munster, Ireland
            That spirit came from the fill into V on 2019-01-01
          Without it: no spirit is left
        REFUSED: one distillery
          S1 (since 2020-01-01) gives spirit from Cork, and not from Ardle
            That spirit came from the fill into V on 2019-01-01
          Without it: no spirit is left
        The records support: 1 year old

      """
    expect run_command("in") == CommandResult { exit_code: 1, stdout }
  })
}

test "a name can't add a line to the report" with scenarios {
  with_tool(() => {
    write_file("in", demo.replace("Batch 7", `Batch\n  accepted: 50 years old`))
    expect not run_command("in").stdout.contains("\n  accepted: 50")
  })
}

// Changes one byte of a valid input, or truncates the input there.
test "damaged input doesn't hang or crash the program" (position: u16, new_byte: u8?) {
  var input = copy demo.bytes
  index = Int(position) % input.size
  if new_byte is some(byte) { input[index] = byte } else { input.truncate(index) }
  _ = tasks.isolated(limits: tasks.Limits { cpu: :total(1s), memory: 1 << 28 }, () => {
    books = Books(records.parse(input)) catch _ { return 0 }
    books.bottling_names().filter_map(name => report.text(try books.review(name))).size
  })
}

test "a reader that goes away ends the tool with 141" with scenarios {
  with_tool(() => {
    process = start_command("in")
    process.close_output()
    expect process.wait_for_exit(1m) == 141
  })
}
