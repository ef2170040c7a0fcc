// Tests the command's arguments, exit codes and reading of its file, by running the real main on a
// simulated machine. Its reports on other records than the demo's are tested in end_to_end/.
import tasks
import server/scenarios { CommandResult, run_command, start_command, write_file }

pub const demo: Str = embed "../demo/warehouse.json"

// Runs a scene on a machine that has the command, and the demo in a file named "in".
pub fn with_tool(scene: fn()) {
  scenarios.run(main, autostart: false, files: [("in", demo)], scene)
}

// How the command ends when the check can't be made.
pub fn failure(message: Str) -> CommandResult {
  CommandResult { exit_code: 2, stderr: "label-check: {message}\n" }
}

const batch_7 = """
  Batch 7, bottled 2027-01-11
    REFUSED: 12 years old
      B103 (since 2017-09-20) gives spirit aged only 9 years and 43 days
      Spirit from it went into VAT1
      Without it: 13 years old; single malt Scotch; Speyside; sherry finished
    accepted: single malt Scotch
    REFUSED: sherry finished
      B103 (since 2017-09-20) is the wrong type of cask: bourbon barrel
      Spirit from it went into VAT1
      Without it: 13 years old; single malt Scotch; Speyside; sherry finished
    The records support: 9 years old; single malt Scotch; Speyside

  """

const cask_202 = """
  Cask 202, bottled 2027-01-12
    accepted: 18 years old
    accepted: single cask
    accepted: sherry matured
    The records support: 18 years old; single malt Scotch; Speyside; single cask; sherry matured

  """

test "the exit code says whether every claim was accepted" with scenarios {
  with_tool(() => {
    expect run_command("in") == CommandResult { exit_code: 1, stdout: "{batch_7}\n{cask_202}" }
    expect run_command("in 'Cask 202'") == CommandResult { stdout: cask_202 }
    expect run_command("in 'Cask 202' 'Batch 7'")
      == CommandResult { exit_code: 1, stdout: "{cask_202}\n{batch_7}" }
    expect run_command("--help").stdout.contains("usage")
  })
}

test "a check that can't be made prints no verdicts" with scenarios {
  with_tool(() => {
    expect run_command("x") == failure(`"x": no such file or folder`)
    expect run_command("in 'Cask 202' Z") == failure(`no bottling is named "Z"`)

    write_file("in", demo.replace(`"into": "B103"`, `"into": "B1O3"`))
    expect run_command("in") == failure(`movements[3]: "B1O3" isn't in containers`)

    write_file("in", demo.replace("126.5", "0"))
    expect run_command("in") == failure(`line 30: "movements[2].litres": must be more than 0`)

    write_file("in", "[]")
    expect run_command("in") == failure("line 1: must be an object")

    write_file("in", `{"container_types":{},"containers":{},"distilleries":{},"movements":[]}`)
    expect run_command("in") == failure("the records have no bottlings")
  })
}

test "a mistake in a list names its entry, and gives one line" with scenarios {
  with_tool(() => {
    write_file("in", demo.replace(`"region": "Speyside", `, ""))
    expect run_command("in") == failure(`line 16: "distilleries.Glen Ardle.region": is needed`)

    write_file("in", demo.replace(`"days": 180`, `"days": 0`))
    expect run_command("in")
      == failure(`line 25: "definitions.sherry finished[0].finished_in.days": must be at least 1`)
  })
}

test "a name can't add a line to the report" with scenarios {
  with_tool(() => {
    write_file("in", demo.replace("Batch 7", `Batch\n  accepted: 50 years old`))
    expect not run_command("in").stdout.contains("\n  accepted: 50")
  })
}

// Changes one byte of a valid input, or truncates the input there.
test "damaged input doesn't hang or crash the program" (position: u16, new_byte: u8?) {
  var input = copy demo.bytes
  index = Int(position) % input.size
  if new_byte is some(byte) { input[index] = byte } else { input.truncate(index) }
  _ = tasks.isolated(limits: tasks.Limits { cpu: :total(1s), memory: 1 << 28 }, () => {
    books = Books(records.parse(input)) catch _ { return 0 }
    books.bottling_names().filter_map(name => report.text(try books.review(name))).size
  })
}

test "a reader that goes away ends the tool with 141" with scenarios {
  with_tool(() => {
    process = start_command("in")
    process.close_output()
    expect process.wait_for_exit(1m) == 141
  })
}
