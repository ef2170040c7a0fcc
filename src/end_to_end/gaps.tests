// Gaps in the records, and how a report gives them.
import server/scenarios { CommandResult }
import ../fixtures { all_of, bottle, fill, part_of, transfer, unknown_fill }
import ../main { demo }
import ../records { Label }
import ./setting { Setting, ardle, bow, check, speyside }

test "a gap is named in the report" with scenarios {
  source = demo.replace(`"litres": 220`, `"litres": 320`)
  expect check(source, "'Cask 202'").stdout.lines()[1..4] == [
    "  REFUSED: 18 years old",
    "    S202 (since 2008-06-02) has a gap in its records: by 2027-01-12, more was drawn than was put in",
    "    Without it: no spirit is left",
  ]
}

test "a gap is listed even if its cask is blamed for something else" with scenarios {
  draws = [part_of("A", 50), part_of("B", 80), part_of("V", 20)]
  setting = Setting {
    barrels: ["A"],
    butts: ["B"],
    vats: ["V"],
    distilleries: [ardle, bow],
    definitions: [speyside],
  }

  source = setting.records([
    fill("2010-01-01", "B"),
    fill("2018-01-01", "A", 100, "Bow"),
    transfer("2018-06-01", part_of("A", 20), "V"),
    unknown_fill("2019-01-01", "A", 10),
    bottle("2024-01-01", draws, "X", Label { claims: ["Speyside"] }),
  ])
  stdout = """
    X, bottled 2024-01-01
      REFUSED: Speyside
        A (since 2018-01-01) gives malt spirit from Bow, Islay, Scotland
        Spirit from it went into V
        Without it: 14 years old; Speyside
      GAP: A (since 2019-01-01): a fill's distillery or spirit isn't recorded
      The records support: no claim

    """
  expect check(source) == CommandResult { exit_code: 1, stdout }
}

test "with no label, a gap is listed for just the bottling that it reached" with scenarios {
  setting = Setting { barrels: ["A"], definitions: [speyside] }
  source = setting.records([
    fill("2010-01-01", "A"),
    bottle("2022-01-01", [part_of("A", 30)], "Early"),
    unknown_fill("2022-06-01", "A", 5),
    bottle("2023-01-01", [all_of("A", 40)], "Late"),
  ])
  early = """
    Early, bottled 2022-01-01
      The records support: 12 years old; Speyside

    """
  late = """
    Late, bottled 2023-01-01
      GAP: A (since 2022-06-01): a fill's distillery or spirit isn't recorded
      The records support: no claim

    """
  expect check(source) == CommandResult { exit_code: 1, stdout: "{early}\n{late}" }
  expect check(source, "Early") == CommandResult { stdout: early }
}

test "gaps of every kind are listed in order, and each once" with scenarios {
  setting = Setting { butts: ["N"], vats: ["V"], untyped: ["U"], definitions: [speyside] }
  source = setting.records([
    unknown_fill("2010-01-01", "U", 10),
    unknown_fill("2011-01-01", "U", 10),
    unknown_fill("2011-01-01", "U", 5),
    transfer("2012-01-01", all_of("U", 26), "V"),
    transfer("2012-01-01", all_of("N", 4), "V"),
    bottle("2022-01-01", [all_of("V", 31)], "X"),
  ])
  stdout = """
    X, bottled 2022-01-01
      GAP: U (since 2010-01-01): a fill's distillery or spirit isn't recorded
      GAP: U (since 2010-01-01): by 2012-01-01, more was drawn than was put in
      GAP: U (since 2010-01-01): its type isn't recorded
      GAP: U (since 2011-01-01): a fill's distillery or spirit isn't recorded
      GAP: N (since 2012-01-01): spirit was drawn when none was recorded in it
      GAP: V (since 2012-01-01): by 2022-01-01, more was drawn than was put in
      The records support: no claim

    """
  expect check(source) == CommandResult { exit_code: 1, stdout }
}
