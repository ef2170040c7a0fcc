// Claims about casks: finishes and single casks.
import server/scenarios { CommandResult }
import ../fixtures { all_of, bottle, fill, part_of, transfer }
import ../records { Label }
import ./setting { Setting, ardle, check, cork, one_last_cask, sherry_finished, single_cask }

test "a finish counts 29 February as a day" with scenarios {
  label = Label { claims: ["sherry finished"] }
  setting = Setting { barrels: ["B1"], butts: ["S1"], definitions: [sherry_finished] }
  source = setting.records([
    fill("2010-01-01", "B1"),
    transfer("2023-09-03", all_of("B1", 80), "S1"),
    bottle("2024-02-29", [part_of("S1", 30)], "Short", label),
    bottle("2024-03-01", [all_of("S1", 45)], "Long enough", label),
  ])
  stdout = """
    Short, bottled 2024-02-29
      REFUSED: sherry finished
        S1 (since 2023-09-03) gives spirit finished for only 179 days
        Without it: no spirit is left
      The records support: 14 years old

    Long enough, bottled 2024-03-01
      accepted: sherry finished
      The records support: 14 years old; sherry finished

    """
  expect check(source) == CommandResult { exit_code: 1, stdout }
}

test "a cask that was topped up with other spirit isn't a single cask" with scenarios {
  setting = Setting {
    barrels: ["B1"],
    distilleries: [ardle, cork],
    definitions: [single_cask, one_last_cask],
  }

  source = setting.records([
    fill("2000-01-01", "B1"),
    bottle("2012-01-01", [part_of("B1", 99)], "First", Label { claims: ["single cask"] }),
    fill("2012-01-02", "B1", 100, "Cork"),
    fill("2013-06-01", "B1", 5),
    bottle("2025-01-02", [all_of("B1", 80)], "Second", Label {
      claims: ["single cask", "one last cask"],
    }),
  ])
  stdout = """
    First, bottled 2012-01-01
      accepted: single cask
      The records support: 12 years old; single cask; one last cask

    Second, bottled 2025-01-02
      REFUSED: single cask
        B1 (since 2012-01-02) was topped up with other spirit
        Without it: no spirit is left
      accepted: one last cask
      The records support: 11 years old; one last cask

    """
  expect check(source) == CommandResult { exit_code: 1, stdout }
}

test "a single cask may have two fills in a day and its own spirit back, but no refill between draws"
    with scenarios {
  setting = Setting { barrels: ["B1", "B2"], vats: ["V", "W"], definitions: [single_cask] }
  source = setting.records([
    fill("2010-05-01", "B1", 60),
    fill("2010-05-01", "B1", 40),
    transfer("2015-01-01", part_of("B1", 10), "V"),
    transfer("2015-01-01", all_of("V", 10), "B1"),
    bottle("2022-05-01", [all_of("B1", 80)], "Its own spirit", Label {
      age: 12,
      claims: ["single cask"],
    }),
    fill("2010-05-01", "B2"),
    transfer("2021-01-01", part_of("B2", 40), "W"),
    fill("2021-02-01", "B2", 40),
    bottle("2022-05-01", [all_of("W", 40), all_of("B2", 80)], "Between draws", Label {
      claims: ["single cask"],
    }),
  ])
  stdout = """
    Its own spirit, bottled 2022-05-01
      accepted: 12 years old
      accepted: single cask
      The records support: 12 years old; single cask

    Between draws, bottled 2022-05-01
      REFUSED: single cask
        B2 (since 2021-02-01) was refilled after some of this bottling was drawn from it
        Without it: 10 years old; single cask
      The records support: 1 year old

    """
  expect check(source) == CommandResult { exit_code: 1, stdout }
}
