// Claims about casks: finishes and single casks.
import server/scenarios { CommandResult }
import ../fixtures { all_of, bottle, fill, part_of, transfer }
import ../records { Label }
import ./setting { Setting, ardle, check, cork, one_last_cask, sherry_finished, single_cask }

test "a finish goes on after a tank, and each cask that lacks one is named" with scenarios {
  setting = Setting {
    barrels: ["B1", "B2"],
    butts: ["S1", "S2", "S3"],
    vats: ["V"],
    definitions: [("sherry matured", [:matured_in(["sherry butt"])]), sherry_finished],
  }

  source = setting.records([
    fill("2008-01-01", "B1"),
    fill("2009-01-01", "S1"),
    fill("2010-01-01", "B2"),
    transfer("2019-01-01", all_of("B1", 80), "S2"),
    transfer("2019-04-11", all_of("S2", 80), "V"),
    transfer("2019-05-01", all_of("V", 80), "S3"),
    bottle("2019-07-19", [part_of("S3", 30)], "Short", Label { claims: ["sherry finished"] }),
    bottle("2019-07-20", [part_of("S3", 30)], "Finished", Label {
      claims: ["sherry finished", "sherry matured"],
    }),
    bottle("2020-01-01", [all_of("S3", 15), all_of("B2", 70), all_of("S1", 70)], "Mixed", Label {
      claims: ["sherry finished"],
    }),
  ])
  stdout = """
    Short, bottled 2019-07-19
      REFUSED: sherry finished
        S3 (since 2019-05-01) gives spirit finished for only 179 days
        Without it: no spirit is left
      The records support: 11 years old

    Finished, bottled 2019-07-20
      accepted: sherry finished
      REFUSED: sherry matured
        B1 (since 2008-01-01) is the wrong type of cask: bourbon barrel
        Spirit from it went into S2, V, S3
        Without it: no spirit is left
      The records support: 11 years old; sherry finished

    Mixed, bottled 2020-01-01
      REFUSED: sherry finished
        S1 (since 2009-01-01) gives spirit that didn't age in another type of cask first
        B2 (since 2010-01-01) is the wrong type of cask: bourbon barrel
        Without them: 11 years old; sherry finished
      The records support: 10 years old

    """
  expect check(source) == CommandResult { exit_code: 1, stdout }
}

test "a finish counts 29 February as a day" with scenarios {
  label = Label { claims: ["sherry finished"] }
  setting = Setting { barrels: ["B1"], butts: ["S1"], definitions: [sherry_finished] }
  source = setting.records([
    fill("2010-01-01", "B1"),
    transfer("2023-09-03", all_of("B1", 80), "S1"),
    bottle("2024-02-29", [part_of("S1", 30)], "Short", label),
    bottle("2024-03-01", [all_of("S1", 45)], "Long enough", label),
  ])
  stdout = """
    Short, bottled 2024-02-29
      REFUSED: sherry finished
        S1 (since 2023-09-03) gives spirit finished for only 179 days
        Without it: no spirit is left
      The records support: 14 years old

    Long enough, bottled 2024-03-01
      accepted: sherry finished
      The records support: 14 years old; sherry finished

    """
  expect check(source) == CommandResult { exit_code: 1, stdout }
}

test "a cask that was topped up with other spirit isn't a single cask" with scenarios {
  setting = Setting {
    barrels: ["B1"],
    distilleries: [ardle, cork],
    definitions: [single_cask, one_last_cask],
  }

  source = setting.records([
    fill("2000-01-01", "B1"),
    bottle("2012-01-01", [part_of("B1", 99)], "First", Label { claims: ["single cask"] }),
    fill("2012-01-02", "B1", 100, "Cork"),
    fill("2013-06-01", "B1", 5),
    bottle("2025-01-02", [all_of("B1", 80)], "Second", Label {
      claims: ["single cask", "one last cask"],
    }),
  ])
  stdout = """
    First, bottled 2012-01-01
      accepted: single cask
      The records support: 12 years old; single cask; one last cask

    Second, bottled 2025-01-02
      REFUSED: single cask
        B1 (since 2012-01-02) was topped up with other spirit
        Without it: no spirit is left
      accepted: one last cask
      The records support: 11 years old; one last cask

    """
  expect check(source) == CommandResult { exit_code: 1, stdout }
}

test "a single cask may have two fills in a day and its own spirit back, but no refill between draws"
    with scenarios {
  setting = Setting { barrels: ["B1", "B2"], vats: ["V", "W"], definitions: [single_cask] }
  source = setting.records([
    fill("2010-05-01", "B1", 60),
    fill("2010-05-01", "B1", 40),
    transfer("2015-01-01", part_of("B1", 10), "V"),
    transfer("2015-01-01", all_of("V", 10), "B1"),
    bottle("2022-05-01", [all_of("B1", 80)], "Its own spirit", Label {
      age: 12,
      claims: ["single cask"],
    }),
    fill("2010-05-01", "B2"),
    transfer("2021-01-01", part_of("B2", 40), "W"),
    fill("2021-02-01", "B2", 40),
    bottle("2022-05-01", [all_of("W", 40), all_of("B2", 80)], "Between draws", Label {
      claims: ["single cask"],
    }),
  ])
  stdout = """
    Its own spirit, bottled 2022-05-01
      accepted: 12 years old
      accepted: single cask
      The records support: 12 years old; single cask

    Between draws, bottled 2022-05-01
      REFUSED: single cask
        B2 (since 2021-02-01) was refilled after some of this bottling was drawn from it
        Without it: 10 years old; single cask
      The records support: 1 year old

    """
  expect check(source) == CommandResult { exit_code: 1, stdout }
}

test "a single cask and one last cask can each keep a different cask" with scenarios {
  setting = Setting {
    barrels: ["B1", "B2", "B3", "B4"],
    butts: ["S1"],
    definitions: [single_cask, one_last_cask],
  }

  source = setting.records([
    fill("2000-01-01", "B1"),
    fill("2001-01-01", "B2"),
    transfer("2010-01-01", all_of("B1", 90), "S1"),
    bottle("2020-01-01", [all_of("S1", 80), part_of("B2", 10)], "Two casks", Label {
      claims: ["single cask", "one last cask"],
    }),
    fill("2005-01-01", "B3"),
    fill("2006-01-01", "B4"),
    transfer("2012-01-01", part_of("B4", 10), "B3"),
    bottle("2020-01-02", [all_of("B3", 80)], "Topped up from a cask", Label {
      claims: ["single cask", "one last cask"],
    }),
  ])
  stdout = """
    Two casks, bottled 2020-01-01
      REFUSED: single cask
        B1 (since 2000-01-01) is another cask than B2 (since 2001-01-01)
        S1 (since 2010-01-01) is another cask than B2 (since 2001-01-01)
        Without them: 19 years old; single cask; one last cask
      REFUSED: one last cask
        B2 (since 2001-01-01) is another cask than S1 (since 2010-01-01)
        Without it: 20 years old; one last cask
      The records support: 19 years old

    Topped up from a cask, bottled 2020-01-02
      REFUSED: single cask
        B4 (since 2006-01-01) is another cask than B3 (since 2005-01-01)
        Spirit from it went into B3
        Without it: 15 years old; single cask; one last cask
      accepted: one last cask
      The records support: 14 years old; one last cask

    """
  expect check(source) == CommandResult { exit_code: 1, stdout }
}
