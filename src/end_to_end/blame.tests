// Which cask a refusal names for spirit of the wrong age or origin, and which fill it leads to.
import server/scenarios { CommandResult }
import ../fixtures { all_of, bottle, fill, part_of, transfer }
import ../records { Label }
import ./setting { Setting, ardle, bow, check, cork, one_distillery, single_cask, speyside }

test "a refused age shows the youngest spirit, and the top-up that it came from" with scenarios {
  setting = Setting { barrels: ["B1", "B2"], definitions: [("Scotch", [:aged(3)])] }
  source = setting.records([
    fill("2010-01-01", "B1"),
    fill("2019-12-01", "B1", 1),
    fill("2011-01-01", "B2"),
    bottle("2020-01-01", [all_of("B1", 80), all_of("B2", 80)], "Topped up", Label {
      age: 12,
      claims: ["Scotch"],
    }),
  ])
  stdout = """
    Topped up, bottled 2020-01-01
      REFUSED: 12 years old
        B1 (since 2010-01-01) gives spirit aged only 31 days
          That spirit came from the fill into B1 on 2019-12-01
        B2 (since 2011-01-01) gives spirit aged only 9 years and 0 days
        Without them: no spirit is left
        Old enough on 2031-12-01
      REFUSED: Scotch
        B1 (since 2019-12-01) gives spirit aged only 31 days
        Without it: 9 years old; Scotch
      The records support: no claim

    """
  expect check(source) == CommandResult { exit_code: 1, stdout }
}

test "a refusal leads to the fill that was left on a vat's books" with scenarios {
  setting = Setting {
    barrels: ["B1", "B2"],
    butts: ["S1"],
    vats: ["V"],
    distilleries: [ardle, cork],
    definitions: [speyside, one_distillery],
  }

  source = setting.records([
    fill("2000-01-01", "B1"),
    fill("2019-01-01", "V", 50, "Cork"),
    fill("2019-01-02", "V", 50, "Cork"),
    transfer("2019-01-03", part_of("V", 99.99), "B2"),
    transfer("2020-01-01", all_of("B1", 80), "V"),
    transfer("2020-01-01", all_of("V", 80), "S1"),
    bottle("2021-01-01", [all_of("S1", 78)], "Heel", Label {
      age: 20,
      claims: ["Speyside", "one distillery"],
    }),
  ])
  stdout = """
    Heel, bottled 2021-01-01
      REFUSED: 20 years old
        S1 (since 2020-01-01) gives spirit aged only 1 year and 0 days
          That spirit came from the fill into V on 2019-01-01
        Without it: no spirit is left
        Old enough on 2040-01-01
      REFUSED: Speyside
        S1 (since 2020-01-01) gives malt spirit from Cork, Munster, Ireland
          That spirit came from the fill into V on 2019-01-01
        Without it: no spirit is left
      REFUSED: one distillery
        S1 (since 2020-01-01) gives spirit from Cork, and not from Ardle
          That spirit came from the fill into V on 2019-01-01
        Without it: no spirit is left
      The records support: 1 year old

    """
  expect check(source) == CommandResult { exit_code: 1, stdout }
}

test "the distillery that's kept gave the most of what the other conditions leave" with scenarios {
  setting = Setting {
    barrels: ["B1", "B2", "B3"],
    distilleries: [ardle, bow],
    definitions: [
      ("single malt", [:one_distillery, :origin(:spirit(:malt)), :aged(3)]),
      one_distillery,
    ],
  }

  source = setting.records([
    fill("2005-01-01", "B1"),
    fill("2006-01-01", "B2", 100, "Bow"),
    fill("2007-01-01", "B3", 100, "Ardle", :grain),
    bottle(
      "2020-01-01",
      [part_of("B1", 20), part_of("B2", 60), all_of("B3", 70)],
      "Malt and grain",
      Label { claims: ["single malt", "one distillery"] },
    ),
  ])
  stdout = """
    Malt and grain, bottled 2020-01-01
      REFUSED: single malt
        B3 (since 2007-01-01) gives grain spirit from Ardle, Speyside, Scotland
        B1 (since 2005-01-01) gives spirit from Ardle, and not from Bow
        Without them: 14 years old; single malt; one distillery
      REFUSED: one distillery
        B2 (since 2006-01-01) gives spirit from Bow, and not from Ardle
        Without it: 13 years old; one distillery
      The records support: 13 years old

    """
  expect check(source) == CommandResult { exit_code: 1, stdout }
}

test "spirit that never aged is laid to its tank, or to the cask where it had half a day"
    with scenarios {
  setting = Setting { barrels: ["B1", "B2"], vats: ["R", "V"], definitions: [single_cask] }
  source = setting.records([
    fill("2000-01-01", "B1"),
    fill("2019-12-01", "R"),
    bottle("2020-01-01", [all_of("B1", 70), part_of("R", 1)], "New make", Label {
      age: 12,
      claims: ["single cask"],
    }),
    fill("2020-02-27", "V"),
    transfer("2020-02-28", all_of("V", 100), "B2"),
    bottle("2020-02-29", [all_of("B2", 100)], "Half a day", Label { age: 1 }),
  ])
  stdout = """
    New make, bottled 2020-01-01
      REFUSED: 12 years old
        R (since 2019-12-01) gives spirit that never aged
        Without it: 20 years old; single cask
      REFUSED: single cask
        R (since 2019-12-01) gives spirit that never aged
        Without it: 20 years old; single cask
      The records support: no claim

    Half a day, bottled 2020-02-29
      REFUSED: 1 year old
        B2 (since 2020-02-28) gives spirit that never aged
          That spirit came from the fill into V on 2020-02-27
        Without it: no spirit is left
        Old enough on 2021-02-28
      The records support: no claim

    """
  expect check(source) == CommandResult { exit_code: 1, stdout }
}
