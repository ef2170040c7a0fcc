// Which cask a refusal names for spirit of the wrong age or origin, and which fill it leads to.
import server/scenarios { CommandResult }
import ../fixtures { all_of, bottle, fill, part_of, transfer }
import ../records { Label }
import ./setting { Setting, ardle, check, cork, one_distillery, speyside }

test "a refused age shows the youngest spirit, and the top-up that it came from" with scenarios {
  setting = Setting { barrels: ["B1", "B2"], definitions: [("Scotch", [:aged(3)])] }
  source = setting.records([
    fill("2010-01-01", "B1"),
    fill("2019-12-01", "B1", 1),
    fill("2011-01-01", "B2"),
    bottle("2020-01-01", [all_of("B1", 80), all_of("B2", 80)], "Topped up", Label {
      age: 12,
      claims: ["Scotch"],
    }),
  ])
  stdout = """
    Topped up, bottled 2020-01-01
      REFUSED: 12 years old
        B1 (since 2010-01-01) gives spirit aged only 31 days
          That spirit came from the fill into B1 on 2019-12-01
        B2 (since 2011-01-01) gives spirit aged only 9 years and 0 days
        Without them: no spirit is left
        Old enough on 2031-12-01
      REFUSED: Scotch
        B1 (since 2019-12-01) gives spirit aged only 31 days
        Without it: 9 years old; Scotch
      The records support: no claim

    """
  expect check(source) == CommandResult { exit_code: 1, stdout }
}

test "a refusal leads to the fill that was left on a vat's books" with scenarios {
  setting = Setting {
    barrels: ["B1", "B2"],
    butts: ["S1"],
    vats: ["V"],
    distilleries: [ardle, cork],
    definitions: [speyside, one_distillery],
  }

  source = setting.records([
    fill("2000-01-01", "B1"),
    fill("2019-01-01", "V", 50, "Cork"),
    fill("2019-01-02", "V", 50, "Cork"),
    transfer("2019-01-03", part_of("V", 99.99), "B2"),
    transfer("2020-01-01", all_of("B1", 80), "V"),
    transfer("2020-01-01", all_of("V", 80), "S1"),
    bottle("2021-01-01", [all_of("S1", 78)], "Heel", Label {
      age: 20,
      claims: ["Speyside", "one distillery"],
    }),
  ])
  stdout = """
    Heel, bottled 2021-01-01
      REFUSED: 20 years old
        S1 (since 2020-01-01) gives spirit aged only 1 year and 0 days
          That spirit came from the fill into V on 2019-01-01
        Without it: no spirit is left
        Old enough on 2040-01-01
      REFUSED: Speyside
        S1 (since 2020-01-01) gives malt spirit from Cork, Munster, Ireland
          That spirit came from the fill into V on 2019-01-01
        Without it: no spirit is left
      REFUSED: one distillery
        S1 (since 2020-01-01) gives spirit from Cork, and not from Ardle
          That spirit came from the fill into V on 2019-01-01
        Without it: no spirit is left
      The records support: 1 year old

    """
  expect check(source) == CommandResult { exit_code: 1, stdout }
}
