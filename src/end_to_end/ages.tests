// A label's age, and the day on which a refused one would be reached.
import server/scenarios { CommandResult }
import ../fixtures { all_of, bottle, fill, part_of, transfer, unknown_fill }
import ../main { failure }
import ../records { Label }
import ./setting { Setting, check, sherry_finished }

test "a refused age says when the spirit would be old enough" with scenarios {
  setting = Setting { barrels: ["B1"] }
  source = setting.records([
    fill("2010-05-01", "B1"),
    bottle("2022-03-01", [part_of("B1", 30)], "Early", Label { age: 12 }),
    bottle("2022-04-30", [part_of("B1", 30)], "Eve", Label { age: 12 }),
    bottle("2022-05-01", [all_of("B1", 20)], "On the day", Label { age: 12 }),
  ])
  stdout = """
    Early, bottled 2022-03-01
      REFUSED: 12 years old
        B1 (since 2010-05-01) gives spirit aged only 11 years and 304 days
        Without it: no spirit is left
        Old enough on 2022-05-01
      The records support: 11 years old

    Eve, bottled 2022-04-30
      REFUSED: 12 years old
        B1 (since 2010-05-01) gives spirit aged only 11 years and 364 days
        Without it: no spirit is left
        Old enough on 2022-05-01
      The records support: 11 years old

    On the day, bottled 2022-05-01
      accepted: 12 years old
      The records support: 12 years old

    """
  expect check(source) == CommandResult { exit_code: 1, stdout }
}

test "a top-up on a bottling's day is in the bottle only if it's listed first" with scenarios {
  setting = Setting { barrels: ["B1"] }
  source = setting.records([
    bottle("2020-01-01", [part_of("B1", 30)], "Before", Label { age: 20 }),
    fill("2020-01-01", "B1", 1),
    bottle("2020-01-01", [part_of("B1", 30)], "After", Label { age: 20 }),
    fill("2000-01-01", "B1"),
  ])
  stdout = """
    After, bottled 2020-01-01
      REFUSED: 20 years old
        B1 (since 2020-01-01) gives spirit that never aged
        Without it: no spirit is left
        Old enough on 2040-01-01
      The records support: no claim

    Before, bottled 2020-01-01
      accepted: 20 years old
      The records support: 20 years old

    """
  expect check(source, "After Before") == CommandResult { exit_code: 1, stdout }
  expect check(source, "Before 'Batch 9'") == failure(`no bottling is named "Batch 9"`)
}

test "the youngest spirit sets the one date, however many casks are named" with scenarios {
  setting = Setting { barrels: ["B1", "B2", "B3"] }
  source = setting.records([
    fill("2008-01-15", "B1"),
    fill("2011-06-01", "B2"),
    fill("2014-09-20", "B3"),
    bottle(
      "2023-01-10",
      [all_of("B1", 70), all_of("B2", 75), part_of("B3", 0.01)],
      "Three casks",
      Label { age: 12 },
    ),
  ])
  stdout = """
    Three casks, bottled 2023-01-10
      REFUSED: 12 years old
        B2 (since 2011-06-01) gives spirit aged only 11 years and 223 days
        B3 (since 2014-09-20) gives spirit aged only 8 years and 112 days
        Without them: 14 years old
        Old enough on 2026-09-20
      The records support: 8 years old

    """
  expect check(source) == CommandResult { exit_code: 1, stdout }
}

test "days in a tank put the date back" with scenarios {
  setting = Setting { barrels: ["B1"], butts: ["S1"], vats: ["V1"] }
  source = setting.records([
    fill("2010-05-01", "B1"),
    transfer("2019-06-01", all_of("B1", 85), "V1"),
    transfer("2019-06-11", all_of("V1", 85), "S1"),
    bottle("2022-05-01", [all_of("S1", 80)], "Re-racked", Label { age: 12 }),
  ])
  stdout = """
    Re-racked, bottled 2022-05-01
      REFUSED: 12 years old
        B1 (since 2010-05-01) gives spirit aged only 11 years and 355 days
        Spirit from it went into V1, S1
        Without it: no spirit is left
        Old enough on 2022-05-11
      The records support: 11 years old

    """
  expect check(source) == CommandResult { exit_code: 1, stdout }
}

test "spirit that's drawn from a tank stops the date only if it's too young" with scenarios {
  setting = Setting { barrels: ["B1", "B2", "B3"], vats: ["V", "W"] }
  source = setting.records([
    fill("2008-01-02", "B1"),
    fill("2008-01-01", "B2"),
    fill("2015-06-01", "B3"),
    transfer("2020-01-01", all_of("B1", 80), "V"),
    transfer("2020-01-01", all_of("B2", 80), "W"),
    bottle("2020-06-01", [all_of("V", 80)], "Young vat", Label { age: 12 }),
    bottle("2020-06-01", [all_of("W", 80), all_of("B3", 90)], "Old vat", Label { age: 12 }),
  ])
  stdout = """
    Young vat, bottled 2020-06-01
      REFUSED: 12 years old
        B1 (since 2008-01-02) gives spirit aged only 11 years and 364 days
        Spirit from it went into V
        Without it: no spirit is left
      The records support: 11 years old

    Old vat, bottled 2020-06-01
      REFUSED: 12 years old
        B3 (since 2015-06-01) gives spirit aged only 5 years and 0 days
        Without it: 12 years old
        Old enough on 2027-06-01
      The records support: 5 years old

    """
  expect check(source) == CommandResult { exit_code: 1, stdout }
}

test "spirit that's filled or moved on 29 February comes of age on its anniversary" with scenarios {
  setting = Setting { barrels: ["B1", "B2"], butts: ["S1"] }
  source = setting.records([
    fill("2012-02-29", "B1"),
    bottle("2022-02-28", [part_of("B1", 20)], "No leap day", Label { age: 10 }),
    bottle("2024-02-28", [part_of("B1", 20)], "Eve", Label { age: 12 }),
    bottle("2024-02-29", [all_of("B1", 20)], "Leap day", Label { age: 12 }),
    fill("2010-05-01", "B2"),
    transfer("2020-02-29", all_of("B2", 80), "S1"),
    bottle("2022-05-01", [all_of("S1", 70)], "Re-racked", Label { age: 12 }),
  ])
  stdout = """
    No leap day, bottled 2022-02-28
      REFUSED: 10 years old
        B1 (since 2012-02-29) gives spirit aged only 9 years and 364 days
        Without it: no spirit is left
        Old enough on 2022-03-01
      The records support: 9 years old

    Eve, bottled 2024-02-28
      REFUSED: 12 years old
        B1 (since 2012-02-29) gives spirit aged only 11 years and 364 days
        Without it: no spirit is left
        Old enough on 2024-02-29
      The records support: 11 years old

    Leap day, bottled 2024-02-29
      accepted: 12 years old
      The records support: 12 years old

    Re-racked, bottled 2022-05-01
      accepted: 12 years old
      The records support: 12 years old

    """
  expect check(source) == CommandResult { exit_code: 1, stdout }
}

test "the wait counts 29 February as any age does" with scenarios {
  setting = Setting { barrels: ["B1", "B2"] }
  source = setting.records([
    fill("2012-03-01", "B1"),
    fill("2012-03-10", "B2"),
    bottle("2024-02-20", [all_of("B2", 80)], "Across", Label { age: 12 }),
    bottle("2024-02-28", [part_of("B1", 40)], "Before", Label { age: 12 }),
    bottle("2024-02-29", [all_of("B1", 40)], "Leap day", Label { age: 12 }),
  ])
  stdout = """
    Across, bottled 2024-02-20
      REFUSED: 12 years old
        B2 (since 2012-03-10) gives spirit aged only 11 years and 347 days
        Without it: no spirit is left
        Old enough on 2024-03-10
      The records support: 11 years old

    Before, bottled 2024-02-28
      REFUSED: 12 years old
        B1 (since 2012-03-01) gives spirit aged only 11 years and 364 days
        Without it: no spirit is left
        Old enough on 2024-03-01
      The records support: 11 years old

    Leap day, bottled 2024-02-29
      REFUSED: 12 years old
        B1 (since 2012-03-01) gives spirit aged only 11 years and 364 days
        Without it: no spirit is left
        Old enough on 2024-03-01
      The records support: 11 years old

    """
  expect check(source) == CommandResult { exit_code: 1, stdout }
}

test "a defined claim gets no date, even if it's refused for age" with scenarios {
  setting = Setting {
    barrels: ["B1"],
    butts: ["S1"],
    barrel_tolerance: 0.5,
    definitions: [("Scotch", [:origin(:country(["Scotland"])), :aged(3)]), sherry_finished],
  }

  source = setting.records([
    fill("2020-07-01", "B1"),
    transfer("2023-01-01", all_of("B1", 100.2), "S1"),
    bottle("2023-03-01", [all_of("S1", 99)], "Young", Label {
      age: 3,
      claims: ["Scotch", "sherry finished"],
    }),
  ])
  stdout = """
    Young, bottled 2023-03-01
      REFUSED: 3 years old
        B1 (since 2020-07-01) gives spirit aged only 2 years and 243 days
        Spirit from it went into S1
        Without it: no spirit is left
        Old enough on 2023-07-01
      REFUSED: Scotch
        B1 (since 2020-07-01) gives spirit aged only 2 years and 243 days
        Spirit from it went into S1
        Without it: no spirit is left
      REFUSED: sherry finished
        S1 (since 2023-01-01) gives spirit finished for only 59 days
        Without it: no spirit is left
      GAIN: B1 (since 2020-07-01): 0.20 litres, within tolerance
      The records support: 2 years old

    """
  expect check(source) == CommandResult { exit_code: 1, stdout }
}

test "a bottling with a gap gets no date" with scenarios {
  setting = Setting { barrels: ["B1", "B2"] }
  source = setting.records([
    unknown_fill("2009-01-01", "B1"),
    fill("2011-06-01", "B2"),
    bottle("2023-01-10", [all_of("B1", 70), all_of("B2", 75)], "Gap", Label { age: 12 }),
  ])
  stdout = """
    Gap, bottled 2023-01-10
      REFUSED: 12 years old
        B1 (since 2009-01-01) has a gap in its records: a fill's distillery or spirit isn't recorded
        B2 (since 2011-06-01) gives spirit aged only 11 years and 223 days
        Without them: no spirit is left
      GAP: B1 (since 2009-01-01): a fill's distillery or spirit isn't recorded
      The records support: no claim

    """
  expect check(source) == CommandResult { exit_code: 1, stdout }
}

test "there's no date after 9999-12-31" with scenarios {
  setting = Setting { barrels: ["B1", "B2"] }
  source = setting.records([
    fill("9987-12-31", "B1"),
    fill("9988-01-01", "B2"),
    bottle("9999-12-01", [all_of("B1", 80)], "Last day", Label { age: 12 }),
    bottle("9999-12-01", [all_of("B2", 80)], "Too late", Label { age: 12 }),
  ])
  stdout = """
    Last day, bottled 9999-12-01
      REFUSED: 12 years old
        B1 (since 9987-12-31) gives spirit aged only 11 years and 335 days
        Without it: no spirit is left
        Old enough on 9999-12-31
      The records support: 11 years old

    Too late, bottled 9999-12-01
      REFUSED: 12 years old
        B2 (since 9988-01-01) gives spirit aged only 11 years and 334 days
        Without it: no spirit is left
      The records support: 11 years old

    """
  expect check(source) == CommandResult { exit_code: 1, stdout }
}
