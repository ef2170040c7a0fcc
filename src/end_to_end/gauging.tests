// Tolerances, gains and regauges.
import server/scenarios { CommandResult }
import ../fixtures { all_of, blend, bottle, date, fill, part_of, regauge, transfer }
import ../records { Fill, Label }
import ./setting { Setting, check, sherry_finished, single_cask }

test "a gain within tolerance is listed for just the bottlings that its filling reached"
    with scenarios {
  setting = Setting {
    barrels: ["B1", "B2", "B3", "B4"],
    vats: ["R", "V"],
    vat_tolerance: 0.5,
    definitions: [single_cask, sherry_finished],
  }

  source = setting.records([
    fill("2010-05-01", "R", 200),
    transfer("2010-05-02", part_of("R", 100), "B1"),
    transfer("2010-05-02", all_of("R", 100.2), "B2"),
    fill("2010-06-01", "B3", 100),
    blend("2023-01-01", [all_of("B1", 80), all_of("B3", 80)], "V"),
    bottle("2023-01-09", [all_of("V", 160.1)], "Batch 1", Label { age: 12 }),
    fill("2010-07-01", "B4", 100),
    transfer("2023-02-01", all_of("B4", 80), "V"),
    bottle("2023-02-02", [all_of("V", 79.9)], "Batch 2", Label { age: 12 }),
  ])
  stdout = """
    Batch 1, bottled 2023-01-09
      accepted: 12 years old
      GAIN: R (since 2010-05-01): 0.20 litres, within tolerance
      GAIN: V (since 2023-01-01): 0.10 litres, within tolerance
      The records support: 12 years old

    Batch 2, bottled 2023-02-02
      accepted: 12 years old
      The records support: 12 years old; single cask

    """
  expect check(source) == CommandResult { stdout }
}

test "gains share one allowance, which a loss doesn't restore" with scenarios {
  setting = Setting {
    barrels: ["B1", "B2"],
    vats: ["V1", "V2"],
    vat_tolerance: 0.5,
    definitions: [single_cask, sherry_finished],
  }

  source = setting.records([
    fill("2010-05-01", "B1", 200),
    transfer("2023-01-01", all_of("B1", 161.99), "V1"),
    regauge("2023-01-02", "V1", 162.49),
    regauge("2023-01-03", "V1", 160),
    bottle("2023-01-09", [all_of("V1", 160.3)], "Fits", Label { age: 12 }),
    fill("2010-05-01", "B2", 200),
    transfer("2023-01-01", all_of("B2", 161.99), "V2"),
    regauge("2023-01-02", "V2", 162.49),
    regauge("2023-01-03", "V2", 160),
    bottle("2023-01-09", [all_of("V2", 160.31)], "Over", Label { age: 12 }),
  ])
  stdout = """
    Fits, bottled 2023-01-09
      accepted: 12 years old
      GAIN: V1 (since 2023-01-01): 0.80 litres, within tolerance
      The records support: 12 years old; single cask

    Over, bottled 2023-01-09
      REFUSED: 12 years old
        V2 (since 2023-01-01) has a gap in its records: by 2023-01-09, more was found than the books showed
        Without it: no spirit is left
      GAP: V2 (since 2023-01-01): by 2023-01-09, more was found than the books showed
      The records support: no claim

    """
  expect check(source) == CommandResult { exit_code: 1, stdout }
}

test "a vat that's never emptied can't save up its allowance, and a top-up doesn't lower it"
    with scenarios {
  setting = Setting {
    barrels: ["B1"],
    vats: ["V", "W"],
    vat_tolerance: 0.5,
    definitions: [single_cask, sherry_finished],
  }

  source = setting.records([
    fill("2010-05-01", "B1", 4000),
    transfer("2023-01-01", part_of("B1", 1000), "V"),
    bottle("2023-01-02", [part_of("V", 900)], "First"),
    transfer("2023-02-01", part_of("B1", 900), "V"),
    bottle("2023-02-02", [all_of("V", 1005.01)], "Saved up"),
    transfer("2023-03-01", part_of("B1", 1000), "W"),
    bottle("2023-03-02", [part_of("W", 900)], "Second"),
    transfer("2023-04-01", part_of("B1", 10), "W"),
    bottle("2023-04-02", [all_of("W", 115)], "Topped up"),
  ])
  stdout = """
    Saved up, bottled 2023-02-02
      GAP: V (since 2023-01-01): by 2023-02-02, more was drawn than was put in
      The records support: no claim

    Topped up, bottled 2023-04-02
      GAIN: W (since 2023-03-01): 5.00 litres, within tolerance
      The records support: 12 years old; single cask

    """
  expect check(source, "'Saved up' 'Topped up'") == CommandResult { exit_code: 1, stdout }
}

test "a regauge interrupts no claim, and shows a top-up that evaporation hid" with scenarios {
  setting = Setting {
    barrels: ["B1", "B2", "B3"],
    butts: ["S1"],
    definitions: [single_cask, sherry_finished],
  }

  source = setting.records([
    fill("2010-05-01", "B1", 127),
    regauge("2020-02-29", "B1", 100),
    bottle("2022-05-01", [all_of("B1", 95)], "Sound", Label { age: 12, claims: ["single cask"] }),
    fill("2010-05-01", "B2", 127),
    regauge("2018-06-01", "B2", 105),
    bottle("2019-01-07", [part_of("B2", 10)], "Early", Label { age: 8 }),
    regauge("2021-06-01", "B2", 120),
    fill("2010-05-01", "B3", 127),
    transfer("2022-01-01", all_of("B3", 98), "S1"),
    regauge("2022-05-01", "S1", 97),
    bottle("2022-06-30", [all_of("S1", 96)], "Finish", Label { claims: ["sherry finished"] }),
  ])
  stdout = """
    Sound, bottled 2022-05-01
      accepted: 12 years old
      accepted: single cask
      The records support: 12 years old; single cask

    Early, bottled 2019-01-07
      REFUSED: 8 years old
        B2 (since 2010-05-01) has a gap in its records: by 2021-06-01, more was found than the books showed
        Without it: no spirit is left
      GAP: B2 (since 2010-05-01): by 2021-06-01, more was found than the books showed
      The records support: no claim

    Finish, bottled 2022-06-30
      accepted: sherry finished
      The records support: 12 years old; sherry finished

    """
  expect check(source) == CommandResult { exit_code: 1, stdout }
}

test "a regauge says whether a vat has a heel" with scenarios {
  setting = Setting {
    barrels: ["B11", "B12", "B21", "B22", "B31", "B32", "B41", "B42"],
    vats: ["V1", "V2", "V3", "V4"],
    vat_tolerance: 0.5,
    definitions: [single_cask, sherry_finished],
  }

  source = setting.records([
    fill("2019-01-01", "B11", 100),
    fill("2010-05-01", "B12", 100),
    transfer("2023-01-01", all_of("B11", 90), "V1"),
    bottle("2023-01-02", [part_of("V1", 89.7)], "Young 1"),
    regauge("2023-01-03", "V1", 0),
    transfer("2023-02-01", all_of("B12", 80), "V1"),
    bottle("2023-02-02", [all_of("V1", 80)], "Found empty"),
    fill("2019-01-01", "B21", 100),
    fill("2010-05-01", "B22", 100),
    transfer("2023-01-01", all_of("B21", 90), "V2"),
    bottle("2023-01-02", [part_of("V2", 89.7)], "Young 2"),
    regauge("2023-01-03", "V2", 0.01),
    transfer("2023-02-01", all_of("B22", 80), "V2"),
    bottle("2023-02-02", [all_of("V2", 80)], "Found a heel"),
    fill("2019-01-01", "B31", 100),
    fill("2010-05-01", "B32", 100),
    transfer("2023-01-01", all_of("B31", 90), "V3"),
    bottle("2023-01-02", [part_of("V3", 90.2)], "Young 3"),
    transfer("2023-02-01", all_of("B32", 80), "V3"),
    bottle("2023-02-02", [all_of("V3", 80)], "Drained"),
    fill("2019-01-01", "B41", 100),
    fill("2010-05-01", "B42", 100),
    transfer("2023-01-01", all_of("B41", 90), "V4"),
    bottle("2023-01-02", [part_of("V4", 90)], "Young 4"),
    regauge("2023-01-03", "V4", 0.2),
    transfer("2023-02-01", all_of("B42", 80), "V4"),
    bottle("2023-02-02", [all_of("V4", 80)], "Not drained after all"),
  ])
  stdout = """
    Found empty, bottled 2023-02-02
      The records support: 12 years old; single cask

    Found a heel, bottled 2023-02-02
      The records support: 4 years old

    Drained, bottled 2023-02-02
      The records support: 12 years old; single cask

    Not drained after all, bottled 2023-02-02
      GAIN: V4 (since 2023-01-01): 0.20 litres, within tolerance
      The records support: 4 years old

    """
  expect check(source, "'Found empty' 'Found a heel' 'Drained' 'Not drained after all'")
    == CommandResult { stdout }
}

test "spirit that's gauged from nothing is a gap, which is listed before the gains" with scenarios {
  setting = Setting {
    barrels: ["B1", "B2"],
    vats: ["T", "V", "W"],
    vat_tolerance: 0.5,
    definitions: [single_cask, sherry_finished],
  }

  source = setting.records([
    fill("2010-05-01", "B1", 100),
    regauge("2022-12-01", "V", 3),
    transfer("2023-01-01", all_of("B1", 80), "V"),
    fill("2010-05-01", "B2", 100),
    transfer("2023-01-02", all_of("B2", 80), "W"),
    transfer("2023-01-02", all_of("W", 80.4), "T"),
    bottle("2023-01-09", [all_of("V", 83.1), all_of("T", 80.45)], "Batch", Label { age: 12 }),
  ])
  stdout = """
    Batch, bottled 2023-01-09
      REFUSED: 12 years old
        V (since 2022-12-01) has a gap in its records: spirit was gauged when none was recorded in it
        Without it: 12 years old; single cask
      GAP: V (since 2022-12-01): spirit was gauged when none was recorded in it
      GAIN: W (since 2023-01-02): 0.40 litres, within tolerance
      GAIN: T (since 2023-01-02): 0.05 litres, within tolerance
      The records support: no claim

    """
  expect check(source) == CommandResult { exit_code: 1, stdout }
}

test "a filling whose fill has no origin can have both a gap and a gain" with scenarios {
  setting = Setting { vats: ["V"], vat_tolerance: 0.5 }
  source = setting.records([
    :fill(Fill {
      date: date("2020-01-01"),
      into: "V",
      litres: 300_000,
      distillery: "Ardle",
      spirit: none,
    }),
    bottle("2020-02-01", [all_of("V", 301_234.5)], "Bulk"),
  ])
  stdout = """
    Bulk, bottled 2020-02-01
      GAP: V (since 2020-01-01): a fill's distillery or spirit isn't recorded
      GAIN: V (since 2020-01-01): 1,234.50 litres, within tolerance
      The records support: no claim

    """
  expect check(source) == CommandResult { exit_code: 1, stdout }
}
