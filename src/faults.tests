import ./fixtures { all_of, blend, bottle, date, fill, part_of, trail_of, transfer }
import ./records { Movement }

fn found(condition: Condition, movements: [Movement]) -> List<(Text, Reason)> {
  traced = trail_of(movements)
  against(traced, condition).map(fault => (traced.lots[fault.lot].container, fault.reason))
}

test "young spirit is laid to its first cask, and not to the receiver or the marrying cask" {
  expect found(:aged(12), [
    fill("2000-01-01", "B1"),
    fill("2015-01-01", "T1"),
    transfer("2015-01-01", all_of("T1"), "B2"),
    blend("2019-01-01", [all_of("B1"), all_of("B2")], "S1"),
    bottle("2020-01-01", [all_of("S1", 200)]),
  ]) == [("B2", :too_young(5 * 365))]
}

test "new make that was never in a cask is laid to its tank" {
  expect found(:aged(1), [
    fill("2000-01-01", "B1"),
    fill("2000-01-01", "T1"),
    bottle("2020-01-01", [all_of("B1"), all_of("T1")]),
  ]) == [("T1", :too_young(0))]
}

test "a finish is laid to the last cask, with what it lacks" {
  expect found(:finished_in(FinishRule { types: ["sherry"], days: 180 }), [
    fill("2000-01-01", "B1"),
    fill("2000-01-01", "S1"),
    transfer("2010-01-01", part_of("B1", 10), "S2"),
    transfer("2019-12-01", part_of("B1", 10), "S3"),
    bottle("2020-01-01", ["B1", "S1", "S2", "S3"].map(cask => all_of(cask, 10))),
  ]) == [("B1", :wrong_wood("bourbon")), ("S1", :no_first_wood), ("S3", :short_finish(31))]
}

test "the distillery or cask that gave the most is kept" {
  movements = [
    fill("2000-01-01", "B1", 500),
    fill("2001-01-01", "B2", 100, "Brack"),
    bottle("2020-01-01", [part_of("B1", 40), part_of("B2", 60)]),
  ]
  expect found(:one_distillery, movements) == [("B1", :other_distillery("Ardle", "Brack"))]
  expect found(each(:one_cask, :one_last_cask), movements)
    == [("B1", :other_cask("B2", date("2001-01-01")))]
}

test "within one cask, the distillery that put in the most is kept" {
  (ardle, brack, left_out) = each<(records.Amount, records.Amount, Reason)>(
    (1, 99, :other_distillery("Ardle", "Brack")),
    (99, 1, :other_distillery("Brack", "Ardle")),
  )
  expect found(:one_distillery, [
    fill("2000-01-01", "B1", ardle),
    fill("2001-01-01", "B1", brack, "Brack"),
    bottle("2020-01-01", [all_of("B1")]),
  ]) == [("B1", left_out)]
}

test "for a single cask, one that could stand alone is kept before a larger one" {
  movements = [
    fill("2000-01-01", "B1"),
    fill("2000-01-01", "B2"),
    transfer("2010-01-01", all_of("B1"), "S1"),
    bottle("2020-01-01", [all_of("S1"), all_of("B2", 1)]),
  ]
  expect found(:one_cask, movements).map(fault => fault.0) == ["B1", "S1"]
  expect found(:one_last_cask, movements).map(fault => fault.0) == ["B2"]
}

test "a refill between two draws is at fault for a single cask" {
  expect found(each(:one_cask, :one_last_cask), [
    fill("2000-01-01", "B1"),
    transfer("2010-01-01", part_of("B1", 80), "T1"),
    fill("2010-01-01", "B1"),
    bottle("2020-01-01", [all_of("B1"), all_of("T1", 80)]),
  ]) == [("B1", :refilled)]
}

fn single_cask_faults(movements: [Movement]) -> List<(Text, Date, Reason)> {
  traced = trail_of(movements)
  against(traced, :one_cask).map(fault => {
    (traced.lots[fault.lot].container, traced.lots[fault.lot].since, fault.reason)
  })
}

test "a single cask goes by the day that new make went into it, and not into its receiver" {
  on = each("2000-01-02", "2000-01-03")
  faults = single_cask_faults([
    fill("2000-01-01", "T1"),
    fill("2000-01-02", "B1"),
    transfer(on, all_of("T1"), "B1"),
    bottle("2020-01-01", [all_of("B1")]),
  ])
  expect faults == if on == "2000-01-02" { [] } else { [("B1", date(on), :topped_up)] }
}

test "spirit that's poured back is a top-up only if it brings new make with it" {
  expect single_cask_faults([
    fill("2000-01-01", "B1"),
    transfer("2001-01-01", part_of("B1", 10), "T1"),
    transfer("2002-01-01", part_of("T1", 5), "B1"),
    fill("2003-01-01", "T1", 0.01),
    transfer("2004-01-01", all_of("T1", 5), "B1"),
    bottle("2020-01-01", [all_of("B1")]),
  ]) == [("B1", date("2004-01-01"), :topped_up)]
}

test "a top-up from another cask is laid to that cask" {
  expect single_cask_faults([
    fill("2000-01-01", "B1"),
    fill("2001-01-01", "B2"),
    transfer("2010-01-01", all_of("B2"), "B1"),
    bottle("2020-01-01", [all_of("B1")]),
  ]) == [("B2", date("2001-01-01"), :other_cask("B1", date("2000-01-01")))]
}
