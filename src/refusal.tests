import ./age
import ./fixtures { all_of, blend, bottle, date, fill, part_of, trail_of, transfer, unknown_fill }
import ./records

fn Explanation.names(self) -> List<Text> { @culprits.map(culprit => culprit.container) }

fn Explanation.age_left(self) -> Int? { age.stated_age(try @rest) }

test "a gap and a young cask are both left out, even from a blend that was made" {
  explanation = explain(
    trail_of([
      fill("2000-01-01", "B1"),
      fill("2015-01-01", "B2"),
      blend("2019-01-01", [all_of("B1"), all_of("B2"), all_of("B3")], "S1"),
      bottle("2020-01-01", [all_of("S1", 300)]),
    ]),
    [:aged(12)],
  )
  expect explanation.names() == ["B3", "B2"]
  expect explanation.went_into.keys() == ["S1"] and explanation.age_left() == 20
}

test "a cask is left out with what was added later, but not with what was drawn earlier" {
  explanation = explain(
    trail_of([
      fill("2000-01-01", "B1"),
      fill("1990-01-01", "B2"),
      transfer("2013-01-01", part_of("B1", 50), "T1"),
      fill("2014-01-01", "B1", 1),
      transfer("2015-01-01", all_of("B2"), "B1"),
      bottle("2020-01-01", [all_of("B1"), all_of("T1", 50)]),
    ]),
    [:aged(12)],
  )
  expect explanation.culprits.map(culprit => (culprit.container, culprit.since, culprit.reason))
    == [("B1", date("2014-01-01"), :too_young(6 * 365))]
  expect explanation.age_left() == 13
  expect explanation.rest?.lots.map(lot => lot.container) == ["B1", "T1", "batch"]
}

test "nothing is left when the only cask is responsible" {
  traced = trail_of([fill("2015-01-01", "B1"), bottle("2020-01-01", [all_of("B1")])])
  explanation = explain(traced, [:aged(12), :one_cask])
  expect explanation.names() == ["B1"] and explanation.rest is none
}

test "the single cask that's kept is one that meets the other conditions" {
  explanation = explain(
    trail_of([
      fill("2000-01-01", "B1"),
      fill("2015-01-01", "B2"),
      bottle("2020-01-01", [all_of("B1", 1), all_of("B2")]),
    ]),
    [:one_cask, :aged(12)],
  )
  expect explanation.names() == ["B2"] and explanation.age_left() == 20
}

test "the distillery or last cask that's kept is one that's old enough" {
  explanation = explain(
    trail_of([
      fill("2000-01-01", "B1"),
      fill("2015-01-01", "B2", 100, "Brack"),
      bottle("2020-01-01", [all_of("B1", 1), all_of("B2")]),
    ]),
    [each(:one_distillery, :one_last_cask), :aged(12)],
  )
  expect explanation.names() == ["B2"] and explanation.age_left() == 20
}

test "the cask that's kept is from one distillery" {
  explanation = explain(
    trail_of([
      fill("2000-01-01", "B1"),
      fill("2000-01-01", "B2"),
      fill("2001-01-01", "B2", 0.01, "Brack"),
      bottle("2020-01-01", [all_of("B1", 1), all_of("B2")]),
    ]),
    [each(:one_cask, :one_last_cask), :one_distillery],
  )
  expect explanation.names() == ["B2"] and explanation.age_left() == 20
}

test "the last cask that's kept is one that could be a single cask, if both are asked for" {
  explanation = explain(
    trail_of([
      fill("2000-01-01", "B1"),
      fill("2000-01-01", "B2"),
      transfer("2010-01-01", all_of("B1"), "S1"),
      bottle("2020-01-01", [all_of("S1"), all_of("B2", 1)]),
    ]),
    [:one_last_cask, :one_cask],
  )
  expect explanation.names() == ["B1", "S1"] and explanation.age_left() == 20
}

test "a teaspoon isn't credited with the litres of a cask that was left out of its blend" {
  vat = each("T1", "S1")
  explanation = explain(
    trail_of([
      fill("2000-01-01", "B1", 1, "Brack"),
      fill("2000-01-01", "B2", 50),
      fill("2015-01-01", "B3", 99),
      blend("2019-01-01", [all_of("B1", 1), all_of("B3", 99)], vat),
      bottle("2020-01-01", [all_of(vat), all_of("B2", 50)]),
    ]),
    [:aged(12), each(:one_distillery, :one_last_cask)],
  )
  expect explanation.rest?.lots.map(lot => lot.container) == ["B2", "batch"]
}

test "spirit that goes back into its cask isn't counted twice" {
  explanation = explain(
    trail_of([
      fill("2000-01-01", "B1"),
      fill("2000-01-01", "B2", 150),
      transfer("2010-01-01", part_of("B1", 90), "T1"),
      transfer("2010-01-01", part_of("T1", 89), "B1"),
      bottle("2020-01-01", [all_of("B1", 99), all_of("T1", 1), all_of("B2", 150)]),
    ]),
    [each(:one_cask, :one_last_cask)],
  )
  expect explanation.names() == ["B1"]
}

test "a cask with two faults is named once, for the earlier" {
  explanation = explain(
    trail_of([
      fill("2000-01-01", "B1", 100, "Brack"),
      transfer("2005-01-01", part_of("B1", 50), "T1"),
      fill("2015-01-01", "B1"),
      bottle("2020-01-01", [all_of("B1"), all_of("T1", 50)]),
    ]),
    [:aged(3), :origin(:region(["Islay"])), :matured_in(["sherry"])],
  )
  expect explanation.culprits.map(culprit => (culprit.container, culprit.since, culprit.reason))
    == [("B1", date("2000-01-01"), :wrong_wood("bourbon"))]
}

test "a later gap is named in place of a fault, unless that spirit also left before the gap" {
  left_before = each(true, false)
  explanation = explain(
    trail_of([
      fill("2000-01-01", "B1", 100, "Brack"),
      transfer("2005-01-01", part_of("B1", 50), "T1"),
      unknown_fill("2010-01-01", "B1"),
      bottle("2020-01-01", [part_of("B1", 50), all_of(if left_before { "T1" } else { "B1" }, 50)]),
    ]),
    [:origin(:region(["Speyside"]))],
  )
  expect explanation.names() == ["B1"]
  expect if left_before {
    explanation.culprits[0].since == date("2000-01-01")
      and explanation.culprits[0].reason is :wrong_origin(_)
  } else {
    explanation.culprits[0].since == date("2010-01-01")
      and explanation.culprits[0].reason == :gap(:no_origin)
  }
}

fn reasons_for_gaps(movements: [records.Movement]) -> List<Reason> {
  traced = trail_of(movements + [bottle("2020-01-01", [all_of("X", 101)])])
  explain(traced, [:aged(1)]).culprits.map(culprit => culprit.reason)
}

test "of several gaps in one lot, a refusal gives the first that the records showed" {
  filled = fill("2000-01-01", "X")
  unknown = unknown_fill("2002-01-01", "X")
  overdraw = transfer("2001-01-01", part_of("X", 101), "T1")
  expect reasons_for_gaps([]) == [:gap(:no_fill)]
  expect reasons_for_gaps([filled]) == [:gap(:no_type)]
  expect reasons_for_gaps([unknown]) == [:gap(:no_origin)]
  expect reasons_for_gaps([filled, overdraw, unknown]) == [:gap(:overdrawn(date("2001-01-01")))]
}

test "a cask that's named isn't also listed as where the spirit went" {
  explanation = explain(
    trail_of([
      fill("2000-01-01", "B2"),
      blend("2010-01-01", [all_of("B1"), all_of("B2")], "S1"),
      bottle("2020-01-01", [all_of("S1", 200)]),
    ]),
    [:finished_in(conditions.FinishRule { types: ["port"], days: 1 })],
  )
  expect explanation.names() == ["B1", "S1"] and explanation.went_into.is_empty()
}

test "spirit is followed into a tank that an earlier fault already took out" {
  explanation = explain(
    trail_of([
      fill("2015-01-01", "B1"),
      transfer("2016-01-01", part_of("B1", 50), "T1"),
      transfer("2017-01-01", all_of("T1", 50), "X"),
      bottle("2020-01-01", [all_of("B1", 50), all_of("X", 50)]),
    ]),
    [:aged(12)],
  )
  expect explanation.names() == ["X", "B1"] and explanation.went_into.keys() == ["T1"]
}

fn fills_blamed(condition: Condition, movements: [records.Movement]) -> List<BlamedFill?> {
  traced = trail_of(movements + [bottle("2021-01-01", [all_of("B1")])])
  explain(traced, [condition]).culprits.map(culprit => culprit.fill)
}

test "the fill that's blamed is the first with the origin shown, even if it went in later" {
  expect fills_blamed(:origin(:region(["Speyside"])), [
    fill("2000-01-01", "T1", 10, "Corrib", :grain),
    fill("2001-01-01", "T1", 10, "Corrib"),
    fill("2002-01-01", "T1", 10, "Brack"),
    fill("2003-01-01", "B1", 100, "Corrib"),
    transfer("2004-01-01", all_of("T1", 30), "B1"),
  ]) == [BlamedFill { into: "T1", date: date("2001-01-01") }]
}

test "fills that are half a day apart both have the age shown, so the first is blamed" {
  expect fills_blamed(:aged(12), [
    fill("2020-02-28", "B1"),
    fill("2020-02-29", "B1"),
    fill("2020-03-01", "B1"),
  ]) == [BlamedFill { into: "B1", date: date("2020-02-29") }]
}

test "no fill is blamed that has the named cask's own name and date" {
  expect fills_blamed(:origin(:region(["Speyside"])), [
    fill("2000-01-01", "B1"),
    fill("2000-01-01", "B1", 1, "Brack"),
  ]) == [none]
}
