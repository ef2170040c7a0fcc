import ./fixtures {
  all_of, bottle, date, fill, part_of, regauge, review_of, transfer, unknown_fill, warehouse,
}
import ./records { Label, Movement }

test "each claim on a label is judged by itself" {
  label = Label { age: 12, claims: ["single cask", "Speyside"] }
  review = review_of([
    fill("2000-01-01", "B1"),
    fill("2008-01-01", "S1"),
    bottle("2020-01-01", [all_of("B1"), all_of("S1")], label: label),
  ])
  expect review.verdicts.map(verdict => (verdict.about, verdict.is_accepted()))
    == [(:age(12), true), (:defined("single cask"), false), (:defined("Speyside"), true)]
  expect not review.is_accepted()
  expect review.supported == Offer { age: 12, claims: ["Speyside", "single malt"] }
}

test "a bottling with a gap is offered nothing" {
  review = review_of([bottle("2020-01-01", [all_of("B1")], label: Label { age: 1 })])
  expect not review.is_accepted() and review.supported == Offer { age: none, claims: [] }
}

test "a bottling with no claims passes only if it has no gap" {
  batch = bottle("2020-01-01", [all_of("B1")])
  expect review_of([fill("2000-01-01", "B1"), batch]).is_accepted()
  expect not review_of([unknown_fill("2000-01-01", "B1"), batch]).is_accepted()
}

fn gaps_of(movements: [Movement]) -> List<(Text, Text, trail.Gap)> {
  review_of(movements).gaps.map(it => (it.container, "{it.since}", it.gap))
}

test "a draw from nothing outlasts a top-up, and its filling isn't also overdrawn" {
  expect gaps_of([
    transfer("2000-01-01", part_of("X", 1), "T1"),
    fill("2001-01-01", "X"),
    bottle("2020-01-01", [all_of("X", 101)]),
  ]) == [("X", "2000-01-01", :no_type), ("X", "2000-01-01", :no_fill)]
}

test "an overdraw is dated from its filling, and a fill that was drawn off isn't listed" {
  expect gaps_of([
    unknown_fill("2000-01-01", "B1"),
    transfer("2001-01-01", part_of("B1", 101), "T1"),
    fill("2002-01-01", "B1"),
    bottle("2020-01-01", [all_of("B1", 101)]),
  ]) == [("B1", "2000-01-01", :overdrawn(date("2001-01-01")))]
}

test "a later overdraw is listed, and a later fill isn't" {
  expect gaps_of([
    fill("2000-01-01", "B1"),
    bottle("2010-01-01", [part_of("B1", 50)]),
    unknown_fill("2011-01-01", "B1"),
    transfer("2012-01-01", all_of("B1", 151), "T1"),
  ]) == [("B1", "2000-01-01", :overdrawn(date("2012-01-01")))]
}

test "each filling has its own gap, but those that look alike are listed once" {
  expect gaps_of([
    fill("2000-01-01", "X"),
    transfer("2000-01-01", all_of("X"), "B1"),
    fill("2000-01-01", "X"),
    transfer("2001-01-01", all_of("X"), "B1"),
    fill("2002-01-01", "X"),
    bottle("2020-01-01", [all_of("B1"), all_of("X")]),
  ]) == [("X", "2000-01-01", :no_type), ("X", "2002-01-01", :no_type)]
}

test "gaps of one day are in the order of their names' bytes" {
  names: List<Text> = ["A10", "A9", "Z", "a", "Á"]
  var supplied = warehouse([bottle("2020-01-01", names.reversed().map(name => all_of(name)))])
  for name in names { supplied.containers[name] = "sherry" }
  review = Books(supplied).review("batch") else panic("it was bottled")
  expect review.gaps.map(it => it.container) == names
}

fn gains_of(movements: [Movement]) -> List<(Text, Text, trail.Litres)> {
  review_of(movements).gains.map(it => (it.container, "{it.since}", it.litres))
}

test "a filling's gains are added up, even those after this spirit was drawn" {
  expect gains_of([
    fill("2000-01-01", "V1", 1000),
    regauge("2001-01-01", "V1", 1001),
    bottle("2002-01-01", [part_of("V1", 1)]),
    fill("2003-01-01", "V1", 1000),
    transfer("2004-01-01", all_of("V1", 2002.5), "T1"),
    fill("2005-01-01", "V1"),
    regauge("2006-01-01", "V1", 100.01),
  ]) == [("V1", "2000-01-01", 3.5)]
}

test "gains are in the order that their fillings began, and those that look alike are both listed" {
  on = "2000-01-01"
  expect gains_of([
    fill(on, "V2"),
    fill(on, "V1"),
    transfer(on, all_of("V1", 100.1), "T1"),
    fill(on, "V1"),
    bottle(on, [all_of("T1"), all_of("V1", 100.1), all_of("V2", 100.2)]),
  ]) == [("V2", on, 0.2), ("V1", on, 0.1), ("V1", on, 0.1)]
}

test "no gain is listed for a filling in which one didn't fit, or that began from nothing" {
  on = "2000-01-01"
  start: List<Movement> = each<List<Movement>>(
    [fill(on, "V1"), regauge(on, "V1", 100.1), regauge(on, "V1", 101)],
    [regauge(on, "V1", 1)],
    [transfer(on, part_of("V1", 1), "T1")],
  )
  rest: List<Movement> = [fill(on, "V1"), regauge(on, "V1", 50), bottle(on, [all_of("V1", 50.01)])]
  review = review_of(start + rest)
  expect review.gains.is_empty() and review.gaps.size == 1
}

test "a gain is listed beside a gap of another kind" {
  review =
    review_of([unknown_fill("2000-01-01", "V1"), bottle("2001-01-01", [all_of("V1", 100.5)])])
  expect review.gains.size == 1 and review.gaps.size == 1 and not review.is_accepted()
}

test "more gains than can be counted are a mistake" {
  huge = trail.Litres.units(Int.max_value() / 2)
  var movements = List<Movement>()
  for _ in 0..500 {
    movements.push(fill("2000-01-01", "V1", huge))
    movements.push(regauge("2000-01-01", "V1", huge + huge.div(200, :down)))
    movements.push(regauge("2000-01-01", "V1", 0.01))
  }

  expect Books(warehouse(movements)) fails records.Mistake { problem: :too_much("V1"), .. }
}

// The date in the refusal of an age, when these containers are bottled.
fn old_enough_on(years: Years, movements: [Movement], on: Str, containers: [Str]) -> Date? {
  batch = bottle(on, containers.map(name => all_of(name, 1)), label: Label { age: years })
  refused = review_of(movements + [batch]).verdicts[0].refusal else panic("it's too young")
  refused.old_enough_on
}

test "young spirit that's drawn from a tank is never old enough, even if it isn't the youngest" {
  movements = [
    fill("2008-01-02", "B1"),
    fill("2015-06-01", "B2"),
    transfer("2020-01-01", all_of("B1"), "T1"),
  ]
  expect old_enough_on(12, movements, "2020-01-01", ["T1"]) is none
  expect old_enough_on(12, movements, "2020-01-01", ["B2", "T1"]) is none
  expect old_enough_on(12, movements, "2020-01-01", ["T1", "B2"]) is none
}

test "a tank whose spirit is old enough doesn't keep a cask from getting its date" {
  movements = [
    fill("2008-01-01", "B1"),
    fill("2015-06-01", "B2"),
    transfer("2020-01-01", all_of("B1"), "T1"),
  ]
  expect old_enough_on(12, movements, "2020-01-01", ["T1", "B2"]) == date("2027-06-01")
}

test "spirit that's filled, moved or topped up on a bottling's 29 February loses no day" {
  leap_day = "2024-02-29"
  expect old_enough_on(1, [fill(leap_day, "B1")], leap_day, ["B1"]) == date("2025-03-01")

  fills: List<Movement> = [
    fill("2012-03-01", "B1"),
    fill("2012-03-01", "B2"),
    fill("2000-01-01", "B3"),
  ]
  moved = fills + [transfer(leap_day, all_of("B2"), "S1")]
  topped_up = fills + [transfer(leap_day, all_of("B3"), "B1")]
  expect old_enough_on(12, moved, leap_day, ["B1"]) == date("2024-03-01")
  expect old_enough_on(12, moved, leap_day, ["B1", "S1"]) == date("2024-03-01")
  expect old_enough_on(12, topped_up, leap_day, ["B1"]) == date("2024-03-01")
}

test "a movement after the bottling doesn't change when it would be old enough" {
  later = each(fill("2022-04-01", "B1"), transfer("2022-04-01", all_of("B1", 50), "T1"))
  review = review_of([
    fill("2010-05-01", "B1"),
    bottle("2022-03-01", [part_of("B1", 1)], label: Label { age: 12 }),
    later,
  ])
  expect review.verdicts[0].refusal?.old_enough_on == date("2022-05-01")
}

test "there's no date if one cask would take too long, however great the age" {
  fills = [fill("2000-12-31", "B1"), fill("2001-01-01", "B2")]
  expect old_enough_on(7999, fills, "2020-01-01", ["B1"]) == date("9999-12-31")
  expect old_enough_on(each(7999, Int.max_value()), fills, "2020-01-01", ["B1", "B2"]) is none
}

test "only a bottling can be reviewed" {
  books = Books(warehouse([fill("2000-01-01", "B1"), bottle("2020-01-01", [all_of("B1")])]))
  expect books.bottling_names() == ["batch"] and books.review("B1") is none
}
