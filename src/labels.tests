import ./fixtures { all_of, bottle, date, fill, part_of, transfer, unknown_fill, warehouse }
import ./records { Label, Movement }

fn review_of(movements: [Movement]) -> Review {
  Books(warehouse(movements)).review("batch") else panic("a test has a batch")
}

test "each claim on a label is judged by itself" {
  label = Label { age: 12, claims: ["single cask", "Speyside"] }
  review = review_of([
    fill("2000-01-01", "B1"),
    fill("2008-01-01", "S1"),
    bottle("2020-01-01", [all_of("B1"), all_of("S1")], label: label),
  ])
  expect review.verdicts.map(verdict => (verdict.about, verdict.is_accepted()))
    == [(:age(12), true), (:defined("single cask"), false), (:defined("Speyside"), true)]
  expect not review.is_accepted()
  expect review.supported == Offer { age: 12, claims: ["Speyside", "single malt"] }
}

test "a bottling with a gap is offered nothing" {
  review = review_of([bottle("2020-01-01", [all_of("B1")], label: Label { age: 1 })])
  expect not review.is_accepted() and review.supported == Offer { age: none, claims: [] }
}

test "a bottling with no claims passes only if it has no gap" {
  batch = bottle("2020-01-01", [all_of("B1")])
  expect review_of([fill("2000-01-01", "B1"), batch]).is_accepted()
  expect not review_of([unknown_fill("2000-01-01", "B1"), batch]).is_accepted()
}

fn gaps_of(movements: [Movement]) -> List<(Text, Text, trail.Gap)> {
  review_of(movements).gaps.map(it => (it.container, "{it.since}", it.gap))
}

test "a draw from nothing outlasts a top-up, and its filling isn't also overdrawn" {
  expect gaps_of([
    transfer("2000-01-01", part_of("X", 1), "T1"),
    fill("2001-01-01", "X"),
    bottle("2020-01-01", [all_of("X", 101)]),
  ]) == [("X", "2000-01-01", :no_type), ("X", "2000-01-01", :no_fill)]
}

test "an overdraw is dated from its filling, and a fill that was drawn off isn't listed" {
  expect gaps_of([
    unknown_fill("2000-01-01", "B1"),
    transfer("2001-01-01", part_of("B1", 101), "T1"),
    fill("2002-01-01", "B1"),
    bottle("2020-01-01", [all_of("B1", 101)]),
  ]) == [("B1", "2000-01-01", :overdrawn(date("2001-01-01")))]
}

test "a later overdraw is listed, and a later fill isn't" {
  expect gaps_of([
    fill("2000-01-01", "B1"),
    bottle("2010-01-01", [part_of("B1", 50)]),
    unknown_fill("2011-01-01", "B1"),
    transfer("2012-01-01", all_of("B1", 151), "T1"),
  ]) == [("B1", "2000-01-01", :overdrawn(date("2012-01-01")))]
}

test "each filling has its own gap, but those that look alike are listed once" {
  expect gaps_of([
    fill("2000-01-01", "X"),
    transfer("2000-01-01", all_of("X"), "B1"),
    fill("2000-01-01", "X"),
    transfer("2001-01-01", all_of("X"), "B1"),
    fill("2002-01-01", "X"),
    bottle("2020-01-01", [all_of("B1"), all_of("X")]),
  ]) == [("X", "2000-01-01", :no_type), ("X", "2002-01-01", :no_type)]
}

test "gaps of one day are in the order of their names' bytes" {
  names: List<Text> = ["A10", "A9", "Z", "a", "Á"]
  var supplied = warehouse([bottle("2020-01-01", names.reversed().map(name => all_of(name)))])
  for name in names { supplied.containers[name] = "sherry" }
  review = Books(supplied).review("batch") else panic("it was bottled")
  expect review.gaps.map(it => it.container) == names
}

test "only a bottling can be reviewed" {
  books = Books(warehouse([fill("2000-01-01", "B1"), bottle("2020-01-01", [all_of("B1")])]))
  expect books.bottling_names() == ["batch"] and books.review("B1") is none
}
