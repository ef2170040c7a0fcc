import ./fixtures { all_of, bottle, fill, warehouse }
import ./records { Label, Movement }

fn review_of(movements: [Movement]) -> Review {
  Books(warehouse(movements)).review("batch") else panic("a test has a batch")
}

test "each claim on a label is judged by itself" {
  label = Label { age: 12, claims: ["single cask", "Speyside"] }
  review = review_of([
    fill("2000-01-01", "B1"),
    fill("2008-01-01", "S1"),
    bottle("2020-01-01", [all_of("B1"), all_of("S1")], label: label),
  ])
  expect review.verdicts.map(verdict => (verdict.about, verdict.is_accepted()))
    == [(:age(12), true), (:defined("single cask"), false), (:defined("Speyside"), true)]
  expect not review.is_accepted()
  expect review.supported == Offer { age: 12, claims: ["Speyside", "single malt"] }
}

test "a bottling with a gap is offered nothing" {
  review = review_of([bottle("2020-01-01", [all_of("B1")], label: Label { age: 1 })])
  expect not review.is_accepted() and review.supported == Offer { age: none, claims: [] }
}

test "only a bottling can be reviewed" {
  books = Books(warehouse([fill("2000-01-01", "B1"), bottle("2020-01-01", [all_of("B1")])]))
  expect books.bottling_names() == ["batch"] and books.review("B1") is none
}
