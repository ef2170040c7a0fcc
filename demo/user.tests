// Uses the library as another project does. `import labels` sees only what the package shows.
import json
import labels { Books, Bottling, Draw, Fill, Label, Mistake, Offer, Records, Regauge }
import time { Date }

const warehouse: Str = embed "warehouse.json"

fn date(text: Str) -> Date { Date.parse(text) else panic("a test's date is valid") }

test "a caller can read records, review a bottling and word the review" {
  review = Books(labels.parse(warehouse)).review("Batch 7") else panic("the demo has it")
  refusal = review.verdicts[0].refusal else panic("its age is refused")
  expect refusal.culprits.map(culprit => (culprit.container, culprit.reason))
    == [("B103", :too_young(9 * 365 + 43))]
  expect labels.report_text(review).contains("REFUSED: 12 years old")
  expect labels.parse("[]") fails json.Error { .. }
}

test "a caller can read when a refused age would be reached" {
  source = warehouse.replace(`"age": 18`, `"age": 21`)
  review = Books(labels.parse(source)).review("Cask 202") else panic("the demo has it")
  expect review.verdicts[0].refusal?.old_enough_on == date("2029-06-02")
}

test "a caller can read which fill a refusal leads to" {
  var supplied = labels.parse(warehouse)
  supplied.movements.push(:fill(Fill {
    date: date("2020-01-01"),
    into: "B103",
    litres: 1,
    distillery: "Glen Ardle",
    spirit: :malt,
  }))

  review = Books(supplied).review("Batch 7") else panic("the demo has it")
  refusal = review.verdicts[0].refusal else panic("its age is refused")
  expect refusal.culprits.map(culprit => culprit.fill)
    == [labels.BlamedFill { into: "B103", date: date("2020-01-01") }]
}

test "a caller can build records without JSON, and tell what's wrong with them" {
  fill = Fill {
    date: date("2000-01-01"),
    into: "B1",
    litres: 100,
    distillery: "Ardle",
    spirit: :malt,
  }

  bottling = Bottling {
    date: date("2012-01-01"),
    name: "batch",
    draws: [Draw { from: "B1", litres: 80 }],
    label: Label { age: 12 },
  }

  var supplied = Records {
    container_types: Map.of_pairs([("oak", labels.ContainerType { qualifies: true })]),
    containers: Map(),
    distilleries: Map.of_pairs([("Ardle", labels.Distillery { region: "Islay", country: "UK" })]),
    movements: [:fill(fill), :bottling(bottling)],
  }

  expect Books(supplied) fails Mistake { place: :movement(0), problem: :unlisted_container("B1") }

  supplied.containers["B1"] = "oak"
  supplied.definitions["single cask"] = [:one_cask]
  review = Books(supplied).review("batch") else panic("it was bottled")
  expect review.is_accepted() and review.supported == Offer { age: 12, claims: ["single cask"] }

  supplied.definitions["oak matured"] = [:matured_in(["oka"])]
  expect Books(supplied) fails Mistake {
    place: :definition("oak matured"),
    problem: :unlisted_type("oka"),
  }
}

test "a caller can give a tolerance and a regauge, and read what was let pass" {
  var supplied = labels.parse(warehouse)
  supplied.container_types["sherry butt"] = labels.ContainerType { qualifies: true, tolerance: 0.5 }
  supplied.movements.push(:regauge(Regauge {
    date: date("2008-06-03"),
    container: "S202",
    litres: 316,
  }))

  review = Books(supplied).review("Cask 202") else panic("the demo has it")
  gains: List<labels.Gain> = review.gains
  expect review.is_accepted()
  expect gains.map(gain => (gain.container, gain.since, gain.litres))
    == [("S202", date("2008-06-02"), 1)]
}
