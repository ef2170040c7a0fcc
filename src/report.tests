import ./fixtures { all_of, blend, bottle, date, fill, part_of, review_of, transfer }
import ./records { Fill, Label, Movement }

// The lines that follow the refusal of a claim, when these casks are bottled on 2020-01-01.
fn refusal_of(wording: Str, movements: [Movement], casks: [Str]) -> List<Text> {
  draws = casks.map(cask => all_of(cask, 10))
  batch = bottle("2020-01-01", draws, label: Label { claims: [wording] })
  review = review_of(movements + [batch])
  lines = text(review).lines().map(line => Text(line.trim()))
  expect lines[1] == "REFUSED: {wording}"
  lines[2..lines.size - 1 - review.gaps.size]
}

test "the report blames the distillery that's left out, and not the one that's kept" {
  fills = [fill("2000-01-01", "B1"), fill("2001-01-01", "B2", 100, "Brack")]
  vatted = blend("2019-01-01", [all_of("B1"), all_of("B2", 1)], "T1")
  expect refusal_of("single malt", fills + [vatted], ["T1"]) == [
    "B2 (since 2001-01-01) gives spirit from Brack, and not from Ardle",
    "Spirit from it went into T1",
    "Without it: 19 years old; Speyside; single malt; single cask",
  ]
}

test "the report gives each fault of age and origin" {
  fills = [
    fill("2000-01-01", "B1", 100, "Corrib", :grain),
    fill("2017-12-31", "B2"),
    fill("2019-12-01", "B3"),
    fill("2000-01-01", "T1"),
  ]
  expect refusal_of("single malt", fills, ["B1", "B2", "B3", "T1"]) == [
    "B1 (since 2000-01-01) gives grain spirit from Corrib, Connacht, Ireland",
    "T1 (since 2000-01-01) gives spirit that never aged",
    "B2 (since 2017-12-31) gives spirit aged only 2 years and 1 day",
    "B3 (since 2019-12-01) gives spirit aged only 31 days",
    "Without them: no spirit is left",
  ]
}

test "a cask that's too young is named from its first fault, with the age of its youngest spirit" {
  fills = [fill("2018-01-01", "B1"), fill("2019-12-01", "B1", 1), fill("2019-01-01", "B2")]
  expect refusal_of("single malt", fills, ["B1", "B2"]) == [
    "B1 (since 2018-01-01) gives spirit aged only 31 days",
    "That spirit came from the fill into B1 on 2019-12-01",
    "B2 (since 2019-01-01) gives spirit aged only 1 year and 0 days",
    "Without them: no spirit is left",
  ]
}

test "the report gives each fault in a finish" {
  movements = [
    fill("2000-01-01", "B1"),
    fill("2001-01-01", "S1"),
    transfer("2019-12-01", part_of("B1", 10), "S2"),
  ]
  expect refusal_of("sherry finished", movements, ["B1", "S1", "S2"]) == [
    "B1 (since 2000-01-01) is the wrong type of cask: bourbon",
    "S1 (since 2001-01-01) gives spirit that didn't age in another type of cask first",
    "S2 (since 2019-12-01) gives spirit finished for only 31 days",
    "Without them: no spirit is left",
  ]
}

test "the report gives each fault in a single cask" {
  movements = [
    fill("2000-01-01", "B1"),
    fill("2001-01-01", "B2"),
    transfer("2010-01-01", part_of("B1", 80), "T1"),
    fill("2011-01-01", "B1"),
  ]
  expect refusal_of("single cask", movements, ["B1", "B2", "T1"]) == [
    "B2 (since 2001-01-01) is another cask than B1 (since 2000-01-01)",
    "B1 (since 2011-01-01) was refilled after some of this bottling was drawn from it",
    "Without them: 10 years old; Speyside; single malt; single cask",
  ]
}

test "the report gives each kind of gap" {
  unknown = Fill {
    date: date("2001-01-01"),
    into: "B1",
    litres: 10,
    distillery: none,
    spirit: none,
  }

  movements = [fill("2000-01-01", "X"), :fill(unknown), fill("2002-01-01", "B2", 9.99)]
  expect refusal_of("Speyside", movements, ["X", "B1", "B2", "B3"]) == [
    "X (since 2000-01-01) has a gap in its records: its type isn't recorded",
    "B1 (since 2001-01-01) has a gap in its records: a fill's distillery or spirit isn't recorded",
    "B2 (since 2002-01-01) has a gap in its records: by 2020-01-01, more was drawn than was put in",
    "B3 (since 2020-01-01) has a gap in its records: spirit was drawn when none was recorded in it",
    "Without them: no spirit is left",
  ]
}

test "a gain's litres have commas and two places" {
  movements = [fill("2000-01-01", "V1", 300_000), bottle("2020-01-01", [all_of("V1", 301_234.5)])]
  expect text(review_of(movements)).lines()[1]
    == "  GAIN: V1 (since 2000-01-01): 1,234.50 litres, within tolerance"
}

test "an offer has an age from one year on, and says so if it has nothing" {
  expect offer_text(Offer { age: 1, claims: [] }) == "1 year old"
  expect offer_text(Offer { age: each<Int?>(0, none), claims: [] }) == "no claim"
}
