import ./age
import ./fixtures {
  all_of, blend, bottle, date, fill, part_of, regauge, trail_of, transfer, warehouse,
}

fn years(movements: [Movement]) -> Int? { age.stated_age(trail_of(movements)) }

fn gaps(movements: [Movement]) -> List<(Text, Gap)> {
  trail_of(movements).lots.flat_map(lot => lot.gaps.map(gap => (lot.container, gap)))
}

test "a trail has what went into the bottle, and nothing else" {
  traced = trail_of([
    fill("2000-01-01", "B1"),
    fill("2001-01-01", "B2"),
    fill("2002-01-01", "B3"),
    blend("2010-01-01", [part_of("B1", 50), all_of("B3")], "T1"),
    fill("2011-01-01", "B1"),
    bottle("2012-01-01", [all_of("T1")]),
  ])
  expect traced.lots.map(lot => lot.container) == ["B1", "B3", "T1", "batch"]
}

test "what's left in a cask stays until the cask is emptied" {
  empties = each(true, false)
  expect years([
    fill("2000-01-01", "B1"),
    fill("2010-01-01", "B2"),
    transfer("2011-01-01", Draw { from: "B2", litres: 99.99, empties }, "T1"),
    transfer("2011-01-01", all_of("B1"), "B2"),
    bottle("2020-01-01", [all_of("B2")]),
  ]) == if empties { 20 } else { 10 }
}

test "drawing all that the books show leaves nothing" {
  expect years([
    fill("2000-01-01", "B1"),
    fill("2010-01-01", "T1"),
    transfer("2010-01-01", part_of("T1", 100), "B2"),
    transfer("2020-01-01", all_of("B1"), "T1"),
    bottle("2020-01-01", [all_of("T1")]),
  ]) == 20
}

test "movements happen in order of date, and then as they're listed" {
  first = fill("2000-01-01", "B1")
  top_up = fill("2020-01-01", "B1", 0.01)
  batch = bottle("2020-01-01", [part_of("B1", 50)])
  expect years([batch, top_up, first]) == 20
  expect years([top_up, batch, first]) == 0
}

test "spirit from a container that was never filled, or was emptied, is a gap" {
  batch = bottle("2020-01-01", [all_of("B1", 1)])
  emptied = transfer("2010-01-01", all_of("B1", 80), "T1")
  expect gaps([batch]) == [("B1", :no_fill)]
  expect gaps([fill("2000-01-01", "B1"), emptied, batch]) == [("B1", :no_fill)]
}

test "a fill with no origin, or a container with no type, is a gap" {
  (distillery, spirit) = each<(Text?, trail.Spirit?)>((none, :malt), ("Ardle", none))
  unknown = Fill { date: date("2000-01-01"), into: "B1", litres: 100, distillery, spirit }
  expect gaps([:fill(unknown), bottle("2020-01-01", [all_of("B1")])]) == [("B1", :no_origin)]
  expect gaps([fill("2000-01-01", "X"), bottle("2020-01-01", [all_of("X")])]) == [("X", :no_type)]
}

test "a later overdraw puts a gap in what was drawn from the same filling" {
  expect gaps([
    fill("2000-01-01", "B1"),
    bottle("2015-01-01", [part_of("B1", each<records.Amount>(60, 100))]),
    transfer("2020-01-01", all_of("B1", 40.01), "T1"),
  ]) == [("B1", :overdrawn(date("2020-01-01")))]
}

test "a gap stays in a container until it's emptied" {
  empties = each(true, false)
  expect years([
    fill("2000-01-01", "B1"),
    transfer("2005-01-01", Draw { from: "B1", litres: 101, empties }, "T1"),
    fill("2005-01-01", "B1"),
    bottle("2020-01-01", [all_of("B1")]),
  ]) == if empties { 15 } else { none }
}

test "a regauge costs no age, even on a leap day" {
  expect years([
    fill("2010-05-01", "B1"),
    regauge("2020-02-29", "B1", 80),
    bottle("2022-05-01", [all_of("B1", 80)]),
  ]) == 12
}

test "only a regauge of 0 empties a container" {
  found = each<records.Contents>(0, 0.01, 100)
  expect years([
    fill("2000-01-01", "B1"),
    fill("2010-01-01", "B2"),
    regauge("2011-01-01", "B2", found),
    transfer("2011-01-01", all_of("B1"), "B2"),
    bottle("2020-01-01", [all_of("B2")]),
  ]) == if found == 0 { 20 } else { 10 }
}

test "a regauge of 0 ends a gap, and leaves nothing to draw" {
  emptied = [
    regauge("2000-01-01", "B1", each<records.Contents>(0, 5)),
    regauge("2001-01-01", "B1", 0),
  ]
  batch = bottle("2020-01-01", [all_of("B1")])
  expect gaps(emptied + [fill("2002-01-01", "B1"), batch]) == []
  expect gaps(emptied + [batch]) == [("B1", :no_fill)]
}

test "a regauge shows a top-up that evaporation hid, and the gap reaches earlier draws" {
  expect gaps([
    fill("2000-01-01", "B1"),
    regauge("2005-01-01", "B1", 90),
    bottle("2010-01-01", [part_of("B1", 10)]),
    regauge("2011-01-01", "B1", 80.01),
    regauge("2012-01-01", "B1", 95),
  ]) == [("B1", :overgauged(date("2011-01-01")))]
}

test "a gap is worded by whether its own filling had been regauged" {
  filled = fill("2000-01-01", "B1")
  gauged = regauge("2000-01-01", "B1", 100)
  refilled = [transfer("2000-01-01", part_of("B1", 100), "T1"), filled]
  batch = bottle("2010-01-01", [part_of("B1", 101)])
  on = date("2010-01-01")
  expect gaps([filled, gauged, batch]) == [("B1", :overgauged(on))]
  expect gaps([filled, gauged] + refilled + [batch]) == [("B1", :overdrawn(on))]
  expect gaps([filled, batch, regauge("2010-01-01", "B1", 1)]) == [("B1", :overdrawn(on))]
}

test "spirit that's gauged in an unused or emptied container is a gap, and is listed as no other" {
  used: List<Movement> = [fill("2000-01-01", "B1"), transfer("2001-01-01", all_of("B1", 80), "T1")]
  found: List<Movement> = [regauge("2002-01-01", "B1", 3), bottle("2020-01-01", [all_of("B1", 4)])]
  expect gaps(each(found, used + found)) == [("B1", :gauged_with_no_fill)]
}

// Expects that this much can be drawn from V1 with no gap, and no more.
fn expect_most(movements: [Movement], litres: Amount) {
  expect gaps(movements + [bottle("2020-01-01", [all_of("V1", litres)])]) == []
  expect gaps(movements + [bottle("2020-01-01", [all_of("V1", litres + 0.01)])]).size > 0
}

const day = "2010-01-01"

test "an allowance is rounded down once for each movement in" {
  expect_most([fill(day, "V1", 1.99)], 1.99)
  expect_most([fill(day, "V1", 2)], 2.01)
  expect_most([fill(day, "V1", 1), fill(day, "V1", 1)], 2)
  expect_most([fill(day, "B1"), blend(day, [part_of("B1", 1), part_of("B1", 1)], "V1")], 2.01)
}

test "a top-up can't raise an allowance above the tolerance of the books, and never lowers it" {
  drawn = [fill(day, "V1", 1000), transfer(day, part_of("V1", 900), "T1")]
  expect_most(drawn + [fill(day, "V1", 900)], 1005)
  expect_most(drawn + [fill(day, "V1", 10)], 115)
  expect_most(drawn + [fill(day, "V1", 1100)], 1206)
}

test "a gain comes off the allowance, and a loss gives none back" {
  gained = [fill(day, "V1", 1000), regauge(day, "V1", 1004)]
  expect_most(gained, 1005)
  expect_most(gained + [regauge(day, "V1", 900)], 901)
  expect_most(gained + [fill(day, "V1", 200)], 1206)
}

test "an allowance lasts until its filling ends" {
  drained = [fill(day, "V1", 1000), transfer(day, part_of("V1", 1001), "T1")]
  expect_most(drained, 4)
  expect_most(drained + [fill(day, "V1")], 100.5)
  expect_most([fill(day, "V1", 1000), regauge(day, "V1", 0), fill(day, "V1")], 100.5)
}

test "a regauge finds the spirit that the books showed as drained" {
  drained: List<Movement> = [
    fill("2000-01-01", "B1"),
    fill("2010-01-01", "V1"),
    transfer("2010-01-01", part_of("V1", each<Amount>(100, 100.2)), "T1"),
  ]
  rest: List<Movement> = [
    transfer("2020-01-01", all_of("B1"), "V1"),
    bottle("2020-01-01", [all_of("V1")]),
  ]
  expect years(drained + rest) == 20
  expect years(drained + [regauge("2011-01-01", "V1", 0.01)] + rest) == 0
}

test "the tolerance of the most litres that can be counted is exact" {
  most = Litres.units(Int.max_value())
  expect_most(
    [fill(day, "V1", most), regauge(day, "V1", 1)],
    1 + Litres.units(Int.max_value() / 200),
  )
}

test "more litres than can be counted are a mistake" {
  huge = fill("2000-01-01", "B1", Litres.units(Int.max_value()))
  expect replay(warehouse([huge, huge])) fails Mistake {
    place: :movement(1),
    problem: :too_much(_),
  }
}
