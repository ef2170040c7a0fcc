import ./fixtures { all_of, blend, bottle, fill, part_of, trail_of, transfer }
import ./records { Movement }

fn holds(condition: Condition, movements: [Movement]) -> Bool {
  supports(trail_of(movements), [condition])
}

// Spirit that's filled on the first date, moved on each later one, and bottled on 2020-01-01.
fn racked(stays: [(Str, Str)]) -> List<Movement> {
  var movements: List<Movement> = [fill(stays[0].0, stays[0].1)]
  for at in 1..stays.size {
    movements.push(transfer(stays[at].0, all_of(stays[at - 1].1), stays[at].1))
  }

  movements.push(bottle("2020-01-01", [all_of(stays[stays.size - 1].1)]))
  movements
}

fn is_finished(stays: [(Str, Str)]) -> Bool {
  holds(:finished_in(FinishRule { types: ["sherry"], days: 365 }), racked(stays))
}

test "a teaspoon of another spirit changes the age and the origin" {
  teaspooned = [
    fill("2000-01-01", "B1"),
    fill("2015-01-01", "B1", 0.01, "Brack"),
    bottle("2020-01-01", [all_of("B1")]),
  ]
  expect holds(:aged(5), teaspooned) and not holds(:aged(6), teaspooned)
  expect not holds(:aged(Int.max_value()), teaspooned)
  expect not holds(:one_distillery, teaspooned)
  expect not holds(:origin(:distillery(["Ardle"])), teaspooned)
  expect not holds(:origin(:region(["Speyside"])), teaspooned)
  expect holds(:origin(:region(["Speyside", "Islay"])), teaspooned)
  expect holds(:origin(:country(["Scotland"])), teaspooned)
  expect holds(:origin(:spirit(:malt)), teaspooned)
  expect not holds(:origin(:spirit(:grain)), teaspooned)
}

test "a teaspoon of grain isn't malt, and a teaspoon from Ireland isn't Scotch" {
  teaspooned = [
    fill("2000-01-01", "B1"),
    fill("2000-01-01", "B1", 0.01, "Corrib", :grain),
    bottle("2020-01-01", [all_of("B1")]),
  ]
  expect not holds(:origin(:spirit(each(:malt, :grain))), teaspooned)
  expect not holds(:origin(:country([each("Scotland", "Ireland")])), teaspooned)
  expect holds(:origin(:country(["Scotland", "Ireland"])), teaspooned)

  irish_grain = [teaspooned[1], bottle("2020-01-01", [all_of("B1", 0.01)])]
  expect holds(:origin(:spirit(:grain)), irish_grain)
  expect holds(:origin(:country(["Ireland"])), irish_grain)
}

test "a finish comes last, after another wood, and lasts long enough" {
  expect is_finished([("2000-01-01", "B1"), ("2019-01-01", "S1")])
  expect not is_finished([("2000-01-01", "B1"), ("2019-01-02", "S1")])
  expect not is_finished([("2000-01-01", "S1")])
  expect not is_finished([("2000-01-01", "B1"), ("2000-01-01", "S1")])
  expect not is_finished([("2000-01-01", "B1"), ("2010-01-01", "S1"), ("2020-01-01", "B2")])
}

test "a finish in sherry or port counts the time in each, and neither is the first wood" {
  either: Condition = :finished_in(FinishRule { types: ["sherry", "port"], days: 365 })
  expect holds(either, racked([("2000-01-01", "B1"), ("2019-01-01", each("S1", "P1"))]))
  expect holds(either, racked([("2000-01-01", "B1"), ("2019-01-01", "S1"), ("2019-07-01", "P1")]))
  expect not holds(either, racked([("2000-01-01", "P1"), ("2010-01-01", "S1")]))
}

test "a tank doesn't add to a finish, or break it" {
  first = [("2000-01-01", "B1"), ("2018-01-01", "S1"), ("2018-07-01", "T1")]
  expect not is_finished(first)
  expect is_finished([first[0], first[1], first[2], ("2019-07-01", "S2")])
}

test "a finish has to cover every spirit" {
  expect not holds(:finished_in(FinishRule { types: ["sherry"], days: 1 }), [
    fill("2000-01-01", "B1"),
    transfer("2010-01-01", part_of("B1", 99), "S1"),
    bottle("2020-01-01", [all_of("S1", 99), all_of("B1", 0.01)]),
  ])
}

test "spirit that was moved to a second cask has one last cask, but not one cask" {
  moved = racked([("2000-01-01", "B1"), ("2010-01-01", "S1")])
  expect holds(:one_last_cask, moved)
  expect not holds(:one_cask, moved) and not holds(:matured_in(["sherry"]), moved)

  kept = racked([("2000-01-01", "T1"), ("2000-01-02", "S1"), ("2019-01-01", "T2")])
  expect holds(:one_cask, kept) and holds(:matured_in(["sherry"]), kept)
}

test "two fillings of one cask aren't a single cask, even if its emptying wasn't recorded" {
  expect not holds(each(:one_cask, :one_last_cask), [
    fill("2000-01-01", "B1"),
    transfer("2010-01-01", each(all_of("B1", 80), part_of("B1", 80)), "T1"),
    fill("2010-01-01", "B1"),
    blend("2020-01-01", [all_of("B1"), all_of("T1", 80)], "T2"),
    bottle("2020-01-01", [all_of("T2", 180)]),
  ])
}

test "spirit that never aged supports no claim about wood" {
  expect not holds(each(:one_cask, :one_last_cask, :matured_in(["sherry"])), [
    fill("2000-01-01", "S1"),
    fill("2000-01-01", "T1"),
    bottle("2020-01-01", [all_of("S1"), all_of("T1")]),
  ])
}

test "a leap night is a day of a first wood or a finish, but half a day of age" {
  movements = [
    fill("2020-02-28", "B1"),
    transfer("2020-02-29", part_of("B1", 50), "S1"),
    bottle("2020-03-01", [all_of("S1", 50)]),
  ]
  expect holds(:finished_in(FinishRule { types: ["sherry"], days: 1 }), movements)
  expect holds(:one_last_cask, movements)
  expect not holds(:one_last_cask, [movements[0], bottle("2020-02-29", [all_of("B1")])])
}

test "a gap supports nothing" (condition: Condition) {
  expect not holds(condition, racked([("2000-01-01", "B1"), ("2020-01-01", "X")]))
}
