import ./fixtures { all_of, blend, bottle, date, fill, regauge, transfer, warehouse }

fn parse_movement(movement: Str) -> Movement {
  start = `{"container_types": {}, "containers": {}, "distilleries": {}, "movements": [`
  parse(start + movement + "]}").movements[0]
}

fn mistake(supplied: Records) -> Text {
  supplied.validate() catch e { return "{e}" }
  "none"
}

test "a movement is read by its type" {
  expect parse_movement(
    `{"type": "transfer", "date": "2020-01-01", "from": "B1", "into": "T1", "litres": 99.5}`
  ) == :transfer(Transfer { date: date("2020-01-01"), from: "B1", into: "T1", litres: 99.5 })
}

test "a regauge may find nothing" {
  expect parse_movement(`{"type": "regauge", "date": "2020-01-01", "container": "B1", "litres": 0}`)
    == regauge("2020-01-01", "B1", 0)
}

test "a field that's left out never helps a claim" {
  :transfer(moved) = parse_movement(
    `{"type": "transfer", "date": "2020-01-01", "from": "B1", "into": "T1", "litres": 1}`
  ) else panic("it's a transfer")
  expect not moved.empties

  :fill(filled) = parse_movement(
    `{"type": "fill", "date": "2020-01-01", "into": "B1", "litres": 1}`
  ) else panic("it's a fill")
  expect filled.distillery is none and filled.spirit is none

  lists = `"containers": {}, "distilleries": {}, "movements": []}`
  expect parse(`{"container_types": {"vat": {"qualifies": false}}, ` + lists).movements.is_empty()
  expect parse(`{"container_types": {"vat": {}}, ` + lists) fails json.Error { .. }
}

test "a movement that can't be meant isn't read" {
  movement = each(
    `{"type": "fill", "into": "B1", "litres": 1}`,
    `{"type": "fill", "date": "2021-02-29", "into": "B1", "litres": 1}`,
    `{"type": "fill", "date": "2020-01-01", "into": "B1", "litres": 0}`,
    `{"type": "fill", "date": "2020-01-01", "into": "B1", "litres": -1}`,
    `{"type": "fill", "date": "2020-01-01", "into": "B1", "litres": 1.001}`,
    `{"type": "fill", "date": "2020-01-01", "into": "B1", "litres": 1, "sprit": "malt"}`,
    `{"type": "blend", "date": "2020-01-01", "into": "B1", "draws": []}`,
    `{"type": "regauge", "date": "2020-01-01", "container": "B1"}`,
    `{"type": "regauge", "date": "2020-01-01", "container": "B1", "litres": -0.01}`,
    `{"type": "regauge", "date": "2020-01-01", "container": "B1", "litres": 0.001}`,
    `{"type": "leak", "date": "2020-01-01"}`,
  )
  expect parse_movement(movement) fails json.Error { .. }
}

fn parse_tolerance(value: Str) -> Tolerance {
  start = `{"container_types": {"vat": {"qualifies": false, "tolerance": `
  rest = `}}, "containers": {}, "distilleries": {}, "movements": []}`
  parse(start + value + rest).container_types["vat"].tolerance
}

test "a tolerance is from 0 to 2, to two places" {
  expect ["0", "0.01", "1.5", "2", "2.00", `"0.5"`].map(value => parse_tolerance(value).units)
    == [0, 1, 150, 200, 200, 50]
  expect warehouse([]).container_types["steel"].tolerance == 0
  expect parse_tolerance(
    each("-0.01", "2.01", "0.005", "1e30", "null", "true", `"0.5%"`, `"3"`)
  ) fails json.Error { path: "container_types.vat.tolerance", .. }
}

test "a container can't be listed twice" {
  lists = `"container_types": {}, "distilleries": {}, "movements": []`
  expect parse(`{"containers": {"B1": null}, ` + lists + "}").containers.size == 1
  expect parse(`{"containers": {"B1": null, "B1": null}, ` + lists + "}") fails json.Error { .. }
}

test "every container has to be listed" {
  on = "2020-01-01"
  movement = each(
    fill(on, "Z"),
    transfer(on, all_of("Z"), "B1"),
    transfer(on, all_of("B1"), "Z"),
    blend(on, [all_of("B1"), all_of("Z")], "T1"),
    blend(on, [all_of("B1")], "Z"),
    bottle(on, [all_of("B1"), all_of("Z")]),
    regauge(on, "Z", 1),
    regauge(on, "Z", 0),
  )
  expect mistake(warehouse([fill(on, "B1"), movement])) == `movements[1]: "Z" isn't in containers`
}

test "the other mistakes" {
  on = "2020-01-01"
  batch = bottle(on, [all_of("B1")])
  expect mistake(warehouse([batch])) == "none"
  expect mistake(warehouse([batch, batch])) == `movements[1]: another bottling is named "batch"`
  expect mistake(warehouse([fill(on, "B1", distillery: "Z")]))
    == `movements[0]: "Z" isn't in distilleries`
  expect mistake(warehouse([transfer(on, all_of("B1"), "B1")]))
    == `movements[0]: "B1" is drawn into itself`
  expect mistake(warehouse([blend(on, [all_of("B2"), all_of("B1")], "B1")]))
    == `movements[0]: "B1" is drawn into itself`
  expect mistake(warehouse([bottle(on, [all_of("B1")], label: Label { claims: ["Z"] })]))
    == `movements[0]: "Z" isn't in definitions`

  var mistyped = warehouse([])
  mistyped.containers["B1"] = "Z"
  expect mistake(mistyped) == `container "B1": "Z" isn't in container_types`
}

test "a distillery's name and country can't be blank, but its region can" {
  text: Text = each("", " ", "   ", "\t", "\u{A0}", " x ")
  (name, region, country, problem) = each<(Text, Text, Text, Text)>(
    (text, "Islay", "Scotland", "distillery {json.quote(text)}: its name is blank"),
    ("New", "Islay", text, `distillery "New": its country is blank`),
    ("New", text, "Scotland", "none"),
  )
  var supplied = warehouse([])
  supplied.distilleries[name] = Distillery { region, country }
  expect mistake(supplied) == if text == " x " { "none" } else { problem }
}

test "a type in a definition has to be listed, wherever it stands" {
  name = each("port", "steel", "Port", "port ", "")
  types: conditions.Names = each([name], [name, "sherry"], ["sherry", name])
  condition: Condition = each(:matured_in(types), :finished_in(FinishRule { types, days: 1 }))
  var supplied = warehouse([])
  supplied.definitions["ours"] = each([condition], [:matured_in(["sherry"]), :one_cask, condition])
  expect mistake(supplied)
    == if name == "port" or name == "steel" {
      "none"
    } else {
      "definition \"ours\": \"{name}\" isn't in container_types"
    }
}

test "a definition needs a condition that asks for something" {
  start = `{"container_types": {}, "containers": {}, "distilleries": {}, "movements": [], `
  definition = each(
    "[]",
    `[{"aged": 0}]`,
    `[{"matured_in": []}]`,
    `[{"finished_in": {"types": ["sherry"], "days": 0}}]`,
    `["one_tank"]`,
  )
  expect parse(start + `"definitions": {"a": ["one_cask"]}}`).definitions.size == 1
  expect parse(start + `"definitions": {"a": ` + definition + "}}") fails json.Error { .. }
}

test "a second rule in one condition isn't dropped" {
  start = `{"container_types": {}, "containers": {}, "distilleries": {}, "movements": [], `
  condition = each(
    `{"aged": 3, "matured_in": ["sherry"]}`,
    `{"origin": {"country": ["Scotland"], "region": ["Islay"]}}`,
  )
  expect parse(start + `"definitions": {"a": [` + condition + "]}}") fails json.Error { .. }
}
