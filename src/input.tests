import ./market { Bundle, Variation }

const one_group = `{"name": "Light", "customers": 10, "values": [{"up_to_gb": 2, "per_gb": 3}]}`

fn file(fields: Str = "", groups: Str = one_group) -> Text {
  "\{\"top_up\": 0.50, \"cost_per_gb\": 0.25, {fields}\n\"groups\": [{groups}]}"
}

fn refusal(source: Str) -> Text {
  _ = read_market(source) catch e { return e.message }
  "accepted"
}

test "today's bundles may be listed in any order" {
  read = read_market(file(`"bundles": [{"gb": 5, "price": 9.5}, {"gb": 1, "price": 3}],`))
  expect read.bundles == [Bundle { gb: 1, price: 3 }, Bundle { gb: 5, price: 9.50 }]
}

test "today's menu has to follow the rules" {
  expect refusal(file(`"bundles": [{"gb": 5, "price": 9.99}],`))
    == "the 5 GB bundle's price, 9.99, isn't a multiple of the 0.50 top-up"
  expect refusal(file(`"bundles": [{"gb": 5, "price": 9}, {"gb": 5, "price": 10}],`))
    == "the 5 GB bundle is listed twice"
  expect refusal(file(`"bundles": [{"gb": 5, "price": 9}, {"gb": 2, "price": 9}],`))
    == "the 5 GB bundle must cost more than the 2 GB bundle"
}

test "each group is listed once" {
  expect refusal(file(groups: "")) == "there must be at least one group"
  expect refusal(file(groups: "{one_group}, {one_group.replace("Light", " LIGHT")}"))
    == `the group " LIGHT" is listed twice`
}

test "a wrong value is refused with its place" {
  expect refusal(file().replace("10", "0"))
    == `line 2: "groups[0].customers": must be 1 to 10000000000`
  expect refusal(file().replace("0.50", "0"))
    == `line 1: "top_up": must be more than 0 and at most 1000000000`
  expect refusal(file().replace("0.25", "0.255"))
    == `line 1: "cost_per_gb": must have at most 2 digits after the point`
  expect refusal(file().replace("Light", " ")) == `line 2: "groups[0].name": can't be blank`
  expect refusal(file().replace("3}", `3}, {"up_to_gb": 2, "per_gb": 1}`))
    == `line 2: "groups[0].values": must be in rising order of up_to_gb`
  expect refusal(file(`"rival": [],`)) == "line 1: rival isn't allowed here. Did you mean rivals?"
  expect refusal(file().replace("]}", "")) == "line 2: must be JSON, but ends too soon"
}

test "a mistake inside a group has its line named once" {
  expect refusal(file().replace(`customers": `, "customer\":\n"))
    == `"groups[0]": line 2: customer isn't allowed here. Did you mean customers?`
  expect refusal(file().replace("10,", "10"))
    == "must be JSON, but has a syntax error at line 2, column 46"
}

test "a damaged file is read or refused, and nothing worse" (position: u16, new_byte: u8?) {
  var source = file(`"bundles": [{"gb": 5, "price": 9.5}, {"gb": 1, "price": 3}],`).into_bytes()
  at = Int(position) % source.size
  if new_byte is some(byte) { source[at] = byte } else { source.truncate(at) }
  message = refusal(source.utf8_lossy())
  expect not message.is_empty() and message.count("line ") <= 1
}

test "an unknown field at any depth is refused with its own line, and no other" {
  source =
    file(`"bundles": [{"gb": 5, "price": 9}], "rivals": [{"name": "Zip", "gb": 5, "price": 9}],`)
  lines = source.replace("\n", "").replace("\{", "\{\n").lines()
  at = each(1..lines.size)
  message = refusal("{lines[..at].join("\n")}\n\"extra\":\n1,{lines[at..].join("\n")}")
  expect message.contains("line {at + 1}:") and message.count("line ") == 1
}

fn with_scenarios(scenarios: Str) -> Text { file("\"scenarios\": [{scenarios}],") }

test "a scenario needs only a name and a chance, and an empty list of rivals is kept" {
  read = read_market(
    with_scenarios(
      `{"name": "Same", "chance": 1}, `
        + `{"name": "Alone", "chance": 98, "values_percent": 200, "rivals": [], "cost_per_gb": 0}`
    )
  )

  expect read.scenarios == [
    Variation { name: "Same", chance: 1, values_percent: 100, rivals: none, cost_per_gb: none },
    Variation { name: "Alone", chance: 98, values_percent: 200, rivals: [], cost_per_gb: 0 },
  ]

  expect read_market(with_scenarios("")) == read_market(file())
}

test "the scenarios have to leave the estimate a chance" {
  expect refusal(with_scenarios(`{"name": "A", "chance": 60}, {"name": "B", "chance": 40}`))
    == `line 1: "scenarios": must have chances that add up to at most 99`
}

test "a scenario's name is its own" {
  expect refusal(with_scenarios(`{"name": "War", "chance": 1}, {"name": " WAR", "chance": 1}`))
    == `the scenario " WAR" is listed twice`
  name = each("Estimate", "Expected", " estimate", "EXPECTED ")
  expect refusal(with_scenarios(`{"name": "?", "chance": 1}`.replace("?", name)))
    == "a scenario can't be named \"{name}\""
}

test "a wrong or missing field of a scenario is refused by its name" {
  (field, fields) = each(
    ("name", `"chance": 1`),
    ("name", `"name": " ", "chance": 1`),
    ("chance", `"name": "A"`),
    ("chance", `"name": "A", "chance": 0`),
    ("chance", `"name": "A", "chance": 100`),
    ("chance", `"name": "A", "chance": 1.5`),
    ("values_percent", `"name": "A", "chance": 1, "values_percent": 0`),
    ("values_percent", `"name": "A", "chance": 1, "values_percent": 201`),
    ("values_percent", `"name": "A", "chance": 1, "values_percent": 99.5`),
    ("values_percent", `"name": "A", "chance": 1, "values_percent": null`),
    ("rivals", `"name": "A", "chance": 1, "rivals": null`),
    ("price", `"name": "A", "chance": 1, "rivals": [{"name": "Zip", "gb": 1, "price": -1}]`),
    ("cost_per_gb", `"name": "A", "chance": 1, "cost_per_gb": 0.001`),
    ("cost_per_gb", `"name": "A", "chance": 1, "cost_per_gb": null`),
    ("cost_per_bundle", `"name": "A", "chance": 1, "cost_per_bundle": 1`),
    ("brand", `"name": "A", "chance": 1, "rivals": [{"brand": "Zip"}]`),
  )

  message = refusal(with_scenarios("\{{fields}}"))
  expect message.contains(field) and message.count("line 1") == 1
}

test "a group can't have a percentage of its own" {
  expect refusal(file().replace("10,", `10, "values_percent": 50,`)).contains("isn't allowed here")
}
