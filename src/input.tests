import ./market { Bundle }

const one_group = `{"name": "Light", "customers": 10, "values": [{"up_to_gb": 2, "per_gb": 3}]}`

fn file(fields: Str = "", groups: Str = one_group) -> Text {
  "\{\"top_up\": 0.50, \"cost_per_gb\": 0.25, {fields}\n\"groups\": [{groups}]}"
}

fn refusal(source: Str) -> Text {
  _ = read_market(source) catch e { return e.message }
  "accepted"
}

test "today's bundles may be listed in any order" {
  read = read_market(file(`"bundles": [{"gb": 5, "price": 9.5}, {"gb": 1, "price": 3}],`))
  expect read.bundles == [Bundle { gb: 1, price: 3 }, Bundle { gb: 5, price: 9.50 }]
}

test "today's menu has to follow the rules" {
  expect refusal(file(`"bundles": [{"gb": 5, "price": 9.99}],`))
    == "the 5 GB bundle's price, 9.99, isn't a multiple of the 0.50 top-up"
  expect refusal(file(`"bundles": [{"gb": 5, "price": 9}, {"gb": 5, "price": 10}],`))
    == "the 5 GB bundle is listed twice"
  expect refusal(file(`"bundles": [{"gb": 5, "price": 9}, {"gb": 2, "price": 9}],`))
    == "the 5 GB bundle must cost more than the 2 GB bundle"
}

test "each group is listed once" {
  expect refusal(file(groups: "")) == "there must be at least one group"
  expect refusal(file(groups: "{one_group}, {one_group.replace("Light", " LIGHT")}"))
    == `the group " LIGHT" is listed twice`
}

test "a wrong value is refused with its place" {
  expect refusal(file().replace("10", "0"))
    == `line 2: "groups[0].customers": must be 1 to 10000000000`
  expect refusal(file().replace("0.50", "0"))
    == `line 1: "top_up": must be more than 0 and at most 1000000000`
  expect refusal(file().replace("0.25", "0.255"))
    == `line 1: "cost_per_gb": must have at most 2 digits after the point`
  expect refusal(file().replace("Light", " ")) == `line 2: "groups[0].name": can't be blank`
  expect refusal(file().replace("3}", `3}, {"up_to_gb": 2, "per_gb": 1}`))
    == `line 2: "groups[0].values": must be in rising order of up_to_gb`
  expect refusal(file(`"rival": [],`)) == "line 1: rival isn't allowed here. Did you mean rivals?"
  expect refusal(file().replace("]}", "")) == "line 2: must be JSON, but ends too soon"
}

test "a mistake inside a group has its line named once" {
  expect refusal(file().replace(`customers": `, "customer\":\n"))
    == `"groups[0]": line 2: customer isn't allowed here. Did you mean customers?`
  expect refusal(file().replace("10,", "10"))
    == "must be JSON, but has a syntax error at line 2, column 46"
}

test "a damaged file is read or refused, and nothing worse" (position: u16, new_byte: u8?) {
  var source = file(`"bundles": [{"gb": 5, "price": 9.5}, {"gb": 1, "price": 3}],`).into_bytes()
  at = Int(position) % source.size
  if new_byte is some(byte) { source[at] = byte } else { source.truncate(at) }
  message = refusal(source.utf8_lossy())
  expect not message.is_empty() and message.count("line ") <= 1
}

test "an unknown field at any depth is refused with its own line, and no other" {
  source =
    file(`"bundles": [{"gb": 5, "price": 9}], "rivals": [{"name": "Zip", "gb": 5, "price": 9}],`)
  lines = source.replace("\n", "").replace("\{", "\{\n").lines()
  at = each(1..lines.size)
  message = refusal("{lines[..at].join("\n")}\n\"extra\":\n1,{lines[at..].join("\n")}")
  expect message.contains("line {at + 1}:") and message.count("line ") == 1
}
