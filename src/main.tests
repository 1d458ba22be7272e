// These tests run the real main on a simulated machine.
import json
import server/scenarios { CommandResult, run_command, start_command }
import ./audit
import ./market { Tier }
import ./model
import ./samples { SmallMarket, SmallScenarios, SmallScope, WideMarket, WideVariation }

const example: [u8] = embed "../examples/market.json"
const example_report: [u8] = embed "../examples/market.txt"
const scenarios_example: [u8] = embed "../examples/scenarios.json"
const scenarios_report: [u8] = embed "../examples/scenarios.txt"
const small_example: [u8] = embed "../examples/small.json"
const readme: [u8] = embed "../README.md"

fn with_tool(scene: fn()) {
  scenarios.run(main, autostart: false, files: [("market.json", example)], scene)
}

fn run_on(market: Market, scope: Scope) -> CommandResult {
  limit_option = if scope.max_change is some(percent) { " --max-change {percent}" } else { "" }
  run_command(
    "- --add {scope.add} --keep {scope.keep.name}{limit_option}",
    input: json.encode(market),
  )
}

fn refused(message: Str) -> CommandResult {
  CommandResult { exit_code: 2, stderr: "bundles: {message}\n" }
}

test "the small market in README.md gives the report that's shown there" with scenarios {
  expect readme.contains("```json\n{small_example.utf8_lossy()}```")
  with_tool(() => {
    expect readme.contains("```text\n{run_command("-", input: small_example).stdout}```")
  })
}

test "the example gives its report, from a file or from standard input" with scenarios {
  expected = CommandResult { stdout: example_report.utf8_lossy() }
  with_tool(() => {
    expect run_command("market.json") == expected
    expect run_command("-", input: example) == expected
  })
}

test "the example with scenarios gives its report" with scenarios {
  with_tool(() => {
    expect run_command("-", input: scenarios_example)
      == CommandResult { stdout: scenarios_report.utf8_lossy() }
  })
}

test "the options set what the search may change" with scenarios {
  with_tool(() => {
    expect run_command("market.json --add 0").stdout.contains("earns 742,400.00,")
    expect run_command("market.json --keep prices").stdout.contains("earns 898,000.00,")
    expect run_command("market.json --add 2 --keep nothing").stdout.contains("earns 989,400.00,")
    expect run_command("market.json --add -1") == refused("--add must be 0 to 10000 (see --help)")
  })
}

test "a last tier that's worth nothing adds no sizes to search" with scenarios {
  var market = json.decode<Market>(example.utf8_lossy())
  edit streamers = market.groups[3]
  streamers.values = streamers.values + [Tier { up_to_gb: 9999, per_gb: 0 }]
  with_tool(() => {
    expect run_on(market, Scope { add: 2, keep: :sizes }) == run_command("market.json --add 2")
  })
}

test "a limit holds today's price down, and the report says so" with scenarios {
  input = `{"top_up": 1, "cost_per_gb": 0.2, "bundles": [{"gb": 5, "price": 10}], "groups": [`
    + `{"name": "Browsers", "customers": 100, "values": [{"up_to_gb": 5, "per_gb": 3}]}]}`
  expected = """
    Today's menu
      Bundle   Price  Cost  Customers  Margin
      5 GB     10.00  1.00        100  900.00
      Rivals                        0
      Nothing                       0
      Total                       100  900.00

    Best menu
      Bundle   Price  Cost  Customers    Margin
      5 GB     11.00  1.00        100  1,000.00  was 10.00
      Rivals                        0
      Nothing                       0
      Total                       100  1,000.00

    Who buys what
      Group     Customers  Today     Best menu  Surplus
      Browsers        100  our 5 GB  our 5 GB      4.00

    What keeps each price from rising
      5 GB capped at 11.00: at 16.00, the margin would fall by 1,000.00.
        Browsers (100) would buy nothing.

    The best menu earns 1,000.00, which is 100.00 more than today's.

    """
  with_tool(() => {
    expect run_command("- --add 0 --max-change 10", input: input)
      == CommandResult { stdout: expected }
  })
}

test "a limit changes nothing if today's prices are kept" with scenarios {
  with_tool(() => {
    expect run_command("market.json --keep prices --max-change {each(0, 10, 100)}")
      == run_command("market.json --keep prices")
  })
}

test "a limit is a whole percentage from 0 to 100" with scenarios {
  with_tool(() => {
    expect run_command("market.json --max-change {each("101", "-1")}")
      == refused("--max-change must be 0 to 100 (see --help)")
    run = run_command("market.json --max-change {each("10.5", "10%", "ten", "")}")
    expect run.exit_code == 2 and run.stdout == "" and run.stderr.contains("--max-change")
    expect run_command("--help").stdout.contains("--max-change N")
  })
}

test "input that can't be used is refused with a reason" with scenarios {
  with_tool(() => {
    expect run_command("gone.json") == refused(`"gone.json": no such file or folder`)
    expect run_command("-", input: [0xff]) == refused("the file isn't UTF-8")
    expect run_command("-", input: example.replace("Students", "Texters"))
      == refused(`the group "Texters" is listed twice`)
    certain = `"scenarios": [{"name": "A", "chance": 60}, {"name": "B", "chance": 40}], "top_up"`
    expect run_command("-", input: example.replace(`"top_up"`, certain))
      == refused(`line 2: "scenarios": must have chances that add up to at most 99`)
  })
}

test "a report that couldn't be written isn't a success" with scenarios {
  with_tool(() => {
    process = start_command("-", has_piped_output: true)
    process.close_output()
    process.type_bytes(example)
    process.close_input()
    expect process.wait_for_exit(1m) == 3
    expect process.stderr().starts_with("bundles: the output is incomplete: ")
  })
}

test "a name can't send control codes to the terminal" with scenarios {
  // Zip is only named in a table, and Orbit only in a temptation.
  input = example
    .replace("Zip", `Z\u001bip`)
    .replace("Orbit", `Or\u001bbit`)
    .replace("Texters", `Text\u001bers`)
  with_tool(() => {
    run = run_command("-", input: input)
    expect run.exit_code == 0 and not run.stdout.has(0x1b)
  })
}

test "a scenario's name, or its rival's, can't send control codes to the terminal" with scenarios {
  input = `{"top_up": 1, "cost_per_gb": 0, "bundles": [{"gb": 5, "price": 8}],`
    + `"groups": [{"name": "A", "customers": 1, "values": [{"up_to_gb": 5, "per_gb": 2}]}],`
    + `"scenarios": [{"name": "W\u001bar", "chance": 1,`
    + `"rivals": [{"name": "Z\u001bip", "gb": 5, "price": 8}]}]}`
  with_tool(() => {
    run = run_command("-", input: input)
    expect run.stdout.contains("would earn less than today") and not run.stdout.has(0x1b)
  })
}

test "the direction marks in pasted names are left out" with scenarios {
  input = `{"top_up": 1, "cost_per_gb": 0, "bundles": [{"gb": 5, "price": 13}],`
    + `"rivals": [{"name": "Zip\u200f", "gb": 5, "price": 12}],`
    + `"groups": [{"name": "סטודנטים\u200f", "customers": 100,`
    + `"values": [{"up_to_gb": 5, "per_gb": 4}]}],`
    + `"scenarios": [{"name": "\u200ePrice war", "chance": 20,`
    + `"rivals": [{"name": "Orbit\u061c", "gb": 5, "price": 11}]}]}`
  with_tool(() => {
    report = run_command("- --add 0", input: input).stdout
    expect report.contains("\n  סטודנטים        100  Zip's 5 GB  our 5 GB      9.00  won\n")
    expect report.contains("\n    Price war: סטודנטים (100) would switch to Orbit's 5 GB.\n")
  })
}

fn expect_best_report(market: Market, scope: Scope) {
  with_tool(() => {
    run = run_on(market, scope)
    if market.groups.is_empty() {
      expect run == refused("there must be at least one group")
      return
    }

    expect run.exit_code == 0 and run.stderr == ""
    printed = audit.check_report(market, scope, run.stdout)
    best = model.expected_margin(market, printed)
    menus = model.menus_in_scope(market, scope, samples.max_gb)
    expect menus.all(menu => {
      model.expected_margin(market, menu) <= best
        or model.first_unprotected(market, menu) is not none
    })

    audit.check_given_up(market, printed, menus, run.stdout)
  })
}

test "a small market's report agrees with the model, and no allowed menu earns more" (
  small: SmallMarket,
  scope: SmallScope,
) with scenarios {
  expect_best_report(small.build(), scope.build())
}

test "a small market's report with scenarios agrees with the model, and is for the best menu" (
  small: SmallMarket,
  drawn: SmallScenarios,
  scope: SmallScope,
) with scenarios {
  expect_best_report(drawn.add_to(small.build()), scope.build())
}

test "a small market's report with a limit agrees with the model, and is for the best menu" (
  small: SmallMarket,
  drawn: SmallScenarios,
  scope: SmallScope,
  max_change: limit.Percent,
) with scenarios {
  expect_best_report(each(small.build(), drawn.add_to(small.build())), scope.limited_to(max_change))
}

test "adding a last tier that's worth nothing never changes the report" (
  small: SmallMarket,
  drawn: SmallScenarios,
  small_scope: SmallScope,
  max_change: limit.Percent,
  ends: [samples.LargeGb?; 5],
) with scenarios {
  market = each(small.build(), drawn.add_to(small.build()))
  var padded = copy market
  for at, edit group in padded.groups {
    group.values = group.values + [Tier { up_to_gb: ends[at] else continue, per_gb: 0 }]
  }

  scope = each(small_scope.build(), small_scope.limited_to(max_change))
  with_tool(() => { expect run_on(padded, scope) == run_on(market, scope) })
}

fn expect_true_report(market: Market, scope: Scope) {
  with_tool(() => {
    run = run_on(market, scope)
    expect run.exit_code == 0 and run.stderr == ""
    _ = audit.check_report(market, scope, run.stdout)
  })
}

test "a market with any amounts gets a report, which agrees with the model" (
  wide: WideMarket,
  scope: SmallScope,
  max_change: limit.Percent,
) with scenarios {
  expect_true_report(wide.build(), each(scope.build(), scope.limited_to(max_change)))
}

test "a market with any amounts and scenarios gets a report, which agrees with the model" (
  wide: WideMarket,
  drawn: [WideVariation; 3],
  scope: SmallScope,
  max_change: limit.Percent,
) with scenarios {
  var market = wide.build()
  for at, variation in drawn { market.scenarios.push(variation.build("Scenario {at}")) }
  expect_true_report(market, each(scope.build(), scope.limited_to(max_change)))
}
