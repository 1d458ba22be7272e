// Whole runs of the command, each with all that it prints.
import server/scenarios { CommandResult, run_command }
import ./main

// The market is both in market.json and on standard input.
fn expect_run(arguments: Str, market: Str, expected: CommandResult) {
  scenarios.run(main.main, autostart: false, files: [("market.json", market.bytes)], () => {
    expect run_command(arguments, input: market) == expected
  })
}

test "today's bundles may come in any order, and one that's in the way is priced out"
    with scenarios {
  market = `{"top_up": 1, "cost_per_gb": 0.25, "cost_per_bundle": 0.4,`
    + ` "bundles": [{"gb": 10, "price": 25}, {"gb": 3, "price": 4}],`
    + ` "groups": [`
    + `  {"name": "Light", "customers": 10, "values": [{"up_to_gb": 3, "per_gb": 2}]},`
    + `  {"name": "Heavy", "customers": 100, "values": [{"up_to_gb": 10, "per_gb": 3}]}]}`
  report = """
    Today's menu
      Bundle   Price  Cost  Customers    Margin
      3 GB      4.00  1.15         10     28.50
      10 GB    25.00  2.90        100  2,210.00
      Rivals                        0
      Nothing                       0
      Total                       110  2,238.50

    Best menu
      Bundle   Price  Cost  Customers    Margin
      3 GB      9.00  1.15          0      0.00  was 4.00
      10 GB    30.00  2.90        100  2,710.00  was 25.00
      Rivals                        0
      Nothing                      10
      Total                       110  2,710.00

    Who buys what
      Group  Customers  Today      Best menu  Surplus
      Light         10  our 3 GB   nothing       0.00  lost
      Heavy        100  our 10 GB  our 10 GB     0.00

    What keeps each price from rising
      3 GB at 9.00: nobody buys it.
      10 GB at 30.00: at 31.00, the margin would fall by 1,925.00.
        Heavy (100) would trade down to our 3 GB.
          Without the bundles that nobody buys, at 31.00 they would buy nothing.

    The best menu earns 2,710.00, which is 471.50 more than today's.

    """
  expect_run("- --add 0", market, CommandResult { stdout: report })
}

test "a market in which nothing sells at a profit gets an empty menu" with scenarios {
  market = `{"top_up": 1, "cost_per_gb": 2,`
    + ` "groups": [{"name": "Light", "customers": 5, "values": [{"up_to_gb": 3, "per_gb": 2}]}]}`
  report = """
    Today's menu
      Bundle   Price  Cost  Customers  Margin
      Rivals                        0
      Nothing                       5
      Total                         5    0.00

    Best menu
      Bundle   Price  Cost  Customers  Margin
      Rivals                        0
      Nothing                       5
      Total                         5    0.00

    Who buys what
      Group  Customers  Today    Best menu  Surplus
      Light          5  nothing  nothing       0.00

    No allowed menu earns more than today's.

    """
  expect_run("market.json --add 2", market, CommandResult { stdout: report })
}

test "a kept price can be held down by the next bundle's, or by nothing" with scenarios {
  market = `{"top_up": 1, "cost_per_gb": 0.5,`
    + ` "bundles": [{"gb": 1, "price": 3}, {"gb": 3, "price": 4}, {"gb": 5, "price": 5}],`
    + ` "groups": [`
    + `  {"name": "Texters", "customers": 200, "values": [{"up_to_gb": 1, "per_gb": 6}]},`
    + `  {"name": "Commuters", "customers": 100, "values": [{"up_to_gb": 3, "per_gb": 2}]},`
    + `  {"name": "Viewers", "customers": 40, "values": [{"up_to_gb": 5, "per_gb": 2}]}]}`
  report = """
    Today's menu
      Bundle   Price  Cost  Customers  Margin
      1 GB      3.00  0.50        200  500.00
      3 GB      4.00  1.50        100  250.00
      5 GB      5.00  2.50         40  100.00
      Rivals                        0
      Nothing                       0
      Total                       340  850.00

    Best menu
      Bundle   Price  Cost  Customers  Margin
      1 GB      3.00  0.50        200  500.00
      3 GB      4.00  1.50        100  250.00
      5 GB      5.00  2.50         40  100.00
      Rivals                        0
      Nothing                       0
      Total                       340  850.00

    Who buys what
      Group      Customers  Today     Best menu  Surplus
      Texters          200  our 1 GB  our 1 GB      3.00
      Commuters        100  our 3 GB  our 3 GB      2.00
      Viewers           40  our 5 GB  our 5 GB      5.00

    What keeps each price from rising
      1 GB kept at 3.00: at 4.00, it would cost as much as 3 GB, which isn't allowed.
        Texters (200) would trade up to our 3 GB.
      3 GB kept at 4.00: at 5.00, it would cost as much as 5 GB, which isn't allowed.
        Commuters (100) would trade up to our 5 GB.
      5 GB kept at 5.00: at 9.00, the margin would stay the same.
        Viewers (40) would trade down to our 3 GB.

    No allowed menu earns more than today's.

    """
  expect_run("market.json --add 0 --keep prices", market, CommandResult { stdout: report })
}

test "names that differ only in a direction mark are accepted, and the first rival wins a tie"
    with scenarios {
  market = `{"top_up": 1, "cost_per_gb": 1,`
    + ` "bundles": [{"gb": 5, "price": 12}],`
    + ` "rivals": [`
    + `  {"name": "Or\u001bbit", "gb": 2, "price": 2},`
    + `  {"name": "Zip", "gb": 1, "price": 1},`
    + `  {"name": "Nova", "gb": 5, "price": 12}],`
    + ` "groups": [`
    + `  {"name": "Texters", "customers": 300, "values": [{"up_to_gb": 2, "per_gb": 1}]},`
    + `  {"name": "Texters\u200f", "customers": 100, "values": [{"up_to_gb": 5, "per_gb": 3}]}]}`
  report = """
    Today's menu
      Bundle   Price  Cost  Customers  Margin
      5 GB     12.00  5.00          0    0.00
      Rivals                      400
      Nothing                       0
      Total                       400    0.00

    Best menu
      Bundle   Price  Cost  Customers  Margin
      5 GB     11.00  5.00        100  600.00  was 12.00
      Rivals                      300
      Nothing                       0
      Total                       400  600.00

    Who buys what
      Group    Customers  Today          Best menu      Surplus
      Texters        300  Or�bit's 2 GB  Or�bit's 2 GB     0.00
      Texters        100  Or�bit's 2 GB  our 5 GB          4.00  won

    What keeps each price from rising
      5 GB at 11.00: at 12.00, the margin would fall by 600.00.
        Texters (100) would switch to Or�bit's 2 GB.

    The best menu earns 600.00, which is 600.00 more than today's.

    """
  expect_run("market.json --add 0", market, CommandResult { stdout: report })
}

test "a limit stops at the whole top-ups within it, both up and down" with scenarios {
  market = `{"top_up": 1, "cost_per_gb": 0,`
    + ` "bundles": [{"gb": 1, "price": 10}, {"gb": 5, "price": 20}],`
    + ` "groups": [`
    + `  {"name": "Thrifty", "customers": 1000, "values": [{"up_to_gb": 1, "per_gb": 8.5}]},`
    + `  {"name": "Texters", "customers": 100, "values": [{"up_to_gb": 1, "per_gb": 9}]},`
    + `  {"name": "Viewers", "customers": 2,`
    + `   "values": [{"up_to_gb": 1, "per_gb": 9}, {"up_to_gb": 5, "per_gb": 6}]}]}`
  report = """
    Today's menu
      Bundle   Price  Cost  Customers  Margin
      1 GB     10.00  0.00          0    0.00
      5 GB     20.00  0.00          2   40.00
      Rivals                        0
      Nothing                   1,100
      Total                     1,102   40.00

    Best menu
      Bundle   Price  Cost  Customers  Margin
      1 GB      9.00  0.00        100  900.00  was 10.00
      5 GB     23.00  0.00          2   46.00  was 20.00
      Rivals                        0
      Nothing                   1,000
      Total                     1,102  946.00

    Who buys what
      Group    Customers  Today     Best menu  Surplus
      Thrifty      1,000  nothing   nothing       0.00
      Texters        100  nothing   our 1 GB      0.00  won
      Viewers          2  our 5 GB  our 5 GB     10.00

    What keeps each price from rising
      1 GB at 9.00: at 10.00, the margin would fall by 900.00.
        Texters (100) would buy nothing.
      5 GB capped at 23.00: at 34.00, the margin would fall by 28.00.
        Viewers (2) would trade down to our 1 GB.

    The best menu earns 946.00, which is 906.00 more than today's.

    """
  expect_run("market.json --add 0 --max-change 15", market, CommandResult { stdout: report })
}

test "a bundle is added for a gain that's too small to print" with scenarios {
  market = `{"top_up": 0.01, "cost_per_gb": 0,`
    + ` "rivals": [{"name": "Zip", "gb": 1, "price": 0}],`
    + ` "groups": [{"name": "Idle", "customers": 1, "values": [{"up_to_gb": 1, "per_gb": 0.01}]}],`
    + ` "scenarios": [{"name": "Zip leaves", "chance": 1, "rivals": []}]}`
  report = """
    Today's menu
      Bundle   Price  Cost  Customers  Margin
      Rivals                        1
      Nothing                       0
      Total                         1    0.00

    Best menu
      Bundle   Price  Cost  Customers  Margin
      1 GB      0.01  0.00          0    0.00  new
      Rivals                        1
      Nothing                       0
      Total                         1    0.00

    Who buys what
      Group  Customers  Today       Best menu   Surplus
      Idle           1  Zip's 1 GB  Zip's 1 GB     0.01

    Margin in each scenario
      Scenario    Chance  Today  Best menu  Gain
      Estimate       99%   0.00       0.00  0.00
      Zip leaves      1%   0.00       0.01  0.01
      Expected      100%   0.00       0.00  0.00

    Who buys what in each scenario
      Group  Estimate    Zip leaves
      Idle   Zip's 1 GB  our 1 GB

    What keeps each price from rising
      1 GB at 0.01: at 0.02, the expected margin would fall by 0.00.
        Zip leaves: Idle (1) would buy nothing.

    The best menu earns an expected 0.00, which is 0.00 more than today's.

    """
  expect_run("market.json", market, CommandResult { stdout: report })
}

test "a price that isn't a multiple of the top-up is refused" with scenarios {
  market = `{"top_up": 1, "cost_per_gb": 0.25, "cost_per_bundle": 0.4,`
    + ` "bundles": [{"gb": 3, "price": 4.99}],`
    + ` "groups": [`
    + `  {"name": "Light", "customers": 10, "values": [{"up_to_gb": 3, "per_gb": 2}]},`
    + `  {"name": "Heavy", "customers": 100, "values": [{"up_to_gb": 10, "per_gb": 3}]}]}`
  message = "the 3 GB bundle's price, 4.99, isn't a multiple of the 1.00 top-up"
  expect_run("market.json", market, CommandResult { exit_code: 2, stderr: "bundles: {message}\n" })
}

test "a scenario can't take the name of the report's last row" with scenarios {
  market = `{"top_up": 1, "cost_per_gb": 0.25, "cost_per_bundle": 0.4,`
    + ` "bundles": [{"gb": 10, "price": 25}, {"gb": 3, "price": 4}],`
    + ` "groups": [`
    + `  {"name": "Light", "customers": 10, "values": [{"up_to_gb": 3, "per_gb": 2}]},`
    + `  {"name": "Heavy", "customers": 100, "values": [{"up_to_gb": 10, "per_gb": 3}]}],`
    + ` "scenarios": [{"name": " expected", "chance": 10}]}`
  message = `a scenario can't be named " expected"`
  expect_run("market.json", market, CommandResult { exit_code: 2, stderr: "bundles: {message}\n" })
}
