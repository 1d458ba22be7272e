// Puts the results into words and tables.
import printf
import unicode
import ./demand { Choice, Forecast }
import ./market { Bundle, Market }
import ./money

// A menu, and what it's predicted to sell.
type Outcome { menu: [Bundle], forecast: Forecast }

pub fn write(market: Market) -> Text {
  today = Outcome { menu: market.bundles, forecast: demand.forecast(market, market.bundles) }
  [
    "Today's menu\n{menu_table(market, today)}",
    "Who buys what\n{buyers_table(market, today)}",
  ].join("\n")
}

fn menu_table(market: Market, outcome: Outcome) -> Text {
  forecast = outcome.forecast
  var rows: List<List<Text>> = [["Bundle", "Price", "Cost", "Customers", "Margin"]]
  for at, bundle in outcome.menu {
    cost = market.cost(bundle.gb)
    rows.push([
      "{bundle.gb} GB",
      money.format(bundle.price),
      money.format(cost),
      forecast.buyers[at].with_commas(),
      money.format_total(money.times(bundle.price - cost, forecast.buyers[at])),
    ])
  }

  everyone = market.groups.sum(group => group.customers)
  rows.push(["Rivals", "", "", forecast.with_rivals.with_commas()])
  rows.push(["Nothing", "", "", forecast.with_nothing.with_commas()])
  rows.push(["Total", "", "", everyone.with_commas(), money.format_total(forecast.margin)])
  indented_table(rows, [:left, :right, :right, :right, :right])
}

fn buyers_table(market: Market, today: Outcome) -> Text {
  var rows: List<List<Text>> = [["Group", "Customers", "Today", "Surplus"]]
  for at, group in market.groups {
    decision = today.forecast.decisions[at]
    rows.push([
      group.name,
      group.customers.with_commas(),
      offer_name(market, today.menu, decision.choice),
      money.format(decision.surplus),
    ])
  }

  indented_table(rows, [:left, :right, :left, :right])
}

fn offer_name(market: Market, menu: [Bundle], choice: Choice) -> Text {
  match choice {
    :ours(at) => "our {menu[at].gb} GB"
    :rival(at) =>
      "{printf.replace_control_chars(market.rivals[at].name)}'s {market.rivals[at].gb} GB"
    :nothing => "nothing"
  }
}

fn indented_table(rows: [List<Text>], alignments: [unicode.Align]) -> Text {
  unicode.format_table(rows, alignments).lines().map(line => "  {line}\n").join("")
}
