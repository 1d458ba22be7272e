// Puts a plan into words and tables.
import printf
import unicode
import ./demand { Choice }
import ./limit
import ./market { Bundle, Market }
import ./money { Expected }
import ./plan { Plan }
import ./scenario { Scenario, expected_name }
import ./search { Scope }
import ./study { Outcome, Study }
import ./temptation { Departure, Temptation }

// The two menus and "Who buys what" show only the estimate.
pub fn write(study: Study, plan: Plan) -> Text {
  var sections = List<Text>()
  sections.push("Today's menu\n{menu_table(study, plan.today)}")
  sections.push("Best menu\n{menu_table(study, plan.best)}")
  sections.push("Who buys what\n{buyers_table(study, plan)}")
  if study.has_scenarios() {
    sections.push("Margin in each scenario\n{margins_table(study, plan)}")
    sections.push("Who buys what in each scenario\n{purchases_table(study, plan.best)}")
  }

  if not plan.best.menu.is_empty() {
    reasons = List.filled_by(plan.best.menu.size, at => explain_price(study, plan, at))
    sections.push("What keeps each price from rising\n{reasons.join("")}")
  }

  sections.push(verdict(study, plan) + cost_of_protection(study, plan))
  sections.join("\n")
}

fn menu_table(study: Study, outcome: Outcome) -> Text {
  forecast = outcome.in_estimate()
  var rows: List<List<Text>> = [["Bundle", "Price", "Cost", "Customers", "Margin"]]
  for at, bundle in outcome.menu {
    cost = study.estimate().cost(bundle.gb)
    rows.push([
      "{bundle.gb} GB",
      money.format(bundle.price),
      money.format(cost),
      forecast.buyers[at].with_commas(),
      money.format_total(money.times(bundle.price - cost, forecast.buyers[at])),
      difference_from_today(study.market, bundle),
    ])
  }

  everyone = study.market.groups.sum(group => group.customers)
  rows.push(["Rivals", "", "", forecast.with_rivals.with_commas()])
  rows.push(["Nothing", "", "", forecast.with_nothing.with_commas()])
  rows.push(["Total", "", "", everyone.with_commas(), money.format_total(forecast.margin)])
  indented_table(rows, [:left, :right, :right, :right, :right])
}

fn difference_from_today(market: Market, bundle: Bundle) -> Text {
  today = market.bundles.first_where(each => each.gb == bundle.gb) else return "new"
  if today.price == bundle.price { "" } else { "was {money.format(today.price)}" }
}

fn buyers_table(study: Study, plan: Plan) -> Text {
  estimate = study.estimate()
  var rows: List<List<Text>> = [["Group", "Customers", "Today", "Best menu", "Surplus"]]
  for at, group in estimate.groups {
    before = plan.today.in_estimate().decisions[at].choice
    after = plan.best.in_estimate().decisions[at]
    rows.push([
      group.name,
      group.customers.with_commas(),
      offer_name(estimate, plan.today.menu, before),
      offer_name(estimate, plan.best.menu, after.choice),
      money.format(after.surplus),
      movement(our_size(plan.today.menu, before), our_size(plan.best.menu, after.choice)),
    ])
  }

  indented_table(rows, [:left, :right, :left, :left, :right])
}

fn our_size(menu: [Bundle], choice: Choice) -> Int? {
  if choice is :ours(at) { menu[at].gb } else { none }
}

fn movement(gb_before: Int?, gb_after: Int?) -> Str {
  match (gb_before, gb_after) {
    (none, some(_)) => "won"
    (some(_), none) => "lost"
    (some(before), some(after)) if after < before => "trades down"
    (some(before), some(after)) if after > before => "trades up"
    else => ""
  }
}

fn margins_table(study: Study, plan: Plan) -> Text {
  var rows: List<List<Text>> = [["Scenario", "Chance", "Today", "Best menu", "Gain"]]
  for at, scenario in study.scenarios {
    today = plan.today.forecasts[at].margin
    best = plan.best.forecasts[at].margin
    amounts = [today, best, best - today].map(amount => money.format_total(amount))
    rows.push([scenario.name, "{scenario.chance}%"] + amounts)
  }

  today = plan.today.expected_margin
  best = plan.best.expected_margin
  amounts = [today, best, best - today].map(amount => money.format_expected(amount))
  rows.push([expected_name, "100%"] + amounts)
  indented_table(rows, [:left, :right, :right, :right, :right])
}

fn purchases_table(study: Study, outcome: Outcome) -> Text {
  var rows: List<List<Text>> = [["Group"] + study.scenarios.map(scenario => scenario.name)]
  for at, group in study.market.groups {
    var row: List<Text> = [group.name]
    for i, scenario in study.scenarios {
      row.push(offer_name(scenario, outcome.menu, outcome.forecasts[i].decisions[at].choice))
    }

    rows.push(row)
  }

  indented_table(rows, [])
}

fn explain_price(study: Study, plan: Plan, at: Size) -> Text {
  menu = plan.best.menu
  heading = "  {menu[at].gb} GB {price_in_words(study.market, plan.scope, menu[at])}"
  temptation = plan.temptations[at] else return "{heading}: nobody buys it.\n"
  effect = effect_in_words(study, menu.get(at + 1), temptation)
  var text = "{heading}: at {money.format(temptation.price)}, {effect}.\n"
  for i, scenario in study.scenarios {
    label = if study.has_scenarios() { "{printable(scenario.name)}: " } else { "" }
    for departure in temptation.departures[i] {
      text.add("    {label}{departure_in_words(scenario, menu, at, departure)}")
    }
  }

  text
}

fn price_in_words(market: Market, scope: Scope, bundle: Bundle) -> Text {
  price = money.format(bundle.price)
  if scope.keep is :prices and market.bundles.has(bundle) { return "kept at {price}" }
  is_capped = limit.is_capped(bundle, market.bundles, scope.max_change, market.top_up)
  if is_capped { "capped at {price}" } else { "at {price}" }
}

fn effect_in_words(study: Study, next_bundle: read Bundle?, temptation: Temptation) -> Text {
  // A rule only holds this price down if the rise wouldn't lose margin anyway.
  if temptation.margin_change >= 0 {
    if next_bundle is some(larger) and temptation.price >= larger.price {
      return "it would cost as much as {larger.gb} GB, which isn't allowed"
    }

    if temptation.unprotected is some(at) {
      name = printable(study.scenarios[at].name)
      return "{name} would earn less than today, which isn't allowed"
    }
  }

  margin = if study.has_scenarios() { "expected margin" } else { "margin" }
  "the {margin} would {change_in_words(temptation.margin_change)}"
}

fn departure_in_words(
  scenario: Scenario,
  menu: [Bundle],
  from: Size,
  departure: Departure,
) -> Text {
  group = scenario.groups[departure.group]
  name = printable(group.name)
  action = move_in_words(scenario, menu, from, departure.to)
  line = "{name} ({group.customers.with_commas()}) would {action}.\n"
  fallback = departure.fallback else return line
  "{line}      Without the bundles that nobody buys, at {money.format(fallback.price)} they would "
    + "{move_in_words(scenario, menu, from, fallback.to)}.\n"
}

fn move_in_words(scenario: Scenario, menu: [Bundle], from: Size, to: Choice) -> Text {
  action = match to {
    :ours(at) => "trade {if at < from { "down" } else { "up" }} to"
    :rival(_) => "switch to"
    :nothing => "buy"
  }

  "{action} {offer_name(scenario, menu, to)}"
}

fn change_in_words(change: Expected) -> Text {
  if change == 0 { return "stay the same" }
  "{if change < 0 { "fall" } else { "rise" }} by {money.format_expected(change.abs())}"
}

fn verdict(study: Study, plan: Plan) -> Text {
  if plan.best.menu == plan.today.menu { return "No allowed menu earns more than today's.\n" }
  earns = if study.has_scenarios() { "earns an expected" } else { "earns" }
  margin = money.format_expected(plan.best.expected_margin)
  gain = money.format_expected(plan.best.expected_margin - plan.today.expected_margin)
  "The best menu {earns} {margin}, which is {gain} more than today's.\n"
}

fn cost_of_protection(study: Study, plan: Plan) -> Text {
  given_up = plan.given_up else return ""
  gain = money.format_expected(given_up.expected_margin - plan.best.expected_margin)
  var text = "Letting a scenario earn less than today would add an expected {gain}.\n"
  for at, scenario in study.scenarios {
    loss = study.todays_margins[at] - given_up.forecasts[at].margin
    if loss <= 0 { continue }
    name = printable(scenario.name)
    text.add("  {name} would earn {money.format_total(loss)} less than today.\n")
  }

  text
}

fn offer_name(scenario: Scenario, menu: [Bundle], choice: Choice) -> Text {
  match choice {
    :ours(at) => "our {menu[at].gb} GB"
    :rival(at) => "{printable(scenario.rivals[at].name)}'s {scenario.rivals[at].gb} GB"
    :nothing => "nothing"
  }
}

// Cleans a name for a sentence, as `unicode.format_table` does for a cell. Direction marks are
// harmless, and often come with pasted Hebrew or Arabic, so they're left out and not replaced.
fn printable(name: Str) -> Text {
  unmarked = name.replace("\u{200e}", "").replace("\u{200f}", "").replace("\u{61c}", "")
  printf.replace_control_chars(unmarked)
}

fn indented_table(rows: [List<Text>], alignments: [unicode.Align]) -> Text {
  unicode.format_table(rows, alignments).lines().map(line => "  {line.trim_end()}\n").join("")
}
