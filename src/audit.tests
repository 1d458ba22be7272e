// Reads the menus out of a printed report, and checks all that it says about them against the
// model.
import ./market { Bundle, Group, Market }
import ./model { Offer, Scenario }
import ./money { Money }
import ./search { Scope }

// Returns the best menu, as it was printed.
pub fn check_report(market: Market, scope: Scope, report: Str) -> List<Bundle> {
  sections = report.split_text("\n\n").map(section => section.lines())
  today = check_menu(market, "Today's menu", sections[0])
  best = check_menu(market, "Best menu", sections[1])
  expect today == market.bundles and model.is_in_scope(market, scope, best)
  check_buyers(market, best, sections[2])
  expect model.first_unprotected(market, best) is none
  tables = if market.scenarios.is_empty() { 3 } else { 5 }
  if not market.scenarios.is_empty() {
    check_margins(market, best, sections[3])
    check_purchases(market, best, sections[4])
  }

  expect sections.size == tables + if best.is_empty() { 1 } else { 2 }
  if not best.is_empty() { check_temptations(market, scope, best, sections[tables]) }

  margin = model.expected_margin(market, best)
  gain = margin - model.expected_margin(market, today)
  earns = if market.scenarios.is_empty() { "earns" } else { "earns an expected" }
  verdict = sections[sections.size - 1][0]
  if best == today {
    expect verdict == "No allowed menu earns more than today's."
  } else {
    expect gain > 0
    expect verdict
      == "The best menu {earns} {rounded(margin)}, which is {rounded(gain)} more than today's."
  }

  // What any further lines say is left to `check_given_up`, which has to try every menu.
  if market.scenarios.is_empty() { expect sections[sections.size - 1].size == 1 }
  best
}

// Checks the lines after the verdict, given every menu that's in scope.
pub fn check_given_up(market: Market, best: [Bundle], menus: [List<Bundle>], report: Str) {
  printed = report.split_text("\n\n").last()?.lines() else panic("a report has a last section")
  margins = menus.map(menu => model.expected_margin(market, menu))
  most = margins.max() else panic("today's menu is in scope")
  gain = most - model.expected_margin(market, best)
  if gain == 0 {
    expect printed.size == 1
    return
  }

  expect printed.size > 2
  expect printed[1]
    == "Letting a scenario earn less than today would add an expected {rounded(gain)}."
  var endings = List<Text>()
  for at, menu in menus {
    if margins[at] == most { endings.push_unique(losses(market, menu).join("\n")) }
  }

  expect endings.has(printed[2..].join("\n"))
}

fn losses(market: Market, menu: [Bundle]) -> List<Text> {
  model.scenarios(market).filter_map(scenario => {
    loss = model.margin(scenario, market.bundles) - model.margin(scenario, menu)
    if loss > 0 {
      "  {scenario.name} would earn {amount(loss)} less than today."
    } else {
      none
    }
  })
}

fn check_menu(market: Market, title: Str, lines: [Str]) -> List<Bundle> {
  expect lines[0] == title and cells(lines[1]) == "Bundle|Price|Cost|Customers|Margin"
  rows = lines[2..].map(line => cells(line))
  menu = rows[..rows.size - 3].map(row => read_bundle(row))
  expect model.is_legal(market, menu) and menu == menu.sorted_by(bundle => bundle.gb)

  estimate = model.estimate(market)
  for at, bundle in menu {
    cost = model.cost(market, bundle.gb)
    buyers = customers_who(estimate, menu, offer => name_of(offer) == "our {bundle.gb} GB")
    margin = i128(buyers) * (bundle.price.units - cost)
    note = match market.bundles.first_where(today => today.gb == bundle.gb) {
      none => "|new"
      some(today) if today != bundle => "|was {amount(today.price.units)}"
      else => ""
    }

    expect rows[at]
      == "{bundle.gb} GB|{amount(bundle.price.units)}|{amount(cost)}|{buyers.with_commas()}|{amount(margin)}{note}"
  }

  with_rivals = customers_who(estimate, menu, offer => offer.rival is not none)
  with_nothing = customers_who(estimate, menu, offer => offer.gb == 0)
  everyone = market.groups.sum(group => group.customers)
  expect rows[menu.size] == "Rivals|{with_rivals.with_commas()}"
  expect rows[menu.size + 1] == "Nothing|{with_nothing.with_commas()}"
  expect rows[menu.size + 2]
    == "Total|{everyone.with_commas()}|{amount(model.margin(estimate, menu))}"
  menu
}

fn check_buyers(market: Market, best: [Bundle], lines: [Str]) {
  expect lines[0] == "Who buys what"
    and cells(lines[1]) == "Group|Customers|Today|Best menu|Surplus"
  expect lines.size == 2 + market.groups.size
  estimate = model.estimate(market)
  for at, group in market.groups {
    before = model.purchase(estimate, market.bundles, group)
    after = model.purchase(estimate, best, group)
    surplus = amount(model.surplus(estimate, group, after))
    expect cells(lines[2 + at])
      == "{group.name}|{group.customers.with_commas()}|{name_of(before)}|{name_of(after)}|{surplus}{movement(before, after)}"
  }
}

fn movement(before: Offer, after: Offer) -> Str {
  if before.margin is none {
    return if after.margin is none { "" } else { "|won" }
  }

  if after.margin is none { return "|lost" }
  if after.gb == before.gb {
    ""
  } else if after.gb < before.gb {
    "|trades down"
  } else {
    "|trades up"
  }
}

fn check_margins(market: Market, best: [Bundle], lines: [Str]) {
  var expected: List<Text> = ["Margin in each scenario", "Scenario|Chance|Today|Best menu|Gain"]
  for scenario in model.scenarios(market) {
    before = model.margin(scenario, market.bundles)
    after = model.margin(scenario, best)
    expected.push(
      "{scenario.name}|{scenario.chance}%|{amount(before)}|{amount(after)}|{amount(after - before)}"
    )
  }

  before = model.expected_margin(market, market.bundles)
  after = model.expected_margin(market, best)
  expected.push("Expected|100%|{rounded(before)}|{rounded(after)}|{rounded(after - before)}")
  expect lines.map(line => cells(line)) == expected
}

fn check_purchases(market: Market, best: [Bundle], lines: [Str]) {
  scenarios = model.scenarios(market)
  var expected: List<Text> = ["Who buys what in each scenario"]
  expected.push("Group|{scenarios.map(scenario => scenario.name).join("|")}")
  for at, group in market.groups {
    offers = scenarios.map(each => name_of(model.purchase(each, best, group)))
    expected.push("{group.name}|{offers.join("|")}")
  }

  expect lines.map(line => cells(line)) == expected
}

fn check_temptations(market: Market, scope: Scope, menu: [Bundle], lines: [Str]) {
  headings = lines[1..].filter(line => not line.starts_with("    "))
  expect headings.size == menu.size
  scenarios = model.scenarios(market)
  margin = if market.scenarios.is_empty() { "the margin" } else { "the expected margin" }
  var expected: List<Text> = ["What keeps each price from rising"]
  for at, bundle in menu {
    is_kept = scope.keep is :prices and market.bundles.any(today => today.gb == bundle.gb)
    is_capped =
      not model.is_within_limit(market, scope, bundle.gb, bundle.price.units + market.top_up.units)
    wording = if is_kept { "kept at" } else if is_capped { "capped at" } else { "at" }
    heading = "  {bundle.gb} GB {wording} {amount(bundle.price.units)}"
    if not model.sells(market, menu, bundle.gb) {
      expected.push("{heading}: nobody buys it.")
      continue
    }

    // Somebody leaves at the printed price, and nobody does a top-up below it.
    price = read_money(headings[at].split_text(": at ").list()[1].cut_text(", ").0)
    expect price > bundle.price and price.units % market.top_up.units == 0
    expect scenarios.any(each => not who_leaves(each, menu, at, price).is_empty())
    expect scenarios.all(each => who_leaves(each, menu, at, price - market.top_up).is_empty())

    // A price that's free to rise is as high as it can be, and raising it would gain nothing.
    raised = with_price(menu, at, price)
    change = model.expected_margin(market, raised) - model.expected_margin(market, menu)
    is_legal = model.is_legal(market, raised)
    unprotected = model.first_unprotected(market, raised)
    if not is_kept and not is_capped {
      expect price == bundle.price + market.top_up
      expect change <= 0 or not is_legal or unprotected is not none
    }

    // If a rise would lose margin anyway, then it isn't the order of prices that prevents it.
    effect = if change < 0 {
      "{margin} would fall by {rounded(-change)}"
    } else if not is_legal {
      "it would cost as much as {menu[at + 1].gb} GB, which isn't allowed"
    } else if unprotected is some(name) {
      "{name} would earn less than today, which isn't allowed"
    } else if change == 0 {
      "{margin} would stay the same"
    } else {
      "{margin} would rise by {rounded(change)}"
    }

    expected.push("{heading}: at {amount(price.units)}, {effect}.")
    sold = menu.filter(each => model.sells(market, menu, each.gb))
    for scenario in scenarios {
      label = if market.scenarios.is_empty() { "" } else { "{scenario.name}: " }
      for group in who_leaves(scenario, menu, at, price) {
        after = model.purchase(scenario, raised, group)
        who = "{group.name} ({group.customers.with_commas()})"
        expected.push("    {label}{who} would {move_from(bundle, after)}.")
        if after.margin is not none and sold.all(each => each.gb != after.gb) {
          expected.push(line_without_unsold(scenario, sold, bundle, group))
        }
      }
    }
  }

  expect lines.join("\n") == expected.join("\n")
}

// The groups that would choose differently if one bundle had this price.
fn who_leaves(scenario: Scenario, menu: [Bundle], at: Size, price: Money) -> List<Group> {
  scenario.market.groups.filter(group => {
    name_of(model.purchase(scenario, with_price(menu, at, price), group))
      != name_of(model.purchase(scenario, menu, group))
  })
}

// Finds the group's leaving price among the bundles that sell by bisection, since there may be too
// many top-ups to try each.
fn line_without_unsold(scenario: Scenario, sold: [Bundle], bundle: Bundle, group: Group) -> Text {
  at = sold.find(bundle) else panic("a bundle with a temptation sells")
  var stays = 0, leaves = money.max_price.units / scenario.market.top_up.units
  while leaves - stays > 1 {
    middle = (stays + leaves) / 2
    offer = model.purchase(scenario, with_price(sold, at, scenario.market.top_up * middle), group)
    if name_of(offer) == "our {bundle.gb} GB" { stays = middle } else { leaves = middle }
  }

  price = scenario.market.top_up * leaves
  action = move_from(bundle, model.purchase(scenario, with_price(sold, at, price), group))
  "      Without the bundles that nobody buys, at {amount(price.units)} they would {action}."
}

fn move_from(bundle: Bundle, to: Offer) -> Text {
  action = if to.margin is not none {
    if to.gb < bundle.gb { "trade down to" } else { "trade up to" }
  } else if to.rival is not none {
    "switch to"
  } else {
    "buy"
  }

  "{action} {name_of(to)}"
}

fn with_price(menu: [Bundle], at: Size, price: Money) -> List<Bundle> {
  menu.map(bundle => if bundle == menu[at] { Bundle { ..bundle, price } } else { bundle })
}

fn customers_who(scenario: Scenario, menu: [Bundle], buys: fn(Offer) -> Bool) -> Int {
  scenario.market.groups.sum(group => if buys(model.purchase(scenario, menu, group)) {
    group.customers
  } else {
    0
  })
}

fn name_of(offer: Offer) -> Text {
  if offer.rival is some(rival) { return "{rival}'s {offer.gb} GB" }
  if offer.gb == 0 { "nothing" } else { "our {offer.gb} GB" }
}

// A table's row, with a bar in place of each gap between its cells.
fn cells(line: Str) -> Text {
  line.split_text("  ").map(cell => cell.trim()).filter(cell => not cell.is_empty()).join("|")
}

fn read_bundle(row: Str) -> Bundle {
  [size, price, ..] = row.split('|').list() else panic("a bundle's row has a size and a price")
  Bundle {
    gb: size.trim_suffix(" GB").to_int() else panic("a size is a number"),
    price: read_money(price),
  }
}

fn read_money(text: Str) -> Money {
  Money.units(text.replace(",", "").replace(".", "").to_int() else panic("a price is a number"))
}

fn rounded(ten_thousandths: i128) -> Text {
  nearest = ten_thousandths.abs() / 100 + Int(ten_thousandths.abs() % 100 >= 50)
  amount(if ten_thousandths < 0 { -nearest } else { nearest })
}

// Writes hundredths from the last digit to the first, which isn't how the program does it.
fn amount(hundredths: i128) -> Text {
  if hundredths < 0 { return "-{amount(-hundredths)}" }
  var text = "", rest = hundredths, place = 0
  while rest > 0 or place < 3 {
    separator = if place == 2 { "." } else if place % 3 == 2 { "," } else { "" }
    text = "{rest % 10}{separator}{text}"
    rest /= 10
    place += 1
  }

  text
}
