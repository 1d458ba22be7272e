// Reads the analyst's file, and refuses one that contradicts the rules.
import json
import scan
import unicode
import ./market { Market }
import ./menu { Flaw }
import ./scenario { estimate_name, expected_name }

pub data Invalid { message: Text }

pub fn read_market(source: Str) -> Market {
  claim if succeeds { menu.is_legal(result.bundles, result.top_up) }

  var read = json.decode_strict<Market>(source) catch e {
    fail Invalid { message: describe_json_error(source, e) }
  }

  read.bundles.sort_by(bundle => bundle.gb)
  if menu.find_flaw(read.bundles, read.top_up) is some(flaw) {
    fail Invalid { message: describe_flaw(flaw, read) }
  }

  check_groups(read)
  check_scenario_names(read)
  read
}

// A group that was pasted twice would have its customers counted twice.
fn check_groups(read: Market) {
  if read.groups.is_empty() { fail Invalid { message: "there must be at least one group" } }
  var names = Set<Text>()
  for group in read.groups {
    if not names.add(unicode.name_key(group.name)) {
      fail Invalid { message: "the group \"{group.name}\" is listed twice" }
    }
  }
}

// Each row of the report's table of scenarios has a name of its own.
fn check_scenario_names(read: Market) {
  var names = Set<Text>()
  for scenario in read.scenarios {
    key = unicode.name_key(scenario.name)
    if [estimate_name, expected_name].any(taken => unicode.name_key(taken) == key) {
      fail Invalid { message: "a scenario can't be named \"{scenario.name}\"" }
    }

    if not names.add(key) {
      fail Invalid { message: "the scenario \"{scenario.name}\" is listed twice" }
    }
  }
}

fn describe_json_error(source: Str, error: json.Error) -> Text {
  // The library's own message can leave an unknown name out of the path.
  is_in_scenario = error.path.starts_with("scenarios[")
  message = if is_in_scenario { "\"{error.path}\": {error.reason}" } else { "{error}" }

  // An unknown name comes with its line, and so does a syntax error past the first.
  if "{error.reason}".contains("line ") { return message }
  offset = error.offset else return message
  "line {scan.position(source, offset).line}: {message}"
}

fn describe_flaw(flaw: Flaw, read: Market) -> Text {
  match flaw {
    :off_top_up(bundle) => "the {bundle.gb} GB bundle's price, {bundle.price}, isn't a multiple of the {read.top_up} top-up"
    :same_size(bundle) => "the {bundle.gb} GB bundle is listed twice"
    :not_dearer(smaller, larger) =>
      "the {larger.gb} GB bundle must cost more than the {smaller.gb} GB bundle"
  }
}
