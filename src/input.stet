// Reads the analyst's file, and refuses one that contradicts the rules.
import json
import scan
import unicode
import ./market { Market }
import ./menu { Flaw }

pub data Invalid { message: Text }

pub fn read_market(source: Str) -> Market {
  claim if succeeds { menu.is_legal(result.bundles, result.top_up) }

  var read = json.decode_strict<Market>(source) catch e {
    fail Invalid { message: describe_json_error(source, e) }
  }

  read.bundles.sort_by(bundle => bundle.gb)
  if menu.find_flaw(read.bundles, read.top_up) is some(flaw) {
    fail Invalid { message: describe_flaw(flaw, read) }
  }

  check_groups(read)
  read
}

// A group that was pasted twice would have its customers counted twice.
fn check_groups(read: Market) {
  if read.groups.is_empty() { fail Invalid { message: "there must be at least one group" } }
  var names = Set<Text>()
  for group in read.groups {
    if not names.add(unicode.name_key(group.name)) {
      fail Invalid { message: "the group \"{group.name}\" is listed twice" }
    }
  }
}

fn describe_json_error(source: Str, error: json.Error) -> Text {
  message = "{error}"

  // An unknown name comes with its line, and so does a syntax error past the first.
  if "{error.reason}".contains("line ") { return message }
  offset = error.offset else return message
  "line {scan.position(source, offset).line}: {message}"
}

fn describe_flaw(flaw: Flaw, read: Market) -> Text {
  match flaw {
    :off_top_up(bundle) => "the {bundle.gb} GB bundle's price, {bundle.price}, isn't a multiple of the {read.top_up} top-up"
    :same_size(bundle) => "the {bundle.gb} GB bundle is listed twice"
    :not_dearer(smaller, larger) =>
      "the {larger.gb} GB bundle must cost more than the {smaller.gb} GB bundle"
  }
}
