// bundles FILE [--add N] [--keep prices|sizes|nothing] [--max-change N]
//
// Reads a market, and prints the menu with the greatest expected margin.
import cli
import io
import system
import ./input
import ./limit
import ./market { Market }
import ./plan
import ./report
import ./search { Scope }
import ./study { Study }
import ./warnings

// The plan is for the market that was read and the options that were given, and it's that plan's
// report that's printed.
claim before Study.new(market) {
  any cli.read<Options>(_, _, _, _, _) returned options { load(options.file) returned market }
}

claim before plan.make(studied, scope) {
  Study.new(_) returned studied and any cli.read<Options>(_, _, _, _, _) returned options {
    scope.add == options.add
      and scope.keep == options.keep
      and scope.max_change == options.max_change
  }
}

claim before report.write(studied, made) { plan.make(studied, _) returned made }

claim before io.write_stdout(printed) {
  any report.write(_, _) returned text { printed == text.bytes }
}

// Prices a menu of prepaid data bundles for the highest margin.
data Options {
  file: cli.FileOrDash,        // the market, as JSON, or - for standard input
  add: search.Count = 1,       // how many more bundles than today's the menu may have
  keep: search.Keep = :sizes,  // what stays as it is in today's bundles
  max_change: limit.Percent?,  // the most that each of today's prices may rise or fall, in percent
}

Options is cli.Cli { file as "FILE", keep as "--keep" }

fn load(file: cli.FileOrDash) -> Market {
  bytes = io.reader_or_stdin(file.path()).read_all() catch e {
    fail input.Invalid { message: "{e}" }
  }

  input.read_market(bytes.utf8() else fail input.Invalid { message: "the file isn't UTF-8" })
}

fn main() -> u8 {
  options = cli.read<Options>("bundles") catch e { return cli.report(e) }
  loaded = load(options.file) catch e {
    return io.report(2, "bundles: {system.unquoted_line(e.message)}")
  }

  study = Study(loaded)
  scope = Scope { add: options.add, keep: options.keep, max_change: options.max_change }
  made = warnings.warn_if_slow(study, scope, () => plan.make(study, scope))
  io.write_stdout(report.write(study, made)) catch e {
    return io.report(3, "bundles: the output is incomplete: {e}")
  }

  0
}
