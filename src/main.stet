// bundles FILE
//
// Reads a market, and prints who buys what.
import cli
import io
import system
import ./input
import ./market { Market }
import ./report

// Prices a menu of prepaid data bundles for the highest margin.
data Options {
  file: cli.FileOrDash,  // the market, as JSON, or - for standard input
}

Options is cli.Cli { file as "FILE" }

fn load(file: cli.FileOrDash) -> Market {
  bytes = io.reader_or_stdin(file.path()).read_all() catch e {
    fail input.Invalid { message: "{e}" }
  }

  input.read_market(bytes.utf8() else fail input.Invalid { message: "the file isn't UTF-8" })
}

fn main() -> u8 {
  options = cli.read<Options>("bundles") catch e { return cli.report(e) }
  loaded = load(options.file) catch e {
    return io.report(2, "bundles: {system.unquoted_line(e.message)}")
  }

  io.write_stdout(report.write(loaded)) catch e {
    return io.report(3, "bundles: the output is incomplete: {e}")
  }

  0
}
