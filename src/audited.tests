// Writes a market's report for a test, and has the model check all of it first.
import ./audit
import ./limit { Percent }
import ./market { Market }
import ./plan
import ./report
import ./search { Keep, Scope }
import ./study { Study }

pub data Report { text: Text }

pub fn report_on(market: Market, add: Int, keep: Keep, max_change: Percent? = none) -> Report {
  study = Study(market)
  scope = Scope { add, keep, max_change }
  text = report.write(study, plan.make(study, scope))
  _ = audit.check_report(market, scope, text)
  Report { text }
}

// What keeps each price from rising, without its heading or its indent.
pub fn Report.reasons(self) -> Text {
  section = @sections().first_where(each => each.starts_with("What keeps each price from rising\n"))
    else panic("the best menu has a bundle")
  section.lines()[1..].map(line => line.trim_prefix("  ")).join("\n")
}

// All that follows "Who buys what", which is the last section that shows only the estimate.
pub fn Report.after_estimate(self) -> Text {
  sections = @sections()
  at = sections.find_where(each => each.starts_with("Who buys what\n"))
    else panic("every report says who buys what")
  sections[at + 1..].join("\n\n")
}

// The verdict, and any lines about what protecting the scenarios gives up.
pub fn Report.last_lines(self) -> Text {
  @sections().last() else panic("a report has a last section")
}

fn Report.sections(self) -> List<Str> { @text.trim_end().split_text("\n\n").list() }
