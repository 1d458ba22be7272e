// Tells the analyst that a slow search hasn't hung, and how to speed it up.
import cores
import io
import tasks
import ./plan { Plan }
import ./search { Scope }
import ./study { Study }

// Past this, even a small market takes several seconds, and each added bundle multiplies that.
const many_sets = 100_000

const long_search = 10s

// Returns the plan, and prints at most one line on standard error. That's at the start if there are
// many sets of sizes to price, or else once the search has run for a long time.
pub fn warn_if_slow(study: Study, scope: Scope, make_plan: pure fn() -> Plan) -> Plan {
  if search.has_more_sets_than(study, scope, many_sets) {
    io.print_error(
      "bundles: pricing over {many_sets.with_commas()} sets of sizes, which may be slow. "
        + "To speed it up, list fewer \"sizes\" or lower --add."
    )

    return make_plan()
  }

  notice = "bundles: still searching. To speed it up, list fewer \"sizes\", groups or scenarios, "
    + "lower --add, or set a tight --max-change."
  notify_if_slow(long_search, notice, () => {
    cores.compute(make_plan) else panic("nothing cancels the search")
  })
}

// Returns the result of the work. If that takes longer than the delay, the notice is printed once
// on standard error, and the work goes on.
//
// The timer is a task on the same thread as the work, and only gets a turn while the work is
// waiting. So work that computes has to do that on another thread, by `cores.compute`, or no notice
// comes.
fn notify_if_slow<R>(delay: Duration, notice: Str, work: fn() -> R) -> R {
  tasks.cancel_when(work, () => {
    if tasks.sleep(delay) is :woke { io.print_error(notice) }

    // Ending would cancel the work.
    _ = tasks.sleep(forever)
  })
}
