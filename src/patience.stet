// Tells the analyst that a long search hasn't hung.
import io
import tasks

// Returns the result of the work, which has to wait and not compute on this core. If that takes
// longer than the delay, the notice is printed once on standard error, and the work goes on.
pub fn notify_if_slow<R>(delay: Duration, notice: Str, work: fn() -> R) -> R {
  tasks.cancel_when(work, () => {
    if tasks.sleep(delay) is :woke { io.print_error(notice) }

    // Ending would cancel the work.
    _ = tasks.sleep(forever)
  })
}
