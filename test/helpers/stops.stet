// The two ways to stop a task, which a run has to treat alike.

import tasks

pub type Stop = deadline | cancel

// Calls `run`, and stops it once the time has passed.
pub fn Stop.after<T>(self, time: Duration, run: fn() -> T) -> T {
  match self {
    :deadline => tasks.limit_waits(time, run)
    :cancel => tasks.cancel_when(run, () => { _ = tasks.sleep(time) })
  }
}
