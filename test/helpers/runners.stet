// Runs a runtime with `run` or with a crew, and gets it back, so that one test can try both.
//
// A port that's made from a `Crew` can't be generic. So each file declares one for its own types,
// and gives `drive` the closure that provides it:
//
//     runner.drive(edit runtime, handle, options, (take crew, workers) => {
//       with Workers = crew { work_and_finish(Workers, workers, handle) }
//     })

import cores
import muting { Context, Crew, Report, RunOptions, Runtime }

// A crew has this many workers, each on its own thread.
pub type Runner = run | crew(Int)

pub const on_one_thread: List<Runner> = [:run, :crew(1)]

pub fn Runner.drive<State: Copy + Owned, Message: Copy + Owned>(
  self,
  edit runtime: Runtime<State, Message>,
  handle: fn(edit State, take Message, edit Context<Message>),
  options: RunOptions,
  run_crew: fn(take Crew<State, Message>, Int) -> (Runtime<State, Message>, Report<Message>),
) -> Report<Message> {
  :crew(workers) = self else return runtime.run(handle, options)
  (finished, report) = run_crew(Crew.new(replace(edit runtime, Runtime.new()), options), workers)
  runtime = finished
  report
}

pub fn work_and_finish<State: Copy + Owned, Message: Copy + Owned>(
  crew: port Crew<State, Message>,
  workers: Int,
  handle: concurrent fn(edit State, take Message, edit Context<Message>),
) -> (Runtime<State, Message>, Report<Message>) {
  cores.each(workers, _ => muting.work(crew, handle))
  crew.finish()
}
