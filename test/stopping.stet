// Stops runs whose handlers only compute, and offers that never wait. That takes the real clock,
// since a test's clock only moves at a wait. It panics if a run isn't stopped, or loses its mail.

import muting { Context, Limits, Report, RunOptions, Runtime }
import tasks

locked port Workers = muting.Crew<Bool, ()>

// This is many seconds of work, and only ends a run that missed its deadline or its cancel.
const options = RunOptions { max_messages: 1_000_000_000, keeps_messages: false }

fn tick(edit yields: Bool, take _message: (), edit context: Context<()>) {
  if yields { _ = tasks.yield_now() }
  context.send(context.me, ())
}

fn ticker(yields: Bool) -> Runtime<Bool, ()> {
  var runtime = Runtime<Bool, ()>.new()
  runtime.send(runtime.spawn(yields), ())
  runtime
}

fn run_ticker(yields: Bool) -> Report<()> {
  var runtime = ticker(yields)
  runtime.run(tick, options)
}

fn work_on_ticker() -> Report<()> {
  with Workers = muting.Crew.new(ticker(yields: false), options) {
    muting.work(Workers, tick)
    Workers.finish().1
  }
}

fn cancel_soon(run: fn() -> Report<()>) -> Report<()> {
  tasks.cancel_when(run, () => { _ = tasks.sleep(20ms) })
}

fn check(name: Str, report: Report<()>) {
  if not report.was_interrupted or report.processed_count == options.max_messages {
    panic("{name} didn't stop the run")
  }

  if report.waiting != 1 { panic("{name} lost or repeated a message") }
  Console.print("{name} stopped the run after {report.processed_count.with_commas()} messages")
}

// Each of these offers finds room, so none of them waits.
fn check_cancel_of_offers() {
  most = 100_000_000
  var runtime = Runtime<Bool, ()>.new()
  actor = runtime.spawn(false, Limits { intake_limit: most })
  with Workers = muting.Crew.new(runtime, is_open: true) {
    report = cancel_soon(() => {
      for _ in 0..most {
        if muting.offer(Workers, actor, ()) is :refused(_) { break }
      }

      Workers.finish().1
    })

    if report.waiting_jobs == most { panic("a cancel didn't stop the offers") }
    Console.print("a cancel stopped the offers after {report.waiting_jobs.with_commas()} jobs")
  }
}

fn main() {
  check("a deadline for `run`", tasks.limit_waits(20ms, () => run_ticker(yields: false)))
  check("a deadline for a worker", tasks.limit_waits(20ms, work_on_ticker))
  check("a cancel of `run`, whose handler yields,", cancel_soon(() => run_ticker(yields: true)))
  check("a cancel of a worker", cancel_soon(work_on_ticker))
  check_cancel_of_offers()
}
