// Shows what a deadline does to a handler that waits. README.md quotes these numbers.

import muting { Context, Runtime }
import sim
import tasks

locked port Workers = muting.Crew<Int, ()>

// A letter takes a second to send, and isn't sent if that wait is cut short.
fn mail(edit sent: Int, is_shielded: Bool) {
  wait = if is_shielded { tasks.uncanceled(5s, () => tasks.sleep(1s)) } else { tasks.sleep(1s) }
  if wait is :woke { sent += 1 }
}

// Gives a mailer 100 letters and 1.5 s. Returns how many were processed, and how many were sent.
fn processed_and_sent(uses_crew: Bool, is_shielded: Bool) -> (Int, Int) {
  sim.set_max_delay(0ms)
  var runtime = Runtime<Int, ()>.new()
  mailer = runtime.spawn(0)
  for _ in 0..100 { runtime.send(mailer, ()) }

  report = if uses_crew {
    with Workers = muting.Crew.new(runtime) {
      tasks.limit_waits(1500ms, () => {
        muting.work(Workers, (edit sent, take _, edit _) => mail(edit sent, is_shielded))
      })

      (finished, report) = Workers.finish()
      runtime = finished
      report
    }
  } else {
    tasks.limit_waits(1500ms, () => {
      runtime.run((edit sent, take _, edit _) => mail(edit sent, is_shielded))
    })
  }

  expect report.processed_count + report.waiting == 100
  (report.processed_count, runtime.state(mailer))
}

test "after a deadline, a worker ends its turn and `run` ends its run, with every wait cut short" {
  expect processed_and_sent(uses_crew: true, is_shielded: false) == (16, 1)
  expect processed_and_sent(uses_crew: false, is_shielded: false) == (100, 1)
}

test "a handler that shields its waits sends every letter that is processed" {
  expect processed_and_sent(uses_crew: true, is_shielded: true) == (16, 16)
  expect processed_and_sent(uses_crew: false, is_shielded: true) == (100, 100)
}
