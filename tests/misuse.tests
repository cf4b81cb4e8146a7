// A caller's mistake has to panic in the call that makes it, before any mail is lost.

import muting { ActorId, Context, RunOptions, Runtime }
import runtime { last_stop }
import sim
import tasks

// Returns the kind of panic that ends `mistake`, which tells a `require` from a call of `panic`.
fn panic_of(mistake: concurrent fn()) -> Text? {
  sim.allow_panics(1)
  tasks.isolated(mistake) catch _ { return last_stop()?.kind }
  none
}

// If the send were accepted, the panic would come later, while a worker holds the crew's lock.
test "a handler can't send to an actor that its runtime doesn't have" {
  is_urgent = each(false, true)
  kind = panic_of(() => {
    var runtime = Runtime<Int, Int>.new()
    runtime.send(runtime.spawn(0), 0)
    _ = runtime.run((edit _, take _, edit context) => {
      if is_urgent { context.send_urgent(ActorId(1), 0) } else { context.send(ActorId(1), 0) }
      panic("the send was accepted")
    })
  })

  expect kind == "Requires"
}

locked port Workers = muting.Crew<Int, Int>

fn take_a_second(edit _state: Int, take _message: Int, edit _context: Context<Int>) {
  _ = tasks.sleep(1s)
}

// The runtime that it gave back would lack the actor's state and mail.
test "a crew can't finish while a worker has a turn" {
  kind = panic_of(() => {
    var runtime = Runtime<Int, Int>.new()
    runtime.send(runtime.spawn(0), 0)
    with Workers = muting.Crew.new(runtime) {
      _ = tasks.all(
        () => muting.work(Workers, take_a_second),
        () => {
          _ = tasks.sleep(500ms)
          _ = Workers.finish()
          panic("the crew finished")
        },
      )
    }
  })

  expect kind == "Requires"
}

// The runtime that it gave back would be empty, and its report would say that no mail is waiting.
test "a crew can't finish twice" {
  kind = panic_of(() => {
    var runtime = Runtime<Int, Int>.new()
    runtime.send(runtime.spawn(0), 0)
    with Workers = muting.Crew.new(runtime) {
      _ = Workers.finish()
      _ = Workers.finish()
    }
  })

  expect kind == "Requires"
}

type Call = work | finish
type Few = Int where 0 <= it <= 3

// Returns how many of three messages each `finish` accounted for.
fn messages_at_each_finish(calls: [Call], options: RunOptions) -> List<Int> {
  var runtime = Runtime<Int, Int>.new(), counts = List<Int>()
  for number in 0..3 { runtime.send(runtime.spawn(0), number) }
  with Workers = muting.Crew.new(runtime, options) {
    for call in calls {
      match call {
        :work => muting.work(Workers, take_a_second)
        :finish => {
          var (finished, report) = Workers.finish()
          counts.push(report.processed_count + finished.run(take_a_second).processed_count)
        }
      }
    }
  }

  counts
}

test "a crew gives back all the mail or refuses, whatever the order of its calls" (
  calls: List<Call>,
  limit: Few?,
) {
  sim.allow_panics(1)
  options = RunOptions { max_messages: limit }
  counts = tasks.isolated(() => messages_at_each_finish(calls, options)) catch _ {
    expect last_stop()?.kind == "Requires" and calls.count(call => call is :finish) > 1
    return
  }

  expect counts.all(count => count == 3)
}

// A panic while the crew's lock was held would end the process, and lose everyone's mail.
test "work for an actor that an open crew doesn't have only stops the task that gave it" {
  is_job = each(false, true)
  var runtime = Runtime<Int, Int>.new()
  actor = runtime.spawn(0)
  with Workers = muting.Crew.new(runtime, is_open: true) {
    kind = panic_of(() => {
      stranger = ActorId(1)
      _ = if is_job {
        muting.offer(Workers, stranger, 0)
      } else {
        muting.post(Workers, stranger, 0)
      }
    })

    expect kind == "Panic" and muting.post(Workers, actor, 0) is :accepted
    (_, report) = Workers.finish()
    expect report.waiting == 1 and report.waiting_jobs == 0
  }
}

test "a closed crew refuses such work without looking at its actor" {
  var runtime = Runtime<Int, Int>.new()
  _ = runtime.spawn(0)
  with Workers = muting.Crew.new(runtime, is_open: true) {
    Workers.close()
    expect muting.post(Workers, ActorId(1), 7) == :refused(7)
    expect muting.offer(Workers, ActorId(1), 8) == :refused(8)
  }
}
