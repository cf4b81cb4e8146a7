// Checks the order of mail where small random networks don't reach: in long queues, and for mail
// that is posted from outside to an actor that is muted, overloaded or exempt.

import muting { ActorId, Context, Limits, Report, RunOptions, Runtime }
import random
import tasks
import /test/helpers/lists { numbers_from }
import /test/helpers/runners { Runner, on_one_thread, work_and_finish }

// Passes each number on, and keeps those that it has had from each sender.
type Stage { next: ActorId? = none, heard: Map<ActorId?, List<Int>> = Map() }

fn pass_on(edit stage: Stage, take number: Int, edit context: Context<Int>) {
  stage.heard.get_or_insert(context.sender, []).push(number)
  if stage.next is some(next) { context.send(next, number) }
}

locked port Workers = muting.Crew<Stage, Int>

fn Runner.handle_all(
  self,
  edit runtime: Runtime<Stage, Int>,
  handle: concurrent fn(edit Stage, take Int, edit Context<Int>),
  options: RunOptions = RunOptions {},
) -> Report<Int> {
  @drive(edit runtime, handle, options, (take crew, workers) => {
    with Workers = crew { work_and_finish(Workers, workers, handle) }
  })
}

// The last stage is slow, so mail piles up behind it while it has a turn.
fn pass_on_slowly(edit stage: Stage, take number: Int, edit context: Context<Int>) {
  _ = tasks.sleep(if stage.next is none { 100ms } else { 1ms })
  pass_on(edit stage, number, edit context)
}

test "mail keeps its order in a queue of thousands" {
  (workers, turn_size) = (each(1, 2), each(16, 1000))
  var runtime = Runtime<Stage, Int>.new(turn_size)
  last = runtime.spawn(Stage {})
  senders = List.filled_by(2, _ => runtime.spawn(Stage { next: last }))
  for number in 0..3000 {
    for sender in senders { runtime.send(sender, number) }
  }

  report = Runner.crew(workers).handle_all(edit runtime, pass_on_slowly)
  expect runtime.peak_backlog(last) > 2000
  for sender in senders {
    expect runtime.state(last).heard.get(sender) == numbers_from(0, 2999)
    reported = report.processed.filter(envelope => envelope.sender == sender)
    expect reported.map(envelope => envelope.message) == numbers_from(0, 2999)
  }
}

test "all that a turn of thousands of messages sends arrives, in order" {
  var runtime = Runtime<Stage, Int>.new(turn_size: 5000)
  sink = runtime.spawn(Stage {})
  relay = runtime.spawn(Stage { next: sink })
  numbers = numbers_from(1, 4000)
  for number in numbers { runtime.send(relay, number) }

  report = each(on_one_thread).handle_all(edit runtime, pass_on)
  expect report.processed_count == 8000 and runtime.state(sink).heard.get(relay) == numbers
}

test "mail that is posted to a muted actor goes behind what it has" {
  var runtime = Runtime<Stage, Int>.new(1)
  slow = runtime.spawn(Stage {}, Limits { overloaded_at: 1, recovered_at: 0 })
  sender = runtime.spawn(Stage { next: slow })
  for number in 0..3 { runtime.send(sender, number) }
  _ = runtime.run(pass_on, RunOptions { max_messages: 1 })
  expect runtime.is_muted(sender)

  runtime.send(sender, 3)
  _ = runtime.run(pass_on)
  expect runtime.state(slow).heard.get(sender) == [0, 1, 2, 3]
}

test "mail keeps its order, whenever it's posted" (seed: u32) {
  var rng = random.new(seed), runtime = Runtime<Stage, Int>.new(1 + rng.below(4))
  var stages = List<ActorId>()
  for _ in 0..4 {
    limits = Limits { overloaded_at: 3 + rng.below(20), recovered_at: rng.below(3) }
    stages.push(runtime.spawn(Stage { next: stages.last() }, limits))
  }

  runtime.depend(stages[rng.below(4)], on: stages[rng.below(4)])

  var posted = List.filled(4, 0)
  for _ in 0..200 {
    at = rng.below(4)
    runtime.send(stages[at], posted[at])
    posted[at] += 1
    _ = runtime.run(pass_on, RunOptions { max_messages: rng.below(5) })
  }

  _ = runtime.run(pass_on)
  for at, stage in stages {
    expect runtime.state(stage).heard.get(none) == numbers_from(0, posted[at] - 1)
  }
}
