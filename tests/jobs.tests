// Shows when an actor takes its jobs, both with `run` and with a crew of one.

import muting { ActorId, Context, Envelope, Limits, Report, RunOptions, Runtime }
import sim
import tasks
import /test/helpers/lists { messages_of }
import /test/helpers/runners { Runner, on_one_thread, work_and_finish }

// A campaign that's told to `write` sends that many letters. An actor that's told to `plan` offers
// itself a note with that number.
type Message = write(Int) | letter | note(Int) | slow_note(Int) | plan(Int)

// An actor passes each letter to the next, if it has one.
data Clerk { next: ActorId? = none }

fn handle(edit clerk: Clerk, take message: Message, edit context: Context<Message>) {
  match message {
    :write(letters) => {
      next = clerk.next else panic("a campaign has somewhere to write to")
      for _ in 0..letters { context.send(next, :letter) }
    }
    :letter => if clerk.next is some(next) { context.send(next, message) }
    :note(_) => {}
    :slow_note(_) => _ = tasks.sleep(1s)
    :plan(number) => context.offer(:note(number))
  }
}

locked port Workers = muting.Crew<Clerk, Message>

fn Runner.handle_all(
  self,
  edit runtime: Runtime<Clerk, Message>,
  options: RunOptions = RunOptions {},
) -> Report<Message> {
  @drive(edit runtime, handle, options, (take crew, workers) => {
    with Workers = crew { work_and_finish(Workers, workers, handle) }
  })
}

test "campaigns that are offered all their work at once keep the queues small" {
  set_time_limit(120s)
  var runtime = Runtime<Clerk, Message>.new()
  mailer = runtime.spawn(Clerk {})
  checker = runtime.spawn(Clerk { next: mailer })
  drafter = runtime.spawn(Clerk { next: checker })
  campaigns = List.filled_by(3, _ => runtime.spawn(Clerk { next: drafter }))
  for campaign in campaigns {
    for _ in 0..10_000 { runtime.offer(campaign, :write(10)) }
    expect runtime.waiting_jobs(campaign) == 10_000
  }

  others = campaigns + [checker, mailer]
  for actor in others + [drafter] {
    expect runtime.backlog(actor) == 0 and not runtime.is_overloaded(actor)
  }

  report = each(on_one_thread).handle_all(edit runtime, RunOptions { keeps_messages: false })
  expect report == Report<Message> { processed_count: 930_000 }
  expect runtime.peak_backlog(drafter) == 152
  expect others.all(actor => runtime.peak_backlog(actor) < 152)
  for campaign in campaigns {
    expect runtime.waiting_jobs(campaign) == 0 and runtime.peak_waiting_jobs(campaign) == 10_000
  }
}

test "a helper that is held takes no job, even if it's exempt and handles its mail" {
  (runner, is_declared) = (each(on_one_thread), each(true, false))
  var runtime = Runtime<Clerk, Message>.new(turn_size: 1)
  mailer = runtime.spawn(Clerk {}, Limits { overloaded_at: 2, recovered_at: 0 })
  helper = runtime.spawn(Clerk { next: mailer })
  if is_declared { runtime.depend(mailer, on: helper) }
  for _ in 0..2 { runtime.offer(helper, :write(3)) }

  first = runner.handle_all(edit runtime, RunOptions { max_messages: 1 })
  expect runtime.is_exempt(helper) == is_declared
  expect first.muting == if is_declared { Map() } else { Map.of_pairs([(mailer, [helper].list())]) }

  runtime.send(helper, :note(0))
  rest = messages_of(runner.handle_all(edit runtime))
  if is_declared {
    expect rest == [:letter, :note(0), :letter, :letter, :write(3), :letter, :letter, :letter]
  } else {
    expect rest == [:letter, :letter, :letter, :note(0), :write(3), :letter, :letter, :letter]
  }
}

test "an exempt helper that is held takes no job in a turn that has room for one" {
  runner = each(on_one_thread)
  var runtime = Runtime<Clerk, Message>.new(turn_size: 2)
  mailer = runtime.spawn(Clerk {}, Limits { overloaded_at: 2, recovered_at: 0 })
  helper = runtime.spawn(Clerk { next: mailer })
  runtime.depend(mailer, on: helper)
  runtime.offer(helper, :write(3))
  runtime.offer(helper, :note(2))
  _ = runner.handle_all(edit runtime, RunOptions { max_messages: 1 })

  runtime.send(helper, :note(1))
  expect messages_of(runner.handle_all(edit runtime))
    == [:letter, :letter, :note(1), :letter, :note(2)]
}

test "a turn goes on from its mail to its jobs, unless it began overloaded" {
  overloaded_at = each(2, 3)
  var runtime = Runtime<Clerk, Message>.new()
  first = runtime.spawn(Clerk {}, Limits { overloaded_at, recovered_at: 1 })
  second = runtime.spawn(Clerk {})
  runtime.offer(first, :note(3))
  for number in [1, 2] { runtime.send(first, :note(number)) }
  runtime.send(second, :letter)

  handled = messages_of(each(on_one_thread).handle_all(edit runtime))
  if overloaded_at == 2 {
    expect handled == [:note(1), :note(2), :letter, :note(3)]
  } else {
    expect handled == [:note(1), :note(2), :note(3), :letter]
  }
}

test "jobs count toward a turn's length, and the run's limit" {
  var runtime = Runtime<Clerk, Message>.new(turn_size: 3)
  (first, second) = (runtime.spawn(Clerk {}), runtime.spawn(Clerk {}))
  runtime.send(first, :note(1))
  for number in 2..=6 { runtime.offer(first, :note(number)) }
  runtime.offer(second, :letter)

  report = each(on_one_thread).handle_all(edit runtime, RunOptions { max_messages: 5 })
  expect messages_of(report) == [:note(1), :note(2), :note(3), :letter, :note(4)]
  expect report.waiting == 0 and report.waiting_jobs == 2 and not report.was_interrupted
}

test "a deadline stops before a job, and is reported even if only jobs are left" {
  sim.set_max_delay(0ms)
  runner = each(on_one_thread)
  var runtime = Runtime<Clerk, Message>.new()
  mailer = runtime.spawn(Clerk {})
  for number in 1..=4 { runtime.offer(mailer, :slow_note(number)) }

  first = tasks.limit_waits(1.5s, () => runner.handle_all(edit runtime))
  expect first.processed_count == 2 and first.waiting == 0 and first.waiting_jobs == 2
  expect first.was_interrupted
  expect messages_of(runner.handle_all(edit runtime)) == [:slow_note(3), :slow_note(4)]
}

test "mail comes before jobs, and a handler's own job goes behind those that are waiting" {
  runner = each(on_one_thread)
  var runtime = Runtime<Clerk, Message>.new()
  actor = runtime.spawn(Clerk {})
  runtime.offer(actor, :plan(5))
  runtime.offer(actor, :note(2))
  for number in [3, 4] { runtime.send(actor, :note(number)) }

  first = runner.handle_all(edit runtime, RunOptions { max_messages: 3 })
  expect messages_of(first) == [:note(3), :note(4), :plan(5)]
  expect first.waiting == 0 and first.waiting_jobs == 2
  expect runner.handle_all(edit runtime).processed == [
    Envelope { sender: none, to: actor, message: :note(2) },
    Envelope { sender: actor, to: actor, message: :note(5) },
  ]
}

test "a handler's own jobs aren't sends, and wait for its next turn" {
  var runtime = Runtime<Clerk, Message>.new(turn_size: 3)
  (first, second) = (runtime.spawn(Clerk {}), runtime.spawn(Clerk {}))
  for number in [1, 2] { runtime.offer(first, :plan(number)) }
  runtime.send(second, :letter)

  // Each plan is made three times over, which would end the turn if those were sends.
  report = runtime.run((edit clerk, take message, edit context) => {
    for _ in 0..3 { handle(edit clerk, message, edit context) }
  })

  expect messages_of(report)[..3] == [:plan(1), :plan(2), :letter]
  expect messages_of(report)[3..] == [1, 1, 1, 2, 2, 2].map(number => Message.note(number))
  expect runtime.peak_waiting_jobs(first) == 6 and runtime.peak_backlog(first) == 0
}

// Returns the report of 1,000 messages, for an actor that has one job and keeps some ticks going.
fn run_with_ticks(runner: Runner, ticks: Int) -> Report<Message> {
  var runtime = Runtime<Clerk, Message>.new()
  actor = runtime.spawn(Clerk {})
  runtime.state(actor).next = actor
  for _ in 0..ticks { runtime.send(actor, :letter) }
  runtime.offer(actor, :note(1))
  runner.handle_all(edit runtime, RunOptions { max_messages: 1000 })
}

// README.md warns of this.
test "an actor that keeps a turn's worth of mail going to itself never reaches its jobs" {
  runner = each(on_one_thread)
  with_room = run_with_ticks(runner, 15)
  expect messages_of(with_room).find(:note(1)) == 15
  expect with_room.waiting == 15 and with_room.waiting_jobs == 0

  full = run_with_ticks(runner, 16)
  expect not messages_of(full).has(:note(1)) and full.waiting == 16 and full.waiting_jobs == 1
}

test "a job that a deadline cuts short delivers its sends, and the other jobs still wait" {
  sim.set_max_delay(0ms)
  var runtime = Runtime<Clerk, Message>.new()
  mailer = runtime.spawn(Clerk {})
  campaign = runtime.spawn(Clerk { next: mailer })
  for _ in 0..3 { runtime.offer(campaign, :write(300)) }
  with Workers = muting.Crew.new(runtime) {
    tasks.limit_waits(50ms, () => muting.work(Workers, (edit clerk, take message, edit context) => {
      handle(edit clerk, message, edit context)
      _ = tasks.sleep(200ms)
    }))

    (_, report) = Workers.finish()
    expect report.processed_count == 1 and report.waiting == 300 and report.waiting_jobs == 2
    expect report.muting == Map.of_pairs([(mailer, [campaign].list())]) and report.was_interrupted
  }
}
