// Shows what a cancel or a deadline does to a handler that waits.

import muting { ActorId, Context, Limits, Report, RunOptions, Runtime }
import sim
import tasks
import /test/helpers/lists { messages_of, numbers_from }
import /test/helpers/runners { Runner, on_one_thread, work_and_finish }
import /test/helpers/stops { Stop }

data Clerk {
  is_shielded: Bool = false,
  pause: Duration = 1s,
  // A deadline that the clerk puts around its own wait.
  patience: Duration = forever,
  next: ActorId? = none,
  given: List<Int> = [],
  sent: Int = 0,
}

// A letter takes the clerk's pause to send, and isn't sent if that wait is cut short.
fn mail(edit clerk: Clerk, take letter: Int, edit context: Context<Int>) {
  clerk.given.push(letter)
  wait = if clerk.is_shielded {
    tasks.uncanceled(5s, () => tasks.sleep(clerk.pause))
  } else {
    tasks.limit_waits(clerk.patience, () => tasks.sleep(clerk.pause))
  }

  if wait is :woke { clerk.sent += 1 }
  if clerk.next is some(next) { context.send(next, letter) }
}

// Adds a clerk who has the letters from 1 to `letters`.
fn hire(edit runtime: Runtime<Clerk, Int>, letters: Int, take clerk: Clerk = Clerk {}) -> ActorId {
  actor = runtime.spawn(clerk)
  for letter in 1..=letters { runtime.send(actor, letter) }
  actor
}

locked port Workers = muting.Crew<Clerk, Int>

fn Runner.handle_all(
  self,
  edit runtime: Runtime<Clerk, Int>,
  options: RunOptions = RunOptions {},
) -> Report<Int> {
  @drive(edit runtime, mail, options, (take crew, workers) => {
    with Workers = crew { work_and_finish(Workers, workers, mail) }
  })
}

fn Runner.run_for(
  self,
  time: Duration,
  edit runtime: Runtime<Clerk, Int>,
  options: RunOptions = RunOptions {},
) -> Report<Int> {
  sim.set_max_delay(0ms)
  tasks.limit_waits(time, () => @handle_all(edit runtime, options))
}

test "a deadline leaves the letters that weren't reached for the next run" {
  runner = each(on_one_thread)
  var runtime = Runtime<Clerk, Int>.new()
  mailer = hire(edit runtime, 100)

  first = runner.run_for(1.5s, edit runtime)
  expect messages_of(first) == [1, 2]
  expect first.processed_count == 2 and first.waiting == 98 and runtime.state(mailer).sent == 1
  expect first.was_interrupted

  second = runner.handle_all(edit runtime)
  expect messages_of(second) == numbers_from(3, 100)
  expect second.waiting == 0 and runtime.state(mailer).sent == 99 and not second.was_interrupted
  expect runtime.state(mailer).given == numbers_from(1, 100)
}

test "a handler that shields its wait sends every letter that is processed" {
  var runtime = Runtime<Clerk, Int>.new()
  mailer = hire(edit runtime, 100, Clerk { is_shielded: true })
  report = each(on_one_thread).run_for(1.5s, edit runtime)
  expect report.processed_count == 2 and report.waiting == 98 and runtime.state(mailer).sent == 2
}

test "a handler's own deadline cuts its wait short, but doesn't interrupt the run" {
  var runtime = Runtime<Clerk, Int>.new()
  mailer = hire(edit runtime, 3, Clerk { patience: 10ms })
  report = each(on_one_thread).handle_all(edit runtime)
  expect report.processed_count == 3 and not report.was_interrupted
  expect runtime.state(mailer).sent == 0
}

test "a run that begins after its deadline handles nothing, and costs nobody their place" {
  runner = each(on_one_thread)
  var runtime = Runtime<Clerk, Int>.new()
  mailer = hire(edit runtime, 100)
  report = runner.run_for(0s, edit runtime)
  expect report.processed_count == 0 and report.waiting == 100 and report.was_interrupted
  expect runtime.state(mailer).given.is_empty()

  _ = hire(edit runtime, 1)
  _ = runner.run_for(0s, edit runtime)
  expect runner.handle_all(edit runtime).processed[0].to == mailer
}

test "a turn that is cut short delivers its sends, and its actor is muted" {
  var runtime = Runtime<Clerk, Int>.new()
  mailer = runtime.spawn(Clerk {}, Limits { overloaded_at: 2, recovered_at: 0 })
  drafter = hire(edit runtime, 10, Clerk { next: mailer })
  report = each(on_one_thread).run_for(2.5s, edit runtime)
  expect report.processed_count == 3 and report.waiting == 10
  expect runtime.backlog(drafter) == 7 and runtime.backlog(mailer) == 3
  expect report.muting == Map.of_pairs([(mailer, [drafter].list())])
}

test "a turn that is cut short can bring a recovery" {
  runner = each(on_one_thread)
  var runtime = Runtime<Clerk, Int>.new()
  mailer = runtime.spawn(Clerk {}, Limits { overloaded_at: 5, recovered_at: 3 })
  drafter = hire(edit runtime, 10, Clerk { next: mailer })
  _ = runner.run_for(4.5s, edit runtime)
  expect runtime.is_muted(drafter)

  _ = runner.run_for(1.5s, edit runtime)
  expect runtime.backlog(mailer) == 3 and not runtime.is_muted(drafter)
}

test "a deadline stops each of two workers in mid-turn" {
  var runtime = Runtime<Clerk, Int>.new()
  mailers = List.filled_by(2, _ => hire(edit runtime, 100))
  report = Runner.crew(2).run_for(1.5s, edit runtime)
  expect report.processed_count == 4 and report.waiting == 196 and report.was_interrupted
  expect mailers.all(mailer => runtime.state(mailer).sent == 1)
}

test "a run stops at `max_messages` if its deadline is later" {
  var runtime = Runtime<Clerk, Int>.new()
  mailer = hire(edit runtime, 100)
  report = each(on_one_thread).run_for(60s, edit runtime, RunOptions { max_messages: 5 })
  expect report.processed_count == 5 and report.waiting == 95 and runtime.state(mailer).sent == 5
  expect not report.was_interrupted
}

test "a deadline that passes during the last message is reported, even if no mail is waiting" {
  letters = each(2, 3)
  var runtime = Runtime<Clerk, Int>.new()
  _ = hire(edit runtime, letters)
  report = each(on_one_thread).run_for(1.5s, edit runtime, RunOptions { max_messages: 2 })
  expect report.processed_count == 2 and report.was_interrupted
}

test "a worker that comes late to a run that reached its limit doesn't interrupt it" {
  var runtime = Runtime<Clerk, Int>.new()
  _ = hire(edit runtime, 3)
  with Workers = muting.Crew.new(runtime, RunOptions { max_messages: 2 }) {
    muting.work(Workers, mail)
    tasks.limit_waits(0s, () => muting.work(Workers, mail))
    (_, report) = Workers.finish()
    expect report.waiting == 1 and not report.was_interrupted
  }
}

test "if one worker is stopped, another finishes its turn, and no more" {
  sim.set_max_delay(0ms)
  var runtime = Runtime<Clerk, Int>.new()
  mailers = List.filled_by(2, _ => hire(edit runtime, 100))
  with Workers = muting.Crew.new(runtime) {
    _ = tasks.all(
      () => tasks.limit_waits(1.5s, () => muting.work(Workers, mail)),
      () => muting.work(Workers, mail),
    )

    (finished, report) = Workers.finish()
    expect mailers.map(mailer => finished.state(mailer).sent).sorted() == [1, 16]
    expect report.processed_count == 18 and report.waiting == 182 and report.was_interrupted
  }
}

test "a cancel stops a run as a deadline does" {
  sim.set_max_delay(0ms)
  runner = each(on_one_thread)
  var runtime = Runtime<Clerk, Int>.new()
  mailer = hire(edit runtime, 100)
  report = Stop.cancel.after(1.5s, () => runner.handle_all(edit runtime))
  expect report.processed_count == 2 and report.waiting == 98 and runtime.state(mailer).sent == 1
  expect report.was_interrupted
}

// Gives a mailer one letter, as mail or as a job.
fn hire_for_one_letter(
  edit runtime: Runtime<Clerk, Int>,
  is_job: Bool,
  is_shielded: Bool,
) -> ActorId {
  mailer = runtime.spawn(Clerk { is_shielded, pause: 200ms })
  if is_job { runtime.offer(mailer, 1) } else { runtime.send(mailer, 1) }
  mailer
}

test "a stop during the last letter is reported, though nothing is left waiting" {
  sim.set_max_delay(0ms)
  (runner, is_shielded) = (each(on_one_thread), each(false, true))
  var runtime = Runtime<Clerk, Int>.new()
  mailer = hire_for_one_letter(edit runtime, each(false, true), is_shielded)
  first = each(Stop.all).after(50ms, () => runner.handle_all(edit runtime))
  expect first.processed_count == 1 and first.waiting == 0 and first.waiting_jobs == 0
  expect first.was_interrupted and runtime.state(mailer).sent == if is_shielded { 1 } else { 0 }
  expect runner.handle_all(edit runtime) == Report<Int> {}
}

test "a deadline that comes after the last letter, or finds no mail, isn't an interruption" {
  runner = each(on_one_thread)
  var runtime = Runtime<Clerk, Int>.new()
  _ = hire_for_one_letter(edit runtime, is_job: false, is_shielded: false)
  first = runner.run_for(1s, edit runtime)
  expect first.processed_count == 1 and not first.was_interrupted
  expect runner.run_for(0s, edit runtime) == Report<Int> {}
}

test "nor is one that finds an open crew's worker asleep" {
  sim.set_max_delay(0ms)
  var runtime = Runtime<Clerk, Int>.new()
  _ = hire_for_one_letter(edit runtime, is_job: false, is_shielded: false)
  with Workers = muting.Crew.new(runtime, is_open: true) {
    tasks.limit_waits(1s, () => muting.work(Workers, mail))
    (_, report) = Workers.finish()
    expect report.processed_count == 1 and not report.was_interrupted
  }
}

test "one worker's deadline is reported if it cuts off a letter, though the other's is sent" {
  sim.set_max_delay(0ms)
  var runtime = Runtime<Clerk, Int>.new()
  mailers = List.filled_by(2, _ => hire_for_one_letter(edit runtime, false, false))
  with Workers = muting.Crew.new(runtime) {
    _ = tasks.all(
      () => tasks.limit_waits(50ms, () => muting.work(Workers, mail)),
      () => muting.work(Workers, mail),
    )

    (finished, report) = Workers.finish()
    expect mailers.sum(mailer => finished.state(mailer).sent) == 1
    expect report.processed_count == 2 and report.waiting == 0 and report.was_interrupted
  }
}
