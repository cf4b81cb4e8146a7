// Gives work to crews while their workers run.

import cores
import muting { ActorId, Answer, Context, Crew, Report, RunOptions, Runtime }
import sim
import tasks

// Takes a second over each message.
fn handle(edit handled: List<Int>, take number: Int, edit _context: Context<Int>) {
  handled.push(number)
  _ = tasks.sleep(1s)
}

type Firm = Runtime<List<Int>, Int>

locked port Office = Crew<List<Int>, Int>

fn work_on_threads(workers: Int) { cores.each(workers, _ => muting.work(Office, handle)) }

// Returns the time that it took.
fn timed(f: fn()) -> Duration {
  start = Clock.monotonic()
  f()
  Clock.monotonic() - start
}

test "a crew that wasn't started open refuses a post, and hands it back" {
  var runtime = Firm.new()
  actor = runtime.spawn([])
  with Office = Crew.new(runtime) {
    expect Office.post(actor, 7) == :refused(7)
    work_on_threads(1)
    expect Office.finish().1 == Report<Int> {}
  }
}

test "an open crew's workers sleep until there is mail, and return when it's closed" {
  sim.set_max_delay(0ms)
  var runtime = Firm.new()
  actors = List.filled_by(3, _ => runtime.spawn([]))
  with Office = Crew.new(runtime, is_open: true) {
    (took, _) = tasks.all(
      () => timed(() => work_on_threads(3)),
      () => {
        _ = tasks.sleep(5s)
        for actor in actors { expect Office.post(actor, 1) is :accepted }
        _ = tasks.sleep(5s)
        for actor in actors { expect Office.post(actor, 2) is :accepted }
        Office.close()
        expect Office.post(actors[0], 3) == :refused(3)
      },
    )

    (finished, report) = Office.finish()
    expect took == 11s and actors.all(actor => finished.state(actor) == [1, 2])
    expect report.waiting == 0 and not report.was_interrupted
  }
}

test "closing an idle crew sends its workers home" {
  sim.set_max_delay(0ms)
  with Office = Crew.new(Firm.new(), is_open: true) {
    (took, _) = tasks.all(
      () => timed(() => work_on_threads(3)),
      () => {
        _ = tasks.sleep(5s)
        Office.close()
      },
    )

    expect took == 5s
  }
}

test "the run's limit ends and closes an open crew" {
  limit = each(0..=3)
  var runtime = Firm.new()
  actor = runtime.spawn([])
  with Office = Crew.new(runtime, RunOptions { max_messages: limit }, is_open: true) {
    for number in 1..=3 { expect Office.post(actor, number) is :accepted }
    work_on_threads(2)
    expect Office.post(actor, 4) == :refused(4)
    (_, report) = Office.finish()
    expect report.processed_count == limit and report.waiting == 3 - limit
    expect not report.was_interrupted
  }
}

test "a sleeping worker's deadline ends and closes an open crew" {
  sim.set_max_delay(0ms)
  var runtime = Firm.new()
  actor = runtime.spawn([])
  with Office = Crew.new(runtime, is_open: true) {
    (took, _) = tasks.all(
      () => timed(() => muting.work(Office, handle)),
      () => tasks.limit_waits(2s, () => muting.work(Office, handle)),
    )

    expect took == 2s and Office.post(actor, 1) == :refused(1)
    expect Office.finish().1 == Report<Int> {}
  }
}

test "a post is accepted after its task's deadline, but not after `finish`" {
  var runtime = Firm.new()
  actor = runtime.spawn([])
  with Office = Crew.new(runtime, is_open: true) {
    expect tasks.limit_waits(0s, () => Office.post(actor, 1)) is :accepted
    expect Office.finish().1.waiting == 1
    expect Office.post(actor, 2) == :refused(2)
  }
}
