// Gives work to crews while their workers run.

import cores
import muting { ActorId, Answer, Context, Crew, Limits, Report, RunOptions, Runtime }
import sim
import tasks
import /test/helpers/lists { messages_of, numbers_from }

// Takes a second over each message.
fn handle(edit handled: List<Int>, take number: Int, edit _context: Context<Int>) {
  handled.push(number)
  _ = tasks.sleep(1s)
}

type Firm = Runtime<List<Int>, Int>

locked port Office = Crew<List<Int>, Int>

fn work_on_threads(workers: Int) { cores.each(workers, _ => muting.work(Office, handle)) }

// Returns the time that it took.
fn timed(f: fn()) -> Duration {
  start = Clock.monotonic()
  f()
  Clock.monotonic() - start
}

test "a crew that wasn't started open refuses a post, and hands it back" {
  var runtime = Firm.new()
  actor = runtime.spawn([])
  with Office = Crew.new(runtime) {
    expect muting.post(Office, actor, 7) == :refused(7)
    work_on_threads(1)
    expect Office.finish().1 == Report<Int> {}
  }
}

test "an open crew's workers sleep until there is mail, and return when it's closed" {
  sim.set_max_delay(0ms)
  var runtime = Firm.new()
  actors = List.filled_by(3, _ => runtime.spawn([]))
  with Office = Crew.new(runtime, is_open: true) {
    (took, _) = tasks.all(
      () => timed(() => work_on_threads(3)),
      () => {
        _ = tasks.sleep(5s)
        for actor in actors { expect muting.post(Office, actor, 1) is :accepted }
        _ = tasks.sleep(5s)
        for actor in actors { expect muting.post(Office, actor, 2) is :accepted }
        Office.close()
        expect muting.post(Office, actors[0], 3) == :refused(3)
      },
    )

    (finished, report) = Office.finish()
    expect took == 11s and actors.all(actor => finished.state(actor) == [1, 2])
    expect report.waiting == 0 and not report.was_interrupted
  }
}

test "closing an idle crew sends its workers home" {
  sim.set_max_delay(0ms)
  with Office = Crew.new(Firm.new(), is_open: true) {
    (took, _) = tasks.all(
      () => timed(() => work_on_threads(3)),
      () => {
        _ = tasks.sleep(5s)
        Office.close()
      },
    )

    expect took == 5s
  }
}

test "the run's limit ends and closes an open crew" {
  limit = each(0..=3)
  var runtime = Firm.new()
  actor = runtime.spawn([])
  with Office = Crew.new(runtime, RunOptions { max_messages: limit }, is_open: true) {
    for number in 1..=3 { expect muting.post(Office, actor, number) is :accepted }
    work_on_threads(2)
    expect muting.post(Office, actor, 4) == :refused(4)
    (_, report) = Office.finish()
    expect report.processed_count == limit and report.waiting == 3 - limit
    expect not report.was_interrupted
  }
}

test "a sleeping worker's deadline ends and closes an open crew" {
  sim.set_max_delay(0ms)
  var runtime = Firm.new()
  actor = runtime.spawn([])
  with Office = Crew.new(runtime, is_open: true) {
    (took, _) = tasks.all(
      () => timed(() => muting.work(Office, handle)),
      () => tasks.limit_waits(2s, () => muting.work(Office, handle)),
    )

    expect took == 2s and muting.post(Office, actor, 1) == :refused(1)
    expect Office.finish().1 == Report<Int> {}
  }
}

test "a post is accepted after its task's deadline, but not after `finish`" {
  var runtime = Firm.new()
  actor = runtime.spawn([])
  with Office = Crew.new(runtime, is_open: true) {
    expect tasks.limit_waits(0s, () => muting.post(Office, actor, 1)) is :accepted
    expect Office.finish().1.waiting == 1
    expect muting.post(Office, actor, 2) == :refused(2)
  }
}

// Adds a mailer with an intake limit of 4, and offers it the jobs from 1 to `jobs`.
fn hire_mailer(edit runtime: Firm, jobs: Int) -> ActorId {
  mailer = runtime.spawn([], Limits { intake_limit: 4 })
  for job in 1..=jobs { runtime.offer(mailer, job) }
  mailer
}

test "offers go in only as fast as their jobs are done" {
  sim.set_max_delay(0ms)
  var runtime = Firm.new()
  mailer = hire_mailer(edit runtime, 0)
  with Office = Crew.new(runtime, is_open: true) {
    (_, offering) = tasks.all(
      () => cores.each(2, _ => { expect timed(() => muting.work(Office, handle)) > 5s }),
      () => {
        _ = tasks.sleep(5s)
        took = timed(() => {
          for job in 1..=20 { expect muting.offer(Office, mailer, job) is :accepted }
        })

        Office.close()
        took
      },
    )

    (finished, report) = Office.finish()
    expect offering >= 16s
    expect finished.state(mailer) == numbers_from(1, 20) and finished.peak_waiting_jobs(mailer) <= 4
    expect report.waiting == 0 and report.waiting_jobs == 0 and not report.was_interrupted
  }
}

test "an offer to an intake that began above its limit waits until it's below that" {
  sim.set_max_delay(0ms)
  var runtime = Firm.new(turn_size: 1)
  mailer = runtime.spawn([], Limits { intake_limit: 2 })
  for job in 1..=5 { runtime.offer(mailer, job) }
  with Office = Crew.new(runtime, is_open: true) {
    _ = tasks.all(
      () => muting.work(Office, (edit handled, take job, edit _) => {
        handled.push(job)
        _ = tasks.sleep(100ms)
      }),
      () => {
        expect timed(() => { expect muting.offer(Office, mailer, 6) is :accepted }) == 400ms
        Office.close()
      },
    )

    (finished, _) = Office.finish()
    expect finished.state(mailer) == numbers_from(1, 6) and finished.peak_waiting_jobs(mailer) == 5
  }
}

test "a worker's deadline refuses the offers that are waiting" {
  sim.set_max_delay(0ms)
  offers = each(1, 3)
  var runtime = Firm.new()
  mailer = hire_mailer(edit runtime, 10)
  with Office = Crew.new(runtime, is_open: true) {
    _ = tasks.all(
      () => tasks.limit_waits(2.5s, () => muting.work(Office, handle)),
      () => tasks.each_index(offers, at => {
        took = timed(() => {
          expect muting.offer(Office, mailer, 11 + at) == :refused(11 + at)
        })

        expect took == 2.5s
      }),
    )

    var (finished, report) = Office.finish()
    expect report.processed_count == 3 and report.waiting == 0 and report.waiting_jobs == 7
    expect report.was_interrupted
    expect messages_of(finished.run(handle)) == numbers_from(4, 10)
  }
}

test "an offer that waits holds up no other actor's, and is refused at its own deadline" {
  sim.set_max_delay(0ms)
  var runtime = Firm.new()
  (mailer, clerk) = (hire_mailer(edit runtime, 10), runtime.spawn([]))
  with Office = Crew.new(runtime, is_open: true) {
    _ = tasks.all(
      () => work_on_threads(2),
      () => {
        took = timed(() => {
          expect tasks.limit_waits(2.5s, () => muting.offer(Office, mailer, 11)) == :refused(11)
        })

        expect took == 2.5s
      },
      () => {
        _ = tasks.sleep(1s)
        took = timed(() => {
          expect muting.offer(Office, clerk, 21) is :accepted
          expect muting.post(Office, clerk, 22) is :accepted
        })

        expect took == 0s
        _ = tasks.sleep(2s)
        for _ in 0..2 { Office.close() }
        expect muting.post(Office, clerk, 23) == :refused(23)
        expect muting.offer(Office, clerk, 24) == :refused(24)
      },
    )

    (finished, _) = Office.finish()
    expect finished.state(mailer) == numbers_from(1, 10)
    expect finished.state(clerk).sorted() == [21, 22]
  }
}

test "by default an intake takes 128 jobs, and a late offer is refused even if there is room" {
  var runtime = Firm.new()
  actor = runtime.spawn([])
  with Office = Crew.new(runtime, is_open: true) {
    expect tasks.limit_waits(0s, () => muting.offer(Office, actor, 0)) == :refused(0)
    for job in 1..=128 { expect muting.offer(Office, actor, job) is :accepted }
    expect tasks.limit_waits(1h, () => muting.offer(Office, actor, 129)) == :refused(129)
    expect Office.finish().1.waiting_jobs == 128
  }
}

test "a crew that wasn't started open refuses an offer" {
  var runtime = Firm.new()
  actor = runtime.spawn([])
  with Office = Crew.new(runtime) { expect muting.offer(Office, actor, 7) == :refused(7) }
}

test "a handler's own offers go in above the limit, and after the crew is closed" {
  var runtime = Firm.new()
  mailer = hire_mailer(edit runtime, 1)
  with Office = Crew.new(runtime, is_open: true) {
    Office.close()
    muting.work(Office, (edit handled, take job, edit context) => {
      handled.push(job)
      if job == 1 {
        for next in 2..=10 { context.offer(next) }
      }
    })

    (finished, _) = Office.finish()
    expect finished.state(mailer) == numbers_from(1, 10) and finished.peak_waiting_jobs(mailer) == 9
  }
}

test "tasks that offer jobs to one actor take turns" {
  var runtime = Firm.new()
  intake_limit = each(4, 128)
  mailer = runtime.spawn([], Limits { intake_limit })
  for job in 1..=intake_limit { runtime.offer(mailer, job) }
  with Office = Crew.new(runtime, is_open: true) {
    _ = tasks.all(
      () => work_on_threads(1),
      () => {
        tasks.each_index(3, task => {
          _ = tasks.sleep(100ms * task)
          for _ in 0..10 { expect muting.offer(Office, mailer, task) is :accepted }
        })

        Office.close()
      },
    )

    expect Office.finish().0.state(mailer)[intake_limit..] == List.filled_by(30, at => at % 3)
  }
}

type Mishap = deadline | cancel | panic

test "an offer that gives up, or whose task is stopped, lets the one behind it through" {
  sim.set_max_delay(0ms)
  sim.allow_panics(1)
  mishap = each(Mishap.all)
  var runtime = Firm.new()
  mailer = runtime.spawn([], Limits { intake_limit: each(4, 1) })
  for job in 1..=4 { runtime.offer(mailer, job) }
  with Office = Crew.new(runtime, is_open: true) {
    _ = tasks.all(
      () => work_on_threads(1),
      () => match mishap {
        :deadline =>
          expect tasks.limit_waits(2s, () => muting.offer(Office, mailer, 0)) is :refused(0)
        :cancel => expect tasks.cancel_when(
          () => muting.offer(Office, mailer, 0),
          () => { _ = tasks.sleep(2s) },
        ) is :refused(0)
        :panic => tasks.isolated(() => {
          _ = tasks.all(
            () => muting.offer(Office, mailer, 0),
            () => {
              _ = tasks.sleep(2s)
              if mishap is :panic { panic("this stops the offer's task too") }
            },
          )
        }) catch tasks.StopReport(_) {}
      },
      () => {
        _ = tasks.sleep(1s)
        expect timed(() => { expect muting.offer(Office, mailer, 5) is :accepted }) == 3s
        Office.close()
      },
    )

    expect Office.finish().0.state(mailer) == numbers_from(1, 5)
  }
}

// At 2 s there is room for two offers. The first goes in, and panics before the second has come.
test "room that was kept for an offer goes to the next, if a panic stops it" {
  sim.set_max_delay(0ms)
  sim.allow_panics(1)
  next_comes_at = each(1s, 2.5s)
  var runtime = Firm.new()
  mailer = runtime.spawn([], Limits { intake_limit: 2 })
  for job in 1..=2 { runtime.offer(mailer, job) }
  with Office = Crew.new(runtime, is_open: true) {
    _ = tasks.all(
      () => work_on_threads(1),
      () => tasks.isolated(() => tasks.each_index(2, _ => {
        if muting.offer(Office, mailer, 3) is :accepted { panic("this stops the other offer too") }
      })) catch tasks.StopReport(_) {},
      () => {
        _ = tasks.sleep(next_comes_at)
        took = timed(() => { expect muting.offer(Office, mailer, 4) is :accepted })
        expect took == max(2s - next_comes_at, 0s)
        Office.close()
      },
    )

    expect Office.finish().0.state(mailer) == numbers_from(1, 4)
  }
}

test "offers from separate units of work go in in the order that they began to wait" {
  sim.set_max_delay(0ms)
  var runtime = Firm.new(turn_size: each(1, 16))
  mailer = hire_mailer(edit runtime, 4)
  with Office = Crew.new(runtime, is_open: true) {
    _ = tasks.all(
      () => work_on_threads(1),
      () => {
        tasks.each_index(8, at => {
          _ = tasks.sleep(100ms * at)
          expect tasks.isolated(() => muting.offer(Office, mailer, 5 + at)) is :accepted
        })

        Office.close()
      },
    )

    expect Office.finish().0.state(mailer) == numbers_from(1, 12)
  }
}

// The first turn makes room for two offers. The second takes no time, and fills the intake before
// both have come.
test "offers whose room is taken by the actor's own jobs wait again, and keep their order" {
  sim.set_max_delay(0ms)
  var runtime = Firm.new(turn_size: 2)
  mailer = hire_mailer(edit runtime, 4)
  with Office = Crew.new(runtime, is_open: true) {
    _ = tasks.all(
      () => muting.work(Office, (edit handled, take job, edit context) => {
        handled.push(job)
        if job == 1 or job == 5 { _ = tasks.sleep(1s) }
        if job == 3 {
          for own in 5..=8 { context.offer(own) }
        }
      }),
      () => {
        tasks.each_index(3, at => {
          _ = tasks.sleep(100ms * at)
          took = timed(() => { expect muting.offer(Office, mailer, 9 + at) is :accepted })
          expect at == 0 or took == 2s - 100ms * at
        })

        Office.close()
      },
    )

    expect Office.finish().0.state(mailer).filter(job => job >= 9) == [9, 10, 11]
  }
}

unique type Farewell { to: ActorId } cleanup offer_farewell(to)

fn offer_farewell(to: ActorId) { _ = muting.offer(Office, to, 5) }

test "the cleanup of a task that has panicked can wait for room" {
  sim.set_max_delay(0ms)
  sim.allow_panics(1)
  var runtime = Firm.new()
  mailer = hire_mailer(edit runtime, 4)
  with Office = Crew.new(runtime, is_open: true) {
    _ = tasks.all(
      () => work_on_threads(1),
      () => {
        tasks.isolated(() => {
          _farewell = Farewell { to: mailer }
          if tasks.sleep(1s) is :woke { panic("this leaves the cleanup to run") }
        }) catch tasks.StopReport(_) {}

        Office.close()
      },
    )

    expect Office.finish().0.state(mailer) == numbers_from(1, 5)
  }
}

test "if a panic stops a worker that was woken for a post, another handles it" {
  sim.set_max_delay(0ms)
  sim.allow_panics(1)
  doomed_starts_at = each(0s, 200ms)
  var runtime = Firm.new()
  mailer = runtime.spawn([])
  with Office = Crew.new(runtime, is_open: true) {
    _ = tasks.all(
      () => if tasks.sleep(100ms) is :woke { tasks.limit_waits(1m, () => work_on_threads(1)) },
      () => tasks.isolated(() => {
        _ = tasks.all(
          () => if tasks.sleep(doomed_starts_at) is :woke { muting.work(Office, handle) },
          () => if tasks.sleep(1s) is :woke and muting.post(Office, mailer, 1) is :accepted {
            panic("this stops the worker's task too")
          },
        )
      }) catch tasks.StopReport(_) {},
    )

    expect Office.finish().0.state(mailer) == [1]
  }
}
