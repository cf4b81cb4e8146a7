// Gives work to an idle crew while some of its threads are busy with something else. It panics if
// the work waits for a busy thread, though a worker is asleep on a free one. It also panics if
// workers are only prompt because they never sleep, or because they're all woken.

import cores
import muting { ActorId, Answer, Context, Crew, Runtime }
import tasks

const threads = 4

// An actor passes its notices on to those in its state. One with nobody there counts them.
locked port Office = Crew<List<ActorId>, ()>

type Firm = Runtime<List<ActorId>, ()>

type Tally { count: Int = 0 }

fn Tally.add(edit self) { @count += 1 }

fn Tally.count_so_far(self) -> Int { @count }

locked port Arrivals = Tally { add, count_so_far }

fn handle(edit others: List<ActorId>, take _notice: (), edit context: Context<()>) {
  if others.is_empty() { Arrivals.add() }
  for to in others { context.send(to, ()) }
}

// Holds up this thread's other tasks, since it never waits.
fn compute_until(arrivals: Int, patience: Duration = 5s) {
  start = Clock.monotonic()
  while Arrivals.count_so_far() < arrivals {
    if Clock.monotonic() - start > patience { panic("a notice waited while a worker slept") }
  }
}

type Way = post | offer | send

fn give(way: Way, desk: ActorId, mailers: [ActorId]) {
  answers: List<Answer<()>> = match way {
    :post => mailers.map(to => muting.post(Office, to, ()))
    :offer => mailers.map(to => muting.offer(Office, to, ()))
    :send => [muting.post(Office, desk, ())]
  }

  if answers.any(answer => answer is :refused(_)) { panic("an open crew refused a notice") }
}

fn give_and_compute(late_thread: Int, way: Way) {
  var runtime = Firm.new()
  mailer = runtime.spawn([])
  desk = runtime.spawn([mailer])
  with Arrivals = Tally {}, Office = Crew.new(runtime, is_open: true) {
    _ = tasks.all(
      () => cores.each(threads, thread => {
        if thread == late_thread { _ = tasks.sleep(10ms) }
        muting.work(Office, handle)
      }),
      () => {
        _ = tasks.sleep(100ms)
        give(way, desk, [mailer])
        compute_until(1, patience: 400ms)
        Office.close()
      },
    )

    if Arrivals.count_so_far() != 1 { panic("a notice was handled twice") }
  }
}

// There's a notice for each free thread, and none is done until they have all been begun.
fn occupy_every_free_thread(busy_threads: [Int], workers_each: Int, way: Way) {
  var runtime = Firm.new()
  mailers = List.filled_by(threads - busy_threads.size, _ => runtime.spawn([]))
  desk = runtime.spawn(mailers)
  with Arrivals = Tally {}, Office = Crew.new(runtime, is_open: true) {
    cores.each(threads + 1, thread => if thread == threads {
      while tasks.sleep(10ms) is :woke and Arrivals.count_so_far() < busy_threads.size {}
      give(way, desk, mailers)
      compute_until(threads)
      Office.close()
    } else {
      _ = tasks.all(
        () => tasks.each_index(workers_each, _ => {
          muting.work(Office, (edit others, take notice, edit context) => {
            handle(edit others, notice, edit context)
            if others.is_empty() { compute_until(threads) }
          })
        }),
        () => if busy_threads.has(thread) and tasks.sleep(5ms) is :woke {
          Arrivals.add()
          compute_until(threads)
        },
      )
    })
  }
}

fn sleep_cheaply() {
  with Arrivals = Tally {}, Office = Crew.new(Firm.new(), is_open: true) {
    cores.each(threads, _ => tasks.isolated(tasks.Limits { cpu: :total(100ms) }, () => {
      tasks.limit_waits(2s, () => tasks.each_index(1000, _ => muting.work(Office, handle)))
    }))
  }
}

// Each notice finds the workers asleep.
fn wake_few_of_many() {
  var runtime = Firm.new()
  mailer = runtime.spawn([])
  with Arrivals = Tally {}, Office = Crew.new(runtime, is_open: true) {
    _ = tasks.all(
      () => tasks.each_index(10_000, _ => muting.work(Office, handle)),
      () => {
        start = Clock.monotonic()
        for notices in 1..=50_000 {
          give(:post, mailer, [mailer])
          while tasks.sleep(0s) is :woke and Arrivals.count_so_far() < notices {}
          if Clock.monotonic() - start > 5s { panic("many workers made notices slow") }
        }

        Office.close()
      },
    )
  }
}

fn main() {
  for way in Way.all {
    for late_thread in 0..threads { give_and_compute(late_thread, way) }

    // These are all the sets of threads that leave one free.
    for bits in 0..(1 << threads) - 1 {
      busy_threads = List.filled_by(threads, at => at).filter(at => (bits >> at) & 1 == 1)
      for workers_each in [1, 8] { occupy_every_free_thread(busy_threads, workers_each, way) }
    }
  }

  sleep_cheaply()
  wake_few_of_many()
  Console.print("every notice was prompt")
}
