// Times offers that have to wait for room, on real threads and the real clock. It panics if they
// are slow, or if a job is lost, repeated or out of order.

import cores
import muting { ActorId, Context, Crew, RunOptions, Runtime }
import tasks
import ./helpers/countdowns { Countdown }

const threads = 4

type Message = tick | job(Letter)
data Letter { feeder: Int, number: Int }

// An actor's state is the number of jobs that it has had from each feeder.
locked port Office = Crew<List<Int>, Message>

// Counts the jobs that have yet to be handled.
locked port Unhandled = Countdown

// The ticks stand for other actors' work, and go on until the last job has been handled.
fn handle(edit counts: List<Int>, take message: Message, edit context: Context<Message>) {
  match take message {
    :tick => if not Unhandled.is_done() { context.send(context.me, :tick) }
    :job(job) => {
      if job.number != counts[job.feeder] { panic("a job is out of order") }
      counts[job.feeder] += 1
      Unhandled.count()
      if Unhandled.is_done() { Office.close() }
    }
  }
}

fn feed(campaign: ActorId, feeder: Int, jobs: Int) {
  for number in 0..jobs {
    answer = muting.offer(Office, campaign, :job(Letter { feeder, number }))
    if answer is :refused(_) { panic("the offers were too slow") }
  }
}

// Each thread has a worker and some feeders. A server would isolate those from each other.
data Layout { feeders_each: Size, is_isolated: Bool, busy_actors: Size }

fn Layout.feed_from(self, thread: Int, campaign: ActorId, jobs_each: Int) {
  tasks.each_index(@feeders_each, at => {
    feeder = thread * @feeders_each + at
    if @is_isolated {
      tasks.isolated(() => feed(campaign, feeder, jobs_each))
    } else {
      feed(campaign, feeder, jobs_each)
    }
  })
}

fn time_feeding(layout: Layout) {
  feeders = threads * layout.feeders_each
  jobs_each = 100_000 / feeders
  var runtime = Runtime<List<Int>, Message>.new()
  campaign = runtime.spawn(List.filled(feeders, 0))
  for _ in 0..layout.busy_actors { runtime.send(runtime.spawn([]), :tick) }

  start = Clock.monotonic()
  with Unhandled = Countdown.new(feeders * jobs_each) {
    with Office = Crew.new(runtime, RunOptions { keeps_messages: false }, is_open: true) {
      tasks.limit_waits(5s, () => cores.each(threads, thread => {
        _ = tasks.all(
          () => muting.work(Office, handle),
          () => layout.feed_from(thread, campaign, jobs_each),
        )
      }))

      (finished, _) = Office.finish()
      if finished.state(campaign) != List.filled(feeders, jobs_each) { panic("a job wasn't done") }
      if finished.peak_waiting_jobs(campaign) > 128 { panic("the intake passed its limit") }
    }
  }

  Console.print("{layout}: {Clock.monotonic() - start}")
}

// The first offer to wait is on a thread that then computes until all the other jobs are done.
fn feed_past_a_stuck_offer() {
  jobs = 10_000
  var runtime = Runtime<List<Int>, Message>.new()
  campaign = runtime.spawn([0, 0, 0])
  for number in 0..128 { runtime.offer(campaign, :job(Letter { feeder: 0, number })) }

  start = Clock.monotonic()
  with Unhandled = Countdown.new(128 + jobs) {
    with Office = Crew.new(runtime, is_open: true) {
      cores.each(3, thread => match thread {
        0 => _ = tasks.all(
          () => {
            _ = tasks.sleep(10ms)
            while not Unhandled.is_done() {
              if Clock.monotonic() - start > 5s { panic("one stuck offer kept the others out") }
            }
          },
          () => muting.offer(Office, campaign, :job(Letter { feeder: 1, number: 0 })),
        )
        1 => if tasks.sleep(100ms) is :woke { feed(campaign, 2, jobs) }
        else => if tasks.sleep(200ms) is :woke { muting.work(Office, handle) }
      })
    }
  }

  Console.print("past a stuck offer: {Clock.monotonic() - start}")
}

fn main() {
  for feeders_each in [1, 2, 50] {
    for is_isolated in [false, true] {
      for busy_actors in [4, 1, 0] {
        time_feeding(Layout { feeders_each, is_isolated, busy_actors })
      }
    }
  }

  feed_past_a_stuck_offer()
}
