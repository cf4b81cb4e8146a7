// Times offers that have to wait for room, on real threads and the real clock. It panics if they
// are slow, or if a job is lost, repeated or out of order.

import cores
import muting { ActorId, Context, Crew, RunOptions, Runtime }
import tasks

const threads = 4

type Message = tick | job(Letter)
data Letter { feeder: Int, number: Int }

// An actor's state is the number of jobs that it has had from each feeder.
locked port Office = Crew<List<Int>, Message>

// Counts what has yet to happen.
type Countdown { left: Int }

fn Countdown.count(edit self) { @left -= 1 }

fn Countdown.is_done(self) -> Bool { @left == 0 }

locked port Unhandled = Countdown { count, is_done }

// The ticks stand for other actors' work, and go on until the last job has been handled.
fn handle(edit counts: List<Int>, take message: Message, edit context: Context<Message>) {
  match take message {
    :tick => if not Unhandled.is_done() { context.send(context.me, :tick) }
    :job(job) => {
      if job.number != counts[job.feeder] { panic("a job is out of order") }
      counts[job.feeder] += 1
      Unhandled.count()
      if Unhandled.is_done() { Office.close() }
    }
  }
}

fn feed(campaign: ActorId, feeder: Int, jobs: Int) {
  for number in 0..jobs {
    answer = muting.offer(Office, campaign, :job(Letter { feeder, number }))
    if answer is :refused(_) { panic("the offers were too slow") }
  }
}

// Each thread has a worker and a feeder, as a server's would.
fn feed_beside_busy_workers() {
  jobs_each = 25_000
  var runtime = Runtime<List<Int>, Message>.new()
  campaign = runtime.spawn(List.filled(threads, 0))
  for _ in 0..4 { runtime.send(runtime.spawn([]), :tick) }

  start = Clock.monotonic()
  with Unhandled = Countdown { left: threads * jobs_each } {
    with Office = Crew.new(runtime, RunOptions { keeps_messages: false }, is_open: true) {
      tasks.limit_waits(5s, () => cores.each(threads, thread => {
        _ = tasks.all(() => muting.work(Office, handle), () => feed(campaign, thread, jobs_each))
      }))

      (finished, _) = Office.finish()
      if finished.state(campaign) != List.filled(threads, jobs_each) { panic("a job wasn't done") }
      if finished.peak_waiting_jobs(campaign) > 128 { panic("the intake passed its limit") }
    }
  }

  Console.print("a feeder beside each busy worker: {Clock.monotonic() - start}")
}

fn main() { feed_beside_busy_workers() }
