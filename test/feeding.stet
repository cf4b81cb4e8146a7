// Feeds a firm from other tasks and threads, while four workers run it. It panics if a letter is
// lost, repeated or out of order, or if an intake passes its limit.

import cores
import muting { ActorId, Context, Crew, RunOptions, Runtime }
import tasks
import ./helpers/countdowns { Countdown }

const workers = 4
const feeders = 3

data Letter { feeder: Int, number: Int }

// The mailer counts the letters that it has had from each feeder.
type Role = stage(ActorId) | mailer(List<Int>)

locked port Office = Crew<Role, Letter>

fn handle(edit role: Role, take letter: Letter, edit context: Context<Letter>) {
  match edit role {
    :stage(next) => context.send(next, letter)
    :mailer(counts) => {
      if letter.number != counts[letter.feeder] { panic("a letter is out of order") }
      counts[letter.feeder] += 1
    }
  }
}

fn feed(campaign: ActorId, feeder: Int, jobs: Int) {
  for number in 0..jobs {
    answer = muting.offer(Office, campaign, Letter { feeder, number })
    if answer is :refused(_) { panic("an open crew refused a job") }
  }
}

// Says where the feeders run, which is either all on one thread or each on its own.
type Feeders = on_one_thread | on_own_threads

// Counts the feeders that have yet to finish.
locked port Feeding = Countdown

fn time(name: Str, place: Feeders, campaign_count: Size, jobs_each: Int) {
  var runtime = Runtime<Role, Letter>.new()
  mailer = runtime.spawn(:mailer(List.filled(feeders, 0)))
  checker = runtime.spawn(:stage(mailer))
  drafter = runtime.spawn(:stage(checker))
  campaigns = List.filled_by(campaign_count, _ => runtime.spawn(:stage(drafter)))

  start = Clock.monotonic()
  with Office = Crew.new(runtime, RunOptions { keeps_messages: false }, is_open: true) {
    match place {
      :on_one_thread => _ = tasks.all(
        () => cores.each(workers, _ => muting.work(Office, handle)),
        () => {
          tasks.each_index(feeders, at => feed(campaigns[at % campaign_count], at, jobs_each))
          Office.close()
        },
      )
      :on_own_threads => with Feeding = Countdown.new(feeders) {
        cores.each(feeders + workers, at => if at < feeders {
          feed(campaigns[at % campaign_count], at, jobs_each)
          Feeding.count()
          if Feeding.is_done() { Office.close() }
        } else {
          muting.work(Office, handle)
        })
      }
    }

    (finished, report) = Office.finish()
    jobs = feeders * jobs_each
    nanoseconds = (Clock.monotonic() - start).micros() * 1000 / jobs
    if report != (muting.Report<Letter> { processed_count: 4 * jobs }) { panic("a wrong report") }
    if finished.state(mailer) != :mailer(List.filled(feeders, jobs_each)) {
      panic("a letter was lost")
    }

    everyone = campaigns + [drafter, checker, mailer]
    intake = everyone.map(actor => finished.peak_waiting_jobs(actor)).max() else panic("no actors")
    queue = everyone.map(actor => finished.peak_backlog(actor)).max() else panic("no actors")
    if intake > 128 { panic("an intake grew to {intake}") }
    Console.print(
      "{name}: {report.processed_count.with_commas()} messages, {nanoseconds} ns for each job, "
        + "longest intake {intake}, longest queue {queue}"
    )
  }
}

fn main() {
  time("three tasks, three campaigns", :on_one_thread, 3, 100_000)
  time("three threads, three campaigns", :on_own_threads, 3, 100_000)
  time("three tasks, one campaign", :on_one_thread, 1, 100_000)
  time("three threads, one campaign", :on_own_threads, 1, 100_000)
}
