// Shows when queues stay small, and when they don't. README.md quotes some of these numbers.

import muting { ActorId, Context, Limits, RunOptions, Runtime, TurnSize }
import tasks
import /test/helpers/runners { Runner, on_one_thread, work_and_finish }

type Few = Int where 1 <= it <= 6

test "senders that can be muted pass a mailbox's limit by at most a turn each" (
  senders: Few,
  turn_size: Few,
  batch: Few,
  overloaded_at: Few,
) {
  var runtime = Runtime<ActorId?, ()>.new(turn_size)
  sink = runtime.spawn(none, Limits { overloaded_at, recovered_at: overloaded_at - 1 })
  for _ in 0..senders {
    sender = runtime.spawn(sink)
    for _ in 0..100 { runtime.send(sender, ()) }
  }

  _ = runtime.run((edit next, take _, edit context) => if next is some(to) {
    for _ in 0..batch { context.send(to, ()) }
  })

  longest_turn = turn_size - 1 + batch
  expect runtime.peak_backlog(sink) <= overloaded_at - 1 + senders * longest_turn
}

type Job = write | letter(ActorId) | chore | receipt

type Role = campaign(Campaign) | stage(ActorId) | mailer(Mailer)

data Campaign { firm: Firm, drafter: ActorId, letters_left: Int, receipts: Int = 0 }
data Mailer { firm: Firm, mailed: Int = 0 }

// Campaigns send their letters through a drafter and a checker to a mailer.
data Firm {
  campaigns: Size = 3,
  // The letters that a campaign writes for each message or job that it gives itself.
  batch_size: Int = 200,
  uses_jobs: Bool = false,
  // The mailer sends itself this many chores for each letter, which slows it down.
  chores: Int = 0,
  sends_receipts: Bool = false,
  drafter_needs_campaigns: Bool = false,
  campaign_limits: Limits = Limits {},
  other_limits: Limits = Limits {},
  turn_size: TurnSize = 16,
  runner: Runner = :run,
}

fn work(edit role: Role, take job: Job, edit context: Context<Job>) {
  match edit role {
    :campaign(campaign) => if job is :write {
      campaign.write_batch(edit context)
    } else {
      campaign.receipts += 1
    }
    :stage(next) => context.send(next, job)
    :mailer(mailer) => if job is :letter(campaign) {
      mailer.mailed += 1
      for _ in 0..mailer.firm.chores { context.send(context.me, :chore) }
      if mailer.firm.sends_receipts { context.send(campaign, :receipt) }
    }
  }
}

fn Campaign.write_batch(edit self, edit context: Context<Job>) {
  for _ in 0..@firm.batch_size { context.send(@drafter, :letter(context.me)) }
  @letters_left -= @firm.batch_size
  if @letters_left > 0 {
    if @firm.uses_jobs { context.offer(:write) } else { context.send(context.me, :write) }
  }
}

locked port Workers = muting.Crew<Role, Job>

// Runs the firm. Returns the longest that the drafter's queue got, and the longest that any did.
fn Firm.peaks(self, letters_each: Int) -> (Int, Int) {
  var runtime = Runtime<Role, Job>.new(@turn_size)
  mailer = runtime.spawn(:mailer(Mailer { firm: self }), @other_limits)
  checker = runtime.spawn(:stage(mailer), @other_limits)
  drafter = runtime.spawn(:stage(checker), @other_limits)
  campaign = Campaign { firm: self, drafter, letters_left: letters_each }
  campaigns = List.filled_by(@campaigns, _ => runtime.spawn(:campaign(campaign), @campaign_limits))
  for actor in campaigns {
    if @uses_jobs { runtime.offer(actor, :write) } else { runtime.send(actor, :write) }
    if @drafter_needs_campaigns { runtime.depend(drafter, on: actor) }
  }

  options = RunOptions { keeps_messages: false }
  report = @runner.drive(edit runtime, work, options, (take crew, workers) => {
    with Workers = crew { work_and_finish(Workers, workers, work) }
  })

  expect report.waiting == 0 and report.waiting_jobs == 0
  expect runtime.state(mailer) is :mailer(done) and done.mailed == @campaigns * letters_each
  receipts = if @sends_receipts { letters_each } else { 0 }
  expect campaigns.all(
    actor => runtime.state(actor) is :campaign(done) and done.receipts == receipts
  )

  everyone = campaigns + [drafter, checker, mailer]
  longest = everyone.map(actor => runtime.peak_backlog(actor)).max() else panic("there are actors")
  (runtime.peak_backlog(drafter), longest)
}

fn Firm.longest_queue(self, letters_each: Int) -> Int { @peaks(letters_each).1 }

fn Firm.longest_queues(self) -> List<Int> {
  [2000, 20_000, 100_000].map(letters_each => @longest_queue(letters_each))
}

test "queues don't grow with campaigns that can be muted" {
  expect Firm {}.longest_queues() == [632, 632, 632]
}

test "they do grow if receipts overload the campaigns" {
  expect Firm { sends_receipts: true }.longest_queues() == [2144, 12_736, 54_968]
}

test "they stay small if the campaigns have room for their receipts" {
  roomy = Firm { sends_receipts: true, campaign_limits: Limits { overloaded_at: 1000 } }
  expect roomy.longest_queues() == [624, 624, 624]
}

test "they grow if the campaigns are exempt" {
  expect Firm { drafter_needs_campaigns: true }.longest_queue(20_000) > 50_000
}

test "they stay small if the campaigns write for jobs, even with receipts" {
  set_time_limit(120s)
  firm = Firm { sends_receipts: true, uses_jobs: true, runner: each(on_one_thread) }
  expect firm.peaks(each(2000, 20_000, 100_000)) == (600, 600)
}

test "exempt campaigns that write for jobs make the same queues as those that can be muted" {
  expect Firm { drafter_needs_campaigns: true, uses_jobs: true }.longest_queue(20_000) == 632
}

test "with mail in place of jobs, they grow for a crew of one as they do for `run`" {
  expect Firm { sends_receipts: true, runner: :crew(1) }.longest_queue(100_000) == 54_968
}

// Twenty campaigns write one letter at a time, and the mailer is the slowest actor.
fn crowded_firm(limits: Limits, turn_size: TurnSize, sends_receipts: Bool) -> Firm {
  Firm {
    campaigns: 20,
    batch_size: 1,
    chores: 3,
    sends_receipts,
    campaign_limits: limits,
    other_limits: limits,
    turn_size,
  }
}

// There are more campaigns than a mailbox has room for, so each release overloads the first stage.
test "queues stay small for campaigns that write one letter at a time, even with receipts" {
  firm = crowded_firm(Limits { overloaded_at: 8, recovered_at: 2 }, each(1, 4), each(false, true))
  longest = firm.longest_queue(500)
  expect longest == firm.longest_queue(50) and longest < 200
}

test "without muting, the same campaigns bury the pipeline" {
  firm = crowded_firm(Limits { overloaded_at: 1_000_000 }, turn_size: 4, sends_receipts: false)
  expect firm.longest_queue(500) > 5000
}

// Posts 200 orders to a source, which makes 20 letters of each. Returns the mailer's longest queue.
fn mailer_peak_after_bulk_order(source_limits: Limits) -> Int {
  var runtime = Runtime<ActorId?, Bool>.new()
  mailer = runtime.spawn(none)
  source = runtime.spawn(mailer, source_limits)
  for _ in 0..200 { runtime.send(source, true) }
  _ = runtime.run((edit next, take is_order, edit context) => {
    if is_order and next is some(to) {
      for _ in 0..20 { context.send(to, false) }
    }

    if not is_order and context.sender != context.me { context.send(context.me, false) }
  })

  runtime.peak_backlog(mailer)
}

test "an overloaded source can't be slowed, but one with room for its orders can" {
  expect mailer_peak_after_bulk_order(Limits {}) > 1000
  expect mailer_peak_after_bulk_order(Limits { overloaded_at: 1000 }) < 128 + 20
}

// 32 sources each send 30 letters through a chain of relays to a sink. A message is the number of
// letters that its actor has left to write. Returns the longest that any queue got.
fn longest_queue_in_chain(relays: Size, limits: Limits) -> Int {
  var runtime = Runtime<ActorId?, Int>.new(), chain = List<ActorId>()
  for _ in 0..=relays { chain.push(runtime.spawn(chain.last(), limits)) }
  for _ in 0..32 { runtime.send(runtime.spawn(chain.last()), 30) }

  _ = runtime.run(
    (edit next, take letters_left, edit context) => {
      if next is some(to) { context.send(to, 0) }
      if letters_left > 1 { context.send(context.me, letters_left - 1) }
    },
    RunOptions { keeps_messages: false },
  )

  chain.map(actor => runtime.peak_backlog(actor)).max() else panic("there are actors")
}

// test/load.stet runs a chain of 10,000, with a limit that has to be between these two numbers.
test "queues stay small along a chain, but only if its senders are muted" {
  relays = each(3, 300)
  expect longest_queue_in_chain(relays, Limits {}) == 143
  expect longest_queue_in_chain(relays, Limits { overloaded_at: 1_000_000_000 }) == 496
}

locked port FunnelWorkers = muting.Crew<ActorId?, Int>

// Each source sends ten letters through one relay to a sink, on four threads. Returns the longest
// that the sink's queue got.
fn sink_peak(sources: Size, relay_pause: Duration, sink_pause: Duration) -> Int {
  var runtime = Runtime<ActorId?, Int>.new()
  sink = runtime.spawn(none)
  relay = runtime.spawn(sink)
  for _ in 0..sources { runtime.send(runtime.spawn(relay), 10) }

  with FunnelWorkers = muting.Crew.new(runtime, RunOptions { keeps_messages: false }) {
    (finished, _) = work_and_finish(
      FunnelWorkers,
      4,
      (edit next, take letters_left, edit context) => {
        if context.me == relay { _ = tasks.sleep(relay_pause) }
        if next is some(to) { context.send(to, 0) } else { _ = tasks.sleep(sink_pause) }
        if letters_left > 1 { context.send(context.me, letters_left - 1) }
      },
    )

    finished.peak_backlog(sink)
  }
}

// test/load.stet has this limit for a million sources.
test "a slow sink behind an overloaded relay gets two letters from each source, but no more" {
  sources = each(200, 1000)
  peak = sink_peak(sources, relay_pause: each(1us, 1ms), sink_pause: 10s)
  expect 2 * sources <= peak <= 2 * (127 + sources)
}

// An actor has some retries that it keeps sending to itself, and 100 letters. Another actor has 100
// more to pass on to it. Returns how many of those are left after a long time.
fn letters_stuck_behind(retries: Int, recovered_at: Size) -> Int {
  var runtime = Runtime<ActorId?, Bool>.new()
  mailer = runtime.spawn(none, Limits { recovered_at })
  sender = runtime.spawn(mailer)
  for _ in 0..retries { runtime.send(mailer, true) }
  for _ in 0..100 {
    for to in [mailer, sender] { runtime.send(to, false) }
  }

  options = RunOptions { max_messages: 100_000, keeps_messages: false }
  _ = runtime.run((edit next, take is_retry, edit context) => {
    if is_retry { context.send(context.me, true) }
    if next is some(to) { context.send(to, false) }
  }, options)

  runtime.backlog(sender)
}

test "an actor whose own retries keep it above `recovered_at` never releases its senders" {
  expect letters_stuck_behind(retries: 32, recovered_at: 32) == 0
  expect letters_stuck_behind(retries: 33, recovered_at: 32) == 84
  expect letters_stuck_behind(retries: 33, recovered_at: 33) == 0
}
