// Runs whole networks of actors, and looks only for harm: mail that is lost, repeated or out of
// order, and actors that are stuck.

import muting { ActorId, Context, Limits, Report, RunOptions, Runtime }
import random
import sim
import tasks
import /test/helpers/runners { Runner, work_and_finish }
import /test/helpers/stops { Stop }

// A sender numbers its messages to each recipient, from 0.
data Note { number: Int, hops_left: Int }

// Passes each note on to some of the actors, which may include itself.
type Gossip {
  rng: random.Rng,
  everyone: List<ActorId> = [],
  sent: Map<ActorId, Int> = Map(),
  received: Map<ActorId, Int> = Map(),
  misordered: Int = 0,
  // How often its task was stopped before its handler had returned.
  cut_short: Int = 0,
  // Whether it sends some of its notes as urgent.
  is_hasty: Bool,
}

fn gossip(edit state: Gossip, take note: Note, edit context: Context<Note>) {
  if context.sender is some(sender) {
    if note.number != (state.received.get(sender) else 0) { state.misordered += 1 }
    state.received.increment(sender)
  }

  if note.hops_left == 0 { return }
  for _ in 0..1 + state.rng.below(2) {
    to = state.everyone[state.rng.below(state.everyone.size)]
    next = Note { number: state.sent.get(to) else 0, hops_left: note.hops_left - 1 }
    if state.is_hasty and state.rng.below(3) == 0 {
      context.send_urgent(to, next)
    } else {
      context.send(to, next)
    }

    state.sent.increment(to)
  }
}

fn gossips(seed: u32, hops: Int, is_hasty: Bool) -> (Runtime<Gossip, Note>, List<ActorId>) {
  var rng = random.new(seed), runtime = Runtime<Gossip, Note>.new(1 + rng.below(4))
  everyone = List.filled_by(2 + rng.below(6), _ => {
    overloaded_at = 1 + rng.below(6)
    limits = Limits { overloaded_at, recovered_at: rng.below(overloaded_at) }
    runtime.spawn(Gossip { rng: random.new(rng.below(1 << 30)), is_hasty }, limits)
  })

  for actor in everyone {
    runtime.state(actor).everyone = everyone
    runtime.send(actor, Note { number: 0, hops_left: hops })
    if rng.below(4) == 0 {
      runtime.depend(actor, on: everyone[rng.below(everyone.size)])
    }
  }

  (runtime, everyone)
}

fn expect_all_delivered(runtime: Runtime<Gossip, Note>, everyone: [ActorId], processed: Int) {
  var sent = everyone.size
  for to in everyone {
    expect runtime.backlog(to) == 0 and runtime.state(to).misordered == 0
    for sender in everyone {
      count = runtime.state(sender).sent.get(to)
      expect runtime.state(to).received.get(sender) == count
      sent += count else 0
    }
  }

  expect processed == sent and runtime.muting().is_empty()
}

test "every message is handled once and in order, and no muter is muted" (seed: u32, pause: u8) {
  var (runtime, everyone) = gossips(seed, 6, each(false, true))
  var processed = 0
  loop {
    limit = 1 + Int(pause) % 8
    report = runtime.run(gossip, RunOptions { max_messages: limit })
    processed += report.processed.size
    for muter, muted in report.muting {
      expect runtime.is_overloaded(muter) and not runtime.is_muted(muter)
      expect muted.all(actor => not runtime.is_overloaded(actor))
    }

    if report.waiting == 0 { break }
    expect report.processed_count == limit
  }

  expect_all_delivered(runtime, everyone, processed)
}

locked port Workers = muting.Crew<Gossip, Note>

fn Runner.handle_all(
  self,
  edit runtime: Runtime<Gossip, Note>,
  handle: concurrent fn(edit Gossip, take Note, edit Context<Note>),
  options: RunOptions = RunOptions {},
) -> Report<Note> {
  @drive(edit runtime, handle, options, (take crew, workers) => {
    with Workers = crew { work_and_finish(Workers, workers, handle) }
  })
}

// Only the crew's turns take mail out of a mailbox, and put back what they don't reach.
test "a crew of one handles mail in just the order that `run` does" (seed: u32) {
  var (for_run, _) = gossips(seed, 6, true)
  var (for_crew, _) = gossips(seed, 6, true)
  expect Runner.crew(1).handle_all(edit for_crew, gossip) == for_run.run(gossip)
}

// The sleep lets other workers start and end turns in the middle of this one.
fn slow_gossip(edit state: Gossip, take note: Note, edit context: Context<Note>) {
  _ = tasks.sleep(1ms * state.rng.below(3))
  gossip(edit state, note, edit context)
}

test "every message is handled once and in order, however the workers interleave" {
  var (runtime, everyone) = gossips(each(1, 2, 3), 2, each(false, true))
  report = simulate(only: [], () => Runner.crew(3).handle_all(edit runtime, slow_gossip))
  expect_all_delivered(runtime, everyone, report.processed.size)
}

test "several workers stop at exactly the limit, and lose nothing" (seed: u32, pause: u8) {
  var (runtime, everyone) = gossips(seed, 4, each(false, true))
  var processed = 0
  loop {
    limit = 1 + Int(pause) % 32
    report =
      Runner.crew(3).handle_all(edit runtime, slow_gossip, RunOptions { max_messages: limit })
    processed += report.processed.size
    if report.waiting == 0 { break }
    expect report.processed_count == limit
  }

  expect_all_delivered(runtime, everyone, processed)
}

test "a deadline ends a run early, and loses nothing" {
  var (runtime, everyone) = gossips(1, 8, each(false, true))
  first = tasks.limit_waits(
    1ms * each(0, 1, 5, 12),
    () => Runner.crew(3).handle_all(edit runtime, slow_gossip),
  )
  expect first.waiting > 0

  rest = Runner.crew(3).handle_all(edit runtime, slow_gossip)
  expect_all_delivered(runtime, everyone, first.processed_count + rest.processed_count)
}

// A message that it's given too late would be used up, with each of its waits cut short.
fn timely_gossip(edit state: Gossip, take note: Note, edit context: Context<Note>) {
  expect not tasks.is_canceled()
  slow_gossip(edit state, note, edit context)
  if tasks.is_canceled() { state.cut_short += 1 }
}

fn handlers_cut_short(runtime: Runtime<Gossip, Note>, everyone: [ActorId]) -> Int {
  everyone.sum(actor => runtime.state(actor).cut_short)
}

type Few = Int where 0 <= it <= 3

// With no workers, it's `run` that is stopped.
data Attempt { workers: Few, stop: Stop, half_milliseconds: Int where 0 <= it <= 20, limit: Few? }
type Attempts = List<Attempt> where it.size <= 8

test "however runs are stopped, no message is given out late, lost, repeated or out of order" (
  seed: u32,
  attempts: Attempts,
) {
  sim.set_max_delay(0ms)
  var (runtime, everyone) = gossips(seed, 4, each(false, true))
  var processed = 0
  for attempt in attempts {
    options = RunOptions { max_messages: attempt.limit }
    cut_earlier = handlers_cut_short(runtime, everyone)
    runner: Runner = if attempt.workers == 0 { :run } else { :crew(attempt.workers) }
    report = attempt.stop.after(500us * attempt.half_milliseconds, () => {
      runner.handle_all(edit runtime, timely_gossip, options)
    })

    processed += report.processed.size
    expect report.waiting == everyone.sum(actor => runtime.backlog(actor))
    if handlers_cut_short(runtime, everyone) > cut_earlier {
      expect report.was_interrupted
    } else if report.processed_count != attempt.limit {
      expect report.was_interrupted == (report.waiting > 0)
    }
  }

  processed += runtime.run(gossip).processed_count
  expect_all_delivered(runtime, everyone, processed)
}

data Shift { stop: Stop, half_milliseconds: Int where 0 <= it <= 12 }
type Shifts = List<Shift> where 1 <= it.size <= 4

// There is so little mail that a stop often finds the last of it in the handlers' hands, and one
// worker's stop may have ended the run before another's comes.
test "whichever workers are stopped, a report hides no handler that was cut short" (
  seed: u32,
  shifts: Shifts,
  is_open: Bool,
  limit: Few?,
) {
  sim.set_max_delay(0ms)
  (runtime, everyone) = gossips(seed, each(0, 1), false)
  with Workers = muting.Crew.new(runtime, RunOptions { max_messages: limit }, is_open) {
    _ = tasks.map(shifts, shift => {
      shift.stop.after(500us * shift.half_milliseconds, () => muting.work(Workers, timely_gossip))
    })

    (finished, report) = Workers.finish()
    if handlers_cut_short(finished, everyone) > 0 {
      expect report.was_interrupted
    } else if report.waiting == 0 {
      expect not report.was_interrupted
    }
  }
}
