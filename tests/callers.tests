// Has several tasks give work to an open crew at once, while it's closed or stopped, and looks only
// for harm: work that is lost, repeated or out of order, or that is handled after being refused.

import cores
import muting { ActorId, Context, Crew, Limits, RunOptions, Runtime }
import random
import sim
import tasks

const actor_count = 3

// What a caller gave an actor, or an `echo` of that which an actor made.
data Item { caller: Int, number: Int, to: ActorId, is_job: Bool }
type Message = given(Item) | echo

data Actor {
  rng: random.Rng,
  given: List<Item> = [],
  echoes_made: Int = 0,
  echoes_heard: Int = 0,
  was_cut_short: Bool = false,
}

// The sends overload other actors, so that this one is often held.
fn handle(edit actor: Actor, take message: Message, edit context: Context<Message>) {
  _ = tasks.sleep(1ms * actor.rng.below(3))
  if tasks.is_canceled() { actor.was_cut_short = true }
  :given(item) = message else {
    actor.echoes_heard += 1
    return
  }

  actor.given.push(item)
  for _ in 0..actor.rng.below(4) {
    actor.echoes_made += 1
    to = actor.rng.below(actor_count + 1)
    if to == actor_count { context.offer(:echo) } else { context.send(ActorId(to), :echo) }
  }
}

locked port Office = Crew<Actor, Message>

fn network(edit rng: random.Rng) -> Runtime<Actor, Message> {
  var runtime = Runtime<Actor, Message>.new(1 + rng.below(4))
  for _ in 0..actor_count {
    limits = Limits {
      overloaded_at: 1 + rng.below(4),
      recovered_at: 0,
      intake_limit: 1 + rng.below(2),
    }

    _ = runtime.spawn(Actor { rng: random.new(rng.below(1 << 30)) }, limits)
  }

  runtime.depend(ActorId(rng.below(actor_count)), on: ActorId(rng.below(actor_count)))
  runtime
}

// Returns the items that were accepted. Unless the crew may close, only a deadline may refuse one.
fn give(caller: Int, seed: u32, count: Int, may_close: Bool) -> List<Item> {
  var rng = random.new(Int(seed) + caller + 1), accepted = List<Item>()
  for number in 0..count {
    item = Item { caller, number, to: ActorId(rng.below(actor_count)), is_job: rng.below(4) > 0 }
    is_hasty = item.is_job and rng.below(4) == 0
    answer = if not item.is_job {
      muting.post(Office, item.to, :given(item))
    } else if is_hasty {
      tasks.limit_waits(1ms * rng.below(4), () => muting.offer(Office, item.to, :given(item)))
    } else {
      muting.offer(Office, item.to, :given(item))
    }

    match answer {
      :accepted => accepted.push(item)
      :refused(back) => expect back == :given(item) and (is_hasty or may_close)
    }
  }

  accepted
}

type Ending = when_done | early_close | limit | deadline

fn try_callers(seed: u32, ending: Ending, items_each: Int) {
  var rng = random.new(seed)
  (time, workers) = (1ms * rng.below(3 * items_each), 1 + rng.below(3))
  options = RunOptions {
    max_messages: if ending is :limit { rng.below(4 * items_each) } else { none },
  }

  with Office = Crew.new(network(edit rng), options, is_open: true) {
    (_, accepted, _) = tasks.all(
      () => cores.each(workers, worker => if ending is :deadline and worker == 0 {
        tasks.limit_waits(time, () => muting.work(Office, handle))
      } else {
        muting.work(Office, handle)
      }),
      () => {
        // Two of the callers share a unit of work, and the third has its own.
        lists = tasks.map_index(3, caller => if caller < 2 {
          give(caller, seed, items_each, ending is not :when_done)
        } else {
          tasks.isolated(() => give(caller, seed, items_each, ending is not :when_done))
        })

        Office.close()
        lists.flatten()
      },
      () => if ending is :early_close {
        _ = tasks.sleep(time)
        Office.close()
      },
    )

    var (runtime, report) = Office.finish()
    left = report.waiting + report.waiting_jobs
    was_cut_short = List
      .filled_by(actor_count, at => ActorId(at))
      .any(actor => runtime.state(actor).was_cut_short)
    expect report.was_interrupted == (ending is :deadline and (left > 0 or was_cut_short))
    expect left == 0 or report.was_interrupted or report.processed_count == options.max_messages

    rest = runtime.run(handle)
    expect rest.waiting == 0 and rest.waiting_jobs == 0
    expect_handled_once(runtime, accepted, report.processed.size + rest.processed.size)
  }
}

fn expect_handled_once(runtime: Runtime<Actor, Message>, accepted: [Item], processed: Int) {
  actors = List.filled_by(actor_count, at => runtime.state(ActorId(at)))
  echoes = actors.sum(actor => actor.echoes_made)
  expect actors.sum(actor => actor.echoes_heard) == echoes and processed == accepted.size + echoes

  // The sort is stable, so it keeps the order of each caller's mail, and of its jobs.
  for at, actor in actors {
    expected = accepted.filter(item => Int(item.to) == at)
    expect actor.given.sorted_by(item => (item.caller, item.is_job))
      == expected.sorted_by(item => (item.caller, item.is_job))
  }
}

test "just what is accepted is handled, once and in order, however the crew ends" (
  seed: u32,
  ending: Ending,
) {
  try_callers(seed, ending, 20)
}

test "the same holds however the callers and the workers interleave" {
  (seed, ending) = (each(1, 2), each(Ending.all))
  simulate(only: [], () => try_callers(u32(seed), ending, 4))
}
