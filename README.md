# muting
An actor runtime for Stet that keeps queues small by pausing, or *muting*, the actors that send to
swamped mailboxes. A send never waits and never drops a message. A muted actor just gets no turns,
so its worker goes on to other actors.

Add it with `stet add PATH firm/muting`, where PATH is this folder.

```stet
import firm/muting { ActorId, Context, Limits, RunOptions, Runtime }

type Role = campaign(ActorId) | mailer

// One handler serves every actor. A message here is the number of letters left to write.
fn handle(edit role: Role, take letters_left: Int, edit context: Context<Int>) {
  if role is :campaign(mailer) and letters_left > 0 {
    for _ in 0..10 { context.send(mailer, 0) }
    context.send(context.me, letters_left - 10)
  }
}

fn main() {
  var runtime = Runtime<Role, Int>.new(turn_size: 4)
  mailer = runtime.spawn(:mailer, Limits { overloaded_at: 20, recovered_at: 5 })
  campaign = runtime.spawn(:campaign(mailer))
  runtime.send(campaign, 1000)

  early = runtime.run(handle, RunOptions { max_messages: 15 })
  Console.print("{early.processed.size} processed, and muting is {early.muting}")

  rest = runtime.run(handle)
  Console.print("{rest.processed.size} more, and at most {runtime.peak_backlog(mailer)} waited")
}
```
```text
15 processed, and muting is Map { 0: [1] }
1086 more, and at most 24 waited
```
Actor 0 is the mailer, and it's muting actor 1. demo/main.stet is a larger system, with a cycle and a
helper. Build it with `stet build demo/main.stet -o tmp/demo`, and run `tmp/demo`.

## How muting works
- A mailbox is **overloaded** from when it has `overloaded_at` messages (128 by default) until its
  actor has worked it down to `recovered_at` (32).
- An actor that sends to an overloaded one is **muted** until that one recovers. If several have
  muted it, it waits for them all.
- **Pressure spreads upstream.** An actor that sends to a muted one is muted too, by the same
  overloaded actor. So one recovery releases a whole chain, or a whole cycle.
- **An overloaded actor is never muted.** Nor is any actor that it depends on, directly or through
  others, which you declare with `depend`. These keep running, but still pass pressure upstream.
- Actors run in **turns** of up to `turn_size` messages (16), and a turn ends early once it has sent
  that many. Its messages arrive when it ends, and that's when the sender is muted.

## When queues stay small
Muting can't slow an actor that is overloaded or exempt, what an actor sends to itself, or mail from
outside. So **queues stay small only while the actors that make the work can be muted.**
- If a mailbox gets mail only from other actors that aren't overloaded or exempt, it passes
  `overloaded_at` by at most one turn's sends from each of them.
- An overloaded stage of a pipeline drains into the next, which may get its whole backlog. That's
  limited too, if the sources at the top can be muted.
- A source that is overloaded or exempt runs unchecked, and then there is no limit.

Replies can overload a source. Take the default limits, and three campaigns that each write 200
letters for a message to themselves, through a drafter and a checker to a mailer. The longest queue is:

| Letters in each campaign | 2,000 | 20,000 | 100,000 |
|-|-:|-:|-:|
| With no receipts | 632 | 632 | 632 |
| With a receipt for each letter | 2,144 | 12,736 | 54,968 |
| With receipts, and `overloaded_at: 1000` for the campaigns | 624 | 624 | 624 |

So give a source an `overloaded_at` with room for its replies and for what you post to it, and don't
name it in `depend`. It had room if its `peak_backlog` is below that limit.

## Calls
| Call | What it does |
|-|-|
| `spawn(state, limits)` | Adds an actor, and returns its id. |
| `depend(actor, on: helper)` | Exempts the helper from muting while the actor is overloaded. |
| `send(to, message)` | Posts a message from outside. A handler uses `context.send`. |
| `run(handle, options)` | Runs on this thread until no mail is left, or for `max_messages`. |
| `muting()` | Maps each overloaded actor to those that it's muting. |
| `state(actor)` | Returns an actor's state, to read or edit. |
| `backlog`, `peak_backlog`, `is_overloaded`, `is_muted`, `is_exempt` | Say how an actor is doing. |

A run's report has the messages that it `processed`, the `muting` map as it ended, and how many
messages are still `waiting`. The map is empty once all the mail is handled, so set `max_messages` to
see it partway. For a long run set `keeps_messages: false`, and the report only counts the messages.

Actors are spawned, and outside mail is posted, between runs. A handler can't fail, so it reports a
problem in a message or in its state. An id from another runtime panics or names the wrong actor.

## Several threads
Make a port from a `Crew`, and call `work` on each thread. In the example, add `import cores` and this
line above `main`:
```stet
locked port Office = muting.Crew<Role, Int>
```
Then replace the last two lines of `main`:
```stet
  with Office = muting.Crew.new(runtime) {
    cores.each(4, _ => muting.work(Office, handle))
    (finished, rest) = Office.finish()
    Console.print("{rest.processed.size} more, and at most {finished.peak_backlog(mailer)} waited")
  }
```
This needs `may use tasks` below the package's entry in package.stet. Workers share one lock, which
they take between turns and never hold during a handler. A worker sleeps only when there's no turn
for it. Another task can call `Office.muting()` meanwhile, and a cancel ends the run between turns.

## Speed
These are nanoseconds for each message, from test/load.stet on a machine with four cores. Threads pay
only if handlers have real work to do.

| Network | `run` | 4 threads |
|-|-:|-:|
| 32 senders and a pipeline of 3 | 18 | 80 |
| 1,000,000 senders and one recipient | 45 | 95 |
| 10,000 overloaded actors that all send to each other | 440 | 770 |
| 1,000 such actors, with about 2 µs of work for each message | 2,040 | 810 |

## What's proved
These hold for the scheduler, which decides who runs, after any series of calls:
- An overloaded actor is never muted, and nor is one that's marked as exempt.
- An actor is only ever muted by actors that are overloaded, and so aren't muted themselves. So there
  is no circle, and an actor isn't muted any longer once the mailboxes that muted it have recovered.
- A muted actor is never given a turn, and no actor has two turns at once.
- An actor that has mail and isn't muted is running, or in the queue to run. If the scheduler has no
  turn to give and no turn is open, it counts no mail for any actor.

## What's only tested
- When a mailbox overloads and recovers, who gets muted, who is marked as exempt, and the `muting`
  map. These are compared with a plain version of the rules.
- That no message is lost, repeated or reordered, and that the scheduler's counts match the
  mailboxes. These are tried on random networks, with one worker and with several.
- That workers are woken, stop at a limit or a deadline, and aren't held up by muted actors.
- The sizes of queues, under the conditions in "When queues stay small".

Ids and arithmetic are checked at run time.
