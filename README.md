# muting
An actor runtime for Stet that keeps queues small by pausing, or *muting*, the actors that send to
swamped mailboxes. A send never waits and never drops a message. A muted actor just gets no turns,
so its worker goes on to other actors. New work can be offered as [jobs](#jobs), which wait until the
system can take them, and a message that can't wait can be sent as [urgent](#urgent-messages).

Add it with `stet add PATH firm/muting`, where PATH is this folder. Then put `may use tasks` below its
entry in package.stet, since a run looks for a cancel or a deadline.

```stet
import firm/muting { ActorId, Context, Limits, RunOptions, Runtime }

type Role = campaign(ActorId) | mailer

// One handler serves every actor. A message here is the number of letters left to write.
fn handle(edit role: Role, take letters_left: Int, edit context: Context<Int>) {
  if role is :campaign(mailer) and letters_left > 0 {
    for _ in 0..10 { context.send(mailer, 0) }
    context.send(context.me, letters_left - 10)
  }
}

fn main() {
  var runtime = Runtime<Role, Int>.new(turn_size: 4)
  mailer = runtime.spawn(:mailer, Limits { overloaded_at: 20, recovered_at: 5 })
  campaign = runtime.spawn(:campaign(mailer))
  runtime.send(campaign, 1000)

  early = runtime.run(handle, RunOptions { max_messages: 15 })
  Console.print("{early.processed.size} processed, and muting is {early.muting}")

  rest = runtime.run(handle)
  Console.print("{rest.processed.size} more, and at most {runtime.peak_backlog(mailer)} waited")
}
```
```text
15 processed, and muting is Map { 0: [1] }
1086 more, and at most 24 waited
```
Actor 0 is the mailer, and it's muting actor 1. demo/main.stet is a larger system, with a cycle and a
helper. Build it with `stet build demo/main.stet -o tmp/demo`, and run `tmp/demo`.

## How muting works
- A mailbox is **overloaded** from when it has `overloaded_at` messages (128 by default) until its
  actor has worked it down to `recovered_at` (32).
- An actor that sends to an overloaded one is **muted** until that one recovers. If several have
  muted it, it waits for them all.
- **Pressure spreads upstream.** An actor that sends to a muted one is muted too, by the same
  overloaded actor. So one recovery releases a whole chain, or a whole cycle.
- **An overloaded actor is never muted.** Nor is any actor that it depends on, directly or through
  others, which you declare with `depend`. These keep running, but still pass pressure upstream.
- Actors run in **turns** of up to `turn_size` messages (16), and a turn ends early once it has sent
  that many. Its messages arrive when it ends, and that's when the sender is muted.

## Urgent messages
A handler can send a message past a long backlog, with `context.send_urgent`:
```stet
import firm/muting { ActorId, Context, Runtime }

type Role = desk(ActorId) | mailer

fn handle(edit role: Role, take message: Text, edit context: Context<Text>) {
  match role {
    :desk(mailer) => context.send_urgent(mailer, "notice: {message}")
    :mailer => Console.print(message)
  }
}

fn main() {
  var runtime = Runtime<Role, Text>.new()
  mailer = runtime.spawn(:mailer)
  runtime.send(runtime.spawn(:desk(mailer)), "the interview has moved")
  for number in 1..=2 { runtime.send(mailer, "letter {number}") }
  _ = runtime.run(handle)
}
```
```text
notice: the interview has moved
letter 1
letter 2
```
- It arrives when its sender's turn ends. It then goes ahead of the ordinary mail that's waiting, and
  behind the urgent mail. A turn that the recipient has already begun is played to its end first.
- **It never overtakes its own sender's mail.** Whatever that actor has waiting for the recipient goes
  ahead with it, so a notice still follows the invitation that it's about. Send urgent messages from
  an actor that sends little else, since a campaign would take all its letters along.
- Otherwise it's like any message. It counts toward the backlog, the turn's sends and the report, and
  can get its sender muted. It doesn't unmute its recipient, or get it a turn any sooner.
- Posts from the program, and jobs, can't be urgent.

**A steady stream of urgent messages can keep ordinary mail waiting** for as long as it lasts, and the
jobs behind that mail too. Muting only slows the stream if the mailbox overloads.

## Jobs
Posting a campaign its work overloads it, and then it can't be muted. So *offer* the work, with
`runtime.offer(campaign, message)`. A **job** is an ordinary message that waits in its actor's
**intake** until the turn that handles it has ended. It's no part of a backlog, so it overloads nobody.
- **A turn that begins with its actor overloaded, or held, takes no job,** even if the actor is exempt.
  An actor is *held* from when it sends into an overload until that recovers, even if it isn't muted.
- Any other turn handles the mail that was waiting when it began, and then, if it has room, the jobs
  that were. Jobs are taken in the order that they arrived.
- A job from the program has no sender. A handler can offer one to its own actor, with
  `context.offer(message)`, and is then its sender. That job arrives when the turn ends, and isn't
  counted among the turn's sends.
- Otherwise a job is like any message. It counts as processed, and toward `turn_size` and
  `max_messages`. Its sends can mute its actor, and a cancel or a deadline stops before it.

To offer jobs while workers run, see [Feeding a crew](#feeding-a-crew).

## When queues stay small
Muting can't slow an actor that is overloaded or exempt, what an actor sends to itself, or mail from
outside. So **queues stay small only while the actors that make the work can be muted.**
- If a mailbox gets mail only from other actors that aren't overloaded or exempt, it passes
  `overloaded_at` by at most one turn's sends from each of them.
- An overloaded stage of a pipeline drains into the next, which may get its whole backlog. That's
  limited too, if the sources at the top can be muted.
- A source that is overloaded or exempt runs unchecked through its mail, and then there is no limit.
  Its jobs still wait while it's overloaded or held.

Replies can overload a source. Take the default limits, and three campaigns that each write 200
letters for a message to themselves, through a drafter and a checker to a mailer. The longest queue is:

| Letters in each campaign | 2,000 | 20,000 | 100,000 |
|-|-:|-:|-:|
| With no receipts | 632 | 632 | 632 |
| With a receipt for each letter | 2,144 | 12,736 | 54,968 |
| With receipts, and `overloaded_at: 1000` for the campaigns | 624 | 624 | 624 |
| With receipts, and jobs in place of the messages to themselves | 600 | 600 | 600 |

So give a source its work as jobs. If it has to be mail, give the source an `overloaded_at` with room
for its replies and for what you post to it, and don't name it in `depend`. It had room if its
`peak_backlog` is below that limit. Don't make the limit huge, since one that is never reached slows
nobody who sends to the source.

Give `recovered_at` room too, for the retries or ticks that an actor keeps sending to itself. With more
of those than that, an overloaded actor never recovers, and its senders stay muted.

**These queues can still grow,** even with jobs:
- A mailbox that you post to faster than it's handled, since a post never waits.
- A mailbox that gets all that one job or message sends, however much that is. Keep each job small.
- A mailbox that's filled by its own actor, or by an overloaded or exempt one as it handles its mail.
- An intake that's offered jobs between runs, or by its own actor. Those offers ignore its limit.
- The offers that are waiting for room, each in its own task, if you start such tasks without limit.
- The report's `processed`, unless you set `keeps_messages: false`.

## Calls
| Call | What it does |
|-|-|
| `spawn(state, limits)` | Adds an actor, and returns its id. |
| `depend(actor, on: helper)` | Exempts the helper from muting while the actor is overloaded. |
| `send(to, message)` | Posts a message from outside. A handler uses `context.send` or `context.send_urgent`. |
| `offer(to, job)` | Offers a job between runs, and never waits. A handler uses `context.offer`. |
| `run(handle, options)` | Runs on this thread until no mail or job is left, or until `max_messages`, a cancel or a deadline. |
| `muting()` | Maps each overloaded actor to those that it's muting. |
| `state(actor)` | Returns an actor's state, to read or edit. |
| `backlog`, `peak_backlog`, `is_overloaded`, `is_muted`, `is_exempt` | Say how an actor is doing. |
| `waiting_jobs`, `peak_waiting_jobs` | Say how many jobs an actor has waiting, and the most that it has had. |

A run's report has the messages that it `processed`, the `muting` map as it ended, how much mail is
still `waiting`, and apart from that its `waiting_jobs`. The map is empty once all the mail is handled,
so set `max_messages` to see it partway. For a long run set `keeps_messages: false`, and the report
only counts the messages.

Actors are spawned between runs. A handler can't fail, so it reports a problem in a message or in its
state. An id from another runtime panics or names the wrong actor.
States and messages have to be types that can be copied, so neither can hold a file or a connection.

## Several threads
Make a port from a `Crew`, and call `work` on each thread. In the example, add `import cores` and this
line above `main`:
```stet
locked port Office = muting.Crew<Role, Int>
```
Then replace the last two lines of `main`:
```stet
  with Office = muting.Crew.new(runtime) {
    cores.each(4, _ => muting.work(Office, handle))
    (finished, rest) = Office.finish()
    Console.print("{rest.processed.size} more, and at most {finished.peak_backlog(mailer)} waited")
  }
```
Workers share one lock, which they take between turns and never hold during a handler. A worker
sleeps only when there's no turn for it, and new work wakes one on each thread, so it goes to a thread
that's free. But a turn that a worker already has waits while another task computes on its thread.
Another task can call `Office.muting()` meanwhile.

## Feeding a crew
A crew that's started **open** takes mail and jobs from other tasks and threads, and its workers sleep
when they have nothing to do. This feeds a campaign from a list of any length, and reads the list only
as fast as the firm can take it:
```stet
data Refused { candidate: Text }

fn feed(campaign: ActorId) {
  io.each_stdin_line(line => {
    // This waits while the campaign has 128 jobs.
    answer = muting.offer(Office, campaign, line.utf8_lossy())
    if answer is :refused(candidate) { fail Refused { candidate } }
  })

  Office.close()
}
```
```stet
  // A report that kept the messages would grow with the list.
  with Office = Crew.new(runtime, RunOptions { keeps_messages: false }, is_open: true) {
    // If `feed` fails, that cancels the workers, which closes the crew.
    _ = tasks.all(() => cores.each(4, _ => muting.work(Office, handle)), () => feed(campaign))
    (runtime, _) = Office.finish()
  }
```
The whole program is demo/stream.stet. Build it with `stet build demo/stream.stet -o tmp/stream`, and
run `seq 20000000 | tmp/stream`. It takes no more memory for that list than for one of 100,000.

| Call | What it does |
|-|-|
| `muting.offer(Office, to, job)` | Waits while the actor has `intake_limit` jobs or more, and then puts the job in. It's refused if the crew is closed, or its task is canceled or past its deadline, before that. |
| `muting.post(Office, to, message)` | Posts mail. It never waits, and only a closed crew refuses it. |
| `Office.close()` | Refuses all further offers and posts, and the offers that are waiting. The workers finish what's there, and return. Closing twice is harmless. |

An offer or a post returns `:accepted`, or `:refused` with what it was given. `intake_limit` is one of
an actor's `Limits`. It's at least 1, and 128 by default.
- A crew that wasn't started open is closed. `max_messages`, or a worker's cancel or deadline, ends
  and closes an open one. What was accepted and not handled is in the runtime that `finish` returns.
- An offer that waits holds up no worker, and no offer to another actor. Those for one actor take turns.
- When an offer's turn comes, room for one job is kept for it until its task next runs. Other offers
  use the rest meanwhile, so a thread that computes for long only keeps them out if its own waiting
  offers have all the room. A busy worker lets its thread's other tasks run about once a millisecond,
  so a very small `intake_limit` slows the feeders that share a thread with one.
- An actor's own jobs count toward its limit, so one that always keeps that many lets no offer in.
- Don't call `muting.offer` from a handler, whose worker may be the one that has to make the room.

## Deadlines and panics
Once its task is canceled or past its deadline, `run` or a worker gives the handler no further
message. The turn ends there, like any other, and a later run carries on with the mail and jobs
that are left. If only one worker is canceled, the others finish the turns that they have.

The report has `was_interrupted` if the stop left mail or jobs waiting, or came before that task's
handler had returned, even from a shielded wait. `max_messages` alone never sets it. So if it isn't
set, no cancel or deadline of the run or of a worker cut a handler short.

**The message in the handler's hands counts as processed, even if its wait is cut short,** and is
never handed out again. Give a mailer 100 letters that take a second each, and 1.5 s:

| With `run` or one worker | Processed | Really sent | Waiting |
|-|-:|-:|-:|
| With plain waits | 2 | 1 | 98 |
| With its waits inside `tasks.uncanceled` | 2 | 2 | 98 |

So shield a wait that mustn't be lost.

**A cancel is only seen at a wait,** though a deadline is seen without one. A worker waits between
turns, but `run` never does. So if its handler never waits either, have that call `tasks.yield_now()`.
Since `run` uses `tasks`, it can't be called inside `cores.compute`.

**A handler that panics loses its actor, with its mail and jobs.** Don't put each `work` in a
`tasks.isolated` of its own, since the other workers would wait forever for the lost turn. Isolate
the risky code inside the handler.

One `tasks.isolated` may go around all the workers. If the crew is made outside it, **each turn then
copies its actor's state,** and its messages and sends, in and out of that task. The mail that's
waiting isn't copied. So keep states small, and put large data that seldom changes in a `Frozen`. A
state that grows with each message takes time in the square of their number: about 6 s for a list of
100,000 short texts. Workers that are in the same isolated task as the crew's `with` copy nothing.

## Speed
These are nanoseconds for each message, from test/load.stet on a machine with four cores. Threads pay
only if handlers have real work to do.

| Network | `run` | 4 threads |
|-|-:|-:|
| 32 senders and a pipeline of 3 | 21 | 100 |
| 1,000,000 senders and one recipient | 58 | 140 |
| 10,000 overloaded actors that all send to each other | 360 | 500 |
| 1,000 such actors, with about 2 µs of work for each message | 1,930 | 660 |

A deadline adds about 10 ns for each message, since the run has to read the clock. A job that's
offered to an open crew of four threads, and makes three more messages, takes about 700 ns in all
(test/feeding.stet).

An urgent message takes about 100 ns for each letter that it overtakes, but no letter is sorted
twice. So 100,000 of them pass 1,000,000 letters in about 150 ms (test/overtaking.stet). In a crew,
that work is done under the lock, and a turn that ends early pays about as much again for each such
letter that it puts back.

Dependencies take memory in proportion to their number. An overload or a recovery may visit all the
helpers that its actor reaches, directly or through others, which takes about 10 ns for each.

## What's proved
**Mail,** for queues of any length (muting.stet, turns.stet and delivery.stet):
- What `send` posts, and what a turn has in its outbox when it ends, joins the back of its recipient's
  mail, once and in the order that it was sent. Starting or ending a turn loses and repeats nothing,
  and keeps each sender's mail in order. It reorders nothing for an actor that has had no urgent mail.
- `context.send` and `context.send_urgent` add to the back of the outbox, and only the second marks its
  message as urgent. During a turn of any length, nothing but the handler changes the outbox.
- The handler is given an actor's mail from the front, once each, with the right sender.
- `backlog`, and `waiting` in the report of `run`, are the sizes of the real mailboxes.
- If `run` keeps messages, its report has just what each actor handled, in order. If it has no
  `max_messages`, it only returns when every mailbox and intake is empty, or with `was_interrupted`.
- Before each message, `run` or a worker looks for a cancel or a deadline, and only calls the handler
  if there is none. It looks again after a turn's last message, and notes any that it finds after
  one. `run` reports `was_interrupted` just when a turn noted one, or it stopped for one with mail or
  jobs waiting.

**Urgent messages** (src/lanes.stet and src/mailbox.stet):
- When a turn starts, its actor's mail is sorted. Each urgent message goes behind the earlier urgent
  mail, and takes its own sender's earlier mail with it. The other ordinary mail follows, in order.
  That's proved of each sorting. That mail keeps its place from one turn to the next is only tested.
- The scheduler is told of an urgent message as of any other, so all that's proved of muting covers it.

**Jobs,** in the same files as mail:
- What `offer` or `context.offer` is given joins the back of its actor's intake, once, in order, and
  with the right sender. Jobs are handled from the front, and a turn gives back those it didn't reach.
- A turn that begins with its actor overloaded or held is given no job. Any other is given as many as
  it has room for, behind all the mail that was waiting.
- A job's coming or going changes no backlog, overload or hold.
- `waiting_jobs`, of an actor or in the report of `run`, is the size of the real intakes.

**Muting,** in the scheduler, after any series of calls (src/):
- A mailbox overloads just when it reaches `overloaded_at`, and recovers just when its actor's turn
  leaves it no more than `recovered_at`.
- When a turn ends, its actor is *held* by each overloaded actor that it sent to, and by the oldest
  holder of each recipient, not counting itself. No other hold begins, and one ends just when its
  holder recovers.
- So if a turn leaves one of its recipients overloaded or muted, it leaves its own actor muted,
  overloaded or exempt.
- An actor is exempt just when an overloaded one depends on it, directly or through others.
- An actor is muted just when it's held, and is neither overloaded nor exempt. So no muter is muted,
  there is no circle, and a recovery frees every actor that nobody else holds.
- The scheduler's `muting` map lists just who is muting whom, once each. That `muting()` and a report
  pass it on is only tested.
- An actor waits for a turn just when it isn't running, and either has mail and isn't muted, or has a
  job and is neither overloaded nor held. The one that has waited longest goes next. So a muted actor
  gets no turn, and none has two at once.
- If there is no turn to give and no turn is open, no mail or job is waiting.

**Several workers** (crew.stet), each time that a worker hands back its turn and asks for the next:
- No mail or job is lost or repeated, each sender's mail keeps its order, and the other workers' turns
  are left alone.
- The worker is given no more than `turn_size` messages and jobs, however many are waiting.
- If the turn noted a cancel or a deadline after a message, the crew keeps that for its report, even
  if the run had already ended.
- The worker only rests if another has a turn, or the crew is open.
- With no limit and no cancel, the worker only ends the run if the crew is closed, and every mailbox
  and intake is empty. That nothing else ends it early, such as `close`, is only tested.
- If the worker reports a cancel, that ends the run. No worker is given a turn once the run has ended.

`finish` gives back the runtime with all the mail and jobs that are left. Its report's `waiting`,
`waiting_jobs` and `was_interrupted` are only tested.

**An open crew** (open_crew.stet):
- The end of a run closes its crew, and a closed one stays closed.
- An open crew puts a post at the back of its mailbox, and a closed one hands it back.
- Each time that an offer tries to go in, it only does so if the crew is open and the intake is below
  its limit. Otherwise its job stays with the caller. If no offer is waiting for that actor, nothing
  else keeps it out. A new offer never passes one that has yet to be given room.
  Which waiting offer goes next, and how much room is kept for them, is only tested.

That all happens under the lock. The functions `post` and `offer`, which take the lock and do the
waiting, are only tested.

### Where the proofs stop
- They're about calls that return. That a run ends, is fast, or never panics isn't proved.
- They suppose that a worker hands back the turn that it was given, changed only by playing it. For the
  loop in `work`, that's proved of the outbox, and the rest is only tested. The loop in `run` is proved.
- They don't cover `call_handler` and `call_trade`, two one-line functions that pass a call on, nor a
  handler that swaps its context for that of another runtime.
- They were made for the types and handlers of the demos and the scripts, and for `Int`.

## What's only tested
- That mail gets from one handler to the next once and in order, from end to end. This is tried on
  random networks, with and without urgent mail, and on queues of thousands, with one worker and with
  several.
- That urgent mail which a turn leaves stays ahead of urgent mail that comes later, and that an urgent
  message which arrives during a turn overtakes the ordinary mail that the turn leaves. The mailbox is
  also compared with a plain version, and timed with a million letters.
- Which of an actor's holders is the oldest, the order of actors that become runnable together, and
  the order of the `muting` map. The whole scheduler is also compared with a plain version.
- That the look for a cancel or a deadline finds one, and that a worker then tells the crew.
- That workers are woken, take a turn whenever there is one, stop at a limit, and aren't held up by
  muted actors. That work goes to a free thread while others are busy, and that idle workers use next
  to no processor time (test/waking.stet).
- That a crew of one handles urgent and ordinary mail in just the order that `run` does.
- That isolated workers are quick on a long backlog (test/isolating.stet), and offers from busy threads
  (test/offering.stet), and that 200,000 waiting offers are refused on time (test/refusing.stet).
- That an offer is woken by room or a close, takes its turn, holds up nobody else, and is refused at
  its cancel or deadline. And that just what a caller is told was accepted is handled, once and in
  order. This is tried with several callers at once, in simulation and on real threads.
- The length of a turn, `max_messages`, `processed_count`, the two peaks and the defaults.
- That `spawn` passes on its limits, that an actor keeps its state and is told its own id, and that
  `is_muted` and the like return the scheduler's answers.
- That dependencies take memory in proportion to their number.
- The sizes of queues, under the conditions in "When queues stay small". Along a chain of 10,000,
  that's only tested on one thread.

## What's checked at run time
A send or an offer to an id that the runtime doesn't have panics in that call, and so does
`Crew.finish` while a turn is open, or a second time. An open crew is unharmed by such an id, and a
closed one refuses without looking at it. Other ids, arithmetic, that `recovered_at` is below
`overloaded_at`, and that `intake_limit` is at least 1 are checked too.
