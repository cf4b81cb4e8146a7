# muting
This is an actor runtime for Stet that keeps queues small. An *actor* is a piece of state with its own
mailbox. When one actor swamps another, the runtime pauses, or *mutes*, the sender until the mailbox
has recovered. A send never waits and never drops a message, and a muted actor holds up no thread.

Use it where fast actors feed slow ones, as when a firm's campaigns write letters faster than its
mailer can send them. Read [Limits and warnings](#limits-and-warnings) before you rely on it.

## A first program
In your project, run `stet add PATH firm/muting`, where PATH is this folder. Then put the line
`may use tasks`, indented, below its entry in package.stet. Save this as src/main.stet:

```stet
import firm/muting { ActorId, Context, Limits, RunOptions, Runtime }

type Role = campaign(ActorId) | mailer

// One handler serves every actor. A message here is the number of letters left to write.
fn handle(edit role: Role, take letters_left: Int, edit context: Context<Int>) {
  if role is :campaign(mailer) and letters_left > 0 {
    for _ in 0..10 { context.send(mailer, 0) }
    context.send(context.me, letters_left - 10)
  }
}

fn main() {
  var runtime = Runtime<Role, Int>.new(turn_size: 4)
  mailer = runtime.spawn(:mailer, Limits { overloaded_at: 20, recovered_at: 5 })
  campaign = runtime.spawn(:campaign(mailer))
  runtime.send(campaign, 1000)

  early = runtime.run(handle, RunOptions { max_messages: 15 })
  Console.print("{early.processed.size} processed, and muting is {early.muting}")

  rest = runtime.run(handle)
  Console.print("{rest.processed.size} more, and at most {runtime.peak_backlog(mailer)} waited")
}
```
`stet run src/main.stet` prints:
```text
15 processed, and muting is Map { 0: [1] }
1086 more, and at most 24 waited
```
After 15 messages the mailer, which is actor 0, is muting the campaign. So no more than 24 of the 1,000
letters ever wait. For a larger system, run `stet run demo/main.stet` in this folder.

`run` handles messages until none is left, or until `max_messages`, and a later run carries on from
there. Its report has the messages that it `processed`, the `muting` map as it ended, and how much is
still `waiting`. Between runs you can spawn actors, read or edit one with `runtime.state(actor)`, and
ask how it's doing, with `backlog`, `peak_backlog`, `waiting_jobs`, `peak_waiting_jobs`,
`is_overloaded`, `is_exempt`, `is_muted` and `muting`. The comments in muting.stet describe each call.

## How muting works
- Actors run in **turns** of up to `turn_size` messages (16 by default). A turn ends early once it has
  sent that many. Its messages arrive when it ends, and that's when its actor may be muted.
- A mailbox is **overloaded** from when it has `overloaded_at` messages (128) until its actor has worked
  it down to `recovered_at` (32).
- An actor that sends to an overloaded one is **held** until that one recovers. So is an actor that
  sends to a held one, which is how pressure spreads upstream.
- A held actor is **muted**, and gets no turns, unless it's overloaded itself or exempt.
- An actor is **exempt** while an overloaded one depends on it, directly or through others. You declare
  that with `runtime.depend(actor, on: helper)`.

## Jobs and urgent messages
If you post a campaign all its work, that overloads it, and then it can't be muted. So offer the work as
**jobs**, with `runtime.offer(campaign, message)`. A handler can offer one to its own actor, with
`context.offer`. Jobs wait in order in the actor's **intake**, where they overload nobody. A turn takes
them after its mail, and only if it began with the actor neither overloaded nor held.

A handler can send an **urgent** message with `context.send_urgent`. It goes ahead of the recipient's
ordinary mail, and behind its urgent mail. It never overtakes its own sender's mail, which goes ahead
with it. In every other way it's an ordinary message.

## Several threads
A **crew** lets several workers run one runtime. In the first program, add `import cores`, and put this
line above `main`:
```stet
locked port Office = muting.Crew<Role, Int>
```
Then replace the last two lines of `main` with these:
```stet
  with Office = muting.Crew.new(runtime) {
    cores.each(4, _ => muting.work(Office, handle))
    (finished, rest) = Office.finish()
    Console.print("{rest.processed.size} more, and at most {finished.peak_backlog(mailer)} waited")
  }
```
A crew that's made with `is_open: true` also takes work from other tasks and threads. Its workers sleep
when they have nothing to do.
- `muting.post(Office, to, message)` posts mail, and never waits.
- `muting.offer(Office, to, job)` waits while the actor has `intake_limit` jobs or more (128). It gives
  up if its task is canceled or past its deadline.
- `Office.close()` refuses all further work, and the offers that are waiting. The workers then finish
  what's there, and return.

A post or an offer returns `:accepted`, or `:refused` with what it was given. demo/stream.stet uses
offers to read a list of any length only as fast as the firm can take it. To try that, run
`seq 100000 | stet run demo/stream.stet`.

## Cancels and deadlines
Once its task is canceled or past its deadline, `run` or a worker gives the handler no further message.
One worker's stop ends the run for its whole crew, though the others finish the turns that they have. A
later run carries on with what's left. The report has `was_interrupted` if the stop left mail or jobs
waiting, or came before that task's handler had returned.

## Limits and warnings
### Queues that can still grow
Queues stay small only while the actors that make the work can be muted. If all of a mailbox's senders
can be, it passes `overloaded_at` by at most one turn's sends from each.
- **An overloaded or exempt actor can't be slowed,** and replies are enough to overload one. With
  receipts, three campaigns of 100,000 letters made a queue of 54,968. With their work given as jobs, it
  was 600. So give a source jobs, and don't name it in `depend`. If its work has to be mail, give it an
  `overloaded_at` with room for its replies, but not so much that it never slows its own senders.
- An overloaded stage of a pipeline drains into the next, which may get its whole backlog.
- Nothing slows posts from outside, an actor's mail to itself, or what a single message sends. Keep
  each job small.
- Offers between runs, and an actor's own offers, ignore `intake_limit`. Nothing limits how many tasks
  are waiting to offer, either.
- A report keeps every message, unless you set `keeps_messages: false`.

### Work that can be kept waiting
- **An actor that keeps a turn's worth of mail going to itself never reaches its jobs.** By default, 16
  ticks are enough. With more than `recovered_at` of them, an actor that overloads never recovers, and
  its senders stay muted.
- An actor that always keeps `intake_limit` jobs of its own lets no offer in.
- **An urgent message to an overloaded actor mutes its sender, so the sender's next one is late.** With
  200 letters at the mailer, a desk's first notice is handled 1st, and its second 177th.
- A steady stream of urgent messages keeps ordinary mail and jobs waiting for as long as it lasts. An
  urgent message also takes its sender's mail along, so send it from an actor that sends little else.
- A task that computes for long holds up any turn that a worker on its thread already has. It also keeps
  other offers out, if those that are waiting on its thread have been given all of an intake's room.
- Don't call `muting.offer` from a handler, whose worker may be the one that has to make the room.

### Stops and panics
- **A message in the handler's hands counts as processed, even if a stop cuts its wait short,** and it's
  never handed out again. Put a wait that mustn't be lost inside `tasks.uncanceled`.
- A cancel is only seen at a wait, and `run` never waits by itself. If its handler doesn't either, have
  that call `tasks.yield_now()`. A deadline is seen without a wait.
- **A handler that panics loses its actor, with its mail and jobs.** Isolate risky code inside the
  handler. If each `work` has its own `tasks.isolated`, the others wait forever for the lost turn.
- **Call `finish` once, after every `work` has returned.** Otherwise it panics. A second `finish` ends the
  whole process, even inside `tasks.isolated`, if the crew was made outside that.
- An id from another runtime panics, or names the wrong actor.
- A handler can't fail, so it has to report a problem in a message or in its state. States and messages
  can't hold a file or a connection, and `run` can't be called inside `cores.compute`.

### Time and memory
- **An overload costs as much as all the dependencies among its helpers.** With 500 helpers that each
  depend on the same 500 others, 800 overloads took 5 s.
- **A mailbox keeps the memory of its longest queue.** When 10,000 actors each drained 4,000 letters in
  turn, that took 1.3 GB.
- **Each call of `run` pays for every overloaded actor, and for the muting map.** With 100,000 overloaded
  actors, slices of 300 messages took 9 s, and one run took 0.3 s.
- **Isolated workers copy their actor's state at each turn,** with its messages and sends, if the crew was
  made outside their `tasks.isolated`. Keep states small, or put large data in a `Frozen`. A state that
  grew to a list of 100,000 texts took about 6 s.
- An urgent message takes about 100 ns for each letter that it's the first to overtake. A crew does that
  work under its lock, and pays it again for such letters if a turn ends before it reaches them.
- A very small `intake_limit` slows the offers from a busy worker's thread, since the worker only lets
  them run about once a millisecond.
- Threads only pay if handlers have real work to do. These are nanoseconds for each message, from
  test/load.stet on four cores:

  | Network | `run` | 4 threads |
  |-|-:|-:|
  | 32 senders and a pipeline of 3 | 21 | 100 |
  | 1,000,000 senders and one recipient | 58 | 140 |
  | 10,000 overloaded actors that all send to each other | 360 | 500 |
  | 1,000 such actors, with about 2 µs of work for each message | 1,930 | 660 |

## What's proved
`stet prove` checks these, for networks and queues of any size.
- **Mail and jobs.** What a runtime or a context is sent or offered joins its queue once. Starting or
  ending a turn loses and repeats nothing, and keeps each sender's order. The handler is given messages
  from the front, once each, with the right sender.
- **Muting.** A mailbox overloads and recovers just at its limits. A turn that leaves a recipient
  overloaded or muted leaves its own actor muted, overloaded or exempt. An actor is exempt just when an
  overloaded one depends on it, and muted just when it's held and is neither overloaded nor exempt. So no
  circle of actors stays muted, and a recovery frees every actor that nobody else holds.
- **Turns.** A muted actor gets no turn, no actor has two at once, and the one that has waited longest
  goes next. While mail or a job is waiting, some actor has a turn or can be given one.
- **Jobs.** A turn that begins with its actor overloaded or held gets no job, and any other gets as many
  as fit behind its mail. A job changes no backlog, overload or hold.
- **Urgent messages.** Each time that a turn starts, its actor's mail is sorted so that each urgent
  message is behind the earlier urgent mail and its own sender's mail, and ahead of the rest.
- **Stops.** `run` and the workers look for a cancel or a deadline before each message, and don't call
  the handler if they find one.
- **The report of `run`.** It lists just what each actor handled, if it keeps messages, and counts just
  what's still waiting. With no `max_messages`, nothing is left unless it has `was_interrupted`.
- **Crews.** When a worker trades one turn for the next, no work is lost or repeated, and other workers'
  turns are left alone. With no limit and no stop, a worker only ends the run if the crew is closed and
  has no work left. `finish` gives back all that's left.
- **Open crews.** Under the crew's lock, a post or a job either goes in or is handed back. A job only goes
  in if the crew is open and the intake has room, and a crew that's closed stays closed.

The proofs are about calls that return, so they don't show that a run ends, is fast or never panics. They
were made for `Int`, and for the types and handlers of the demos and scripts. They suppose that a worker
hands back the turn that it played, and that a handler doesn't swap its context for another. They don't
look inside `call_handler` or `call_trade`, which each pass on one call.

Ids, arithmetic, an actor's `Limits` and the rules for calling `finish` are checked at run time.

## What's only tested
`stet test --scripts` checks these.
- Mail gets from one handler to the next once and in order, from end to end, with one worker and with
  several. Urgent mail keeps its place from one turn to the next.
- Queues stay small where the actors that make the work can be muted. Along a chain of 10,000 on several
  threads, only the first queue is checked.
- A sender to a held actor takes on the oldest of its overloads, and actors that become runnable together
  go in the order that NOTES.md gives.
- A report's `muting` map, `processed_count`, the peaks and calls such as `is_muted` give the right
  answers, and so do the counts and `was_interrupted` in a crew's report.
- Actors keep their states, and their limits, the turn size, `max_messages` and the defaults are applied.
- The look for a cancel or a deadline finds one, and a worker then tells its crew.
- Workers are woken for work, even while other threads are busy. Idle ones use next to no processor time,
  and closing a crew doesn't cut its work short.
- `muting.post` and `muting.offer` accept just what is then handled. Waiting offers take turns, hold up
  nobody, and are refused on time.
- Long backlogs, urgent mail and isolated workers are quick, and dependencies take memory in proportion to
  their number.

## Where things are
| Path | What it has |
|-|-|
| muting.stet | `Runtime`, `Context` and `run` |
| turns.stet, loans.stet | A turn, and what it borrows from its actor |
| crew.stet, open_crew.stet | Workers, and the posts and offers that feed them |
| specs/ | The terms and lemmas for the claims in the five files above |
| src/ | The scheduler, dependencies, mailboxes, the workers' bell and the lines of waiting offers |
| tests/, test/ | Tests, and scripts that use real threads. test/helpers/ has what they share |
| NOTES.md | The rules that must always hold, and the finer ones that this page leaves out |
