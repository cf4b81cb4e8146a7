# Reviews

## 2027-01-09, of 9134871
Two bugs, both minutes of work where seconds would do. No mail was lost, repeated or out of order.
The times are from `stet build`, on a noisy machine with four cores.

### Bugs
Both programs begin like this:
```stet
import muting { Context, Crew, RunOptions, Runtime }
import tasks

locked port Office = Crew<Int, Text>
```

**1. Workers inside `tasks.isolated` take time in the square of a backlog.**
```stet
fn handle(edit count: Int, take _letter: Text, edit _context: Context<Text>) { count += 1 }

fn main() {
  var runtime = Runtime<Int, Text>.new()
  mailer = runtime.spawn(0)
  for number in 0..400_000 { runtime.send(mailer, "Dear candidate number {number}") }
  with Office = Crew.new(runtime, RunOptions { keeps_messages: false }) {
    tasks.isolated(() => {
      _ = tasks.all(() => muting.work(Office, handle), () => muting.work(Office, handle))
    })
  }
}
```
- **Right:** well under a second. A worker with no `isolated` takes 21 ms, and 29 ms with the `with`
  inside it. README.md only warns against an `isolated` for *each* worker, so one around them all is
  the plain way to survive a panic, and `stet doc SHARING` advises it for background work.
- **Seen:** about 250 s. It's 0.7 s for 25,000 letters, 13 s for 100,000 and 48 s for 200,000. It was the
  same before urgent messages (13 s for 100,000 at cc2e4f3).

**2. Many waiting offers are refused minutes after their deadline.**
```stet
fn main() {
  var runtime = Runtime<Int, Text>.new()
  campaign = runtime.spawn(0)
  with Office = Crew.new(runtime, is_open: true) {
    _ = tasks.all(
      () => muting.work(Office, (edit _, take _, edit _) => { _ = tasks.sleep(10ms) }),
      () => {
        tasks.each_index(400_000, number => {
          _ = tasks.limit_waits(2s, () => muting.offer(Office, campaign, "{number}"))
        })

        Office.close()
      },
    )
  }
}
```
- **Right:** the offers that don't fit are refused after about 2 s, as README.md says of an offer
  that's past its deadline. If a cancel ends the same offers after 2 s, all have returned by 2.4 s.
  README.md says that a task for each offer makes a long queue, but not that it's slow.
- **Seen:** the last one returned after 130 to 150 s. It's 10 s for 100,000 offers, and 32 s for
  200,000. One deadline around them all is sometimes as slow, and sometimes prompt.

### For the owner to decide
README.md, NOTES.md or the ticket allows each of these, but each could hurt a user.
1. **One urgent message from a campaign makes everyone's notices late.** A campaign sends the mailer
   4,032 letters, and then a desk sends a notice, which is handled 1st. If the campaign also ends with
   one urgent message, that is 4,033rd, and the desk's is 4,034th. By the same rule, urgency gains
   nothing where all the mail comes through one checker. This is the open question in NOTES.md.
2. **A desk only gets one turn's notices past an overload.** With 4,032 letters at the mailer, its
   first notice is handled 1st, and mutes it. A second, asked for just after, is 4,004th. The ticket
   asks for that muting, but moving a second interview is then about as slow as before.
3. **A deadline can lose the last letter with no sign in the report.** One letter waits 200 ms, with no
   `tasks.uncanceled`, under a deadline of 50 ms. It isn't sent, but the report has it as processed,
   with nothing waiting and no `was_interrupted`.
4. **Mail to itself can stall an actor's other work for good.** With 16 ticks going round, an actor's
   one job is still waiting after 1,000,000 messages. With 33 retries going round, a mailer that was
   once overloaded is still muting its sender after as many.
5. **A panic in an isolated worker hangs the others,** until their own deadline, if they have one.

### What was tried, and was right
- 100,000 random networks (48 million messages) against a plain model written from the rules, with
  urgent mail, jobs, helpers, cycles, small limits and runs stopped partway, by `run` and a crew of
  one. Each message, sender, backlog, peak and muting map agreed.
- 4,000 open crews on real threads, with three feeders, urgent mail, limits, and deadlines on offers
  and on a worker. Just what was accepted was handled, once and in order, and none hung.
- 1,500 branching pipelines, at loads ten times apart. Wherever a queue had more than doubled, it
  leveled off under still more load.
- Urgent mail among 1,000,000 senders, past letters of 50 KB, and in a steady mix of 50 million
  messages, whose memory stayed flat.
- With nothing urgent, against cc2e4f3: at most about 20% slower, best run against best run.
- README.md's two programs and its crew, in a project that adds the package. Both demos, with the
  stream on no lines, odd bytes, a line of 50 MB and 10,000,000 lines.

### What's called proved
In a scratch copy, each of these slips left all 229 claims proved, though the tests catch each one.
README.md now calls these things tested.
- `close` ends the run at once, or a new crew starts with its run over.
- A worker rests whenever another has a turn, even with work waiting.
- `finish` reports on an empty runtime, so that nothing is waiting and nothing was interrupted.
- `run` reports an empty muting map.

## 2027-01-09, of a3a71bc
A second look at the same code, where the review above didn't go. Four more bugs: three are minutes of
work where seconds would do, and one leaves mail waiting while workers sleep. No mail was lost. The
times are from `stet build`, on a noisy machine with four cores.

### Bugs
Each program begins like this:
```stet
import cores
import muting { ActorId, Context, Crew, RunOptions, Runtime }
import tasks

locked port Office = Crew<Int, Text>
```

**1. Offers from the workers' own threads go in at 2,000 a second, though the intake has room.** Each
thread has a worker and a feeder, as a server's would. The ticks stand for other actors' work.
```stet
fn handle(edit count: Int, take text: Text, edit context: Context<Text>) {
  if text == "tick" { context.send(context.me, text) } else { count += 1 }
  if count == 400_000 { tasks.quit(0) }
}

fn feed(campaign: ActorId) {
  for number in 0..100_000 { _ = muting.offer(Office, campaign, "{number}") }
}

fn main() {
  var runtime = Runtime<Int, Text>.new()
  campaign = runtime.spawn(0)
  for _ in 0..4 { runtime.send(runtime.spawn(0), "tick") }
  with Office = Crew.new(runtime, RunOptions { keeps_messages: false }, is_open: true) {
    cores.each(4, _ => { _ = tasks.all(() => muting.work(Office, handle), () => feed(campaign)) })
  }
}
```
- **Right:** a few seconds. README.md says that a crew takes jobs "from other tasks and threads", and
  that an offer waits while the actor has `intake_limit` jobs or more. The same four feeders take 4 s if
  they're all on main's thread, and 0.3 s as they are here if the limit is 10,000.
- **Seen:** 186 s, twice. On average about 1 job was waiting, of the 128 allowed. It's 35 s with one
  other busy actor, and 5 s with none.

**2. An overload costs as much as all the dependencies among its helpers.** The mailer reaches 1,000
helpers, which get no mail, and it overloads and recovers 8,000 times.
```stet
fn main() {
  var runtime = Runtime<Int, Text>.new()
  (mailer, campaign) = (runtime.spawn(0), runtime.spawn(0))
  books = List.filled_by(500, _ => runtime.spawn(0))
  for _ in 0..500 {
    checker = runtime.spawn(0)
    runtime.depend(mailer, on: checker)
    for book in books { runtime.depend(checker, on: book) }
  }

  for _ in 0..8000 { runtime.offer(campaign, "batch") }
  _ = runtime.run((edit _, take _, edit context) => {
    if context.me == campaign { for _ in 0..128 { context.send(mailer, "letter") } }
  })
}
```
- **Right:** under a second. README.md gives about 10 ns for each helper that the actor reaches, which
  comes to 0.2 s. If each checker depends on just its own book, the same helpers are exempt at the same
  times, and it takes 0.5 s.
- **Seen:** about 200 s for these 1,024,000 letters. With 100 checkers and 100 books, ten times as many
  letters take 39 s, against 1.1 s.

**3. A run in slices pays for every overloaded actor in each slice, even if nobody is muted.** README.md
advises `max_messages` to see the map partway, and demo/main.stet uses slices of 300.
```stet
fn handle(edit count: Int, take _: Text, edit _: Context<Text>) { count += 1 }

fn main() {
  var runtime = Runtime<Int, Text>.new()
  for _ in 0..300_000 {
    actor = runtime.spawn(0)
    for _ in 0..128 { runtime.send(actor, "") }
  }

  while runtime.run(handle, RunOptions { max_messages: 300, keeps_messages: false }).waiting > 0 {}
}
```
- **Right:** a few seconds, since every report's map is empty. With no `max_messages` it takes 2 s.
- **Seen:** about 380 s. With `Int` messages it's 290 s, and 27 s for 100,000 actors.

**4. Mail can wait for one busy thread while three workers sleep.** This is laid out as in "Feeding a
crew", and the feeder computes after it posts.
```stet
fn main() {
  var runtime = Runtime<Int, Text>.new()
  mailer = runtime.spawn(0)
  start = Clock.monotonic()
  with Office = Crew.new(runtime, is_open: true) {
    _ = tasks.all(
      () => cores.each(4, core => {
        if core == 0 { _ = tasks.sleep(10ms) }
        muting.work(Office, (edit _, take _, edit _) => Log.line("{Clock.monotonic() - start}"))
      }),
      () => {
        _ = tasks.sleep(100ms)
        _ = muting.post(Office, mailer, "notice")
        while Clock.monotonic() - start < 5s {}
        Office.close()
      },
    )
  }
}
```
- **Right:** the notice is handled at 100 ms, as it is with `core == 1`. README.md says that "a worker
  sleeps only when there's no turn for it".
- **Seen:** at 5 s, each time. The 10 ms only makes it repeatable: with no late starter, and some
  earlier mail, a post was held up like this in 3 runs of 8. Likewise with eight workers on each thread,
  four messages for four actors, that each compute for 1 s, took 2 to 3 s while a thread stayed idle.

### For the owner to decide
No document rules these out, but each could hurt a user.
1. **A mailbox keeps the memory of its longest queue.** 10,000 actors each get 4,000 letters, and each
   is drained before the next begins. That takes 1.3 GB, against 14 MB if one actor gets every batch.
2. **A report's map can't be turned off.** README.md's 1,000,000 senders and one recipient take 72 s in
   slices of 300, against 0.3 s in one run, whether or not the caller reads the maps.
3. **Very many workers are slow.** With 100,000 worker tasks, three jobs of 100 ms for each of as many
   actors take 24 s. With 10,000 of each, they take 0.4 s.
4. **Closing again is harmless, but not cheap.** If 100,000 offers wait for as many actors, and each
   caller calls `close` when it's refused, they take 42 s to return. With one `close` it's under 0.1 s.

### What was tried, and was right
- `stet release` of the package, and of a program that adds it. That program sent 3,000,000 jobs of
  floats, Maps and a shared `Frozen` through four threads and on as urgent mail, and its totals agreed.
- Optional states and messages, with `none` sent, posted, offered and refused.
- The stream demo's layout on a slow pipe and on a named pipe. Each line was handled within about 1 ms.
- A feeder that fails, after which `finish` has every job that wasn't handled. `run` and workers inside
  `as_cleanup`, and a later `run` inside `tasks.uncanceled`.
- `tasks.isolated` inside a handler, with four bad letters among 400,000, and around each offer.
- 100,000 waiting offers, for one actor or one each, drained or closed. Sixty callers with deadlines in a
  line that never empties: none was refused early, and as many jobs were handled as were accepted.
- 10,000 crews in a row on one runtime of 100,000 actors.

The two bugs above this review weren't tried again, since the code hasn't changed. What README.md calls
proved wasn't part of this review.
