# Reviews

## 2027-01-09, of 9134871
Two bugs, both minutes of work where seconds would do. No mail was lost, repeated or out of order.
The times are from `stet build`, on a noisy machine with four cores.

### Bugs
Both programs begin like this:
```stet
import muting { Context, Crew, RunOptions, Runtime }
import tasks

locked port Office = Crew<Int, Text>
```

**1. Workers inside `tasks.isolated` take time in the square of a backlog.**
```stet
fn handle(edit count: Int, take _letter: Text, edit _context: Context<Text>) { count += 1 }

fn main() {
  var runtime = Runtime<Int, Text>.new()
  mailer = runtime.spawn(0)
  for number in 0..400_000 { runtime.send(mailer, "Dear candidate number {number}") }
  with Office = Crew.new(runtime, RunOptions { keeps_messages: false }) {
    tasks.isolated(() => {
      _ = tasks.all(() => muting.work(Office, handle), () => muting.work(Office, handle))
    })
  }
}
```
- **Right:** well under a second. A worker with no `isolated` takes 21 ms, and 29 ms with the `with`
  inside it. README.md only warns against an `isolated` for *each* worker, so one around them all is
  the plain way to survive a panic, and `stet doc SHARING` advises it for background work.
- **Seen:** about 250 s. It's 0.7 s for 25,000 letters, 13 s for 100,000 and 48 s for 200,000. It was the
  same before urgent messages (13 s for 100,000 at cc2e4f3).

**2. Many waiting offers are refused minutes after their deadline.**
```stet
fn main() {
  var runtime = Runtime<Int, Text>.new()
  campaign = runtime.spawn(0)
  with Office = Crew.new(runtime, is_open: true) {
    _ = tasks.all(
      () => muting.work(Office, (edit _, take _, edit _) => { _ = tasks.sleep(10ms) }),
      () => {
        tasks.each_index(400_000, number => {
          _ = tasks.limit_waits(2s, () => muting.offer(Office, campaign, "{number}"))
        })

        Office.close()
      },
    )
  }
}
```
- **Right:** the offers that don't fit are refused after about 2 s, as README.md says of an offer
  that's past its deadline. If a cancel ends the same offers after 2 s, all have returned by 2.4 s.
  README.md says that a task for each offer makes a long queue, but not that it's slow.
- **Seen:** the last one returned after 130 to 150 s. It's 10 s for 100,000 offers, and 32 s for
  200,000. One deadline around them all is sometimes as slow, and sometimes prompt.

### For the owner to decide
README.md, NOTES.md or the ticket allows each of these, but each could hurt a user.
1. **One urgent message from a campaign makes everyone's notices late.** A campaign sends the mailer
   4,032 letters, and then a desk sends a notice, which is handled 1st. If the campaign also ends with
   one urgent message, that is 4,033rd, and the desk's is 4,034th. By the same rule, urgency gains
   nothing where all the mail comes through one checker. This is the open question in NOTES.md.
2. **A desk only gets one turn's notices past an overload.** With 4,032 letters at the mailer, its
   first notice is handled 1st, and mutes it. A second, asked for just after, is 4,004th. The ticket
   asks for that muting, but moving a second interview is then about as slow as before.
3. **A deadline can lose the last letter with no sign in the report.** One letter waits 200 ms, with no
   `tasks.uncanceled`, under a deadline of 50 ms. It isn't sent, but the report has it as processed,
   with nothing waiting and no `was_interrupted`.
4. **Mail to itself can stall an actor's other work for good.** With 16 ticks going round, an actor's
   one job is still waiting after 1,000,000 messages. With 33 retries going round, a mailer that was
   once overloaded is still muting its sender after as many.
5. **A panic in an isolated worker hangs the others,** until their own deadline, if they have one.

### What was tried, and was right
- 100,000 random networks (48 million messages) against a plain model written from the rules, with
  urgent mail, jobs, helpers, cycles, small limits and runs stopped partway, by `run` and a crew of
  one. Each message, sender, backlog, peak and muting map agreed.
- 4,000 open crews on real threads, with three feeders, urgent mail, limits, and deadlines on offers
  and on a worker. Just what was accepted was handled, once and in order, and none hung.
- 1,500 branching pipelines, at loads ten times apart. Wherever a queue had more than doubled, it
  leveled off under still more load.
- Urgent mail among 1,000,000 senders, past letters of 50 KB, and in a steady mix of 50 million
  messages, whose memory stayed flat.
- With nothing urgent, against cc2e4f3: at most about 20% slower, best run against best run.
- README.md's two programs and its crew, in a project that adds the package. Both demos, with the
  stream on no lines, odd bytes, a line of 50 MB and 10,000,000 lines.

### What's called proved
In a scratch copy, each of these slips left all 229 claims proved, though the tests catch each one.
README.md now calls these things tested.
- `close` ends the run at once, or a new crew starts with its run over.
- A worker rests whenever another has a turn, even with work waiting.
- `finish` reports on an empty runtime, so that nothing is waiting and nothing was interrupted.
- `run` reports an empty muting map.
