// Runs the workers of a crew inside an isolated task, over long backlogs of every kind. It panics
// if that's slow, or if a letter is lost, repeated or out of order.

import muting { ActorId, Context, Crew, RunOptions, Runtime }
import tasks

const letters = 400_000
const notice = "The interview has moved"

// A mailer that has an `archive` now and then sends it enough copies to end its turn early.
type Role = mailer(Mailer) | desk(ActorId) | archive | campaign(ActorId) | ticker(Int)
data Mailer { count: Int = 0, archive: ActorId? = none }

locked port Office = Crew<Role, Text>

fn letter(number: Int) -> Text { "Dear candidate number {number}" }

fn handle(edit role: Role, take message: Text, edit context: Context<Text>) {
  match edit role {
    :mailer(mailer) => if message != notice {
      if message != letter(mailer.count) { panic("a letter is out of order") }
      mailer.count += 1
      if mailer.archive is some(archive) and mailer.count % 20 < 2 {
        for _ in 0..16 { context.send(archive, "") }
      }
    }
    :desk(mailer) => context.send_urgent(mailer, notice)
    :archive => {}
    :campaign(mailer) => for number in 0..letters { context.send(mailer, letter(number)) }
    :ticker(left) => if message == "tick" and left > 0 {
      left -= 1
      context.send(context.me, message)
    }
  }
}

type Backlog =
  | mail
  | jobs
  | overtaken_mail
  | mail_with_short_turns
  | mail_of_many_actors
  // These two leave behind an outbox and a mailbox with a great deal of spare room.
  | mail_from_one_turn
  | mail_and_then_ticks

// Returns the mailers, which share the letters equally.
fn Backlog.build(self, edit runtime: Runtime<Role, Text>) -> List<ActorId> {
  archive: ActorId? = if self is :mail_with_short_turns { runtime.spawn(:archive) } else { none }
  count = if self is :mail_of_many_actors { 20 } else { 1 }
  mailers = List.filled_by(count, _ => runtime.spawn(:mailer(Mailer { archive })))
  if self is :overtaken_mail { runtime.send(runtime.spawn(:desk(mailers[0])), "") }
  if self is :mail_and_then_ticks {
    ticker = runtime.spawn(:ticker(letters / 4))
    for _ in 0..letters { runtime.send(ticker, "") }
    runtime.send(ticker, "tick")
  }

  if self is :mail_from_one_turn {
    runtime.send(runtime.spawn(:campaign(mailers[0])), "")
    return mailers
  }

  for mailer in mailers {
    for number in 0..letters / count {
      if self is :jobs {
        runtime.offer(mailer, letter(number))
      } else {
        runtime.send(mailer, letter(number))
      }
    }
  }

  mailers
}

fn time(backlog: Backlog, keeps_messages: Bool) {
  var runtime = Runtime<Role, Text>.new()
  mailers = backlog.build(edit runtime)
  start = Clock.monotonic()
  with Office = Crew.new(runtime, RunOptions { keeps_messages }) {
    tasks.limit_waits(3s, () => tasks.isolated(() => {
      _ = tasks.all(() => muting.work(Office, handle), () => muting.work(Office, handle))
    }))

    (finished, report) = Office.finish()
    if report.was_interrupted { panic("isolated workers didn't handle the letters in time") }
    for actor in mailers {
      :mailer(mailer) = finished.state(actor) else panic("a mailer stays a mailer")
      if mailer.count != letters / mailers.size { panic("a letter was lost") }
    }
  }

  Console.print("{backlog}, keeps_messages: {keeps_messages}: {Clock.monotonic() - start}")
}

fn main() {
  for backlog in Backlog.all {
    for keeps_messages in [false, true] { time(backlog, keeps_messages) }
  }
}
