// Times urgent messages that overtake a million letters. It panics if any message is out of its
// place, or if a run takes as long as it would if each had to search the mailbox.

import muting { ActorId, Context, Limits, RunOptions, Runtime }
import ./helpers/runners { on_one_thread, work_and_finish }

const letters = 1_000_000
const notices = 100_000
const mailer = ActorId(0)

// A desk is told what to send the mailer: some notices from a number on, which are urgent, or a
// letter.
type Message = send_notices(Int, Int) | send_letter(Int) | notice(Int) | letter(Int)

// The mailer keeps what it has handled.
type Role = desk | mailer(List<Message>)

type Firm = Runtime<Role, Message>

locked port Workers = muting.Crew<Role, Message>

fn handle(edit role: Role, take message: Message, edit context: Context<Message>) {
  match edit role {
    :mailer(handled) => handled.push(message)
    :desk => match message {
      :send_notices(first, count) => for number in first..first + count {
        context.send_urgent(mailer, :notice(number))
      }
      :send_letter(number) => context.send(mailer, :letter(number))
      :notice(_) | :letter(_) => panic("only the mailer gets those")
    }
  }
}

// With these limits nobody is muted, so notices can keep coming while the letters wait.
const roomy = Limits { overloaded_at: 2 * letters }

fn firm(turn_size: muting.TurnSize, mailer_limits: Limits) -> Firm {
  var runtime = Firm.new(turn_size)
  _ = runtime.spawn(:mailer([]), mailer_limits)
  runtime
}

fn all_letters() -> List<Message> { List.filled_by(letters, number => Message.letter(number)) }

fn all_notices() -> List<Message> { List.filled_by(notices, number => Message.notice(number)) }

fn post_letters(edit runtime: Firm) {
  for letter in all_letters() { runtime.send(mailer, letter) }
}

fn one_burst() -> Firm {
  var runtime = firm(16, Limits {})
  runtime.send(runtime.spawn(:desk), :send_notices(0, notices))
  post_letters(edit runtime)
  runtime
}

fn one_in_each_turn() -> Firm {
  var runtime = firm(1, roomy)
  desk = runtime.spawn(:desk)
  for number in 0..notices { runtime.send(desk, :send_notices(number, 1)) }
  post_letters(edit runtime)
  runtime
}

// Each desk has sent a letter of its own before its notice, and that's behind all the others.
fn one_from_each_desk() -> Firm {
  var runtime = firm(16, roomy)
  desks = List.filled_by(notices, _ => runtime.spawn(:desk))
  for number, desk in desks {
    runtime.send(desk, :send_letter(letters + number))
    runtime.send(desk, :send_notices(number, 1))
  }

  post_letters(edit runtime)
  runtime
}

fn time(name: Str, build: fn() -> Firm, expected: [Message], longest_queue: Int) {
  options = RunOptions { keeps_messages: false }
  for runner in on_one_thread {
    var runtime = build()
    start = Clock.monotonic()
    _ = runner.drive(edit runtime, handle, options, (take crew, workers) => {
      with Workers = crew { work_and_finish(Workers, workers, handle) }
    })

    took = Clock.monotonic() - start
    :mailer(handled) = runtime.state(mailer) else panic("the first actor is the mailer")
    if handled != expected { panic("{name}: a message is out of its place") }
    peak = runtime.peak_backlog(mailer)
    if peak != longest_queue { panic("{name}: the longest queue was {peak}") }
    if took > 5s { panic("{name}: the run took {took}") }
    Console.print("{name}, {runner}: {took.ms()} ms")
  }
}

fn main() {
  time("one burst", one_burst, all_notices() + all_letters(), 1_100_000)
  time("one in each turn", one_in_each_turn, all_notices() + all_letters(), 1_000_001)

  var pairs = List<Message>()
  for number in 0..notices { pairs.extend([:letter(letters + number), :notice(number)]) }
  time("one from each desk", one_from_each_desk, pairs + all_letters(), 1_200_000)
}
