// Shows where urgent messages go, both with `run` and with a crew of one.

import muting { ActorId, Context, Envelope, Limits, Report, RunOptions, Runtime }
import sim
import tasks
import /test/helpers/lists { messages_of, numbers_from }
import /test/helpers/runners { Runner, on_one_thread, work_and_finish }

type Message = note(Int) | letter(Int) | notice(Int)

// An actor spends `pause` on each message. On a note, it then sends all its `sends` to one actor.
// Notices are urgent, and letters aren't.
data Clerk { to: ActorId = ActorId(0), sends: List<Message> = [], pause: Duration = 0s }

type Firm = Runtime<Clerk, Message>

fn handle(edit clerk: Clerk, take message: Message, edit context: Context<Message>) {
  if clerk.pause > 0s { _ = tasks.sleep(clerk.pause) }
  if message is not :note(_) { return }
  for sent in clerk.sends {
    if sent is :notice(_) {
      context.send_urgent(clerk.to, sent)
    } else {
      context.send(clerk.to, sent)
    }
  }
}

locked port Workers = muting.Crew<Clerk, Message>

fn Runner.handle_all(self, edit runtime: Firm, max_messages: Size? = none) -> Report<Message> {
  @drive(edit runtime, handle, RunOptions { max_messages }, (take crew, workers) => {
    with Workers = crew { work_and_finish(Workers, workers, handle) }
  })
}

fn messages_to(actor: ActorId, report: Report<Message>) -> List<Message> {
  report.processed.filter(envelope => envelope.to == actor).map(envelope => envelope.message)
}

fn letters(first: Int, last: Int) -> List<Message> {
  numbers_from(first, last).map(number => Message.letter(number))
}

fn post(edit runtime: Firm, to: ActorId, messages: [Message]) {
  for message in messages { runtime.send(to, message) }
}

test "an urgent message goes ahead of the ordinary mail that's waiting" {
  var runtime = Firm.new()
  mailer = runtime.spawn(Clerk {})
  desk = runtime.spawn(Clerk { to: mailer, sends: [:notice(1)] })
  runtime.send(desk, :note(1))
  post(edit runtime, mailer, letters(1, 5))

  report = each(on_one_thread).handle_all(edit runtime)
  expect messages_to(mailer, report) == [Message.notice(1)] + letters(1, 5)
  expect report.processed[1] == Envelope { sender: desk, to: mailer, message: :notice(1) }
  expect report.processed_count == 7
}

test "it goes behind the urgent mail that's already there" {
  var runtime = Firm.new()
  mailer = runtime.spawn(Clerk {})
  campaign = runtime.spawn(Clerk { to: mailer, sends: letters(1, 3) })
  desk_a = runtime.spawn(Clerk { to: mailer, sends: [:notice(11), :notice(12), :letter(13)] })
  desk_b = runtime.spawn(Clerk { to: mailer, sends: [:notice(21)] })
  for actor in [campaign, desk_a, desk_b] { runtime.send(actor, :note(1)) }

  expect messages_to(mailer, each(on_one_thread).handle_all(edit runtime))
    == [:notice(11), :notice(12), :notice(21), :letter(1), :letter(2), :letter(3), :letter(13)]
}

test "it can overload its recipient, and then its sender is muted" {
  runner = each(on_one_thread)
  var runtime = Firm.new(turn_size: 1)
  mailer = runtime.spawn(Clerk {}, Limits { overloaded_at: 4, recovered_at: 0 })
  desk = runtime.spawn(Clerk { to: mailer, sends: [:notice(1)] })
  post(edit runtime, desk, [:note(1), :note(2)])
  post(edit runtime, mailer, letters(1, 3))

  first = runner.handle_all(edit runtime, max_messages: 1)
  expect runtime.backlog(mailer) == 4 and first.muting == Map.of_pairs([(mailer, [desk].list())])
  expect messages_of(runner.handle_all(edit runtime))
    == [:notice(1), :letter(1), :letter(2), :letter(3), :note(2), :notice(1)]
}

// README.md warns of this.
test "one to an overloaded actor mutes its sender, whose next is then late" {
  runner = each(on_one_thread)
  var runtime = Firm.new()
  mailer = runtime.spawn(Clerk {})
  desk = runtime.spawn(Clerk { to: mailer, sends: [:notice(1)] })
  runtime.send(desk, :note(1))
  post(edit runtime, mailer, letters(1, 200))

  first = runner.handle_all(edit runtime, max_messages: 1)
  expect first.muting == Map.of_pairs([(mailer, [desk].list())])

  runtime.send(desk, :note(2))
  expect messages_to(mailer, runner.handle_all(edit runtime))
    == [Message.notice(1)] + letters(1, 175) + [Message.notice(1)] + letters(176, 200)
}

test "it doesn't unmute its recipient" {
  runner = each(on_one_thread)
  var runtime = Firm.new(turn_size: 1)
  mailer = runtime.spawn(Clerk {}, Limits { overloaded_at: 2, recovered_at: 0 })
  drafter = runtime.spawn(Clerk { to: mailer, sends: letters(1, 2) })
  desk = runtime.spawn(Clerk { to: drafter, sends: [:notice(1)] })
  post(edit runtime, drafter, [:note(1), :note(2)])
  runtime.send(desk, :note(3))

  first = runner.handle_all(edit runtime, max_messages: 2)
  expect first.muting == Map.of_pairs([(mailer, [drafter, desk].list())])
  expect messages_of(runner.handle_all(edit runtime))
    == [:letter(1), :letter(2), :notice(1), :note(2), :letter(1), :letter(2)]
}

test "a job can send one, which is reported as mail" {
  runner = each(on_one_thread)
  var runtime = Firm.new()
  mailer = runtime.spawn(Clerk {})
  runtime.offer(runtime.spawn(Clerk { to: mailer, sends: [:notice(1)] }), :note(1))
  post(edit runtime, mailer, letters(1, 3))
  runtime.offer(mailer, :letter(4))

  first = runner.handle_all(edit runtime, max_messages: 1)
  expect first.waiting == 4 and first.waiting_jobs == 1
  expect messages_of(runner.handle_all(edit runtime)) == [Message.notice(1)] + letters(1, 4)
}

test "a turn that has begun is played to its end, and the urgent message is next" {
  sim.set_max_delay(0ms)
  var runtime = Firm.new(turn_size: 4)
  mailer = runtime.spawn(Clerk { pause: 1s })
  post(edit runtime, mailer, letters(1, 10))
  runtime.send(runtime.spawn(Clerk { to: mailer, sends: [:notice(1)], pause: 1.5s }), :note(1))

  expect messages_to(mailer, Runner.crew(2).handle_all(edit runtime))
    == letters(1, 4) + [Message.notice(1)] + letters(5, 10)
}

test "an urgent message doesn't get its recipient a turn any sooner" {
  sent = each(Message.notice(1), Message.letter(1))
  var runtime = Firm.new()
  (mailer, bystander) = (runtime.spawn(Clerk {}), runtime.spawn(Clerk {}))
  desk = runtime.spawn(Clerk { to: mailer, sends: [sent] })
  for actor in [desk, bystander] { runtime.send(actor, :note(1)) }
  if each(false, true) { runtime.send(mailer, :note(1)) }

  report = each(on_one_thread).handle_all(edit runtime)
  expect report.processed[..3].map(envelope => envelope.to) == [desk, bystander, mailer]
}

test "urgent messages count among a turn's sends" {
  var runtime = Firm.new(turn_size: 2)
  mailer = runtime.spawn(Clerk {})
  desk = runtime.spawn(Clerk { to: mailer, sends: [:notice(1), :notice(2)] })
  post(edit runtime, desk, [:note(1), :note(2)])

  expect messages_of(each(on_one_thread).handle_all(edit runtime))
    == [:note(1), :notice(1), :notice(2), :note(2), :notice(1), :notice(2)]
}

// The notice that an interview has moved mustn't go out before the invitation to it.
test "an urgent message takes its sender's earlier mail ahead with it" {
  var runtime = Firm.new()
  mailer = runtime.spawn(Clerk {})
  desk = runtime.spawn(Clerk { to: mailer, sends: [:letter(11), :notice(12), :letter(13)] })
  other_desk = runtime.spawn(Clerk { to: mailer, sends: [:notice(21)] })
  for actor in [desk, other_desk] { runtime.send(actor, :note(1)) }
  post(edit runtime, mailer, letters(1, 2))

  expect messages_to(mailer, each(on_one_thread).handle_all(edit runtime))
    == [:letter(11), :notice(12), :notice(21), :letter(1), :letter(2), :letter(13)]
}

test "it takes along mail that its recipient's open turn leaves" {
  sim.set_max_delay(0ms)
  var runtime = Firm.new(turn_size: 2)
  mailer = runtime.spawn(Clerk { pause: 1s })
  desk = runtime.spawn(Clerk { to: mailer, sends: [:letter(11)] })
  runtime.send(desk, :note(1))
  post(edit runtime, mailer, letters(1, 4))
  _ = Runner.run.handle_all(edit runtime, max_messages: 1)

  runtime.state(desk) = Clerk { to: mailer, sends: [:notice(12)], pause: 500ms }
  runtime.send(desk, :note(2))
  expect messages_to(mailer, Runner.crew(2).handle_all(edit runtime))
    == [:letter(1), :letter(2), :letter(11), :notice(12), :letter(3), :letter(4)]
}

test "urgent mail that a turn leaves stays ahead of what arrived during that turn" {
  sim.set_max_delay(0ms)
  var runtime = Firm.new(turn_size: 1)
  mailer = runtime.spawn(Clerk { pause: 1s })
  runtime.send(runtime.spawn(Clerk { to: mailer, sends: [:notice(1), :notice(2)] }), :note(1))
  runtime.send(mailer, :letter(1))
  _ = Runner.run.handle_all(edit runtime, max_messages: 1)

  runtime.send(runtime.spawn(Clerk { to: mailer, sends: [:notice(3)], pause: 500ms }), :note(1))
  expect messages_to(mailer, Runner.crew(2).handle_all(edit runtime))
    == [:notice(1), :notice(2), :notice(3), :letter(1)]
}

test "an actor's urgent message to itself waits for its next turn, and leaves its jobs behind" {
  var runtime = Firm.new(turn_size: 2)
  actor = runtime.spawn(Clerk {})
  post(edit runtime, actor, [:note(1), :letter(1), :letter(2)])
  report = runtime.run((edit _, take message, edit context) => if message is :note(_) {
    context.offer(:letter(3))
    context.send_urgent(actor, :notice(1))
  })

  expect messages_of(report) == [:note(1), :letter(1), :notice(1), :letter(2), :letter(3)]
}

test "a turn that's cut short gives back its urgent mail, its ordinary mail and its jobs" {
  sim.set_max_delay(0ms)
  runner = each(on_one_thread)
  var runtime = Firm.new()
  mailer = runtime.spawn(Clerk { pause: 1s })
  runtime.send(runtime.spawn(Clerk { to: mailer, sends: [:notice(1), :notice(2)] }), :note(1))
  runtime.send(mailer, :letter(1))
  runtime.offer(mailer, :letter(2))

  first = tasks.limit_waits(500ms, () => runner.handle_all(edit runtime))
  expect first.was_interrupted and first.waiting == 2 and first.waiting_jobs == 1
  expect messages_of(runner.handle_all(edit runtime)) == [:notice(2), :letter(1), :letter(2)]
}

// README.md warns of this.
test "a steady stream of urgent messages keeps ordinary mail waiting" {
  var runtime = Firm.new(turn_size: 1)
  mailer = runtime.spawn(Clerk {})
  desk = runtime.spawn(Clerk { to: mailer, sends: [:notice(1)] })
  post(edit runtime, desk, List.filled(100, Message.note(1)))
  runtime.send(mailer, :letter(1))

  expect messages_to(mailer, each(on_one_thread).handle_all(edit runtime))
    == List.filled(100, Message.notice(1)) + letters(1, 1)
}
