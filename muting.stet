// An actor runtime that eases overload by pausing the actors that send to swamped mailboxes.
//
// An actor is a State and a mailbox of Messages. One handler serves them all, so make State a
// variant if there are several kinds of actor. It also has an intake of *jobs*, which are Messages
// that wait until the actor is under no pressure.

pub module

part crew, loans, open_crew, turns
part specs/contexts, specs/crews, specs/loans, specs/mail, specs/reports, specs/turns

import tasks { UnitId }
import ./src/bells { Bell }
import ./src/lanes { Mail }
import ./src/lines { Line, Ticket }
import ./src/mailbox {
  Mailbox, begins_with, growth_adds_up, has_grown_from, is_same_mail, same_mail_behind,
}
import ./src/scheduler { Scheduler }

// Names an actor. Use it only with the runtime that it came from.
pub type ActorId = scheduler.ActorId

// When an actor's mailbox is overloaded, when it has recovered, and when its intake is full.
pub type Limits = scheduler.Limits

// The most messages that an actor handles in one turn. A turn also ends once it has sent this many.
pub type TurnSize = Size where it >= 1

// A message or a job that came from outside the runtime has no sender.
pub data Envelope<Message: Owned> { sender: ActorId?, to: ActorId, message: Message }

pub data RunOptions {
  // The run stops after this many messages. A later run carries on from there.
  max_messages: Size? = none,
  // Turn this off for a long run, since the report would hold a copy of every message.
  keeps_messages: Bool = true,
}

pub data Report<Message: Owned> {
  // Each actor's messages are in the order that it handled them.
  processed: List<Envelope<Message>> = [],
  // This counts the messages even if they aren't kept.
  processed_count: Size = 0,
  // Who was muting whom when the run ended, as `Runtime.muting` gives it.
  muting: Map<ActorId, List<ActorId>> = Map(),
  // The messages that are still in mailboxes, which is 0 unless the run was stopped early.
  waiting: Size = 0,
  // The same for the jobs that are still in intakes.
  waiting_jobs: Size = 0,
  // Whether a cancel or a deadline came before a handler had returned, or stopped the run with mail
  // or jobs still waiting.
  was_interrupted: Bool = false,
}

// It's unique because a copy would have the same mail, which could then be handled twice.
pub unique type Runtime<State: Copy + Owned, Message: Copy + Owned> {
  scheduler: Scheduler = Scheduler.new(),
  slots: List<Slot<State, Message>> = [],
  turn_size: TurnSize,
}
  claim every pub method except [state] {
    if (old self).is_at_rest() { @is_at_rest() }
  }
  // Mail and jobs only ever join the back of an actor's queues, and are handled from the front.
  // Only urgent mail changes that order, and never among one sender's mail.
  claim every pub method except [state] {
    if (old self).is_at_rest() { @keeps_mail(old self) }
  }

// A handler's view of the runtime.
pub unique type Context<Message: Owned> {
  // The actor that is handling the message.
  pub readonly me: ActorId = ActorId(0),
  // The actor that sent it, or none if it came from outside the runtime.
  pub readonly sender: ActorId? = none,
  actor_count: Size = 0,
  // What the turn has sent. These are two lists, since the scheduler only reads the first.
  recipients: List<ActorId> = [],
  outbox: Deque<Outgoing<Message>> = Deque(),
  // The jobs that the turn has offered its own actor.
  offers: Deque<Message> = Deque(),
}
  claim @recipients.size == @outbox.size

type Outgoing<Message: Owned> { message: Message, is_urgent: Bool }

// Sends a message, which arrives when the actor's turn ends. This never waits or refuses. If the
// recipient is under pressure then, the sender is muted before it gets another turn.
pub fn Context.send(edit self, to: ActorId, take message: Message) {
  require Int(to) < @actor_count
  claim @has_sent(old self, to, Outgoing { message: old message, is_urgent: false })

  @recipients.push(to)
  @outbox.push_back(Outgoing { message, is_urgent: false })
}

// Sends a message as `send` does, but it goes ahead of the recipient's ordinary mail, and behind
// its urgent mail. Any mail that this actor has waiting there goes ahead with it, and so stays in
// order. A steady stream of urgent messages can keep ordinary mail waiting for as long as it lasts.
pub fn Context.send_urgent(edit self, to: ActorId, take message: Message) {
  require Int(to) < @actor_count
  claim @has_sent(old self, to, Outgoing { message: old message, is_urgent: true })

  @recipients.push(to)
  @outbox.push_back(Outgoing { message, is_urgent: true })
}

// Offers this actor a job, which arrives when its turn ends. This never waits or refuses, and isn't
// counted among the turn's sends.
pub fn Context.offer(edit self, take job: Message) {
  claim identical(@offers.items(), (old @offers).items() + [old job])
  claim @recipients == old @recipients and identical(@outbox, old @outbox)

  @offers.push_back(job)
}

pub fn Runtime.new(turn_size: TurnSize = 16) -> Runtime<State, Message> {
  claim result.is_at_rest() and result.slots.is_empty()

  Runtime { turn_size }
}

pub fn Runtime.spawn(edit self, take state: State, limits: Limits = Limits {}) -> ActorId {
  claim if (old self).is_at_rest() {
    Int(result) == old @slots.size
      and @slots.size == Int(result) + 1
      and @slots[Int(result)].arrived().size == 0
      and @slots[Int(result)].offered().size == 0
  }

  claim every at, slot in old @slots { identical(@slots[at], slot) }

  @slots.push(Slot { state })
  @scheduler.add_actor(limits)
}

// Returns the state itself, so it can be edited between runs, as when actors are joined in a ring.
pub fn Runtime.state(self, actor: ActorId) -> edit State {
  @slots[Int(actor)].state else panic("every turn ends before its run does")
}

// Declares that `actor` needs another to get its work done. While `actor` is overloaded, that one
// is exempt from muting, and so is every actor that it depends on in turn. Don't name an actor that
// makes work for `actor`, since nothing would then slow it down.
pub fn Runtime.depend(edit self, actor: ActorId, on: ActorId) {
  claim @scheduler.has_gained_helper(old @scheduler, actor, on) and identical(@slots, old @slots)

  @scheduler.depend(actor, on)
}

// Sends a message from outside the runtime.
pub fn Runtime.send(edit self, to: ActorId, take message: Message) {
  claim @has_gained_mail(old self, to, old message)

  @slots[Int(to)].mailbox.push_back(Mail { sender: none, message })
  @scheduler.add_message(to)
}

// Offers an actor a job. It's handled after the actor's mail, in a turn that begins with the actor
// neither overloaded nor held by an overloaded one. This never waits or refuses.
pub fn Runtime.offer(edit self, to: ActorId, take job: Message) {
  claim @has_gained_job(old self, to, old job)
  claim @scheduler.has_counted_jobs(old @scheduler, to, 1)

  @slots[Int(to)].intake.push_back(Mail { sender: none, message: job })
  @scheduler.add_jobs(to, 1)
}

// Returns how many messages are waiting for an actor, not counting jobs.
pub fn Runtime.backlog(self, actor: ActorId) -> Size {
  claim if @is_at_rest() { result == @slots[Int(actor)].mailbox.size }

  @scheduler.backlog(actor)
}

// Returns the most messages that have ever been waiting for an actor.
pub fn Runtime.peak_backlog(self, actor: ActorId) -> Size { @scheduler.peak_backlog(actor) }

// Returns how many jobs are waiting for an actor.
pub fn Runtime.waiting_jobs(self, actor: ActorId) -> Size {
  claim if @is_at_rest() { result == @slots[Int(actor)].intake.size }

  @scheduler.jobs(actor)
}

// Returns the most jobs that have ever been waiting for an actor.
pub fn Runtime.peak_waiting_jobs(self, actor: ActorId) -> Size { @scheduler.peak_jobs(actor) }

pub fn Runtime.is_overloaded(self, actor: ActorId) -> Bool { @scheduler.is_overloaded(actor) }

// Returns whether an overloaded actor depends on this one, directly or through others.
pub fn Runtime.is_exempt(self, actor: ActorId) -> Bool { @scheduler.is_exempt(actor) }

pub fn Runtime.is_muted(self, actor: ActorId) -> Bool { @scheduler.is_muted(actor) }

// Maps each actor that is muting any others to those others. Both are in the order of spawning.
pub fn Runtime.muting(self) -> Map<ActorId, List<ActorId>> { @scheduler.muting() }

// Handles messages on this thread until no mail or job is left, `max_messages` is reached, or the
// task is canceled or past its deadline. A cancel only arrives when a handler waits.
pub fn Runtime.run(
  edit self,
  handle: fn(edit State, take Message, edit Context<Message>),
  options: RunOptions = RunOptions {},
) -> Report<Message> uses tasks {
  spec was_at_rest = (old self).is_at_rest()

  // Only a limit, or an interruption that's reported, leaves mail or jobs unhandled.
  claim if was_at_rest and options.max_messages is none and not result.was_interrupted {
    result.waiting == 0 and result.waiting_jobs == 0 and every slot in @slots { slot.is_empty() }
  }

  spec has_left_work = result.waiting > 0 or result.waiting_jobs > 0
  claim result.was_interrupted
    == (has_cut_any_handler_short<State, Message>()
      or (last is_task_stopped returned true and has_left_work)) except [handle]

  claim if was_at_rest { result.waiting == @slots.sum(slot => slot.mailbox.size) }
  claim if was_at_rest { result.waiting_jobs == @slots.sum(slot => slot.intake.size) }

  // The report has all that each actor handled, once and in order.
  claim if was_at_rest and options.keeps_messages { @has_handled(old self, result.processed) }

  // A turn ends with all that its handler sent.
  claim before Runtime<State, Message>.end_turn(_, _, ending_turn) {
    ending_turn.has_played_sends()
  } except [handle]

  var run = Run<Message>.new(options), turn = Turn<State, Message> {}
  loop {
    invariant if was_at_rest {
      @is_at_rest() and turn.is_spare() and @keeps_mail(old self) and @slots.size == old @slots.size
    }

    invariant (run.allowance is none) == (options.max_messages is none)
      and run.keeps_messages == options.keeps_messages
    invariant if was_at_rest and options.keeps_messages { @has_handled(old self, run.processed) }
    invariant run.has_cut_handler_short == has_cut_any_handler_short<State, Message>()

    // `play` would stop by itself, but the turn's actor would have lost its place.
    run.is_stopped = is_task_stopped()
    spec at_rest = self
    if run.is_stopped or not @start_turn(edit run, edit turn, :whole_mailbox) { break }

    turn.play(handle)
    spec (played, earlier, before) = (turn, run.processed, self)
    @end_turn(edit run, edit turn)
    proof if was_at_rest {
      mail_is_still_kept(old self, at_rest, before)
      mail_is_still_kept(old self, before, self)
    }

    proof if was_at_rest and options.keeps_messages {
      report_keeps_up(old self, before, self, earlier, played)
    }
  }

  @report(run)
}
