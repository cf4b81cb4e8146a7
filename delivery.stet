// What the runtime keeps true of its mail and jobs. None of this is compiled.

part of muting

// All the mail that has ever arrived for the actor. It's handled from the front, and is in the
// order of its arrival, but for the sorting of urgent mail when a turn starts.
spec fn Slot.arrived(self) -> List<Mail<Message>> { @handled + @lent + @mailbox.items() }

// The same for its jobs.
spec fn Slot.offered(self) -> List<Mail<Message>> { @handled_jobs + @lent_jobs + @intake.items() }

// What the inbox of its open turn began with.
spec fn Slot.all_lent(self) -> List<Mail<Message>> { @lent + @lent_jobs }

spec fn Slot.is_empty(self) -> Bool { @mailbox.size == 0 and @intake.size == 0 }

spec fn Slot.has_same_jobs(self, before: Slot<State, Message>) -> Bool {
  identical(@offered(), before.offered()) and identical(@handled_jobs, before.handled_jobs)
}

// The scheduler's counts and turns are those of the real mailboxes and intakes.
spec fn Runtime.is_sound(self) -> Bool {
  @scheduler.is_sound() and @scheduler.actor_count() == @slots.size and every at, slot in @slots {
    @scheduler.backlog_at(at) == slot.lent.size + slot.mailbox.size
      and @scheduler.jobs_at(at) == slot.lent_jobs.size + slot.intake.size
      and @scheduler.has_turn(at) == (slot.state is none)
      and (slot.state is none or (slot.lent.size == 0 and slot.lent_jobs.size == 0))
  }
}

// No turn is open, as is so between runs.
spec fn Runtime.is_at_rest(self) -> Bool {
  @is_sound() and every slot in @slots { slot.state is not none }
}

spec fn Runtime.keeps_mail(self, before: Runtime<State, Message>) -> Bool {
  @slots.size >= before.slots.size and every at, slot in before.slots {
    has_grown_from(@slots[at].arrived(), slot.arrived())
      and begins_with(@slots[at].handled, slot.handled)
      and begins_with(@slots[at].offered(), slot.offered())
      and begins_with(@slots[at].handled_jobs, slot.handled_jobs)
  }
}

proof fn mail_is_still_kept<State: Copy + Owned, Message: Copy + Owned>(
  start: Runtime<State, Message>,
  before: Runtime<State, Message>,
  after: Runtime<State, Message>,
) {
  require before.keeps_mail(start), after.keeps_mail(before)
  claim after.keeps_mail(start)

  prove every at, slot in start.slots {
    has_grown_from(after.slots[at].arrived(), slot.arrived())
  } by {
    growth_adds_up(slot.arrived(), before.slots[at].arrived(), after.slots[at].arrived())
  }
}

spec fn Runtime.has_turn(self, at: Int) -> Bool {
  0 <= at < @slots.size and @slots[at].state is none
}

spec fn Runtime.turn_count(self) -> Int { @slots.count(slot => slot.state is none) }

spec fn Runtime.has_same_mail(self, before: Runtime<State, Message>) -> Bool {
  @slots.size == before.slots.size and every at, slot in before.slots {
    is_same_mail(@slots[at].arrived(), slot.arrived())
      and identical(@slots[at].handled, slot.handled)
      and @slots[at].has_same_jobs(slot)
  }
}

// The message is at the back of one mailbox, with no sender, and nothing else has changed.
spec fn Runtime.has_gained_mail(
  self,
  before: Runtime<State, Message>,
  to: ActorId,
  message: Message,
) -> Bool {
  Int(to) < @slots.size and @slots.size == before.slots.size and every at, slot in before.slots {
    posted: List<Mail<Message>> = if at == Int(to) { [Mail { sender: none, message }] } else { [] }
    identical(@slots[at].mailbox.items(), slot.mailbox.items() + posted)
      and identical(@slots[at], Slot { ..slot, mailbox: @slots[at].mailbox })
  }
}

// The same for a job, and an intake.
spec fn Runtime.has_gained_job(
  self,
  before: Runtime<State, Message>,
  to: ActorId,
  job: Message,
) -> Bool {
  Int(to) < @slots.size and @slots.size == before.slots.size and every at, slot in before.slots {
    offered: List<Mail<Message>> = if at == Int(to) {
      [Mail { sender: none, message: job }]
    } else {
      []
    }

    identical(@slots[at].intake.items(), slot.intake.items() + offered)
      and identical(@slots[at], Slot { ..slot, intake: @slots[at].intake })
  }
}

spec fn Runtime.keeps_turns_but(self, before: Runtime<State, Message>, changed: Int) -> Bool {
  @slots.size == before.slots.size and every at, slot in before.slots {
    at == changed
      or (identical(@slots[at].state, slot.state)
        and identical(@slots[at].lent, slot.lent)
        and identical(@slots[at].lent_jobs, slot.lent_jobs))
  }
}

// The turn has no actor and no mail, so it can be given the next actor.
spec fn Turn.is_spare(self) -> Bool {
  @state is none
    and @inbox.size == 0
    and @context.recipients.size == 0
    and @context.offers.size == 0
    and @processed.size == 0
}

spec fn Runtime.is_lent_to(self, turn: Turn<State, Message>) -> Bool {
  @has_turn(Int(turn.actor)) and @slots[Int(turn.actor)].is_lent_to(turn)
}

// The turn has the mail and then the jobs that it was lent, less what it has handled from the
// front.
spec fn Slot.is_lent_to(self, turn: Turn<State, Message>) -> Bool {
  lent = @all_lent()
  turn.state is not none
    and turn.job_count == @lent_jobs.size
    and turn.handled <= lent.size
    and identical(turn.inbox.items(), lent[turn.handled..])
    and turn.lists(turn.processed, lent[..turn.handled])
}

// The first `count` of the mail and then the jobs have moved to the back of the inbox.
spec fn Slot.has_lent_next(
  self,
  before: Slot<State, Message>,
  inbox: Mailbox<Message>,
  inbox_before: Mailbox<Message>,
  count: Int,
) -> Bool {
  (mail, jobs) = (before.mailbox.items(), before.intake.items())
  mail_count = min(count, mail.size)
  job_count = count - mail_count
  0 <= count <= mail.size + jobs.size
    and identical(self, Slot { ..before, mailbox: @mailbox, intake: @intake })
    and identical(inbox.items(), inbox_before.items() + mail[..mail_count] + jobs[..job_count])
    and identical(@mailbox.items(), mail[mail_count..])
    and identical(@intake.items(), jobs[job_count..])
}

// What the turn reached is now handled, and the rest is at the front of its queue again.
spec fn Slot.has_taken_back(
  self,
  before: Slot<State, Message>,
  turn: Turn<State, Message>,
  jobs_handled: Int,
) -> Bool {
  mail_handled = min(turn.handled, before.lent.size)
  jobs_handled == turn.handled - mail_handled
    and jobs_handled <= before.lent_jobs.size
    and identical(@state, turn.state)
    and @all_lent().size == 0
    and identical(@handled, before.handled + before.lent[..mail_handled])
    and identical(@mailbox.items(), before.lent[mail_handled..] + before.mailbox.items())
    and identical(@handled_jobs, before.handled_jobs + before.lent_jobs[..jobs_handled])
    and identical(@intake.items(), before.lent_jobs[jobs_handled..] + before.intake.items())
}

// The turn has taken some mail from the front of its inbox, and has listed just that.
spec fn Turn.has_played(self, before: Turn<State, Message>) -> Bool {
  count = @handled - before.handled
  @actor == before.actor
    and @job_count == before.job_count
    and @state is not none
    and 0 <= count <= before.inbox.size
    and identical(@inbox.items(), before.inbox.items()[count..])
    and @keeps_messages == before.keeps_messages
    and @processed.size >= before.processed.size
    and identical(@processed[..before.processed.size], before.processed)
    and @lists(@processed[before.processed.size..], before.inbox.items()[..count])
}

// The message is at the back of the outbox, and the other sends and the offers are as they were.
spec fn Context.has_sent(
  self,
  before: Context<Message>,
  to: ActorId,
  sent: Outgoing<Message>,
) -> Bool {
  @recipients == before.recipients + [to]
    and identical(@outbox.items(), before.outbox.items() + [sent])
    and identical(@offers, before.offers)
}

spec fn Context.has_same_sends(self, other: Context<Message>) -> Bool {
  @recipients == other.recipients
    and identical(@outbox.items(), other.outbox.items())
    and identical(@offers.items(), other.offers.items())
}

// The turn has the sends and offers that the last call of `play` left.
spec fn Turn.has_played_sends(self) -> Bool {
  last Turn<State, Message>.play(played, _) returned _ and @context.has_same_sends(played.context)
}

spec fn has_cut_any_handler_short<State: Copy + Owned, Message: Copy + Owned>() -> Bool {
  any Turn<State, Message>.play(played, _) returned _ { played.has_cut_handler_short }
}

// The sends are those that the handler's last call left, or those of `start` if there was no call.
spec fn is_as_handler_left_it<State: Copy + Owned, Message: Copy + Owned>(
  context: Context<Message>,
  start: Context<Message>,
) -> Bool {
  (call_handler never called and context.has_same_sends(start))
    or (last call_handler<State, Message>(_, _, _, left) returned _
      and context.has_same_sends(left))
}

// Says whether the envelopes are those of this mail, or there are none if they aren't being kept.
spec fn Turn.lists(self, envelopes: [Envelope<Message>], mail: [Mail<Message>]) -> Bool {
  if not @keeps_messages { return envelopes.size == 0 }

  envelopes.size == mail.size and every at, envelope in envelopes {
    envelope.to == @actor
      and envelope.sender == mail[at].sender
      and identical(envelope.message, mail[at].message)
  }
}

// The mail that these envelopes have for one actor, in their order.
spec fn mail_to<Message: Copy + Owned>(
  at: Int,
  envelopes: [Envelope<Message>],
) -> List<Mail<Message>> {
  last = envelopes.last() else return []
  earlier = mail_to(at, envelopes[..envelopes.size - 1])
  if Int(last.to) != at { return earlier }
  earlier + [Mail { sender: last.sender, message: last.message }]
}

// A report doesn't say which mail was urgent.
spec fn as_reported<Message: Copy + Owned>(all: [Mail<Message>]) -> List<Mail<Message>> {
  all.map(mail => Mail { sender: mail.sender, message: mail.message })
}

// Says whether `all` is the mail and the jobs mixed together, with each in its own order.
spec fn is_mix<T: Exact>(all: [T], mail: [T], jobs: [T]) -> Bool {
  decreases all.size

  last = all.last() else return mail.size == 0 and jobs.size == 0
  earlier = all[..all.size - 1]
  (mail.size > 0
      and identical(mail[mail.size - 1], last)
      and is_mix(earlier, mail[..mail.size - 1], jobs))
    or (jobs.size > 0
      and identical(jobs[jobs.size - 1], last)
      and is_mix(earlier, mail, jobs[..jobs.size - 1]))
}

proof fn mix_gains_a_turn<T: Exact>(
  all: [T],
  mail: [T],
  jobs: [T],
  more_mail: [T],
  more_jobs: [T],
) {
  require is_mix(all, mail, jobs)
  decreases more_mail.size + more_jobs.size
  claim is_mix(all + more_mail + more_jobs, mail + more_mail, jobs + more_jobs)

  if more_jobs.size > 0 {
    mix_gains_a_turn(all, mail, jobs, more_mail, more_jobs[..more_jobs.size - 1])
  } else if more_mail.size > 0 {
    mix_gains_a_turn(all, mail, jobs, more_mail[..more_mail.size - 1], more_jobs)
  }
}

// Since `before`, each actor has handled just what the envelopes list for it.
spec fn Runtime.has_handled(
  self,
  before: Runtime<State, Message>,
  envelopes: [Envelope<Message>],
) -> Bool {
  @slots.size == before.slots.size and every at, slot in before.slots {
    now = @slots[at]
    begins_with(now.handled, slot.handled)
      and begins_with(now.handled_jobs, slot.handled_jobs)
      and is_mix(
        mail_to(at, envelopes),
        as_reported(now.handled[slot.handled.size..]),
        as_reported(now.handled_jobs[slot.handled_jobs.size..]),
      )
  }
}

// A report that had all that was handled before a turn ended has it after, with that turn's list.
proof fn report_keeps_up<State: Copy + Owned, Message: Copy + Owned>(
  start: Runtime<State, Message>,
  before: Runtime<State, Message>,
  after: Runtime<State, Message>,
  earlier: [Envelope<Message>],
  turn: Turn<State, Message>,
) {
  require before.has_handled(start, earlier), before.is_lent_to(turn), turn.keeps_messages
  require after.has_taken_back(before, turn)
  claim after.has_handled(start, earlier + turn.processed)

  at = Int(turn.actor)
  slot = before.slots[at]
  (mail_from, jobs_from) = (start.slots[at].handled.size, start.slots[at].handled_jobs.size)
  mail = slot.lent[..min(turn.handled, slot.lent.size)]
  jobs = slot.lent_jobs[..turn.handled - mail.size]
  report_gains_a_turn(earlier, turn, turn.processed, mail + jobs)
  mix_gains_a_turn(
    mail_to(at, earlier),
    as_reported(slot.handled[mail_from..]),
    as_reported(slot.handled_jobs[jobs_from..]),
    as_reported(mail),
    as_reported(jobs),
  )
}

proof fn report_gains_a_turn<State: Copy + Owned, Message: Copy + Owned>(
  earlier: [Envelope<Message>],
  turn: Turn<State, Message>,
  envelopes: [Envelope<Message>],
  mail: [Mail<Message>],
) {
  require turn.keeps_messages, turn.lists(envelopes, mail)
  decreases envelopes.size
  claim every at: Int {
    identical(
      mail_to(at, earlier + envelopes),
      mail_to(at, earlier) + if at == Int(turn.actor) { as_reported(mail) } else { [] },
    )
  }

  if envelopes.size > 0 {
    report_gains_a_turn(earlier, turn, envelopes[..envelopes.size - 1], mail[..mail.size - 1])
  }
}

// What the turn's first `count` sends have for one actor, in the order that they were sent.
spec fn Turn.mail_for(self, at: Int, count: Int) -> List<Mail<Message>> {
  claim if 0 <= count <= @context.recipients.size {
    result.size == @context.recipients[..count].count(to => Int(to) == at)
  }

  if count <= 0 or count > @context.recipients.size { return [] }

  earlier = @mail_for(at, count - 1)
  if Int(@context.recipients[count - 1]) != at { return earlier }

  sent = @context.outbox.items()[count - 1]
  earlier + [Mail { sender: @actor, message: sent.message, is_urgent: sent.is_urgent }]
}

spec fn Turn.own_jobs(self) -> List<Mail<Message>> {
  @context.offers.items().map(job => Mail { sender: @actor, message: job })
}

// What the turn reached is now handled, and what it sent is behind each recipient's other mail,
// unless that has since been sorted. What it offered is behind its own actor's other jobs.
spec fn Runtime.has_taken_back(
  self,
  before: Runtime<State, Message>,
  turn: Turn<State, Message>,
) -> Bool {
  @slots.size == before.slots.size and every at, slot in before.slots {
    count = if at == Int(turn.actor) { turn.handled } else { 0 }
    mail_count = min(count, slot.lent.size)
    count - mail_count <= slot.lent_jobs.size
      and identical(@slots[at].handled, slot.handled + slot.lent[..mail_count])
      and identical(
        @slots[at].handled_jobs,
        slot.handled_jobs + slot.lent_jobs[..count - mail_count],
      )
      and identical(
        @slots[at].offered(),
        slot.offered() + if at == Int(turn.actor) { turn.own_jobs() } else { [] },
      )
      and is_same_mail(
        @slots[at].arrived(),
        slot.arrived() + turn.mail_for(at, turn.context.recipients.size),
      )
  }
}

// No mail has moved, and what the turn sent is at the back, even if it's urgent.
spec fn Runtime.has_delivered(
  self,
  before: Runtime<State, Message>,
  turn: Turn<State, Message>,
) -> Bool {
  @slots.size == before.slots.size and every at, slot in before.slots {
    identical(
      @slots[at].arrived(),
      slot.arrived() + turn.mail_for(at, turn.context.recipients.size),
    )
  }
}

// The jobs of an open turn count toward the limit too.
spec fn Crew.has_room(self, to: ActorId) -> Bool {
  @runtime.slots.get(Int(to)) is some(slot)
    and slot.lent_jobs.size + slot.intake.size < @runtime.scheduler.intake_limit_at(Int(to))
}

spec fn Crew.is_sound(self) -> Bool { @runtime.is_sound() and @open_turns == @runtime.turn_count() }

// The jobs that the turn offered are at the back of its actor's intake, and no slot has any other
// change.
spec fn Runtime.has_gained_own_jobs(
  self,
  before: Runtime<State, Message>,
  turn: Turn<State, Message>,
) -> Bool {
  @slots.size == before.slots.size and every at, slot in before.slots {
    if at == Int(turn.actor) {
      identical(@slots[at], Slot { ..slot, intake: @slots[at].intake })
        and identical(@slots[at].intake.items(), slot.intake.items() + turn.own_jobs())
    } else {
      identical(@slots[at], slot)
    }
  }
}
