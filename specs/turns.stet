// What playing a turn does, and what ending one delivers. None of this is compiled.

part of muting

spec fn Runtime.has_turn(self, at: Int) -> Bool {
  0 <= at < @slots.size and @slots[at].state is none
}

spec fn Runtime.turn_count(self) -> Int { @slots.count(slot => slot.state is none) }

spec fn Runtime.keeps_turns_but(self, before: Runtime<State, Message>, changed: Int) -> Bool {
  @slots.size == before.slots.size and every at, slot in before.slots {
    at == changed
      or (identical(@slots[at].state, slot.state)
        and identical(@slots[at].lent, slot.lent)
        and identical(@slots[at].lent_jobs, slot.lent_jobs))
  }
}

// The turn has taken some mail from the front of its inbox, and has listed just that.
spec fn Turn.has_played(self, before: Turn<State, Message>) -> Bool {
  count = @handled - before.handled
  @actor == before.actor
    and @job_count == before.job_count
    and @state is not none
    and 0 <= count <= before.inbox.size
    and identical(@inbox.items(), before.inbox.items()[count..])
    and @keeps_messages == before.keeps_messages
    and @processed.size >= before.processed.size
    and identical(@processed[..before.processed.size], before.processed)
    and @lists(@processed[before.processed.size..], before.inbox.items()[..count])
}

// What the turn's first `count` sends have for one actor, in the order that they were sent.
spec fn Turn.mail_for(self, at: Int, count: Int) -> List<Mail<Message>> {
  claim if 0 <= count <= @context.recipients.size {
    result.size == @context.recipients[..count].count(to => Int(to) == at)
  }

  if count <= 0 or count > @context.recipients.size { return [] }

  earlier = @mail_for(at, count - 1)
  if Int(@context.recipients[count - 1]) != at { return earlier }

  sent = @context.outbox.items()[count - 1]
  earlier + [Mail { sender: @actor, message: sent.message, is_urgent: sent.is_urgent }]
}

spec fn Turn.own_jobs(self) -> List<Mail<Message>> {
  @context.offers.items().map(job => Mail { sender: @actor, message: job })
}

// The jobs that the turn offered are at the back of its actor's intake, and no slot has any other
// change.
spec fn Runtime.has_gained_own_jobs(
  self,
  before: Runtime<State, Message>,
  turn: Turn<State, Message>,
) -> Bool {
  @slots.size == before.slots.size and every at, slot in before.slots {
    if at == Int(turn.actor) {
      identical(@slots[at], Slot { ..slot, intake: @slots[at].intake })
        and identical(@slots[at].intake.items(), slot.intake.items() + turn.own_jobs())
    } else {
      identical(@slots[at], slot)
    }
  }
}

// What the turn reached is now handled, and what it sent is behind each recipient's other mail,
// unless that has since been sorted. What it offered is behind its own actor's other jobs.
spec fn Runtime.has_taken_back(
  self,
  before: Runtime<State, Message>,
  turn: Turn<State, Message>,
) -> Bool {
  @slots.size == before.slots.size and every at, slot in before.slots {
    count = if at == Int(turn.actor) { turn.handled } else { 0 }
    mail_count = min(count, slot.lent.size)
    count - mail_count <= slot.lent_jobs.size
      and identical(@slots[at].handled, slot.handled + slot.lent[..mail_count])
      and identical(
        @slots[at].handled_jobs,
        slot.handled_jobs + slot.lent_jobs[..count - mail_count],
      )
      and identical(
        @slots[at].offered(),
        slot.offered() + if at == Int(turn.actor) { turn.own_jobs() } else { [] },
      )
      and is_same_mail(
        @slots[at].arrived(),
        slot.arrived() + turn.mail_for(at, turn.context.recipients.size),
      )
  }
}

// No mail has moved, and what the turn sent is at the back, even if it's urgent.
spec fn Runtime.has_delivered(
  self,
  before: Runtime<State, Message>,
  turn: Turn<State, Message>,
) -> Bool {
  @slots.size == before.slots.size and every at, slot in before.slots {
    identical(
      @slots[at].arrived(),
      slot.arrived() + turn.mail_for(at, turn.context.recipients.size),
    )
  }
}
