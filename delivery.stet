// What the runtime keeps true of its mail. None of this is compiled.

part of muting

// All the mail that has ever arrived for the actor, in order. It's handled from the front.
spec fn Slot.arrived(self) -> List<Mail<Message>> { @handled + @lent + @mailbox.items() }

// The scheduler's counts and turns are those of the real mailboxes.
spec fn Runtime.is_sound(self) -> Bool {
  @scheduler.is_sound() and @scheduler.actor_count() == @slots.size and every at, slot in @slots {
    @scheduler.backlog_at(at) == slot.lent.size + slot.mailbox.size
      and @scheduler.has_turn(at) == (slot.state is none)
      and (slot.state is none or slot.lent.size == 0)
  }
}

// No turn is open, as is so between runs.
spec fn Runtime.is_at_rest(self) -> Bool {
  @is_sound() and every slot in @slots { slot.state is not none }
}

spec fn Runtime.keeps_mail(self, before: Runtime<State, Message>) -> Bool {
  @slots.size >= before.slots.size and every at, slot in before.slots {
    begins_with(@slots[at].arrived(), slot.arrived())
      and begins_with(@slots[at].handled, slot.handled)
  }
}

spec fn begins_with<T: Exact>(items: [T], start: [T]) -> Bool {
  start.size <= items.size and identical(items[..start.size], start)
}

spec fn Runtime.has_turn(self, at: Int) -> Bool {
  0 <= at < @slots.size and @slots[at].state is none
}

spec fn Runtime.has_same_mail(self, before: Runtime<State, Message>) -> Bool {
  @slots.size == before.slots.size and every at, slot in before.slots {
    identical(@slots[at].arrived(), slot.arrived()) and identical(@slots[at].handled, slot.handled)
  }
}

spec fn Runtime.keeps_turns_but(self, before: Runtime<State, Message>, changed: Int) -> Bool {
  @slots.size == before.slots.size and every at, slot in before.slots {
    at == changed
      or (identical(@slots[at].state, slot.state) and identical(@slots[at].lent, slot.lent))
  }
}

// The turn has no actor and no mail, so it can be given the next actor.
spec fn Turn.is_spare(self) -> Bool {
  @state is none and @inbox.size == 0 and @context.recipients.size == 0 and @processed.size == 0
}

// The turn has the mail that it was lent, less what it has handled from the front.
spec fn Runtime.is_lent_to(self, turn: Turn<State, Message>) -> Bool {
  if not @has_turn(Int(turn.actor)) { return false }

  lent = @slots[Int(turn.actor)].lent
  turn.state is not none
    and turn.handled <= lent.size
    and identical(turn.inbox.items(), lent[turn.handled..])
    and turn.lists(turn.processed, lent[..turn.handled])
}

// The turn has taken some mail from the front of its inbox, and has listed just that.
spec fn Turn.has_played(self, before: Turn<State, Message>) -> Bool {
  count = @handled - before.handled
  @actor == before.actor
    and @state is not none
    and 0 <= count <= before.inbox.size
    and identical(@inbox.items(), before.inbox.items()[count..])
    and @keeps_messages == before.keeps_messages
    and @processed.size >= before.processed.size
    and identical(@processed[..before.processed.size], before.processed)
    and @lists(@processed[before.processed.size..], before.inbox.items()[..count])
}

spec fn Context.has_same_sends(self, other: Context<Message>) -> Bool {
  @recipients == other.recipients and identical(@outbox.items(), other.outbox.items())
}

// The turn has the sends that the last call of `play` left.
spec fn Turn.has_played_sends(self) -> Bool {
  last Turn<State, Message>.play(played, _) returned _ and @context.has_same_sends(played.context)
}

// The sends are those that the handler's last call left, or those of `start` if there was no call.
spec fn is_as_handler_left_it<State: Copy + Owned, Message: Copy + Owned>(
  context: Context<Message>,
  start: Context<Message>,
) -> Bool {
  (call_handler never called and context.has_same_sends(start))
    or (last call_handler<State, Message>(_, _, _, left) returned _
      and context.has_same_sends(left))
}

// Says whether the envelopes are those of this mail, or there are none if they aren't being kept.
spec fn Turn.lists(self, envelopes: [Envelope<Message>], mail: [Mail<Message>]) -> Bool {
  if not @keeps_messages { return envelopes.size == 0 }

  envelopes.size == mail.size and every at, envelope in envelopes {
    envelope.to == @actor
      and envelope.sender == mail[at].sender
      and identical(envelope.message, mail[at].message)
  }
}

// The mail that these envelopes have for one actor, in their order.
spec fn mail_to<Message: Copy + Owned>(
  at: Int,
  envelopes: [Envelope<Message>],
) -> List<Mail<Message>> {
  last = envelopes.last() else return []
  earlier = mail_to(at, envelopes[..envelopes.size - 1])
  if Int(last.to) != at { return earlier }
  earlier + [Mail { sender: last.sender, message: last.message }]
}

// Since `before`, each actor has handled just what the envelopes list for it.
spec fn Runtime.has_handled(
  self,
  before: Runtime<State, Message>,
  envelopes: [Envelope<Message>],
) -> Bool {
  @slots.size == before.slots.size and every at, slot in before.slots {
    identical(@slots[at].handled, slot.handled + mail_to(at, envelopes))
  }
}

proof fn report_gains_a_turn<State: Copy + Owned, Message: Copy + Owned>(
  earlier: [Envelope<Message>],
  turn: Turn<State, Message>,
  envelopes: [Envelope<Message>],
  mail: [Mail<Message>],
) {
  require turn.keeps_messages, turn.lists(envelopes, mail)
  decreases envelopes.size
  claim every at: Int {
    identical(
      mail_to(at, earlier + envelopes),
      mail_to(at, earlier) + if at == Int(turn.actor) { mail } else { [] },
    )
  }

  if envelopes.size > 0 {
    report_gains_a_turn(earlier, turn, envelopes[..envelopes.size - 1], mail[..mail.size - 1])
  }
}

// What the turn's first `count` sends have for one actor, in the order that they were sent.
spec fn Turn.mail_for(self, at: Int, count: Int) -> List<Mail<Message>> {
  claim if 0 <= count <= @context.recipients.size {
    result.size == @context.recipients[..count].count(to => Int(to) == at)
  }

  if count <= 0 or count > @context.recipients.size { return [] }

  earlier = @mail_for(at, count - 1)
  if Int(@context.recipients[count - 1]) != at { return earlier }
  earlier + [Mail { sender: @actor, message: @context.outbox.items()[count - 1] }]
}

// What the turn reached is now handled, and what it sent is behind each recipient's other mail.
spec fn Runtime.has_taken_back(
  self,
  before: Runtime<State, Message>,
  turn: Turn<State, Message>,
) -> Bool {
  @slots.size == before.slots.size and every at, slot in before.slots {
    count = if at == Int(turn.actor) { turn.handled } else { 0 }
    count <= slot.lent.size
      and identical(@slots[at].handled, slot.handled + slot.lent[..count])
      and identical(
        @slots[at].arrived(),
        slot.arrived() + turn.mail_for(at, turn.context.recipients.size),
      )
  }
}

spec fn Crew.is_sound(self) -> Bool {
  @runtime.is_sound() and @open_turns == @runtime.slots.count(slot => slot.state is none)
}
