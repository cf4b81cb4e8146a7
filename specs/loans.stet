// What a turn has while it's open, and what goes back to its slot. None of this is compiled.

part of muting

// The turn has no actor and no mail, so it can be given the next actor.
spec fn Turn.is_spare(self) -> Bool {
  @state is none
    and @inbox.size == 0
    and @context.recipients.size == 0
    and @context.offers.size == 0
    and @processed.size == 0
}

// What the inbox of the slot's open turn began with.
spec fn Slot.all_lent(self) -> List<Mail<Message>> { @lent + @lent_jobs }

spec fn Runtime.is_lent_to(self, turn: Turn<State, Message>) -> Bool {
  @has_turn(Int(turn.actor)) and @slots[Int(turn.actor)].is_lent_to(turn)
}

// The turn has the mail and then the jobs that it was lent, less what it has handled from the
// front.
spec fn Slot.is_lent_to(self, turn: Turn<State, Message>) -> Bool {
  lent = @all_lent()
  turn.state is not none
    and turn.job_count == @lent_jobs.size
    and turn.handled <= lent.size
    and identical(turn.inbox.items(), lent[turn.handled..])
    and turn.lists(turn.processed, lent[..turn.handled])
}

// The first `count` of the mail and then the jobs have moved to the back of the inbox.
spec fn Slot.has_lent_next(
  self,
  before: Slot<State, Message>,
  inbox: Mailbox<Message>,
  inbox_before: Mailbox<Message>,
  count: Int,
) -> Bool {
  (mail, jobs) = (before.mailbox.items(), before.intake.items())
  mail_count = min(count, mail.size)
  job_count = count - mail_count
  0 <= count <= mail.size + jobs.size
    and identical(self, Slot { ..before, mailbox: @mailbox, intake: @intake })
    and identical(inbox.items(), inbox_before.items() + mail[..mail_count] + jobs[..job_count])
    and identical(@mailbox.items(), mail[mail_count..])
    and identical(@intake.items(), jobs[job_count..])
}

// What the turn reached is now handled, and the rest is at the front of its queue again.
spec fn Slot.has_taken_back(
  self,
  before: Slot<State, Message>,
  turn: Turn<State, Message>,
  jobs_handled: Int,
) -> Bool {
  mail_handled = min(turn.handled, before.lent.size)
  jobs_handled == turn.handled - mail_handled
    and jobs_handled <= before.lent_jobs.size
    and identical(@state, turn.state)
    and @all_lent().size == 0
    and identical(@handled, before.handled + before.lent[..mail_handled])
    and identical(@mailbox.items(), before.lent[mail_handled..] + before.mailbox.items())
    and identical(@handled_jobs, before.handled_jobs + before.lent_jobs[..jobs_handled])
    and identical(@intake.items(), before.lent_jobs[jobs_handled..] + before.intake.items())
}
