// What a report says, and why it has just what was handled. None of this is compiled.

part of muting

spec fn has_cut_any_handler_short<State: Copy + Owned, Message: Copy + Owned>() -> Bool {
  any Turn<State, Message>.play(played, _) returned _ { played.has_cut_handler_short }
}

// Says whether the envelopes are those of this mail, or there are none if they aren't being kept.
spec fn Turn.lists(self, envelopes: [Envelope<Message>], mail: [Mail<Message>]) -> Bool {
  if not @keeps_messages { return envelopes.size == 0 }

  envelopes.size == mail.size and every at, envelope in envelopes {
    envelope.to == @actor
      and envelope.sender == mail[at].sender
      and identical(envelope.message, mail[at].message)
  }
}

// The mail that these envelopes have for one actor, in their order.
spec fn mail_to<Message: Copy + Owned>(
  at: Int,
  envelopes: [Envelope<Message>],
) -> List<Mail<Message>> {
  last = envelopes.last() else return []
  earlier = mail_to(at, envelopes[..envelopes.size - 1])
  if Int(last.to) != at { return earlier }
  earlier + [Mail { sender: last.sender, message: last.message }]
}

// A report doesn't say which mail was urgent.
spec fn as_reported<Message: Copy + Owned>(all: [Mail<Message>]) -> List<Mail<Message>> {
  all.map(mail => Mail { sender: mail.sender, message: mail.message })
}

// Says whether `all` is the mail and the jobs mixed together, with each in its own order.
spec fn is_mix<T: Exact>(all: [T], mail: [T], jobs: [T]) -> Bool {
  decreases all.size

  last = all.last() else return mail.size == 0 and jobs.size == 0
  earlier = all[..all.size - 1]
  (mail.size > 0
      and identical(mail[mail.size - 1], last)
      and is_mix(earlier, mail[..mail.size - 1], jobs))
    or (jobs.size > 0
      and identical(jobs[jobs.size - 1], last)
      and is_mix(earlier, mail, jobs[..jobs.size - 1]))
}

proof fn mix_gains_a_turn<T: Exact>(
  all: [T],
  mail: [T],
  jobs: [T],
  more_mail: [T],
  more_jobs: [T],
) {
  require is_mix(all, mail, jobs)
  decreases more_mail.size + more_jobs.size
  claim is_mix(all + more_mail + more_jobs, mail + more_mail, jobs + more_jobs)

  if more_jobs.size > 0 {
    mix_gains_a_turn(all, mail, jobs, more_mail, more_jobs[..more_jobs.size - 1])
  } else if more_mail.size > 0 {
    mix_gains_a_turn(all, mail, jobs, more_mail[..more_mail.size - 1], more_jobs)
  }
}

// Since `before`, each actor has handled just what the envelopes list for it.
spec fn Runtime.has_handled(
  self,
  before: Runtime<State, Message>,
  envelopes: [Envelope<Message>],
) -> Bool {
  @slots.size == before.slots.size and every at, slot in before.slots {
    now = @slots[at]
    begins_with(now.handled, slot.handled)
      and begins_with(now.handled_jobs, slot.handled_jobs)
      and is_mix(
        mail_to(at, envelopes),
        as_reported(now.handled[slot.handled.size..]),
        as_reported(now.handled_jobs[slot.handled_jobs.size..]),
      )
  }
}

// A report that had all that was handled before a turn ended has it after, with that turn's list.
proof fn report_keeps_up<State: Copy + Owned, Message: Copy + Owned>(
  start: Runtime<State, Message>,
  before: Runtime<State, Message>,
  after: Runtime<State, Message>,
  earlier: [Envelope<Message>],
  turn: Turn<State, Message>,
) {
  require before.has_handled(start, earlier), before.is_lent_to(turn), turn.keeps_messages
  require after.has_taken_back(before, turn)
  claim after.has_handled(start, earlier + turn.processed)

  at = Int(turn.actor)
  slot = before.slots[at]
  (mail_from, jobs_from) = (start.slots[at].handled.size, start.slots[at].handled_jobs.size)
  mail = slot.lent[..min(turn.handled, slot.lent.size)]
  jobs = slot.lent_jobs[..turn.handled - mail.size]
  report_gains_a_turn(earlier, turn, turn.processed, mail + jobs)
  mix_gains_a_turn(
    mail_to(at, earlier),
    as_reported(slot.handled[mail_from..]),
    as_reported(slot.handled_jobs[jobs_from..]),
    as_reported(mail),
    as_reported(jobs),
  )
}

proof fn report_gains_a_turn<State: Copy + Owned, Message: Copy + Owned>(
  earlier: [Envelope<Message>],
  turn: Turn<State, Message>,
  envelopes: [Envelope<Message>],
  mail: [Mail<Message>],
) {
  require turn.keeps_messages, turn.lists(envelopes, mail)
  decreases envelopes.size
  claim every at: Int {
    identical(
      mail_to(at, earlier + envelopes),
      mail_to(at, earlier) + if at == Int(turn.actor) { as_reported(mail) } else { [] },
    )
  }

  if envelopes.size > 0 {
    report_gains_a_turn(earlier, turn, envelopes[..envelopes.size - 1], mail[..mail.size - 1])
  }
}
