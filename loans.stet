// What a turn borrows from its actor's slot, and how that goes back.
//
// It borrows the actor's state, and an inbox that has the actor's mail and then some of its jobs.
// What it doesn't handle goes back to the front of the queue that it came from.

part of muting

// What a turn is lent of its actor's mail. It's quickest to lend the mailbox itself. But a crew's
// turn passes through a lock, which copies it, spare room and all, if its worker is isolated.
type Loan = whole_mailbox | mail_that_fits

// Gives a spare turn the state, and the `max_handled` messages and jobs that it may handle. With
// the whole mailbox, it may get more mail than that.
fn Slot.lend(edit self, edit turn: Turn<State, Message>, loan: Loan) {
  spec mail = (old @mailbox).items()
  spec jobs = (old @intake).items()
  spec room = (old turn).max_handled
  spec mail_count = if loan is :whole_mailbox { mail.size } else { min(mail.size, room) }
  spec job_count = max(room - mail.size, 0)

  claim identical(turn, Turn {
    ..old turn,
    loan,
    state: old @state,
    inbox: turn.inbox,
    job_count: turn.job_count,
  })

  claim @state is none
    and identical(@handled, old @handled)
    and identical(@handled_jobs, old @handled_jobs)
  claim if (old turn).is_spare() {
    job_count <= jobs.size
      and turn.job_count == job_count
      and identical(turn.inbox.items(), @all_lent())
      and identical(@lent, mail[..mail_count])
      and identical(@mailbox.items(), mail[mail_count..])
      and identical(@lent_jobs, jobs[..job_count])
      and identical(@intake.items(), jobs[job_count..])
  }

  turn.loan = loan
  turn.state = @state.take()
  turn.job_count = max(turn.max_handled - @mailbox.size, 0)
  if loan is :whole_mailbox { swap(edit turn.inbox, edit @mailbox) }
  if turn.inbox.size < turn.max_handled {
    @lend_next(edit turn.inbox, turn.max_handled - turn.inbox.size)
  }

  @lent = proof_only(mail[..mail_count])
  @lent_jobs = proof_only(jobs[..min(job_count, jobs.size)])
}

// Moves this many to the inbox: mail while there is any, and then jobs.
fn Slot.lend_next(edit self, edit inbox: Mailbox<Message>, count: Size) {
  require count <= @mailbox.size + @intake.size

  claim @has_lent_next(old self, inbox, old inbox, count)

  for done in 0..count {
    invariant @has_lent_next(old self, inbox, old inbox, done)

    next = if @mailbox.size > 0 { @mailbox.pop_front() } else { @intake.pop_front() }
    inbox.push_back(next else panic("the slot has that many"))
  }
}

// Takes back the state, and all that's left in the turn's inbox. Returns how many jobs it handled.
fn Slot.take_back(edit self, edit turn: Turn<State, Message>) -> Size {
  claim identical(turn, Turn { ..old turn, state: none, inbox: turn.inbox })
    and turn.inbox.size == 0
  claim if (old self).is_lent_to(old turn) { @has_taken_back(old self, old turn, result) }

  // Jobs are at the back of the inbox, so they're the last to be reached.
  jobs_left = min(turn.job_count, turn.inbox.size)
  if jobs_left > 0 { @take_back_jobs(edit turn.inbox, jobs_left) }
  @take_back_mail(edit turn.inbox, turn.loan)
  @state = turn.state.take()

  jobs_handled = turn.job_count - jobs_left
  @handled = proof_only(@handled + @lent[..min(turn.handled, @lent.size)])
  @handled_jobs = proof_only(@handled_jobs + @lent_jobs[..min(jobs_handled, @lent_jobs.size)])
  @lent = proof_only([])
  @lent_jobs = proof_only([])
  jobs_handled
}

fn Slot.take_back_jobs(edit self, edit inbox: Mailbox<Message>, count: Size) {
  require count <= inbox.size

  spec unhandled = (old inbox).items()
  spec intake = (old @intake).items()

  claim identical(self, Slot { ..old self, intake: @intake })
  claim identical(inbox.items(), unhandled[..unhandled.size - count])
  claim identical(@intake.items(), unhandled[unhandled.size - count..] + intake)

  for moved in 0..count {
    invariant identical(inbox.items(), unhandled[..unhandled.size - moved])

    @intake.push_front(inbox.pop_back() else panic("the inbox has that many"))
  }
}

// The mail that the turn didn't reach goes ahead of what has arrived since it began.
fn Slot.take_back_mail(edit self, edit inbox: Mailbox<Message>, loan: Loan) {
  spec unhandled = (old inbox).items() + (old @mailbox).items()

  claim identical(self, Slot { ..old self, mailbox: @mailbox })
  claim identical(@mailbox.items(), unhandled) and inbox.size == 0

  match loan {
    // The inbox is the old mailbox, so it takes in the new mail, and is the mailbox again.
    :whole_mailbox => {
      while @mailbox.pop_front() is some(mail) { inbox.push_back(mail) }

      swap(edit inbox, edit @mailbox)
    }
    :mail_that_fits => while inbox.size > 0 {
      invariant identical(inbox.items() + @mailbox.items(), unhandled)

      @mailbox.push_front(inbox.pop_back() else panic("an inbox isn't sorted"))
    }
  }
}
