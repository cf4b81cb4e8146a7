// What the runtime keeps true of its mail and jobs. None of this is compiled.

part of muting

// All the mail that has ever arrived for the actor. It's handled from the front, and is in the
// order of its arrival, but for the sorting of urgent mail when a turn starts.
spec fn Slot.arrived(self) -> List<Mail<Message>> { @handled + @lent + @mailbox.items() }

// The same for its jobs.
spec fn Slot.offered(self) -> List<Mail<Message>> { @handled_jobs + @lent_jobs + @intake.items() }

spec fn Slot.is_empty(self) -> Bool { @mailbox.size == 0 and @intake.size == 0 }

spec fn Slot.has_same_jobs(self, before: Slot<State, Message>) -> Bool {
  identical(@offered(), before.offered()) and identical(@handled_jobs, before.handled_jobs)
}

// The scheduler's counts and turns are those of the real mailboxes and intakes.
spec fn Runtime.is_sound(self) -> Bool {
  @scheduler.is_sound() and @scheduler.actor_count() == @slots.size and every at, slot in @slots {
    @scheduler.backlog_at(at) == slot.lent.size + slot.mailbox.size
      and @scheduler.jobs_at(at) == slot.lent_jobs.size + slot.intake.size
      and @scheduler.has_turn(at) == (slot.state is none)
      and (slot.state is none or (slot.lent.size == 0 and slot.lent_jobs.size == 0))
  }
}

// No turn is open, as is so between runs.
spec fn Runtime.is_at_rest(self) -> Bool {
  @is_sound() and every slot in @slots { slot.state is not none }
}

spec fn Runtime.keeps_mail(self, before: Runtime<State, Message>) -> Bool {
  @slots.size >= before.slots.size and every at, slot in before.slots {
    has_grown_from(@slots[at].arrived(), slot.arrived())
      and begins_with(@slots[at].handled, slot.handled)
      and begins_with(@slots[at].offered(), slot.offered())
      and begins_with(@slots[at].handled_jobs, slot.handled_jobs)
  }
}

proof fn mail_is_still_kept<State: Copy + Owned, Message: Copy + Owned>(
  start: Runtime<State, Message>,
  before: Runtime<State, Message>,
  after: Runtime<State, Message>,
) {
  require before.keeps_mail(start), after.keeps_mail(before)
  claim after.keeps_mail(start)

  prove every at, slot in start.slots {
    has_grown_from(after.slots[at].arrived(), slot.arrived())
  } by {
    growth_adds_up(slot.arrived(), before.slots[at].arrived(), after.slots[at].arrived())
  }
}

spec fn Runtime.has_same_mail(self, before: Runtime<State, Message>) -> Bool {
  @slots.size == before.slots.size and every at, slot in before.slots {
    is_same_mail(@slots[at].arrived(), slot.arrived())
      and identical(@slots[at].handled, slot.handled)
      and @slots[at].has_same_jobs(slot)
  }
}

// The message is at the back of one mailbox, with no sender, and nothing else has changed.
spec fn Runtime.has_gained_mail(
  self,
  before: Runtime<State, Message>,
  to: ActorId,
  message: Message,
) -> Bool {
  Int(to) < @slots.size and @slots.size == before.slots.size and every at, slot in before.slots {
    posted: List<Mail<Message>> = if at == Int(to) { [Mail { sender: none, message }] } else { [] }
    identical(@slots[at].mailbox.items(), slot.mailbox.items() + posted)
      and identical(@slots[at], Slot { ..slot, mailbox: @slots[at].mailbox })
  }
}

// The same for a job, and an intake.
spec fn Runtime.has_gained_job(
  self,
  before: Runtime<State, Message>,
  to: ActorId,
  job: Message,
) -> Bool {
  Int(to) < @slots.size and @slots.size == before.slots.size and every at, slot in before.slots {
    offered: List<Mail<Message>> = if at == Int(to) {
      [Mail { sender: none, message: job }]
    } else {
      []
    }

    identical(@slots[at].intake.items(), slot.intake.items() + offered)
      and identical(@slots[at], Slot { ..slot, intake: @slots[at].intake })
  }
}
