// How a call may change the scheduler, and what it leaves alone. None of this is compiled.

part of scheduler

// Each backlog has gained what was sent to it, and that of `handler` has lost what it handled.
pub spec fn Scheduler.has_counted(
  self,
  before: Scheduler,
  handler: Int,
  handled: Int,
  recipients: [ActorId],
) -> Bool {
  @actors.size == before.actors.size
    and (every to in recipients { Int(to) < @actors.size })
    and every at, actor in before.actors {
      @actors[at].limits == actor.limits
        and @actors[at].backlog + (if at == handler { handled } else { 0 })
          == actor.backlog + recipients.count(to => Int(to) == at)
    }
}

// One actor has `change` more jobs, and no backlog, overload, hold or exemption is any different.
pub spec fn Scheduler.has_counted_jobs(self, before: Scheduler, id: ActorId, change: Int) -> Bool {
  Int(id) < @actors.size
    and @actors.size == before.actors.size
    and every at, earlier in before.actors {
      actor = @actors[at]
      actor.jobs == earlier.jobs + (if at == Int(id) { change } else { 0 })
        and identical(actor, Actor {
          ..earlier,
          jobs: actor.jobs,
          peak_jobs: actor.peak_jobs,
          status: actor.status,
        })
    }
}

spec fn Scheduler.has_same_jobs(self, before: Scheduler) -> Bool {
  @actors.size >= before.actors.size
    and every at, actor in before.actors { @actors[at].jobs == actor.jobs }
}

// A mailbox is overloaded if it's at its limit, or if it was overloaded and hasn't recovered. Only
// the actor whose turn has `ended` can recover.
spec fn Scheduler.follows_limits(self, before: Scheduler, ended: Int) -> Bool {
  @actors.size >= before.actors.size and every at, earlier in before.actors {
    actor = @actors[at]
    has_recovered = at == ended and actor.backlog <= earlier.limits.recovered_at
    actor.is_overloaded()
      == (actor.backlog >= earlier.limits.overloaded_at
        or (earlier.is_overloaded() and not has_recovered))
  }
}

// Says just who holds whom after a turn.
pub spec fn Scheduler.has_applied_pressure(
  self,
  before: Scheduler,
  sender: ActorId,
  recipients: [ActorId],
) -> Bool {
  every holder, actor in @actors {
    is_reached = any to in recipients {
      Int(to) == holder or before.is_oldest_holder(holder, to, sender)
    }

    every held in 0..@actors.size {
      is_new = held == Int(sender) and held != holder and is_reached
      @holds(holder, held) == (actor.is_overloaded() and (before.holds(holder, held) or is_new))
    }
  }
}

// Says whether a send to `to` meets the pressure of `holder`.
spec fn Scheduler.presses(self, holder: Int, to: ActorId, sender: ActorId) -> Bool {
  Int(to) < @actors.size
    and ((holder == Int(to) and @actors[to].is_overloaded())
      or @is_oldest_holder(holder, to, sender))
}

spec fn Scheduler.is_oldest_holder(self, holder: Int, held: ActorId, skipped: ActorId) -> Bool {
  Int(held) < @actors.size
    and @actors[held].oldest_holder_but(skipped) is some(oldest)
    and Int(oldest) == holder
}

spec fn Actor.oldest_holder_but(self, skipped: ActorId) -> ActorId? {
  @holders.entries().first_where(hold => hold.value != skipped)?.value
}

spec fn Scheduler.keeps_holds_but(self, before: Scheduler, recovered: Int) -> Bool {
  every holder in 0..@actors.size {
    every held in 0..@actors.size {
      holder == recovered or @holds(holder, held) == before.holds(holder, held)
    }
  }
}

// An actor that's still queued has the place that it had, and any other is behind all of those.
spec fn Scheduler.keeps_order(self, before: Scheduler) -> Bool {
  end = before.first_place + before.ready.size
  @first_place + @ready.size >= end and every at, actor in @actors {
    if actor.status is :queued(place) {
      if before.actors.get(at) is some(earlier) and earlier.status is :queued(earlier_place) {
        place == earlier_place
      } else {
        place >= end
      }
    }
  }
}

// The same, and nobody has left the queue.
spec fn Scheduler.keeps_places(self, before: Scheduler) -> Bool {
  @keeps_order(before) and @actors.size == before.actors.size and every at, actor in before.actors {
    actor.status is not :queued(_) or @actors[at].status is :queued(_)
  }
}

// What a change to the exemptions or the queue leaves alone.
spec fn Scheduler.keeps_mail_and_holds(self, before: Scheduler) -> Bool {
  @has_same_mail(before)
    and @has_same_turns(before)
    and @has_same_holders(before)
    and if before.is_consistent() { @is_consistent() }
}

spec fn Scheduler.has_same_mail(self, before: Scheduler) -> Bool { @has_same_mail_but(before, -1) }

// The backlogs, jobs and limits are the same, and so are the overloads, apart from that of
// `changed`.
spec fn Scheduler.has_same_mail_but(self, before: Scheduler, changed: Int) -> Bool {
  @actors.size == before.actors.size
    and @waiting == before.waiting
    and @waiting_jobs == before.waiting_jobs
    and every at, actor in before.actors {
      @actors[at].backlog == actor.backlog
        and @actors[at].jobs == actor.jobs
        and @actors[at].limits == actor.limits
        and (at == changed or @actors[at].overload == actor.overload)
    }
}

pub spec fn Scheduler.has_gained_helper(
  self,
  before: Scheduler,
  id: ActorId,
  helper: ActorId,
) -> Bool {
  @dependencies.has_gained_helper(before.dependencies, id, helper)
}

spec fn Scheduler.has_same_helpers(self, before: Scheduler) -> Bool {
  @dependencies.has_same_helpers(before.dependencies)
}

spec fn Scheduler.has_same_exemptions(self, before: Scheduler) -> Bool {
  identical(@dependencies, before.dependencies)
    and @actors.size == before.actors.size
    and every at, actor in before.actors { @actors[at].is_exempt == actor.is_exempt }
}

spec fn Scheduler.has_same_holders(self, before: Scheduler) -> Bool {
  @has_same_holders_but(before, -1)
}

spec fn Scheduler.has_same_holders_but(self, before: Scheduler, changed: Int) -> Bool {
  @actors.size >= before.actors.size and every at, actor in before.actors {
    at == changed or identical(@actors[at].holders, actor.holders)
  }
}

pub spec fn Scheduler.has_same_turns(self, before: Scheduler) -> Bool {
  @has_same_turns_but(before, -1)
}

// The same actors have turns, apart from `changed`.
spec fn Scheduler.has_same_turns_but(self, before: Scheduler, changed: Int) -> Bool {
  @actors.size >= before.actors.size and every at, actor in @actors {
    at == changed
      or (actor.status is :running)
        == (at < before.actors.size and before.actors[at].status is :running)
  }
}
