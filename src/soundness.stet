// What the scheduler keeps true between calls, and the laws that follow. None of this is compiled.

part of scheduler

pub spec fn Scheduler.is_sound(self) -> Bool {
  @are_counts_sound() and @is_consistent() and @are_exemptions_sound()
}

pub spec fn Scheduler.actor_count(self) -> Int { @actors.size }

pub spec fn Scheduler.backlog_at(self, at: Int) -> Int { @actors.get(at)?.backlog else 0 }

pub spec fn Scheduler.has_turn(self, at: Int) -> Bool {
  0 <= at < @actors.size and @actors[at].status is :running
}

spec fn Scheduler.is_consistent(self) -> Bool {
  @are_overloads_distinct()
    and @are_listings_sound()
    and @is_releasing(-1, [])
    and @is_queue_sound()
}

spec fn Scheduler.are_counts_sound(self) -> Bool {
  @waiting == @actors.sum(actor => actor.backlog) and every actor in @actors {
    actor.overload is not none or actor.backlog < actor.limits.overloaded_at
  }
}

// Each backlog has gained what was sent to it, and that of `handler` has lost what it handled.
pub spec fn Scheduler.has_counted(
  self,
  before: Scheduler,
  handler: Int,
  handled: Int,
  recipients: [ActorId],
) -> Bool {
  @actors.size == before.actors.size
    and (every to in recipients { Int(to) < @actors.size })
    and every at, actor in before.actors {
      @actors[at].limits == actor.limits
        and @actors[at].backlog + (if at == handler { handled } else { 0 })
          == actor.backlog + recipients.count(to => Int(to) == at)
    }
}

// A mailbox is overloaded if it's at its limit, or if it was overloaded and hasn't recovered. Only
// the actor whose turn has `ended` can recover.
spec fn Scheduler.follows_limits(self, before: Scheduler, ended: Int) -> Bool {
  @actors.size >= before.actors.size and every at, earlier in before.actors {
    actor = @actors[at]
    has_recovered = at == ended and actor.backlog <= earlier.limits.recovered_at
    actor.is_overloaded()
      == (actor.backlog >= earlier.limits.overloaded_at
        or (earlier.is_overloaded() and not has_recovered))
  }
}

spec fn Scheduler.has_same_mail(self, before: Scheduler) -> Bool { @has_same_mail_but(before, -1) }

// The backlogs and limits are the same, and so are the overloads, apart from that of `changed`.
spec fn Scheduler.has_same_mail_but(self, before: Scheduler, changed: Int) -> Bool {
  @actors.size == before.actors.size
    and @waiting == before.waiting
    and every at, actor in before.actors {
      @actors[at].backlog == actor.backlog
        and @actors[at].limits == actor.limits
        and (at == changed or @actors[at].overload == actor.overload)
    }
}

spec fn Scheduler.is_overload(self, id: ActorId, overload: Int) -> Bool {
  Int(id) < @actors.size and @actors[id].overload is some(number) and number == overload
}

spec fn Scheduler.are_overloads_distinct(self) -> Bool {
  every at, actor in @actors {
    if actor.overload is some(number) {
      number < @next_overload
        and every other_at, other in @actors { other_at == at or other.overload != number }
    }
  }
}

// The lists that `muting` reads have every overloaded actor, and no hold that has ended.
spec fn Scheduler.are_listings_sound(self) -> Bool {
  (every id: ActorId { @overloaded.has(id) == @has_overload(id) })
    and every holder, actor in @actors {
      every id in actor.held { @holds(holder, Int(id)) }
    }
}

spec fn Scheduler.is_muting(self, muter: ActorId, id: ActorId) -> Bool {
  @holds(Int(muter), Int(id)) and @is_muted(id)
}

// Says whether the map gives `muter` just the actors that it's muting.
pub spec fn Scheduler.is_listed_in(
  self,
  muting: Map<ActorId, List<ActorId>>,
  muter: ActorId,
) -> Bool {
  every id: ActorId {
    (muting.get(muter) is some(muted) and muted.has(id)) == @is_muting(muter, id)
  }
}

spec fn Scheduler.holds(self, holder: Int, held: Int) -> Bool {
  0 <= holder < @actors.size
    and 0 <= held < @actors.size
    and @actors[holder].overload is some(number)
    and @actors[held].holders.has(number)
}

// Says whether a send to `to` meets the pressure of `holder`.
spec fn Scheduler.presses(self, holder: Int, to: ActorId) -> Bool {
  Int(to) < @actors.size
    and ((holder == Int(to) and @actors[to].is_overloaded()) or @is_oldest_holder(holder, to))
}

spec fn Scheduler.is_oldest_holder(self, holder: Int, held: ActorId) -> Bool {
  Int(held) < @actors.size
    and @actors[held].holders.entries().first() is some(hold)
    and Int(hold.value) == holder
}

// Says just who holds whom after a turn.
pub spec fn Scheduler.has_applied_pressure(
  self,
  before: Scheduler,
  sender: ActorId,
  recipients: [ActorId],
) -> Bool {
  every holder, actor in @actors {
    is_reached = any to in recipients { Int(to) == holder or before.is_oldest_holder(holder, to) }
    every held in 0..@actors.size {
      is_new = held == Int(sender) and held != holder and is_reached
      @holds(holder, held) == (actor.is_overloaded() and (before.holds(holder, held) or is_new))
    }
  }
}

spec fn Scheduler.keeps_holds_but(self, before: Scheduler, recovered: Int) -> Bool {
  every holder in 0..@actors.size {
    every held in 0..@actors.size {
      holder == recovered or @holds(holder, held) == before.holds(holder, held)
    }
  }
}

spec fn Scheduler.has_same_holders(self, before: Scheduler) -> Bool {
  @has_same_holders_but(before, -1)
}

spec fn Scheduler.has_same_holders_but(self, before: Scheduler, changed: Int) -> Bool {
  @actors.size >= before.actors.size and every at, actor in before.actors {
    at == changed or identical(@actors[at].holders, actor.holders)
  }
}

// Every hold is for an overload that's still going on, whose actor knows to release it. The one
// exception is an overload that has just ended, whose holds are on the actors in `to_release`.
spec fn Scheduler.is_releasing(self, ended: Int, to_release: [ActorId]) -> Bool {
  every at, actor in @actors {
    actor.holders.is_valid() and every hold in actor.holders.entries() {
      (@is_overload(hold.value, hold.key) and lists(@actors[hold.value].held, at))
        or (hold.key == ended and lists(to_release, at))
    }
  }
}

spec fn lists(ids: [ActorId], at: Int) -> Bool {
  any id in ids { Int(id) == at }
}

spec fn Scheduler.is_queue_sound(self) -> Bool { @is_queue_sound_but(-1) }

// An actor that isn't running has a place in the queue just when it's runnable, apart from the one
// that is about to be given its place.
spec fn Scheduler.is_queue_sound_but(self, pending: Int) -> Bool {
  every at, actor in @actors {
    (actor.status is :running
        or actor.overload is none
        or actor.backlog > actor.limits.recovered_at)
      and match actor.status {
        :idle => at == pending or not actor.is_runnable()
        :queued(place) => actor.is_runnable() and @has_place(at, place)
        :running => true
      }
  }
}

spec fn Scheduler.has_place(self, at: Int, place: Int) -> Bool {
  queue = @ready.items()
  0 <= place - @first_place < queue.size and Int(queue[place - @first_place]) == at
}

// An actor that's still queued has the place that it had, and any other is behind all of those.
spec fn Scheduler.keeps_order(self, before: Scheduler) -> Bool {
  end = before.first_place + before.ready.size
  @first_place + @ready.size >= end and every at, actor in @actors {
    if actor.status is :queued(place) {
      if before.actors.get(at) is some(earlier) and earlier.status is :queued(earlier_place) {
        place == earlier_place
      } else {
        place >= end
      }
    }
  }
}

// The same, and nobody has left the queue.
spec fn Scheduler.keeps_places(self, before: Scheduler) -> Bool {
  @keeps_order(before) and @actors.size == before.actors.size and every at, actor in before.actors {
    actor.status is not :queued(_) or @actors[at].status is :queued(_)
  }
}

spec fn Scheduler.keeps_mail_and_holds(self, before: Scheduler) -> Bool {
  @has_same_mail(before)
    and @has_same_turns(before)
    and @has_same_holders(before)
    and if before.is_consistent() { @is_consistent() }
}

spec fn Scheduler.has_same_turns(self, before: Scheduler) -> Bool {
  @has_same_turns_but(before, -1)
}

spec fn Scheduler.has_same_turns_but(self, before: Scheduler, changed: Int) -> Bool {
  @actors.size >= before.actors.size and every at, actor in @actors {
    at == changed
      or (actor.status is :running)
        == (at < before.actors.size and before.actors[at].status is :running)
  }
}

pub proof fn overloaded_and_exempt_actors_are_never_muted(scheduler: Scheduler, id: ActorId) {
  require Int(id) < scheduler.actors.size
  claim if scheduler.is_overloaded(id) or scheduler.is_exempt(id) { not scheduler.is_muted(id) }
}

// Every muter is overloaded and isn't muted itself, so there is no circle, and no muting outlasts
// the overloads that caused it.
pub proof fn muting_needs_an_overload(scheduler: Scheduler, id: ActorId) {
  require scheduler.is_sound(), Int(id) < scheduler.actors.size

  spec holds = scheduler.actors[id].holders.entries()

  claim if scheduler.is_muted(id) { holds.size > 0 }
  claim every hold in holds {
    scheduler.is_overloaded(hold.value) and not scheduler.is_muted(hold.value)
  }
}

// This doesn't share the code's own test for muting, so a slip in that would break it.
pub proof fn held_actors_are_muted(scheduler: Scheduler, id: ActorId) {
  require scheduler.is_sound(), Int(id) < scheduler.actors.size

  spec is_held = any holder in 0..scheduler.actors.size { scheduler.holds(holder, Int(id)) }

  claim scheduler.is_muted(id)
    == (is_held and not scheduler.has_overload(id) and not scheduler.is_exempt(id))
}

// After a turn, as `end_turn` describes it, a recovery has freed each actor that nobody else held.
pub proof fn a_recovery_frees_its_senders(
  after: Scheduler,
  before: Scheduler,
  recovered: ActorId,
  recipients: [ActorId],
  id: ActorId,
) {
  require after.is_sound(), after.has_applied_pressure(before, recovered, recipients)
  require not after.has_overload(recovered), id != recovered, Int(id) < after.actors.size
  require every holder in 0..after.actors.size {
    holder == Int(recovered) or not before.holds(holder, Int(id))
  }

  claim not after.is_muted(id)
}

// No release is missed: an actor that has mail and isn't muted is in the queue, or is running.
pub proof fn unmuted_actors_are_runnable(scheduler: Scheduler, id: ActorId) {
  require scheduler.is_sound(), Int(id) < scheduler.actors.size
  claim if scheduler.backlog(id) > 0 and not scheduler.is_muted(id) {
    scheduler.actors[id].status is :running or lists(scheduler.ready.items(), Int(id))
  }
}

// An actor has a place in the queue just while it could be given a turn.
pub proof fn only_runnable_actors_have_places(scheduler: Scheduler, id: ActorId) {
  require scheduler.is_sound(), Int(id) < scheduler.actors.size

  spec status = scheduler.actors[id].status

  claim (status is :queued(_))
    == (scheduler.backlog(id) > 0 and not scheduler.is_muted(id) and status is not :running)
  claim if status is :queued(place) { place < scheduler.first_place + scheduler.ready.size }
}
