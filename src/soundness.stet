// What the scheduler keeps true between calls. None of this is compiled.

part of scheduler

pub spec fn Scheduler.is_sound(self) -> Bool {
  @are_counts_sound() and @is_consistent() and @are_exemptions_sound()
}

// This part also holds partway through a call, while the counts or exemptions are being mended.
spec fn Scheduler.is_consistent(self) -> Bool {
  @are_overloads_distinct()
    and @are_listings_sound()
    and @is_releasing(-1, [])
    and @is_queue_sound()
}

pub spec fn Scheduler.actor_count(self) -> Int { @actors.size }

pub spec fn Scheduler.backlog_at(self, at: Int) -> Int { @actors.get(at)?.backlog else 0 }

pub spec fn Scheduler.jobs_at(self, at: Int) -> Int { @actors.get(at)?.jobs else 0 }

pub spec fn Scheduler.intake_limit_at(self, at: Int) -> Int {
  @actors.get(at)?.limits.intake_limit else 0
}

// The actor is overloaded, or held by one that is. This doesn't share the code's own test for that.
pub spec fn Scheduler.is_under_pressure(self, id: ActorId) -> Bool {
  @has_overload(id) or any holder in 0..@actors.size { @holds(holder, Int(id)) }
}

pub spec fn Scheduler.has_turn(self, at: Int) -> Bool {
  0 <= at < @actors.size and @actors[at].status is :running
}

spec fn Scheduler.has_overload(self, id: ActorId) -> Bool {
  Int(id) < @actors.size and @actors[id].overload is not none
}

spec fn Scheduler.has_exemption(self, id: ActorId) -> Bool {
  Int(id) < @actors.size and @actors[id].is_exempt
}

spec fn Scheduler.is_overload(self, id: ActorId, overload: Int) -> Bool {
  Int(id) < @actors.size and @actors[id].overload is some(number) and number == overload
}

spec fn Scheduler.holds(self, holder: Int, held: Int) -> Bool {
  0 <= holder < @actors.size
    and 0 <= held < @actors.size
    and @actors[holder].overload is some(number)
    and @actors[held].holders.has(number)
}

spec fn Scheduler.is_muting(self, muter: ActorId, id: ActorId) -> Bool {
  @holds(Int(muter), Int(id)) and @is_muted(id)
}

// Says whether the map gives `muter` just the actors that it's muting, once each, and leaves it out
// if there are none.
pub spec fn Scheduler.is_listed_in(
  self,
  muting: Map<ActorId, List<ActorId>>,
  muter: ActorId,
) -> Bool {
  (if muting.get(muter) is some(muted) { muted.size > 0 and has_no_repeats(muted) })
    and every id: ActorId {
      (muting.get(muter) is some(muted) and muted.has(id)) == @is_muting(muter, id)
    }
}

spec fn Scheduler.are_counts_sound(self) -> Bool {
  @waiting == @actors.sum(actor => actor.backlog)
    and @waiting_jobs == @actors.sum(actor => actor.jobs)
    and every actor in @actors {
      actor.overload is not none or actor.backlog < actor.limits.overloaded_at
    }
}

spec fn Scheduler.are_overloads_distinct(self) -> Bool {
  every at, actor in @actors {
    if actor.overload is some(number) {
      number < @next_overload
        and every other_at, other in @actors { other_at == at or other.overload != number }
    }
  }
}

// The lists that `muting` reads have no hold that has ended, and none twice.
spec fn Scheduler.are_listings_sound(self) -> Bool {
  every holder, actor in @actors {
    has_no_repeats(actor.held) and every id in actor.held { @holds(holder, Int(id)) }
  }
}

// The scheduler and its dependencies agree on who is overloaded, and on who is exempt.
spec fn Scheduler.are_exemptions_sound(self) -> Bool {
  @dependencies.is_sound()
    and @dependencies.actor_count() == @actors.size
    and (every id: ActorId { @dependencies.overloaded.has(id) == @has_overload(id) })
    and @are_exemptions_copied_but([])
}

spec fn Scheduler.are_exemptions_copied_but(self, pending: [ActorId]) -> Bool {
  every id: ActorId {
    pending.has(id) or @has_exemption(id) == @dependencies.exempts(id)
  }
}

spec fn Scheduler.loses_no_exemption(self) -> Bool {
  every id: ActorId {
    if @has_exemption(id) { @dependencies.exempts(id) }
  }
}

// Every hold is for an overload that's still going on, whose actor knows to release it. The one
// exception is an overload that has just ended, whose holds are on the actors in `to_release`.
spec fn Scheduler.is_releasing(self, ended: Int, to_release: [ActorId]) -> Bool {
  every at, actor in @actors {
    actor.holders.is_valid() and every hold in actor.holders.entries() {
      (@is_overload(hold.value, hold.key) and lists(@actors[hold.value].held, at))
        or (hold.key == ended and lists(to_release, at))
    }
  }
}

spec fn has_no_repeats(ids: [ActorId]) -> Bool { ids.all_distinct(id => id) }

spec fn lists(ids: [ActorId], at: Int) -> Bool {
  any id in ids { Int(id) == at }
}

spec fn Scheduler.is_queue_sound(self) -> Bool { @is_queue_sound_but(-1) }

// An actor that isn't running has a place in the queue just when it's runnable, apart from the one
// that is about to be given its place.
spec fn Scheduler.is_queue_sound_but(self, pending: Int) -> Bool {
  every at, actor in @actors {
    (actor.status is :running
        or actor.overload is none
        or actor.backlog > actor.limits.recovered_at)
      and match actor.status {
        :idle => at == pending or not actor.is_runnable()
        :queued(place) => actor.is_runnable() and @has_place(at, place)
        :running => true
      }
  }
}

spec fn Scheduler.has_place(self, at: Int, place: Int) -> Bool {
  queue = @ready.items()
  0 <= place - @first_place < queue.size and Int(queue[place - @first_place]) == at
}
