// Proves that the exempt actors are just those that an overloaded one depends on.

part of scheduler

// Says whether a chain of at most `links` calls of `depend` leads from `id` to `helper`.
pub spec fn Scheduler.depends_on(self, id: ActorId, helper: ActorId, links: Int) -> Bool {
  links > 0
    and (@has_helper(id, helper) or any between: ActorId {
      @has_helper(between, helper) and @depends_on(id, between, links - 1)
    })
}

pub proof fn helpers_of_an_overloaded_actor_are_exempt(
  scheduler: Scheduler,
  overloaded: ActorId,
  id: ActorId,
  links: Int,
) {
  require scheduler.is_sound(),
    scheduler.has_overload(overloaded),
    scheduler.depends_on(overloaded, id, links)
  decreases links
  claim scheduler.needs(overloaded, id) and scheduler.is_exempt(id) and not scheduler.is_muted(id)

  prove every between: ActorId {
    if scheduler.depends_on(overloaded, between, links - 1) { scheduler.needs(overloaded, between) }
  } by {
    helpers_of_an_overloaded_actor_are_exempt(scheduler, overloaded, between, links - 1)
  }
}

pub proof fn nobody_else_is_exempt(scheduler: Scheduler, id: ActorId) {
  require scheduler.is_sound(), Int(id) < scheduler.actors.size, scheduler.is_exempt(id)
  claim any overloaded: ActorId {
    scheduler.has_overload(overloaded)
      and scheduler.depends_on(overloaded, id, scheduler.actors[overloaded].needed.size)
  }

  overloaded = scheduler.actors[id].needed_by.keys()[0]
  needed_actors_are_depended_on(scheduler, overloaded, scheduler.actors[overloaded].needed.size)
}

proof fn needed_actors_are_depended_on(scheduler: Scheduler, overloaded: ActorId, links: Int) {
  require scheduler.has_overload(overloaded), scheduler.exempts_no_others(overloaded)
  decreases links
  claim every at, id in scheduler.actors[overloaded].needed {
    if at < links { scheduler.depends_on(overloaded, id, links) }
  }

  if links > 0 {
    needed_actors_are_depended_on(scheduler, overloaded, links - 1)
  }
}

spec fn Scheduler.are_exemptions_sound(self) -> Bool {
  every id: ActorId { @exempts_all(id, []) and @exempts_no_others(id) }
}

pub spec fn Scheduler.has_helper(self, id: ActorId, helper: ActorId) -> Bool {
  Int(id) < @actors.size and @actors[id].helpers.has(helper)
}

spec fn Scheduler.needs(self, overloaded: ActorId, id: ActorId) -> Bool {
  Int(id) < @actors.size and @actors[id].needed_by.has(overloaded)
}

spec fn Scheduler.has_overload(self, id: ActorId) -> Bool {
  Int(id) < @actors.size and @actors[id].overload is not none
}

// An overloaded actor needs its own helpers and those of each actor that it needs, apart from some
// that are about to be marked.
spec fn Scheduler.exempts_all(self, overloaded: ActorId, pending: [ActorId]) -> Bool {
  every id: ActorId {
    every helper: ActorId {
      if @has_overload(overloaded)
          and (id == overloaded or @needs(overloaded, id))
          and @has_helper(id, helper) {
        @needs(overloaded, helper) or pending.has(helper)
      }
    }
  }
}

// An actor only needs others while it's overloaded, and each is a helper of it or of one that it
// needed earlier. So a circle of helpers can't keep itself exempt.
spec fn Scheduler.exempts_no_others(self, overloaded: ActorId) -> Bool {
  if Int(overloaded) >= @actors.size {
    return every id: ActorId { not @needs(overloaded, id) }
  }

  needed = @actors[overloaded].needed
  (needed.is_empty() or @has_overload(overloaded))
    and (every id: ActorId { @needs(overloaded, id) == needed.has(id) })
    and every at, id in needed { @helps(id, overloaded, at) }
}

// Says whether `id` is a helper of `overloaded`, or of one of the first `count` actors that it
// needs.
spec fn Scheduler.helps(self, id: ActorId, overloaded: ActorId, count: Int) -> Bool {
  @has_helper(overloaded, id)
    or (Int(overloaded) < @actors.size
      and any at, needer in @actors[overloaded].needed { at < count and @has_helper(needer, id) })
}

spec fn Scheduler.can_exempt(self, overloaded: ActorId, helpers: [ActorId]) -> Bool {
  @has_overload(overloaded)
    and @exempts_all(overloaded, helpers)
    and @exempts_no_others(overloaded)
    and every id in helpers { @helps(id, overloaded, @actors[overloaded].needed.size) }
}

spec fn Scheduler.has_same_helpers(self, before: Scheduler) -> Bool {
  @actors.size >= before.actors.size
    and every at, actor in before.actors { identical(@actors[at].helpers, actor.helpers) }
}

spec fn Scheduler.has_same_needs(self, before: Scheduler) -> Bool {
  @actors.size == before.actors.size
    and @has_same_helpers(before)
    and every at, actor in before.actors {
      identical(@actors[at].needed_by, actor.needed_by) and @actors[at].needed == actor.needed
    }
}

spec fn Scheduler.has_same_needs_but(self, before: Scheduler, changed: ActorId) -> Bool {
  @actors.size == before.actors.size
    and @has_same_helpers(before)
    and every at, actor in before.actors {
      (at == Int(changed) or @actors[at].needed == actor.needed) and every other: ActorId {
        other == changed or @actors[at].needed_by.has(other) == actor.needed_by.has(other)
      }
    }
}

spec fn Scheduler.keeps_exemptions(self, before: Scheduler, overloaded: ActorId) -> Bool {
  (if before.exempts_no_others(overloaded) { @exempts_no_others(overloaded) })
    and (if before.exempts_all(overloaded, []) { @exempts_all(overloaded, []) })
}

proof fn exemptions_are_kept(after: Scheduler, before: Scheduler) {
  require after.has_same_needs(before),
    every id: ActorId { after.has_overload(id) == before.has_overload(id) }
  claim if before.are_exemptions_sound() { after.are_exemptions_sound() }
}

// A new dependency only leaves its helper to be marked, for the overloaded actors that reach `id`.
proof fn declaring_leaves_one_helper(
  after: Scheduler,
  before: Scheduler,
  id: ActorId,
  helper: ActorId,
) {
  require before.are_exemptions_sound(), after.has_same_mail(before)
  require every at, actor in before.actors {
    identical(after.actors[at].needed_by, actor.needed_by)
      and after.actors[at].needed == actor.needed
  }

  require every actor: ActorId {
    every other: ActorId {
      after.has_helper(actor, other)
        == (before.has_helper(actor, other) or (actor == id and other == helper))
    }
  }

  claim every other: ActorId { after.exempts_no_others(other) }
  claim every other: ActorId { after.exempts_all(other, [helper]) }
  claim every other: ActorId {
    (other == id and after.has_overload(id))
      or after.needs(other, id)
      or after.exempts_all(other, [])
  }
}

// One pass of the loop in `exempt` marks `id`, and leaves its helpers to be visited.
proof fn marking_leaves_its_helpers(
  after: Scheduler,
  before: Scheduler,
  overloaded: ActorId,
  id: ActorId,
  others: [ActorId],
  to_visit: [ActorId],
) {
  require before.can_exempt(overloaded, others + [id]),
    after.has_same_mail(before),
    after.has_same_helpers(before)
  require after.actors[overloaded].needed == before.actors[overloaded].needed + [id]
  require every other: ActorId {
    after.needs(overloaded, other) == (other == id or before.needs(overloaded, other))
  }

  require every other: ActorId {
    to_visit.has(other) == (others.has(other) or before.has_helper(id, other))
  }

  claim after.exempts_all(overloaded, to_visit)
  claim after.exempts_no_others(overloaded)
  claim after.can_exempt(overloaded, to_visit)
}
