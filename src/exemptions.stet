// Proves that the exempt actors are just those that an overloaded one depends on. None of this is
// compiled.

part of dependencies

// Says whether `id` is overloaded, or a chain of at most `links` calls of `depend` leads to it from
// an actor that is.
spec fn is_reached(
  helpers: [Set<ActorId>],
  overloaded: Set<ActorId>,
  id: ActorId,
  links: Int,
) -> Bool {
  overloaded.has(id)
    or (links > 0 and any needer: ActorId {
      Int(needer) < helpers.size
        and helpers[Int(needer)].has(id)
        and is_reached(helpers, overloaded, needer, links - 1)
    })
}

spec fn Dependencies.reaches(self, id: ActorId, links: Int) -> Bool {
  is_reached(@helpers, @overloaded, id, links)
}

// Unlike a plain Int in an `any`, this has no limit.
spec data Chain { links: Int }

spec fn Dependencies.is_reached_by_overload(self, id: ActorId) -> Bool {
  any chain: Chain { @reaches(id, chain.links) }
}

// Says whether an overloaded actor depends on this one, directly or through others.
pub spec fn Dependencies.is_depended_on(self, id: ActorId) -> Bool {
  any needer: ActorId { @has_helper(needer, id) and @is_reached_by_overload(needer) }
}

pub proof fn exemptions_are_exact(dependencies: Dependencies, id: ActorId) {
  require dependencies.is_sound()
  claim dependencies.exempts(id) == dependencies.is_depended_on(id)

  prove every needer: ActorId {
    every chain: Chain {
      if dependencies.reaches(needer, chain.links) { dependencies.is_needy(needer) }
    }
  } by {
    reached_actors_are_needy(dependencies, needer, chain.links)
  }
}

pub spec fn Dependencies.is_sound(self) -> Bool { @is_sound_but([]) }

// Each actor that should be needy is, apart from some that are about to be. Each that is needy
// owes that to an overload, so a circle of helpers can't keep itself exempt.
spec fn Dependencies.is_sound_but(self, pending: [ActorId]) -> Bool {
  @are_needs_sound()
    and (every id: ActorId {
      if @overloaded.has(id) or @exempts(id) { @is_needy(id) or pending.has(id) }
    })
    and every id: ActorId {
      if @is_needy(id) { @is_reached_by_overload(id) }
    }
}

// All that is recorded is one need for each dependency of a needy actor.
spec fn Dependencies.are_needs_sound(self) -> Bool {
  @helpers.size == @nodes.size and every id: ActorId {
    every helper: ActorId {
      @needs(id, helper) == (@is_needy(id) and @has_helper(id, helper))
    }
  }
}

pub spec fn Dependencies.actor_count(self) -> Int { @nodes.size }

pub spec fn Dependencies.has_helper(self, id: ActorId, helper: ActorId) -> Bool {
  Int(id) < @helpers.size and @helpers[Int(id)].has(helper)
}

pub spec fn Dependencies.exempts(self, id: ActorId) -> Bool {
  any needer: ActorId { @needs(needer, id) }
}

spec fn Dependencies.needs(self, id: ActorId, helper: ActorId) -> Bool {
  Int(helper) < @nodes.size and @nodes[Int(helper)].needed_by.has(id)
}

spec fn Dependencies.is_needy(self, id: ActorId) -> Bool {
  Int(id) < @nodes.size and @nodes[Int(id)].is_needy
}

spec fn Dependencies.is_near_overload(self, id: ActorId) -> Bool {
  @overloaded.has(id) or any needer: ActorId { @overloaded.has(needer) and @has_helper(needer, id) }
}

pub spec fn Dependencies.has_same_helpers(self, before: Dependencies) -> Bool {
  every id: ActorId {
    every helper: ActorId { @has_helper(id, helper) == before.has_helper(id, helper) }
  }
}

pub spec fn Dependencies.has_gained_helper(
  self,
  before: Dependencies,
  id: ActorId,
  helper: ActorId,
) -> Bool {
  every actor: ActorId {
    every other: ActorId {
      @has_helper(actor, other)
        == (before.has_helper(actor, other) or (actor == id and other == helper))
    }
  }
}

pub spec fn Dependencies.changes_only(self, before: Dependencies, touched: [ActorId]) -> Bool {
  every id: ActorId { touched.has(id) or @exempts(id) == before.exempts(id) }
}

pub spec fn Dependencies.keeps_exemptions(self, before: Dependencies) -> Bool {
  every id: ActorId {
    if before.exempts(id) { @exempts(id) }
  }
}

// Each actor that is no longer needy is in the list, and so are its helpers. Of the first `done`
// in the list, those that are still needy are overloaded, or help an actor that is.
spec fn Dependencies.has_withdrawn(
  self,
  before: Dependencies,
  touched: [ActorId],
  done: Int,
) -> Bool {
  (every id: ActorId {
    if @is_needy(id) { before.is_needy(id) }
  })
    and (every id: ActorId {
      if before.is_needy(id) and not @is_needy(id) {
        touched.has(id) and every helper: ActorId {
          if @has_helper(id, helper) { touched.has(helper) }
        }
      }
    })
    and every at, id in touched {
      if at < done and @is_needy(id) { @is_near_overload(id) }
    }
}

proof fn reached_actors_are_needy(dependencies: Dependencies, id: ActorId, links: Int) {
  require dependencies.is_sound(), dependencies.reaches(id, links)
  decreases links
  claim dependencies.is_needy(id)

  if links > 0 {
    prove every needer: ActorId {
      if dependencies.reaches(needer, links - 1) { dependencies.is_needy(needer) }
    } by {
      reached_actors_are_needy(dependencies, needer, links - 1)
    }
  }
}

proof fn helpers_are_reached(dependencies: Dependencies, id: ActorId, helper: ActorId) {
  require dependencies.is_reached_by_overload(id), dependencies.has_helper(id, helper)
  claim dependencies.is_reached_by_overload(helper)

  prove every chain: Chain {
    if dependencies.reaches(id, chain.links) { dependencies.is_reached_by_overload(helper) }
  } by {
    any_chain_is_enough(dependencies, helper, Chain { links: max(chain.links, 0) + 1 })
  }
}

proof fn any_chain_is_enough(dependencies: Dependencies, id: ActorId, chain: Chain) {
  require dependencies.reaches(id, chain.links)
  claim dependencies.is_reached_by_overload(id)
}

proof fn needed_actors_are_reached(dependencies: Dependencies, id: ActorId) {
  require dependencies.are_needs_sound(),
    dependencies.overloaded.has(id) or dependencies.exempts(id)
  require every other: ActorId {
    if dependencies.is_needy(other) { dependencies.is_reached_by_overload(other) }
  }

  claim dependencies.is_reached_by_overload(id)

  prove every needer: ActorId {
    if dependencies.needs(needer, id) { dependencies.is_reached_by_overload(id) }
  } by {
    helpers_are_reached(dependencies, needer, id)
  }
}

spec fn Dependencies.has_grown(self, before: Dependencies) -> Bool {
  every id: ActorId {
    (if before.overloaded.has(id) { @overloaded.has(id) }) and every helper: ActorId {
      if before.has_helper(id, helper) { @has_helper(id, helper) }
    }
  }
}

proof fn reach_only_grows(after: Dependencies, before: Dependencies) {
  require after.has_grown(before)
  claim every id: ActorId {
    if before.is_reached_by_overload(id) { after.is_reached_by_overload(id) }
  }

  prove every id: ActorId {
    every chain: Chain {
      if before.reaches(id, chain.links) { after.reaches(id, chain.links) }
    }
  } by {
    a_chain_lasts(after, before, id, chain.links)
  }
}

proof fn a_chain_lasts(after: Dependencies, before: Dependencies, id: ActorId, links: Int) {
  require after.has_grown(before), before.reaches(id, links)
  decreases links
  claim after.reaches(id, links)

  if links > 0 {
    prove every needer: ActorId {
      if before.reaches(needer, links - 1) { after.reaches(needer, links - 1) }
    } by {
      a_chain_lasts(after, before, needer, links - 1)
    }
  }
}

spec fn Dependencies.has_recovered(self, before: Dependencies, touched: [ActorId]) -> Bool {
  before.is_sound()
    and identical(@helpers, before.helpers)
    and @has_withdrawn(before, touched, touched.size)
    and every id: ActorId {
      if before.overloaded.has(id) { @overloaded.has(id) or touched.has(id) }
    }
}

proof fn what_is_left_is_reached_by_overload(
  after: Dependencies,
  before: Dependencies,
  touched: [ActorId],
) {
  require after.has_recovered(before, touched)
  claim every id: ActorId {
    if after.is_needy(id) { after.is_reached_by_overload(id) }
  }

  prove every id: ActorId {
    every chain: Chain {
      if after.is_needy(id) and before.reaches(id, chain.links) { after.is_reached_by_overload(id) }
    }
  } by {
    a_chain_is_left(after, before, touched, id, chain.links)
  }
}

// Follow the old chain back. Either it's whole, or it meets an actor that the withdrawal stopped
// at.
proof fn a_chain_is_left(
  after: Dependencies,
  before: Dependencies,
  touched: [ActorId],
  id: ActorId,
  links: Int,
) {
  require after.has_recovered(before, touched), after.is_needy(id), before.reaches(id, links)
  decreases links
  claim after.is_reached_by_overload(id)

  if links > 0 and not after.is_near_overload(id) {
    prove every needer: ActorId {
      if before.reaches(needer, links - 1) and before.has_helper(needer, id) {
        after.is_reached_by_overload(id)
      }
    } by {
      reached_actors_are_needy(before, needer, links - 1)
      a_chain_is_left(after, before, touched, needer, links - 1)
      helpers_are_reached(after, needer, id)
    }
  }
}
