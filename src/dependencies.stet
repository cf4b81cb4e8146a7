// Keeps track of which actors are exempt, as others overload and recover.
//
// An actor is *needy* while it's overloaded or exempt, and it then needs each of its helpers,
// which makes those exempt. A helper only records the actors that need it directly. Recording each
// overload that reaches it would take time and memory in the square of the network's size.

part exemptions

import ./scheduler { ActorId }

type Node {
  // Whether its helpers have it in their `needed_by`.
  is_needy: Bool = false,
  needed_by: Set<ActorId> = Set(),
}

// The methods that change it return a list that has each actor whose exemption they changed. It may
// have others too, and repeats.
pub type Dependencies {
  pub readonly overloaded: Set<ActorId> = Set(),
  // For each actor, those that it was declared to depend on.
  helpers: List<Set<ActorId>> = [],
  nodes: List<Node> = [],
}

pub fn Dependencies.new() -> Dependencies {
  claim result.is_sound()

  Dependencies {}
}

pub fn Dependencies.add_actor(edit self) {
  claim if (old self).is_sound() { @is_sound() }
  claim @actor_count() == (old self).actor_count() + 1 and identical(@overloaded, old @overloaded)
  claim @has_same_helpers(old self) and @changes_only(old self, [])

  @helpers.push(Set())
  @nodes.push(Node {})
  proof reach_only_grows(self, old self)
}

pub fn Dependencies.is_exempt(self, id: ActorId) -> Bool {
  claim result == @exempts(id)

  not @nodes[Int(id)].needed_by.is_empty()
}

pub fn Dependencies.depend(edit self, id: ActorId, helper: ActorId) -> List<ActorId> {
  require Int(helper) < @nodes.size
  claim if (old self).is_sound() { @is_sound() }
  claim @actor_count() == (old self).actor_count() and identical(@overloaded, old @overloaded)
  claim @has_gained_helper(old self, id, helper)
  claim @changes_only(old self, result) and @keeps_exemptions(old self)

  @helpers[Int(id)].add(helper)
  if @nodes[Int(id)].is_needy { @nodes[Int(helper)].needed_by.add(id) }
  proof reach_only_grows(self, old self)
  var touched: List<ActorId> = [helper]
  @spread_needs(edit touched)
  touched
}

pub fn Dependencies.overload(edit self, id: ActorId) -> List<ActorId> {
  claim if (old self).is_sound() { @is_sound() }
  claim @actor_count() == (old self).actor_count() and @has_same_helpers(old self)
  claim every other: ActorId {
    @overloaded.has(other) == (other == id or (old @overloaded).has(other))
  }

  claim @changes_only(old self, result) and @keeps_exemptions(old self)

  @overloaded.add(id)
  proof reach_only_grows(self, old self)
  var touched: List<ActorId> = [id]
  @spread_needs(edit touched)
  touched
}

// A circle of helpers would keep itself exempt if each only looked at who needs it. So this takes
// back all the needs that may have come from `id`, and then spreads them again from what's left.
pub fn Dependencies.recover(edit self, id: ActorId) -> List<ActorId> {
  claim if (old self).is_sound() { @is_sound() }
  claim @actor_count() == (old self).actor_count() and @has_same_helpers(old self)
  claim every other: ActorId {
    @overloaded.has(other) == (other != id and (old @overloaded).has(other))
  }

  claim @changes_only(old self, result)

  @overloaded.swap_remove(id)
  var touched: List<ActorId> = [id]
  @withdraw_needs(edit touched)
  proof if (old self).is_sound() { what_is_left_is_reached_by_overload(self, old self, touched) }
  @spread_needs(edit touched)
  touched
}

// Makes each of these actors needy if it should be, and then adds its helpers to the list.
fn Dependencies.spread_needs(edit self, edit touched: List<ActorId>) {
  claim identical(@helpers, old @helpers) and identical(@overloaded, old @overloaded)
  claim @nodes.size == old @nodes.size
  claim if (old self).is_sound_but(old touched) { @is_sound() }
  claim every id in old touched { touched.has(id) }
  claim @changes_only(old self, touched) and @keeps_exemptions(old self)

  var done = 0
  while touched.get(done) is some(id) {
    invariant if (old self).is_sound_but(old touched) { @is_sound_but(touched[done..]) }
    invariant @changes_only(old self, touched) and @keeps_exemptions(old self)

    done += 1
    if not @nodes[Int(id)].is_needy and (@is_exempt(id) or @overloaded.has(id)) {
      proof if (old self).is_sound_but(old touched) { needed_actors_are_reached(self, id) }
      @set_needy(id, true, edit touched)
    }
  }
}

// Does the reverse, for each of these actors that may no longer be needy.
fn Dependencies.withdraw_needs(edit self, edit touched: List<ActorId>) {
  claim identical(@helpers, old @helpers) and identical(@overloaded, old @overloaded)
  claim @nodes.size == old @nodes.size
  claim if (old self).are_needs_sound() {
    @are_needs_sound() and @has_withdrawn(old self, touched, touched.size)
  }

  claim every id in old touched { touched.has(id) }
  claim @changes_only(old self, touched)

  var done = 0
  while touched.get(done) is some(id) {
    invariant if (old self).are_needs_sound() {
      @are_needs_sound() and @has_withdrawn(old self, touched, done)
    }

    invariant @changes_only(old self, touched)

    done += 1
    if @nodes[Int(id)].is_needy and not @is_plainly_needy(id) {
      @set_needy(id, false, edit touched)
    }
  }
}

// This only tries one of the actors that need it, since there may be very many. A miss costs time,
// but doesn't change who ends up exempt.
fn Dependencies.is_plainly_needy(self, id: ActorId) -> Bool {
  claim if result and @are_needs_sound() { @is_near_overload(id) }

  needed_by = @nodes[Int(id)].needed_by
  @overloaded.has(id) or (not needed_by.is_empty() and @overloaded.has(needed_by.key_at(0)))
}

fn Dependencies.set_needy(edit self, id: ActorId, is_needy: Bool, edit touched: List<ActorId>) {
  claim identical(@helpers, old @helpers) and identical(@overloaded, old @overloaded)
  claim @nodes.size == old @nodes.size
  claim every other: ActorId {
    @is_needy(other) == if other == id { is_needy } else { (old self).is_needy(other) }
  }

  claim every needer: ActorId {
    every helper: ActorId {
      @needs(needer, helper)
        == if needer == id and @has_helper(id, helper) {
          is_needy
        } else {
          (old self).needs(needer, helper)
        }
    }
  }

  claim touched == old touched + @helpers[Int(id)].keys()

  @nodes[Int(id)].is_needy = is_needy
  helpers = @helpers[Int(id)]
  for helper in helpers {
    invariant every needer: ActorId {
      every other: ActorId {
        is_done = needer == id and @has_helper(id, other) and not _rest.has(other)
        @needs(needer, other) == if is_done { is_needy } else { (old self).needs(needer, other) }
      }
    }

    edit needed_by = @nodes[Int(helper)].needed_by
    if is_needy { needed_by.add(id) } else { needed_by.swap_remove(id) }
    touched.push(helper)
  }
}
