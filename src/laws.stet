// What follows from the scheduler being sound. None of this is compiled.

part of scheduler

pub proof fn overloaded_and_exempt_actors_are_never_muted(scheduler: Scheduler, id: ActorId) {
  require Int(id) < scheduler.actors.size
  claim if scheduler.is_overloaded(id) or scheduler.is_exempt(id) { not scheduler.is_muted(id) }
}

pub proof fn just_the_helpers_of_overloaded_actors_are_exempt(scheduler: Scheduler, id: ActorId) {
  require scheduler.is_sound(), Int(id) < scheduler.actors.size
  claim scheduler.is_exempt(id) == scheduler.dependencies.is_depended_on(id)
  claim every other: ActorId {
    scheduler.dependencies.overloaded.has(other) == scheduler.has_overload(other)
  }

  dependencies.exemptions_are_exact(scheduler.dependencies, id)
}

// Every muter is overloaded and isn't muted itself, so there is no circle, and no muting outlasts
// the overloads that caused it.
pub proof fn muting_needs_an_overload(scheduler: Scheduler, id: ActorId) {
  require scheduler.is_sound(), Int(id) < scheduler.actors.size

  spec holds = scheduler.actors[id].holders.entries()

  claim if scheduler.is_muted(id) { holds.size > 0 }
  claim every hold in holds {
    scheduler.is_overloaded(hold.value) and not scheduler.is_muted(hold.value)
  }
}

// This doesn't share the code's own test for muting, so a slip in that would break it.
pub proof fn held_actors_are_muted(scheduler: Scheduler, id: ActorId) {
  require scheduler.is_sound(), Int(id) < scheduler.actors.size

  spec is_held = any holder in 0..scheduler.actors.size { scheduler.holds(holder, Int(id)) }

  claim scheduler.is_muted(id)
    == (is_held and not scheduler.has_overload(id) and not scheduler.is_exempt(id))
}

// After a turn, as `end_turn` describes it, a recovery has freed each actor that nobody else held.
pub proof fn a_recovery_frees_its_senders(
  after: Scheduler,
  before: Scheduler,
  recovered: ActorId,
  recipients: [ActorId],
  id: ActorId,
) {
  require after.is_sound(), after.has_applied_pressure(before, recovered, recipients)
  require not after.has_overload(recovered), id != recovered, Int(id) < after.actors.size
  require every holder in 0..after.actors.size {
    holder == Int(recovered) or not before.holds(holder, Int(id))
  }

  claim not after.is_muted(id)
}

// A recipient that's still held after the turn has a holder other than its recovered sender, and
// the oldest of those now holds the sender too.
proof fn pressure_reaches_the_sender(
  after: Scheduler,
  before: Scheduler,
  sender: ActorId,
  recipients: [ActorId],
  to: ActorId,
) {
  require before.is_consistent(), after.is_consistent(), after.actors.size == before.actors.size
  require after.has_applied_pressure(before, sender, recipients)
  require after.follows_limits(before, Int(sender)), not after.has_overload(sender)
  require Int(sender) < after.actors.size, Int(to) < after.actors.size, recipients.has(to)
  claim if after.is_muted(to) { not after.actors[sender].holders.is_empty() }

  if to != sender and after.actors[to].holders.entries().first() is some(hold) {
    prove before.holds(Int(hold.value), Int(to))
    prove before.actors[to].oldest_holder_but(sender) is some(oldest)
      and after.holds(Int(oldest), Int(sender))
  }
}

// No release is missed: an actor that has mail and isn't muted is in the queue, or is running.
pub proof fn unmuted_actors_are_runnable(scheduler: Scheduler, id: ActorId) {
  require scheduler.is_sound(), Int(id) < scheduler.actors.size
  claim if scheduler.backlog(id) > 0 and not scheduler.is_muted(id) {
    scheduler.actors[id].status is :running or lists(scheduler.ready.items(), Int(id))
  }
}

// Nor for jobs: an actor that has one and is under no pressure is in the queue, or is running.
pub proof fn free_actors_are_runnable(scheduler: Scheduler, id: ActorId) {
  require scheduler.is_sound(), Int(id) < scheduler.actors.size
  claim if scheduler.jobs(id) > 0 and not scheduler.is_under_pressure(id) {
    scheduler.actors[id].status is :running or lists(scheduler.ready.items(), Int(id))
  }
}

// An actor has a place in the queue just while it could be given a turn.
pub proof fn only_runnable_actors_have_places(scheduler: Scheduler, id: ActorId) {
  require scheduler.is_sound(), Int(id) < scheduler.actors.size

  spec status = scheduler.actors[id].status
  spec can_handle_mail = scheduler.backlog(id) > 0 and not scheduler.is_muted(id)
  spec can_take_job = scheduler.jobs(id) > 0 and not scheduler.is_under_pressure(id)

  claim (status is :queued(_)) == ((can_handle_mail or can_take_job) and status is not :running)
  claim if status is :queued(place) { place < scheduler.first_place + scheduler.ready.size }
}
