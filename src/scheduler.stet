// Decides which actor runs next, and which are muted. It only counts messages, and never sees one.
//
// An actor that sends to an overloaded one is *held* by it until it recovers. So is one that sends
// to an actor that it holds, and that's how pressure spreads upstream. A held actor is muted unless
// it's overloaded itself, or an overloaded one depends on it. So only overloaded actors mute and
// none of them is muted, which leaves no circle of muted actors to look for.
//
// Jobs are counted apart from mail. An actor may only take one while it's *free*, which is when
// it's neither overloaded nor held.

part changes, laws, soundness

import sorted { SortedMap }
import ./dependencies { Dependencies }

pub type ActorId = index of Scheduler.actors

// A mailbox is overloaded from when its backlog reaches the first number, until the end of a turn
// that leaves it no more than the second. The gap saves its senders from stopping at every message.
// An offer to an open crew waits while its actor has `intake_limit` jobs or more.
pub data Limits { overloaded_at: Size = 128, recovered_at: Size = 32, intake_limit: Size = 128 }
  where recovered_at < overloaded_at and intake_limit >= 1

// Overloads are numbered in the order that they begin.
type OverloadNumber = Size

// Places in the queue are numbered in the order that they're taken.
type Place = Size

type Status = idle | queued(Place) | running

type Actor {
  limits: Limits,
  // This includes the messages of a turn that hasn't ended.
  backlog: Size = 0,
  peak_backlog: Size = 0,
  // This too includes those of a turn that hasn't ended.
  jobs: Size = 0,
  peak_jobs: Size = 0,
  status: Status = :idle,
  overload: OverloadNumber? = none,
  // The overloaded actors that hold this one.
  holders: SortedMap<OverloadNumber, ActorId> = SortedMap.new(),
  // The actors that this one holds.
  held: List<ActorId> = [],
  // This is a copy of what `dependencies` says.
  is_exempt: Bool = false,
}

pub type Scheduler {
  actors: List<Actor> = [],
  // Who took each place, from `first_place` on. One that has been given up is skipped when it comes
  // up, since finding and removing it would take too long.
  ready: Deque<ActorId> = Deque(),
  first_place: Place = 0,
  dependencies: Dependencies = Dependencies.new(),
  next_overload: OverloadNumber = 0,
  // The sum of all the backlogs.
  pub readonly waiting: Size = 0,
  // The sum of all the actors' jobs.
  pub readonly waiting_jobs: Size = 0,
}
  claim every pub method {
    if (old self).is_sound() { @is_sound() }
  }
  // Nothing else starts or ends a turn.
  claim every pub method except [start_turn, end_turn] {
    if (old self).is_sound() { @has_same_turns(old self) }
  }
  // A mailbox overloads as soon as it reaches its limit, and only `end_turn` lets one recover.
  claim every pub method except [end_turn] {
    if (old self).is_sound() { @follows_limits(old self, -1) }
  }
  // Nothing else begins or ends a hold.
  claim every pub method except [end_turn] {
    @has_same_holders(old self) and if (old self).is_sound() { @keeps_holds_but(old self, -1) }
  }
  // An actor that waits for a turn keeps its place, and others join behind it.
  claim every pub method {
    if (old self).is_sound() { @keeps_order(old self) }
  }
  // Nothing else adds or removes a job.
  claim every pub method except [add_jobs, remove_jobs] { @has_same_jobs(old self) }
  // Nothing else changes what an actor depends on.
  claim every pub method except [depend] { @has_same_helpers(old self) }

fn Actor.is_overloaded(self) -> Bool { @overload is not none }

fn Actor.is_muted(self) -> Bool {
  not @holders.is_empty() and not @is_overloaded() and not @is_exempt
}

fn Actor.is_free(self) -> Bool { @holders.is_empty() and not @is_overloaded() }

fn Actor.is_runnable(self) -> Bool {
  (@backlog > 0 and not @is_muted()) or (@jobs > 0 and @is_free())
}

pub fn Scheduler.new() -> Scheduler {
  claim result.is_sound()

  Scheduler {}
}

pub fn Scheduler.add_actor(edit self, limits: Limits = Limits {}) -> ActorId {
  claim Int(result) == old @actors.size and @actors.size == old @actors.size + 1
  claim @actors[result].limits == limits
    and @actors[result].backlog == 0
    and @actors[result].jobs == 0
  claim every at, actor in old @actors { identical(@actors[at], actor) }

  id = ActorId(@actors.size)
  @actors.push(Actor { limits })
  @dependencies.add_actor()
  id
}

pub fn Scheduler.backlog(self, id: ActorId) -> Size { @actors[id].backlog }

pub fn Scheduler.peak_backlog(self, id: ActorId) -> Size { @actors[id].peak_backlog }

pub fn Scheduler.jobs(self, id: ActorId) -> Size { @actors[id].jobs }

pub fn Scheduler.peak_jobs(self, id: ActorId) -> Size { @actors[id].peak_jobs }

// This is below 0 if offers that ignore the intake's limit have taken it past that.
pub fn Scheduler.room_for_jobs(self, id: ActorId) -> Int {
  @actors[id].limits.intake_limit - @actors[id].jobs
}

// Returns whether a turn that begins now may take jobs.
pub fn Scheduler.is_free(self, id: ActorId) -> Bool {
  claim if @is_sound() { result == not @is_under_pressure(id) }

  @actors[id].is_free()
}

pub fn Scheduler.is_overloaded(self, id: ActorId) -> Bool { @actors[id].is_overloaded() }

pub fn Scheduler.is_exempt(self, id: ActorId) -> Bool { @actors[id].is_exempt }

pub fn Scheduler.is_muted(self, id: ActorId) -> Bool { @actors[id].is_muted() }

// Maps each actor that is muting any others to those others. Both are in the order of their ids.
pub fn Scheduler.muting(self) -> Map<ActorId, List<ActorId>> {
  claim if @is_sound() {
    every muter: ActorId { @is_listed_in(result, muter) }
  }

  var muting = Map<ActorId, List<ActorId>>()
  muters = @dependencies.overloaded.keys().sorted()
  for done, muter in muters {
    invariant if @is_sound() {
      every other: ActorId {
        if muters[..done].has(other) { @is_listed_in(muting, other) } else { not muting.has(other) }
      }
    }

    muted = @actors[muter].held.filter(id => @is_muted(id))
    proof permutation_distinct(muted, muted.sorted(), id => id)
    prove if @is_sound() { has_no_repeats(muted.sorted()) }
    prove if @is_sound() {
      every id: ActorId { muted.has(id) == @is_muting(muter, id) }
    }

    if not muted.is_empty() { muting[muter] = muted.sorted() }
  }

  muting
}

// Exempts `helper`, and all that it depends on, whenever `id` is overloaded or exempt.
pub fn Scheduler.depend(edit self, id: ActorId, helper: ActorId) {
  claim @has_same_mail(old self) and @has_gained_helper(old self, id, helper)

  touched = @dependencies.depend(id, helper)
  @update_exemptions(touched)
}

// Counts a message that has been put in a mailbox.
pub fn Scheduler.add_message(edit self, to: ActorId) {
  claim @has_counted(old self, -1, 0, [to])
  claim if (old self).is_sound() { @keeps_places(old self) }

  edit actor = @actors[to]
  actor.backlog += 1
  actor.peak_backlog = max(actor.peak_backlog, actor.backlog)
  @waiting += 1
  is_newly_overloaded = actor.backlog >= actor.limits.overloaded_at and not actor.is_overloaded()
  @queue_if_runnable(to)
  if is_newly_overloaded { @overload(to) }
}

// Counts jobs that have been put in an intake.
pub fn Scheduler.add_jobs(edit self, to: ActorId, count: Size) {
  claim @has_counted_jobs(old self, to, count)

  edit actor = @actors[to]
  actor.jobs += count
  actor.peak_jobs = max(actor.peak_jobs, actor.jobs)
  @waiting_jobs += count
  @queue_if_runnable(to)
}

// Counts the jobs that an actor's turn has handled. Call it before `end_turn`.
pub fn Scheduler.remove_jobs(edit self, id: ActorId, count: Size) {
  require @actors[id].status is :running, count <= @actors[id].jobs
  claim @has_counted_jobs(old self, id, -count)

  @actors[id].jobs -= count
  @waiting_jobs -= count
}

// If this is false, `start_turn` would return none.
pub fn Scheduler.has_queued(self) -> Bool { not @ready.is_empty() }

// Returns the actor that has been runnable longest. It isn't returned again until its turn ends.
pub fn Scheduler.start_turn(edit self) -> ActorId? {
  claim @has_same_mail(old self)
  claim if (old self).is_sound() and result is some(id) { not @is_muted(id) }

  // Nobody who waits is ahead of the actor that's chosen.
  claim if (old self).is_sound() and result is some(id) {
    (old self).actors[id].status is :queued(chosen) and every actor in old @actors {
      if actor.status is :queued(place) { chosen <= place }
    }
  }

  // No actor has two turns at once.
  claim if (old self).is_sound() {
    @has_same_turns_but(old self, if result is some(id) { Int(id) } else { -1 })
  }

  claim if (old self).is_sound() and result is some(id) {
    (old self).actors[id].status is not :running and @actors[id].status is :running
  }

  // A worker is only sent away if every actor with work has to wait, or is with another worker.
  claim if (old self).is_sound() and result is none {
    every actor in @actors { actor.status is :running or not actor.is_runnable() }
  }

  // Mail and jobs are never left with nobody who can run.
  claim if (old self).is_sound() and result is none {
    (any actor in @actors { actor.status is :running })
      or every actor in @actors { actor.backlog == 0 and actor.jobs == 0 }
  }

  while @ready.pop_front() is some(id) {
    invariant @has_same_exemptions(old self)
    invariant @keeps_mail_and_holds(old self) and @keeps_places(old self)

    place = @first_place
    @first_place += 1
    if @actors[id].status == :queued(place) {
      @actors[id].status = :running
      return id
    }
  }

  none
}

// Ends a turn in which the actor handled some of its mail, and sent one to each of `recipients`.
pub fn Scheduler.end_turn(edit self, id: ActorId, handled: Size, recipients: [ActorId]) {
  require @actors[id].status is :running, handled <= @actors[id].backlog
  claim @actors[id].status is not :running
  claim if (old self).is_sound() { @has_same_turns_but(old self, Int(id)) }
  claim @has_counted(old self, Int(id), handled, recipients)
  claim if (old self).is_sound() { @follows_limits(old self, Int(id)) }

  // The turn's actor takes on the pressure of its recipients, and a recovery ends just its own
  // holds.
  claim if (old self).is_sound() { @has_applied_pressure(old self, id, recipients) }

  // A sender can't go on burying an overloaded actor, or one that is muted, unless it's let off.
  claim if (old self).is_sound() and not @is_overloaded(id) and not @is_exempt(id) {
    every to in recipients {
      if @is_overloaded(to) or @is_muted(to) { @is_muted(id) }
    }
  }

  @actors[id].backlog -= handled
  @waiting -= handled
  for done, to in recipients {
    invariant @has_same_helpers(old self) and if (old self).is_sound() { @keeps_places(old self) }
    invariant if (old self).is_sound() { @has_applied_pressure(old self, id, recipients[..done]) }
    invariant @has_same_holders_but(old self, Int(id)) and @has_same_jobs(old self)
    invariant Int(id) < @actors.size and @actors[id].status is :running
    invariant @has_counted(old self, Int(id), handled, recipients[..done])
    invariant if (old self).is_sound() {
      @is_sound() and @has_same_turns(old self) and @follows_limits(old self, -1)
    }

    @add_message(to)
    @apply_pressure(id, to)
  }

  // This comes after the sends, since those may have refilled the actor's own mailbox.
  actor = @actors[id]
  if actor.is_overloaded() and actor.backlog <= actor.limits.recovered_at { @recover(id) }
  @actors[id].status = :idle
  @queue_if_runnable(id)

  prove every to in recipients {
    if (old self).is_sound() and not @has_overload(id) and @is_muted(to) {
      not @actors[id].holders.is_empty()
    }
  } by {
    pressure_reaches_the_sender(self, old self, id, recipients, to)
  }
}

fn Scheduler.apply_pressure(edit self, sender: ActorId, to: ActorId) {
  proved require Int(sender) < @actors.size and @actors[sender].status is :running
  claim @has_same_mail(old self) and @has_same_turns(old self) and @keeps_places(old self)
  claim if (old self).is_consistent() { @is_consistent() }
  claim @has_same_holders_but(old self, Int(sender))
  claim if (old self).is_consistent() {
    every holder in 0..@actors.size {
      @holds(holder, Int(sender))
        == ((old self).holds(holder, Int(sender))
          or (holder != Int(sender) and (old self).presses(holder, to, sender)))
    }
  }

  claim @has_same_exemptions(old self)

  if @actors[to].overload is some(overload) { @hold(sender, to, overload) }

  // Pressure passes through a held actor even if it isn't muted. Otherwise a stage of a pipeline
  // could keep overloading and recovering, and pour all its senders' mail into the next.
  //
  // Passing on every holder would make a send cost as much as there are overloads. The oldest is
  // enough, since an overload that lasts becomes the oldest. The sender's own can't mute it.
  if @actors[to].holders.iter().first_where(hold => hold.value != sender) is some(oldest) {
    // The hold above didn't change who holds the recipient.
    prove if (old self).is_consistent() {
      (old self).is_oldest_holder(Int(oldest.value), to, sender)
        and (old self).is_overload(oldest.value, oldest.key)
    }

    @hold(sender, oldest.value, oldest.key)
  }
}

fn Scheduler.hold(edit self, id: ActorId, holder: ActorId, overload: OverloadNumber) {
  proved require Int(id) < @actors.size and @actors[id].status is :running
  claim @has_same_mail(old self) and @has_same_turns(old self) and @keeps_places(old self)
  claim if (old self).is_consistent() and (old self).is_overload(holder, overload) {
    @is_consistent()
  }

  claim @has_same_exemptions(old self)

  claim @has_same_holders_but(old self, Int(id))
  claim if (old self).is_consistent() and (old self).is_overload(holder, overload) {
    every other in 0..@actors.size {
      @holds(other, Int(id))
        == ((old self).holds(other, Int(id)) or (other == Int(holder) and holder != id))
    }
  }

  if id != holder and @actors[id].holders.put(overload, holder) != holder {
    @actors[holder].held.push(id)
  }
}

fn Scheduler.overload(edit self, id: ActorId) {
  proved require Int(id) < @actors.size and @actors[id].overload is none
  proved require @actors[id].backlog >= @actors[id].limits.overloaded_at
  claim @has_same_mail_but(old self, Int(id)) and @has_same_turns(old self) and @is_overloaded(id)
  claim if (old self).is_consistent() { @is_consistent() }
  claim @has_same_holders(old self) and @has_same_helpers(old self)
  claim if (old self).are_exemptions_sound() { @are_exemptions_sound() and @keeps_places(old self) }

  @actors[id].overload = @next_overload
  @next_overload += 1
  @queue_if_runnable(id)
  touched = @dependencies.overload(id)
  @update_exemptions(touched)
}

fn Scheduler.recover(edit self, id: ActorId) {
  proved require Int(id) < @actors.size and @actors[id].status is :running
  claim @has_same_mail_but(old self, Int(id)) and @has_same_turns(old self)
  claim not @is_overloaded(id)
  claim if (old self).is_consistent() { @is_consistent() }
  claim if (old self).is_consistent() { @keeps_holds_but(old self, Int(id)) }
  claim @has_same_helpers(old self) and @keeps_order(old self)
  claim if (old self).are_exemptions_sound() { @are_exemptions_sound() }

  overload = @actors[id].overload.take() else panic("only an overloaded actor recovers")
  held = replace(edit @actors[id].held, [])
  for at, released in held {
    invariant @has_same_exemptions(old self) and @keeps_places(old self)
    invariant if (old self).is_consistent() {
      every at_held, actor in old @actors {
        every number: OverloadNumber {
          number == overload or @actors[at_held].holders.has(number) == actor.holders.has(number)
        }
      }
    }

    invariant Int(id) < @actors.size and @actors[id].overload is none
    invariant @has_same_mail_but(old self, Int(id)) and @has_same_turns(old self)
    invariant if (old self).is_consistent() {
      @is_releasing(overload, held[at..])
        and @are_overloads_distinct()
        and @are_listings_sound()
        and @is_queue_sound()
    }

    _ = @actors[released].holders.remove(overload)
    @queue_if_runnable(released)
  }

  // This comes last, so that a helper that only this actor held doesn't lose its place.
  touched = @dependencies.recover(id)
  @update_exemptions(touched)
}

fn Scheduler.update_exemptions(edit self, touched: [ActorId]) {
  claim @keeps_mail_and_holds(old self) and @keeps_order(old self)
  claim identical(@dependencies, old @dependencies)
  claim if (old self).are_exemptions_copied_but(touched) { @are_exemptions_copied_but([]) }
  claim if (old self).loses_no_exemption() { @keeps_places(old self) }

  for done, id in touched {
    invariant @keeps_mail_and_holds(old self) and @keeps_order(old self)
    invariant if (old self).are_exemptions_copied_but(touched) {
      @are_exemptions_copied_but(touched[done..])
    }

    invariant if (old self).loses_no_exemption() {
      @keeps_places(old self) and @loses_no_exemption()
    }

    invariant every at, actor in old @actors {
      if actor.status is :queued(_) and @actors[at].status is not :queued(_) {
        @actors[at].is_muted() and not @dependencies.exempts(ActorId(at))
      }
    }

    edit actor = @actors[id]
    was_exempt = replace(edit actor.is_exempt, @dependencies.is_exempt(id))

    // This is the only way for an actor to be muted while it's queued.
    if was_exempt and actor.status is :queued(_) and actor.is_muted() { actor.status = :idle }
    @queue_if_runnable(id)
  }
}

fn Scheduler.queue_if_runnable(edit self, id: ActorId) {
  claim if (old self).is_queue_sound_but(Int(id)) { @is_queue_sound() }
  claim @has_same_turns(old self) and @keeps_places(old self)
  claim every at, actor in old @actors {
    identical(@actors[at], Actor { ..actor, status: @actors[at].status })
  }

  edit actor = @actors[id]
  if actor.status is :idle and actor.is_runnable() {
    actor.status = :queued(@first_place + @ready.size)
    @ready.push_back(id)
  }
}
