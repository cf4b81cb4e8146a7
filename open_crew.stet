// Lets other tasks and threads give work to a crew while its workers run.

part of muting

// What became of a message or a job that was given to a crew. One that's refused is handed back.
pub type Answer<Message: Owned> = accepted | refused(Message)

// The caller panics over this once it has let go of the lock, or that would end the whole process.
internal data UnknownActor {}

// Posts a message to an actor of an open crew. This never waits, and only a closed crew refuses it.
pub fn post<State: Copy + Owned, Message: Copy + Owned>(
  crew: port Crew<State, Message>,
  to: ActorId,
  take message: Message,
) -> Answer<Message> {
  crew.admit_mail(to, message) catch _ { panic("a post to an actor that the crew doesn't have") }
}

internal fn Crew.admit_mail(edit self, to: ActorId, take message: Message) -> Answer<Message>
    fails UnknownActor uses tasks {
  claim if (old self).is_sound() { @is_sound() }
  claim identical(@run, old @run) and @stage == old @stage
  claim fails == (@is_open() and Int(to) >= @runtime.slots.size)

  // An open crew puts the message in its mailbox, and a closed one only hands it back.
  claim if succeeds and @is_open() {
    result is :accepted and @runtime.has_gained_mail(old @runtime, to, old message)
  }

  claim if succeeds and not @is_open() { result is :refused(back) and identical(back, old message) }
  claim if fails or not @is_open() { identical(@runtime, old @runtime) }

  if not @is_open() { return :refused(message) }
  if Int(to) >= @runtime.slots.size { fail UnknownActor {} }

  @runtime.send(to, message)
  if @ring_if_needed() is some(bell) { bell.wake_one() }
  :accepted
}

// Offers a job to an actor of an open crew, and waits while its intake is at its limit. The job is
// refused if the crew is closed, or this task is canceled or past its deadline, before it goes in.
// Don't call this from a handler, whose worker may be the one that has to make the room.
pub fn offer<State: Copy + Owned, Message: Copy + Owned>(
  crew: port Crew<State, Message>,
  to: ActorId,
  take job: Message,
) -> Answer<Message> uses tasks {
  // Without the yield, a task whose offers always find room would never see its cancel.
  if is_task_stopped() or not tasks.yield_now() { return :refused(job) }

  var ticket: Ticket? = none
  answer = admit_when_room(crew, to, job, edit ticket) catch _ {
    panic("an offer to an actor that the crew doesn't have")
  }

  if ticket is some(used) { used.discard() }
  answer
}

// Tries until the job goes in, the crew is closed or this task is stopped. If the offer has to
// wait, that sets its `ticket`.
fn admit_when_room<State: Copy + Owned, Message: Copy + Owned>(
  crew: port Crew<State, Message>,
  to: ActorId,
  take job: Message,
  edit ticket: Ticket?,
) -> Answer<Message> fails UnknownActor uses tasks {
  unit = tasks.current_unit()
  loop {
    match crew.admit_job(to, job, ticket, unit) {
      :admitted => return :accepted
      :closed(back) => return :refused(back)
      :in_line(back, wait) => {
        job = back
        ticket = wait.ticket
        if not wait.is_next { wait.ticket.wait() }
        if is_task_stopped() {
          crew.leave_line(to, wait.ticket)
          return :refused(job)
        }
      }
    }
  }
}

// What came of one try at putting a job in. A job that didn't go in is handed back.
internal type Admission<Message: Owned> = admitted | closed(Message) | in_line(Message, Wait)

// An offer is next at once, and needn't sleep, if its coming is what frees room that was kept for
// one whose task has ended.
internal data Wait { ticket: Ticket, is_next: Bool }

// Puts the job in if it may go in now. If it has to wait, it's given a ticket, which the caller
// brings when it tries again.
internal fn Crew.admit_job(
  edit self,
  to: ActorId,
  take job: Message,
  ticket: Ticket?,
  unit: UnitId,
) -> Admission<Message> fails UnknownActor uses tasks {
  spec may_go_in =
    (old self).has_room(to) and (old self).is_open() and (old self).lets_in(to, ticket, unit)

  claim if (old self).is_sound() { @is_sound() }
  claim identical(@run, old @run) and @stage == old @stage
  claim fails == (@is_open() and Int(to) >= @runtime.slots.size)
  claim if succeeds { (result is :closed(_)) == not @is_open() }
  claim if succeeds and (old self).is_sound() { (result is :admitted) == may_go_in }

  // Whatever a line's rule is, an offer that has no other waiting before it only waits for room.
  claim if succeeds
      and (old self).is_sound()
      and (old self).has_room(to)
      and not (old @lines).has(to) {
    result is not :in_line(_, _)
  }

  // A new offer never passes one that is still waiting for room, or takes the room that's kept for
  // one.
  claim if succeeds
      and ticket is none
      and result is :admitted
      and (old @lines).get(to) is some(line) {
    line.leaves_room((old @runtime).scheduler.room_for_jobs(to))
  }

  // The job either goes into the intake or is handed back, and never both.
  claim if (old self).is_sound() {
    if may_go_in {
      @runtime.has_gained_job(old @runtime, to, old job)
    } else {
      identical(@runtime, old @runtime)
    }
  }

  claim if succeeds and result is :closed(back) | :in_line(back, _) { identical(back, old job) }

  if not @is_open() { return :closed(job) }
  if Int(to) >= @runtime.slots.size { fail UnknownActor {} }
  if @runtime.scheduler.room_for_jobs(to) <= 0 or not @lets_in(to, ticket, unit) {
    return :in_line(job, @keep_waiting(to, ticket, unit))
  }

  @runtime.offer(to, job)
  if ticket is some(used) { @leave_line(to, used) }
  if @ring_if_needed() is some(bell) { bell.wake_one() }
  :admitted
}

// Returns whether the other offers that are waiting let this one go in.
fn Crew.lets_in(self, to: ActorId, ticket: Ticket?, unit: UnitId) -> Bool {
  line = @lines.get(to) else return true
  if ticket is some(held) {
    line.is_next(held)
  } else {
    line.lets_pass(unit, @runtime.scheduler.room_for_jobs(to), @runtime.turn_size)
  }
}

fn Crew.keep_waiting(edit self, to: ActorId, ticket: Ticket?, unit: UnitId) -> Wait uses tasks {
  edit line = @lines.get_or_insert_by(to, () => Line.new())
  held = ticket else line.join(unit)

  // The actor's own jobs have taken the room that was kept for it.
  if line.is_next(held) { line.step_back(held) }
  @call_offers(to)
  Wait { ticket: held, is_next: @lets_in(to, held, unit) }
}

// An offer leaves its line when its job has gone in, or when it gives up.
internal fn Crew.leave_line(edit self, to: ActorId, ticket: Ticket) uses tasks {
  if edit @lines.get(to) is some(line) { line.leave(ticket) }
  @call_offers(to)
}

fn Crew.call_offers(edit self, actor: ActorId) uses tasks {
  edit line = @lines.get(actor) else return
  line.call(@runtime.scheduler.room_for_jobs(actor))
  if line.is_empty() { _ = @lines.swap_remove(actor) }
}

// Stops accepting mail and jobs. The workers finish what's there, and return. It's harmless to
// close a crew that's closed.
pub fn Crew.close(edit self) uses tasks {
  claim @stage == if (old self).is_open() { :closed } else { old @stage }
  claim not @bell.may_ring

  @advance_to(:closed)
  @bell.wake_all()
  for _, line in replace(edit @lines, Map()) { line.dismiss() }
}
