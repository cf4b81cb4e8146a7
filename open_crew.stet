// Lets other tasks and threads give work to a crew while its workers run.

part of muting

// What became of a message or a job that was given to a crew. One that's refused is handed back.
pub type Answer<Message: Owned> = accepted | refused(Message)

// The offers that are waiting for room in one actor's intake. Only the first looks for room, or a
// task that never ran out of jobs could keep the others out for good. They take turns by a
// semaphore, since that lets the next one through even if a panic stops the first one's task.
type Line { turnstile: Semaphore, bell_of_first: tasks.Notify? = none }

// The caller panics over this once it has let go of the lock, or that would end the whole process.
internal data UnknownActor {}

// Posts a message to an actor of an open crew. This never waits, and only a closed crew refuses it.
pub fn post<State: Copy + Owned, Message: Copy + Owned>(
  crew: port Crew<State, Message>,
  to: ActorId,
  take message: Message,
) -> Answer<Message> {
  crew.admit_mail(to, message) catch _ { panic("a post to an actor that the crew doesn't have") }
}

internal fn Crew.admit_mail(edit self, to: ActorId, take message: Message) -> Answer<Message>
    fails UnknownActor uses tasks {
  claim if (old self).is_sound() { @is_sound() }
  claim identical(@run, old @run) and @is_open == old @is_open
  claim fails == (@is_open and Int(to) >= @runtime.slots.size)

  // An open crew puts the message in its mailbox, and a closed one only hands it back.
  claim if succeeds and @is_open {
    result is :accepted and @runtime.has_gained_mail(old @runtime, to, old message)
  }

  claim if succeeds and not @is_open { result is :refused(back) and identical(back, old message) }
  claim if fails or not @is_open { identical(@runtime, old @runtime) }

  if not @is_open { return :refused(message) }
  if Int(to) >= @runtime.slots.size { fail UnknownActor {} }

  @runtime.send(to, message)
  if @worker_to_wake() is some(worker) { worker.wake_all() }
  :accepted
}

// Offers a job to an actor of an open crew, and waits while its intake is at its limit. The job is
// refused if the crew is closed, or this task is canceled or past its deadline, before it goes in.
// Don't call this from a handler, whose worker may be the one that has to make the room.
pub fn offer<State: Copy + Owned, Message: Copy + Owned>(
  crew: port Crew<State, Message>,
  to: ActorId,
  take job: Message,
) -> Answer<Message> uses tasks {
  // Without the yield, a task whose offers always find room would never see its cancel.
  if must_stop() or not tasks.yield_now() { return :refused(job) }

  var in_hand: Message? = job
  admit_when_room(crew, to, edit in_hand) catch _ {
    panic("an offer to an actor that the crew doesn't have")
  }

  if take in_hand is some(refused) { :refused(refused) } else { :accepted }
}

// Leaves the job in hand if the crew is closed, or this task is stopped, before there is room.
fn admit_when_room<State: Copy + Owned, Message: Copy + Owned>(
  crew: port Crew<State, Message>,
  to: ActorId,
  edit in_hand: Message?,
) fails UnknownActor uses tasks {
  if crew.admit_job(to, edit in_hand, none) { return }

  bell = tasks.Notify.new()
  semaphore.with_permit_from(
    request => crew.pass_to_line(to, request),
    () => {
      while not must_stop() and not crew.admit_job(to, edit in_hand, bell) { _ = bell.wait() }
    },
  ) catch tasks.CancelReason(_) {}
}

// Takes the job out of the caller's hand if it may go in now. Returns false if it has to wait. Only
// the offer that's first in line has a bell, which is then rung when it should try again.
internal fn Crew.admit_job(
  edit self,
  to: ActorId,
  edit in_hand: Message?,
  bell: tasks.Notify?,
) -> Bool fails UnknownActor uses tasks {
  spec may_go_in =
    (old self).has_room(to) and old @is_open and (bell is not none or not (old @lines).has(to))

  claim if (old self).is_sound() { @is_sound() }
  claim identical(@run, old @run) and @is_open == old @is_open
  claim fails == (@is_open and Int(to) >= @runtime.slots.size)
  claim if succeeds and (old self).is_sound() { result == (may_go_in or not @is_open) }

  // The job ends up either in the intake or in the caller's hand, and never in both.
  claim if (old self).is_sound() and old in_hand is some(job) {
    if may_go_in {
      in_hand is none and @runtime.has_gained_job(old @runtime, to, job)
    } else {
      identical(in_hand, old in_hand) and identical(@runtime, old @runtime)
    }
  }

  if not @is_open { return true }
  if Int(to) >= @runtime.slots.size { fail UnknownActor {} }
  if bell is none and @lines.has(to) { return false }
  if not @runtime.scheduler.has_room_for_job(to) {
    if edit @lines.get(to) is some(line) { line.bell_of_first = bell }
    return false
  }

  @runtime.offer(to, in_hand.take() else panic("a job that has gone in isn't offered again"))
  if @worker_to_wake() is some(worker) { worker.wake_all() }
  true
}

internal fn Crew.pass_to_line(
  edit self,
  to: ActorId,
  request: semaphore.Request,
) -> semaphore.Response uses tasks {
  edit line = @lines.get_or_insert_by(to, () => Line { turnstile: Semaphore.new(1) })
  response = line.turnstile.handle(request)
  if line.turnstile.is_idle() { _ = @lines.swap_remove(to) }
  response
}

fn Crew.wake_next_offer(self, actor: ActorId) uses tasks {
  if @lines.get(actor) is some(line) and @runtime.scheduler.has_room_for_job(actor) {
    line.wake_first()
  }
}

fn Line.wake_first(self) uses tasks {
  if @bell_of_first is some(bell) { bell.wake_all() }
}

// Stops accepting mail and jobs. The workers finish what's there, and return. It's harmless to
// close a crew that's closed.
pub fn Crew.close(edit self) uses tasks {
  claim not @is_open and @resting.is_empty()

  @is_open = false
  while @resting.pop() is some(bell) { bell.wake_all() }
  for _, line in @lines { line.wake_first() }
}
