// Decides which actor runs next. It only counts messages, and never sees one.

pub type ActorId = index of Scheduler.actors

type Status = idle | queued | running

type Actor {
  // This includes the messages of a turn that hasn't ended.
  backlog: Size = 0,
  peak_backlog: Size = 0,
  status: Status = :idle,
}

pub type Scheduler {
  actors: List<Actor> = [],
  ready: Deque<ActorId> = Deque(),
  // The sum of all the backlogs.
  pub readonly waiting: Size = 0,
}

pub fn Scheduler.new() -> Scheduler { Scheduler {} }

pub fn Scheduler.add_actor(edit self) -> ActorId {
  id = ActorId(@actors.size)
  @actors.push(Actor {})
  id
}

pub fn Scheduler.backlog(self, id: ActorId) -> Size { @actors[id].backlog }

pub fn Scheduler.peak_backlog(self, id: ActorId) -> Size { @actors[id].peak_backlog }

// Counts a message that has been put in a mailbox.
pub fn Scheduler.add_message(edit self, to: ActorId) {
  edit actor = @actors[to]
  actor.backlog += 1
  actor.peak_backlog = max(actor.peak_backlog, actor.backlog)
  @waiting += 1
  @queue_if_runnable(to)
}

// Returns the actor that has been runnable longest. It isn't returned again until its turn ends.
pub fn Scheduler.start_turn(edit self) -> ActorId? {
  id = try @ready.pop_front()
  @actors[id].status = :running
  id
}

// Ends a turn in which the actor handled some messages, and sent one to each of `recipients`.
pub fn Scheduler.end_turn(edit self, id: ActorId, handled: Size, recipients: [ActorId]) {
  require @actors[id].status is :running, handled <= @actors[id].backlog

  @actors[id].backlog -= handled
  @waiting -= handled
  for to in recipients { @add_message(to) }
  @actors[id].status = :idle
  @queue_if_runnable(id)
}

fn Scheduler.queue_if_runnable(edit self, id: ActorId) {
  edit actor = @actors[id]
  if actor.status is :idle and actor.backlog > 0 {
    actor.status = :queued
    @ready.push_back(id)
  }
}
