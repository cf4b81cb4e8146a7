// Wakes a crew's sleeping workers when there is work for them.
//
// A ring wakes one worker on each thread, since there's no telling which threads are too busy to
// run theirs. Until one of them answers, more rings would reach no more threads, so none is made.

import tasks { Notify }

pub type Bell {
  // The first worker to sleep makes this, so that making a crew needs no port.
  notify: Notify? = none,
  pub readonly may_ring: Bool = false,
}

pub fn Bell.new() -> Bell { Bell {} }

// Returns what a worker that's about to sleep is to wait for.
pub fn Bell.listen(edit self) -> Notify {
  notify = @notify else Notify.new()
  @notify = notify
  @may_ring = true
  notify
}

// Returns what to call `wake_one` on, or none if a ring would do no good. The caller does the
// waking, so that it can let go of the crew's lock first.
pub fn Bell.ring(edit self) -> Notify? {
  if not @may_ring { return none }

  @may_ring = false
  @notify
}

// Notes that a worker has woken, so that the next ring can reach another on its thread.
pub fn Bell.answer(edit self) { @may_ring = true }

// Leaves nobody asleep, and so nobody to ring for.
pub fn Bell.wake_all(edit self) {
  @may_ring = false
  if @notify is some(notify) { notify.wake_all() }
}
