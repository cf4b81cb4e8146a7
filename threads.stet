// Runs turns on several threads. They share the runtime behind one lock, which a worker takes once
// between turns and never holds while a handler runs.

part of muting

// What a worker is to do next. With a turn may come the job of waking another worker.
type Order = play(Size?) | rest | leave

port Dispatch<State: Copy + Owned, Message: Copy + Owned> {
  // Takes back the worker's turn, if it has one, and gives it the next.
  trade(worker: Size, edit turn: Turn<State, Message>, is_canceled: Bool) -> Order
  is_resting(worker: Size) readonly -> Bool
}

locked type Dispatcher<State: Copy + Owned, Message: Copy + Owned> {
  runtime: Runtime<State, Message>,
  run: Run<Message>,
  open_turns: Size = 0,
  // The workers that found nothing to do, and haven't been woken.
  resting: List<Size> = [],
  is_over: Bool = false,
}

Dispatcher<State, Message> is Dispatch<State, Message> {
  fn trade(edit self, worker: Size, edit turn: Turn<State, Message>, is_canceled: Bool) -> Order {
    if turn.state is not none {
      @runtime.end_turn(edit @run, edit turn)
      @open_turns -= 1
    }

    if is_canceled { @is_over = true }
    if not @is_over and @runtime.start_turn(edit @run, edit turn) {
      @open_turns += 1

      // Each worker that's woken wakes the next in the same way, for as long as there is work.
      return :play(if @runtime.scheduler.has_queued() { @resting.pop() } else { none })
    }

    // Only the end of a turn can make more work.
    if @open_turns == 0 { @is_over = true }
    if @is_over {
      @resting.clear()
      return :leave
    }

    @resting.push(worker)
    :rest
  }

  fn is_resting(self, worker: Size) -> Bool { @resting.has(worker) }
}

// One worker's whole life. `bells` has a key for each worker, on which it waits while it rests.
fn work<State: Copy + Owned, Message: Copy + Owned>(
  worker: Size,
  bells: [tasks.Notify],
  handle: fn(edit State, take Message, edit Context<Message>),
) {
  var turn = Turn<State, Message> {}
  loop {
    is_canceled = not tasks.yield_now()
    match Dispatch<State, Message>.trade(worker, edit turn, is_canceled) {
      :play(to_wake) => {
        if to_wake is some(other) { bells[other].wake_all() }
        turn.play(handle)
      }
      // If a cancel ends this wait, the next pass sees it.
      :rest => _ = bells[worker].wait_until(() => not Dispatch<State, Message>.is_resting(worker))
      :leave => break
    }
  }

  for bell in bells { bell.wake_all() }
}
