// Lets several workers run one runtime. They share it behind one lock, which a worker takes once
// between turns and never holds while a handler runs.
//
// The program starts the threads, since a package may only do that if it's trusted with everything.

part of muting

// One run of a runtime by any number of workers. Make a port from it, and have each call `work`:
//
//     locked port Office = muting.Crew<Role, Message>
//
//     with Office = muting.Crew.new(runtime) {
//       cores.each(4, _ => muting.work(Office, handle))
//       (runtime, report) = Office.finish()
//     }
pub port type Crew<State: Copy + Owned, Message: Copy + Owned> {
  runtime: Runtime<State, Message>,
  run: Run<Message>,
  open_turns: Size = 0,
  stage: Stage,
  // Workers that have nothing to do wait for this.
  bell: Bell = Bell.new(),
  // Only the actors that offers are waiting for have a line.
  lines: Map<ActorId, Line> = Map(),
}
  // A crew never goes back to an earlier stage, so one that's closed stays closed.
  claim every method { Int(@stage) >= Int(old @stage) }
  // Nothing but these changes the runtime or the run.
  claim every method except [trade, take_back, give_turn, finish, admit_mail, admit_job] {
    identical(@runtime, old @runtime)
      and identical(@run, old @run)
      and @open_turns == old @open_turns
  }

// The stages of a crew's life, in order.
type Stage =
  // It accepts mail and jobs from other tasks.
  | open
  // It refuses them, and its workers finish what's there.
  | closed
  // The run has ended. Workers hand back the turns that they have, and are given no more.
  | over
  // `finish` has given back the runtime, and an empty one stands in for it.
  | finished

fn Crew.is_open(self) -> Bool { @stage is :open }

fn Crew.is_over(self) -> Bool { @stage is :over | :finished }

// A crew that's already at a later stage stays there.
fn Crew.advance_to(edit self, stage: Stage) {
  if Int(stage) > Int(@stage) { @stage = stage }
}

// A turn's buffers stay as large as they have ever had to be, and an isolated worker would copy
// them at each trade. So they're dropped after a turn with more messages and sends than this.
const largest_turn_to_reuse = 256

// What a worker is to do next. With a turn may come the job of ringing the bell.
internal type Order = play(tasks.Notify?) | rest(tasks.Notify) | leave

// An open crew accepts mail and jobs while its workers run, and they don't return until it's
// closed.
pub fn Crew.new(
  take runtime: Runtime<State, Message>,
  options: RunOptions = RunOptions {},
  is_open: Bool = false,
) -> Crew<State, Message> {
  claim if (old runtime).is_at_rest() { result.is_sound() }
  claim result.is_open() == is_open and not result.is_over()
  claim identical(result.runtime, old runtime)
    and not result.run.is_stopped
    and not result.run.has_cut_handler_short

  Crew { runtime, run: Run<Message>.new(options), stage: if is_open { :open } else { :closed } }
}

// Returns who is muting whom at this moment, as `Runtime.muting` does.
pub fn Crew.muting(self) -> Map<ActorId, List<ActorId>> { @runtime.muting() }

// Gives back the runtime, with the run's report. Call it once, when every `work` has returned.
pub fn Crew.finish(edit self) -> (Runtime<State, Message>, Report<Message>) uses tasks {
  require @open_turns == 0, @stage is not :finished
  claim identical(result.0, old @runtime) and identical(result.1.processed, old @run.processed)
  claim if (old self).is_sound() { result.0.is_at_rest() }
  claim result.1.was_interrupted
    == (old @run.has_cut_handler_short
      or (old @run.is_stopped and (result.1.waiting > 0 or result.1.waiting_jobs > 0)))
  claim @stage is :finished

  @close()
  @advance_to(:finished)
  report = @runtime.report(replace(edit @run, Run<Message>.new(RunOptions {})))
  (replace(edit @runtime, Runtime.new()), report)
}

// Takes back the worker's turn, if it has one, and says what it's to do next.
internal fn Crew.trade(edit self, edit turn: Turn<State, Message>, is_stopped: Bool) -> Order
    uses tasks {
  spec had_turn = (old turn).state is not none
  spec was_sound = (old self).is_sound()
    and if had_turn { (old @runtime).is_lent_to(old turn) } else { (old turn).is_spare() }

  claim if was_sound { @is_sound() }
  claim if was_sound and had_turn { @runtime.has_taken_back(old @runtime, old turn) }
  claim if was_sound and not had_turn { @runtime.has_same_mail(old @runtime) }
  claim if was_sound {
    identical(@run.processed, old @run.processed + old turn.processed)
  }

  claim if was_sound {
    if result is :play(_) { @runtime.is_lent_to(turn) } else { turn.is_spare() }
  }

  // However long a backlog is, no more than one turn's mail passes through the lock.
  claim if was_sound and result is :play(_) { turn.inbox.size <= @runtime.turn_size }

  // Another worker's turn is left as it was, and its actor isn't given to this worker.
  claim if was_sound {
    every at, slot in old @runtime.slots {
      if slot.state is none and not (had_turn and at == Int(old turn.actor)) {
        @runtime.has_turn(at)
          and identical(@runtime.slots[at].lent, slot.lent)
          and identical(@runtime.slots[at].lent_jobs, slot.lent_jobs)
          and not (result is :play(_) and at == Int(turn.actor))
      }
    }
  }

  // A run that has no limit, and isn't stopped, only ends when it's closed and all its work is
  // done.
  claim if was_sound
      and @is_over()
      and not ((old self).is_over() or is_stopped)
      and old @run.allowance is none {
    not (old self).is_open()
      and @open_turns == 0
      and every slot in @runtime.slots { slot.is_empty() }
  }

  // One worker's stop ends the run for them all, and no turn starts after that.
  claim if is_stopped or (old self).is_over() { @is_over() }

  // A stop is recorded just when it's what ends the run.
  claim @run.is_stopped == (old @run.is_stopped or (is_stopped and not (old self).is_over()))

  // A handler that was cut short is always recorded, even if the run was already over.
  claim @run.has_cut_handler_short
    == (old @run.has_cut_handler_short or (had_turn and old turn.has_cut_handler_short))

  // The end of the run closes the crew, and a worker never does otherwise.
  claim @is_open() == ((old self).is_open() and not @is_over())

  // A worker only rests while another has a turn or more may come, and none is left resting at the
  // end.
  claim if result is :rest(_) {
    @bell.may_ring and (@open_turns > 0 or (@is_open() and @run.allowance != 0))
  }

  claim (result is :leave) == @is_over() and (not @is_over() or not @bell.may_ring)

  // A worker with no turn has just been woken, unless it's new.
  if turn.state is none { @bell.answer() } else { @take_back(edit turn) }

  if not @is_over() {
    if is_stopped {
      @run.is_stopped = true
    } else if @give_turn(edit turn) {
      // Each worker that's woken wakes more in the same way, for as long as there is work.
      return :play(@ring_if_needed())
    } else if @may_get_work() {
      return :rest(@bell.listen())
    }
  }

  @end_run()
  :leave
}

fn Crew.take_back(edit self, edit turn: Turn<State, Message>) uses tasks {
  size = turn.max_handled + turn.context.recipients.size + turn.context.offers.size
  @runtime.end_turn(edit @run, edit turn)
  @open_turns -= 1

  // The jobs that the turn handled have made room in its actor's intake.
  if @is_open() { @call_offers(turn.actor) }
  if size > largest_turn_to_reuse { turn = Turn<State, Message> {} }
}

// Returns false if the run has no turn to give.
fn Crew.give_turn(edit self, edit turn: Turn<State, Message>) -> Bool {
  if not @runtime.start_turn(edit @run, edit turn, :mail_that_fits) { return false }

  @open_turns += 1
  true
}

// The end of a turn can make more work, or give back some of the allowance. Otherwise work only
// comes from outside.
fn Crew.may_get_work(self) -> Bool { @open_turns > 0 or (@is_open() and @run.allowance != 0) }

// Closing the crew wakes its sleeping workers, which then leave too.
fn Crew.end_run(edit self) uses tasks {
  @close()
  @advance_to(:over)
}

fn Crew.ring_if_needed(edit self) -> tasks.Notify? {
  if @runtime.scheduler.has_queued() { @bell.ring() } else { none }
}

// Works as one of a crew until it's closed and has no mail or job left, or `max_messages` is
// reached. An actor is only ever with one worker at a time. A worker that is canceled or past its
// deadline takes no further message. The others then finish their turns, and they all return.
pub fn work<State: Copy + Owned, Message: Copy + Owned>(
  crew: port Crew<State, Message>,
  handle: fn(edit State, take Message, edit Context<Message>),
) uses tasks {
  // A turn is handed back with all that its handler sent.
  claim before call_trade<State, Message>(_, traded, _) {
    if last call_trade<State, Message> returned :play(_) { traded.has_played_sends() }
  } except [handle]

  var turn = Turn<State, Message> {}
  loop {
    invariant if last call_trade<State, Message> returned :play(_) { turn.has_played_sends() }

    is_stopped = not tasks.yield_now()
    match call_trade(crew, edit turn, is_stopped) {
      :play(to_ring) => {
        if to_ring is some(bell) { bell.wake_one() }
        turn.play(handle)
      }
      // If a stop ends this wait, the next pass sees it.
      :rest(bell) => rest(bell)
      :leave => return
    }
  }
}

fn rest(bell: tasks.Notify) uses tasks {
  // If a panic ends this worker before it answers a ring, another answers in its place.
  stand_in = bell.wake_one_at_end()
  _ = bell.wait()
  stand_in.cancel()
}

// A claim can't ask about the calls of a port that is a parameter, so `work` trades through this.
fn call_trade<State: Copy + Owned, Message: Copy + Owned>(
  crew: port Crew<State, Message>,
  edit turn: Turn<State, Message>,
  is_stopped: Bool,
) -> Order {
  crew.trade(edit turn, is_stopped)
}
