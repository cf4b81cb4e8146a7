// A turn lends one actor to a worker. Its state and mail move out of the runtime, the worker
// handles a few messages without touching anything shared, and then it all moves back.

part of muting

// During a turn, the state is none, and the mailbox and the intake lack what the turn was lent.
type Slot<State: Copy + Owned, Message: Copy + Owned> {
  state: State?,
  mailbox: Mailbox<Message> = Mailbox.new(),
  intake: Deque<Mail<Message>> = Deque(),
  // For proofs, the mail of the turns that have ended, and the mail that an open turn took.
  handled: ProofOnly<List<Mail<Message>>> = proof_only([]),
  lent: ProofOnly<List<Mail<Message>>> = proof_only([]),
  // The same for its jobs.
  handled_jobs: ProofOnly<List<Mail<Message>>> = proof_only([]),
  lent_jobs: ProofOnly<List<Mail<Message>>> = proof_only([]),
}

// What one call of `run` may still do, and what it has done.
type Run<Message: Owned> {
  // The messages that it may yet handle, apart from those that its turns have been allowed.
  allowance: Size?,
  keeps_messages: Bool,
  processed: List<Envelope<Message>> = [],
  processed_count: Size = 0,
  // A stop was noticed before the run was over. That's only an interruption if it left work
  // waiting.
  is_stopped: Bool = false,
  // A stop came before a handler had returned, even if that was after the run was over.
  has_cut_handler_short: Bool = false,
}

// A worker reuses one of these for all its turns, so that a turn seldom allocates.
type Turn<State: Copy + Owned, Message: Copy + Owned> {
  // The context has this too, but is in the handler's hands.
  actor: ActorId = ActorId(0),
  state: State? = none,
  // This starts with the actor's mail, and behind that `job_count` of its jobs.
  inbox: Mailbox<Message> = Mailbox.new(),
  job_count: Size = 0,
  // How the mail was lent, and so how it has to go back.
  loan: Loan = :whole_mailbox,
  context: Context<Message> = Context {},
  max_handled: Size = 0,
  max_sent: Size = 0,
  handled: Size = 0,
  keeps_messages: Bool = false,
  processed: List<Envelope<Message>> = [],
  // Its task's cancel or deadline came before a handler had returned, so it's that task's last
  // turn.
  has_cut_handler_short: Bool = false,
}

fn Run.new(options: RunOptions) -> Run<Message> {
  Run { allowance: options.max_messages, keeps_messages: options.keeps_messages }
}

// Moves the next runnable actor into `turn`. Returns false if the run has no turn to give.
fn Runtime.start_turn(
  edit self,
  edit run: Run<Message>,
  edit turn: Turn<State, Message>,
  loan: Loan,
) -> Bool {
  spec was_sound = (old self).is_sound() and (old turn).is_spare()

  claim if was_sound {
    @is_sound() and @has_same_mail(old self) and @keeps_mail(old self)
  }

  claim @slots.size == old @slots.size and every at, slot in old @slots {
    (result and at == Int(turn.actor)) or identical(@slots[at], slot)
  }

  claim if was_sound {
    @keeps_turns_but(old self, if result { Int(turn.actor) } else { -1 })
  }

  claim if was_sound {
    @turn_count() == (old self).turn_count() + if result { 1 } else { 0 }
  }

  claim if was_sound and result {
    @is_lent_to(turn) and not (old self).has_turn(Int(turn.actor))
  }

  claim if was_sound and not result and run.allowance != 0 {
    (any slot in @slots { slot.state is none }) or every slot in @slots { slot.is_empty() }
  }

  // A turn that begins with its actor overloaded or held is lent no job. Any other is lent as many
  // as it has room for.
  claim if was_sound and result {
    slot = (old @slots)[Int(turn.actor)]
    room = min(@turn_size, (old run.allowance) else @turn_size) - slot.mailbox.size
    @slots[Int(turn.actor)].lent_jobs.size
      == if (old @scheduler).is_under_pressure(turn.actor) {
        0
      } else {
        min(slot.intake.size, max(room, 0))
      }
  }

  // Mail comes first, so a turn is lent all of it or all that fits, with the urgent lane in front.
  claim if was_sound and result {
    sorted = (old @slots)[Int(turn.actor)].mailbox.when_sorted().items()
    room = min(@turn_size, (old run.allowance) else @turn_size)
    count = if loan is :whole_mailbox { sorted.size } else { min(sorted.size, room) }
    identical(@slots[Int(turn.actor)].lent, sorted[..count])
      and identical(@slots[Int(turn.actor)].mailbox.items(), sorted[count..])
  }

  claim if was_sound and result and loan is :mail_that_fits { turn.inbox.size <= @turn_size }

  claim identical(run.processed, old run.processed) and run.keeps_messages == old run.keeps_messages
  claim (run.allowance is none) == (old run.allowance is none)
  claim if result { turn.keeps_messages == run.keeps_messages } else { identical(turn, old turn) }

  if run.allowance == 0 { return false }
  actor = @scheduler.start_turn() else return false

  edit slot = @slots[Int(actor)]
  turn.actor = actor

  // Urgent mail only moves ahead here, since only now are the mail that the last turn left and the
  // mail that arrived during it all in one mailbox.
  spec unsorted = slot.mailbox.items()
  slot.mailbox.sort()
  proof same_mail_behind(slot.handled, slot.mailbox.items(), unsorted)
  turn.context.me = actor
  turn.context.actor_count = @slots.size
  turn.keeps_messages = run.keeps_messages
  turn.handled = 0
  turn.max_sent = @turn_size
  jobs = if not slot.intake.is_empty() and @scheduler.is_free(actor) { slot.intake.size } else { 0 }
  turn.max_handled = min(slot.mailbox.size + jobs, @turn_size)
  if edit run.allowance is some(allowance) {
    turn.max_handled = min(turn.max_handled, allowance)
    allowance -= turn.max_handled
  }

  slot.lend(edit turn, loan)
  true
}

fn Turn.play(edit self, handle: fn(edit State, take Message, edit Context<Message>)) {
  spec inbox = (old @inbox).items()

  claim @has_played(old self)

  // The handler is given each message that leaves the inbox, once and in order, with its sender.
  claim call_handler.calls.size == @handled - old @handled except [handle]
  claim before call_handler<State, Message>(_, _, message, context) {
    next = call_handler.calls.size
    next < inbox.size
      and identical(message, inbox[next].message)
      and context.sender == inbox[next].sender
  } except [handle]

  // It looks for a cancel or a deadline before each message, and only goes on if there is none.
  claim before call_handler(_, _, _, _) {
    last is_task_stopped returned false
      and is_task_stopped.calls.size == call_handler.calls.size + 1
  } except [handle]

  // It looks again after the last, and records it if that finds one.
  claim is_task_stopped.calls.size == call_handler.calls.size + 1 except [handle]
  claim @has_cut_handler_short
    == (old @has_cut_handler_short
      or (call_handler called and last is_task_stopped returned true)) except [handle]

  // Only the handler changes what the turn has sent and offered, so none of that is lost.
  claim before call_handler<State, Message>(_, _, _, context) {
    is_as_handler_left_it<State, Message>(context, old @context)
  } except [handle]

  claim is_as_handler_left_it<State, Message>(@context, old @context) except [handle]

  edit state = @state else panic("a turn that has started has its actor's state")
  var is_stopped = is_task_stopped()
  while @handled < @max_handled and @context.recipients.size < @max_sent and not is_stopped {
    invariant @has_played(old self) and call_handler.calls.size == @handled - old @handled
    invariant is_task_stopped.calls.size == call_handler.calls.size + 1
      and last is_task_stopped returned found
      and found == is_stopped
    invariant is_as_handler_left_it<State, Message>(@context, old @context)

    Mail { sender, message, .. } = @inbox.pop_front() else panic("max_handled fits the inbox")
    if @keeps_messages { @processed.push(Envelope { sender, to: @actor, message }) }

    @context.sender = sender
    @handled += 1
    call_handler(handle, edit state, message, edit @context)
    is_stopped = is_task_stopped()
    if is_stopped { @has_cut_handler_short = true }
  }
}

// A task is *stopped* once it's canceled or past its deadline. A claim can't name std's function.
fn is_task_stopped() -> Bool { tasks.is_canceled() }

// A claim can't ask about the calls of a parameter, so the handler is only ever called from here.
fn call_handler<State, Message: Owned>(
  handle: fn(edit State, take Message, edit Context<Message>),
  edit state: State,
  take message: Message,
  edit context: Context<Message>,
) {
  handle(edit state, message, edit context)
}

// Moves the actor back, and delivers what it sent and offered.
fn Runtime.end_turn(edit self, edit run: Run<Message>, edit turn: Turn<State, Message>) {
  spec was_sound = (old self).is_sound() and (old self).is_lent_to(old turn)

  claim if was_sound { @is_sound() and @has_taken_back(old self, old turn) }
  claim if was_sound { @has_delivered(old self, old turn) }
  claim if was_sound {
    @keeps_turns_but(old self, Int(turn.actor)) and not @has_turn(Int(turn.actor))
  }

  claim if was_sound {
    turn.is_spare() and @turn_count() == (old self).turn_count() - 1
  }

  claim if was_sound {
    @scheduler.has_applied_pressure(old @scheduler, turn.actor, old turn.context.recipients)
  }

  claim if was_sound {
    identical(run.processed, old run.processed + old turn.processed)
  }

  claim turn.actor == old turn.actor and run.keeps_messages == old run.keeps_messages
  claim (run.allowance is none) == (old run.allowance is none)
  claim run.has_cut_handler_short
    == (old run.has_cut_handler_short or old turn.has_cut_handler_short)

  actor = turn.actor
  jobs_handled = @slots[Int(actor)].take_back(edit turn)

  // A turn that has nothing to do with jobs doesn't pay for them.
  if jobs_handled > 0 or not turn.context.offers.is_empty() {
    @settle_jobs(edit turn, jobs_handled)
  }

  spec returned = @slots
  for done, to in turn.context.recipients {
    invariant identical(turn.context.outbox.items(), (old turn).context.outbox.items()[done..])
    invariant @slots.size == returned.size and every at, before in returned {
      identical(@slots[at], Slot { ..before, mailbox: @slots[at].mailbox })
        and identical(
          @slots[at].mailbox.items(),
          before.mailbox.items() + (old turn).mail_for(at, done),
        )
    }

    Outgoing { message, is_urgent } =
      turn.context.outbox.pop_front() else panic("each recipient has a message")
    @slots[Int(to)].mailbox.push_back(Mail { sender: actor, message, is_urgent })
  }

  @scheduler.end_turn(actor, turn.handled - jobs_handled, turn.context.recipients)
  turn.context.recipients.clear()

  if edit run.allowance is some(allowance) { allowance += turn.max_handled - turn.handled }
  run.processed_count += turn.handled
  if turn.has_cut_handler_short { run.has_cut_handler_short = true }
  if turn.keeps_messages { run.processed.append(replace(edit turn.processed, [])) }
}

// Counts the jobs that a turn handled, and puts those that it offered at the back of the intake.
fn Runtime.settle_jobs(edit self, edit turn: Turn<State, Message>, jobs_handled: Size) {
  claim identical(turn, Turn { ..old turn, context: turn.context })
  claim turn.context.recipients == old turn.context.recipients
    and identical(turn.context.outbox, old turn.context.outbox)
    and turn.context.offers.size == 0
  claim @scheduler.has_counted_jobs(
    old @scheduler,
    turn.actor,
    old turn.context.offers.size - jobs_handled,
  )
  claim if (old @scheduler).is_sound() {
    @scheduler.is_sound() and @scheduler.has_same_turns(old @scheduler)
  }

  claim @has_gained_own_jobs(old self, old turn)

  actor = turn.actor
  @scheduler.remove_jobs(actor, jobs_handled)
  @scheduler.add_jobs(actor, turn.context.offers.size)

  edit intake = @slots[Int(actor)].intake
  spec earlier = intake.items()
  while turn.context.offers.pop_front() is some(job) {
    invariant identical(intake.items() + turn.own_jobs(), earlier + (old turn).own_jobs())

    intake.push_back(Mail { sender: actor, message: job })
  }
}

fn Runtime.report(self, take run: Run<Message>) -> Report<Message> {
  claim identical(result.processed, (old run).processed)
  claim if @is_sound() {
    every muter: ActorId { @scheduler.is_listed_in(result.muting, muter) }
  }

  claim if @is_at_rest() { result.waiting == @slots.sum(slot => slot.mailbox.size) }
  claim if @is_at_rest() { result.waiting_jobs == @slots.sum(slot => slot.intake.size) }

  has_left_work = @scheduler.waiting > 0 or @scheduler.waiting_jobs > 0
  Report {
    processed_count: run.processed_count,
    processed: take run.processed,
    muting: @scheduler.muting(),
    waiting: @scheduler.waiting,
    waiting_jobs: @scheduler.waiting_jobs,
    was_interrupted: run.has_cut_handler_short or (run.is_stopped and has_left_work),
  }
}
