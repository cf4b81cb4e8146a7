// A turn lends one actor to a worker. Its state and mailbox move out of the runtime, the worker
// handles a few messages without touching anything shared, and then it all moves back.

part of muting

type Mail<Message: Owned> { sender: ActorId?, message: Message }

// During a turn, the state is none and the mailbox has only what has arrived since the turn began.
type Slot<State: Owned, Message: Owned> { state: State?, mailbox: Deque<Mail<Message>> = Deque() }

// What one call of `run` may still do, and what it has done.
type Run<Message: Owned> {
  // The messages that it may yet handle, apart from those that its turns have been allowed.
  allowance: Size?,
  keeps_messages: Bool,
  processed: List<Envelope<Message>> = [],
  processed_count: Size = 0,
}

// A worker reuses one of these for all its turns, so that a turn seldom allocates.
type Turn<State: Copy + Owned, Message: Copy + Owned> {
  state: State? = none,
  inbox: Deque<Mail<Message>> = Deque(),
  context: Context<Message> = Context {},
  max_handled: Size = 0,
  max_sent: Size = 0,
  handled: Size = 0,
  keeps_messages: Bool = false,
  processed: List<Envelope<Message>> = [],
}

fn Run.new(options: RunOptions) -> Run<Message> {
  Run { allowance: options.max_messages, keeps_messages: options.keeps_messages }
}

// Moves the next runnable actor into `turn`. Returns false if the run has no turn to give.
fn Runtime.start_turn(edit self, edit run: Run<Message>, edit turn: Turn<State, Message>) -> Bool {
  if run.allowance == 0 { return false }
  actor = @scheduler.start_turn() else return false

  edit slot = @slots[Int(actor)]
  turn.state = slot.state.take()
  swap(edit turn.inbox, edit slot.mailbox)
  turn.context.me = actor
  turn.context.actor_count = @slots.size
  turn.keeps_messages = run.keeps_messages
  turn.handled = 0
  turn.max_sent = @turn_size
  turn.max_handled = min(turn.inbox.size, @turn_size)
  if edit run.allowance is some(allowance) {
    turn.max_handled = min(turn.max_handled, allowance)
    allowance -= turn.max_handled
  }

  true
}

fn Turn.play(edit self, handle: fn(edit State, take Message, edit Context<Message>)) {
  edit state = @state else panic("a turn that has started has its actor's state")
  while @handled < @max_handled and @context.recipients.size < @max_sent {
    Mail { sender, message } = @inbox.pop_front() else panic("max_handled fits the inbox")
    if @keeps_messages {
      @processed.push(Envelope { sender, to: @context.me, message })
    }

    @context.sender = sender
    @handled += 1
    handle(edit state, message, edit @context)
  }
}

// Moves the actor back, and delivers what it sent.
fn Runtime.end_turn(edit self, edit run: Run<Message>, edit turn: Turn<State, Message>) {
  actor = turn.context.me
  edit slot = @slots[Int(actor)]
  slot.state = turn.state.take()

  // What arrived during the turn goes behind what the turn didn't reach.
  while slot.mailbox.pop_front() is some(mail) { turn.inbox.push_back(mail) }
  swap(edit turn.inbox, edit slot.mailbox)

  for to in turn.context.recipients {
    message = turn.context.outbox.pop_front() else panic("each recipient has a message")
    @slots[Int(to)].mailbox.push_back(Mail { sender: actor, message })
  }

  @scheduler.end_turn(actor, turn.handled, turn.context.recipients)
  turn.context.recipients.clear()

  if edit run.allowance is some(allowance) { allowance += turn.max_handled - turn.handled }
  run.processed_count += turn.handled
  if turn.keeps_messages { run.processed.append(replace(edit turn.processed, [])) }
}

fn Runtime.report(self, take run: Run<Message>) -> Report<Message> {
  Report {
    processed_count: run.processed_count,
    processed: take run.processed,
    muting: @scheduler.muting(),
    waiting: @scheduler.waiting,
  }
}
