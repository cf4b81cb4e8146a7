// The offers that are waiting for room in one actor's intake.
//
// As room is made, the offers that have waited longest are *called*. Room is then kept for each,
// until its own task comes to put its job in. That task's thread may be busy, so nobody waits for
// it who could use the room that's left over. Only the offers of one unit of work, which share a
// thread, go in one after another. Otherwise the first to wake would take all that room.

import sorted { SortedMap }
import tasks { Notify, UnitId }

// Tickets are numbered in the order that they're taken.
type Number = Size

// One offer's place in a line. Its bell is rung when the offer is next.
pub type Ticket {
  number: Number,
  unit: UnitId,
  bell: Notify,
  alarm: Notify,
  alarm_at_end: tasks.EndWake,
}

// An offer can leave from anywhere in a line, which mustn't cost as much as the line is long.
type Tickets = SortedMap<Number, Ticket>

pub type Line {
  uncalled: Tickets = SortedMap.new(),
  called: Map<UnitId, Tickets> = Map(),
  // How many offers have room kept for them.
  called_count: Size = 0,
  next_number: Number = 0,
  // This wakes offers that aren't next, if the line is dismissed or a panic has ended one in it.
  alarm: Notify,
  // What `tasks.end_wake_count` was when the line last looked for such offers. It changes before
  // any ticket's `alarm_at_end` goes off, so while it's the same, the line needn't look again.
  end_wakes_at_last_look: Int = 0,
}

pub fn Line.new() -> Line { Line { alarm: Notify.new() } }

pub fn Line.is_empty(self) -> Bool { @uncalled.is_empty() and @called.is_empty() }

// Every offer in the line has been called, and there is room for one more besides.
pub spec fn Line.leaves_room(self, room: Int) -> Bool {
  @uncalled.is_empty() and room > @called_count
}

// Returns whether a new offer may go straight in. `room` is how many more jobs the intake may have.
// If more is left over than one turn can make, the actor is outrunning the offers, and going one
// after another would only slow them.
pub fn Line.lets_pass(self, unit: UnitId, room: Int, turn_size: Size) -> Bool {
  left_over = room - @called_count
  @uncalled.is_empty() and left_over > if @called.has(unit) { turn_size } else { 0 }
}

pub fn Line.is_next(self, ticket: Ticket) -> Bool {
  @called.get(ticket.unit)?.first()?.key == ticket.number
}

pub fn Line.join(edit self, unit: UnitId) -> Ticket {
  ticket = Ticket {
    number: @next_number,
    unit,
    bell: Notify.new(),
    alarm: @alarm,
    alarm_at_end: @alarm.wake_one_at_end(),
  }

  @next_number += 1
  _ = @uncalled.put(ticket.number, ticket)
  ticket
}

pub fn Line.leave(edit self, ticket: Ticket) {
  if @uncalled.remove(ticket.number) is not none { return }

  was_next = @is_next(ticket)
  edit own = @called.get(ticket.unit) else return
  if own.remove(ticket.number) is not none { @called_count -= 1 }
  if own.first() is some(first) {
    if was_next { first.value.bell.wake_all() }
  } else {
    _ = @called.swap_remove(ticket.unit)
  }
}

// An offer that was called keeps its number if it finds that the room has gone.
pub fn Line.step_back(edit self, ticket: Ticket) {
  @leave(ticket)
  _ = @uncalled.put(ticket.number, ticket)
}

// Calls as many more offers as there is room for.
pub fn Line.call(edit self, room: Int) {
  @forget_ended_offers()
  while @called_count < room and @uncalled.pop_first() is some(first) {
    ticket = first.value
    if ticket.unit.has_ended() { continue }

    _ = @called.get_or_insert_by(ticket.unit, () => SortedMap.new()).put(ticket.number, ticket)
    @called_count += 1
    if @is_next(ticket) { ticket.bell.wake_all() }
  }
}

// An offer whose task a panic has ended will never come for its room.
fn Line.forget_ended_offers(edit self) {
  end_wakes = tasks.end_wake_count()
  if replace(edit @end_wakes_at_last_look, end_wakes) == end_wakes { return }

  @called.retain((unit, _) => not unit.has_ended())
  @called_count = @called.map((_, own) => own.size).sum()
}

// Wakes every offer.
pub fn Line.dismiss(self) { @alarm.wake_all() }

// Waits until the offer should try again, or this task is canceled or past its deadline.
pub fn Ticket.wait(self) { _ = tasks.cancel_on_wake(@alarm, () => @bell.wait()) }

// Call this once the offer has left its line, in the task that joined it.
pub fn Ticket.discard(self) { @alarm_at_end.cancel() }
