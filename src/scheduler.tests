test "actors take turns in the order that they got mail" {
  var scheduler = Scheduler.new()
  (first, second) = (scheduler.add_actor(), scheduler.add_actor())
  expect scheduler.start_turn() is none

  for to in [second, first, second] { scheduler.add_message(to) }
  expect scheduler.start_turn() == second
  scheduler.end_turn(second, 1, [])
  expect scheduler.start_turn() == first
  expect scheduler.start_turn() == second
}

test "an actor has one turn at a time" {
  var scheduler = Scheduler.new()
  actor = scheduler.add_actor()
  scheduler.add_message(actor)
  expect scheduler.start_turn() == actor

  scheduler.add_message(actor)
  expect scheduler.start_turn() is none

  scheduler.end_turn(actor, 1, [actor, actor])
  expect scheduler.backlog(actor) == 3 and scheduler.peak_backlog(actor) == 3
  expect scheduler.waiting == 3
  expect scheduler.start_turn() == actor
}

const small = Limits { overloaded_at: 4, recovered_at: 1 }

// Returns a scheduler whose actors each have one message, and their ids.
fn crowd(size: Size) -> (Scheduler, List<ActorId>) {
  var scheduler = Scheduler.new()
  ids = List.filled_by(size, _ => scheduler.add_actor(small))
  for id in ids { scheduler.add_message(id) }
  (scheduler, ids)
}

// Adds messages until the actor is overloaded.
fn Scheduler.bury(edit self, id: ActorId) {
  while not @is_overloaded(id) { @add_message(id) }
}

// Gives a turn to a runnable actor, and empty turns to those that are ahead of it.
fn Scheduler.play(edit self, id: ActorId, handled: Size, recipients: [ActorId]) {
  for _ in @actors {
    next = @start_turn() else break
    if next == id { return @end_turn(id, handled, recipients) }
    @end_turn(next, 0, [])
  }

  panic("the actor wasn't given a turn")
}

// Starts every turn that can start, and returns the actors in that order.
fn Scheduler.start_all(edit self) -> List<ActorId> {
  var ids = List<ActorId>()
  while @start_turn() is some(id) { ids.push(id) }
  ids
}

// Starts every turn that can start, in a copy.
fn Scheduler.runnable(take self) -> List<ActorId> {
  var scheduler = take self
  scheduler.start_all().sorted()
}

test "the send that overloads a mailbox mutes its sender, and the one before doesn't" {
  var (scheduler, ids) = crowd(2)
  (sender, slow) = (ids[0], ids[1])
  scheduler.play(sender, 0, [slow, slow])
  expect not scheduler.is_overloaded(slow) and scheduler.muting().is_empty()

  scheduler.play(sender, 0, [slow])
  expect scheduler.muting() == Map.of_pairs([(slow, [sender].list())])
  expect scheduler.runnable() == [slow]
}

test "a sender is runnable again when the mailbox recovers, and not before" {
  var (scheduler, ids) = crowd(2)
  (sender, slow) = (ids[0], ids[1])
  scheduler.play(sender, 0, [slow, slow, slow])
  scheduler.play(slow, 2, [])
  expect scheduler.backlog(slow) == 2 and scheduler.runnable() == [slow]

  scheduler.play(slow, 1, [])
  expect scheduler.runnable() == [sender, slow] and scheduler.muting().is_empty()
}

test "an actor that two mailboxes have muted waits for both" {
  var (scheduler, ids) = crowd(4)
  (both, one, left, right) = (ids[0], ids[1], ids[2], ids[3])
  for id in [left, right] { scheduler.bury(id) }
  scheduler.play(both, 0, [left, right])
  scheduler.play(one, 0, [left])
  expect scheduler.muting() == Map.of_pairs([(left, [both, one].list()), (right, [both].list())])

  scheduler.play(left, 6, [])
  expect scheduler.runnable() == [one, right]
  scheduler.play(right, 5, [])
  expect scheduler.runnable() == [both, one]
}

test "a muted actor runs while its own mailbox is overloaded, and is muted again after" {
  var (scheduler, ids) = crowd(2)
  (sender, slow) = (ids[0], ids[1])
  scheduler.play(sender, 0, [slow, slow, slow])
  scheduler.bury(sender)
  expect scheduler.runnable() == [sender, slow] and scheduler.muting().is_empty()

  scheduler.play(sender, 3, [])
  expect scheduler.runnable() == [slow] and scheduler.is_muted(sender)
}

test "two actors that overload each other both run" {
  var (scheduler, ids) = crowd(2)
  (left, right) = (ids[0], ids[1])
  scheduler.play(left, 0, [right, right, right])
  scheduler.play(right, 0, [left, left, left])
  expect scheduler.runnable() == [left, right] and scheduler.muting().is_empty()
}

test "an actor that overloads itself isn't muted" {
  var (scheduler, ids) = crowd(1)
  actor = ids[0]
  scheduler.play(actor, 0, [actor, actor, actor])
  scheduler.play(actor, 4, [actor, actor])
  expect scheduler.is_overloaded(actor)

  scheduler.play(actor, 1, [])
  expect not scheduler.is_overloaded(actor) and scheduler.runnable() == [actor]
}

test "pressure spreads upstream, and one recovery releases the whole chain" {
  var (scheduler, ids) = crowd(4)
  for at in reverse 0..3 { scheduler.play(ids[at], 0, [ids[at + 1]]) }
  expect scheduler.muting().is_empty()

  scheduler.bury(ids[3])
  for at in reverse 0..3 { scheduler.play(ids[at], 0, [ids[at + 1]]) }
  expect scheduler.muting() == Map.of_pairs([(ids[3], copy ids[..3])])
  expect scheduler.runnable() == [ids[3]]

  scheduler.play(ids[3], 4, [])
  expect scheduler.runnable() == ids
}

test "pressure goes round a cycle, and the overloaded actor still runs" {
  var (scheduler, ids) = crowd(3)
  (first, second, slow) = (ids[0], ids[1], ids[2])
  scheduler.play(second, 0, [slow, slow, slow])
  scheduler.play(first, 0, [second])
  scheduler.play(slow, 1, [first])
  expect scheduler.runnable() == [slow]

  scheduler.play(slow, 2, [first])
  expect scheduler.runnable() == ids
}

test "pressure passes through an overloaded actor" {
  var (scheduler, ids) = crowd(3)
  (source, stage, slow) = (ids[0], ids[1], ids[2])
  scheduler.play(stage, 0, [slow, slow, slow])
  scheduler.play(source, 0, [stage, stage, stage])
  expect scheduler.muting() == Map.of_pairs([(stage, [source].list()), (slow, [source].list())])

  scheduler.play(stage, 3, [slow])
  expect scheduler.muting() == Map.of_pairs([(slow, [source, stage].list())])
}

test "an actor passes on the pressure of its oldest overload" {
  var (scheduler, ids) = crowd(4)
  (source, stage, newer, older) = (ids[0], ids[1], ids[2], ids[3])
  for id in [older, newer] { scheduler.bury(id) }
  scheduler.play(stage, 0, [newer, older])
  scheduler.play(source, 0, [stage])
  expect scheduler.muting()
    == Map.of_pairs([(newer, [stage].list()), (older, [source, stage].list())])
}

test "an actor's own overload doesn't hide the pressure that comes round a cycle" {
  var (scheduler, ids) = crowd(3)
  (drafter, checker, mailer) = (ids[0], ids[1], ids[2])
  for id in [drafter, mailer] { scheduler.bury(id) }
  scheduler.play(checker, 0, [drafter, mailer])

  // The drafter recovers in this turn, but the mailer is still muting the checker.
  scheduler.play(drafter, 4, [checker])
  expect scheduler.muting() == Map.of_pairs([(mailer, [drafter, checker].list())])
}

test "a helper is exempt for as long as the actor that needs it is overloaded" {
  var (scheduler, ids) = crowd(3)
  (busy, helper, other) = (ids[0], ids[1], ids[2])
  scheduler.depend(busy, helper)
  scheduler.play(helper, 0, [other, other, other])
  expect scheduler.is_muted(helper)

  scheduler.bury(busy)
  expect scheduler.is_exempt(helper) and scheduler.runnable() == ids

  // The helper is still queued here, but mustn't get that turn.
  scheduler.play(busy, 3, [])
  expect scheduler.is_muted(helper) and scheduler.runnable() == [busy, other]
}

test "exemption follows a circle of helpers, even one that is declared during the overload" {
  var (scheduler, ids) = crowd(3)
  (busy, near, far) = (ids[0], ids[1], ids[2])
  scheduler.bury(busy)
  for id in [near, far] { scheduler.play(id, 0, [busy]) }
  expect scheduler.runnable() == [busy]

  for (id, helper) in [(busy, near), (near, far), (far, near)] { scheduler.depend(id, helper) }
  expect scheduler.runnable() == ids

  scheduler.play(busy, 6, [])
  expect not ids.any(id => scheduler.is_exempt(id))
}

test "a helper that two overloaded actors need is exempt until both recover" {
  var (scheduler, ids) = crowd(3)
  (left, right, helper) = (ids[0], ids[1], ids[2])
  for id in [left, right] {
    scheduler.depend(id, helper)
    scheduler.bury(id)
  }

  scheduler.play(left, 4, [])
  expect scheduler.is_exempt(helper)
  scheduler.play(right, 4, [])
  expect not scheduler.is_exempt(helper)
}

test "an actor that is muted while it waits for a turn loses its place" {
  var (scheduler, ids) = crowd(4)
  (helper, busy, slow, other) = (ids[0], ids[1], ids[2], ids[3])
  scheduler.depend(busy, helper)
  for id in [busy, slow] { scheduler.bury(id) }
  expect scheduler.start_all() == ids

  scheduler.end_turn(helper, 0, [slow])
  scheduler.end_turn(busy, 4, [])
  expect scheduler.is_muted(helper)

  scheduler.end_turn(other, 0, [])
  scheduler.end_turn(slow, 5, [])
  expect scheduler.start_all() == [other, helper]
}

test "a helper keeps its place if its exemption and its hold end together" {
  var (scheduler, ids) = crowd(3)
  (helper, busy, other) = (ids[0], ids[1], ids[2])
  scheduler.depend(busy, helper)
  scheduler.bury(busy)
  expect scheduler.start_all() == ids

  scheduler.end_turn(helper, 0, [busy])
  scheduler.end_turn(other, 0, [])
  scheduler.end_turn(busy, 5, [])
  expect scheduler.start_all() == [helper, other]
}

test "a turn's recipients go next, then those that it released, and then its own actor" {
  var (scheduler, ids) = crowd(5)
  (busy, held_last, held_first, sent_last, sent_first) = (ids[0], ids[1], ids[2], ids[3], ids[4])
  scheduler.bury(busy)
  expect scheduler.start_all() == ids

  for id in [held_first, held_last] { scheduler.end_turn(id, 0, [busy]) }
  for id in [sent_last, sent_first] { scheduler.end_turn(id, 1, []) }
  scheduler.end_turn(busy, 5, [sent_first, sent_last])
  expect scheduler.start_all() == [sent_first, sent_last, held_first, held_last, busy]
}

test "jobs overload nobody, and delay no recovery" {
  var (scheduler, ids) = crowd(1)
  actor = ids[0]
  scheduler.add_jobs(actor, 100)
  expect scheduler.backlog(actor) == 1 and scheduler.is_free(actor)

  scheduler.bury(actor)
  expect not scheduler.is_free(actor)
  scheduler.play(actor, 3, [])
  expect scheduler.is_free(actor) and scheduler.jobs(actor) == 100
}

test "an exempt actor that is held gets a turn for its mail, but none for its jobs" {
  var (scheduler, ids) = crowd(2)
  (helper, busy) = (ids[0], ids[1])
  scheduler.depend(busy, helper)
  scheduler.add_jobs(helper, 1)
  scheduler.play(helper, 0, [busy, busy, busy])
  expect scheduler.runnable() == [helper, busy]

  scheduler.play(helper, 1, [])
  expect scheduler.is_exempt(helper) and scheduler.runnable() == [busy]

  scheduler.play(busy, 4, [])
  expect scheduler.runnable() == [helper]
}
