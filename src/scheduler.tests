test "actors take turns in the order that they got mail" {
  var scheduler = Scheduler.new()
  (first, second) = (scheduler.add_actor(), scheduler.add_actor())
  expect scheduler.start_turn() is none

  for to in [second, first, second] { scheduler.add_message(to) }
  expect scheduler.start_turn() == second
  scheduler.end_turn(second, 1, [])
  expect scheduler.start_turn() == first
  expect scheduler.start_turn() == second
}

test "an actor has one turn at a time" {
  var scheduler = Scheduler.new()
  actor = scheduler.add_actor()
  scheduler.add_message(actor)
  expect scheduler.start_turn() == actor

  scheduler.add_message(actor)
  expect scheduler.start_turn() is none

  scheduler.end_turn(actor, 1, [actor, actor])
  expect scheduler.backlog(actor) == 3 and scheduler.peak_backlog(actor) == 3
  expect scheduler.waiting == 3
  expect scheduler.start_turn() == actor
}
