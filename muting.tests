import cores
import sim
import /test/helpers/runners { Runner, work_and_finish }

// Records each number, and passes it on if it has somewhere to.
data Relay { next: ActorId? = none, seen: List<Int> = [] }

fn relay(edit state: Relay, take number: Int, edit context: Context<Int>) {
  state.seen.push(number)
  if state.next is some(next) { context.send(next, number) }
}

test "a run returns the messages that it processed" {
  var runtime = Runtime<Relay, Int>.new()
  last = runtime.spawn(Relay {})
  first = runtime.spawn(Relay { next: last })
  for number in [7, 8] { runtime.send(first, number) }

  report = runtime.run(relay)
  expect report.processed == [
    Envelope { sender: none, to: first, message: 7 },
    Envelope { sender: none, to: first, message: 8 },
    Envelope { sender: first, to: last, message: 7 },
    Envelope { sender: first, to: last, message: 8 },
  ]

  expect report.processed_count == 4 and report.waiting == 0
  expect runtime.state(last).seen == [7, 8]
}

test "a runtime with no actors has nothing to do" {
  var runtime = Runtime<Relay, Int>.new()
  expect runtime.run(relay) == Report<Int> {}
}

test "a run can count its messages without keeping them" {
  var runtime = Runtime<Relay, Int>.new()
  runtime.send(runtime.spawn(Relay {}), 1)
  report = runtime.run(relay, RunOptions { keeps_messages: false })
  expect report.processed.is_empty() and report.processed_count == 1
}

test "a run stops at exactly its limit, and the next one carries on" {
  var runtime = Runtime<Relay, Int>.new(each(1, 3, 16))
  last = runtime.spawn(Relay {})
  first = runtime.spawn(Relay { next: last })
  for number in 0..5 { runtime.send(first, number) }

  limit = each(0..=10)
  report = runtime.run(relay, RunOptions { max_messages: limit })
  expect report.processed_count == limit
  expect report.waiting == runtime.backlog(first) + runtime.backlog(last)
  expect runtime.run(relay).processed_count == 10 - limit
  expect runtime.state(last).seen == [0, 1, 2, 3, 4]
}

test "an actor can send to one that was spawned after its last run" {
  var runtime = Runtime<Relay, Int>.new()
  desk = runtime.spawn(Relay {})
  runtime.send(desk, 0)
  _ = runtime.run(relay)

  mailer = runtime.spawn(Relay {})
  runtime.send(desk, 1)
  report = runtime.run((edit _, take number, edit context) => {
    if number == 1 { context.send(mailer, 2) }
  })

  expect report.processed == [
    Envelope { sender: none, to: desk, message: 1 },
    Envelope { sender: desk, to: mailer, message: 2 },
  ]
}

test "an actor that never runs out of mail doesn't starve another" {
  var runtime = Runtime<Relay, Int>.new()
  (busy, quiet) = (runtime.spawn(Relay {}), runtime.spawn(Relay {}))
  runtime.state(busy).next = busy
  runtime.send(busy, 1)
  runtime.send(quiet, 2)
  _ = runtime.run(relay, RunOptions { max_messages: 2 })
  expect runtime.state(quiet).seen == [2]
}

test "a turn ends once it has sent as many messages as it may handle" {
  var runtime = Runtime<Relay, Int>.new(4)
  (first, last) = (runtime.spawn(Relay {}), runtime.spawn(Relay {}))
  for number in 0..4 { runtime.send(first, number) }
  report = runtime.run((edit _, take number, edit context) => {
    if context.sender is none {
      for _ in 0..3 { context.send(last, number) }
    }
  })

  expect report.processed[..3].map(envelope => envelope.to) == [first, first, last]
}

test "by default, a turn handles 16 messages" {
  var runtime = Runtime<Relay, Int>.new()
  (first, second) = (runtime.spawn(Relay {}), runtime.spawn(Relay {}))
  for number in 0..20 { runtime.send(first, number) }
  runtime.send(second, 0)
  expect runtime.run(relay).processed.find_where(envelope => envelope.to == second) == 16
}

test "by default, a mailbox overloads at 128 messages and recovers at 32" {
  var runtime = Runtime<Relay, Int>.new()
  actor = runtime.spawn(Relay {})
  for number in 0..127 { runtime.send(actor, number) }
  expect not runtime.is_overloaded(actor)
  runtime.send(actor, 127)
  expect runtime.is_overloaded(actor)

  _ = runtime.run(relay, RunOptions { max_messages: 95 })
  expect runtime.backlog(actor) == 33 and runtime.is_overloaded(actor)
  _ = runtime.run(relay, RunOptions { max_messages: 1 })
  expect runtime.backlog(actor) == 32 and not runtime.is_overloaded(actor)
}

test "a report says who is muting whom" {
  var runtime = Runtime<Relay, Int>.new(4)
  slow = runtime.spawn(Relay {}, Limits { overloaded_at: 3, recovered_at: 0 })
  sender = runtime.spawn(Relay { next: slow })
  for number in 0..6 { runtime.send(sender, number) }

  report = runtime.run(relay, RunOptions { max_messages: 4 })
  expect report.muting == Map.of_pairs([(slow, [sender].list())])
  expect runtime.is_overloaded(slow) and runtime.is_muted(sender)

  expect runtime.run(relay).muting.is_empty()
  expect runtime.state(slow).seen == [0, 1, 2, 3, 4, 5] and runtime.peak_backlog(slow) == 4
}

test "a helper keeps answering an overloaded actor only if it was declared" {
  is_declared = each(false, true)
  var runtime = Runtime<Relay, Int>.new(1)
  busy = runtime.spawn(Relay {}, Limits { overloaded_at: 5, recovered_at: 0 })
  helper = runtime.spawn(Relay { next: busy })
  if is_declared { runtime.depend(busy, on: helper) }
  for number in 0..5 {
    for to in [busy, helper] { runtime.send(to, number) }
  }

  _ = runtime.run(relay, RunOptions { max_messages: 4 })
  expect runtime.is_exempt(helper) == is_declared and runtime.is_muted(helper) != is_declared
  expect runtime.state(helper).seen.size == if is_declared { 2 } else { 1 }
}

locked port Workers = Crew<Relay, Int>

fn Runner.handle_all(
  self,
  edit runtime: Runtime<Relay, Int>,
  handle: concurrent fn(edit Relay, take Int, edit Context<Int>),
  options: RunOptions = RunOptions {},
) -> Report<Int> {
  @drive(edit runtime, handle, options, (take crew, workers) => {
    with Workers = crew { work_and_finish(Workers, workers, handle) }
  })
}

// An actor with nowhere to pass a number on to takes a second over it.
fn slow_relay(edit state: Relay, take number: Int, edit context: Context<Int>) {
  if state.next is none { _ = tasks.sleep(1s) }
  relay(edit state, number, edit context)
}

test "workers with nothing to do leave at once" {
  var runtime = Runtime<Relay, Int>.new()
  expect Runner.crew(each(1, 4)).handle_all(edit runtime, slow_relay) == Report<Int> {}
}

test "resting workers are woken when there is work for them" {
  sim.set_max_delay(0ms)
  var runtime = Runtime<Relay, Int>.new()
  first = runtime.spawn(Relay {})
  others = List.filled_by(4, _ => runtime.spawn(Relay {}))
  runtime.send(first, 1)

  start = Clock.monotonic()
  _ = Runner.crew(4).handle_all(edit runtime, (edit state, take number, edit context) => {
    slow_relay(edit state, number, edit context)
    if context.me == first {
      for to in others { context.send(to, number) }
    }
  })

  expect Clock.monotonic() - start == 2s
}

test "muted actors leave their workers free for others" {
  sim.set_max_delay(0ms)
  var runtime = Runtime<Relay, Int>.new(1)
  slow = runtime.spawn(Relay {}, Limits { overloaded_at: 1, recovered_at: 0 })
  senders = List.filled_by(3, _ => runtime.spawn(Relay { next: slow }))
  bystander = runtime.spawn(Relay {})
  for actor in senders + [bystander] {
    for number in 0..3 { runtime.send(actor, number) }
  }

  // Each sender gets one turn. Then one worker serves the slow actor, and the other the bystander.
  start = Clock.monotonic()
  report = Runner.crew(2).handle_all(edit runtime, slow_relay, RunOptions { max_messages: 7 })
  expect Clock.monotonic() - start == 2s
  expect runtime.state(slow).seen.size == 2 and runtime.state(bystander).seen.size == 2
  expect report.muting == Map.of_pairs([(slow, senders)])
}

test "another task can see who is muting whom while the workers run" {
  sim.set_max_delay(0ms)
  var runtime = Runtime<Relay, Int>.new()
  slow = runtime.spawn(Relay {}, Limits { overloaded_at: 1, recovered_at: 0 })
  sender = runtime.spawn(Relay { next: slow })
  runtime.send(sender, 1)

  with Workers = Crew.new(runtime) {
    (_, seen) = tasks.all(
      () => cores.each(2, _ => work(Workers, slow_relay)),
      () => {
        _ = tasks.sleep(500ms)
        Workers.muting()
      },
    )

    expect seen == Map.of_pairs([(slow, [sender].list())]) and Workers.muting().is_empty()
  }
}

test "one worker's deadline ends the run for them all" {
  sim.set_max_delay(0ms)
  var runtime = Runtime<Relay, Int>.new(1)
  for actor in List.filled_by(2, _ => runtime.spawn(Relay {})) {
    for number in 0..10 { runtime.send(actor, number) }
  }

  with Workers = Crew.new(runtime) {
    _ = tasks.all(
      () => tasks.limit_waits(1500ms, () => work(Workers, slow_relay)),
      () => work(Workers, slow_relay),
    )

    (_, report) = Workers.finish()
    expect report.processed_count == 4 and report.waiting == 16
  }
}
