// Times the runtime on large networks, in the shapes that are hardest for it, with `run` and on
// four threads. It panics if any of them loses or repeats a message.
//
// Only the three funnels check muting, since their queues pass their limits if nobody is muted. The
// broadcast and the meshes would pass with nobody ever muted, and are here to be timed and counted.

import muting { ActorId, Context, Limits, RunOptions, Runtime }
import ./helpers/runners { Runner, work_and_finish }

// A message is a number of hops still to go.
type Node =
  | sink
  | relay(ActorId)
  // Sends to each of these, and then to itself, until the hops run out.
  | source(List<ActorId>)
  | scatterer(Scatterer)

// Spins for a while, and then sends to an actor that's chosen at random.
data Scatterer { everyone: Frozen<List<ActorId>>, noise: u64, spins: Int }

data Network {
  runtime: Runtime<Node, Int>,
  messages: Int,
  // The actors whose longest queue is printed.
  watched: List<ActorId>,
  // The longest that a queue may get, for each actor that has a limit.
  max_queues: Map<ActorId, Int> = Map(),
}

locked port Workers = muting.Crew<Node, Int>

fn handle(edit node: Node, take hops: Int, edit context: Context<Int>) {
  match edit node {
    :sink => {}
    :relay(next) => context.send(next, hops)
    :source(targets) => if hops > 0 {
      for to in targets { context.send(to, 0) }
      context.send(context.me, hops - 1)
    }
    :scatterer(scatterer) => if hops > 0 {
      for _ in 0..=scatterer.spins {
        scatterer.noise = (scatterer.noise ^ (scatterer.noise >> 29)) *% 0x5851_f42d_4c95_7f2d +% 1
      }

      pick = Int(scatterer.noise >> 33) % scatterer.everyone.size
      context.send(scatterer.everyone[pick], hops - 1)
    }
  }
}

// Many sources feed one chain of relays, which ends in a sink.
fn funnel(sources: Size, relays: Size, letters_each: Int, runner: Runner) -> Network {
  var runtime = Runtime<Node, Int>.new()
  var head = runtime.spawn(:sink), chain = List<ActorId>()
  chain.push(head)
  for _ in 0..relays {
    head = runtime.spawn(:relay(head))
    chain.push(head)
  }

  for _ in 0..sources { runtime.send(runtime.spawn(:source([head])), letters_each) }

  var max_queues = Map<ActorId, Int>()
  for at, actor in chain {
    max_queues[actor] = max_queue(relays - at, relays, sources, runner)
  }

  messages = sources * (letters_each * (relays + 2) + 1)
  Network { runtime, messages, watched: chain, max_queues }
}

// The limit for the queue that has `earlier` relays between it and a funnel's sources.
fn max_queue(earlier: Int, relays: Size, sources: Size, runner: Runner) -> Int {
  // The rules guarantee this for the first relay. On top of the 127 messages that don't yet
  // overload it, each source gets one letter in before it's muted.
  first = 127 + sources

  // On one thread, no later stage falls behind.
  if earlier == 0 or runner is :run { return first }

  // On several, the sink's thread may pause while an overloaded relay drains into it. Behind a
  // single relay, the rules still guarantee a limit: 127 messages, all that the relay has when the
  // sink overloads, and one more letter from each source, which the sink then mutes.
  // tests/queues.tests tries that with a slow sink.
  if relays == 1 { return 127 + first + sources }

  // Further down a longer chain, this is only what has been seen, with room to spare. The chain of
  // 10,000 has too few letters to reach it, so on several threads that only checks its first relay.
  sources + 2000
}

// One source overloads every sink with each round, and so is muted by them all.
fn broadcast(sinks: Size, rounds: Int) -> Network {
  var runtime = Runtime<Node, Int>.new()
  limits = Limits { overloaded_at: 1, recovered_at: 0 }
  everyone = List.filled_by(sinks, _ => runtime.spawn(:sink, limits))
  runtime.send(runtime.spawn(:source(everyone)), rounds)

  // Taking turns is nearly always enough to keep this limit, so passing says nothing about muting.
  max_queues = Map.of(everyone, sink => (sink, 1))
  Network { runtime, messages: rounds * (sinks + 1) + 1, watched: everyone, max_queues }
}

// Every actor starts out overloaded, and sends to any other.
fn mesh(size: Size, hops: Int, spins: Int) -> Network {
  var runtime = Runtime<Node, Int>.new()
  limits = Limits { overloaded_at: 32, recovered_at: 8 }
  everyone = Frozen.of(List.filled_by(size, _ => runtime.spawn(:sink, limits)))
  for at, actor in everyone {
    runtime.state(actor) = :scatterer(Scatterer { everyone, noise: u64(at), spins })
    for _ in 0..32 { runtime.send(actor, hops) }
  }

  Network { runtime, messages: size * 32 * (hops + 1), watched: everyone }
}

// The same, and each depends on the next, so every overload reaches them all.
fn mesh_of_helpers(size: Size, hops: Int) -> Network {
  var network = mesh(size, hops, 0)
  for at, actor in network.watched {
    network.runtime.depend(actor, on: network.watched[(at + 1) % size])
  }

  network
}

fn time(name: Str, build: fn(Runner) -> Network) {
  options = RunOptions { keeps_messages: false }
  for runner in [Runner.run, :crew(4)] {
    var network = build(runner)
    var runtime = take network.runtime
    start = Clock.monotonic()
    report = runner.drive(edit runtime, handle, options, (take crew, workers) => {
      with Workers = crew { work_and_finish(Workers, workers, handle) }
    })

    nanoseconds = (Clock.monotonic() - start).micros() * 1000 / network.messages
    if report.processed_count != network.messages { panic("a message was lost or repeated") }
    for actor, limit in network.max_queues {
      queue = runtime.peak_backlog(actor)
      if queue > limit {
        panic("{name}, {runner}: a queue grew to {queue}, past {limit}")
      }
    }

    peak = network.watched.map(actor => runtime.peak_backlog(actor)).max() else panic("no actors")
    Console.print(
      "{name}, {runner}: {network.messages.with_commas()} messages, "
        + "{nanoseconds} ns each, longest queue {peak}"
    )
  }
}

fn main() {
  // These check muting.
  time("pipeline of 3", runner => funnel(32, 3, 100_000, runner))
  time("chain of 10,000", runner => funnel(32, 10_000, 30, runner))

  // With fewer than three letters each, the sink's limit would have room for them all.
  time("1,000,000 senders", runner => funnel(1_000_000, 1, 3, runner))

  // These don't.
  time("broadcast to 100,000", _ => broadcast(100_000, 10))
  time("overloaded mesh of 10,000", _ => mesh(10_000, 10, 0))
  time("the same in a ring of helpers", _ => mesh_of_helpers(10_000, 10))
  time("mesh of 1,000 with work to do", _ => mesh(1000, 20, 1000))
}
