// Times the runtime on large networks, in the shapes that are hardest for it. It panics if one of
// them loses a message, or lets a queue grow.

import muting { ActorId, Context, Limits, RunOptions, Runtime }
import ./helpers/runners { Runner, work_and_finish }

// A message is a number of hops still to go.
type Node =
  | sink
  | relay(ActorId)
  // Sends to each of these, and then to itself, until the hops run out.
  | source(List<ActorId>)
  | scatterer(Scatterer)

// Spins for a while, and then sends to an actor that's chosen at random.
data Scatterer { everyone: Frozen<List<ActorId>>, noise: u64, spins: Int }

data Network {
  runtime: Runtime<Node, Int>,
  // The actors whose queues are watched, and the longest that those may get.
  watched: List<ActorId>,
  max_queue: Int,
  // A tighter limit for one thread, where no stage falls behind because its thread was paused.
  max_queue_alone: Int? = none,
  // An actor that's allowed this many on several threads, since an overloaded one drains into it.
  downstream: (ActorId, Int)? = none,
  messages: Int,
}

locked port Workers = muting.Crew<Node, Int>

fn handle(edit node: Node, take hops: Int, edit context: Context<Int>) {
  match edit node {
    :sink => {}
    :relay(next) => context.send(next, hops)
    :source(targets) => if hops > 0 {
      for to in targets { context.send(to, 0) }
      context.send(context.me, hops - 1)
    }
    :scatterer(scatterer) => if hops > 0 {
      for _ in 0..=scatterer.spins {
        scatterer.noise = (scatterer.noise ^ (scatterer.noise >> 29)) *% 0x5851_f42d_4c95_7f2d +% 1
      }

      pick = Int(scatterer.noise >> 33) % scatterer.everyone.size
      context.send(scatterer.everyone[pick], hops - 1)
    }
  }
}

// Many sources feed one chain of relays.
fn funnel(sources: Size, relays: Size, letters_each: Int) -> Network {
  var runtime = Runtime<Node, Int>.new()
  var head = runtime.spawn(:sink), everyone = List<ActorId>()
  everyone.push(head)
  for _ in 0..relays {
    head = runtime.spawn(:relay(head))
    everyone.push(head)
  }

  for _ in 0..sources { runtime.send(runtime.spawn(:source([head])), letters_each) }

  // Each source gets one send in before it's muted, so the queues have to allow for that. On one
  // thread, that's all that comes on top of the 127 messages that don't yet overload a mailbox.
  messages = sources * (letters_each * (relays + 2) + 1)
  Network {
    runtime,
    watched: everyone,
    max_queue: sources + 2000,
    max_queue_alone: sources + 127,
    // While the sink's thread is paused, each source can send once more before the sink mutes it.
    downstream: (everyone[0], 2 * sources),
    messages,
  }
}

// One source overloads every sink with each round, and so is muted by them all.
fn broadcast(sinks: Size, rounds: Int) -> Network {
  var runtime = Runtime<Node, Int>.new()
  limits = Limits { overloaded_at: 1, recovered_at: 0 }
  everyone = List.filled_by(sinks, _ => runtime.spawn(:sink, limits))
  runtime.send(runtime.spawn(:source(everyone)), rounds)
  Network { runtime, watched: everyone, max_queue: 1, messages: rounds * (sinks + 1) + 1 }
}

// Every actor starts out overloaded, and sends to any other.
fn mesh(size: Size, hops: Int, spins: Int) -> Network {
  var runtime = Runtime<Node, Int>.new()
  limits = Limits { overloaded_at: 32, recovered_at: 8 }
  everyone = Frozen.of(List.filled_by(size, _ => runtime.spawn(:sink, limits)))
  for at, actor in everyone {
    runtime.state(actor) = :scatterer(Scatterer { everyone, noise: u64(at), spins })
    for _ in 0..32 { runtime.send(actor, hops) }
  }

  Network { runtime, watched: everyone, max_queue: 2000, messages: size * 32 * (hops + 1) }
}

// The same, and each depends on the next, so every overload reaches them all.
fn mesh_of_helpers(size: Size, hops: Int) -> Network {
  var network = mesh(size, hops, 0)
  for at, actor in network.watched {
    network.runtime.depend(actor, on: network.watched[(at + 1) % size])
  }

  network
}

fn time(name: Str, build: fn() -> Network) {
  options = RunOptions { keeps_messages: false }
  for runner in [Runner.run, :crew(4)] {
    var network = build()
    var runtime = take network.runtime
    start = Clock.monotonic()
    report = runner.drive(edit runtime, handle, options, (take crew, workers) => {
      with Workers = crew { work_and_finish(Workers, workers, handle) }
    })

    nanoseconds = (Clock.monotonic() - start).micros() * 1000 / network.messages
    if report.processed_count != network.messages { panic("a message was lost or repeated") }
    peak = network.watched.map(actor => runtime.peak_backlog(actor)).max() else panic("no actors")
    for actor in network.watched {
      allowed = if network.downstream is some((lagging, most)) and lagging == actor {
        most
      } else {
        0
      }

      if runtime.peak_backlog(actor) > max(network.max_queue, allowed) {
        panic("a queue grew to {runtime.peak_backlog(actor)}")
      }
    }

    if runner is :run and network.max_queue_alone is some(limit) and peak > limit {
      panic("a queue grew to {peak} on one thread")
    }

    Console.print(
      "{name}, {runner}: {network.messages.with_commas()} messages, "
        + "{nanoseconds} ns each, longest queue {peak}"
    )
  }
}

fn main() {
  time("pipeline of 3", () => funnel(32, 3, 100_000))
  time("chain of 10,000", () => funnel(32, 10_000, 30))
  time("1,000,000 senders", () => funnel(1_000_000, 1, 2))
  time("broadcast to 100,000", () => broadcast(100_000, 10))
  time("overloaded mesh of 10,000", () => mesh(10_000, 10, 0))
  time("the same in a ring of helpers", () => mesh_of_helpers(10_000, 10))
  time("mesh of 1,000 with work to do", () => mesh(1000, 20, 1000))
}
