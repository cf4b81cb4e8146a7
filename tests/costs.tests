// Checks that declaring dependencies doesn't make a network cost much more than its size.

import muting { ActorId, Limits, RunOptions, Runtime }
import random
import sim

const touchy = Limits { overloaded_at: 1, recovered_at: 0 }

// This is a few times what they need, and a small part of what a cost for each pair would come to.
const bytes_for_each_actor_or_dependency = 500

// Each pair is the number of an actor, and that of its helper.
fn network(size: Size, dependencies: [(Int, Int)]) -> Runtime<(), ()> {
  var runtime = Runtime<(), ()>.new()
  for _ in 0..size { _ = runtime.spawn((), touchy) }
  for (actor, helper) in dependencies { runtime.depend(ActorId(actor), on: ActorId(helper)) }
  runtime
}

fn bytes_to_overload_a_pipeline(size: Size) -> Int {
  var runtime = network(size, Shape.pipeline.dependencies(size))
  sim.bytes_allocated(() => {
    for at in 0..size { runtime.send(ActorId(at), ()) }
  })
}

test "an overloaded pipeline of helpers that is twice as long takes about twice the memory" {
  expect bytes_to_overload_a_pipeline(1024) * 2 < bytes_to_overload_a_pipeline(512) * 5
}

test "any network can be overloaded in any order, at a cost in proportion to its size" (seed: u32) {
  size = 300
  var rng = random.new(seed), order = List.filled_by(size, at => at)
  rng.shuffle(edit order)
  dependencies = List.filled_by(size * (1 + rng.below(3)), _ => (rng.below(size), rng.below(size)))

  // Some are declared while their actors are overloaded.
  early = rng.below(dependencies.size + 1)
  var runtime = network(size, dependencies[..early])
  bytes = sim.bytes_allocated(() => {
    for at in order { runtime.send(ActorId(at), ()) }
    for (actor, helper) in dependencies[early..] {
      runtime.depend(ActorId(actor), on: ActorId(helper))
    }
  })

  expect bytes < bytes_for_each_actor_or_dependency * (size + dependencies.size)
}

type Shape = pipeline | ring | shared_pool

// In a shared pool, the actors of one half depend on a dispatcher, which depends on the others.
fn Shape.dependencies(self, size: Size) -> List<(Int, Int)> {
  middle = size / 2
  match self {
    :pipeline => List.filled_by(size - 1, at => (at, at + 1))
    :ring => List.filled_by(size, at => (at, (at + 1) % size))
    :shared_pool =>
      List.filled_by(size, at => if at < middle { (at, middle) } else { (middle, at) })
  }
}

test "the usual networks also recover, from either end, at a cost in proportion to their size" {
  (size, shape, is_backward) = (1000, each(Shape.all), each(false, true))
  dependencies = shape.dependencies(size)
  var runtime = network(size, dependencies)
  bytes = sim.bytes_allocated(() => {
    for at in 0..size {
      runtime.send(ActorId(if is_backward { size - 1 - at } else { at }), ())
    }

    report = runtime.run((edit _, take _, edit _) => {}, RunOptions { keeps_messages: false })
    expect report.processed_count == size
  })

  expect bytes < bytes_for_each_actor_or_dependency * (size + dependencies.size)
}
