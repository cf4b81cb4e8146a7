// Checks that declaring dependencies doesn't make a network cost much more than its size.

import muting { ActorId, Limits, Runtime }
import sim

const touchy = Limits { overloaded_at: 1, recovered_at: 0 }

// Each pair is the number of an actor, and that of its helper.
fn network(size: Size, dependencies: [(Int, Int)]) -> Runtime<(), ()> {
  var runtime = Runtime<(), ()>.new()
  for _ in 0..size { _ = runtime.spawn((), touchy) }
  for (actor, helper) in dependencies { runtime.depend(ActorId(actor), on: ActorId(helper)) }
  runtime
}

fn bytes_to_overload_a_pipeline(size: Size) -> Int {
  var runtime = network(size, List.filled_by(size - 1, at => (at, at + 1)))
  sim.bytes_allocated(() => {
    for at in 0..size { runtime.send(ActorId(at), ()) }
  })
}

test "an overloaded pipeline of helpers that is twice as long takes about twice the memory" {
  expect bytes_to_overload_a_pipeline(1024) * 2 < bytes_to_overload_a_pipeline(512) * 5
}
