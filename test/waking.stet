// Gives work to an idle crew while some of its threads are busy with something else. It panics if
// the work waits for a busy thread, though a worker is asleep on a free one.

import cores
import muting { ActorId, Context, Crew, Runtime }
import tasks

const threads = 4

locked port Office = Crew<(), ()>

type Tally { count: Int = 0 }

fn Tally.add(edit self) { @count += 1 }

fn Tally.count_so_far(self) -> Int { @count }

locked port Handled = Tally { add, count_so_far }

fn handle(edit _state: (), take _notice: (), edit _context: Context<()>) { Handled.add() }

// Holds up this thread's other tasks, since it never waits.
fn compute_until_handled(count: Int) {
  start = Clock.monotonic()
  while Handled.count_so_far() < count {
    if Clock.monotonic() - start > 400ms { panic("a notice waited while a worker slept") }
  }
}

fn give(to: ActorId, is_job: Bool) {
  answer = if is_job { muting.offer(Office, to, ()) } else { muting.post(Office, to, ()) }
  if answer is :refused(_) { panic("an open crew refused a notice") }
}

fn give_and_compute(late_thread: Int, is_job: Bool) {
  var runtime = Runtime<(), ()>.new()
  mailer = runtime.spawn(())
  with Handled = Tally {}, Office = Crew.new(runtime, is_open: true) {
    _ = tasks.all(
      () => cores.each(threads, thread => {
        if thread == late_thread { _ = tasks.sleep(10ms) }
        muting.work(Office, handle)
      }),
      () => {
        _ = tasks.sleep(100ms)
        give(mailer, is_job)
        compute_until_handled(1)
        Office.close()
      },
    )

    if Handled.count_so_far() != 1 { panic("a notice was handled twice") }
  }
}

fn main() {
  for late_thread in 0..threads {
    for is_job in [false, true] { give_and_compute(late_thread, is_job) }
  }

  Console.print("every notice was prompt")
}
