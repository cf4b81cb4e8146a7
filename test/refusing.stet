// Has very many offers wait at once, on the real clock. It panics if one is refused early or late,
// or if the jobs that are handled aren't just those that were accepted.

import muting { Context, Crew, Runtime }
import tasks

const offers = 200_000

locked port Office = Crew<List<Int>, Int>

fn handle(edit handled: List<Int>, take job: Int, edit _context: Context<Int>) {
  handled.push(job)
  _ = tasks.sleep(10ms)
}

fn main() {
  var runtime = Runtime<List<Int>, Int>.new()
  campaign = runtime.spawn([])
  start = Clock.monotonic()
  with Office = Crew.new(runtime, is_open: true) {
    (_, answers) = tasks.all(
      () => muting.work(Office, handle),
      () => {
        answers = tasks.map_index(offers, job => {
          began = Clock.monotonic()
          answer = tasks.limit_waits(2s, () => muting.offer(Office, campaign, job))
          if Clock.monotonic() - start > 5s { panic("an offer returned late") }
          if answer is :refused(_) and Clock.monotonic() - began < 2s {
            panic("an offer was refused early")
          }

          answer
        })

        Console.print("the last offer returned at {Clock.monotonic() - start}")
        Office.close()
        answers
      },
    )

    accepted = List.filled_by(offers, job => job).filter(job => answers[job] is :accepted)
    if Office.finish().0.state(campaign).sorted() != accepted { panic("the wrong jobs were done") }
  }
}
