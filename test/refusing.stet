// Has very many offers wait at once, on the real clock. It panics if one is refused early or late,
// or if the jobs that are handled aren't just those that were accepted.

import muting { ActorId, Answer, Context, Crew, Runtime }
import tasks

const offers = 200_000
const patience = 2s

locked port Office = Crew<List<Int>, Int>

fn handle(edit handled: List<Int>, take job: Int, edit _context: Context<Int>) {
  handled.push(job)
  _ = tasks.sleep(10ms)
}

// What makes the offers give up. With scattered deadlines, they leave from all over the line.
type Ending = own_deadlines | scattered_deadlines | one_deadline | cancel | close

fn Ending.patience_of(self, job: Int) -> Duration {
  match self {
    :own_deadlines => patience
    :scattered_deadlines => patience - 1ms * (job * 7919 % 1000)
    :one_deadline | :cancel | :close => forever
  }
}

fn Ending.offer_all(self, campaign: ActorId) -> List<Answer<Int>> {
  start = Clock.monotonic()
  tasks.map_index(offers, job => {
    due = if @patience_of(job) == forever {
      start + patience - 100ms
    } else {
      Clock.monotonic() + @patience_of(job)
    }

    answer = tasks.limit_waits(@patience_of(job), () => muting.offer(Office, campaign, job))
    if answer is :refused(_) and Clock.monotonic() < due { panic("an offer was refused early") }
    if Clock.monotonic() - start > 5s { panic("an offer returned late") }
    answer
  })
}

fn Ending.apply(self, campaign: ActorId) -> List<Answer<Int>> {
  match self {
    :own_deadlines | :scattered_deadlines => @offer_all(campaign)
    :one_deadline => tasks.limit_waits(patience, () => @offer_all(campaign))
    :cancel => tasks.cancel_when(() => @offer_all(campaign), () => { _ = tasks.sleep(patience) })
    :close => tasks.all(
      () => @offer_all(campaign),
      () => if tasks.sleep(patience) is :woke { Office.close() },
    ).0
  }
}

fn time(ending: Ending) {
  var runtime = Runtime<List<Int>, Int>.new()
  campaign = runtime.spawn([])
  start = Clock.monotonic()
  with Office = Crew.new(runtime, is_open: true) {
    (_, answers) = tasks.all(
      () => muting.work(Office, handle),
      () => {
        answers = ending.apply(campaign)
        Console.print("{ending}: the last offer returned at {Clock.monotonic() - start}")
        Office.close()
        answers
      },
    )

    accepted = List.filled_by(offers, job => job).filter(job => answers[job] is :accepted)
    if Office.finish().0.state(campaign).sorted() != accepted { panic("the wrong jobs were done") }
  }
}

fn main() {
  for ending in Ending.all { time(ending) }
}
