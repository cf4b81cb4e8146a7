// Runs the workers of a crew inside an isolated task, over a long backlog. It panics if that's
// slow, or if a letter is lost, repeated or out of order.

import muting { Context, Crew, RunOptions, Runtime }
import tasks

const letters = 400_000

locked port Office = Crew<Int, Text>

fn handle(edit count: Int, take letter: Text, edit _context: Context<Text>) {
  if letter != "Dear candidate number {count}" { panic("a letter is out of order") }
  count += 1
}

fn main() {
  var runtime = Runtime<Int, Text>.new()
  mailer = runtime.spawn(0)
  for number in 0..letters { runtime.send(mailer, "Dear candidate number {number}") }

  start = Clock.monotonic()
  with Office = Crew.new(runtime, RunOptions { keeps_messages: false }) {
    tasks.limit_waits(3s, () => tasks.isolated(() => {
      _ = tasks.all(() => muting.work(Office, handle), () => muting.work(Office, handle))
    }))

    count = Office.finish().0.state(mailer)
    if count != letters { panic("isolated workers didn't handle the letters in time") }
  }

  Console.print("isolated workers handled the letters in {Clock.monotonic() - start}")
}
