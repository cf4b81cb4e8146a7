// Feeds a campaign from a list of any length, which has one candidate on each line of standard
// input. The list is read only as fast as the firm can take it.
//
//     list -> campaign -> drafter -> mailer

import cores
import io
import muting { ActorId, Context, Crew, RunOptions, Runtime }
import tasks

// A mailer counts its letters, and each of the others holds the actor that it sends to.
type Role = campaign(ActorId) | drafter(ActorId) | mailer(Int)

locked port Office = Crew<Role, Text>

fn handle(edit role: Role, take text: Text, edit context: Context<Text>) {
  match edit role {
    :campaign(drafter) => context.send(drafter, text)
    :drafter(mailer) => context.send(mailer, "Dear {text}")
    :mailer(mailed) => mailed += 1
  }
}

data Refused { candidate: Text }

fn feed(campaign: ActorId) {
  io.each_stdin_line(line => {
    // This waits while the campaign has 128 jobs.
    answer = muting.offer(Office, campaign, line.utf8_lossy())
    if answer is :refused(candidate) { fail Refused { candidate } }
  })

  Office.close()
}

fn main() {
  var runtime = Runtime<Role, Text>.new()
  mailer = runtime.spawn(:mailer(0))
  drafter = runtime.spawn(:drafter(mailer))
  campaign = runtime.spawn(:campaign(drafter))

  // A report that kept the messages would grow with the list.
  with Office = Crew.new(runtime, RunOptions { keeps_messages: false }, is_open: true) {
    // If `feed` fails, that cancels the workers, which closes the crew.
    _ = tasks.all(() => cores.each(4, _ => muting.work(Office, handle)), () => feed(campaign))
    (runtime, _) = Office.finish()
  }

  :mailer(mailed) = runtime.state(mailer) else panic("the mailer keeps its role")
  Console.print("{mailed} letters mailed")
  Console.print("at most {runtime.peak_waiting_jobs(campaign)} candidates waited")
  Console.print("the drafter's longest queue was {runtime.peak_backlog(drafter)}")
}
