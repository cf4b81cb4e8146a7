// A recruiting firm's mailing system. Three campaigns feed a drafter, a checker and a slow mailer,
// which has to look up each address, and sends the campaign a receipt. It runs with and without
// muting, to show what that does for the queues.
//
//     campaigns -> drafter -> checker -> mailer <-> address book
//         ^------------ receipts -----------'

import cores
import muting { ActorId, Context, Limits, RunOptions, Runtime }

const letters_per_campaign = 10_000
const letters_per_batch = 10

data Letter { campaign: ActorId, candidate: Int, text: Text = "" }

type Message = write_batch | letter(Letter) | addressed(Letter, Text) | receipt

data Campaign { drafter: ActorId, written: Int = 0, receipts: Int = 0 }

// Each of the others holds the actor that it sends to.
type Role =
  | campaign(Campaign)
  | drafter(ActorId)
  | checker(ActorId)
  | mailer(ActorId)
  | address_book

locked port Office = muting.Crew<Role, Message>

fn handle(edit role: Role, take message: Message, edit context: Context<Message>) {
  match edit role {
    :campaign(campaign) => campaign.handle(message, edit context)
    :drafter(checker) => {
      :letter(letter) = take message else panic("the drafter only gets letters")
      context.send(checker, :letter(Letter { ..letter, text: "Dear candidate {letter.candidate}" }))
    }
    :checker(mailer) => {
      :letter(letter) = take message else panic("the checker only gets letters")
      if not letter.text.is_blank() { context.send(mailer, :letter(letter)) }
    }
    :mailer(address_book) => match take message {
      :letter(letter) => context.send(address_book, :letter(letter))
      :addressed(letter, _) => context.send(letter.campaign, :receipt)
      :write_batch | :receipt => panic("the mailer only gets letters")
    }
    :address_book => {
      :letter(letter) = take message else panic("the address book only gets letters")
      asker = context.sender else panic("only actors ask for addresses")
      address = "candidate{letter.candidate}@example.com"
      context.send(asker, :addressed(letter, address))
    }
  }
}

// A campaign writes a batch at a time, so that it can be muted between batches.
fn Campaign.handle(edit self, message: Message, edit context: Context<Message>) {
  match message {
    :write_batch => {
      for _ in 0..min(letters_per_batch, letters_per_campaign - @written) {
        @written += 1
        context.send(@drafter, :letter(Letter { campaign: context.me, candidate: @written }))
      }

      if @written < letters_per_campaign { context.send(context.me, :write_batch) }
    }
    :receipt => @receipts += 1
    :letter(_) | :addressed(_, _) => panic("a campaign gets no letters")
  }
}

fn run_firm(limits: Limits) {
  var runtime = Runtime<Role, Message>.new()
  address_book = runtime.spawn(:address_book, limits)
  mailer = runtime.spawn(:mailer(address_book), limits)
  checker = runtime.spawn(:checker(mailer), limits)
  drafter = runtime.spawn(:drafter(checker), limits)
  runtime.depend(mailer, on: address_book)

  var names = Map<ActorId, Text>.of_pairs([
    (drafter, "drafter"),
    (checker, "checker"),
    (mailer, "mailer"),
    (address_book, "address book"),
  ])

  for name in ["nurses", "welders", "pilots"] {
    campaign = runtime.spawn(:campaign(Campaign { drafter }), limits)
    names[campaign] = name
    runtime.send(campaign, :write_batch)
  }

  // Start in slices, to see who is muting whom between them.
  for slice in 1..=8 {
    report = runtime.run(handle, RunOptions { max_messages: 300 })
    for muter, muted in report.muting {
      muted_names = muted.map(actor => name_of(names, actor)).join(", ")
      Console.print("  after {slice * 300} messages, {name_of(names, muter)} mutes {muted_names}")
    }
  }

  // Do the rest on four threads.
  with Office = muting.Crew.new(runtime, RunOptions { keeps_messages: false }) {
    cores.each(4, _ => muting.work(Office, handle))
    (runtime, _) = Office.finish()
  }

  for actor, name in names {
    receipts = if runtime.state(actor) is :campaign(done) {
      ", {done.receipts} receipts"
    } else {
      ""
    }

    Console.print("  {name}: longest queue {runtime.peak_backlog(actor)}{receipts}")
  }
}

fn name_of(names: Map<ActorId, Text>, actor: ActorId) -> Str {
  names.get(actor) else panic("every actor has a name")
}

fn main() {
  Console.print("With muting:")
  run_firm(Limits { overloaded_at: 64, recovered_at: 16 })
  Console.print("Without muting:")
  run_firm(Limits { overloaded_at: Size.max_items() })
}
