import random
import ./scheduler { ActorId }

type Who = Int where 0 <= it < 3
type Step = post | send(Who) | send_urgent(Who) | handle | lend(Who)

// The plain rule, for mail that's in the order of its arrival. The first urgent message is next,
// unless its sender has earlier mail.
fn take_next(edit waiting: List<Mail<Int>>) -> Mail<Int>? {
  first = try (waiting.first_where(mail => mail.is_urgent) else waiting.first())
  waiting.remove(try waiting.find_where(mail => mail.sender == first.sender))
}

fn compare(steps: [Step]) {
  var real = Mailbox<Int>.new(), model = List<Mail<Int>>(), lent = List<Mail<Int>>()
  for message, step in steps + List.filled(steps.size, Step.handle) {
    arrival: Mail<Int>? = match step {
      :post => Mail { sender: none, message }
      :send(who) => Mail { sender: ActorId(who), message }
      :send_urgent(who) => Mail { sender: ActorId(who), message, is_urgent: true }
      :handle | :lend(_) => none
    }

    if arrival is some(mail) {
      real.push_back(mail)
      model.push(mail)
    } else {
      // Mail that's taken out and put back, with arrivals in between, has to keep its place.
      while lent.pop() is some(mail) { real.push_front(mail) }
      real.sort()
      if step is :lend(count) {
        for _ in 0..=count {
          if real.pop_front() is some(mail) { lent.push(mail) }
        }
      } else {
        expect real.pop_front() == take_next(edit model)
      }
    }

    expect lent.size + real.size == model.size
  }
}

test "a mailbox agrees with the plain rule" (steps: List<Step>) { compare(steps) }

test "it agrees over a long run, in which urgent mail is common or rare" (seed: u32) {
  var rng = random.new(seed)
  urgent_share = each(2, 20)
  compare(List.filled_by(300, _ => match rng.below(120) {
    100..=119 => Step.lend(rng.below(3))
    0..=44 => Step.handle
    45..=54 => :post
    roll => if roll < 55 + urgent_share { :send_urgent(rng.below(3)) } else { :send(rng.below(3)) }
  }))
}

test "until it's sorted, a mailbox is in the order of arrival" {
  letter = Mail { sender: none, message: 1 }
  notice = Mail { sender: ActorId(0), message: 2, is_urgent: true }
  var mailbox = Mailbox<Int>.new()
  for mail in [letter, notice, letter, notice] { mailbox.push_back(mail) }
  expect mailbox.pop_back() == notice
  expect mailbox.pop_front() == letter and mailbox.pop_front() == notice

  mailbox.sort()
  expect mailbox.lanes is none and mailbox.size == 1
}

test "a mailbox gives up its lanes once it has worked through them" {
  var mailbox = Mailbox<Int>.new()
  mailbox.push_back(Mail { sender: ActorId(0), message: 1, is_urgent: true })
  mailbox.push_back(Mail { sender: none, message: 2 })
  mailbox.sort()
  expect mailbox.pop_front()?.message == 1 and mailbox.pop_front()?.message == 2
  expect mailbox.lanes is none
}
