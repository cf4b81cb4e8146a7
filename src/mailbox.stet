// An actor's queue of mail. All mail joins the back, and nothing moves ahead until `sort` is
// called.

part mailbox_laws

import ./lanes { Contents, Lanes, Mail, sent_by }
import ./scheduler { ActorId }

pub type Mailbox<Message: Owned> {
  // The mail that has been sorted, which is ahead of the rest. A mailbox only has lanes for a while
  // after an urgent message, so that others don't pay for them.
  lanes: Box<Lanes<Message>>? = none,
  unsorted: Deque<Mail<Message>> = Deque(),
  unsorted_urgent: Size = 0,
  pub readonly size: Size = 0,
}
  claim @size == @items().size and @unsorted_urgent == urgent_count(@unsorted.items())

pub fn Mailbox.new() -> Mailbox<Message> {
  claim result.size == 0

  Mailbox {}
}

pub fn Mailbox.push_back(edit self, take mail: Mail<Message>) {
  claim identical(@items(), (old self).items() + [old mail])
  claim identical(@when_sorted(), (old self).when_sorted().with_mail(old mail))

  @size += 1
  if mail.is_urgent { @unsorted_urgent += 1 }
  @unsorted.push_back(mail)
}

pub fn Mailbox.pop_front(edit self) -> Mail<Message>? {
  claim if result is some(mail) {
    identical((old self).items(), [mail] + @items())
  } else {
    old @size == 0 and @size == 0
  }

  // The sorted mail that's left stays in its lane.
  claim identical(@in_lanes(), (old self).in_lanes().without_first())

  if @size == 0 { return none }

  @size -= 1
  if edit @lanes is some(lanes) {
    if lanes.pop_front() is some(mail) { return mail }
    @lanes = none
  }

  mail = @unsorted.pop_front() else panic("mail that isn't in a lane is unsorted")
  if mail.is_urgent { @unsorted_urgent -= 1 }
  mail
}

// Undoes `pop_front`, for a mailbox that was sorted just before that, and hasn't been since.
pub fn Mailbox.push_front(edit self, take mail: Mail<Message>) {
  claim identical(@items(), [old mail] + (old self).items())

  @size += 1
  if @lanes is none and not mail.is_urgent {
    @unsorted.push_front(mail)
  } else {
    var lanes = @lanes.take() else Box.of(Lanes<Message>.new())
    lanes.push_front(mail)
    @lanes = lanes
  }
}

// Takes back the last mail that was pushed. Returns none if that has been sorted.
pub fn Mailbox.pop_back(edit self) -> Mail<Message>? {
  claim if result is some(mail) { identical((old self).items(), @items() + [mail]) }

  mail = try @unsorted.pop_back()
  @size -= 1
  if mail.is_urgent { @unsorted_urgent -= 1 }
  mail
}

// Moves each urgent message ahead of other senders' ordinary mail. No mail is sorted twice, so a
// long backlog only slows the first urgent message that passes it.
pub fn Mailbox.sort(edit self) {
  claim identical(@items(), (old self).when_sorted().items())
  claim identical(@when_sorted(), (old self).when_sorted())

  // Whatever the rule is, no mail is lost or repeated, and none overtakes its own sender's.
  claim is_same_mail(@items(), (old self).items())

  proof sorting_keeps_mail(@in_lanes(), @unsorted.items())
  if @unsorted_urgent == 0 { return }

  var lanes = @lanes.take() else Box.of(Lanes<Message>.new())
  while @unsorted_urgent > 0 {
    invariant @lanes is none and @unsorted_urgent == urgent_count(@unsorted.items())
    invariant identical(with_all(lanes.contents(), @unsorted.items()), (old self).when_sorted())

    proof first_comes_first(lanes.contents(), @unsorted.items())
    mail = @unsorted.pop_front() else panic("the urgent mail that's counted is there")
    if mail.is_urgent { @unsorted_urgent -= 1 }
    lanes.add(mail)
  }

  proof sorting_keeps_mail(lanes.contents(), @unsorted.items())
  @lanes = lanes
}
