// An actor's queue of mail. All mail joins the back, and nothing moves ahead until `sort` is
// called.

import ./lanes { Lanes, Mail }

pub type Mailbox<Message: Owned> {
  // The mail that has been sorted, which is ahead of the rest. A mailbox only has lanes for a while
  // after an urgent message, so that others don't pay for them.
  lanes: Box<Lanes<Message>>? = none,
  unsorted: Deque<Mail<Message>> = Deque(),
  unsorted_urgent: Size = 0,
  pub readonly size: Size = 0,
}

pub spec fn Mailbox.items(self) -> List<Mail<Message>> {
  (if @lanes is some(lanes) { lanes.items() } else { [] }) + @unsorted.items()
}

pub fn Mailbox.new() -> Mailbox<Message> { Mailbox {} }

pub fn Mailbox.push_back(edit self, take mail: Mail<Message>) {
  @size += 1
  if mail.is_urgent { @unsorted_urgent += 1 }
  @unsorted.push_back(mail)
}

pub fn Mailbox.pop_front(edit self) -> Mail<Message>? {
  if @size == 0 { return none }

  @size -= 1
  if edit @lanes is some(lanes) {
    if lanes.pop_front() is some(mail) { return mail }
    @lanes = none
  }

  mail = @unsorted.pop_front() else panic("mail that isn't in a lane is unsorted")
  if mail.is_urgent { @unsorted_urgent -= 1 }
  mail
}

// Takes back the last mail that was pushed. Returns none if that has been sorted.
pub fn Mailbox.pop_back(edit self) -> Mail<Message>? {
  mail = try @unsorted.pop_back()
  @size -= 1
  if mail.is_urgent { @unsorted_urgent -= 1 }
  mail
}

// Moves each urgent message ahead of other senders' ordinary mail. No mail is sorted twice, so a
// long backlog only slows the first urgent message that passes it.
pub fn Mailbox.sort(edit self) {
  if @unsorted_urgent == 0 { return }

  var lanes = @lanes.take() else Box.of(Lanes<Message>.new())
  while @unsorted_urgent > 0 {
    mail = @unsorted.pop_front() else panic("the urgent mail that's counted is there")
    if mail.is_urgent { @unsorted_urgent -= 1 }
    lanes.add(mail)
  }

  @lanes = lanes
}
