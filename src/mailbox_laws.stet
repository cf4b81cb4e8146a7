// What sorting does to a mailbox, and what it can't do. None of this is compiled.

part of mailbox

// The mail in the order that `pop_front` would give it.
pub spec fn Mailbox.items(self) -> List<Mail<Message>> {
  opaque
  @in_lanes().items() + @unsorted.items()
}

// What each lane would have if each message had gone to its lane as it arrived.
pub spec fn Mailbox.when_sorted(self) -> Contents<Message> {
  opaque
  with_all(@in_lanes(), @unsorted.items())
}

spec fn Mailbox.in_lanes(self) -> Contents<Message> {
  if @lanes is some(lanes) { lanes.contents() } else { Contents { urgent: [], ordinary: [] } }
}

spec fn with_all<Message: Owned>(
  contents: Contents<Message>,
  arrivals: [Mail<Message>],
) -> Contents<Message> {
  last = arrivals.last() else return contents
  with_all(contents, arrivals[..arrivals.size - 1]).with_mail(last)
}

spec fn urgent_count<Message: Owned>(all: [Mail<Message>]) -> Int {
  all.count(mail => mail.is_urgent)
}

// Each sender has the same mail, in the same order. Unless some is urgent, nothing has moved at
// all.
pub spec fn is_same_mail<Message: Owned>(now: [Mail<Message>], before: [Mail<Message>]) -> Bool {
  identical(now, before) or (urgent_count(before) > 0 and is_reordering(now, before))
}

spec fn is_reordering<Message: Owned>(now: [Mail<Message>], before: [Mail<Message>]) -> Bool {
  opaque
  now.size == before.size
    and urgent_count(now) == urgent_count(before)
    and every sender: ActorId? { identical(sent_by(now, sender), sent_by(before, sender)) }
}

// The same, but more mail may have arrived behind it.
pub spec fn has_grown_from<Message: Owned>(now: [Mail<Message>], before: [Mail<Message>]) -> Bool {
  begins_with(now, before) or (urgent_count(now) > 0 and has_grown_for_each_sender(now, before))
}

spec fn has_grown_for_each_sender<Message: Owned>(
  now: [Mail<Message>],
  before: [Mail<Message>],
) -> Bool {
  opaque
  urgent_count(now) >= urgent_count(before)
    and every sender: ActorId? { begins_with(sent_by(now, sender), sent_by(before, sender)) }
}

pub spec fn begins_with<T: Exact>(items: [T], start: [T]) -> Bool {
  start.size <= items.size and identical(items[..start.size], start)
}

proof fn first_comes_first<Message: Owned>(contents: Contents<Message>, arrivals: [Mail<Message>]) {
  require arrivals.size > 0
  decreases arrivals.size
  claim identical(
    with_all(contents, arrivals),
    with_all(contents.with_mail(arrivals[0]), arrivals[1..]),
  )

  if arrivals.size > 1 { first_comes_first(contents, arrivals[..arrivals.size - 1]) }
}

proof fn sorting_keeps_mail<Message: Owned>(
  contents: Contents<Message>,
  arrivals: [Mail<Message>],
) {
  spec sorted = with_all(contents, arrivals).items()

  decreases arrivals.size

  claim is_reordering(sorted, contents.items() + arrivals)
  claim if urgent_count(arrivals) == 0 { identical(sorted, contents.items() + arrivals) }

  if arrivals.last() is some(last) {
    earlier = arrivals[..arrivals.size - 1]
    sorting_keeps_mail(contents, earlier)
    one_arrival_keeps_mail(with_all(contents, earlier), last)
    prove identical(contents.items() + arrivals, contents.items() + earlier + [last])
  }
}

proof fn one_arrival_keeps_mail<Message: Owned>(contents: Contents<Message>, mail: Mail<Message>) {
  claim is_reordering(contents.with_mail(mail).items(), contents.items() + [mail])

  splitting_keeps_mail(contents.ordinary, mail.sender)
}

proof fn splitting_keeps_mail<Message: Owned>(all: [Mail<Message>], sender: ActorId?) {
  spec (own, rest) = (sent_by(all, sender), lanes.not_sent_by(all, sender))

  decreases all.size

  claim own.size + rest.size == all.size
    and urgent_count(own) + urgent_count(rest) == urgent_count(all)
  claim identical(sent_by(own, sender), own) and sent_by(rest, sender).size == 0
  claim every other: ActorId? {
    other == sender
      or (sent_by(own, other).size == 0 and identical(sent_by(rest, other), sent_by(all, other)))
  }

  if all.size > 0 { splitting_keeps_mail(all[..all.size - 1], sender) }
}

pub proof fn same_mail_behind<Message: Owned>(
  front: [Mail<Message>],
  now: [Mail<Message>],
  before: [Mail<Message>],
) {
  require is_same_mail(now, before)
  claim is_same_mail(front + now, front + before) and has_grown_from(front + now, front + before)
}

pub proof fn growth_adds_up<Message: Owned>(
  first: [Mail<Message>],
  second: [Mail<Message>],
  third: [Mail<Message>],
) {
  require has_grown_from(second, first), has_grown_from(third, second)
  claim has_grown_from(third, first)
}
