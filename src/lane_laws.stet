// The rule for urgent mail, and why the lanes follow it. None of this is compiled.

part of lanes

// The mail in each lane, in order.
pub spec data Contents<Message: Owned> {
  urgent: List<Mail<Message>>,
  ordinary: List<Mail<Message>>,
}

pub spec fn Contents.items(self) -> List<Mail<Message>> { @urgent + @ordinary }

// An urgent message goes behind the urgent mail and its own sender's mail, and ahead of all the
// rest.
pub spec fn Contents.with_mail(self, mail: Mail<Message>) -> Contents<Message> {
  if not mail.is_urgent {
    return Contents { urgent: @urgent, ordinary: @ordinary + [mail] }
  }

  Contents {
    urgent: @urgent + sent_by(@ordinary, mail.sender) + [mail],
    ordinary: not_sent_by(@ordinary, mail.sender),
  }
}

pub spec fn Contents.without_first(self) -> Contents<Message> {
  if @urgent.size > 0 {
    return Contents { urgent: @urgent[1..], ordinary: @ordinary }
  }

  Contents { urgent: [], ordinary: @ordinary[min(1, @ordinary.size)..] }
}

pub spec fn Contents.with_first(self, mail: Mail<Message>) -> Contents<Message> {
  if mail.is_urgent or @urgent.size > 0 {
    return Contents { urgent: [mail] + @urgent, ordinary: @ordinary }
  }

  Contents { urgent: [], ordinary: [mail] + @ordinary }
}

pub spec fn sent_by<Message: Owned>(all: [Mail<Message>], sender: ActorId?) -> List<Mail<Message>> {
  all.filter(mail => mail.sender == sender)
}

pub spec fn not_sent_by<Message: Owned>(
  all: [Mail<Message>],
  sender: ActorId?,
) -> List<Mail<Message>> {
  all.filter(mail => mail.sender != sender)
}

pub spec fn Lanes.contents(self) -> Contents<Message> {
  Contents { urgent: @urgent.items(), ordinary: mail_in(@ordinary.entries()) }
}

spec fn mail_in<Message: Owned>(entries: [Entry<Place, Mail<Message>>]) -> List<Mail<Message>> {
  entries.map(entry => entry.value)
}

spec fn places_in<Message: Owned>(
  entries: [Entry<Place, Mail<Message>>],
  sender: ActorId?,
) -> List<Place> {
  entries.filter(entry => entry.value.sender == sender).map(entry => entry.key)
}

spec fn listed(places: Map<ActorId?, Deque<Place>>, sender: ActorId?) -> List<Place> {
  if places.get(sender) is some(own) { own.items() } else { [] }
}

proof fn new_place_is_last<Message: Owned>(
  entries: [Entry<Place, Mail<Message>>],
  new: Entry<Place, Mail<Message>>,
) {
  require every entry in entries { entry.key < new.key }
  claim identical(sorted.with_entry(entries, new), entries + [new])
}

proof fn no_place_means_no_mail<Message: Owned>(
  entries: [Entry<Place, Mail<Message>>],
  sender: ActorId?,
) {
  claim if places_in(entries, sender).size == 0 {
    sent_by(mail_in(entries), sender).size == 0
      and identical(not_sent_by(mail_in(entries), sender), mail_in(entries))
  }
}

// Removing a sender's first place takes out its first message, and leaves all other mail as it was.
proof fn first_place_is_removed<Message: Owned>(
  entries: [Entry<Place, Mail<Message>>],
  sender: ActorId?,
  place: Place,
) {
  require sorted.is_ascending(entries), places_in(entries, sender).first() == place

  spec rest = sorted.without_key(entries, place)

  claim sorted.lookup(entries, place) is some(mail)
    and identical(sent_by(mail_in(entries), sender), [mail] + sent_by(mail_in(rest), sender))
  claim identical(not_sent_by(mail_in(rest), sender), not_sent_by(mail_in(entries), sender))
  claim every other: ActorId? {
    places_in(rest, other) == places_in(entries, other)[if other == sender { 1 } else { 0 }..]
  }

  first = entries[0]
  later = entries[1..]
  prove identical(entries, [first] + later)
  if first.value.sender == sender {
    prove first.key == place
    prove sorted.count_below(entries, place) == 0
    prove identical(rest, later)
  } else {
    prove places_in(later, sender) == places_in(entries, sender)
    first_place_is_removed(later, sender, place)
    prove first.key < place
    prove sorted.count_below(entries, place) == 1 + sorted.count_below(later, place)
    prove sorted.count_up_to(entries, place) == 1 + sorted.count_up_to(later, place)
    prove identical(rest, [first] + sorted.without_key(later, place))
    prove identical(sorted.lookup(entries, place), sorted.lookup(later, place))
  }
}
