// Keeps mail in two lanes, so that urgent messages can overtake the rest.
//
// Mail from one sender must stay in order, so an urgent message can't overtake its own sender's
// ordinary mail. It takes that along into the urgent lane instead.

part lane_laws

import sorted { Entry, SortedMap }
import ./scheduler { ActorId }

pub data Mail<Message: Owned> { sender: ActorId?, message: Message, is_urgent: Bool = false }

// Places in the ordinary lane are numbered in the order of its mail.
type Place = Int

pub type Lanes<Message: Owned> {
  urgent: Deque<Mail<Message>> = Deque(),
  ordinary: SortedMap<Place, Mail<Message>> = SortedMap.new(),
  // Where each sender's ordinary mail is, oldest first. Searching for it would make each urgent
  // message cost as much as the whole backlog.
  places: Map<ActorId?, Deque<Place>> = Map(),
  next_place: Place = 0,
}
  claim @ordinary.is_valid() and every entry in @ordinary.entries() { entry.key < @next_place }
  claim every sender: ActorId? {
    listed(@places, sender) == places_in(@ordinary.entries(), sender)
  }

pub fn Lanes.new() -> Lanes<Message> {
  claim result.contents().urgent.size == 0 and result.contents().ordinary.size == 0

  Lanes {}
}

// Puts mail at the back of its lane.
pub fn Lanes.add(edit self, take mail: Mail<Message>) {
  claim identical(@contents(), (old self).contents().with_mail(old mail))

  if mail.is_urgent {
    @take_along(mail.sender)
    @urgent.push_back(mail)
  } else {
    proof new_place_is_last(@ordinary.entries(), Entry { key: @next_place, value: mail })
    @places.get_or_insert(mail.sender, Deque()).push_back(@next_place)
    _ = @ordinary.put(@next_place, mail)
    @next_place += 1
  }
}

// Moves all of a sender's ordinary mail to the back of the urgent lane.
fn Lanes.take_along(edit self, sender: ActorId?) {
  spec before = (old self).contents()

  claim identical(@contents().urgent, before.urgent + sent_by(before.ordinary, sender))
  claim identical(@contents().ordinary, not_sent_by(before.ordinary, sender))

  proof no_place_means_no_mail(@ordinary.entries(), sender)
  places = @places.swap_remove(sender) else return
  for done, place in places {
    invariant @ordinary.is_valid()
      and every entry in @ordinary.entries() { entry.key < @next_place }
    invariant every other: ActorId? {
      places_in(@ordinary.entries(), other)
        == if other == sender { places.items()[done..] } else { listed(@places, other) }
    }

    // Each of the sender's messages is in just one of the lanes, and no other has moved.
    invariant identical(
      @urgent.items() + sent_by(mail_in(@ordinary.entries()), sender),
      before.urgent + sent_by(before.ordinary, sender),
    )

    invariant identical(
      not_sent_by(mail_in(@ordinary.entries()), sender),
      not_sent_by(before.ordinary, sender),
    )

    proof first_place_is_removed(@ordinary.entries(), sender, place)
    @urgent.push_back(@ordinary.remove(place) else panic("a place that's listed has mail"))
  }

  proof no_place_means_no_mail(@ordinary.entries(), sender)
}

// Removes the first mail in the urgent lane, or if that's empty, the first in the ordinary one.
pub fn Lanes.pop_front(edit self) -> Mail<Message>? {
  spec before = (old self).contents()

  claim (result is none) == (before.items().size == 0)
  claim if result is some(mail) { identical(before.items(), [mail] + @contents().items()) }
  claim identical(@contents(), before.without_first())

  if @urgent.pop_front() is some(mail) { return mail }

  first = try @ordinary.pop_first()
  edit places = @places.get(first.value.sender) else panic("all ordinary mail is listed")
  places.pop_front()
  if places.is_empty() { _ = @places.swap_remove(first.value.sender) }
  take first.value
}

// Undoes `pop_front`. The urgent lane always ends with an urgent message, so mail came from there
// just if it's urgent, or there is still mail there.
pub fn Lanes.push_front(edit self, take mail: Mail<Message>) {
  claim identical(@contents(), (old self).contents().with_first(old mail))

  if mail.is_urgent or not @urgent.is_empty() {
    @urgent.push_front(mail)
  } else {
    place = (@ordinary.first()?.key else @next_place) - 1
    @places.get_or_insert(mail.sender, Deque()).push_front(place)
    _ = @ordinary.put(place, mail)
  }
}
