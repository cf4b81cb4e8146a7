// Keeps mail in two lanes, so that urgent messages can overtake the rest.
//
// Mail from one sender must stay in order, so an urgent message can't overtake its own sender's
// ordinary mail. It takes that along into the urgent lane instead.

import sorted { SortedMap }
import ./scheduler { ActorId }

pub data Mail<Message: Owned> { sender: ActorId?, message: Message, is_urgent: Bool = false }

// Places in the ordinary lane are numbered in the order that they're taken.
type Place = Size

pub type Lanes<Message: Owned> {
  urgent: Deque<Mail<Message>> = Deque(),
  ordinary: SortedMap<Place, Mail<Message>> = SortedMap.new(),
  // Where each sender's ordinary mail is, oldest first. Searching for it would make each urgent
  // message cost as much as the whole backlog.
  places: Map<ActorId?, Deque<Place>> = Map(),
  next_place: Place = 0,
}

pub spec fn Lanes.items(self) -> List<Mail<Message>> {
  @urgent.items() + @ordinary.entries().map(entry => entry.value)
}

pub fn Lanes.new() -> Lanes<Message> { Lanes {} }

// Puts mail at the back of its lane.
pub fn Lanes.add(edit self, take mail: Mail<Message>) {
  if mail.is_urgent {
    @take_along(mail.sender)
    @urgent.push_back(mail)
  } else {
    @places.get_or_insert(mail.sender, Deque()).push_back(@next_place)
    _ = @ordinary.put(@next_place, mail)
    @next_place += 1
  }
}

// Moves all of a sender's ordinary mail to the back of the urgent lane.
fn Lanes.take_along(edit self, sender: ActorId?) {
  places = @places.swap_remove(sender) else return
  for place in places {
    @urgent.push_back(@ordinary.remove(place) else panic("a place that's listed has mail"))
  }
}

// Removes the first mail in the urgent lane, or if that's empty, the first in the ordinary one.
pub fn Lanes.pop_front(edit self) -> Mail<Message>? {
  if @urgent.pop_front() is some(mail) { return mail }

  first = try @ordinary.pop_first()
  edit places = @places.get(first.value.sender) else panic("all ordinary mail is listed")
  places.pop_front()
  if places.is_empty() { _ = @places.swap_remove(first.value.sender) }
  take first.value
}
