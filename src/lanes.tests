const campaign = ActorId(0)
const desk = ActorId(1)
const other_desk = ActorId(2)

fn ordinary(sender: ActorId?, message: Int) -> Mail<Int> { Mail { sender, message } }

fn urgent(sender: ActorId, message: Int) -> Mail<Int> { Mail { sender, message, is_urgent: true } }

fn Lanes.pop_all(edit self) -> List<Message> {
  var messages = List<Message>()
  while @pop_front() is some(mail) { messages.push(mail.message) }
  messages
}

fn handled(arrivals: [Mail<Int>]) -> List<Int> {
  var lanes = Lanes<Int>.new()
  for mail in arrivals { lanes.add(mail) }
  lanes.pop_all()
}

test "ordinary mail leaves in the order that it came" {
  expect handled([]).is_empty()
  expect handled([ordinary(desk, 1), ordinary(none, 2), ordinary(desk, 3)]) == [1, 2, 3]
}

test "urgent mail goes ahead of ordinary mail, and behind the urgent mail that's there" {
  arrivals = [ordinary(none, 1), urgent(other_desk, 2), ordinary(campaign, 3), urgent(desk, 4)]
  expect handled(arrivals) == [2, 4, 1, 3]
}

test "an urgent message takes along its sender's earlier mail, and no other" {
  expect handled([
    ordinary(campaign, 1),
    ordinary(desk, 2),
    ordinary(none, 3),
    ordinary(desk, 4),
    urgent(desk, 5),
    ordinary(desk, 6),
    urgent(other_desk, 7),
  ]) == [2, 4, 5, 7, 1, 3, 6]
}

test "mail that has left isn't taken along, and leaves no trace of its sender" {
  var lanes = Lanes<Int>.new()
  for mail in [ordinary(desk, 1), ordinary(campaign, 2), ordinary(desk, 3)] { lanes.add(mail) }
  expect lanes.pop_front() == ordinary(desk, 1)

  lanes.add(urgent(desk, 4))
  expect lanes.pop_all() == [3, 4, 2] and lanes.places.is_empty()
}
