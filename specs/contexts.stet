// What a handler's context holds, and that only the handler changes it. None of this is compiled.

part of muting

// The message is at the back of the outbox, and the other sends and the offers are as they were.
spec fn Context.has_sent(
  self,
  before: Context<Message>,
  to: ActorId,
  sent: Outgoing<Message>,
) -> Bool {
  @recipients == before.recipients + [to]
    and identical(@outbox.items(), before.outbox.items() + [sent])
    and identical(@offers, before.offers)
}

spec fn Context.has_same_sends(self, other: Context<Message>) -> Bool {
  @recipients == other.recipients
    and identical(@outbox.items(), other.outbox.items())
    and identical(@offers.items(), other.offers.items())
}

// The turn has the sends and offers that the last call of `play` left.
spec fn Turn.has_played_sends(self) -> Bool {
  last Turn<State, Message>.play(played, _) returned _ and @context.has_same_sends(played.context)
}

// The sends are those that the handler's last call left, or those of `start` if there was no call.
spec fn is_as_handler_left_it<State: Copy + Owned, Message: Copy + Owned>(
  context: Context<Message>,
  start: Context<Message>,
) -> Bool {
  (call_handler never called and context.has_same_sends(start))
    or (last call_handler<State, Message>(_, _, _, left) returned _
      and context.has_same_sends(left))
}
