# Notes

## Open questions about the spec
None.

## Rules that must always hold
1. No message is lost, and none is handled twice.
2. Messages from one actor to another are handled in the order that they were sent.
3. An actor that sends to an overloaded one is muted, and the pressure spreads upstream.
4. An overloaded actor is never muted, and nor is an actor that it depends on, even where queues
   then grow.
5. No circle of actors stays muted on each other: while mail is waiting, some actor can run.
6. When a mailbox recovers, every actor muted solely because of it becomes runnable.
7. A muted actor is given no turn, and never holds up a worker.
8. Once its task is canceled or past its deadline, `run` or a worker gives the handler no further
   message. That loses no waiting message, repeats none, and changes no order.
9. A run with no `max_messages` empties every mailbox, unless its report has `was_interrupted`.

## Other rules
- Dependencies are declared, with `depend`, and never guessed from who sends to whom. One can't be
  withdrawn.
- The muting map names the overloaded actor where the pressure began. A report's map is of the moment
  when its run ended, and keeps no history.
- An actor's mail to itself counts toward its backlog.
- A run needn't survive a handler's panic.
- If a recipient is under pressure from several overloaded actors, its sender takes on only the
  overload that began first, as well as the recipient's own. It skips one that is the sender's own.
- An actor that recovers, or stops being exempt, is muted at once if an overload that it took on is
  still going on. A turn that it already has is played to its end.
- Mail from outside the runtime can overload an actor, but mutes nobody.
- An actor isn't muted by its own mailbox.
- Runnable actors take turns in the order that they became runnable. One that is muted while it waits
  loses its place. When a turn ends, its recipients are queued first, then the actors that it
  released, and then its own actor.
- A run that begins after a cancel or a deadline costs no actor its place. An actor whose turn is cut
  short goes to the back, as after any turn.
- If a deadline or a cancel comes during the last message that `max_messages` allows, and mail is
  waiting, the report has `was_interrupted`, since that message's wait may have been cut short.
- A message counts toward a backlog until the turn that handles it has ended.
