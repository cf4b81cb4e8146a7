# Notes

## Open questions about the spec
None.

## Rules that must always hold
1. Whatever was accepted, as mail or as a job, is handled once or is still waiting. Nothing refused is
   ever handled.
2. Messages from one actor to another are handled in the order that they were sent, urgent or not. One
   task's mail for one actor keeps its order too, and so do its jobs.
3. An actor that sends to an overloaded one is muted, and the pressure spreads upstream. An urgent
   message is counted, overloads its recipient and holds its sender as any other does. It unmutes
   nobody, and gets its recipient a turn no sooner.
4. An overloaded actor is never muted, and nor is an actor that it depends on, even where queues
   then grow.
5. No circle of actors stays muted on each other: while mail or a job is waiting, some actor can run.
   So a run with no `max_messages` empties every mailbox and every intake, unless its report has
   `was_interrupted`.
6. When a mailbox recovers, every actor muted solely because of it becomes runnable.
7. A muted actor is given no turn, and never holds up a worker.
8. Once its task is canceled or past its deadline, `run` or a worker gives the handler no further
   message or job. Rules 1 and 2 still hold after such a stop.
9. If a task's stop comes before its handler has returned, the report has `was_interrupted`, even with
   nothing left waiting. A stop that finds nothing in a handler's hands and nothing waiting is no
   interruption, and nor is `max_messages` alone.
10. No job is taken in a turn that began with its actor overloaded or held, even if it's exempt.
    Waiting jobs overload nobody, and delay no recovery.
11. An offer that waits for room holds up no worker, and no offer to another actor. Waiting offers take
    turns, so none is kept out for good. One that doesn't get in is refused at about its deadline,
    however many are waiting.
12. No turn waits for a busy thread while a worker sleeps on a free one, unless a worker already has
    it. A crew with nothing to do uses next to no processor time.
13. A worker takes time in proportion to the messages that it handles, however many are waiting, even
    if it's isolated.

## Other rules
### Muting and turns
- A dependency is never guessed from who sends to whom, and can't be withdrawn.
- The muting map names the overloaded actor where the pressure began, and keeps no history.
- An actor's mail to itself counts toward its backlog, but its own mailbox never mutes it.
- Mail from outside the runtime can overload an actor, but mutes nobody.
- A message counts toward a backlog, and a job toward its intake and the intake limit, until the turn
  that handles it has ended.
- If a recipient is under pressure from several overloaded actors, its sender takes on only the
  overload that began first, as well as the recipient's own. It skips one that is the sender's own.
- An actor that recovers, or stops being exempt, is muted at once if an overload that it took on is
  still going on. A turn that it already has is played to its end.
- A turn only handles the mail and jobs that were waiting when it began.
- Runnable actors take turns in the order that they became runnable. One that is muted while it waits
  loses its place. When a turn ends, its recipients are queued first, then the actors that it
  released, and then its own actor.

### Jobs and urgent messages
- A job counts as processed, and toward `turn_size` and `max_messages`. Its sends can mute its actor.
- A post or a job from the program has no sender, and a handler's own job has its actor as the sender.
- A handler's own jobs aren't counted among its turn's sends. They arrive when the turn ends, after the
  jobs that it handled have left, and ahead of any offer that is waiting for room.
- The mail that an urgent message takes ahead with it then has the place of urgent mail, so nothing
  overtakes it. A turn that the recipient has already begun is played to its end first.
- An actor may send itself an urgent message. That takes along its mail to itself, and none of its jobs.
- Posts and jobs can't be urgent. A report doesn't say which messages were, and a handler isn't told.

### Stops
- A turn that a stop cuts short ends like any other. What it sent arrives, and its actor goes to the back.
- A run that begins after a stop costs no actor its place.
- A stop during a shielded wait is still an interruption. A deadline that a handler puts around its own
  wait isn't one.
- If one worker is stopped while only another has a message in hand, that's no interruption, unless
  mail or a job is left waiting.

### Crews
- Another task may call a crew's `muting` while its workers run.
- A crew that wasn't started open is closed. Closing again is harmless, and `finish` closes one that is
  still open. Only a closed crew refuses a post.
- `max_messages` closes an open crew when the turn that handled the last message has ended. With a limit
  of 0, that's when its first worker comes. A worker's stop closes it when that worker's turn has ended.
- A send, a post or an offer to an id that the runtime doesn't have panics in that call. That leaves an
  open crew unharmed, and a closed one refuses without looking at the id.
- An `intake_limit` is at least 1, and `recovered_at` is below `overloaded_at`.
- Offers that wait for one actor are given room in the order that they began to wait, and a new offer
  goes behind those that have none yet. The room is kept until the offer's task next runs. If the
  actor's own jobs have filled the intake by then, the offer waits again, in its old place.
- Offers from one unit of work (a thread, or an isolated task with all that it starts) also go in in
  that order. A new offer may pass them, but only into room that isn't kept for them. If it's from
  their own unit, there must be more than `turn_size` of that.
