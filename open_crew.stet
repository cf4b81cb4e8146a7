// Lets other tasks and threads give work to a crew while its workers run.

part of muting

// What became of a message or a job that was given to a crew. One that's refused is handed back.
pub type Answer<Message: Owned> = accepted | refused(Message)

// Posts a message, as `Runtime.send` does. This never waits, and only a closed crew refuses it.
pub fn Crew.post(edit self, to: ActorId, take message: Message) -> Answer<Message> uses tasks {
  require not @is_open or Int(to) < @runtime.slots.size

  if not @is_open { return :refused(message) }
  @runtime.send(to, message)
  if @worker_to_wake() is some(bell) { bell.wake_all() }
  :accepted
}

// Stops accepting mail and jobs. The workers finish what's there, and return. It's harmless to
// close a crew that's closed.
pub fn Crew.close(edit self) uses tasks {
  @is_open = false
  while @resting.pop() is some(bell) { bell.wake_all() }
}
