// What a crew keeps true, and when it has room for a job. None of this is compiled.

part of muting

spec fn Crew.is_sound(self) -> Bool { @runtime.is_sound() and @open_turns == @runtime.turn_count() }

// The jobs of an open turn count toward the limit too.
spec fn Crew.has_room(self, to: ActorId) -> Bool {
  @runtime.slots.get(Int(to)) is some(slot)
    and slot.lent_jobs.size + slot.intake.size < @runtime.scheduler.intake_limit_at(Int(to))
}
