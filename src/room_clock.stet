// Moves a table's game on at its deadline, which `follow_events` sets.
part of room

pub fn Room.is_overdue(self, now: MonotonicTime) -> Bool {
  @deadline is some(deadline) and now >= deadline
}

// Moves the game on if its time has run out.
pub fn Room.check_clock(edit self) {
  // Nobody loses a turn or a bid before the deadline.
  claim identical(self, old self)
    or (old @deadline is some(deadline) and any Clock.monotonic returned now { now >= deadline })
  claim identical(self, old self) or has_played(old self, :time_out, self)

  if @is_overdue(Clock.monotonic()) { @time_out() }
}

fn Room.time_out(edit self) {
  claim has_played(old self, :time_out, self)

  @play((edit game) => game.time_out())
}
