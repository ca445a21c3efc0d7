// Times how long a seated guest has been silent. What that leads to is up to their table.
import ./reunion { Seat }

const max_silence = 1h

pub type SilentHour =
  | running(ends_at: MonotonicTime)
  | dozed  // The hour has run out, and the table has been told.

pub fn SilentHour.from_now() -> SilentHour { :running(Clock.monotonic() + max_silence) }

pub fn SilentHour.time_left(self) -> Duration {
  match self {
    :running(ends_at) => ends_at - Clock.monotonic()
    :dozed => forever
  }
}

pub fn SilentHour.doze_if_over(edit self, seat: Seat) {
  if self is :running(ends_at) and Clock.monotonic() >= ends_at {
    seat.change((edit room) => room.doze(seat.name))
    self = :dozed
  }
}

pub fn SilentHour.wake_if_dozed(self, seat: Seat) {
  if self is :dozed { seat.change((edit room) => room.wake(seat.name)) }
}
