// Measures how fully a turn was used.

must only panic explicitly

pub type Percent = Int where 0 <= it <= 100

pub data Usage {
  planned: Duration,
  // How long the turn really lasted.
  length: Duration,
  // The time from its start to its clock's latest start. The clock only runs while someone is
  // held up, in a queue that the turn can't serve.
  rested: Duration = 0s,
  // How much of its length its busiest queue had someone waiting, apart from time spent lost and
  // any stretch of standing still that reached the stall time.
  used: Duration,
  // How long it would have taken to clear every queue, at the pace that each was served. It's more
  // than `used` if anyone was left behind in a queue that isn't stalled. A lost queue has needed
  // its assumed share of the time since the phase's previous turn or skip, whatever it used.
  needed: Duration,
}

pub fn skipped_turn(planned: Duration) -> Usage {
  Usage { planned, length: 0s, used: 0s, needed: 0s }
}

// How much of its planned time and its rest the turn needed. It's above 1 if they were too short.
pub fn Usage.saturation(self) -> F64 {
  @needed.float_seconds() / (@planned + @rested).float_seconds()
}

// If nobody departed, each of those who are left needs at least as long as the first has had.
pub fn time_to_clear(busy: Duration, departed: Size, left: Size) -> Duration {
  if departed == 0 { return busy * max(left, 1) }

  // Like all arithmetic on Durations, this stops at the longest one.
  busy + (busy.micros().mul_div(left, departed, :floor) else Int.max_value()) * 1us
}

// Rounds down to a microsecond.
pub fn share_of(time: Duration, percent: Percent) -> Duration {
  Int(i128(time.micros()) * percent / 100) * 1us
}
