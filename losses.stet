// Keeps track of whether a queue whose count is lost has had its assumed share of the time.

must only panic explicitly

import ./usage { Percent }

// A lost queue has caught up once it has been served for its share of the time since `since`.
pub data Loss {
  load: Percent,
  // When it was lost, or when a turn last ended with it caught up. Time that it was served beyond
  // its share isn't saved up, since that can't serve those who come later.
  since: Duration,
  // How long it has been served since then, in turns that have ended.
  served: Duration = 0s,
}

// When it catches up if the turn that began at this time goes on, or none if it never does.
pub fn Loss.catches_up_at(self, turn_began: Duration) -> Duration? {
  claim every time: Duration {
    if time >= turn_began {
      (result is some(from) and from <= time) == @has_caught_up(turn_began, time)
    }
  }

  if @load == 100 { return none }
  unserved = i128(max(turn_began, @since).micros() - @since.micros() - @served.micros())
  if unserved <= 0 { return @since }
  time = @since.micros() + (unserved * 100 + 99 - @load) / (100 - @load)  // Rounds up.
  Duration.checked_from_micros(try Int.of(time))
}

pub fn Loss.after_turn(self, began: Duration, ended: Duration) -> Loss {
  if @catches_up_at(began) is some(time) and time <= ended {
    return Loss { load: @load, since: ended }
  }

  Loss { ..self, served: @served + (ended - max(began, @since)) }
}

// By this time, in a turn that's still going on, it has been served for its share.
pub spec fn Loss.has_caught_up(self, turn_began: Duration, time: Duration) -> Bool {
  served = @served.micros() + time.micros() - max(turn_began, @since).micros()
  @load < 100 and time >= @since and served * 100 >= (time.micros() - @since.micros()) * @load
}
