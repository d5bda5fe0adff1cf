// What's remembered of a phase's past turns.

must only panic explicitly

import ./planning { Load, full_load }
import ./usage { Usage }

// A load is averaged over about this many cycles, so that one odd turn doesn't upset the plan.
const cycles_remembered = 3

pub data History {
  load: Load = 0,
  // The planned time that its latest turn left over. It's negative if that turn ran long.
  unused: Duration = 0s,
  // When its latest turn ended, or was skipped.
  updated_at: Duration = 0s,
}

// Notes a turn that has just ended or been skipped.
pub fn History.record(edit self, usage: Usage, cycle: Duration, now: Duration) {
  require usage.needed >= 0s and cycle > 0s

  if now < @updated_at { panic("time doesn't go back") }
  @load = updated_load(@load, usage.needed, now - @updated_at, cycle)
  @unused = usage.planned - usage.length
  @updated_at = now
}

// The time that the other phases have left over since this one's last turn. What one of them has
// already spent on an extension counts against it, so no time is given out twice.
pub fn spare_time(histories: [History], phase: Size) -> Duration {
  claim result >= 0s

  var spare = 0s
  for other, history in histories {
    if other != phase { spare += history.unused }
  }

  max(spare, 0s)
}

// Folds in the work that built up over `period`, which counts in proportion to its length. The work
// is capped at the period, so that one huge backlog can't squeeze the other phases for long.
fn updated_load(load: Load, needed: Duration, period: Duration, cycle: Duration) -> Load {
  require needed >= 0s and period >= 0s and cycle > 0s

  claim if needed == 0s { result <= load }
  claim if needed >= period { result >= load }

  memory = i128(cycle.micros()) * cycles_remembered
  work = i128(min(needed, period).micros())
  Int((memory * load + work * full_load) / (memory + period.micros()))
}
