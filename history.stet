// What's remembered of a phase's past turns.

must only panic explicitly

import ./planning { Load, full_load }
import ./usage { Usage }

// A load is averaged over about this many cycles, so that one odd turn doesn't upset the plan.
const cycles_remembered = 3

type Span = Duration where it > 0s

pub data History {
  load: Load = 0,
  // The time that its load is an average over. A new phase counts as having always been idle.
  span: Span = forever,
  // The planned time that its latest turn left over. It's negative if that turn's clock ran long.
  unused: Duration = 0s,
  // When its latest turn ended, or was skipped.
  updated_at: Duration = 0s,
}

// Notes a turn that has just ended or been skipped.
pub fn History.record(edit self, usage: Usage, cycle: Duration, now: Duration) {
  require usage.needed >= 0s and cycle > 0s

  if now < @updated_at { panic("time doesn't go back") }
  period = now - @updated_at
  memory = memory_of(@span, cycle)
  @load = updated_load(@load, memory, usage.needed, period)
  @span = memory + period
  @unused = usage.planned - (usage.length - usage.rested)
  @updated_at = now
}

// The time that the other phases have left over since this one's last turn. What one of them has
// already spent on an extension counts against it, so no time is given out twice.
pub fn spare_time(histories: [History], phase: Size) -> Duration {
  claim result >= 0s

  var spare = 0s
  for other, history in histories {
    if other != phase { spare += history.unused }
  }

  max(spare, 0s)
}

// How much time the old load still counts for. Dropping a part of the span each time leaves about
// `cycles_remembered` real cycles, which can be far shorter than planned ones. The planned cycle is
// only a limit, so that a long rest doesn't outweigh the work that follows it.
fn memory_of(span: Span, cycle: Span) -> Span {
  min(span - span / (cycles_remembered + 1), cycle * cycles_remembered)
}

// Folds in the work that built up over `period`, which counts in proportion to its length. The work
// is capped at the period, so that one huge backlog can't squeeze the other phases for long.
fn updated_load(load: Load, memory: Span, needed: Duration, period: Duration) -> Load {
  require needed >= 0s and period >= 0s

  claim if needed == 0s { result <= load }
  claim if needed >= period { result >= load }

  past = i128(memory.micros())
  work = i128(min(needed, period).micros())
  Int((past * load + work * full_load) / (past + period.micros()))
}
