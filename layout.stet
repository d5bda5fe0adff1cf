// The phases and times that the user gives, once they've been checked.

must only panic explicitly

// A set of queues that are served together. A phase is known by its position in the list of
// phases, which is also the order of their turns.
pub data Phase {
  // The names of its queues. A queue may be in several phases.
  queues: List<Text>,
  // The least that a turn lasts once it has started.
  minimum: Duration,
  // The time that's lost between the end of its turn and the start of the next.
  changeover: Duration,
  // Replaces `changeover` when the next turn goes to one of these phases.
  changeover_to: Map<Int, Duration> = Map(),
  // Its arrivals have thinned out once its queues are empty and nobody has come for this long.
  gap: Duration = 0s,
  // Whether its changeover to each phase has to pass even if other turns come in between, as it
  // does where traffic is still crossing after the turn.
  must_clear: Bool = false,
  // A queue is stalled while it has someone waiting and has stood still for this long in this
  // phase's turn. Of several arrivals in a row, only the first counts as a move. It has to be
  // longer than the slowest real service.
  stall_time: Duration? = none,
}

// Why a list of phases was refused. An Int is the position of the phase at fault.
pub type SetupError =
  | no_phases
  | no_queues(Int)
  | minimum_not_positive(Int)
  | stall_time_not_positive(Int)
  | negative_time(Int)
  | bad_changeover_target(Int)
  | cycle_too_short

SetupError is Shown {
  fn text(self) -> Text {
    match self {
      :no_phases => "there are no phases"
      :no_queues(phase) => "phase {phase} has no queues"
      :minimum_not_positive(phase) => "phase {phase} needs a minimum above zero"
      :stall_time_not_positive(phase) => "phase {phase} needs a stall time above zero, or none"
      :negative_time(phase) => "phase {phase} has a negative time"
      :bad_changeover_target(phase) => "changeover_to of phase {phase} has to name other phases"
      :cycle_too_short => "the minimums and changeovers don't fit in longest_cycle"
    }
  }
}

pub type Layout {
  pub readonly phases: List<Phase>,
  pub readonly longest_cycle: Duration,
  // The changeover after each phase, in a cycle that skips nothing.
  pub readonly changeovers: List<Duration>,
  // The total of those changeovers.
  pub readonly lost_time: Duration,
  // The lost time plus every phase's minimum.
  pub readonly shortest_cycle: Duration,
}
  claim @phases.size > 0 and @changeovers.size == @phases.size
  claim every at, phase in @phases { makes_sense(phase, at, @phases.size) }
  claim every at, time in @changeovers { time == planned_changeover(@phases, at) }
  claim 0s <= @lost_time < @shortest_cycle <= @longest_cycle
  claim @lost_time.micros() == total_micros(@changeovers)
  claim @shortest_cycle.micros()
    == @lost_time.micros() + @phases.sum(phase => phase.minimum.micros())

pub fn Layout.new(take phases: List<Phase>, longest_cycle: Duration) -> Layout fails SetupError {
  claim succeeds == is_workable(old phases, longest_cycle)
  claim if succeeds {
    identical(result.phases, old phases) and result.longest_cycle == longest_cycle
  }

  if phases.is_empty() { fail :no_phases }
  for at, phase in phases {
    if phase.fault(at, phases.size) is some(fault) { fail fault }
  }

  var changeovers = List<Duration>(), lost_time = 0s, shortest_cycle = 0s
  for at, phase in phases {
    invariant changeovers.size == at and lost_time.micros() == total_micros(changeovers)
    invariant lost_time.micros()
      == range_list(0, at).sum(each => planned_changeover(phases, each).micros())
    invariant shortest_cycle.micros()
      == lost_time.micros() + phases[..at].sum(each => each.minimum.micros())
    invariant 0s <= lost_time <= shortest_cycle
      and (at == 0 or lost_time < shortest_cycle <= longest_cycle)

    changeover = changeover_between(phases, at, following(at, phases.size))

    // A sum of Durations stops at the largest one, which would hide a cycle that's too long.
    if shortest_cycle.micros() + phase.minimum.micros() + changeover.micros()
        > longest_cycle.micros() {
      fail :cycle_too_short
    }

    changeovers.push(changeover)
    lost_time += changeover
    shortest_cycle += phase.minimum + changeover
  }

  Layout { phases, longest_cycle, changeovers, lost_time, shortest_cycle }
}

fn Phase.fault(self, at: Size, phase_count: Size) -> SetupError? {
  claim (result is none) == makes_sense(self, at, phase_count)

  if @queues.is_empty() { return :no_queues(at) }
  if @minimum <= 0s { return :minimum_not_positive(at) }
  if @stall_time is some(time) and time <= 0s { return :stall_time_not_positive(at) }
  if @changeover < 0s or @gap < 0s { return :negative_time(at) }
  if @changeover_to.any((_, time) => time < 0s) { return :negative_time(at) }
  if @changeover_to.any((to, _) => to == at or not (0 <= to < phase_count)) {
    return :bad_changeover_target(at)
  }

  none
}

// The phase whose turn comes after this one's, if none is skipped.
pub fn following(phase: Size, phase_count: Size) -> Size {
  if phase + 1 < phase_count { phase + 1 } else { 0 }
}

// A phase only follows itself if it's the only one, and then it loses no time.
pub fn changeover_between(phases: [Phase], from: Size, to: Size) -> Duration {
  require from < phases.size

  if from == to { return 0s }
  phases[from].changeover_to.get(to) else phases[from].changeover
}

pub spec fn total_micros(times: [Duration]) -> Int { times.sum(time => time.micros()) }

// The phases make sense, and a cycle that skips none of them has room for their minimums.
pub spec fn is_workable(phases: [Phase], longest_cycle: Duration) -> Bool {
  lost_time = range_list(0, phases.size).sum(at => planned_changeover(phases, at).micros())
  phases.size > 0
    and (every at, phase in phases { makes_sense(phase, at, phases.size) })
    and lost_time + phases.sum(phase => phase.minimum.micros()) <= longest_cycle.micros()
}

spec fn makes_sense(phase: Phase, at: Int, phase_count: Int) -> Bool {
  phase.queues.size > 0
    and phase.minimum > 0s
    and (if phase.stall_time is some(time) { time > 0s })
    and phase.changeover >= 0s
    and phase.gap >= 0s
    and every to, time in phase.changeover_to { 0 <= to < phase_count and to != at and time >= 0s }
}

// The changeover after a phase in a cycle that skips nothing. A lone phase has none.
spec fn planned_changeover(phases: [Phase], at: Int) -> Duration {
  if phases.size == 1 { return 0s }
  phase = phases.get(at) else return 0s
  time_to_change(phase, if at == phases.size - 1 { 0 } else { at + 1 })
}

pub spec fn time_to_change(from: Phase, to: Int) -> Duration {
  from.changeover_to.get(to) else from.changeover
}
