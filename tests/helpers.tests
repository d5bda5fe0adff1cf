// What the other tests share: README.md's bridge, and the steps that start and end a turn.

import turns { Advice, Controller, Ending, Phase }

// The largest Duration, about 36,000 years, at which sums of Durations stop. `forever` is a mere 31
// years, so it tests a limit that's never reached, and this tests the arithmetic.
pub const longest_time = (1 << 60) * 1us

// README.md's bridge. With no load, each turn is planned for 15.5s, and east starts at 15s.
pub const east = Phase { queues: ["east"], minimum: 8s, changeover: 15s, gap: 3s, must_clear: true }
pub const west = phase_of(["west"])

// A phase that's timed as on the bridge.
pub fn phase_of(take queues: List<Text>) -> Phase { Phase { ..east, queues } }

// The first phase has just started, after the last one's changeover. Someone arrived at 0s for each
// name in `waiting`.
pub fn started(phases: List<Phase>, waiting: [Str], longest_cycle: Duration = 150s) -> Controller {
  var controller = Controller.new(phases, longest_cycle)
  for queue in waiting { controller.arrive(queue, 0s) }
  now = phases[phases.size - 1].changeover
  expect controller.advance(now) == Advice { action: :start(0), until: now + phases[0].minimum }
  controller
}

// Asks for advice, which has to be to end the turn.
pub fn end_at(edit controller: Controller, now: Duration) -> Ending {
  :end(ending) = controller.advance(now).action else panic("the turn didn't end at {now}")
  ending
}
