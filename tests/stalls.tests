// Checks stalls on README.md's bridge. Each turn is planned for 15.5s, and east starts at 15s.

import turns { Advice, Controller, Ending, Phase, Usage }

const east = Phase { queues: ["east"], minimum: 8s, changeover: 15s, gap: 3s, stall_time: 5s }
const west = Phase { ..east, queues: ["west"] }

// The first phase has just started, with one arrival at 5s for each name in `waiting`.
fn started(first: Phase, waiting: [Str]) -> Controller {
  var bridge = Controller.new([first, west], 150s)
  for queue in waiting { bridge.arrive(queue, 5s) }
  expect bridge.advance(15s) == Advice { action: :start(0), until: 23s }
  bridge
}

fn end_at(edit bridge: Controller, now: Duration) -> Ending {
  :end(ending) = bridge.advance(now).action else panic("the turn didn't end at {now}")
  ending
}

test "a turn that runs out of time lists its stalled queues, and doesn't measure them" {
  var bridge =
    started(Phase { ..east, queues: ["n", "s"] }, ["n", "s", "s", "s", "s", "s", "s", "west"])
  for now in [19s, 23s, 27s] {
    bridge.depart("s", now)
    expect bridge.advance(now).action == :keep(0)
  }

  ending = end_at(edit bridge, 30.5s)
  expect ending.reason == :out_of_time and ending.stalled == ["n"]
  expect ending.usage == Usage { planned: 15.5s, length: 15.5s, used: 15.5s, needed: 31s }
}

test "stalled queues are listed once each, in the phase's order" {
  var bridge = started(Phase { ..east, queues: ["s", "e", "n", "s"] }, ["n", "s", "west"])
  expect end_at(edit bridge, 1m).stalled == ["s", "n"]
  expect bridge.waiting("n") == 1 and bridge.waiting("s") == 1
}

test "a stretch that reaches the stall time isn't used, even if the queue moves again" {
  (moved, used) = each((20s, 2s), (20s - 1us, 7s - 1us))
  var bridge = started(east, ["east", "east", "west"])
  bridge.depart("east", moved)
  bridge.depart("east", moved + 2s)

  ending = end_at(edit bridge, 23s)
  expect ending.reason == :thinned_out and ending.stalled.is_empty()
  expect ending.usage.used == used and ending.usage.needed == used
}

test "a stall time that never runs out doesn't stall a queue at the last time that there is" {
  last = (1 << 60) * 1us
  var machine =
    Controller.new([Phase { ..east, stall_time: last }, Phase { ..west, changeover: 0s }], 150s)
  expect machine.advance(0s).action == :start(0)
  for queue in ["east", "west"] { machine.arrive(queue, 1us) }

  ending = end_at(edit machine, last)
  expect ending.reason == :out_of_time and ending.stalled.is_empty()
}
