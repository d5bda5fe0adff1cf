// Checks stalls on README.md's bridge. Each turn is planned for 15.5s, and east starts at 15s.

import turns { Advice, Controller, Phase, Usage }
import ./helpers { end_at, longest_time, started }
import ./roads { Roads }

type Seconds = Int where 1 <= it <= 9

// What can be reported while nobody leaves a queue.
type Blocked = arrive | same_recount | hurry | advance

const east = Phase { ..helpers.east, stall_time: 5s }
const west = Phase { ..helpers.west, stall_time: 5s }

test "a missed departure ends the turn as stalled, and the queue keeps its count and its turns" {
  var bridge = started([east, west], ["east", "east", "west"])
  bridge.depart("east", 19s)
  expect bridge.advance(19s) == Advice { action: :keep(0), until: 24s }

  first = end_at(edit bridge, 24s)
  expect first.reason == :stalled and first.stalled == ["east"]
  expect first.usage == Usage { planned: 15.5s, length: 9s, used: 4s, needed: 4s }
  expect bridge.waiting("east") == 1

  expect bridge.advance(39s).action == :start(1)
  bridge.depart("west", 40s)
  expect bridge.advance(40s) == Advice { action: :keep(1), until: 47s }
  second = end_at(edit bridge, 47s)
  expect second.reason == :thinned_out and second.stalled.is_empty() and second.next == 0
}

test "an arrival and a departure put off a stall, but the same count again doesn't" {
  var bridge = started([east, west], ["east"])
  expect bridge.advance(23s) == Advice { action: :rest(0), until: none }
  bridge.arrive("east", 100s)
  expect bridge.advance(100s).action == :rest(0)
  bridge.arrive("west", 101s)
  expect bridge.advance(101s) == Advice { action: :keep(0), until: 105s }
  bridge.depart("east", 102s)
  expect bridge.advance(102s) == Advice { action: :keep(0), until: 107s }
  bridge.recount("east", 1, 104s)
  expect bridge.advance(104s) == Advice { action: :keep(0), until: 107s }

  ending = end_at(edit bridge, 107s)
  expect ending.reason == :stalled
  expect ending.usage == Usage { planned: 15.5s, length: 92s, rested: 86s, used: 2s, needed: 2s }
}

test "a recount that gives a different count puts off a stall" {
  var bridge = started([east, west], ["east", "west"])
  bridge.recount("east", 2, 22s)
  expect bridge.advance(23s) == Advice { action: :keep(0), until: 27s }
}

test "a stalled turn gets its minimum and its gap" {
  var bridge = started([Phase { ..east, stall_time: 1s }, west], ["east", "west"])
  expect bridge.advance(20s) == Advice { action: :keep(0), until: 23s }
  bridge.arrive("east", 22s)
  expect bridge.advance(23s) == Advice { action: :keep(0), until: 25s }
  expect end_at(edit bridge, 25s).reason == :stalled
}

test "a stalled turn rests until someone else is waiting" {
  var bridge = started([east, west], ["east"])
  expect bridge.advance(1h) == Advice { action: :rest(0), until: none }
  bridge.arrive("west", 2h)
  expect end_at(edit bridge, 2h).reason == :stalled
}

test "a turn that stalls just as its time is up counts as stalled" {
  var bridge = started([Phase { ..east, stall_time: 15.5s }, west], ["east", "west"])
  expect bridge.advance(23s) == Advice { action: :keep(0), until: 30.5s }
  expect end_at(edit bridge, 30.5s).reason == :stalled
}

test "a shared queue stalls afresh in each turn, by the serving phase's stall time" {
  patient = Phase { ..west, queues: ["west", "east"], stall_time: 10s }
  var junction = Controller.new([east, patient, Phase { ..east, queues: ["north"] }], 150s)
  for queue in ["east", "north"] { junction.arrive(queue, 5s) }
  expect junction.advance(15s).action == :start(0)
  expect end_at(edit junction, 23s).stalled == ["east"]

  expect junction.advance(38s).action == :start(1)
  expect junction.advance(46s) == Advice { action: :keep(1), until: 48s }
  expect end_at(edit junction, 48s).stalled == ["east"]
}

test "a turn that runs out of time lists its stalled queues, and doesn't measure them" {
  var bridge = started(
    [Phase { ..east, queues: ["n", "s"] }, west],
    ["n", "s", "s", "s", "s", "s", "s", "west"],
  )
  for now in [19s, 23s, 27s] {
    bridge.depart("s", now)
    expect bridge.advance(now).action == :keep(0)
  }

  ending = end_at(edit bridge, 30.5s)
  expect ending.reason == :out_of_time and ending.stalled == ["n"]
  expect ending.usage == Usage { planned: 15.5s, length: 15.5s, used: 15.5s, needed: 31s }
}

test "stalled queues are listed once each, in the phase's order" {
  var bridge = started([Phase { ..east, queues: ["s", "e", "n", "s"] }, west], ["n", "s", "west"])
  expect end_at(edit bridge, 1m).stalled == ["s", "n"]
  expect bridge.waiting("n") == 1 and bridge.waiting("s") == 1
}

test "a stretch that reaches the stall time isn't used, even if the queue moves again" {
  (moved, used) = each((20s, 2s), (20s - 1us, 7s - 1us))
  var bridge = started([east, west], ["east", "east", "west"])
  bridge.depart("east", moved)
  bridge.depart("east", moved + 2s)

  ending = end_at(edit bridge, 23s)
  expect ending.reason == :thinned_out and ending.stalled.is_empty()
  expect ending.usage.used == used and ending.usage.needed == used
}

test "a stall time that never runs out doesn't stall a queue at the last time that there is" {
  var machine = Controller.new(
    [Phase { ..east, stall_time: longest_time }, Phase { ..west, changeover: 0s }],
    150s,
  )
  expect machine.advance(0s).action == :start(0)
  for queue in ["east", "west"] { machine.arrive(queue, 1us) }

  ending = end_at(edit machine, longest_time)
  expect ending.reason == :out_of_time and ending.stalled.is_empty()
}

test "only a queue's first arrival in a turn puts off a stall, but later ones restart the gap" {
  var bridge = started([east, west], ["east", "west"])
  for now in [19s, 22s] { bridge.arrive("east", now) }
  expect bridge.advance(23s) == Advice { action: :keep(0), until: 25s }

  ending = end_at(edit bridge, 25s)
  expect ending.reason == :stalled and bridge.waiting("east") == 3
  expect ending.usage == Usage { planned: 15.5s, length: 10s, used: 4s, needed: 4s }
}

test "after a departure or a recount, one more arrival puts off a stall" {
  var bridge = started([east, west], ["east", "west"])
  bridge.arrive("east", 19s)
  if each(false, true) { bridge.depart("east", 21s) } else { bridge.recount("east", 4, 21s) }
  bridge.arrive("east", 22s)
  expect bridge.advance(23s) == Advice { action: :keep(0), until: 27s }

  ending = end_at(edit bridge, 27s)
  expect ending.reason == :stalled and ending.usage.used == 7s and ending.usage.needed == 7s
}

test "a queue that stalled during a rest is only given one more chance by arrivals" {
  var bridge = started([east, west], ["east"])
  bridge.arrive("east", 100s)
  bridge.arrive("west", 101s)
  expect bridge.advance(101s) == Advice { action: :keep(0), until: 105s }
  bridge.arrive("east", 103s)
  expect bridge.advance(103s) == Advice { action: :keep(0), until: 106s }

  ending = end_at(edit bridge, 106s)
  expect ending.reason == :stalled
  expect ending.usage == Usage { planned: 15.5s, length: 91s, rested: 86s, used: 0s, needed: 0s }
}

test "a blocked queue that people keep joining doesn't take the other side's time" {
  interval = each(4s, 1s)
  var bridge = Roads.new([east, west])
  while bridge.now < 1h {
    // Only the controller is told, so that they never leave.
    if bridge.now % interval == 0s { bridge.controller.arrive("east", bridge.now) }
    if bridge.now % 4s == 0s { bridge.arrive("west") }
    bridge.tick()
  }

  expect bridge.waiting("west") < 20 and bridge.controller.plan.turns[0] < 20s
}

test "arrivals alone can't keep a queue from stalling, or make it look busy" (
  stall_seconds: Seconds,
  was_waiting: Bool,
  first_after: Seconds,
  steps: List<(Seconds, Blocked)>,
) {
  stall_time = stall_seconds * 1s
  var bridge = started([Phase { ..east, stall_time }, west], [])
  if was_waiting { bridge.recount("east", 1, 15s) }
  first = 15s + first_after * 1s
  bridge.arrive("east", first)

  var now = first
  for (seconds, step) in steps {
    now += seconds * 1s
    match step {
      :arrive => bridge.arrive("east", now)
      :same_recount => bridge.recount("east", bridge.waiting("east") else never, now)
      :hurry => bridge.hurry("east", now)
      :advance => _ = bridge.advance(now)
    }
  }

  // An urgent queue ends the turn, to show how east stands.
  now = max(now, max(first + stall_time, 23s))
  bridge.arrive("west", now)
  bridge.hurry("west", now)
  ending = end_at(edit bridge, now)
  expect ending.stalled == ["east"] and ending.usage.needed < stall_time
}
