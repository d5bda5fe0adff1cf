// Checks when a lost queue's turn is cut short, on README.md's bridge.

import turns { Advice, Controller, Phase }
import ./helpers { east, end_at, phase_of, west }

const with_path = phase_of(["west", "path"])
const stalling: List<Phase> = [Phase { ..east, stall_time: 5s }, Phase { ..west, stall_time: 5s }]

// West has been lost at 20% from the start. East's first turn ran so long that west is planned
// hours for its second, which has started at 1,068.5s. By then west has gone unserved for 1,053s,
// so it catches up at 1,316.25s. Its margin is 15.5s.
fn after_a_rush(phases: List<Phase> = [east, west], path_percent: Int? = none) -> Controller {
  var bridge = Controller.new(phases, 24h)
  bridge.lose("west", 20, 0s)
  if path_percent is some(percent) { bridge.lose("path", percent, 0s) }
  bridge.arrive("east", 0s)
  expect bridge.advance(15s).action == :start(0)

  // East has to keep moving if it could stall.
  if phases[0].stall_time is not none {
    for now in 16..=1000 { bridge.recount("east", 1 + now % 2, now * 1s) }
  }

  _ = end_at(edit bridge, 1000s)
  expect bridge.advance(1015s).action == :start(1)
  expect end_at(edit bridge, 1030.5s).usage.planned == 15.5s
  expect bridge.advance(1045.5s).action == :start(0)
  bridge.depart("east", 1045.5s)
  _ = end_at(edit bridge, 1053.5s)
  expect bridge.advance(1068.5s).action == :start(1) and bridge.plan.turns[1] > 1h
  bridge
}

test "a lost queue's turn is cut short once it has caught up and had its margin" {
  var bridge = after_a_rush(stalling)
  bridge.arrive("east", 1100s)
  if each(false, true) { bridge.lose("west", 20, 1330s) }
  expect bridge.advance(1331.75s - 1us) == Advice { action: :keep(1), until: 1331.75s }
  expect end_at(edit bridge, 1331.75s).reason == :out_of_time

  // Its share now counts from that ending, and it goes unserved for 38s.
  expect bridge.advance(1346.75s).action == :start(0)
  expect end_at(edit bridge, 1354.75s).reason == :stalled
  expect bridge.advance(1369.75s).action == :start(1)
  expect bridge.advance(1369.75s) == Advice { action: :keep(1), until: 1394.75s }
}

test "a rest helps a lost queue to catch up, but its margin goes by the clock" {
  var bridge = after_a_rush(stalling)
  bridge.arrive("east", 10h)
  expect bridge.advance(10h) == Advice { action: :keep(1), until: 10h + 15.5s }
}

test "a lost queue catches up by its latest load, and never at 100%" {
  var bridge = after_a_rush(stalling)
  bridge.arrive("east", 1100s)
  (percent, until) = each((0, 1115.5s), (50, 2121.5s), (100, 1100s + bridge.plan.turns[1]))
  bridge.lose("west", percent, 1100s)
  expect bridge.advance(1100s) == Advice { action: :keep(1), until }
}

test "a counted queue beside a lost one keeps the planned time until it's empty or stalled" {
  var bridge = after_a_rush([stalling[0], with_path])
  for queue in ["east", "path"] { bridge.arrive(queue, 1100s) }
  expect bridge.advance(2000s) == Advice { action: :keep(1), until: 1100s + bridge.plan.turns[1] }
  bridge.depart("path", 2000s)
  expect end_at(edit bridge, 2000s).reason == :out_of_time

  bridge = after_a_rush([stalling[0], Phase { ..with_path, stall_time: 5s }])
  for queue in ["east", "path"] { bridge.arrive(queue, 1330s) }
  bridge.recount("path", 2, 1344s)
  expect bridge.advance(1346s) == Advice { action: :keep(1), until: 1349s }
  expect end_at(edit bridge, 1349s).stalled == ["path"]
}

// Someone comes to east at 1,100s, which starts the clock of west's turn.
fn hold_up_east(edit bridge: Controller) {
  bridge.arrive("east", 1100s)
  expect bridge.advance(1100s) == Advice { action: :keep(1), until: 1331.75s }
}

test "a lost queue's time adds up over several turns" {
  var bridge = after_a_rush()
  hold_up_east(edit bridge)
  bridge.hurry("east", 1100s)
  expect end_at(edit bridge, 1100s).reason == :hurried
  expect bridge.advance(1115s).action == :start(0)
  bridge.depart("east", 1115s)
  expect end_at(edit bridge, 1123s).reason == :thinned_out

  // West's earlier turns total 47s.
  expect bridge.advance(1138s).action == :start(1)
  bridge.arrive("east", 1138s)
  expect bridge.advance(1138s) == Advice { action: :keep(1), until: 1379.25s }
  expect end_at(edit bridge, 1379.25s).reason == :out_of_time
}

test "a recount forgets what a lost queue is owed" {
  var bridge = after_a_rush()
  hold_up_east(edit bridge)
  bridge.recount("west", 1, 1100s)
  bridge.lose("west", 20, 1100s)
  expect bridge.advance(1100s) == Advice { action: :keep(1), until: 1115.5s }
}

test "two lost queues go by the last to catch up" {
  var bridge = after_a_rush([east, with_path], path_percent: 10)
  hold_up_east(edit bridge)
  bridge.recount("west", 0, 1100s)
  expect bridge.advance(1100s) == Advice { action: :keep(1), until: 1185.5s }
}

test "a lost queue's turns in all of its phases count" {
  var junction = Controller.new([east, west, west], 24h)
  junction.lose("west", 20, 0s)
  junction.arrive("east", 0s)
  for (phase, start, end) in [(0, 15s, 1000s), (1, 1015s, 1030.5s), (2, 1045.5s, 1061s)] {
    expect junction.advance(start).action == :start(phase)
    _ = end_at(edit junction, end)
  }

  expect junction.advance(1076s).action == :start(0)
  junction.depart("east", 1076s)
  _ = end_at(edit junction, 1084s)

  expect junction.advance(1099s).action == :start(1)
  junction.arrive("east", 1099s)
  expect junction.advance(1099s) == Advice { action: :keep(1), until: 1350.5s }
  _ = end_at(edit junction, 1350.5s)
  expect junction.advance(1365.5s).action == :start(2)
  expect junction.advance(1365.5s) == Advice { action: :keep(2), until: 1384.75s }
}

test "a lost queue's margin goes by its planned changeover" {
  (percent, until) = each((0, 43.5s), (20, 46s))
  var bridge =
    Controller.new([east, Phase { ..west, changeover_to: Map.of_pairs([(0, 5s)]) }], 150s)
  expect bridge.plan.turns == [13s, 13s]
  bridge.lose("west", percent, 0s)
  bridge.arrive("east", 0s)
  expect bridge.advance(5s).action == :start(0)
  _ = end_at(edit bridge, 18s)

  expect bridge.advance(33s).action == :start(1)
  expect bridge.advance(33s) == Advice { action: :keep(1), until }
  expect end_at(edit bridge, until).reason == :out_of_time
}
