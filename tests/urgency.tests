// Checks urgent queues on README.md's bridge. Each turn is planned for 15.5s, and east starts at
// 15s.

import turns { Advice, Controller, Ending, Phase }

const east = Phase { queues: ["east"], minimum: 8s, changeover: 15s, gap: 3s, must_clear: true }
const west = Phase { ..east, queues: ["west"] }

// East starts at 15s, with one waiting in each of these queues since 5s.
fn started(phases: List<Phase>, waiting: [Str]) -> Controller {
  var controller = Controller.new(phases, 150s)
  for queue in waiting { controller.arrive(queue, 5s) }
  expect controller.advance(15s).action == :start(0)
  controller
}

// By 23s, two of east's four have departed, and one is waiting in west.
fn busy_bridge() -> Controller {
  var bridge = started([east, west], ["east", "east", "east", "east", "west"])
  for time in [19s, 23s] { bridge.depart("east", time) }
  bridge
}

fn end_at(edit bridge: Controller, now: Duration) -> Ending {
  :end(ending) = bridge.advance(now).action else panic("the turn didn't end at {now}")
  ending
}

test "marking a queue that's being served changes nothing but the time" {
  var bridge = busy_bridge()
  bridge.hurry("east", 25s)
  expect bridge.is_urgent("east") == false
  expect bridge.advance(24s) fails :time_went_back
  expect bridge.advance(25s) == Advice { action: :keep(0), until: 30.5s }
}

test "the mark goes when the count falls to 0, and an arrival doesn't bring it back" {
  var bridge = busy_bridge()
  for _ in 0..2 { bridge.hurry("west", 25s) }
  expect bridge.is_urgent("west") == true and bridge.waiting("west") == 1
  if each(false, true) { bridge.recount("west", 0, 25s) } else { bridge.depart("west", 25s) }
  expect bridge.is_urgent("west") == false
  expect bridge.advance(25s) == Advice { action: :rest(0), until: none }

  bridge.arrive("west", 26s)
  expect bridge.is_urgent("west") == false
  expect bridge.advance(26s) == Advice { action: :keep(0), until: 41.5s }
}

test "the mark stays through any report that leaves someone waiting" {
  var bridge = busy_bridge()
  bridge.hurry("west", 25s)
  bridge.arrive("west", 25s)
  bridge.depart("west", 25s)
  bridge.lose("west", 20, 25s)
  bridge.depart("west", 25s)
  bridge.recount("west", 1, 25s)
  expect bridge.is_urgent("west") == true
}

test "a queue can be marked in the changeover before its turn or after it, until its turn starts" {
  var bridge = busy_bridge()
  _ = end_at(edit bridge, 30.5s)
  for queue in ["east", "west"] { bridge.hurry(queue, 31s) }
  expect bridge.is_urgent("east") == true and bridge.is_urgent("west") == true
  expect bridge.advance(45.5s).action == :start(1)
  expect bridge.is_urgent("east") == true and bridge.is_urgent("west") == false
}

test "a mark is refused for its time, then its queue, then an empty one, and changes nothing" {
  var bridge = started([east, west], ["west"])
  bridge.recount("west", 1, 20s)
  expect bridge.hurry(each("north", "east", "west"), 19s) fails :time_went_back
  expect bridge.hurry("north", 30s) fails :unknown_queue("north")
  expect bridge.hurry("east", 30s) fails :nobody_waiting("east")
  bridge.arrive("east", 21s)
  expect bridge.is_urgent("east") == false and bridge.is_urgent("west") == false
  expect bridge.is_urgent("north") is none and bridge.is_lost("north") is none
}
