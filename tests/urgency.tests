// Checks urgent queues on README.md's bridge. Each turn is planned for 15.5s, and east starts at
// 15s.

import turns { Advice, Controller, Phase, Usage }
import ./helpers { east, end_at, phase_of, started, west }

const mid = phase_of(["mid"])

// By 23s, two of east's four have departed, and one is waiting in west.
fn busy_bridge() -> Controller {
  var bridge = started([east, west], ["east", "east", "east", "east", "west"])
  for time in [19s, 23s] { bridge.depart("east", time) }
  bridge
}

test "marking a queue that's being served changes nothing but the time" {
  var bridge = busy_bridge()
  bridge.hurry("east", 25s)
  expect bridge.is_urgent("east") == false
  expect bridge.advance(24s) fails :time_went_back
  expect bridge.advance(25s) == Advice { action: :keep(0), until: 30.5s }
}

test "the mark goes when the count falls to 0, and an arrival doesn't bring it back" {
  var bridge = busy_bridge()
  for _ in 0..2 { bridge.hurry("west", 25s) }
  expect bridge.is_urgent("west") == true and bridge.waiting("west") == 1
  if each(false, true) { bridge.recount("west", 0, 25s) } else { bridge.depart("west", 25s) }
  expect bridge.is_urgent("west") == false
  expect bridge.advance(25s) == Advice { action: :rest(0), until: none }

  bridge.arrive("west", 26s)
  expect bridge.is_urgent("west") == false
  expect bridge.advance(26s) == Advice { action: :keep(0), until: 41.5s }
}

test "the mark stays through any report that leaves someone waiting" {
  var bridge = busy_bridge()
  bridge.hurry("west", 25s)
  bridge.arrive("west", 25s)
  bridge.depart("west", 25s)
  bridge.lose("west", 20, 25s)
  bridge.depart("west", 25s)
  bridge.recount("west", 1, 25s)
  expect bridge.is_urgent("west") == true
}

test "a queue can be marked in the changeover before its turn or after it, until its turn starts" {
  var bridge = busy_bridge()
  _ = end_at(edit bridge, 30.5s)
  for queue in ["east", "west"] { bridge.hurry(queue, 31s) }
  expect bridge.is_urgent("east") == true and bridge.is_urgent("west") == true
  expect bridge.advance(45.5s).action == :start(1)
  expect bridge.is_urgent("east") == true and bridge.is_urgent("west") == false
}

test "a mark is refused for its time, then its queue, then an empty one, and changes nothing" {
  var bridge = started([east, west], ["west"])
  bridge.recount("west", 1, 20s)
  expect bridge.hurry(each("north", "east", "west"), 19s) fails :time_went_back
  expect bridge.hurry("north", 30s) fails :unknown_queue("north")
  expect bridge.hurry("east", 30s) fails :nobody_waiting("east")
  bridge.arrive("east", 21s)
  expect bridge.is_urgent("east") == false and bridge.is_urgent("west") == false
  expect bridge.is_urgent("north") is none and bridge.is_lost("north") is none
}

test "a busy turn is cut short for an urgent queue, whose ordinary turn can use the time left" {
  var bridge = busy_bridge()
  bridge.hurry("west", 25s)
  expect bridge.waiting("west") == 1
  ending = end_at(edit bridge, 25s)
  expect ending.reason == :hurried
  expect ending.usage == Usage { planned: 15.5s, length: 10s, used: 10s, needed: 20s }

  expect bridge.advance(39s) == Advice { action: :wait, until: 40s }
  expect bridge.is_urgent("west") == true
  expect bridge.advance(40s).action == :start(1)
  expect bridge.is_urgent("west") == false
  expect bridge.advance(48s) == Advice { action: :keep(1), until: 55.5s }
  expect bridge.advance(55.5s) == Advice { action: :extend(1), until: 61s }
}

test "a queue that's recounted above 0 still hurries the turn" {
  var bridge = busy_bridge()
  for _ in 0..2 { bridge.hurry("west", 25s) }
  bridge.recount("west", 3, 25s)
  expect bridge.is_urgent("west") == true
  expect end_at(edit bridge, 25s).reason == :hurried
}

test "a turn that's out of time anyway keeps that reason" {
  var bridge = busy_bridge()
  bridge.hurry("west", 30.5s)
  ending = end_at(edit bridge, 30.5s)
  expect ending.reason == :out_of_time and ending.usage.used == 15.5s and ending.usage.needed == 31s
}

test "a turn is hurried while its gap is running, and has thinned out once that's over" {
  var bridge = started([east, west], ["east", "west"])
  bridge.depart("east", 19s)
  bridge.arrive("east", 22s)
  bridge.depart("east", 23s)
  expect bridge.advance(23s) == Advice { action: :keep(0), until: 25s }
  var later = copy bridge

  bridge.hurry("west", 24s)
  ending = end_at(edit bridge, 24s)
  expect ending.reason == :hurried
  expect ending.usage == Usage { planned: 15.5s, length: 9s, used: 5s, needed: 5s }

  later.hurry("west", 25s)
  expect end_at(edit later, 25s).reason == :thinned_out
}

test "a turn that has stalled keeps that reason, and a mark doesn't put off the stall" {
  var bridge = started([Phase { ..east, stall_time: 5s }, west], ["east", "west"])
  for queue in ["east", "west"] { bridge.hurry(queue, 19s) }
  expect end_at(edit bridge, 23s).reason == :stalled
}

test "a rest counts toward the minimum of a turn that's hurried" {
  var bridge = started([east, west], [])
  expect bridge.advance(23s).action == :rest(0)
  bridge.arrive("east", 98s)
  bridge.arrive("west", 100s)
  expect bridge.advance(100s) == Advice { action: :keep(0), until: 115.5s }

  bridge.hurry("west", 100s)
  ending = end_at(edit bridge, 100s)
  expect ending.reason == :hurried
  expect ending.usage == Usage { planned: 15.5s, length: 85s, rested: 85s, used: 2s, needed: 2s }
  expect bridge.advance(115s - 1us) == Advice { action: :wait, until: 115s }
  expect bridge.advance(115s).action == :start(1)
}

test "a lost queue can be marked, and an empty phase on the way to it is skipped" {
  var junction = Controller.new([east, mid, west], 150s)
  junction.arrive("east", 5s)
  junction.lose("west", 20, 5s)
  expect junction.advance(15s).action == :start(0)
  junction.hurry("west", 24s)
  ending = end_at(edit junction, 24s)
  expect ending.reason == :hurried and ending.next == 2 and ending.skipped == [1]
  expect junction.advance(39s).action == :start(2)
  expect junction.is_lost("west") == true and junction.is_urgent("west") == false
}

test "each turn on the way to an urgent queue still gets its minimum, and just that" {
  var junction = started([east, mid, west], ["east", "mid", "west"])
  junction.hurry("west", 16s)
  expect junction.advance(each(16s, 23s - 1us)) == Advice { action: :keep(0), until: 23s }
  ending = end_at(edit junction, 23s)
  expect ending.reason == :hurried and ending.next == 1

  expect junction.advance(38s) == Advice { action: :start(1), until: 46s }
  expect junction.advance(40s) == Advice { action: :keep(1), until: 46s }
  expect end_at(edit junction, 46s).reason == :hurried
  expect junction.advance(61s).action == :start(2)
}

test "urgent queues are reached in the phases' order, and each hurries the other's turn" {
  var junction = started([east, mid, west], ["east", "mid", "west"])
  for queue in each(["mid", "west"], ["west", "mid"]) { junction.hurry(queue, 23s) }
  expect end_at(edit junction, 23s).next == 1
  expect junction.advance(38s).action == :start(1)
  expect junction.is_urgent("mid") == false and junction.is_urgent("west") == true
  expect end_at(edit junction, 46s).reason == :hurried
}

test "the mark on a shared queue goes with the first turn that serves it" {
  var junction = started([east, Phase { ..mid, queues: ["mid", "west"] }, west], ["east", "west"])
  junction.hurry("west", 23s)
  expect end_at(edit junction, 23s).next == 1
  expect junction.advance(38s).action == :start(1)
  expect junction.is_urgent("west") == false
  expect junction.advance(46s) == Advice { action: :keep(1), until: 53.5s }
}

test "a turn with an extension left is hurried, whether or not that has begun" {
  var bridge = started([east, west], ["west"])
  expect end_at(edit bridge, 23s).reason == :thinned_out
  bridge.arrive("east", 30s)
  expect bridge.advance(38s).action == :start(1)
  expect bridge.advance(53.5s) == Advice { action: :extend(1), until: 61s }

  now = each(53.5s, 61s - 1us, 61s)
  bridge.hurry("east", now)
  expect end_at(edit bridge, now).reason == if now < 61s { :hurried } else { :out_of_time }
}

test "a mark doesn't redirect a changeover that has passed its phase" {
  var junction = started([east, mid, west], ["west"])
  expect end_at(edit junction, 23s).skipped == [1]
  junction.arrive("mid", 24s)
  junction.hurry("mid", 24s)
  expect junction.advance(24s) == Advice { action: :wait, until: 38s }
  expect junction.advance(38s).action == :start(2)
  ending = end_at(edit junction, 46s)
  expect ending.reason == :hurried and ending.next == 1
}
