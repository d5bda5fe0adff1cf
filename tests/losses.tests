// Checks lost queues on README.md's bridge, with a stall time. Each turn is planned for 15.5s, and
// east starts at 15s.

import turns { Advice, Controller, Phase, Usage }
import ./helpers { end_at }

const east = Phase { ..helpers.east, stall_time: 5s }
const west = Phase { ..helpers.west, stall_time: 5s }

// West has been lost from the start, and its turn has been holding up someone in east since 50s.
fn serving_lost_west() -> Controller {
  var bridge = Controller.new([east, west], 150s)
  bridge.lose("west", 20, 0s)
  expect bridge.advance(15s).action == :start(0)
  expect end_at(edit bridge, 23s).reason == :thinned_out
  expect bridge.advance(38s).action == :start(1)
  for _ in 0..2 {
    bridge.depart("west", 40s)
    expect bridge.advance(40s) == Advice { action: :rest(1), until: none }
  }

  expect bridge.waiting("west") == 1 and bridge.is_lost("west") == true
  bridge.arrive("east", 50s)
  expect bridge.advance(50s) == Advice { action: :keep(1), until: 65.5s }
  bridge
}

test "a lost queue's turn runs just as planned, and has needed its assumed share" {
  var bridge = serving_lost_west()
  ending = end_at(edit bridge, 65.5s)
  expect ending.reason == :out_of_time and ending.stalled.is_empty()
  expect ending.usage
    == Usage { planned: 15.5s, length: 27.5s, rested: 12s, used: 0s, needed: 13.1s }
}

test "losing a queue again replaces its load" {
  (percent, needed) = each((0, 0s), (100, 65.5s))
  var bridge = serving_lost_west()
  bridge.lose("west", percent, 60s)
  expect end_at(edit bridge, 65.5s).usage.needed == needed
}

test "a recount to zero ends the loss, and a lost queue's arrivals haven't restarted the gap" {
  var bridge = serving_lost_west()
  if each(false, true) { bridge.arrive("west", 54s) }
  bridge.recount("west", 0, 55s)
  expect bridge.is_lost("west") == false

  ending = end_at(edit bridge, 55s)
  expect ending.reason == :thinned_out and ending.usage.used == 0s and ending.usage.needed == 0s
}

test "a recount that ends a loss is a change of count, even if it's 1" {
  var bridge = serving_lost_west()
  bridge.recount("west", 1, 55s)
  expect bridge.is_lost("west") == false
  expect bridge.advance(55s) == Advice { action: :keep(1), until: 60s }

  ending = end_at(edit bridge, 60s)
  expect ending.reason == :stalled and ending.stalled == ["west"]
  expect ending.usage.used == 0s and ending.usage.needed == 0s
}

test "a turn can be extended once its queue is recounted, until it's lost again" {
  var bridge = serving_lost_west()
  bridge.recount("west", 9, 64s)
  expect bridge.advance(65.5s) == Advice { action: :extend(1), until: 69s }
  bridge.lose("west", 1, 67s)

  // What it used before the loss stands, but only its assumed share is needed.
  ending = end_at(edit bridge, 67s)
  expect ending.reason == :out_of_time and ending.usage.used == 3s and ending.usage.needed == 670ms
}

test "a loss starts the turn's clock, and the share counts from the phase's latest skip" {
  var junction = Controller.new([east, west, Phase { ..east, queues: ["north"] }], 150s)
  junction.arrive("north", 0s)
  expect junction.advance(15s).action == :start(0)
  expect end_at(edit junction, 23s).skipped == [1]
  expect junction.advance(38s).action == :start(2)

  junction.lose("west", 50, 100s)
  expect end_at(edit junction, 101s).usage.rested == 62s
  expect junction.advance(116s).action == :start(1)
  expect end_at(edit junction, 223s).usage.needed == 100s
}

test "a loss is refused for its time, then its queue, then its number, and changes nothing" {
  var bridge = Controller.new([east, west], 150s)
  _ = bridge.advance(20s)
  percent = each(-1, 101)
  expect bridge.lose("north", percent, 19s) fails :time_went_back
  expect bridge.lose("north", percent, 30s) fails :unknown_queue("north")
  expect bridge.lose("east", percent, 30s) fails :load_out_of_range(_)
  bridge.arrive("east", 21s)
  expect bridge.is_lost("east") == false and bridge.is_lost("north") is none
}
