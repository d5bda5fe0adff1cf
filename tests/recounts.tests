// Checks recounts on README.md's bridge. Each turn is planned for 15.5s, and east starts at 15s.

import turns { Advice, Controller, Usage }
import ./helpers { east, end_at, started, west }

// One of east's two has departed, and one is waiting in west.
fn under_way() -> Controller {
  var bridge = started([east, west], ["east", "east", "west"])
  bridge.depart("east", 19s)
  expect bridge.advance(19s) == Advice { action: :keep(0), until: 30.5s }
  bridge
}

test "a recount to zero lets the turn thin out, and the time already measured stands" {
  var bridge = under_way()
  bridge.recount("east", 0, 25s)
  ending = end_at(edit bridge, 25s)
  expect ending.reason == :thinned_out
  expect ending.usage.used == 10s and ending.usage.needed == 10s
}

test "a queue that's recounted away has needed what it used, even if nobody departed" {
  var bridge = started([east, west], ["east", "east", "west"])
  bridge.recount("east", 0, 17s)
  ending = end_at(edit bridge, 23s)
  expect ending.usage.used == 2s and ending.usage.needed == 2s
}

test "those that a recount finds are timed at the pace of the real departures" {
  (count, needed) = each((4, 77.5s), (1_000_000_000, 15.5s * 1_000_000_001))
  var bridge = under_way()
  bridge.recount("east", count, 25s)
  expect bridge.advance(25s) == Advice { action: :keep(0), until: 30.5s }

  ending = end_at(edit bridge, 30.5s)
  expect ending.reason == :out_of_time and ending.stalled.is_empty()
  expect ending.usage == Usage { planned: 15.5s, length: 15.5s, used: 15.5s, needed }
}

test "a recount that fills or empties a queue starts or stops the turn's clock" {
  var bridge = started([east, west], [])
  bridge.recount("east", 3, 600s)
  expect bridge.advance(600s).action == :rest(0)
  bridge.recount("west", 2, 601s)
  expect bridge.advance(601s) == Advice { action: :keep(0), until: 616.5s }
  bridge.recount("west", 5, 605s)
  expect bridge.advance(605s) == Advice { action: :keep(0), until: 616.5s }
  bridge.recount("west", 0, 610s)
  expect bridge.advance(610s) == Advice { action: :rest(0), until: none }
}

test "a count that flickers to 0 starts the turn's clock again" {
  (flickers, until) = each((true, 40.5s), (false, 30.5s))
  var bridge = Controller.new([east, west], 150s)
  for queue in ["east", "west"] { bridge.arrive(queue, 5s) }
  expect bridge.advance(15s).action == :start(0)
  if flickers { bridge.recount("west", 0, 25s) }
  bridge.recount("west", 1, 25s)
  expect bridge.advance(25s) == Advice { action: :keep(0), until }
}

test "a recount doesn't restart the gap" {
  var bridge = started([east, west], ["west"])
  bridge.recount("east", 3, 22s)
  bridge.recount("east", 0, 22s)
  expect end_at(edit bridge, 23s).reason == :thinned_out
}

test "a recount doesn't redirect a changeover, even if it empties the next phase" {
  var bridge = under_way()
  _ = end_at(edit bridge, 30.5s)
  bridge.recount("west", 0, 35s)
  expect bridge.advance(35s) == Advice { action: :wait, until: 45.5s }
  expect bridge.advance(45.5s).action == :start(1)
}

test "a recount is refused for its time, then its queue, then its number, and changes nothing" {
  var bridge = started([east, west], ["east"])
  _ = bridge.advance(20s)
  expect bridge.recount("north", -1, 19s) fails :time_went_back
  expect bridge.recount("north", -1, 30s) fails :unknown_queue("north")
  expect bridge.recount("east", -1, 30s) fails :count_out_of_range(-1)
  expect bridge.recount("east", 1_000_000_001, 30s) fails :count_out_of_range(1_000_000_001)
  bridge.arrive("east", 21s)
  expect bridge.waiting("east") == 2
}

test "arrivals can take a count past the largest recount" {
  var bridge = started([east, west], [])
  bridge.recount("west", 1_000_000_000, 20s)
  bridge.arrive("west", 20s)
  expect bridge.waiting("west") == 1_000_000_001
}
