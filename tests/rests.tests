// Checks that a rest doesn't use up a turn, on README.md's bridge. Each turn is planned for 15.5s.

import turns { Advice, Controller, Usage }
import ./helpers { east, end_at, started, west }

// East fills up after a long rest, and then someone comes to west.
fn just_filled() -> Controller {
  var bridge = started([east, west], [])
  for _ in 0..3 { bridge.arrive("east", 600s) }
  bridge.arrive("west", 601s)
  bridge
}

test "a phase that fills up after a rest gets all of its planned time" {
  var bridge = just_filled()
  expect bridge.advance(601s) == Advice { action: :keep(0), until: 616.5s }

  ending = end_at(edit bridge, 616.5s)
  expect ending.reason == :out_of_time
  expect ending.usage
    == Usage { planned: 15.5s, length: 601.5s, rested: 586s, used: 16.5s, needed: 49.5s }
  expect ending.usage.saturation() == 49.5 / 601.5
}

test "the clock starts at the arrival, however late the next call is" {
  var bridge = just_filled()
  expect bridge.advance(616s) == Advice { action: :keep(0), until: 616.5s }
}

test "what a turn left unused by its clock can be spent by the next" {
  var bridge = just_filled()
  expect bridge.advance(601s).action == :keep(0)
  for now in [602s, 604s, 606s] { bridge.depart("east", now) }
  ending = end_at(edit bridge, 606s)
  expect ending.reason == :thinned_out
  expect ending.usage.length == 591s and ending.usage.rested == 586s

  bridge.arrive("east", 610s)
  expect bridge.advance(621s).action == :start(1)
  expect bridge.advance(636.5s) == Advice { action: :extend(1), until: 647s }
}

test "the clock starts from zero after the others have all left, whether or not a call saw that" {
  var bridge = just_filled()
  expect bridge.advance(601s).action == :keep(0)
  bridge.depart("west", 610s)
  if each(true, false) {
    expect bridge.advance(610s) == Advice { action: :rest(0), until: none }
  }

  bridge.arrive("west", 612s)
  expect bridge.advance(612s) == Advice { action: :keep(0), until: 627.5s }
}

test "the clock runs on if the first to wait leaves after another has come" {
  var bridge = just_filled()
  bridge.arrive("west", 610s)
  bridge.depart("west", 610s)
  expect bridge.advance(612s) == Advice { action: :keep(0), until: 616.5s }
}

test "the clock starts with the turn if someone is already waiting" {
  var bridge = Controller.new([east, west], 150s)
  for queue in ["east", "west"] { bridge.arrive(queue, 5s) }
  expect bridge.advance(15s).action == :start(0)

  ending = end_at(edit bridge, 30.5s)
  expect ending.reason == :out_of_time
  expect ending.usage.rested == 0s and ending.usage.saturation() == 1.0
}

test "the minimum counts from the turn's start, and not by its clock" {
  var bridge = started([east, west], [])
  bridge.arrive("west", 20s)
  expect bridge.advance(20s) == Advice { action: :keep(0), until: 23s }
  expect end_at(edit bridge, 23s).reason == :thinned_out
}
