// Runs a rush at a junction whose detectors are faulty, and measures how long people really wait.

import random
import ./roads { Roads }

data Setup {
  missed_departures_in_100: Int = 0,
  is_side_dead: Bool = false,
  stall_time: Duration? = none,
  recounts: Bool = false,
  assumed_side_load: Int? = none,
}

fn mean_wait(setup: Setup, seed: Int) -> Duration {
  var junction = Roads.junction(setup.stall_time), rng = random.new(seed)
  junction.recounts_stalled = setup.recounts
  if setup.is_side_dead { junction.dead_road = "side" }
  if setup.assumed_side_load is some(percent) { junction.controller.lose("side", percent, 0s) }
  while junction.now < 8h {
    junction.tick_in_rush(edit rng, missed_departures_in_100: setup.missed_departures_in_100)
  }

  junction.mean_wait()
}

test "a stall time keeps missed departures from ruining a rush, and recounts nearly undo them" {
  seed = each(1, 2, 3)
  sound = mean_wait(Setup {}, seed)
  missing = Setup { missed_departures_in_100: 1 }
  expect mean_wait(missing, seed) > sound * 20
  expect mean_wait(Setup { ..missing, stall_time: 5s }, seed) < sound + 7s
  expect mean_wait(Setup { ..missing, stall_time: 5s, recounts: true }, seed) < sound + 1s
}

test "a stall time above the slowest service costs nothing while the detectors work" {
  seed = each(1, 2, 3)
  expect mean_wait(Setup { stall_time: 5s, recounts: true }, seed) == mean_wait(Setup {}, seed)
}

test "a road with a dead detector is served once its count is reported lost" {
  seed = each(1, 2, 3)
  expect mean_wait(Setup { is_side_dead: true }, seed) > 50m
  expect mean_wait(Setup { is_side_dead: true, assumed_side_load: 20 }, seed) < 25s
}
