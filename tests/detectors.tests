// Runs a rush at a junction whose detectors are faulty, and measures how long people really wait.

import random
import turns { Controller, Phase }

const roads: List<Text> = ["main", "side"]
const cars_per_hour = [900, 300]
const rush = 8h

// A green light lets one car leave this often.
const headway = 2s

data Setup {
  missed_departures_in_100: Int = 0,
  is_side_dead: Bool = false,
  stall_time: Duration? = none,
  // Whether each queue that an ending lists is recounted as empty, rightly or not.
  recounts: Bool = false,
  assumed_side_load: Int? = none,
}

fn mean_wait(setup: Setup, seed: Int) -> Duration {
  phases = roads.map(road => Phase {
    queues: [road],
    minimum: 8s,
    changeover: 5s,
    gap: 3s,
    stall_time: setup.stall_time,
  })

  var junction = Controller.new(phases, 120s), rng = random.new(seed)
  if setup.assumed_side_load is some(percent) { junction.lose("side", percent, 0s) }

  var queued = [0; 2], cars = 0, waited = 0s
  for second in 1..=rush.seconds() {
    now = second * 1s
    for at, road in roads {
      is_seen = not (setup.is_side_dead and road == "side")
      is_missed = rng.below(100) < setup.missed_departures_in_100
      if junction.serving() == at and now % headway == 0s and queued[at] > 0 {
        queued[at] -= 1
        if is_seen and not is_missed { junction.depart(road, now) }
      }

      if rng.below(3600) < cars_per_hour[at] {
        queued[at] += 1
        cars += 1
        if is_seen { junction.arrive(road, now) }
      }

      waited += queued[at] * 1s
    }

    if junction.advance(now).action is :end(ending) and setup.recounts {
      for road in ending.stalled { junction.recount(road, 0, now) }
    }
  }

  waited / cars
}

test "a stall time keeps missed departures from ruining a rush, and recounts nearly undo them" {
  seed = each(1, 2, 3)
  sound = mean_wait(Setup {}, seed)
  missing = Setup { missed_departures_in_100: 1 }
  expect mean_wait(missing, seed) > sound * 20
  expect mean_wait(Setup { ..missing, stall_time: 5s }, seed) < sound + 7s
  expect mean_wait(Setup { ..missing, stall_time: 5s, recounts: true }, seed) < sound + 1s
}

test "a stall time above the slowest service costs nothing while the detectors work" {
  seed = each(1, 2, 3)
  expect mean_wait(Setup { stall_time: 5s, recounts: true }, seed) == mean_wait(Setup {}, seed)
}

test "a road with a dead detector is served once its count is reported lost" {
  seed = each(1, 2, 3)
  expect mean_wait(Setup { is_side_dead: true }, seed) > 50m
  expect mean_wait(Setup { is_side_dead: true, assumed_side_load: 20 }, seed) < 25s
}
