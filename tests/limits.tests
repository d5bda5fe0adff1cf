// Checks what README.md warns of with faulty detectors and overloads, and the cures that it gives.

import turns { Phase }
import ./helpers { east, west }
import ./roads { Roads }

test "a detector that flickers to 0 keeps its own queue waiting" {
  flickers = each(false, true)
  var bridge = Roads.bridge()
  bridge.run(20s, "east", 2s)
  bridge.arrive("west")
  while bridge.now < 1h and bridge.waiting("west") > 0 {
    if flickers {
      for count in [0, 1] { bridge.controller.recount("west", count, bridge.now) }
    }

    bridge.run(bridge.now + 10s, "east", 2s)
  }

  expect if flickers { bridge.waiting("west") == 1 } else { bridge.longest_wait("west") < 1m }
}

type Cure = nothing | loss | recounts_every(Duration)

// The longest wait on either side, in two hours with west's departure detector dead.
fn longest_wait(stall_time: Duration?, cure: Cure) -> Duration {
  var bridge = Roads.new([Phase { ..east, stall_time }, Phase { ..west, stall_time }])
  bridge.blind = ["west"]
  if cure is :loss { bridge.controller.lose("west", 29, 0s) }
  while bridge.now < 2h {
    if bridge.now % 7s == 0s {
      for side in ["east", "west"] { bridge.arrive(side) }
    }

    if cure is :recounts_every(interval) and bridge.now % interval == 0s {
      bridge.controller.recount("west", bridge.waiting("west"), bridge.now)
    }

    bridge.tick()
  }

  max(bridge.longest_wait("east"), bridge.longest_wait("west"))
}

test "a dead departure detector needs a loss, or recounts within the stall time" {
  stall_time = each(none, some(5s))
  expect longest_wait(stall_time, :nothing) > 3m
  expect longest_wait(stall_time, each(Cure.loss, :recounts_every(3s))) < 90s
}

test "rare recounts don't keep a queue with a dead departure detector from stalling" {
  expect longest_wait(5s, :recounts_every(1m)) > 3m
}

test "in an overload, only the longest cycle limits a lost queue's turn" {
  longest_cycle = each(150s, 1h)
  var bridge = Roads.bridge(longest_cycle)
  bridge.controller.lose("west", 100, 0s)
  bridge.run(24h, "east", 1m)
  expect longest_cycle * 3 / 4 < bridge.longest_wait("east") < longest_cycle * 5 / 4
}
