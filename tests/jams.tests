// Checks that hurrying buses as README.md advises doesn't jam its bridge.

import random
import ./roads { Roads }

const sides: List<Text> = ["east", "west"]

// This has to do what README.md's bus example does.
fn hurry_as_advised(edit bridge: Roads) {
  for side in sides {
    if bridge.has_bus(side) { bridge.controller.hurry(side, bridge.now) }
  }
}

// Runs eight hours of random arrivals, at these rates an hour for east and west.
fn run_at_random(edit bridge: Roads, cars: [Int; 2], buses: [Int; 2], seed: Int) {
  var rng = random.new(seed)
  while bridge.now < 8h {
    for at, side in sides {
      if rng.below(3600) < cars[at] { bridge.arrive(side) }
      if rng.below(3600) < buses[at] { bridge.arrive(side, is_bus: true) }
    }

    hurry_as_advised(edit bridge)
    bridge.tick()
  }
}

test "a backlog with buses on both sides clears" {
  var bridge = Roads.bridge(), arrived = 0
  while bridge.now < 4h {
    due = 20 + bridge.now / 7s
    while arrived < due {
      arrived += 1
      for side in sides { bridge.arrive(side, is_bus: arrived % 40 == 0) }
    }

    hurry_as_advised(edit bridge)
    bridge.tick()
  }

  for side in sides { expect bridge.waiting(side) < 30 }
  expect bridge.bus_waits.size > 100 and bridge.bus_waits.all(wait => wait <= 4m)
}

test "random traffic with buses on both sides doesn't jam" {
  var bridge = Roads.bridge()
  run_at_random(edit bridge, cars: [600, 600], buses: [12, 12], seed: each(1..=10))
  expect bridge.waiting("east") + bridge.waiting("west") < 100
}
