// Checks that hurrying buses as README.md advises doesn't jam its bridge.

import random
import turns { Controller }
import ./roads { Roads, mean }

type Hourly = Int where 0 <= it <= 600
type Percent = Int where 0 <= it <= 100
type Backlog = Int where 0 <= it <= 200

const sides: List<Text> = ["east", "west"]

// This is from README.md's bus example, and test/readme.sh fails if the two differ.
fn hurry_bus(edit bridge: Controller, side: Str, now: Duration) {
  // Hurrying loses time, so only do it while the bridge is keeping up.
  if ["east", "west"].sum(queue => bridge.waiting(queue) else 0) >= 20 { return }

  // A missed arrival can take the count to 0 with the bus still there, so put the bus back.
  bridge.hurry(side, now) catch :nobody_waiting(_) { bridge.arrive(side, now) }
}

fn hurry_as_advised(edit bridge: Roads) {
  for side in sides {
    if bridge.has_bus(side) { hurry_bus(edit bridge.controller, side, bridge.now) }
  }
}

// Runs eight hours of random arrivals, at these rates an hour for east and west.
fn run_at_random(
  edit bridge: Roads,
  cars: [Int; 2],
  buses: [Int; 2],
  seed: Int,
  hurries: Bool = true,
) {
  var rng = random.new(seed)
  while bridge.now < 8h {
    for at, side in sides {
      if rng.below(3600) < cars[at] { bridge.arrive(side) }
      if rng.below(3600) < buses[at] { bridge.arrive(side, is_bus: true) }
    }

    if hurries { hurry_as_advised(edit bridge) }
    bridge.tick()
  }
}

test "a backlog with buses on both sides clears" {
  var bridge = Roads.bridge(), arrived = 0
  while bridge.now < 4h {
    due = 20 + bridge.now / 7s
    while arrived < due {
      arrived += 1
      for side in sides { bridge.arrive(side, is_bus: arrived % 40 == 0) }
    }

    hurry_as_advised(edit bridge)
    bridge.tick()
  }

  for side in sides { expect bridge.waiting(side) < 30 }
  expect bridge.bus_waits.size > 100 and bridge.bus_waits.all(wait => wait <= 4m)
}

test "random traffic with buses on both sides doesn't jam" {
  var bridge = Roads.bridge()
  run_at_random(edit bridge, cars: [600, 600], buses: [12, 12], seed: each(1..=10))
  expect bridge.waiting("east") + bridge.waiting("west") < 100
}

test "traffic that the bridge can carry doesn't jam, however much of it is buses" (
  vehicles: [Hourly; 2],
  bus_percents: [Percent; 2],
  backlog: Backlog,
  seed: Int,
) {
  var bridge = Roads.bridge()
  for at, side in sides {
    for place in 0..backlog { bridge.arrive(side, is_bus: place % 100 < bus_percents[at]) }
  }

  buses = [vehicles[0] * bus_percents[0] / 100, vehicles[1] * bus_percents[1] / 100]
  run_at_random(edit bridge, cars: [vehicles[0] - buses[0], vehicles[1] - buses[1]], buses, seed)
  expect bridge.waiting("east") + bridge.waiting("west") < 100
}

test "buses on one road gain" {
  (cars, seed) = (each([600, 200], [600, 600]), each(1, 2, 3))
  var plain = Roads.bridge(), hurried = Roads.bridge()
  run_at_random(edit plain, cars, buses: [0, 12], seed, hurries: false)
  run_at_random(edit hurried, cars, buses: [0, 12], seed)
  expect mean(hurried.bus_waits) < mean(plain.bus_waits) * 9 / 10
}

test "buses on both roads gain little or nothing, and the cars wait longer" {
  (cars, seed) = (each([450, 450], [600, 600]), each(1, 2, 3))
  var plain = Roads.bridge(), hurried = Roads.bridge()
  run_at_random(edit plain, cars, buses: [12, 12], seed, hurries: false)
  run_at_random(edit hurried, cars, buses: [12, 12], seed)
  expect mean(hurried.bus_waits) > mean(plain.bus_waits) * 9 / 10
  expect mean(hurried.car_waits) > mean(plain.car_waits)
}
