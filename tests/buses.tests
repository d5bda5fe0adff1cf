// Runs a rush at a junction where some of the side road's vehicles are buses, and measures how long
// they really wait.

import random
import turns { Controller, Phase }

const roads: List<Text> = ["main", "side"]
const vehicles_per_hour = [900, 300]
const rush = 8h
const minimum = 8s
const changeover = 5s

// A green light lets one vehicle leave this often.
const headway = 2s

data Vehicle { arrived: Duration, is_bus: Bool }

data Waits {
  // The longest that a bus faced a red light without a break.
  longest_red: Duration,
  bus_mean: Duration,
  car_mean: Duration,
}

fn run_rush(hurries_buses: Bool, seed: Int) -> Waits {
  phases = roads.map(road => Phase { queues: [road], minimum, changeover, gap: 3s })
  var junction = Controller.new(phases, 120s), rng = random.new(seed)
  var queued = List.filled(2, List<Vehicle>())
  var bus_waits = List<Duration>(), car_waits = List<Duration>(), red = 0s, longest_red = 0s
  for second in 1..=rush.seconds() {
    now = second * 1s
    for at, road in roads {
      if junction.serving() == at and now % headway == 0s and not queued[at].is_empty() {
        vehicle = queued[at].remove(0)
        junction.depart(road, now)
        edit waits = if vehicle.is_bus { bus_waits } else { car_waits }
        waits.push(now - vehicle.arrived)
      }

      if rng.below(3600) < vehicles_per_hour[at] {
        queued[at].push(Vehicle { arrived: now, is_bus: road == "side" and rng.below(25) == 0 })
        junction.arrive(road, now)
      }
    }

    has_bus = queued[1].any(vehicle => vehicle.is_bus)
    if has_bus and hurries_buses { junction.hurry("side", now) }
    _ = junction.advance(now)
    red = if has_bus and junction.serving() != 1 { red + 1s } else { 0s }
    longest_red = max(longest_red, red)
  }

  Waits { longest_red, bus_mean: mean(bus_waits), car_mean: mean(car_waits) }
}

fn mean(waits: [Duration]) -> Duration { waits.sum(wait => wait.micros()) / waits.size * 1us }

test "a hurried bus waits at red for at most a minimum and two changeovers, at little cost to cars" {
  seed = each(1, 2, 3)
  plain = run_rush(hurries_buses: false, seed)
  hurried = run_rush(hurries_buses: true, seed)
  expect hurried.longest_red <= changeover + minimum + changeover
  expect plain.longest_red > hurried.longest_red * 2
  expect hurried.bus_mean < plain.bus_mean and hurried.car_mean < plain.car_mean + 1s
}
