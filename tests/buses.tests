// Runs a rush at a junction where some of the side road's vehicles are buses, and measures how long
// they really wait.

import random
import ./roads { Roads, mean }

data Waits {
  // The longest that a bus faced a red light without a break.
  longest_red: Duration,
  bus_mean: Duration,
  car_mean: Duration,
}

fn run_rush(hurries_buses: Bool, seed: Int) -> Waits {
  var junction = Roads.junction(), rng = random.new(seed), red = 0s, longest_red = 0s
  while junction.now < 8h {
    has_bus = junction.has_bus("side")
    if has_bus and hurries_buses { junction.controller.hurry("side", junction.now) }
    junction.tick_in_rush(edit rng, has_buses: true)
    red = if has_bus and junction.controller.serving() != 1 { red + 1s } else { 0s }
    longest_red = max(longest_red, red)
  }

  Waits { longest_red, bus_mean: mean(junction.bus_waits), car_mean: mean(junction.car_waits) }
}

test "a hurried bus waits at red for at most a minimum and two changeovers, at little cost to cars" {
  seed = each(1, 2, 3)
  plain = run_rush(hurries_buses: false, seed)
  hurried = run_rush(hurries_buses: true, seed)
  phase = Roads.junction().phases[0]
  expect hurried.longest_red <= phase.changeover + phase.minimum + phase.changeover
  expect plain.longest_red > hurried.longest_red * 2
  expect hurried.bus_mean < plain.bus_mean and hurried.car_mean < plain.car_mean + 1s
}
