// Runs hours of random work through a machine with three tools, to see that the plans are useful as
// well as safe. A job takes a second, and a round of tool changes loses twelve.

import random
import turns { Controller, Phase }

const tools: List<Text> = ["drill", "mill", "tap"]

type Machine { controller: Controller, rng: random.Rng, now: Duration = 0s }

fn Machine.new(seed: Int, minimum: Duration = 4s, longest_cycle: Duration = 180s) -> Machine {
  phases = tools.map(tool => Phase { queues: [tool], minimum, changeover: 4s })
  Machine { controller: Controller.new(phases, longest_cycle), rng: random.new(seed) }
}

// Each tool's load is a percentage of the machine's time. Returns the longest that each queue got.
fn Machine.run(edit self, length: Duration, loads: [Int; 3]) -> [Int; 3] {
  var longest = [0; 3]
  for _ in 0..length.seconds() {
    @now += 1s
    if @controller.serving() is some(at) and @backlog(at) > 0 {
      @controller.depart(tools[at], @now)
    }

    for at, tool in tools {
      if @rng.below(100) < loads[at] { @controller.arrive(tool, @now) }
      longest[at] = max(longest[at], @backlog(at))
    }

    _ = @controller.advance(@now)
  }

  longest
}

fn Machine.backlog(self, at: Size) -> Size { @controller.waiting(tools[at]) else never }

test "the measured loads come close to the real ones" {
  var machine = Machine.new(each(1, 2, 3))
  loads = [40, 20, 5]
  _ = machine.run(1h, loads)

  var totals = [0.0; 3]
  for _ in 0..100 {
    _ = machine.run(1m, loads)
    for at in 0..3 { totals[at] += machine.controller.load(at) else never }
  }

  for at in 0..3 { expect (totals[at] - F64(loads[at])).abs() < 4.0 }
}

test "the cycle follows a rush up and back down, and the time follows the busiest tool" {
  var machine = Machine.new(each(1, 2, 3))
  _ = machine.run(1h, [5, 5, 5])
  expect machine.controller.plan.cycle < 45s

  _ = machine.run(30m, [65, 10, 10])
  rush = machine.controller.plan
  expect rush.cycle > 120s and rush.turns[0] > rush.turns[2] * 3

  _ = machine.run(30m, [10, 10, 65])
  expect machine.controller.plan.turns[2] > machine.controller.plan.turns[0] * 3

  _ = machine.run(1h, [5, 5, 5])
  expect machine.controller.plan.cycle < 45s
}

test "a short rush is soon forgotten, however long a cycle is allowed" {
  var machine = Machine.new(1, longest_cycle: each(180s, 1h, 24h, forever))
  _ = machine.run(1h, [5, 5, 5])
  _ = machine.run(5m, [70, 70, 0])

  // That's about fifty cycles, in which the mill gets no new work.
  _ = machine.run(30m, [5, 0, 40])
  plan = machine.controller.plan
  expect (machine.controller.load(1) else never) < 0.01
  expect plan.cycle < 90s and plan.turns[2] > plan.turns[1] * 3
}

// The longest cycle leaves 93% of the time for work.
test "no backlog builds up at 90% load, however it's spread" {
  var machine = Machine.new(1, minimum: each(1s, 4s))
  longest = machine.run(10h, each([30, 30, 30], [86, 2, 2], [2, 28, 60]))
  expect longest.all(size => size < 100)
}

test "an overloaded tool doesn't swamp a quiet one" {
  var machine = Machine.new(1)
  longest = machine.run(10h, [100, 10, 2])
  expect longest[0] > 5000 and longest[1] < 60 and longest[2] < 20
}

test "when every tool is overloaded, a real cycle is exactly the planned one" {
  var machine = Machine.new(1)
  _ = machine.run(1h, [50, 70, 90])

  // From here it sleeps until each time that it's told, and no job finishes.
  var now = machine.now, starts = List<(Duration, Duration)>()
  while starts.size < 6 {
    advice = machine.controller.advance(now)
    if advice.action == :start(0) { starts.push((now, machine.controller.plan.cycle)) }
    now = advice.until else panic("someone else is always waiting")
  }

  for at in 1..starts.size { expect starts[at].0 - starts[at - 1].0 == starts[at - 1].1 }
}
