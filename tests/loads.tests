// Checks how quickly the loads follow the work, on cycles that really take a known time.

import turns { Controller, Phase }

type Work = Int where 0 <= it <= 10

const tools: List<Text> = ["drill", "mill"]
const minimum = 10s
const changeover = 5s

// A turn's work always fits in its minimum, so this is how long a cycle takes outside a rush.
const real_cycle = 30s

// Takes a controller through cycles whose work and length the test dictates.
type Rig { controller: Controller, now: Duration = 0s }

// A third phase never has any work, so its minimum is planned for but never spent.
fn Rig.new(idle_minimum: Duration, slack: Duration) -> Rig {
  var phases = tools.map(tool => Phase { queues: [tool], minimum, changeover })
  phases.push(Phase { queues: ["tap"], minimum: idle_minimum, changeover })
  var controller = Controller.new(phases, real_cycle + idle_minimum + changeover + slack)
  controller.arrive(tools[0], 0s)
  Rig { controller }
}

// Each tool has one job, which takes this many seconds.
fn Rig.run_cycle(edit self, work: [Work; 2]) {
  for at, tool in tools {
    @start(at)
    @controller.depart(tool, @now + work[at] * 1s)
    @now += minimum
    expect @controller.advance(@now).action is :end(_)
  }
}

// Each tool uses up all of its time and leaves jobs behind, which are then withdrawn.
fn Rig.run_rush_cycle(edit self) {
  for at, tool in tools {
    @start(at)
    for _ in 0..9 { @controller.arrive(tool, @now) }
    loop {
      advice = @controller.advance(@now)
      if advice.action is :end(_) { break }
      @now = advice.until else panic("the other tool has a job waiting")
    }

    for _ in 0..10 { @controller.depart(tool, @now) }
  }
}

// Starts a tool's turn, with a job waiting for the other.
fn Rig.start(edit self, at: Size) {
  @now += changeover
  expect @controller.advance(@now).action == :start(at)
  @controller.arrive(tools[1 - at], @now)
}

fn Rig.load(self, at: Size) -> F64 { @controller.load(at) else never }

// How far a tool's load is from the share of time that this work takes.
fn Rig.error(self, at: Size, work: [Work; 2]) -> F64 {
  @load(at) - F64(work[at]) / real_cycle.float_seconds()
}

test "a load is averaged over about three real cycles, whatever was planned" (
  before: [Work; 2],
  after: [Work; 2],
  had_rush: Bool,
) {
  var rig = Rig.new(idle_minimum: each(1s, 8h), slack: each(0s, 2m, 24h, forever))
  while had_rush and rig.load(0) + rig.load(1) < 1.0 { rig.run_rush_cycle() }

  for _ in 0..100 { rig.run_cycle(before) }
  for at in 0..2 { expect rig.error(at, before).abs() < 0.0001 }

  // Three cycles take it over half of the way to a new level, but nowhere near all of it.
  for _ in 0..3 { rig.run_cycle(after) }
  for at in 0..2 {
    change = F64(after[at] - before[at]).abs() / real_cycle.float_seconds()
    expect change / 3.0 <= rig.error(at, after).abs() <= change / 2.0 + 0.0001
  }
}
