// Roads that follow a Controller's advice a second at a time, for tests that measure real waits.

import turns { Controller, Phase }
import ./helpers { east, west }

// A green light lets one vehicle leave each of its roads this often.
pub const headway = 2s

data Vehicle { arrived: Duration, is_bus: Bool }

pub type Roads {
  pub controller: Controller,
  pub readonly now: Duration = 0s,
  phases: List<Phase>,
  queued: Map<Text, Deque<Vehicle>> = Map(),
  started: Duration = 0s,
  // Those of the buses that have left.
  pub readonly bus_waits: List<Duration> = [],
  // The rest only cover the time since this, and those who have arrived since.
  measured_from: Duration = 0s,
  longest_waits: Map<Text, Duration> = Map(),
  green: List<Duration>,
}

pub fn Roads.new(phases: List<Phase>, longest_cycle: Duration = 150s) -> Roads {
  green = List.filled(phases.size, 0s)
  Roads { controller: Controller.new(phases, longest_cycle), phases, green }
}

pub fn Roads.bridge(longest_cycle: Duration = 150s) -> Roads {
  Roads.new([east, west], longest_cycle)
}

pub fn Roads.arrive(edit self, road: Str, is_bus: Bool = false) {
  @queued.get_or_insert(road, Deque()).push_back(Vehicle { arrived: @now, is_bus })
  @controller.arrive(road, @now)
}

// Asks for advice, and then lets a second pass.
pub fn Roads.tick(edit self) {
  if @controller.advance(@now).action is :start(_) { @started = @now }
  @now += 1s
  phase = @controller.serving() else return
  @green[phase] += 1s
  if (@now - @started) % headway != 0s { return }
  for road in @phases[phase].queues {
    edit queue = @queued.get(road) else continue
    Vehicle { arrived, is_bus } = queue.pop_front() else continue
    @controller.depart(road, @now)
    if is_bus { @bus_waits.push(@now - arrived) }
    if arrived >= @measured_from {
      edit longest = @longest_waits.get_or_insert(road, 0s)
      longest = max(longest, @now - arrived)
    }
  }
}

// Runs until the time given, with one arriving in this road at each multiple of `interval`.
pub fn Roads.run(edit self, until: Duration, road: Str, interval: Duration) {
  while @now < until {
    if @now % interval == 0s { @arrive(road) }
    @tick()
  }
}

pub fn Roads.start_measuring(edit self) {
  @measured_from = @now
  @longest_waits = Map()
  @green.fill(0s)
}

pub fn Roads.waiting(self, road: Str) -> Size { @queued.get(road)?.size else 0 }

pub fn Roads.has_bus(self, road: Str) -> Bool {
  @queued.get(road) is some(queue) and queue.any(vehicle => vehicle.is_bus)
}

// This counts those who are still waiting, too.
pub fn Roads.longest_wait(self, road: Str) -> Duration {
  oldest = @queued.get(road)?.first()?.arrived else @now
  max(@longest_waits.get(road) else 0s, @now - max(oldest, @measured_from))
}

pub fn Roads.green_percent(self, phase: Size) -> Int {
  @green[phase] * 100 / (@now - @measured_from)
}
