// Roads that follow a Controller's advice a second at a time, for tests that measure real waits.

import random
import turns { Controller, Phase }
import ./helpers { east, west }

// A green light lets one vehicle leave each of its roads this often.
pub const headway = 2s

// The junction's roads, and how many vehicles come to each in an hour of its rush.
const rush: List<(Text, Int)> = [("main", 900), ("side", 300)]

data Vehicle { arrived: Duration, is_bus: Bool }

pub type Roads {
  pub controller: Controller,
  // A road whose detectors report nothing.
  pub dead_road: Text? = none,
  // Whether each queue that an ending lists as stalled is recounted as empty, rightly or not.
  pub recounts_stalled: Bool = false,
  pub readonly now: Duration = 0s,
  pub readonly phases: List<Phase>,
  queued: Map<Text, Deque<Vehicle>> = Map(),
  // Vehicles leave at whole headways from the turn's start, or with a fixed beat, from time zero.
  has_fixed_beat: Bool = false,
  beat_from: Duration = 0s,
  // The roads whose departures go unreported for now.
  pub blind: List<Text> = [],
  // Those of the vehicles that have left.
  pub readonly bus_waits: List<Duration> = [],
  pub readonly car_waits: List<Duration> = [],
  // The rest only cover the time since this, and those who have arrived since.
  measured_from: Duration = 0s,
  longest_waits: Map<Text, Duration> = Map(),
  green: List<Duration>,
}

pub fn Roads.new(phases: List<Phase>, longest_cycle: Duration = 150s) -> Roads {
  green = List.filled(phases.size, 0s)
  Roads { controller: Controller.new(phases, longest_cycle), phases, green }
}

pub fn Roads.bridge(longest_cycle: Duration = 150s) -> Roads {
  Roads.new([east, west], longest_cycle)
}

// A main road and a side road, with shorter changeovers than the bridge's.
pub fn Roads.junction(stall_time: Duration? = none) -> Roads {
  phase = Phase { queues: [], minimum: 8s, changeover: 5s, gap: 3s, stall_time }
  phases = rush.map(((road, _)) => Phase { ..phase, queues: [road] })
  Roads { ..Roads.new(phases, 120s), has_fixed_beat: true }
}

pub fn Roads.arrive(edit self, road: Str, is_bus: Bool = false) {
  @queued.get_or_insert(road, Deque()).push_back(Vehicle { arrived: @now, is_bus })
  if @dead_road != road { @controller.arrive(road, @now) }
}

// Asks for advice, and then lets a second pass.
pub fn Roads.tick(edit self) {
  action = @controller.advance(@now).action
  if action is :start(_) and not @has_fixed_beat { @beat_from = @now }
  if action is :end(ending) and @recounts_stalled {
    for road in ending.stalled { @controller.recount(road, 0, @now) }
  }

  @now += 1s
  phase = @controller.serving() else return
  @green[phase] += 1s
  if (@now - @beat_from) % headway != 0s { return }
  for road in copy @phases[phase].queues { @let_one_leave(road) }
}

fn Roads.let_one_leave(edit self, road: Str) {
  edit queue = @queued.get(road) else return
  Vehicle { arrived, is_bus } = queue.pop_front() else return
  if @dead_road != road and not @blind.has(road) { @controller.depart(road, @now) }

  edit waits = if is_bus { @bus_waits } else { @car_waits }
  waits.push(@now - arrived)
  if arrived >= @measured_from {
    edit longest = @longest_waits.get_or_insert(road, 0s)
    longest = max(longest, @now - arrived)
  }
}

// Runs until the time given, with one arriving in this road at each multiple of `interval`.
pub fn Roads.run(edit self, until: Duration, road: Str, interval: Duration) {
  while @now < until {
    if @now % interval == 0s { @arrive(road) }
    @tick()
  }
}

// Runs a second of the junction's rush. With buses, one in 25 on the side road is one. A seed gives
// the same traffic for any number of missed departures, including 0.
pub fn Roads.tick_in_rush(
  edit self,
  edit rng: random.Rng,
  has_buses: Bool = false,
  missed_departures_in_100: Int? = none,
) {
  var coming = List<(Text, Bool)>()
  for (road, per_hour) in rush {
    if missed_departures_in_100 is some(missed) and rng.below(100) < missed { @blind.push(road) }
    if rng.below(3600) < per_hour {
      coming.push((road, has_buses and road == "side" and rng.below(25) == 0))
    }
  }

  @tick()
  @blind.clear()
  for (road, is_bus) in coming { @arrive(road, is_bus) }
}

pub fn Roads.start_measuring(edit self) {
  @measured_from = @now
  @longest_waits = Map()
  @green.fill(0s)
}

pub fn Roads.waiting(self, road: Str) -> Size { @queued.get(road)?.size else 0 }

pub fn Roads.has_bus(self, road: Str) -> Bool {
  @queued.get(road) is some(queue) and queue.any(vehicle => vehicle.is_bus)
}

// This counts those who are still waiting, too.
pub fn Roads.longest_wait(self, road: Str) -> Duration {
  oldest = @queued.get(road)?.first()?.arrived else @now
  max(@longest_waits.get(road) else 0s, @now - max(oldest, @measured_from))
}

// That of every vehicle so far, including those who are still waiting.
pub fn Roads.mean_wait(self) -> Duration {
  var waits = @bus_waits + @car_waits
  for _, queue in @queued { waits.append(queue.map(vehicle => @now - vehicle.arrived)) }
  mean(waits)
}

pub fn Roads.green_percent(self, phase: Size) -> Int {
  @green[phase] * 100 / (@now - @measured_from)
}

pub fn mean(waits: [Duration]) -> Duration { waits.sum(wait => wait.micros()) / waits.size * 1us }
