// Checks that real waits return to normal after a rush beside a lost queue.

import ./helpers { phase_of }
import ./roads { Roads, headway }

type Percent = Int where 0 <= it <= 35
type Minutes = Int where 0 <= it <= 20
type Interval = Int where 10 <= it <= 60

// A counted queue in a lost queue's phase. Nobody ever has to wait in it.
type Footpath = absent | empty | in_use

table Limit | longest_cycle: Duration {
  minutes   | 10m
  hours     | 2h
  day       | 24h
  unlimited | forever
}

test "a short rush beside a lost queue wears off, however long a cycle is allowed" {
  (percent, interval, longest_wait) = each((20, 20s, 90s), (50, 10s, 180s))
  var bridge = Roads.bridge(longest_cycle: each(150s, 2h, 24h, forever))
  bridge.controller.lose("west", percent, 0s)
  bridge.run(10m, "east", 2s)
  bridge.run(2h, "east", interval)

  bridge.start_measuring()
  bridge.run(24h, "east", interval)
  expect bridge.longest_wait("east") <= longest_wait
  expect bridge.green_percent(1) >= percent
}

// The lost queues have a phase each. Their losses may be reported again and again, as by a program
// that polls its detectors.
test "after any rush, nobody waits longer than the cycle that the true load calls for" (
  percents: (Percent, Percent?),
  footpath: Footpath,
  repeats_losses: Bool,
  limit: Limit,
  rush: Minutes,
  lull: Minutes,
  interval: Interval,
) {
  var losses: List<(Text, Percent)> = [("west", percents.0)]
  if percents.1 is some(percent) { losses.push(("north", percent)) }
  var phases = [phase_of(["east"])] + losses.map(((road, _)) => phase_of([road]))
  if footpath is not :absent { phases[1].queues.push("footpath") }

  var junction = Roads.new(phases, limit.longest_cycle)
  while junction.now < 6h {
    now = junction.now
    if now == 0s or repeats_losses {
      for (road, percent) in losses { junction.controller.lose(road, percent, now) }
    }

    if footpath is :in_use {
      junction.controller.arrive("footpath", now)
      junction.controller.depart("footpath", now)
    }

    if now == 3h { junction.start_measuring() }
    is_lull = rush * 1m <= now < (rush + lull) * 1m
    if not is_lull and now % (if now < rush * 1m { headway } else { interval * 1s }) == 0s {
      junction.arrive("east")
    }

    junction.tick()
  }

  load = losses.sum(((_, percent)) => percent) + headway.seconds() * 100 / interval
  expect junction.longest_wait("east") <= (8s + 15s * 3 / 2) * phases.size * 100 / (100 - load)
  for at, (_, percent) in losses { expect junction.green_percent(at + 1) >= percent }
}

// A batch takes time from the lost queue, which has to be made up afterward.
test "a lost queue gets its share in the long run, even beside work that comes in batches" {
  (percent, batch) = each((20, 300), (50, 120), (65, 30), (80, 40))
  var bridge = Roads.bridge(longest_cycle: each(10m, 24h, forever))
  bridge.controller.lose("west", percent, 0s)
  while bridge.now < 24h {
    for _ in 0..batch { bridge.arrive("east") }
    bridge.run(bridge.now + 30m, "east", 40s)
  }

  expect bridge.green_percent(1) >= percent
}
