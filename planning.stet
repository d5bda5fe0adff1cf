// Chooses the cycle and each phase's turn from the phases' loads.

must only panic explicitly

import ./layout { Layout, total_micros }

pub const full_load = 1_000_000

// The share of all time that a phase's work takes, in millionths.
pub type Load = Int where 0 <= it <= full_load

// The plan for a cycle in which no turn ends early or is skipped.
pub type Plan {
  pub readonly cycle: Duration,
  // Each phase's turn.
  pub readonly turns: List<Duration>,
  // The changeover after each phase's turn.
  pub readonly changeovers: List<Duration>,
}
  claim total_micros(@turns) + total_micros(@changeovers) == @cycle.micros()

Plan is Equal

// Every phase gets its minimum, and the rest of the cycle is shared in proportion to load.
pub fn plan_for(layout: Layout, loads: [Load]) -> Plan {
  require loads.size > 0 and loads.size == layout.phases.size

  claim suits(result, layout, loads)

  cycle = cycle_for(layout, total_of(loads))
  shares = share_out((cycle - layout.shortest_cycle).micros(), loads)
  var turns = List<Duration>()
  for at, phase in layout.phases {
    invariant turns.size == at
    invariant every done in 0..at {
      turns[done].micros() == layout.phases[done].minimum.micros() + shares[done]
        and turns[done] <= cycle
    }

    turns.push(phase.minimum + shares[at] * 1us)
  }

  Plan { cycle, turns, changeovers: layout.changeovers }
}

// Webster's formula for the cycle with the least delay, (1.5 × lost time + 5 s) / (1 - load). The
// minimums stand in for his 5 s, which only suits road traffic. That also leaves each phase enough
// time for its load on top of its minimum.
fn cycle_for(layout: Layout, total_load: i128) -> Duration {
  require total_load >= 0

  claim layout.shortest_cycle <= result <= layout.longest_cycle
  claim is_websters_cycle(result, layout, total_load)

  if total_load >= full_load { return layout.longest_cycle }
  unloaded = layout.shortest_cycle.micros() + layout.lost_time.micros() / 2
  idle = full_load - total_load
  wanted = (i128(unloaded) * full_load + idle - 1) / idle  // Rounds up.
  Int(min(wanted, i128(layout.longest_cycle.micros()))) * 1us
}

// Splits an amount in proportion to the loads, or evenly if there's no load at all. What's left
// over from rounding down goes to the busiest.
fn share_out(amount: Int, loads: [Load]) -> List<Int> {
  require amount >= 0 and loads.size > 0

  claim result.size == loads.size and result.sum() == amount
  claim every share in result { 0 <= share <= amount }
  claim every at, share in result { is_fair_share(share, amount, loads, at) }
  claim every a in 0..loads.size {
    every b in 0..loads.size {
      if loads[a] > loads[b] { result[a] >= result[b] }
    }
  }

  total = total_of(loads)
  var shares = if total == 0 {
    List.filled(loads.size, amount / loads.size)
  } else {
    rounded_down_shares(amount, loads, total)
  }

  var left = amount
  for at, share in shares {
    invariant left == amount - shares[..at].sum()

    left -= share
  }

  busiest = loads.find_max_by(load => load) else never
  shares[busiest] += left
  shares
}

fn rounded_down_shares(amount: Int, loads: [Load], total: i128) -> List<Int> {
  require amount >= 0 and total > 0
  proved require total == loads.sum()

  claim result.size == loads.size and result.sum() <= amount
  claim every share in result { 0 <= share <= amount }
  claim every at, share in result { is_fair_share(share, amount, loads, at) }
  claim every a in 0..loads.size {
    every b in 0..loads.size {
      if loads[a] > loads[b] { result[a] >= result[b] }
    }
  }

  var shares = List<Int>()
  for at, load in loads {
    // Rounding down means that the shares so far are never more than their loads' exact part.
    invariant shares.size == at and shares.sum() * total <= amount * loads[..at].sum()
    invariant every done in 0..at { shares[done] == amount * loads[done] / total }

    shares.push(Int(i128(amount) * load / total))
  }

  shares
}

fn total_of(loads: [Load]) -> i128 {
  claim result == loads.sum() and result >= 0

  loads.sum(load => i128(load))
}

// The plan has the layout's own changeovers, gives every phase its minimum, and isn't too long.
pub spec fn fits(plan: Plan, layout: Layout) -> Bool {
  plan.changeovers == layout.changeovers
    and plan.cycle <= layout.longest_cycle
    and plan.turns.size == layout.phases.size
    and every at, turn in plan.turns { layout.phases[at].minimum <= turn <= plan.cycle }
}

// The plan is the one that these loads call for.
pub spec fn suits(plan: Plan, layout: Layout, loads: [Load]) -> Bool {
  to_share = plan.cycle.micros() - layout.shortest_cycle.micros()
  loads.size == layout.phases.size
    and fits(plan, layout)
    and is_websters_cycle(plan.cycle, layout, loads.sum())
    and (every at in 0..loads.size {
      is_fair_share(above_minimum(plan, layout, at), to_share, loads, at)
    })
    // A busier phase never gets less of the time above the minimums.
    and every a in 0..loads.size {
      every b in 0..loads.size {
        if loads[a] > loads[b] {
          above_minimum(plan, layout, a) >= above_minimum(plan, layout, b)
        }
      }
    }
}

// It's the shortest cycle whose idle part covers 1.5 × the lost time plus the minimums, or else the
// longest that's allowed.
spec fn is_websters_cycle(cycle: Duration, layout: Layout, total_load: Int) -> Bool {
  overhead = layout.lost_time.micros() * 3 / 2 + layout.phases.sum(phase => phase.minimum.micros())
  idle = full_load - total_load
  (cycle.micros() - 1) * idle < overhead * full_load
    and (cycle == layout.longest_cycle or cycle.micros() * idle >= overhead * full_load)
}

// A share falls short of its load's exact part by less than 1. The shares add up to the amount, so
// that also keeps any from being much too large.
spec fn is_fair_share(share: Int, amount: Int, loads: [Load], at: Int) -> Bool {
  if loads.sum() == 0 { return (share + 1) * loads.size > amount }
  0 <= at < loads.size and (share + 1) * loads.sum() > amount * loads[at]
}

spec fn above_minimum(plan: Plan, layout: Layout, phase: Int) -> Int {
  plan.turns[phase].micros() - layout.phases[phase].minimum.micros()
}

pub proof fn more_load_never_shortens_the_cycle(
  layout: Layout,
  light: [Load],
  light_plan: Plan,
  heavy: [Load],
  heavy_plan: Plan,
) {
  require suits(light_plan, layout, light) and suits(heavy_plan, layout, heavy)
  require light.sum() <= heavy.sum()

  claim light_plan.cycle <= heavy_plan.cycle

  if heavy_plan.cycle < light_plan.cycle {
    product_rises(
      heavy_plan.cycle.micros(),
      light_plan.cycle.micros() - 1,
      full_load - heavy.sum(),
      full_load - light.sum(),
    )
  }
}

// A plan that broke this would let a queue grow while there was room to serve it.
pub proof fn every_turn_has_time_for_its_load(layout: Layout, loads: [Load], plan: Plan, at: Size) {
  require suits(plan, layout, loads) and at < loads.size
  require plan.cycle < layout.longest_cycle

  claim plan.turns[at].micros() * full_load >= plan.cycle.micros() * loads[at]

  if loads[at] > 0 {
    cycle = plan.cycle.micros()
    to_share = cycle - layout.shortest_cycle.micros()

    // Webster's cycle is long enough that the time above the minimums covers all of the load.
    prove to_share * full_load >= cycle * loads.sum()
    part_covers_its_load(plan.turns[at].micros(), to_share, cycle, loads[at], loads.sum())
  }
}

// If the time to share covers the total load, then one load's part of it covers that load.
proof fn part_covers_its_load(turn: Int, to_share: Int, cycle: Int, load: Int, total: Int) {
  require 0 < load <= total
  require to_share * full_load >= cycle * total and turn * total >= to_share * load

  claim turn * full_load >= cycle * load
}

proof fn product_rises(a: Int, larger_a: Int, b: Int, larger_b: Int) {
  require 0 <= a <= larger_a and 0 <= b <= larger_b

  claim a * b <= larger_a * larger_b
}
