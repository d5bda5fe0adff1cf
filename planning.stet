// Chooses the cycle and each phase's turn from the phases' loads.

must only panic explicitly

import ./layout { Layout, total_micros }

pub const full_load = 1_000_000

// The share of all time that a phase's work takes, in millionths.
pub type Load = Int where 0 <= it <= full_load

// The plan for a cycle in which no turn ends early or is skipped.
pub type Plan {
  pub readonly cycle: Duration,
  // Each phase's turn.
  pub readonly turns: List<Duration>,
  // The changeover after each phase's turn.
  pub readonly changeovers: List<Duration>,
}
  claim total_micros(@turns) + total_micros(@changeovers) == @cycle.micros()

Plan is Equal

// Every phase gets its minimum, and the rest of the cycle is shared in proportion to load.
pub fn plan_for(layout: Layout, loads: [Load]) -> Plan {
  require loads.size > 0 and loads.size == layout.phases.size

  claim fits(result, layout)
  claim result.cycle == cycle_for(layout, loads.sum())

  // A busier phase never gets less of the time above the minimums.
  claim every a in 0..loads.size {
    every b in 0..loads.size {
      if loads[a] > loads[b] {
        result.turns[a] - layout.phases[a].minimum >= result.turns[b] - layout.phases[b].minimum
      }
    }
  }

  cycle = cycle_for(layout, total_of(loads))
  shares = share_out((cycle - layout.shortest_cycle).micros(), loads)
  var turns = List<Duration>()
  for at, phase in layout.phases {
    invariant turns.size == at
    invariant every done in 0..at {
      turns[done].micros() == layout.phases[done].minimum.micros() + shares[done]
        and turns[done] <= cycle
    }

    turns.push(phase.minimum + shares[at] * 1us)
  }

  Plan { cycle, turns, changeovers: layout.changeovers }
}

// Webster's formula for the cycle with the least delay, (1.5 × lost time + 5 s) / (1 - load). The
// minimums stand in for his 5 s, which only suits road traffic. That also leaves each phase enough
// time for its load on top of its minimum.
fn cycle_for(layout: Layout, total_load: i128) -> Duration {
  require total_load >= 0

  claim layout.shortest_cycle <= result <= layout.longest_cycle

  if total_load >= full_load { return layout.longest_cycle }
  unloaded = layout.shortest_cycle.micros() + layout.lost_time.micros() / 2
  idle = full_load - total_load
  wanted = (i128(unloaded) * full_load + idle - 1) / idle  // Rounds up.
  Int(min(wanted, i128(layout.longest_cycle.micros()))) * 1us
}

// Splits an amount in proportion to the loads, or evenly if there's no load at all. What's left
// over from rounding down goes to the busiest.
fn share_out(amount: Int, loads: [Load]) -> List<Int> {
  require amount >= 0 and loads.size > 0

  claim result.size == loads.size and result.sum() == amount
  claim every share in result { 0 <= share <= amount }
  claim every a in 0..loads.size {
    every b in 0..loads.size {
      if loads[a] > loads[b] { result[a] >= result[b] }
    }
  }

  total = total_of(loads)
  var shares = if total == 0 {
    List.filled(loads.size, amount / loads.size)
  } else {
    rounded_down_shares(amount, loads, total)
  }

  var left = amount
  for at, share in shares {
    invariant left == amount - shares[..at].sum()

    left -= share
  }

  busiest = loads.find_max_by(load => load) else never
  shares[busiest] += left
  shares
}

fn rounded_down_shares(amount: Int, loads: [Load], total: i128) -> List<Int> {
  require amount >= 0 and total > 0
  proved require total == loads.sum()

  claim result.size == loads.size and result.sum() <= amount
  claim every share in result { 0 <= share <= amount }
  claim every a in 0..loads.size {
    every b in 0..loads.size {
      if loads[a] > loads[b] { result[a] >= result[b] }
    }
  }

  var shares = List<Int>()
  for at, load in loads {
    // Rounding down means that the shares so far are never more than their loads' exact part.
    invariant shares.size == at and shares.sum() * total <= amount * loads[..at].sum()
    invariant every done in 0..at { shares[done] == amount * loads[done] / total }

    shares.push(Int(i128(amount) * load / total))
  }

  shares
}

fn total_of(loads: [Load]) -> i128 {
  claim result == loads.sum() and result >= 0

  loads.sum(load => i128(load))
}

// The plan has the layout's own changeovers, gives every phase its minimum, and isn't too long.
pub spec fn fits(plan: Plan, layout: Layout) -> Bool {
  plan.changeovers == layout.changeovers
    and plan.cycle <= layout.longest_cycle
    and plan.turns.size == layout.phases.size
    and every at, turn in plan.turns { layout.phases[at].minimum <= turn <= plan.cycle }
}

pub proof fn more_load_never_shortens_the_cycle(layout: Layout, light: [Load], heavy: [Load]) {
  require light.size == heavy.size == layout.phases.size
  require light.sum() <= heavy.sum()

  claim plan_for(layout, light).cycle <= plan_for(layout, heavy).cycle

  cycle_rises(layout, light.sum(), heavy.sum())
}

proof fn cycle_rises(layout: Layout, light: i128, heavy: i128) {
  require 0 <= light <= heavy

  claim cycle_for(layout, light) <= cycle_for(layout, heavy)

  if heavy < full_load {
    stretched = (layout.shortest_cycle.micros() + layout.lost_time.micros() / 2) * full_load
    rounded_up_quotient_falls(stretched, full_load - heavy, full_load - light)
  }
}

proof fn rounded_up_quotient_falls(n: Int, small: Int, large: Int) {
  require n >= 0 and 0 < small <= large

  claim (n + large - 1) / large <= (n + small - 1) / small
}
