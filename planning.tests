import ./layout { Phase }
import ./tests/helpers { longest_time }

const east = Phase { queues: ["east"], minimum: 5s, changeover: 4s }
const west = Phase { queues: ["west"], minimum: 7s, changeover: 4s }

fn bridge_plan(east_percent: Int, west_percent: Int) -> Plan {
  plan_for(Layout.new([east, west], 120s), [east_percent * 10_000, west_percent * 10_000])
}

test "with no load, the cycle is short and its spare time is shared evenly" {
  expect bridge_plan(0, 0) == Plan { cycle: 24s, turns: [7s, 9s], changeovers: [4s, 4s] }
}

test "the cycle lengthens as the load rises, up to the longest" {
  expect bridge_plan(10, 10).cycle == 30s
  expect bridge_plan(25, 25).cycle == 48s
  expect bridge_plan(40, 35).cycle == 96s
  expect bridge_plan(each(45, 50, 100), 50).cycle == 120s
}

test "a cycle that doesn't divide is rounded up" {
  expect bridge_plan(15, 15).cycle == 34_285_715us
}

test "time shifts toward the busiest phase" {
  expect bridge_plan(30, 30).turns == [25s, 27s]
  expect bridge_plan(45, 15).turns == [35s, 17s]
  expect bridge_plan(0, 60).turns == [5s, 47s]
}

test "the microseconds that don't divide go to the busiest" {
  expect share_out(100, [2, 3, 2]) == [28, 44, 28]
  expect share_out(100, [0, 0, 0]) == [34, 33, 33]
}

test "the longest possible times still add up" {
  layout = Layout.new([Phase { ..east, changeover: longest_time / 2 }, west], longest_time)
  plan = plan_for(layout, [each(0, 1, 999_999, full_load), 0])
  expect plan.turns[0] + plan.turns[1] == plan.cycle - layout.lost_time
}

// A plan that failed this would let a queue grow while there was room to serve it.
test "below the longest cycle, every turn has time for its load" (a: Load, b: Load, c: Load) {
  loads: List<Load> = [a / 2, b / 3, c / 4]
  plan = plan_for(Layout.new([east, west, east], 24h), loads)
  if plan.cycle == 24h { return }
  for at, load in loads { expect plan.turns[at] * full_load >= plan.cycle * load }
}
