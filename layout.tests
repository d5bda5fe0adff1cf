import ./tests/helpers { longest_time }

const east = Phase { queues: ["east"], minimum: 5s, changeover: 4s }
const west = Phase { queues: ["west"], minimum: 7s, changeover: 3s }

test "the shortest cycle is the minimums plus the changeovers" {
  layout = Layout.new([east, west], 60s)
  expect layout.changeovers == [4s, 3s]
  expect layout.lost_time == 7s and layout.shortest_cycle == 19s
}

test "a changeover can depend on which phase is next" {
  phases = [Phase { ..east, changeover_to: Map.of_pairs([(1, 9s)]) }, west, west]
  expect changeover_between(phases, 0, 1) == 9s and changeover_between(phases, 0, 2) == 4s
  expect Layout.new(phases, 60s).changeovers == [9s, 3s, 3s]
}

test "a single phase loses no time" { expect Layout.new([east], 5s).lost_time == 0s }

test "the longest cycle may be exactly the shortest, and no less" {
  expect Layout.new([east, west], 19s).longest_cycle == 19s
  expect Layout.new([east, west], each(19s - 1us, 0s, -1s)) fails :cycle_too_short
}

test "times whose sum is beyond any Duration are refused" {
  endless = Phase { ..east, minimum: longest_time }
  expect Layout.new([endless, west], longest_time) fails :cycle_too_short
}

test "a phase that makes no sense is refused by its position" {
  expect Layout.new([], 60s) fails :no_phases
  expect Layout.new([east, Phase { ..west, queues: [] }], 60s) fails :no_queues(1)
  expect Layout.new([east, Phase { ..west, minimum: 0s }], 60s) fails :minimum_not_positive(1)
  expect Layout.new([Phase { ..east, changeover: -1us }, west], 60s) fails :negative_time(0)
  expect Layout.new([east, Phase { ..west, gap: -1us }], 60s) fails :negative_time(1)

  negative = Phase { ..east, changeover_to: Map.of_pairs([(1, -1s)]) }
  expect Layout.new([negative, west], 60s) fails :negative_time(0)

  astray = Phase { ..east, changeover_to: Map.of_pairs([(each(-1, 0, 2), 1s)]) }
  expect Layout.new([astray, west], 60s) fails :bad_changeover_target(0)
}

test "a stall time has to be above zero" {
  stalling = Phase { ..west, stall_time: each(0s, -1us) }
  expect Layout.new([east, stalling], 60s) fails :stall_time_not_positive(1)
  expect Layout.new([east, Phase { ..west, stall_time: each(1us, forever) }], 60s) succeeds
}

test "a refusal says which phase is at fault, and why" {
  expect "{SetupError.no_phases}" == "there are no phases"
  expect "{SetupError.no_queues(2)}" == "phase 2 has no queues"
  expect "{SetupError.minimum_not_positive(2)}" == "phase 2 needs a minimum above zero"
  expect "{SetupError.stall_time_not_positive(2)}"
    == "phase 2 needs a stall time above zero, or none"
  expect "{SetupError.negative_time(2)}" == "phase 2 has a negative time"
  expect "{SetupError.bad_changeover_target(2)}"
    == "changeover_to of phase 2 has to name other phases"
  expect "{SetupError.cycle_too_short}" == "the minimums and changeovers don't fit in longest_cycle"
}
