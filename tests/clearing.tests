// Checks that a marked phase gets to clear, whatever turns come after its own.

import turns { Advice, Controller, Phase }
import ./helpers { longest_time }

const a = Phase { queues: ["a"], minimum: 10s, changeover: 5s }
const b = Phase { queues: ["b"], minimum: 7s, changeover: 5s }
const c = Phase { queues: ["c"], minimum: 7s, changeover: 5s }

fn marked(phase: Phase, to: Int, time: Duration) -> Phase {
  Phase { ..phase, changeover_to: Map.of_pairs([(to, time)]), must_clear: true }
}

// Ends a turn at this time, and returns when the next is due to start.
fn next_start_from(edit junction: Controller, now: Duration) -> Duration? {
  advice = junction.advance(now)
  expect advice.action is :end(_)
  advice.until
}

// Phase a ends at 15s. Then b starts at 20s and serves its one, while someone waits in c.
fn serving_b(phases: List<Phase>) -> Controller {
  var junction = Controller.new(phases, 120s)
  expect junction.advance(5s).action == :start(0)
  for queue in ["b", "c"] { junction.arrive(queue, 6s) }
  expect next_start_from(edit junction, 15s) == 20s
  expect junction.advance(20s).action == :start(1)
  junction.depart("b", 21s)
  junction
}

test "a marked phase's changeover has to pass, even with a turn in between" {
  var junction = serving_b([marked(a, 2, 40s), b, c])
  expect next_start_from(edit junction, 27s) == 55s
  expect junction.advance(each(32s, 55s - 1us)) == Advice { action: :wait, until: 55s }
  expect junction.advance(55s).action == :start(2)
}

test "an unmarked phase's changeover only applies to the very next turn" {
  var junction = serving_b([Phase { ..a, changeover_to: Map.of_pairs([(2, 40s)]) }, b, c])
  expect next_start_from(edit junction, 27s) == 32s
  expect junction.advance(32s).action == :start(2)
}

test "a skip doesn't start a marked phase's clearing again" {
  var junction = serving_b([marked(a, 2, 40s), b, c])
  _ = next_start_from(edit junction, 27s)
  expect junction.advance(55s).action == :start(2)
  junction.depart("c", 56s)
  junction.arrive("b", 57s)
  expect junction.advance(62s).action is :end(ending) and ending.skipped == [0]
  expect junction.advance(67s).action == :start(1)
  junction.depart("b", 68s)
  junction.arrive("c", 68s)
  expect next_start_from(edit junction, 74s) == 79s
}

test "a new controller counts a marked phase as having ended a turn at time zero" {
  var junction = Controller.new([a, b, marked(c, 1, 30s)], 120s)
  expect junction.advance(5s).action == :start(0)
  junction.arrive("b", 6s)
  expect next_start_from(edit junction, 15s) == 30s
  expect junction.advance(30s).action == :start(1)
}

test "a marked phase's plain changeover counts too, but not for its own next turn" {
  slow = Phase { ..marked(a, 1, 5s), changeover: 40s }
  var junction = serving_b([slow, b, c])
  var emptied = copy junction
  expect next_start_from(edit junction, 27s) == 55s

  emptied.depart("c", 21s)
  emptied.arrive("a", 21s)
  expect next_start_from(edit emptied, 27s) == 32s
}

test "clearing never shortens a changeover, and has no bearing on the plan or who is next" {
  (time, until) = each((0s, 32s), (17s, 32s), (17s + 1us, 32s + 1us), (24h, 24h + 15s))
  var junction = serving_b([marked(a, 2, time), b, c])
  expect junction.plan == Controller.new([a, b, c], 120s).plan
  junction.arrive("a", 21s)
  advice = junction.advance(27s)
  expect advice.action is :end(ending) and ending.next == 2
  expect advice.until == until
}

test "clearing isn't cut short even at the last time that there is" {
  var junction = serving_b([marked(a, 2, longest_time), b, c])
  expect next_start_from(edit junction, 27s) == longest_time
  expect junction.advance(longest_time).action == :wait
}
