// Checks README.md's limit on a queue that's in two phases, and its cure. The queue turn can only
// move in its own phase, and nobody comes to side.

import turns { Advice, Controller }
import ./helpers { phase_of }
import ./roads { Roads }

test "a queue that's blocked in a phase that lists it doesn't end that phase's rest" {
  var first = phase_of(["ahead", "turn"])
  if each(false, true) { first.stall_time = 5s }
  var junction = Controller.new([first, phase_of(["turn"]), phase_of(["side"])], 150s)
  junction.arrive("turn", 0s)
  expect junction.advance(15s).action == :start(0)
  junction.hurry("turn", 1h)
  expect junction.advance(1h) == Advice { action: :rest(0), until: none }
}

test "a queue that's only listed in the phase that serves it gets its turns" {
  var junction = Roads.new([phase_of(["ahead"]), phase_of(["turn"]), phase_of(["side"])])
  while junction.now < 1h {
    junction.arrive("turn")
    junction.run(junction.now + 1m, "ahead", 4s)
  }

  expect junction.longest_wait("turn") <= 90s
}

test "someone who slips through in another phase's turn can still be reported" {
  var junction = Controller.new([phase_of(["ahead"]), phase_of(["turn"]), phase_of(["side"])], 150s)
  for queue in ["ahead", "turn"] { junction.arrive(queue, 0s) }
  expect junction.advance(15s).action == :start(0)
  junction.depart("turn", 17s)
  expect junction.waiting("turn") == 0 and junction.advance(17s).action == :rest(0)
}
