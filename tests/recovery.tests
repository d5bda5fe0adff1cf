// Checks that real waits return to normal after a rush beside a lost queue.

import ./roads { Roads }

test "a short rush beside a lost queue wears off, however long a cycle is allowed" {
  (percent, interval, longest_wait) = each((20, 20s, 90s), (50, 10s, 180s))
  var bridge = Roads.bridge(longest_cycle: each(150s, 2h, 24h, forever))
  bridge.controller.lose("west", percent, 0s)
  bridge.run(10m, "east", 2s)
  bridge.run(2h, "east", interval)

  bridge.start_measuring()
  bridge.run(24h, "east", interval)
  expect bridge.longest_wait("east") <= longest_wait
  expect bridge.green_percent(1) >= percent
}
