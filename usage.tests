import ./tests/helpers { longest_time }

expect time_to_clear(10s, 5, 0) == 10s
expect time_to_clear(10s, 5, 3) == 16s
expect time_to_clear(10s, 0, 3) == 30s
expect time_to_clear(10us, 3, 1) == 13us
expect time_to_clear(0s, 0, 3) == 0s
expect time_to_clear(1000h, 1_000_000, 1_000_000) == 2000h

expect share_of(65.5s, 20) == 13.1s
expect share_of(199us, 1) == 1us
expect share_of(longest_time, 50) == longest_time / 2

expect Usage { planned: 10s, length: 10s, used: 10s, needed: 15s }.saturation() == 1.5

test "saturation is measured against the plan, however long the turn really was" {
  expect Usage { planned: 10s, length: each(4s, 20s), used: 2s, needed: 4s }.saturation() == 0.4
}

test "a rest adds to the time that saturation is measured against" {
  expect Usage { planned: 10s, length: 35s, rested: 30s, used: 20s, needed: 20s }.saturation()
    == 0.5
}

test "a backlog too large to time needs the longest time that there is" {
  expect time_to_clear(1000h, each(0, 1), 1 << 50) == longest_time
}
