test "three real cycles are remembered, but no more than three planned ones" {
  expect memory_of(240s, each(60s, 24h, forever)) == 180s
  expect memory_of(10h, 60s) == 180s
  expect memory_of(1us, 60s) == 1us
}

test "one cycle moves the load a quarter of the way" {
  expect updated_load(200_000, 180s, 36s, 60s) == 300_000
  expect updated_load(200_000, 180s, 0s, 60s) == 150_000
}

test "a steady load is left as it is" {
  expect updated_load(250_000, each(60s, 180s, 3h), 15s, 60s) == 250_000
}

test "a long quiet spell outweighs what came before" {
  expect updated_load(full_load, 180s, 0s, 10h) < full_load / 100
}

test "a huge backlog counts as no more than full load" {
  expect updated_load(0, 180s, 1000h, 60s) == full_load / 4
}

test "spare time is what the others left over, less what they've spent" {
  histories = [5s, 4s, -6s].map(unused => History { unused })
  expect spare_time(histories, 0) == 0s
  expect spare_time(histories, 1) == 0s
  expect spare_time(histories, 2) == 9s
}
