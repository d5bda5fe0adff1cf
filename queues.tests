test "each queue counts its own arrivals and departures" {
  var queues = Queues.new(["east", "west", "east"])
  queues.arrive("east", 0s)
  queues.arrive("east", 0s)
  queues.arrive("west", 0s)
  queues.depart("west")
  expect queues.waiting("east") == 2 and queues.has_waiting("east")
  expect queues.waiting("west") == 0 and not queues.has_waiting("west")
}

test "an unknown queue, or a departure from an empty one, is refused" {
  var queues = Queues.new(["east"])
  expect queues.waiting("north") is none
  expect queues.arrive("north", 0s) fails :unknown_queue("north")
  expect queues.depart("north") fails :unknown_queue("north")
  expect queues.depart("east") fails :nobody_waiting("east")
}

test "the last arrival is the latest among the queues that are asked about" {
  var queues = Queues.new(["east", "west", "north"])
  queues.arrive("west", 1s)
  queues.arrive("east", 2s)
  expect queues.last_arrival(["east", "west"]) == 2s
  expect queues.last_arrival(["west", "north"]) == 1s
  expect queues.last_arrival(["north"]) is none
}
