test "each queue counts its own arrivals and departures" {
  var queues = Queues.new(["east", "west", "east"])
  queues.arrive("east")
  queues.arrive("east")
  queues.arrive("west")
  queues.depart("west")
  expect queues.waiting("east") == 2 and queues.has_waiting("east")
  expect queues.waiting("west") == 0 and not queues.has_waiting("west")
}

test "an unknown queue, or a departure from an empty one, is refused" {
  var queues = Queues.new(["east"])
  expect queues.waiting("north") is none
  expect queues.arrive("north") fails :unknown_queue("north")
  expect queues.depart("north") fails :unknown_queue("north")
  expect queues.depart("east") fails :nobody_waiting("east")
}
