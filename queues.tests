test "each queue counts its own arrivals and departures" {
  var queues = Queues.new(["east", "west", "east"])
  queues.arrive("east", 0s)
  queues.arrive("east", 0s)
  queues.arrive("west", 0s)
  queues.depart("west", 0s)
  expect queues.waiting("east") == 2 and queues.has_waiting("east")
  expect queues.waiting("west") == 0 and not queues.has_waiting("west")
}

test "an unknown queue, or a departure from an empty one, is refused" {
  var queues = Queues.new(["east"])
  expect queues.waiting("north") is none
  expect queues.arrive("north", 0s) fails :unknown_queue("north")
  expect queues.depart("north", 0s) fails :unknown_queue("north")
  expect queues.depart("east", 0s) fails :nobody_waiting("east")
}

test "the last arrival is the latest among the queues that are asked about" {
  var queues = Queues.new(["east", "west", "north"])
  queues.arrive("west", 1s)
  queues.arrive("east", 2s)
  expect queues.last_arrival(["east", "west"]) == 2s
  expect queues.last_arrival(["west", "north"]) == 1s
  expect queues.last_arrival(["north"]) is none
}

test "only the time with someone waiting since the turn started is measured" {
  var queues = Queues.new(["east", "west"])
  queues.arrive("east", 0s)
  queues.start_turn(["east", "west"], 10s)
  queues.depart("east", 12s)
  queues.arrive("east", 15s)
  queues.depart("east", 17s)
  expect queues.measure(["east", "west"], 0s, 20s) == (4s, 4s)

  for _ in 0..3 { queues.arrive("west", 20s) }
  queues.depart("west", 23s)
  expect queues.measure(["east", "west"], 0s, 23s) == (4s, 9s)
}

test "a queue is held up while it has someone and the turn doesn't serve it" {
  var queues = Queues.new(["east", "west", "north"])
  queues.arrive("east", 0s)
  queues.start_turn(["east", "east"], 0s)
  queues.arrive("east", 1s)
  expect not queues.is_anyone_held_up()

  for name in ["west", "west", "north"] { queues.arrive(name, 2s) }
  for name in ["west", "north", "west"] {
    expect queues.is_anyone_held_up()
    queues.depart(name, 3s)
  }

  expect not queues.is_anyone_held_up()
  queues.end_turn(["east", "east"], 0s, 3s)
  queues.start_turn(["west"], 4s)
  for _ in 0..2 {
    expect queues.is_anyone_held_up()
    queues.depart("east", 5s)
  }

  expect not queues.is_anyone_held_up()
}

test "a refusal says why" {
  expect "{ReportError.unknown_queue("north")}" == "no phase has the queue north"
  expect "{ReportError.nobody_waiting("east")}" == "nobody is waiting in the queue east"
  expect "{ReportError.time_went_back}" == "the time is earlier than that of the call before"
  expect "{ReportError.count_out_of_range(-1)}"
    == "a recount has to be from 0 to 1000000000, not -1"
  expect "{ReportError.load_out_of_range(101)}"
    == "an assumed load has to be from 0 to 100%, not 101%"
}
