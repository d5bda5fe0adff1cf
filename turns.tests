import ./tests/helpers { end_at, longest_time, started }

// With these, the first turn starts at 4s, and with no load every turn is planned to last 7s.
const east = Phase { queues: ["east"], minimum: 5s, changeover: 4s }
const west = Phase { queues: ["west"], minimum: 5s, changeover: 4s }
const north = Phase { queues: ["north"], minimum: 5s, changeover: 4s }

// Someone goes straight through without waiting.
fn Controller.pass(edit self, queue: Str, now: Duration) {
  @arrive(queue, now)
  @depart(queue, now)
}

test "a new controller first waits out the longest changeover into its first phase" {
  slow = Phase { ..west, changeover_to: Map.of_pairs([(0, 9s)]) }
  var controller = Controller.new([east, slow, north], 120s)
  expect controller.advance(0s) == Advice { action: :wait, until: 9s }
  expect controller.serving() is none
  expect controller.advance(9s) == Advice { action: :start(0), until: 14s }
  expect controller.serving() == 0
}

test "a busy turn runs as planned, and a changeover follows it" {
  var bridge = started([east, west], ["east", "west"])
  expect bridge.advance(11s - 1us) == Advice { action: :keep(0), until: 11s }
  expect end_at(edit bridge, 11s).reason == :out_of_time
  expect bridge.serving() is none
  expect bridge.advance(15s - 1us) == Advice { action: :wait, until: 15s }
  expect bridge.advance(15s).action == :start(1)
}

test "a late call cuts neither the changeover nor the next turn short" {
  var bridge = started([east, west], ["east", "west"])
  _ = end_at(edit bridge, 1h)
  expect bridge.advance(1h) == Advice { action: :wait, until: 1h + 4s }
  expect bridge.advance(2h) == Advice { action: :start(1), until: 2h + 5s }
  expect bridge.advance(2h + 4s).action == :keep(1)
}

test "the server rests where it is until someone else is waiting" {
  var bridge = started([east, west], [])
  expect bridge.advance(1h) == Advice { action: :rest(0), until: none }
  bridge.arrive("west", 2h)
  expect end_at(edit bridge, 2h).next == 1
}

test "an empty phase is skipped, with the changeover for the switch that's really made" {
  slow = Phase { ..east, changeover_to: Map.of_pairs([(2, 30s)]) }
  var junction = started([slow, west, north], ["north"])
  ending = end_at(edit junction, 20s)
  expect ending.next == 2 and ending.skipped == [1]

  junction.arrive("west", 21s)
  expect junction.advance(21s) == Advice { action: :wait, until: 50s }
  expect junction.advance(50s).action == :start(2)
}

test "a shared queue is no reason to switch, but keeps its other phase from being skipped" {
  both = Phase { ..west, queues: ["west", "east"] }
  var junction = started([east, both, north], ["east"])
  expect junction.advance(20s).action == :rest(0)
  junction.arrive("north", 20s)
  expect end_at(edit junction, 27s).next == 1
}

test "a single phase is served for good" {
  var machine = Controller.new([east], 60s)
  machine.arrive("east", 0s)
  expect machine.advance(0s).action == :start(0)
  expect machine.advance(24h).action == :rest(0)
}

test "a refused call changes nothing, not even the time" {
  var bridge = started([east, west], ["east"])
  expect bridge.arrive("east", 3s) fails :time_went_back
  expect bridge.depart("east", 3s) fails :time_went_back
  expect bridge.advance(each(3s, -1s)) fails :time_went_back
  expect bridge.arrive("south", 1h) fails :unknown_queue("south")
  expect bridge.depart("west", 1h) fails :nobody_waiting("west")
  expect bridge.waiting("east") == 1 and bridge.waiting("south") is none
  expect bridge.advance(4s).action == :rest(0)
}

type Call = arrive | depart | recount | lose | hurry | advance

fn Controller.make(edit self, call: Call, now: Duration) {
  match call {
    :arrive => @arrive("east", now)
    :depart => @depart("east", now)
    :recount => @recount("east", 2, now)
    :lose => @lose("east", 20, now)
    :hurry => @hurry("east", now)
    :advance => _ = @advance(now)
  }
}

test "after any kind of call, an earlier time is refused and an equal one isn't" {
  var bridge = started([east, west], ["east", "east"])
  bridge.make(each(Call.all), 10s)

  second = each(Call.all)
  expect bridge.make(second, 10s - 1us) fails :time_went_back
  expect bridge.make(second, 10s) succeeds
}

test "a turn that runs out of work ends early, but not before its minimum" {
  var bridge = started([east, west], ["east", "west"])
  bridge.depart("east", 5s)
  expect bridge.advance(9s - 1us) == Advice { action: :keep(0), until: 9s }
  expect end_at(edit bridge, 9s).reason == :thinned_out
}

test "each arrival holds an empty turn open for the gap" {
  var bridge = started([Phase { ..east, gap: 2s }, west], ["west"])
  bridge.pass("east", 8s)
  expect bridge.advance(8s) == Advice { action: :keep(0), until: 10s }
  bridge.pass("east", 8.5s)
  expect bridge.advance(10s) == Advice { action: :keep(0), until: 10.5s }
  expect end_at(edit bridge, 10.5s).reason == :thinned_out
}

test "steady arrivals can't hold a turn past its time" {
  var bridge = started([Phase { ..east, gap: 1h }, west], ["west"])
  bridge.pass("east", 10s)
  expect bridge.advance(10s) == Advice { action: :keep(0), until: 11s }
  expect end_at(edit bridge, 11s).reason == :out_of_time
}

test "a turn hasn't thinned out while any of its queues has someone waiting" {
  var junction = started([Phase { ..east, queues: ["east", "north"] }, west], ["north", "west"])
  expect junction.advance(10s) == Advice { action: :keep(0), until: 11s }
}

test "the end of a turn says how fully it was used" {
  var bridge = started([east, west], ["east", "west", "west", "west"])
  bridge.depart("east", 6s)
  expect end_at(edit bridge, 9s).usage == Usage { planned: 7s, length: 5s, used: 2s, needed: 2s }

  expect bridge.advance(13s).action == :start(1)
  bridge.arrive("east", 13s)
  bridge.depart("west", 20s)
  expect end_at(edit bridge, 22s).usage == Usage { planned: 7s, length: 9s, used: 9s, needed: 27s }
}

test "the plan changes between cycles, in favor of the phase that ran out of time" {
  var bridge = started([east, west], ["east", "east", "west"])
  bridge.depart("east", 11s)
  _ = end_at(edit bridge, 11s)
  expect bridge.plan.turns == [7s, 7s]

  // It needed all of the first 11s, which are averaged with three idle cycles of 22s.
  expect bridge.load(0) == 0.142857 and bridge.load(1) == 0.0 and bridge.load(2) is none

  expect bridge.advance(15s).action == :start(1)
  bridge.depart("west", 15s)
  _ = end_at(edit bridge, 20s)
  expect bridge.plan.cycle.ms() == 25_666
  expect bridge.plan.turns.map(turn => turn.ms()) == [12_666, 5_000]
}

test "a new cycle is planned even if the first phase is skipped" {
  var junction = started([east, west, north], ["north"])
  _ = end_at(edit junction, 9s)
  expect junction.advance(13s).action == :start(2)
  junction.arrive("west", 13s)
  expect junction.plan.turns == [7s, 7s, 7s]

  expect end_at(edit junction, 1m).skipped == [0]
  expect junction.plan.turns[..2] == [5s, 5s] and junction.plan.turns[2] > 7s
}

test "a phase's load fades while it's being skipped" {
  var junction = started([east, west, north], ["east", "west"])
  junction.depart("east", 9s)
  _ = end_at(edit junction, 9s)
  before = junction.histories[0].load
  expect junction.advance(13s).action == :start(1)
  junction.arrive("north", 13s)
  _ = end_at(edit junction, 1m)
  expect junction.advance(2m).action == :start(2)
  expect end_at(edit junction, 3m).skipped == [0]
  expect 0 < junction.histories[0].load < before / 2
}

test "a busy turn is extended by the time that the others left unused, once" {
  var junction = started([east, west, north], ["west", "north"])
  expect end_at(edit junction, 9s).reason == :thinned_out
  expect junction.advance(13s).action == :start(1)
  expect junction.advance(19s) == Advice { action: :keep(1), until: 20s }
  expect junction.advance(20s) == Advice { action: :extend(1), until: 22s }
  expect end_at(edit junction, 22s).reason == :out_of_time

  expect junction.advance(26s).action == :start(2)
  expect end_at(edit junction, 33s).reason == :out_of_time
}

test "an extension after a rest goes by the turn's clock" {
  var bridge = started([east, west], ["west"])
  expect end_at(edit bridge, 9s).reason == :thinned_out
  expect bridge.advance(13s).action == :start(1)
  bridge.arrive("east", 1h)
  expect bridge.advance(1h + 7s) == Advice { action: :extend(1), until: 1h + 9s }
  expect end_at(edit bridge, 1h + 9s).reason == :out_of_time
}

test "a skipped turn's time can be spent too, until the arrivals thin out" {
  var junction = started([east, west, north], ["east", "north"])
  expect end_at(edit junction, 11s).skipped == [1]
  expect junction.advance(15s).action == :start(2)
  expect junction.advance(22s) == Advice { action: :extend(2), until: 29s }
  junction.depart("north", 25s)
  expect end_at(edit junction, 25s).reason == :thinned_out
}

test "a changeover isn't cut short even at the last time that there is" {
  var bridge = started([east, west], ["east", "west"])
  _ = end_at(edit bridge, longest_time - 1s)
  expect bridge.advance(longest_time).action == :wait
}

test "a changeover of no time still takes a call to end and a call to start" {
  var machine = started([Phase { ..east, changeover: 0s }, west], ["west"])
  expect machine.advance(9s).until == 9s
  expect machine.serving() is none
  expect machine.advance(9s).action == :start(1)
}

test "a gap that never runs out leaves a turn to end when its time is up" {
  var bridge = started([Phase { ..east, gap: longest_time }, west], ["west"])
  bridge.pass("east", 5s)
  expect bridge.advance(10s) == Advice { action: :keep(0), until: 11s }
  expect end_at(edit bridge, 11s).reason == :out_of_time
}

test "a turn gets its minimum even at the last time that there is" {
  var bridge = Controller.new([east, west], 120s)
  bridge.arrive("west", 0s)
  if each(false, true) { bridge.hurry("west", 0s) }
  expect bridge.advance(longest_time - 1s).action == :start(0)
  expect bridge.advance(longest_time) == Advice { action: :keep(0), until: longest_time }
}

test "any gap is over once a turn has lasted the longest time that there is" {
  (start, reason) = each((0s, Reason.thinned_out), (1us, Reason.out_of_time))
  var machine =
    Controller.new([Phase { ..east, gap: longest_time }, Phase { ..west, changeover: 0s }], 120s)
  expect machine.advance(start).action == :start(0)
  machine.arrive("west", 1s)
  machine.pass("east", 1s)
  expect end_at(edit machine, longest_time).reason == reason
}

test "a turn that thins out just as its time is up counts as thinned out" {
  var bridge = started([east, west], ["east", "west"])
  bridge.depart("east", 11s)
  expect end_at(edit bridge, 11s).reason == :thinned_out
}

test "a turn can be measured and a cycle planned after thousands of years" {
  late = longest_time / 2
  var bridge = started([east, west], ["east", "east", "east", "west"], longest_cycle: 120s)
  expect end_at(edit bridge, late).usage.needed == longest_time
  expect bridge.advance(late + 4s).action == :start(1)
  bridge.depart("west", late + 4s)
  expect end_at(edit bridge, late + 9s).next == 0
  expect bridge.plan.turns == [107s, 5s]
}

test "a thousand phases can be skipped at once" {
  phases = List.filled_by(1002, at => Phase { ..east, queues: ["{at}"] })
  var machine = Controller.new(phases, 24h)
  machine.arrive("1001", 0s)
  expect machine.advance(4s).action == :start(0)
  expect end_at(edit machine, 9s).skipped == List.filled_by(1000, at => Size(at + 1))
}

test "many busy queues don't make each call slow, even if another phase shares them" {
  names = List.filled_by(100_000, at => "order {at}")
  crowded = Phase { ..east, queues: names }
  var machine = started([crowded, each(west, crowded)], names.map(name => name[..]))
  for second in 5..10 { expect machine.advance(second * 1s).action == :rest(0) }
}

test "many queues can be recounted, lost and listed as stalled at once" {
  names = List.filled_by(100_000, at => "order {at}")
  var machine = started([Phase { ..east, queues: names + names, stall_time: 1s }, west], ["west"])
  for name in names {
    machine.lose(name, 100, 5s)
    machine.recount(name, 1_000_000_000, 5s)
  }

  ending = end_at(edit machine, 9s)
  expect ending.reason == :stalled and ending.stalled == names
}

test "many queues can be urgent at once, and the turn is hurried until the last has emptied" {
  names = List.filled_by(100_000, at => "order {at}")
  var machine = started([east, Phase { ..west, queues: names + names }], ["east"])
  for name in names {
    machine.arrive(name, 5s)
    machine.hurry(name, 5s)
  }

  for name in names {
    expect machine.advance(5s) == Advice { action: :keep(0), until: 9s }
    machine.depart(name, 5s)
  }

  machine.arrive(names[0], 5s)
  expect machine.advance(9s) == Advice { action: :keep(0), until: 12s }
}
