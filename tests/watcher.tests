// Drives generated layouts with generated reports, and checks the rules in NOTES.md from outside,
// by the advice alone.

import turns { Advice, Controller, Ending, Phase }

type Road = a | b | c | d
type Seconds = Int where 0 <= it <= 12
type Dropped = Int where 0 <= it <= 3
type Percent = Int where 0 <= it <= 100
type Count = Int where 0 <= it <= 2

data Sketch {
  road: Road,
  also: Road?,
  minimum: Seconds,
  changeover: Seconds,
  to_first: Seconds,
  gap: Seconds,
  must_clear: Bool,
  stall_time: Seconds?,
}

type Step =
  | arrive(Road)
  | depart(Road)
  | run(Seconds)
  | oversleep(Seconds)
  | recount(Road, Count)
  | lose(Road, Percent)
  | hurry(Road)
  | bus(Road)

// What a run has besides arrivals and departures. Faults are stalls, recounts and lost queues.
table Mix | has_faults: Bool | has_buses: Bool {
  plain   | false            | false
  faulty  | true             | false
  full    | true             | true
}

// A step that the mix doesn't have gives way to a plainer one, so that the run is just as long.
fn Mix.restrict(self, step: Step) -> Step {
  match step {
    :recount(_, count) if not @has_faults => :run(count * 4)
    :lose(road, _) if not @has_faults => :depart(road)
    :hurry(road) if not @has_buses => :depart(road)
    :bus(road) if not @has_buses => :arrive(road)
    else => step
  }
}

// A lost queue's lowest assumed load, and how long it has been served in the turns that have ended.
data Share { percent: Int, lost_at: Duration, served: Duration = 0s }

type Watcher {
  phases: List<Phase>,
  longest_cycle: Duration,
  controller: Controller,
  now: Duration = 0s,
  waiting: List<Text> = [],
  lost: Set<Text> = Set(),
  shares: Map<Text, Share> = Map(),
  urgent: Set<Text> = Set(),
  // The queues that have had an arrival since their turn started, and since any other change.
  joined: Set<Text> = Set(),
  // When each queue last put off a stall, and when it last had an arrival.
  moved_at: Map<Text, Duration> = Map(),
  arrived_at: Map<Text, Duration> = Map(),
  served: Size? = none,
  last_served: Size? = none,
  changed_at: Duration = 0s,
  // When each phase that has had a turn last ended one.
  ended_at: Map<Int, Duration> = Map(),
  // Since when the turn has been holding someone up, without a break.
  held_since: Duration? = none,
  // The latest advice, unless there's been a report since.
  standing: Advice? = none,
  // How many turns have gone by since each occupied queue was last served.
  turns_missed: Map<Text, Int> = Map(),
}

fn Watcher.new(sketches: [Sketch], slack: Duration) -> Watcher {
  var phases = List<Phase>(), longest_cycle = slack
  for at, sketch in sketches {
    var phase = Phase {
      queues: [sketch.road.name],
      minimum: (sketch.minimum + 1) * 1s,
      changeover: sketch.changeover * 1s,
      gap: sketch.gap * 1s,
      must_clear: sketch.must_clear,
      stall_time: sketch.stall_time.map(seconds => (seconds + 1) * 1s),
    }

    if sketch.also is some(road) { phase.queues.push(road.name) }
    if at > 0 { phase.changeover_to[0] = sketch.to_first * 1s }
    longest_cycle += phase.minimum + max(sketch.changeover, sketch.to_first) * 1s
    phases.push(phase)
  }

  Watcher { controller: Controller.new(phases, longest_cycle), phases, longest_cycle }
}

fn Watcher.take_step(edit self, step: Step) {
  match step {
    :arrive(road) => @arrive(road.name)
    :depart(road) => @depart(road.name)
    :run(seconds) => for _ in 0..seconds * 4 {
      @now += 1s
      @watch()
    }
    :oversleep(seconds) => @now += seconds * 10s
    :recount(road, count) => @recount(road.name, count)
    :lose(road, percent) => @lose(road.name, percent)
    :hurry(road) => @hurry(road.name)
    :bus(road) => {
      @arrive(road.name)
      @hurry(road.name)
    }
  }

  @watch_clock()
}

fn Watcher.arrive(edit self, queue: Text) {
  if not @is_known(queue) {
    expect @controller.arrive(queue, @now) fails :unknown_queue(_)
    return
  }

  @controller.arrive(queue, @now)
  if @lost.has(queue) { return }
  @waiting.push(queue)
  if not @joined.has(queue) { @moved_at[queue] = @now }
  @joined.add(queue)
  @arrived_at[queue] = @now
  @standing = none
}

fn Watcher.depart(edit self, queue: Text) {
  if not @waiting.has(queue) {
    expect @controller.depart(queue, @now) fails _
    return
  }

  @controller.depart(queue, @now)
  if @lost.has(queue) { return }
  @set_count(queue, @count(queue) - 1)
  _ = @turns_missed.swap_remove(queue)
}

fn Watcher.recount(edit self, queue: Text, count: Count) {
  if not @is_known(queue) {
    expect @controller.recount(queue, count, @now) fails :unknown_queue(_)
    return
  }

  @controller.recount(queue, count, @now)
  @set_count(queue, count)
  _ = @lost.swap_remove(queue)
  _ = @shares.swap_remove(queue)
}

fn Watcher.lose(edit self, queue: Text, percent: Percent) {
  if not @is_known(queue) {
    expect @controller.lose(queue, percent, @now) fails :unknown_queue(_)
    return
  }

  @controller.lose(queue, percent, @now)
  edit share = @shares.get_or_insert(queue, Share { percent, lost_at: @now })
  share.percent = min(share.percent, percent)
  @lost.add(queue)
  @set_count(queue, 1)
}

fn Watcher.hurry(edit self, queue: Text) {
  if not @waiting.has(queue) {
    expect @controller.hurry(queue, @now) fails _
    return
  }

  @controller.hurry(queue, @now)
  if @urgent.has(queue) or (@served is some(phase) and @phases[phase].queues.has(queue)) { return }
  @urgent.add(queue)
  @standing = none
}

fn Watcher.set_count(edit self, queue: Text, count: Size) {
  if @count(queue) == count and not @lost.has(queue) { return }
  @waiting.retain(other => other != queue)
  @waiting.grow_by(count, queue)
  if count == 0 { _ = @turns_missed.swap_remove(queue) }
  if count == 0 { _ = @urgent.swap_remove(queue) }
  @moved_at[queue] = @now
  _ = @joined.swap_remove(queue)
  @standing = none
}

fn Watcher.count(self, queue: Str) -> Size { @waiting.count(other => other == queue) }

fn Watcher.is_known(self, queue: Str) -> Bool { @phases.any(phase => phase.queues.has(queue)) }

fn Watcher.has_lost(self, phase: Phase) -> Bool { phase.queues.any(queue => @lost.has(queue)) }

// Whether this one of the turn's queues has someone who isn't stalled.
fn Watcher.has_work(self, phase: Phase, queue: Str) -> Bool {
  stood_still = @now - max(@changed_at, @moved_at.get(queue) else 0s)
  has_stalled = phase.stall_time is some(stall_time) and stood_still >= stall_time
  @lost.has(queue) or (@waiting.has(queue) and not has_stalled)
}

// Whether the turn has had its minimum and its gap, and all its queues are empty or stalled.
fn Watcher.is_spent(self, phase: Phase) -> Bool {
  @now - @changed_at >= phase.minimum and phase.queues.all(queue => {
    is_in_gap = @arrived_at.get(queue) is some(time) and @now - time < phase.gap
    not is_in_gap and not @has_work(phase, queue)
  })
}

// Whether its only work is in lost queues, each of which has had its share since it was lost.
fn Watcher.may_be_cut_short(self, phase: Phase) -> Bool {
  @has_lost(phase) and phase.queues.all(queue => {
    share = @shares.get(queue) else return not @has_work(phase, queue)
    share.served * 100 >= (@now - share.lost_at) * share.percent
  })
}

fn Watcher.watch_clock(edit self) {
  is_holding =
    @served is some(phase) and @waiting.any(queue => not @phases[phase].queues.has(queue))
  @held_since = if is_holding { @held_since else @now } else { none }
}

fn Watcher.clock(self) -> Duration { @now - (@held_since else panic("nobody is held up")) }

fn Watcher.watch(edit self) {
  advice = @controller.advance(@now)
  match advice.action {
    :wait => { expect @served is none }
    :start(phase) => @watch_start(phase)
    :keep(phase) | :extend(phase) => {
      expect @served == phase and @clock() < @controller.plan.cycle
      expect not @is_spent(@phases[phase])
      if not @urgent.is_empty() {
        expect advice.action is :keep(_) and @now - @changed_at < @phases[phase].minimum
      }

      if @has_lost(@phases[phase]) { expect @clock() < @controller.plan.turns[phase] }
    }
    :rest(phase) => {
      expect @served == phase and @waiting.all(queue => @phases[phase].queues.has(queue))
    }
    :end(ending) => @watch_end(ending)
  }

  expect @controller.serving() == @served
  for road in Road.all {
    if @is_known(road.name) {
      expect @controller.waiting(road.name) == @count(road.name)
      expect @controller.is_urgent(road.name) == @urgent.has(road.name)
    }
  }

  @watch_clock()
  @watch_until(advice)

  plan = @controller.plan
  expect (plan.turns + plan.changeovers).sum(time => time.micros()) == plan.cycle.micros()
  expect plan.cycle <= @longest_cycle
}

fn Watcher.watch_start(edit self, phase: Size) {
  expect @served is none
  if @last_served is some(last) {
    from = @phases[last]
    expect @now - @changed_at >= (from.changeover_to.get(phase) else from.changeover)
  }

  for at, from in @phases {
    if from.must_clear and at != phase {
      expect @now - (@ended_at.get(at) else 0s)
        >= (from.changeover_to.get(phase) else from.changeover)
    }
  }

  // Nobody sits through a whole round of other phases' turns.
  for queue in Set.of(@waiting) {
    missed = if @phases[phase].queues.has(queue) {
      0
    } else {
      (@turns_missed.get(queue) else 0) + 1
    }

    expect missed < @phases.size
    @turns_missed[queue] = missed
  }

  @urgent = @urgent.difference(Set.of(@phases[phase].queues))
  @joined = Set()
  @served = phase
  @changed_at = @now
}

fn Watcher.watch_end(edit self, ending: Ending) {
  expect @served == ending.phase
  length = @now - @changed_at
  phase = @phases[ending.phase]
  expect length >= phase.minimum
  expect ending.usage.length == length and ending.usage.rested == length - @clock()
  for queue in Set.of(phase.queues) {
    if edit @shares.get(queue) is some(share) { share.served += min(length, @now - share.lost_at) }
  }

  if ending.reason is :hurried {
    expect @urgent.any(queue => not phase.queues.has(queue)) and not @is_spent(phase)
  } else if phase.queues.any(queue => @waiting.has(queue)) and not @is_spent(phase) {
    expect @clock() >= ending.usage.planned or @may_be_cut_short(phase)
  }

  expect 0s <= ending.usage.used <= length
  expect ending.usage.used <= ending.usage.needed or @has_lost(phase)

  var passed = List<Size>(), next = (ending.phase + 1) % @phases.size
  while not @phases[next].queues.any(queue => @waiting.has(queue)) {
    passed.push(next)
    next = (next + 1) % @phases.size
  }

  expect ending.next == next and ending.skipped == passed
  @ended_at[ending.phase] = @now
  @last_served = @served
  @served = none
  @changed_at = @now
}

// A caller who sleeps until `until` misses no start or end, and isn't woken in a loop.
fn Watcher.watch_until(edit self, advice: Advice) {
  if @standing is some(earlier)
      and (earlier.until is none or earlier.until is some(until) and @now < until) {
    expect advice.action is not (:start(_) | :end(_))
  }

  expect (advice.until is none) == (advice.action is :rest(_))
  if advice.until is some(until) { expect until > @now or advice.action is :end(_) }
  @standing = advice
}

test "the rules hold, whatever is reported and however late the calls are" (
  sketches: [Sketch; 4],
  dropped: Dropped,
  slack: Seconds,
  steps: List<Step>,
) {
  mix = each(Mix.all)
  var kept = copy sketches[dropped..]
  if not mix.has_faults {
    for edit sketch in kept { sketch.stall_time = none }
  }

  var watcher = Watcher.new(kept, slack * 10s)
  for step in steps {
    watcher.take_step(mix.restrict(step))
    watcher.watch()
  }
}
