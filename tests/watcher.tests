// Drives generated layouts with generated reports, and checks the rules in NOTES.md from outside,
// by the advice alone.

import turns { Advice, Controller, Ending, Phase }

type Road = a | b | c | d
type Seconds = Int where 0 <= it <= 12
type Dropped = Int where 0 <= it <= 3

data Sketch {
  road: Road,
  also: Road?,
  minimum: Seconds,
  changeover: Seconds,
  to_first: Seconds,
  gap: Seconds,
  must_clear: Bool,
}

type Step = arrive(Road) | depart(Road) | run(Seconds) | oversleep(Seconds)

type Watcher {
  phases: List<Phase>,
  longest_cycle: Duration,
  controller: Controller,
  now: Duration = 0s,
  waiting: List<Text> = [],
  served: Size? = none,
  last_served: Size? = none,
  changed_at: Duration = 0s,
  // When each phase that has had a turn last ended one.
  ended_at: Map<Int, Duration> = Map(),
  // Since when the turn has been keeping someone waiting, without a break.
  held_since: Duration? = none,
  // The latest advice, unless there's been a report since.
  standing: Advice? = none,
  // How many turns have gone by since each occupied queue was last served.
  turns_missed: Map<Text, Int> = Map(),
}

fn Watcher.new(sketches: [Sketch], slack: Duration) -> Watcher {
  var phases = List<Phase>(), longest_cycle = slack
  for at, sketch in sketches {
    var phase = Phase {
      queues: [sketch.road.name],
      minimum: (sketch.minimum + 1) * 1s,
      changeover: sketch.changeover * 1s,
      gap: sketch.gap * 1s,
      must_clear: sketch.must_clear,
    }

    if sketch.also is some(road) { phase.queues.push(road.name) }
    if at > 0 { phase.changeover_to[0] = sketch.to_first * 1s }
    longest_cycle += phase.minimum + max(sketch.changeover, sketch.to_first) * 1s
    phases.push(phase)
  }

  Watcher { controller: Controller.new(phases, longest_cycle), phases, longest_cycle }
}

fn Watcher.take_step(edit self, step: Step) {
  match step {
    :arrive(road) => if @phases.any(phase => phase.queues.has(road.name)) {
      @controller.arrive(road.name, @now)
      @waiting.push(road.name)
      @standing = none
    } else {
      expect @controller.arrive(road.name, @now) fails :unknown_queue(_)
    }
    :depart(road) => if @waiting.find(road.name) is some(at) {
      @controller.depart(road.name, @now)
      _ = @waiting.remove(at)
      _ = @turns_missed.swap_remove(road.name)
      @standing = none
    } else {
      expect @controller.depart(road.name, @now) fails _
    }
    :run(seconds) => for _ in 0..seconds * 4 {
      @now += 1s
      @watch()
    }
    :oversleep(seconds) => @now += seconds * 10s
  }

  @watch_clock()
}

fn Watcher.watch_clock(edit self) {
  is_holding =
    @served is some(phase) and @waiting.any(queue => not @phases[phase].queues.has(queue))
  @held_since = if is_holding { @held_since else @now } else { none }
}

fn Watcher.clock(self) -> Duration { @now - (@held_since else panic("nobody is kept waiting")) }

fn Watcher.watch(edit self) {
  advice = @controller.advance(@now)
  match advice.action {
    :wait => { expect @served is none }
    :start(phase) => @watch_start(phase)
    :keep(phase) | :extend(phase) => {
      expect @served == phase and @clock() < @controller.plan.cycle
    }
    :rest(phase) => {
      expect @served == phase and @waiting.all(queue => @phases[phase].queues.has(queue))
    }
    :end(ending) => @watch_end(ending)
  }

  expect @controller.serving() == @served
  @watch_clock()
  @watch_until(advice)

  plan = @controller.plan
  expect (plan.turns + plan.changeovers).sum(time => time.micros()) == plan.cycle.micros()
  expect plan.cycle <= @longest_cycle
}

fn Watcher.watch_start(edit self, phase: Size) {
  expect @served is none
  if @last_served is some(last) {
    from = @phases[last]
    expect @now - @changed_at >= (from.changeover_to.get(phase) else from.changeover)
  }

  for at, from in @phases {
    if from.must_clear and at != phase {
      expect @now - (@ended_at.get(at) else 0s)
        >= (from.changeover_to.get(phase) else from.changeover)
    }
  }

  // Nobody sits through a whole round of other phases' turns.
  for queue in Set.of(@waiting) {
    missed = if @phases[phase].queues.has(queue) {
      0
    } else {
      (@turns_missed.get(queue) else 0) + 1
    }

    expect missed < @phases.size
    @turns_missed[queue] = missed
  }

  @served = phase
  @changed_at = @now
}

fn Watcher.watch_end(edit self, ending: Ending) {
  expect @served == ending.phase
  length = @now - @changed_at
  expect length >= @phases[ending.phase].minimum
  expect ending.usage.length == length and ending.usage.rested == length - @clock()
  if @phases[ending.phase].queues.any(queue => @waiting.has(queue)) {
    expect @clock() >= ending.usage.planned
  }

  expect 0s <= ending.usage.used <= min(length, ending.usage.needed)

  var passed = List<Size>(), next = (ending.phase + 1) % @phases.size
  while not @phases[next].queues.any(queue => @waiting.has(queue)) {
    passed.push(next)
    next = (next + 1) % @phases.size
  }

  expect ending.next == next and ending.skipped == passed
  @ended_at[ending.phase] = @now
  @last_served = @served
  @served = none
  @changed_at = @now
}

// A caller who sleeps until `until` misses no start or end, and isn't woken in a loop.
fn Watcher.watch_until(edit self, advice: Advice) {
  if @standing is some(earlier)
      and (earlier.until is none or earlier.until is some(until) and @now < until) {
    expect advice.action is not (:start(_) | :end(_))
  }

  expect (advice.until is none) == (advice.action is :rest(_))
  if advice.until is some(until) { expect until > @now or advice.action is :end(_) }
  @standing = advice
}

test "the rules hold, whatever is reported and however late the calls are" (
  sketches: [Sketch; 4],
  dropped: Dropped,
  slack: Seconds,
  steps: List<Step>,
) {
  var watcher = Watcher.new(sketches[dropped..], slack * 10s)
  for step in steps {
    watcher.take_step(step)
    watcher.watch()
  }
}
