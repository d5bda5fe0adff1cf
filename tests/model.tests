// Compares every piece of advice and every load with a slow model, which works them out from a log
// of the reports. This checks what isn't proved: how long an extension is, the exact `until`, a
// lost queue's time served and the measurements. The model is given each plan, since the plan is
// proved to suit the loads.

import random
import turns { Advice, Controller, Ending, Phase, Plan, Reason, Usage }

const roads: List<Text> = ["a", "b", "c", "d", "e"]
const million = 1_000_000

type Event = arrive | depart | recount(Int) | lose(Int) | hurry

// A lost queue has a load in percent.
type State = counted(Int) | lost(Int)

data Report { queue: Text, time: Duration, event: Event }

// A phase's latest turn, which has no length if it was skipped.
data Past {
  load: Int = 0,
  // The microseconds that the load is a mean over, once there's been a turn.
  weight: Int? = none,
  planned: Duration = 0s,
  length: Duration = 0s,
  rested: Duration = 0s,
  ended: Duration = 0s,
}

data Turn { phase: Size, ended: Duration }

data Service { queue: Text, from: Duration, to: Duration }

type Model {
  phases: List<Phase>,
  pasts: List<Past>,
  reports: List<Report> = [],
  // Every turn so far, after one for each phase that ended at time zero.
  turns: List<Turn>,
  phase: Size = 0,
  is_serving: Bool = false,
  // When the turn started, or else when it's due to.
  starts: Duration,
  reports_before_turn: Size = 0,
  // The time that each lost queue's share counts from.
  shares_from: Map<Text, Duration> = Map(),
  // Every turn that each queue has had.
  services: List<Service> = [],
  urgent: Set<Text> = Set(),
}

fn Model.new(phases: List<Phase>) -> Model {
  opening = phases[1..].map(from => from.changeover_to.get(0) else from.changeover).max() else 0s
  turns = List.filled_by(phases.size, phase => Turn { phase, ended: 0s })
  Model { phases, turns, pasts: List.filled(phases.size, Past {}), starts: opening }
}

fn count_in(reports: [Report], queue: Str) -> Int {
  match state_in(reports, queue) {
    :counted(count) => count
    :lost(_) => 1
  }
}

fn state_in(reports: [Report], queue: Str) -> State {
  var state = State.counted(0)
  for report in reports {
    if report.queue != queue { continue }
    state = match (report.event, state) {
      (:recount(count), _) => :counted(count)
      (:lose(percent), _) => :lost(percent)
      (_, :lost(_)) | (:hurry, _) => state
      (:arrive, :counted(count)) => :counted(count + 1)
      (:depart, :counted(count)) => :counted(count - 1)
    }
  }

  state
}

// A lost queue's arrivals and departures change nothing but the time.
fn Model.report(edit self, report: Report) {
  if report.event is :arrive | :depart and @is_lost(report.queue) { return }
  if report.event is :lose(_) and not @is_lost(report.queue) {
    @shares_from[report.queue] = report.time
  }

  @reports.push(report)
  if report.event is :hurry and not @is_served(report.queue) { @urgent.add(report.queue) }
  if not @has_waiting(report.queue) { _ = @urgent.swap_remove(report.queue) }
}

fn Model.is_served(self, queue: Str) -> Bool { @is_serving and @phases[@phase].queues.has(queue) }

fn Model.is_lost(self, queue: Str) -> Bool { state_in(@reports, queue) is :lost(_) }

fn Model.has_waiting(self, queue: Str) -> Bool { count_in(@reports, queue) > 0 }

fn Model.advance(edit self, plan: Plan, now: Duration) -> Advice {
  phase = @phases[@phase]
  if not @is_serving {
    if now < @starts { return Advice { action: :wait, until: @starts } }
    @is_serving = true
    @starts = now
    @reports_before_turn = @reports.size
    @urgent = @urgent.difference(Set.of(phase.queues))
    return Advice { action: :start(@phase), until: now + phase.minimum }
  }

  if not @holds_someone_up(@reports) { return Advice { action: :rest(@phase), until: none } }

  clock_start = @clock_start()
  planned_end = min(clock_start + plan.turns[@phase], @cut_at(plan) else forever)
  latest_end = min(planned_end + @extension(), clock_start + plan.cycle)
  thin_at = @thin_at() else Int.max_value() * 1us
  if now >= thin_at {
    return @end(plan, now, if @stalled(now).is_empty() { :thinned_out } else { :stalled })
  }

  if now >= latest_end { return @end(plan, now, :out_of_time) }
  hurried_at = if @urgent.any(queue => not @is_served(queue)) {
    @starts + phase.minimum
  } else {
    forever
  }

  if now >= hurried_at { return @end(plan, now, :hurried) }
  ends_early = min(thin_at, hurried_at)
  if now >= planned_end {
    return Advice { action: :extend(@phase), until: min(ends_early, latest_end) }
  }

  Advice { action: :keep(@phase), until: min(ends_early, planned_end) }
}

// Whether these reports leave someone waiting whom the turn can't serve.
fn Model.holds_someone_up(self, reports: [Report]) -> Bool {
  roads.any(road => count_in(reports, road) > 0 and not @phases[@phase].queues.has(road))
}

// The time of the turn's latest report that found nobody held up, or else of the turn's start.
fn Model.clock_start(self) -> Duration {
  for at in reverse @reports_before_turn..@reports.size {
    if not @holds_someone_up(@reports[..at]) { return @reports[at].time }
  }

  @starts
}

fn Model.extension(self) -> Duration {
  if @phases[@phase].queues.any(queue => @is_lost(queue)) { return 0s }
  others = @pasts[..@phase] + @pasts[@phase + 1..]
  max(others.sum(past => (past.planned + past.rested - past.length).micros()), 0) * 1us
}

// When a turn with a lost queue is cut short, if its plan lasts that long.
fn Model.cut_at(self, plan: Plan) -> Duration? {
  phase = @phases[@phase]
  if not phase.queues.any(queue => @is_lost(queue)) { return none }
  margin = phase.minimum + plan.changeovers[@phase] / 2
  var time = @clock_start() + margin
  for queue in phase.queues {
    if @is_lost(queue) {
      // This searches for the first time at which it has caught up.
      var low = @starts, high = @starts + 1_000_000h
      if not @has_caught_up(queue, high) { return none }
      while low < high {
        middle = (low + high) / 2
        if @has_caught_up(queue, middle) { high = middle } else { low = middle + 1us }
      }

      time = max(time, low + margin)
    } else if @has_waiting(queue) {
      time = max(time, try @stall_at(queue))
    }
  }

  time
}

// Whether a lost queue will have had its share by this time, if the turn goes on.
fn Model.has_caught_up(self, queue: Str, time: Duration) -> Bool {
  :lost(percent) = state_in(@reports, queue) else return false
  from = @shares_from.get(queue) else never
  var served = time - max(@starts, from)
  for service in @services {
    if service.queue == queue { served += max(service.to - max(service.from, from), 0s) }
  }

  percent < 100 and time >= from and served * 100 >= (time - from) * percent
}

// The positions of this turn's reports that put off a queue's stall. Those are the ones that
// changed its count, apart from each arrival that follows another.
fn Model.changes(self, queue: Str) -> List<Size> {
  var changes = List<Size>()
  for at in @reports_before_turn..@reports.size {
    if state_in(@reports[..at], queue) == state_in(@reports[..at + 1], queue) { continue }
    follows_arrival = changes.last() is some(last) and @reports[last].event is :arrive
    if not (follows_arrival and @reports[at].event is :arrive) { changes.push(at) }
  }

  changes
}

// When one of the turn's queues will have had someone and stood still for the stall time.
fn Model.stall_at(self, queue: Str) -> Duration? {
  if not @has_waiting(queue) or @is_lost(queue) { return none }
  still_since = @changes(queue).last().map(at => @reports[at].time) else @starts
  @phases[@phase].stall_time.map(stall_time => still_since + stall_time)
}

fn Model.stalled(self, now: Duration) -> List<Text> {
  var stalled = List<Text>()
  for queue in @phases[@phase].queues {
    if @stall_at(queue) is some(time) and time <= now { stalled.push_unique(queue) }
  }

  stalled
}

// When the turn will have had its minimum, each of its queues will be empty or stalled, and every
// arrival at them will be a gap ago.
fn Model.thin_at(self) -> Duration? {
  phase = @phases[@phase]
  var time = @starts + phase.minimum
  for queue in phase.queues {
    if @has_waiting(queue) { time = max(time, try @stall_at(queue)) }
  }

  for report in @reports {
    if report.event is :arrive and phase.queues.has(report.queue) {
      time = max(time, report.time + phase.gap)
    }
  }

  time
}

fn Model.end(edit self, plan: Plan, now: Duration, reason: Reason) -> Advice {
  from = @phases[@phase]
  measures = from.queues.map(queue => @measure(queue, now))
  usage = Usage {
    planned: plan.turns[@phase],
    length: now - @starts,
    rested: @clock_start() - @starts,
    used: measures.map(((used, _)) => used).max() else never,
    needed: measures.map(((_, needed)) => needed).max() else never,
  }

  @remember(@phase, plan, usage.length, usage.rested, usage.needed, now)
  for queue in Set.of(from.queues) {
    if @has_caught_up(queue, now) { @shares_from[queue] = now }
    @services.push(Service { queue, from: @starts, to: now })
  }

  var skipped = List<Size>(), next = (@phase + 1) % @phases.size
  while not @phases[next].queues.any(queue => @has_waiting(queue)) {
    @remember(next, plan, 0s, 0s, 0s, now)
    skipped.push(next)
    next = (next + 1) % @phases.size
  }

  ending = Ending { phase: @phase, reason, usage, next, skipped, stalled: @stalled(now) }
  @phase = next
  @is_serving = false
  @starts = now + (from.changeover_to.get(next) else from.changeover)
  @turns.push(Turn { phase: ending.phase, ended: now })
  for turn in @turns {
    earlier = @phases[turn.phase]
    if earlier.must_clear and turn.phase != next {
      @starts = max(@starts, turn.ended + (earlier.changeover_to.get(next) else earlier.changeover))
    }
  }

  Advice { action: :end(ending), until: @starts }
}

// The time that one queue has used in this turn, and the time that it needed.
fn Model.measure(self, queue: Str, now: Duration) -> (Duration, Duration) {
  var used = 0s, since = @starts, departed = 0
  for at in @changes(queue) + [@reports.size] {
    time = @reports.get(at)?.time else now
    has_stalled = @phases[@phase].stall_time is some(stall_time) and time - since >= stall_time
    was_busy = state_in(@reports[..at], queue) is :counted(count) and count > 0
    if was_busy and not has_stalled { used += time - since }
    since = time
  }

  if state_in(@reports, queue) is :lost(percent) {
    return (used, (now - @pasts[@phase].ended) * percent / 100)
  }

  if @stalled(now).has(queue) or not @has_waiting(queue) { return (used, used) }
  for report in @reports[@reports_before_turn..] {
    if report.queue == queue and report.event is :depart { departed += 1 }
  }

  (used, used * (departed + count_in(@reports, queue)) / max(departed, 1))
}

// The new load is the mean of the old one and of the work since the last turn. The old one keeps
// three quarters of its weight, up to three planned cycles.
fn Model.remember(
  edit self,
  phase: Size,
  plan: Plan,
  length: Duration,
  rested: Duration,
  needed: Duration,
  now: Duration,
) {
  past = @pasts[phase]
  most = plan.cycle.micros() * 3
  before = past.weight.map(weight => min((weight * 3).ceil_div(4), most)) else most
  since = (now - past.ended).micros()
  load = (past.load * before + min(needed.micros(), since) * million) / (before + since)
  @pasts[phase] = Past {
    load,
    weight: before + since,
    planned: plan.turns[phase],
    length,
    rested,
    ended: now,
  }
}

// Up to five phases, which often share queues and have a changeover that depends on the next.
// Half have to clear, and a changeover that the plan leaves out may outlast several turns.
fn random_phases(edit rng: random.Rng, unit: Duration) -> List<Phase> {
  count = 1 + rng.below(5)
  var phases = List<Phase>()
  for at in 0..count {
    var phase = Phase {
      queues: [roads[at]],
      minimum: (1 + rng.below(6)) * unit,
      changeover: rng.below(6) * unit,
      gap: rng.below(12) * unit,
      must_clear: rng.below(2) == 0,
    }

    while rng.below(3) == 0 { phase.queues.push(roads[rng.below(roads.size)]) }
    to = rng.below(count)
    if to != at { phase.changeover_to[to] = rng.below(9) * unit }
    far = rng.below(count)
    if far != at and far != (at + 1) % count { phase.changeover_to[far] = rng.below(150) * unit }
    phases.push(phase)
  }

  phases
}

test "every piece of advice and every load agrees with a slow model" (seed: Int, is_tiny: Bool) {
  compare(seed, is_tiny, has_faults: false)
}

test "they agree with it when detectors are faulty, too" (seed: Int, is_tiny: Bool) {
  compare(seed, is_tiny, has_faults: true)
}

test "they agree with it when queues are hurried, too" (
  seed: Int,
  is_tiny: Bool,
  has_faults: Bool,
) {
  compare(seed, is_tiny, has_faults, has_buses: true)
}

// With a unit of a microsecond, times often tie and every rounding shows.
fn compare(seed: Int, is_tiny: Bool, has_faults: Bool, has_buses: Bool = false) {
  var run = Run.new(seed, if is_tiny { 1us } else { 1s }, has_faults, has_buses)
  for _ in 0..200 {
    run.pass_time()
    if run.rng.below(2) == 0 { run.check_report(run.draw_report()) } else { run.check_advice() }
  }
}

// A controller and a model that are given the same random calls.
type Run {
  controller: Controller,
  model: Model,
  rng: random.Rng,
  unit: Duration,
  has_faults: Bool,
  has_buses: Bool,
  // Some runs keep their queues nearly empty, and in others they build up.
  departures_in_ten: Int,
  queues: List<Text>,
  now: Duration = 0s,
  // That of the latest advice.
  until: Duration? = none,
}

fn Run.new(seed: Int, unit: Duration, has_faults: Bool, has_buses: Bool) -> Run {
  var rng = random.new(seed)
  var phases = random_phases(edit rng, unit)
  for edit phase in phases {
    if has_faults and rng.below(4) > 0 { phase.stall_time = (1 + rng.below(12)) * unit }
  }

  controller = Controller.new(phases, (70 + rng.below(60)) * unit)
  departures_in_ten = 4 + rng.below(6)
  queues = phases.flat_map(phase => phase.queues)
  model = Model.new(phases)
  Run { controller, model, rng, unit, has_faults, has_buses, departures_in_ten, queues }
}

// Some calls are very late, and some come right at `until` or just before it.
fn Run.pass_time(edit self) {
  @now = match @rng.below(20) {
    0 => @now + 200 * @unit
    1 | 2 => max(@now, @until else @now)
    3 => max(@now, (@until else @now) - 1us)
    else => @now + @rng.below(3) * @unit
  }
}

fn Run.draw_report(edit self) -> Report {
  queue = @queues[@rng.below(@queues.size)]
  event: Event = if @has_faults and @rng.below(5) == 0 {
    if @rng.below(4) == 0 { :lose(@rng.below(101)) } else { :recount(@rng.below(3)) }
  } else if @has_buses and @model.has_waiting(queue) and @rng.below(4) == 0 {
    :hurry
  } else if @model.has_waiting(queue) and @rng.below(10) < @departures_in_ten {
    :depart
  } else {
    :arrive
  }

  Report { queue, time: @now, event }
}

fn Run.check_report(edit self, report: Report) {
  report.make(edit @controller)
  @model.report(report)
  expect @controller.waiting(report.queue) == count_in(@model.reports, report.queue)
  expect @controller.is_lost(report.queue) == @model.is_lost(report.queue)
  expect @controller.is_urgent(report.queue) == @model.urgent.has(report.queue)
}

fn Run.check_advice(edit self) {
  expected = @model.advance(@controller.plan, @now)
  expect @controller.advance(@now) == expected
  for at, past in @model.pasts { expect @controller.load(at) == F64(past.load) / F64(million) }
  for queue in @queues {
    expect @controller.is_urgent(queue) == @model.urgent.has(queue)
  }

  @until = expected.until
}

fn Report.make(self, edit controller: Controller) {
  match @event {
    :arrive => controller.arrive(@queue, @time)
    :depart => controller.depart(@queue, @time)
    :recount(count) => controller.recount(@queue, count, @time)
    :lose(percent) => controller.lose(@queue, percent, @time)
    :hurry => controller.hurry(@queue, @time)
  }
}
