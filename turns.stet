// Adjusts the cycle and each phase's turn, for a server that loses time whenever it switches.
//
// Report each arrival and departure to a Controller, and call `advance` to learn what to do. It
// never reads a clock: each call takes `now`, the time since the controller was made.
//
// Someone is held up if they're waiting in a queue that the current turn can't serve. A turn's
// clock runs while anyone is.

pub module

part rules

must only panic explicitly

import ./history { History, spare_time }
import ./layout { Layout, changeover_between, is_workable, time_to_change }
import ./planning { fits, full_load, plan_for, suits }
import ./queues { Queues }
import ./rotation { choose_next, is_passed_over, lies_between, steps_between }
import ./usage { skipped_turn }

pub type Phase = layout.Phase
pub type SetupError = layout.SetupError
pub type Plan = planning.Plan
pub type ReportError = queues.ReportError
pub type Usage = usage.Usage

// What to do now. It stands until the time `until`, or until the next report.
pub data Advice { action: Action, until: Duration? }

// A number here is a phase's position.
pub type Action =
  | wait          // Serve nobody, since a changeover is under way.
  | start(Size)   // Start this phase's turn.
  | keep(Size)    // Keep serving it, within its planned turn.
  | extend(Size)  // Keep serving it past that, on time that the others left unused.
  | rest(Size)    // Keep serving it, since nobody is held up.
  | end(Ending)   // Stop serving, and begin the changeover.

// A turn ends as stalled where it would have thinned out if its stalled queues were empty. It ends
// as hurried where it would have gone on if no queue were urgent. A turn with a lost queue can be
// out of time before its plan says so, once that queue has had its share.
pub type Reason = thinned_out | out_of_time | stalled | hurried

pub data Ending {
  phase: Size,
  reason: Reason,
  usage: Usage,
  // The phase that the changeover leads to.
  next: Size,
  // The phases that lose their turn because nobody is waiting there.
  skipped: List<Size>,
  // The phase's queues that are stalled, once each and in its order. Their counts may be wrong.
  stalled: List<Text> = [],
}

type Stage = changeover(Duration) | turn

pub type Controller {
  layout: Layout,
  // The plan for the current cycle.
  pub readonly plan: Plan,
  queues: Queues,
  histories: List<History>,
  // When each phase's latest turn ended, or zero if it has had none. A skip isn't a turn.
  turn_ended: List<Duration>,
  // The phase that's being served, or that the changeover leads to.
  phase: Size,
  stage: Stage,
  stage_began: Duration,
  // When the turn's clock last started.
  clock_began: Duration,
  latest_time: Duration,
}
  claim @phase < @layout.phases.size and @histories.size == @layout.phases.size
  claim fits(@plan, @layout)
  claim 0s <= @stage_began <= @latest_time
  claim if @stage is :turn { @stage_began <= @clock_began <= @latest_time }
  claim every history in @histories { history.updated_at <= @latest_time }
  claim @turn_ended.size == @layout.phases.size
  claim every time in @turn_ended { 0s <= time <= @stage_began }
  claim if @stage is :changeover(length) {
    is_clear_for(self, @phase, @stage_began.micros() + length.micros())
  }
  claim every queue: Text {
    (@queues.waiting(queue) is not none) == has_queue(@layout.phases, queue)
  }
  claim every queue: Text {
    @queues.is_served(queue) == (@stage is :turn and @layout.phases[@phase].queues.has(queue))
  }
  claim if @stage is :turn { @queues.stall_time == @layout.phases[@phase].stall_time }
  claim every queue: Text {
    if @is_lost(queue) == true { @waiting(queue) == 1 }
  }
  claim every queue: Text {
    if @is_urgent(queue) == true { is_occupied(self, queue) and not is_served(self, queue) }
  }
  claim every pub method {
    identical(@layout, old @layout) and @latest_time >= old @latest_time
  }
  claim every pub method except [advance] {
    is_same_stage(old self, self) and is_same_plan(old self, self)
  }
  claim every pub method { keeps_the_clock(old self, self) }
  claim every pub method except [arrive] {
    times_each_standstill(old self, self, is_arrival: false)
  }
  claim every pub method except [arrive] {
    every queue: Text { @queues.arrived_at(queue) == (old @queues).arrived_at(queue) }
  }
  claim every pub method except [hurry] { keeps_each_mark(old self, self) }
  claim every pub method { notes_each_ending(old self, self) }
  claim every pub method {
    is_safe_switch(old self, self) and keeps_each_place(old self, self)
  }

// No plan will be longer than longest_cycle. The controller can't know who was being served before
// it was made, so it begins with the longest changeover that leads to the first phase.
pub fn Controller.new(take phases: List<Phase>, longest_cycle: Duration) -> Controller
    fails SetupError {
  claim never panics
  claim succeeds == is_workable(old phases, longest_cycle)
  claim if succeeds { identical(result.layout.phases, old phases) }
  claim if succeeds {
    result.layout.longest_cycle == longest_cycle and is_fresh(result)
  }

  checked = Layout.new(phases, longest_cycle)
  var opening = 0s
  for from in 0..checked.phases.size {
    opening = max(opening, changeover_between(checked.phases, from, 0))
  }

  names = checked.phases.flat_map(phase => phase.queues)
  prove every queue: Text { names.has(queue) == has_queue(checked.phases, queue) }

  histories = List.filled(checked.phases.size, History {})
  Controller {
    plan: plan_for(checked, histories.map(history => history.load)),
    histories,
    turn_ended: List.filled(checked.phases.size, 0s),
    queues: Queues.new(names),
    layout: checked,
    phase: 0,
    stage: :changeover(opening),
    stage_began: 0s,
    clock_began: 0s,
    latest_time: 0s,
  }
}

// The phase that's being served, or none during a changeover.
pub fn Controller.serving(self) -> Size? {
  claim result == match @stage {
    :turn => some(@phase)
    :changeover(_) => none
  }

  if @stage is :turn { @phase } else { none }
}

// How many the reports leave waiting in a queue, or none if no phase has that queue.
pub fn Controller.waiting(self, queue: Str) -> Size? { @queues.waiting(queue) }

// Whether a queue's count has been lost and not recounted since, or none if no phase has that
// queue.
pub fn Controller.is_lost(self, queue: Str) -> Bool? { @queues.is_lost(queue) }

// Whether a queue has been hurried and is still waiting for its turn, or none if no phase has that
// queue.
pub fn Controller.is_urgent(self, queue: Str) -> Bool? { @queues.is_urgent(queue) }

// The share of all time, from 0 to 1, that a phase's work has lately needed, or none if there's no
// such phase. A total near 1 or above means that the server can't keep up, or has a backlog.
// Work that comes in batches can show that much on a server that does keep up.
pub fn Controller.load(self, phase: Int) -> F64? {
  claim identical(
    result,
    if 0 <= phase < @histories.size {
      some(F64(@histories[phase].load) / 1_000_000.0)
    } else {
      none
    },
  )

  F64(try @histories.get(phase)?.load) / F64(full_load)
}

// Reports that someone has joined a queue.
pub fn Controller.arrive(edit self, queue: Str, now: Duration) fails ReportError {
  claim if now < old @latest_time {
    fails :time_went_back
  } else if not has_queue(@layout.phases, queue) {
    fails :unknown_queue(_)
  } else {
    succeeds
  }

  claim if fails {
    identical(self, old self)
  } else if (old self).is_lost(queue) == true {
    identical(@queues, old @queues)
  } else {
    changes_one_count(old self, self, queue, 1) and @queues.arrived_at(queue) == now
  }

  claim if succeeds { @latest_time == now }
  claim times_each_standstill(old self, self, is_arrival: true)

  @report(now, queues => queues.arrive(queue, now))
}

// Reports that someone has left a queue. It needn't be that queue's turn, since they may have given
// up, or finished during the changeover.
pub fn Controller.depart(edit self, queue: Str, now: Duration) fails ReportError {
  claim if now < old @latest_time {
    fails :time_went_back
  } else if not has_queue(@layout.phases, queue) {
    fails :unknown_queue(_)
  } else if (old self).waiting(queue) == 0 {
    fails :nobody_waiting(_)
  } else {
    succeeds
  }

  claim if fails {
    identical(self, old self)
  } else if (old self).is_lost(queue) == true {
    identical(@queues, old @queues)
  } else {
    changes_one_count(old self, self, queue, -1)
  }

  claim if succeeds { @latest_time == now }

  @report(now, queues => queues.depart(queue, now))
}

// Reports a queue's true count, from 0 to 1,000,000,000. It's neither an arrival nor a departure,
// and the time that has already been measured stands. If the count was lost, it no longer is.
pub fn Controller.recount(edit self, queue: Str, count: Int, now: Duration) fails ReportError {
  claim never panics
  claim if now < old @latest_time {
    fails :time_went_back
  } else if not has_queue(@layout.phases, queue) {
    fails :unknown_queue(_)
  } else if count < 0 or count > 1_000_000_000 {
    fails :count_out_of_range(_)
  } else {
    succeeds
  }

  claim if fails { identical(self, old self) } else { leaves_other_queues(old self, self, queue) }
  claim if succeeds {
    @waiting(queue) is some(found)
      and found == count
      and @is_lost(queue) == false
      and @latest_time == now
  }

  @report(now, queues => queues.recount(queue, count, now))
}

// Reports that a queue's count is lost, with the share of all time to assume that it needs, from 0
// to 100. Until it's recounted, its count is 1, whatever arrivals and departures are reported.
pub fn Controller.lose(edit self, queue: Str, percent: Int, now: Duration) fails ReportError {
  claim never panics
  claim if now < old @latest_time {
    fails :time_went_back
  } else if not has_queue(@layout.phases, queue) {
    fails :unknown_queue(_)
  } else if percent < 0 or percent > 100 {
    fails :load_out_of_range(_)
  } else {
    succeeds
  }

  claim if fails { identical(self, old self) } else { leaves_other_queues(old self, self, queue) }
  claim if succeeds { @is_lost(queue) == true and @latest_time == now }

  @report(now, queues => queues.lose(queue, percent, now))
}

// Marks a queue that has someone waiting as urgent, unless it's being served. It stays so until a
// turn that serves it starts, or its count falls to 0, and until then other turns only get their
// minimums. This isn't an arrival.
pub fn Controller.hurry(edit self, queue: Str, now: Duration) fails ReportError {
  claim never panics
  claim if now < old @latest_time {
    fails :time_went_back
  } else if not has_queue(@layout.phases, queue) {
    fails :unknown_queue(_)
  } else if (old self).waiting(queue) == 0 {
    fails :nobody_waiting(_)
  } else {
    succeeds
  }

  claim if fails {
    identical(self, old self)
  } else if is_served(old self, queue) or (old self).is_urgent(queue) == true {
    identical(self, Controller { ..old self, latest_time: now })
  } else {
    marks_one_queue(old self, self, queue) and @latest_time == now
  }

  @report(now, queues => queues.hurry(queue))
}

// Makes a report, and starts the turn's clock if it's the first to leave someone held up.
inline fn Controller.report(edit self, now: Duration, change: fn(edit Queues) fails ReportError)
    fails ReportError {
  if now < @latest_time { fail :time_went_back }
  was_anyone_held_up = @is_anyone_held_up()
  change(edit @queues)
  if not was_anyone_held_up and @is_anyone_held_up() { @clock_began = now }
  @latest_time = now
}

// Says what to do now, and takes it as done. Turns and changeovers only start and end in this call,
// so calling it late never cuts one short.
pub fn Controller.advance(edit self, now: Duration) -> Advice fails ReportError {
  claim never panics
  claim if now < old @latest_time { fails :time_went_back } else { succeeds }
  claim if fails { identical(self, old self) } else { @latest_time == now }
  claim every queue: Text { @queues.has_same_reports(old @queues, queue) }
  claim if succeeds { switches_as_advised(old self, now, result.action, self) }
  claim if succeeds { rests_when_it_can(old self, result.action) }
  claim if succeeds { extends_only_past_the_plan(old self, now, result.action) }
  claim if succeeds { is_not_overdue(self) and wakes_in_time(self, result) }
  claim if succeeds and result.action is :end(ending) {
    has_had_its_minimum(old self, now)
      and is_true_reason(old self, now, ending.reason)
      and describes_the_turn(old self, now, ending.usage)
      and lists_the_stalled(old self, now, ending.stalled)
  }

  if now < @latest_time { fail :time_went_back }
  @latest_time = now
  match @stage {
    :changeover(length) => @advance_changeover(length)
    :turn => @advance_turn()
  }
}

fn Controller.advance_changeover(edit self, length: Duration) -> Advice {
  if @elapsed() < length {
    return Advice { action: :wait, until: @stage_began + length }
  }

  phase = @layout.phases[@phase]
  @queues.start_turn(phase.queues, @latest_time, phase.stall_time)
  @stage = :turn
  @stage_began = @latest_time
  @clock_began = @latest_time
  Advice { action: :start(@phase), until: @stage_began + phase.minimum }
}

fn Controller.advance_turn(edit self) -> Advice {
  proved require @stage is :turn

  spec now = old @latest_time

  claim switches_as_advised(old self, now, result.action, self)
  claim rests_when_it_can(old self, result.action)
  claim extends_only_past_the_plan(old self, now, result.action)
  claim is_not_overdue(self) and wakes_in_time(self, result)
  claim if result.action is :end(ending) {
    has_had_its_minimum(old self, now)
      and is_true_reason(old self, now, ending.reason)
      and describes_the_turn(old self, now, ending.usage)
      and lists_the_stalled(old self, now, ending.stalled)
  }

  claim every queue: Text { @queues.has_same_reports(old @queues, queue) }
  claim identical(@layout, old @layout) and notes_each_ending(old self, self)
  claim @stage is :changeover(_) or identical(@queues, old @queues)
  claim keeps_each_mark(old self, self)

  if not @is_anyone_held_up() { return Advice { action: :rest(@phase), until: none } }

  // If several reasons apply, the ending gives the first.
  spent_in = @spent_in()
  if is_due(spent_in) {
    return @end_turn(if @has_waiting(@layout.phases[@phase]) { :stalled } else { :thinned_out })
  }

  time_up_in = @time_up_in()
  if is_due(time_up_in) { return @end_turn(:out_of_time) }

  hurried_in = @hurried_in()
  if is_due(hurried_in) { return @end_turn(:hurried) }

  Advice {
    action: if @clock() < @plan.turns[@phase] { :keep(@phase) } else { :extend(@phase) },
    until: @latest_time + sooner(sooner(time_up_in, spent_in), hurried_in),
  }
}

// Each method here whose name ends in `_in` gives the time from now until something is due, if
// nothing more is reported, or none if it never is. Unlike the time at which it's due, that always
// fits in a Duration.
fn is_due(time_left: Duration?) -> Bool { time_left is some(time) and time <= 0s }

fn sooner(time_left: Duration, other: Duration?) -> Duration {
  if other is some(time) { min(time_left, time) } else { time_left }
}

// A turn is spent once it has had its minimum and its gap, and its queues are empty or stalled.
fn Controller.spent_in(self) -> Duration? {
  proved require @stage is :turn

  claim (result is some(time) and time <= 0s) == is_spent(self, @latest_time)

  if @queues.is_any_lost_in_turn() { return none }
  phase = @layout.phases[@phase]
  time_left = max(try @queues_done_in(margin: 0s), @minimum_in())
  last_arrival = @queues.last_arrival(phase.queues) else return time_left
  max(time_left, last_arrival - @stage_began + phase.gap - @elapsed())
}

// The time that's left of the plan, or once that's over, of the extension. A turn with a lost queue
// is never extended, and may be cut short.
fn Controller.time_up_in(self) -> Duration {
  proved require @stage is :turn

  planned = @plan.turns[@phase]
  plan_left = planned - @clock()
  if @queues.is_any_lost_in_turn() { return sooner(plan_left, @cut_short_in()) }
  if plan_left > 0s { return plan_left }
  min(planned + spare_time(@histories, @phase), @plan.cycle) - @clock()
}

// A turn with a lost queue can't thin out, and its plan may be for a rush that's over. The margin
// is the phase's part of the slack in Webster's cycle. The gap has no say, or a trickle in a
// counted queue could hold all of the time that was planned for the lost one.
fn Controller.cut_short_in(self) -> Duration? {
  proved require @stage is :turn

  claim if has_lost_queue(self, @layout.phases[@phase]) {
    (result is some(time) and time <= 0s) == is_cut_short(self, @latest_time)
  }

  claim if result is some(time) { time >= @layout.phases[@phase].minimum - @clock() }

  margin = @layout.phases[@phase].minimum + @layout.changeovers[@phase] / 2
  max(try @queues_done_in(margin), margin - @clock())
}

fn Controller.hurried_in(self) -> Duration? {
  if @queues.is_any_urgent() { @minimum_in() } else { none }
}

fn Controller.minimum_in(self) -> Duration { @layout.phases[@phase].minimum - @elapsed() }

fn Controller.queues_done_in(self, margin: Duration) -> Duration? {
  proved require margin >= 0s

  done_from = try @queues.done_from(@layout.phases[@phase].queues, @stage_began, margin)
  done_from - @latest_time
}

fn Controller.end_turn(edit self, reason: Reason) -> Advice {
  proved require @stage is :turn and holds_someone_up(self)

  claim never panics
  claim result.action is :end(ending)
    and hands_over(old self, old @latest_time, ending, self)
    and ending.reason == reason
    and describes_the_turn(old self, old @latest_time, ending.usage)
    and lists_the_stalled(old self, old @latest_time, ending.stalled)
  claim wakes_in_time(self, result)
  claim every queue: Text { @queues.has_same_reports(old @queues, queue) }
  claim identical(@layout, old @layout) and notes_each_ending(old self, self)
  claim keeps_each_mark(old self, self)

  is_waiting = @layout.phases.map(phase => @has_waiting(phase))
  choice = choose_next(is_waiting, @phase) else panic("a turn only ends if someone is held up")
  ending = Ending {
    phase: @phase,
    reason,
    usage: @measure_turn(),
    next: choice.next,
    skipped: choice.skipped,
    stalled: @queues.stalled(@layout.phases[@phase].queues, @latest_time),
  }

  changeover = @changeover_to(choice.next)

  @queues.end_turn(@layout.phases[@phase].queues, @stage_began, @latest_time)
  @turn_ended[@phase] = @latest_time
  @histories[@phase].record(ending.usage, @plan.cycle, @latest_time)
  for phase in choice.skipped {
    @histories[phase].record(skipped_turn(@plan.turns[phase]), @plan.cycle, @latest_time)
  }

  // Going back around the list begins a new cycle.
  if choice.next < @phase {
    @plan = plan_for(@layout, @histories.map(history => history.load))
  }

  @phase = choice.next
  @stage = :changeover(changeover)
  @stage_began = @latest_time
  Advice { action: :end(ending), until: @stage_began + changeover }
}

// The changeover from this phase, made long enough for every marked phase to clear.
fn Controller.changeover_to(self, next: Size) -> Duration {
  proved require next != @phase

  claim is_just_long_enough(self, @latest_time, next, result)

  var length = changeover_between(@layout.phases, @phase, next)
  for at, phase in @layout.phases {
    if phase.must_clear {
      passed = @latest_time - @turn_ended[at]
      length = max(length, changeover_between(@layout.phases, at, next) - passed)
    }
  }

  length
}

fn Controller.measure_turn(self) -> Usage {
  last_ended = @histories[@phase].updated_at
  (used, needed) = @queues.measure(@layout.phases[@phase].queues, last_ended, @latest_time)
  Usage {
    planned: @plan.turns[@phase],
    length: @elapsed(),
    rested: @clock_began - @stage_began,
    used,
    needed,
  }
}

fn Controller.elapsed(self) -> Duration { @latest_time - @stage_began }

fn Controller.clock(self) -> Duration { @latest_time - @clock_began }

fn Controller.has_waiting(self, phase: Phase) -> Bool {
  claim result == not is_empty(self, phase)

  phase.queues.any(name => @queues.has_waiting(name))
}

// Someone in a queue that this phase shares with another isn't held up, since switching for them
// would only lose time.
fn Controller.is_anyone_held_up(self) -> Bool {
  claim if @stage is :turn { result == holds_someone_up(self) }

  @queues.is_anyone_held_up()
}
