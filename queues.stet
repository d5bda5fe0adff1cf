// Keeps count of who is waiting in each queue, and of how busy it is during a turn.

must only panic explicitly

import ./losses { Loss }
import ./usage { Percent, share_of, time_to_clear }

const largest_recount = 1_000_000_000

// Why a call was refused. A call that's refused changes nothing.
pub type ReportError =
  | unknown_queue(Text)
  | nobody_waiting(Text)
  | time_went_back
  | count_out_of_range(Int)
  | load_out_of_range(Int)

ReportError is Shown {
  fn text(self) -> Text {
    match self {
      :unknown_queue(name) => "no phase has the queue {name}"
      :nobody_waiting(name) => "nobody is waiting in the queue {name}"
      :time_went_back => "the time is earlier than that of the call before"
      :count_out_of_range(count) => "a recount has to be from 0 to {largest_recount}, not {count}"
      :load_out_of_range(percent) => "an assumed load has to be from 0 to 100%, not {percent}%"
    }
  }
}

type Queue {
  waiting: Size = 0,
  last_arrival: Duration? = none,
  is_served: Bool = false,
  is_urgent: Bool = false,
  meter: Meter = Meter {},
  // It only has one while its count is lost.
  loss: Loss? = none,
}
  claim if @loss is not none { @waiting == 1 }
  claim if @is_urgent { @waiting > 0 and not @is_served }

// What a queue has done since its latest turn started.
type Meter {
  departed: Size = 0,
  // How much time it had used by `still_since`.
  busy: Duration = 0s,
  // When a stall was last put off, or else when the turn started.
  still_since: Duration = 0s,
  // Whether that was by an arrival. No more of them can put it off, or a blocked queue that people
  // keep joining would never stall.
  was_joined: Bool = false,
}

// Someone is held up if they're waiting in a queue that isn't being served.
fn Queue.is_held_up(self) -> Bool { @waiting > 0 and not @is_served }

fn Queue.is_lost(self) -> Bool { @loss is not none }

// Whether it's known to have someone waiting.
fn Queue.is_busy(self) -> Bool { @waiting > 0 and not @is_lost() }

// When it stalls if nothing more is reported, or none if it never does.
fn Queue.stalls_at(self, stall_time: Duration?) -> Duration? {
  if not @is_busy() { return none }
  Duration.checked_from_micros(@meter.still_since.micros() + (try stall_time).micros())
}

fn Queue.is_stalled(self, stall_time: Duration?, now: Duration) -> Bool {
  @stalls_at(stall_time) is some(time) and now >= time
}

// None of a stretch of standing still is used time, once it has reached the stall time.
fn Queue.busy_by(self, stall_time: Duration?, now: Duration) -> Duration {
  if not @is_busy() or @is_stalled(stall_time, now) { return @meter.busy }
  @meter.busy + (now - @meter.still_since)
}

// This has to come just before each change of count that puts off a stall, and at no other time.
fn Queue.run_meter(edit self, stall_time: Duration?, now: Duration) {
  if @is_served { @meter.busy = @busy_by(stall_time, now) }  // Only its own turn is measured.
  @meter.still_since = now
  @meter.was_joined = false
}

// The count is now known to be this, which puts off a stall. An empty queue is never urgent.
inline fn Queue.set_count(edit self, count: Size, stall_time: Duration?, now: Duration) {
  @run_meter(stall_time, now)
  if count == 0 { @is_urgent = false }
  @loss = none
  @waiting = count
}

inline fn Queue.arrive(edit self, stall_time: Duration?, now: Duration) {
  proved require not @is_lost()

  if not @meter.was_joined { @run_meter(stall_time, now) }
  @meter.was_joined = true
  @waiting += 1
  @last_arrival = now
}

inline fn Queue.depart(edit self, stall_time: Duration?, now: Duration) {
  proved require @is_busy()

  @set_count(@waiting - 1, stall_time, now)
  @meter.departed += 1
}

inline fn Queue.lose(edit self, load: Percent, stall_time: Duration?, now: Duration) {
  @run_meter(stall_time, now)
  @waiting = 1
  @loss = Loss { load, since: now }
}

inline fn Queue.hurry(edit self) {
  proved require @is_held_up()

  @is_urgent = true
}

inline fn Queue.start_turn(edit self, now: Duration) {
  @is_urgent = false
  @is_served = true
  @meter = Meter { still_since: now }
}

inline fn Queue.end_turn(edit self, began: Duration, now: Duration) {
  claim identical(self, Queue { ..old self, is_served: false, loss: @loss })
  claim @is_lost() == (old self).is_lost()

  if @is_served and @loss is some(loss) { @loss = loss.after_turn(began, now) }
  @is_served = false
}

// How many queues are in each state that advice depends on, so that a call needn't look at each.
type Totals { held_up: Int = 0, lost_in_turn: Int = 0, urgent: Int = 0 }

// Any change to a queue that could affect the totals is made through this. It's inlined,
// along with the changes and the reports that make them, since a report only takes nanoseconds.
inline fn Totals.track(edit self, edit queue: Queue, change: fn(edit Queue)) {
  @add(queue, -1)
  change(edit queue)
  @add(queue, 1)
}

inline fn Totals.add(edit self, queue: Queue, amount: Int) {
  if queue.is_served {
    if queue.is_lost() { @lost_in_turn += amount }
  } else if queue.is_held_up() {
    @held_up += amount
    if queue.is_urgent { @urgent += amount }
  }
}

spec fn Totals.are_right(self, by_name: Map<Text, Queue>) -> Bool {
  @held_up == by_name.values().count(queue => queue.is_held_up())
    and @lost_in_turn == by_name.values().count(queue => queue.is_served and queue.is_lost())
    and @urgent == by_name.values().count(queue => queue.is_urgent)
}

// Finds a queue by a name that comes from a phase, and not from a report.
fn known_queue(by_name: Map<Text, Queue>, name: Str) -> edit Queue {
  by_name.get(name) else panic("every phase's queues are known")
}

pub type Queues {
  by_name: Map<Text, Queue>,
  totals: Totals = Totals {},
  // That of the latest turn to start.
  pub readonly stall_time: Duration? = none,
}
  claim @totals.are_right(@by_name)
  claim if @stall_time is some(time) { time > 0s }

pub fn Queues.new(names: [Text]) -> Queues {
  claim every name: Text {
    result.waiting(name) == if names.has(name) { some(0) } else { none }
  }

  claim every name: Text {
    not result.is_served(name) and result.is_lost(name) != true and result.arrived_at(name) is none
  }

  var by_name = Map<Text, Queue>()
  for name in names { by_name[name] = Queue {} }
  Queues { by_name }
}

// Returns none if there's no such queue.
pub fn Queues.waiting(self, name: Str) -> Size? { @by_name.get(name)?.waiting }

pub fn Queues.has_waiting(self, name: Str) -> Bool { @waiting(name) is some(count) and count > 0 }

// Returns none if there's no such queue.
pub fn Queues.is_lost(self, name: Str) -> Bool? { @by_name.get(name)?.is_lost() }

// Returns none if there's no such queue.
pub fn Queues.is_urgent(self, name: Str) -> Bool? { @by_name.get(name)?.is_urgent }

pub fn Queues.is_any_lost_in_turn(self) -> Bool {
  claim result == any name: Text { @is_served(name) and @is_lost(name) == true }

  @totals.lost_in_turn > 0
}

pub fn Queues.is_any_urgent(self) -> Bool {
  claim result == any name: Text { @is_urgent(name) == true }

  @totals.urgent > 0
}

pub fn Queues.is_anyone_held_up(self) -> Bool {
  claim result == any name: Text { @has_waiting(name) and not @is_served(name) }

  @totals.held_up > 0
}

// When someone last joined any of these queues, or none if nobody ever has.
pub fn Queues.last_arrival(self, names: [Text]) -> Duration? {
  claim every name in names {
    if @arrived_at(name) is some(time) { result is some(last) and time <= last }
  }

  claim result is none or any name in names { @arrived_at(name) == result }

  names.filter_map(name => @by_name.get(name)?.last_arrival).max()
}

// When each of the turn's queues is empty or stalled, or else is lost and has been caught up for
// the margin, if nothing more is reported. It's none if that never happens.
pub fn Queues.done_from(self, names: [Text], began: Duration, margin: Duration) -> Duration? {
  require began >= 0s and margin >= 0s

  claim every now: Duration {
    if now.micros() - margin.micros() >= began.micros() {
      (result is some(from) and from <= now) == every name in names {
        not @has_waiting(name)
          or @has_stalled(name, now)
          or @has_caught_up(name, began, now - margin)
      }
    }
  }

  var time = 0s
  for name in names {
    queue = known_queue(@by_name, name)
    if queue.waiting == 0 { continue }
    if queue.loss is some(loss) {
      caught_up = try loss.catches_up_at(began)
      time = max(time, try Duration.checked_from_micros(caught_up.micros() + margin.micros()))
    } else {
      time = max(time, try queue.stalls_at(@stall_time))
    }
  }

  time
}

// Those of the turn's queues that are stalled, once each and in the order given.
pub fn Queues.stalled(self, names: [Text], now: Duration) -> List<Text> {
  claim every name: Text {
    result.has(name) == (names.has(name) and @has_stalled(name, now))
  }

  if @stall_time is none { return [] }

  var stalled = Set<Text>()
  for at, name in names {
    invariant every other: Text {
      stalled.has(other) == (names[..at].has(other) and @has_stalled(other, now))
    }

    queue = known_queue(@by_name, name)
    if queue.is_stalled(@stall_time, now) { stalled.add(name) }
  }

  stalled.keys()
}

pub inline fn Queues.arrive(edit self, name: Str, now: Duration) fails ReportError {
  claim if (old self).waiting(name) is none { fails :unknown_queue(_) } else { succeeds }
  claim if fails or (old self).is_lost(name) == true {
    identical(self, old self)
  } else {
    @differs_by(old self, name, 1)
      and @still_since(name)
        == (if (old self).was_joined(name) { (old self).still_since(name) } else { some(now) })
      and @was_joined(name)
      and @arrived_at(name) == now
  }

  claim @keeps_marks(old self)

  edit queue = @by_name.get(name) else fail :unknown_queue(name)
  if queue.is_lost() { return }
  @totals.track(edit queue, changed => changed.arrive(@stall_time, now))
}

pub inline fn Queues.depart(edit self, name: Str, now: Duration) fails ReportError {
  claim match (old self).waiting(name) {
    none => fails :unknown_queue(_)
    some(0) => fails :nobody_waiting(_)
    some(_) => succeeds
  }

  claim if fails or (old self).is_lost(name) == true {
    identical(self, old self)
  } else {
    @differs_by(old self, name, -1)
      and @still_since(name) == now
      and not @was_joined(name)
      and @arrived_at(name) == (old self).arrived_at(name)
  }

  claim @keeps_marks(old self)

  edit queue = @by_name.get(name) else fail :unknown_queue(name)
  if queue.is_lost() { return }
  if queue.waiting == 0 { fail :nobody_waiting(name) }
  @totals.track(edit queue, changed => changed.depart(@stall_time, now))
}

pub inline fn Queues.recount(edit self, name: Str, count: Int, now: Duration) fails ReportError {
  edit queue = @by_name.get(name) else fail :unknown_queue(name)
  if not (0 <= count <= largest_recount) { fail :count_out_of_range(count) }

  // The same count again isn't a change, so it doesn't put off a stall.
  if count == queue.waiting and not queue.is_lost() { return }
  @totals.track(edit queue, changed => changed.set_count(count, @stall_time, now))
}

pub inline fn Queues.lose(edit self, name: Str, percent: Int, now: Duration) fails ReportError {
  edit queue = @by_name.get(name) else fail :unknown_queue(name)
  load = Percent.of(percent) else fail :load_out_of_range(percent)
  if edit queue.loss is some(loss) {
    loss.load = load
  } else {
    @totals.track(edit queue, changed => changed.lose(load, @stall_time, now))
  }
}

pub inline fn Queues.hurry(edit self, name: Str) fails ReportError {
  edit queue = @by_name.get(name) else fail :unknown_queue(name)
  if queue.waiting == 0 { fail :nobody_waiting(name) }
  if queue.is_served or queue.is_urgent { return }
  @totals.track(edit queue, changed => changed.hurry())
}

// Starts serving these queues, and measuring them.
pub fn Queues.start_turn(edit self, names: [Text], now: Duration, stall_time: Duration? = none) {
  require if stall_time is some(time) { time > 0s }
  proved require every name in names { @waiting(name) is not none }

  claim never panics
  claim every name: Text { @has_same_reports(old self, name) }
  claim every name: Text {
    @is_served(name) == ((old self).is_served(name) or names.has(name))
  }

  claim every name in names { @still_since(name) == now and not @was_joined(name) }
  claim @keeps_marks(old self)

  @stall_time = stall_time
  for name in names {
    invariant every other: Text { @has_same_reports(old self, other) }
    invariant @keeps_marks(old self)
    invariant @totals.are_right(@by_name)

    @totals.track(edit known_queue(edit @by_name, name), changed => changed.start_turn(now))
  }
}

pub fn Queues.end_turn(edit self, names: [Text], began: Duration, now: Duration) {
  proved require every name in names { @waiting(name) is not none }

  claim never panics
  claim every name: Text { @has_same_reports(old self, name) }
  claim every name: Text {
    @is_served(name) == ((old self).is_served(name) and not names.has(name))
  }

  claim @keeps_marks(old self)

  for at, name in names {
    invariant every other: Text { @has_same_reports(old self, other) }
    invariant every other: Text {
      @is_served(other) == ((old self).is_served(other) and not names[..at].has(other))
    }

    invariant @keeps_marks(old self)

    @totals.track(edit known_queue(edit @by_name, name), changed => changed.end_turn(began, now))
  }
}

// Returns the time that these queues have used since `start_turn`, and the time they needed.
// They're served side by side, so each is that of the busiest, and not their sum. A lost queue
// has needed its share of the time since `last_ended`.
pub fn Queues.measure(
  self,
  names: [Text],
  last_ended: Duration,
  now: Duration,
) -> (Duration, Duration) {
  claim 0s <= result.0 and 0s <= result.1

  var used = 0s, needed = 0s
  for name in names {
    queue = known_queue(@by_name, name)
    busy = queue.busy_by(@stall_time, now)
    used = max(used, busy)
    needed = max(
      needed,
      if queue.loss is some(loss) {
        share_of(now - last_ended, loss.load)
      } else if queue.is_stalled(@stall_time, now) {
        busy
      } else {
        time_to_clear(busy, queue.meter.departed, queue.waiting)
      },
    )
  }

  (used, needed)
}

pub spec fn Queues.is_served(self, name: Str) -> Bool {
  @by_name.get(name) is some(queue) and queue.is_served
}

pub spec fn Queues.arrived_at(self, name: Str) -> Duration? { @by_name.get(name)?.last_arrival }

pub spec fn Queues.still_since(self, name: Str) -> Duration? {
  @by_name.get(name)?.meter.still_since
}

pub spec fn Queues.was_joined(self, name: Str) -> Bool {
  @by_name.get(name) is some(queue) and queue.meter.was_joined
}

// It has someone, it isn't lost, and it has stood still for the stall time.
pub spec fn Queues.has_stalled(self, name: Str, now: Duration) -> Bool {
  @has_waiting(name)
    and @is_lost(name) == false
    and @stall_time is some(stall_time)
    and @still_since(name) is some(since)
    and now.micros() - since.micros() >= stall_time.micros()
}

pub spec fn Queues.has_caught_up(self, name: Str, began: Duration, time: Duration) -> Bool {
  @by_name.get(name)?.loss is some(loss) and loss.has_caught_up(began, time)
}

// What the reports have said of this queue is as it was.
pub spec fn Queues.has_same_reports(self, before: Queues, name: Str) -> Bool {
  @waiting(name) == before.waiting(name)
    and @is_lost(name) == before.is_lost(name)
    and @arrived_at(name) == before.arrived_at(name)
}

// Just those queues are urgent that were before, still have someone and aren't being served.
pub spec fn Queues.keeps_marks(self, before: Queues) -> Bool {
  every name: Text {
    (@is_urgent(name) == true)
      == (before.is_urgent(name) == true and @has_waiting(name) and not @is_served(name))
  }
}

// One queue's count has changed by this much, and no other has changed. The same ones are served.
pub spec fn Queues.differs_by(self, before: Queues, name: Str, change: Int) -> Bool {
  before.waiting(name) is some(was)
    and @waiting(name) is some(count)
    and count == was + change
    and @is_lost(name) == false
    and @differs_only_at(before, name)
}

// No other queue has changed, and the same ones are served.
pub spec fn Queues.differs_only_at(self, before: Queues, name: Str) -> Bool {
  every other: Text {
    @is_served(other) == before.is_served(other)
      and (other == name
        or (@has_same_reports(before, other)
          and @still_since(other) == before.still_since(other)
          and @was_joined(other) == before.was_joined(other)))
  }
}
