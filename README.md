# turns
Times a server that takes its queues in turns and loses time whenever it switches, such as a junction, a one-lane bridge or a machine with slow tool changes. You give it the phases (sets of queues that are served together) and their changeovers, and report arrivals and departures. It says when to start, extend, end or skip a turn. It measures how fully each turn was used, shifts time toward the busiest phase, and lengthens the cycle as load rises.

## Using it
Add the package with `stet add DIR you/turns`, where DIR is this folder.

```stet
import you/turns { Controller, Phase }

fn main() {
  phases: List<Phase> = [
    Phase { queues: ["east"], minimum: 8s, changeover: 15s, gap: 3s, must_clear: true },
    Phase { queues: ["west"], minimum: 8s, changeover: 15s, gap: 3s, must_clear: true },
  ]

  var bridge = Controller.new(phases, longest_cycle: 150s)
  for second in 0..=60 {
    now = second * 1s
    if second == 5 { bridge.arrive("west", now) }
    if second == 41 {
      bridge.depart("west", now) catch :nobody_waiting(_) {}  // Its arrival may have been missed.
    }

    match bridge.advance(now).action {
      :start(phase) => Console.print("{now}: green for phase {phase}")
      :end(ending) => Console.print("{now}: red for phase {ending.phase} ({ending.reason})")
      :wait | :keep(_) | :extend(_) | :rest(_) => {}
    }
  }
}
```
```text
15s: green for phase 0
23s: red for phase 0 (thinned_out)
38s: green for phase 1
```

[demo/main.stet](demo/main.stet) runs a whole day at a junction, and prints how the plan follows the traffic.

A phase is known by its position in the list, which is also the order of the turns. If a changeover depends on which phase is next, add `changeover_to: Map.of_pairs([(2, 40s)])`. `longest_cycle` limits the plan, and a real cycle or wait can be longer (see [NOTES.md](NOTES.md)).

A queue may be in several phases, but **list it only in phases that can be relied on to serve it.** The package can't know who is really blocked, so it takes all of a turn's queues as being served, and never ends the turn for their sake. With the phases [ahead, turn], [turn] and [side], if turn can only move in its own phase, the first phase rests for as long as side is empty, and turn can wait forever. Neither a stall time nor `hurry` helps. Use [ahead], [turn] and [side] instead, and still report anyone who slips through at other times: `depart` is accepted outside a queue's turn.

**If you're timing a junction or a bridge, mark every phase `must_clear: true`.** Otherwise a changeover only applies between one turn and the very next. That's right for tool changes, but if a to c takes 40s, a short turn for b can let c in while a's traffic is still crossing. No other phase starts until a marked phase's changeover to it has passed since the marked phase's latest turn ended, whatever turns came between. The changeover under way is just made longer.

The package never reads a clock. `now` is the time since the controller was made, so in a live program pass `Clock.monotonic() - started`, and not the wall clock, which can jump.

| Call | What it does |
|-|-|
| `arrive(queue, now)` | Reports that someone has joined a queue. |
| `depart(queue, now)` | Reports that someone has been served, or has given up. They count as waiting until then. |
| `recount(queue, count, now)` | Reports a queue's true count, from 0 to 1,000,000,000. |
| `lose(queue, percent, now)` | Reports that a queue's count is lost, with a load from 0 to 100% to assume until it's recounted. |
| `hurry(queue, now)` | Marks a queue that has someone waiting as urgent, as for a bus or a rush job. |
| `advance(now)` | Returns an `action`, which it takes as done, and the time `until` which that stands. |
| `serving()`, `waiting(queue)`, `is_lost(queue)`, `is_urgent(queue)` | The phase that's being served, if any, a queue's length, whether its count is lost, and whether it's urgent. |
| `plan`, `load(phase)` | The planned `cycle`, `turns` and `changeovers`, and the share of all time that a phase needs. |

Call `advance` on a regular tick, or else after each report and at `until`. A late call only makes a turn or a changeover longer, so a machine that can't stop mid-job can just call it between jobs.

| Action | What to do |
|-|-|
| `:start(phase)` | Start serving this phase. |
| `:keep(phase)` | Carry on, within the planned turn. |
| `:extend(phase)` | Carry on past the plan, on time that other phases left unused. |
| `:rest(phase)` | Carry on, since nobody else is waiting. There's no `until`. |
| `:end(ending)` | Stop, and change over to `ending.next`. It also has the `reason`, the phases that are `skipped`, the queues that are `stalled`, and the turn's `usage`. |
| `:wait` | Serve nobody until the changeover is over. |

## When a report is refused
A refused call changes nothing, but a failure that you don't catch ends your program, perhaps with a light left green. A live program should expect these:
- **`depart` fails with `:nobody_waiting`** when an arrival was missed, as detectors often do. They've gone, so catch it and carry on, as the examples do. If it happens often, log it and recount the queue.
- **`hurry` fails with `:nobody_waiting`** when a missed arrival has left the count at 0. If the bus is still there, report it with `arrive`, or its phase may be skipped. Then hurry it again.
- **Any call fails with `:time_went_back`** if it's stamped earlier than the latest call that was accepted, as a delayed report can be. **Never drop such a report,** since a phase whose arrival is dropped can be skipped until someone else comes. Keep the latest time that you've passed, and give each call `max(stamp, latest)`, or stamp each report as you make the call.

Any other refusal means that your program gave a wrong queue or number.

## Hurrying a bus or a rush job
Call `hurry` to mark a queue as urgent. Any turn that can't serve it then ends as soon as it has had its minimum, with the reason `:hurried`, even if it has someone to serve. The mark goes when a turn that serves the queue starts, or when the queue's count falls to 0.

```stet
import you/turns { Controller, Phase }

fn hurry_bus(edit bridge: Controller, side: Str, now: Duration) {
  // Hurrying loses time, so only do it while the bridge is keeping up.
  if ["east", "west"].sum(queue => bridge.waiting(queue) else 0) >= 20 { return }

  // A missed arrival can take the count to 0 with the bus still there, so put the bus back.
  bridge.hurry(side, now) catch :nobody_waiting(_) { bridge.arrive(side, now) }
}

fn main() {
  east = Phase { queues: ["east"], minimum: 8s, changeover: 15s, gap: 3s, must_clear: true }
  var bridge = Controller.new([east, Phase { ..east, queues: ["west"] }], longest_cycle: 150s)
  for _ in 0..10 { bridge.arrive("east", 0s) }

  var is_bus_waiting = false
  for second in 0..=45 {
    now = second * 1s
    if second == 25 {
      bridge.arrive("west", now)  // A mark isn't an arrival, so report the bus first.
      is_bus_waiting = true
    }

    if second == 42 {
      bridge.depart("west", now) catch :nobody_waiting(_) {}  // An arrival may have been missed.
      is_bus_waiting = false
    }

    if is_bus_waiting { hurry_bus(edit bridge, "west", now) }

    match bridge.advance(now).action {
      :start(phase) => Console.print("{now}: green for phase {phase}")
      :end(ending) => Console.print("{now}: red for phase {ending.phase} ({ending.reason})")
      :wait | :keep(_) | :extend(_) | :rest(_) => {}
    }
  }
}
```
```text
15s: green for phase 0
25s: red for phase 0 (hurried)
40s: green for phase 1
```

**Too much hurrying can cause a lasting jam, which traps the buses too.** A hurried turn is short, so more of the time goes on changeovers and the queues grow. Long queues always hold a bus, so if you keep hurrying them, every turn gets only its minimum and they never clear.

So **only call `hurry` while few are waiting in all the queues together.** The example's 20 is a third of the 60 that this bridge can serve in its longest cycle, at one every 2s, which is a good place to start with yours. Hurrying then stops by itself whenever a backlog builds up, however many buses there are. Hurrying each bus just once can still cause the jam if they come often. A lost queue's count doesn't show its backlog, so hurry sparingly beside one.

**The bus may still have to wait for:**
- The rest of the current turn's minimum.
- Every changeover on the way, in full, and any `must_clear` phase that's still clearing.
- The minimum of each phase before its own that has someone waiting, since those are never skipped. The phase that a changeover already leads to gets its minimum even if it's empty.
- The rest of the round, if the changeover under way has already passed its phase.
- Those ahead of it in its queue. It gets an ordinary turn, which can run out, or be hurried for another urgent queue. No urgent queue ranks above another, so they're reached in the phases' order.

So a bus can miss its turn, and marking a queue that's being served does nothing. That's why the example calls `hurry` again on each tick until the bus has left, as long as the queues are short.

## When a detector miscounts or dies
A missed departure leaves someone in the count for good, so their phase takes all of its time in every cycle. To guard against that, give each phase a `stall_time`. A queue that's being served is stalled while it has someone waiting and has stood still for that long in this turn. The turn then ends as if that queue were empty, with the reason `:stalled`.

A departure puts off a stall, and so does a recount that changes the count. An arrival only does if it's the queue's first since the turn started, or since one of those. Later arrivals are still counted and still restart the gap, but the queue goes on standing still. So a blocked queue stalls even if people keep joining it.

**A stall time must exceed the slowest real service,** including the first of a turn. Otherwise turns are cut short with people still there, and their work is left out of the load.

A stall doesn't change the count, so the phase still gets a turn in every round. To put that right, recount the queues that an ending lists:

```stet
import you/turns { Controller, Phase }

// Ask a camera or a person here, and answer none if nobody can tell. Never guess 0: the queue may
// be blocked, and a phase whose counts are 0 is skipped until its next arrival.
fn true_count(_queue: Str) -> Int? { none }

fn main() {
  east = Phase {
    queues: ["east"],
    minimum: 8s,
    changeover: 15s,
    gap: 3s,
    must_clear: true,
    stall_time: 5s,
  }

  var bridge = Controller.new([east, Phase { ..east, queues: ["west"] }], longest_cycle: 150s)
  for queue in ["east", "east", "west"] { bridge.arrive(queue, 0s) }
  for second in 0..=65 {
    now = second * 1s
    if second == 19 {
      bridge.depart("east", now) catch :nobody_waiting(_) {}  // The other departure is missed.
    }

    match bridge.advance(now).action {
      :start(phase) => Console.print("{now}: green for phase {phase}")
      :end(ending) => for queue in ending.stalled {
        Console.print("{now}: {queue} has stalled")
        if true_count(queue) is some(count) { bridge.recount(queue, count, now) }
      }
      :wait | :keep(_) | :extend(_) | :rest(_) => {}
    }
  }
}
```
```text
15s: green for phase 0
24s: east has stalled
39s: green for phase 1
47s: west has stalled
62s: green for phase 0
```

**To run a queue that has no detector,** call `bridge.lose("west", 20, 0s)` as soon as the controller is made, where 20 is the percent of all time that you expect its work to take. Do the same when a detector dies: the package can't tell a dead one from an empty queue, and would skip it forever. A lost queue counts as 1 and never stalls, so its phase has a turn in every round, which is never extended. The plan follows the load that you gave, and you can call `lose` again to replace that, as for a rush hour. Its arrivals and departures are accepted and ignored, until a `recount` ends the loss.

Nothing shows when a lost queue empties, and its plan may have been made for a rush that's over. So **a lost queue's turn is cut short once it has caught up, and its clock has then run for its minimum plus half its changeover.**
- It has *caught up* when it has been served for its assumed share of the time since it was lost, or since a turn last ended with it caught up. So this never costs it its share in the long run, though an overload or hurrying can.
- With several lost queues in the phase, that goes by the last to catch up. A counted queue there keeps the planned time while it has someone and isn't stalled.
- The reason is `:out_of_time`, and the time that's left is unused.

## How it decides
- **Timing.** A turn's clock runs while someone is waiting whom it can't serve, so a rest doesn't use up the turn. If they all leave, it starts from zero at the next such arrival. The planned time and any extension go by that clock, and `usage.rested` is the time from the turn's start to its clock's latest start.
- **Ending.** A turn ends once it has had its minimum, its queues are empty or stalled and nobody has arrived for `gap`, or else when its time is up by its clock, which for a lost queue can be before the plan says. Failing those, it ends as hurried once it has had its minimum, if a queue that it can't serve is urgent. It's measured like any other turn, and the time that it leaves is unused. A turn only ends if someone is waiting whom it can't serve.
- **Measuring.** `usage.used` is how long the turn's busiest queue had someone in it. `usage.needed` adds the time that those left behind would have taken, and `usage.saturation()` is that over `usage.planned` plus `usage.rested`. Time spent lost isn't used, nor is any of a stretch of standing still that reaches the stall time, and those left in a stalled queue need nothing. A queue that's lost when its turn ends has needed its assumed share of the time since the phase's previous turn or skip. A phase's load is its needed time as a share of all time, averaged over about the last three cycles as they really ran. Those left behind count in every turn that leaves them, so **work that comes in batches can show a total load above 1 on a server that keeps up.**
- **Planning.** Each new cycle is (1.5 × changeovers + minimums) / (1 − total load), after Webster's formula, up to `longest_cycle`. Every phase gets its minimum, and the rest is shared in proportion to load.

## What's proved
These hold for any phases, reports and times. They're about the advice, so they depend on your reporting truly and following it. **None of them limits how long one person waits, even in an urgent queue:** a turn may not reach everyone in its queues, and someone who is blocked in a queue that the current phase lists can wait for as long as that phase rests.

[rules.stet](rules.stet), [planning.stet](planning.stet), [turns.stet](turns.stet) and [layout.stet](layout.stet) have the exact statements. Below, someone is *held up* if they're waiting in a queue that the current turn can't serve.

**Switching**
- Only one phase is served at a time: a turn starts only after the one before it has ended.
- Every changeover gets the full time that you gave for that switch. It's only made longer by as much as a `must_clear` phase needs. The first `advance` after it starts the next turn.
- After a `must_clear` phase's turn, no other phase starts until the changeover from the one to the other has passed, whatever turns came between. Time zero counts as the end of such a turn.
- When a turn ends, the next goes to the nearest phase in the order that has someone waiting then, even in a stalled or lost queue. So a phase with someone waiting is never skipped, and has a turn within one round as long as turns keep ending. They don't while nobody is held up, so a phase whose only waiting queues are also in the current phase may never get its turn.

**How long a turn lasts**
- A turn always gets its minimum, counted from its start.
- A turn rests just when nobody is held up. Its clock runs while anyone is, and starts from zero after each time that nobody was.
- A turn with someone to serve in a queue that isn't stalled gets all of its planned time by that clock, unless it's hurried or that queue is lost.
- `:keep` is only said within the planned time, and `:extend` only once that's over. So is `:out_of_time`, unless a lost queue's turn is cut short.
- Once its clock has run for a whole planned cycle, a turn ends at the next `advance`.
- If anyone is held up, a turn also ends at the next `advance` once it has had its minimum and its gap, and all its queues are empty or stalled. The reason is `:thinned_out` if they're all empty, and otherwise `:stalled`. Neither is given at any other time.
- Only an arrival in a queue that isn't lost restarts the gap.

**Stalled and lost queues**
- The stall time counts from the turn's start, a departure, a recount that changes the count or ends a loss, or the first arrival after one of those, whichever is latest. So neither more arrivals nor reporting the same count again puts off a stall.
- A lost queue's count is 1, and it never stalls. Its turn is never extended, and ends at the first `advance` once its clock has reached the planned time.
- Unless it's hurried, that turn ends sooner just when the rule for cutting it short says so, going by the controller's record of each lost queue's assumed load and how long it has been served. Keeping that record is only tested.

**Urgent queues**
- Only `hurry` makes a queue urgent, and only the queue that it names. It changes no count, gap, stall or clock. If the queue is being served or is already urgent, it changes nothing but the time.
- An urgent queue always has someone waiting. It stops being urgent just when a turn that serves it starts, or its count falls to 0.
- A turn that holds up an urgent queue is never extended. Its `until` is the end of its minimum, and it ends at the first `advance` from then on.
- A turn ends as `:hurried` only while it holds up an urgent queue, and never if it has thinned out or stalled.

**What the advice tells you**
- An ending's `skipped` lists just the phases that are passed over, in order, and its `stalled` lists just the queues that are stalled then. Its `usage.planned`, `usage.length` and `usage.rested` are right for that turn.
- Only a rest has no `until`. In a changeover, `until` is the changeover's end. In a turn it's never in the past, nor more than a planned cycle after the turn's clock started (or the turn, for `:start`).

**Plans** (a real turn can be shorter or longer than its plan)
- Planned turns and changeovers add up exactly to the cycle, which is never over `longest_cycle`.
- The first plan is for no load. A new one is made just when the order goes back around the list, from what `load` reports at that moment.
- The cycle follows the formula above for those loads. Its 1.5 × changeovers is rounded down to a microsecond, and its result up. So a higher total load never gives a shorter cycle.
- Each phase is planned its minimum, and at least its proportion of the rest, rounded down. A busier phase never gets less of that rest.
- If the cycle is below `longest_cycle`, each phase's planned share of it is at least the load that it was planned from. At `longest_cycle` it can be less, even for a lost queue's assumed load.
- A load changes only when a turn ends. That it measures the real traffic is only tested.

**Calls**
- `Controller.new` accepts a layout just when all of these hold:
  - It has a phase, and each phase has a queue.
  - Each minimum and each stall time that's given is above zero, and no time is negative.
  - Each `changeover_to` only names other phases.
  - The minimums and changeovers fit in `longest_cycle`.
- A report or an `advance` is refused just when one of these applies. It gives the error for the first, and changes nothing.
  1. Its time is earlier than zero, or than that of an accepted call.
  2. It names a queue that no phase has.
  3. It's a `depart` or a `hurry` for an empty queue, or its count or percent is out of range.
- Only a report changes a queue's count or whether it's lost, and only for the queue that it names. An arrival or a departure changes the count by one, or changes nothing but the time if the queue is lost. A recount sets the count and ends any loss.
- A report never changes whose turn it is, a changeover under way or the plan.
- `Controller.new`, `recount`, `lose`, `hurry` and `advance` never panic.

## What's only tested
- How long an extension is, that a turn that's out of time keeps that reason while a queue is urgent, the exact `until` in a turn while none is, the time that a hurried turn leaves unused, that `stalled` has each queue once and in order, `usage.used`, `usage.needed`, the loads, including a lost queue's, and the record of whether it has caught up. [tests/model.tests](tests/model.tests) compares all of these with a slow model, on random layouts and reports.
- That with no urgent queue, every answer is as it would be without `hurry`. The demo, and the cases and model runs that never call it, check exact answers.
- That the examples above print what's shown, and carry on when a count is too low. [test/readme.sh](test/readme.sh) runs them.
- `usage.saturation()`, who gets the microseconds that don't divide, that the opening changeover is no longer than it has to be, which `SetupError` a bad layout gets, and the errors' messages, with the queue or phase that they name.
- How well it works. Simulated hours of work check that the plan follows a rush, that no backlog builds up at 90% load, and that an overloaded phase doesn't swamp a quiet one. [tests/loads.tests](tests/loads.tests) checks how fast a load follows a change in the work, whatever `longest_cycle` is. [tests/recovery.tests](tests/recovery.tests) checks that waits return to normal after a rush beside lost queues, whatever that limit is, and that those queues get their assumed shares. [tests/detectors.tests](tests/detectors.tests) checks real waits in a rush: missing 1% of departures takes the mean from about 12s to over 5 minutes, a stall time brings it back to about 18s, and recounts to about 13s. In [tests/buses.tests](tests/buses.tests), hurrying one road's buses on every tick takes their longest wait at a red light from 45s or more to 17s, and adds under a second to the cars' mean wait. [tests/jams.tests](tests/jams.tests) checks that hurrying as advised above doesn't jam the bridge, with up to 600 vehicles an hour each way and any share of buses, and that buses on one road still gain.

One thing is checked at run time: `arrive` or `depart` would panic if a queue's count of arrivals or departures passed 2^56.
