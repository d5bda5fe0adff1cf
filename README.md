# turns
This package times a server that takes its queues in turns and loses time whenever it switches, such as a junction, a one-lane bridge or a machine with slow tool changes. You give it the *phases*, which are sets of queues that are served together, and the *changeovers* between them. You then report arrivals and departures, and it says when to start, extend, end or skip a turn.

## Using it
Add the package with `stet add DIR you/turns`, where DIR is this folder. This example runs a bridge, and [demo/main.stet](demo/main.stet) runs a whole day at a junction.

```stet
import you/turns { Controller, Phase }

fn main() {
  phases: List<Phase> = [
    Phase { queues: ["east"], minimum: 8s, changeover: 15s, gap: 3s, must_clear: true },
    Phase { queues: ["west"], minimum: 8s, changeover: 15s, gap: 3s, must_clear: true },
  ]

  var bridge = Controller.new(phases, longest_cycle: 150s)
  for second in 0..=60 {
    now = second * 1s
    if second == 5 { bridge.arrive("west", now) }
    if second == 41 {
      bridge.depart("west", now) catch :nobody_waiting(_) {}  // Its arrival may have been missed.
    }

    match bridge.advance(now).action {
      :start(phase) => Console.print("{now}: green for phase {phase}")
      :end(ending) => Console.print("{now}: red for phase {ending.phase} ({ending.reason})")
      :wait | :keep(_) | :extend(_) | :rest(_) => {}
    }
  }
}
```
```text
15s: green for phase 0
23s: red for phase 0 (thinned_out)
38s: green for phase 1
```

A phase is known by its position in the list, which is also the order of the turns. If a changeover depends on which phase is next, add `changeover_to: Map.of_pairs([(2, 40s)])`.

`now` is the time since the controller was made. In a live program, pass `Clock.monotonic() - started`, and not the wall clock, which can jump.

| Call | What it does |
|-|-|
| `arrive(queue, now)` | Reports that someone has joined a queue. |
| `depart(queue, now)` | Reports that someone has been served or has given up, in any turn. |
| `recount(queue, count, now)` | Reports a queue's true count, from 0 to 1,000,000,000. |
| `lose(queue, percent, now)` | Reports that a queue's count is lost, with a load from 0 to 100% to assume. |
| `hurry(queue, now)` | Marks a queue as urgent. |
| `advance(now)` | Returns an `action`, which it takes as done, and the time `until` which that stands. |
| `serving()`, `waiting(queue)`, `is_lost(queue)`, `is_urgent(queue)`, `plan`, `load(phase)` | These tell you how things stand. |

Call `advance` on a regular tick, or else after each report and at `until`. A late call only makes a turn or a changeover longer, so a machine can just call it between jobs.

| Action | What to do |
|-|-|
| `:start(phase)` | Start serving this phase. |
| `:keep(phase)` | Carry on, within the planned turn. |
| `:extend(phase)` | Carry on past the plan, on time that other phases left unused. |
| `:rest(phase)` | Carry on, since nobody else is waiting. There's no `until`. |
| `:end(ending)` | Stop, and change over to `ending.next`. The ending also has the `reason`, the `skipped` phases, the `stalled` queues and the turn's `usage`. |
| `:wait` | Serve nobody until the changeover is over. |

## How it decides
Someone is *held up* if they're waiting in a queue that the current turn can't serve. A turn's *clock* runs while anyone is, and starts from zero after each time that nobody was. While nobody is, the turn *rests*: it doesn't end, or use up its time.

Once a turn has had its `minimum`, it ends as `:thinned_out` if its queues are empty and nobody has arrived for its `gap`. Otherwise it ends as `:out_of_time` when its clock has run for its planned time and any extension.

A phase's *load* is the share of all time that its work has needed, over about the last three cycles. That includes those whom a turn leaves behind, so **work that comes in batches can show a total load above 1 on a server that keeps up.** Each cycle is planned as (1.5 × changeovers + minimums) / (1 − total load), after Webster's formula, up to `longest_cycle`. Every phase gets its minimum, and the rest is shared in proportion to load. [NOTES.md](NOTES.md) has the finer rules, including how a turn's `usage` is measured.

## Choosing the phases and times
**At a junction or a bridge, mark every phase `must_clear: true`.** No other phase then starts until the marked phase's changeover to it has passed, whatever turns came between. An unmarked changeover only applies to the very next turn. That's right for tool changes, but if a to c takes 40s, a short turn for b can let c in while a's traffic is still crossing.

**List a queue only in phases that can be relied on to serve it.** The package takes all of a turn's queues as being served. With the phases [ahead, turn], [turn] and [side], if turn can only move in its own phase, it waits for as long as side is empty. Neither a stall time nor `hurry` helps, so use [ahead], [turn] and [side].

**Choose a `longest_cycle` that people could bear to wait.** In an overload, nothing else limits a turn, for a lost queue as for any other. It only limits the plan and each turn's clock, so a real cycle or wait can be longer.

## When a call is refused
A refused call changes nothing, but a failure that you don't catch ends your program, perhaps with a light left green. A live program should expect these two, and any other means that it gave a wrong queue or number.
- **`:nobody_waiting`** comes from `depart` or `hurry` when an arrival was missed. Catch it as the examples do, and recount the queue if it happens often.
- **`:time_went_back`** comes from a call that's stamped earlier than an accepted one. **Never drop such a report,** or a phase can be skipped with someone waiting. Give each call the later of its stamp and the latest time that you've passed.

## Hurrying a bus or a rush job
While a queue is urgent, any turn that can't serve it ends as `:hurried` once it has had its minimum. The mark goes when a turn that serves the queue starts, or when its count falls to 0.

```stet
import you/turns { Controller, Phase }

fn hurry_bus(edit bridge: Controller, side: Str, now: Duration) {
  // Hurrying loses time, so only do it while the bridge is keeping up.
  if ["east", "west"].sum(queue => bridge.waiting(queue) else 0) >= 20 { return }

  // A missed arrival can take the count to 0 with the bus still there, so put the bus back.
  bridge.hurry(side, now) catch :nobody_waiting(_) { bridge.arrive(side, now) }
}

fn main() {
  east = Phase { queues: ["east"], minimum: 8s, changeover: 15s, gap: 3s, must_clear: true }
  var bridge = Controller.new([east, Phase { ..east, queues: ["west"] }], longest_cycle: 150s)
  for _ in 0..10 { bridge.arrive("east", 0s) }

  var is_bus_waiting = false
  for second in 0..=45 {
    now = second * 1s
    if second == 25 {
      bridge.arrive("west", now)  // A mark isn't an arrival, so report the bus first.
      is_bus_waiting = true
    }

    if second == 42 {
      bridge.depart("west", now) catch :nobody_waiting(_) {}  // An arrival may have been missed.
      is_bus_waiting = false
    }

    if is_bus_waiting { hurry_bus(edit bridge, "west", now) }

    match bridge.advance(now).action {
      :start(phase) => Console.print("{now}: green for phase {phase}")
      :end(ending) => Console.print("{now}: red for phase {ending.phase} ({ending.reason})")
      :wait | :keep(_) | :extend(_) | :rest(_) => {}
    }
  }
}
```
```text
15s: green for phase 0
25s: red for phase 0 (hurried)
40s: green for phase 1
```

**Too much hurrying can cause a lasting jam, which traps the buses too.** Short turns spend more time on changeovers, so the queues grow until they always hold a bus. Even hurrying each bus once can do that. So **only call `hurry` while few are waiting in all the queues together.** The example's 20 is a third of the 60 that this bridge can serve in its longest cycle, at one every 2s. A lost queue's count doesn't show its backlog, so hurry sparingly beside one.

**With buses on both sides of the bridge, hurrying gains them little or nothing, and the others wait longer.**

**A bus may still have to wait.** Phases keep their order, even if several are urgent, so a bus whose phase has just been passed waits a round. Each changeover and clearing on the way takes its full time, and each turn on the way gets its minimum. The bus's own turn is an ordinary one, and may end before the bus has left. Marking a queue that's being served does nothing, which is why the example tries on every tick.

## When a detector miscounts or dies
A missed departure leaves someone in the count for good, so their phase takes all of its time in every cycle. To guard against that, give each phase a `stall_time`. A queue has *stalled* if it has someone waiting and has stood still for that long in its turn. The turn then ends as if that queue were empty, with the reason `:stalled`. A departure or a recount that changes the count is a move. Of several arrivals in a row only the first is, so a blocked queue stalls even if people keep joining it.

**A stall time must exceed the slowest real service,** including the first of a turn. Otherwise turns are cut short with people still there, and their work is left out of the load.

A stall doesn't change the count, so recount the queues that an ending lists, if you can:

```stet
import you/turns { Controller, Phase }

// Ask a camera or a person here, and answer none if nobody can tell. Never guess 0: the queue may
// be blocked, and a phase whose counts are 0 is skipped until its next arrival.
fn true_count(_queue: Str) -> Int? { none }

fn main() {
  east = Phase {
    queues: ["east"],
    minimum: 8s,
    changeover: 15s,
    gap: 3s,
    must_clear: true,
    stall_time: 5s,
  }

  var bridge = Controller.new([east, Phase { ..east, queues: ["west"] }], longest_cycle: 150s)
  for queue in ["east", "east", "west"] { bridge.arrive(queue, 0s) }
  for second in 0..=65 {
    now = second * 1s
    if second == 19 {
      bridge.depart("east", now) catch :nobody_waiting(_) {}  // The other departure is missed.
    }

    match bridge.advance(now).action {
      :start(phase) => Console.print("{now}: green for phase {phase}")
      :end(ending) => for queue in ending.stalled {
        Console.print("{now}: {queue} has stalled")
        if true_count(queue) is some(count) { bridge.recount(queue, count, now) }
      }
      :wait | :keep(_) | :extend(_) | :rest(_) => {}
    }
  }
}
```
```text
15s: green for phase 0
24s: east has stalled
39s: green for phase 1
47s: west has stalled
62s: green for phase 0
```

**Smooth a detector that flickers to 0.** Each flicker starts the turn's clock again, which can keep that detector's own queue waiting for good.

**If a queue has no detector, or its detector dies, call `lose`,** or the package will take it for empty and skip it forever. Even if only its departure detector has died, it needs `lose`, or regular recounts that come more often than any stall time.

After `bridge.lose("west", 20, now)`, west is *lost*, and is planned for as if its work took 20% of all time. Call `lose` again to change that, or `recount` to end the loss. A lost queue counts as 1 whatever arrives or departs, and never stalls, so it has a turn in every round. That turn is never extended.

A lost queue has *caught up* when it has been served for its share of the time since it was lost, or since a turn last ended with it caught up. Its turn is then *cut short*, as `:out_of_time`, once the clock has run for a further minimum and half a changeover. That waits for the phase's other queues to be empty, stalled or caught up too. So it keeps its share in the long run, though **an overload or hurrying can cost it that.**

## What's proved
These hold for any phases, reports and times, so long as you report truly and follow the advice. **None of them limits how long one person waits, even in an urgent queue.** The names in brackets are their exact statements in [rules.stet](rules.stet), unless a file is given.

**Switching**
- Only one phase is served at a time, and none starts until its changeover and any clearing are over (`is_safe_switch`, `switches_as_advised`).
- A changeover gets the time that you gave, and only as much more as clearing needs (`is_just_long_enough`).
- A phase with someone waiting is never skipped, and has a turn within one round as long as turns keep ending (`skips_nobody`, `keeps_each_place`).

**How long a turn lasts**
- A turn rests just when nobody is held up, and its clock runs as described (`rests_when_it_can`, `keeps_the_clock`).
- It always gets its minimum (`has_had_its_minimum`), and only ends before its planned time if it has thinned out, stalled, been cut short or been hurried (`is_true_reason`).
- It's only extended once its planned time is over, and never with a lost queue or while it holds up an urgent one (`extends_only_past_the_plan`).
- If it holds someone up, it ends at the first `advance` at which it has thinned out or stalled, or is due to be cut short or hurried. Its clock limits it to a planned cycle, or with a lost queue, to its planned time (`is_not_overdue`).

**Stalled, lost and urgent queues**
- Only the moves above put off a stall (`times_each_standstill`).
- Only `hurry` makes a queue urgent, and the mark goes just when it should (`marks_one_queue`, `keeps_each_mark`).

**What the advice tells you**
- An ending's `skipped` and `stalled` list the right phases and queues, and its usage has the right `planned`, `length` and `rested` (`skips_nobody`, `lists_the_stalled`, `describes_the_turn`).
- `until` is the end of a changeover, or of the minimum while a queue is urgent. In any turn, it's neither in the past nor over a planned cycle away (`wakes_in_time`).

**Plans**
- A new plan is made from the loads just when the order goes back around the list (`replans_between_cycles`).
- It follows the formula and the sharing above, and its turns and changeovers add up exactly to its cycle. More load never shortens the cycle, and below `longest_cycle`, each phase is planned at least its load ([planning.stet](planning.stet)).

**Calls**
- `Controller.new` accepts just the layouts that make sense and fit in `longest_cycle` (`is_workable` in [layout.stet](layout.stet)).
- Any other call is refused just for an early time, an unknown queue, a number out of range, or a `depart` or `hurry` in an empty queue. It then changes nothing ([turns.stet](turns.stet)).
- Only a report changes a count, and only that of the queue that it names (`changes_one_count`, `leaves_other_queues`). It never changes whose turn it is or the plan (`is_same_stage`, `is_same_plan`).
- `Controller.new`, `recount`, `lose`, `hurry` and `advance` never panic. `arrive` or `depart` would if a queue's count of arrivals or departures passed 2^56 ([turns.stet](turns.stet)).

## What's only tested
[tests/model.tests](tests/model.tests) compares every answer with a slow model, on random layouts and reports. That covers the loads, `usage.used`, `usage.needed`, an extension's length, the exact `until`, that `:out_of_time` comes before `:hurried`, the order of `stalled`, and the record of whether a lost queue has caught up. Plain cases cover `usage.saturation()`, the opening changeover's exact length, who gets the odd microseconds, which `SetupError` is given and the errors' messages. [test/readme.sh](test/readme.sh) runs the examples above.

How well it works is only tested too, on simulated hours of traffic in [tests/](tests). Plans follow a rush and recover from it, no backlog builds up at 90% load, lost queues get their shares, and hurrying as advised doesn't jam the bridge at up to 600 vehicles an hour each way. In one rush, missing 1% of departures takes the mean wait from about 12s to over 5 minutes. A stall time brings that back to about 18s, and recounts to about 13s. Hurrying one road's buses on every tick takes their longest wait at a red light from 45s or more to 17s, and adds under a second to the cars' mean wait.
