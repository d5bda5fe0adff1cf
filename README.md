# turns
Times a server that takes its queues in turns and loses time whenever it switches, such as a junction, a one-lane bridge or a machine with slow tool changes. You give it the phases (sets of queues that are served together) and their changeovers, and report arrivals and departures. It says when to start, extend, end or skip a turn. It measures how fully each turn was used, shifts time toward the busiest phase, and lengthens the cycle as load rises.

## Using it
Add the package with `stet add DIR you/turns`, where DIR is this folder.

```stet
import you/turns { Controller, Phase }

fn main() {
  phases: List<Phase> = [
    Phase { queues: ["east"], minimum: 8s, changeover: 15s, gap: 3s, must_clear: true },
    Phase { queues: ["west"], minimum: 8s, changeover: 15s, gap: 3s, must_clear: true },
  ]

  var bridge = Controller.new(phases, longest_cycle: 150s)
  for second in 0..=60 {
    now = second * 1s
    if second == 5 { bridge.arrive("west", now) }
    if second == 41 { bridge.depart("west", now) }

    match bridge.advance(now).action {
      :start(phase) => Console.print("{now}: green for phase {phase}")
      :end(ending) => Console.print("{now}: red for phase {ending.phase} ({ending.reason})")
      :wait | :keep(_) | :extend(_) | :rest(_) => {}
    }
  }
}
```
```text
15s: green for phase 0
23s: red for phase 0 (thinned_out)
38s: green for phase 1
```

[demo/main.stet](demo/main.stet) runs a whole day at a junction, and prints how the plan follows the traffic.

A phase is known by its position in the list, which is also the order of the turns. A queue may be in several phases. If a changeover depends on which phase is next, add `changeover_to: Map.of_pairs([(2, 40s)])`. `longest_cycle` limits the plan, and a real cycle or wait can be longer (see [NOTES.md](NOTES.md)).

**If you're timing a junction or a bridge, mark every phase `must_clear: true`.** Otherwise a changeover only applies between one turn and the very next. That's right for tool changes, but if a to c takes 40s, a short turn for b can let c in while a's traffic is still crossing. No other phase starts until a marked phase's changeover to it has passed since the marked phase's latest turn ended, whatever turns came between. The changeover under way is just made longer.

The package never reads a clock. `now` is the time since the controller was made, so in a live program pass `Clock.monotonic() - started`, and not the wall clock, which can jump.

| Call | What it does |
|-|-|
| `arrive(queue, now)` | Reports that someone has joined a queue. |
| `depart(queue, now)` | Reports that someone has been served, or has given up. They count as waiting until then. |
| `advance(now)` | Returns an `action`, which it takes as done, and the time `until` which that stands. |
| `serving()`, `waiting(queue)` | The phase that's being served, if any, and a queue's length. |
| `plan`, `load(phase)` | The planned `cycle`, `turns` and `changeovers`, and the share of all time that a phase needs. |

Call `advance` on a regular tick, or else after each report and at `until`. A late call only makes a turn or a changeover longer, so a machine that can't stop mid-job can just call it between jobs.

| Action | What to do |
|-|-|
| `:start(phase)` | Start serving this phase. |
| `:keep(phase)` | Carry on, within the planned turn. |
| `:extend(phase)` | Carry on past the plan, on time that other phases left unused. |
| `:rest(phase)` | Carry on, since nobody else is waiting. There's no `until`. |
| `:end(ending)` | Stop, and change over to `ending.next`. It also has the `reason`, the phases that are `skipped`, and the turn's `usage`. |
| `:wait` | Serve nobody until the changeover is over. |

## How it decides
- **Timing.** A turn's clock runs while someone is waiting whom it can't serve, so a rest doesn't use up the turn. If they all leave, it starts from zero at the next such arrival. The planned time and any extension go by that clock, and `usage.rested` is the time from the turn's start to its clock's latest start.
- **Ending.** A turn ends once it has had its minimum, its queues are empty and nobody has arrived for `gap`, or else when its time is up by its clock. It only ends if someone is waiting whom it can't serve.
- **Measuring.** `usage.used` is how long the turn's busiest queue had someone in it. `usage.needed` adds the time that those left behind would have taken, and `usage.saturation()` is that over `usage.planned` plus `usage.rested`. A phase's load is its needed time as a share of all time, averaged over about the last three cycles as they really ran. Those left behind count in every turn that leaves them, so **work that comes in batches can show a total load above 1 on a server that keeps up.**
- **Planning.** Each new cycle is (1.5 × changeovers + minimums) / (1 − total load), after Webster's formula, up to `longest_cycle`. Every phase gets its minimum, and the rest is shared in proportion to load.

## What's proved
These hold for any phases, reports and times. They're about the advice, so they depend on your reporting truly and following it.

**Turns** ([rules.stet](rules.stet) has the exact statements)
- Only one phase is served at a time: a turn starts only after the one before it has ended.
- Every changeover gets the full duration that you gave for the switch from one turn to the very next. It's only made longer by as much as a marked phase needs to clear, and the first `advance` after it starts the turn.
- No other phase starts until a marked phase's changeover to it has passed since the marked phase's latest turn ended, or since time zero if it has had none.
- A turn's clock starts from zero when the turn starts with someone waiting whom it can't serve, or when such a person is reported while there's no other. It runs on for as long as there is one.
- A started turn gets its minimum, counted from its start. While it has someone to serve, it gets all of the time that was planned for it, by its clock.
- A phase with someone waiting is never skipped. When a turn ends, the next goes to the nearest phase in the order that has someone, and `skipped` lists just the phases in between, in order. So nobody waits through a whole round without their phase having a turn.
- A turn rests just when nobody is waiting whom it can't serve. Otherwise, once its clock has run for a whole planned cycle, it ends at the next `advance`.
- `:keep` is only said while the turn's clock is within the planned time, and `:extend` and `:out_of_time` only once that's over. `:thinned_out` is only said of a phase with empty queues. An ending's `usage.planned`, `usage.length` and `usage.rested` are the turn's own.
- Only a rest has no `until`. In a changeover it's the changeover's end. In a turn it's never in the past, nor more than a planned cycle after the start of the turn's clock (or of the turn, for `:start`).

**Plans** ([planning.stet](planning.stet))
- Planned turns and changeovers add up exactly to the cycle, which is never over `longest_cycle`.
- The first plan is for no load. A new one is made each time that the order goes back around the list, from what `load` reports at that moment, and at no other time.
- The cycle is the one that the formula above gives for those loads. Its 1.5 × changeovers is rounded down to a microsecond, and its result up. Each phase gets its minimum, and at least its proportion of the rest, rounded down.
- So a higher total load never gives a shorter cycle, and a busier phase never gets less of the time above the minimums. Below `longest_cycle`, each turn's share of the cycle is at least its load.
- A load changes only when a turn ends. That it measures the real traffic is only tested.

**Calls** ([turns.stet](turns.stet), [layout.stet](layout.stet))
- `Controller.new` accepts just the layouts that have a phase, whose phases each have a queue, a minimum above zero, no negative time and a `changeover_to` that only names other phases, and whose minimums and changeovers fit in `longest_cycle`.
- A call is refused just when its time is earlier than that of an accepted call (or than zero), it names a queue that no phase has, or it reports a departure from an empty queue. The error says which of those it was, and the call changes nothing.
- A report changes its own queue's count by one, and no other. It never changes whose turn it is, or the plan.
- `Controller.new` and `advance` never panic.

## What's only tested
- When arrivals count as thin, how long an extension is, the exact `until` in a turn, `usage.used`, `usage.needed` and the loads. [tests/model.tests](tests/model.tests) compares all of these with a slow model, on random layouts and reports.
- `usage.saturation()`, who gets the microseconds that don't divide, that the opening changeover is no longer than it has to be, which `SetupError` a bad layout gets, and the errors' messages, with the queue or phase that they name.
- How well it works. Simulated hours of work check that the plan follows a rush, that no backlog builds up at 90% load, and that an overloaded phase doesn't swamp a quiet one. [tests/loads.tests](tests/loads.tests) checks how fast a load follows a change in the work, whatever `longest_cycle` is.

One thing is checked at run time: `arrive` or `depart` would panic if a queue's count of arrivals or departures passed 2^56.
