# Notes
README.md explains the terms, such as *held up* and a turn's *clock*.

## Rules that must always hold
1. Only one phase is served at a time.
2. Every changeover gets its full duration, and no phase starts while one that's marked `must_clear` is still clearing for it.
3. A phase with someone waiting is never skipped, even if they're in a stalled or lost queue.
4. No turn ends too soon. It always gets its minimum. It gets all of its planned time by its clock too, unless it holds up an urgent queue, or each of its queues is empty, stalled, or lost and caught up with its assumed share. It only ends as hurried while it holds up an urgent queue.
5. No turn can hold anyone up forever, however busy it is. If it holds someone up, it ends at the next `advance` once its clock has run for a whole planned cycle, or once it has had its minimum and its gap and all its queues are empty or stalled. It's never extended while it holds up an urgent queue.
6. A plan is made from the phases' loads, and doesn't change during a turn. Its turns and changeovers add up exactly to its cycle.
7. More load never means a shorter cycle, and a busier phase never gets less of the time above the minimums.
8. Time never goes back: a call that's earlier than an accepted one is refused.
9. Only a report changes a count.
10. An urgent queue always has someone waiting.
11. With a stall time, arrivals alone can't keep a queue from stalling.
12. Once a rush has cleared, a lost queue's turns go back to what the load calls for, however long a cycle is allowed.

## Other rules
**Switching**
- A new controller serves nobody for the longest changeover that leads to the first phase, since it can't know who was being served before. Then the first phase starts, even if it's empty.
- The next phase is chosen when a turn ends, and a changeover is never redirected. So someone who arrives after the changeover past their phase has begun waits a round.
- A switch that skips phases takes the one changeover from the old phase to the new, and none for those in between.
- A `must_clear` phase's clearing counts from time zero until it has had a turn, and a skip isn't a turn.
- Clearing only makes the changeover under way long enough, and `until` gives the later time from the `:end` on. It has no bearing on when a turn ends, which phase is next, the plan's changeovers or which layouts are accepted.

**How long a turn lasts**
- A turn's clock starts with the turn if someone is held up then, and otherwise at the time of the report that brings one, however late `advance` is called. The minimum counts from the turn's start.
- The gap counts from the latest arrival in one of the turn's queues that isn't lost, even one that doesn't put off a stall. A recount doesn't restart it.
- An extension is at most what the other phases left unused in their latest turns, less what they ran over. For each, that's `planned` plus `rested` less `length`, whatever the reason for its ending, and a skipped turn is wholly unused.
- A turn that's out of time ends as `:thinned_out` or `:stalled` if one of those applies too. One that's hurried with some of its extension left ends as `:hurried`.
- A loss during an extension ends the turn at the next `advance`, and a recount lets it be extended again.

**Stalled, lost and urgent queues**
- A queue stalls by the serving phase's stall time, which counts from the turn's start or the queue's latest move, and runs during a rest too. The first arrival puts off a stall even if the queue has already stalled, and a recount that ends a loss does even if its count is 1.
- Catching up goes by the latest assumed load, for all of the time that it covers. Losing a queue again doesn't restart that time, and a recount forgets it. A queue that's lost at 100% never catches up.
- A lost queue that's in several phases counts in full toward the load of each, and its turns in all of them help it to catch up. So does a rest.
- The changeover that counts for cutting a lost queue's turn short is its phase's planned one. A counted queue's gap doesn't put that off.
- Hurrying changes no count, gap, stall or clock. A queue stays urgent through a loss, a lost queue's departures and a recount above 0. It isn't being served during a changeover, so it can be made urgent in the one before its turn or the one after.

**Measuring**
- `usage.rested` is the time from a turn's start to its clock's latest start. `length`, `used`, `needed` and the loads cover the whole turn, and `saturation()` is `needed` over `planned` plus `rested`.
- `used` is how long the turn's busiest queue had someone in it, apart from time spent lost. `needed` adds the time that those left behind would have taken, unless their queue is stalled.
- Those who are left behind are timed at the pace of that turn's departures. If nobody departed, each counts for as long as the queue's used time in that turn. A recount doesn't count toward the pace, and nor do a lost queue's departures.
- A stretch of standing still that reaches the stall time isn't used time, even if the queue moves again. A shorter one is, even if a recount then shows that nobody was there.
- A queue that's lost when its turn ends has needed its latest assumed share of the time since that phase's previous turn or skip, or since zero, rounded down to a microsecond. What it used before the loss adds nothing to that, so `needed` can be less than `used`.
- At each of a phase's turns or skips, its past keeps three quarters of its weight in the load, and never counts for more than three planned cycles. So a skipped phase's load fades. A new controller counts as having been idle before it was made, and no load counts as more than all of the time.

**Plans**
- The first plan is for no load. In the formula, 1.5 × changeovers is rounded down to a microsecond, and the cycle up.
- Loads only change when a turn ends. So they and the plan stand still while the server rests, and a lone phase's load is always 0.
- With no load at all, the time above the minimums is shared evenly. Microseconds that don't divide go to the busiest phase, or the first of those that tie.
- A real cycle needn't last as long as its plan, so two controllers won't stay in step with each other. An extension can spend time from the cycle before, and a skip or a clearing takes its `changeover_to` however long that is.

**Calls**
- A layout needs a phase, and each phase a queue. Minimums and stall times have to be above zero, no time may be negative, and `changeover_to` may only name other phases. The minimums, and the changeovers of a cycle that skips nothing, have to fit in `longest_cycle`.
- A call with several faults is refused for its time first, then for its queue, and then for its number or for the queue's being empty. Hurrying an empty queue is refused even in its own turn.
- An ending lists `skipped` in the order that they're passed, and `stalled` once each, in the phase's order.
- A recount's limit of 1,000,000,000 doesn't apply to arrivals, which can take a count past it.
