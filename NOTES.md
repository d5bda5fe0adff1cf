# Notes

## Open questions
- Should a lost queue's turn have a limit of its own in an overload? If the assumed and counted loads really total 100% or more, only `longest_cycle` limits it, as with a counted queue. So with `forever`, a queue that's lost at 100% keeps its turn for years, unless it's hurried, recounted or given a lower load.

## Rules that must always hold
1. Only one phase is served at a time.
2. Every changeover gets its full duration.
3. A turn that has started gets its minimum.
4. A phase with someone waiting is never skipped, and so neither is one with a stalled or lost queue.
5. Planned turns and changeovers add up exactly to the cycle.
6. No turn can keep the others waiting forever, however busy it is.
7. More load never means a shorter cycle, and a busier phase never gets less of the time above the minimums.
8. A plan is made from the phases' loads, and doesn't change during a turn.
9. Time never goes back: a call that's earlier than an accepted one is refused.
10. A turn that has someone to serve in a counted queue gets all of its planned time by its clock, unless it ends as stalled or hurried, and once its clock has run for a whole planned cycle it ends at the next `advance`.
11. No phase ever starts while a phase that's marked `must_clear` is still clearing for it.
12. Only a report changes a count.
13. Once a turn has had its minimum and its gap, and all its queues are empty or stalled, it keeps nobody waiting past the next `advance`.
14. With no stall time, recount or lost queue, no answer depends on the rules for those.
15. A turn ends as hurried only while a queue that it can't serve is urgent.
16. An urgent queue always has someone waiting, and a turn that can't serve it is never extended.
17. With no queue marked as urgent, no answer depends on the rules for that.
18. Once a rush has cleared, a lost queue's turns go back to what the load calls for, however long a cycle is allowed.
19. Unless it's hurried, a lost queue's turn only ends before its planned time once that queue has caught up with its assumed share.
20. With a stall time, arrivals alone can't keep a queue from stalling.

## Other rules
- A new controller serves nobody for the longest changeover that leads to the first phase, since it can't know who was being served before. Then the first phase starts, even if it's empty.
- The changeovers that have to fit in `longest_cycle` are those of a cycle that skips nothing.
- A switch that skips phases takes the one changeover from the old phase to the new, and none for those in between.
- An unmarked phase's changeover only applies to the very next turn. A marked phase's applies to every other phase's start, and counts from the end of the marked phase's latest turn, whatever turns came between. A skip isn't a turn.
- A new controller counts every marked phase as having ended a turn at time zero.
- Clearing only makes the changeover under way long enough, and `until` gives the later time from the `:end` on. It has no bearing on when a turn ends, which phase is next, the plan's changeovers or which layouts are accepted.
- The next phase is chosen when a turn ends, and a changeover is never redirected. So someone who arrives after the changeover past their phase has begun waits a round.
- A real cycle needn't last as long as its plan, so two controllers won't stay in step with each other.
- `longest_cycle` limits the plan and each turn's clock, and not a real wait. An extension can spend time from the cycle before, and a skip or a clearing takes its `changeover_to` however long that is.
- A call with several faults is refused for its time first, then for its queue, and then for its number or for the queue's being empty. So hurrying an empty queue is refused even in its own turn.
- A departure is accepted outside its queue's turn.
- A turn's clock runs while someone is waiting whom it can't serve. It starts with the turn if there's such a person then, and otherwise at the time of the arrival, recount or loss that brings one, however late `advance` is called. If they all leave or are recounted away, the turn rests again, and the clock starts from zero at the next such report.
- The planned time, any extension and the limit of one planned cycle go by that clock. The minimum counts from the turn's start, and the gap from the latest arrival.
- `usage.rested` is the time from a turn's start to its clock's latest start. `length`, `used`, `needed` and the loads cover the whole turn, and `saturation()` is `needed` over `planned` plus `rested`.
- A turn that has run out of time ends as `:thinned_out` or `:stalled` if one of those applies too. A turn ends as `:hurried` only if none of those three applies, so one that's cut off with some of its extension left is hurried.
- Those who are left behind are timed at the pace of that turn's departures. If nobody departed, each counts for as long as the queue's used time in that turn.
- Those who are left behind count toward the load in every turn that leaves them, unless their queue is stalled then.
- An extension is at most what the other phases left unused in their latest turns, less what they ran over. For each, that's `planned` plus `rested` less `length`, and a skipped turn is wholly unused.
- The plan and the loads stand still while the server rests, so a lone phase's load is always 0.
- At each of a phase's turns or skips, its past keeps three quarters of its weight in the load, and never counts for more than three planned cycles. A new controller counts as having been idle before it was made.
- A skipped phase's load fades, and no phase's load counts as more than all of the time.
- With no load at all, the time above the minimums is shared evenly. Microseconds that don't divide go to the busiest phase, or the first of those that tie.
- A queue is stalled only while it's being served, by the serving phase's stall time. It stands still from the turn's start or the latest report that put off a stall, whichever is later, and that runs during a rest too.
- The first arrival puts off a stall even if the queue has already stalled. A recount that ends a loss always does, even if its count is 1.
- A stretch of standing still that reaches the stall time isn't used time, even if the queue moves again. A shorter one is, even if a recount then shows that nobody was there.
- A recount doesn't restart the gap or count toward the pace of departures, and nor do a lost queue's arrivals and departures.
- A recount's limit of 1,000,000,000 doesn't apply to arrivals, which can take a count past it.
- A turn can't be extended while one of its queues is lost. So a loss during an extension ends the turn at the next `advance`, and a recount lets it be extended again.
- A queue that's lost when its turn ends has needed its latest assumed share of all the time since that phase's previous turn ended or was skipped, or since zero, rounded down to a microsecond. What it used before the loss adds nothing to that, so `needed` can be less than `used`.
- A lost queue that's in several phases counts in full toward the load of each, and its turns in all of them help it to catch up. So does a rest.
- Catching up goes by the latest assumed load, for all of the time that it covers. Losing a queue again doesn't restart that time, and a recount forgets it. A queue that's lost at 100% never catches up.
- The changeover that counts for cutting a lost queue's turn short is its phase's planned one. A counted queue's gap doesn't put that off.
- A queue stops being urgent just when a turn that serves it starts, in whichever of its phases, or its count falls to 0. So it stays urgent through a loss, a lost queue's departures and a recount above 0.
- A queue isn't being served during a changeover, so it can be made urgent in the one that leads to its turn, or in the one that follows it.
