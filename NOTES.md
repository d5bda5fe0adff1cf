# Notes

## Open questions
- **Does a changeover still count once another turn has come in between?** We say no: it's only between one turn and the very next. If a to c takes 40s, a short turn for b can let c start 17s after a ended. That suits tool changes, but not a junction that needs the time to clear. The alternative is to hold each start until every earlier phase's changeover to it has passed.
- **Is a phase skipped if someone reaches it after the changeover past it has begun?** We say no. The next phase is chosen when a turn ends, and a changeover is never redirected, so the latecomer is served the next time around.
- **Does a cycle have to last as long as its plan?** We say no. The plan adds up exactly, but a real cycle can be shorter or longer, so two controllers won't stay in step with each other.
- **Should `longest_cycle` limit a real wait?** We say no: it limits the plan and, while others wait, each turn. An extension can spend time from the cycle before, so with a limit of 120s a phase has waited 147s. A skip takes its `changeover_to` however long that is, even if going through the empty phase would be quicker. The alternative is to extend only on the current cycle's time, and to refuse a changeover that doesn't fit.
- **Does a rest count as part of the turn?** We say yes. So after a long rest, a phase that has just filled up is cut off as soon as someone else arrives, and its `saturation()` can be in the hundreds. No load changes during the rest, so a lone phase's is always 0. The alternative is to time the turn from when someone else arrives, and to measure during a rest.
- **Should those left behind count toward the load in every turn that leaves them?** We say yes, since it moves time toward a backlog. But with work that comes in batches, the loads can average 1.27 in total at a true 0.9, on a server that keeps up. The alternative is to count only the backlog's growth.

## Rules that must always hold
1. Only one phase is served at a time.
2. Every changeover gets its full duration.
3. A turn that has started gets its minimum.
4. A phase with someone waiting is never skipped.
5. Planned turns and changeovers add up exactly to the cycle.
6. No turn can keep the others waiting forever, however busy it is.
7. More load never means a shorter cycle, and a busier phase never gets less of the time above the minimums.
8. A plan is made from the phases' loads, and doesn't change during a turn.
9. Time never goes back: a call that's earlier than an accepted one is refused.

## Other rules
- A new controller serves nobody for the longest changeover that leads to the first phase, since it can't know who was being served before. Then the first phase starts, even if it's empty.
- The changeovers that have to fit in `longest_cycle` are those of a cycle that skips nothing.
- A switch that skips phases takes the one changeover from the old phase to the new, and none for those in between.
- A call that has both an early time and a bad queue is refused for its time.
- A departure is accepted outside its queue's turn.
- A turn's time counts from its start, so one that has rested past its time ends as soon as someone else arrives.
- A turn that has both thinned out and run out of time ends as `:thinned_out`.
- Those who are left behind are timed at the pace of that turn's departures. If nobody departed, each counts for as long as the queue was occupied in that turn.
- An extension is at most what the other phases left unused in their latest turns, less what they ran over. A skipped turn is wholly unused.
- The plan and the loads stand still while the server rests.
- At each of a phase's turns or skips, its past keeps three quarters of its weight in the load, and never counts for more than three planned cycles. A new controller counts as having been idle before it was made.
- A skipped phase's load fades, and no phase's load counts as more than all of the time.
- With no load at all, the time above the minimums is shared evenly. Microseconds that don't divide go to the busiest phase, or the first of those that tie.
