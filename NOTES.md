# Notes

## Open questions
- **Is a phase skipped if someone reaches it after the changeover past it has begun?** We say no. The next phase is chosen when a turn ends, and a changeover is never redirected, so the latecomer is served the next time around.
- **Does a cycle have to last as long as its plan?** We say no. The plan adds up exactly, but a real cycle is shorter when turns end early or are skipped, and longer when nobody else is waiting. So two controllers won't stay in step with each other.

## Rules that must always hold
1. Only one phase is served at a time.
2. Every changeover gets its full duration.
3. A turn that has started gets its minimum.
4. A phase with someone waiting is never skipped.
5. Planned turns and changeovers add up exactly to the cycle.
6. No turn can keep the others waiting forever, however busy it is.
7. More load never means a shorter cycle, and a busier phase never gets less of the time above the minimums.
