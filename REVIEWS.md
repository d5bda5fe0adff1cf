# Reviews

## 2027-01-09, second review, at 6ef7f57
**One bug found.** Five more gaps are for the owner to decide. "The bridge" and its traffic are as in the review below.

### Bug: with a lost queue and a generous `longest_cycle`, a short rush never wears off
**Input.** Make the bridge with a `longest_cycle` of 24h, and call `lose("west", 20, 0s)`, as README.md advises for a queue with no detector. From 0s, one arrives in east every 2s for 10 minutes, and then one every 20s. So after the rush, east's true load is 0.1 and the total is 0.3.

**The right answer.** Once the rush has cleared, the plan should go back to what a load of 0.3 calls for, which is a cycle of about 87s. SPEC.md has the cycle follow the load, and README.md has a load averaged over about three cycles. tests/traffic.tests asks that "a short rush is soon forgotten, however long a cycle is allowed", with 24h and `forever` among its limits.

**What it did.** East was empty at 870s, and west then had a turn of 14,595s, and soon another of 17,003s. That goes on: west has a turn of over 4 hours about every 5 hours, and `load(0)` swings between 0.10 and 0.92. It was the same on day 60. These are for day 7:

| Run | East's mean wait | East's longest wait | West's longest turn |
|-|-|-|-|
| as above | 8,020s | 16,648s | 16,619s |
| without the rush on day 1 | 34s | 67s | 38s |
| with a `longest_cycle` of 150s | 34s | 67s | 38s |
| with a working detector on west, at the same 20% | 20s | 41s | 11s |

- With `forever`, west is told to keep its turn for 6,171 years, and east isn't served again. That's against NOTES.md's rule 6, in all but the letter.
- With west lost at 50% and one in east every 10s, a limit of 2h is enough. East's mean wait on day 7 is 1,632s, against 74s without the rush. In the seven mixes of load that I tried, every limit of 1h or less recovered.
- Each single answer follows the rules in README.md and NOTES.md, so comparing with a slow model doesn't show it.

### For the owner to decide, worst first
1. **A shared queue that's blocked in one phase may never get its other phase.** Take the phases [ahead, turn], [turn] and [side], timed as on the bridge, with a stall time of 5s. One comes to ahead every 4s and one to turn every minute, and turn can only move in its own phase, as with a filter arrow. With nobody on the side road, phase 0 rests for the whole hour and all 60 are left in turn, though it's hurried on every tick. No ending ever lists it as stalled. With one on the side road every 2 minutes, the longest wait in turn is 144s. That follows the rule for rests, but README.md says that "a phase is sure of its turn", and that one with someone waiting "has a turn within one round". Should a stalled queue count as held up if another phase has it?
2. **A detector that flickers can keep a queue waiting for good.** One arrives in east every 2s, and one in west at 20s. Every 10s, west is recounted as 0 and then as 1 at the same time. Each flicker starts the turn's clock again, so west is still waiting an hour later. Without the flicker it waits 33s. Should the clock survive a short dropout?
3. **A missed arrival ends a program that's copied from README.md.** In the bus example, add a departure from west at 41s, for a car whose arrival was missed. The next `hurry` is refused with `:nobody_waiting`, and the program exits with west still green. No example catches that, and the section on miscounts doesn't mention missed arrivals. Missing 1% of them in a day of light traffic had 78 departures refused. An arrival that's stamped 1 ms before the latest `advance` is refused too, and if that's ignored, its phase is skipped until another comes. Should the examples show what to do with a refusal?
4. **A blocked queue never stalls while people keep joining it.** Give the bridge a stall time of 5s, and let nobody leave east. One arrives in west every 4s. If one joins east every 4s, east is planned 60s of each 150s, and west has 215 waiting after an hour. If one joins every 6s, east stalls and west has 2. Should an arrival put off a stall?
5. **`advance` can take time in proportion to the served phase's queues, while someone is held up.** With a stall time, one arrival in each of 100,000 queues and an `advance` after each takes 209s, against 6 ms without one. Emptying them in order takes 43s even without one. I don't count it as a bug, since a call is about 2 ms at that size, and 1,000 queues take 12 ms in all. But the test "many busy queues don't make each call slow" has that size, and only covers a rest.

### What was tried
All of it was run from separate programs that add the package with `stet add`.
- A second model, in Python, of the rules in README.md, NOTES.md and the tickets. On 5,000 random layouts of 600 steps each, it agreed with all 1.3 million pieces of advice, and with every usage, load and plan.
- Week-long runs with a lost queue, with and without a rush, at limits from 150s to 24h.
- A machine with six tools and jobs of random length, which only calls `advance` between jobs. Over 30 days at loads of 0.5 and 0.8, no backlog built up, and the mean total of `load` was within 0.05 of the truth.
- A caller that only recounts every second, and never reports an arrival or a departure. Its mean waits were within 1s of one that does.
- A caller on `Clock.monotonic()`, and a copy of a controller, which stays apart from the original.
- `stet release` passes on a fresh clone, and the demo runs.

## 2027-01-09, at 10f3eaf
**No bug found in the code.** Four documented gaps can hurt a user, and are for the owner to decide.

"The bridge" is README.md's: east and west, each with a minimum of 8s, a changeover of 15s and a gap of 3s, and a longest cycle of 150s. One vehicle leaves every 2s of green, and `advance` is called every second.

### For the owner to decide, worst first
1. **Hurrying buses as README.md advises can jam a two-way bridge for good.** Start with 20 waiting on each side, and add one to each side every 7s for 4 hours. Every 40th is a bus.

   | `hurry` is called | Left waiting, east and west | Longest wait of a bus that left |
   |-|-|-|
   | never | 2 and 5 | 130s |
   | on every tick until the bus has left, as README.md advises | 810 and 802, and growing | 92 minutes |
   | once, when the bus arrives | 5 and 4 | 128s |
   | on every tick while the bus is among the first four | 2 and 5 | 130s |

   Once both queues hold a bus, every turn is cut to its minimum. The queues then grow, so they always hold a bus. It also happened from empty queues in one of three random runs, at 600 vehicles and 12 buses an hour each way. Each answer follows the ticket, and README.md says that the other phases' queues can grow. It doesn't say that the buses suffer too, or that the jam sustains itself. tests/buses.tests only has buses on one road. Should the advice change, or should hurrying have a limit?
2. **A lost queue gets less than its assumed share when another phase is overloaded.** On the bridge, east has 1,200 vehicles an hour. West has 500, and is lost with its true load of 28%. West is planned 30s of each 150s, which is 20%, and has 573 waiting after 4 hours. With a working detector it has 20, because its backlog raises its load. Nothing in the answers shows the lost queue's backlog. Should an assumed share be guaranteed?
3. **README.md's recount example strands a blocked queue if it's copied as it stands.** Give the bridge a stall time of 5s. Two arrive in east and one in west at 0s, and nobody can leave. East stalls at 23s, and the example's `true_count` answers 0. With no new arrival, east has had no turn an hour later. A comment in the example warns of this. Should the example's answer be a safe one?
4. **Batches make `load` report an overload that isn't there.** Give each side of the bridge 200 vehicles at once every 30 minutes, which is a total load of 0.44. Every batch clears before the next, but the total of `load` reaches 1.82. README.md says so in bold, but an alarm that's built on `load` would be false.

### Two slips in README.md, corrected in the next commit
- It said that a lost queue's phase gets its planned time in every round. With east lost at 0s and west hurried at 1s, east gets 8s of its 15.5s, as the ticket requires.
- Its list of what a bus may wait for left out the minimum of an empty phase that a changeover already leads to. A bus that's hurried in west at 1s waits until 38s, while the empty east has its turn from 15s to 23s.

### What was tried
All of it was run from a separate program that imports the package.
- README.md's three examples print what it shows.
- 60,000 random layouts had 400 steps each of random reports. They had shared, repeated and oddly named queues, changeovers of zero, many ties, recounts of a billion, and times from microseconds to thousands of years. In 15 million checks, advice stood until just before its `until`, a caller wasn't woken for nothing (`:start` apart), and an extra `advance` changed no answer. Nothing panicked, and loads stayed from 0 to 1.
- Four-hour rushes had buses on one side and on both, and lost, blocked and shared queues, from light traffic to overload.
- A whole round of busy phases takes 10 ms with 1,000 phases, and 1.2s with 10,000.
- Each rule that README.md calls proved was read against its claims, and each is backed by them.
