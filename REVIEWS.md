# Reviews

## 2027-01-09, at 10f3eaf
**No bug found in the code.** Four documented gaps can hurt a user, and are for the owner to decide.

"The bridge" is README.md's: east and west, each with a minimum of 8s, a changeover of 15s and a gap of 3s, and a longest cycle of 150s. One vehicle leaves every 2s of green, and `advance` is called every second.

### For the owner to decide, worst first
1. **Hurrying buses as README.md advises can jam a two-way bridge for good.** Start with 20 waiting on each side, and add one to each side every 7s for 4 hours. Every 40th is a bus.

   | `hurry` is called | Left waiting, east and west | Longest wait of a bus that left |
   |-|-|-|
   | never | 2 and 5 | 130s |
   | on every tick until the bus has left, as README.md advises | 810 and 802, and growing | 92 minutes |
   | once, when the bus arrives | 5 and 4 | 128s |
   | on every tick while the bus is among the first four | 2 and 5 | 130s |

   Once both queues hold a bus, every turn is cut to its minimum. The queues then grow, so they always hold a bus. It also happened from empty queues in one of three random runs, at 600 vehicles and 12 buses an hour each way. Each answer follows the ticket, and README.md says that the other phases' queues can grow. It doesn't say that the buses suffer too, or that the jam sustains itself. tests/buses.tests only has buses on one road. Should the advice change, or should hurrying have a limit?
2. **A lost queue gets less than its assumed share when another phase is overloaded.** On the bridge, east has 1,200 vehicles an hour. West has 500, and is lost with its true load of 28%. West is planned 30s of each 150s, which is 20%, and has 573 waiting after 4 hours. With a working detector it has 20, because its backlog raises its load. Nothing in the answers shows the lost queue's backlog. Should an assumed share be guaranteed?
3. **README.md's recount example strands a blocked queue if it's copied as it stands.** Give the bridge a stall time of 5s. Two arrive in east and one in west at 0s, and nobody can leave. East stalls at 23s, and the example's `true_count` answers 0. With no new arrival, east has had no turn an hour later. A comment in the example warns of this. Should the example's answer be a safe one?
4. **Batches make `load` report an overload that isn't there.** Give each side of the bridge 200 vehicles at once every 30 minutes, which is a total load of 0.44. Every batch clears before the next, but the total of `load` reaches 1.82. README.md says so in bold, but an alarm that's built on `load` would be false.

### Two slips in README.md, corrected in the next commit
- It said that a lost queue's phase gets its planned time in every round. With east lost at 0s and west hurried at 1s, east gets 8s of its 15.5s, as the ticket requires.
- Its list of what a bus may wait for left out the minimum of an empty phase that a changeover already leads to. A bus that's hurried in west at 1s waits until 38s, while the empty east has its turn from 15s to 23s.

### What was tried
All of it was run from a separate program that imports the package.
- README.md's three examples print what it shows.
- 60,000 random layouts had 400 steps each of random reports. They had shared, repeated and oddly named queues, changeovers of zero, many ties, recounts of a billion, and times from microseconds to thousands of years. In 15 million checks, advice stood until just before its `until`, a caller wasn't woken for nothing (`:start` apart), and an extra `advance` changed no answer. Nothing panicked, and loads stayed from 0 to 1.
- Four-hour rushes had buses on one side and on both, and lost, blocked and shared queues, from light traffic to overload.
- A whole round of busy phases takes 10 ms with 1,000 phases, and 1.2s with 10,000.
- Each rule that README.md calls proved was read against its claims, and each is backed by them.
