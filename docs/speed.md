# Speed
Creating, destroying and stepping take constant time, even across a mix of holes and retired slots, and whatever was destroyed between two steps of a cursor. One that's left deep inside a run gets out by a summary of the masks, which has at most five levels.

A walk jumps over a run to the next live object, and then lists a batch of up to about 500 that follow it, from a mask with a bit for each slot. In a pool that's nearly empty, a walk just jumps from each object to the next, and a cursor lists 32 at a time.

So most steps are very short, and one in each batch is longer. bench/steps.stet times the longest, on 1,000,000 slots of 32 bytes. It took up to 5 microseconds with 1 slot in 128 to 250 live, and 3 with 1 in 1,024. Those are medians of repeated walks, so a cold cache adds to them. The step after 5,000,000 objects were destroyed took 2.

bench/main.stet gave these times on a shared Xeon, in nanoseconds for each live object of 32 bytes. They vary by a factor of two or more from run to run, and the larger pool mostly waits for memory.

| Slots | Live | `each` | A cursor and `get` | A plain walk that tests every slot | `destroy` and `create` |
|-:|-:|-:|-:|-:|-:|
| 10,000 | 10,000 | 0.8 | 2.2 | 1.4 | 21 |
| 10,000 | 100 | 5.0 | 6.2 | 60 | 21 |
| 1,000,000 | 1,000,000 | 2.4 | 2.8 | 3.7 | 88 |
| 1,000,000 | 100,000 | 5.4 | 5.6 | 33 | 35 |
| 1,000,000 | 10 | 2.0 | 7.3 | 42,000 | 21 |

bench/frames.stet times a game's frame loop, in which waves of 32-byte objects fill three quarters of the pool and then die away. It took 0.7 s for 600 frames of 1,000,000 slots, with a peak of 29 MB, and 0.2 s for 30,000 frames of 10,000 slots.

Walks are tuned for many objects. A cursor holds its batch, so it takes 2.7 KB, and about 20 ns to start. Listing costs the most for each object when about 1 slot in 100 to 250 is live.

Saving and restoring take time for the save's bytes and the touched slots, and not for the capacity. bench/saves.stet gave these medians, in microseconds, with objects of 32 bytes that were destroyed in a random order. A half-empty pool is the slowest, since it has the most runs, and each may miss the cache.

| Slots | Touched | Live | The save's bytes | `save` | `restore` |
|-:|-:|-:|-:|-:|-:|
| 1,000 | 1,000 | 1,000 | 36,164 | 5 | 14 |
| 10,000,000 | 1,000 | 1,000 | 36,164 | 4 | 13 |
| 10,000 | 10,000 | 10,000 | 361,292 | 45 | 130 |
| 10,000 | 10,000 | 5,000 | 211,252 | 120 | 270 |
| 1,000,000 | 1,000,000 | 1,000,000 | 36,125,036 | 10,000 | 16,000 |
| 1,000,000 | 1,000,000 | 500,000 | 21,124,480 | 57,000 | 39,000 |
| 1,000,000 | 1,000,000 | 10,000 | 4,484,600 | 2,500 | 7,400 |

Clearing writes a bit for each touched slot. Once any slot has reached its last generation, it reads their generations too. bench/clear.stet gave these medians, in microseconds, with an object of 32 bytes in every touched slot.

| Slots | Touched | `clear` | `clear`, retiring every slot | A `retain` that keeps nothing |
|-:|-:|-:|-:|-:|
| 1,000 | 1,000 | under 1 | 3 | 26 |
| 10,000,000 | 1,000 | under 1 | 3 | 26 |
| 10,000 | 10,000 | under 1 | 28 | 240 |
| 1,000,000 | 1,000,000 | 19 | 2,800 | 28,000 |
