# holepool
A pool for large numbers of equal-sized objects that come and go, such as a game's bullets or a server's connections. It carves one byte region into slots, and returns a handle for each object. Once the object is destroyed, its handle is refused, whatever takes the slot. Runs of empty slots store their own lengths, so a walk jumps over them, and costs time for each survivor and not for each slot.

Add it to a program with `stet add PATH/TO/THIS/FOLDER games/holepool`.

```stet
import games/holepool { Pool }

fn main() {
  // Room for 1,000 sparks of 16 bytes. The first four bytes count the frames that one has left.
  var sparks = Pool.with_capacity(1000, 16)
  brief = sparks.create()
  lasting = sparks.create()
  if edit sparks.get(brief) is some(bytes) { bytes.store_le32(0, 1) }
  if edit sparks.get(lasting) is some(bytes) { bytes.store_le32(0, 60) }

  // One frame: age each spark, and destroy those that have burned out.
  sparks.retain((_, edit bytes) => {
    frames_left = bytes.load_le32(0) - 1
    bytes.store_le32(0, frames_left)
    frames_left > 0
  })

  _ = sparks.create()  // This takes the slot that brief had.
  Console.print("{sparks.size} {sparks.has(brief)} {sparks.has(lasting)}")  // 2 false true
}
```

| Call | What it does |
|-|-|
| `Pool(region, object_size)` | Makes a pool in a `List<u8>` of yours, which needn't be zeroed. `region_size(capacity, object_size)` says how large to make it. |
| `Pool.with_capacity(capacity, object_size)` | Allocates the region too. |
| `create()` | Returns the handle of a new object, whose bytes are 0. Holes are filled before untouched space. It fails with `Full` if every slot is live or retired. |
| `get(handle)` | Returns the object's bytes, which you can change in place, or none if the handle is stale. |
| `has(handle)` | Says whether the object is still alive. |
| `destroy(handle)` | Destroys the object, or returns false if the handle is stale. |
| `clear()` | Destroys every object and ends every walk, so that the next level starts afresh in the same memory. |
| `each(visit)` | Reads every object, in the order of their slots. |
| `retain(keep)` | Lets you change every object, and destroys those for which `keep` returns false. |
| `cursor()`, `next(edit cursor)` | Walks while you create and destroy any objects. One that's created on the way may or may not be visited. |
| `save(edit buffer)` | Replaces what your `List<u8>` holds by a save of the pool. |
| `restore(bytes)` | Replaces all that the pool holds by a save, or fails with a `RestoreError` and changes nothing. |
| `size`, `retired`, `capacity()`, `object_size()` | Count the live objects, the retired slots, all the slots, and an object's bytes. |
| `handle.bits()`, `Handle.from_bits(n)` | Convert a handle to a u64 and back, so that an object can hold one. The low 32 bits are `handle.slot`, and the high 32 are `handle.generation`. 0 is never an object's handle. |

demo/main.stet is a longer example, with a cursor and with objects that refer to each other.

- **Memory.** A slot takes its object's size, or 16 bytes if that's more, plus 4 bytes and a bit. Beside the region, both constructors allocate a summary of about 8 bytes for each 4,096 slots. A pool can have up to 2^32 - 1 slots. It never grows, but you can restore its save into a larger one.
- **Retirement.** A slot can be used 2^32 - 1 times, and then stays empty, since its generation would wrap. A loop that does nothing but reuse one slot gets there in about a minute. Both constructors take a lower `last_generation`, for handles that have to fit in fewer bits. You pack those yourself, since `bits()` always needs more than 32. A pool then wears out sooner: it's `Full` for good after `capacity * last_generation` objects.
- **Clearing.** `clear` can't be refused, and doesn't allocate. It's like destroying each object: the old handles stay refused, and a slot that has used up its generations is retired. So the pool then takes `capacity() - retired` objects, which is all of its capacity unless a slot has worn out. The slots stay touched and keep their generations, so a later save still needs a pool with room for them. The old bytes can't be reached, but aren't wiped from memory until a slot is reused.
- **One pool.** Nothing ties a handle or a cursor to its pool. New pools all give out the same handles, so one that's used with the wrong pool is likely to find an unrelated object, and can destroy it. `next` can panic if that pool has touched fewer slots than the cursor's own had when the walk began. A copy counts as another pool, so if you go back to one, drop the handles and cursors that you got after it was made.

## Saving and restoring
A save can go to disk or to another player, or be kept for a rollback.

```stet
import games/holepool { Pool }

fn main() {
  var world = Pool.with_capacity(1000, 16), checkpoint = List<u8>()
  ship = world.create()
  world.save(edit checkpoint)

  // Run ahead on a guess at the other player's input: they fire, and hit.
  _ = world.create()
  _ = world.destroy(ship)

  // Their real input arrives, and the shot misses. Go back, and replay the frame.
  world.restore(checkpoint)
  shot = world.create()
  Console.print("{world.size} {world.has(ship)} {world.has(shot)}")  // 2 true true
}
```

- **A restored pool carries on as the saved one would have.** Its objects have their handles and bytes again, and with the same capacity, the same calls give the same answers. With another, creates and destroys give the same handles until either pool is full. The pool keeps its own region and capacity.
- **Drop the handles that you got after the save.** Restoring is the one thing that undoes a destroy, a clear or a retirement. Those handles are refused at first, but a replay gives them out again, perhaps for other objects. Likewise, if the save came from another pool, drop all of this pool's old handles.
- **Walks end.** Every cursor that the pool began before the restore returns none from then on.
- **A save is small.** It takes at most 64 bytes, plus the live objects' bytes, plus 8 for each touched slot, which is one that has had an object. It holds none of a destroyed or cleared object's bytes, or of what the region held at first. `save` only allocates if your buffer is too small. `restore` allocates a byte for each of the save's touched slots while it checks them.

A restore is refused for the first of these reasons that applies.

| `RestoreError` | Why |
|-|-|
| `:damaged` | The bytes aren't a save of a known version. That covers one that's cut short, lengthened or changed in any one byte, and a forgery of a pool that breaks a rule. |
| `:mismatched` | Its object size or last generation differs from this pool's. |
| `:too_small` | It has more touched slots than this pool's capacity. |

Any bytes are safe to restore. But the checksum isn't a signature, so a forger can send any pool that keeps the rules, with any bytes in its objects.

### The format
This is version 1. Every number is unsigned and little-endian, and there's no padding.

| Bytes | What they hold |
|-|-|
| 4 | `HOLE`, in ASCII. |
| 4 | The version, 1. |
| 8 | The object size, S, which is at most 2^56. |
| 4 | The last generation, which is at least 1. |
| 4 | The number of touched slots, T. They're the slots from 0 to T - 1. |
| 4 | The number of live objects, L. |
| 4 | The number of runs that have a hole, R. A run is all the touched slots between one live slot and the next, or an end. |
| 4 × T | Each slot's generation. A live slot's is from 1 to the last. A hole has that of its latest object, which is below the last, and a retired slot has 0. |
| 8 × ⌈T / 64⌉ | A bit for each slot, lowest first, which is set if it's live. Bits from T on are 0. |
| 4 × R | The first slot of each run that has a hole, once each, in the order that they'll be used. `create` takes the last hole of the first run. |
| S × L | The live objects' bytes, in the order of their slots. |
| 4 | The CRC-32 of all the bytes before it, as in gzip and PNG. |

## Ruling out panics
Begin a module with `must not panic`, and your release proves that nothing in it can panic, including the pool's code that it calls. There you can use `create`, `destroy`, `get`, `has`, `save` and all three kinds of walk. Make, clear and restore the pool in another module, which that one doesn't import.

```stet
// src/frame.stet
must not panic

import games/holepool { Handle, Pool }

pub fn spawn(edit pool: Pool) -> Handle? {
  pool.create() catch _ { none }
}

pub fn checkpoint(pool: Pool, edit save: List<u8>) { pool.save(edit save) }

pub fn kill_all_but(edit pool: Pool, spared: Handle) {
  var cursor = pool.cursor()
  while pool.next(edit cursor) is some(handle) {
    invariant pool.suits(cursor)

    if handle != spared { _ = pool.destroy(handle) }
  }
}
```

```stet
// src/main.stet
import games/holepool { Pool }
import ./frame

fn roll_back(edit pool: Pool, save: [u8]) {
  claim never panics except [holepool.out_of_restores]

  pool.restore(save)
}

fn main() {
  var pool = Pool.with_capacity(4, 4), save = List<u8>()
  ship = frame.spawn(edit pool) else return
  shot = frame.spawn(edit pool) else return
  frame.checkpoint(pool, edit save)
  frame.kill_all_but(edit pool, ship)
  Console.print("{pool.has(ship)} {pool.has(shot)}")  // true false
  roll_back(edit pool, save)
  Console.print("{pool.has(ship)} {pool.has(shot)}")  // true true
}
```

- **The release promises** that no call into frame.stet panics, whatever the pool holds. It also promises that `roll_back` can only panic by `out_of_restores`, whatever bytes it's given. The same claim works for `clear`.
- **It doesn't promise** anything of the rest of main.stet, or that memory won't run out, which can stop `save` or `restore`. Nor does it show that your loops end.
- **`must not panic` refuses `clear` and `restore`,** since a pool that has had 2^63 - 1 of them in all panics at the next, by `out_of_restores`. At one each nanosecond, that takes 292 years. It refuses `with_capacity` and `Pool(region, …)` too, which panic on sizes that are too large.
- **You have to show that a cursor suits its pool,** since stepping one from another pool can panic. That's what the `invariant` above says. A function that's passed a cursor says `proved require pool.suits(cursor)`, and its callers prove that. A cursor stops suiting its pool at a clear or a restore, so begin a new one then.

## Speed
Creating, destroying and stepping take constant time, even across a mix of holes and retired slots, and whatever was destroyed between two steps of a cursor. One that's left deep inside a run gets out by a summary of the masks, which has at most five levels.

A walk jumps over a run to the next live object, and then lists a batch of up to about 500 that follow it, from a mask with a bit for each slot. In a pool that's nearly empty, a walk just jumps from each object to the next, and a cursor lists 32 at a time.

So most steps are very short, and one in each batch is longer. bench/steps.stet times the longest, on 1,000,000 slots of 32 bytes. It took up to 5 microseconds with 1 slot in 128 to 250 live, and 3 with 1 in 1,024. Those are medians of repeated walks, so a cold cache adds to them. The step after 5,000,000 objects were destroyed took 2.

bench/main.stet gave these times on a shared Xeon, in nanoseconds for each live object of 32 bytes. They vary by a factor of two or more from run to run, and the larger pool mostly waits for memory.

| Slots | Live | `each` | A cursor and `get` | A plain walk that tests every slot | `destroy` and `create` |
|-:|-:|-:|-:|-:|-:|
| 10,000 | 10,000 | 0.8 | 2.2 | 1.4 | 21 |
| 10,000 | 100 | 5.0 | 6.2 | 60 | 21 |
| 1,000,000 | 1,000,000 | 2.4 | 2.8 | 3.7 | 88 |
| 1,000,000 | 100,000 | 5.4 | 5.6 | 33 | 35 |
| 1,000,000 | 10 | 2.0 | 7.3 | 42,000 | 21 |

bench/frames.stet times a game's frame loop, in which waves of 32-byte objects fill three quarters of the pool and then die away. It took 0.7 s for 600 frames of 1,000,000 slots, with a peak of 29 MB, and 0.2 s for 30,000 frames of 10,000 slots.

Walks are tuned for many objects. A cursor holds its batch, so it takes 2.7 KB, and about 20 ns to start. Listing costs the most for each object when about 1 slot in 100 to 250 is live.

Saving and restoring take time for the save's bytes and the touched slots, and not for the capacity. bench/saves.stet gave these medians, in microseconds, with objects of 32 bytes that were destroyed in a random order. A half-empty pool is the slowest, since it has the most runs, and each may miss the cache.

| Slots | Touched | Live | The save's bytes | `save` | `restore` |
|-:|-:|-:|-:|-:|-:|
| 1,000 | 1,000 | 1,000 | 36,164 | 5 | 14 |
| 10,000,000 | 1,000 | 1,000 | 36,164 | 4 | 13 |
| 10,000 | 10,000 | 10,000 | 361,292 | 45 | 130 |
| 10,000 | 10,000 | 5,000 | 211,252 | 120 | 270 |
| 1,000,000 | 1,000,000 | 1,000,000 | 36,125,036 | 10,000 | 16,000 |
| 1,000,000 | 1,000,000 | 500,000 | 21,124,480 | 57,000 | 39,000 |
| 1,000,000 | 1,000,000 | 10,000 | 4,484,600 | 2,500 | 7,400 |

Clearing writes a bit for each touched slot. Once any slot has reached its last generation, it reads their generations too. bench/clear.stet gave these medians, in microseconds, with an object of 32 bytes in every touched slot.

| Slots | Touched | `clear` | `clear`, retiring every slot | A `retain` that keeps nothing |
|-:|-:|-:|-:|-:|
| 1,000 | 1,000 | under 1 | 3 | 26 |
| 10,000,000 | 1,000 | under 1 | 3 | 26 |
| 10,000 | 10,000 | under 1 | 28 | 240 |
| 1,000,000 | 1,000,000 | 19 | 2,800 | 28,000 |

## What's proved, and what's only tested
These rules are proved for pools of any size, whatever the region held at first. A handle is *accepted* if `has` returns true. A *hole* is a slot that has had an object, and is free for another. terms.stet defines the words that the claims use, and proved.stet has the rules that span many calls.

"Never" and "for ever" hold through any number of clears, but not across a restore. That can bring back a destroyed object or a retired slot, and make `create` repeat a handle.

**Handles and bytes**
- `create` returns a handle that's accepted, that the pool has never returned before, and whose bytes are 0.
- `destroy` returns true exactly when its handle was accepted. Once an object is destroyed, by `destroy`, `retain` or `clear`, its handle is refused for ever.
- Creating an object, destroying one, or writing a byte of one through `get` leaves every other handle finding what it did, with the same bytes. A `create` that fails, or a `destroy` that returns false, changes nothing.

**Slots**
- `with_capacity` makes just the slots that you ask for. `Pool(region, object_size)` makes all that fit by `region_size`, and at least one for every `max(object_size, 16) + 8` bytes.
- `create` only uses untouched space if there's no hole, and fails exactly when every slot is live or retired. `size` and `retired` count those slots.
- A slot is retired exactly when the object with its last generation is destroyed, and is never used again.
- Both ends of every run of empty slots store its length. The pool's other records of where its holes, retired slots and live objects lie are right too.

**Walks**
- A cursor's step returns only an accepted handle, moves forward, and stays within the slots that were touched when the walk began. Whatever is created and destroyed between steps, the walk ends and stays ended. It visits each survivor exactly once, and any other object at most once.
- A clear or a restore ends every walk that the pool had begun. Those cursors return none from then on and don't panic, whatever else is changed, cleared or restored.
- `each` and `retain` visit only live objects, each once, in the order of their slots. They fail just when the closure does, and visit none after that. If they succeed they've left none out. They end if the closure does.
- `retain` destroys just the objects that the closure refused, even if it then fails. The others, including one that it failed on, keep the bytes that the closure left, or their old ones if it didn't reach them.

**Clearing**
- After `clear`, `size` is 0 and no handle is accepted, so a walk finds nothing. The capacity, object size and last generation are as they were.
- Each live slot becomes a hole, or is retired if its object had the last generation. No other slot changes. All the other rules here still hold, so new objects are zeroed, and fill every slot that isn't retired.
- Two pools that differ only in their objects' bytes have identical saves once they're cleared.

**Saves**

Two pools are *alike* if they have the same object size, last generation, slots' states and generations, objects' bytes and order of holes. They then accept the same handles, and have the same `size` and `retired`.
- A pool's save can be restored into just those pools that have the same object size and last generation, and room for its touched slots. The restored pool and the saved one are then alike. What was stale or retired at the save stays so.
- Pools that are alike give the same answers to `create` and `destroy`, and stay alike through those, `clear` and a write of a byte through `get`. If their capacities differ, that holds until either is full.
- Pools that are alike have identical saves, whatever else their regions hold. A save keeps to the size above.
- If a restore succeeds, even from forged bytes, all the other rules here hold from then on. Saving at once gives those bytes back.
- A restore is refused for the first reason that applies, and then changes nothing. A save that's cut short, lengthened or changed in one byte is refused as damaged.

**Time and panics**
- `create`, `destroy`, `next`, `clear`, `save` and `restore` always end. The compiler checks that the first four don't allocate.
- `create`, `destroy` and `save` never panic. Nor does `next`, unless its cursor is from another pool that has touched more slots. "Ruling out panics" shows how to have your own release prove this.
- `clear` and `restore` never panic until a pool has had 2^63 - 1 of them in all, whatever bytes you restore. A new pool has had none, each clear or accepted restore counts as one, and nothing else counts. With any lower limit, `stet prove` fails.
- Whatever was destroyed, a cursor's step lists at most one batch. For that it makes at most 33 jumps, lists at most 1,025 masks, and asks the summary at most once. The summary has at most five levels.

**Where the proofs stop**
- The claims on `each` and `retain` are about their calls of `show` and `ask`, two helpers that call the closure. proofs/closures.stet proves that those call it once with the object, keep what it writes, and pass on its answer or failure.
- The rules for `each` and `retain` are proved for the closures in this project, which include ones that fail, write and refuse any objects. Your own claims can use the rules that don't depend on the closure, such as that `retain` revives no handle, but not which objects your closure keeps.
- Nothing is claimed of whether a walk visits an object that's created during it.
- Running out of memory isn't counted as a panic.

**Only tested**
- That holes are filled in the same order as by a plain pool. tests/plain.tests compares the two, handle for handle. tests/model.tests checks the spec's rules against a plain list of slots, on generated steps and by searching the states of small pools.
- That a restored pool stays like the saved one through `retain`, and that its walks visit the same objects of those created on the way.
- That a save's bytes are laid out as the table says. tests/saves.tests has a sample, and tests/forgery.tests writes saves from the table alone.
- That a program that follows "Ruling out panics" is released. test/callers.sh adds the package to a new program, and releases each example on this page as it's written, and a caller of every method.
- That the time to save, restore and clear doesn't depend on the capacity, which test/scale.stet checks. The memory that saving and restoring use is neither proved nor measured by a test, though headers that claim billions of slots are tried.
- Constant time, beyond those limits on a step, and that `each` and `retain` take time for each survivor and not for each slot. test/scale.stet runs the worst shapes on two million slots, where a search would take hours. Other tests check that a walk doesn't look inside a long run, and that one step lists only so much. The times above are only measured.

Slot numbers that are read from the region are still checked at run time. slow/wrap.stet, which is run by hand, uses up all 2^32 - 1 generations of a slot.
