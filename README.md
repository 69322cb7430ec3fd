# holepool
A pool for large numbers of equal-sized objects that come and go, such as a game's bullets or a server's connections. It carves one byte region into slots, and returns a handle for each object. Once the object is destroyed, its handle is refused, whatever takes the slot. Runs of empty slots store their own lengths, so a walk jumps over them, and costs time for each survivor and not for each slot.

Add it to a program with `stet add PATH/TO/THIS/FOLDER games/holepool`.

```stet
import games/holepool { Pool }

fn main() {
  // Room for 1,000 sparks of 16 bytes. The first four bytes count the frames that one has left.
  var sparks = Pool.with_capacity(1000, 16)
  brief = sparks.create()
  lasting = sparks.create()
  if edit sparks.get(brief) is some(bytes) { bytes.store_le32(0, 1) }
  if edit sparks.get(lasting) is some(bytes) { bytes.store_le32(0, 60) }

  // One frame: age each spark, and destroy those that have burned out.
  sparks.retain((_, edit bytes) => {
    frames_left = bytes.load_le32(0) - 1
    bytes.store_le32(0, frames_left)
    frames_left > 0
  })

  _ = sparks.create()  // This takes the slot that brief had.
  Console.print("{sparks.size} {sparks.has(brief)} {sparks.has(lasting)}")  // 2 false true
}
```

| Call | What it does |
|-|-|
| `Pool(region, object_size)` | Makes a pool in a `List<u8>` of yours, which needn't be zeroed. `region_size(capacity, object_size)` says how large to make it. |
| `Pool.with_capacity(capacity, object_size)` | Allocates the region too. |
| `create()` | Returns the handle of a new object, whose bytes are 0. Holes are filled before untouched space. It fails with `Full` if every slot is live or retired. |
| `get(handle)` | Returns the object's bytes, which you can change in place, or none if the handle is stale. |
| `has(handle)` | Says whether the object is still alive. |
| `destroy(handle)` | Destroys the object, or returns false if the handle is stale. |
| `clear()` | Destroys every object and ends every walk, so that the next level starts afresh in the same memory. |
| `each(visit)` | Reads every object, in the order of their slots. |
| `retain(keep)` | Lets you change every object, and destroys those for which `keep` returns false. |
| `cursor()`, `next(edit cursor)` | Walks while you create and destroy any objects. One that's created on the way may or may not be visited. |
| `save(edit buffer)` | Replaces what your `List<u8>` holds by a save of the pool. |
| `restore(bytes)` | Replaces all that the pool holds by a save, or fails with a `RestoreError` and changes nothing. |
| `size`, `retired`, `capacity()`, `object_size()` | Count the live objects, the retired slots, all the slots, and an object's bytes. |
| `handle.bits()`, `Handle.from_bits(n)` | Convert a handle to a u64 and back, so that an object can hold one. The low 32 bits are `handle.slot`, and the high 32 are `handle.generation`. 0 is never an object's handle. |

demo/main.stet is a longer example, with a cursor and with objects that refer to each other.

## More to read
- [Saving and restoring](docs/saves.md) has an example of a rollback, the reasons that a restore can be refused, and the layout of a save.
- [Limits](docs/limits.md) covers memory, retirement, what a clear leaves, and mixing up two pools.
- [Ruling out panics](docs/panics.md) shows how to use the pool under `must not panic`, with `suits` and `out_of_restores`.
- [Speed](docs/speed.md) says how walks work, and has the measured times.

## What's proved, and what's only tested
These rules are proved for pools of any size, whatever the region held at first. A handle is *accepted* if `has` returns true. A *hole* is a slot that has had an object, and is free for another. terms.stet defines the words that the claims use, and proved.stet has the rules that span many calls.

"Never" and "for ever" hold through any number of clears, but not across a restore. That can bring back a destroyed object or a retired slot, and make `create` repeat a handle.

**Handles and bytes**
- `create` returns a handle that's accepted, that the pool has never returned before, and whose bytes are 0.
- `destroy` returns true exactly when its handle was accepted. Once an object is destroyed, by `destroy`, `retain` or `clear`, its handle is refused for ever.
- Creating an object, destroying one, or writing a byte of one through `get` leaves every other handle finding what it did, with the same bytes. A `create` that fails, or a `destroy` that returns false, changes nothing.

**Slots**
- `with_capacity` makes just the slots that you ask for. `Pool(region, object_size)` makes all that fit by `region_size`, and at least one for every `max(object_size, 16) + 8` bytes.
- `create` only uses untouched space if there's no hole, and fails exactly when every slot is live or retired. `size` and `retired` count those slots.
- A slot is retired exactly when the object with its last generation is destroyed, and is never used again.
- Both ends of every run of empty slots store its length. The pool's other records of where its holes, retired slots and live objects lie are right too.

**Walks**
- A cursor's step returns only an accepted handle, moves forward, and stays within the slots that were touched when the walk began. Whatever is created and destroyed between steps, the walk ends and stays ended. It visits each survivor exactly once, and any other object at most once.
- A clear or a restore ends every walk that the pool had begun. Those cursors return none from then on and don't panic, whatever else is changed, cleared or restored.
- `each` and `retain` visit only live objects, each once, in the order of their slots. They fail just when the closure does, and visit none after that. If they succeed they've left none out. They end if the closure does.
- `retain` destroys just the objects that the closure refused, even if it then fails. The others, including one that it failed on, keep the bytes that the closure left, or their old ones if it didn't reach them.

**Clearing**
- After `clear`, `size` is 0 and no handle is accepted, so a walk finds nothing. The capacity, object size and last generation are as they were.
- Each live slot becomes a hole, or is retired if its object had the last generation. No other slot changes. All the other rules here still hold, so new objects are zeroed, and fill every slot that isn't retired.
- Two pools that differ only in their objects' bytes have identical saves once they're cleared.

**Saves**

Two pools are *alike* if they have the same object size, last generation, slots' states and generations, objects' bytes and order of holes. They then accept the same handles, and have the same `size` and `retired`.
- A pool's save can be restored into just those pools that have the same object size and last generation, and room for its touched slots. The restored pool and the saved one are then alike. What was stale or retired at the save stays so.
- Pools that are alike give the same answers to `create` and `destroy`, and stay alike through those, `clear` and a write of a byte through `get`. If their capacities differ, that holds until either is full.
- Pools that are alike have identical saves, whatever else their regions hold. A save takes at most 64 bytes, plus the live objects' bytes, plus 8 for each touched slot.
- If a restore succeeds, even from forged bytes, all the other rules here hold from then on. Saving at once gives those bytes back.
- A restore is refused for the first reason that applies, and then changes nothing. A save that's cut short, lengthened or changed in one byte is refused as damaged.

**Time and panics**
- `create`, `destroy`, `next`, `clear`, `save` and `restore` always end. The compiler checks that the first four don't allocate.
- `create`, `destroy` and `save` never panic. Nor does `next`, unless its cursor is from another pool that has touched more slots. [Ruling out panics](docs/panics.md) shows how to have your own release prove this.
- `clear` and `restore` never panic until a pool has had 2^63 - 1 of them in all, whatever bytes you restore. A new pool has had none, each clear or accepted restore counts as one, and nothing else counts. With any lower limit, `stet prove` fails.
- Whatever was destroyed, a cursor's step lists at most one batch. For that it makes at most 33 jumps, lists at most 1,025 masks, and asks the summary at most once. The summary has at most five levels.

**Where the proofs stop**
- The claims on `each` and `retain` are about their calls of `show` and `ask`, two helpers that call the closure. proofs/closures.stet proves that those call it once with the object, keep what it writes, and pass on its answer or failure.
- The rules for `each` and `retain` are proved for the closures in this project, which include ones that fail, write and refuse any objects. Your own claims can use the rules that don't depend on the closure, such as that `retain` revives no handle, but not which objects your closure keeps.
- Nothing is claimed of whether a walk visits an object that's created during it.
- Running out of memory isn't counted as a panic.

**Only tested**
- That holes are filled in the same order as by a plain pool. tests/plain.tests compares the two, handle for handle. tests/model.tests checks the spec's rules against a plain list of slots, on generated steps and by searching the states of small pools.
- That a restored pool stays like the saved one through `retain`, and that its walks visit the same objects of those created on the way.
- That a save's bytes are laid out as the table in docs/saves.md says. tests/saves.tests has a sample, and tests/forgery.tests writes saves from the table alone.
- That a program that follows docs/panics.md is released. test/callers.sh adds the package to a new program, and releases each example here and in docs/ as it's written, and a caller of every method.
- That the time to save, restore and clear doesn't depend on the capacity, which test/scale.stet checks. The memory that saving and restoring use is neither proved nor measured by a test, though headers that claim billions of slots are tried.
- Constant time, beyond those limits on a step, and that `each` and `retain` take time for each survivor and not for each slot. test/scale.stet runs the worst shapes on two million slots, where a search would take hours. Other tests check that a walk doesn't look inside a long run, and that one step lists only so much. The times in docs/speed.md are only measured.

Slot numbers that are read from the region are still checked at run time. slow/wrap.stet, which is run by hand, uses up all 2^32 - 1 generations of a slot.
