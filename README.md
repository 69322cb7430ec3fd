# holepool
holepool is a Stet package for programs that keep many objects of the same size, which come and go, such as a game's bullets or a server's connections. It keeps them all in one region of bytes, and gives you a *handle* for each. Once an object is destroyed, its handle is refused, even if a new object has taken its place.

Creating an object, destroying one and stepping to the next each take constant time, and never allocate. So visiting the survivors stays fast, however empty the pool becomes.

## Using it
Add the package to your program with `stet add PATH/TO/THIS/FOLDER games/holepool`. Then put this in src/main.stet, and run it with `stet run`.

```stet
import games/holepool { Pool }

fn main() {
  // Room for 1,000 sparks of 16 bytes. The first four bytes count the frames that one has left.
  var sparks = Pool.with_capacity(1000, 16)
  brief = sparks.create()
  lasting = sparks.create()
  if edit sparks.get(brief) is some(bytes) { bytes.store_le32(0, 1) }
  if edit sparks.get(lasting) is some(bytes) { bytes.store_le32(0, 60) }

  // One frame: age each spark, and destroy those that have burned out.
  sparks.retain((_, edit bytes) => {
    frames_left = bytes.load_le32(0) - 1
    bytes.store_le32(0, frames_left)
    frames_left > 0
  })

  _ = sparks.create()  // This takes the slot that brief had.
  Console.print("{sparks.size} {sparks.has(brief)} {sparks.has(lasting)}")  // 2 false true
}
```

It prints `2 false true`. The pool has two sparks, the brief one's handle is refused, and the lasting one's still works. [demo/main.stet](demo/main.stet) is a longer example, with a cursor and with objects that refer to each other.

## How a pool works
A pool has a fixed number of *slots*, and each can hold one object. A slot is always in one of four states.

- It's *untouched* until it gets its first object, and counts as *touched* from then on.
- It's *live* while it holds an object.
- It's a *hole* when its object is gone, and it's free for another. The pool fills holes before it uses untouched slots.
- It's *retired* when it has been used as often as it can be, which by default is 2^32 - 1 times. It then stays empty.

Each use of a slot has a number, its *generation*. A handle names a slot and a generation, which is how the pool knows that an old one is *stale*.

A *walk* visits the live objects in the order of their slots. Neighboring holes and retired slots form a *run*, which stores its own length, so that a walk can jump over it.

## The calls
| Call | What it does |
|-|-|
| `Pool.with_capacity(capacity, object_size)` | It makes a pool of that many slots, and allocates its region. |
| `Pool(region, object_size)` | It makes a pool in a `List<u8>` of yours, which needn't be zeroed. `region_size(capacity, object_size)` says how large to make that. |
| `create()` | It returns the handle of a new object, whose bytes are 0. It fails with `Full` if every slot is live or retired. |
| `get(handle)` | It returns the object's bytes, which you can change in place, or none if the handle is stale. |
| `has(handle)` | It says whether the object is still alive. |
| `destroy(handle)` | It destroys the object, or returns false if the handle is stale. |
| `each(visit)` | It lets you read every object, in the order of their slots. |
| `retain(keep)` | It lets you change every object, and destroys those for which `keep` returns false. |
| `cursor()`, `next(edit cursor)` | These walk a step at a time, so you can create and destroy any objects on the way. One that you create may or may not be visited. |
| `clear()` | It destroys every object and ends every walk, so that a game's next level starts afresh in the same memory. |
| `save(edit buffer)` | It replaces what your `List<u8>` holds by a save of the pool. |
| `restore(bytes)` | It replaces all that the pool holds by a save, or fails with a `RestoreError` and changes nothing. |
| `size`, `retired`, `capacity()`, `object_size()` | These count the live objects, the retired slots, all the slots, and an object's bytes. |
| `handle.bits()`, `Handle.from_bits(n)` | These convert a handle to a u64 and back, so that an object can hold one. The low 32 bits are `handle.slot`, and the high 32 are `handle.generation`. 0 is never an object's handle. |

There are two mistakes that the pool can't catch, and either can make a handle find the wrong object.

- Use a handle or a cursor only with the pool that it came from. A copy of a pool counts as another pool.
- After a restore, drop the handles that you got since the save was made, because the pool will give them out again.

## More to read
- [Saving and restoring](docs/saves.md) has an example of a rollback, the reasons that a restore can be refused, and the layout of a save.
- [Limits](docs/limits.md) covers memory, retirement, what a clear leaves, and mixing up two pools.
- [Ruling out panics](docs/panics.md) shows how to use the pool under `must not panic`, with `suits` and `out_of_restores`.
- [Speed](docs/speed.md) says how walks work, and has the measured times.

## What's proved, and what's only tested
In short, it's proved that a stale handle is refused, that an object keeps its bytes, that a walk visits each survivor once, and that a save restores exactly. Speed and memory are mostly only tested or measured.

The rules below are proved for pools of any size, whatever the region held at first. A handle is *accepted* if `has` returns true. "Never" and "for ever" hold through any number of clears, but not across a restore. That can bring back a destroyed object or a retired slot, and make `create` repeat a handle.

### Handles and bytes
- `create` returns a handle that's accepted, that the pool has never returned before, and whose bytes are 0.
- `destroy` returns true exactly when its handle was accepted. Once an object is destroyed, by `destroy`, `retain` or `clear`, its handle is refused for ever.
- Creating an object, destroying one, or writing a byte of one through `get` leaves every other handle finding what it did, with the same bytes. A `create` that fails, or a `destroy` that returns false, changes nothing.

### Slots
- `with_capacity` makes just the slots that you ask for. `Pool(region, object_size)` makes all that fit by `region_size`, and at least one for every `max(object_size, 16) + 8` bytes.
- `create` only uses untouched space if there's no hole, and fails exactly when every slot is live or retired. `size` and `retired` count those slots.
- A slot is retired exactly when the object with its last generation is destroyed, and is never used again.
- Both ends of every run of empty slots store its length. The pool's other records of where its holes, retired slots and live objects lie are right too.

### Walks
- A cursor's step returns only an accepted handle, moves forward, and stays within the slots that were touched when the walk began. Whatever is created and destroyed between steps, the walk ends and stays ended. It visits each survivor exactly once, and any other object at most once.
- A clear or a restore ends every walk that the pool had begun. Those cursors return none from then on and don't panic, whatever else is changed, cleared or restored.
- `each` and `retain` visit only live objects, each once, in the order of their slots. They fail just when the closure does, and visit none after that. If they succeed they've left none out. They end if the closure does.
- `retain` destroys just the objects that the closure refused, even if it then fails. The others, including one that it failed on, keep the bytes that the closure left, or their old ones if it didn't reach them.

### Clearing
- After `clear`, `size` is 0 and no handle is accepted, so a walk finds nothing. The capacity, object size and last generation are as they were.
- Each live slot becomes a hole, or is retired if its object had the last generation. No other slot changes. All the other rules here still hold, so new objects are zeroed, and fill every slot that isn't retired.
- Two pools that differ only in their objects' bytes have identical saves once they're cleared.

### Saves
Two pools are *alike* if they have the same object size, last generation, slots' states and generations, objects' bytes and order of holes. They then accept the same handles, and have the same `size` and `retired`.

- A pool's save can be restored into just those pools that have the same object size and last generation, and room for its touched slots. The restored pool and the saved one are then alike. What was stale or retired at the save stays so.
- Pools that are alike give the same answers to `create` and `destroy`, and stay alike through those, `clear` and a write of a byte through `get`. If their capacities differ, that holds until either is full.
- Pools that are alike have identical saves, whatever else their regions hold. A save takes at most 64 bytes, plus the live objects' bytes, plus 8 for each touched slot.
- If a restore succeeds, even from forged bytes, all the other rules here hold from then on. Saving at once gives those bytes back.
- A restore is refused for the first reason that applies, and then changes nothing. A save that's cut short, lengthened or changed in one byte is refused as damaged.

### Time and panics
- `create`, `destroy`, `next`, `clear`, `save` and `restore` always end. The compiler checks that the first four don't allocate.
- `create`, `destroy` and `save` never panic. Nor does `next`, unless its cursor is from another pool that has touched more slots. [Ruling out panics](docs/panics.md) shows how to have your own release prove this.
- `clear` and `restore` never panic until a pool has had 2^63 - 1 of them in all, whatever bytes you restore. A new pool has had none, each clear or accepted restore counts as one, and nothing else counts. With any lower limit, `stet prove` fails.
- Whatever was destroyed, a cursor's step lists at most one batch of the objects ahead. For that it makes at most 33 jumps over runs, lists at most 1,025 masks of 64 slots, and asks a summary of the masks at most once. The summary has at most five levels.

### Where the proofs stop
- The claims on `each` and `retain` are about their calls of `show` and `ask`, two helpers that call the closure. proofs/closures.stet proves that those call it once with the object, keep what it writes, and pass on its answer or failure.
- The rules for `each` and `retain` are proved for the closures in this project, which include ones that fail, write and refuse any objects. Your own claims can use the rules that don't depend on the closure, such as that `retain` revives no handle, but not which objects your closure keeps.
- Nothing is claimed of whether a walk visits an object that's created during it.
- Running out of memory isn't counted as a panic.

### Only tested
These things are tested, but not proved.

- Holes are filled in the same order as by a plain pool. tests/plain.tests compares the two, handle for handle. tests/model.tests checks the spec's rules against a plain list of slots, on generated steps and by searching the states of small pools.
- A restored pool stays like the saved one through `retain`, and its walks visit the same objects of those created on the way.
- A save's bytes are laid out as the table in docs/saves.md says. tests/saves.tests has a sample, and tests/forgery.tests writes saves from the table alone.
- A program that follows docs/panics.md is released. test/callers.sh adds the package to a new program, and releases each example here and in docs/ as it's written, and a caller of every method.
- The time to save, restore and clear doesn't depend on the capacity, which test/scale.stet checks. The memory that saving and restoring use is neither proved nor measured by a test, though headers that claim billions of slots are tried.
- Creating, destroying and stepping take constant time, of which only those limits on a step are proved, and `each` and `retain` take time for each survivor and not for each slot. test/scale.stet runs the worst shapes on two million slots, where a search would take hours. Other tests check that a walk doesn't look inside a long run, and that one step lists only so much. The times in docs/speed.md are only measured.

Slot numbers that are read from the region are still checked at run time. slow/wrap.stet, which is run by hand, uses up all 2^32 - 1 generations of a slot.

## The files
The .stet files at the top hold the code that runs, with its claims. The one exception is proved.stet, which only names the laws in proofs/.

| File | What it holds |
|-|-|
| holepool.stet | `Pool` and `Handle`, with creating, destroying and clearing. Start here. |
| walks.stet | `each`, `retain` and cursors. |
| saves.stet | `save`, and each step of `restore`. |
| save_format.stet | How a save's bytes are packed, checked and unpacked. |
| slots.stet | Where each part of a slot lies in the region. |
| wear.stet | When a slot has worn out, and is retired. |
| runs.stet | The runs of empty slots, and which hole is filled next. |
| batches.stet, summary.stet | Two aids to walks, which list live slots quickly and find the next from anywhere. |
| proofs/ | All that only proves. terms.stet has the words of the pool's claims, and laws.stet has the rules that span many calls. A file that's named after one at the top has that one's terms and lemmas. |
| NAME.tests | Tests that look inside the module NAME. slots.fakes has a helper for them. |
| tests/ | Tests that use the pool as a user would, a file for each topic, and the two plain models. Their shared helpers are in helpers.tests. |
| test/ | Scripts that build and run whole programs. |
| bench/, demo/, slow/ | The benchmarks, the longer example, and a check that takes too long to run on each change. |

To check a change, run `stet prove --thorough`, and then `stet test --thorough --scripts`. NOTES.md lists the rules that it has to keep.
