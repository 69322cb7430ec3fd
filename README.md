# holepool
A pool for large numbers of equal-sized objects that come and go, such as a game's bullets or a server's connections. It carves one byte region into slots, and returns a handle for each object. Once the object is destroyed, its handle is refused, whatever takes the slot. Runs of empty slots store their own lengths, so a walk jumps over them, and costs time for each survivor and not for each slot.

Add it to a program with `stet add PATH/TO/THIS/FOLDER games/holepool`.

```stet
import games/holepool { Pool }

fn main() {
  // Room for 1,000 sparks of 16 bytes. The first four bytes count the frames that one has left.
  var sparks = Pool.with_capacity(1000, 16)
  brief = sparks.create()
  lasting = sparks.create()
  if edit sparks.get(brief) is some(bytes) { bytes.store_le32(0, 1) }
  if edit sparks.get(lasting) is some(bytes) { bytes.store_le32(0, 60) }

  // One frame: age each spark, and destroy those that have burned out.
  sparks.retain((_, edit bytes) => {
    frames_left = bytes.load_le32(0) - 1
    bytes.store_le32(0, frames_left)
    frames_left > 0
  })

  _ = sparks.create()  // This takes the slot that brief had.
  Console.print("{sparks.size} {sparks.has(brief)} {sparks.has(lasting)}")  // 2 false true
}
```

| Call | What it does |
|-|-|
| `Pool(region, object_size)` | Makes a pool in a `List<u8>` of yours, which needn't be zeroed. `region_size(capacity, object_size)` says how large to make it. |
| `Pool.with_capacity(capacity, object_size)` | Allocates the region too. |
| `create()` | Returns the handle of a new object, whose bytes are 0. Holes are filled before untouched space. It fails with `Full` if every slot is live or retired. |
| `get(handle)` | Returns the object's bytes, which you can change in place, or none if the handle is stale. |
| `has(handle)` | Says whether the object is still alive. |
| `destroy(handle)` | Destroys the object, or returns false if the handle is stale. |
| `each(visit)` | Reads every object, in the order of their slots. |
| `retain(keep)` | Lets you change every object, and destroys those for which `keep` returns false. |
| `cursor()`, `next(edit cursor)` | Walks while you create and destroy any objects. One that's created on the way may or may not be visited. |
| `size`, `retired`, `capacity()`, `object_size()` | Count the live objects, the retired slots, all the slots, and an object's bytes. |
| `handle.bits()`, `Handle.from_bits(n)` | Convert a handle to a u64 and back, so that an object can hold one. 0 is never an object's handle. |

demo/main.stet is a longer example, with a cursor and with objects that refer to each other.

- **Memory.** A slot takes its object's size, or 16 bytes if that's more, plus 4 bytes and a bit. Beside the region, both constructors allocate a summary of about 8 bytes for each 4,096 slots. The pool never grows, and can have up to 2^32 - 1 slots.
- **Retirement.** A slot can be used 2^32 - 1 times, and then stays empty, since its generation would wrap. A loop that does nothing but reuse one slot gets there in about a minute. Both constructors take a lower `last_generation`, for handles that have to fit in fewer bits.
- **One pool.** Nothing ties a handle or a cursor to its pool. With another pool, it may find an unrelated object. `next` panics if that pool has touched fewer slots than the cursor's own had when the walk began, which is also true of an older copy of the same pool.

## Speed
Creating, destroying and stepping take constant time, even across a mix of holes and retired slots, and whatever was destroyed between two steps of a cursor. One that's left deep inside a run gets out by a summary of the masks, which has at most five levels.

A walk jumps over a run to the next live object, and then lists a batch of up to about 500 that follow it, from a mask with a bit for each slot. So most steps are very short, and one in each batch takes up to a few microseconds. In a pool that's nearly empty, a walk just jumps from each object to the next.

bench/main.stet gave these times on a shared Xeon, in nanoseconds for each live object of 32 bytes. They vary by a factor of two or more from run to run, and the larger pool mostly waits for memory.

| Slots | Live | `each` | A cursor and `get` | A plain walk that tests every slot | `destroy` and `create` |
|-:|-:|-:|-:|-:|-:|
| 10,000 | 10,000 | 0.8 | 2.2 | 1.4 | 21 |
| 10,000 | 100 | 5.0 | 6.2 | 60 | 21 |
| 1,000,000 | 1,000,000 | 2.4 | 2.8 | 3.7 | 88 |
| 1,000,000 | 100,000 | 5.4 | 5.6 | 33 | 35 |
| 1,000,000 | 10 | 2.0 | 7.3 | 42,000 | 21 |

bench/frames.stet times a game's frame loop, in which waves of 32-byte objects fill three quarters of the pool and then die away. It took 0.7 s for 600 frames of 1,000,000 slots, with a peak of 29 MB, and 0.2 s for 30,000 frames of 10,000 slots.

Walks are tuned for many objects. A cursor holds its batch, so it takes 2.7 KB, and about 20 ns to start. Listing costs the most for each object when about 1 slot in 100 to 250 is live.

## What's proved, and what's only tested
These are proved, for calls that return. "Accepted" means that `has` returns true.
- `destroy` returns true exactly when its handle was accepted, and right afterward that handle is refused. If it returns false, it has changed nothing.
- `destroy` makes no refused handle accepted, and `create` does so for none but the one that it returns. A `create` that fails has changed nothing.
- A cursor's step returns only an accepted handle. It also ends, because each new batch is checked to start with a live slot, and the step panics if one doesn't.

The compiler checks that `create`, `destroy` and `next` don't allocate. Slot numbers that are read from the region are checked against the capacity at run time.

The rest is only tested:
- That `create` never returns an old handle again, that objects keep their bytes, that a walk misses no survivor, that holes are filled first, that `Full` means full, and that worn-out slots are retired. tests/model.tests compares the pool with a plain list of slots, on generated steps and by searching the states of small pools. tests/plain.tests compares larger pools with a plain one, handle for handle.
- That a cursor only moves forward, so that a walk never returns a slot twice, and that it stays within the slots that were touched when it began. These are `tested` claims on `next` and `Cursor`.
- Constant time. test/scale.stet runs the worst shapes on two million slots, where a search would take hours. Another test checks that a walk in batches doesn't look inside a long run.
- The real limit on generations. A test starts just short of it, and slow/wrap.stet goes all the way.
