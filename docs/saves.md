# Saving and restoring
A save can go to disk or to another player, or be kept for a rollback.

```stet
import games/holepool { Pool }

fn main() {
  var world = Pool.with_capacity(1000, 16), checkpoint = List<u8>()
  ship = world.create()
  world.save(edit checkpoint)

  // Run ahead on a guess at the other player's input: they fire, and hit.
  _ = world.create()
  _ = world.destroy(ship)

  // Their real input arrives, and the shot misses. Go back, and replay the frame.
  world.restore(checkpoint)
  shot = world.create()
  Console.print("{world.size} {world.has(ship)} {world.has(shot)}")  // 2 true true
}
```

- **A restored pool carries on as the saved one would have.** Its objects have their handles and bytes again, and with the same capacity, the same calls give the same answers. With another, creates and destroys give the same handles until either pool is full. The pool keeps its own region and capacity.
- **Drop the handles that you got after the save.** Restoring is the one thing that undoes a destroy, a clear or a retirement. Those handles are refused at first, but a replay gives them out again, perhaps for other objects. Likewise, if the save came from another pool, drop all of this pool's old handles.
- **Walks end.** Every cursor that the pool began before the restore returns none from then on.
- **A save is small.** It takes at most 64 bytes, plus the live objects' bytes, plus 8 for each touched slot, which is one that has had an object. It holds none of a destroyed or cleared object's bytes, or of what the region held at first. `save` only allocates if your buffer is too small. `restore` allocates a byte for each of the save's touched slots while it checks them.

A restore is refused for the first of these reasons that applies.

| `RestoreError` | Why |
|-|-|
| `:damaged` | The bytes aren't a save of a known version. That covers one that's cut short, lengthened or changed in any one byte, and a forgery of a pool that breaks a rule. |
| `:mismatched` | Its object size or last generation differs from this pool's. |
| `:too_small` | It has more touched slots than this pool's capacity. |

Any bytes are safe to restore. But the checksum isn't a signature, so a forger can send any pool that keeps the rules, with any bytes in its objects.

## The format
This is version 1. Every number is unsigned and little-endian, and there's no padding.

| Bytes | What they hold |
|-|-|
| 4 | `HOLE`, in ASCII. |
| 4 | The version, 1. |
| 8 | The object size, S, which is at most 2^56. |
| 4 | The last generation, which is at least 1. |
| 4 | The number of touched slots, T. They're the slots from 0 to T - 1. |
| 4 | The number of live objects, L. |
| 4 | The number of runs that have a hole, R. A run is all the touched slots between one live slot and the next, or an end. |
| 4 × T | Each slot's generation. A live slot's is from 1 to the last. A hole has that of its latest object, which is below the last, and a retired slot has 0. |
| 8 × ⌈T / 64⌉ | A bit for each slot, lowest first, which is set if it's live. Bits from T on are 0. |
| 4 × R | The first slot of each run that has a hole, once each, in the order that they'll be used. `create` takes the last hole of the first run. |
| S × L | The live objects' bytes, in the order of their slots. |
| 4 | The CRC-32 of all the bytes before it, as in gzip and PNG. |
