# Notes

## Open questions about the spec
- **Should a pool refuse another pool's handle or cursor?** It doesn't. `ships.destroy(shot)` can destroy a ship, and after a pool is replaced by a new one or an older copy, a destroyed object's handle can find a new object. A cursor may panic there. An id for each pool would catch the wrong pool, but needs bits of the handle and an id from the caller, and wouldn't catch an older copy.
- **May a walk do more than destroy the current object?** The spec only names that case. We allow any creating and destroying, since a bullet that hits destroys its target too. A step is then still constant time.
- **Is an object that's created during a walk visited?** The spec doesn't say. It may be, if it fills a hole that's still ahead, and never more than once.
- **Must all of the pool's memory be in the region?** We allocate a summary beside it, of about 8 bytes for each 4,096 slots, when the pool is made. Rule 6 needs it, and inside the region it would cost slots to callers who have already sized theirs.

## Rules that must always hold
1. Once I've destroyed an object, its handle is refused for ever, whatever takes its slot.
2. My object's bytes change only when I change them, and its handle works until I destroy it.
3. A walk visits each surviving object exactly once, and never a destroyed one, even if I destroy the current one.
4. Holes are filled before untouched space is used, and I'm told that the pool is full only when every slot is live or retired.
5. A slot whose generation would wrap is never used again.
6. Creating, destroying and stepping take constant time, however many slots are empty or retired, and whatever I destroy between two steps.

## Other rules
- Which hole a new object gets isn't promised. Untouched slots are used in rising order.
- A cursor never visits a slot that was untouched when its walk began, and once it has ended it stays ended.
- If the closure of `each` or `retain` fails, the walk stops there. `retain` keeps that object, and doesn't undo what it had done.
- An object's size may be 0. Bytes at the end of the region that are too few for a slot go unused.
- A region has at least one slot for each object's size (or 16 bytes) plus 8, so one that a caller sized by that older rule is still enough. To keep that true of a single slot, the pool may grow the region by up to 4 bytes.
- Asking for more than 2^32 - 1 slots is the caller's mistake, and panics.
