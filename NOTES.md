# Notes

## Open questions about the spec
None.

## Rules that must always hold
1. Once I've destroyed or cleared an object, its handle is refused for ever, whatever takes its slot. Only a restore undoes that.
2. My object's bytes change only when I change them, and its handle works until I destroy it or clear the pool. A restore replaces every object.
3. A walk visits each surviving object exactly once, and never a destroyed one, whatever I create and destroy on the way. A restore or a clear ends every walk that the pool had begun, for good and without a panic.
4. Holes are filled before untouched space is used, and I'm told that the pool is full only when every slot is live or retired.
5. A slot whose generation would wrap is never used again. Only a restore undoes that.
6. Creating, destroying and stepping take constant time, however many slots are empty or retired, and whatever I destroy between two steps.
7. A restored pool carries on just as the saved one would have, so a handle that was stale at the save stays refused, and a slot that was retired stays retired. A handle that was given out after the save is refused until a replay gives it out again.
8. Saving changes nothing in the pool. Nor does a refused restore, and my walks go on.
9. No bytes that I restore can make the pool break these rules, panic, hang or use memory out of proportion to their length. A save that's cut short, lengthened or changed in one byte is refused as damaged.
10. A save holds none of a destroyed or cleared object's bytes, and nothing that the region held at first. It doesn't depend on the machine or the capacity, and takes at most 64 bytes, plus the live objects' bytes, plus 8 for each touched slot.
11. Saving and restoring take time in proportion to the save's size and the touched slots, and never to the capacity. For a restore, those are both the save's and the replaced pool's.
12. A clear removes every object, and frees every slot that hasn't worn out. It leaves retired slots retired, and retires the slot of an object in its last generation. It can't be refused, allocates nothing, and takes time in proportion to the touched slots at most.
13. Nothing of a cleared object shows up in a later walk, in a new object's bytes or in a later save, unless I restore a save that has it.
14. A program that does what README.md advises about panics can be released.
15. Clearing and restoring never panic until a pool has had 2^63 - 1 of them in all, whatever bytes I restore. A refused restore doesn't count.

## Other rules
- Which hole a new object gets isn't promised, except that a restored pool chooses as the saved one would have. Untouched slots are used in rising order.
- A slot stays touched after a clear, since its generation is what refuses the old handles. So a cleared pool's save still has each touched slot's generation, and only restores into a pool with room for them.
- A cursor never visits a slot that was untouched when its walk began, and once it has ended it stays ended.
- If the closure of `each` or `retain` fails, the walk stops there. `retain` keeps that object, and doesn't undo what it had done.
- An object's size may be 0. Bytes at the end of the region that are too few for a slot go unused.
- A region has at least one slot for each object's size (or 16 bytes) plus 8, so one that a caller sized by that older rule is still enough. To keep that true of a single slot, the pool may grow the region by up to 4 bytes.
- Asking for more than 2^32 - 1 slots is the caller's mistake, and panics.
- Bytes with a right checksum are still damaged if they describe a pool that breaks a rule, even where they're also mismatched or too large.
- A save that keeps the rules is accepted, even if all of its slots are retired. That can leave a pool full until another save is restored.
