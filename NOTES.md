# Notes

## Open questions about the spec
None.

## Rules that must always hold
1. Once I've destroyed or cleared an object, its handle is refused for ever, whatever takes its slot. Only a restore undoes that.
2. My object's bytes change only when I change them, and its handle works until I destroy it, clear the pool or restore a save.
3. A walk visits each surviving object exactly once, and never a destroyed one, whatever I create and destroy on the way. A restore or a clear ends every walk that the pool had begun, for good and without a panic.
4. Holes are filled before untouched space is used, and I'm told that the pool is full only when every slot is live or retired.
5. A slot is retired just when the object in its last generation is destroyed or cleared, and is never used again. Only restoring a save in which it isn't retired undoes that.
6. A clear removes every object, and frees every slot that hasn't worn out. It can't be refused, and allocates nothing.
7. A restore replaces every object, and the pool carries on just as the saved one would have. So a handle that was stale at the save stays refused, and one that was given out after it is refused until a replay gives it out again.
8. Saving changes nothing in the pool. Nor does a refused restore, and my walks go on.
9. No bytes that I restore can make the pool break these rules, panic, hang or use memory out of proportion to their length. A save that's cut short, lengthened or changed in one byte is refused as damaged.
10. Nothing of a destroyed or cleared object shows up in a later walk, in a new object's bytes or in a later save, unless I restore a save that has it. Nor does anything that the region held at first.
11. A save doesn't depend on the machine or the capacity. It takes at most 64 bytes, plus the live objects' bytes, plus 8 for each touched slot.
12. Creating, destroying and stepping take constant time, however many slots are empty or retired, and whatever I destroy between two steps.
13. Clearing, saving and restoring take time in proportion to the touched slots and any save's size at most, and never to the capacity. For a restore, the touched slots are both the save's and the replaced pool's.
14. Clearing and restoring never panic until a pool has had 2^63 - 1 of them in all. A refused restore doesn't count.
15. A program that follows the package's advice on panics can be released.

## Other rules
- Which hole a new object gets isn't promised, except that a restored pool chooses as the saved one would have. Untouched slots are used in rising order.
- An object's size may be 0. Bytes at the end of the region that are too few for a slot go unused.
- The pool grows a region by up to 4 bytes, if that's all it lacks for its first slot.
- A save that keeps the rules is accepted, even if all of its slots are retired. That can leave a pool full until another save is restored.
