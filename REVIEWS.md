# Reviews

## 2027-01-07, at e02f0c0, after clearing was added
**No bug was found.**

### What was tried
All of it was through callers that aren't committed, most of them in a separate program that added the package with `stet add`.
- **A new model,** in 31,580 random runs of an optimized build. They mixed creates, destroys, `each`, `retain`, three cursors at once, clears, saves and restores. Pools had 0 to 600,000 slots in dirty regions, objects had 0 to 100 bytes, and the last generation went from 1 to the default. Every answer agreed.
- **Saves,** against a reader written in Python from README.md's table. It accepted all 419 real saves. Of 200,000 saves with changed fields and a right checksum, the pool accepted or refused each as that reader did. The 37,082 that it accepted saved back the same, and could be filled and cleared. A build from before the ticket writes the same bytes as this one.
- **Size.** A save of 4.5 GB was restored after a clear, and a changed byte near either end was refused. In 200,000,000 slots, a step over all of them took 5 us, and a clear 6 ms. The limit of 2^32 - 1 slots needs 86 GB, and wasn't tried.
- **Time.** The ticket's case 7 took 10 ms. Saving, clearing and restoring a few objects took the same time in 1,000 slots as in 1,000,000. Creating and stepping kept their speed after a clear.
- **Misuse.** The compiler refuses a destroy or a clear inside `each`, reading the pool inside `retain`, and keeping an object's bytes across a `create`. Both of README.md's examples print what they say.

### For the owner to decide
Each of these is deliberate and documented, but could hurt a user.
1. **A clear doesn't always free the whole pool** (the open question in NOTES.md). Fill and clear `Pool.with_capacity(1000, 4, 255)` 255 times. All 1,000 slots are then retired, and every `create` gives `Full`. The ticket says that the pool takes 1,000 new objects, but SPEC.md says that those slots retire. With the default last generation, a slot lasts for 2^32 - 1 uses.
2. **One large level makes all the later ones cost as much.** After 10,000,000 objects and a clear, the empty pool's save is 41 MB, and a pool of 1,000 slots refuses it as `:too_small`. Clearing a level of 10 objects then takes about 40 us, or 30 ms once a single slot has worn out, which is more than a frame. The ticket allows this, since those slots are touched.
3. **A handle can find the wrong object, without warning, in another pool or after a restore.** One new pool's first handle destroys another's first object. After a rollback, `create` gives out again a handle from after the save. So a new level is safe from old handles if it starts with `clear`, but not if it starts with a new pool or by restoring an empty save.

### What's called proved
README.md said it was proved that `clear` and `restore` only panic after 2^63 calls. Their claims allow `out_of_restores` at any time, and no test names it. In a copy that panics after 10^9 calls, the claims on `clear`, `restore`, `ends_for_good` and `clear_ends_for_good` were all still proved. The committed code is right, so only README.md needed correcting.
