# Reviews

## 2027-01-07, at e02f0c0, after clearing was added
**No bug was found.**

### What was tried
All of it was through callers that aren't committed, most of them in a separate program that added the package with `stet add`.
- **A new model,** in 31,580 random runs of an optimized build. They mixed creates, destroys, `each`, `retain`, three cursors at once, clears, saves and restores. Pools had 0 to 600,000 slots in dirty regions, objects had 0 to 100 bytes, and the last generation went from 1 to the default. Every answer agreed.
- **Saves,** against a reader written in Python from README.md's table. It accepted all 419 real saves. Of 200,000 saves with changed fields and a right checksum, the pool accepted or refused each as that reader did. The 37,082 that it accepted saved back the same, and could be filled and cleared. A build from before the ticket writes the same bytes as this one.
- **Size.** A save of 4.5 GB was restored after a clear, and a changed byte near either end was refused. In 200,000,000 slots, a step over all of them took 5 us, and a clear 6 ms. The limit of 2^32 - 1 slots needs 86 GB, and wasn't tried.
- **Time.** The ticket's case 7 took 10 ms. Saving, clearing and restoring a few objects took the same time in 1,000 slots as in 1,000,000. Creating and stepping kept their speed after a clear.
- **Misuse.** The compiler refuses a destroy or a clear inside `each`, reading the pool inside `retain`, and keeping an object's bytes across a `create`. Both of README.md's examples print what they say.

### For the owner to decide
Each of these is deliberate and documented, but could hurt a user.
1. **A clear doesn't always free the whole pool** (the open question in NOTES.md). Fill and clear `Pool.with_capacity(1000, 4, 255)` 255 times. All 1,000 slots are then retired, and every `create` gives `Full`. The ticket says that the pool takes 1,000 new objects, but SPEC.md says that those slots retire. With the default last generation, a slot lasts for 2^32 - 1 uses.
2. **One large level makes all the later ones cost as much.** After 10,000,000 objects and a clear, the empty pool's save is 41 MB, and a pool of 1,000 slots refuses it as `:too_small`. Clearing a level of 10 objects then takes about 40 us, or 30 ms once a single slot has worn out, which is more than a frame. The ticket allows this, since those slots are touched.
3. **A handle can find the wrong object, without warning, in another pool or after a restore.** One new pool's first handle destroys another's first object. After a rollback, `create` gives out again a handle from after the save. So a new level is safe from old handles if it starts with `clear`, but not if it starts with a new pool or by restoring an empty save.

### What's called proved
README.md said it was proved that `clear` and `restore` only panic after 2^63 calls. Their claims allow `out_of_restores` at any time, and no test names it. In a copy that panics after 10^9 calls, the claims on `clear`, `restore`, `ends_for_good` and `clear_ends_for_good` were all still proved. The committed code is right, so only README.md needed correcting.

## 2027-01-07, at f23d034, where that review didn't look
**One small bug was found, in README.md's advice on `must not panic`.** The pool gave no wrong answer and lost no data.

### Bug: README.md's way to use the pool under `must not panic` is refused
**Input.** In a program that has added the package with `stet add`, put this in src/frame.stet. Have `main` make a pool, create an object and print what `kill` returns for it. Then run `stet release`.

```stet
must not panic

import games/holepool { Handle, Pool }

pub fn kill(edit pool: Pool, handle: Handle) -> Bool {
  claim never panics

  pool.destroy(handle)
}
```

**The right answer** is a release. README.md says that `create`, `destroy`, `save` and `next` never panic, and "To rely on this under `must not panic`, call them from a function that says `claim never panics`."

**What happened.** The release failed with "`destroy` may panic, and `must not panic` covers everything that this code calls. It reaches an unproved guard at deps/games.holepool/holepool.stet:251, and 22 other places that may panic." `create`, `save` and `next` are each refused in the same way. For `destroy`, I also tried `--thorough`, running `stet prove deps` first, and moving `kill` to a module without the line, and none of those helped.

With `must only panic explicitly` in place of that line, all four are released with their `claim never panics`. Check a fix by releasing a whole program, since `stet prove` passes on that file alone.

### What was tried
All of it was through programs that aren't committed, and that added the package with `stet add`.
- **Other builds.** One seeded program checked 234 pools against a model, through creates, destroys, all three walks, clears, saves and restores. They had 0 to 270,000 slots. It ran as a release, as plain, development, `--min` and `--no-avx512` builds, as Wasm and as JavaScript. All seven gave the same handles and the same checksums for their saves. It also builds for ARM and RISC-V, but wasn't run there.
- **Large numbers,** in those seven builds. Generations that cross 2^31 work, and those that reach 2^32 - 1 retire their slots, by `clear` or `retain`. Headers with object sizes up to 2^64 - 1 are refused. Natively, an object of over 4 GB was saved, cleared and restored intact.
- **Memory,** which no test measures. With 1,000,000 slots, to within 20 KB, `Pool(region, …)` doesn't copy the region, `save` takes no more memory if its buffer is just large enough, and `restore` takes a byte for each touched slot.
- **Tasks.** Twelve shared one pool: eight created and destroyed, three slept in the middle of their walks, and one cleared. No handle found another task's object, and no walk repeated a slot or entered a later level.
- **One pool inside another.** A region that holds a save makes an empty pool. The compiler refuses restoring a pool from one of its own objects, and a copy of those bytes restores correctly. Clearing a copy of a pool leaves the original alone.
- **Time.** Destroying the first object by a new cursor, and plain and nested walks over 10 survivors, were no slower in 3,000,000 slots than in 1,000. That held natively, in Wasm and in JavaScript.
- **Shipping.** `stet release` passes on the package, and `stet prove deps` proves its claims in the caller's project.

### For the owner to decide
Both are documented, but could hurt a user.
1. **Another player's save can leave a pool with no usable slot.** A forged save of 4,164 bytes, which says that all 1,000 slots are retired, is accepted. `create` then gives `Full`, even after `clear`. Restoring a good save mends it. This bears on the open question in NOTES.md, since it happens with the default last generation too.
2. **Rolling back by a copy makes a newer cursor panic.** Run `before = copy pool`, create an object in an untouched slot, begin a cursor, and run `pool = before`. The cursor's next step stops the program. After `restore`, it would just have ended.
