# Ruling out panics
Begin a module with `must not panic`, and your release proves that nothing in it can panic, including the pool's code that it calls. There you can use `create`, `destroy`, `get`, `has`, `save` and all three kinds of walk. Make, clear and restore the pool in another module, which that one doesn't import.

```stet
// src/frame.stet
must not panic

import games/holepool { Handle, Pool }

pub fn spawn(edit pool: Pool) -> Handle? {
  pool.create() catch _ { none }
}

pub fn checkpoint(pool: Pool, edit save: List<u8>) { pool.save(edit save) }

pub fn kill_all_but(edit pool: Pool, spared: Handle) {
  var cursor = pool.cursor()
  while pool.next(edit cursor) is some(handle) {
    invariant pool.suits(cursor)

    if handle != spared { _ = pool.destroy(handle) }
  }
}
```

```stet
// src/main.stet
import games/holepool { Pool }
import ./frame

fn roll_back(edit pool: Pool, save: [u8]) {
  claim never panics except [holepool.out_of_restores]

  pool.restore(save)
}

fn main() {
  var pool = Pool.with_capacity(4, 4), save = List<u8>()
  ship = frame.spawn(edit pool) else return
  shot = frame.spawn(edit pool) else return
  frame.checkpoint(pool, edit save)
  frame.kill_all_but(edit pool, ship)
  Console.print("{pool.has(ship)} {pool.has(shot)}")  // true false
  roll_back(edit pool, save)
  Console.print("{pool.has(ship)} {pool.has(shot)}")  // true true
}
```

- **The release promises** that no call into frame.stet panics, whatever the pool holds. It also promises that `roll_back` can only panic by `out_of_restores`, whatever bytes it's given. The same claim works for `clear`.
- **It doesn't promise** anything of the rest of main.stet, or that memory won't run out, which can stop `save` or `restore`. Nor does it show that your loops end.
- **`must not panic` refuses `clear` and `restore`,** since a pool that has had 2^63 - 1 of them in all panics at the next, by `out_of_restores`. At one each nanosecond, that takes 292 years. It refuses `with_capacity` and `Pool(region, …)` too, which panic on sizes that are too large.
- **You have to show that a cursor suits its pool,** since stepping one from another pool can panic. That's what the `invariant` above says. A function that's passed a cursor says `proved require pool.suits(cursor)`, and its callers prove that. A cursor stops suiting its pool at a clear or a restore, so begin a new one then.
