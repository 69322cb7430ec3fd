// Times the pool at several densities, beside a plain pool that tests every slot as it walks.
import holepool { Handle, Pool }
import random

const object_size = 32
const rounds = 15
const work_per_round = 1_000_000

// The usual design, with a flag for each slot.
type PlainPool { bytes: List<u8>, is_live: List<Bool> }

fn PlainPool.total(self) -> Int {
  var total = 0
  for slot, is_live in @is_live {
    if is_live { total += @bytes.load_le32(slot * object_size) }
  }

  total
}

// Returns the best round's time in nanoseconds, for each of the things that a round does.
fn best_time(count: Int, round: fn()) -> Text {
  var best = Duration.from_seconds(1000)
  for _ in 0..rounds {
    start = Clock.monotonic()
    round()
    best = min(best, Clock.monotonic() - start)
  }

  (best.float_seconds() * 1e9 / F64(count)).to_fixed(1).pad_start(10)
}

// A pool with survivors at random places, and their handles in a random order.
fn thinned_pool(slots: Size, survivors: Size) -> (Pool, List<Handle>) {
  var pool = Pool.with_capacity(slots, object_size), rng = random.new(1)
  var handles = List.filled_by(slots, _ => pool.create())
  rng.shuffle(edit handles)
  for handle in handles.split_off(survivors) { _ = pool.destroy(handle) }
  pool.retain((_, edit bytes) => {
    bytes.store_le32(0, 1)
    true
  })

  (pool, handles)
}

fn time_walks(slots: Size, survivors: Size) -> Text {
  var pool = thinned_pool(slots, survivors).0
  var plain = PlainPool {
    bytes: List.filled(slots * object_size, u8(1)),
    is_live: List.filled(slots, false),
  }

  pool.each((handle, _) => { plain.is_live[handle.slot] = true })
  repeats = work_per_round / survivors
  var total = 0

  by_each = best_time(
    work_per_round,
    () => for _ in 0..repeats {
      pool.each((_, bytes) => { total += bytes.load_le32(0) })
    },
  )

  by_retain = best_time(
    work_per_round,
    () => for _ in 0..repeats {
      pool.retain((_, edit bytes) => {
        total += bytes.load_le32(0)
        true
      })
    },
  )

  by_cursor = best_time(
    work_per_round,
    () => for _ in 0..repeats {
      var cursor = pool.cursor()
      while pool.next(edit cursor) is some(handle) {
        bytes = pool.get(handle) else panic("a cursor returns live objects")
        total += bytes.load_le32(0)
      }
    },
  )

  if total != 3 * rounds * work_per_round { panic("a walk missed an object") }

  // The plain walk's time goes by slots and not by survivors, so it gets fewer repeats.
  scans = work_per_round / slots
  by_flags = best_time(
    scans * survivors,
    () => for _ in 0..scans {
      if plain.total() == 0 { panic("the plain walk found nothing") }
    },
  )

  by_each + by_retain + by_cursor + by_flags
}

// Destroys a batch of objects at random, and then replaces them.
fn time_turnover(slots: Size, survivors: Size) -> Text {
  (thinned, survivor_handles) = thinned_pool(slots, survivors)
  var pool = thinned, handles = survivor_handles, at = 0
  batch = 10
  best_time(
    work_per_round,
    () => for _ in 0..work_per_round / batch {
      for handle in handles[at..at + batch] {
        if not pool.destroy(handle) { panic("it's live") }
      }

      for edit handle in handles[at..at + batch] {
        handle = pool.create() catch _ { panic("there's room") }
      }

      at = if at + batch < survivors { at + batch } else { 0 }
    },
  )
}

fn main() {
  Console.print("ns for each live object of {object_size} bytes")
  Console.print("    slots      live      each    retain    cursor     plain  turnover")
  for slots in [10_000, 1_000_000] {
    for survivors in [slots, slots / 2, slots / 10, slots / 100, 10] {
      label = "{slots.with_commas().pad_start(9)}{survivors.with_commas().pad_start(10)}"
      Console.print("{label}{time_walks(slots, survivors)}{time_turnover(slots, survivors)}")
    }
  }
}
