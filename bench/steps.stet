// Times single steps of a cursor, to find the longest that a frame could have to wait for.
import holepool { Cursor, Handle, Pool }
import ./timing { median, micros, rounds }

const object_size = 32

fn full_pool(slots: Size) -> (Pool, List<Handle>) {
  var pool = Pool.with_capacity(slots, object_size)
  handles = List.filled_by(slots, _ => pool.create())
  (pool, handles)
}

// How long a step took, and whether it found an object.
fn timed_step(pool: Pool, edit cursor: Cursor) -> (Duration, Bool) {
  start = Clock.monotonic()
  has_found = pool.next(edit cursor) is not none
  (Clock.monotonic() - start, has_found)
}

// Each step counts for its median over several walks, which leaves out the machine's interruptions.
fn longest_step(pool: Pool) -> Duration {
  var times = List.filled(pool.size + 1, [0s; rounds])
  for round in 0..rounds {
    var cursor = pool.cursor()
    for edit step in times { step[round] = timed_step(pool, edit cursor).0 }
  }

  times.map(step => median(step)).max() else panic("a walk has a step")
}

// The step after the current object, and all but the last, were destroyed in rising order.
fn step_after_massacre(slots: Size) -> Duration {
  (filled, handles) = full_pool(slots)
  var pool = filled, cursor = pool.cursor()
  _ = pool.next(edit cursor)
  for handle in handles[..slots - 1] { _ = pool.destroy(handle) }
  (time, has_found) = timed_step(pool, edit cursor)
  if not has_found { panic("the last object was missed") }
  time
}

fn report(time: Duration, shape: Str) {
  Console.print("{micros(time, decimals: 1, width: 9)}  {shape}")
}

fn main() {
  Console.print("microseconds for a cursor's longest step")
  for gap in [1, 16, 64, 128, 250, 1024, 100_000] {
    var pool = full_pool(1_000_000).0
    pool.retain((handle, edit _) => Int(handle.slot) % gap == 0)
    report(longest_step(pool), "1 slot in {gap} live, of 1,000,000")
  }

  // The pool counts as dense, so its sparse half is listed in the way that suits full masks.
  var uneven = full_pool(1_000_000).0
  uneven.retain((handle, edit _) => handle.slot < 500_000 or handle.slot % 128 == 0)
  report(longest_step(uneven), "half full, and then 1 slot in 128")
  report(step_after_massacre(5_000_000), "after 5,000,000 are destroyed")
}
