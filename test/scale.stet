// Runs the shapes that would make a pool search, at a size where a search would take hours. In
// constant time they all take about a second, so the time limit doesn't depend on a quiet machine.
import holepool { Handle, Pool }

const slots = 2_000_000
const time_limit = 120s

// Does something many times, and gives up if that's too slow.
fn repeat<E>(count: Int, what: Str, action: fn() fails E) fails E {
  start = Clock.monotonic()
  for done in 0..count {
    action()
    if done % 1024 == 0 and Clock.monotonic() - start > time_limit { panic("{what} is too slow") }
  }
}

fn verify(is_true: Bool, what: Str) {
  if not is_true { panic("it should be that {what}") }
}

// A full pool whose slots can each be used twice, and its handles in slot order.
fn full_pool() -> (Pool, List<Handle>) {
  var pool = Pool.with_capacity(slots, 16, last_generation: 2)
  handles = List.filled_by(slots, _ => pool.create())
  (pool, handles)
}

fn destroy_all(edit pool: Pool, handles: [Handle]) {
  var at = 0
  repeat(handles.size, "destroying", () => {
    verify(pool.destroy(handles[at]), "a live object can be destroyed")
    at += 1
  })
}

// Two objects survive, at the far ends of one run in which holes and retired slots alternate.
fn cross_mixed_run() {
  (filled, handles) = full_pool()
  var pool = filled
  inner = handles[1..slots - 1]
  destroy_all(edit pool, inner.filter(handle => handle.slot % 2 == 0))
  second_uses = List.filled_by(inner.size / 2, _ => pool.create())
  destroy_all(edit pool, second_uses)
  destroy_all(edit pool, inner.filter(handle => handle.slot % 2 == 1).reversed())
  verify(pool.size == 2 and pool.retired == inner.size / 2, "half of the run is retired")

  var visits = 0
  repeat(slots, "walking", () => {
    pool.each((_, _) => { visits += 1 })
    pool.retain((_, edit _) => {
      visits += 1
      true
    })

    var cursor = pool.cursor()
    while pool.next(edit cursor) is not none { visits += 1 }
  })

  verify(visits == 6 * slots, "each walk finds both survivors")
  repeat(inner.size / 2, "refilling", () => verify(pool.create().slot % 2 == 1, "it was a hole"))
  verify(pool.size + pool.retired == slots, "every hole was found")
  verify(inner.all(handle => not pool.has(handle)), "the old handles are refused")
}

// A cursor destroys each object as it goes. Then every hole is worn out, so that the last ones lie
// behind a long stretch of retired slots.
fn drain_and_wear_out() {
  var pool = full_pool().0
  var cursor = pool.cursor()
  repeat(slots, "draining", () => {
    handle = pool.next(edit cursor) else panic("the walk ended early")
    verify(pool.destroy(handle), "a cursor returns live objects")
  })

  verify(pool.next(edit cursor) is none and pool.size == 0, "the walk emptied the pool")
  repeat(slots, "reusing", () => verify(pool.destroy(pool.create()), "a new object is live"))
  verify(pool.retired == slots, "every slot is retired")
}

// The object that a cursor would return next is destroyed, and a long run lies beyond it.
fn hop_from_destroyed_object() {
  (filled, handles) = full_pool()
  var pool = filled
  destroy_all(edit pool, handles[2..slots - 1])
  var waiting = pool.cursor()
  verify(pool.next(edit waiting) == handles[0], "the walk starts at the first object")
  destroy_all(edit pool, handles[..2])
  repeat(slots, "hopping", () => {
    var cursor = copy waiting
    verify(pool.next(edit cursor) == handles[slots - 1], "the hop lands on the last object")
  })
}

// The current object and all but the last are destroyed between two steps. A step that followed
// their old lengths would need a hop for each group, if they were destroyed in rising order.
fn step_after_massacre(is_rising: Bool) {
  (filled, handles) = full_pool()
  var pool = filled, waiting = pool.cursor()
  verify(pool.next(edit waiting) == handles[0], "the walk starts at the first object")
  var doomed = copy handles[..slots - 1]
  if not is_rising { doomed.reverse() }
  destroy_all(edit pool, doomed)
  repeat(slots, "stepping after a massacre", () => {
    var cursor = copy waiting
    verify(pool.next(edit cursor) == handles[slots - 1], "the step lands on the last object")
  })
}

// A few slots of a large pool are saved and restored, after all of them had been touched.
fn roll_back_few_slots() {
  var small = Pool.with_capacity(3, 16, last_generation: 2), save = List<u8>()
  handles = List.filled_by(3, _ => small.create())
  verify(small.destroy(handles[1]), "a live object can be destroyed")
  small.save(edit save)

  var pool = full_pool().0, again = List<u8>()
  repeat(slots, "rolling back", () => {
    pool.restore(save)
    pool.save(edit again)
    verify(again == save and pool.create().slot == 1, "the pool is as it was saved")
  })
}

// Every slot has been touched, and there are as many runs as there can be, or else one long one.
fn restore_every_slot(gap: Int) {
  (filled, handles) = full_pool()
  var saved = filled, save = List<u8>()
  destroy_all(edit saved, handles.filter(handle => Int(handle.slot) % gap != 0))
  saved.save(edit save)

  var pool = Pool.with_capacity(slots, 16, last_generation: 2)
  repeat(1, "restoring", () => pool.restore(save))
  repeat(slots - saved.size, "refilling", () => {
    verify(pool.create() == saved.create(), "both pools fill the same hole")
  })
}

// Each level uses ten slots of a large pool. This takes about 10 ms, so a limit of 10 s is only
// reached if a clear takes time for the capacity.
fn clear_few_slots() {
  start = Clock.monotonic()
  var pool = Pool.with_capacity(10_000_000, 4)
  repeat(100_000, "clearing", () => {
    for _ in 0..10 {
      verify(pool.create().slot < 10, "each level reuses the same slots")
    }

    pool.clear()
  })

  verify(pool.size == 0, "the pool ends with no object")
  verify(Clock.monotonic() - start < 10s, "the levels take under 10 s")
}

// Every slot is live at each clear, and the second one retires them all.
fn clear_every_slot() {
  (filled, handles) = full_pool()
  var pool = filled
  pool.clear()
  repeat(slots, "refilling", () => verify(pool.create().generation == 2, "the slot was a hole"))
  verify(handles.all(handle => not pool.has(handle)), "the old handles are refused")
  pool.clear()
  verify(pool.size == 0 and pool.retired == slots, "every slot is retired")
}

fn main() {
  clear_few_slots()
  clear_every_slot()
  roll_back_few_slots()
  for gap in [2, slots] { restore_every_slot(gap) }
  for is_rising in [true, false] { step_after_massacre(is_rising) }
  hop_from_destroyed_object()
  cross_mixed_run()
  drain_and_wear_out()
}
