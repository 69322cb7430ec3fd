// Clears pools, as a user would.

import holepool { Full, Handle, Pool, RestoreError }
import sim
import ./forgery { Forgery }
import ./helpers { contents, create_filled, panics_after, save_of }

fn create_many(edit pool: Pool, count: Size, byte: u8) -> List<Handle> {
  List.filled_by(count, _ => create_filled(edit pool, byte))
}

// Fills an empty pool, which should take just this many objects, all zeroed.
fn expect_room_for(edit pool: Pool, count: Size) {
  expect contents(pool).is_empty()
  handles = List.filled_by(count, _ => pool.create())
  expect pool.create() fails Full {}

  zeros = List.filled(pool.object_size(), u8(0))
  expect contents(pool) == handles.map(handle => (handle.slot, handle.generation, zeros)).sorted()
}

test "a cleared pool keeps its shape, and no kind of walk visits anything" {
  var pool = Pool.with_capacity(8, 4)
  handles = create_many(edit pool, 5, 1)
  expect pool.destroy(handles[1]) and pool.destroy(handles[3])
  pool.clear()
  expect pool.size == 0 and pool.capacity() == 8 and pool.object_size() == 4
  expect contents(pool).is_empty()
  pool.retain((_, edit _) => panic("there's nothing to visit"))
}

test "a full pool is all free after a clear, and refuses the old handles when it's full again" {
  capacity = each(3, 64, 65, 1000)
  var pool = Pool.with_capacity(capacity, each(4, 100))
  cleared = create_many(edit pool, capacity, 255)
  expect pool.create() fails Full {}
  pool.clear()
  expect_room_for(edit pool, capacity)
  for handle in cleared { expect pool.get(handle) is none and not pool.destroy(handle) }
}

test "a clear ends the walks for good" {
  var pool = Pool.with_capacity(4, 4)
  handles = create_many(edit pool, 4, 1)
  var stepped = pool.cursor(), unused = pool.cursor()
  expect pool.next(edit stepped) == handles[0]
  pool.clear()
  expect_room_for(edit pool, 4)
  for _ in 0..6 {
    expect pool.next(edit stepped) is none and pool.next(edit unused) is none
  }
}

test "a clear ends the walks even if the pool has no objects" {
  var pool = Pool.with_capacity(4, 4)
  handles = create_many(edit pool, 4, 1)
  var while_full = pool.cursor()
  for handle in handles { expect pool.destroy(handle) }
  var while_empty = pool.cursor()
  pool.clear()
  expect_room_for(edit pool, 4)
  expect pool.next(edit while_full) is none and pool.next(edit while_empty) is none
}

test "a save from before a clear still restores, but doesn't bring back a walk" {
  var pool = Pool.with_capacity(4, 4)
  first = create_filled(edit pool, 7)
  second = create_filled(edit pool, 9)
  save = save_of(pool)
  var cursor = pool.cursor()
  pool.clear()
  later = create_many(edit pool, 3, 1)

  pool.restore(save)
  expect contents(pool).size == 2 and later.all(handle => not pool.has(handle))
  expect try pool.get(first) == [7, 7, 7, 7]
  expect try pool.get(second) == [9, 9, 9, 9]
  expect save_of(pool) == save and pool.next(edit cursor) is none
}

// An empty slot's notes cover the smaller objects, but not the larger.
test "a cleared pool's save holds nothing of its objects, and empties another pool" {
  object_size = each(4, 100)
  saves = [u8(1), 2].map(byte => {
    var pool = Pool.with_capacity(8, object_size)
    _ = create_many(edit pool, 3, byte)
    pool.clear()
    save_of(pool)
  })

  expect saves[0] == saves[1]
  var other = Pool.with_capacity(8, object_size)
  _ = create_many(edit other, 5, 3)
  other.restore(saves[0])
  expect_room_for(edit other, 8)
}

// A pool of 1,000 that has touched 100 slots, and the one object that it has after a clear.
fn pool_in_second_level() -> (Pool, Handle) {
  var pool = Pool.with_capacity(1000, 4)
  _ = create_many(edit pool, 100, 1)
  pool.clear()
  handle = pool.create()
  (pool, handle)
}

test "a cleared pool's save still needs room for every slot that was touched" {
  (saved, handle) = pool_in_second_level()
  save = save_of(saved)
  expect save.size == 460

  var small = Pool.with_capacity(99, 4), enough = Pool.with_capacity(100, 4)
  expect small.restore(save) fails :too_small
  expect "{RestoreError.too_small}" == "the save has touched more slots than the pool has"
  enough.restore(save)
  expect contents(enough) == [(handle.slot, handle.generation, List.filled(4, u8(0)))]
}

test "a cleared pool's save still needs a pool with the same object size" {
  var pool = Pool.with_capacity(100, 8)
  expect pool.restore(save_of(pool_in_second_level().0)) fails :mismatched
  expect "{RestoreError.mismatched}"
    == "the save's object size or last generation differs from the pool's"
}

test "clearing a copy leaves the original's objects and walks alone" {
  var pool = Pool.with_capacity(4, 4)
  handles = create_many(edit pool, 3, 1)
  var cursor = pool.cursor()
  expect pool.next(edit cursor) == handles[0]

  var other = copy pool
  other.clear()
  expect other.size == 0
  expect pool.size == 3 and handles.all(handle => pool.has(handle))
  for slot in 1..=2 {
    handle = try pool.next(edit cursor)
    expect handle.slot == slot and handle.generation == 1
  }

  expect pool.next(edit cursor) is none
}

test "a new pool can be cleared again and again, even one of no slots" {
  (capacity, object_size) = each((2, 0), (0, 4))
  var pool = Pool.with_capacity(capacity, object_size)
  for _ in 0..each(1, 2) { pool.clear() }
  expect_room_for(edit pool, capacity)
}

test "clearing an empty pool uses up no generations" {
  var pool = Pool.with_capacity(3, 4, last_generation: 2)
  _ = create_many(edit pool, 3, 1)
  for _ in 0..10 { pool.clear() }
  expect_room_for(edit pool, 3)
}

test "a clear retires the slots that have worn out, and brings none back" {
  var pool = Pool.with_capacity(4, 4, last_generation: 2)
  for _ in 0..3 { expect pool.destroy(pool.create()) }
  expect create_many(edit pool, 2, 1).map(handle => handle.generation) == [2, 1]
  expect pool.retired == 1

  for retired in [2, 3, 4, 4] {
    pool.clear()
    expect pool.retired == retired
    expect_room_for(edit pool, 4 - retired)
  }
}

test "a clear retires just the slot whose object had the last generation" {
  var pool = Pool.with_capacity(2, 4, last_generation: 2)
  var handles = create_many(edit pool, 2, 1)
  pool.clear()
  handles.push(pool.create())
  pool.clear()
  expect pool.retired == 1
  expect_room_for(edit pool, 1)
  expect handles.all(handle => not pool.has(handle))
}

test "a save of only retired slots is accepted, and it takes a restore and not a clear to undo it" {
  worn_out = Forgery {
    object_size: 4,
    last_generation: u32.max_value(),
    touched: 1000,
    live_count: 0,
    generations: List.filled(1000, u32(0)),
    masks: List.filled(16, u64(0)),
    starts: [],
    objects: [],
  }.bytes()

  expect worn_out.size == 4164

  var pool = Pool.with_capacity(1000, 4)
  pool.restore(worn_out)
  expect pool.create() fails Full {}
  pool.clear()
  expect pool.create() fails Full {}
  pool.restore(save_of(Pool.with_capacity(1000, 4)))
  expect_room_for(edit pool, 1000)
}

// Only a cursor whose group has been emptied asks the summary where the next object is.
test "a cursor gets out of an emptied group by the new objects, and not the cleared ones" {
  var pool = Pool.with_capacity(9000, 4, last_generation: 2)
  _ = create_many(edit pool, 9000, 1)
  pool.retain((handle, edit _) => handle.slot is 0 | 5000)

  // These are in their last generation, so the clear leaves just the other two slots usable.
  _ = create_many(edit pool, 8998, 1)
  pool.clear()
  handles = create_many(edit pool, 2, 1).sorted_by(handle => handle.slot)

  var cursor = pool.cursor()
  for handle in handles {
    expect pool.next(edit cursor) == handle and pool.destroy(handle)
  }

  expect pool.next(edit cursor) is none
}

test "a clear doesn't panic before the pool has had 2^63 - 1 clears and restores" {
  expect not panics_after(each(1_000_000_000, 1 << 62, Int.max_value() - 1), is_clear: true)
}

test "a clear panics after that, and doesn't let the count wrap" {
  sim.allow_panics(1)
  expect panics_after(Int.max_value(), is_clear: true)
}
