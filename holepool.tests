import random
import sim
import tasks
import ./runs { run_length }

// A pool whose slots are all live, and their handles in slot order.
fn full_pool(capacity: Size, object_size: Size = 4) -> (Pool, List<Handle>) {
  var pool = Pool.with_capacity(capacity, object_size), handles = List<Handle>()
  for _ in 0..capacity { handles.push(pool.create()) }
  (pool, handles)
}

test "an object starts as zeros, and keeps what's written to it" {
  var pool = Pool(List.filled(100, u8(0xff)), 3)
  handle = pool.create()
  edit bytes = try pool.get(handle)
  expect bytes == [0, 0, 0]
  bytes.copy_from("cat")
  expect try pool.get(handle) == "cat".bytes
  expect pool.size == 1 and pool.object_size() == 3
}

test "a stale handle isn't mistaken for the object that takes its slot" {
  var pool = Pool.with_capacity(4, 8)
  stale = pool.create()
  expect pool.destroy(stale)
  fresh = pool.create()
  expect fresh.slot == stale.slot
  expect not pool.has(stale) and pool.get(stale) is none and not pool.destroy(stale)
  expect pool.has(fresh) and pool.size == 1
}

test "a made-up handle is refused" {
  // Every untouched slot in this region looks live, and in its last generation.
  var pool = Pool(List.filled(region_size(70, 24), u8(0xff)), 24)
  expect pool.destroy(pool.create())
  slot = each(u32(0), 1, 9, 10, 64, 69, 70, 0xffff_ffff)
  generation = each(u32(0), 1, 2, 0xffff_ffff)
  handle = Handle { slot, generation }
  expect not pool.has(handle) and pool.get(handle) is none and not pool.destroy(handle)
}

test "a handle survives being stored as a number" (handle: Handle) {
  expect Handle.from_bits(handle.bits()) == handle
}

test "the handle in zeroed bytes finds nothing" {
  (pool, _) = full_pool(2)
  expect not pool.has(Handle.from_bits(0))
}

test "a pool is full after as many objects as it was sized for" {
  capacity = each(0, 1, 5)
  var pool = full_pool(capacity).0
  expect pool.capacity() == capacity
  expect pool.create() fails Full {}
  expect pool.size == capacity
  expect "{Full {}}" == "the pool has no slots left"
}

test "asking for more slots than a handle can name panics" {
  sim.allow_panics(1)
  capacity = each(1, 1 << 32)
  made = tasks.isolated(
    () => some(Pool.with_capacity(capacity, 4).capacity())
  ) catch tasks.StopReport(_) {
    none
  }

  if capacity == 1 { expect made == 1 } else { expect made is none }
}

test "holes are filled before untouched space" {
  var pool = Pool.with_capacity(10, 4)
  handles = [pool.create(), pool.create(), pool.create(), pool.create()]
  for slot in [0, 2, 3] { expect pool.destroy(handles[slot]) }
  expect [pool.create().slot, pool.create().slot, pool.create().slot].sorted() == [0, 2, 3]
  expect pool.create().slot == 4
}

test "both ends of a run store its length as runs join" {
  (filled, handles) = full_pool(7)
  var pool = filled
  for slot in [1, 2, 4, 5] { expect pool.destroy(handles[slot]) }
  expect List.filled_by(7, slot => run_length(pool.slots, slot)) == [0, 2, 2, 0, 2, 2, 0]
  expect pool.destroy(handles[3])
  expect run_length(pool.slots, 1) == 5 and run_length(pool.slots, 5) == 5
}

fn live_slots(pool: Pool) -> List<u32> {
  var found = List<u32>()
  pool.each((handle, _) => found.push(handle.slot))
  found
}

test "a walk jumps over runs at the start, in the middle and at the end" {
  var pool = full_pool(10).0
  pool.retain((handle, edit _) => handle.slot is 2 | 3 | 7)
  expect live_slots(pool) == [2, 3, 7]
  pool.retain((_, edit _) => false)
  expect live_slots(pool) == [] and pool.size == 0
}

test "a new pool has nothing to visit" {
  expect live_slots(Pool(List.filled(each(0, 100), u8(0)), 4)) == []
}

test "a walk can be made inside another" {
  (filled, handles) = full_pool(5)
  var pool = filled, pairs = List<(u32, u32)>()
  for slot in [1, 2] { expect pool.destroy(handles[slot]) }
  pool.each((outer, _) => {
    pool.each((inner, _) => if outer.slot < inner.slot { pairs.push((outer.slot, inner.slot)) })
  })

  expect pairs == [(0, 3), (0, 4), (3, 4)]
}

data Stopped { slot: u32 }

test "a walk stops at its closure's first failure" {
  var pool = full_pool(4).0
  expect pool.each((handle, _) => {
    if handle.slot > 0 { fail Stopped { slot: handle.slot } }
  }) fails Stopped { slot: 1 }

  expect pool.retain((handle, edit _) => {
    if handle.slot == 2 { fail Stopped { slot: handle.slot } }
    false
  }) fails Stopped { slot: 2 }

  expect live_slots(pool) == [2, 3]
}

test "a retain that fails has destroyed what it refused, in that batch and in earlier ones" {
  var pool = full_pool(1200).0
  stop = each(u32(0), 5, 511, 512, 700)
  expect pool.retain((handle, edit _) => {
    if handle.slot == stop { fail Stopped { slot: stop } }
    handle.slot % 3 == 0
  }) fails Stopped { .. }

  all = List.filled_by(1200, slot => u32(slot))
  expect live_slots(pool) == all.filter(slot => slot % 3 == 0 or slot >= stop)
}

// A pool of 4 is walked by jumps, and one of 1,200 in batches.
test "a walk reports a failure at any object, and retain keeps what was written before it" {
  (count, stop) = each((4, 0), (4, 3), (1200, 0), (1200, 511), (1200, 512), (1200, 1199))
  (filled, handles) = full_pool(count)
  var pool = filled, visits = 0
  expect pool.each((handle, _) => {
    visits += 1
    if handle.slot == stop { fail Stopped { slot: handle.slot } }
  }) fails Stopped { .. }

  expect visits == stop + 1
  expect pool.retain((handle, edit bytes) => {
    bytes.store_le32(0, 7)
    if handle.slot == stop { fail Stopped { slot: handle.slot } }
    true
  }) fails Stopped { .. }

  for slot, handle in handles {
    expect (try pool.get(handle)).load_le32(0) == if slot <= stop { 7 } else { 0 }
  }
}

// No generated test would get this far, so it starts just short of the limit.
test "a slot is retired before its generation can wrap around" {
  var pool = Pool.with_capacity(2, 4)
  first = pool.create()
  expect pool.destroy(first)
  pool.slots.set_generation(0, 0xffff_fffe)
  last = pool.create()
  expect last == Handle { slot: 0, generation: 0xffff_ffff }
  expect pool.destroy(last) and pool.retired == 1
  expect pool.create().slot == 1
  expect pool.create() fails Full {}
  expect not pool.has(first) and not pool.has(last) and not pool.has(Handle.from_bits(0))
}

// Destroys an object, and then uses up its slot. There mustn't be any other hole.
fn wear_out(edit pool: Pool, handle: Handle) {
  retired = pool.retired
  expect pool.destroy(handle)
  while pool.retired == retired { expect pool.destroy(pool.create()) }
}

test "holes and retired slots make one run, and the holes inside it are still found" {
  var pool = Pool.with_capacity(10, 4, last_generation: 3)
  handles = List.filled_by(9, _ => pool.create())
  for slot in [0, 2, 3, 5, 7, 6] { wear_out(edit pool, handles[slot]) }
  for slot in [1, 4] { expect pool.destroy(handles[slot]) }
  expect run_length(pool.slots, 0) == 8 and run_length(pool.slots, 7) == 8
  expect live_slots(pool) == [8]

  expect List.filled_by(3, _ => pool.create().slot) == [4, 1, 9]
  expect live_slots(pool) == [1, 4, 8, 9]
  expect pool.create() fails Full {}
}

fn remaining_slots(pool: Pool, edit cursor: Cursor) -> List<u32> {
  var found = List<u32>()
  while pool.next(edit cursor) is some(handle) { found.push(handle.slot) }
  found
}

test "a cursor gets past objects that are destroyed ahead of it, in any order" {
  (filled, handles) = full_pool(7)
  var pool = filled, cursor = pool.cursor()
  expect pool.next(edit cursor) == handles[0]
  for slot in each([0, 1, 2, 3], [3, 2, 1, 0], [1, 3, 0, 2], [2, 0, 3, 1]) {
    expect pool.destroy(handles[slot])
  }

  expect remaining_slots(pool, edit cursor) == [4, 5, 6]
}

test "a cursor gets past whole groups that are emptied between two steps, in any order" {
  set_time_limit(120s)
  (filled, handles) = full_pool(1000)
  var pool = filled, cursor = pool.cursor()
  for slot in 0..=each(0, 62, 63, 64) { expect pool.next(edit cursor) == handles[slot] }
  survivor = each(319, 895, 896, 999, 1000)
  var doomed = copy handles[each(0, 1)..survivor]
  match each(0..3) {
    0 => {}
    1 => doomed.reverse()
    else => doomed.sort_by(handle => handle.slot * 37 % 1001)
  }

  for handle in doomed { expect pool.destroy(handle) }
  expect remaining_slots(pool, edit cursor) == handles[survivor..].map(handle => handle.slot)
}

test "a cursor whose group is emptied finds a last group of one slot, or none" {
  (filled, handles) = full_pool(each(63, 64, 65, 66))
  var pool = filled, cursor = pool.cursor()
  expect pool.next(edit cursor) == handles[0]
  for handle in handles.first_items(64) { expect pool.destroy(handle) }
  expect remaining_slots(pool, edit cursor) == live_slots(pool)
  expect pool.size == max(handles.size - 64, 0)
}

test "a walk that creates an object at each step doesn't chase them into untouched space" {
  count = each(3, 70, 600)
  var pool = Pool.with_capacity(2000, 4)
  for _ in 0..count { _ = pool.create() }
  var cursor = pool.cursor()
  while pool.next(edit cursor) is not none { _ = pool.create() }
  expect pool.size == 2 * count
}

test "a walk that has ended stays ended" {
  (filled, handles) = full_pool(2)
  var pool = filled, cursor = pool.cursor()
  for handle in handles { expect pool.destroy(handle) }
  expect pool.next(edit cursor) is none
  for _ in handles { _ = pool.create() }
  expect pool.next(edit cursor) is none
}

test "a cursor panics in a pool that has touched fewer slots than its own had" {
  sim.allow_panics(1)
  for touched in 2..=4 {
    found = tasks.isolated(() => {
      var cursor = full_pool(3).0.cursor()
      some(remaining_slots(full_pool(touched).0, edit cursor))
    }) catch tasks.StopReport(_) {
      none
    }

    if touched < 3 { expect found is none } else { expect try found == [0, 1, 2] }
  }
}

test "in any other pool, a cursor returns only live objects, even from inside a run" {
  (own, _) = full_pool(1000)
  var cursor = own.cursor(), other = full_pool(1200).0
  for _ in 0..200 { _ = own.next(edit cursor) }
  other.retain((handle, edit _) => handle.slot is 5 | 900 | 1100)
  expect remaining_slots(other, edit cursor) == [900]
}

fn expect_run_lengths(pool: Pool, live: [Handle]) {
  var start = 0
  for end in live.map(handle => Int(handle.slot)).sorted() + [pool.slots.touched] {
    if end > start {
      expect run_length(pool.slots, start) == end - start
      expect run_length(pool.slots, end - 1) == end - start
    }

    start = end + 1
  }
}

test "both ends of every run store its length, whatever has been done" (seed: u8) {
  var pool = Pool.with_capacity(20, 4, last_generation: 4), rng = random.new(seed)
  var handles = List<Handle>()
  while pool.retired < 20 {
    has_room = pool.size + pool.retired < 20
    if has_room and (handles.is_empty() or rng.below(100) < 55) {
      handles.push(pool.create())
    } else {
      expect pool.destroy(handles.swap_remove(rng.below(handles.size)))
    }

    expect_run_lengths(pool, handles)
  }
}

test "both ends of every run store its length, as runs grow across groups" (seed: u8) {
  (filled, all) = full_pool(200)
  var pool = filled, handles = all, rng = random.new(seed)
  while not handles.is_empty() {
    if pool.size < 200 and rng.below(100) < 20 {
      handles.push(pool.create())
    } else {
      expect pool.destroy(handles.swap_remove(rng.below(handles.size)))
    }

    expect_run_lengths(pool, handles)
  }
}

// Each shape is a list of (how many slots, one in how many of them is live, or 0 for none).
test "every walk crosses the edges of batches, and runs that are longer than a batch's reach" {
  set_time_limit(120s)
  shape = each(
    [(1500, 1)].list(),
    [(1, 0), (511, 1), (1, 0), (600, 1)].list(),
    [(100, 1), (batch_reach + 100, 0), (100, 1), (200, 0)].list(),
    [(batch_reach + 200, 64), (600, 1)].list(),
    [(batch_reach - 1, 0), (200, 1)].list(),
    [(batch_reach + 200, 500)].list(),
  )

  is_live = shape.flat_map(((size, gap)) => List.filled_by(size, at => gap > 0 and at % gap == 0))

  // A large region is walked a little differently, so the short shapes get one too.
  object_size = if is_live.size < 2000 { each(4, 1000) } else { 4 }
  var pool = full_pool(is_live.size, object_size).0, expected = List<u32>()
  pool.retain((handle, edit _) => {
    if is_live[handle.slot] { expected.push(handle.slot) }
    is_live[handle.slot]
  })

  expect expected.size == is_live.count(live => live) and live_slots(pool) == expected
  var cursor = pool.cursor()
  expect remaining_slots(pool, edit cursor) == expected

  var by_cursor = copy pool, visited = List<u32>()
  cursor = by_cursor.cursor()
  while by_cursor.next(edit cursor) is some(handle) {
    visited.push(handle.slot)
    expect by_cursor.destroy(handle)
  }

  expect visited == expected
  visited.clear()
  pool.retain((handle, edit _) => {
    visited.push(handle.slot)
    false
  })

  expect visited == expected and pool.size == 0
}

// A walk that searched the run, or hopped from group to group, would find the false objects.
test "a walk doesn't look inside a long run, even if the object before it was destroyed" {
  (filled, handles) = full_pool(batch_reach + 3000)
  var pool = filled, cursor = pool.cursor()
  for slot in 0..2 { expect pool.next(edit cursor) == handles[slot] }
  survivor = batch_reach + 2000
  pool.retain((handle, edit _) => handle.slot < 3 or handle.slot >= survivor)
  expect pool.next(edit cursor) == handles[2] and not pool.is_nearly_empty()
  for slot in each([2].list(), [0, 1, 2].list()) { expect pool.destroy(handles[slot]) }

  for slot in [batch_reach + 100, survivor - 100] {
    layout.forge_mask(edit pool.slots, slot, ~u64(0))
  }

  expect pool.next(edit cursor) == handles[survivor]
  expect live_slots(pool).size == pool.size
}

// Each jump here is to a new page, so a whole batch of 512 would take about 20 microseconds.
test "a step makes only a few jumps in a nearly empty pool" {
  var pool = full_pool(30_000).0
  pool.retain((handle, edit _) => handle.slot % 300 == 0)
  var cursor = pool.cursor()
  for slot in 0..30_000 by 300 {
    expect (try pool.next(edit cursor)).slot == slot and cursor.count <= 32
  }

  expect pool.next(edit cursor) is none
}

test "a step reads fewer masks in the sparse part of a dense pool" {
  var pool = full_pool(40_000).0
  pool.retain((handle, edit _) => handle.slot % 128 == 0 or handle.slot >= 35_000)
  var cursor = pool.cursor()
  for slot in [0, 128] { expect (try pool.next(edit cursor)).slot == slot }
  expect cursor.count <= 128
  expect remaining_slots(pool, edit cursor).size == pool.size - 2
}

// Clears or restores a pool that has already had so many of those, and says whether that panicked.
fn panics_after(earlier: Int, is_clear: Bool) -> Bool {
  tasks.isolated(() => {
    var pool = full_pool(2).0, save = List<u8>()
    pool.save(edit save)
    pool.times_reset = earlier
    expect pool.restore([]) fails :damaged
    if is_clear { pool.clear() } else { pool.restore(save) }
    false
  }) catch tasks.StopReport(_) {
    true
  }
}

test "a clear or a restore doesn't panic before the pool has had 2^63 - 1 of them" {
  expect not panics_after(each(1_000_000_000, 1 << 62, Int.max_value() - 1), each(true, false))
}

test "a clear or a restore panics after that, and doesn't let the count wrap" {
  sim.allow_panics(1)
  expect panics_after(Int.max_value(), each(true, false))
}
