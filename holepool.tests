// Tests that have to look inside a pool, or to set one up in a way that no user could. Those that
// only need its public calls go in tests/.

import random
import ./runs { run_length }
import ./tests/helpers { full_pool, live_slots, remaining_slots }

// For the tests of the limit on clears and restores, which no test could reach one at a time.
pub fn set_times_reset(edit pool: Pool, count: Int) { pool.times_reset = count }

test "a handle survives being stored as a number" (handle: Handle) {
  expect Handle.from_bits(handle.bits()) == handle
}

test "both ends of a run store its length as runs join" {
  (filled, handles) = full_pool(7)
  var pool = filled
  for slot in [1, 2, 4, 5] { expect pool.destroy(handles[slot]) }
  expect List.filled_by(7, slot => run_length(pool.slots, slot)) == [0, 2, 2, 0, 2, 2, 0]
  expect pool.destroy(handles[3])
  expect run_length(pool.slots, 1) == 5 and run_length(pool.slots, 5) == 5
}

// No generated test would get this far, so it starts just short of the limit.
test "a slot is retired before its generation can wrap around" {
  var pool = Pool.with_capacity(2, 4)
  first = pool.create()
  expect pool.destroy(first)
  pool.slots.set_generation(0, 0xffff_fffe)
  last = pool.create()
  expect last == Handle { slot: 0, generation: 0xffff_ffff }
  expect pool.destroy(last) and pool.retired == 1
  expect pool.create().slot == 1
  expect pool.create() fails Full {}
  expect not pool.has(first) and not pool.has(last) and not pool.has(Handle.from_bits(0))
}

// Destroys an object, and then uses up its slot. There mustn't be any other hole.
fn wear_out(edit pool: Pool, handle: Handle) {
  retired = pool.retired
  expect pool.destroy(handle)
  while pool.retired == retired { expect pool.destroy(pool.create()) }
}

test "holes and retired slots make one run, and the holes inside it are still found" {
  var pool = Pool.with_capacity(10, 4, last_generation: 3)
  handles = List.filled_by(9, _ => pool.create())
  for slot in [0, 2, 3, 5, 7, 6] { wear_out(edit pool, handles[slot]) }
  for slot in [1, 4] { expect pool.destroy(handles[slot]) }
  expect run_length(pool.slots, 0) == 8 and run_length(pool.slots, 7) == 8
  expect live_slots(pool) == [8]

  expect List.filled_by(3, _ => pool.create().slot) == [4, 1, 9]
  expect live_slots(pool) == [1, 4, 8, 9]
  expect pool.create() fails Full {}
}

fn expect_run_lengths(pool: Pool, live: [Handle]) {
  var start = 0
  for end in live.map(handle => Int(handle.slot)).sorted() + [pool.slots.touched] {
    if end > start {
      expect run_length(pool.slots, start) == end - start
      expect run_length(pool.slots, end - 1) == end - start
    }

    start = end + 1
  }
}

test "both ends of every run store its length, whatever has been done" (seed: u8) {
  var pool = Pool.with_capacity(20, 4, last_generation: 4), rng = random.new(seed)
  var handles = List<Handle>()
  while pool.retired < 20 {
    has_room = pool.size + pool.retired < 20
    if has_room and (handles.is_empty() or rng.below(100) < 55) {
      handles.push(pool.create())
    } else {
      expect pool.destroy(handles.swap_remove(rng.below(handles.size)))
    }

    expect_run_lengths(pool, handles)
  }
}

test "both ends of every run store its length, as runs grow across groups" (seed: u8) {
  (filled, all) = full_pool(200)
  var pool = filled, handles = all, rng = random.new(seed)
  while not handles.is_empty() {
    if pool.size < 200 and rng.below(100) < 20 {
      handles.push(pool.create())
    } else {
      expect pool.destroy(handles.swap_remove(rng.below(handles.size)))
    }

    expect_run_lengths(pool, handles)
  }
}

// Each shape is a list of (how many slots, one in how many of them is live, or 0 for none).
test "every walk crosses the edges of batches, and runs that are longer than a batch's reach" {
  set_time_limit(120s)
  shape = each(
    [(1500, 1)].list(),
    [(1, 0), (511, 1), (1, 0), (600, 1)].list(),
    [(100, 1), (batch_reach + 100, 0), (100, 1), (200, 0)].list(),
    [(batch_reach + 200, 64), (600, 1)].list(),
    [(batch_reach - 1, 0), (200, 1)].list(),
    [(batch_reach + 200, 500)].list(),
  )

  is_live = shape.flat_map(((size, gap)) => List.filled_by(size, at => gap > 0 and at % gap == 0))

  // A large region is walked a little differently, so the short shapes get one too.
  object_size = if is_live.size < 2000 { each(4, 1000) } else { 4 }
  var pool = full_pool(is_live.size, object_size).0, expected = List<u32>()
  pool.retain((handle, edit _) => {
    if is_live[handle.slot] { expected.push(handle.slot) }
    is_live[handle.slot]
  })

  expect expected.size == is_live.count(live => live) and live_slots(pool) == expected
  var cursor = pool.cursor()
  expect remaining_slots(pool, edit cursor) == expected

  var by_cursor = copy pool, visited = List<u32>()
  cursor = by_cursor.cursor()
  while by_cursor.next(edit cursor) is some(handle) {
    visited.push(handle.slot)
    expect by_cursor.destroy(handle)
  }

  expect visited == expected
  visited.clear()
  pool.retain((handle, edit _) => {
    visited.push(handle.slot)
    false
  })

  expect visited == expected and pool.size == 0
}

// A walk that searched the run, or hopped from group to group, would find the false objects.
test "a walk doesn't look inside a long run, even if the object before it was destroyed" {
  (filled, handles) = full_pool(batch_reach + 3000)
  var pool = filled, cursor = pool.cursor()
  for slot in 0..2 { expect pool.next(edit cursor) == handles[slot] }
  survivor = batch_reach + 2000
  pool.retain((handle, edit _) => handle.slot < 3 or handle.slot >= survivor)
  expect pool.next(edit cursor) == handles[2] and not pool.is_nearly_empty()
  for slot in each([2].list(), [0, 1, 2].list()) { expect pool.destroy(handles[slot]) }

  for slot in [batch_reach + 100, survivor - 100] {
    layout.forge_mask(edit pool.slots, slot, ~u64(0))
  }

  expect pool.next(edit cursor) == handles[survivor]
  expect live_slots(pool).size == pool.size
}

// Each jump here is to a new page, so a whole batch of 512 would take about 20 microseconds.
test "a step makes only a few jumps in a nearly empty pool" {
  var pool = full_pool(30_000).0
  pool.retain((handle, edit _) => handle.slot % 300 == 0)
  var cursor = pool.cursor()
  for slot in 0..30_000 by 300 {
    expect (try pool.next(edit cursor)).slot == slot and cursor.count <= 32
  }

  expect pool.next(edit cursor) is none
}

test "a step reads fewer masks in the sparse part of a dense pool" {
  var pool = full_pool(40_000).0
  pool.retain((handle, edit _) => handle.slot % 128 == 0 or handle.slot >= 35_000)
  var cursor = pool.cursor()
  for slot in [0, 128] { expect (try pool.next(edit cursor)).slot == slot }
  expect cursor.count <= 128
  expect remaining_slots(pool, edit cursor).size == pool.size - 2
}
