// What several files of tests share. None of it decides what a right answer is, so both plain
// models can use it.

import holepool { Cursor, Handle, Pool }
import tasks

pub fn handle_of(slot: u32, generation: u32) -> Handle {
  Handle.from_bits((u64(generation) << 32) | u64(slot))
}

pub fn save_of(pool: Pool) -> List<u8> {
  var buffer = List<u8>()
  pool.save(edit buffer)
  buffer
}

// A pool whose slots are all live, and their handles in slot order.
pub fn full_pool(capacity: Size, object_size: Size = 4) -> (Pool, List<Handle>) {
  var pool = Pool.with_capacity(capacity, object_size), handles = List<Handle>()
  for _ in 0..capacity { handles.push(pool.create()) }
  (pool, handles)
}

pub fn create_filled(edit pool: Pool, byte: u8) -> Handle {
  handle = pool.create()
  edit bytes = pool.get(handle) else panic("a new handle was refused")
  bytes.fill(byte)
  handle
}

// The slots that `each` visits.
pub fn live_slots(pool: Pool) -> List<u32> {
  var found = List<u32>()
  pool.each((handle, _) => found.push(handle.slot))
  found
}

// The slots that a cursor has still to return.
pub fn remaining_slots(pool: Pool, edit cursor: Cursor) -> List<u32> {
  var found = List<u32>()
  while pool.next(edit cursor) is some(handle) { found.push(handle.slot) }
  found
}

// Each object's slot, generation and bytes, in the order of a walk.
pub fn contents(pool: Pool) -> List<(u32, u32, List<u8>)> {
  var found = List<(u32, u32, List<u8>)>(), cursor = pool.cursor()
  pool.each((handle, bytes) => {
    expect pool.next(edit cursor) == handle
    found.push((handle.slot, handle.generation, bytes.list()))
  })

  expect pool.next(edit cursor) is none and pool.size == found.size
  found
}

// Clears or restores a pool that has already had so many of those, and says whether that panicked.
pub fn panics_after(earlier: Int, is_clear: Bool) -> Bool {
  tasks.isolated(() => {
    var pool = full_pool(2).0
    save = save_of(pool)
    holepool.set_times_reset(edit pool, earlier)
    expect pool.restore([]) fails :damaged
    if is_clear { pool.clear() } else { pool.restore(save) }
    false
  }) catch tasks.StopReport(_) {
    true
  }
}
