// What several files of tests share. None of it decides what a right answer is, so both plain
// models can use it.

import holepool { Handle, Pool }

pub fn handle_of(slot: u32, generation: u32) -> Handle {
  Handle.from_bits((u64(generation) << 32) | u64(slot))
}

pub fn save_of(pool: Pool) -> List<u8> {
  var buffer = List<u8>()
  pool.save(edit buffer)
  buffer
}

pub fn create_filled(edit pool: Pool, byte: u8) -> Handle {
  handle = pool.create()
  edit bytes = pool.get(handle) else panic("a new handle was refused")
  bytes.fill(byte)
  handle
}

// Each object's slot, generation and bytes, in the order of a walk.
pub fn contents(pool: Pool) -> List<(u32, u32, List<u8>)> {
  var found = List<(u32, u32, List<u8>)>(), cursor = pool.cursor()
  pool.each((handle, bytes) => {
    expect pool.next(edit cursor) == handle
    found.push((handle.slot, handle.generation, bytes.list()))
  })

  expect pool.next(edit cursor) is none and pool.size == found.size
  found
}
