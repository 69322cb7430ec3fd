// Saves and restores pools, as a user would.

import codec
import holepool { Handle, Pool }

fn handle_of(slot: u32, generation: u32) -> Handle {
  Handle.from_bits((u64(generation) << 32) | u64(slot))
}

fn save_of(pool: Pool) -> List<u8> {
  var buffer = List<u8>()
  pool.save(edit buffer)
  buffer
}

fn create_filled(edit pool: Pool, byte: u8) -> Handle {
  handle = pool.create()
  edit bytes = pool.get(handle) else panic("a new handle was refused")
  bytes.fill(byte)
  handle
}

// Slots 0, 2, 4 and 6 are live, 7 is untouched, and the holes are filled in the order 5, 1, 3.
fn pool_with_holes() -> Pool {
  var pool = Pool.with_capacity(8, 4)
  for slot in 0..7 { _ = create_filled(edit pool, u8(slot + 10)) }
  for slot in [u32(3), 1, 5] { expect pool.destroy(handle_of(slot, 1)) }
  pool
}

// These bytes were worked out from README.md, by another program. People keep saves on disk, so a
// change to them needs a new version.
const version_1_save: Text = "484f4c45010000000400000000000000ffffffff070000000400000003000000"
  + "01000000010000000100000001000000010000000100000001000000"
  + "5500000000000000"
  + "050000000100000003000000"
  + "0a0a0a0a0c0c0c0c0e0e0e0e10101010"
  + "c2f2db7b"

test "a save has the bytes that README.md describes, whatever the buffer held" {
  var buffer = List.filled(each(0, 5, 1000), u8(0xee))
  pool_with_holes().save(edit buffer)
  expect codec.hex(buffer) == version_1_save
}

test "a save holds nothing of destroyed objects, or of what the region held at first" {
  set_time_limit(120s)
  saves = [(u8(0), u8(2)), (255, 3)].map(((junk, secret)) => {
    var pool = Pool(List.filled(holepool.region_size(1_000_000, 32), junk), 32)
    handles =
      List.filled_by(1000, at => create_filled(edit pool, if at < 100 { 1 } else { secret }))
    for handle in handles[100..] { expect pool.destroy(handle) }
    save_of(pool)
  })

  expect saves[0] == saves[1] and saves[0].size <= 11_264
}

test "a save keeps to its size limit with as many runs as there can be" {
  touched = each(0, 1, 2, 3, 64, 65, 1001)
  var pool = Pool.with_capacity(2000, each(0, 3))
  for _ in 0..touched { _ = pool.create() }
  pool.retain((handle, edit _) => handle.slot % 2 == 1)
  expect save_of(pool).size <= 64 + pool.size * pool.object_size() + 8 * touched
}
