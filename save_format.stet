// The bytes of a save, which README.md describes for other readers.
//
//   | header | generations | masks | the starts of the listed runs | live objects | checksum |
//
// The notes in the empty slots aren't saved. Their lengths follow from the generations and the
// masks, and their links from the order of the starts.

import crc
import ./runs { Runs }
import ./slots as layout { Slot, Slots }

const magic: u32 = 0x454c_4f48  // "HOLE"
const version: u32 = 1

// Where each field of the header lies.
const magic_at = 0
const version_at = 4
const object_size_at = 8
const last_generation_at = 16
const touched_at = 20
const live_count_at = 24
const run_count_at = 28
const header_size = 32

const checksum_size = 4

// Replaces what the buffer holds by a save.
pub fn write(slots: Slots, runs: Runs, live_count: Slot, last_generation: u32, edit out: List<u8>) {
  // The header is filled in last, once the runs have been counted.
  out.clear()
  out.grow_to(header_size, 0)
  out.extend(slots.touched_generations())
  out.extend(slots.touched_masks())
  run_count = runs.pack_starts(slots, edit out)
  out.reserve(live_count * slots.object_size + checksum_size)
  slots.pack_objects(edit out)

  out.store_le32(magic_at, magic)
  out.store_le32(version_at, version)
  out.store_le64(object_size_at, u64(slots.object_size))
  out.store_le32(last_generation_at, last_generation)
  out.store_le32(touched_at, u32(slots.touched))
  out.store_le32(live_count_at, u32(live_count))
  out.store_le32(run_count_at, u32(run_count))
  out.put_le32(crc.crc32(0, out))
}
