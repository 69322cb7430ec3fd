// The bytes of a save, which README.md describes for other readers.
//
//   | header | generations | masks | the starts of the listed runs | live objects | checksum |
//
// The notes in the empty slots aren't saved. Their lengths follow from the generations and the
// masks, and their links from the order of the starts.

import crc
import ./runs { Runs, retired_mark, start_size }
import ./slots as layout { Slot, Slots, generation_size, group_count, group_size, mask_size }

const magic: u32 = 0x454c_4f48  // "HOLE"
const version: u32 = 1

// Where each field of the header lies.
const magic_at = 0
const version_at = 4
const object_size_at = 8
const last_generation_at = 16
const touched_at = 20
const live_count_at = 24
const run_count_at = 28
const header_size = 32

const checksum_size = 4

// Replaces what the buffer holds by a save.
pub fn write(slots: Slots, runs: Runs, live_count: Slot, last_generation: u32, edit out: List<u8>) {
  // The header is filled in last, once the runs have been counted.
  out.clear()
  out.grow_to(header_size, 0)
  out.extend(slots.touched_generations())
  out.extend(slots.touched_masks())
  run_count = runs.pack_starts(slots, edit out)
  out.reserve(live_count * slots.object_size + checksum_size)
  slots.pack_objects(edit out)

  out.store_le32(magic_at, magic)
  out.store_le32(version_at, version)
  out.store_le64(object_size_at, u64(slots.object_size))
  out.store_le32(last_generation_at, last_generation)
  out.store_le32(touched_at, u32(slots.touched))
  out.store_le32(live_count_at, u32(live_count))
  out.store_le32(run_count_at, u32(run_count))
  out.put_le32(crc.crc32(0, out))
}

// The parts of some bytes that are laid out as a save, which may still be forged.
pub data Save {
  object_size: Size,
  last_generation: u32,
  touched: Slot,
  live_count: Slot,
  generations: [u8],
  masks: [u8],
  starts: [u8],
  objects: [u8],
}
  where generations.size == touched * generation_size,
    masks.size == group_count(touched) * mask_size

// Returns none unless the bytes are an intact save, of a pool that keeps every rule. Anyone can
// work out a checksum, so a right one doesn't excuse any other test.
pub fn read(bytes: [u8]) -> Save? {
  save = try split(bytes)
  end = bytes.size - checksum_size
  if bytes.load_le32(end) != crc.crc32(0, bytes[..end]) { return none }
  if save.check_slots() and save.check_starts() { save } else { none }
}

// Returns none unless the header is of this version, and accounts for every byte.
fn split(bytes: [u8]) -> Save? {
  if bytes.size < header_size { return none }
  if bytes.load_le32(magic_at) != magic or bytes.load_le32(version_at) != version { return none }

  object_size = try Size.of(bytes.load_le64(object_size_at))
  touched: Slot = bytes.load_le32(touched_at)
  live_count: Slot = bytes.load_le32(live_count_at)
  run_count: Slot = bytes.load_le32(run_count_at)

  masks_at = header_size + touched * generation_size
  starts_at = masks_at + group_count(touched) * mask_size
  objects_at = starts_at + run_count * start_size
  end = bytes.size - checksum_size
  if i128(live_count) * object_size != end - objects_at { return none }

  Save {
    object_size,
    last_generation: bytes.load_le32(last_generation_at),
    touched,
    live_count,
    generations: bytes[header_size..masks_at],
    masks: bytes[masks_at..starts_at],
    starts: bytes[starts_at..objects_at],
    objects: bytes[objects_at..end],
  }
}

inline fn Save.generation(self, slot: Int) -> u32 {
  require 0 <= slot < @touched

  @generations.load_le32(slot * generation_size)
}

inline fn Save.is_live(self, slot: Int) -> Bool {
  require 0 <= slot < group_count(@touched) * group_size

  (@masks.load_le64(slot / group_size * mask_size) >> (slot % group_size)) & 1 == 1
}

// Whether each slot's generation suits its state, and the live slots are touched and counted.
fn Save.check_slots(self) -> Bool {
  var live_count = 0
  for slot in 0..@touched {
    // A live slot's is from 1 to the last. An empty one's is from 0 to the one before.
    live = Int(@is_live(slot))
    if not (0 <= @generation(slot) - live < @last_generation) { return false }
    live_count += live
  }

  for slot in @touched..group_count(@touched) * group_size {
    if @is_live(slot) { return false }
  }

  @last_generation > 0 and live_count == @live_count
}

// Whether the starts are those of the runs that have a hole, each once.
fn Save.check_starts(self) -> Bool {
  var is_owed = List.filled(@touched, false), reaches_hole = false
  for slot in reverse 0..@touched {
    // Whether a slot is live is a coin toss, so this doesn't branch on it.
    is_usable = @generation(slot) != retired_mark
    reaches_hole = (not @is_live(slot)) & (is_usable | reaches_hole)
    is_owed[slot] = reaches_hole & (slot == 0 or @is_live(slot - 1))
  }

  for i in 0..@starts.size / start_size {
    start = @starts.load_le32(i * start_size)
    if start >= @touched or not is_owed[start] { return false }
    is_owed[start] = false
  }

  not is_owed.has(true)
}
