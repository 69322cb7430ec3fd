// The bytes of a save, which docs/saves.md describes for other readers.
//
//   | header | generations | masks | the starts of the listed runs | live objects | checksum |
//
// The notes in the empty slots aren't saved. Their lengths follow from the generations and the
// masks, and their links from the order of the starts.
//
// `write` makes a save. A restore has `read` check all of it, and only then unpacks its parts.

part proofs/save_format

import crc
import ./proofs/chains { slot_at }
import ./runs {
  Runs, all_listed, belongs_in_list, has_lengths, is_list_for, list_is_right, no_run, reaches_hole,
  usable_of,
}
import ./slots as layout {
  Slot, Slots, generation_size, group_count, group_size, has_none_from, mask_size, retired_mark,
}

const magic: u32 = 0x454c_4f48  // "HOLE"
const version: u32 = 1

// Where each field of the header lies.
const magic_at = 0
const version_at = 4
const object_size_at = 8
const last_generation_at = 16
const touched_at = 20
const live_count_at = 24
const run_count_at = 28
const header_size = 32

const start_size = 4
const checksum_size = 4

// Replaces what the buffer holds by a save.
pub fn write(slots: Slots, runs: Runs, live_count: Slot, edit out: List<u8>) {
  proved require runs.describes(slots), live_count == slots.live.count(is_live => is_live)
  claim terminates
  claim split(out) is some(save)
    and save.is_of(slots, runs)
    and save.live_count == live_count
    and has_none_from(save.masks, save.touched)
  claim has_checksum(out)
  claim out.size <= 64 + live_count * slots.object_size + 8 * slots.touched

  proof list_is_right(runs, slots)
  proof packed_size_is_product(slots.live, slots.object_size, slots.touched)

  // The header is filled in last, once the runs have been counted.
  out.clear()
  out.grow_to(header_size, 0)
  generations = slots.touched_generations()
  masks = slots.touched_masks()
  out.extend(generations)
  out.extend(masks)

  run_count = pack_starts(runs, slots, edit out)
  out.reserve(live_count * slots.object_size + checksum_size)
  pack_objects(slots, edit out)

  prove out[header_size..header_size + generations.size] == generations
  seal(slots.object_size, slots.last_generation, slots.touched, live_count, run_count, edit out)
}

// Appends the start of each run in the list, in order, and returns how many there are.
fn pack_starts(runs: Runs, slots: Slots, edit out: List<u8>) -> Slot {
  proved require runs.describes(slots)
  claim terminates
  claim result == runs.order.size and out.size == old out.size + result * start_size
  claim (old out).is_prefix_of(out) and starts_in(out[old out.size..]) == runs.order

  proof list_is_right(runs, slots)
  var start = runs.first_run, count = 0
  while start != no_run {
    spec left = runs.order.size - count

    decreases left
    invariant 0 <= count <= runs.order.size and start == slot_at(runs.order, count)
    invariant out.size == old out.size + count * start_size and (old out).is_prefix_of(out)
    invariant every i in 0..count {
      out.load_le32(old out.size + i * start_size) == runs.order[i]
    }

    out.put_le32(u32(start))
    start = slots.note(start, :next_run)
    count += 1
  }

  count
}

// Works out the slots' runs, and lists them in the order that `pack_starts` wrote.
pub fn unpack_starts(starts: [u8], edit slots: Slots) -> Runs {
  spec usable = usable_of(old slots.generations)
  spec order = starts_in(starts)
  proved require is_list_for(order, slots.live, usable), slots.has_valid_wear()
  proved require every slot in 0..slots.touched { usable[slot] or not slots.live[slot] }
  claim never panics
  claim result.describes(slots) and result.order == order

  var runs = Runs.unlisted(edit slots)
  for i in reverse 0..starts.size / start_size {
    invariant runs.order == order[i..] and runs.can_relink(slots)

    // Linking a run leaves the lengths as they were.
    invariant has_lengths(slots)

    prove order.has(order[i])
    runs.link_run(edit slots, starts.load_le32(i * start_size))
  }

  proof all_listed(runs, slots)
  runs
}

// Appends the live objects' bytes, in the order of their slots.
fn pack_objects(slots: Slots, edit out: List<u8>) {
  claim out.size == old out.size + packed_size(slots.live, slots.object_size, slots.touched)
  claim (old out).is_prefix_of(out) and are_packed_in(slots, out, old out.size, slots.touched)

  for slot in 0..slots.touched {
    invariant out.size == old out.size + packed_size(slots.live, slots.object_size, slot)

    // Appending an object leaves the earlier ones where they were.
    invariant (old out).is_prefix_of(out) and are_packed_in(slots, out, old out.size, slot)

    if slots.is_live(slot) { out.extend(slots.read_object(slot)) }
  }
}

// Gives the live objects the bytes that `pack_objects` wrote.
pub fn unpack_objects(objects: [u8], edit slots: Slots) {
  proved require objects.size == slots.live.count(is_live => is_live) * slots.object_size
  claim never panics
  claim are_packed_in(slots, objects, 0, slots.touched)

  proof packed_size_is_product(slots.live, slots.object_size, slots.touched)
  var at = 0
  for slot in 0..slots.touched {
    invariant at == packed_size(slots.live, slots.object_size, slot)

    // Writing an object leaves the earlier ones as they were.
    invariant are_packed_in(slots, objects, 0, slot)

    if slots.is_live(slot) {
      proof packed_size_grows(slots.live, slots.object_size, slot + 1, slots.touched)
      slots.set_object(slot, objects[at..at + slots.object_size])
      at += slots.object_size
    }
  }
}

// Fills in the header, and appends the checksum.
fn seal(
  object_size: Size,
  last_generation: u32,
  touched: Slot,
  live_count: Slot,
  run_count: Slot,
  edit out: List<u8>,
) {
  spec masks_at = header_size + touched * generation_size
  spec starts_at = masks_at + layout.groups_in(touched) * mask_size
  spec objects_at = starts_at + run_count * start_size
  proved require out.size == objects_at + live_count * object_size
  claim out.size == old out.size + checksum_size and has_checksum(out)
  claim split(out) is some(save)
    and save.object_size == object_size
    and save.last_generation == last_generation
    and save.touched == touched
    and save.live_count == live_count
    and save.generations == (old out)[header_size..masks_at]
    and save.masks == (old out)[masks_at..starts_at]
    and save.starts == (old out)[starts_at..objects_at]
    and save.objects == (old out)[objects_at..]

  out.store_le32(magic_at, magic)
  out.store_le32(version_at, version)
  out.store_le64(object_size_at, u64(object_size))
  out.store_le32(last_generation_at, last_generation)
  out.store_le32(touched_at, u32(touched))
  out.store_le32(live_count_at, u32(live_count))
  out.store_le32(run_count_at, u32(run_count))
  out.put_le32(crc.crc32(0, out))
  prove out.load_le64(object_size_at) == object_size
  prove out.load_le32(touched_at) == touched
  prove out.load_le32(live_count_at) == live_count
  prove out.load_le32(run_count_at) == run_count
  prove is_framed(out)
  prove out[header_size..masks_at] == (old out)[header_size..masks_at]
  prove out[masks_at..starts_at] == (old out)[masks_at..starts_at]
  prove out[starts_at..objects_at] == (old out)[starts_at..objects_at]
  prove out[objects_at..out.size - checksum_size] == (old out)[objects_at..]
}

// The parts of some bytes that are laid out as a save, which may still be forged.
pub data Save {
  object_size: Size,
  last_generation: u32,
  touched: Slot,
  live_count: Slot,
  generations: [u8],
  masks: [u8],
  starts: [u8],
  objects: [u8],
}
  where generations.size == touched * generation_size,
    masks.size == group_count(touched) * mask_size

// Returns none unless the bytes are an intact save, of a pool that keeps every rule. Anyone can
// work out a checksum, so a right one doesn't excuse any other test.
pub fn read(bytes: [u8]) -> Save? {
  claim never panics
  claim terminates
  claim result is none or result == split(bytes)
  claim (result is not none)
    == (split(bytes) is some(parts)
      and has_checksum(bytes)
      and parts.has_valid_slots()
      and parts.has_valid_starts())

  save = try split(bytes)
  end = bytes.size - checksum_size
  if bytes.load_le32(end) != crc.crc32(0, bytes[..end]) { return none }
  if save.check_slots() and save.check_starts() { save } else { none }
}

fn split(bytes: [u8]) -> Save? {
  claim never panics
  claim (result is not none) == is_framed(bytes)
  claim if result is some(save) { save.objects.size == save.live_count * save.object_size }

  if bytes.size < header_size { return none }
  if bytes.load_le32(magic_at) != magic or bytes.load_le32(version_at) != version { return none }

  object_size = try Size.of(bytes.load_le64(object_size_at))
  touched: Slot = bytes.load_le32(touched_at)
  live_count: Slot = bytes.load_le32(live_count_at)
  run_count: Slot = bytes.load_le32(run_count_at)

  masks_at = header_size + touched * generation_size
  starts_at = masks_at + group_count(touched) * mask_size
  objects_at = starts_at + run_count * start_size
  end = bytes.size - checksum_size
  if i128(live_count) * object_size != end - objects_at { return none }

  Save {
    object_size,
    last_generation: bytes.load_le32(last_generation_at),
    touched,
    live_count,
    generations: bytes[header_size..masks_at],
    masks: bytes[masks_at..starts_at],
    starts: bytes[starts_at..objects_at],
    objects: bytes[objects_at..end],
  }
}

inline fn Save.generation(self, slot: Int) -> u32 {
  require 0 <= slot < @touched

  @generations.load_le32(slot * generation_size)
}

inline fn Save.is_live(self, slot: Int) -> Bool {
  require 0 <= slot < group_count(@touched) * group_size
  claim result == layout.is_set_in(@masks, slot)

  (@masks.load_le64(slot / group_size * mask_size) >> (slot % group_size)) & 1 == 1
}

// Whether each slot's generation suits its state, and the live slots are touched and counted.
fn Save.check_slots(self) -> Bool {
  claim result == @has_valid_slots()

  var live_count = 0
  for slot in 0..@touched {
    invariant live_count == @live()[..slot].count(is_live => is_live)

    // A live slot's is from 1 to the last. An empty one's is from 0 to the one before.
    live = Int(@is_live(slot))
    if not (0 <= @generation(slot) - live < @last_generation) { return false }
    live_count += live
  }

  for slot in @touched..group_count(@touched) * group_size {
    if @is_live(slot) { return false }
  }

  @last_generation > 0 and live_count == @live_count
}

// Whether the starts are those of the runs that have a hole, each once.
fn Save.check_starts(self) -> Bool {
  spec order = starts_in(@starts)
  claim result == @has_valid_starts()

  var is_owed = @find_runs_with_holes()
  for i in 0..@starts.size / start_size {
    invariant every j in 0..i {
      belongs_in_list(@live(), @usable(), order[j]) and every k in 0..j { order[k] != order[j] }
    }

    invariant every slot in 0..@touched {
      is_owed[slot] == (belongs_in_list(@live(), @usable(), slot) and not order[..i].has(slot))
    }

    start = @starts.load_le32(i * start_size)
    if start >= @touched or not is_owed[start] { return false }
    is_owed[start] = false
  }

  not is_owed.has(true)
}

// A flag for each slot, which is on if it starts a run that has a hole.
fn Save.find_runs_with_holes(self) -> List<Bool> {
  claim result.size == @touched
  claim every slot in 0..@touched { result[slot] == belongs_in_list(@live(), @usable(), slot) }

  var flags = List.filled(@touched, false), is_hole_ahead = false
  for slot in reverse 0..@touched {
    invariant is_hole_ahead == reaches_hole(@live(), @usable(), slot)
    invariant every later in slot..@touched {
      flags[later] == belongs_in_list(@live(), @usable(), later)
    }

    // Whether a slot is live is a coin toss, so this doesn't branch on it.
    is_usable = @generation(slot) != retired_mark
    is_hole_ahead = (not @is_live(slot)) & (is_usable | is_hole_ahead)
    flags[slot] = is_hole_ahead & (slot == 0 or @is_live(slot - 1))
  }

  flags
}
