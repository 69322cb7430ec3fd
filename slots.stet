// Carves a byte region into slots, and knows where each of their parts lies.
//
//   | body 0 | body 1 | … | mask 0 | mask 1 | … | generation 0 | generation 1 | … | spare |
//
// A body holds an object, or while its slot is empty, the pool's notes. Each *group* of 64 slots
// has a mask, with a bit that's set for each live one. The three parts are kept apart so that a
// walk only loads what it uses, and doesn't wait for a body to learn where the next object is.
//
// Beside the region is a summary of which groups have a live slot.

import ./summary { Summary }

// The number of a slot, or a count of slots. Both are stored in 32 bits.
pub type Slot = Int where 0 <= it <= max_slots

pub const max_slots = 0xffff_ffff
pub const group_size = 64

// What an empty slot keeps in its body, in four bytes each.
pub table Note   | offset: Int {
  previous_run   | 0
  next_run       | 4
  run_length     | 8
  retired_length | 12
}

const notes_size = 16
const mask_size = 8
const generation_size = 4

pub type Slots {
  region: List<u8>,
  pub readonly object_size: Size,
  pub readonly capacity: Slot,
  body_size: Size,
  masks_at: Size,
  generations_at: Size,
  live_groups: Summary,

  // The number of slots that have ever been used. The rest of the region is untouched.
  pub readonly touched: Slot = 0,
}
  where touched <= capacity,
    object_size <= body_size,
    notes_size <= body_size,
    masks_at == capacity * body_size,
    generations_at == masks_at + group_count(capacity) * mask_size,
    generations_at + capacity * generation_size <= region.size
  claim group_count(@capacity) <= @live_groups.room()

// The number of groups that the first so many slots are in.
pub fn group_count(slots: Size) -> Size { (slots + group_size - 1) / group_size }

pub fn group_of(slot: Slot) -> Slot { slot >> 6 }

// A slot's bit in its group's mask.
fn bit_of(slot: Slot) -> u64 { u64(1) << (slot & 63) }

fn body_size_for(object_size: Size) -> Size { max(object_size, notes_size) }

// The size of a region that has room for this many slots.
pub fn region_size(capacity: Size, object_size: Size) -> Size {
  capacity * (body_size_for(object_size) + generation_size) + group_count(capacity) * mask_size
}

// The number of slots that a region of this size has room for.
pub fn capacity_of(size: Size, object_size: Size) -> Size {
  per_slot = body_size_for(object_size) + generation_size
  per_group = group_size * per_slot + mask_size
  size / per_group * group_size + max(size % per_group - mask_size, 0) / per_slot
}

// Nothing is written to the region, so a slot's bytes are arbitrary until it's first used.
pub fn Slots.new(take region: List<u8>, object_size: Size) -> Slots {
  require capacity_of(region.size, object_size) <= max_slots

  // Callers have been told that a body and 8 bytes make a slot. That's enough for any number of
  // slots but one, which is half a mask short.
  var bytes = region
  body_size = body_size_for(object_size)
  if bytes.size >= body_size + 8 { bytes.grow_to(region_size(1, object_size), 0) }

  capacity = capacity_of(bytes.size, object_size)
  masks_at = capacity * body_size
  generations_at = masks_at + group_count(capacity) * mask_size
  live_groups = Summary(group_count(capacity))
  Slots { region: bytes, object_size, capacity, body_size, masks_at, generations_at, live_groups }
}

pub fn Slots.object(self, slot: Int) -> edit [u8] {
  require 0 <= slot < @capacity

  at = @body_at(slot)
  @region[at..at + @object_size]
}

// Starts to use the next untouched slot, which is then empty and has the generation 0.
pub fn Slots.touch(edit self) -> Slot {
  require @touched < @capacity
  claim result == old @touched and @touched == result + 1
  claim every slot in 0..result {
    @is_live(slot) == (old self).is_live(slot) and @generation(slot) == (old self).generation(slot)
  }

  slot = @touched
  @set_generation(slot, 0)
  if slot % group_size == 0 { @set_mask(slot, 0) }
  @touched = slot + 1
  slot
}

// Zeroes a body. A small one takes a few overlapping stores, which cost less than a call to fill.
pub inline fn Slots.clear(edit self, slot: Int) {
  claim @has_same_tags(old self)

  start = @body_at(slot)
  end = start + @body_size
  if @body_size <= 32 {
    @region[start..start + 16].fill(0)
    @region[end - 16..end].fill(0)
  } else if @body_size <= 64 {
    @region[start..start + 32].fill(0)
    @region[end - 32..end].fill(0)
  } else {
    @region[start..end].fill(0)
  }
}

// Whether two states agree on which slots are live, and on their generations.
pub spec fn Slots.has_same_tags(self, other: Slots) -> Bool {
  @capacity == other.capacity and every slot in 0..@capacity {
    @mask(slot) == other.mask(slot) and @generation(slot) == other.generation(slot)
  }
}

// Whether a slot is empty, and each of the others is as live, and of the same generation, as
// before.
pub spec fn Slots.has_only_lost(self, lost: Int, before: Slots) -> Bool {
  @capacity == before.capacity and every slot in 0..@capacity {
    if slot == lost {
      not @is_live(slot)
    } else {
      @is_live(slot) == before.is_live(slot) and @generation(slot) == before.generation(slot)
    }
  }
}

pub inline fn Slots.note(self, slot: Int, note: Note) -> Slot {
  @region.load_le32(@body_at(slot) + note.offset)
}

pub inline fn Slots.set_note(edit self, slot: Int, note: Note, value: Slot) {
  claim @has_same_tags(old self)

  @region.store_le32(@body_at(slot) + note.offset, u32(value))
}

pub inline fn Slots.generation(self, slot: Int) -> u32 { @region.load_le32(@generation_at(slot)) }

pub inline fn Slots.set_generation(edit self, slot: Int, generation: u32) {
  claim every other in 0..@capacity {
    @mask(other) == (old self).mask(other)
      and @generation(other)
        == if other == slot { generation } else { (old self).generation(other) }
  }

  @region.store_le32(@generation_at(slot), generation)
}

// The mask of the group that this slot is in.
pub inline fn Slots.mask(self, slot: Int) -> u64 { @region.load_le64(@mask_at(slot)) }

pub inline fn Slots.set_mask(edit self, slot: Int, mask: u64) {
  claim every other in 0..@capacity {
    @generation(other) == (old self).generation(other)
      and @mask(other)
        == if group_of(other) == group_of(slot) { mask } else { (old self).mask(other) }
  }

  @region.store_le64(@mask_at(slot), mask)
}

pub inline fn Slots.is_live(self, slot: Int) -> Bool { (@mask(slot) >> (slot & 63)) & 1 == 1 }

pub inline fn Slots.set_live(edit self, slot: Int) {
  claim every other in 0..@capacity {
    @generation(other) == (old self).generation(other)
      and @is_live(other) == (other == slot or (old self).is_live(other))
  }

  mask = @mask(slot)
  @set_mask(slot, mask | bit_of(slot))
  if mask == 0 { @live_groups.set(group_of(slot), true) }
}

pub inline fn Slots.set_empty(edit self, slot: Int) {
  claim @has_only_lost(slot, old self)

  mask = @mask(slot) & ~bit_of(slot)
  @set_mask(slot, mask)
  if mask == 0 { @live_groups.set(group_of(slot), false) }
}

// The first live slot in any group after this slot's.
pub fn Slots.first_live_after_group(self, slot: Slot) -> Int? {
  first = (try @live_groups.first_from(group_of(slot) + 1)) * group_size
  first + @mask(first).trailing_zeros()
}

// Whether the bodies are too many to stay in a core's own cache. If they aren't, prefetching them
// only costs time.
pub inline fn Slots.is_large(self) -> Bool { @masks_at > 1_000_000 }

// Starts loading a slot's body. Any number will do, since this is only a hint.
pub inline fn Slots.prefetch(self, slot: u32) {
  if @is_large() { @region.prefetch(slot * @body_size) }
}

// The masks of the groups that these slots are in.
pub fn Slots.masks(self, first: Int, last: Int) -> [u8] {
  @region[@mask_at(first)..@mask_at(last) + mask_size]
}

inline fn Slots.body_at(self, slot: Int) -> Int {
  require 0 <= slot < @capacity
  claim 0 <= result and result + @body_size <= @masks_at

  slot * @body_size
}

inline fn Slots.mask_at(self, slot: Int) -> Int {
  require 0 <= slot < @capacity

  @masks_at + group_of(slot) * mask_size
}

inline fn Slots.generation_at(self, slot: Int) -> Int {
  require 0 <= slot < @capacity

  @generations_at + slot * generation_size
}
