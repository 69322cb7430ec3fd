// Carves a byte region into slots, and knows where each of their parts lies.
//
//   | body 0 | body 1 | … | mask 0 | mask 1 | … | generation 0 | generation 1 | … | spare |
//
// A body holds an object, or while its slot is empty, the pool's notes. Each *group* of 64 slots
// has a mask, with a bit that's set for each live one. The three parts are kept apart so that a
// walk only loads what it uses, and doesn't wait for a body to learn where the next object is.
//
// Beside the region is a summary of which groups have a live slot.

part wear, proofs/slots

import ./summary { Summary, first_bit_from, with_bit }

// The number of a slot, or a count of slots. Both are stored in 32 bits.
pub type Slot = Int where 0 <= it <= max_slots

pub const max_slots = 0xffff_ffff
pub const group_size = 64

// The bytes that a body's notes, a group's mask and a slot's generation take.
const notes_size = 16
pub const mask_size = 8
pub const generation_size = 4

// What an empty slot keeps in its body, in four bytes each.
pub table Note   | offset: Int {
  previous_run   | 0
  next_run       | 4
  run_length     | 8
  retired_length | 12
}

pub type Slots {
  region: List<u8>,
  pub readonly object_size: Size,
  pub readonly capacity: Slot,
  body_size: Size,
  masks_at: Size,
  generations_at: Size,
  live_groups: Summary,

  // The number of slots that have been used. The rest are untouched, and may hold anything.
  pub readonly touched: Slot = 0,

  // wear.stet explains these two, and has all the code that changes `is_worn`.
  pub readonly last_generation: LastGeneration,
  pub readonly is_worn: Bool = false,

  // What the region says of each touched slot, as plain lists for claims to read.
  pub readonly live: ProofOnly<List<Bool>> = proof_only([]),
  pub readonly generations: ProofOnly<List<u32>> = proof_only([]),
  pub readonly notes: ProofOnly<Notes> = proof_only(Notes {}),
}
  where touched <= capacity,
    object_size <= body_size,
    notes_size <= body_size,
    masks_at == capacity * body_size,
    generations_at == masks_at + group_count(capacity) * mask_size,
    generations_at + capacity * generation_size <= region.size
  claim @body_size == max(@object_size, notes_size)
  claim @live.size == @touched and @generations.size == @touched and @notes.has_size(@touched)
  claim every slot in 0..@touched {
    @region.load_le32(@generations_at + slot * generation_size) == @generations[slot]
  }
  claim every slot in 0..group_count(@touched) * group_size {
    has_bit(@region.load_le64(@masks_at + slot / group_size * mask_size), slot % group_size)
      == is_on(@live, slot)
  }
  claim every slot in 0..@touched {
    @live[slot] or @notes.are_in(@region, slot * @body_size, slot)
  }
  // The summary has just the groups that have a live slot.
  claim group_count(@capacity) <= @live_groups.room()
  claim every group in 0..@live_groups.room() {
    @live_groups.has(group) == has_any_on(@live, group)
  }

// The number of groups that the first so many slots are in.
pub fn group_count(slots: Size) -> Size { (slots + group_size - 1) / group_size }

pub fn group_of(slot: Slot) -> Slot { slot / group_size }

fn body_size_for(object_size: Size) -> Size { max(object_size, notes_size) }

// The size of a region that has room for this many slots.
pub fn region_size(capacity: Size, object_size: Size) -> Size {
  capacity * (body_size_for(object_size) + generation_size) + group_count(capacity) * mask_size
}

// The number of slots that a region of this size has room for.
pub fn capacity_of(size: Size, object_size: Size) -> Size {
  per_slot = body_size_for(object_size) + generation_size
  per_group = group_size * per_slot + mask_size
  size / per_group * group_size + max(size % per_group - mask_size, 0) / per_slot
}

// Nothing is written to the region, so a slot's bytes are arbitrary until it's first used.
pub fn Slots.new(
  take region: List<u8>,
  object_size: Size,
  last_generation: LastGeneration,
) -> Slots {
  require capacity_of(region.size, object_size) <= max_slots

  // A region has at least one slot for each body and 8 bytes. That's enough room for any number of
  // slots but one, which is half a mask short, so such a region is grown.
  var bytes = region
  body_size = body_size_for(object_size)
  if bytes.size >= body_size + 8 { bytes.grow_to(region_size(1, object_size), 0) }

  capacity = capacity_of(bytes.size, object_size)
  masks_at = capacity * body_size
  generations_at = masks_at + group_count(capacity) * mask_size
  live_groups = Summary(group_count(capacity))
  Slots {
    region: bytes,
    object_size,
    capacity,
    body_size,
    masks_at,
    generations_at,
    live_groups,
    last_generation,
  }
}

pub fn Slots.object(self, slot: Int) -> edit [u8] {
  require 0 <= slot < @touched, @is_live(slot)

  at = @body_at(slot)
  @region[at..at + @object_size]
}

// These three don't test that the slot is live, since their callers have proved it.
pub inline fn Slots.read_object(self, slot: Int) -> [u8] {
  proved require is_on(@live, slot)
  claim result == @bytes_of(slot)

  at = @body_at(slot)
  @region[at..at + @object_size]
}

pub inline fn Slots.edit_object<E>(
  edit self,
  slot: Int,
  change: fn(edit [u8]) -> Bool fails E,
) -> Bool fails E {
  proved require is_on(@live, slot)
  claim every other in 0..@touched {
    other == slot or @bytes_of(other) == (old self).bytes_of(other)
  }

  at = @body_at(slot)
  change(edit @region[at..at + @object_size])
}

pub inline fn Slots.set_object(edit self, slot: Int, bytes: [u8]) {
  proved require is_on(@live, slot), bytes.size == @object_size
  claim @bytes_of(slot) == bytes
  claim every other in 0..@touched {
    other == slot or @bytes_of(other) == (old self).bytes_of(other)
  }

  at = @body_at(slot)
  @region[at..at + @object_size].copy_from(bytes)
}

// Starts to use the next untouched slot, which is then empty and has the generation 0.
pub fn Slots.touch(edit self) -> Slot {
  require @touched < @capacity
  claim result == old @touched and @touched == result + 1
  claim @live == old @live + [false] and @generations == old @generations + [u32(0)]
  claim @notes.differ_only_at(result, old @notes) and @keeps_objects(old self)

  slot = @touched
  (generation_at, mask_at) = (@generation_at(slot), @mask_at(slot))
  @region.store_le32(generation_at, 0)
  if slot % group_size == 0 { @region.store_le64(mask_at, 0) }
  @touched = slot + 1
  @live = proof_only(@live + [false])
  @generations = proof_only(@generations + [u32(0)])
  @notes = proof_only(@notes.with_body(@region, slot * @body_size, slot))
  slot
}

// Makes an empty slot live, with zeroed bytes, and returns its new generation.
pub inline fn Slots.start_object(edit self, slot: Slot) -> u32 {
  proved require slot < @touched, not @live[slot], @generations[slot] < u32.max_value()
  claim result == (old @generations)[slot] + 1
  claim @generations == (old @generations).with_item_at(slot, result)
  claim @live == (old @live).with_item_at(slot, true) and @keeps_objects(old self)
  claim every byte in @bytes_of(slot) { byte == 0 }
  claim @is_worn == (old @is_worn or result == @last_generation)

  generation = @generation(slot) + 1
  @set_generation(slot, generation)
  @set_live(slot)
  @zero_body(slot)
  @record_wear(generation)
  generation
}

// A small body takes a few overlapping stores, which cost less than a call to fill.
inline fn Slots.zero_body(edit self, slot: Int) {
  proved require is_on(@live, slot)
  claim every byte in @bytes_of(slot) { byte == 0 }
  claim every other in 0..@touched {
    other == slot or @bytes_of(other) == (old self).bytes_of(other)
  }

  start = @body_at(slot)
  end = start + @body_size
  if @body_size <= 32 {
    @region[start..start + 16].fill(0)
    @region[end - 16..end].fill(0)
  } else if @body_size <= 64 {
    @region[start..start + 32].fill(0)
    @region[end - 32..end].fill(0)
  } else {
    @region[start..end].fill(0)
  }
}

pub inline fn Slots.note(self, slot: Int, note: Note) -> Slot {
  require 0 <= slot < @touched
  claim @live[slot] or result == @notes.of_kind(note)[slot]

  @region.load_le32(@body_at(slot) + note.offset)
}

pub inline fn Slots.set_note(edit self, slot: Int, note: Note, value: Slot) {
  require 0 <= slot < @touched
  claim @notes == (old @notes).with_note(slot, note, value)
  claim @live[slot] or @keeps_objects(old self)

  @region.store_le32(@body_at(slot) + note.offset, u32(value))
  @notes = proof_only(@notes.with_note(slot, note, value))
}

pub inline fn Slots.generation(self, slot: Int) -> u32 {
  require 0 <= slot < @touched
  claim result == @generations[slot]

  @region.load_le32(@generation_at(slot))
}

pub inline fn Slots.set_generation(edit self, slot: Int, generation: u32) {
  require 0 <= slot < @touched
  claim @generations == (old @generations).with_item_at(slot, generation)
  claim @keeps_objects(old self)

  @region.store_le32(@generation_at(slot), generation)
  @generations = proof_only(@generations.with_item_at(slot, generation))
}

// The touched slots' generations, as the region has them.
pub fn Slots.touched_generations(self) -> [u8] {
  claim result.size == @touched * generation_size and generations_in(result) == @generations

  @region[@generations_at..@generations_at + @touched * generation_size]
}

// The mask of the group that this slot is in.
pub inline fn Slots.mask(self, slot: Int) -> u64 {
  require 0 <= slot < @touched
  claim is_mask_of(result, @live, slot - slot % group_size)
  claim (result != 0) == has_any_on(@live, group_of(slot))

  mask = @region.load_le64(@mask_at(slot))
  prove if mask != 0 {
    is_on(@live, slot - slot % group_size + first_bit_from(mask, 0))
  }

  mask
}

pub inline fn Slots.is_live(self, slot: Int) -> Bool {
  require 0 <= slot < @touched
  claim result == @live[slot]

  (@mask(slot) >> (slot & 63)) & 1 == 1
}

inline fn Slots.set_live(edit self, slot: Int) {
  require 0 <= slot < @touched
  claim @live == (old @live).with_item_at(slot, true) and @keeps_objects(old self)

  mask = @mask(slot)
  @region.store_le64(@mask_at(slot), with_bit(mask, slot % group_size, true))
  if mask == 0 { @live_groups.set(group_of(slot), true) }
  @live = proof_only(@live.with_item_at(slot, true))
}

pub inline fn Slots.set_empty(edit self, slot: Int) {
  require 0 <= slot < @touched
  claim @live == (old @live).with_item_at(slot, false) and @keeps_objects(old self)
  claim @notes.differ_only_at(slot, old @notes)

  mask = with_bit(@mask(slot), slot % group_size, false)
  @region.store_le64(@mask_at(slot), mask)
  if mask == 0 { @live_groups.set(group_of(slot), false) }
  @live = proof_only(@live.with_item_at(slot, false))
  @notes = proof_only(@notes.with_body(@region, slot * @body_size, slot))
}

// Empties every slot. Their generations stay, and their bodies are left holding whatever they did.
pub fn Slots.set_all_empty(edit self) {
  claim every is_live in @live { not is_live }

  groups = group_count(@touched)
  @live_groups.clear(groups)
  @region[@masks_at..@masks_at + groups * mask_size].fill(0)
  @live = proof_only(@live.map(_ => false))
  @notes = proof_only(notes_in(@region, @body_size, @touched))
}

// Replaces the touched slots by others, whose generations and masks are laid out as the region has
// them. Their bodies are left holding whatever they did.
pub fn Slots.replace_all(edit self, touched: Slot, generations: [u8], masks: [u8]) {
  require touched <= @capacity
  require generations.size == touched * generation_size
  require masks.size == group_count(touched) * mask_size
  proved require has_none_from(masks, touched)
  claim never panics
  claim @touched == touched and @live == flags_in(masks, touched)
  claim @generations == generations_in(generations)

  @live_groups.clear(group_count(@touched))
  summarize(masks, touched, edit @live_groups)
  @region[@generations_at..@generations_at + generations.size].copy_from(generations)
  @region[@masks_at..@masks_at + masks.size].copy_from(masks)
  @touched = touched
  @live = proof_only(flags_in(masks, touched))
  @generations = proof_only(generations_in(generations))
  @notes = proof_only(notes_in(@region, @body_size, touched))
}

// Adds the groups that have a live slot to an empty summary.
fn summarize(masks: [u8], touched: Slot, edit live_groups: Summary) {
  spec live = flags_in(masks, touched)
  require masks.size == group_count(touched) * mask_size
  proved require has_none_from(masks, touched), groups_in(touched) <= live_groups.room()
  proved require every group in 0..live_groups.room() { not live_groups.has(group) }
  claim never panics
  claim live_groups.room() == (old live_groups).room()
  claim every group in 0..live_groups.room() { live_groups.has(group) == has_any_on(live, group) }

  for group in 0..group_count(touched) {
    invariant every other in 0..live_groups.room() {
      live_groups.has(other) == (other < group and has_any_on(live, other))
    }

    mask = masks.load_le64(group * mask_size)
    prove if mask != 0 { is_on(live, group * group_size + first_bit_from(mask, 0)) }
    if mask != 0 { live_groups.set(group, true) }
  }
}

// The first live slot in any group after this slot's, or `touched` if there's none.
pub fn Slots.first_live_after_group(self, slot: Slot) -> Int {
  require slot < @touched
  claim is_next_live(@live, min(slot - slot % group_size + group_size, @touched), result)

  prove every other in 0..@touched {
    if @live[other] { @live_groups.has(other / group_size) }
  }

  group = @live_groups.first_from(group_of(slot) + 1) else return @touched
  group * group_size + first_bit_from(@mask(group * group_size), 0)
}

// Whether the bodies are too many to stay in a core's own cache. If they aren't, prefetching them
// only costs time.
pub inline fn Slots.is_large(self) -> Bool { @masks_at > 1_000_000 }

// Starts loading a slot's body. Any number will do, and may wrap, since this is only a hint.
pub inline fn Slots.prefetch(self, slot: u32) {
  if @is_large() { @region.prefetch(Int(slot) *% @body_size) }
}

// The masks of the groups that these slots are in.
pub fn Slots.masks(self, first: Int, last: Int) -> [u8] {
  proved require 0 <= first <= last < @touched
  claim result.size == (last / group_size - first / group_size + 1) * mask_size
  claim every slot in first..(last / group_size + 1) * group_size {
    at = (slot / group_size - first / group_size) * mask_size
    has_bit(result.load_le64(at), slot % group_size) == is_on(@live, slot)
  }

  @region[@mask_at(first)..@mask_at(last) + mask_size]
}

// The masks of the groups that have a touched slot.
pub fn Slots.touched_masks(self) -> [u8] {
  claim result.size == group_count(@touched) * mask_size
  claim flags_in(result, @touched) == @live and has_none_from(result, @touched)

  @region[@masks_at..@masks_at + group_count(@touched) * mask_size]
}

inline fn Slots.body_at(self, slot: Int) -> Int {
  require 0 <= slot < @capacity
  claim 0 <= result and result + @body_size <= @masks_at
  claim every other in 0..slot { other * @body_size + @body_size <= result }
  claim every other in slot + 1..@capacity { result + @body_size <= other * @body_size }

  slot * @body_size
}

inline fn Slots.mask_at(self, slot: Int) -> Int {
  require 0 <= slot < @capacity

  @masks_at + group_of(slot) * mask_size
}

inline fn Slots.generation_at(self, slot: Int) -> Int {
  require 0 <= slot < @capacity

  @generations_at + slot * generation_size
}
