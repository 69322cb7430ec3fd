// Carves a byte region into slots, and knows where each of their parts lies.
//
//   | body 0 | body 1 | … | tag 0 | tag 1 | … | spare bytes |
//
// A body holds an object, or while its slot is empty, the pool's notes. A tag holds the slot's
// generation and a run length. The tags are kept together so that a walk finds eight of them in a
// cache line, and doesn't wait for a body to learn where the next object is.

// The number of a slot, or a count of slots. Both are stored in 32 bits.
pub type Slot = Int where 0 <= it <= max_slots

pub const max_slots = 0xffff_ffff

// What an empty slot keeps in its body, in four bytes each.
pub table Note   | offset: Int {
  previous_run   | 0
  next_run       | 4
  retired_length | 8
  empty_after    | 12
}

const notes_size = 16
const tag_size = 8

pub type Slots {
  region: List<u8>,
  pub readonly object_size: Size,
  pub readonly capacity: Slot,
  body_size: Size,
  tags_at: Size,
}
  where object_size <= body_size,
    notes_size <= body_size,
    tags_at == capacity * body_size,
    tags_at + capacity * tag_size <= region.size

// How much of the region each slot takes.
pub fn bytes_per_slot(object_size: Size) -> Int { max(object_size, notes_size) + tag_size }

// Nothing is written here, so a slot's bytes are arbitrary until its tag is first set.
pub fn Slots.new(take region: List<u8>, object_size: Size) -> Slots {
  require region.size / bytes_per_slot(object_size) <= max_slots

  capacity = region.size / bytes_per_slot(object_size)
  body_size = max(object_size, notes_size)
  Slots { region, object_size, capacity, body_size, tags_at: capacity * body_size }
}

pub fn Slots.object(self, slot: Int) -> edit [u8] {
  at = @body_at(slot)
  @region[at..at + @object_size]
}

pub inline fn Slots.note(self, slot: Int, note: Note) -> Slot {
  @region.load_le32(@body_at(slot) + note.offset)
}

pub inline fn Slots.set_note(edit self, slot: Int, note: Note, value: Slot) {
  @region.store_le32(@body_at(slot) + note.offset, u32(value))
}

pub inline fn Slots.generation(self, slot: Int) -> u32 { @region.load_le32(@tag_at(slot)) }

pub inline fn Slots.set_generation(edit self, slot: Int, generation: u32) {
  @region.store_le32(@tag_at(slot), generation)
}

pub inline fn Slots.run_length(self, slot: Int) -> Slot { @region.load_le32(@tag_at(slot) + 4) }

pub inline fn Slots.set_run_length(edit self, slot: Int, length: Slot) {
  @region.store_le32(@tag_at(slot) + 4, u32(length))
}

// Starts loading the bodies that a walk will soon reach. The distance was chosen by timing.
pub inline fn Slots.prefetch_after(self, slot: Int) { @region.prefetch(@body_at(slot) + 2048) }

inline fn Slots.body_at(self, slot: Int) -> Int {
  require 0 <= slot < @capacity
  claim 0 <= result and result + @body_size <= @tags_at

  slot * @body_size
}

inline fn Slots.tag_at(self, slot: Int) -> Int {
  require 0 <= slot < @capacity

  @tags_at + slot * tag_size
}
