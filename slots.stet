// Carves a byte region into slots, and knows where each of their parts lies.
//
//   | body 0 | body 1 | … | tag 0 | tag 1 | … | spare bytes |
//
// A body holds an object, or while its slot is empty, the pool's notes. A tag holds the slot's
// generation and a run length. The tags are kept together so that a walk finds eight of them in a
// cache line, and doesn't wait for a body to learn where the next object is.

// The number of a slot, or a count of slots. Both are stored in 32 bits.
pub type Slot = Int where 0 <= it <= max_slots

pub const max_slots = 0xffff_ffff

// What an empty slot keeps in its body, in four bytes each.
pub table Note   | offset: Int {
  previous_run   | 0
  next_run       | 4
  retired_length | 8
  onward         | 12
}

const notes_size = 16
const tag_size = 8

pub type Slots {
  region: List<u8>,
  pub readonly object_size: Size,
  pub readonly capacity: Slot,
  body_size: Size,
  tags_at: Size,
}

// How much of the region each slot takes.
pub fn bytes_per_slot(object_size: Size) -> Int { max(object_size, notes_size) + tag_size }

// Nothing is written here, so a slot's bytes are arbitrary until its tag is first set.
pub fn Slots.new(take region: List<u8>, object_size: Size) -> Slots {
  require region.size / bytes_per_slot(object_size) <= max_slots

  capacity = region.size / bytes_per_slot(object_size)
  body_size = max(object_size, notes_size)
  Slots { region, object_size, capacity, body_size, tags_at: capacity * body_size }
}

pub fn Slots.object(self, slot: Slot) -> edit [u8] {
  at = slot * @body_size
  @region[at..at + @object_size]
}

pub fn Slots.note(self, slot: Slot, note: Note) -> Slot {
  @region.load_le32(slot * @body_size + note.offset)
}

pub fn Slots.set_note(edit self, slot: Slot, note: Note, value: Slot) {
  @region.store_le32(slot * @body_size + note.offset, u32(value))
}

pub fn Slots.generation(self, slot: Slot) -> u32 { @region.load_le32(@tag_at(slot)) }

pub fn Slots.set_generation(edit self, slot: Slot, generation: u32) {
  @region.store_le32(@tag_at(slot), generation)
}

pub fn Slots.run_length(self, slot: Slot) -> Slot { @region.load_le32(@tag_at(slot) + 4) }

pub fn Slots.set_run_length(edit self, slot: Slot, length: Slot) {
  @region.store_le32(@tag_at(slot) + 4, u32(length))
}

fn Slots.tag_at(self, slot: Slot) -> Int { @tags_at + slot * tag_size }
