// The terms that the claims of slots.stet and wear.stet use. They describe the region as plain
// lists, so that other modules' claims needn't know where anything lies.

part of slots

pub spec fn is_on(flags: [Bool], slot: Int) -> Bool { 0 <= slot < flags.size and flags[slot] }

spec fn has_any_on(flags: [Bool], group: Int) -> Bool {
  any slot in group * group_size..(group + 1) * group_size { is_on(flags, slot) }
}

// Whether a slot is the first live one from `from` on, or is the end if there's none.
pub spec fn is_next_live(live: [Bool], from: Int, slot: Int) -> Bool {
  0 <= from <= slot <= live.size
    and (slot == live.size or live[slot])
    and every other in from..slot { not live[other] }
}

// Whether a mask has the flags of the group that starts at `base`.
pub spec fn is_mask_of(mask: u64, live: [Bool], base: Int) -> Bool {
  base % group_size == 0
    and every slot in base..base + 64 { is_on(live, slot) == has_bit(mask, slot - base) }
}

// `group_count`, for a `proved require`. If one of those calls an ordinary function of ours, a
// caller's release can't take it to return, and refuses the pool under `must not panic`.
pub spec fn groups_in(slots: Size) -> Int { (slots + group_size - 1) / group_size }

// Whether each object that's live in both states has the same bytes in both.
pub spec fn Slots.keeps_objects(self, before: Slots) -> Bool {
  every slot in 0..min(@touched, before.touched) {
    if @live[slot] and before.live[slot] { @bytes_of(slot) == before.bytes_of(slot) }
  }
}

pub spec fn Slots.bytes_of(self, slot: Int) -> [u8] {
  require 0 <= slot < @touched

  @region[slot * @body_size..slot * @body_size + @object_size]
}

// The generations that some bytes stand for, if they're laid out as in the region.
pub spec fn generations_in(bytes: [u8]) -> List<u32> {
  opaque

  claim result.size == bytes.size / generation_size
  claim every slot in 0..result.size { result[slot] == bytes.load_le32(slot * generation_size) }

  range_list(0, bytes.size / generation_size).map(slot => bytes.load_le32(slot * generation_size))
}

pub spec fn is_set_in(masks: [u8], slot: Int) -> Bool {
  at = slot / group_size * mask_size
  0 <= slot and at + mask_size <= masks.size and has_bit(masks.load_le64(at), slot % group_size)
}

// What some masks say of the first so many slots.
pub spec fn flags_in(masks: [u8], touched: Slot) -> List<Bool> {
  opaque

  claim result.size == touched
  claim every slot in 0..touched { result[slot] == is_set_in(masks, slot) }

  range_list(0, touched).map(slot => is_set_in(masks, slot))
}

pub spec fn has_none_from(masks: [u8], touched: Slot) -> Bool {
  every slot in touched..groups_in(touched) * group_size { not is_set_in(masks, slot) }
}

// Whether no generation is past the last, no hole has reached it, and the slots are worn if any is
// retired or in its last generation.
pub spec fn Slots.has_valid_wear(self) -> Bool {
  (@is_worn or not @generations.has(retired_mark)) and every slot, generation in @generations {
    generation < @last_generation or (generation == @last_generation and @live[slot] and @is_worn)
  }
}

// Each kind of note, for every touched slot. A live slot's mean nothing.
pub spec data Notes {
  previous: List<Slot> = [],
  next: List<Slot> = [],
  run_lengths: List<Slot> = [],
  retired_lengths: List<Slot> = [],
}

pub spec fn Notes.of_kind(self, note: Note) -> [Slot] {
  match note {
    :previous_run => @previous
    :next_run => @next
    :run_length => @run_lengths
    :retired_length => @retired_lengths
  }
}

pub spec fn Notes.has_size(self, size: Int) -> Bool {
  @previous.size == size
    and @next.size == size
    and @run_lengths.size == size
    and @retired_lengths.size == size
}

pub spec fn Notes.with_note(self, slot: Int, note: Note, value: Slot) -> Notes {
  require 0 <= slot < @of_kind(note).size

  match note {
    :previous_run => Notes { ..self, previous: @previous.with_item_at(slot, value) }
    :next_run => Notes { ..self, next: @next.with_item_at(slot, value) }
    :run_length => Notes { ..self, run_lengths: @run_lengths.with_item_at(slot, value) }
    :retired_length => Notes { ..self, retired_lengths: @retired_lengths.with_item_at(slot, value) }
  }
}

// Whether each slot but one has the notes that it had before.
pub spec fn Notes.differ_only_at(self, changed: Int, before: Notes) -> Bool {
  is_same_but(@previous, before.previous, changed)
    and is_same_but(@next, before.next, changed)
    and is_same_but(@run_lengths, before.run_lengths, changed)
    and is_same_but(@retired_lengths, before.retired_lengths, changed)
}

pub spec fn is_same_but(now: [Slot], before: [Slot], changed: Int) -> Bool {
  before.size <= now.size
    and every slot in 0..before.size { slot == changed or now[slot] == before[slot] }
}

// Whether the body that starts at this byte holds a slot's notes.
spec fn Notes.are_in(self, region: [u8], at: Int, slot: Int) -> Bool {
  0 <= at <= region.size - notes_size
    and 0 <= slot < @next.size
    and @has_size(@next.size)
    and region.load_le32(at + Note.previous_run.offset) == @previous[slot]
    and region.load_le32(at + Note.next_run.offset) == @next[slot]
    and region.load_le32(at + Note.run_length.offset) == @run_lengths[slot]
    and region.load_le32(at + Note.retired_length.offset) == @retired_lengths[slot]
}

// Takes whatever a body holds as its slot's notes. The slot may be a new one, at the end.
spec fn Notes.with_body(self, region: [u8], at: Int, slot: Int) -> Notes {
  require 0 <= at <= region.size - notes_size, 0 <= slot <= @next.size, @has_size(@next.size)

  Notes {
    previous: put(@previous, slot, region.load_le32(at + Note.previous_run.offset)),
    next: put(@next, slot, region.load_le32(at + Note.next_run.offset)),
    run_lengths: put(@run_lengths, slot, region.load_le32(at + Note.run_length.offset)),
    retired_lengths: put(@retired_lengths, slot, region.load_le32(at + Note.retired_length.offset)),
  }
}

// Takes whatever the first so many bodies hold as their slots' notes.
spec fn notes_in(region: [u8], body_size: Int, count: Int) -> Notes {
  require notes_size <= body_size, 0 <= count, count * body_size <= region.size
  claim result.has_size(count)
  claim every slot in 0..count { result.are_in(region, slot * body_size, slot) }

  if count == 0 { return Notes {} }
  notes_in(region, body_size, count - 1).with_body(region, (count - 1) * body_size, count - 1)
}

spec fn put(values: [Slot], at: Int, value: Slot) -> List<Slot> {
  require 0 <= at <= values.size

  if at < values.size { values.with_item_at(at, value) } else { values + [value] }
}
