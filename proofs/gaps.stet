// What it means for gaps to store their lengths, and why joining two keeps that true.
//
// A *gap* is all the slots between two *walls*. For a run the walls are the live slots, and for a
// stretch they're the slots that aren't retired. Nothing here is compiled.

import ../slots { Slot, is_on }

pub spec fn is_gap(walls: [Bool], start: Int, end: Int) -> Bool {
  0 <= start < end <= walls.size
    and (start == 0 or walls[start - 1])
    and (end == walls.size or walls[end])
    and every slot in start..end { not walls[slot] }
}

pub spec fn starts_gap(walls: [Bool], slot: Int) -> Bool {
  0 <= slot < walls.size and not walls[slot] and (slot == 0 or walls[slot - 1])
}

pub spec fn ends_gap(walls: [Bool], slot: Int) -> Bool {
  0 <= slot < walls.size and not walls[slot] and (slot + 1 == walls.size or walls[slot + 1])
}

// Whether both ends of every gap store its length.
pub spec fn are_measured(walls: [Bool], lengths: [Slot]) -> Bool {
  opaque

  claim if result { lengths.size == walls.size }

  lengths.size == walls.size
    and (every slot in 0..walls.size {
      if starts_gap(walls, slot) { is_gap(walls, slot, slot + lengths[slot]) }
    })
    and every slot in 0..walls.size {
      if ends_gap(walls, slot) { is_gap(walls, slot + 1 - lengths[slot], slot + 1) }
    }
}

// The length that a slot stores, or 0 if it's a wall or out of range.
pub spec fn length_at(walls: [Bool], lengths: [Slot], slot: Int) -> Int {
  if 0 <= slot < lengths.size and not is_on(walls, slot) { lengths[slot] } else { 0 }
}

pub spec fn is_marked(lengths: [Slot], start: Int, end: Int) -> Bool {
  start == end
    or (0 <= start < end <= lengths.size
      and lengths[start] == end - start
      and lengths[end - 1] == end - start)
}

pub spec fn is_same_outside(now: [Slot], before: [Slot], start: Int, end: Int) -> Bool {
  now.size == before.size
    and every slot in 0..now.size { start <= slot < end or now[slot] == before[slot] }
}

pub proof fn read_length(walls: [Bool], lengths: [Slot], slot: Int) {
  require are_measured(walls, lengths)
  claim if starts_gap(walls, slot) { is_gap(walls, slot, slot + lengths[slot]) }
  claim if ends_gap(walls, slot) { is_gap(walls, slot + 1 - lengths[slot], slot + 1) }
}

// A wall's neighbors say how far the gap would reach without it.
pub proof fn find_ends(walls: [Bool], lengths: [Slot], slot: Int) {
  spec start = slot - length_at(walls, lengths, slot - 1)
  spec end = slot + 1 + length_at(walls, lengths, slot + 1)

  require are_measured(walls, lengths), is_on(walls, slot)

  claim start == slot or is_gap(walls, start, slot)
  claim end == slot + 1 or is_gap(walls, slot + 1, end)
  claim is_gap(walls.with_item_at(slot, false), start, end)
}

pub proof fn remove_wall(
  walls: [Bool],
  before: [Slot],
  slot: Int,
  start: Int,
  end: Int,
  now: [Slot],
) {
  require are_measured(walls, before), is_on(walls, slot)
  require is_gap(walls.with_item_at(slot, false), start, end)
  require is_marked(now, start, end), is_same_outside(now, before, start, end), start <= slot < end
  claim are_measured(walls.with_item_at(slot, false), now)
}

// What `are_measured` says, of just the slots before `end`.
pub spec fn are_measured_before(walls: [Bool], lengths: [Slot], end: Int) -> Bool {
  opaque

  lengths.size == walls.size
    and (every slot in 0..end {
      if starts_gap(walls, slot) { is_gap(walls, slot, slot + lengths[slot]) }
    })
    and every slot in 0..end {
      if ends_gap(walls, slot) { is_gap(walls, slot + 1 - lengths[slot], slot + 1) }
    }
}

// One more gap has been marked, unless it's empty, and the wall after it has been passed.
pub proof fn measure_next(walls: [Bool], before: [Slot], start: Int, end: Int, now: [Slot]) {
  require are_measured_before(walls, before, start)
  require start == end or is_gap(walls, start, end), end == walls.size or is_on(walls, end)
  require is_marked(now, start, end), is_same_outside(now, before, start, end)
  claim are_measured_before(walls, now, end + 1)
}
