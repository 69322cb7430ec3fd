// What it means for gaps to store their lengths, and why joining or splitting one keeps that true.
//
// A *gap* is all the slots between two *walls*. For a run the walls are the live slots, and for a
// stretch they're the slots that aren't retired. Nothing here is compiled.

import ./slots { Slot, is_on }

pub spec fn is_gap(walls: [Bool], start: Int, end: Int) -> Bool {
  0 <= start < end <= walls.size
    and (start == 0 or walls[start - 1])
    and (end == walls.size or walls[end])
    and every slot in start..end { not walls[slot] }
}

pub spec fn starts_gap(walls: [Bool], slot: Int) -> Bool {
  0 <= slot < walls.size and not walls[slot] and (slot == 0 or walls[slot - 1])
}

pub spec fn ends_gap(walls: [Bool], slot: Int) -> Bool {
  0 <= slot < walls.size and not walls[slot] and (slot + 1 == walls.size or walls[slot + 1])
}

// Whether both ends of every gap store its length.
pub spec fn are_measured(walls: [Bool], lengths: [Slot]) -> Bool {
  opaque

  claim if result { lengths.size == walls.size }

  lengths.size == walls.size
    and (every slot in 0..walls.size {
      if starts_gap(walls, slot) { is_gap(walls, slot, slot + lengths[slot]) }
    })
    and every slot in 0..walls.size {
      if ends_gap(walls, slot) { is_gap(walls, slot + 1 - lengths[slot], slot + 1) }
    }
}

// The length that a slot stores, or 0 if it's a wall or out of range.
pub spec fn length_at(walls: [Bool], lengths: [Slot], slot: Int) -> Int {
  if 0 <= slot < lengths.size and not is_on(walls, slot) { lengths[slot] } else { 0 }
}

pub spec fn is_marked(lengths: [Slot], start: Int, end: Int) -> Bool {
  start == end
    or (0 <= start < end <= lengths.size
      and lengths[start] == end - start
      and lengths[end - 1] == end - start)
}

pub spec fn is_same_outside(now: [Slot], before: [Slot], start: Int, end: Int) -> Bool {
  now.size == before.size
    and every slot in 0..now.size { start <= slot < end or now[slot] == before[slot] }
}

pub proof fn read_length(walls: [Bool], lengths: [Slot], slot: Int) {
  require are_measured(walls, lengths)
  claim if starts_gap(walls, slot) { is_gap(walls, slot, slot + lengths[slot]) }
  claim if ends_gap(walls, slot) { is_gap(walls, slot + 1 - lengths[slot], slot + 1) }

  unfold are_measured(walls, lengths)
}

// A wall's neighbors say how far the gap would reach without it.
pub proof fn find_ends(walls: [Bool], lengths: [Slot], slot: Int) {
  spec start = slot - length_at(walls, lengths, slot - 1)
  spec end = slot + 1 + length_at(walls, lengths, slot + 1)

  require are_measured(walls, lengths), is_on(walls, slot)

  claim start == slot or is_gap(walls, start, slot)
  claim end == slot + 1 or is_gap(walls, slot + 1, end)
  claim is_gap(walls.with_item_at(slot, false), start, end)

  read_length(walls, lengths, slot - 1)
  read_length(walls, lengths, slot + 1)
}

pub proof fn remove_wall(
  walls: [Bool],
  before: [Slot],
  slot: Int,
  start: Int,
  end: Int,
  now: [Slot],
) {
  require are_measured(walls, before), is_on(walls, slot)
  require is_gap(walls.with_item_at(slot, false), start, end)
  require is_marked(now, start, end), is_same_outside(now, before, start, end), start <= slot < end
  claim are_measured(walls.with_item_at(slot, false), now)

  keep_other_gaps(walls, before, start, end, walls.with_item_at(slot, false), now)
  unfold are_measured(walls.with_item_at(slot, false), now)
}

pub proof fn insert_wall(
  walls: [Bool],
  before: [Slot],
  slot: Int,
  start: Int,
  end: Int,
  now: [Slot],
) {
  require are_measured(walls, before), is_gap(walls, start, end), start <= slot < end
  require is_marked(now, start, slot), is_marked(now, slot + 1, end)
  require is_same_outside(now, before, start, end)
  claim are_measured(walls.with_item_at(slot, true), now)

  keep_other_gaps(walls, before, start, end, walls.with_item_at(slot, true), now)
  unfold are_measured(walls.with_item_at(slot, true), now)
}

pub proof fn write_on_wall(walls: [Bool], before: [Slot], slot: Int, now: [Slot]) {
  require are_measured(walls, before),
    is_on(walls, slot),
    is_same_outside(now, before, slot, slot + 1)
  claim are_measured(walls, now)

  unfold are_measured(walls, before)
  unfold are_measured(walls, now)
}

pub proof fn append_wall(walls: [Bool], before: [Slot], now: [Slot]) {
  require are_measured(walls, before), now.size == walls.size + 1
  require every slot in 0..walls.size { now[slot] == before[slot] }
  claim are_measured(walls + [true], now)

  longer = walls + [true]
  prove every slot in 0..walls.size {
    if starts_gap(longer, slot) { is_gap(longer, slot, slot + now[slot]) }
  } by {
    read_length(walls, before, slot)
  }

  prove every slot in 0..walls.size {
    if ends_gap(longer, slot) { is_gap(longer, slot + 1 - now[slot], slot + 1) }
  } by {
    read_length(walls, before, slot)
  }

  unfold are_measured(longer, now)
}

// A change between two walls does nothing to the gaps beyond them.
proof fn keep_other_gaps(
  walls: [Bool],
  before: [Slot],
  start: Int,
  end: Int,
  changed: [Bool],
  now: [Slot],
) {
  require are_measured(walls, before), is_same_outside(now, before, start, end)
  require 0 <= start < end <= walls.size,
    start == 0 or walls[start - 1],
    end == walls.size or walls[end]
  require changed.size == walls.size,
    every slot in 0..walls.size { start <= slot < end or changed[slot] == walls[slot] }
  claim every slot in 0..walls.size {
    if starts_gap(changed, slot) and not (start <= slot < end) {
      is_gap(changed, slot, slot + now[slot])
    }
  } by {
    read_length(walls, before, slot)
  }

  claim every slot in 0..walls.size {
    if ends_gap(changed, slot) and not (start <= slot < end) {
      is_gap(changed, slot + 1 - now[slot], slot + 1)
    }
  } by {
    read_length(walls, before, slot)
  }
}
