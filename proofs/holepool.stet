// Lemmas for holepool.stet and its parts.

part of holepool

// The counts of live and retired slots leave room for a hole just when there is one.
proof fn count_states(pool: Pool) {
  spec slots = pool.slots
  spec has_no_hole = every slot in 0..slots.touched {
    slots.live[slot] or slots.generations[slot] == retired_mark
  }

  claim pool.size + pool.retired <= slots.touched
  claim (pool.size + pool.retired == slots.touched) == has_no_hole
  claim pool.runs.has_any_hole() or has_no_hole

  if not pool.runs.has_any_hole() { runs.finds_every_hole(pool.runs, pool.slots) }
}

// Whether a slot has been emptied, and retired if it was worn out, and the others are as they were.
spec fn Pool.has_only_lost(self, slot: Int, before: Pool) -> Bool {
  generations = before.slots.generations
  0 <= slot < generations.size
    and @slots.live == before.slots.live.with_item_at(slot, false)
    and @slots.keeps_objects(before.slots)
    and @slots.generations
      == if generations[slot] < @slots.last_generation {
        generations
      } else {
        generations.with_item_at(slot, retired_mark)
      }
}

// Whether an empty slot has a zeroed object in its next generation, and the others are as they
// were.
spec fn Pool.has_only_gained(self, handle: Handle, before: Pool) -> Bool {
  (now, was, slot) = (@slots, before.slots, handle.slot)
  is_next = if slot < was.touched {
    before.state_of(slot) is :hole and handle.generation == was.generations[slot] + 1
  } else {
    slot == was.touched and handle.generation == first_generation
  }

  is_next
    and now.touched == max(was.touched, slot + 1)
    and now.live[slot]
    and now.generations[slot] == handle.generation
    and (every byte in now.bytes_of(slot) { byte == 0 })
    and now.keeps_objects(was)
    and every other in 0..was.touched {
      other == slot
        or (now.live[other] == was.live[other] and now.generations[other] == was.generations[other])
    }
}

proof fn gained(pool: Pool, handle: Handle, before: Pool) {
  require pool.has_only_gained(handle, before), pool.times_reset == before.times_reset
  claim every other: Handle { other == handle or pool.finds_the_same(other, before) }
  claim pool.is_later_than(before)
}

proof fn highest_bit(mask: u64) {
  require mask != 0
  claim has_bit(mask, mask.bit_width() - 1)
  claim every k in 0..64 {
    if has_bit(mask, k) { k < mask.bit_width() }
  }
}

// Whether each slot is as it was, or has been vacated.
spec fn Pool.has_only_shrunk(self, before: Pool) -> Bool {
  (now, was) = (@slots, before.slots)
  now.touched == was.touched and every slot in 0..now.touched {
    is_retired =
      was.live[slot] and not now.live[slot] and was.generations[slot] == @slots.last_generation
    (was.live[slot] or not now.live[slot])
      and now.generations[slot] == if is_retired { retired_mark } else { was.generations[slot] }
  }
}

spec fn Pool.has_only_lost_all(self, doomed: [u32], before: Pool) -> Bool {
  @has_only_shrunk(before)
    and @slots.keeps_objects(before.slots)
    and every slot in 0..@slots.touched {
      @slots.live[slot] == (before.slots.live[slot] and not doomed.has(u32(slot)))
    }
}

spec fn are_live_and_rising(slots: [u32], live: [Bool], end: Int) -> Bool {
  every j in 0..slots.size {
    slots[j] < end and is_on(live, slots[j]) and every i in 0..j { slots[i] < slots[j] }
  }
}

internal proof fn has_one_save(pool: Pool, a: [u8], b: [u8]) {
  require save_format.read(a) is some(save) and pool.matches(save)
  require save_format.read(b) is some(save) and pool.matches(save)
  claim a == b

  save_format.is_canonical(a, b, pool.slots, pool.runs)
}

// Whether the slots and the order of holes are just what a create leaves.
spec fn Pool.is_after_create(self, handle: Handle, before: Pool) -> Bool {
  opaque

  usable = runs.usable_of(before.slots.generations)
  @has_only_gained(handle, before)
    and handle.slot == before.runs.next_slot(before.slots)
    and @runs.order == runs.order_after_filling(before.runs.order, usable, handle.slot)
}

spec fn Pool.is_after_destroy(self, slot: Int, before: Pool) -> Bool {
  opaque

  if not @has_only_lost(slot, before) { return false }
  is_hole = before.slots.generations[slot] < @slots.last_generation
  @runs.order == runs.order_after_emptying(before.runs.order, before.slots.live, slot, is_hole)
}

spec fn Pool.is_after_clear(self, before: Pool) -> Bool {
  @has_only_shrunk(before)
    and (every is_live in @slots.live { not is_live })
    and @runs.order == runs.order_after_joining(runs.usable_of(@slots.generations))
}
