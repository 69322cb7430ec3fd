// Lemmas for holepool.stet and its parts.

part of holepool

// The counts of live and retired slots leave room for a hole just when there is one.
proof fn count_states(pool: Pool) {
  spec slots = pool.slots
  spec has_no_hole = every slot in 0..slots.touched {
    slots.live[slot] or slots.generations[slot] == retired_mark
  }

  claim pool.size + pool.retired <= slots.touched
  claim (pool.size + pool.retired == slots.touched) == has_no_hole
  claim pool.runs.has_any_hole() or has_no_hole

  if not pool.runs.has_any_hole() { runs.finds_every_hole(pool.runs, pool.slots) }
}

proof fn gained(pool: Pool, handle: Handle, before: Pool) {
  require pool.has_only_gained(handle, before), pool.times_reset == before.times_reset
  claim every other: Handle { other == handle or pool.finds_the_same(other, before) }
  claim pool.is_later_than(before)
}

proof fn highest_bit(mask: u64) {
  require mask != 0
  claim has_bit(mask, mask.bit_width() - 1)
  claim every k in 0..64 {
    if has_bit(mask, k) { k < mask.bit_width() }
  }
}

spec fn Pool.has_only_lost_all(self, doomed: [u32], before: Pool) -> Bool {
  @has_only_shrunk(before)
    and @slots.keeps_objects(before.slots)
    and every slot in 0..@slots.touched {
      @slots.live[slot] == (before.slots.live[slot] and not doomed.has(u32(slot)))
    }
}

spec fn are_live_and_rising(slots: [u32], live: [Bool], end: Int) -> Bool {
  every j in 0..slots.size {
    slots[j] < end and is_on(live, slots[j]) and every i in 0..j { slots[i] < slots[j] }
  }
}

internal proof fn has_one_save(pool: Pool, a: [u8], b: [u8]) {
  require save_format.read(a) is some(save) and pool.matches(save)
  require save_format.read(b) is some(save) and pool.matches(save)
  claim a == b

  save_format.is_canonical(a, b, pool.slots, pool.runs)
}
