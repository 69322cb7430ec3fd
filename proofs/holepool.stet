// Lemmas for holepool.stet and saves.stet.

part of holepool

// The counts of live and retired slots leave room for a hole just when there is one.
proof fn count_states(pool: Pool) {
  spec slots = pool.slots
  spec has_no_hole = every slot in 0..slots.touched {
    slots.live[slot] or slots.generations[slot] == retired_mark
  }

  claim pool.size + pool.retired <= slots.touched
  claim (pool.size + pool.retired == slots.touched) == has_no_hole
  claim pool.runs.has_any_hole() or has_no_hole

  if not pool.runs.has_any_hole() { runs.finds_every_hole(pool.runs, pool.slots) }
}

proof fn gained(pool: Pool, handle: Handle, before: Pool) {
  require pool.has_only_gained(handle, before), pool.times_reset == before.times_reset
  claim every other: Handle { other == handle or pool.finds_the_same(other, before) }
  claim pool.is_later_than(before)
}

internal proof fn has_one_save(pool: Pool, a: [u8], b: [u8]) {
  require save_format.read(a) is some(save) and pool.matches(save)
  require save_format.read(b) is some(save) and pool.matches(save)
  claim a == b

  save_format.is_canonical(a, b, pool.slots, pool.runs)
}
