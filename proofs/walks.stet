// The terms that the loops and helpers of walks.stet use, and a lemma for them.

part of holepool

// Whether just the objects before this slot have been shown.
spec fn Pool.has_shown_up_to(self, slot: Int) -> Bool {
  (every show(handle) returned _ { handle.slot < slot }) and every handle: Handle {
    if @has(handle) and handle.slot < slot { show(handle) called }
  }
}

// Whether just the objects before this slot have been asked about, and the answers obeyed, apart
// from the doomed slots that are still to be vacated.
spec fn Pool.has_asked_up_to(self, done: Int, doomed: [u32], before: Pool) -> Bool {
  @has_only_shrunk(before)
    and (every slot in 0..@slots.touched {
      if slot >= done and before.slots.live[slot] { holds_the_same(@slots, before.slots, slot) }
    })
    and (every ask(left, handle) returned is_kept {
      handle.slot < done
        and before.has(handle)
        and is_kept == (is_on(@slots.live, handle.slot) and not doomed.has(handle.slot))
        and (not is_kept or holds_the_same(@slots, left, handle.slot))
    })
    and every handle: Handle {
      if before.has(handle) and handle.slot < done { ask(_, handle) returned _ }
    }
}

// Whether the slot that a cursor will look at next is live.
spec fn Pool.is_ready(self, cursor: Cursor) -> Bool {
  cursor.at < cursor.count
    and cursor.batch[cursor.at] < @slots.touched
    and @slots.is_live(cursor.batch[cursor.at])
}

// Whether a batch has the next few live slots in from..end, and is only empty if there are none.
spec fn Pool.is_next_batch(self, batch: Batch, count: Count, from: Int, end: Int) -> Bool {
  to = if count > 0 { batch[count - 1] + 1 } else { end }
  to <= end and lists(batch, count, @slots.live, from, to)
}

spec fn Pool.has_only_lost_all(self, doomed: [u32], before: Pool) -> Bool {
  @has_only_shrunk(before)
    and @slots.keeps_objects(before.slots)
    and every slot in 0..@slots.touched {
      @slots.live[slot] == (before.slots.live[slot] and not doomed.has(u32(slot)))
    }
}

spec fn are_live_and_rising(slots: [u32], live: [Bool], end: Int) -> Bool {
  every j in 0..slots.size {
    slots[j] < end and is_on(live, slots[j]) and every i in 0..j { slots[i] < slots[j] }
  }
}

proof fn highest_bit(mask: u64) {
  require mask != 0
  claim has_bit(mask, mask.bit_width() - 1)
  claim every k in 0..64 {
    if has_bit(mask, k) { k < mask.bit_width() }
  }
}
