// Visits the live objects, in the order of their slots.

part of holepool

// Calls visit with each object's handle and bytes. It stops at the first call that fails.
pub fn Pool.each<E>(self, visit: fn(Handle, [u8]) fails E) fails E {
  var slot = @skip_run(0)
  while slot < @touched {
    decreases @touched - slot

    visit(@handle_at(slot), @slots.object(slot))
    slot = @step_from(slot)
  }
}

// Lets keep change each object, and destroys those for which it returns false. It stops at the
// first call that fails, and keeps that object.
pub fn Pool.retain<E>(edit self, keep: fn(Handle, edit [u8]) -> Bool fails E) fails E {
  var slot = @skip_run(0)
  while slot < @touched {
    decreases @touched - slot

    // This is read first, because destroying the object would bury the start of the next run.
    upcoming = @step_from(slot)
    if not keep(@handle_at(slot), edit @slots.object(slot)) { @vacate(slot) }
    slot = upcoming
  }
}

// A place in a walk. It borrows nothing, so the pool can change between steps, and any number of
// walks can be under way. Use it only with the pool that it came from.
pub type Cursor {
  // The slot after the one that the last step returned.
  upcoming: Slot = 0,

  // Where untouched space began when the walk did, so that a walk doesn't chase its own creations.
  end: Slot,
}

// Starts a walk that may create and destroy any objects: "while pool.next(edit cursor) is …".
pub fn Pool.cursor(self) -> Cursor { Cursor { end: @touched } }

// Steps to the next live object, or returns none at the end of the walk. Each object that lives
// through the whole walk is returned exactly once, and one that's created during it at most once.
//
// This takes constant time, even if the current object was destroyed. Each other object that was
// destroyed since the last step adds at most one hop.
pub fn Pool.next(self, edit cursor: Cursor) -> Handle? {
  require cursor.end <= @touched
  claim never allocates
  claim terminates
  tested claim if result is some(handle) { @has(handle) }
  tested claim if result is some(handle) { old cursor.upcoming <= handle.slot < cursor.upcoming }
  tested claim if result is some(handle) {
    handle.slot < cursor.end
  } else {
    cursor.upcoming == cursor.end
  }

  claim cursor.end == old cursor.end

  slot = @resume(cursor.upcoming, cursor.end)
  if slot >= cursor.end {
    cursor.upcoming = cursor.end
    return none
  }

  cursor.upcoming = slot + 1
  @handle_at(slot)
}

// The next live slot for a walk that has visited those before `from`. If there's none before `end`,
// it returns `end` or more. The slot before `from`, if there is one, has to have been live at some
// time in the walk, but needn't be now.
fn Pool.resume(self, from: Slot, end: Slot) -> Int {
  require end <= @touched

  if from >= end { return end }
  if from == 0 { return @skip_run(0) }

  // Each hop lands on a slot that was live at some time since the last step. So if its group is
  // empty now, the note is newer than that step, and skips no object that the walk owes a visit.
  var slot = from - 1, candidates = ~u64(1) <<% (slot & 63)
  while slot < end {
    decreases end - slot

    mask = @slots.mask(slot)
    first = slot - slot % group_size
    if mask & candidates != 0 { return first + (mask & candidates).trailing_zeros() }
    if mask != 0 { return @skip_run(first + mask.bit_width()) }
    if first + group_size >= end { break }
    slot = first + group_size + @slots.note(first + group_size - 1, :empty_after)
    candidates = ~u64(0)
  }

  end
}

// The next live slot after a live one, or `touched` if there's none.
inline fn Pool.step_from(self, slot: Int) -> Int {
  claim result > slot

  // In a sparse pool, this would mostly load empty slots and slow the walk down.
  if @size >= @touched / 4 { @slots.prefetch_after(slot) }
  @skip_run(slot + 1)
}
