// Rules about many calls, each as a function that makes them. This file is only here for its
// proofs, and the package's users can't import it.

import ./holepool { Cursor, Handle, Pool, RestoreError }
import ./save_format

// Each way in which a caller can change a pool, apart from restoring or clearing it.
pub type Change =
  | create
  | destroy(Handle)
  | write(Handle, Size, u8)
  | destroy_by_retain(List<Handle>)

spec fn is_aimed_at(change: Change, handle: Handle) -> Bool {
  match change {
    :create => false
    :destroy(target) | :write(target, _, _) => target == handle
    :destroy_by_retain(_) => true
  }
}

fn apply(edit pool: Pool, change: Change) {
  claim pool.is_later_than(old pool)
  claim every handle: Handle {
    if (old pool).has(handle) and not is_aimed_at(change, handle) {
      pool.finds_the_same(handle, old pool)
    }
  }

  match change {
    :create => _ = pool.create() catch _ { return }
    :destroy(handle) => _ = pool.destroy(handle)
    :write(handle, at, byte) => if edit pool.get(handle) is some(bytes) and at < bytes.size {
      bytes[at] = byte
    }
    :destroy_by_retain(doomed) => pool.retain((handle, edit _) => not doomed.has(handle))
  }
}

fn apply_all(edit pool: Pool, changes: [Change]) {
  claim pool.is_later_than(old pool)

  for change in changes { apply(edit pool, change) }
}

// Once a live handle has come to be refused, by whatever means, it's refused for ever.
pub fn stays_refused(edit pool: Pool, handle: Handle, first: [Change], later: [Change]) -> Bool {
  claim result

  if not pool.has(handle) { return true }
  apply_all(edit pool, first)
  if pool.has(handle) { return true }
  apply_all(edit pool, later)
  not pool.has(handle) and pool.get(handle) is none and not pool.destroy(handle)
}

// No handle is given out twice.
pub fn gives_new_handles(edit pool: Pool, between: [Change]) -> Bool {
  claim if succeeds { result }

  first = pool.create()
  apply_all(edit pool, between)
  pool.create() != first
}

// An object keeps its bytes, whatever is created, destroyed or written around it.
pub fn leaves_alone(edit pool: Pool, changes: [Change]) {
  claim every handle: Handle {
    if (old pool).has(handle) and not any change in changes { is_aimed_at(change, handle) } {
      pool.finds_the_same(handle, old pool)
    }
  }

  for change in changes { apply(edit pool, change) }
}

// Counts a cursor's visits to one object, with any changes before each step. The walk ends, and
// visits a survivor exactly once, and any other object at most once.
pub fn count_visits(edit pool: Pool, handle: Handle, between: [List<Change>]) -> Int {
  claim terminates
  claim never panics
  claim result <= 1
  claim if (old pool).has(handle) and pool.has(handle) { result == 1 }

  var cursor = pool.cursor(), visits = 0, rest = between
  loop {
    decreases max(cursor.slots_left(), 0)
    invariant pool.is_later_than(old pool) and pool.suits(cursor)
    invariant visits == 0 or (visits == 1 and cursor.has_passed(handle.slot))
    invariant if (old pool).has(handle) and pool.has(handle) {
      visits == 1 or cursor.will_reach(handle.slot)
    }

    if not rest.is_empty() {
      apply_all(edit pool, rest[0])
      rest = rest[1..]
    }

    found = pool.next(edit cursor) else return visits
    if found == handle { visits += 1 }
  }
}

// A walk that has ended stays ended.
pub fn stays_ended(edit pool: Pool, edit cursor: Cursor, changes: [Change]) -> Bool {
  claim result

  if pool.next(edit cursor) is not none { return true }
  apply_all(edit pool, changes)
  pool.next(edit cursor) is none
}

// A function that takes a closure is proved for those that the package gives it. These two give
// `each` and `retain` closures that fail at any object, write in it, and refuse any choice of them.
pub data Stopped {}

pub fn each_until(pool: Pool, stop: Handle) fails Stopped {
  claim never panics

  pool.each((handle, _) => if handle == stop { fail Stopped {} })
}

pub fn retain_until(edit pool: Pool, stop: Handle, doomed: [Handle], contents: [u8]) fails Stopped {
  claim never panics

  pool.retain((handle, edit bytes) => {
    if contents.size == bytes.size { bytes.copy_from(contents) }
    if handle == stop { fail Stopped {} }
    not doomed.has(handle)
  })
}

// Any pool that can hold another accepts its save, and is then like it.
pub fn restores_exactly(saved: Pool, edit pool: Pool, edit buffer: List<u8>) fails RestoreError {
  claim succeeds == (old pool).can_hold(saved)
  claim if succeeds { pool.is_like(saved) }

  saved.save(edit buffer)
  pool.restore(buffer)
}

// What a caller can see of two pools that are alike.
pub proof fn look_alike(a: Pool, b: Pool) {
  require a.is_like(b)
  claim a.size == b.size and a.retired == b.retired
  claim every slot: Int { a.state_of(slot) == b.state_of(slot) }
  claim every handle: Handle {
    a.finds_the_same(handle, b) and a.is_stale(handle) == b.is_stale(handle)
  }
}

// Two pools that are alike give the same handle and stay alike, unless one is full. If their
// capacities are the same, they're full together.
pub fn create_in_both(edit a: Pool, edit b: Pool) -> (Handle?, Handle?) {
  proved require a.is_like(b)
  claim if a.capacity() == b.capacity() or (result.0 is not none and result.1 is not none) {
    result.0 == result.1 and a.is_like(b)
  }

  in_a = some(a.create()) catch _ { none }
  in_b = some(b.create()) catch _ { none }
  (in_a, in_b)
}

pub fn destroy_in_both(edit a: Pool, edit b: Pool, handle: Handle) -> Bool {
  proved require a.is_like(b)
  claim result and a.is_like(b)

  a.destroy(handle) == b.destroy(handle)
}

pub fn write_in_both(edit a: Pool, edit b: Pool, handle: Handle, at: Size, byte: u8) {
  proved require a.is_like(b)
  claim a.is_like(b)

  if edit a.get(handle) is some(bytes) and at < bytes.size { bytes[at] = byte }
  if edit b.get(handle) is some(bytes) and at < bytes.size { bytes[at] = byte }
}

// What was stale or retired at the save stays so, whatever is done after the restore.
pub fn revives_nothing(saved: Pool, edit pool: Pool, later: [List<Change>]) fails RestoreError {
  claim every handle: Handle {
    if succeeds and saved.is_stale(handle) { not pool.has(handle) }
  }

  claim every slot: Int {
    if succeeds and saved.state_of(slot) is :retired { pool.state_of(slot) is :retired }
  }

  var buffer = List<u8>()
  restores_exactly(saved, edit pool, edit buffer)
  play_levels(edit pool, later)
}

// Whatever bytes a pool accepts, saving it at once gives them back.
pub fn saves_the_same(edit pool: Pool, bytes: [u8], edit buffer: List<u8>) fails RestoreError {
  claim if succeeds { buffer == bytes }

  pool.restore(bytes)
  pool.save(edit buffer)
  proof holepool.has_one_save(pool, bytes, buffer)
}

// Pools that are alike have the same save, whatever else their regions hold.
pub fn save_both(a: Pool, b: Pool, edit of_a: List<u8>, edit of_b: List<u8>) {
  proved require a.is_like(b)
  claim of_a == of_b

  a.save(edit of_a)
  b.save(edit of_b)
  proof holepool.has_one_save(a, of_a, of_b)
}

// A save that's cut short or lengthened is refused as damaged.
pub fn restore_resized(saved: Pool, edit buffer: List<u8>, edit pool: Pool, bytes: [u8])
    fails RestoreError {
  claim if bytes != buffer and (bytes.is_prefix_of(buffer) or buffer.is_prefix_of(bytes)) {
    fails :damaged
  }

  saved.save(edit buffer)
  proof save_format.has_one_length(buffer, bytes)
  pool.restore(bytes)
}

// So is one that's changed in any one byte.
pub fn restore_changed(saved: Pool, edit buffer: List<u8>, edit pool: Pool, at: Size, byte: u8)
    fails RestoreError {
  claim if at < buffer.size and buffer[at] != byte { fails :damaged }

  saved.save(edit buffer)
  if at >= buffer.size { return }
  var changed = copy buffer
  changed[at] = byte
  proof save_format.shows_change(buffer, at, byte)
  pool.restore(changed)
}

// Makes each level's changes, with a clear between one level and the next.
fn play_levels(edit pool: Pool, levels: [List<Change>]) {
  claim never panics except [holepool.out_of_restores]
  claim pool.has_revived_nothing(old pool)
  claim pool.is_later_than(old pool) or pool.times_reset() > (old pool).times_reset()

  for level, changes in levels {
    if level > 0 { pool.clear() }
    apply_all(edit pool, changes)
  }
}

// A handle from one level finds nothing in a later one, and isn't given out again.
pub fn stays_cleared(edit pool: Pool, handle: Handle, later: [List<Change>]) -> Bool {
  proved require pool.has(handle) or pool.is_stale(handle)
  claim result

  pool.clear()
  play_levels(edit pool, later)
  if pool.has(handle) or pool.get(handle) is not none or pool.destroy(handle) { return false }
  created = pool.create() catch _ { return true }
  created != handle
}

// Pools that differ only in their objects' bytes have the same save once they're cleared.
pub fn clear_both(edit a: Pool, edit b: Pool, edit of_a: List<u8>, edit of_b: List<u8>) {
  proved require a.has_same_slots(b)
  claim a.is_like(b) and of_a == of_b

  a.clear()
  b.clear()
  save_both(a, b, edit of_a, edit of_b)
}

// A restore, which may be refused, and the changes and clears that follow it.
pub data Round { bytes: List<u8>, levels: List<List<Change>> }

fn restore_all(edit pool: Pool, rounds: [Round]) {
  claim never panics except [holepool.out_of_restores]
  claim pool.is_later_than(old pool) or pool.times_reset() > (old pool).times_reset()

  for round in rounds {
    pool.restore(round.bytes) catch _ {}
    play_levels(edit pool, round.levels)
  }
}

// A restore ends a walk for good, whatever is changed, cleared and restored before and after it.
pub fn ends_for_good(
  edit pool: Pool,
  edit cursor: Cursor,
  earlier: [Round],
  bytes: [u8],
  later: [Round],
) -> Bool fails RestoreError {
  proved require pool.suits(cursor)
  claim never panics except [holepool.out_of_restores]
  claim if succeeds { result }

  restore_all(edit pool, earlier)
  pool.restore(bytes)
  restore_all(edit pool, later)
  pool.next(edit cursor) is none and pool.next(edit cursor) is none
}

// So does a clear.
pub fn clear_ends_for_good(
  edit pool: Pool,
  edit cursor: Cursor,
  earlier: [Round],
  later: [Round],
) -> Bool {
  proved require pool.suits(cursor)
  claim never panics except [holepool.out_of_restores]
  claim result

  restore_all(edit pool, earlier)
  pool.clear()
  restore_all(edit pool, later)
  pool.next(edit cursor) is none and pool.next(edit cursor) is none
}

// Some changes, and then a restore of these bytes, or a clear if there are none.
pub data Reset { changes: List<Change>, bytes: List<u8>? }

// A new pool can be cleared or restored as many times as an Int can count, which is 2^63 - 1.
pub fn resets_without_panic(edit pool: Pool, count: Int, resets: [Reset]) {
  proved require pool.times_reset() == 0, not resets.is_empty()
  claim never panics

  for done in 0..count {
    invariant pool.times_reset() <= done

    reset = resets[done % resets.size]
    apply_all(edit pool, reset.changes)
    if reset.bytes is some(bytes) {
      pool.restore(bytes) catch _ {}
    } else {
      pool.clear()
    }
  }
}
