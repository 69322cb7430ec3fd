// Visits the live objects, in the order of their slots.
//
// In a pool with few objects, a walk jumps from each to the next by the length of the run between
// them. But each jump has to wait for the last, so other walks go in batches: they jump to the next
// live slot, and then list those that follow it closely from the masks.

part of holepool

// A batch reads the masks of at most this many slots, so that it takes constant time.
const batch_reach = 1024 * group_size

// A dense pool's masks each take longer to list, and half this many usually fill a batch.
const dense_reach = 256 * group_size

// In a nearly empty pool, a batch makes at most this many jumps, since each may miss the cache.
const batch_jumps = 32

// Whether jumping over every run is faster than reading the masks. These limits came from timing.
fn Pool.is_nearly_empty(self) -> Bool { @size <= 32 + @slots.touched / 256 }

fn Pool.is_dense(self) -> Bool { @size > @slots.touched / 16 }

// Calls visit with each object's handle and bytes. It stops at the first call that fails.
pub fn Pool.each<E>(self, visit: fn(Handle, [u8]) fails E) fails E {
  claim terminates

  // It shows only live objects, with their own bytes, in rising order, and leaves none out.
  claim before show(handle, bytes) { @get(handle) is some(own) and own == bytes } except [visit]
  claim before show(handle) {
    not show failed _ and every show(earlier) returned _ { earlier.slot < handle.slot }
  } except [visit]

  claim if succeeds {
    every handle: Handle {
      if @has(handle) { show(handle) called }
    }
  } except [visit]

  // It fails just when the closure does.
  claim fails == (show failed _) except [visit]

  if @is_nearly_empty() {
    var slot = skip_run(@slots, 0)
    while slot < @slots.touched {
      decreases @slots.touched - slot
      invariant slot == @slots.touched or is_on(@slots.live, slot)
      invariant @has_shown_up_to(slot)

      show(@handle_at(slot), @slots.read_object(slot), visit)
      slot = skip_run(@slots, slot + 1)
    }

    return
  }

  var batch = empty_batch(), from = 0
  loop {
    decreases @slots.touched - from
    invariant 0 <= from <= @slots.touched and @has_shown_up_to(from)

    count = @gather(from, @slots.touched, edit batch)
    if count == 0 { return }
    proof batches.read_in_order(batch, count, @slots.live, from)
    for i in 0..count {
      invariant @has_shown_up_to(batches.done_before(batch, i, from))

      @slots.prefetch(batch[i + lookahead])
      slot = batch[i]
      show(@handle_at(slot), @slots.read_object(slot), visit)
    }

    from = batch[count - 1] + 1
  }
}

// Every call of the closure goes through here, so that claims can name those calls.
inline fn show<E>(handle: Handle, bytes: [u8], visit: fn(Handle, [u8]) fails E) fails E {
  visit(handle, bytes)
}

// Lets keep change each object, and destroys those for which it returns false. It stops at the
// first call that fails, and keeps that object.
pub fn Pool.retain<E>(edit self, keep: fn(Handle, edit [u8]) -> Bool fails E) fails E {
  claim terminates

  // It asks only about live objects, in rising order, and leaves none out.
  claim before ask(_, handle) {
    (old self).has(handle)
      and not ask failed _
      and every ask(_, earlier) returned _ { earlier.slot < handle.slot }
  } except [keep]

  claim if succeeds {
    every handle: Handle {
      if (old self).has(handle) { ask(_, handle) returned _ }
    }
  } except [keep]

  // It fails just when the closure does.
  claim fails == (ask failed _) except [keep]

  // It destroys just those that were refused, even if a later call fails.
  claim every handle: Handle {
    @has(handle) == ((old self).has(handle) and not ask(_, handle) returned false)
  } except [keep]

  claim every handle: Handle {
    if (old self).has(handle) and not @has(handle) { @has_destroyed(handle) }
  }

  claim every slot in 0..@capacity() {
    (old self).state_of(slot) is :live or @state_of(slot) == (old self).state_of(slot)
  }

  // The closure gets an object's bytes as they were, and what it leaves there is kept.
  claim before ask(lent, handle) { holds_the_same(lent, old @slots, handle.slot) } except [keep]
  claim every ask(left, handle) returned is_kept {
    if is_kept { holds_the_same(@slots, left, handle.slot) }
  } except [keep]

  claim every ask(left, handle) failed _ { holds_the_same(@slots, left, handle.slot) } except [keep]

  claim every handle: Handle { ask(_, handle) called or @finds_the_same(handle, old self) } except [
    keep,
  ]

  if @is_nearly_empty() {
    var slot = skip_run(@slots, 0)
    while slot < @slots.touched {
      decreases @slots.touched - slot
      invariant slot == @slots.touched or is_on(@slots.live, slot)
      invariant @has_asked_up_to(slot, [], old self)

      // This is read first, because destroying the object would bury the start of the next run.
      upcoming = skip_run(@slots, slot + 1)
      if not ask(edit @slots, @handle_at(slot), keep) { @vacate(slot) }
      slot = upcoming
    }

    return
  }

  var batch = empty_batch(), from = 0
  loop {
    decreases @slots.touched - from
    invariant 0 <= from <= @slots.touched and @has_asked_up_to(from, [], old self)

    count = @gather(from, @slots.touched, edit batch)
    if count == 0 { return }
    proof batches.read_in_order(batch, count, @slots.live, from)
    spec listed = batch
    spec live = @slots.live
    upcoming = batch[count - 1] + 1

    // The slots to vacate are moved to the front of the batch, which takes no branch. The closure
    // can't see the pool, so it can't tell that they're vacated later.
    var doomed = 0
    for i in 0..count {
      spec done = batches.done_before(listed, i, from)

      invariant 0 <= doomed <= i and @slots.live == live
      invariant every k in i..count { batch[k] == listed[k] }
      invariant are_live_and_rising(batch[..doomed], live, done)
      invariant @has_asked_up_to(done, batch[..doomed], old self)

      @slots.prefetch(batch[i + lookahead])
      slot = batch[i]
      is_kept = ask(edit @slots, @handle_at(slot), keep) catch failure {
        @vacate_all(batch[..doomed])
        fail failure
      }

      spec earlier = batch[..doomed]
      batch[doomed] = slot
      doomed += Int(not is_kept)
      prove batch[..doomed] == if is_kept { earlier } else { earlier + [slot] }
    }

    @vacate_all(batch[..doomed])
    from = upcoming
  }
}

// Lends an object to the closure, which can't write anywhere else.
inline fn ask<E>(
  edit slots: Slots,
  handle: Handle,
  keep: fn(Handle, edit [u8]) -> Bool fails E,
) -> Bool fails E {
  proved require is_on(slots.live, handle.slot)
  claim every other in 0..slots.touched {
    other == handle.slot or slots.bytes_of(other) == (old slots).bytes_of(other)
  }

  slots.edit_object(handle.slot, (edit bytes) => keep(handle, edit bytes))
}

fn Pool.vacate_all(edit self, doomed: [u32]) {
  proved require are_live_and_rising(doomed, @slots.live, @slots.touched)
  claim @has_only_lost_all(doomed, old self)

  for at, slot in doomed {
    invariant @has_only_lost_all(doomed[..at], old self)

    @vacate(slot)
  }
}

// A place in a walk. It borrows nothing, so the pool can change between steps, and any number of
// walks can be under way. Use it only with the pool that it came from.
pub type Cursor {
  // The slot after the one that the last step returned.
  upcoming: Slot = 0,

  // Where untouched space began when the walk did, so that a walk doesn't chase its own creations.
  end: Slot,

  // How often the pool had been reset when the walk began. One more reset ends the walk.
  times_reset: Int,

  // The slots to look at next are those in batch[at..count]. They were live when they were listed.
  at: Count = 0,
  count: Count = 0,
  batch: Batch,
}
  // Those slots rise, and lie in the part of the walk that's left.
  claim every i in @at..@count {
    @upcoming <= @batch[i] < @end and every earlier in @at..i { @batch[earlier] < @batch[i] }
  }

// Starts a walk that may create and destroy any objects: "while pool.next(edit cursor) is …".
pub inline fn Pool.cursor(self) -> Cursor {
  claim result.end == @slots.touched and @suits(result)
  claim every handle: Handle {
    if @has(handle) { result.will_reach(handle.slot) }
  }

  // The first batch has one slot, so that a caller who only wants that one doesn't pay for more.
  var cursor = Cursor { end: @slots.touched, times_reset: @times_reset, batch: empty_batch() }
  first = skip_run(@slots, 0)
  if first < @slots.touched {
    cursor.batch[0] = u32(first)
    cursor.count = 1
  }

  cursor
}

// Steps to the next live object, or returns none at the end of the walk. Each object that lives
// through the whole walk is returned exactly once, and one that's created during it at most once.
// A walk that began before a restore or a clear has ended.
//
// This takes constant time, whatever was destroyed since the last step. It panics if the cursor
// came from a pool that had touched more slots than this one has.
pub inline fn Pool.next(self, edit cursor: Cursor) -> Handle? {
  require cursor.times_reset != @times_reset or cursor.end <= @slots.touched
  claim never allocates
  claim never panics
  claim terminates
  claim if result is some(handle) { @has(handle) }
  claim if result is some(handle) { old cursor.upcoming <= handle.slot < cursor.upcoming }
  claim if result is some(handle) {
    handle.slot < cursor.end
  } else {
    cursor.upcoming == cursor.end
  }

  claim cursor.end == old cursor.end and cursor.times_reset == old cursor.times_reset

  // It lists at most one batch, whatever was destroyed.
  claim Pool.gather.calls.size <= 1

  // A reset ends the walk. Otherwise it passes over no object that it had still to reach.
  claim if old cursor.times_reset != @times_reset { result is none }
  claim every owed: Handle {
    if @suits(old cursor) and @has(owed) and (old cursor).will_reach(owed.slot) {
      result == owed or cursor.will_reach(owed.slot)
    }
  }

  // This leaves the walk nothing to look at. Returning from here slowed the caller's loop.
  if cursor.times_reset != @times_reset { (cursor.upcoming, cursor.count) = (cursor.end, 0) }

  loop {
    decreases (Int(not @is_ready(cursor)), max(cursor.count - cursor.at, 0))
    invariant Pool.gather.calls.size <= Int(@is_ready(cursor))
    invariant @suits(cursor) or (cursor.upcoming == cursor.end and cursor.count == 0)
    invariant every slot in 0..@slots.touched {
      if @suits(cursor) and @slots.live[slot] and (old cursor).will_reach(slot) {
        cursor.will_reach(slot)
      }
    }

    if cursor.at < cursor.count {
      @slots.prefetch(cursor.batch[cursor.at + lookahead])
      slot = cursor.batch[cursor.at]
      cursor.at += 1
      if slot < @slots.touched and @slots.is_live(slot) {
        cursor.upcoming = slot + 1
        return @handle_at(slot)
      }
    } else {
      cursor.at = 0
      cursor.count = @gather(cursor.upcoming, cursor.end, edit cursor.batch)
      if cursor.count == 0 {
        cursor.upcoming = cursor.end
        return none
      }
    }
  }
}

// Ends every walk that has begun, for good.
fn Pool.end_walks(edit self) {
  @times_reset = @times_reset.checked_add(1) else out_of_restores()
}

// At one restore or clear each nanosecond, this is 292 years away. It's public so that a caller's
// `claim never panics except […]` can name it.
pub fn out_of_restores() -> never {
  panic("a pool can only be restored or cleared 2^63 - 1 times")
}

// Lists the next live slots of a walk, and returns how many it listed. Its helpers are inline so
// that it's too large to be inlined itself, which would cost the caller's loop its registers.
fn Pool.gather(self, from: Slot, end: Slot, edit batch: Batch) -> Count {
  require from >= end or end <= @slots.touched
  claim @is_next_batch(batch, result, from, end)

  // However large the pool is, it makes only so many jumps, and lists only so many masks. That's a
  // jump to the first slot and then `batch_jumps` more, or else the 1,024 masks of `batch_reach`,
  // and one more if it starts inside a group. README.md promises these numbers, so they're written
  // out, and raising either constant fails the proof.
  claim skip_run.calls.size <= 33
  claim Summary.first_from.calls.size <= 1
  claim batches.list_live.calls.size <= 1
  claim before batches.list_live(masks) { masks.size / 8 <= 1025 }

  if from >= end { return 0 }
  first = @resume(from)
  if first >= end { return 0 }
  if @is_nearly_empty() { return @list_by_jumps(first, end, edit batch) }
  @list_by_masks(first, end, edit batch)
}

inline fn Pool.list_by_jumps(self, first: Slot, end: Slot, edit batch: Batch) -> Count {
  require first < end <= @slots.touched
  proved require @slots.live[first]
  claim @is_next_batch(batch, result, first, end)

  var slot = first, count = 0
  while slot < end and count < batch_jumps {
    invariant first <= slot and (slot == @slots.touched or is_on(@slots.live, slot))
    invariant lists(batch, count, @slots.live, first, min(slot, end))

    spec earlier = batch
    batch[count] = u32(slot)
    upcoming = skip_run(@slots, slot + 1)
    proof batches.extends(
      earlier,
      count,
      first,
      slot,
      batch,
      count + 1,
      min(upcoming, end),
      @slots.live,
    )
    (slot, count) = (upcoming, count + 1)
  }

  count
}

inline fn Pool.list_by_masks(self, first: Slot, end: Slot, edit batch: Batch) -> Count {
  require first < end <= @slots.touched
  proved require @slots.live[first]
  claim @is_next_batch(batch, result, first, end)

  reach = if @is_dense() { dense_reach } else { batch_reach }
  masks = @slots.masks(first, min(first + reach, end) - 1)
  listed = batches.list_live(masks, first, @is_dense(), edit batch)
  spec flags = batches.flags_of(masks, first)
  spec limit = first - first % group_size + masks.size * 8
  prove every slot in 0..flags.size {
    flags[slot] == (first <= slot < limit and is_on(@slots.live, slot))
  }

  // The last group may have objects that were created after the walk began.
  var count = listed
  while count > 0 and batch[count - 1] >= end {
    invariant 0 < count <= listed

    count -= 1
  }

  // A full batch's last entries are only there to be prefetched. The next batch lists them again.
  if count >= batch_size and @slots.is_large() { count -= lookahead }
  count
}

// The first live slot from this one on, which may lie inside a run, or `touched` if there's none.
inline fn Pool.resume(self, from: Slot) -> Int {
  require from < @slots.touched
  claim is_next_live(@slots.live, from, result)

  if from == 0 { return skip_run(@slots, 0) }

  last = from - 1
  mask = @slots.mask(last)

  // With no live slot in the group, nothing in it shows where its run ends.
  if mask == 0 { return @slots.first_live_after_group(last) }

  base = last - last % group_size
  run_start = base + mask.bit_width()
  proof highest_bit(mask)
  if run_start <= from { return skip_run(@slots, run_start) }
  base + first_bit_from(mask, from - base)
}
