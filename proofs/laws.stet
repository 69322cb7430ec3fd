// Rules about many calls, each as a function that makes them. These are only here for their proofs,
// and the package's users can't import them.

part of proved

// Each way in which a caller can change a pool. A run of calls is a list of these.
pub type Call =
  | create
  | destroy(Handle)
  | write(Handle, Size, u8)
  | destroy_by_retain(List<Handle>)
  | clear
  | restore(List<u8>)

spec fn is_aimed_at(call: Call, handle: Handle) -> Bool {
  match call {
    :create => false
    :destroy(target) | :write(target, _, _) => target == handle
    :destroy_by_retain(_) | :clear | :restore(_) => true
  }
}

spec fn has_restore(calls: [Call]) -> Bool {
  any call in calls { call is :restore(_) }
}

spec fn has_reset(calls: [Call]) -> Bool {
  any call in calls { call is :clear | :restore(_) }
}

// Makes one call. It only fails if that's a restore, and is refused.
fn make(edit pool: Pool, call: Call) fails RestoreError {
  spec is_reset = call is :clear | :restore(_)
  claim never panics except [holepool.out_of_restores]
  claim before holepool.out_of_restores() { is_reset and (old pool).times_reset() == (1 << 63) - 1 }
  claim pool.times_reset() == (old pool).times_reset() + Int(is_reset and succeeds)
  claim call is :restore(_) or (succeeds and pool.has_revived_nothing(old pool))
  claim every handle: Handle {
    if (old pool).has(handle) and not is_aimed_at(call, handle) {
      pool.finds_the_same(handle, old pool)
    }
  }

  match call {
    :create => _ = pool.create() catch _ { return }
    :destroy(handle) => _ = pool.destroy(handle)
    :write(handle, at, byte) => if edit pool.get(handle) is some(bytes) and at < bytes.size {
      bytes[at] = byte
    }
    :destroy_by_retain(doomed) => pool.retain((handle, edit _) => not doomed.has(handle))
    :clear => pool.clear()
    :restore(bytes) => pool.restore(bytes)
  }
}

// Makes a run of calls, and carries on past any restore that's refused.
fn play(edit pool: Pool, calls: [Call]) {
  claim never panics except [holepool.out_of_restores]
  claim before holepool.out_of_restores() { has_reset(calls) }
  claim pool.times_reset() >= (old pool).times_reset()
  claim has_reset(calls) or pool.times_reset() == (old pool).times_reset()
  claim has_restore(calls) or pool.has_revived_nothing(old pool)

  for call in calls {
    make(edit pool, call) catch _ {}
  }
}

// Destroying an object or clearing the pool refuses its handle. Once a handle has come to be
// refused, by those or any other call, it's refused for ever. Only a restore can undo that.
pub fn stays_refused(
  edit pool: Pool,
  handle: Handle,
  earlier: [Call],
  call: Call,
  later: [Call],
) -> Bool {
  proved require pool.has(handle) or pool.is_stale(handle)
  proved require not has_restore(earlier), call is not :restore(_), not has_restore(later)
  claim succeeds and result

  play(edit pool, earlier)
  make(edit pool, call)
  if pool.has(handle) { return call != :destroy(handle) and call != :clear }
  play(edit pool, later)
  not pool.has(handle) and pool.get(handle) is none and not pool.destroy(handle)
}

// A handle that has been given out is never given out again. Only a restore can undo that.
pub fn gives_new_handles(edit pool: Pool, given: Handle, calls: [Call]) -> Bool {
  proved require pool.has(given) or pool.is_stale(given), not has_restore(calls)
  claim if succeeds { result }

  play(edit pool, calls)
  pool.create() != given
}

// An object keeps its bytes, whatever is created, destroyed or written around it.
pub fn leaves_alone(edit pool: Pool, calls: [Call]) {
  claim every handle: Handle {
    if (old pool).has(handle) and not any call in calls { is_aimed_at(call, handle) } {
      pool.finds_the_same(handle, old pool)
    }
  }

  for call in calls {
    make(edit pool, call) catch _ {}
  }
}

// Counts a cursor's visits to one object, with any calls but resets before each step. The walk
// ends, and visits a survivor exactly once, and any other object at most once.
pub fn count_visits(edit pool: Pool, handle: Handle, between: [List<Call>]) -> Int {
  proved require every calls in between { not has_reset(calls) }
  claim terminates
  claim never panics
  claim result <= 1
  claim if (old pool).has(handle) and pool.has(handle) { result == 1 }

  var cursor = pool.cursor(), visits = 0, rest = between
  loop {
    decreases max(cursor.slots_left(), 0)
    invariant pool.is_later_than(old pool) and pool.suits(cursor)
    invariant every calls in rest { not has_reset(calls) }
    invariant visits == 0 or (visits == 1 and cursor.has_passed(handle.slot))
    invariant if (old pool).has(handle) and pool.has(handle) {
      visits == 1 or cursor.will_reach(handle.slot)
    }

    if not rest.is_empty() {
      play(edit pool, rest[0])
      rest = rest[1..]
    }

    found = pool.next(edit cursor) else return visits
    if found == handle { visits += 1 }
  }
}

// A walk that has ended stays ended.
pub fn stays_ended(edit pool: Pool, edit cursor: Cursor, calls: [Call]) -> Bool {
  claim result

  if pool.next(edit cursor) is not none { return true }
  play(edit pool, calls)
  pool.next(edit cursor) is none
}

// A clear, or a restore that's accepted, ends a walk for good, whatever comes before and after it.
pub fn ends_for_good(
  edit pool: Pool,
  edit cursor: Cursor,
  earlier: [Call],
  reset: Call,
  later: [Call],
) -> Bool fails RestoreError {
  proved require pool.suits(cursor), reset is :clear | :restore(_)
  claim never panics except [holepool.out_of_restores]
  claim if succeeds { result } else { reset is :restore(_) }

  play(edit pool, earlier)
  make(edit pool, reset)
  play(edit pool, later)
  pool.next(edit cursor) is none and pool.next(edit cursor) is none
}

// A new pool can be cleared or restored 2^63 - 1 times. No list is that long, so the run repeats.
pub fn resets_without_panic(edit pool: Pool, calls: [Call]) {
  proved require pool.times_reset() == 0
  claim never panics

  var resets = 0
  loop {
    invariant 0 <= resets and pool.times_reset() <= resets

    for call in calls {
      invariant 0 <= resets and pool.times_reset() <= resets

      if call is :clear | :restore(_) {
        if resets == Int.max_value() { return }
        resets += 1
      }

      make(edit pool, call) catch _ {}
    }
  }
}

// A function that takes a closure is proved for those that the package gives it. These two give
// `each` and `retain` closures that fail at any object, write in it, and refuse any choice of them.
pub data Stopped {}

pub fn each_until(pool: Pool, stop: Handle) fails Stopped {
  claim never panics

  pool.each((handle, _) => if handle == stop { fail Stopped {} })
}

pub fn retain_until(edit pool: Pool, stop: Handle, doomed: [Handle], contents: [u8]) fails Stopped {
  claim never panics

  pool.retain((handle, edit bytes) => {
    if contents.size == bytes.size { bytes.copy_from(contents) }
    if handle == stop { fail Stopped {} }
    not doomed.has(handle)
  })
}

// Any pool that can hold another accepts its save, and is then like it.
pub fn restores_exactly(saved: Pool, edit pool: Pool, edit buffer: List<u8>) fails RestoreError {
  claim succeeds == (old pool).can_hold(saved)
  claim if succeeds { pool.is_like(saved) }

  saved.save(edit buffer)
  pool.restore(buffer)
}

// What a caller can see of two pools that are alike.
pub proof fn look_alike(a: Pool, b: Pool) {
  require a.is_like(b)
  claim a.size == b.size and a.retired == b.retired
  claim every slot: Int { a.state_of(slot) == b.state_of(slot) }
  claim every handle: Handle {
    a.finds_the_same(handle, b) and a.is_stale(handle) == b.is_stale(handle)
  }
}

// Two pools that are alike give the same handle and stay alike, unless one is full. If their
// capacities are the same, they're full together.
pub fn create_in_both(edit a: Pool, edit b: Pool) -> (Handle?, Handle?) {
  proved require a.is_like(b)
  claim if a.capacity() == b.capacity() or (result.0 is not none and result.1 is not none) {
    result.0 == result.1 and a.is_like(b)
  }

  in_a = some(a.create()) catch _ { none }
  in_b = some(b.create()) catch _ { none }
  (in_a, in_b)
}

pub fn destroy_in_both(edit a: Pool, edit b: Pool, handle: Handle) -> Bool {
  proved require a.is_like(b)
  claim result and a.is_like(b)

  a.destroy(handle) == b.destroy(handle)
}

pub fn write_in_both(edit a: Pool, edit b: Pool, handle: Handle, at: Size, byte: u8) {
  proved require a.is_like(b)
  claim a.is_like(b)

  if edit a.get(handle) is some(bytes) and at < bytes.size { bytes[at] = byte }
  if edit b.get(handle) is some(bytes) and at < bytes.size { bytes[at] = byte }
}

// What was stale or retired at the save stays so, until the next restore.
pub fn revives_nothing(saved: Pool, edit pool: Pool, later: [Call]) fails RestoreError {
  proved require not has_restore(later)
  claim every handle: Handle {
    if succeeds and saved.is_stale(handle) { not pool.has(handle) }
  }

  claim every slot: Int {
    if succeeds and saved.state_of(slot) is :retired { pool.state_of(slot) is :retired }
  }

  var buffer = List<u8>()
  restores_exactly(saved, edit pool, edit buffer)
  play(edit pool, later)
}

// Whatever bytes a pool accepts, saving it at once gives them back.
pub fn saves_the_same(edit pool: Pool, bytes: [u8], edit buffer: List<u8>) fails RestoreError {
  claim if succeeds { buffer == bytes }

  pool.restore(bytes)
  pool.save(edit buffer)
  proof holepool.has_one_save(pool, bytes, buffer)
}

// Pools that are alike have the same save, whatever else their regions hold.
pub fn save_both(a: Pool, b: Pool, edit of_a: List<u8>, edit of_b: List<u8>) {
  proved require a.is_like(b)
  claim of_a == of_b

  a.save(edit of_a)
  b.save(edit of_b)
  proof holepool.has_one_save(a, of_a, of_b)
}

// Pools that differ only in their objects' bytes have the same save once they're cleared.
pub fn clear_both(edit a: Pool, edit b: Pool, edit of_a: List<u8>, edit of_b: List<u8>) {
  proved require a.has_same_slots(b)
  claim a.is_like(b) and of_a == of_b

  a.clear()
  b.clear()
  save_both(a, b, edit of_a, edit of_b)
}

// A save that's cut short or lengthened is refused as damaged.
pub fn restore_resized(saved: Pool, edit buffer: List<u8>, edit pool: Pool, bytes: [u8])
    fails RestoreError {
  claim if bytes != buffer and (bytes.is_prefix_of(buffer) or buffer.is_prefix_of(bytes)) {
    fails :damaged
  }

  saved.save(edit buffer)
  proof save_format.has_one_length(buffer, bytes)
  pool.restore(bytes)
}

// So is one that's changed in any one byte.
pub fn restore_changed(saved: Pool, edit buffer: List<u8>, edit pool: Pool, at: Size, byte: u8)
    fails RestoreError {
  claim if at < buffer.size and buffer[at] != byte { fails :damaged }

  saved.save(edit buffer)
  if at >= buffer.size { return }
  var changed = copy buffer
  changed[at] = byte
  proof save_format.shows_change(buffer, at, byte)
  pool.restore(changed)
}
