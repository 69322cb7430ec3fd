// Walks pools by `each`, `retain` and cursors, as a user would.

import holepool { Pool }
import sim
import tasks
import ./helpers { full_pool, live_slots, remaining_slots }

test "a walk jumps over runs at the start, in the middle and at the end" {
  var pool = full_pool(10).0
  pool.retain((handle, edit _) => handle.slot is 2 | 3 | 7)
  expect live_slots(pool) == [2, 3, 7]
  pool.retain((_, edit _) => false)
  expect live_slots(pool) == [] and pool.size == 0
}

test "a new pool has nothing to visit" {
  expect live_slots(Pool(List.filled(each(0, 100), u8(0)), 4)) == []
}

test "a walk can be made inside another" {
  (filled, handles) = full_pool(5)
  var pool = filled, pairs = List<(u32, u32)>()
  for slot in [1, 2] { expect pool.destroy(handles[slot]) }
  pool.each((outer, _) => {
    pool.each((inner, _) => if outer.slot < inner.slot { pairs.push((outer.slot, inner.slot)) })
  })

  expect pairs == [(0, 3), (0, 4), (3, 4)]
}

data Stopped { slot: u32 }

test "a walk stops at its closure's first failure" {
  var pool = full_pool(4).0
  expect pool.each((handle, _) => {
    if handle.slot > 0 { fail Stopped { slot: handle.slot } }
  }) fails Stopped { slot: 1 }

  expect pool.retain((handle, edit _) => {
    if handle.slot == 2 { fail Stopped { slot: handle.slot } }
    false
  }) fails Stopped { slot: 2 }

  expect live_slots(pool) == [2, 3]
}

test "a retain that fails has destroyed what it refused, in that batch and in earlier ones" {
  var pool = full_pool(1200).0
  stop = each(u32(0), 5, 511, 512, 700)
  expect pool.retain((handle, edit _) => {
    if handle.slot == stop { fail Stopped { slot: stop } }
    handle.slot % 3 == 0
  }) fails Stopped { .. }

  all = List.filled_by(1200, slot => u32(slot))
  expect live_slots(pool) == all.filter(slot => slot % 3 == 0 or slot >= stop)
}

// A pool of 4 is walked by jumps, and one of 1,200 in batches.
test "a walk reports a failure at any object, and retain keeps what was written before it" {
  (count, stop) = each((4, 0), (4, 3), (1200, 0), (1200, 511), (1200, 512), (1200, 1199))
  (filled, handles) = full_pool(count)
  var pool = filled, visits = 0
  expect pool.each((handle, _) => {
    visits += 1
    if handle.slot == stop { fail Stopped { slot: handle.slot } }
  }) fails Stopped { .. }

  expect visits == stop + 1
  expect pool.retain((handle, edit bytes) => {
    bytes.store_le32(0, 7)
    if handle.slot == stop { fail Stopped { slot: handle.slot } }
    true
  }) fails Stopped { .. }

  for slot, handle in handles {
    expect (try pool.get(handle)).load_le32(0) == if slot <= stop { 7 } else { 0 }
  }
}

test "a cursor gets past objects that are destroyed ahead of it, in any order" {
  (filled, handles) = full_pool(7)
  var pool = filled, cursor = pool.cursor()
  expect pool.next(edit cursor) == handles[0]
  for slot in each([0, 1, 2, 3], [3, 2, 1, 0], [1, 3, 0, 2], [2, 0, 3, 1]) {
    expect pool.destroy(handles[slot])
  }

  expect remaining_slots(pool, edit cursor) == [4, 5, 6]
}

test "a cursor gets past whole groups that are emptied between two steps, in any order" {
  set_time_limit(120s)
  (filled, handles) = full_pool(1000)
  var pool = filled, cursor = pool.cursor()
  for slot in 0..=each(0, 62, 63, 64) { expect pool.next(edit cursor) == handles[slot] }
  survivor = each(319, 895, 896, 999, 1000)
  var doomed = copy handles[each(0, 1)..survivor]
  match each(0..3) {
    0 => {}
    1 => doomed.reverse()
    else => doomed.sort_by(handle => handle.slot * 37 % 1001)
  }

  for handle in doomed { expect pool.destroy(handle) }
  expect remaining_slots(pool, edit cursor) == handles[survivor..].map(handle => handle.slot)
}

test "a cursor whose group is emptied finds a last group of one slot, or none" {
  (filled, handles) = full_pool(each(63, 64, 65, 66))
  var pool = filled, cursor = pool.cursor()
  expect pool.next(edit cursor) == handles[0]
  for handle in handles.first_items(64) { expect pool.destroy(handle) }
  expect remaining_slots(pool, edit cursor) == live_slots(pool)
  expect pool.size == max(handles.size - 64, 0)
}

test "a walk that creates an object at each step doesn't chase them into untouched space" {
  count = each(3, 70, 600)
  var pool = Pool.with_capacity(2000, 4)
  for _ in 0..count { _ = pool.create() }
  var cursor = pool.cursor()
  while pool.next(edit cursor) is not none { _ = pool.create() }
  expect pool.size == 2 * count
}

test "a walk that has ended stays ended" {
  (filled, handles) = full_pool(2)
  var pool = filled, cursor = pool.cursor()
  for handle in handles { expect pool.destroy(handle) }
  expect pool.next(edit cursor) is none
  for _ in handles { _ = pool.create() }
  expect pool.next(edit cursor) is none
}

test "a cursor panics in a pool that has touched fewer slots than its own had" {
  sim.allow_panics(1)
  for touched in 2..=4 {
    found = tasks.isolated(() => {
      var cursor = full_pool(3).0.cursor()
      some(remaining_slots(full_pool(touched).0, edit cursor))
    }) catch tasks.StopReport(_) {
      none
    }

    if touched < 3 { expect found is none } else { expect try found == [0, 1, 2] }
  }
}

test "in any other pool, a cursor returns only live objects, even from inside a run" {
  (own, _) = full_pool(1000)
  var cursor = own.cursor(), other = full_pool(1200).0
  for _ in 0..200 { _ = own.next(edit cursor) }
  other.retain((handle, edit _) => handle.slot is 5 | 900 | 1100)
  expect remaining_slots(other, edit cursor) == [900]
}
