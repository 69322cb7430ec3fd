// Creates, finds and destroys objects, as a user would.

import holepool { Full, Handle, Pool }
import sim
import tasks
import ./helpers { full_pool, handle_of }

test "an object starts as zeros, and keeps what's written to it" {
  var pool = Pool(List.filled(100, u8(0xff)), 3)
  handle = pool.create()
  edit bytes = try pool.get(handle)
  expect bytes == [0, 0, 0]
  bytes.copy_from("cat")
  expect try pool.get(handle) == "cat".bytes
  expect pool.size == 1 and pool.object_size() == 3
}

test "a stale handle isn't mistaken for the object that takes its slot" {
  var pool = Pool.with_capacity(4, 8)
  stale = pool.create()
  expect pool.destroy(stale)
  fresh = pool.create()
  expect fresh.slot == stale.slot
  expect not pool.has(stale) and pool.get(stale) is none and not pool.destroy(stale)
  expect pool.has(fresh) and pool.size == 1
}

test "a made-up handle is refused" {
  // Every untouched slot in this region looks live, and in its last generation.
  var pool = Pool(List.filled(holepool.region_size(70, 24), u8(0xff)), 24)
  expect pool.destroy(pool.create())
  slot = each(u32(0), 1, 9, 10, 64, 69, 70, 0xffff_ffff)
  generation = each(u32(0), 1, 2, 0xffff_ffff)
  handle = handle_of(slot, generation)
  expect not pool.has(handle) and pool.get(handle) is none and not pool.destroy(handle)
}

test "the handle in zeroed bytes finds nothing" {
  (pool, _) = full_pool(2)
  expect not pool.has(Handle.from_bits(0))
}

test "a pool is full after as many objects as it was sized for" {
  capacity = each(0, 1, 5)
  var pool = full_pool(capacity).0
  expect pool.capacity() == capacity
  expect pool.create() fails Full {}
  expect pool.size == capacity
  expect "{Full {}}" == "the pool has no slots left"
}

test "asking for more slots than a handle can name panics" {
  sim.allow_panics(1)
  capacity = each(1, 1 << 32)
  made = tasks.isolated(
    () => some(Pool.with_capacity(capacity, 4).capacity())
  ) catch tasks.StopReport(_) {
    none
  }

  if capacity == 1 { expect made == 1 } else { expect made is none }
}

test "holes are filled before untouched space" {
  var pool = Pool.with_capacity(10, 4)
  handles = [pool.create(), pool.create(), pool.create(), pool.create()]
  for slot in [0, 2, 3] { expect pool.destroy(handles[slot]) }
  expect [pool.create().slot, pool.create().slot, pool.create().slot].sorted() == [0, 2, 3]
  expect pool.create().slot == 4
}
