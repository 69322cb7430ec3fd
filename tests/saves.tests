// Saves and restores pools, as a user would.

import codec
import holepool { Full, Handle, Pool, RestoreError }
import sim
import ./forgery { Forgery }
import ./helpers { contents, create_filled, handle_of, panics_after, save_of }

// Slots 0, 2, 4 and 6 are live, 7 is untouched, and the holes are filled in the order 5, 1, 3.
fn pool_with_holes() -> Pool {
  var pool = Pool.with_capacity(8, 4)
  for slot in 0..7 { _ = create_filled(edit pool, u8(slot + 10)) }
  for slot in [u32(3), 1, 5] { expect pool.destroy(handle_of(slot, 1)) }
  pool
}

// These bytes were worked out from docs/saves.md, by another program. People keep saves on disk, so
// a change to them needs a new version.
const version_1_save: Text = "484f4c45010000000400000000000000ffffffff070000000400000003000000"
  + "01000000010000000100000001000000010000000100000001000000"
  + "5500000000000000"
  + "050000000100000003000000"
  + "0a0a0a0a0c0c0c0c0e0e0e0e10101010"
  + "c2f2db7b"

test "a save has the bytes that docs/saves.md describes, whatever the buffer held" {
  var buffer = List.filled(each(0, 5, 1000), u8(0xee))
  pool_with_holes().save(edit buffer)
  expect codec.hex(buffer) == version_1_save
}

test "a save holds nothing of destroyed objects, or of what the region held at first" {
  set_time_limit(120s)
  saves = [(u8(0), u8(2)), (255, 3)].map(((junk, secret)) => {
    var pool = Pool(List.filled(holepool.region_size(1_000_000, 32), junk), 32)
    handles =
      List.filled_by(1000, at => create_filled(edit pool, if at < 100 { 1 } else { secret }))
    for handle in handles[100..] { expect pool.destroy(handle) }
    save_of(pool)
  })

  expect saves[0] == saves[1] and saves[0].size <= 11_264
}

test "a save keeps to its size limit with as many runs as there can be" {
  touched = each(0, 1, 2, 3, 64, 65, 1001)
  var pool = Pool.with_capacity(2000, each(0, 3))
  for _ in 0..touched { _ = pool.create() }
  pool.retain((handle, edit _) => handle.slot % 2 == 1)
  expect save_of(pool).size <= 64 + pool.size * pool.object_size() + 8 * touched
}

fn expect_creates(edit pool: Pool, expected: [(u32, u32)]) {
  for (slot, generation) in expected {
    handle = pool.create()
    expect handle == handle_of(slot, generation)
    expect pool.get(handle) is some(bytes) and bytes.all(byte => byte == 0)
  }
}

test "a restored pool has the saved objects, and fills its holes in the same order" {
  var restored = Pool.with_capacity(8, 4)
  restored.restore(try codec.from_hex(version_1_save))
  var pools = [pool_with_holes(), restored]
  for edit pool in pools {
    expect contents(pool)
      == [u32(0), 2, 4, 6].map(slot => (slot, u32(1), List.filled(4, u8(slot + 10))))
    for next in [(u32(5), u32(2)), (1, 2), (3, 2), (7, 1)] {
      expect [u32(1), 3, 5].all(slot => not pool.has(handle_of(slot, 1)))
      expect_creates(edit pool, [next])
    }

    expect pool.create() fails Full {}
  }
}

test "restoring into a larger pool replaces what it held, and grows the saved one" {
  save = save_of(pool_with_holes())
  var pool = Pool.with_capacity(1000, 4)
  for _ in 0..200 { _ = create_filled(edit pool, 0xff) }
  pool.restore(save)
  expect contents(pool) == contents(pool_with_holes())
  expect pool.capacity() == 1000 and save_of(pool) == save
  expect not pool.has(handle_of(7, 1)) and not pool.has(handle_of(199, 1))
  expect_creates(edit pool, [(5, 2), (1, 2), (3, 2), (7, 1), (8, 1)])
}

test "a stale handle that an object holds is still refused after a restore" {
  var saved = Pool.with_capacity(3, 8)
  drone = saved.create()
  missile = saved.create()
  (try saved.get(missile)).store_le64(0, drone.bits())
  expect saved.destroy(drone)
  third = saved.create()
  save = save_of(saved)
  expect third == handle_of(0, 2) and save.size == 68

  var pool = Pool.with_capacity(10, 8)
  pool.restore(save)
  target = (try pool.get(missile)).load_le64(0)
  expect target == 4_294_967_296 and not pool.destroy(Handle.from_bits(target))
  expect pool.has(third) and pool.size == 2
}

test "a region that holds a save makes an empty pool" {
  var saved = Pool.with_capacity(2, 4)
  handles = List.filled_by(2, _ => create_filled(edit saved, 9))
  save = save_of(saved)
  expect save.size == 60

  var pool = Pool(save, 4)
  expect pool.capacity() == 2 and pool.size == 0 and handles.all(handle => not pool.has(handle))
  first = pool.create()
  expect first == handle_of(0, 1) and try pool.get(first) == [0, 0, 0, 0]
}

test "a smaller pool needs room for the touched slots, and not just the live ones" {
  save = save_of(pool_with_holes())
  var seven = Pool.with_capacity(7, 4), six = Pool.with_capacity(6, 4)
  seven.restore(save)
  expect_creates(edit seven, [(5, 2), (1, 2), (3, 2)])
  expect seven.create() fails Full {}
  expect six.restore(save) fails :too_small
}

test "a restored pool keeps its retired slots, and goes on retiring them" {
  var saved = Pool.with_capacity(3, 4, last_generation: 2)
  for _ in 0..3 { expect saved.destroy(saved.create()) }
  expect_creates(edit saved, [(1, 2)])

  var pool = Pool.with_capacity(3, 4, last_generation: 2)
  pool.restore(save_of(saved))
  expect pool.size == 1 and pool.retired == 1
  expect pool.destroy(handle_of(1, 2)) and pool.retired == 2
  expect_creates(edit pool, [(2, 1)])
  expect pool.create() fails Full {}
}

// A slot with two neighbors is destroyed by a faster path, until the pool knows that it's worn.
test "a restored pool retires its first slot, if that was saved in its last generation" {
  var saved = Pool.with_capacity(3, 4, last_generation: 2)
  expect_creates(edit saved, [(0, 1), (1, 1), (2, 1)])
  expect saved.destroy(handle_of(1, 1))
  expect_creates(edit saved, [(1, 2)])

  var pool = Pool.with_capacity(3, 4, last_generation: 2)
  pool.restore(save_of(saved))
  expect pool.destroy(handle_of(1, 2)) and pool.retired == 1
}

test "a restore is refused for the first reason that applies" {
  save = save_of(pool_with_holes())
  var pool = each(
    Pool.with_capacity(8, 5),
    Pool.with_capacity(8, 4, last_generation: 255),
    Pool.with_capacity(2, 5),
  )

  expect pool.restore(save) fails :mismatched
  expect pool.restore(save[..save.size - 1]) fails :damaged
  expect pool.restore(Forgery { starts: [] }.bytes()) fails :damaged
  expect "{RestoreError.damaged}" == "the bytes aren't a save of a known version"
}

test "a new pool's save empties any pool of its kind, even of no slots" {
  save = save_of(Pool.with_capacity(10, 0))
  var pool = Pool.with_capacity(10, 0), nothing = Pool.with_capacity(0, 0)
  expect_creates(edit pool, [(0, 1), (1, 1)])
  pool.restore(save)
  expect contents(pool).is_empty()
  expect_creates(edit pool, [(0, 1)])

  nothing.restore(save)
  expect nothing.create() fails Full {}
}

test "a rollback undoes what followed the save, and ends the walks for good" {
  var pool = Pool.with_capacity(4, 4)
  first = create_filled(edit pool, 7)
  save = save_of(pool)
  expect pool.destroy(first)
  expect_creates(edit pool, [(0, 2), (1, 1)])
  var cursor = pool.cursor(), unused = pool.cursor()

  pool.restore(save)
  expect try pool.get(first) == [7, 7, 7, 7]
  expect not pool.has(handle_of(0, 2)) and not pool.has(handle_of(1, 1))
  expect pool.next(edit cursor) is none

  expect pool.destroy(first)
  expect_creates(edit pool, [(0, 2), (1, 1)])
  expect pool.next(edit cursor) is none and pool.next(edit unused) is none
  expect contents(pool).map(((slot, generation, _)) => (slot, generation)) == [(0, 2), (1, 1)]
}

test "a walk that began before the save has ended too, however often that's restored" {
  var pool = pool_with_holes(), cursor = pool.cursor()
  for _ in 0..each(0..=5) { _ = pool.next(edit cursor) }
  save = save_of(pool)
  for _ in 0..each(1, 2) { pool.restore(save) }
  expect pool.next(edit cursor) is none and contents(pool).size == 4
}

test "a save that's cut, lengthened or changed in a byte is refused, and walks go on" {
  var pool = Pool.with_capacity(8, 4)
  expect_creates(edit pool, [(0, 1), (1, 1)])
  var cursor = pool.cursor()
  expect pool.next(edit cursor) == handle_of(0, 1)
  before = save_of(pool)

  save = save_of(pool_with_holes())
  expect pool.restore(save + [u8(0)]) fails :damaged
  for at in 0..save.size {
    expect pool.restore(save[..at]) fails :damaged
    var changed = copy save
    for flipped in 1..256 {
      changed[at] = save[at] ^ u8(flipped)
      expect pool.restore(changed) fails :damaged
    }
  }

  expect save_of(pool) == before and pool.next(edit cursor) == handle_of(1, 1)
}

test "a save that's mismatched or too large changes nothing either" {
  var pool = Pool.with_capacity(2, 4)
  expect_creates(edit pool, [(0, 1), (1, 1)])
  var cursor = pool.cursor()
  before = save_of(pool)
  expect pool.restore(Forgery {}.bytes()) fails :mismatched
  expect pool.restore(save_of(pool_with_holes())) fails :too_small
  expect save_of(pool) == before and pool.next(edit cursor) == handle_of(0, 1)
}

// Only a cursor whose group has been emptied asks the summary where the next object is.
test "a cursor gets out of an emptied group by the saved objects, and not the replaced ones" {
  var saved = Pool.with_capacity(9000, 4), pool = Pool.with_capacity(20_000, 4)
  for _ in 0..9000 { _ = saved.create() }
  for _ in 0..20_000 { _ = pool.create() }
  saved.retain((handle, edit _) => handle.slot is 0 | 5000)
  pool.retain((handle, edit _) => handle.slot is not 4000..=6000)
  pool.restore(save_of(saved))

  var cursor = pool.cursor()
  for slot in [u32(0), 5000] {
    expect pool.next(edit cursor) == handle_of(slot, 1) and pool.destroy(handle_of(slot, 1))
  }

  expect pool.next(edit cursor) is none
}

// A walk may skip an object that's created on the way, but a replay has to skip the same ones.
test "a walk that creates and destroys visits the same objects in a restored pool" {
  (count, object_size) = each((20, 4), (2000, 4), (2000, 600))
  var saved = Pool.with_capacity(count, object_size), restored = copy saved
  for _ in 0..count { _ = saved.create() }
  saved.retain((handle, edit _) => handle.slot % 7 < 4)
  restored.restore(save_of(saved))

  var in_saved = saved.cursor(), in_restored = restored.cursor()
  while saved.next(edit in_saved) is some(handle) {
    expect restored.next(edit in_restored) == handle
    expect restored.create() == saved.create()
    expect restored.destroy(handle) and saved.destroy(handle)
  }

  expect restored.next(edit in_restored) is none and save_of(restored) == save_of(saved)
}

test "a restore doesn't panic before the pool has had 2^63 - 1 clears and restores" {
  expect not panics_after(each(1_000_000_000, 1 << 62, Int.max_value() - 1), is_clear: false)
}

test "a restore panics after that, and doesn't let the count wrap" {
  sim.allow_panics(1)
  expect panics_after(Int.max_value(), is_clear: false)
}
