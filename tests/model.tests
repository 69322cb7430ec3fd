// Runs the pool beside a plain list of slots that's written from the spec's words.

import holepool { Full, Handle, Pool }
import random

type ModelSlot = untouched | hole | live(Handle, List<u8>)

// A pool and its model. Each method does one thing to both, and expects them to agree.
type Pair { pool: Pool, slots: List<ModelSlot>, issued: List<Handle> = [] }

fn Pair.new(capacity: Size, object_size: Size, junk: u8) -> Pair {
  region = List.filled(holepool.region_size(capacity, object_size), junk)
  Pair { pool: Pool(region, object_size), slots: List.filled(capacity, ModelSlot.untouched) }
}

fn Pair.contents(self, handle: Handle) -> List<u8>? {
  if @slots[handle.slot] is :live(owner, bytes) and owner == handle { bytes } else { none }
}

fn Pair.live_handles(self) -> List<Handle> {
  @slots.filter_map(slot => if slot is :live(handle, _) { handle } else { none })
}

// The spec leaves open which hole is filled, so the model lets the pool choose.
fn Pair.create(edit self) {
  if not @slots.has(:hole) and not @slots.has(:untouched) {
    expect @pool.create() fails Full {}
    return
  }

  handle = @pool.create()
  expect @slots[handle.slot] == if @slots.has(:hole) { ModelSlot.hole } else { ModelSlot.untouched }
  expect not @issued.has(handle)
  @issued.push(handle)

  // Each object gets bytes of its own, so that a mix-up or a stray write shows.
  edit bytes = @pool.get(handle) else panic("a new handle was refused")
  expect bytes.all(byte => byte == 0)
  contents = List.filled_by(bytes.size, at => u8.wrap(@issued.size * 31 + at))
  bytes.copy_from(contents)
  @slots[handle.slot] = :live(handle, contents)
}

fn Pair.destroy(edit self, handle: Handle) {
  was_live = @contents(handle) is not none
  expect @pool.destroy(handle) == was_live
  if was_live { @slots[handle.slot] = :hole }
}

fn Pair.compare(self) {
  expect @pool.size == @live_handles().size
  for handle in @issued {
    expect @pool.has(handle) == (@contents(handle) is not none)
    expect @pool.get(handle).map(bytes => bytes.list()) == @contents(handle)
  }
}

// A number picks one of the live handles, or one of all that were ever issued.
type Step = create | destroy_live(u8) | destroy_any(u8)

fn picked(handles: [Handle], pick: u8) -> Handle? {
  if handles.is_empty() { none } else { handles[Int(pick) % handles.size] }
}

fn Pair.apply(edit self, step: Step) {
  match step {
    :create => @create()
    :destroy_live(pick) => if picked(@live_handles(), pick) is some(handle) { @destroy(handle) }
    :destroy_any(pick) => if picked(@issued, pick) is some(handle) { @destroy(handle) }
  }
}

type Capacity = Int where 0 <= it <= 12
type ObjectSize = Int where 0 <= it <= 40

test "it agrees with the model" (
  capacity: Capacity,
  object_size: ObjectSize,
  junk: u8,
  steps: List<Step>,
) {
  var pair = Pair(capacity, object_size, junk)
  for step in steps {
    pair.apply(step)
    pair.compare()
  }
}

// Generated lists of steps are short, and seldom make several long runs.
test "it agrees with the model as it fills and drains" (seed: u8) {
  var pair = Pair(24, 16, 0xa5), rng = random.new(seed)
  for tide in 0..6 {
    for _ in 0..40 {
      is_create = rng.below(10) < if tide % 2 == 0 { 8 } else { 2 }
      pair.apply(if is_create { :create } else { :destroy_live(u8(rng.below(256))) })
    }

    pair.compare()
  }
}
