// Runs the pool beside a plain list of slots that's written from the spec's words.

import holepool { Cursor, Full, Handle, Pool }
import random
import ./helpers { save_of }

type ModelSlot = untouched | hole | retired | live(Handle, List<u8>)

// A walk that's under way, which still owes a visit to each of these objects that survives.
type Walk { cursor: Cursor, owed: List<Handle>, visited: List<Handle> = [] }

// A save, and the model as it was then.
type Checkpoint { save: List<u8>, slots: List<ModelSlot>, issued: List<Handle> }

// A pool and its model. Each method does one thing to both, and expects them to agree.
type Pair {
  pool: Pool,
  slots: List<ModelSlot>,
  uses_per_slot: Int,
  issued: List<Handle> = [],
  walks: List<Walk> = [],
  checkpoints: List<Checkpoint> = [],

  // The handles that were held at a restore, and the cursors at a restore or a clear.
  earlier_handles: Set<Handle> = Set(),
  ended: List<Cursor> = [],
}

fn Pair.new(capacity: Size, object_size: Size, uses_per_slot: Int, junk: u8) -> Pair {
  region = List.filled(holepool.region_size(capacity, object_size), junk)
  Pair {
    pool: Pool(region, object_size, u32(uses_per_slot)),
    slots: List.filled(capacity, ModelSlot.untouched),
    uses_per_slot,
  }
}

fn Pair.contents(self, handle: Handle) -> List<u8>? {
  if @slots[handle.slot] is :live(owner, bytes) and owner == handle { bytes } else { none }
}

fn Pair.live_handles(self) -> List<Handle> {
  @slots.filter_map(slot => if slot is :live(handle, _) { handle } else { none })
}

// The spec leaves open which hole is filled, so the model lets the pool choose.
fn Pair.create(edit self) {
  if not @slots.has(:hole) and not @slots.has(:untouched) {
    expect @pool.create() fails Full {}
    return
  }

  handle = @pool.create()
  expect @slots[handle.slot] == if @slots.has(:hole) { ModelSlot.hole } else { ModelSlot.untouched }
  expect not @issued.has(handle)
  @issued.push(handle)

  // Each object gets bytes of its own, so that a mix-up or a stray write shows.
  edit bytes = @pool.get(handle) else panic("a new handle was refused")
  expect bytes.all(byte => byte == 0)
  contents = List.filled_by(bytes.size, at => u8.wrap(@issued.size * 31 + at))
  bytes.copy_from(contents)
  @slots[handle.slot] = :live(handle, contents)
}

fn Pair.destroy(edit self, handle: Handle) {
  was_live = @contents(handle) is not none
  expect @pool.destroy(handle) == was_live
  if was_live { @empty_model_slot(handle.slot) }
}

fn Pair.empty_model_slot(edit self, slot: u32) {
  uses = @issued.count(handle => handle.slot == slot)
  @slots[slot] = if uses == @uses_per_slot { :retired } else { :hole }
}

// Destroys the objects whose slots have a bit in the mask, and changes the others.
fn Pair.retain(edit self, mask: u32) {
  expected = @live_handles()
  var visited = List<Handle>()
  @pool.retain((handle, edit bytes) => {
    visited.push(handle)
    bytes.reverse()
    (mask >> handle.slot) & 1 == 0
  })

  expect visited == expected
  for handle in expected {
    if (mask >> handle.slot) & 1 == 1 { @empty_model_slot(handle.slot) }
    if edit @slots[handle.slot] is :live(_, bytes) { bytes.reverse() }
  }
}

fn Pair.start_walk(edit self) {
  @walks.push(Walk { cursor: @pool.cursor(), owed: @live_handles() })
}

// Takes one step of a walk, and drops the walk if it has ended.
fn Pair.advance(edit self, index: Int) -> Handle? {
  live = @live_handles()
  edit walk = @walks[index]
  if @pool.next(edit walk.cursor) is some(handle) {
    expect live.has(handle) and not walk.visited.has(handle)
    walk.visited.push(handle)
    return handle
  }

  expect walk.owed.all(handle => walk.visited.has(handle) or not live.has(handle))
  expect @pool.next(edit walk.cursor) is none
  _ = @walks.remove(index)
  none
}

fn Pair.finish_walks(edit self) {
  while not @walks.is_empty() { _ = @advance(0) }
}

fn Pair.clear(edit self) {
  @pool.clear()
  for handle in @live_handles() { @empty_model_slot(handle.slot) }
  while @walks.pop() is some(walk) { @ended.push(walk.cursor) }
}

fn Pair.save(edit self) {
  save = save_of(@pool)
  touched = @slots.count(slot => slot is not :untouched)
  expect save.size <= 64 + @live_handles().size * @pool.object_size() + 8 * touched
  @checkpoints.push(Checkpoint { save, slots: @slots, issued: @issued })
}

// The checkpoint may be from a future that an earlier restore undid.
fn Pair.restore(edit self, index: Int) {
  checkpoint = @checkpoints[index]
  @pool.restore(checkpoint.save)
  @earlier_handles.extend(@issued)
  (@slots, @issued) = (checkpoint.slots, checkpoint.issued)
  while @walks.pop() is some(walk) { @ended.push(walk.cursor) }
  expect save_of(@pool) == checkpoint.save
}

fn Pair.compare(self) {
  for handle in @earlier_handles { expect @issued.has(handle) or not @pool.has(handle) }
  for ended in @ended {
    var cursor = copy ended
    expect @pool.next(edit cursor) is none
  }

  expect @pool.size == @live_handles().size
  expect @pool.retired == @slots.count(slot => slot is :retired)
  for handle in @issued {
    expect @pool.has(handle) == (@contents(handle) is not none)
    expect @pool.get(handle).map(bytes => bytes.list()) == @contents(handle)
  }

  var visited = List<Handle>()
  @pool.each((handle, bytes) => {
    expect @contents(handle) == bytes.list()
    visited.push(handle)
  })

  expect visited == @live_handles()
}

// A number picks one of the live handles, or one of all that were ever issued.
type Step =
  | create
  | destroy_live(u8)
  | destroy_any(u8)
  | retain(u32)
  | start_walk
  | advance(u8)
  | clear
  | save
  | restore(u8)

fn picked(handles: [Handle], pick: u8) -> Handle? {
  if handles.is_empty() { none } else { handles[Int(pick) % handles.size] }
}

fn Pair.apply(edit self, step: Step) {
  match step {
    :create => @create()
    :destroy_live(pick) => if picked(@live_handles(), pick) is some(handle) { @destroy(handle) }
    :destroy_any(pick) => if picked(@issued, pick) is some(handle) { @destroy(handle) }
    :retain(mask) => @retain(mask)
    :start_walk => @start_walk()
    :advance(pick) => if not @walks.is_empty() { _ = @advance(Int(pick) % @walks.size) }
    :clear => @clear()
    :save => @save()
    :restore(pick) => if not @checkpoints.is_empty() { @restore(Int(pick) % @checkpoints.size) }
  }
}

type Capacity = Int where 0 <= it <= 12
type ObjectSize = Int where 0 <= it <= 40
type Uses = Int where 1 <= it <= 5

const many_uses = 0xffff_ffff

test "it agrees with the model" (
  capacity: Capacity,
  object_size: ObjectSize,
  uses: Uses?,
  junk: u8,
  steps: List<Step>,
) {
  var pair = Pair(capacity, object_size, uses else many_uses, junk)
  for step in steps {
    pair.apply(step)
    pair.compare()
  }

  pair.finish_walks()
}

// Generated lists of steps are short, and seldom make several long runs.
test "it agrees with the model as it fills and drains" (seed: u8, uses: Uses?) {
  var pair = Pair(24, 16, uses else many_uses, 0xa5), rng = random.new(seed)
  for tide in 0..6 {
    for _ in 0..40 {
      is_create = rng.below(10) < if tide % 2 == 0 { 8 } else { 2 }
      pair.apply(if is_create { :create } else { :destroy_live(u8(rng.below(256))) })

      // Several walks are under way at once, and the pool changes a lot between their steps.
      if pair.walks.size < 3 { pair.start_walk() }
      pair.apply(:advance(u8(rng.below(256))))
    }

    pair.compare()
  }

  pair.finish_walks()
}

test "it agrees with the model as it's rolled back and forward" (seed: u8, uses: Uses?) {
  var pair = Pair(24, 5, uses else many_uses, 0xa5), rng = random.new(seed)
  for _ in 0..12 {
    for _ in 0..15 {
      pair.apply(if rng.below(10) < 6 { :create } else { :destroy_live(u8(rng.below(256))) })
    }

    pair.start_walk()
    pair.save()
    pair.apply(:advance(0))
    if rng.below(2) == 0 { pair.restore(rng.below(pair.checkpoints.size)) }
    pair.compare()
  }

  pair.finish_walks()
}

test "it agrees with the model from level to level" (seed: u8, uses: Uses?) {
  var pair = Pair(24, 20, uses else many_uses, 0xa5), rng = random.new(seed)
  for _ in 0..8 {
    for _ in 0..rng.below(30) {
      pair.apply(if rng.below(10) < 7 { :create } else { :destroy_live(u8(rng.below(256))) })
    }

    pair.compare()
    pair.start_walk()
    pair.clear()
    pair.save()
    if rng.below(4) == 0 { pair.restore(rng.below(pair.checkpoints.size)) }
    pair.compare()
  }
}

test "retain agrees with the model for every pattern of holes and of objects to destroy" {
  for holes in 0..64 {
    for doomed in 0..64 {
      if holes & doomed != 0 { continue }
      var pair = Pair(6, 4, many_uses, 0xa5)
      for _ in 0..6 { pair.create() }
      pair.retain(u32(holes))
      pair.retain(u32(doomed))
      pair.compare()
    }
  }
}

test "a cursor agrees with the model when it destroys any choice of the objects that it visits" {
  uses = each(1, many_uses)
  for holes in 0..64 {
    for doomed in 0..64 {
      if holes & doomed != 0 { continue }
      var pair = Pair(6, 4, uses, 0xa5)
      for _ in 0..6 { pair.create() }
      pair.retain(u32(holes))
      pair.start_walk()
      while pair.advance(0) is some(handle) {
        if (doomed >> handle.slot) & 1 == 1 { pair.destroy(handle) }
      }

      pair.compare()
    }
  }
}

// Tries a create and each destroy from every state that it reaches, until all the slots are
// retired. Two pools count as one state if each slot has been used as often, and is live in both or
// neither.
test "it agrees with the model in every state of a small pool" {
  set_time_limit(120s)
  (capacity, uses) = each((5, 1), (5, 2), (4, 3))
  var pending = [Pair(capacity, 4, uses, 0xa5)].list(), seen = Set<List<(Int, Bool)>>()
  while pending.pop() is some(pair) {
    for choice in 0..=pair.live_handles().size {
      var next = copy pair
      if next.live_handles().get(choice) is some(handle) {
        next.destroy(handle)
      } else {
        next.create()
      }

      next.compare()
      state = List.filled_by(capacity, slot => {
        (next.issued.count(handle => handle.slot == slot), next.slots[slot] is :live(_, _))
      })

      if not seen.has(state) {
        seen.add(state)
        pending.push(next)
      }
    }
  }

  expect seen.has(List.filled(capacity, (uses, false)))
}
