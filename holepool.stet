// A pool of equal-sized objects in one byte region, with handles that are refused once their object
// has been destroyed.
//
// Creating, destroying and stepping to the next live object take constant time, however sparse the
// pool is, and never allocate.

pub module

part walks, saves, proofs/terms, proofs/holepool, proofs/walks, proofs/closures

import ./batches { Batch, Count, batch_size, empty_batch, lists, lookahead }
import ./runs { Runs, skip_run }
import ./save_format { Save }
import ./slots as layout { Slot, Slots, group_size, is_next_live, is_on, retired_mark }
import ./summary { Summary, first_bit_from }

// Generations start at 1, so that a handle that's read from zeroed bytes never finds anything.
const first_generation: u32 = 1
const max_generation: u32 = 0xffff_ffff

pub type Generation = u32 where it >= first_generation

// Refers to an object. Nothing ties it to one pool, so use it only with the pool that it came from.
pub type Handle { pub readonly slot: u32, pub readonly generation: u32 }

Handle is Equal

// The handle as a number, which can be stored in an object's bytes. No object's is 0.
pub fn Handle.bits(self) -> u64 { (u64(@generation) << 32) | u64(@slot) }

// Any number is safe to pass. If it doesn't name a live object, the pool refuses the handle.
pub fn Handle.from_bits(bits: u64) -> Handle {
  claim result.bits() == bits

  Handle { slot: u32.wrap(bits), generation: u32(bits >> 32) }
}

pub data Full {}

Full is Shown {
  fn text(self) -> Text { "the pool has no slots left" }
}

pub type Pool {
  slots: Slots,
  runs: Runs = Runs(),

  // The number of live objects.
  pub readonly size: Size = 0,

  // The number of slots that have used up their generations, and will stay empty.
  pub readonly retired: Size = 0,

  // How often this pool has been *reset*, which means cleared or restored. It isn't saved.
  times_reset: Int = 0,
}
  // A stale handle stays stale, and a retired slot stays retired, until a restore.
  claim every pub method except [get, restore] { @has_revived_nothing(old self) }
  // Only a restore or a clear ends the walks.
  claim every pub method except [get, restore, clear] { @is_later_than(old self) }
  // The lengths of the runs and stretches are right, and just the runs that have holes are listed.
  claim @runs.describes(@slots)
  claim @size == @slots.live.count(is_live => is_live)
  claim @retired == @slots.generations.count(generation => generation == retired_mark)
  // No generation is past the last, and no hole has reached it.
  claim @slots.has_valid_wear()

// The size of a region that has room for this many objects.
pub fn region_size(capacity: Size, object_size: Size) -> Size {
  layout.region_size(capacity, object_size)
}

// Makes a pool with as many slots as fit in the region, whose bytes needn't be zero. A handle can
// name 2^32 - 1 slots, so the region mustn't have room for more.
//
// A slot is retired when the object with its last generation is destroyed. Lower that limit if
// handles have to fit in fewer bits.
pub fn Pool.new(
  take region: List<u8>,
  object_size: Size,
  last_generation: Generation = max_generation,
) -> Pool {
  require layout.capacity_of(region.size, object_size) <= layout.max_slots
  claim result.size == 0 and result.retired == 0 and result.object_size() == object_size
  claim result.slots.last_generation == last_generation and result.times_reset() == 0

  // No slot is wasted, and the region grows by at most 4 bytes.
  claim region.size < region_size(result.capacity() + 1, object_size)
  claim region_size(result.capacity(), object_size) <= region.size + 4
  claim result.capacity() >= region.size / (max(object_size, 16) + 8)

  Pool { slots: Slots(region, object_size, last_generation) }
}

// Allocates a region for this many objects, and makes a pool in it.
pub fn Pool.with_capacity(
  capacity: Size,
  object_size: Size,
  last_generation: Generation = max_generation,
) -> Pool {
  require capacity <= layout.max_slots
  claim result.capacity() == capacity and result.object_size() == object_size
  claim result.size == 0 and result.retired == 0 and result.slots.last_generation == last_generation
  claim result.times_reset() == 0

  Pool(List.filled(region_size(capacity, object_size), u8(0)), object_size, last_generation)
}

pub fn Pool.capacity(self) -> Size { @slots.capacity }

pub fn Pool.object_size(self) -> Size { @slots.object_size }

// Creates an object whose bytes are all 0, and returns a handle that this pool has never returned
// before, unless a restore has undone that. It fails only if every slot is live or retired.
pub fn Pool.create(edit self) -> Handle fails Full {
  claim never allocates
  claim never panics
  claim terminates
  claim if succeeds { @size == old @size + 1 } else { identical(self, old self) }

  // `Full` means full.
  claim fails == (old @size + old @retired == @capacity())
  claim fails == every slot in 0..@capacity() { (old self).state_of(slot) is :live | :retired }

  // The object goes in a hole, or in untouched space only if there's no hole.
  claim if succeeds { (old self).state_of(result.slot) is :hole | :untouched }
  claim if succeeds and (old self).state_of(result.slot) is :untouched {
    every slot in 0..@capacity() { (old self).state_of(slot) is not :hole }
  }

  // Its handle is new, and finds zeros.
  claim if succeeds {
    @has(result) and not (old self).has(result) and not (old self).is_stale(result)
  }

  claim if succeeds {
    first_generation <= result.generation <= @slots.last_generation
  }

  claim if succeeds {
    @get(result) is some(bytes)
      and bytes.size == @object_size()
      and every byte in bytes { byte == 0 }
  }

  // Every other handle finds what it did before.
  claim if succeeds {
    every other: Handle { other == result or @finds_the_same(other, old self) }
  }

  claim if succeeds { @has_same_states_but(result.slot, old self) }

  // What it does depends only on what a save holds.
  claim if succeeds { @is_after_create(result, old self) }

  proof count_states(self)
  if not @runs.has_any_hole() and @slots.touched == @slots.capacity { fail Full {} }
  handle = @occupy()
  proof gained(self, handle, old self)
  handle
}

// Returns false, and changes nothing, if the handle is stale.
pub fn Pool.destroy(edit self, handle: Handle) -> Bool {
  claim never allocates
  claim never panics
  claim terminates
  claim result == (old self).has(handle) and not @has(handle)
  claim if result { @size == old @size - 1 } else { identical(self, old self) }
  claim every other: Handle { other == handle or @finds_the_same(other, old self) }
  claim if result {
    @has_destroyed(handle) and @has_same_states_but(handle.slot, old self)
  }

  // What it does depends only on what a save holds.
  claim if result { @is_after_destroy(handle.slot, old self) }

  if not @has(handle) { return false }
  @vacate(handle.slot)
  true
}

// Destroys every object, and ends every walk, in time for the touched slots at most. As after
// `destroy`, the old handles are refused, and a slot that has used up its generations is retired.
pub fn Pool.clear(edit self) {
  claim never allocates
  claim never panics except [out_of_restores]
  claim before out_of_restores() { (old self).times_reset() == (1 << 63) - 1 }
  claim terminates
  claim @capacity() == (old self).capacity() and @object_size() == (old self).object_size()
  claim @slots.last_generation == old @slots.last_generation
    and @times_reset == old @times_reset + 1
  claim @size == 0 and every handle: Handle { not @has(handle) }
  claim every handle: Handle {
    if (old self).has(handle) { @has_destroyed(handle) }
  }

  // No other slot changes, and no generation is used up.
  claim every slot in 0..@capacity() {
    (old self).state_of(slot) is :live or @state_of(slot) == (old self).state_of(slot)
  }

  // What it leaves depends only on the slots' generations.
  claim @is_after_clear(old self)

  if @slots.is_worn { @retired += @slots.retire_worn_out() }
  @slots.set_all_empty()
  @runs = Runs.join_all(edit @slots)
  @size = 0
  @end_walks()
}

// Whether the handle's object is still alive.
pub inline fn Pool.has(self, handle: Handle) -> Bool {
  handle.slot < @slots.touched
    and @slots.is_live(handle.slot)
    and @slots.generation(handle.slot) == handle.generation
}

// Returns the object's own bytes and not a copy, so "edit bytes = pool.get(handle) else …" can
// change them in place. Returns none if the handle is stale.
pub inline fn Pool.get(self, handle: Handle) -> edit [u8]? {
  if @has(handle) { @slots.object(handle.slot) } else { none }
}

inline fn Pool.handle_at(self, slot: Int) -> Handle {
  Handle { slot: u32(slot), generation: @slots.generation(slot) }
}

// Puts a new object in a hole, or else in the next untouched slot.
inline fn Pool.occupy(edit self) -> Handle {
  proved require @runs.can_take_slot(@slots)
  claim @has_only_gained(result, old self) and @is_after_create(result, old self)
  claim (result.slot < old @slots.touched) == (old @runs).has_any_hole()

  slot = @runs.take_slot(edit @slots)
  spec taken = @slots
  generation = @slots.start_object(slot)

  // Now that the slot is live, the runs describe the slots again.
  proof runs.filled(@runs, taken, slot, @slots)
  @size += 1
  Handle { slot: u32(slot), generation }
}

// Destroys the object in a live slot. Inlining this would cost the caller's walk its registers.
fn Pool.vacate(edit self, slot: Int) {
  proved require is_on(@slots.live, slot)
  claim @has_only_lost(slot, old self) and @is_after_destroy(slot, old self)

  // Until the slots are worn, nothing can be retired, so this doesn't have to load a generation.
  if not @slots.is_worn and 0 < slot and slot + 1 < @slots.touched {
    @runs.join_holes(edit @slots, slot)
    @size -= 1
  } else {
    @vacate_anywhere(slot)
  }
}

// This also handles the first and last slots, and pools that have begun to wear out.
fn Pool.vacate_anywhere(edit self, slot: Int) {
  proved require is_on(@slots.live, slot)
  claim @has_only_lost(slot, old self) and @is_after_destroy(slot, old self)

  is_hole = @slots.has_generations_left(slot)
  @runs.join_runs(edit @slots, slot, is_hole)
  if not is_hole { @retired += 1 }
  @size -= 1
}
