// Decides when a slot has worn out.
//
// Each object gets its slot's next generation. Once the object with the last one is gone, the slot
// is *retired*, since another generation could repeat a handle. The slots are *worn* from when any
// of them reaches its last generation. Most pools never get there, and so skip the tests for it.

part of slots

// Takes the place of a retired slot's generation.
pub const retired_mark: u32 = 0

// A slot has to be good for at least one object.
pub type LastGeneration = u32 where it > retired_mark

// Records that a new object was given this generation.
inline fn Slots.record_wear(edit self, generation: u32) {
  if generation == @last_generation { @is_worn = true }
}

// Whether a live slot can be used again, once its object is destroyed.
pub inline fn Slots.has_generations_left(self, slot: Int) -> Bool {
  proved require 0 <= slot < @touched

  @generation(slot) < @last_generation
}

pub fn Slots.is_retired(self, slot: Int) -> Bool {
  proved require 0 <= slot < @touched

  @generation(slot) == retired_mark
}

// Marks the slots that are in their last generation as retired, and returns how many there were.
pub fn Slots.retire_worn_out(edit self) -> Size {
  spec before = old @generations
  claim every slot in 0..@touched {
    @generations[slot] == if before[slot] == @last_generation { retired_mark } else { before[slot] }
  }

  claim @generations.count(generation => generation == retired_mark)
    == before.count(generation => generation == retired_mark) + result

  var count = 0
  for slot in 0..@touched {
    if @generation(slot) == @last_generation {
      @set_generation(slot, retired_mark)
      count += 1
    }
  }

  count
}

// Finds out whether slots that have all been replaced are worn, and returns how many are retired.
pub fn Slots.recount_wear(edit self) -> Size {
  claim result == @generations.count(generation => generation == retired_mark)
  claim @is_worn == (@generations.has(retired_mark) or @generations.has(@last_generation))

  var retired = 0, on_last = 0
  for slot in 0..@touched {
    invariant on_last == @generations[..slot].count(generation => generation == @last_generation)

    generation = @generation(slot)
    retired += Int(generation == retired_mark)
    on_last += Int(generation == @last_generation)
  }

  @is_worn = retired + on_last > 0
  retired
}
