// The words that the pool's claims are written in. None of this is compiled.

part of holepool

pub spec type State = untouched | live | hole | retired

pub spec fn Pool.state_of(self, slot: Int) -> State {
  if not (0 <= slot < @slots.touched) { return :untouched }
  if @slots.live[slot] { return :live }
  if @slots.generations[slot] == retired_mark { :retired } else { :hole }
}

pub spec fn Pool.has_same_states_but(self, changed: Int, before: Pool) -> Bool {
  every slot in 0..@capacity() { slot == changed or @state_of(slot) == before.state_of(slot) }
}

// Whether a handle is refused, and its slot has reached its generation or been retired.
pub spec fn Pool.is_stale(self, handle: Handle) -> Bool {
  match @state_of(handle.slot) {
    :untouched => false
    :live => handle.generation < @slots.generations[handle.slot]
    :hole => handle.generation <= @slots.generations[handle.slot]
    :retired => true
  }
}

// Whether time has only gone forward, with no restore or clear to end the walks.
pub spec fn Pool.is_later_than(self, before: Pool) -> Bool {
  before.times_reset == @times_reset and @has_revived_nothing(before)
}

// Whether a live handle is live or stale, a stale one is still stale, and a retired slot is still
// retired.
pub spec fn Pool.has_revived_nothing(self, before: Pool) -> Bool {
  before.slots.touched <= @slots.touched
    and (every handle: Handle {
      if before.has(handle) { @has(handle) or @is_stale(handle) }
    })
    and (every handle: Handle {
      if before.is_stale(handle) { @is_stale(handle) }
    })
    and every slot in 0..before.slots.touched {
      if before.state_of(slot) is :retired { @state_of(slot) is :retired }
    }
}

// Whether a handle is refused by both pools, or finds the same bytes in both.
pub spec fn Pool.finds_the_same(self, handle: Handle, before: Pool) -> Bool {
  @has(handle) == before.has(handle) and @get(handle) == before.get(handle)
}

// Whether a handle is stale, and its slot is retired if that was its last generation, or else a
// hole.
pub spec fn Pool.has_destroyed(self, handle: Handle) -> Bool {
  @is_stale(handle)
    and @state_of(handle.slot)
      == if handle.generation == @slots.last_generation { State.retired } else { State.hole }
}

// Whether a slot is live in both, and has the same bytes.
spec fn holds_the_same(a: Slots, b: Slots, slot: Int) -> Bool {
  is_on(a.live, slot) and is_on(b.live, slot) and a.bytes_of(slot) == b.bytes_of(slot)
}

// Whether the walk has still to look at a slot.
pub spec fn Cursor.will_reach(self, slot: Int) -> Bool {
  @upcoming <= slot < @end
    and (@at >= @count or slot > @batch[@count - 1] or any i in @at..@count { @batch[i] == slot })
}

pub spec fn Cursor.has_passed(self, slot: Int) -> Bool { slot < @upcoming }

pub spec fn Cursor.slots_left(self) -> Int { @end - @upcoming }

// Whether `next` carries on with this cursor's walk.
pub spec fn Pool.suits(self, cursor: Cursor) -> Bool {
  cursor.times_reset == @times_reset and cursor.end <= @slots.touched
}

// How many clears and restores the pool has had in all. A refused restore doesn't count.
pub spec fn Pool.times_reset(self) -> Int { @times_reset }

// Whether a save has this pool's slots, objects and order of holes.
internal spec fn Pool.matches(self, save: Save) -> Bool { save.is_of(@slots, @runs) }

// Whether two pools have the same slots and the same order of holes, whatever their capacities.
pub spec fn Pool.has_same_slots(self, other: Pool) -> Bool {
  @slots.last_generation == other.slots.last_generation
    and @object_size() == other.object_size()
    and @slots.live == other.slots.live
    and @slots.generations == other.slots.generations
    and @runs.order == other.runs.order
}

// Whether their objects have the same bytes too.
pub spec fn Pool.is_like(self, other: Pool) -> Bool {
  @has_same_slots(other) and @slots.keeps_objects(other.slots)
}

// Whether this pool is of the other's kind, and has room for its touched slots.
pub spec fn Pool.can_hold(self, other: Pool) -> Bool {
  @slots.last_generation == other.slots.last_generation
    and @object_size() == other.object_size()
    and other.slots.touched <= @capacity()
}

// Whether the slots and the order of holes are just what a create leaves.
spec fn Pool.is_after_create(self, handle: Handle, before: Pool) -> Bool {
  opaque

  usable = runs.usable_of(before.slots.generations)
  @has_only_gained(handle, before)
    and handle.slot == before.runs.next_slot(before.slots)
    and @runs.order == runs.order_after_filling(before.runs.order, usable, handle.slot)
}

// Whether an empty slot has a zeroed object in its next generation, and the others are as they
// were.
spec fn Pool.has_only_gained(self, handle: Handle, before: Pool) -> Bool {
  (now, was, slot) = (@slots, before.slots, handle.slot)
  is_next = if slot < was.touched {
    before.state_of(slot) is :hole and handle.generation == was.generations[slot] + 1
  } else {
    slot == was.touched and handle.generation == first_generation
  }

  is_next
    and now.touched == max(was.touched, slot + 1)
    and now.live[slot]
    and now.generations[slot] == handle.generation
    and (every byte in now.bytes_of(slot) { byte == 0 })
    and now.keeps_objects(was)
    and every other in 0..was.touched {
      other == slot
        or (now.live[other] == was.live[other] and now.generations[other] == was.generations[other])
    }
}

// Whether they're just what a destroy leaves.
spec fn Pool.is_after_destroy(self, slot: Int, before: Pool) -> Bool {
  opaque

  if not @has_only_lost(slot, before) { return false }
  is_hole = before.slots.generations[slot] < @slots.last_generation
  @runs.order == runs.order_after_emptying(before.runs.order, before.slots.live, slot, is_hole)
}

// Whether a slot has been emptied, and retired if it was worn out, and the others are as they were.
spec fn Pool.has_only_lost(self, slot: Int, before: Pool) -> Bool {
  generations = before.slots.generations
  0 <= slot < generations.size
    and @slots.live == before.slots.live.with_item_at(slot, false)
    and @slots.keeps_objects(before.slots)
    and @slots.generations
      == if generations[slot] < @slots.last_generation {
        generations
      } else {
        generations.with_item_at(slot, retired_mark)
      }
}

// Whether they're just what a clear leaves.
spec fn Pool.is_after_clear(self, before: Pool) -> Bool {
  @has_only_shrunk(before)
    and (every is_live in @slots.live { not is_live })
    and @runs.order == runs.order_after_joining(runs.usable_of(@slots.generations))
}

// Whether each slot is as it was, or has been vacated.
spec fn Pool.has_only_shrunk(self, before: Pool) -> Bool {
  (now, was) = (@slots, before.slots)
  now.touched == was.touched and every slot in 0..now.touched {
    is_retired =
      was.live[slot] and not now.live[slot] and was.generations[slot] == @slots.last_generation
    (was.live[slot] or not now.live[slot])
      and now.generations[slot] == if is_retired { retired_mark } else { was.generations[slot] }
  }
}
