// Keeps track of the empty slots among those that have been touched.
//
// Neighboring empty slots form a *run*, whose first and last slots store its length in their
// bodies.
//
//   bit      1  0  0  0  0  1  1  0  1
//   length      4  ?  ?  4        1
//
// An empty slot is either a *hole*, which can be reused, or *retired*. A run takes in both kinds,
// or a walk would need a hop for each change of kind. So a hole may lie deep inside its run. To
// reach one without a search, neighboring retired slots form a *stretch*, whose ends note its
// length too. A run's last hole is then either its last slot, or just before the stretch that ends
// the run.
//
// The runs that have a hole are in a doubly linked list, whose links are in each run's first slot.
// Holes are taken from the other end, so that the links stay where they are.

import ./slots as layout { Slot, Slots }

// Ends the list of runs. No slot has this number.
const no_run: Slot = layout.max_slots

// Takes the place of a retired slot's generation.
const retired_mark: u32 = 0

pub type Runs {
  // The start of the run that the next object will be taken from.
  first_run: Slot = no_run,

  // Whether any object has been given its slot's last generation. Until then nothing can be
  // retired, so destroying an object doesn't have to load its generation.
  pub is_worn: Bool = false,
}

pub fn Runs.new() -> Runs { Runs {} }

pub inline fn Runs.has_holes(self) -> Bool { @first_run != no_run }

// The length of the run that starts or ends at this slot, or 0 if the slot is live.
pub inline fn run_length(slots: Slots, slot: Int) -> Slot {
  if slots.is_live(slot) { 0 } else { slots.note(slot, :run_length) }
}

// The first live slot from here on, or `touched` if there's none. The slot before this one has to
// be live, if there is one, so that this one isn't inside a run.
pub inline fn skip_run(slots: Slots, slot: Int) -> Int {
  claim result >= slot

  if slot < slots.touched { slot + run_length(slots, slot) } else { slot }
}

fn is_retired(slots: Slots, slot: Int) -> Bool { slots.generation(slot) == retired_mark }

// The length of the stretch that starts or ends at this slot, or 0 if the slot isn't retired.
fn retired_length(slots: Slots, slot: Int) -> Slot {
  if is_retired(slots, slot) { slots.note(slot, :retired_length) } else { 0 }
}

// Whether a run has a hole, and so belongs in the list. A length of 0 means that there's no run.
fn Runs.has_hole(self, slots: Slots, start: Int, length: Slot) -> Bool {
  length > 0 and (not @is_worn or retired_length(slots, start) < length)
}

// Makes a live slot empty, and joins it to the runs on either side.
pub inline fn Runs.join_runs(edit self, edit slots: Slots, slot: Int, is_hole: Bool) {
  claim slots.live == (old slots.live).with_item_at(slot, false)

  before = if slot > 0 { run_length(slots, slot - 1) } else { 0 }
  after = if slot + 1 < slots.touched { run_length(slots, slot + 1) } else { 0 }
  start = slot - before
  length = before + 1 + after

  is_hole_after = @has_hole(slots, slot + 1, after)
  if is_hole_after { @unlink_run(edit slots, slot + 1) }
  if (is_hole or is_hole_after) and not @has_hole(slots, start, before) {
    @link_run(edit slots, start)
  }

  mark_run(edit slots, start, length)
  slots.set_empty(slot)
}

// Does what `join_runs` does, for a slot with two neighbors in a pool where every empty slot is a
// hole. Whether a neighbor is live is a coin toss, so this doesn't branch on it. A link that
// mustn't be written goes to this slot's own body instead, where it's ignored or overwritten.
pub inline fn Runs.join_holes(edit self, edit slots: Slots, slot: Int) {
  require 0 < slot, slot + 1 < slots.touched
  claim slots.live == (old slots.live).with_item_at(slot, false)

  is_live_before = slots.is_live(slot - 1)
  is_live_after = slots.is_live(slot + 1)

  // A live neighbor has no notes, and loading its body could miss the cache for nothing.
  left = pick(is_live_before, slot, slot - 1)
  right = pick(is_live_after, slot, slot + 1)
  before = pick(is_live_before, 0, slots.note(left, :run_length))
  after = pick(is_live_after, 0, slots.note(right, :run_length))

  // Unlink the run after this slot, if there is one.
  previous = pick(is_live_after, slot, slots.note(right, :previous_run))
  next = pick(is_live_after, slot, slots.note(right, :next_run))
  first = pick(previous == no_run, next, @first_run)
  slots.set_note(pick(previous == no_run, slot, previous), :next_run, next)
  slots.set_note(pick(next == no_run, slot, next), :previous_run, previous)

  // Link a run that starts at this slot, if it doesn't join one that's linked already.
  slots.set_note(pick(is_live_before & (first != no_run), first, slot), :previous_run, slot)
  slots.set_note(slot, :previous_run, no_run)
  slots.set_note(slot, :next_run, first)
  @first_run = pick(is_live_before, slot, first)

  mark_run(edit slots, slot - before, before + 1 + after)
  slots.set_empty(slot)
}

// Both choices are computed first, so that the compiler needs no branch.
inline fn pick(condition: Bool, if_true: Slot, if_false: Slot) -> Slot {
  if condition { if_true } else { if_false }
}

// Retires an empty slot, and joins it to the stretches on either side.
pub fn retire(edit slots: Slots, slot: Int) {
  slots.set_generation(slot, retired_mark)
  before = if slot > 0 { retired_length(slots, slot - 1) } else { 0 }
  after = if slot + 1 < slots.touched { retired_length(slots, slot + 1) } else { 0 }
  slots.set_note(slot - before, :retired_length, before + 1 + after)
  slots.set_note(slot + after, :retired_length, before + 1 + after)
}

// Takes the last hole out of the list's first run, and returns it. Any retired slots after it
// become a run of their own.
pub inline fn Runs.take_hole(edit self, edit slots: Slots) -> Slot {
  start = @first_run
  last = start + slots.note(start, :run_length) - 1
  after = retired_length(slots, last)
  slot = last - after
  before = slot - start

  if after > 0 { mark_run(edit slots, slot + 1, after) }
  if before > 0 { mark_run(edit slots, start, before) }
  if not @has_hole(slots, start, before) { @unlink_run(edit slots, start) }
  slot
}

inline fn mark_run(edit slots: Slots, start: Int, length: Slot) {
  slots.set_note(start, :run_length, length)
  slots.set_note(start + length - 1, :run_length, length)
}

fn Runs.link_run(edit self, edit slots: Slots, start: Int) {
  slots.set_note(start, :previous_run, no_run)
  slots.set_note(start, :next_run, @first_run)
  if @first_run != no_run { slots.set_note(@first_run, :previous_run, start) }
  @first_run = start
}

fn Runs.unlink_run(edit self, edit slots: Slots, start: Int) {
  previous = slots.note(start, :previous_run)
  next = slots.note(start, :next_run)
  if previous == no_run { @first_run = next } else { slots.set_note(previous, :next_run, next) }
  if next != no_run { slots.set_note(next, :previous_run, previous) }
}
