// Keeps track of the empty slots among those that have been touched.
//
// Neighboring empty slots form a *run*, whose first and last slots store its length in their
// bodies.
//
//   bit      1  0  0  0  0  1  1  0  1
//   length      4  ?  ?  4        1
//
// An empty slot is either a *hole*, which can be reused, or *retired*. A run takes in both kinds,
// or a walk would need a hop for each change of kind. So a hole may lie deep inside its run. To
// reach one without a search, neighboring retired slots form a *stretch*, whose ends note its
// length too. A run's last hole is then either its last slot, or just before the stretch that ends
// the run.
//
// The runs that have a hole are in a doubly linked list, whose links are in each run's first slot.
// Holes are taken from the other end, so that the links stay where they are.

part of holepool

// Ends the list of runs. No slot has this number.
const no_run: Slot = layout.max_slots

// The length of the run that starts or ends at this slot, or 0 if the slot is live.
inline fn Pool.run_length(self, slot: Int) -> Slot {
  if @slots.is_live(slot) { 0 } else { @slots.note(slot, :run_length) }
}

// The first live slot from here on, or `touched` if there's none. The slot before this one has to
// be live, if there is one, so that this one isn't inside a run.
inline fn Pool.skip_run(self, slot: Int) -> Int {
  claim result >= slot

  if slot < @touched { slot + @run_length(slot) } else { slot }
}

fn Pool.is_retired(self, slot: Int) -> Bool { @slots.generation(slot) == retired_mark }

// The length of the stretch that starts or ends at this slot, or 0 if the slot isn't retired.
fn Pool.retired_length(self, slot: Int) -> Slot {
  if @is_retired(slot) { @slots.note(slot, :retired_length) } else { 0 }
}

// Whether a run has a hole, and so belongs in the list. A length of 0 means that there's no run.
fn Pool.has_hole(self, start: Int, length: Slot) -> Bool {
  length > 0 and (@retired == 0 or @retired_length(start) < length)
}

// Makes a live slot empty, and joins it to the runs on either side.
inline fn Pool.join_runs(edit self, slot: Int, is_hole: Bool) {
  claim @slots.has_only_lost(slot, old @slots)

  before = if slot > 0 { @run_length(slot - 1) } else { 0 }
  after = if slot + 1 < @touched { @run_length(slot + 1) } else { 0 }
  start = slot - before
  length = before + 1 + after

  is_hole_after = @has_hole(slot + 1, after)
  if is_hole_after { @unlink_run(slot + 1) }
  if (is_hole or is_hole_after) and not @has_hole(start, before) { @link_run(start) }

  @mark_run(start, length)
  @slots.set_empty(slot)
}

// Does what `join_runs` does, for a slot with two neighbors in a pool where every empty slot is a
// hole. Whether a neighbor is live is a coin toss, so this doesn't branch on it. A link that
// mustn't be written goes to this slot's own body instead, where it's ignored or overwritten.
inline fn Pool.join_holes(edit self, slot: Int) {
  require 0 < slot, slot + 1 < @touched
  claim @slots.has_only_lost(slot, old @slots)

  is_live_before = @slots.is_live(slot - 1)
  is_live_after = @slots.is_live(slot + 1)

  // A live neighbor has no notes, and loading its body could miss the cache for nothing.
  left = pick(is_live_before, slot, slot - 1)
  right = pick(is_live_after, slot, slot + 1)
  before = pick(is_live_before, 0, @slots.note(left, :run_length))
  after = pick(is_live_after, 0, @slots.note(right, :run_length))

  // Unlink the run after this slot, if there is one.
  previous = pick(is_live_after, slot, @slots.note(right, :previous_run))
  next = pick(is_live_after, slot, @slots.note(right, :next_run))
  first = pick(previous == no_run, next, @first_run)
  @slots.set_note(pick(previous == no_run, slot, previous), :next_run, next)
  @slots.set_note(pick(next == no_run, slot, next), :previous_run, previous)

  // Link a run that starts at this slot, if it doesn't join one that's linked already.
  @slots.set_note(pick(is_live_before & (first != no_run), first, slot), :previous_run, slot)
  @slots.set_note(slot, :previous_run, no_run)
  @slots.set_note(slot, :next_run, first)
  @first_run = pick(is_live_before, slot, first)

  @mark_run(slot - before, before + 1 + after)
  @slots.set_empty(slot)
}

// Both choices are computed first, so that the compiler needs no branch.
inline fn pick(condition: Bool, if_true: Slot, if_false: Slot) -> Slot {
  if condition { if_true } else { if_false }
}

// Joins a slot that has just been retired to the stretches on either side.
fn Pool.join_stretches(edit self, slot: Int) {
  claim @slots.has_same_tags(old @slots)

  before = if slot > 0 { @retired_length(slot - 1) } else { 0 }
  after = if slot + 1 < @touched { @retired_length(slot + 1) } else { 0 }
  @slots.set_note(slot - before, :retired_length, before + 1 + after)
  @slots.set_note(slot + after, :retired_length, before + 1 + after)
}

// Takes the last hole out of the list's first run, and returns it. Any retired slots after it
// become a run of their own.
inline fn Pool.take_hole(edit self) -> Slot {
  claim @slots.has_same_tags(old @slots)

  start = @first_run
  last = start + @slots.note(start, :run_length) - 1
  after = @retired_length(last)
  slot = last - after
  before = slot - start

  if after > 0 { @mark_run(slot + 1, after) }
  if before > 0 { @mark_run(start, before) }
  if not @has_hole(start, before) { @unlink_run(start) }
  slot
}

inline fn Pool.mark_run(edit self, start: Int, length: Slot) {
  claim @slots.has_same_tags(old @slots)

  @slots.set_note(start, :run_length, length)
  @slots.set_note(start + length - 1, :run_length, length)
}

fn Pool.link_run(edit self, start: Int) {
  claim @slots.has_same_tags(old @slots)

  @slots.set_note(start, :previous_run, no_run)
  @slots.set_note(start, :next_run, @first_run)
  if @first_run != no_run { @slots.set_note(@first_run, :previous_run, start) }
  @first_run = start
}

fn Pool.unlink_run(edit self, start: Int) {
  claim @slots.has_same_tags(old @slots)

  previous = @slots.note(start, :previous_run)
  next = @slots.note(start, :next_run)
  if previous == no_run { @first_run = next } else { @slots.set_note(previous, :next_run, next) }
  if next != no_run { @slots.set_note(next, :previous_run, previous) }
}
