// Keeps track of the empty slots among those that have been touched.
//
// Neighboring empty slots form a *run*, whose first and last slots store its length. A live slot
// stores 0. A slot inside a run stores some old length, which only says that it's empty.
//
//   slot     live  .  .  .  .  live  live  .  live
//   length    0    4  ?  ?  4   0     0    1   0
//
// The runs are in a doubly linked list, whose links are in each run's first slot. Objects are taken
// from a run's other end, so that its links stay where they are.

part of holepool

// Ends the list of runs. No slot has this number.
const no_run: Slot = layout.max_slots

fn Pool.is_live(self, slot: Slot) -> Bool { @slots.run_length(slot) == 0 }

// The first live slot from here on, or `touched` if there's none. The slot before this one has to
// be live, if there is one, so that this one isn't inside a run.
fn Pool.skip_run(self, slot: Slot) -> Slot {
  if slot < @touched { slot + @slots.run_length(slot) } else { slot }
}

// Makes a live slot empty, and joins it to the runs on either side.
fn Pool.join_runs(edit self, slot: Slot) {
  before = if slot > 0 { @slots.run_length(slot - 1) } else { 0 }
  after = if slot + 1 < @touched { @slots.run_length(slot + 1) } else { 0 }
  if after > 0 { @unlink_run(slot + 1) }
  if before == 0 { @link_run(slot) }

  length = before + 1 + after
  @slots.set_run_length(slot, length)
  @mark_run(slot - before, length)
}

// Makes the last slot of the list's first run live, and returns it.
fn Pool.take_hole(edit self) -> Slot {
  start = @first_run
  before = @slots.run_length(start) - 1
  slot = start + before
  if before > 0 { @mark_run(start, before) } else { @unlink_run(start) }
  @slots.set_run_length(slot, 0)
  slot
}

fn Pool.mark_run(edit self, start: Slot, length: Slot) {
  @slots.set_run_length(start, length)
  @slots.set_run_length(start + length - 1, length)
}

fn Pool.link_run(edit self, start: Slot) {
  @slots.set_note(start, :previous_run, no_run)
  @slots.set_note(start, :next_run, @first_run)
  if @first_run != no_run { @slots.set_note(@first_run, :previous_run, start) }
  @first_run = start
}

fn Pool.unlink_run(edit self, start: Slot) {
  previous = @slots.note(start, :previous_run)
  next = @slots.note(start, :next_run)
  if previous == no_run { @first_run = next } else { @slots.set_note(previous, :next_run, next) }
  if next != no_run { @slots.set_note(next, :previous_run, previous) }
}
