// Keeps track of the empty slots among those that have been touched.
//
// Neighboring empty slots form a *run*, whose first and last slots store its length in their
// bodies.
//
//   bit      1  0  0  0  0  1  1  0  1
//   length      4  ?  ?  4        1
//
// An empty slot is either a *hole*, which can be reused, or *retired*. A run takes in both kinds,
// or a walk would need a hop for each change of kind. So a hole may lie deep inside its run. To
// reach one without a search, neighboring retired slots form a *stretch*, whose ends note its
// length too. A run's last hole is then either its last slot, or just before the stretch that ends
// the run.
//
// The runs that have a hole are in a doubly linked list, whose links are in each run's first slot.
// Holes are taken from the other end, so that the links stay where they are.

part proofs/runs

import ./proofs/chains { is_chain, without_slot }
import ./proofs/gaps { are_measured, is_gap, is_marked, is_same_outside, length_at, starts_gap }
import ./slots as layout { Note, Notes, Slot, Slots, is_next_live, is_on, retired_mark }

// Ends the list of runs.
pub const no_run: Slot = layout.max_slots

pub type Runs {
  // The start of the run that the next object will be taken from.
  pub readonly first_run: Slot = no_run,

  // The start of each run in the list, in order.
  pub readonly order: ProofOnly<List<Slot>> = proof_only([]),
}

pub fn Runs.new() -> Runs {
  claim result.is_sound([], [], Notes {})

  Runs {}
}

// Writes the notes of slots that are all empty, and so make one run.
pub fn Runs.join_all(edit slots: Slots) -> Runs {
  proved require every is_live in slots.live { not is_live }
  proved require slots.has_valid_wear()
  claim result.describes(slots)
  claim result.order == order_after_joining(usable_of(slots.generations))

  if slots.touched > 0 { mark_run(edit slots, 0, slots.touched) }
  if slots.is_worn { measure_gaps(edit slots, :retired_length) }

  var runs = Runs {}
  if run_has_hole(slots, 0, slots.touched) { runs.link_run(edit slots, 0) }
  proof one_run(runs.order, slots.live, usable_of(slots.generations), slots.notes.run_lengths)
  runs
}

// Notes the length of every run and stretch, whatever the bodies held. The list is left empty, for
// the caller to link each run that has a hole.
pub inline fn Runs.unlisted(edit slots: Slots) -> Runs {
  proved require slots.has_valid_wear()
  claim has_lengths(slots) and result.can_relink(slots)
  claim result.order.is_empty()

  measure_gaps(edit slots, :run_length)
  if slots.is_worn { measure_gaps(edit slots, :retired_length) }
  Runs {}
}

pub inline fn Runs.has_any_hole(self) -> Bool { @first_run != no_run }

// The length of the run that starts or ends at this slot, or 0 if the slot is live.
pub inline fn run_length(slots: Slots, slot: Int) -> Slot {
  claim result == length_at(slots.live, slots.notes.run_lengths, slot)

  if slots.is_live(slot) { 0 } else { slots.note(slot, :run_length) }
}

// The first live slot from here on, or `touched` if there's none. The slot before this one has to
// be live, if there is one, so that this one isn't inside a run.
pub inline fn skip_run(slots: Slots, slot: Int) -> Int {
  proved require are_measured(slots.live, slots.notes.run_lengths)
  proved require slot == 0 or is_on(slots.live, slot - 1)
  claim is_next_live(slots.live, slot, result)

  if slot < slots.touched { slot + run_length(slots, slot) } else { slot }
}

// The length of the stretch that starts or ends at this slot, or 0 if the slot isn't retired.
fn retired_length(slots: Slots, slot: Int) -> Slot {
  spec usable = usable_of(slots.generations)
  proved require 0 <= slot < slots.touched, usable[slot] or not slots.live[slot]
  claim result == length_at(usable, slots.notes.retired_lengths, slot)

  if slots.is_retired(slot) { slots.note(slot, :retired_length) } else { 0 }
}

// Whether a run has a hole, and so belongs in the list. A length of 0 means that there's no run.
fn run_has_hole(slots: Slots, start: Int, length: Slot) -> Bool {
  spec usable = usable_of(slots.generations)
  proved require 0 <= start <= slots.touched - length, start == 0 or usable[start - 1]
  proved require length == 0 or usable[start] or (slots.is_worn and not slots.live[start])
  proved require are_measured(usable, slots.notes.retired_lengths)
  claim result == has_usable(usable, start, start + length)

  length > 0 and (not slots.is_worn or retired_length(slots, start) < length)
}

// Makes a live slot a hole or retires it, and joins it to the runs on either side.
pub inline fn Runs.join_runs(edit self, edit slots: Slots, slot: Int, is_hole: Bool) {
  proved require @describes(slots), is_on(slots.live, slot), slots.has_valid_wear()
  claim @describes(slots) and slots.keeps_objects(old slots)
  claim slots.live == (old slots.live).with_item_at(slot, false)
  claim @order == order_after_emptying(old @order, old slots.live, slot, is_hole)
  claim slots.generations
    == if is_hole {
      old slots.generations
    } else {
      (old slots.generations).with_item_at(slot, retired_mark)
    }

  proof look_around(self, slots, slot)
  proof foresee_order(self, slots, slot, is_hole)
  before = if slot > 0 { run_length(slots, slot - 1) } else { 0 }
  after = if slot + 1 < slots.touched { run_length(slots, slot + 1) } else { 0 }
  start = slot - before
  is_hole_before = run_has_hole(slots, start, before)
  is_hole_after = run_has_hole(slots, slot + 1, after)

  slots.set_empty(slot)
  proof chains.keep(@order, @first_run, old slots.notes, slots.notes)
  if is_hole_after { @unlink_run(edit slots, slot + 1) }
  if (is_hole or is_hole_after) and not is_hole_before { @link_run(edit slots, start) }
  mark_run(edit slots, start, before + 1 + after)
  proof joined(old self, old slots, slot, is_hole, @order, slots.notes)
  if not is_hole { retire(edit slots, slot) }
  prove usable_of(slots.generations) == usable_of(old slots.generations).with_item_at(slot, is_hole)
}

// Does what `join_runs` does, for a slot with two neighbors in a pool where every empty slot is a
// hole. Whether a neighbor is live is a coin toss, so this doesn't branch on it. A link that
// mustn't be written goes to this slot's own body instead, where it's ignored or overwritten.
pub inline fn Runs.join_holes(edit self, edit slots: Slots, slot: Int) {
  require 0 < slot, slot + 1 < slots.touched
  proved require @describes(slots), slots.live[slot], not slots.generations.has(retired_mark)
  claim @describes(slots) and slots.keeps_objects(old slots)
  claim slots.live == (old slots.live).with_item_at(slot, false)
  claim @order == order_after_emptying(old @order, old slots.live, slot, true)

  proof look_around(self, slots, slot)
  proof foresee_order(self, slots, slot, true)
  is_live_before = slots.is_live(slot - 1)
  is_live_after = slots.is_live(slot + 1)
  slots.set_empty(slot)
  proof chains.keep(@order, @first_run, old slots.notes, slots.notes)

  // A live neighbor has no notes, and loading its body could miss the cache for nothing.
  left = pick(is_live_before, slot, slot - 1)
  right = pick(is_live_after, slot, slot + 1)
  before = pick(is_live_before, 0, slots.note(left, :run_length))
  after = pick(is_live_after, 0, slots.note(right, :run_length))

  @unlink_unless(is_live_after, edit slots, right, slot)
  @link_if(is_live_before, edit slots, slot)
  mark_run(edit slots, slot - before, before + 1 + after)
  proof joined(old self, old slots, slot, true, @order, slots.notes)
  prove usable_of(slots.generations) == usable_of(slots.generations).with_item_at(slot, true)
}

// Does what `unlink_run` does, or if the run is kept, only writes in the spare slot.
inline fn Runs.unlink_unless(
  edit self,
  is_kept: Bool,
  edit slots: Slots,
  start: Slot,
  spare: Slot,
) {
  proved require @can_relink(slots), start < slots.touched, is_kept or @order.has(start)
  proved require spare < slots.touched, not slots.live[spare], not @order.has(spare)
  claim @can_relink(slots) and has_only_relinked(slots, old slots)
  claim @order == if is_kept { old @order } else { without_slot(old @order, start) }
  claim every slot in 0..slots.touched {
    @order.has(slot) == ((old @order).has(slot) and (is_kept or slot != start))
  }

  proof if not is_kept { chains.read_links(@order, @first_run, slots.notes, start) }
  previous = pick(is_kept, spare, slots.note(start, :previous_run))
  next = pick(is_kept, spare, slots.note(start, :next_run))
  @first_run = pick(previous == no_run, next, @first_run)
  slots.set_note(pick(previous == no_run, spare, previous), :next_run, next)
  slots.set_note(pick(next == no_run, spare, next), :previous_run, previous)
  proof if is_kept {
    chains.keep(@order, @first_run, old slots.notes, slots.notes)
  } else {
    chains.unlink(@order, old @first_run, old slots.notes, start, @first_run, slots.notes)
  }

  @order = proof_only(if is_kept { @order } else { without_slot(@order, start) })
}

// Does what `link_run` does, or if the run isn't new, only writes in this slot.
inline fn Runs.link_if(edit self, is_new: Bool, edit slots: Slots, start: Slot) {
  proved require @can_relink(slots),
    start < slots.touched,
    not slots.live[start],
    not @order.has(start)
  claim @can_relink(slots) and has_only_relinked(slots, old slots)
  claim @order == if is_new { [start] + old @order } else { old @order }
  claim every slot in 0..slots.touched {
    @order.has(slot) == ((old @order).has(slot) or (is_new and slot == start))
  }

  proof chains.read_first(@order, @first_run, slots.notes)
  first = @first_run
  slots.set_note(pick(is_new & (first != no_run), first, start), :previous_run, start)
  slots.set_note(start, :previous_run, no_run)
  slots.set_note(start, :next_run, first)
  @first_run = pick(is_new, start, first)
  proof if is_new {
    chains.link(@order, first, old slots.notes, start, slots.notes)
  } else {
    chains.keep(@order, first, old slots.notes, slots.notes)
  }

  @order = proof_only(if is_new { [start] + @order } else { @order })
}

// Both choices are computed first, so that the compiler needs no branch.
inline fn pick(condition: Bool, if_true: Slot, if_false: Slot) -> Slot {
  if condition { if_true } else { if_false }
}

// Retires an empty slot, and joins it to the stretches on either side.
fn retire(edit slots: Slots, slot: Int) {
  spec usable = usable_of(old slots.generations)
  proved require is_on(usable, slot),
    not slots.live[slot],
    are_measured(usable, slots.notes.retired_lengths)
  proved require every other in 0..slots.touched { usable[other] or not slots.live[other] }
  claim slots.generations == (old slots.generations).with_item_at(slot, retired_mark)
  claim are_measured(usable.with_item_at(slot, false), slots.notes.retired_lengths)
  claim slots.notes == Notes { ..old slots.notes, retired_lengths: slots.notes.retired_lengths }
  claim slots.keeps_objects(old slots)

  proof gaps.find_ends(usable_of(slots.generations), slots.notes.retired_lengths, slot)
  before = if slot > 0 { retired_length(slots, slot - 1) } else { 0 }
  after = if slot + 1 < slots.touched { retired_length(slots, slot + 1) } else { 0 }
  slots.set_note(slot - before, :retired_length, before + 1 + after)
  slots.set_note(slot + after, :retired_length, before + 1 + after)
  proof gaps.remove_wall(
    usable_of(slots.generations),
    old slots.notes.retired_lengths,
    slot,
    slot - before,
    slot + 1 + after,
    slots.notes.retired_lengths,
  )
  slots.set_generation(slot, retired_mark)
}

// Takes a hole if there is one, and otherwise the next untouched slot.
pub inline fn Runs.take_slot(edit self, edit slots: Slots) -> Slot {
  proved require @describes(slots), @can_take_slot(slots), slots.has_valid_wear()
  claim @has_given_up(slots, result) and slots.keeps_objects(old slots)
  claim @order == order_after_filling(old @order, usable_of(old slots.generations), result)
  claim result == (old self).next_slot(old slots)
  claim if (old self).has_any_hole() {
    slots.live == old slots.live
      and slots.generations == old slots.generations
      and slots.generations[result] != retired_mark
  } else {
    result == old slots.touched
      and slots.live == old slots.live + [false]
      and slots.generations == old slots.generations + [u32(0)]
  }

  if @has_any_hole() { return @take_hole(edit slots) }
  @take_untouched(edit slots)
}

// Takes the last hole out of the list's first run, and returns it. Any retired slots after it
// become a run of their own.
inline fn Runs.take_hole(edit self, edit slots: Slots) -> Slot {
  proved require @describes(slots), @first_run != no_run, slots.has_valid_wear()
  claim @has_given_up(slots, result) and slots.generations[result] != retired_mark
  claim slots.keeps_objects(old slots)
  claim @order == order_after_filling(old @order, usable_of(old slots.generations), result)
  claim result == (old self).next_slot(old slots)

  proof find_last_hole(self, slots)
  start = @first_run
  last = start + slots.note(start, :run_length) - 1
  after = retired_length(slots, last)
  slot = last - after
  before = slot - start
  proof foresee_slot(self, slots, slot, last + 1)

  if after > 0 { mark_run(edit slots, slot + 1, after) }
  if before > 0 { mark_run(edit slots, start, before) }
  if not run_has_hole(slots, start, before) { @unlink_run(edit slots, start) }
  proof split(old self, old slots, start, slot, last + 1, @order, slots.notes.run_lengths)
  slot
}

// Takes the next untouched slot, which leaves the runs as they were.
inline fn Runs.take_untouched(self, edit slots: Slots) -> Slot {
  require slots.touched < slots.capacity
  proved require @describes(slots)
  claim result == old slots.touched
    and @has_given_up(slots, result)
    and slots.keeps_objects(old slots)
  claim slots.live == old slots.live + [false]
    and slots.generations == old slots.generations + [u32(0)]

  slot = slots.touch()
  proof appended(self, old slots, slots.notes)
  slot
}

inline fn mark_run(edit slots: Slots, start: Int, length: Slot) {
  proved require 0 <= start < start + length <= slots.touched
  proved require not slots.live[start], not slots.live[start + length - 1]
  claim is_marked(slots.notes.run_lengths, start, start + length)
  claim is_same_outside(slots.notes.run_lengths, old slots.notes.run_lengths, start, start + length)
  claim slots.notes == Notes { ..old slots.notes, run_lengths: slots.notes.run_lengths }
  claim slots.keeps_objects(old slots)

  slots.set_note(start, :run_length, length)
  slots.set_note(start + length - 1, :run_length, length)
}

// Puts a run first in the list.
pub fn Runs.link_run(edit self, edit slots: Slots, start: Slot) {
  proved require @can_relink(slots),
    start < slots.touched,
    not slots.live[start],
    not @order.has(start)
  claim @can_relink(slots) and has_only_relinked(slots, old slots)
  claim @order == [start] + old @order
  claim every slot in 0..slots.touched {
    @order.has(slot) == ((old @order).has(slot) or slot == start)
  }

  proof chains.read_first(@order, @first_run, slots.notes)
  slots.set_note(start, :previous_run, no_run)
  slots.set_note(start, :next_run, @first_run)
  if @first_run != no_run { slots.set_note(@first_run, :previous_run, start) }
  proof chains.link(@order, @first_run, old slots.notes, start, slots.notes)
  @first_run = start
  @order = proof_only([start] + @order)
}

fn Runs.unlink_run(edit self, edit slots: Slots, start: Slot) {
  proved require @can_relink(slots), @order.has(start)
  claim @can_relink(slots) and has_only_relinked(slots, old slots)
  claim @order == without_slot(old @order, start)
  claim every slot in 0..slots.touched {
    @order.has(slot) == ((old @order).has(slot) and slot != start)
  }

  proof chains.read_links(@order, @first_run, slots.notes, start)
  previous = slots.note(start, :previous_run)
  next = slots.note(start, :next_run)
  if previous == no_run { @first_run = next } else { slots.set_note(previous, :next_run, next) }
  if next != no_run { slots.set_note(next, :previous_run, previous) }
  proof chains.unlink(@order, old @first_run, old slots.notes, start, @first_run, slots.notes)
  @order = proof_only(without_slot(@order, start))
}

// Notes the length of every run, or of every stretch, at both of its ends.
inline fn measure_gaps(edit slots: Slots, note: Note) {
  spec walls = walls_for(old slots, note)
  proved require note is :run_length | :retired_length
  claim never panics
  claim are_measured(walls, slots.notes.of_kind(note))
  claim note is :run_length or slots.notes.run_lengths == old slots.notes.run_lengths

  var start = 0
  for end in 0..slots.touched + 1 {
    invariant 0 <= start <= end and (end <= slots.touched or start == end)
    invariant start == 0 or start > slots.touched or walls[start - 1]
    invariant every slot in start..end { not is_on(walls, slot) }
    invariant gaps.are_measured_before(walls, slots.notes.of_kind(note), start)

    if end < slots.touched and is_in_gap(slots, end, note) { continue }
    spec earlier = slots.notes.of_kind(note)
    if start < end {
      slots.set_note(start, note, end - start)
      slots.set_note(end - 1, note, end - start)
    }

    proof gaps.measure_next(walls, earlier, start, end, slots.notes.of_kind(note))
    start = end + 1
  }
}

inline fn is_in_gap(slots: Slots, slot: Int, note: Note) -> Bool {
  if note is :run_length { not slots.is_live(slot) } else { slots.is_retired(slot) }
}
