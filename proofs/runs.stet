// The terms that runs.stet's claims use, and then its lemmas.

part of runs

// Whether all that the notes say is true, given which slots are live and which aren't retired.
pub spec fn Runs.is_sound(self, live: [Bool], usable: [Bool], notes: Notes) -> Bool {
  usable.size == live.size
    and notes.has_size(live.size)
    and (every slot in 0..live.size { usable[slot] or not live[slot] })
    and are_measured(live, notes.run_lengths)
    and are_measured(usable, notes.retired_lengths)
    and @is_linked(notes)
    and has_runs_with_holes(@order, live, usable, notes.run_lengths)
}

pub spec fn Runs.describes(self, slots: Slots) -> Bool {
  @is_sound(slots.live, usable_of(slots.generations), slots.notes)
}

// Whether both ends of every run and every stretch store its length.
pub spec fn has_lengths(slots: Slots) -> Bool {
  are_measured(slots.live, slots.notes.run_lengths)
    and are_measured(usable_of(slots.generations), slots.notes.retired_lengths)
}

// Whether there's a hole or an untouched slot.
pub spec fn Runs.can_take_slot(self, slots: Slots) -> Bool {
  @first_run != no_run or slots.touched < slots.capacity
}

// Whether it will describe the slots, once this one has an object.
pub spec fn Runs.has_given_up(self, slots: Slots, slot: Slot) -> Bool {
  opaque

  claim if result { slot < slots.touched and not slots.live[slot] }

  slot < slots.touched
    and not slots.live[slot]
    and @is_sound(
      slots.live.with_item_at(slot, true),
      usable_of(slots.generations).with_item_at(slot, true),
      slots.notes,
    )
}

// A flag for each slot, which is on unless it's retired.
pub spec fn usable_of(generations: [u32]) -> List<Bool> {
  opaque

  claim result.size == generations.size
  claim every slot in 0..result.size { result[slot] == (generations[slot] != retired_mark) }

  generations.map(generation => generation != retired_mark)
}

spec fn Runs.is_linked(self, notes: Notes) -> Bool {
  is_chain(@order, @first_run, notes.previous, notes.next)
}

// Whether a list has the start of each run that has a hole, and nothing else.
spec fn has_runs_with_holes(order: [Slot], live: [Bool], usable: [Bool], lengths: [Slot]) -> Bool {
  opaque

  lengths.size == live.size and every slot in 0..live.size {
    order.has(slot) == (starts_gap(live, slot) and has_usable(usable, slot, slot + lengths[slot]))
  }
}

spec fn has_usable(usable: [Bool], start: Int, end: Int) -> Bool {
  any slot in start..end { is_on(usable, slot) }
}

// Whether there's a hole from this slot on, before any live slot.
pub spec fn reaches_hole(live: [Bool], usable: [Bool], slot: Int) -> Bool {
  decreases max(live.size - slot, 0)

  0 <= slot < live.size
    and not live[slot]
    and (is_on(usable, slot) or reaches_hole(live, usable, slot + 1))
}

// Whether a slot starts a run that has a hole. This doesn't read the notes.
pub spec fn belongs_in_list(live: [Bool], usable: [Bool], slot: Int) -> Bool {
  starts_gap(live, slot) and reaches_hole(live, usable, slot)
}

// Whether a list has just those slots, each once.
pub spec fn is_list_for(order: [Slot], live: [Bool], usable: [Bool]) -> Bool {
  (every j in 0..order.size {
    order[j] < live.size and every i in 0..j { order[i] != order[j] }
  }) and every slot in 0..live.size { order.has(slot) == belongs_in_list(live, usable, slot) }
}

// Whether the list can be changed without writing in a live object.
pub spec fn Runs.can_relink(self, slots: Slots) -> Bool {
  @is_linked(slots.notes)
    and every slot in 0..slots.touched { not (@order.has(slot) and slots.live[slot]) }
}

spec fn has_only_relinked(slots: Slots, before: Slots) -> Bool {
  slots.keeps_objects(before)
    and slots.notes.run_lengths == before.notes.run_lengths
    and slots.notes.retired_lengths == before.notes.retired_lengths
}

// These five say which hole is filled, and what becomes of the list. They read only what a save
// holds, which is why a restored pool carries on as the saved one would have.
pub spec fn Runs.next_slot(self, slots: Slots) -> Int {
  if @order.is_empty() { return slots.touched }
  last_hole_from(slots.live, usable_of(slots.generations), @order[0])
}

spec fn last_hole_from(live: [Bool], usable: [Bool], slot: Int) -> Int {
  opaque

  decreases max(live.size - slot, 0)

  if reaches_hole(live, usable, slot + 1) { last_hole_from(live, usable, slot + 1) } else { slot }
}

pub spec fn order_after_filling(order: [Slot], usable: [Bool], slot: Int) -> [Slot] {
  opaque

  if order.is_empty() or has_usable(usable, order[0], slot) {
    order
  } else {
    without_slot(order, order[0])
  }
}

pub spec fn order_after_emptying(order: [Slot], live: [Bool], slot: Int, is_hole: Bool) -> [Slot] {
  opaque

  require 0 <= slot < live.size <= layout.max_slots

  start = Slot(run_start(live.with_item_at(slot, false), slot))
  is_hole_after = order.has(slot + 1)
  rest = if is_hole_after { without_slot(order, slot + 1) } else { order }
  if (is_hole or is_hole_after) and not order.has(start) { [start] + rest } else { rest }
}

pub spec fn order_after_joining(usable: [Bool]) -> [Slot] {
  opaque

  if has_usable(usable, 0, usable.size) { [Slot(0)] } else { [] }
}

spec fn walls_for(slots: Slots, note: Note) -> [Bool] {
  if note is :run_length { slots.live } else { usable_of(slots.generations) }
}

// The list is only empty if there's no hole.
pub proof fn finds_every_hole(runs: Runs, slots: Slots) {
  require runs.describes(slots), not runs.has_any_hole()
  claim every slot in 0..slots.touched {
    slots.live[slot] or slots.generations[slot] == retired_mark
  } by {
    start = run_start(slots.live, slot)
    look_up(runs, slots, start)
  }
}

spec fn run_start(live: [Bool], slot: Int) -> Int {
  require 0 <= slot < live.size, not live[slot]
  claim result <= slot
    and starts_gap(live, result)
    and every other in result..slot + 1 { not live[other] }

  if slot == 0 or live[slot - 1] { slot } else { run_start(live, slot - 1) }
}

proof fn look_up(runs: Runs, slots: Slots, slot: Int) {
  spec end = slot + slots.notes.run_lengths[slot]

  require runs.describes(slots), 0 <= slot < slots.touched

  claim if starts_gap(slots.live, slot) { is_gap(slots.live, slot, end) }
  claim runs.order.has(slot)
    == (starts_gap(slots.live, slot) and has_usable(usable_of(slots.generations), slot, end))
}

// What lies on either side of a live slot.
proof fn look_around(runs: Runs, slots: Slots, slot: Int) {
  spec usable = usable_of(slots.generations)
  spec start = slot - length_at(slots.live, slots.notes.run_lengths, slot - 1)
  spec end = slot + 1 + length_at(slots.live, slots.notes.run_lengths, slot + 1)

  require runs.describes(slots), is_on(slots.live, slot)

  claim is_gap(slots.live.with_item_at(slot, false), start, end)
  claim runs.can_relink(slots) and not runs.order.has(slot)
  claim runs.order.has(start) == has_usable(usable, start, slot)
  claim (slot + 1 < end and runs.order.has(slot + 1)) == has_usable(usable, slot + 1, end)
  claim slots.generations.has(retired_mark)
    or (has_usable(usable, start, slot) == (start < slot)
      and has_usable(usable, slot + 1, end) == (slot + 1 < end))

  gaps.find_ends(slots.live, slots.notes.run_lengths, slot)
}

// A slot has joined the runs on either side, which has left this list and these notes.
proof fn joined(runs: Runs, slots: Slots, slot: Int, is_hole: Bool, order: [Slot], notes: Notes) {
  spec usable = usable_of(slots.generations)
  spec live = slots.live.with_item_at(slot, false)
  spec start = slot - length_at(slots.live, slots.notes.run_lengths, slot - 1)
  spec end = slot + 1 + length_at(slots.live, slots.notes.run_lengths, slot + 1)

  require runs.describes(slots), is_on(slots.live, slot)
  require is_marked(notes.run_lengths, start, end)
  require is_same_outside(notes.run_lengths, slots.notes.run_lengths, start, end)
  require is_same_outside(notes.retired_lengths, slots.notes.retired_lengths, slot, slot + 1)
  require order.has(start)
    == (has_usable(usable, start, slot) or is_hole or has_usable(usable, slot + 1, end))
  require every other in 0..slots.touched {
    other == start or order.has(other) == (runs.order.has(other) and other != slot + 1)
  }

  claim are_measured(live, notes.run_lengths) and are_measured(usable, notes.retired_lengths)
  claim has_runs_with_holes(order, live, usable.with_item_at(slot, is_hole), notes.run_lengths)

  lengths = slots.notes.run_lengths
  gaps.find_ends(slots.live, lengths, slot)
}

// The first run's last hole is just before the stretch that ends it, if one does.
proof fn find_last_hole(runs: Runs, slots: Slots) {
  spec usable = usable_of(slots.generations)
  spec start = runs.first_run
  spec end = start + length_at(slots.live, slots.notes.run_lengths, start)
  spec hole = end - 1 - length_at(usable, slots.notes.retired_lengths, end - 1)

  require runs.describes(slots), runs.has_any_hole()

  claim runs.can_relink(slots) and runs.order.has(start) and is_gap(slots.live, start, end)
  claim start <= hole and is_on(usable, hole) and not has_usable(usable, hole + 1, end)

  look_up(runs, slots, runs.first_run)
  last = runs.first_run + slots.notes.run_lengths[runs.first_run] - 1
  gaps.read_length(usable_of(slots.generations), slots.notes.retired_lengths, last)
}

// A run has been split at its last hole, which has left this list and these lengths.
proof fn split(
  runs: Runs,
  slots: Slots,
  start: Int,
  hole: Int,
  end: Int,
  order: [Slot],
  lengths: [Slot],
) {
  spec usable = usable_of(slots.generations)
  spec live = slots.live.with_item_at(hole, true)

  require runs.describes(slots), is_gap(slots.live, start, end), start <= hole < end
  require usable[hole], not has_usable(usable, hole + 1, end)
  require is_marked(lengths, start, hole), is_marked(lengths, hole + 1, end)
  require is_same_outside(lengths, slots.notes.run_lengths, start, end)
  require order.has(start) == has_usable(usable, start, hole)
  require every other in 0..slots.touched {
    other == start or order.has(other) == runs.order.has(other)
  }

  claim usable.with_item_at(hole, true) == usable
  claim are_measured(live, lengths) and has_runs_with_holes(order, live, usable, lengths)
}

proof fn appended(runs: Runs, slots: Slots, notes: Notes) {
  require runs.describes(slots), slots.touched < layout.max_slots
  require notes.has_size(slots.touched + 1), notes.differ_only_at(slots.touched, slots.notes)
  claim runs.is_sound(slots.live + [true], usable_of(slots.generations) + [true], notes)
}

// A slot that was given up now has an object.
pub proof fn filled(runs: Runs, before: Slots, slot: Slot, slots: Slots) {
  require runs.has_given_up(before, slot), slots.notes == before.notes
  require slots.live == before.live.with_item_at(slot, true),
    slots.generations[slot] != retired_mark
  require slots.generations == before.generations.with_item_at(slot, slots.generations[slot])
  claim runs.describes(slots)
}

// The same runs belong in the list, whether that's judged by their notes or without them.
proof fn notes_agree(live: [Bool], usable: [Bool], lengths: [Slot]) {
  require are_measured(live, lengths)
  claim every slot in 0..live.size {
    if starts_gap(live, slot) {
      reaches_hole(live, usable, slot) == has_usable(usable, slot, slot + lengths[slot])
    }
  }
}

// Runs that began unlisted have each been linked, if they have a hole.
pub proof fn all_listed(runs: Runs, slots: Slots) {
  spec usable = usable_of(slots.generations)

  require has_lengths(slots), runs.can_relink(slots), is_list_for(runs.order, slots.live, usable)
  require every slot in 0..slots.touched { usable[slot] or not slots.live[slot] }

  claim runs.describes(slots)

  notes_agree(slots.live, usable, slots.notes.run_lengths)
}

// Slots that are all empty make one run, which belongs in the list if any of them is a hole.
proof fn one_run(order: [Slot], live: [Bool], usable: [Bool], lengths: [Slot]) {
  require every is_live in live { not is_live }
  require lengths.size == live.size, is_marked(lengths, 0, live.size)
  require order == if has_usable(usable, 0, live.size) { [Slot(0)] } else { [] }
  claim are_measured(live, lengths) and has_runs_with_holes(order, live, usable, lengths)
}

// Two runs never start in neighboring slots, which limits the size of a save.
pub proof fn list_is_right(runs: Runs, slots: Slots) {
  require runs.describes(slots)
  claim is_list_for(runs.order, slots.live, usable_of(slots.generations))
  claim runs.order.size <= (slots.touched + 1) / 2

  notes_agree(slots.live, usable_of(slots.generations), slots.notes.run_lengths)
  prove every start in runs.order { starts_gap(slots.live, start) }
  pigeonhole_in_range(runs.order, start => start / 2, 0, (slots.touched + 1) / 2)
}

// What `order_after_emptying` comes to, in the terms that the code works with.
proof fn foresee_order(runs: Runs, slots: Slots, slot: Int, is_hole: Bool) {
  spec start = slot - length_at(slots.live, slots.notes.run_lengths, slot - 1)
  spec is_hole_after =
    length_at(slots.live, slots.notes.run_lengths, slot + 1) > 0 and runs.order.has(slot + 1)
  spec rest = if is_hole_after { without_slot(runs.order, slot + 1) } else { runs.order }

  require runs.describes(slots), is_on(slots.live, slot)

  claim start >= 0
  claim order_after_emptying(runs.order, slots.live, slot, is_hole)
    == if (is_hole or is_hole_after) and not runs.order.has(start) {
      [Slot(start)] + rest
    } else {
      rest
    }

  look_around(runs, slots, slot)
}

proof fn foresee_slot(runs: Runs, slots: Slots, hole: Int, end: Int) {
  spec usable = usable_of(slots.generations)

  require runs.describes(slots), runs.has_any_hole(), is_gap(slots.live, runs.first_run, end)
  require runs.first_run <= hole < end, usable[hole], not has_usable(usable, hole + 1, end)

  claim runs.order.size > 0 and runs.order[0] == runs.first_run and runs.next_slot(slots) == hole

  reaches_last_hole(slots.live, usable, runs.first_run, hole, end)
}

proof fn reaches_last_hole(live: [Bool], usable: [Bool], slot: Int, hole: Int, end: Int) {
  require is_next_live(live, slot, end), slot <= hole < end
  require is_on(usable, hole), not has_usable(usable, hole + 1, end)
  decreases hole - slot
  claim last_hole_from(live, usable, slot) == hole

  if slot < hole { reaches_last_hole(live, usable, slot + 1, hole, end) }
}
