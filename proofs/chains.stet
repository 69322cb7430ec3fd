// What it means for slots to be in a doubly linked list, and why linking or unlinking one keeps
// that true. Nothing here is compiled.

import ../slots { Notes, Slot, max_slots }

// Ends the list. No slot has this number.
pub const no_slot: Slot = max_slots

// Whether the links lead from `first` through just these slots, each once, and back again.
pub spec fn is_chain(order: [Slot], first: Slot, previous: [Slot], next: [Slot]) -> Bool {
  opaque

  previous.size == next.size
    and next.size <= max_slots
    and first == slot_at(order, 0)
    and (every j in 0..order.size {
      every i in 0..j { order[i] != order[j] }
    })
    and every i in 0..order.size {
      order[i] < next.size
        and previous[order[i]] == slot_at(order, i - 1)
        and next[order[i]] == slot_at(order, i + 1)
    }
}

pub spec fn slot_at(order: [Slot], i: Int) -> Slot {
  if 0 <= i < order.size { order[i] } else { no_slot }
}

pub spec fn without_slot(order: [Slot], slot: Slot) -> List<Slot> {
  opaque

  if order.find(slot) is some(at) { order.without(at) } else { order }
}

pub proof fn read_first(order: [Slot], first: Slot, notes: Notes) {
  require is_chain(order, first, notes.previous, notes.next)
  claim if first == no_slot {
    order.is_empty()
  } else {
    order.has(first) and first < notes.next.size
  }
}

pub proof fn read_links(order: [Slot], first: Slot, notes: Notes, slot: Slot) {
  require is_chain(order, first, notes.previous, notes.next), order.has(slot)
  claim slot < notes.next.size and slot < notes.previous.size
  claim notes.previous[slot] == no_slot
    or (order.has(notes.previous[slot]) and notes.previous[slot] < notes.next.size)
  claim notes.next[slot] == no_slot
    or (order.has(notes.next[slot]) and notes.next[slot] < notes.next.size)
}

// The links of a slot that isn't in the list don't matter.
pub proof fn keep(order: [Slot], first: Slot, before: Notes, now: Notes) {
  require is_chain(order, first, before.previous, before.next)
  require before.has_size(before.next.size),
    now.has_size(now.next.size),
    before.next.size <= now.next.size <= max_slots
  require every other in 0..before.next.size {
    if order.has(other) {
      now.previous[other] == before.previous[other] and now.next[other] == before.next[other]
    }
  }

  claim is_chain(order, first, now.previous, now.next)
}

pub proof fn link(order: [Slot], first: Slot, before: Notes, slot: Slot, now: Notes) {
  spec size = before.next.size

  require is_chain(order, first, before.previous, before.next), not order.has(slot)
  require before.has_size(size), now.has_size(size), slot < size
  require now.previous[slot] == no_slot, now.next[slot] == first
  require every other in 0..size {
    if order.has(other) {
      now.next[other] == before.next[other]
        and now.previous[other] == if other == first { slot } else { before.previous[other] }
    }
  }

  claim is_chain([slot] + order, slot, now.previous, now.next)
}

pub proof fn unlink(
  order: [Slot],
  first: Slot,
  before: Notes,
  slot: Slot,
  new_first: Slot,
  now: Notes,
) {
  spec size = before.next.size
  spec rest = without_slot(order, slot)

  require is_chain(order, first, before.previous, before.next), order.has(slot)
  require before.has_size(size), now.has_size(size), slot < size
  require new_first == if before.previous[slot] == no_slot { before.next[slot] } else { first }
  require every other in 0..size {
    if order.has(other) {
      now.next[other] == before.next[if other == before.previous[slot] { slot } else { other }]
        and now.previous[other]
          == before.previous[if other == before.next[slot] { slot } else { other }]
    }
  }

  claim is_chain(rest, new_first, now.previous, now.next)
  claim every other in 0..size { rest.has(other) == (other != slot and order.has(other)) }

  at = order.find(slot) else 0
  left = order.without(at)
  prove every i in 0..left.size {
    left[i] == order[if i < at { i } else { i + 1 }]
  }
}
