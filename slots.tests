test region_size {
  0, 32         => 0
  1, 0          => 28
  2, 16         => 48
  2, 17         => 50
  64, 64        => 4360
  65, 64        => 4436
  1_000_000, 32 => 36_125_000
}

test "a region holds as many whole slots as fit" (size: u16, object_size: u8) {
  capacity = capacity_of(size, object_size)
  expect region_size(capacity, object_size) <= size < region_size(capacity + 1, object_size)
}

test "a region has a slot for each body and 8 bytes" {
  for size in 0..300 {
    expect Slots(List.filled(size, u8(0)), 24, 1).capacity >= size / 32
  }

  expect Slots(List.filled(31, u8(0)), 24, 1).capacity == 0
  expect Slots(List.filled(91, u8(0)), 24, 1).capacity == 2
  expect Slots(List.filled(92, u8(0)), 24, 1).capacity == 3
}

// Slots that are all live, in a region of junk.
fn all_live(count: Size, object_size: Size) -> Slots {
  var slots = Slots(List.filled(region_size(count, object_size), u8(0xee)), object_size, 1)
  for _ in 0..count {
    slot = slots.touch()
    slots.set_live(slot)
  }

  slots
}

test "no part of a slot overlaps another, or another slot" {
  object_size = each(0, 1, 15, 16, 17, 64)
  last = each(2, 63, 64)
  var slots = all_live(last + 1, object_size)
  for slot in 0..=last {
    slots.set_generation(slot, u32(0xffff_ff00 + slot))
    forge_mask(edit slots, slot, ~u64(2 << group_of(slot)))
  }

  slots.object(0).fill(1)
  slots.object(last).fill(2)
  for note in Note.all { slots.set_note(1, note, max_slots - Int(note)) }

  expect slots.object(0) == List.filled(object_size, u8(1))
  expect slots.object(last) == List.filled(object_size, u8(2))
  expect Note.all.all(note => slots.note(1, note) == max_slots - Int(note))
  for slot in 0..=last {
    expect slots.generation(slot) == 0xffff_ff00 + slot
    expect slots.mask(slot) == ~u64(2 << group_of(slot))
  }
}

test "zeroing a body zeroes its object, and leaves its neighbors alone" {
  for object_size in 0..=80 {
    var slots = all_live(3, object_size)
    slots.zero_body(1)
    expect slots.object(1) == List.filled(object_size, u8(0))
    for slot in [0, 2] {
      expect slots.object(slot) == List.filled(object_size, u8(0xee))
    }
  }
}
