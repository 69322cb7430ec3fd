test bytes_per_slot {
  0  => 24
  16 => 24
  17 => 25
  64 => 72
}

test "a region holds as many whole slots as fit" {
  expect Slots(List.filled(0, u8(0)), 24).capacity == 0
  expect Slots(List.filled(95, u8(0)), 24).capacity == 2
  expect Slots(List.filled(96, u8(0)), 24).capacity == 3
}

test "no part of a slot overlaps another, or another slot" {
  object_size = each(0, 1, 15, 16, 17, 64)
  var slots = Slots(List.filled(3 * bytes_per_slot(object_size), u8(0xee)), object_size)
  for slot in 0..3 {
    slots.set_generation(slot, u32(0xffff_fff0 + slot))
    slots.set_run_length(slot, max_slots - slot)
  }

  slots.object(0).fill(1)
  slots.object(2).fill(2)
  for note in Note.all { slots.set_note(1, note, max_slots - Int(note)) }

  expect slots.object(0) == List.filled(object_size, u8(1))
  expect slots.object(2) == List.filled(object_size, u8(2))
  expect Note.all.all(note => slots.note(1, note) == max_slots - Int(note))
  for slot in 0..3 {
    expect slots.generation(slot) == 0xffff_fff0 + slot
    expect slots.run_length(slot) == max_slots - slot
  }
}
