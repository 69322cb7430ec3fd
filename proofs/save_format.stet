// Lemmas for save_format.stet.

part of save_format

proof fn packed_size_is_product(live: [Bool], object_size: Size, slot: Int) {
  require 0 <= slot <= live.size
  claim packed_size(live, object_size, slot) == live[..slot].count(is_live => is_live) * object_size

  if slot > 0 { packed_size_is_product(live, object_size, slot - 1) }
}

proof fn packed_size_grows(live: [Bool], object_size: Size, slot: Int, later: Int) {
  require 0 <= slot <= later <= live.size
  claim packed_size(live, object_size, slot) <= packed_size(live, object_size, later)

  if slot < later { packed_size_grows(live, object_size, slot, later - 1) }
}

// The header says how long a save is.
pub proof fn has_one_length(short: [u8], long: [u8]) {
  claim if short.is_prefix_of(long) and is_framed(short) and is_framed(long) { short == long }
}

pub proof fn shows_change(bytes: [u8], at: Size, byte: u8) {
  require has_checksum(bytes), at < bytes.size
  claim byte == bytes[at] or not has_checksum(bytes.with_item_at(at, byte))

  end = bytes.size - checksum_size
  if at < end { crc.crc32_shows_change(0, bytes[..end], at, byte) }
}

proof fn same_numbers(a: [u8], b: [u8]) {
  require a.size == b.size, a.size % 4 == 0
  require every i in 0..a.size / 4 { a.load_le32(i * 4) == b.load_le32(i * 4) }
  claim a == b
}

proof fn same_bits(a: u64, b: u64) {
  require every bit in 0..64 { has_bit(a, bit) == has_bit(b, bit) }
  claim a == b
}

proof fn same_masks(a: [u8], b: [u8]) {
  require a.size == b.size, a.size % 8 == 0
  require every slot in 0..a.size * 8 { layout.is_set_in(a, slot) == layout.is_set_in(b, slot) }
  claim a == b

  prove every at in 0..a.size { a[at] == b[at] } by {
    group = at / 8
    prove every bit in 0..64 {
      has_bit(a.load_le64(group * 8), bit) == has_bit(b.load_le64(group * 8), bit)
    } by {
      prove layout.is_set_in(a, group * 64 + bit) == layout.is_set_in(b, group * 64 + bit)
    }

    same_bits(a.load_le64(group * 8), b.load_le64(group * 8))
  }
}

proof fn same_objects(a: [u8], b: [u8], slots: Slots, end: Slot) {
  spec size = packed_size(slots.live, slots.object_size, end)

  require end <= slots.touched, are_packed_in(slots, a, 0, end), are_packed_in(slots, b, 0, end)

  claim size <= a.size and size <= b.size and a[..size] == b[..size]

  if end > 0 { same_objects(a, b, slots, end - 1) }
}

proof fn same_headers(a: [u8], b: [u8]) {
  require is_framed(a), is_framed(b), a.load_le64(object_size_at) == b.load_le64(object_size_at)
  require a.load_le32(last_generation_at) == b.load_le32(last_generation_at)
  require a.load_le32(touched_at) == b.load_le32(touched_at)
  require a.load_le32(live_count_at) == b.load_le32(live_count_at)
  require a.load_le32(run_count_at) == b.load_le32(run_count_at)
  claim a[..header_size] == b[..header_size]
}

// A pool has only one save.
pub proof fn is_canonical(a: [u8], b: [u8], slots: Slots, runs: Runs) {
  require read(a) is some(save) and save.is_of(slots, runs)
  require read(b) is some(save) and save.is_of(slots, runs)
  claim a == b

  if split(a) is some(x) and split(b) is some(y) {
    same_numbers(x.generations, y.generations)
    same_masks(x.masks, y.masks)
    same_numbers(x.starts, y.starts)
    packed_size_is_product(slots.live, slots.object_size, slots.touched)
    same_objects(x.objects, y.objects, slots, slots.touched)
    prove x.objects == y.objects
    same_headers(a, b)
    prove a[..a.size - checksum_size]
      == a[..header_size] + x.generations + x.masks + x.starts + x.objects
    prove b[..b.size - checksum_size]
      == b[..header_size] + y.generations + y.masks + y.starts + y.objects
  }
}
