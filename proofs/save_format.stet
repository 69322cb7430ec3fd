// The terms that save_format.stet's claims use, and then its lemmas.

part of save_format

// The slots that some bytes of a save stand for.
spec fn starts_in(bytes: [u8]) -> List<Slot> {
  opaque

  claim result.size == bytes.size / start_size
  claim every i in 0..result.size { result[i] == bytes.load_le32(i * start_size) }

  range_list(0, bytes.size / start_size).map(i => Slot(bytes.load_le32(i * start_size)))
}

// What a save says, in the words of the pool's own claims.
pub spec fn Save.live(self) -> List<Bool> { layout.flags_in(@masks, @touched) }

spec fn Save.usable(self) -> List<Bool> { usable_of(layout.generations_in(@generations)) }

// Whether it says just what these parts of a pool do, which leaves out only their capacity.
pub spec fn Save.is_of(self, slots: Slots, runs: Runs) -> Bool {
  @object_size == slots.object_size
    and @last_generation == slots.last_generation
    and @live() == slots.live
    and layout.generations_in(@generations) == slots.generations
    and starts_in(@starts) == runs.order
    and are_packed_in(slots, @objects, 0, slots.touched)
}

// The bytes that the live objects before this slot take, if they're packed together.
spec fn packed_size(live: [Bool], object_size: Size, slot: Int) -> Int {
  require 0 <= slot <= live.size
  claim result >= 0

  if slot == 0 { return 0 }
  packed_size(live, object_size, slot - 1) + if live[slot - 1] { object_size } else { 0 }
}

// Whether the live objects before `end` are in these bytes, one after another from `at` on.
spec fn are_packed_in(slots: Slots, bytes: [u8], at: Int, end: Int) -> Bool {
  require end <= slots.touched

  every slot in 0..end {
    if slots.live[slot] {
      appears_at(bytes, slots.bytes_of(slot), at + packed_size(slots.live, slots.object_size, slot))
    }
  }
}

pub spec fn has_checksum(bytes: [u8]) -> Bool {
  end = bytes.size - checksum_size
  end >= 0 and bytes.load_le32(end) == crc.crc32_of(0, bytes[..end])
}

spec fn Save.has_valid_slots(self) -> Bool {
  @last_generation > 0
    and @live_count == @live().count(is_live => is_live)
    and has_none_from(@masks, @touched)
    and every slot in 0..@touched { @has_valid_generation(slot) }
}

spec fn Save.has_valid_generation(self, slot: Int) -> Bool {
  require 0 <= slot < @touched

  generation = layout.generations_in(@generations)[slot]
  if @live()[slot] {
    retired_mark < generation <= @last_generation
  } else {
    generation < @last_generation
  }
}

spec fn Save.has_valid_starts(self) -> Bool { is_list_for(starts_in(@starts), @live(), @usable()) }

// Whether the header is of this version, and accounts for every byte.
spec fn is_framed(bytes: [u8]) -> Bool {
  if bytes.size < header_size { return false }
  touched = bytes.load_le32(touched_at)
  bytes.load_le32(magic_at) == magic
    and bytes.load_le32(version_at) == version
    and bytes.load_le64(object_size_at) <= 1 << 56
    and bytes.size
      == header_size
        + touched * generation_size
        + group_count(touched) * mask_size
        + bytes.load_le32(run_count_at) * start_size
        + bytes.load_le32(live_count_at) * bytes.load_le64(object_size_at)
        + checksum_size
}

proof fn packed_size_is_product(live: [Bool], object_size: Size, slot: Int) {
  require 0 <= slot <= live.size
  claim packed_size(live, object_size, slot) == live[..slot].count(is_live => is_live) * object_size

  if slot > 0 { packed_size_is_product(live, object_size, slot - 1) }
}

proof fn packed_size_grows(live: [Bool], object_size: Size, slot: Int, later: Int) {
  require 0 <= slot <= later <= live.size
  claim packed_size(live, object_size, slot) <= packed_size(live, object_size, later)

  if slot < later { packed_size_grows(live, object_size, slot, later - 1) }
}

// The header says how long a save is.
pub proof fn has_one_length(short: [u8], long: [u8]) {
  claim if short.is_prefix_of(long) and is_framed(short) and is_framed(long) { short == long }
}

pub proof fn shows_change(bytes: [u8], at: Size, byte: u8) {
  require has_checksum(bytes), at < bytes.size
  claim byte == bytes[at] or not has_checksum(bytes.with_item_at(at, byte))

  end = bytes.size - checksum_size
  if at < end { crc.crc32_shows_change(0, bytes[..end], at, byte) }
}

proof fn same_numbers(a: [u8], b: [u8]) {
  require a.size == b.size, a.size % 4 == 0
  require every i in 0..a.size / 4 { a.load_le32(i * 4) == b.load_le32(i * 4) }
  claim a == b
}

proof fn same_bits(a: u64, b: u64) {
  require every bit in 0..64 { has_bit(a, bit) == has_bit(b, bit) }
  claim a == b
}

proof fn same_masks(a: [u8], b: [u8]) {
  require a.size == b.size, a.size % 8 == 0
  require every slot in 0..a.size * 8 { layout.is_set_in(a, slot) == layout.is_set_in(b, slot) }
  claim a == b

  prove every at in 0..a.size { a[at] == b[at] } by {
    group = at / 8
    prove every bit in 0..64 {
      has_bit(a.load_le64(group * 8), bit) == has_bit(b.load_le64(group * 8), bit)
    } by {
      prove layout.is_set_in(a, group * 64 + bit) == layout.is_set_in(b, group * 64 + bit)
    }

    same_bits(a.load_le64(group * 8), b.load_le64(group * 8))
  }
}

proof fn same_objects(a: [u8], b: [u8], slots: Slots, end: Slot) {
  spec size = packed_size(slots.live, slots.object_size, end)

  require end <= slots.touched, are_packed_in(slots, a, 0, end), are_packed_in(slots, b, 0, end)

  claim size <= a.size and size <= b.size and a[..size] == b[..size]

  if end > 0 { same_objects(a, b, slots, end - 1) }
}

proof fn same_headers(a: [u8], b: [u8]) {
  require is_framed(a), is_framed(b), a.load_le64(object_size_at) == b.load_le64(object_size_at)
  require a.load_le32(last_generation_at) == b.load_le32(last_generation_at)
  require a.load_le32(touched_at) == b.load_le32(touched_at)
  require a.load_le32(live_count_at) == b.load_le32(live_count_at)
  require a.load_le32(run_count_at) == b.load_le32(run_count_at)
  claim a[..header_size] == b[..header_size]
}

// A pool has only one save.
pub proof fn is_canonical(a: [u8], b: [u8], slots: Slots, runs: Runs) {
  require read(a) is some(save) and save.is_of(slots, runs)
  require read(b) is some(save) and save.is_of(slots, runs)
  claim a == b

  if split(a) is some(x) and split(b) is some(y) {
    same_numbers(x.generations, y.generations)
    same_masks(x.masks, y.masks)
    same_numbers(x.starts, y.starts)
    packed_size_is_product(slots.live, slots.object_size, slots.touched)
    same_objects(x.objects, y.objects, slots, slots.touched)
    prove x.objects == y.objects
    same_headers(a, b)
    prove a[..a.size - checksum_size]
      == a[..header_size] + x.generations + x.masks + x.starts + x.objects
    prove b[..b.size - checksum_size]
      == b[..header_size] + y.generations + y.masks + y.starts + y.objects
  }
}
