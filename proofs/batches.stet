// The terms that batches.stet's claims use, and then its lemmas.

part of batches

// Whether a batch starts with just the live slots in from..to, in rising order.
pub spec fn lists(batch: Batch, count: Int, live: [Bool], from: Int, to: Int) -> Bool {
  0 <= count <= batch_room
    and (every i in 0..count { from <= batch[i] < to and is_on(live, batch[i]) })
    and (every j in 0..count {
      every i in 0..j { batch[i] < batch[j] }
    })
    and every slot in from..to {
      if is_on(live, slot) {
        any i in 0..count { batch[i] == slot }
      }
    }
}

// Whether a slot's bit is set in masks that start with the group of `first`, and it's not before
// that.
pub spec fn is_in_masks(masks: [u8], first: Slot, slot: Int) -> Bool {
  at = (slot / group_size - first / group_size) * 8
  first <= slot and at + 8 <= masks.size and has_bit(masks.load_le64(at), slot % group_size)
}

pub spec fn flags_of(masks: [u8], first: Slot) -> [Bool] {
  opaque

  claim result.size == 1 << 32
  claim every slot in 0..result.size { result[slot] == is_in_masks(masks, first, slot) }

  range_list(0, 1 << 32).map(slot => is_in_masks(masks, first, slot))
}

// A batch that listed the slots in first..from has had those in from..to added to it.
pub proof fn extends(
  earlier: Batch,
  at: Int,
  first: Int,
  from: Int,
  batch: Batch,
  count: Int,
  to: Int,
  live: [Bool],
) {
  require lists(earlier, at, live, first, from), at <= count <= batch_room, first <= from <= to
  require every i in 0..at { batch[i] == earlier[i] }
  require every i in at..count { from <= batch[i] < to and is_on(live, batch[i]) }
  require every j in at..count {
    every i in at..j { batch[i] < batch[j] }
  }

  require every slot in from..to {
    if is_on(live, slot) {
      any i in at..count { batch[i] == slot }
    }
  }

  claim lists(batch, count, live, first, to)
}

// The build works this out, so that a proof can rely on the table.
const are_positions_right: Bool = check_positions(positions)

fn check_positions(table: [[u8; 8]]) -> Bool {
  table.size == 256 and every byte in 0..256 { is_row_for(u8(byte), table[byte]) }
}

fn is_row_for(byte: u8, row: [u8; 8]) -> Bool {
  count = byte.count_ones()
  (every k in 0..count { row[k] < 8 and (byte >> row[k]) & 1 == 1 })
    and (every k in 0..count {
      every j in 0..k { row[j] < row[k] }
    })
    and every bit in 0..8 {
      (byte >> bit) & 1 == 0 or any k in 0..count { row[k] == bit }
    }
}

proof fn row_is_right(byte: u8, row: [u8; 8]) {
  spec count = byte.count_ones()

  require row == positions[Int(byte)]

  claim count <= 8
  claim every k in 0..count { row[k] < 8 and has_bit(byte, row[k]) }
  claim every k in 0..count {
    every j in 0..k { row[j] < row[k] }
  }

  claim every bit in 0..8 {
    if has_bit(byte, bit) {
      any k in 0..count { row[k] == bit }
    }
  }

  prove are_positions_right
  prove is_row_for(byte, row)
}

proof fn or_adds(base: u32, low: u32, step: Int) {
  require step == 8 or step == 64, base % step == 0, low < step
  claim base | low == base + low
}

proof fn lowest_bit(bits: u64) {
  spec bit = bits.trailing_zeros()
  spec rest = clear_first_set_bit(bits)
  claim (bit < 64) == (bits.count_ones() > 0)
  claim rest.count_ones() == max(bits.count_ones() - 1, 0) by bits
  claim if bit < 64 {
    has_bit(bits, bit) and bit < rest.trailing_zeros()
  } else {
    rest.trailing_zeros() == 64
  }

  claim every k in 0..64 {
    if bit < k < rest.trailing_zeros() { not has_bit(bits, k) }
  }

  claim every k in 0..64 {
    if bit < k { has_bit(rest, k) == has_bit(bits, k) }
  }
}

spec fn ones_in_low_bytes(mask: u64, bytes: Int) -> Int {
  require 0 <= bytes <= 8

  if bytes == 8 { mask.count_ones() } else { (mask & ~(~u64(0) <<% (bytes * 8))).count_ones() }
}

proof fn next_byte(mask: u64, j: Int) {
  require 0 <= j < 8

  spec byte = u8.wrap(mask >> (j * 8))
  claim ones_in_low_bytes(mask, j + 1) == ones_in_low_bytes(mask, j) + byte.count_ones()

  claim every k in 0..8 { has_bit(byte, k) == has_bit(mask, j * 8 + k) }
}

// Where a walk has got to when it's about to visit a batch's entry.
pub spec fn done_before(batch: Batch, i: Int, from: Int) -> Int {
  if 0 < i <= batch_room { batch[i - 1] + 1 } else { from }
}

// Each entry is the first live slot after the one before it.
pub proof fn read_in_order(batch: Batch, count: Count, live: [Bool], from: Int) {
  require count > 0, from >= 0, lists(batch, count, live, from, batch[count - 1] + 1)
  claim every i in 0..count {
    batch[i] < live.size and is_next_live(live, done_before(batch, i, from), batch[i])
  }
}
