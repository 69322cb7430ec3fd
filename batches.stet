// Turns masks into lists of slot numbers.
//
// A walk that visited each mask's bits in a loop of its own would mispredict the end of that loop
// once in every group. So it lists a few hundred live slots first, with no branch that depends on
// where they are, and then visits them in one plain loop.

part proofs/batches

import masks as bit_masks { clear_first_set_bit }
import ./slots { Slot, group_size, is_mask_of, is_next_live, is_on }

// A batch is closed once it has this many slots.
pub const batch_size = 512

// How many entries ahead a walk looks, to start loading the bodies that it will need.
pub const lookahead = 96

// The last group may take a batch past its size. Entries past the count can be any number.
const batch_room = batch_size + group_size + lookahead

pub type Batch = [u32; batch_room]
pub type Count = Int where 0 <= it < batch_size + group_size

// In a sparse pool, few groups have more live slots than this.
const few = 4

// For each byte, the positions of its set bits, and then zeros.
const positions: List<[u8; 8]> = List.filled_by(256, byte => {
  var row = [u8(0); 8], count = 0
  for bit in 0..8 {
    if (byte >> bit) & 1 == 1 {
      row[count] = u8(bit)
      count += 1
    }
  }

  row
})

pub inline fn empty_batch() -> Batch { [0; batch_room] }

// Lists the live slots from `first` on, and returns how many it listed. The masks start with that
// slot's group. It stops after the last of them, or after the group that fills the batch.
//
// `is_dense` only affects the speed. It says that many groups have more than a few live slots.
pub simd fn list_live(masks: [u8], first: Slot, is_dense: Bool, edit batch: Batch) -> Count {
  require masks.size >= 8, first - first % group_size + masks.size * 8 <= 1 << 32
  spec live = flags_of(masks, first)
  claim never panics
  claim terminates

  // It lists only live slots, in rising order, and skips none.
  claim lists(batch, result, live, 0, if result > 0 { batch[result - 1] + 1 } else { first + 1 })

  start = first - first % group_size
  opening = masks.load_le64(0) & (~u64(0) <<% (first % group_size))
  list_many(opening, u32(start), 0, edit batch, proof_only(live))
  var count = opening.count_ones()
  for group in 1..masks.size / 8 {
    invariant count < batch_size and lists(batch, count, live, 0, start + group * group_size)

    mask = masks.load_le64(group * 8)
    base = u32(start + group * group_size)
    if is_dense or mask.count_ones() > few {
      list_many(mask, base, count, edit batch, proof_only(live))
    } else {
      list_few(mask, base, count, edit batch, proof_only(live))
    }

    count += mask.count_ones()
    if count >= batch_size { break }
  }

  count
}

// Lists a mask's first few bits, whether or not it has that many.
inline fn list_few(mask: u64, base: u32, at: Int, edit batch: Batch, live: ProofOnly<List<Bool>>) {
  require 0 <= at < batch_size
  proved require mask.count_ones() <= few,
    is_mask_of(mask, live, base),
    lists(batch, at, live, 0, base)
  claim lists(batch, at + mask.count_ones(), live, 0, base + group_size)

  var bits = mask
  for k in 0..few {
    spec count = min(k, mask.count_ones())

    invariant bits.count_ones() == mask.count_ones() - count
    invariant every bit in bits.trailing_zeros()..64 { has_bit(bits, bit) == has_bit(mask, bit) }
    invariant lists(batch, at + count, live, 0, base + bits.trailing_zeros())

    spec earlier = batch
    spec bit = bits.trailing_zeros()
    proof lowest_bit(bits)
    proof if bit < 64 { or_adds(base, u32(bit), 64) }
    batch[at + k] = base | u32(bits.trailing_zeros())
    bits = clear_first_set_bit(bits)
    proof extends(
      earlier,
      at + count,
      0,
      base + bit,
      batch,
      at + count + Int(bit < 64),
      base + bits.trailing_zeros(),
      live,
    )
  }
}

// Lists a mask's bits a byte at a time, with one vector for each.
inline fn list_many(mask: u64, base: u32, at: Int, edit batch: Batch, live: ProofOnly<List<Bool>>) {
  require 0 <= at < batch_size
  proved require is_mask_of(mask, live, base), lists(batch, at, live, 0, base)
  claim lists(batch, at + mask.count_ones(), live, 0, base + group_size)

  var next = at, bases = [base; 8]
  for j in 0..8 {
    invariant next == at + ones_in_low_bytes(mask, j) and next <= at + j * 8
    invariant every k in 0..8 { j == 8 or bases[k] == base + j * 8 }
    invariant lists(batch, next, live, 0, base + j * 8)

    byte = u8.wrap(mask >> (j * 8))
    proof next_byte(mask, j)
    list_byte(byte, bases, next, edit batch, live)
    next += byte.count_ones()

    // This only wraps after the last byte of the last group that a pool can have, and isn't used.
    for k in 0..8 { bases[k] = bases[k] +% 8 }
  }
}

// Each of the bases is the slot of the byte's lowest bit.
inline fn list_byte(
  byte: u8,
  bases: [u32; 8],
  at: Int,
  edit batch: Batch,
  live: ProofOnly<List<Bool>>,
) {
  spec base = bases[0]
  require 0 <= at <= batch_room - 8
  proved require base % 8 == 0, every k in 0..8 { bases[k] == base }
  proved require every slot in base..base + 8 { is_on(live, slot) == has_bit(byte, slot - base) }
  proved require lists(batch, at, live, 0, base)
  claim lists(batch, at + byte.count_ones(), live, 0, base + 8)

  row = positions[Int(byte)]
  proof row_is_right(byte, row)
  var slots = [u32(0); 8]
  for k in 0..8 { slots[k] = bases[k] | u32(row[k]) }
  prove every k in 0..byte.count_ones() { slots[k] == base + row[k] } by {
    or_adds(base, row[k], 8)
  }

  for k in 0..8 { batch[at + k] = slots[k] }
  prove every i in at..at + byte.count_ones() { batch[i] == base + row[i - at] }
  proof extends(old batch, at, 0, base, batch, at + byte.count_ones(), base + 8, live)
}
