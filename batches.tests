fn plain_list_live(masks: [u64], first: Slot) -> List<u32> {
  var found = List<u32>()
  for group, mask in masks {
    for bit in 0..64 {
      slot = (first / 64 + group) * 64 + bit
      if slot >= first and (mask >> bit) & 1 == 1 { found.push(u32(slot)) }
    }

    if found.size >= batch_size { break }
  }

  found
}

fn compare(masks: [u64], first: Slot) {
  var bytes = List<u8>()
  for mask in masks { bytes.put_le64(mask) }
  for is_dense in [false, true] {
    var batch = empty_batch()
    count = list_live(bytes, first, is_dense, edit batch)
    expect batch[..count] == plain_list_live(masks, first)
  }
}

test "it lists what a plain loop does" (opening: u64, masks: List<u64>, first: u16) {
  compare([opening].list() + masks, first)
}

test "it lists any number of bits, anywhere in a group" {
  for count in 0..=64 {
    low = if count == 0 { u64(0) } else { ~u64(0) >> (64 - count) }
    compare(List.filled_by(8, group => low.rotate_left(group * 9)), 0)
  }
}

test "it lists every byte" {
  for byte in 0..256 { compare([u64(byte) * 0x0101_0101_0101_0101; 2], 64) }
}

test "a batch has room for a whole group after it's nearly full" {
  compare(List.filled(batch_size / 64 + 2, ~u64(0)), each(0, 1, 63))
}

test "it lists the last slots that a pool can have" {
  compare([~u64(0), each(u64(0), 1 << 62, ~u64(0) >> 1)], 0xffff_ff80)
}
