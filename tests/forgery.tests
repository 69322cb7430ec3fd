// Writes saves from the table in docs/saves.md, with a right checksum whatever they say.

import crc

// As it stands this is a true save, of a live slot, a hole, a live slot and a retired one.
pub data Forgery {
  magic: Text = "HOLE",
  version: u32 = 1,
  object_size: u64 = 1,
  last_generation: u32 = 3,
  touched: u32 = 4,
  live_count: u32 = 2,
  generations: List<u32> = [1, 2, 3, 0],
  masks: List<u64> = [0b0101],
  starts: List<u32> = [1],
  objects: List<u8> = [7, 8],
}

pub fn Forgery.bytes(self) -> List<u8> {
  var out = copy @magic.bytes
  out.put_le32(@version)
  out.put_le64(@object_size)
  for field in [@last_generation, @touched, @live_count, u32(@starts.size)] { out.put_le32(field) }
  for generation in @generations { out.put_le32(generation) }
  for mask in @masks { out.put_le64(mask) }
  for start in @starts { out.put_le32(start) }
  out.extend(@objects)
  out.put_le32(crc.crc32(0, out))
  out
}
