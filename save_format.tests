import ./tests/forgery { Forgery }

fn is_read(forgery: Forgery) -> Bool { read(forgery.bytes()) is not none }

test "a true save is read" {
  bytes = Forgery {}.bytes()
  save = try read(bytes)
  expect (save.object_size, save.last_generation, save.touched, save.live_count) == (1, 3, 4, 2)
  expect save.starts == [1, 0, 0, 0] and save.objects == [7, 8]
}

test "a header has to be of this version, and account for every byte" {
  expect not is_read(Forgery { magic: "HOLD" })
  expect not is_read(Forgery { version: 0 }) and not is_read(Forgery { version: 2 })
  expect not is_read(Forgery { objects: [7] }) and not is_read(Forgery { objects: [7, 8, 9] })
  expect not is_read(Forgery { touched: 0xffff_ffff })
  expect not is_read(Forgery { live_count: 0xffff_ffff, object_size: 1 << 56 })

  // In 64 bits, each of these products would wrap to the right number of bytes.
  expect not is_read(Forgery { object_size: (1 << 63) + 1 })
  expect not is_read(Forgery { live_count: 256, object_size: 1 << 56, objects: [] })
}

test "even an empty save needs a last generation and an object size that a pool could have" {
  empty = Forgery { touched: 0, live_count: 0, generations: [], masks: [], starts: [], objects: [] }
  expect is_read(empty) and is_read(Forgery { ..empty, object_size: 1 << 40 })
  expect not is_read(Forgery { ..empty, last_generation: 0 })
  expect not is_read(Forgery { ..empty, object_size: ~u64(0) })
}

test "each generation has to suit its slot" {
  expect not is_read(Forgery { generations: [0, 2, 3, 0] })  // Live and retired.
  expect not is_read(Forgery { generations: [1, 2, 4, 0] })  // Live, and past the last.
  expect not is_read(Forgery { generations: [1, 3, 3, 0] })  // A hole that has none left.
}

test "the live slots have to be touched, and as many as the header says" {
  expect not is_read(Forgery { masks: [0b0101 | (u64(1) << each(4, 63))] })
  expect not is_read(Forgery { masks: [0b1_0101], live_count: 3, objects: [7, 8, 9] })
  expect not is_read(Forgery { live_count: 1, objects: [7] })
}

test "the starts have to be those of the runs that have a hole, each once" {
  wrong: List<List<u32>> = [[], [0], [3], [4], [0xffff_ffff], [1, 1], [1, 3], [2, 1]]
  for starts in wrong { expect not is_read(Forgery { starts }) }

  // One run, whose hole lies between two retired slots.
  buried = Forgery { live_count: 1, generations: [1, 0, 2, 0], masks: [1], objects: [7] }
  expect is_read(buried) and not is_read(Forgery { ..buried, starts: [2] })
}
