// Uses up all 2^32 - 1 generations of a slot, which takes about a minute.
import holepool { Pool }

fn main() {
  var pool = Pool.with_capacity(2, 16)
  first = pool.create()
  var handle = first, uses = 0
  while handle.slot == 0 {
    if not pool.destroy(handle) { panic("a live object was refused") }
    uses += 1
    handle = pool.create()
    if pool.has(first) { panic("a stale handle came back to life") }
  }

  if uses != 0xffff_ffff or pool.retired != 1 { panic("the slot was left after {uses} uses") }
  Console.print("the slot was retired after {uses.with_commas()} uses")
}
