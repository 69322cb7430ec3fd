// A program that uses the package. Missiles chase drones, and each keeps its target's handle in its
// own bytes. Two of them chase the same drone, whose slot is reused before the second one arrives.
import holepool { Handle, Pool }

// An object's layout. A drone has no target, so its other bytes stay 0.
const name_at = 0  // One letter.
const distance_at = 4
const target_at = 8
const object_size = 16

fn add_drone(edit sky: Pool, name: u8) -> Handle {
  handle = sky.create()
  edit bytes = sky.get(handle) else panic("it was just created")
  bytes[name_at] = name
  handle
}

fn launch(edit sky: Pool, name: u8, target: Handle, distance: u32) {
  handle = sky.create()
  edit bytes = sky.get(handle) else panic("it was just created")
  bytes[name_at] = name
  bytes.store_le32(distance_at, distance)
  bytes.store_le64(target_at, target.bits())
}

// A hit destroys two objects, so this walks with a cursor.
fn move_missiles(edit sky: Pool) {
  var cursor = sky.cursor()
  while sky.next(edit cursor) is some(handle) {
    edit bytes = sky.get(handle) else panic("a cursor returns live objects")
    if bytes.load_le64(target_at) == 0 { continue }
    distance = bytes.load_le32(distance_at) - 1
    bytes.store_le32(distance_at, distance)
    if distance > 0 { continue }

    name = Char(bytes[name_at])
    target = Handle.from_bits(bytes.load_le64(target_at))
    _ = sky.destroy(handle)
    Console.print(if sky.destroy(target) { "{name} hits" } else { "{name} finds its target gone" })
  }
}

// Prints a letter for each object, and a dot for each empty slot.
fn draw(sky: Pool) {
  var row = List.filled(sky.capacity(), u8('.'))
  sky.each((handle, bytes) => { row[handle.slot] = bytes[name_at] })
  Console.print("[{row.utf8_lossy()}]")
}

fn main() {
  var sky = Pool.with_capacity(8, object_size)
  a = add_drone(edit sky, 'A')
  _ = add_drone(edit sky, 'B')
  launch(edit sky, 'x', a, 1)
  launch(edit sky, 'y', a, 2)
  draw(sky)

  move_missiles(edit sky)
  draw(sky)

  // C gets A's slot, but not A's pursuer.
  _ = add_drone(edit sky, 'C')
  draw(sky)

  move_missiles(edit sky)
  draw(sky)
}
