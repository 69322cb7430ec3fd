// Times clearing, beside a walk that destroys every object.
import holepool { Pool }
import ./timing { median, micros, rounds }

const object_size = 32

// The median time to empty a pool, in microseconds. Each round fills it again first. A worn
// pool's slots are all retired by that, so it takes a new pool each time.
fn time_of(slots: Size, objects: Size, is_worn: Bool, empty: fn(edit Pool)) -> Text {
  var pool = Pool.with_capacity(slots, object_size), times = List<Duration>()
  for _ in 0..rounds {
    if is_worn {
      pool = Pool.with_capacity(slots, object_size, last_generation: 1)
    }

    for _ in 0..objects { _ = pool.create() }
    start = Clock.monotonic()
    empty(edit pool)
    times.push(Clock.monotonic() - start)
  }

  micros(median(times), decimals: 0, width: 12)
}

fn measure(slots: Size, objects: Size) {
  clearing = time_of(slots, objects, is_worn: false, (edit pool) => pool.clear())
  retiring = time_of(slots, objects, is_worn: true, (edit pool) => pool.clear())
  walking =
    time_of(slots, objects, is_worn: false, (edit pool) => pool.retain((_, edit _) => false))
  counts = [slots, objects].map(n => n.with_commas().pad_start(12))
  Console.print("{counts.join("")}{clearing}{retiring}{walking}")
}

fn main() {
  Console.print("microseconds, with objects of {object_size} bytes")
  Console.print("       slots     touched       clear  clear worn      retain")
  for slots in [1000, 10_000_000] { measure(slots, 1000) }
  for slots in [10_000, 1_000_000] { measure(slots, slots) }
}
