// Times saving and restoring, at several sizes and densities.
import holepool { Pool }
import random
import ./timing { median, micros, rounds }

const object_size = 32

// The median time, in microseconds.
fn time_of<E>(action: fn() fails E) -> Text fails E {
  var times = List<Duration>()
  for _ in 0..rounds {
    start = Clock.monotonic()
    action()
    times.push(Clock.monotonic() - start)
  }

  micros(median(times), decimals: 1, width: 12)
}

// The objects are destroyed in a random order, which scatters the list of runs.
fn measure(slots: Size, touched: Size, survivors: Size) {
  var pool = Pool.with_capacity(slots, object_size), rng = random.new(1)
  var handles = List.filled_by(touched, _ => pool.create())
  rng.shuffle(edit handles)
  for handle in handles[survivors..] { _ = pool.destroy(handle) }

  var buffer = List<u8>()
  saving = time_of(() => pool.save(edit buffer))
  restoring = time_of(() => pool.restore(buffer))
  counts = [slots, touched, survivors, buffer.size].map(n => n.with_commas().pad_start(12))
  Console.print("{counts.join("")}{saving}{restoring}")
}

fn main() {
  Console.print("microseconds, with objects of {object_size} bytes")
  Console.print("       slots     touched        live       bytes        save     restore")
  for slots in [1000, 10_000_000] { measure(slots, 1000, 1000) }
  for slots in [10_000, 1_000_000] {
    for survivors in [slots, slots / 2, slots / 100] { measure(slots, slots, survivors) }
  }
}
