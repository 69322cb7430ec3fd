// What the benchmarks share.

// How often a benchmark repeats a thing, to take its median time.
pub const rounds = 21

pub fn median(times: [Duration]) -> Duration { times.sorted()[times.size / 2] }

// A time in microseconds, as a column of a table.
pub fn micros(time: Duration, decimals: Size, width: Size) -> Text {
  (time.float_seconds() * 1e6).to_fixed(decimals).pad_start(width)
}
