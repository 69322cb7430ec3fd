// These lie at the edges of the words of every level.
const edges = [0, 1, 63, 64, 4095, 4096, 262_143, 262_144, (1 << 24) - 1, 1 << 24, max_room - 1]

test "the largest summary finds its next member across every level" {
  var summary = Summary(max_room)
  for low in edges {
    for high in edges.filter(n => n > low) {
      for n in [low, high] { summary.set(n, true) }
      expect summary.first_from(0) == low and summary.first_from(low + 1) == high
      expect summary.first_from(high) == high and summary.first_from(high + 1) is none
      summary.set(low, false)
      expect summary.first_from(0) == high
      summary.set(high, false)
      expect summary.first_from(0) is none
    }
  }
}

test "a summary has only the levels that it needs" {
  expect [0, 64, 65, 4096, 4097, max_room].map(room => Summary(room).levels.size)
    == [1, 1, 2, 2, 3, 5]
}

test "clearing a summary leaves nothing in any level" {
  var summary = Summary(max_room)
  for last in edges {
    for n in edges.filter(n => n <= last) { summary.set(n, true) }
    summary.clear(last + 1)
    expect edges.all(n => summary.first_from(n) is none)
  }
}
