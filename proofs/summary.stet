// The terms that summary.stet's claims use, and then its lemmas.

part of summary

spec fn is_pyramid(levels: [List<u64>]) -> Bool {
  1 <= levels.size <= max_levels
    and levels[levels.size - 1].size == 1
    and every level in 1..levels.size { levels[level - 1].size <= levels[level].size * 64 }
}

spec fn is_set(words: [u64], n: Int) -> Bool {
  0 <= n < words.size * 64 and has_bit(words[n / 64], n % 64)
}

spec fn sums_up(above: [u64], below: [u64]) -> Bool {
  every n in 0..above.size * 64 { is_set(above, n) == (n < below.size and below[n] != 0) }
}

pub spec fn Summary.has(self, n: Int) -> Bool { is_set(@levels[0], n) }

// It can hold the numbers below this.
pub spec fn Summary.room(self) -> Int { @levels[0].size * 64 }

spec fn is_clear_from(words: [u64], from: Int) -> Bool {
  0 <= from <= words.size * 64 and every n in from..words.size * 64 { not is_set(words, n) }
}

spec fn is_zero_from(words: [u64], from: Int) -> Bool {
  0 <= from <= words.size and every at in from..words.size { words[at] == 0 }
}

// The bit that stands for a number in a level.
spec fn bit_for(n: Int, level: Int) -> Int {
  if level <= 0 { n } else { bit_for(n, level - 1) / 64 }
}

// Whether a level's bit stands only for numbers from `from` on, with no member in between.
spec fn Summary.passes_no_member(self, from: Int, level: Int, at: Int) -> Bool {
  require 0 <= level < @levels.size

  bit_for(from, level) + min(level, 1) <= at and every n in from..@room() {
    if @has(n) {
      bit_for(n, level) >= at and is_set(@levels[level], bit_for(n, level))
    }
  }
}

proof fn clear_words_are_zero(words: [u64], from: Int) {
  require is_clear_from(words, from)
  claim is_zero_from(words, (from + 63) / 64)
}

proof fn shows_in_every_level(summary: Summary, n: Int, level: Int) {
  require summary.has(n), 0 <= level < summary.levels.size
  claim is_set(summary.levels[level], bit_for(n, level))

  if level > 0 { shows_in_every_level(summary, n, level - 1) }
}
