// A set of numbers that finds its next member from anywhere, without a search.
//
// Its lowest level has a bit for each number. Each level above has a bit for each word of the one
// below, which is set if that word isn't 0. The top level is one word.

part proofs/summary

// Enough for the groups of the largest pool.
const max_levels = 5
const max_room = 1 << 26

pub type Summary { levels: List<List<u64>> }
  claim is_pyramid(@levels)
  claim every level in 1..@levels.size { sums_up(@levels[level], @levels[level - 1]) }

pub fn Summary.new(room: Size) -> Summary {
  require room <= max_room
  claim result.room() >= room
  claim every n in 0..result.room() { not result.has(n) }

  var levels = List<List<u64>>(), bits = room
  for level in 0..max_levels {
    invariant levels.size == level and bits <= 1 << (30 - 6 * level)

    bits = max((bits + 63) / 64, 1)
    levels.push(List.filled(bits, u64(0)))
    if bits == 1 { break }
  }

  Summary { levels }
}

// Adds a number, or removes it.
pub fn Summary.set(edit self, number: Size, is_member: Bool) {
  proved require number < @room()
  claim never panics
  claim terminates
  claim @room() == (old self).room()
  claim every n in 0..@room() {
    @has(n) == if n == number { is_member } else { (old self).has(n) }
  }

  var at = number, is_on = is_member
  for level in 0..@levels.size {
    // The levels below this one have been mended, and this one is wrong in at most one bit.
    invariant every k in 1..level { sums_up(@levels[k], @levels[k - 1]) }
    invariant if level == 0 {
      at == number and is_on == is_member
    } else {
      0 <= at < @levels[level - 1].size
        and is_on == (@levels[level - 1][at] != 0)
        and @levels[level - 1] == (old @levels)[level - 1].with_item_at(at, @levels[level - 1][at])
    }

    invariant if level > 0 {
      every n in 0..@levels[0].size * 64 {
        is_set(@levels[0], n) == if n == number { is_member } else { is_set((old @levels)[0], n) }
      }
    }

    is_on = set_bit(edit @levels[level], at, is_on) != 0
    at /= 64
  }
}

// Removes every member. They have to be below `end`, so that only those words need to be written.
pub fn Summary.clear(edit self, end: Size) {
  proved require end <= @room(), every n in end..@room() { not @has(n) }
  claim never panics
  claim @room() == (old self).room()
  claim every n in 0..@room() { not @has(n) }

  var words = end
  for level in 0..@levels.size {
    invariant every k in 0..level { is_zero_from(@levels[k], 0) }
    invariant if level < @levels.size { is_clear_from(@levels[level], words) }

    proof clear_words_are_zero(@levels[level], words)
    words = (words + 63) / 64
    @levels[level][..words].fill(0)
  }
}

// Returns the word that the bit is in.
inline fn set_bit(edit words: [u64], at: Size, is_on: Bool) -> u64 {
  require at < words.size * 64
  claim words == (old words).with_item_at(at / 64, result)
  claim every n in 0..words.size * 64 {
    is_set(words, n) == if n == at { is_on } else { is_set(old words, n) }
  }

  word = with_bit(words[at / 64], at % 64, is_on)
  words[at / 64] = word
  word
}

pub inline fn with_bit(word: u64, bit: Int, is_on: Bool) -> u64 {
  require 0 <= bit < 64
  claim every k in 0..64 {
    has_bit(result, k) == if k == bit { is_on } else { has_bit(word, k) }
  }

  if is_on { word | (u64(1) << bit) } else { word & ~(u64(1) << bit) }
}

// The least member that's at least `from`.
pub fn Summary.first_from(self, from: Size) -> Size? {
  claim never panics
  claim terminates
  claim if result is some(found) { found >= from and @has(found) }
  claim every n in from..(result else @room()) { not @has(n) }

  // Climb until a word has a bit that's ahead.
  var level = 0, at = from
  loop {
    decreases @levels.size - level
    invariant 0 <= level < @levels.size and @passes_no_member(from, level, at)

    bit = first_bit_from(try @levels[level].get(at / 64), at % 64)
    if bit < 64 {
      at = at / 64 * 64 + bit
      break
    }

    if level + 1 == @levels.size { return none }
    (level, at) = (level + 1, at / 64 + 1)
  }

  // Follow the lowest bits back down.
  while level > 0 {
    invariant 0 <= level < @levels.size and @passes_no_member(from, level, at)
    invariant is_set(@levels[level], at)

    level -= 1
    prove every n in from..@room() {
      if @has(n) { is_set(@levels[level], bit_for(n, level)) }
    } by {
      shows_in_every_level(self, n, level)
    }

    at = at * 64 + first_bit_from(@levels[level][at], 0)
  }

  at
}

// The lowest set bit from this one on, or 64 if there's none.
pub inline fn first_bit_from(word: u64, from: Int) -> Int {
  require 0 <= from < 64
  claim from <= result <= 64
  claim if result < 64 { has_bit(word, result) } else { from > 0 or word == 0 }
  claim every k in 0..64 {
    if from <= k < result { not has_bit(word, k) }
  }

  (word & (~u64(0) <<% from)).trailing_zeros()
}
