// A flag for each row, packed so that 64 rows can be read or set at once.

// Bit i of word k is the flag of row 64 * k + i. Those past the last word aren't set.
pub type Flags { words: List<u64> }

pub fn Flags.new() -> Flags {
  claim every row: Int { not result.has(row) }

  Flags { words: [] }
}

// Sets the flags of the rows in `start..end`.
pub fn Flags.set(edit self, start: Size, end: Size) {
  claim every row: Int { @has(row) == ((old self).has(row) or start <= row < end) }

  end_word = (end + 63) / 64
  if @words.size < end_word { @words.grow_to(end_word, 0) }
  for at in start / 64..end_word {
    invariant every row: Int {
      @has(row) == ((old self).has(row) or start <= row < min(end, 64 * at))
    }

    @words[at] = with_bits(@words[at], start - 64 * at, end - 64 * at)
  }
}

// The flags of the 64 rows from `row` on, with the first in the lowest bit.
pub inline fn Flags.word_from(self, row: Int) -> u64 {
  require row >= 0
  claim every i in 0..64 { has_bit(result, i) == @has(row + i) }

  joined(@word(row / 64), @word(row / 64 + 1), row % 64)
}

// Returns the row after the last in `start..end` whose flag is set, or `start` if none is.
pub inline fn Flags.after_last(self, start: Size, end: Int) -> Int {
  claim result == start or (start < result <= end and @has(result - 1))
  claim every row in result..end { not @has(row) }

  var stop = min(end, 64 * @words.size)
  while stop > start {
    at = (stop - 1) / 64
    width = width_below(@words[at], stop - 64 * at)
    if width > 0 { return max(start, 64 * at + width) }
    stop = 64 * at
  }

  start
}

fn Flags.word(self, at: Int) -> u64 { @words.get(at) else 0 }

pub spec fn Flags.has(self, row: Int) -> Bool { row >= 0 and has_bit(@word(row / 64), row % 64) }

// A word with just the bits below `count` set.
inline fn low_bits(count: Int) -> u64 {
  claim every i in 0..64 { has_bit(result, i) == (i < count) }

  if count >= 64 { u64.max_value() } else if count <= 0 { 0 } else { (u64(1) << count) - 1 }
}

// Sets the bits in `start..end`, which may reach outside the word.
pub inline fn with_bits(word: u64, start: Int, end: Int) -> u64 {
  claim every i in 0..64 { has_bit(result, i) == (has_bit(word, i) or start <= i < end) }

  word | (low_bits(end) & ~low_bits(start))
}

// The bits that are set in either word.
pub inline fn either(a: u64, b: u64) -> u64 {
  claim every i in 0..64 { has_bit(result, i) == (has_bit(a, i) or has_bit(b, i)) }

  a | b
}

// The position after the highest set bit below `count`, or 0 if there's none.
inline fn width_below(word: u64, count: Int) -> Int {
  claim result == 0 or (0 < result <= min(count, 64) and has_bit(word, result - 1))
  claim every i in 0..64 {
    if result <= i < count { not has_bit(word, i) }
  }

  64 - (word & low_bits(count)).leading_zeros()
}

// The position of the lowest bit that isn't set, or 64 if they all are.
pub inline fn first_unset(word: u64) -> Int {
  claim 0 <= result <= 64 and not has_bit(word, result)
  claim every i in 0..64 {
    if i < result { has_bit(word, i) }
  }

  (~word).trailing_zeros()
}

// The 64 bits from bit `shift` on, of two words side by side.
inline fn joined(low: u64, high: u64, shift: Int) -> u64 {
  require 0 <= shift < 64
  claim every i in 0..64 {
    has_bit(result, i) == (has_bit(low, shift + i) or has_bit(high, shift + i - 64))
  }

  if shift == 0 { low } else { (low >> shift) | (high <<% (64 - shift)) }
}

// Stretches each set bit toward the higher ones, into a run of this length.
pub inline fn stretched(word: u64, length: Int) -> u64 {
  require length >= 1
  claim every i in 0..64 {
    has_bit(result, i) == any j in i + 1 - length..=i { has_bit(word, j) }
  }

  var runs = word, done = 1
  while done < min(length, 64) {
    invariant every i in 0..64 {
      has_bit(runs, i) == any j in i + 1 - done..=i { has_bit(word, j) }
    }

    step = min(done, min(length, 64) - done)
    runs = with_copy(runs, step)
    done += step
  }

  runs
}

// Adds a copy of the word's bits, `shift` positions higher.
inline fn with_copy(word: u64, shift: Int) -> u64 {
  require 0 <= shift < 64
  claim every i in 0..64 {
    has_bit(result, i) == (has_bit(word, i) or has_bit(word, i - shift))
  }

  word | (word <<% shift)
}
