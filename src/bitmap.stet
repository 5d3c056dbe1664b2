// A set of small numbers that finds its lowest member quickly. A summary has a bit for each word
// that isn't zero, so among 4,096 numbers that takes two bit scans.

pub type Bitmap { pub readonly capacity: Size, words: List<u64>, summary: List<u64> }
  claim @words.size == @capacity.ceil_div(64) and @summary.size == @words.size.ceil_div(64)
  claim every at in 0..64 * @summary.size {
    has_bit(@summary[at / 64], at % 64) == (at < @words.size and @words[at] != 0)
  }
  claim every n in @capacity..64 * @words.size { not has_bit(@words[n / 64], n % 64) }

pub spec fn Bitmap.has(self, n: Int) -> Bool {
  0 <= n < @capacity and has_bit(@words[n / 64], n % 64)
}

// Returns an empty set, for the numbers below `capacity`.
pub fn Bitmap.new(capacity: Size) -> Bitmap {
  claim result.capacity == capacity
  claim every n in 0..capacity { not result.has(n) }

  word_count = capacity.ceil_div(64)
  Bitmap {
    capacity,
    words: List.filled(word_count, u64(0)),
    summary: List.filled(word_count.ceil_div(64), u64(0)),
  }
}

pub fn Bitmap.add(edit self, n: Int) {
  require 0 <= n < @capacity
  claim @capacity == old @capacity
  claim every other in 0..@capacity { @has(other) == (other == n or (old self).has(other)) }

  at = n / 64
  @words[at] = with_bit(@words[at], n % 64)
  @summary[at / 64] = with_bit(@summary[at / 64], at % 64)
}

pub fn Bitmap.remove(edit self, n: Int) {
  require 0 <= n < @capacity
  claim @capacity == old @capacity
  claim every other in 0..@capacity { @has(other) == (other != n and (old self).has(other)) }

  at = n / 64
  @words[at] = without_bit(@words[at], n % 64)
  if @words[at] == 0 { @summary[at / 64] = without_bit(@summary[at / 64], at % 64) }
}

pub fn Bitmap.lowest(self) -> Size? {
  claim if result is some(n) { @has(n) }
  claim every n in 0..(result else @capacity) { not @has(n) }

  @scan_from_word(0)
}

// Returns the lowest member that's at least `start`.
pub fn Bitmap.lowest_from(self, start: Size) -> Size? {
  claim if result is some(n) { @has(n) and n >= start }
  claim every n in start..(result else @capacity) { not @has(n) }

  if start >= @capacity { return none }
  own = start / 64
  own_word = without_bits_below(@words[own], start % 64)
  if own_word != 0 { return 64 * own + lowest_bit(own_word) }
  @scan_from_word(own + 1)
}

// Returns the lowest member in the word at `first` or a later one. It's inline so that `lowest`
// pays nothing for masking the summary.
inline fn Bitmap.scan_from_word(self, first: Size) -> Size? {
  for group in first / 64..@summary.size {
    first_bit = if group == first / 64 { first % 64 } else { 0 }
    candidates = without_bits_below(@summary[group], first_bit)
    if candidates != 0 {
      at = 64 * group + lowest_bit(candidates)
      return 64 * at + lowest_bit(@words[at])
    }
  }

  none
}

// Returns what `lowest` would if `skipped` were removed. This has its own scan for speed. Calling
// `lowest` and then `lowest_from` would scan twice at each step while a named mask holds an event
// back, which slows such a run by a fiftieth.
pub fn Bitmap.lowest_except(self, skipped: Int) -> Size? {
  require 0 <= skipped < @capacity
  claim if result is some(n) { @has(n) and n != skipped }
  claim every n in 0..(result else @capacity) { n == skipped or not @has(n) }

  own = skipped / 64
  own_word = without_bit(@words[own], skipped % 64)
  for group, nonzero_words in @summary {
    is_emptied = group == own / 64 and own_word == 0
    candidates = if is_emptied { without_bit(nonzero_words, own % 64) } else { nonzero_words }
    if candidates != 0 {
      at = 64 * group + lowest_bit(candidates)
      return 64 * at + lowest_bit(if at == own { own_word } else { @words[at] })
    }
  }

  none
}

type Bit = Int where 0 <= it < 64

fn with_bit(word: u64, bit: Bit) -> u64 {
  claim result != 0
  claim every other in 0..64 {
    has_bit(result, other) == (other == bit or has_bit(word, other))
  }

  word | (u64(1) << bit)
}

fn without_bit(word: u64, bit: Bit) -> u64 {
  claim if word == 0 { result == 0 }
  claim every other in 0..64 {
    has_bit(result, other) == (other != bit and has_bit(word, other))
  }

  word & ~(u64(1) << bit)
}

fn without_bits_below(word: u64, bit: Bit) -> u64 {
  claim every other in 0..64 {
    has_bit(result, other) == (other >= bit and has_bit(word, other))
  }

  (word >> bit) << bit
}

fn lowest_bit(word: u64) -> Bit {
  require word != 0
  claim has_bit(word, result)
  claim every lower in 0..64 {
    if lower < result { not has_bit(word, lower) }
  }

  word.trailing_zeros()
}
