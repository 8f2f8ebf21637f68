// Sets of numbered cells, with a bit for each, so that 64 of them are handled at once.

// There's a spare word at each end, so that a shift needn't ask whether it spills over.
pub type Cells { words: List<u64> }

pub fn Cells.new(count: Int) -> Cells {
  Cells { words: List.filled(count.ceil_div(64) + 2, u64(0)) }
}

inline fn word_of(cell: Int) -> Int { (cell >> 6) + 1 }

pub fn Cells.has(self, cell: Int) -> Bool { (@words[word_of(cell)] >> (cell & 63) & 1) != 0 }

// Adds the cells from `first` up to `end`.
pub inline fn Cells.add_run(edit self, first: Int, end: Int) {
  if first >= end { return }
  var bits = u64.max_value() <<% (first & 63)
  for word in word_of(first)..word_of(end - 1) {
    @words[word] |= replace(edit bits, u64.max_value())
  }

  @words[word_of(end - 1)] |= bits & u64.max_value() >> (-end & 63)
}

// The lowest cell and the highest. Returns none if there are none.
pub fn Cells.extremes(self) -> (Int, Int)? {
  low = try @words.find_where(bits => bits != 0)
  high = try @words.find_last_where(bits => bits != 0)
  (64 * (low - 1) + @words[low].trailing_zeros(), 64 * (high - 1) + @words[high].bit_width() - 1)
}

// A set that grows. The words from `first_new` up to `end_new` have all that it has gained since it
// last settled, and only those are spread or passed on.
pub type Flood { pub readonly cells: Cells, first_new: Int, end_new: Int }

pub fn Flood.new(count: Int) -> Flood {
  Flood { cells: Cells.new(count), first_new: Int.max_value(), end_new: 0 }
}

pub fn Flood.is_settled(self) -> Bool { @first_new >= @end_new }

pub fn Flood.settle(edit self) { (@first_new, @end_new) = (Int.max_value(), 0) }

pub fn Flood.add(edit self, cell: Int) { @add_bits(word_of(cell), u64(1) << (cell & 63)) }

inline fn Flood.add_bits(edit self, word: Int, bits: u64) {
  if (bits & ~@cells.words[word]) == 0 { return }
  @cells.words[word] |= bits
  (@first_new, @end_new) = (min(@first_new, word), max(@end_new, word + 1))
}

// Adds what's new in `other`, apart from the cells in `blocked`.
pub fn Flood.add_from(edit self, other: Flood, blocked: Cells) {
  for word in other.first_new..other.end_new {
    @add_bits(word, other.cells.words[word] & ~blocked.words[word])
  }
}

// Adds each cell that's any number of strides up or down from a new one. `blocked` has the lower
// end of each stride that can't be taken. It has to keep the flood a whole stride from both ends.
pub fn Flood.spread(edit self, stride: Int, blocked: Cells) {
  require stride > 0

  (whole_words, shift) = (stride >> 6, stride & 63)
  var word = @first_new
  while word < @end_new {
    free = ~blocked.words[word]
    if whole_words == 0 {
      @add_bits(word, spread_within(@cells.words[word], free, stride))
    }

    leaving = @cells.words[word] & free
    if leaving != 0 {
      @add_bits(word + whole_words, leaving <<% shift)
      @add_bits(word + whole_words + 1, leaving >> 1 >> (63 - shift))
    }

    word += 1
  }

  while word > @first_new {
    word -= 1
    if whole_words == 0 {
      @add_bits(word, spread_within(@cells.words[word], ~blocked.words[word], stride))
    }

    leaving = @cells.words[word]
    if leaving != 0 {
      below = word - whole_words
      @add_bits(below, leaving >> shift & ~blocked.words[below])
      @add_bits(below - 1, leaving <<% 1 <<% (63 - shift) & ~blocked.words[below - 1])
    }
  }
}

// The same inside one word, by leaps that double in length.
inline fn spread_within(bits: u64, free: u64, stride: Int) -> u64 {
  var found = bits, leap = stride, free_leaps = free
  while leap < 64 {
    found |= (found & free_leaps) <<% leap | found >> leap & free_leaps
    free_leaps &= free_leaps >> leap
    leap *= 2
  }

  found
}
