// A set of numbers that finds its least one in a few steps, however large that is.
//
// The lowest row has a bit for each number, and each row above has a bit for each word of the row
// below that isn't zero. So only the top row is searched, and a word there covers 16 million
// numbers.
//
// The rows slide forward, to save memory. A call's `floor` says how far they may: no number below
// it is in the set, or will ever be added.

const word_size = 64
const row_count = 4

// `words` starts at the word whose index is `start`. Any word that it doesn't have is zero.
type Row { start: Int = 0, words: Deque<u64> = Deque() }
  claim @start >= 0

pub type BitTree { rows: [Row; row_count] }
  claim every level in 1..row_count { summarizes(@rows[level], @rows[level - 1]) }

pub fn BitTree.new() -> BitTree {
  claim every number: Int { not result.has(number) }

  BitTree { rows: [Row {}, Row {}, Row {}, Row {}] }
}

pub fn BitTree.least(self) -> Int? {
  claim if result is some(least) { @has(least) }
  claim every number: Int {
    if @has(number) { result is some(least) and least <= number }
  }

  var number = try @rows[row_count - 1].first_word_index()
  for level in reverse 0..row_count {
    invariant if level > 0 {
      @rows[level - 1].is_first_word(number)
    } else {
      @rows[0].is_least(number)
    }

    number = @rows[level].least_in_word(number)
  }

  number
}

pub fn BitTree.add(edit self, number: Int, floor: Int) {
  proved require 0 <= floor <= number and @is_from(floor)
  claim every other: Int { @has(other) == (other == number or (old self).has(other)) }

  @slide_to(floor)
  var bit = number
  for level in 0..row_count {
    // The invariants here and in `remove` only make the proofs quicker, for importers too.
    invariant bit >= 0 and is_summarized_but(@rows, level, bit, is_set: true)
    invariant level > 0 or bit == number
    invariant every other: Int {
      @rows[0].has(other) == ((level > 0 and other == number) or (old self).has(other))
    }

    if not @rows[level].add(bit) { return }
    bit /= word_size
  }
}

// Removes a number that's in the set.
pub fn BitTree.remove(edit self, number: Int) {
  proved require @has(number)
  claim every other: Int { @has(other) == (other != number and (old self).has(other)) }

  var bit = number
  for level in 0..row_count {
    invariant is_summarized_but(@rows, level, bit, is_set: false)
    invariant (level > 0 or bit == number) and (level == row_count or @rows[level].has(bit))
    invariant every other: Int {
      @rows[0].has(other) == ((level == 0 or other != number) and (old self).has(other))
    }

    if not @rows[level].remove(bit) { return }
    bit /= word_size
  }
}

// Makes room for numbers that are up to `span` past the floor, wherever that slides to.
pub fn BitTree.reserve(edit self, span: Int) {
  claim @has_numbers_of(old self)

  var word_count = span
  for level in 0..row_count {
    word_count /= word_size
    @rows[level].words.reserve(word_count + 2 - @rows[level].words.size)
  }
}

// Frees the room that isn't in use.
pub fn BitTree.shrink(edit self, floor: Int) {
  proved require floor >= 0 and @is_from(floor)
  claim @has_numbers_of(old self)

  @slide_to(floor)
  for level in 0..row_count { @rows[level].words.shrink_to_fit() }
}

fn BitTree.slide_to(edit self, floor: Int) {
  proved require floor >= 0 and @is_from(floor)
  claim @has_numbers_of(old self)

  var index = floor
  for level in 0..row_count {
    invariant index >= 0 and every at in 0..row_count { @rows[at].has_words_of(old @rows[at]) }
    invariant level == row_count
      or every other: Int { other >= index or not old @rows[level].has(other) }

    proof no_words_below(old @rows[level], index)
    index /= word_size
    if @rows[level].start >= index { return }
    @rows[level].start_at(index)
  }
}

fn Row.first_word_index(self) -> Int? {
  claim if result is some(index) {
    @is_first_word(index)
  } else {
    every index: Int { @word(index) == 0 }
  }

  for at in 0..@words.size {
    if @words[at] != 0 { return @start + at }
  }

  none
}

fn Row.least_in_word(self, index: Int) -> Int {
  proved require @is_first_word(index)
  claim @is_least(result)

  index * word_size + @words[index - @start].trailing_zeros()
}

// Returns whether the number's word was zero.
fn Row.add(edit self, number: Int) -> Bool {
  proved require number >= 0
  spec index = number / word_size

  claim every other: Int { @has(other) == (other == number or (old self).has(other)) }
  claim every other: Int {
    (@word(other) != 0) == (other == index or (old self).word(other) != 0)
  }

  claim result == ((old self).word(index) == 0)

  at = number / word_size - @start
  for _ in @words.size..at + 1 {
    invariant @has_words_of(old self)

    @words.push_back(0)
  }

  word = @words[at]
  @words[at] = word | bit_of(number)
  prove @word(index) == word | bit_of(number) and word == (old self).word(index)
  prove every other: Int { other == index or @word(other) == (old self).word(other) }
  word == 0
}

// Returns whether the number's word is now zero.
fn Row.remove(edit self, number: Int) -> Bool {
  proved require @has(number)
  spec index = number / word_size

  claim every other: Int { @has(other) == (other != number and (old self).has(other)) }
  claim every other: Int { other == index or @word(other) == (old self).word(other) }
  claim (old self).word(index) != 0 and result == (@word(index) == 0)

  at = number / word_size - @start
  word = @words[at] & ~bit_of(number)
  @words[at] = word
  word == 0
}

fn Row.start_at(edit self, index: Int) {
  proved require index >= @start and every other: Int { other >= index or @word(other) == 0 }
  claim @has_words_of(old self)

  for _ in 0..min(index - @start, @words.size) { @words.pop_front() }
  @start = index
}

fn bit_of(number: Int) -> u64 { u64(1) << (number % word_size) }

pub spec fn BitTree.has(self, number: Int) -> Bool {
  opaque
  @rows[0].has(number)
}

pub spec fn BitTree.is_from(self, floor: Int) -> Bool {
  every number: Int { number >= floor or not @has(number) }
}

pub spec fn BitTree.has_numbers_of(self, before: BitTree) -> Bool {
  every number: Int { @has(number) == before.has(number) }
}

spec fn Row.word(self, index: Int) -> u64 {
  if 0 <= index - @start < @words.size { @words.items()[index - @start] } else { 0 }
}

spec fn Row.has(self, number: Int) -> Bool {
  opaque
  number >= 0 and has_bit(@word(number / word_size), number % word_size)
}

spec fn Row.has_words_of(self, before: Row) -> Bool {
  every index: Int { @word(index) == before.word(index) }
}

spec fn Row.is_least(self, number: Int) -> Bool {
  @has(number) and every other: Int { other >= number or not @has(other) }
}

spec fn Row.is_first_word(self, index: Int) -> Bool {
  @word(index) != 0 and every other: Int { other >= index or @word(other) == 0 }
}

// A word that isn't zero has a number, so the words that end before the floor are all zero.
proof fn no_words_below(row: Row, floor: Int) {
  require 0 <= floor <= Int.max_value()
  require every number: Int { number >= floor or not row.has(number) }
  claim every index: Int { index >= floor / word_size or row.word(index) == 0 }

  prove every index in 0..floor / word_size { row.word(index) == 0 } by {
    prove row.word(index) == 0 or row.has(index * word_size + row.word(index).trailing_zeros())
  }
}

spec fn summarizes(above: Row, below: Row) -> Bool {
  every index: Int { above.has(index) == (below.word(index) != 0) }
}

// Whether each row summarizes the one below, apart from one bit that has yet to be made `is_set`.
spec fn is_summarized_but(rows: [Row; row_count], level: Int, bit: Int, is_set: Bool) -> Bool {
  every at in 1..row_count {
    every index: Int {
      (rows[at - 1].word(index) != 0)
        == if at == level and index == bit { is_set } else { rows[at].has(index) }
    }
  }
}
