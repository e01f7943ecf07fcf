// A set of numbers that finds its least one in a few steps, however large that is.
//
// The lowest row has a bit for each number, and each row above has a bit for each word of the row
// below that isn't zero. So only the top row is searched, and a word there covers 16 million
// numbers.
//
// The rows slide forward, to save memory. A call's `floor` says how far they may: no number below
// it is in the set, or will ever be added.

import hint

const word_size = 64
const row_count = 4

// `words` starts at the word whose index is `start`. Any word that it doesn't have is zero.
type Row { start: Int = 0, words: Deque<u64> = Deque() }

pub type BitTree { rows: [Row; row_count] }

pub fn BitTree.new() -> BitTree { BitTree { rows: [Row {}, Row {}, Row {}, Row {}] } }

pub fn BitTree.least(self) -> Int? {
  var number = try @rows[row_count - 1].first_word_index()
  for level in reverse 0..row_count { number = @rows[level].least_in_word(number) }
  number
}

pub fn BitTree.add(edit self, number: Int, floor: Int) {
  @slide_to(floor)
  var bit = number
  for level in 0..row_count {
    if not @rows[level].add(bit) { return }
    bit /= word_size
  }
}

// Removes a number that's in the set.
pub fn BitTree.remove(edit self, number: Int) {
  var bit = number
  for level in 0..row_count {
    if not @rows[level].remove(bit) { return }
    bit /= word_size
  }
}

// Makes room for numbers that are up to `span` past the floor, wherever that slides to.
pub fn BitTree.reserve(edit self, span: Int) {
  hint.no_inline()
  var word_count = span
  for level in 0..row_count {
    word_count /= word_size
    @rows[level].words.reserve(word_count + 2 - @rows[level].words.size)
  }
}

// Frees the room that isn't in use.
pub fn BitTree.shrink(edit self, floor: Int) {
  hint.no_inline()
  @slide_to(floor)
  for level in 0..row_count { @rows[level].words.shrink_to_fit() }
}

fn BitTree.slide_to(edit self, floor: Int) {
  var index = floor
  for level in 0..row_count {
    index /= word_size
    if @rows[level].start >= index { return }
    @rows[level].start_at(index)
  }
}

fn Row.first_word_index(self) -> Int? {
  for at in 0..@words.size {
    if @words[at] != 0 { return @start + at }
  }

  none
}

fn Row.least_in_word(self, index: Int) -> Int {
  index * word_size + @words[index - @start].trailing_zeros()
}

// Returns whether the number's word was zero.
fn Row.add(edit self, number: Int) -> Bool {
  at = number / word_size - @start
  for _ in @words.size..=at { @words.push_back(0) }
  word = @words[at]
  @words[at] = word | bit_of(number)
  word == 0
}

// Returns whether the number's word is now zero.
fn Row.remove(edit self, number: Int) -> Bool {
  at = number / word_size - @start
  word = @words[at] & ~bit_of(number)
  @words[at] = word
  word == 0
}

fn Row.start_at(edit self, index: Int) {
  for _ in 0..min(index - @start, @words.size) { @words.pop_front() }
  @start = index
}

fn bit_of(number: Int) -> u64 { u64(1) << (number % word_size) }
