// Puts a limit on the buffer.
import forkstream { Reader, Stream }

// Gives 0, 1, 2 and so on, up to `size` if it has one, and counts how often it's asked.
data Counter { size: Int? = none, given: Int = 0, asks: Int = 0 }

type Numbers = Stream<Counter, Int>

fn count_up(edit counter: Counter) -> Int? {
  counter.asks += 1
  if counter.size == counter.given { return none }
  counter.given += 1
  counter.given - 1
}

fn limited(limit: Int?, size: Int? = none) -> (Numbers, Reader<Counter, Int>) {
  var (stream, reader) = Numbers.new(Counter { size }, id: 1)
  stream.set_limit(limit)
  (stream, reader)
}

fn expect_reads(edit stream: Numbers, reader: Reader<Counter, Int>, first: Int, last: Int) {
  for number in first..=last { expect stream.next(reader, count_up) == number }
}

test "a stream starts with no limit, and one can be set, changed and removed" {
  var (stream, _) = Numbers.new(Counter {}, id: 1)
  expect stream.limit() is none
  for limit in [some(1), some(Int.max_value()), none] {
    stream.set_limit(limit)
    expect stream.limit() == limit
  }
}

test "a full stream refuses a read without asking the source, until its earliest handles move" {
  var (stream, reader) = limited(3)
  slow = stream.fork(reader)
  mark = stream.mark(reader)
  expect_reads(edit stream, reader, 0, 2)
  expect stream.next(reader, count_up) fails :full
  expect stream.source.asks == 3
  stream.release_mark(mark)
  expect stream.next(reader, count_up) fails :full
  expect stream.next(slow, count_up) == 0 and stream.next(reader, count_up) == 3
}

test "a peek past the limit is refused, until the stream knows that its source has ended" {
  var (stream, reader) = limited(3, size: 2)
  for distance in [3, Int.max_value()] {
    expect stream.peek(reader, count_up, distance) fails :full
  }

  expect stream.source.asks == 0
  for distance in [2, 3, Int.max_value()] { expect stream.peek(reader, count_up, distance) is none }
  expect stream.next(reader, count_up) == 0
}

test "the largest limit and the largest distance don't overflow" {
  var (stream, reader) = limited(Int.max_value(), size: 5)
  _ = stream.mark(reader)
  expect_reads(edit stream, reader, 0, 1)
  for less in 0..=2 {
    expect stream.peek(reader, count_up, Int.max_value() - less) fails :full
  }

  expect stream.peek(reader, count_up, Int.max_value() - 3) is none
}

test "a limit can't be below what a handle can reach" {
  var (stream, reader) = limited(5)
  expect stream.peek(reader, count_up, 2) == 2
  expect stream.set_limit(2) fails :full
  expect stream.limit() == 5 and stream.buffered_count() == 3
  stream.set_limit(3)
  expect_reads(edit stream, reader, 0, 9)
}
