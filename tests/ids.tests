// Gives one stream the handles of another.
import forkstream { Mark }
import ./counter { Counter, NumberReader, Numbers, count_up, numbers }

test "a read with another stream's fork pulls nothing, and moves no mark" {
  var (a, a_reader) = numbers(id: 1)
  var (b, b_reader) = Numbers.new(Counter { next: 100 }, id: 2)
  fork = a.fork(a_reader)
  mark = b.mark(b_reader)
  expect b.next(fork, count_up) fails :wrong_stream
  expect b.pulled_count() == 0 and b.mark_position(mark) == 0
  b.rewind(b_reader, mark)
  expect b.next(b_reader, count_up) == 100
}

test "releasing another stream's fork releases nothing in either" {
  var (a, a_reader) = numbers(id: 1)
  var (b, b_reader) = Numbers.new(Counter { next: 100 }, id: 2)
  fork = a.fork(a_reader)
  _ = b.mark(b_reader)
  expect b.release(fork) fails :wrong_stream
  expect a.handle_count() == 2 and b.handle_count() == 2
  expect a.next(fork, count_up) == 0
}

test "only its own stream calls a fork released" {
  var (a, a_reader) = numbers(id: 1)
  var (b, _) = Numbers.new(Counter { next: 100 }, id: 2)
  fork = a.fork(a_reader)
  a.release(fork)
  expect a.next(fork, count_up) fails :released
  expect b.next(fork, count_up) fails :wrong_stream
}

test "a rewind that could refuse both of its handles gives the reader's reason" {
  var (a, a_reader) = numbers(id: 1)
  var (b, b_reader) = numbers(id: 2)
  fork = a.fork(a_reader)
  mark = a.mark(a_reader)
  a.release(fork)
  a.release_mark(mark)
  expect a.rewind(fork, b.mark(b_reader)) fails :released
  expect a.rewind(b_reader, mark) fails :wrong_stream
  expect a.source.asks == 0
}

// A new stream with its reader marked. The handles of two of these differ only in their stream.
type Marked { stream: Numbers, reader: NumberReader, mark: Mark<Counter, Int> }

fn Marked.new(first: Int, id: Int) -> Marked {
  var (stream, reader) = Numbers.new(Counter { next: first }, id)
  mark = stream.mark(reader)
  Marked { stream, reader, mark }
}

fn Marked.expect_to_refuse(edit self, other: Marked) {
  expect @stream.next(other.reader, count_up) fails :wrong_stream
  expect @stream.next_batch(other.reader, count_up, 2) fails :wrong_stream
  expect @stream.peek(other.reader, count_up) fails :wrong_stream
  expect @stream.fork(other.reader) fails :wrong_stream
  expect @stream.fork_lossy(other.reader) fails :wrong_stream
  expect @stream.catch_up(other.reader) fails :wrong_stream
  expect @stream.release(other.reader) fails :wrong_stream
  expect @stream.mark(other.reader) fails :wrong_stream
  expect @stream.rewind(other.reader, @mark) fails :wrong_stream
  expect @stream.rewind(@reader, other.mark) fails :wrong_stream
  expect @stream.rewind(other.reader, other.mark) fails :wrong_stream
  expect @stream.fork_at(other.mark) fails :wrong_stream
  expect @stream.release_mark(other.mark) fails :wrong_stream
  expect @stream.position(other.reader) fails :wrong_stream
  expect @stream.mark_position(other.mark) fails :wrong_stream
}

fn Marked.expect_untouched(self) {
  expect @stream.source.asks == 0 and @stream.pulled_count() == 0 and @stream.handle_count() == 2
  expect @stream.position(@reader) == 0 and @stream.mark_position(@mark) == 0
}

fn expect_told_apart(a_id: Int, b_id: Int) {
  var a = Marked.new(0, a_id), b = Marked.new(100, b_id)
  a.expect_to_refuse(b)
  b.expect_to_refuse(a)
  a.expect_untouched()
  b.expect_untouched()
  expect a.stream.next(a.reader, count_up) == 0 and b.stream.next(b.reader, count_up) == 100
}

test "0, a negative number and the smallest and largest Int are ids like any other" {
  expect_told_apart(0, -1)
  expect_told_apart(Int.min_value(), Int.max_value())
}

test "every call refuses the handles of a stream with any other id" (a_id: Int, b_id: Int) {
  if a_id != b_id { expect_told_apart(a_id, b_id) }
}

test "a mark from a stream with the same id can't put a reader on an item that has been dropped" {
  var (a, a_reader) = numbers(id: 1)
  var (b, b_reader) = numbers(id: 1)
  mark = a.mark(a_reader)
  _ = b.fork_lossy(b_reader)
  b.set_limit(1)
  for _ in 0..3 { _ = b.next(b_reader, count_up) }
  expect b.rewind(b_reader, mark) fails :behind
  expect b.fork_at(mark) fails :behind
  expect b.next(b_reader, count_up) == 3
}
