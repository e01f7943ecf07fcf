// Puts a limit on the buffer.
import ./counter { Counter, Jammed, NumberReader, Numbers, count_up, numbers }

fn expect_reads(edit stream: Numbers, reader: NumberReader, first: Int, last: Int) {
  for number in first..=last { expect stream.next(reader, count_up) == number }
}

test "a stream starts with no limit, and one can be set, changed and removed" {
  var (stream, _) = Numbers.new(Counter {}, id: 1)
  expect stream.limit() is none
  for limit in [some(1), some(Int.max_value()), none] {
    stream.set_limit(limit)
    expect stream.limit() == limit
  }
}

test "a full stream refuses a read without asking the source, until its earliest handles move" {
  var (stream, reader) = numbers(limit: 3)
  slow = stream.fork(reader)
  mark = stream.mark(reader)
  expect_reads(edit stream, reader, 0, 2)
  expect stream.next(reader, count_up) fails :full
  expect stream.source.asks == 3
  expect stream.blockers() == [:reader(slow), :mark(mark)]
  [_, :mark(listed)] = stream.blockers() else panic("the second is a mark")
  stream.release_mark(listed)
  expect stream.mark_position(mark) fails :released
  expect stream.next(reader, count_up) fails :full
  expect stream.next(slow, count_up) == 0 and stream.next(reader, count_up) == 3
}

test "a peek past the limit is refused, until the stream knows that its source has ended" {
  var (stream, reader) = numbers(limit: 3, ends_at: 2)
  for distance in [3, Int.max_value()] {
    expect stream.peek(reader, count_up, distance) fails :full
  }

  expect stream.source.asks == 0
  for distance in [2, 3, Int.max_value()] { expect stream.peek(reader, count_up, distance) is none }
  expect stream.next(reader, count_up) == 0
}

test "the largest limit and the largest distance don't overflow" {
  var (stream, reader) = numbers(limit: Int.max_value(), ends_at: 5)
  _ = stream.mark(reader)
  expect_reads(edit stream, reader, 0, 1)
  for less in 0..=2 {
    expect stream.peek(reader, count_up, Int.max_value() - less) fails :full
  }

  expect stream.peek(reader, count_up, Int.max_value() - 3) is none
}

test "a limit can't be below what a handle can reach" {
  var (stream, reader) = numbers(limit: 5)
  expect stream.peek(reader, count_up, 2) == 2
  expect stream.set_limit(2) fails :full
  expect stream.limit() == 5 and stream.buffered_count() == 3
  stream.set_limit(3)
  expect_reads(edit stream, reader, 0, 9)
}

test "a lossy reader that's behind is refused until it's caught up, and is told what it missed" {
  var (stream, reader) = numbers(limit: 3)
  lossy = stream.fork_lossy(reader)
  expect_reads(edit stream, reader, 0, 9)
  expect stream.buffered_count() == 3 and stream.position(lossy) == 0
  expect stream.next(lossy, count_up) fails :behind
  expect stream.peek(lossy, count_up, 5) fails :behind
  expect stream.mark(lossy) fails :behind
  expect stream.fork(lossy) fails :behind
  expect stream.fork_lossy(lossy) fails :behind
  expect stream.catch_up(lossy) == 7 and stream.catch_up(lossy) == 0
  expect_reads(edit stream, lossy, 7, 9)
  expect stream.buffered_count() == 0
}

test "a failed fetch pushes no item out" {
  var (stream, reader) = numbers(limit: 2, jams_at: 2)
  lossy = stream.fork_lossy(reader)
  expect_reads(edit stream, reader, 0, 1)
  expect stream.next(reader, count_up) fails Jammed {}
  expect stream.buffered_count() == 2 and stream.catch_up(lossy) == 0
  expect stream.next(reader, count_up) == 2 and stream.catch_up(lossy) == 1
}

test "the end of the source pushes no item out" {
  var (stream, reader) = numbers(limit: 2, ends_at: 2)
  lossy = stream.fork_lossy(reader)
  expect_reads(edit stream, reader, 0, 1)
  expect stream.next(reader, count_up) is none and stream.next(lossy, count_up) == 0
}

test "a peek that fails partway keeps what it pulled, and what that pushed out stays dropped" {
  var (stream, reader) = numbers(limit: 4, jams_at: 6)
  lossy = stream.fork_lossy(reader)
  expect_reads(edit stream, reader, 0, 3)
  expect stream.peek(reader, count_up, 3) fails Jammed {}
  expect stream.pulled_count() == 6 and stream.buffered_count() == 4
  expect stream.catch_up(lossy) == 2
}

test "a reader that's behind can be rewound, and is still lossy" {
  var (stream, reader) = numbers(limit: 3)
  lossy = stream.fork_lossy(reader)
  expect_reads(edit stream, reader, 0, 1)
  mark = stream.mark(reader)
  expect_reads(edit stream, reader, 2, 4)
  expect stream.next(reader, count_up) fails :full
  expect stream.blockers() == [:mark(mark)]
  expect stream.next(lossy, count_up) fails :behind
  stream.rewind(lossy, mark)
  expect stream.next(lossy, count_up) == 2
  stream.release_mark(mark)
  expect_reads(edit stream, reader, 5, 6)
  expect stream.catch_up(lossy) == 1 and stream.next(lossy, count_up) == 4
}

test "rewinding a reader that's behind drops the items that it was keeping" {
  var (stream, reader) = numbers(limit: 100)
  lossy = stream.fork_lossy(reader)
  for _ in 0..10 { _ = stream.next_batch(reader, count_up, 100) }
  stream.rewind(lossy, stream.mark(reader))
  expect stream.buffered_count() == 0 and stream.catch_up(lossy) == 0
  expect stream.next(lossy, count_up) == 1000 and stream.buffered_count() == 1
}

test "the items that a reader that's behind was keeping are taken back with the source" {
  var (stream, reader) = numbers(limit: 3)
  _ = stream.fork_lossy(reader)
  for _ in 0..2 { _ = stream.next_batch(reader, count_up, 3) }
  expect stream.next(reader, count_up) == 6
  var (source, buffered) = stream.into_parts()
  expect buffered == [4, 5, 6] and count_up(edit source) == 7
}

test "a lower limit drops only what no ordinary handle can reach" {
  var (stream, reader) = numbers()
  lossy = stream.fork_lossy(reader)
  expect_reads(edit stream, reader, 0, 3)
  _ = stream.mark(reader)
  expect_reads(edit stream, reader, 4, 5)
  expect stream.buffered_count() == 6
  expect stream.set_limit(1) fails :full
  expect stream.limit() is none and stream.buffered_count() == 6
  stream.set_limit(2)
  expect stream.buffered_count() == 2 and stream.catch_up(lossy) == 4
  stream.set_limit(none)
  expect_reads(edit stream, reader, 6, 8)
  expect stream.buffered_count() == 5
}

test "a reader stays behind when the limit is removed" {
  var (stream, reader) = numbers(limit: 1)
  lossy = stream.fork_lossy(reader)
  expect_reads(edit stream, reader, 0, 2)
  stream.set_limit(none)
  expect_reads(edit stream, reader, 3, 5)
  expect stream.next(lossy, count_up) fails :behind
  expect stream.catch_up(lossy) == 2 and stream.next(lossy, count_up) == 2
}

test "a reader stays behind when the limit is raised, and keeps more items from then on" {
  var (stream, reader) = numbers(limit: 2)
  lossy = stream.fork_lossy(reader)
  expect_reads(edit stream, reader, 0, 4)
  stream.set_limit(4)
  expect stream.next(reader, count_up) == 5 and stream.buffered_count() == 3
  expect_reads(edit stream, reader, 6, 7)
  expect stream.buffered_count() == 4
  expect stream.next(lossy, count_up) fails :behind
  expect stream.catch_up(lossy) == 4 and stream.next(lossy, count_up) == 4
}

test "a lossy reader is refused as full while an ordinary one is in its way" {
  var (stream, reader) = numbers(limit: 2)
  lossy = stream.fork_lossy(reader)
  expect_reads(edit stream, lossy, 0, 1)
  expect stream.next(lossy, count_up) fails :full
  expect stream.blockers() == [:reader(reader)]
  stream.release(reader)
  expect stream.buffered_count() == 0 and stream.blockers().is_empty()
  expect stream.next(lossy, count_up) == 2
}

test "a stream can have only lossy readers, and one pushes out another's items but not its own" {
  var (stream, reader) = numbers(limit: 3)
  lossy = stream.fork_lossy(reader)
  stalled = stream.fork_lossy(reader)
  stream.release(reader)
  expect stream.blockers().is_empty()
  expect stream.peek(lossy, count_up, 3) fails :full
  expect_reads(edit stream, lossy, 0, 4)
  expect stream.buffered_count() == 3
  expect stream.next(stalled, count_up) fails :behind
  stream.release(stalled)
  expect stream.buffered_count() == 0
  expect stream.catch_up(stalled) fails :released
  expect stream.catch_up(numbers(id: 2).1) fails :wrong_stream
}

test "a fork or a mark of a lossy reader is ordinary" {
  var (stream, reader) = numbers(limit: 2)
  lossy = stream.fork_lossy(reader)
  expect_reads(edit stream, reader, 0, 1)
  if each(false, true) { _ = stream.fork(lossy) } else { _ = stream.mark(lossy) }
  expect stream.next(reader, count_up) fails :full
}

test "blockers are listed in the order they were made, even when they reuse a released one's memory" {
  var (stream, reader) = numbers()
  released = stream.fork(reader)
  mark = stream.mark(reader)
  fork = stream.fork(reader)
  stream.release(released)
  last = stream.fork_at(mark)
  expect stream.next(reader, count_up) == 0
  expect stream.blockers() == [:mark(mark), :reader(fork), :reader(last)]
  expect last != released
}

test "a reader that's rewound is listed by when it was made, and not by when it got there" {
  var (stream, reader) = numbers()
  slow = stream.fork(reader)
  mark = stream.mark(slow)
  expect_reads(edit stream, reader, 0, 1)
  expect stream.blockers() == [:reader(slow), :mark(mark)]
  stream.rewind(reader, mark)
  expect stream.blockers() == [:reader(reader), :reader(slow), :mark(mark)]
}

// The buffer tracks its ordinary handles by blocks of 32 positions, and by 64 and 4,096 blocks.
test "the earliest ordinary handle is found exactly, however far it is from a stalled lossy reader" {
  gap = each(32, 2048, 131_072) + each(-1, 0, 1)
  var (stream, reader) = numbers()
  lossy = stream.fork_lossy(reader)
  _ = stream.next_batch(reader, count_up, gap)
  mark = stream.mark(reader)
  _ = stream.next_batch(reader, count_up, 100)
  earlier = stream.mark(lossy)
  expect stream.set_limit(100) fails :full
  stream.release_mark(earlier)
  expect stream.set_limit(99) fails :full
  stream.set_limit(100)
  expect stream.next(reader, count_up) fails :full
  stream.release_mark(mark)
  expect stream.peek(reader, count_up, 99) == gap + 199
}

// This runs out of time if one of these calls searches the backlog for the earliest ordinary
// handle.
test "reading and backtracking are quick, however large a backlog a lossy reader keeps" {
  size = 200_000
  var (stream, reader) = numbers(limit: size)
  lossy = stream.fork_lossy(reader)
  expect_reads(edit stream, reader, 0, size - 1)
  for number in size..2 * size {
    mark = stream.mark(lossy)
    expect stream.next(reader, count_up) fails :full
    stream.release_mark(mark)
    expect stream.peek(reader, count_up) == number and stream.next(reader, count_up) == number
    expect stream.catch_up(lossy) == 1
  }
}
