// Reads several items in one call.
import sim
import tasks
import ./counter { Jammed, count_up, numbers }

test "batches give the items in order, then those that are left, and then none" {
  var (stream, reader) = numbers(ends_at: 7)
  steps: List<(List<Int>, Int)> = [([0, 1, 2], 3), ([3, 4, 5], 6), ([6], 8), ([], 8)]
  for (batch, asks) in steps {
    expect stream.next_batch(reader, count_up, 3) == batch
    expect stream.source.asks == asks and stream.buffered_count() == 0
  }

  expect stream.position(reader) == 7
}

test "a batch that takes exactly the items that are left doesn't find the end" {
  var (stream, reader) = numbers(ends_at: 7)
  expect stream.next_batch(reader, count_up, 7) == [0, 1, 2, 3, 4, 5, 6]
  expect stream.source.asks == 7 and not stream.is_exhausted
  expect stream.next_batch(reader, count_up, 1).is_empty() and stream.is_exhausted
}

test "a count of 0 reads nothing, and the largest count reads all that's left" {
  var (stream, reader) = numbers(ends_at: 7)
  expect stream.next_batch(reader, count_up, 0).is_empty() and stream.source.asks == 0
  expect stream.next(reader, count_up) == 0
  expect stream.next_batch(reader, count_up, Int.max_value()) == [1, 2, 3, 4, 5, 6]
}

fn first_batch(count: Int) -> List<Int> {
  var (stream, reader) = numbers(ends_at: 7)
  stream.next_batch(reader, count_up, count)
}

test "a negative count panics" {
  sim.allow_panics(1)
  count = each(-1, Int.min_value())
  expect tasks.isolated(() => first_batch(count)) fails tasks.StopReport { reason: :panic, .. }
}

test "batches mix with peeks, forks and rewinds, and each item is still pulled once" {
  var (stream, reader) = numbers(ends_at: 7)
  slow = stream.fork(reader)
  mark = stream.mark(reader)
  expect stream.peek(reader, count_up, 1) == 1
  expect stream.next_batch(reader, count_up, 4) == [0, 1, 2, 3] and stream.buffered_count() == 4
  expect stream.next(slow, count_up) == 0
  expect stream.next_batch(slow, count_up, 5) == [1, 2, 3, 4, 5]
  stream.rewind(reader, mark)
  expect stream.next_batch(reader, count_up, 2) == [0, 1]
  stream.release_mark(mark)
  expect stream.buffered_count() == 4 and stream.source.asks == 6
}

test "a reader that's released or another stream's is refused, even with a count of 0" {
  var (stream, reader) = numbers(ends_at: 7)
  released = stream.fork(reader)
  stream.release(released)
  (_, stranger) = numbers(id: 2)
  for count in [2, 0] {
    expect stream.next_batch(released, count_up, count) fails :released
    expect stream.next_batch(stranger, count_up, count) fails :wrong_stream
  }

  expect stream.source.asks == 0
}

test "a lossy reader that's behind is refused, even with a count of 0, until it's caught up" {
  var (stream, reader) = numbers(limit: 3, ends_at: 7)
  lossy = stream.fork_lossy(reader)
  for number in 0..=6 { expect stream.next(reader, count_up) == number }
  for count in [2, 0, 4] {
    expect stream.next_batch(lossy, count_up, count) fails :behind
  }

  expect stream.catch_up(lossy) == 4
  expect stream.next_batch(lossy, count_up, 2) == [4, 5] and stream.buffered_count() == 1
}

test "a lossy reader is still behind once the source has ended, and catches up to the last items" {
  var (stream, reader) = numbers(limit: 2, ends_at: 5)
  lossy = stream.fork_lossy(reader)
  for number in 0..5 { expect stream.next(reader, count_up) == number }
  expect stream.next(reader, count_up) is none
  expect stream.next_batch(lossy, count_up, 10) fails :behind
  expect stream.catch_up(lossy) == 3 and stream.next_batch(lossy, count_up, 10) == [3, 4]
  expect stream.buffered_count() == 0 and stream.source.asks == 6
}

test "a batch whose fetch fails loses no item, and can be tried again" {
  jams_at = each(0..=7)
  var (stream, reader) = numbers(ends_at: 7, jams_at: jams_at)
  expect stream.next_batch(reader, count_up, 8) fails Jammed {}
  expect stream.position(reader) == 0 and stream.buffered_count() == jams_at
  expect stream.next_batch(reader, count_up, 8) == [0, 1, 2, 3, 4, 5, 6]
  expect stream.source.asks == 9
}

test "a batch that fails partway keeps what it pulled, and what that pushed out stays dropped" {
  var (stream, reader) = numbers(limit: 3, ends_at: 7, jams_at: 5)
  lossy = stream.fork_lossy(reader)
  expect stream.next_batch(reader, count_up, 3) == [0, 1, 2]
  expect stream.next_batch(reader, count_up, 3) fails Jammed {}
  expect stream.buffered_count() == 3 and stream.catch_up(lossy) == 2
  expect stream.next_batch(reader, count_up, 3) == [3, 4, 5]
}

test "a batch that doesn't fit is refused whole, without asking the source" {
  var (stream, reader) = numbers(limit: 3, ends_at: 7)
  slow = stream.fork(reader)
  expect stream.next_batch(reader, count_up, 2) == [0, 1]
  expect stream.next_batch(reader, count_up, 2) fails :full
  expect stream.position(reader) == 2 and stream.source.asks == 2
  expect stream.next(slow, count_up) == 0
  expect stream.next_batch(reader, count_up, 2) == [2, 3]

  // The stream is full again, but a count of 0 needs no room.
  expect stream.next(reader, count_up) fails :full
  expect stream.next_batch(reader, count_up, 0).is_empty()
}

test "a count over the limit is refused, until the stream knows that its source has ended" {
  count = each(4, Int.max_value())
  var (stream, reader) = numbers(limit: 3, ends_at: 7)
  expect stream.next_batch(reader, count_up, count) fails :full
  expect stream.source.asks == 0
  expect stream.next_batch(reader, count_up, 3) == [0, 1, 2]
  expect stream.next_batch(reader, count_up, 3) == [3, 4, 5]
  expect stream.peek(reader, count_up, 1) is none
  expect stream.next_batch(reader, count_up, count) == [6]
}

test "the largest limit and the largest count don't overflow" {
  var (stream, reader) = numbers(limit: Int.max_value(), ends_at: 7)
  _ = stream.mark(reader)
  expect stream.next_batch(reader, count_up, 2) == [0, 1]
  for less in 0..2 {
    expect stream.next_batch(reader, count_up, Int.max_value() - less) fails :full
  }

  expect stream.next_batch(reader, count_up, Int.max_value() - 2) == [2, 3, 4, 5, 6]
}
