import ./tests/counter { Counter, Jammed, count_up }

// Gives "a" for the counter's 0, "b" for its 1, and so on.
fn next_letter(edit source: Counter) -> Text? {
  number = try count_up(edit source)
  "abcde"[number..number + 1]
}

fn letters(count: Int, jams_at: Int? = none) -> (Stream<Counter, Text>, Reader<Counter, Text>) {
  Stream.new(Counter { ends_at: count, jams_at }, id: 1)
}

test "items are pulled one at a time, and aren't kept once they're read" {
  var (stream, reader) = letters(2)
  expect stream.source.asks == 0
  expect stream.next(reader, next_letter) == "a" and stream.source.asks == 1
  expect stream.next(reader, next_letter) == "b" and stream.source.asks == 2
  expect stream.position(reader) == 2 and stream.buffered_count() == 0
  expect not stream.is_exhausted
}

test "a peek pulls just as far as it looks, and doesn't move the reader" {
  var (stream, reader) = letters(4)
  expect stream.peek(reader, next_letter, 2) == "c" and stream.peek(reader, next_letter) == "a"
  expect stream.next(reader, next_letter) == "a" and stream.peek(reader, next_letter, 1) == "c"
  expect stream.source.asks == 3 and stream.pulled_count() == 3 and stream.buffered_count() == 2
}

test "an exhausted source is never asked again" {
  var (stream, reader) = letters(1)
  expect stream.peek(reader, next_letter, 5) is none and stream.is_exhausted
  expect stream.next(reader, next_letter) == "a"
  expect stream.next(reader, next_letter) is none and stream.peek(reader, next_letter) is none
  expect stream.position(reader) == 1 and stream.source.asks == 2
}

test "an empty source has no items" {
  var (stream, reader) = letters(0)
  expect stream.next(reader, next_letter) is none and stream.next(reader, next_letter) is none
  expect stream.position(reader) == 0 and stream.source.asks == 1
}

test "a peek can look as far as an Int can count" {
  var (stream, reader) = letters(2)
  expect stream.next(reader, next_letter) == "a"
  expect stream.peek(reader, next_letter, Int.max_value()) is none
  expect stream.next(reader, next_letter) == "b"
}

test "a failed fetch keeps what was pulled before it, and is tried again" {
  var (stream, reader) = letters(3, jams_at: 2)
  expect stream.peek(reader, next_letter, 2) fails Jammed {}
  expect stream.position(reader) == 0 and not stream.is_exhausted
  for letter in ["a", "b", "c"] { expect stream.next(reader, next_letter) == letter }
  expect stream.source.asks == 4
}

test "an item that is itself none isn't taken for the end" {
  var (stream, reader) = Stream<List<Int?>, Int?>.new([some(1), none], id: 1)
  expect stream.next(reader, (edit items) => items.pop()) is some(none)
  expect stream.next(reader, (edit items) => items.pop()) is some(some(1))
  expect stream.next(reader, (edit items) => items.pop()) is none
}

test "a fork reads the same items at its own speed, and each is pulled once" {
  var (stream, fast) = letters(3)
  expect stream.next(fast, next_letter) == "a"
  slow = stream.fork(fast)
  expect stream.next(fast, next_letter) == "b" and stream.next(fast, next_letter) == "c"
  expect stream.buffered_count() == 2
  expect stream.next(slow, next_letter) == "b" and stream.buffered_count() == 1
  expect stream.next(slow, next_letter) == "c" and stream.buffered_count() == 0
  expect stream.source.asks == 3
}

test "a forgotten reader holds items until it's released" {
  var (stream, reader) = letters(3)
  forgotten = stream.fork(reader)
  while stream.next(reader, next_letter) is not none {}
  expect stream.buffered_count() == 3 and stream.handle_count() == 2
  stream.release(forgotten)
  expect stream.buffered_count() == 0 and stream.handle_count() == 1
}

test "releasing the last reader drops what it had peeked at" {
  var (stream, reader) = letters(3)
  expect stream.peek(reader, next_letter, 1) == "b"
  stream.release(reader)
  expect stream.buffered_count() == 0 and stream.pulled_count() == 2
}

test "a released reader is refused, even once a new one has taken its memory" {
  var (stream, reader) = letters(1)
  released = stream.fork(reader)
  stream.release(released)
  successor = stream.fork(reader)
  expect stream.next(released, next_letter) fails :released
  expect stream.peek(released, next_letter) fails :released
  expect stream.position(released) fails :released
  expect stream.fork(released) fails :released
  expect stream.release(released) fails :released
  expect stream.source.asks == 0 and stream.next(successor, next_letter) == "a"
}

test "a released handle stays refused, however often its memory is reused" {
  var (stream, reader) = letters(1)
  released = stream.mark(reader)
  stream.release_mark(released)

  // That's enough for a 16-bit counter to come round again.
  for _ in 0..70_000 {
    successor = stream.mark(reader)
    expect stream.mark_position(released) fails :released
    stream.release_mark(successor)
  }
}

test "a reader can rewind to a mark any number of times, even from the end" {
  var (stream, reader) = letters(3)
  expect stream.next(reader, next_letter) == "a"
  mark = stream.mark(reader)
  for _ in 0..3 {
    for letter in ["b", "c"] { expect stream.next(reader, next_letter) == letter }
    expect stream.next(reader, next_letter) is none
    stream.rewind(reader, mark)
  }

  expect stream.mark_position(mark) == 1 and stream.source.asks == 4
}

test "rewinding to a later mark moves a reader forward, and drops what it skips" {
  var (stream, fast) = letters(3)
  slow = stream.fork(fast)
  expect stream.next(fast, next_letter) == "a" and stream.next(fast, next_letter) == "b"
  stream.rewind(slow, stream.mark(fast))
  expect stream.buffered_count() == 0 and stream.next(slow, next_letter) == "c"
}

// This runs out of time if a rewind or a release looks at the items that it keeps.
test "backtracking is quick, however large a backlog is being held" {
  size = 200_000
  var (stream, reader) = Stream<Int, Int>.new(0, id: 1)
  _ = stream.mark(reader)
  expect stream.peek(reader, (edit _source) => some(0), size - 1) == 0
  for _ in 0..size {
    mark = stream.mark(reader)
    stream.rewind(reader, mark)
    stream.release_mark(mark)
  }

  expect stream.buffered_count() == size
}

test "a mark outlives the reader that made it" {
  var (stream, reader) = letters(2)
  mark = stream.mark(reader)
  expect stream.next(reader, next_letter) == "a"
  stream.release(reader)
  successor = stream.fork_at(mark)
  expect stream.next(successor, next_letter) == "a" and stream.buffered_count() == 1
  stream.release_mark(mark)
  expect stream.buffered_count() == 0
}

test "a released mark is refused, even while its items are still buffered" {
  var (stream, reader) = letters(2)
  live = stream.mark(reader)
  released = stream.mark(reader)
  stream.release_mark(released)
  expect stream.next(reader, next_letter) == "a"
  expect stream.rewind(reader, released) fails :released
  expect stream.fork_at(released) fails :released
  expect stream.mark_position(released) fails :released
  expect stream.release_mark(released) fails :released
  expect stream.position(reader) == 1

  stream.release(reader)
  expect stream.rewind(reader, live) fails :released
  expect stream.mark(reader) fails :released
}

test "a refusal's message says which it is" {
  expect "{Refusal.released}" == "the reader or mark has been released"
  expect "{Refusal.wrong_stream}" == "the reader or mark belongs to another stream"
  expect "{Refusal.full}" == "the stream would have to hold more items than its limit"
  expect "{Refusal.behind}" == "the lossy reader's next item has been dropped"
}

test "the source can be taken back, with the items that were only peeked at" {
  var (stream, reader) = letters(4)
  expect stream.next(reader, next_letter) == "a" and stream.peek(reader, next_letter, 1) == "c"
  var (source, unread) = stream.into_parts()
  expect unread == ["b", "c"] and next_letter(edit source) == "d"
}

test "the items that are taken back start at the earliest handle, even if that's a mark" {
  var (stream, reader) = letters(5)
  expect stream.next(reader, next_letter) == "a"
  _ = stream.mark(reader)
  fast = stream.fork(reader)
  expect stream.next(reader, next_letter) == "b"
  for letter in ["b", "c", "d"] { expect stream.next(fast, next_letter) == letter }
  var (source, buffered) = stream.into_parts()
  expect buffered == ["b", "c", "d"] and next_letter(edit source) == "e"
}
