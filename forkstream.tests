// A source that counts how often it's asked, and fails when it's told to.
data Tape { items: List<Text>, at: Size = 0, asks: Int = 0, jams_at: Size? = none }
data Jammed {}

fn play(edit tape: Tape) -> Text? {
  tape.asks += 1
  if tape.jams_at == tape.at {
    tape.jams_at = none
    fail Jammed {}
  }

  item = try tape.items.get(tape.at)
  tape.at += 1
  item
}

fn stream_of(words: Str, jams_at: Size? = none) -> (Stream<Tape, Text>, Reader<Tape, Text>) {
  Stream.new(Tape { items: words.words().map(word => Text(word)), jams_at }, id: 1)
}

test "items are pulled one at a time, and aren't kept once they're read" {
  var (stream, reader) = stream_of("a b")
  expect stream.source.asks == 0
  expect stream.next(reader, play) == "a" and stream.source.asks == 1
  expect stream.next(reader, play) == "b" and stream.source.asks == 2
  expect stream.position(reader) == 2 and stream.buffered_count() == 0
  expect not stream.is_exhausted
}

test "a peek pulls just as far as it looks, and doesn't move the reader" {
  var (stream, reader) = stream_of("a b c d")
  expect stream.peek(reader, play, 2) == "c" and stream.peek(reader, play) == "a"
  expect stream.next(reader, play) == "a" and stream.peek(reader, play, 1) == "c"
  expect stream.source.asks == 3 and stream.pulled_count() == 3 and stream.buffered_count() == 2
}

test "an exhausted source is never asked again" {
  var (stream, reader) = stream_of("a")
  expect stream.peek(reader, play, 5) is none and stream.is_exhausted
  expect stream.next(reader, play) == "a"
  expect stream.next(reader, play) is none and stream.peek(reader, play) is none
  expect stream.position(reader) == 1 and stream.source.asks == 2
}

test "an empty source has no items" {
  var (stream, reader) = stream_of("")
  expect stream.next(reader, play) is none and stream.next(reader, play) is none
  expect stream.position(reader) == 0 and stream.source.asks == 1
}

test "a peek can look as far as an Int can count" {
  var (stream, reader) = stream_of("a b")
  expect stream.next(reader, play) == "a"
  expect stream.peek(reader, play, Int.max_value()) is none
  expect stream.next(reader, play) == "b"
}

test "a failed fetch keeps what was pulled before it, and is tried again" {
  var (stream, reader) = stream_of("a b c", jams_at: 2)
  expect stream.peek(reader, play, 2) fails Jammed {}
  expect stream.position(reader) == 0 and not stream.is_exhausted
  for word in ["a", "b", "c"] { expect stream.next(reader, play) == word }
  expect stream.source.asks == 4
}

test "an item that is itself none isn't taken for the end" {
  var (stream, reader) = Stream<List<Int?>, Int?>.new([some(1), none], id: 1)
  expect stream.next(reader, (edit items) => items.pop()) is some(none)
  expect stream.next(reader, (edit items) => items.pop()) is some(some(1))
  expect stream.next(reader, (edit items) => items.pop()) is none
}

test "a fork reads the same items at its own speed, and each is pulled once" {
  var (stream, fast) = stream_of("a b c")
  expect stream.next(fast, play) == "a"
  slow = stream.fork(fast)
  expect stream.next(fast, play) == "b" and stream.next(fast, play) == "c"
  expect stream.buffered_count() == 2
  expect stream.next(slow, play) == "b" and stream.buffered_count() == 1
  expect stream.next(slow, play) == "c" and stream.buffered_count() == 0
  expect stream.source.asks == 3
}

test "a forgotten reader holds items until it's released" {
  var (stream, reader) = stream_of("a b c")
  forgotten = stream.fork(reader)
  while stream.next(reader, play) is not none {}
  expect stream.buffered_count() == 3 and stream.handle_count() == 2
  stream.release(forgotten)
  expect stream.buffered_count() == 0 and stream.handle_count() == 1
}

test "releasing the last reader drops what it had peeked at" {
  var (stream, reader) = stream_of("a b c")
  expect stream.peek(reader, play, 1) == "b"
  stream.release(reader)
  expect stream.buffered_count() == 0 and stream.pulled_count() == 2
}

test "a released reader is refused, even once a new one has taken its memory" {
  var (stream, reader) = stream_of("a")
  released = stream.fork(reader)
  stream.release(released)
  successor = stream.fork(reader)
  expect stream.next(released, play) fails :released
  expect stream.peek(released, play) fails :released
  expect stream.position(released) fails :released
  expect stream.fork(released) fails :released
  expect stream.release(released) fails :released
  expect stream.source.asks == 0 and stream.next(successor, play) == "a"
}

test "a released handle stays refused, however often its memory is reused" {
  var (stream, reader) = stream_of("a")
  released = stream.mark(reader)
  stream.release_mark(released)

  // That's enough for a 16-bit counter to come round again.
  for _ in 0..70_000 {
    successor = stream.mark(reader)
    expect stream.mark_position(released) fails :released
    stream.release_mark(successor)
  }
}

test "a reader can rewind to a mark any number of times, even from the end" {
  var (stream, reader) = stream_of("a b c")
  expect stream.next(reader, play) == "a"
  mark = stream.mark(reader)
  for _ in 0..3 {
    for word in ["b", "c"] { expect stream.next(reader, play) == word }
    expect stream.next(reader, play) is none
    stream.rewind(reader, mark)
  }

  expect stream.mark_position(mark) == 1 and stream.source.asks == 4
}

test "rewinding to a later mark moves a reader forward, and drops what it skips" {
  var (stream, ahead) = stream_of("a b c")
  behind = stream.fork(ahead)
  expect stream.next(ahead, play) == "a" and stream.next(ahead, play) == "b"
  stream.rewind(behind, stream.mark(ahead))
  expect stream.buffered_count() == 0 and stream.next(behind, play) == "c"
}

// This runs out of time if a rewind or a release looks at the items that it keeps.
test "backtracking is quick, however large a backlog is being held" {
  size = 200_000
  var (stream, reader) = Stream<Int, Int>.new(0, id: 1)
  _ = stream.mark(reader)
  expect stream.peek(reader, (edit _source) => some(0), size - 1) == 0
  for _ in 0..size {
    mark = stream.mark(reader)
    stream.rewind(reader, mark)
    stream.release_mark(mark)
  }

  expect stream.buffered_count() == size
}

test "a mark outlives the reader that made it" {
  var (stream, reader) = stream_of("a b")
  mark = stream.mark(reader)
  expect stream.next(reader, play) == "a"
  stream.release(reader)
  successor = stream.fork_at(mark)
  expect stream.next(successor, play) == "a" and stream.buffered_count() == 1
  stream.release_mark(mark)
  expect stream.buffered_count() == 0
}

test "a released mark is refused, even while its items are still buffered" {
  var (stream, reader) = stream_of("a b")
  live = stream.mark(reader)
  released = stream.mark(reader)
  stream.release_mark(released)
  expect stream.next(reader, play) == "a"
  expect stream.rewind(reader, released) fails :released
  expect stream.fork_at(released) fails :released
  expect stream.mark_position(released) fails :released
  expect stream.release_mark(released) fails :released
  expect stream.position(reader) == 1

  stream.release(reader)
  expect stream.rewind(reader, live) fails :released
  expect stream.mark(reader) fails :released
}

test "streams with different ids refuse each other's handles" {
  var (stream, reader) = Stream<Tape, Text>.new(Tape { items: ["a"] }, id: 1)
  var (other, stranger) = Stream<Tape, Text>.new(Tape { items: ["z"] }, id: 2)
  expect stream.next(stranger, play) fails :wrong_stream
  expect stream.release(stranger) fails :wrong_stream
  expect stream.rewind(reader, other.mark(stranger)) fails :wrong_stream
  expect stream.position(stranger) fails :wrong_stream
  expect stream.mark_position(other.mark(stranger)) fails :wrong_stream
  expect stream.source.asks == 0 and stream.next(reader, play) == "a"
}

test "a refusal's message says which it is" {
  expect "{Refusal.released}" == "the reader or mark has been released"
  expect "{Refusal.wrong_stream}" == "the reader or mark belongs to another stream"
  expect "{Refusal.full}" == "the stream would have to hold more items than its limit"
  expect "{Refusal.behind}" == "the lossy reader's next item has been dropped"
}

test "the source can be taken back, with the items that were only peeked at" {
  var (stream, reader) = stream_of("a b c d")
  expect stream.next(reader, play) == "a" and stream.peek(reader, play, 1) == "c"
  var (tape, unread) = stream.into_parts()
  expect unread == ["b", "c"] and play(edit tape) == "d"
}

test "the items that are taken back start at the earliest handle, even if that's a mark" {
  var (stream, reader) = stream_of("a b c d e")
  expect stream.next(reader, play) == "a"
  _ = stream.mark(reader)
  ahead = stream.fork(reader)
  expect stream.next(reader, play) == "b"
  for word in ["b", "c", "d"] { expect stream.next(ahead, play) == word }
  var (tape, buffered) = stream.into_parts()
  expect buffered == ["b", "c", "d"] and play(edit tape) == "e"
}
