// Tries the kinds of source and item that users will bring.
import forkstream { Reader, Stream }
import ./counter { Counter, count_up, numbers }

port Sensor {
  sample() within 1s -> reading(Int) | ended
}

data NoAnswer {}

fn sample(edit _source: ()) -> Int? {
  match Sensor.sample() {
    :reading(value) => value
    :ended => none
    else => fail NoAnswer {}
  }
}

type FakeSensor { count: Int = 0 }

FakeSensor is Sensor {
  fn sample(edit self) -> Sensor.sample {
    @count += 1
    :reading(@count)
  }
}

test "a fetch can wait on a port, and time out" with Sensor = FakeSensor {} {
  var (stream, reader) = Stream<(), Int>.new((), id: 1)
  other = stream.fork(reader)
  expect stream.next(reader, sample) == 1

  Sensor.sample.answer_next(:timed_out)
  expect stream.next(reader, sample) fails NoAnswer {}
  expect stream.next(other, sample) == 1 and stream.next(other, sample) == 2
  expect stream.next(reader, sample) == 2 and Sensor.sample.calls.size == 3
}

unique type Printer { count: Int = 0 }
unique type Ticket { number: Int }

fn print_ticket(edit printer: Printer) -> Frozen<Ticket>? {
  printer.count += 1
  Frozen.of(Ticket { number: printer.count })
}

test "a source needn't be copyable, and nor does an item that's in a Frozen" {
  var (stream, reader) = Stream<Printer, Frozen<Ticket>>.new(Printer {}, id: 1)
  other = stream.fork(reader)
  expect stream.next(reader, print_ticket)?.number == 1
  expect stream.next(other, print_ticket)?.number == 1
}

test "a source and its items can borrow, as an iterator over a text's words does" {
  text = "let x = ".repeat(2)
  var (stream, reader) = Stream<WordParts, Str>.new(text.words(), id: 1)
  start = stream.mark(reader)
  first = stream.next(reader, (edit words) => words.next())
  expect stream.peek(reader, (edit words) => words.next(), 1) == "="
  stream.rewind(reader, start)
  expect stream.next(reader, (edit words) => words.next()) == "let" and first == "let"
  expect stream.into_parts().1 == ["let", "x", "="]
}

test "a batch of borrowed items can be kept while the stream reads on" {
  text = "let x = ".repeat(2)
  var (stream, reader) = Stream<WordParts, Str>.new(text.words(), id: 1)
  first = stream.next_batch(reader, (edit words) => words.next(), 2)
  second = stream.next_batch(reader, (edit words) => words.next(), 2)
  expect first == ["let", "x"] and second == ["=", "let"]
}

unique type Cursor { row_count: Int = 0 } must finish

fn next_row(edit cursor: Cursor) -> Int? {
  cursor.row_count += 1
  cursor.row_count
}

test "a source that must be finished is taken back to finish it" {
  var (stream, reader) = Stream<Cursor, Int>.new(Cursor {}, id: 1)
  row = stream.peek(reader, next_row, 1) catch _ { none }
  (cursor, rows) = stream.into_parts()
  Cursor { row_count } = take cursor
  expect row == 2 and rows == [1, 2] and row_count == 2
}

type Letters { stream: Stream<Deque<Char>, Char>, reader: Reader<Deque<Char>, Char> }

fn next_letter(edit letters: Deque<Char>) -> Char? { letters.pop_front() }

// Reads a run of equal letters.
fn next_run(edit letters: Letters) -> Text? {
  first = try letters.stream.next(letters.reader, next_letter)
  var run = "{first}"
  while letters.stream.peek(letters.reader, next_letter) == first {
    _ = letters.stream.next(letters.reader, next_letter)
    run.push_char(first)
  }

  run
}

test "one stream can be the source of another, as a lexer's is for a parser" {
  (stream, reader) = Stream<Deque<Char>, Char>.new(Deque.of("aabccc".char_list()), id: 1)
  var (runs, run_reader) = Stream<Letters, Text>.new(Letters { stream, reader }, id: 2)
  expect runs.peek(run_reader, next_run, 2) == "ccc"
  for run in ["aa", "b", "ccc"] { expect runs.next(run_reader, next_run) == run }
  expect runs.next(run_reader, next_run) is none
}

test "an inner stream's refusal is a failed fetch, and leaves the outer reader live" {
  var (stream, reader) = Stream<Deque<Char>, Char>.new(Deque.of("ab".char_list()), id: 1)
  stream.release(reader)
  var (runs, run_reader) = Stream<Letters, Text>.new(Letters { stream, reader }, id: 2)
  expect runs.next(run_reader, next_run) fails :released
  expect runs.position(run_reader) == 0 and not runs.is_exhausted
}

// Reads a run, and then releases the reader that the next run would need.
fn last_run(edit letters: Letters) -> Text? {
  run = next_run(edit letters)
  letters.stream.release(letters.reader)
  run
}

test "an inner stream's refusal keeps what was pulled before it" {
  (stream, reader) = Stream<Deque<Char>, Char>.new(Deque.of("ab".char_list()), id: 1)
  var (runs, run_reader) = Stream<Letters, Text>.new(Letters { stream, reader }, id: 2)
  expect runs.peek(run_reader, last_run, 1) fails :released
  expect runs.buffered_count() == 1 and runs.next(run_reader, last_run) == "a"
}

test "an endless source needs only as much room as the gap between its readers" {
  gap = 100
  var (stream, fast) = numbers()
  slow = stream.fork(fast)
  for _ in 0..gap { _ = stream.next(fast, count_up) }
  for number in 0..100_000 {
    expect stream.next(fast, count_up) == number + gap and stream.next(slow, count_up) == number
    expect stream.buffered_count() == gap
  }
}

// Generic code is checked against its bounds alone. So this only compiles while every call accepts
// any source, even one that borrows or must be finished, and any item that can be copied.
fn use_every_call<Source: Any, Item: Copy, E>(
  take source: Source,
  fetch: fn(edit Source) -> Item? fails E,
) -> (Source, List<Item>) {
  var (stream, reader) = Stream<Source, Item>.new(source, id: 1)
  {
    stream.set_limit(2)
    start = stream.mark(reader)
    _ = stream.next(reader, fetch)
    _ = stream.peek(reader, fetch)
    _ = stream.next_batch(reader, fetch, 1)
    stream.rewind(reader, start)
    stream.release(stream.fork(reader))
    stream.release(stream.fork_at(start))
    stream.release(stream.fork_lossy(reader))
    _ = stream.catch_up(reader)
    if stream.blockers() != [:reader(reader), :mark(start)] { panic("both are at the start") }
    if stream.position(reader) == stream.mark_position(start) { stream.release_mark(start) }
  } catch _ {
    panic("the handles are live, and this fetch doesn't fail")
  }

  counts = (stream.pulled_count(), stream.buffered_count(), stream.handle_count())
  if stream.limit() != 2 { panic("the limit has changed") }
  if counts != (2, 2, 1) { panic("the counts are {counts}") }
  stream.into_parts()
}

test "no call asks anything of a source's type, or more of an item's than that it can be copied" {
  expect use_every_call(Counter {}, count_up) == (Counter { next: 2, asks: 2 }, [0, 1])
}
