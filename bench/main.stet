// Times the stream on large inputs, and prints the time for each item.
import forkstream { Stream }

const item_count = 20_000_000

type Numbers = Stream<Int, Int>

// This is barer than the tests' source, so that the times are the stream's own.
fn next_number(edit count: Int) -> Int? {
  if count == item_count { return none }
  count += 1
  count
}

// The readers take turns to read a burst of items. Returns the sum of all that they read.
fn read_in_turns(reader_count: Int, burst: Int, round_count: Int) -> Int {
  var (stream, first) = Numbers.new(0, id: 1)
  readers = [first] + List.filled_by(reader_count - 1, _ => stream.fork(first))
  var total = 0
  for _ in 0..round_count {
    for reader in readers {
      for _ in 0..burst {
        total += stream.next(reader, next_number) else panic("there are enough")
      }
    }
  }

  total
}

// Reads each item twice, with a new mark for each.
fn backtrack() -> Int {
  var (stream, reader) = Numbers.new(0, id: 1)
  var total = 0
  loop {
    mark = stream.mark(reader)
    total += stream.next(reader, next_number) else return total
    stream.rewind(reader, mark)
    stream.release_mark(mark)
    total += stream.next(reader, next_number) else return total
  }
}

fn time<E>(name: Str, work: fn() -> Int fails E) fails E {
  start = Clock.monotonic()
  total = work()
  nanoseconds = (Clock.monotonic() - start).float_seconds() * 1e9 / F64(item_count)
  Console.print("{name}: {nanoseconds.to_fixed(1)} ns (checksum {total})")
}

fn main() {
  time("a read by a lone reader", () => read_in_turns(1, item_count, 1))
  time("a read by one of 100,000 readers", () => read_in_turns(100_000, 1, item_count / 100_000))
  time("a read in bursts of 5,000", () => read_in_turns(2, 5000, item_count / 10_000))
  time("a read with 10 million items buffered", () => read_in_turns(2, item_count / 2, 1))
  time("a mark, two reads, a rewind and a release", backtrack)
}
