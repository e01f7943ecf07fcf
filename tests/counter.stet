// The source that the tests read. It isn't in a .tests file, since the programs that test large
// inputs use it too.
import forkstream { Reader, Stream }

pub data Counter {
  // The number that it gives next.
  next: Int = 0,
  // It ends in place of giving this number.
  ends_at: Int? = none,
  // It fails once when it gets to this number, and works when it's asked again.
  jams_at: Int? = none,
  // Whether it then does the same at every later number.
  keeps_jamming: Bool = false,
  // How often it has been asked, and how often it has said that it has ended.
  asks: Int = 0,
  ends: Int = 0,
}

pub data Jammed {}

pub type Numbers = Stream<Counter, Int>
pub type NumberReader = Reader<Counter, Int>

pub fn count_up(edit counter: Counter) -> Int? {
  counter.asks += 1
  if counter.jams_at == counter.next {
    counter.jams_at = if counter.keeps_jamming { some(counter.next + 1) } else { none }
    fail Jammed {}
  }

  if counter.ends_at == counter.next {
    counter.ends += 1
    return none
  }

  counter.next += 1
  counter.next - 1
}

// Returns a stream of 0, 1, 2 and so on, and its first reader.
pub fn numbers(
  limit: Int? = none,
  ends_at: Int? = none,
  jams_at: Int? = none,
  id: Int = 1,
) -> (Numbers, NumberReader) {
  var (stream, reader) = Numbers.new(Counter { ends_at, jams_at }, id)
  stream.set_limit(limit)
  (stream, reader)
}
