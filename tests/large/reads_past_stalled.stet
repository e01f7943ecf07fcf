// Reads 3 million log lines past 100,000 lossy readers that never read.
// Only the last 1,000 should be held, and each lossy reader should be told that it missed the rest.
import forkstream { Stream }
import ../budget
import ../counter { Counter, count_up }

fn next_line(edit source: Counter) -> Text? {
  "line {try count_up(edit source)} of a log that never ends"
}

fn is_told_what_was_missed() -> Bool {
  var (stream, reader) = Stream<Counter, Text>.new(Counter {}, id: 1)
  stream.set_limit(1000)
  stalled = List.filled_by(100_000, _ => stream.fork_lossy(reader))
  for _ in 0..3_000_000 { _ = stream.next(reader, next_line) }
  stream.buffered_count() == 1000 and stalled.all(lossy => stream.catch_up(lossy) == 2_999_000)
}

// The lines would take over 200 MB if they were kept, and minutes if a read looked at every reader.
fn main() {
  budget.check("3 million lines", cpu: 10s, memory: 20 << 20, () => is_told_what_was_missed())
}
