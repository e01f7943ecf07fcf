// Reads 3 million log lines past 100,000 lossy readers that never read. test/large.sh runs it.
import forkstream { Stream }
import tasks

fn next_line(edit count: Int) -> Text? {
  count += 1
  "line {count} of a log that never ends"
}

fn is_told_what_was_missed() -> Bool {
  var (stream, reader) = Stream<Int, Text>.new(0, id: 1)
  stream.set_limit(1000)
  stalled = List.filled_by(100_000, _ => stream.fork_lossy(reader))
  for _ in 0..3_000_000 { _ = stream.next(reader, next_line) }
  stream.buffered_count() == 1000 and stalled.all(lossy => stream.catch_up(lossy) == 2_999_000)
}

// The lines would take over 200 MB if they were kept, and minutes if a read looked at every reader.
fn main() {
  limits = tasks.Limits { memory: 20 << 20, cpu: :total(10s) }
  if not tasks.isolated(limits, () => is_told_what_was_missed()) {
    panic("1,000 lines should be held, and each lossy reader should have missed the rest")
  }
}
