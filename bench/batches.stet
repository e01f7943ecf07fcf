// Reads 10,000 batches of 1,000 from a source that never ends. test/large.sh runs it.
import forkstream { Stream }
import tasks

fn count_up(edit asks: Int) -> Int? {
  asks += 1
  asks - 1
}

fn reads_every_batch() -> Bool {
  var (stream, reader) = Stream<Int, Int>.new(0, id: 1)
  for round in 1..=10_000 {
    batch = stream.next_batch(reader, count_up, 1000)
    if batch.size != 1000 or batch.last() != round * 1000 - 1 { return false }
  }

  stream.source == 10_000_000 and stream.buffered_count() == 0
}

// The items would take 80 MB if they were kept.
fn main() {
  limits = tasks.Limits { memory: 4 << 20, cpu: :total(3s) }
  if not tasks.isolated(limits, () => reads_every_batch()) {
    panic("each batch should have the next 1,000 items, and none should be held afterward")
  }
}
