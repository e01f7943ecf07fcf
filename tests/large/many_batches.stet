// Reads 10,000 batches of 1,000 from a source that never ends.
// Each should have the next 1,000 items, and none should be held afterward.
import ../budget
import ../counter { count_up, numbers }

fn reads_every_batch() -> Bool {
  var (stream, reader) = numbers()
  for round in 1..=10_000 {
    batch = stream.next_batch(reader, count_up, 1000)
    if batch.size != 1000 or batch.last() != round * 1000 - 1 { return false }
  }

  stream.source.asks == 10_000_000 and stream.buffered_count() == 0
}

// The items would take 80 MB if they were kept.
fn main() {
  budget.check("10,000 batches", cpu: 3s, memory: 4 << 20, () => reads_every_batch())
}
