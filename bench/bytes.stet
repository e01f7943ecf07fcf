// Reads 100 million bytes in one batch, and checks the peak memory. test/large.sh runs it.
import forkstream { Stream }
import unix { Process }

const size = 100_000_000

fn next_byte(edit count: Int) -> u8? {
  if count == size { return none }
  count += 1
  u8.wrap(count)
}

fn main() {
  var (stream, reader) = Stream<Int, u8>.new(0, id: 1)
  batch = stream.next_batch(reader, next_byte, Int.max_value())
  if batch.size != size or stream.buffered_count() != 0 { panic("the batch should have them all") }
  for index, byte in batch {
    if byte != u8.wrap(index + 1) { panic("the bytes should be in order") }
  }

  :ok(_, _, peak) = Process.resource_usage() else panic("the peak should be known")
  if peak > 400 << 20 { panic("the program should take at most 400 MB") }
}
