// Reads 100 million bytes in one batch, and checks the peak memory.
import forkstream { Stream }
import unix { Process }
import ../budget
import ../counter { Counter, count_up }

const size = 100_000_000

fn next_byte(edit source: Counter) -> u8? { u8.wrap(try count_up(edit source)) }

fn reads_every_byte() -> Bool {
  var (stream, reader) = Stream<Counter, u8>.new(Counter { ends_at: size }, id: 1)
  batch = stream.next_batch(reader, next_byte, Int.max_value())
  for index, byte in batch {
    if byte != u8.wrap(index) { return false }
  }

  batch.size == size and stream.buffered_count() == 0
}

fn peak_memory() -> Int {
  :ok(_, _, peak) = Process.resource_usage() else panic("the peak should be known")
  peak
}

fn main() {
  budget.check("a batch of 100 million bytes", () => reads_every_byte())

  // This is the whole process's peak, which a budget for memory doesn't see.
  peak = peak_memory()
  budget.check("a peak of at most 400 MB", () => peak <= 400 << 20)
}
