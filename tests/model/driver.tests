// Takes the model's steps on a real stream.
import forkstream { Blocker, Mark, Reader, Stream }
import ../counter { Counter, count_up }
import ./terms { Made, Outcome, Step }

// Each step chooses where the source jams, so `fetch` has to pass that on.
fn next_item(edit source: Counter, jams_at: Int?) -> Text? {
  source.jams_at = jams_at
  "item {try count_up(edit source)}"
}

pub data Real {
  stream: Stream<Counter, Text>,
  readers: List<Reader<Counter, Text>>,
  marks: List<Mark<Counter, Text>>,
}

pub fn Real.new(size: Size, id: Int) -> Real {
  var (stream, reader) = Stream<Counter, Text>.new(Counter { ends_at: size }, id)
  mark = stream.mark(reader)
  Real { stream, readers: [reader], marks: [mark] }
}

fn Real.reader(self, step: Step) -> Reader<Counter, Text> {
  @readers[Int(step.reader) % @readers.size]
}

fn Real.mark(self, step: Step) -> Mark<Counter, Text> { @marks[Int(step.mark) % @marks.size] }

pub fn Real.blocker(self, handle: Made) -> Blocker<Counter, Text> {
  match handle {
    :reader(at) => :reader(@readers[at])
    :mark(at) => :mark(@marks[at])
  }
}

pub fn Real.apply(edit self, step: Step, other: Real) -> Outcome {
  reader = if step.foreign is :reader | :both { other.reader(step) } else { @reader(step) }
  mark = if step.foreign is :mark | :both { other.mark(step) } else { @mark(step) }
  jams_at = step.jams_after.map(count => @stream.source.next + count)
  match step.action {
    :next => return :item(@stream.next(reader, (edit source) => next_item(edit source, jams_at)))
    :next_batch => {
      batch =
        @stream.next_batch(reader, (edit source) => next_item(edit source, jams_at), step.count)
      return :batch(batch)
    }
    :peek => {
      item = @stream.peek(reader, (edit source) => next_item(edit source, jams_at), step.distance)
      return :item(item)
    }
    :fork => @readers.push(@stream.fork(reader))
    :release => @stream.release(reader)
    :mark => @marks.push(@stream.mark(reader))
    :rewind => @stream.rewind(reader, mark)
    :fork_at => @readers.push(@stream.fork_at(mark))
    :release_mark => @stream.release_mark(mark)
    :set_limit => @stream.set_limit(step.limit)
    :fork_lossy => @readers.push(@stream.fork_lossy(reader))
    :catch_up => return :missed(@stream.catch_up(reader))
  }

  :done
}
