// Compares a stream with a fully collected list, in which a reader or a mark is just an index.
import forkstream { Mark, Reader, Refusal, Stream }
import random

type Small = Int where 0 <= it < 8

type Action = next | peek | fork | release | mark | rewind | fork_at | release_mark

// Which of a step's handles come from another stream.
type Foreign = neither | reader | mark | both

// `reader` and `mark` pick from those that have been made so far, whether or not they're still
// live. If the step gets as far as asking for the item at `jams_at`, the source fails.
data Step {
  action: Action,
  reader: u8,
  mark: u8,
  distance: Small,
  jams_at: Small?,
  foreign: Foreign = :neither,
}

type Outcome = item(Text?) | done | refused(Refusal) | jammed

// A released reader or mark has no index.
type Model {
  items: List<Text>,
  readers: List<Int?> = [some(0)],
  marks: List<Int?> = [some(0)],
  // How many of the items have been needed. The end counts as one more.
  needed: Int = 0,
}

fn Model.look(edit self, index: Int, jams_at: Small?) -> Outcome {
  needed = min(index, @items.size) + 1
  if jams_at is some(jam) and @needed <= jam < needed {
    @needed = jam
    return :jammed
  }

  @needed = max(@needed, needed)
  :item(if index < @items.size { some(@items[index]) } else { none })
}

fn Model.apply(edit self, step: Step) -> Outcome {
  reader = Int(step.reader) % @readers.size
  mark = Int(step.mark) % @marks.size
  if step.action is not (:fork_at | :release_mark) {
    if step.foreign is :reader | :both { return :refused(:wrong_stream) }
    if @readers[reader] is none { return :refused(:released) }
  }

  if step.action is :rewind | :fork_at | :release_mark {
    if step.foreign is :mark | :both { return :refused(:wrong_stream) }
    if @marks[mark] is none { return :refused(:released) }
  }

  match step.action {
    :next => {
      index = @readers[reader] else panic("it's live")
      outcome = @look(index, step.jams_at)
      if outcome is :item(some(_)) { @readers[reader] = index + 1 }
      return outcome
    }
    :peek => return @look((@readers[reader] else panic("it's live")) + step.distance, step.jams_at)
    :fork => @readers.push(@readers[reader])
    :release => @readers[reader] = none
    :mark => @marks.push(@readers[reader])
    :rewind => @readers[reader] = @marks[mark]
    :fork_at => @readers.push(@marks[mark])
    :release_mark => @marks[mark] = none
  }

  :done
}

// A source that records what it's asked.
data Tape { items: List<Text>, at: Size = 0, end_count: Int = 0 }
data Jammed {}

fn play(edit tape: Tape, jams_at: Small?) -> Text? {
  if jams_at is some(jam) and jam == tape.at { fail Jammed {} }
  if tape.at == tape.items.size {
    tape.end_count += 1
    return none
  }

  tape.at += 1
  tape.items[tape.at - 1]
}

type Real {
  stream: Stream<Tape, Text>,
  readers: List<Reader<Tape, Text>>,
  marks: List<Mark<Tape, Text>>,
}

fn Real.new(items: [Text], id: Int) -> Real {
  var (stream, reader) = Stream<Tape, Text>.new(Tape { items: copy items }, id)
  mark = stream.mark(reader)
  Real { stream, readers: [reader], marks: [mark] }
}

fn Real.reader(self, step: Step) -> Reader<Tape, Text> {
  @readers[Int(step.reader) % @readers.size]
}

fn Real.mark(self, step: Step) -> Mark<Tape, Text> { @marks[Int(step.mark) % @marks.size] }

fn Real.apply(edit self, step: Step, other: Real) -> Outcome {
  reader = if step.foreign is :reader | :both { other.reader(step) } else { @reader(step) }
  mark = if step.foreign is :mark | :both { other.mark(step) } else { @mark(step) }
  match step.action {
    :next => return :item(@stream.next(reader, (edit tape) => play(edit tape, step.jams_at)))
    :peek => {
      item = @stream.peek(reader, (edit tape) => play(edit tape, step.jams_at), step.distance)
      return :item(item)
    }
    :fork => @readers.push(@stream.fork(reader))
    :release => @stream.release(reader)
    :mark => @marks.push(@stream.mark(reader))
    :rewind => @stream.rewind(reader, mark)
    :fork_at => @readers.push(@stream.fork_at(mark))
    :release_mark => @stream.release_mark(mark)
  }

  :done
}

fn expect_agreement(size: Size, steps: [Step]) {
  items = List.filled_by(size, index => "item {index}")
  var real = Real.new(items, id: 1), model = Model { items }

  // Its handles differ from the first two of `real` only in which stream they belong to.
  other = Real.new(items, id: 2)
  for step in steps {
    outcome = real.apply(step, other) catch e {
      match e {
        Refusal(reason) => Outcome.refused(reason)
        Jammed(_) => Outcome.jammed
      }
    }

    expect outcome == model.apply(step)
    expect real.readers.map(reader => some(real.stream.position(reader)) catch _ { none })
      == model.readers
    expect real.marks.map(mark => some(real.stream.mark_position(mark)) catch _ { none })
      == model.marks

    pulled = min(model.needed, size)
    expect real.stream.source.at == pulled and real.stream.pulled_count() == pulled
    expect real.stream.source.end_count == Int(model.needed > size)
    expect real.stream.is_exhausted == (model.needed > size)

    live = (model.readers + model.marks).filter_map(index => index)
    expect real.stream.handle_count() == live.size
    expect real.stream.buffered_count() == pulled - (live.min() else pulled)
  }
}

test "a stream agrees with a collected list" (size: Small, steps: List<Step>) {
  expect_agreement(size, steps.map(step => Step { ..step, foreign: :neither }))
  expect_agreement(size, steps)
}

test "it agrees on why each call is refused, for live, released and foreign handles" {
  first = Step { action: :next, reader: 0, mark: 0, distance: 0, jams_at: none }
  expect_agreement(3, [
    Step { ..first, action: each(:peek, :release) },
    Step { ..first, action: each(:peek, :release_mark) },
    Step { ..first, action: each(Action.all), foreign: each(Foreign.all) },
  ])
}

test "it agrees for every run of four actions" {
  actions = [each(Action.all), each(Action.all), each(Action.all), each(Action.all)]

  // The steps use the second reader and mark once there is one. Then the first reader reads on.
  var steps = actions.map(action => Step { action, reader: 1, mark: 1, distance: 1, jams_at: none })
  steps.grow_by(4, Step { action: :next, reader: 0, mark: 0, distance: 0, jams_at: none })
  expect_agreement(3, steps)
}

// Generated runs are short, so these ones are long enough to have many live handles.
test "it agrees over long runs" {
  var rng = random.new(each(0..10))
  actions = Action.all + List.filled(24, Action.next)
  steps = List.filled_by(1500, _ => Step {
    action: actions[rng.below(actions.size)],
    reader: u8(rng.below(256)),
    mark: u8(rng.below(256)),
    distance: rng.below(8),
    jams_at: none,
  })

  expect_agreement(200, steps)
}
