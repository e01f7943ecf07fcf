// This file is only here for its proofs, and the package's users can't import it.
//
// A stream can't know what its source will give, so the rules about the source are stated here, for
// a source that plays any list, counts what it's asked, and may fail at any item.
import ./forkstream { Count, Distance, Limit, Mark, Reader, Refusal, Stream }

// `at` counts the items that have been pulled, `end_count` the times that it has said it's
// exhausted, and `jam_count` the times that it has failed.
pub data Tape { items: List<Text>, at: Size = 0, end_count: Int = 0, jam_count: Int = 0 }
pub data Jammed {}

fn play(edit tape: Tape, jams_at: Int?) -> Text? {
  if jams_at == tape.at {
    tape.jam_count += 1
    fail Jammed {}
  }

  if tape.at >= tape.items.size {
    tape.end_count += 1
    return none
  }

  tape.at += 1
  tape.items[tape.at - 1]
}

// A stream after any calls in any order, since there's a method for each call that changes one.
pub type Run { stream: Stream<Tape, Text> }
  claim is_in_step(@stream)

// Each item that was pulled was pulled once and is in its place, and the end was only asked for
// once.
spec fn is_in_step(stream: Stream<Tape, Text>) -> Bool {
  tape = stream.source
  stream.pulled() == tape.at
    and stream.holds_only_items_of(tape.items)
    and tape.end_count == Int(stream.is_exhausted)
    and (not stream.is_exhausted or tape.at == tape.items.size)
}

// Whether the tape has been asked for all that it takes to find the item at `index`, and no more.
spec fn is_played_to(tape: Tape, before: Tape, index: Int) -> Bool {
  tape.at == max(before.at, min(index + 1, tape.items.size))
    and tape.end_count == max(before.end_count, Int(index >= tape.items.size))
}

spec fn is_item(answer: Text?, items: [Text], index: Int) -> Bool {
  if 0 <= index < items.size { answer == items[index] } else { answer is none }
}

spec fn is_as_without_limits(stream: Stream<Tape, Text>, reader: Reader<Tape, Text>) -> Bool {
  stream.limit() is none and not stream.is_lossy(reader)
}

pub fn Run.new(take items: List<Text>, id: Int) -> (Run, Reader<Tape, Text>) {
  claim result.0.stream.source == Tape { items: old items }
  claim result.0.stream.reader_place(result.1) == 0 and result.0.stream.chosen_id() == id

  (stream, reader) = Stream<Tape, Text>.new(Tape { items }, id)
  (Run { stream }, reader)
}

pub fn Run.next(edit self, reader: Reader<Tape, Text>, jams_at: Int?) -> Text? {
  spec before = old @stream.source
  spec place = (old @stream).reader_place(reader)

  claim @stream.source.items == before.items
  claim (fails Refusal(_)) == ((old @stream).read_refusal(reader, 0) is not none)
  claim if fails Refusal(reason) { reason == (old @stream).read_refusal(reader, 0) }
  claim if is_as_without_limits(old @stream, reader) { (fails Refusal(_)) == (place is none) }
  claim @stream.source.jam_count == before.jam_count + Int(fails Jammed(_))
  claim if fails Jammed(_) {
    jams_at == place
      and @stream.source.at == before.at
      and @stream.source.end_count == before.end_count
  }

  claim if succeeds and place is some(index) {
    is_item(result, before.items, index) and is_played_to(@stream.source, before, index)
  }

  // The stream's own claims can't say what `fetch` did, so the proof has to read its code.
  proof {
    unfold Stream.next
    unfold Stream.fill
  }

  @stream.next(reader, (edit tape) => play(edit tape, jams_at))
}

pub fn Run.next_batch(
  edit self,
  reader: Reader<Tape, Text>,
  count: Count,
  jams_at: Int?,
) -> List<Text> {
  spec before = old @stream.source
  spec place = (old @stream).reader_place(reader)

  claim @stream.source.items == before.items
  claim (fails Refusal(_)) == ((old @stream).batch_refusal(reader, count) is not none)
  claim if is_as_without_limits(old @stream, reader) { (fails Refusal(_)) == (place is none) }
  claim @stream.source.jam_count == before.jam_count + Int(fails Jammed(_))
  claim if fails Jammed(_) and place is some(index) {
    jams_at == @stream.source.at and before.at <= @stream.source.at < index + count
  }

  // Each item is the one that `next` gives at that place, and the list only stops short at the end.
  claim if succeeds and place is some(index) {
    result.size == min(count, before.items.size - index)
      and every i, item in result { is_item(item, before.items, index + i) }
  }

  claim if succeeds and count > 0 and place is some(index) {
    is_played_to(@stream.source, before, index + count - 1)
  }

  proof {
    unfold Stream.next_batch
    unfold Stream.fill
  }

  @stream.next_batch(reader, (edit tape) => play(edit tape, jams_at), count)
}

pub fn Run.peek(edit self, reader: Reader<Tape, Text>, distance: Distance, jams_at: Int?) -> Text? {
  spec before = old @stream.source
  spec place = (old @stream).reader_place(reader)

  claim @stream.source.items == before.items
  claim (fails Refusal(_)) == ((old @stream).read_refusal(reader, distance) is not none)
  claim if is_as_without_limits(old @stream, reader) { (fails Refusal(_)) == (place is none) }
  claim @stream.source.jam_count == before.jam_count + Int(fails Jammed(_))
  claim if fails Jammed(_) and place is some(position) {
    jams_at == @stream.source.at and before.at <= @stream.source.at <= position + distance
  }

  claim if succeeds and place is some(position) {
    is_item(result, before.items, position + distance)
      and is_played_to(@stream.source, before, position + distance)
  }

  proof {
    unfold Stream.peek
    unfold Stream.fill
  }

  @stream.peek(reader, (edit tape) => play(edit tape, jams_at), distance)
}

// Catching up and then reading always gets past a gap, and every item that it skips is counted. An
// ordinary reader skips none.
pub fn Run.read_on(edit self, reader: Reader<Tape, Text>) -> (Int, Text?) {
  spec before = old @stream

  claim if succeeds and before.reader_place(reader) is some(index) {
    is_item(result.1, before.source.items, index + result.0)
      and result.0 >= 0
      and (result.0 == 0 or before.is_lossy(reader))
  }

  claim if fails Refusal(reason) and before.reader_place(reader) is not none {
    reason == :full and before.limit() is not none
  }

  missed = @stream.catch_up(reader)
  (missed, @next(reader, none))
}

pub type Change =
  | fork(Reader<Tape, Text>)
  | fork_lossy(Reader<Tape, Text>)
  | catch_up(Reader<Tape, Text>)
  | release(Reader<Tape, Text>)
  | mark(Reader<Tape, Text>)
  | rewind(Reader<Tape, Text>, Mark<Tape, Text>)
  | fork_at(Mark<Tape, Text>)
  | release_mark(Mark<Tape, Text>)
  | set_limit(Limit?)

// None of the other calls touches the source.
pub fn Run.change(edit self, change: Change) {
  claim @stream.source == old @stream.source

  match change {
    :fork(reader) => _ = @stream.fork(reader)
    :fork_lossy(reader) => _ = @stream.fork_lossy(reader)
    :catch_up(reader) => _ = @stream.catch_up(reader)
    :release(reader) => @stream.release(reader)
    :mark(reader) => _ = @stream.mark(reader)
    :rewind(reader, mark) => @stream.rewind(reader, mark)
    :fork_at(mark) => _ = @stream.fork_at(mark)
    :release_mark(mark) => @stream.release_mark(mark)
    :set_limit(limit) => @stream.set_limit(limit)
  }
}

pub type Call =
  | next(Reader<Tape, Text>)
  | next_batch(Reader<Tape, Text>, Count)
  | peek(Reader<Tape, Text>, Distance)
  | position(Reader<Tape, Text>)
  | mark_position(Mark<Tape, Text>)
  | change(Change)

// Whether the call is given a handle that's live in `stream`.
spec fn uses_handle_of(call: Call, stream: Stream<Tape, Text>) -> Bool {
  match call {
    :next(reader) | :next_batch(reader, _) | :peek(reader, _) | :position(reader) =>
      stream.reader_place(reader) is not none
    :change(:fork(reader) | :release(reader) | :mark(reader)) =>
      stream.reader_place(reader) is not none
    :change(:fork_lossy(reader) | :catch_up(reader)) => stream.reader_place(reader) is not none
    :mark_position(mark) | :change(:fork_at(mark) | :release_mark(mark)) =>
      stream.mark_place(mark) is not none
    :change(:rewind(reader, mark)) =>
      stream.reader_place(reader) is not none or stream.mark_place(mark) is not none
    :change(:set_limit(_)) => false
  }
}

// Whatever two streams with different ids have been through, a handle that works in one never
// reads, moves or releases anything in the other.
pub fn Run.mix_up(edit self, other: Run, call: Call) {
  claim if other.stream.chosen_id() != @stream.chosen_id() and uses_handle_of(call, other.stream) {
    fails Refusal and identical(self, old self)
  }

  match call {
    :next(reader) => _ = @next(reader, none)
    :next_batch(reader, count) => _ = @next_batch(reader, count, none)
    :peek(reader, distance) => _ = @peek(reader, distance, none)
    :position(reader) => _ = @stream.position(reader)
    :mark_position(mark) => _ = @stream.mark_position(mark)
    :change(change) => @change(change)
  }
}

// This call has the claims about what's buffered checked for a stream of Texts.
pub fn Run.buffered_count(self) -> Size { @stream.buffered_count() }

pub fn Run.pulled_count(self) -> Int {
  claim result == @stream.source.at

  @stream.pulled_count()
}

// The buffered items are the last ones that were played, so the tape carries on where they end.
pub fn Run.into_parts(take self) -> (Tape, List<Text>) {
  spec tape = old @stream.source

  claim result.0 == tape
  claim result.1 == tape.items[tape.at - (old @stream).buffered()..tape.at]

  Run { stream } = take self
  stream.into_parts()
}
