// Compares a stream with a fully collected list, in which a reader or a mark is just an index.
import forkstream { Blocker, Mark, Reader, Refusal, Stream }
import random
import ./counter { Counter, Jammed, count_up }

type Small = Int where 0 <= it < 8

type SmallLimit = Int where 1 <= it <= 8

type Action =
  | next
  | next_batch
  | peek
  | fork
  | release
  | mark
  | rewind
  | fork_at
  | release_mark
  | set_limit
  | fork_lossy
  | catch_up

// Which of a step's handles come from another stream.
type Foreign = neither | reader | mark | both

// `reader` and `mark` pick from those that have been made so far, whether or not they're still
// live. If the step asks for more than `jams_after` new items, the source fails. A batch takes
// `distance` as its count.
data Step {
  action: Action,
  reader: u16,
  mark: u16,
  distance: Small,
  jams_after: Small?,
  foreign: Foreign = :neither,
  limit: SmallLimit? = none,
}

type Outcome = item(Text?) | batch(List<Text>) | missed(Int) | done | refused(Refusal) | jammed

// A handle, by its place among the readers or among the marks.
type Made = reader(Int) | mark(Int)

// A released reader or mark has no index.
type Model {
  items: List<Text>,
  readers: List<Int?> = [some(0)],
  marks: List<Int?> = [some(0)],
  // How many of the items have been needed. The end counts as one more.
  needed: Int = 0,
  limit: Int? = none,
  // Which of the readers are lossy.
  lossy: Set<Int> = Set(),
  // The limit has taken every item before this index.
  dropped: Int = 0,
  made: List<Made> = [:reader(0), :mark(0)],
}

fn Model.of(size: Size) -> Model {
  Model { items: List.filled_by(size, index => "item {index}") }
}

fn live_count(places: [Int?]) -> Int { places.count(place => place is not none) }

fn Model.pulled(self) -> Int { min(@needed, @items.size) }

fn earliest(places: [Int?]) -> Int? { places.filter_map(index => index).min() }

fn Model.earliest_ordinary(self) -> Int? {
  ordinary = List.filled_by(@readers.size, at => if @lossy.has(at) { none } else { @readers[at] })
  earliest(ordinary + @marks)
}

// The items that have been pulled and not dropped, from the earliest live reader or mark onward.
fn Model.reachable(self) -> [Text] {
  @items[max(earliest(@readers + @marks) else @pulled(), @dropped)..@pulled()]
}

fn Model.blockers(self) -> List<Made> {
  first = @earliest_ordinary() else return []
  @made.filter(handle => match handle {
    :reader(at) => not @lossy.has(at) and @readers[at] == first
    :mark(at) => @marks[at] == first
  })
}

fn Model.drop_to_fit(edit self) {
  while @limit is some(limit) and @reachable().size > limit { @dropped += 1 }
}

fn Model.look(edit self, place: Int, distance: Int, jams_after: Small?) -> Outcome {
  index = place + distance
  first_kept = min(@earliest_ordinary() else place, place)
  knows_end = @needed > @items.size
  if @limit is some(limit) and index - first_kept + 1 > limit and not knows_end {
    return :refused(:full)
  }

  needed = min(index, @items.size) + 1
  if jams_after is some(count) and @needed + count < needed {
    @needed += count
    @drop_to_fit()
    return :jammed
  }

  @needed = max(@needed, needed)
  @drop_to_fit()
  :item(if index < @items.size { some(@items[index]) } else { none })
}

fn Model.read(edit self, reader: Int, jams_after: Small?) -> Outcome {
  index = @readers[reader] else panic("it's live")
  outcome = @look(index, 0, jams_after)
  if outcome is :item(some(_)) { @readers[reader] = index + 1 }
  outcome
}

// A batch gives what so many single reads would. But it's all or nothing, so it's refused or fails
// as a look at its last item does.
fn Model.read_batch(edit self, reader: Int, count: Int, jams_after: Small?) -> Outcome {
  if count > 0 {
    outcome = @look(@readers[reader] else panic("it's live"), count - 1, jams_after)
    if outcome is not :item(_) { return outcome }
  }

  var batch = List<Text>()
  for _ in 0..count {
    if @read(reader, none) is :item(some(item)) { batch.push(item) }
  }

  :batch(batch)
}

fn Model.apply(edit self, step: Step) -> Outcome {
  reader = Int(step.reader) % @readers.size
  mark = Int(step.mark) % @marks.size
  if step.action is not (:fork_at | :release_mark | :set_limit) {
    if step.foreign is :reader | :both { return :refused(:wrong_stream) }
    index = @readers[reader] else return :refused(:released)
    if step.action is :next | :next_batch | :peek | :mark | :fork | :fork_lossy
        and index < @dropped {
      return :refused(:behind)
    }
  }

  if step.action is :rewind | :fork_at | :release_mark {
    if step.foreign is :mark | :both { return :refused(:wrong_stream) }
    if @marks[mark] is none { return :refused(:released) }
  }

  match step.action {
    :next => return @read(reader, step.jams_after)
    :next_batch => return @read_batch(reader, step.distance, step.jams_after)
    :peek => {
      index = @readers[reader] else panic("it's live")
      return @look(index, step.distance, step.jams_after)
    }
    :fork => @readers.push(@readers[reader])
    :release => @readers[reader] = none
    :mark => @marks.push(@readers[reader])
    :rewind => @readers[reader] = @marks[mark]
    :fork_at => @readers.push(@marks[mark])
    :release_mark => @marks[mark] = none
    :set_limit => {
      kept = @pulled() - (@earliest_ordinary() else @pulled())
      if step.limit is some(limit) and limit < kept { return :refused(:full) }
      @limit = step.limit
      @drop_to_fit()
    }
    :fork_lossy => {
      @lossy.add(@readers.size)
      @readers.push(@readers[reader])
    }
    :catch_up => {
      index = @readers[reader] else panic("it's live")
      oldest = @pulled() - @reachable().size
      if index >= oldest { return :missed(0) }
      @readers[reader] = oldest
      return :missed(oldest - index)
    }
  }

  if step.action is :fork | :fork_at | :fork_lossy { @made.push(:reader(@readers.size - 1)) }
  if step.action is :mark { @made.push(:mark(@marks.size - 1)) }
  :done
}

// Each step chooses where the source jams, so `fetch` has to pass that on.
fn next_item(edit source: Counter, jams_at: Int?) -> Text? {
  source.jams_at = jams_at
  "item {try count_up(edit source)}"
}

type Real {
  stream: Stream<Counter, Text>,
  readers: List<Reader<Counter, Text>>,
  marks: List<Mark<Counter, Text>>,
}

fn Real.new(size: Size, id: Int) -> Real {
  var (stream, reader) = Stream<Counter, Text>.new(Counter { ends_at: size }, id)
  mark = stream.mark(reader)
  Real { stream, readers: [reader], marks: [mark] }
}

fn Real.reader(self, step: Step) -> Reader<Counter, Text> {
  @readers[Int(step.reader) % @readers.size]
}

fn Real.mark(self, step: Step) -> Mark<Counter, Text> { @marks[Int(step.mark) % @marks.size] }

fn Real.blocker(self, handle: Made) -> Blocker<Counter, Text> {
  match handle {
    :reader(at) => :reader(@readers[at])
    :mark(at) => :mark(@marks[at])
  }
}

fn Real.apply(edit self, step: Step, other: Real) -> Outcome {
  reader = if step.foreign is :reader | :both { other.reader(step) } else { @reader(step) }
  mark = if step.foreign is :mark | :both { other.mark(step) } else { @mark(step) }
  jams_at = step.jams_after.map(count => @stream.source.next + count)
  match step.action {
    :next => return :item(@stream.next(reader, (edit source) => next_item(edit source, jams_at)))
    :next_batch => {
      batch =
        @stream.next_batch(reader, (edit source) => next_item(edit source, jams_at), step.distance)
      return :batch(batch)
    }
    :peek => {
      item = @stream.peek(reader, (edit source) => next_item(edit source, jams_at), step.distance)
      return :item(item)
    }
    :fork => @readers.push(@stream.fork(reader))
    :release => @stream.release(reader)
    :mark => @marks.push(@stream.mark(reader))
    :rewind => @stream.rewind(reader, mark)
    :fork_at => @readers.push(@stream.fork_at(mark))
    :release_mark => @stream.release_mark(mark)
    :set_limit => @stream.set_limit(step.limit)
    :fork_lossy => @readers.push(@stream.fork_lossy(reader))
    :catch_up => return :missed(@stream.catch_up(reader))
  }

  :done
}

fn expect_agreement(size: Size, steps: [Step]) {
  var model = Model.of(size)
  var real = Real.new(size, id: 1)

  // Its handles differ from the first two of `real` only in which stream they belong to.
  other = Real.new(size, id: 2)
  for step in steps {
    outcome = real.apply(step, other) catch e {
      match e {
        Refusal(reason) => Outcome.refused(reason)
        Jammed(_) => Outcome.jammed
      }
    }

    expect outcome == model.apply(step)
    expect real.readers.map(reader => some(real.stream.position(reader)) catch _ { none })
      == model.readers
    expect real.marks.map(mark => some(real.stream.mark_position(mark)) catch _ { none })
      == model.marks

    pulled = model.pulled()
    expect real.stream.source.next == pulled and real.stream.pulled_count() == pulled
    expect real.stream.source.ends == Int(model.needed > size)
    expect real.stream.is_exhausted == (model.needed > size)

    expect real.stream.handle_count() == live_count(model.readers + model.marks)
    expect real.stream.buffered_count() == model.reachable().size
    expect real.stream.limit() == model.limit
    expect real.stream.blockers() == model.blockers().map(handle => real.blocker(handle))
  }

  (source, buffered) = (take real.stream).into_parts()
  expect source.next == model.pulled() and source.ends == Int(model.needed > size)
  expect buffered == model.reachable()
}

test "a stream agrees with a collected list" (size: Small, steps: List<Step>) {
  expect_agreement(size, steps.map(step => Step { ..step, foreign: :neither }))
  expect_agreement(size, steps.map(step => Step { ..step, limit: none }))
  expect_agreement(size, steps)
}

test "it agrees on why each call is refused, for live, released and foreign handles" {
  first = Step { action: :next, reader: 0, mark: 0, distance: 0, jams_after: none }
  expect_agreement(3, [
    Step { ..first, action: each(:peek, :release) },
    Step { ..first, action: each(:peek, :release_mark) },
    Step { ..first, action: each(Action.all), distance: each(0, 2), foreign: each(Foreign.all) },
  ])
}

test "it agrees for every run of four actions" {
  actions = [each(Action.all), each(Action.all), each(Action.all), each(Action.all)]

  // The steps use the second reader and mark once there is one. Then the first reader reads on.
  var steps =
    actions.map(action => Step { action, reader: 1, mark: 1, distance: 1, jams_after: none })
  steps.grow_by(4, Step { action: :next, reader: 0, mark: 0, distance: 0, jams_after: none })
  expect_agreement(3, steps)
}

test "it agrees over long runs in which most handles have been released" {
  var rng = random.new(each(0..10))
  actions = Action.all + List.filled(24, Action.next)
  steps = List.filled_by(1500, _ => Step {
    action: actions[rng.below(actions.size)],
    reader: u16(rng.below(256)),
    mark: u16(rng.below(256)),
    distance: rng.below(8),
    jams_after: none,
  })

  expect_agreement(200, steps)
}

// Picks a live handle, apart from one time in twenty, when it may pick a released one.
fn pick(edit rng: random.Rng, places: [Int?]) -> u16 {
  live = List.filled_by(places.size, at => at).filter(at => places[at] is not none)
  u16(
    if live.is_empty() or rng.below(20) == 0 {
      rng.below(places.size)
    } else {
      live[rng.below(live.size)]
    }
  )
}

// Generated runs are short, so this plans one that's long. It keeps up to `crowd` readers and as
// many marks live, goes on well past the source's end, and then releases every handle.
fn busy_run(seed: u32, size: Size, crowd: Int, has_limits: Bool = false) -> List<Step> {
  var rng = random.new(seed), model = Model.of(size), steps = List<Step>(), steps_left = 300

  // Readers only fall behind while few ordinary handles hold the stream back.
  favored: List<Action> = if has_limits {
    [:fork_lossy, :fork_lossy, :catch_up, :release_mark, :release_mark, :release]
  } else {
    [:fork, :mark]
  }

  actions = Action.all[..] + favored + List.filled(24, Action.next)
  while steps_left > 0 {
    step = Step {
      action: actions[rng.below(actions.size)],
      reader: pick(edit rng, model.readers),
      mark: pick(edit rng, model.marks),
      distance: rng.below(8),
      jams_after: if rng.below(2) == 0 { some(rng.below(3)) } else { none },
      foreign: if rng.below(40) == 0 { Foreign.all[rng.below(4)] } else { :neither },
      limit: if has_limits and rng.below(20) > 0 { some(1 + rng.below(8)) } else { none },
    }

    readers = live_count(model.readers)
    if step.action is :release and readers == 1 { continue }
    if step.action is :fork | :fork_at | :fork_lossy and readers == crowd { continue }
    if step.action is :mark and live_count(model.marks) == crowd { continue }
    is_lossy_read = step.action is :next and model.lossy.has(Int(step.reader))
    if has_limits and is_lossy_read and rng.below(2) == 0 { continue }
    _ = model.apply(step)
    steps.push(step)
    if model.readers.has(size) { steps_left -= 1 }
  }

  last = Step { action: :release, reader: 0, mark: 0, distance: 0, jams_after: none }
  for at, place in model.readers {
    if place is not none { steps.push(Step { ..last, reader: u16(at) }) }
  }

  for at, place in model.marks {
    if place is not none {
      steps.push(Step { ..last, action: :release_mark, mark: u16(at) })
    }
  }

  steps
}

test "it agrees over long, busy runs" (seed: u32) {
  steps = busy_run(seed, 50, crowd: 4, has_limits: each(false, true))
  expect_agreement(50, steps)

  // This one ends the stream while it still has handles.
  expect_agreement(50, steps[..steps.size / 2])
}

test "it agrees over long runs that are known to reach every kind of outcome" {
  size = 300
  steps = busy_run(u32(each(0..4)), size, crowd: each(2, 5, 16))
  expect_agreement(size, steps)

  // A change to the plan could otherwise leave these runs testing very little.
  var model = Model.of(size)
  outcomes = steps.map(step => model.apply(step))
  expect outcomes.count(outcome => outcome is :refused(_)) < steps.size / 10
  for kind in [Outcome.jammed, :item(none), :refused(:released), :refused(:wrong_stream)] {
    expect outcomes.count(outcome => outcome == kind) >= 10
  }
}

test "it agrees for every run of three actions by a lossy reader that's behind, or about to be" {
  step = Step { action: :next, reader: 0, mark: 1, distance: 1, jams_after: none }
  var steps: List<Step> = [
    Step { ..step, action: :fork_lossy },
    Step { ..step, action: :release_mark },
    Step { ..step, action: :set_limit, limit: 2 },
  ]

  steps.grow_by(each(2, 3), step)
  steps.push(Step { ..step, action: :mark })
  for _ in 0..3 {
    steps.push(Step { ..step, action: each(Action.all), reader: 1, limit: 1 })
  }

  steps.grow_by(2, step)
  steps.push(Step { ..step, action: :catch_up, reader: 1 })
  expect_agreement(6, steps)
}

test "it agrees over long runs that are known to fill the stream and leave readers behind" {
  size = 300
  steps = busy_run(u32(each(0..4)), size, crowd: each(3, 5), has_limits: true)
  expect_agreement(size, steps)

  var model = Model.of(size)
  outcomes = steps.map(step => model.apply(step))
  expect outcomes.count(outcome => outcome is :missed(count) and count > 0) >= 5
  for kind in [Outcome.jammed, :item(none), :refused(:full), :refused(:behind)] {
    expect outcomes.count(outcome => outcome == kind) >= 10
  }
}

test "it agrees for every two batches, whatever the limit, the other readers and the failures" {
  step = Step { action: :next_batch, reader: 0, mark: 0, distance: 0, jams_after: none }
  expect_agreement(4, [
    Step { ..step, action: :release_mark },
    Step { ..step, action: :set_limit, limit: each(none, some(2), some(3)) },

    // The peek makes no second reader, so then the first one reads both batches.
    Step { ..step, action: each(:peek, :fork, :fork_lossy) },
    Step { ..step, distance: each(0..=5), jams_after: each(none, some(0), some(2)) },
    Step { ..step, distance: each(0..=5), reader: each(0, 1) },
    step,
    Step { ..step, action: :next },
  ])
}
