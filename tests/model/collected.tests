// The model: a fully collected list, in which a reader or a mark is just an index. It's written
// from the rules, and shares no code with the stream.
import ./terms { Made, Outcome, Small, Step }

// A released reader or mark has no index.
pub data Model {
  items: List<Text>,
  readers: List<Int?> = [some(0)],
  marks: List<Int?> = [some(0)],
  // How many of the items have been needed. The end counts as one more.
  needed: Int = 0,
  limit: Int? = none,
  // Which of the readers are lossy.
  lossy: Set<Int> = Set(),
  // The limit has taken every item before this index.
  dropped: Int = 0,
  made: List<Made> = [:reader(0), :mark(0)],
}

pub fn Model.of(size: Size) -> Model {
  Model { items: List.filled_by(size, index => "item {index}") }
}

pub fn live_count(places: [Int?]) -> Int { places.count(place => place is not none) }

pub fn Model.pulled(self) -> Int { min(@needed, @items.size) }

fn earliest(places: [Int?]) -> Int? { places.filter_map(index => index).min() }

fn Model.earliest_ordinary(self) -> Int? {
  ordinary = List.filled_by(@readers.size, at => if @lossy.has(at) { none } else { @readers[at] })
  earliest(ordinary + @marks)
}

// The items that have been pulled and not dropped, from the earliest live reader or mark onward.
pub fn Model.reachable(self) -> [Text] {
  @items[max(earliest(@readers + @marks) else @pulled(), @dropped)..@pulled()]
}

pub fn Model.blockers(self) -> List<Made> {
  first = @earliest_ordinary() else return []
  @made.filter(handle => match handle {
    :reader(at) => not @lossy.has(at) and @readers[at] == first
    :mark(at) => @marks[at] == first
  })
}

fn Model.drop_to_fit(edit self) {
  while @limit is some(limit) and @reachable().size > limit { @dropped += 1 }
}

fn Model.look(edit self, place: Int, distance: Int, jams_after: Small?) -> Outcome {
  index = place + distance
  first_kept = min(@earliest_ordinary() else place, place)
  knows_end = @needed > @items.size
  if @limit is some(limit) and index - first_kept + 1 > limit and not knows_end {
    return :refused(:full)
  }

  needed = min(index, @items.size) + 1
  if jams_after is some(count) and @needed + count < needed {
    @needed += count
    @drop_to_fit()
    return :jammed
  }

  @needed = max(@needed, needed)
  @drop_to_fit()
  :item(if index < @items.size { some(@items[index]) } else { none })
}

fn Model.read(edit self, reader: Int, jams_after: Small?) -> Outcome {
  index = @readers[reader] else panic("it's live")
  outcome = @look(index, 0, jams_after)
  if outcome is :item(some(_)) { @readers[reader] = index + 1 }
  outcome
}

// A batch gives what so many single reads would. But it's all or nothing, so it's refused or fails
// as a look at its last item does.
fn Model.read_batch(edit self, reader: Int, count: Int, jams_after: Small?) -> Outcome {
  if count > 0 {
    outcome = @look(@readers[reader] else panic("it's live"), count - 1, jams_after)
    if outcome is not :item(_) { return outcome }
  }

  var batch = List<Text>()
  for _ in 0..count {
    if @read(reader, none) is :item(some(item)) { batch.push(item) }
  }

  :batch(batch)
}

fn Model.add_reader(edit self, place: Int?) {
  @made.push(:reader(@readers.size))
  @readers.push(place)
}

fn Model.add_mark(edit self, place: Int?) {
  @made.push(:mark(@marks.size))
  @marks.push(place)
}

pub fn Model.apply(edit self, step: Step) -> Outcome {
  reader = Int(step.reader) % @readers.size
  mark = Int(step.mark) % @marks.size
  if step.action.takes_reader {
    if step.foreign is :reader | :both { return :refused(:wrong_stream) }
    index = @readers[reader] else return :refused(:released)
    if step.action.refuses_behind and index < @dropped { return :refused(:behind) }
  }

  if step.action.takes_mark {
    if step.foreign is :mark | :both { return :refused(:wrong_stream) }
    if @marks[mark] is none { return :refused(:released) }
  }

  match step.action {
    :next => return @read(reader, step.jams_after)
    :next_batch => return @read_batch(reader, step.count, step.jams_after)
    :peek => {
      index = @readers[reader] else panic("it's live")
      return @look(index, step.distance, step.jams_after)
    }
    :fork => @add_reader(@readers[reader])
    :release => @readers[reader] = none
    :mark => @add_mark(@readers[reader])
    :rewind => @readers[reader] = @marks[mark]
    :fork_at => @add_reader(@marks[mark])
    :release_mark => @marks[mark] = none
    :set_limit => {
      kept = @pulled() - (@earliest_ordinary() else @pulled())
      if step.limit is some(limit) and limit < kept { return :refused(:full) }
      @limit = step.limit
      @drop_to_fit()
    }
    :fork_lossy => {
      @lossy.add(@readers.size)
      @add_reader(@readers[reader])
    }
    :catch_up => {
      index = @readers[reader] else panic("it's live")
      oldest = @pulled() - @reachable().size
      if index >= oldest { return :missed(0) }
      @readers[reader] = oldest
      return :missed(oldest - index)
    }
  }

  :done
}
