// The steps that both the model and a real stream take, and what can come of them.
import forkstream { Refusal }

pub type Small = Int where 0 <= it < 8

pub type SmallLimit = Int where 1 <= it <= 8

pub table Action | takes_reader: Bool | takes_mark: Bool | refuses_behind: Bool {
  next           | true               | false            | true
  next_batch     | true               | false            | true
  peek           | true               | false            | true
  fork           | true               | false            | true
  release        | true               | false            | false
  mark           | true               | false            | true
  rewind         | true               | true             | false
  fork_at        | false              | true             | false
  release_mark   | false              | true             | false
  set_limit      | false              | false            | false
  fork_lossy     | true               | false            | true
  catch_up       | true               | false            | false
}

// Which of a step's handles come from another stream.
pub type Foreign = neither | reader | mark | both

// `reader` and `mark` pick from those that have been made so far, whether or not they're still
// live. If the step asks for more than `jams_after` new items, the source fails.
pub data Step {
  action: Action,
  reader: u16,
  mark: u16,
  distance: Small,
  count: Small,
  jams_after: Small?,
  foreign: Foreign = :neither,
  limit: SmallLimit? = none,
}

pub type Outcome = item(Text?) | batch(List<Text>) | missed(Int) | done | refused(Refusal) | jammed

// A handle, by its place among the readers or among the marks.
pub type Made = reader(Int) | mark(Int)
