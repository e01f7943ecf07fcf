// The steps that both the model and a real stream take, and what can come of them.
import forkstream { Refusal }

pub type Small = Int where 0 <= it < 8

pub type SmallLimit = Int where 1 <= it <= 8

pub type Action =
  | next
  | next_batch
  | peek
  | fork
  | release
  | mark
  | rewind
  | fork_at
  | release_mark
  | set_limit
  | fork_lossy
  | catch_up

// Which of a step's handles come from another stream.
pub type Foreign = neither | reader | mark | both

// `reader` and `mark` pick from those that have been made so far, whether or not they're still
// live. If the step asks for more than `jams_after` new items, the source fails. A batch takes
// `distance` as its count.
pub data Step {
  action: Action,
  reader: u16,
  mark: u16,
  distance: Small,
  jams_after: Small?,
  foreign: Foreign = :neither,
  limit: SmallLimit? = none,
}

pub type Outcome = item(Text?) | batch(List<Text>) | missed(Int) | done | refused(Refusal) | jammed

// A handle, by its place among the readers or among the marks.
pub type Made = reader(Int) | mark(Int)
