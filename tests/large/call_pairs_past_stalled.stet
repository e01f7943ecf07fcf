// Checks that no call is slowed by stalled lossy readers, whatever other call comes between. It
// repeats every pair of calls in every layout, which takes seconds if either one looks at each held
// item or each lossy reader, and milliseconds otherwise.
import forkstream { Mark, Refusal }
import ../budget
import ../counter { Counter, Jammed, NumberReader, Numbers, count_up, numbers }

const backlog = 600_000
const stalled_count = 80_000
const round_count = 20_000

// The slow reader starts this far from the end, and never gets past it.
const slow_lag = 2 * round_count

// The largest count that the slow reader leaves room for at first.
const room = backlog - slow_lag

// Where the stalled readers are: all at the first item, all before it, or each at its own place.
type Layout = first | behind | spread

type Call =
  | refused_batch
  | refused_peek
  | refused_limit
  | failed_read
  | failed_batch
  | failed_peek
  | accepted_limit
  | blockers
  | counts
  | slow_read
  | slow_batch
  | slow_backtrack
  | lossy_backtrack
  | lossy_catch_up
  | lossy_fork
  | lossy_rewind
  // Makes or releases a mark on a stalled reader, so that the earliest ordinary handle jumps.
  | lossy_mark

fn jam(edit _source: Counter) -> Int? { fail Jammed {} }

// A full stream, most of whose items only lossy readers can reach.
type FullStream {
  stream: Numbers,
  fast: NumberReader,
  slow: NumberReader,
  // This one is at the first item.
  lossy: NumberReader,
  mark: Mark<Counter, Int>? = none,
}

fn FullStream.new(layout: Layout) -> FullStream {
  var (stream, fast) = numbers(limit: backlog)
  lossy = stream.fork_lossy(fast)
  for _ in 0..stalled_count {
    _ = stream.fork_lossy(fast)
    if layout is :spread { _ = stream.next_batch(fast, count_up, room / stalled_count) }
  }

  slow_start = if layout is :behind { room + 1000 } else { room }
  while stream.position(fast) < slow_start { _ = stream.next(fast, count_up) }
  slow = stream.fork(fast)
  for _ in 0..slow_lag { _ = stream.next(fast, count_up) }
  _ = stream.catch_up(lossy)
  FullStream { stream, fast, slow, lossy }
}

fn FullStream.backtrack(edit self, reader: NumberReader) {
  mark = @stream.mark(reader)
  _ = @stream.next(reader, count_up)
  @stream.rewind(reader, mark)
  @stream.release_mark(mark)
}

fn FullStream.make(edit self, call: Call) {
  match call {
    :refused_batch => _ = @stream.next_batch(@fast, count_up, backlog)
    :refused_peek => _ = @stream.peek(@fast, count_up, backlog - 1)
    :refused_limit => @stream.set_limit(1)
    :failed_read => _ = @stream.next(@fast, jam)
    :failed_batch => _ = @stream.next_batch(@fast, jam, room)
    :failed_peek => _ = @stream.peek(@fast, jam, room - 1)
    :accepted_limit => @stream.set_limit(backlog + Int(@stream.limit() == backlog))
    :blockers => if @stream.blockers().size != 1 { panic("one handle is the earliest") }
    :counts => if @stream.handle_count() < stalled_count or @stream.buffered_count() != backlog {
      panic("the stalled readers keep the stream full")
    }
    :slow_read => _ = @stream.next(@slow, count_up)
    :slow_batch => _ = @stream.next_batch(@slow, count_up, 1)
    :slow_backtrack => @backtrack(@slow)
    :lossy_backtrack => @backtrack(@lossy)
    :lossy_catch_up => _ = @stream.catch_up(@lossy)
    :lossy_fork => @stream.release(@stream.fork_lossy(@lossy))
    :lossy_rewind => {
      mark = @stream.mark(@lossy)
      reader = @stream.fork(@fast)
      @stream.rewind(reader, mark)
      @stream.release(@stream.fork_at(mark))
      @stream.release_mark(mark)
      @stream.release(reader)
    }
    :lossy_mark => if @mark.take() is some(mark) {
      @stream.release_mark(mark)
    } else {
      @mark = @stream.mark(@lossy)
    }
  }
}

// Whether the call ends as its name says.
fn FullStream.ends_rightly(edit self, call: Call) -> Bool {
  is_refused = call is :refused_batch | :refused_peek | :refused_limit
  needs_source = call is :failed_read | :failed_batch | :failed_peek
  is_full = is_refused or (needs_source and @mark is not none)
  @make(call) catch e {
    return match e {
      Refusal(reason) => reason is :full and is_full
      Jammed(_) => needs_source and not is_full
    }
  }

  not is_refused and not needs_source
}

fn repeats_rightly(layout: Layout, first: Call, second: Call) -> Bool {
  var full = FullStream.new(layout)
  for _ in 0..round_count {
    if not full.ends_rightly(first) or not full.ends_rightly(second) { return false }
  }

  true
}

fn main() {
  for layout in Layout.all {
    for index, first in Call.all {
      for second in Call.all[index + 1..] {
        name = "{first} and {second} in the layout {layout}"
        budget.check(name, cpu: 1s, () => repeats_rightly(layout, first, second))
      }
    }
  }
}
