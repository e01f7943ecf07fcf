// Checks that it's quick to try a call again and again, past lossy readers that have stalled.
import forkstream { Refusal }
import ../budget
import ../counter { Counter, Jammed, NumberReader, Numbers, count_up }

// A stream whose slow reader moves on by one item each time that it gets a call refused.
type Chase {
  stream: Numbers,
  fast: NumberReader,
  slow: NumberReader,
  stalled: NumberReader,
  refusal_count: Int = 0,
}

// The fast reader has read `backlog` items, and the others none.
fn Chase.new(limit: Int?, backlog: Int, source: Counter = Counter {}) -> Chase {
  var (stream, fast) = Numbers.new(source, id: 1)
  stream.set_limit(limit)
  slow = stream.fork(fast)
  stalled = stream.fork_lossy(fast)
  for _ in 0..backlog { _ = stream.next(fast, count_up) }
  Chase { stream, fast, slow, stalled }
}

fn Chase.make_room(edit self) {
  @refusal_count += 1
  _ = @stream.next(@slow, count_up)
}

// Whether the slow reader has read one item for each refusal, and the stalled one missed as many.
fn Chase.ends_with(edit self, refusal_count: Int, held_count: Int) -> Bool {
  @refusal_count == refusal_count
    and @stream.position(@slow) == refusal_count
    and @stream.buffered_count() == held_count
    and @stream.catch_up(@stalled) == refusal_count
}

fn retries_batches() -> Bool {
  var chase = Chase.new(1_000_000, backlog: 0)
  while chase.stream.position(chase.fast) < 5_000_000 {
    _ = chase.stream.next_batch(chase.fast, count_up, 100_000) catch Refusal.full {
      chase.make_room()
    }
  }

  chase.ends_with(4_000_000, held_count: 1_000_000)
}

fn retries_far_peek() -> Bool {
  var chase = Chase.new(500_000, backlog: 500_000)
  loop {
    item = chase.stream.peek(chase.fast, count_up, 299_999) catch Refusal.full {
      chase.make_room()
      continue
    }

    return item == 799_999 and chase.ends_with(300_000, held_count: 500_000)
  }
}

fn retries_failing_batch() -> Bool {
  size = 200_000
  var chase = Chase.new(size, backlog: size, source: Counter { jams_at: size, keeps_jamming: true })
  chase.stream.release(chase.slow)
  var failure_count = 0
  loop {
    batch = chase.stream.next_batch(chase.fast, count_up, size) catch Jammed(_) {
      failure_count += 1
      continue
    }

    return failure_count == size
      and batch == List.filled_by(size, index => size + index)
      and chase.stream.buffered_count() == size
      and chase.stream.catch_up(chase.stalled) == size
  }
}

fn retries_limit(backtracks: Bool) -> Bool {
  var chase = Chase.new(none, backlog: 500_000)
  while chase.stream.limit() is none {
    if backtracks {
      mark = chase.stream.mark(chase.stalled)
      if chase.stream.next(chase.stalled, count_up) != 0 { return false }
      chase.stream.rewind(chase.stalled, mark)
      chase.stream.release_mark(mark)
    }

    chase.stream.set_limit(1000) catch Refusal.full { chase.make_room() }
  }

  chase.ends_with(499_000, held_count: 1000)
}

fn asks_who_is_in_the_way() -> Bool {
  var chase = Chase.new(1000, backlog: 0)
  for _ in 1..100_000 { _ = chase.stream.fork_lossy(chase.fast) }
  while chase.stream.position(chase.fast) < 500_000 {
    _ = chase.stream.next(chase.fast, count_up) catch Refusal.full {
      if chase.stream.blockers() != [:reader(chase.slow)] { return false }
      chase.make_room()
    }
  }

  chase.ends_with(499_000, held_count: 1000)
}

type Case = batches | far_peek | failing_batch | limit | limit_with_backtracking | blockers

fn ends_rightly(case: Case) -> Bool {
  match case {
    :batches => retries_batches()
    :far_peek => retries_far_peek()
    :failing_batch => retries_failing_batch()
    :limit => retries_limit(backtracks: false)
    :limit_with_backtracking => retries_limit(backtracks: true)
    :blockers => asks_who_is_in_the_way()
  }
}

fn main() {
  for case in Case.all { budget.check(case.name, cpu: 2s, () => ends_rightly(case)) }
}
