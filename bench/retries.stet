// Tries calls again and again past lossy readers that have stalled. test/large.sh runs it.
import forkstream { Reader, Refusal, Stream }
import tasks

// Gives 1, 2, 3 and so on. Past `steady_count` items, it fails once before each one.
data Counter { given: Int = 0, steady_count: Int = Int.max_value(), has_failed: Bool = false }
data NotReady {}

fn count_up(edit counter: Counter) -> Int? {
  if counter.given >= counter.steady_count {
    counter.has_failed = not counter.has_failed
    if counter.has_failed { fail NotReady {} }
  }

  counter.given += 1
  counter.given
}

type Scene {
  stream: Stream<Counter, Int>,
  fast: Reader<Counter, Int>,
  slow: Reader<Counter, Int>,
  stalled: Reader<Counter, Int>,
  refusal_count: Int = 0,
}

// The fast reader has read `backlog` items, and the others none.
fn Scene.new(limit: Int?, backlog: Int, counter: Counter = Counter {}) -> Scene {
  var (stream, fast) = Stream<Counter, Int>.new(counter, id: 1)
  stream.set_limit(limit)
  slow = stream.fork(fast)
  stalled = stream.fork_lossy(fast)
  for _ in 0..backlog { _ = stream.next(fast, count_up) }
  Scene { stream, fast, slow, stalled }
}

fn Scene.make_room(edit self) {
  @refusal_count += 1
  _ = @stream.next(@slow, count_up)
}

// Whether the slow reader has read one item for each refusal, and the stalled one missed as many.
fn Scene.ends_with(edit self, refusal_count: Int, held_count: Int) -> Bool {
  @refusal_count == refusal_count
    and @stream.position(@slow) == refusal_count
    and @stream.buffered_count() == held_count
    and @stream.catch_up(@stalled) == refusal_count
}

fn retries_batches() -> Bool {
  var scene = Scene.new(1_000_000, backlog: 0)
  while scene.stream.position(scene.fast) < 5_000_000 {
    _ = scene.stream.next_batch(scene.fast, count_up, 100_000) catch Refusal.full {
      scene.make_room()
    }
  }

  scene.ends_with(4_000_000, held_count: 1_000_000)
}

fn retries_far_peek() -> Bool {
  var scene = Scene.new(500_000, backlog: 500_000)
  loop {
    item = scene.stream.peek(scene.fast, count_up, 299_999) catch Refusal.full {
      scene.make_room()
      continue
    }

    return item == 800_000 and scene.ends_with(300_000, held_count: 500_000)
  }
}

fn retries_failing_batch() -> Bool {
  size = 200_000
  var scene = Scene.new(size, backlog: size, counter: Counter { steady_count: size })
  scene.stream.release(scene.slow)
  var failure_count = 0
  loop {
    batch = scene.stream.next_batch(scene.fast, count_up, size) catch NotReady(_) {
      failure_count += 1
      continue
    }

    return failure_count == size
      and batch == List.filled_by(size, index => size + 1 + index)
      and scene.stream.buffered_count() == size
      and scene.stream.catch_up(scene.stalled) == size
  }
}

fn retries_limit(backtracks: Bool) -> Bool {
  var scene = Scene.new(none, backlog: 500_000)
  while scene.stream.limit() is none {
    if backtracks {
      mark = scene.stream.mark(scene.stalled)
      if scene.stream.next(scene.stalled, count_up) != 1 { return false }
      scene.stream.rewind(scene.stalled, mark)
      scene.stream.release_mark(mark)
    }

    scene.stream.set_limit(1000) catch Refusal.full { scene.make_room() }
  }

  scene.ends_with(499_000, held_count: 1000)
}

fn asks_who_is_in_the_way() -> Bool {
  var scene = Scene.new(1000, backlog: 0)
  for _ in 1..100_000 { _ = scene.stream.fork_lossy(scene.fast) }
  while scene.stream.position(scene.fast) < 500_000 {
    _ = scene.stream.next(scene.fast, count_up) catch Refusal.full {
      if scene.stream.blockers() != [:reader(scene.slow)] { return false }
      scene.make_room()
    }
  }

  scene.ends_with(499_000, held_count: 1000)
}

type Case = batches | far_peek | failing_batch | limit | limit_with_backtracking | blockers

fn ends_rightly(case: Case) -> Bool {
  match case {
    :batches => retries_batches()
    :far_peek => retries_far_peek()
    :failing_batch => retries_failing_batch()
    :limit => retries_limit(backtracks: false)
    :limit_with_backtracking => retries_limit(backtracks: true)
    :blockers => asks_who_is_in_the_way()
  }
}

fn main() -> u8 {
  var code: u8 = 0
  for case in Case.all {
    limits = tasks.Limits { cpu: :total(2s) }
    is_right = tasks.isolated(limits, () => ends_rightly(case)) catch tasks.StopReport(_) { false }
    if not is_right {
      Log.line("{case.name} was too slow, or ended wrongly")
      code = 1
    }
  }

  code
}
