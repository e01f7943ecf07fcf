// Measures the memory that a stream keeps and asks for, which no claim can see.
import forkstream { Stream }
import sim
import tasks
import ./counter { Counter, Jammed, NumberReader, Numbers, count_up, numbers }

// The ways for a slow reader to stop holding a backlog.
type Drain = read_on | batch | rewind | release

// Returns a stream that has buffered `size` items, and now holds only the last `left` of them.
fn drained(size: Int, left: Int, drain: Drain) -> Numbers {
  var (stream, fast) = numbers()
  slow = stream.fork(fast)
  for _ in 0..size - left { _ = stream.next(fast, count_up) }
  mark = stream.mark(fast)
  for _ in 0..left { _ = stream.next(fast, count_up) }
  expect stream.buffered_count() == size

  match drain {
    :read_on => for _ in 0..size - left { _ = stream.next(slow, count_up) }
    :batch => _ = stream.next_batch(slow, count_up, size - left)
    :rewind => stream.rewind(slow, mark)
    :release => stream.release(slow)
  }

  expect stream.buffered_count() == left
  stream
}

// A backlog takes 2 MB, half for its items and half for their counts. So these streams would need
// over 12 MB if they kept either half, and need about 4 MB if they keep neither.
test "a drained backlog gives its memory back" {
  drain = each(Drain.all)
  left = each(0, 100)
  count = tasks.isolated(limits: tasks.Limits { memory: 6 << 20 }, () => {
    List.filled_by(12, _ => drained(60_000, left, drain)).size
  })

  expect count == 12
}

fn with_lowered_limit(size: Int, limit: Int) -> Numbers {
  var (stream, reader) = numbers()
  _ = stream.fork_lossy(reader)
  for _ in 0..size { _ = stream.next(reader, count_up) }
  stream.set_limit(limit)
  stream
}

test "a backlog that's dropped by a lower limit gives its memory back" {
  count = tasks.isolated(limits: tasks.Limits { memory: 6 << 20 }, () => {
    List.filled_by(12, _ => with_lowered_limit(60_000, 100)).size
  })

  expect count == 12
}

// The buffer would have to grow if a peek pulled its items before it made room for them.
test "a stream that has reached its limit allocates nothing more, even during a long peek" {
  limit = each(1000, 1024, 5000)
  var (stream, reader) = numbers(limit: limit)
  _ = stream.fork_lossy(reader)
  for _ in 0..limit { _ = stream.next(reader, count_up) }
  expect sim.bytes_allocated(() => {
    _ = stream.peek(reader, count_up, limit - 1)
    for _ in 0..10 * limit { _ = stream.next(reader, count_up) }
  }) == 0
}

// Shrinking too often would make a read take time in proportion to the backlog.
test "a backlog's items are moved only a few times each, as it grows and drains" {
  size = each(10_000, 100_000)
  expect sim.bytes_allocated(() => { _ = drained(size, 0, :read_on) }) < 200 * size
}

// Reads `size` items twice, with a new mark and a new reader.
fn read_twice(edit stream: Numbers, reader: NumberReader, size: Int) {
  mark = stream.mark(reader)
  for _ in 0..size { _ = stream.next(reader, count_up) }
  other = stream.fork_at(mark)
  stream.release_mark(mark)
  for _ in 0..size { _ = stream.next(other, count_up) }
  stream.release(other)
}

test "steady backtracking reuses the memory of its items and its released handles" {
  var (stream, reader) = numbers()
  read_twice(edit stream, reader, 100)
  expect sim.bytes_allocated(() => for _ in 0..1000 { read_twice(edit stream, reader, 100) }) == 0
}

// The stream counts its handles in blocks, and the same stretch doesn't always cover as many.
test "steady backtracking allocates nothing, wherever it starts and however far it goes" (
  start: u8,
  size: u8,
  peeks_first: Bool,
) {
  var (stream, reader) = numbers()
  for _ in 0..start { _ = stream.next(reader, count_up) }
  for round in 0..33 {
    bytes = sim.bytes_allocated(() => if peeks_first {
      mark = stream.mark(reader)
      _ = stream.peek(reader, count_up, size)
      for _ in 0..=size { _ = stream.next(reader, count_up) }
      stream.release_mark(mark)
    } else {
      read_twice(edit stream, reader, size)
    })

    expect round == 0 or bytes == 0
  }
}

fn next_page(edit pages: List<Text>) -> Text? { pages.pop() }

test "only a read that leaves its item for another handle copies it" {
  page_size = 100_000
  var (stream, first) = Stream<List<Text>, Text>.new(["x".repeat(page_size)], id: 1)
  last = stream.fork(first)
  expect sim.bytes_allocated(() => { _ = stream.next(first, next_page) }) >= page_size
  expect sim.bytes_allocated(() => { _ = stream.next(last, next_page) }) == 0
}

fn bytes_for_batch_of_one_page(count: Int) -> Int {
  var (stream, reader) = Stream<List<Text>, Text>.new(["x".repeat(100_000)], id: 1)
  sim.bytes_allocated(() => { _ = stream.next_batch(reader, next_page, count) })
}

test "a lone reader's batch copies no item, and takes no more memory for a larger count" {
  expect bytes_for_batch_of_one_page(1) < 1000
  expect bytes_for_batch_of_one_page(each(2, 1_000_000, Int.max_value()))
    == bytes_for_batch_of_one_page(1)
}

// What a lone reader may have done before its batch.
type Prelude = nothing | limit | lossy | peek | failed_fetch | backtrack

// Gives `item` in place of each of the counter's numbers.
fn repeat<Item: Copy + Owned>(edit source: Counter, item: Item) -> Item? {
  _ = try count_up(edit source)
  some(item)
}

fn bytes_for_lone_batch<Item: Copy + Owned>(item: Item, size: Size, prelude: Prelude) -> Int {
  jams_at = if prelude is :failed_fetch { some(size - 1) } else { none }
  var (stream, reader) = Stream<Counter, Item>.new(Counter { jams_at }, id: 1)
  sim.bytes_allocated(() => {
    match prelude {
      :nothing => {}
      :limit => stream.set_limit(size)
      :lossy => stream.release(replace(edit reader, stream.fork_lossy(reader)))
      :peek => _ = stream.peek(reader, (edit source) => repeat(edit source, item), size - 1)
      :failed_fetch => expect stream.next_batch(
        reader,
        (edit source) => repeat(edit source, item),
        size,
      ) fails Jammed {}
      :backtrack => {
        mark = stream.mark(reader)
        _ = stream.next(reader, (edit source) => repeat(edit source, item))
        stream.rewind(reader, mark)
        stream.release_mark(mark)
      }
    }

    expect stream.next_batch(reader, (edit source) => repeat(edit source, item), size).size == size
  })
}

fn bytes_for_plain_queue<Item: Copy + Owned>(item: Item, size: Size) -> Int {
  sim.bytes_allocated(() => {
    var queue = Deque<Item>()
    for _ in 0..size { queue.push_back(item) }
    _ = queue.into_list()
  })
}

fn expect_lean_batch<Item: Copy + Owned>(item: Item, size: Size, prelude: Prelude) {
  // The stream also moves its items to smaller queues as it drains, which adds up to a third.
  expect bytes_for_lone_batch(item, size, prelude) < bytes_for_plain_queue(item, size) * 7 / 5
}

// A batch's items have to wait in a queue, in case a fetch fails. Nothing else should grow with it.
test "a lone reader's batch takes about the memory of a plain queue, however small its items" (
  extra: u16,
  prelude: Prelude,
) {
  size = 10_000 + Int(extra)
  expect_lean_batch(u8(7), size, prelude)
  expect_lean_batch(true, size, prelude)
  expect_lean_batch(u32(7), size, prelude)
  expect_lean_batch(7, size, prelude)
}
