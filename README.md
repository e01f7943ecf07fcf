# forkstream

Some sources can be read only once, such as a pipe, a sensor or a lexer. This package wraps one in a
`Stream`, so that you can look ahead, go back, and read it with several independent readers. A
parser can use it to backtrack over tokens, and a monitor to run detectors at different speeds.

Each item is pulled from the source once, when it's first needed, and is kept only while something
can still reach it. On an endless source, you can limit how many are kept.

## Getting started

Add the package with `stet add DIR scope/forkstream`, where DIR is this folder.

You give the stream your source's state, and get back the stream and its first *reader*. Each call
that may need a new item also takes your `fetch` function. A *mark* is a place that a reader can
come back to. Readers and marks are both called *handles*.

```stet
import scope/forkstream { Stream }

// Returns the source's next item, or none at its end. Here the source's state is just a count.
fn fetch(edit count: Int) -> Text? {
  if count == 3 { return none }
  count += 1
  "item {count}"
}

fn main() {
  // The types are the source's and the items'. Give each stream its own id.
  var (stream, reader) = Stream<Int, Text>.new(0, id: 1)
  Console.print(stream.peek(reader, fetch, 1) else "the end")  // item 2

  start = stream.mark(reader)
  while stream.next(reader, fetch) is some(item) { Console.print(item) }  // item 1, 2 and 3
  stream.rewind(reader, start)
  stream.release_mark(start)  // A handle keeps its items in memory until it's released.

  other = stream.fork(reader)
  Console.print(stream.next(reader, fetch) else "the end")  // item 1
  Console.print(stream.next(other, fetch) else "the end")   // item 1
  Console.print(stream.next_batch(other, fetch, 5).join(" and "))  // item 2 and item 3
  stream.release(other)
}
```

A handle is a small value. A copy of one is the same handle, and is `==` to it, so use `fork` when
you want a second reader. A call that's given a released handle fails with `Refusal.released`, and
changes nothing.

demo/ has a parser that backtracks, and a monitor whose detectors read one sensor at different
speeds. Build it with `stet build demo/main.stet -o tmp/demo`, and run `tmp/demo`.

## When `fetch` fails or waits

`fetch` may use ports, wait or fail. Its failure goes to your call and is never wrapped, so you
catch your own types. No reader moves, and the next call that needs the item asks for it again.

So a `fetch` that fails has to leave its source ready for another try, and some calls don't. Under a
time limit, `io.read_stdin_line` loses a partial line, so that 1234 has arrived as 34. Use
`io.Reader.read_line` instead, which lost nothing in the same trial.

Two tasks can't use one stream directly. They can't use it through a shared port either, if its
`fetch` waits. In that case, one task has to own the stream and serve the others.

## A limit, and readers that may fall behind

On an endless source, one stalled reader would take all the memory. A stream starts with no limit,
so set one, and make each reader that can afford to miss items a *lossy* one. Every other reader or
mark is *ordinary*, even if it's made from a lossy reader, and never loses an item.

```stet
import scope/forkstream { Stream }

fn sample(edit count: Int) -> Int? {
  count += 1
  count
}

fn main() {
  var (stream, alarm) = Stream<Int, Int>.new(0, id: 1)
  stream.set_limit(3)
  archive = stream.fork(alarm)      // This has to see every reading, as the alarm does.
  chart = stream.fork_lossy(alarm)  // This had better miss some than stop the others.

  while stream.position(alarm) < 5 {
    _ = stream.next(alarm, sample) catch :full {
      // Nothing has changed. Move or release the handles that are in the way, and try again.
      if stream.blockers() != [:reader(archive)] { panic("a handle has been forgotten") }
      Console.print("archived {stream.next(archive, sample) else break}")  // archived 1 and 2
      continue
    }
  }

  // Without this, the chart's read would be refused as `behind`.
  Console.print("missed {stream.catch_up(chart)}")                // missed 2
  Console.print("drew {stream.next(chart, sample) else return}")  // drew 3
}
```

### When the stream is full

A read or a peek has to keep every item from the earliest ordinary handle, or from its own reader if
that's earlier, through the item that it wants. If that's more than the limit, it fails with
`Refusal.full`, without asking the source. A stream that already knows that its source is exhausted
gives the end instead. `set_limit` fails in the same way if ordinary handles can reach more held
items than the new limit.

`blockers` tells you who is in the way. It lists the ordinary handles at the earliest position of
any, in the order they were made, so it's empty if there are only lossy readers. They're your own
handles, so compare them, read on with them or release them, and try again. You can also raise the
limit, which is the only cure for a peek whose distance is the limit or more.

### When a lossy reader is behind

A lossy reader keeps its items until their room is needed, for an item that the source has really
given or for a lower limit. Then the oldest go, as few as will do. If a peek or a batch pulls some
items and then its fetch fails, they stay, and those that they pushed out stay dropped.

A lossy reader whose next item has been dropped is *behind*. It keeps its position, and the items
that remain. `next`, `next_batch`, `peek`, `mark`, `fork` and `fork_lossy` refuse it with
`Refusal.behind` until it's caught up or rewound, even if the limit is raised or removed. It's still
lossy afterward.

If a call could be refused for several reasons, `released` and `wrong_stream` come before `behind`,
which comes before `full`. No refusal changes anything.

## Several streams

A handle from a stream of another type doesn't compile. Streams of the same type with different ids
refuse each other's handles with `Refusal.wrong_stream`, and neither stream changes.

Streams that you give the same id can't tell their handles apart. One may read, move or release a
handle of its own when it's given the other's, with no error. So where one function makes many
streams, as for included files, have it take each id from a counter:

```stet
import scope/forkstream { Reader, Stream }

fn next_word(edit words: WordParts) -> Str? { words.next() }

// Each stream gets an id that no earlier one had.
fn words_of(text: Str, edit last_id: Int) -> (Stream<WordParts, Str>, Reader<WordParts, Str>) {
  last_id += 1
  Stream.new(text.words(), id: last_id)
}

fn main() {
  var last_id = 0  // Pass this one counter to everything that makes a stream.
  var (outer, outer_reader) = words_of("include colors", edit last_id)
  var (included, included_reader) = words_of("red green", edit last_id)
  Console.print(outer.next(outer_reader, next_word) else "the end")        // include
  Console.print(included.next(included_reader, next_word) else "the end")  // red
}
```

Don't use an included file's depth as its id, since the next file at that depth would share it.

## All the calls

| Call | What it does |
|-|-|
| `Stream.new(source, id)` | Returns a stream and its first reader. The id can be any Int. |
| `next(reader, fetch)` | Returns the next item and moves past it, or returns none at the end. |
| `next_batch(reader, fetch, count)` | Returns the next `count` items as a list, and moves past them. The list is only shorter if the source ends first. |
| `peek(reader, fetch, distance = 0)` | Returns the item that's `distance` past the next one, or none, without moving. |
| `fork(reader)`, `fork_at(mark)` | Returns a new reader at that place. |
| `mark(reader)` | Returns a mark at the reader's place. |
| `rewind(reader, mark)` | Moves any reader to any mark, backward or forward. The mark stays live. |
| `release(reader)`, `release_mark(mark)` | Ends a handle, and drops the items that only it could reach. |
| `set_limit(limit)`, `limit()` | Sets or returns the most items that the stream may hold. It's at least 1, or none for no limit. |
| `fork_lossy(reader)` | Returns a new reader at that place, whose items are dropped when the limit needs their room. |
| `catch_up(reader)` | Moves a reader that's behind to the oldest item held, and returns how many it missed, or else 0. |
| `blockers()` | Lists the earliest ordinary readers and marks, as `:reader(reader)` or `:mark(mark)`. |
| `position(reader)`, `mark_position(mark)` | Returns the place's index in the whole sequence, from 0. |
| `pulled_count()`, `buffered_count()`, `handle_count()` | Count the items pulled, the items held and the live handles. |
| `source`, `is_exhausted` | The source's state, and whether it has reported its end. Both are read-only. |
| `into_parts()` | Ends the stream, and returns the source and the items that are still buffered. |

## Finer points

### Batches

A batch gives the items that so many single reads would, and asks the source for nothing past the
last. With no limit, a count of `Int.max_value()` reads all that's left. A negative count panics. A
count of 0 changes nothing and needs no room, so it can get any refusal but `full`.

A batch is all or nothing. If `fetch` fails partway, the reader doesn't move, and the items that
were pulled wait in the stream. So under a limit, a batch needs the same room as a peek at its last
item. It's refused whole, and is never cut short to fit. If its count is over the limit, you have to
raise the limit or read smaller batches, even with a lone reader.

### Sources and items

A source can have any type. If it borrows, as `text.words()` does, the stream can't outlive what's
borrowed. If it must be finished, get it back with `into_parts`.

A source can be another stream. If `fetch` reads that stream and is refused, your call fails with
that `Refusal`, though your own handle is live and items may have been pulled. To tell the two
apart, have `fetch` catch it and fail with a type of your own.

A peek returns a copy of its item, and so does a read or a batch while another handle can reach the
item. An item may be a borrow, such as a Str. Put one in a `Frozen` if it's large or can't be
copied. That doesn't work for one that has a cleanup or must be finished, so keep such an item in
the source, and return an id for it.

### Time

A call takes amortized constant time, plus the items that it pulls, drops or returns, however many
handles there are. Only `blockers` looks at all the ordinary ones, and it looks at no lossy ones. So
stalled lossy readers cost only the dropping of their items, and it's cheap to try again after a
refusal or a failed fetch, whatever the backlog, the count or the distance.

bench/main.stet has measured 15 to 30 ns to read an Int, even with 100,000 readers or 10 million
items buffered. Time a program that's built, since `stet run` checks the whole table of handles each
time that one is made.

### Memory

Items are dropped once no handle can reach them, and a backlog of over 4,096 items has its room
freed as it drains. A buffer that has never had more than 4,096 items may keep its room. The table
of handles may stay as large as it has ever been. A stream itself takes about 2 KB.

In a built program, each held item costs about 9 bytes beyond its own size: 1 from the start, and 8
more once a handle has passed it. The buffer grows by doubling, so it can have as much again in
spare room.

A batch's items go through the buffer, so a lone reader's large batch briefly takes up to about four
times the memory of its list, for bytes as for Ints. For bytes, that's about five times if their
number is just past a power of two.

### Panics

Indexes and sums are checked at run time. So is that a peek's distance and a batch's count aren't
negative, and that a limit is at least 1. A check that fails panics, so `stet prove` rejects a
program that says `must not panic` and uses this package. Say `must only panic explicitly` instead,
which passes.

## What's proved

These hold after any calls in any order:

- A read or a peek that succeeds returns the item that a fully collected list has at that place. It
  returns none only past the list's end.
- A batch that succeeds gives the same items as single reads, however the two are mixed. It's
  shorter than its count only when the source has ended, and then has all that were left. A count of
  0 changes nothing. Under a limit, a batch can be refused where single reads would work.
- Each item is pulled once, and only when a read, a batch or a peek needs it. A batch stops asking
  the source as soon as it has its count. An exhausted source is never asked again.
- The buffer has every pulled item that an ordinary handle can reach, and none from before the
  earliest live reader or mark.
- The buffer never has more items than the limit, even during a peek or a batch. The item that has
  just been fetched goes in once there's room. Only `set_limit` changes the limit.
- A lossy reader only loses an item when the limit needs its room: the call that drops it leaves the
  buffer exactly at its limit. With no limit, it loses none.
- A read moves its reader by one item, a batch by as many as it returns, and a rewind to the mark. A
  new handle starts where it was made. No call moves any other handle.
- Only `fork_lossy` makes a lossy handle, no handle changes its kind, and only a lossy one can be
  behind. Catching up moves it to the oldest item held, and returns exactly how many it skipped. For
  a reader that isn't behind, it returns 0 and changes nothing.
- A failed fetch fails the call at once, with no second try. It moves no reader, and the items that
  the call had already pulled stay. Any that those pushed out stay lost to lossy readers.
- A released handle is refused for ever, and no new handle equals one that's live or released.
- A call is refused just when its handle is another stream's or released, its reader is behind, or
  the stream is full for it, as described above. It gives the first of those reasons that applies,
  and changes nothing.
- A stream keeps the id that it was given. A handle that works in a stream with another id is
  refused by every call, and reads, moves and releases nothing.
- `pulled_count` is how many items the source has given, and `buffered_count` is how many the buffer
  has. `handle_count` starts at one, and changes by one for each handle that's made or released.
- `into_parts` returns the source as it stands, and the buffered items in order. The source carries
  on where they end.
- No call loops for ever, unless its `fetch` does. How long a call takes isn't proved.

The proofs don't cover a call that panics, or a handle from another stream with the same id. They
don't cover a `fetch` that uses up an item and then fails, since the stream never sees that item.
Nor do they cover a `Refusal` that comes from `fetch`, which may come after items have been pulled.

They rest on the claims of std's `Deque` and `IdMap`, and are checked for streams of Int and Text.
The rules about which items are read and pulled, and about two streams, are in proved.stet. Those
are checked for a source that gives any list of Texts and may fail before any item.

## What's only tested

- Calls don't panic. tests/model.tests compares the stream with a collected list, over runs with
  batches, failed fetches, limits, lossy readers, released handles and another stream's handles.
- `blockers` lists the right handles in the right order. Those runs check it after every call.
- A large backlog doesn't slow down reading or backtracking, stalled lossy readers don't slow down
  any call, and trying again is cheap. test/large.sh holds the largest inputs to their limits on
  time and memory. The figures above were measured by hand.
- A backlog's memory is given back when it drains or a lower limit drops it. Steady backtracking
  over up to 4,096 items allocates nothing, and nor does a buffer that stays at its limit, once it
  has been read to its end. The last reader of an item doesn't copy it. A batch takes no more memory
  for a larger count, and a lone reader's takes about as much as a plain queue of its items
  (tests/memory.tests).
- A source may use ports, never end, borrow, be impossible to copy, need finishing or be a stream
  itself (tests/sources.tests).
- Each public function that returns a stream takes an id, with no default (test/ids.sh).
- The examples above prove and run in another project, and so do programs that say `must terminate`
  or `must only panic explicitly`. Leaving out the id, copying a stream, changing its source or the
  text that it borrows, or using a handle of another type doesn't compile (test/importer.sh).
- The example monitor puts every reading into exactly one mean (demo/monitor.tests).
