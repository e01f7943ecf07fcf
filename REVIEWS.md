# Reviews

## 2027-01-06, after batches were added

One bug, about time. No wrong answer, lost item or panic was found.

### Bug: trying a batch again takes minutes when there's a stalled lossy reader
The input is README.md's second example, with larger numbers and a batch in place of the alarm's
read. The source gives 1, 2, 3 and so on for ever, and the program is built with `stet build`.

```stet
var (stream, alarm) = Stream<Int, Int>.new(0, id: 1)
stream.set_limit(1_000_000)
archive = stream.fork(alarm)
_ = stream.fork_lossy(alarm)  // A chart that has stalled.
while stream.position(alarm) < 5_000_000 {
  _ = stream.next_batch(alarm, sample, 100_000) catch :full {
    if stream.blockers() != [:reader(archive)] { panic("a handle has been forgotten") }
    _ = stream.next(archive, sample)
    continue
  }
}
```

**The right answer** is under a second, whatever the count. The ticket says that a batch's time
depends on the items that it gives, and not on its count. Every run below gives the same 5 million
items, and is refused the same 4 million times.

**What it did.** It ended at the right positions, but took five minutes.

| Count | With the lossy reader | Without it |
|-|-|-|
| 1 | 0.4 s | |
| 1,000 | 2.7 s | |
| 10,000 | 27 s | |
| 100,000 | 294 s | 0.4 s |

A long peek that's tried again in that loop is slow too. So is a batch that's tried again after a
failed fetch. Take a limit and a count of 200,000, a stalled lossy reader that has filled the
stream, and a source that gives one item and then fails as "not ready". One batch took 20 s, against
6 ms without the lossy reader, and 4 ms for single reads with it.

README.md's **Cost** and rule 18 of NOTES.md say that such a call first looks at the items that it
would drop. But the ticket makes no such exception, and trying again is what README.md tells a user
to do.

### For the owner to decide
- **Under a limit, the largest count doesn't read all that's left.** With a limit of 1,000, a lone
  reader and a source of 7 items, that batch is refused as `full`, though single reads give all 7.
  `blockers` lists only the reader itself. So setting a limit breaks code that read the rest this
  way, though it loses nothing. This is the open question in NOTES.md.
- **A large batch of bytes takes far more memory than its list.** Reading all of a 100 MB source of
  `u8` in one batch peaked at 1.9 GB, or 19 times the list. README.md only gives the figure for
  Ints, which is four times.

### What was tried
All of it was from another project, which imported the package.
- 10 million random steps against a new model, written from the spec and the tickets. They mixed all
  the calls that change a stream with failed fetches, released handles, changing limits, backlogs of
  over 4,096 items, and the largest counts, distances and limits. The answers, refusals, source,
  counts and `blockers` matched after every step.
- Items that are optional, empty (`()`) or 100 KB each, and a batch from a stream whose source is
  another stream that becomes full partway.
- 10 million items in batches of 1 to a million, with no limit, a limit, and 100,000 stalled lossy
  readers. Each run took under half a second.
- Steady backtracking over 4,097 items or more allocates on every round, where README.md said that
  it allocates nothing. That follows from giving a backlog's memory back, so it isn't counted as a
  bug.

## 2027-01-06, a second review of the same code

One bug, about time, which is like the one above but needs no batch or peek. No wrong answer, lost
item or panic was found in the package. The bug above hasn't been fixed yet.

### Bug: trying `set_limit` again takes minutes when there's a stalled lossy reader
A monitor has a backlog and wants a limit. When that's refused as `full`, it reads on with the
reader that's in the way and tries again, as README.md says to. The source gives 1, 2, 3 and so on
for ever, and the program is built with `stet build`.

```stet
var (stream, alarm) = Stream<Int, Int>.new(0, id: 1)
archive = stream.fork(alarm)
_ = stream.fork_lossy(alarm)  // A chart that has stalled.
for _ in 0..500_000 { _ = stream.next(alarm, sample) }
while stream.limit() is none {
  stream.set_limit(1000) catch :full { _ = stream.next(archive, sample) }
}
```

**The right answer** is under a second. Without the lossy reader, the same reads and the same
499,000 refusals take 0.06 s, and a lossy reader is meant not to hold up the others.

**What it did.** It ended rightly, with the archive at 499,000 and 1,000 items held, but took 268 s.
Lowering a limit that was already set took 11 s for a backlog of 100,000, 87 s for 300,000 and 272 s
for 500,000.

README.md's **Cost** says that `set_limit` first looks at the items that it would drop, and no
ticket bounds its time. It's counted because it takes minutes where a second would do. Try it along
with the bug above, when that's fixed.

### For the owner to decide
- **README.md's loop for a full stream is slow with many lossy readers,** since it calls `blockers`
  at every refusal. With a limit of 1,000, its second example took 157 s for 500,000 items past
  100,000 stalled lossy readers, and 0.1 s past one. The ticket lets the list take longer with more
  handles, but it also names that many lossy readers, and the list never includes them.
- **A `fetch` that isn't safe to try again gives wrong items, and std has such a call.** With
  `io.read_stdin_line` under a time limit, the lines 100, 1234 and 300 were piped in with a pause
  after "12". The batch timed out, was tried again, and gave 100, 34 and 300. That call says that it
  loses a partial line, and README.md names the gap, but not which calls to avoid.
  `io.Reader.read_line` lost nothing.
- **The example monitor leaves its last readings out of the means,** unless their number is a
  multiple of 3. Given 8 readings, it never averages the last two, and ends with "2 still held". Its
  comment says that the mean needs them all. The demo's own 9 readings don't show this, but a user
  who copies it would get it.
- **Tasks can't share a stream directly if its `fetch` waits.** It doesn't compile, either in two
  tasks or behind a shared port. So detectors on a real sensor have to run in one task, or be served
  by one, which README.md doesn't say.
- **Streams with the same id still take each other's handles.** A fork of one read 101 from the
  other and moved its mark, so a rewind there skipped 101. The owner has already accepted this.

### What was tried
All of it was from other projects, which imported the package.
- 20,000 lines from a real pipe, with empty, repeated and binary lines, read by two readers with
  marks, batches and a limit. 769 batches timed out, and the output matched the input byte for byte.
- Batches that were canceled partway 150 times, and 50 tasks that read one limited stream through a
  shared port, each with its own count. Every reader got every item in order.
- 4.4 billion rounds of a mark, a read and a release, which takes positions and the number of
  handles made past 32 bits. A mark that was released at the start was refused in every round.
- 3 million live marks, released forward, backward and scattered; a million streams at once; and
  backlogs that swing across the sizes at which memory is given back. None took over 1.3 s.
- Backlogs of 4,096 to 64,000 items of 16 KB. Once drained, none kept more than 4,096 items' room.
- A `fetch` that lends from its own source, returns a borrow that doesn't last or uses its own
  stream, and a stream that's used again after a panic in `tasks.isolated`. None of them compiles.
- A negative count or distance, and a limit below 1, that are only known at run time. Each panics.
- A program that makes every call, and says `must terminate` and `must only panic explicitly`. It
  proves, and its release prints what `stet run` does. `stet prove deps` passes there too.
