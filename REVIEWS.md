# Reviews

## 2027-01-06, after batches were added

One bug, about time. No wrong answer, lost item or panic was found.

### Bug: trying a batch again takes minutes when there's a stalled lossy reader
The input is README.md's second example, with larger numbers and a batch in place of the alarm's
read. The source gives 1, 2, 3 and so on for ever, and the program is built with `stet build`.

```stet
var (stream, alarm) = Stream<Int, Int>.new(0, id: 1)
stream.set_limit(1_000_000)
archive = stream.fork(alarm)
_ = stream.fork_lossy(alarm)  // A chart that has stalled.
while stream.position(alarm) < 5_000_000 {
  _ = stream.next_batch(alarm, sample, 100_000) catch :full {
    if stream.blockers() != [:reader(archive)] { panic("a handle has been forgotten") }
    _ = stream.next(archive, sample)
    continue
  }
}
```

**The right answer** is under a second, whatever the count. The ticket says that a batch's time
depends on the items that it gives, and not on its count. Every run below gives the same 5 million
items, and is refused the same 4 million times.

**What it did.** It ended at the right positions, but took five minutes.

| Count | With the lossy reader | Without it |
|-|-|-|
| 1 | 0.4 s | |
| 1,000 | 2.7 s | |
| 10,000 | 27 s | |
| 100,000 | 294 s | 0.4 s |

A long peek that's tried again in that loop is slow too. So is a batch that's tried again after a
failed fetch. Take a limit and a count of 200,000, a stalled lossy reader that has filled the
stream, and a source that gives one item and then fails as "not ready". One batch took 20 s, against
6 ms without the lossy reader, and 4 ms for single reads with it.

README.md's **Cost** and rule 18 of NOTES.md say that such a call first looks at the items that it
would drop. But the ticket makes no such exception, and trying again is what README.md tells a user
to do.

### For the owner to decide
- **Under a limit, the largest count doesn't read all that's left.** With a limit of 1,000, a lone
  reader and a source of 7 items, that batch is refused as `full`, though single reads give all 7.
  `blockers` lists only the reader itself. So setting a limit breaks code that read the rest this
  way, though it loses nothing. This is the open question in NOTES.md.
- **A large batch of bytes takes far more memory than its list.** Reading all of a 100 MB source of
  `u8` in one batch peaked at 1.9 GB, or 19 times the list. README.md only gives the figure for
  Ints, which is four times.

### What was tried
All of it was from another project, which imported the package.
- 10 million random steps against a new model, written from the spec and the tickets. They mixed all
  the calls that change a stream with failed fetches, released handles, changing limits, backlogs of
  over 4,096 items, and the largest counts, distances and limits. The answers, refusals, source,
  counts and `blockers` matched after every step.
- Items that are optional, empty (`()`) or 100 KB each, and a batch from a stream whose source is
  another stream that becomes full partway.
- 10 million items in batches of 1 to a million, with no limit, a limit, and 100,000 stalled lossy
  readers. Each run took under half a second.
- Steady backtracking over 4,097 items or more allocates on every round, where README.md said that
  it allocates nothing. That follows from giving a backlog's memory back, so it isn't counted as a
  bug.
