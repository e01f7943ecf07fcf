# Notes

## Open questions about the spec
None.

## Rules that must always hold
1. Every reader sees the items that it would see in a fully collected list, however reads, forks and
   rewinds are interleaved. Only a lossy reader can miss any, and only to a limit.
2. Each item is pulled once, and only when a call needs it.
3. A source that has said it's exhausted is never asked again.
4. The stream holds just the items from the earliest live reader or mark onward, apart from those
   that a limit has taken from lossy readers. It takes the oldest, as few as will do, and only when
   the source has given a new item or a lower limit is set.
5. A released handle is refused for ever, and using it changes nothing.
6. A failed fetch loses no item and moves no reader. The items that a peek or a batch pulled before
   it stay, and any that they pushed out stay dropped.
7. The memory of a backlog of over 4,096 items is given back as it drains.
8. A source can have any type, and an item any type that can be copied.
9. No stream can be made without its user choosing an id.
10. A handle from a stream with another id is always refused, and never reads, moves or releases
    anything.
11. A stream never holds more items than its limit, even during a long peek or a batch, apart from
    the one just fetched.
12. No reader misses an item unawares. An ordinary handle never loses one, and a lossy reader gets
    nothing past a gap until it's rewound, or caught up and told exactly how many it missed.
13. While a stream has no limit, no read, batch or peek is refused as `full`, and nothing that a
    handle can reach is dropped.
14. A call that's refused changes nothing, and doesn't ask the source.
15. Only the list of who is in the way takes longer when there are more handles, and only ordinary
    ones count. A read doesn't slow down as the backlog grows.
16. Batches and single reads, mixed in any way, give a reader the same items in the same order as
    single reads alone.
17. A batch is shorter than its count only when the source has ended, and never because the stream
    is full or a fetch has failed.
18. A batch asks the source for nothing past its last item. Its time and memory depend on the items
    that it gives, and not on its count.
19. A batch never exceeds the limit. It's refused as `full` just when a peek at its last item would
    be, even for a lone reader with the largest count.
20. Trying again is cheap. Apart from the items that they really pull or drop, calls that are
    refused or whose fetch fails are quick, however large the backlog, the count or the distance is,
    and whatever other calls come between them.
21. The example monitor puts every reading into exactly one mean.
22. Stalled lossy readers don't slow down any call, however many there are and however far back,
    apart from the work of really dropping their items.
23. A lone reader's batch takes memory only for its items, however small they are. One of 100
    million bytes peaks at about four times its list.

## Other rules
- Releasing a handle twice is refused, like any other use of a released one.
- Once the last handle is released, nothing more can be read, and the items that were peeked at are
  dropped. To keep them, call `into_parts` instead.
- A reader that reads past the end stays at the end.
- If `rewind` could refuse both of its handles, it gives the reader's reason.
- Raising or removing the limit leaves a reader that's behind as it is.
- `blockers` gives its list whether or not the stream is full, or has a limit at all.
- A mark from a stream with the same id can be taken for a lossy reader. If that reader is behind,
  `rewind` and `fork_at` refuse the mark as `behind`.
