# Notes

## Rules that must always hold
1. Every reader sees the items that it would see in a fully collected list, however single reads,
   batches, forks and rewinds are mixed.
2. No reader misses an item unawares. An ordinary handle never loses one. A lossy reader only loses
   one to a limit, and gets nothing past the gap until it's rewound, or caught up and told exactly
   how many it missed.
3. Each item is pulled once, and only when a call needs it, so a batch asks for nothing past its
   last item. A source that has said it's exhausted is never asked again.
4. A failed fetch loses no item and moves no reader. The items that a peek or a batch pulled before
   it stay, and any that they pushed out stay dropped.
5. A batch is shorter than its count only when the source has ended, and never because the stream
   is full or a fetch has failed.
6. The stream holds just the items from the earliest live reader or mark onward, apart from those
   that a limit has taken from lossy readers. It takes the oldest, as few as will do, and only when
   the source has given a new item or a lower limit is set.
7. A stream never holds more items than its limit, even during a long peek or a batch, apart from
   the one just fetched. So a batch is refused as `full` just when a peek at its last item would be,
   even for a lone reader with the largest count.
8. A call that's refused changes nothing, and doesn't ask the source. A released handle is refused
   for ever, and so is a handle from a stream with another id.
9. No stream can be made without its user choosing an id.
10. A source can have any type, and an item any type that can be copied.
11. A call's time depends only on the items that it really pulls, drops or gives, even if it's
    refused or its fetch fails, and whatever calls came before it. It doesn't depend on the backlog,
    the count, the distance, the number of handles or how far back lossy readers have stalled. Only
    the list of who is in the way takes longer with more handles, and only ordinary ones count.
12. A batch's memory depends on the items that it gives, and not on its count. A lone reader's batch
    takes memory only for its items, however small they are. One of 100 million bytes peaks at about
    four times its list.
13. The memory of a backlog of over 4,096 items is given back as it drains.
14. The example monitor puts every reading into exactly one mean.

## Other rules
- Once the last handle is released, nothing more can be read, and the items that were peeked at are
  dropped. To keep them, call `into_parts` instead.
- A reader that reads past the end stays at the end.
- If `rewind` could refuse both of its handles, it gives the reader's reason.
- `blockers` gives its list whether or not the stream is full, or has a limit at all.
- A mark from a stream with the same id can be taken for a lossy reader. If that reader is behind,
  `rewind` and `fork_at` refuse the mark as `behind`.
