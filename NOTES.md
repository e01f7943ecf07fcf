# Notes

## Open questions about the spec
- Should `rewind` say `wrong_stream` when it's given a released reader of its own and another
  stream's mark? Here it says `released`, since the reader's reason comes first. Either way the call
  is refused, and changes nothing.

## Rules that must always hold
1. Every reader sees the items that it would see in a fully collected list, however reads, forks and
   rewinds are interleaved.
2. Each item is pulled once, and only when a call needs it.
3. A source that has said it's exhausted is never asked again.
4. The stream holds just the items from the earliest live reader or mark onward: none that nobody can
   reach, and all that somebody can.
5. A released handle is refused for ever, and using it changes nothing.
6. A failed fetch loses no item and moves no reader.
7. The memory of a backlog of over 4,096 items is given back as it drains.
8. A source can have any type, and an item any type that can be copied.
9. No stream can be made without its user choosing an id.
10. A handle from a stream with another id is always refused, and never reads, moves or releases
    anything.

## Other rules
- Releasing a handle twice is refused, like any other use of a released one.
- Once the last handle is released, nothing more can be read, and the items that were peeked at are
  dropped. To keep them, call `into_parts` instead.
- A reader that reads past the end stays at the end.
- If `rewind` could refuse both of its handles, it gives the reader's reason.
