# Notes

## Open questions about the spec
- The spec doesn't say whether fetching can fail. Here it can. The failure goes to the caller and
  doesn't count as the end, so the next call that needs the item asks for it again.
- Should a failed fetch be told apart from a refusal? If `fetch` reads another stream and is
  refused, that `Refusal` reaches the caller, whose own handle is live and still has to be released.
  Wrapping every failure of `fetch` would settle it, but callers could no longer catch their own
  types.
- Does "holds memory until released" cover spare room? Here it's about items. The table of handles
  keeps about 30 bytes for each that was ever live at once. A buffer that has never had more than
  4,096 items keeps its room too, which is 16 MB for arrays of 4 KB. Freeing the first would take
  another kind of table, such as a hash map, and the second would make backtracking allocate.

## Rules that must always hold
1. Every reader sees the items that it would see in a fully collected list, however reads, forks and
   rewinds are interleaved.
2. Each item is pulled once, and only when a call needs it.
3. A source that has said it's exhausted is never asked again.
4. The stream holds just the items from the earliest live reader or mark onward: none that nobody can
   reach, and all that somebody can.
5. A released handle is refused for ever, and using it changes nothing.
6. A failed fetch loses no item and moves no reader.
7. The memory of a backlog of over 4,096 items is given back as it drains.
8. A source can have any type, and an item any type that can be copied.
9. No stream can be made without its user choosing an id.
10. A handle from a stream with another id is always refused, and never reads, moves or releases
    anything.

## Other rules
- Releasing a handle twice is refused, like any other use of a released one.
- Once the last handle is released, nothing more can be read, and the items that were peeked at are
  dropped. To keep them, call `into_parts` instead.
- A reader that reads past the end stays at the end.
- If `rewind` could refuse both of its handles, it gives the reader's reason.
