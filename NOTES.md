# Notes

## Open questions about the spec
- The spec doesn't say whether fetching can fail. Here it can. The failure goes to the caller and
  doesn't count as the end, so the next call that needs the item asks for it again.

## Rules that must always hold
1. Every reader sees the items that it would see in a fully collected list, however reads, forks and
   rewinds are interleaved.
2. Each item is pulled once, and only when a call needs it.
3. A source that has said it's exhausted is never asked again.
4. The stream holds just the items from the earliest live reader or mark onward: none that nobody can
   reach, and all that somebody can.
5. A released handle is refused for ever, and using it changes nothing.
6. A failed fetch loses no item and moves no reader.
