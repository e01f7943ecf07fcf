# Notes

## Open questions about the spec
- The spec doesn't say whether fetching can fail. Here it can. The failure goes to the caller and
  doesn't count as the end, so the next call that needs the item asks for it again.
- It doesn't mention handles from another stream. They are refused only if the streams have different
  types, or the user gave them different ids. Making ids up would take a port that every user would
  have to grant.

## Rules that must always hold
1. Every reader sees the items that it would see in a fully collected list, however reads, forks and
   rewinds are interleaved.
2. Each item is pulled once, and only when a call needs it.
3. A source that has said it's exhausted is never asked again.
4. The stream holds just the items from the earliest live reader or mark onward: none that nobody can
   reach, and all that somebody can.
5. A released handle is refused for ever, and using it changes nothing.
6. A failed fetch loses no item and moves no reader.
7. A large backlog's memory is given back as it drains.

## Other rules
- Releasing a handle twice is refused, like any other use of a released one.
- Once the last handle is released, nothing more can be read, and the items that were peeked at are
  dropped. To keep them, call `into_parts` instead.
- A reader that reads past the end stays at the end.
- If `rewind` could refuse both of its handles, it gives the reader's reason.
- If `fetch` reads another stream and is refused, that `Refusal` reaches the caller like any failed
  fetch. It isn't about the caller's own handle, and what was pulled before it stays buffered.
