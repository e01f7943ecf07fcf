// The terms that Stream's claims are written in. None of this is built.

part of forkstream

// A handle's position, or none if the stream should refuse it.
spec fn Stream.place(self, handle: Handle) -> Int? {
  entry = try @handles.entries.get(handle.id)
  if handle.stream_id == @id and handle.serial == entry.serial { entry.position } else { none }
}

spec fn Stream.kind(self, handle: Handle) -> Kind? {
  if @place(handle) is none { none } else { @handles.entries.get(handle.id)?.kind }
}

// Whether the item at a live handle's position has been dropped.
spec fn Stream.is_behind(self, handle: Handle) -> Bool {
  @place(handle) is some(position) and position < @buffer.start
}

// Whether the stream has already made the handle's serial number, and the handle isn't live.
spec fn Stream.has_released(self, handle: Handle) -> Bool {
  handle.stream_id == @id and handle.serial < @handles.next_serial and @place(handle) is none
}

spec fn Stream.live_count(self) -> Int { @handles.entries.values.size }

// Why the stream should refuse a handle, or none if it shouldn't.
spec fn Stream.refusal(self, handle: Handle) -> Refusal? {
  if @place(handle) is not none { return none }
  if handle.stream_id == @id { :released } else { :wrong_stream }
}

// Why the stream should refuse a call that starts from a handle's place, or none if it shouldn't.
spec fn Stream.place_refusal(self, handle: Handle) -> Refusal? {
  if @is_behind(handle) { :behind } else { @refusal(handle) }
}

// Why the stream should refuse to look `distance` past a reader, or none if it shouldn't.
internal spec fn Stream.read_refusal(
  self,
  reader: Reader<Source, Item>,
  distance: Int,
) -> Refusal? {
  if @place_refusal(reader.handle) is some(reason) { return reason }
  if @place(reader.handle) is some(at) and @is_full_for(at, distance) { :full } else { none }
}

// Why the stream should refuse a batch, or none if it shouldn't. An empty one needs no room.
internal spec fn Stream.batch_refusal(self, reader: Reader<Source, Item>, count: Int) -> Refusal? {
  if count == 0 { @place_refusal(reader.handle) } else { @read_refusal(reader, count - 1) }
}

spec fn Stream.is_full_for(self, position: Int, distance: Int) -> Bool {
  limit = @buffer.limit else return false
  not @is_exhausted and (distance + 1 > limit or @would_exceed(limit, position + distance + 1))
}

// Whether there are more than `limit` items from some ordinary handle up to `end`.
spec fn Stream.would_exceed(self, limit: Int, end: Int) -> Bool {
  @handles.is_ordinary_before(end - limit)
}

// Whether no handle but this one has been moved, made or released since `before`.
spec fn Stream.others_are_as_in(self, before: Stream<Source, Item>, handle: Handle) -> Bool {
  every other: Handle { other == handle or @place(other) == before.place(other) }
}

// Whether `handle` was neither live nor released in `before`, and is now of this kind, where
// `origin` is.
spec fn Stream.opened(
  self,
  before: Stream<Source, Item>,
  handle: Handle,
  origin: Handle,
  kind: Kind,
) -> Bool {
  before.place(handle) is none
    and not before.has_released(handle)
    and @place(handle) == before.place(origin)
    and @kind(handle) == kind
    and @others_are_as_in(before, handle)
    and @live_count() == before.live_count() + 1
}

spec fn Stream.closed(self, before: Stream<Source, Item>, handle: Handle) -> Bool {
  @has_released(handle)
    and @others_are_as_in(before, handle)
    and @live_count() == before.live_count() - 1
}

// These let proved.stet say which stream this is, where a handle is, and what's in the buffer.
internal spec fn Stream.chosen_id(self) -> Int { @id }

internal spec fn Stream.reader_place(self, reader: Reader<Source, Item>) -> Int? {
  @place(reader.handle)
}

internal spec fn Stream.is_lossy(self, reader: Reader<Source, Item>) -> Bool {
  @kind(reader.handle) == :lossy
}

internal spec fn Stream.mark_place(self, mark: Mark<Source, Item>) -> Int? { @place(mark.handle) }

internal spec fn Stream.pulled(self) -> Int { @buffer.exact_end() }

internal spec fn Stream.buffered(self) -> Int { @pulled() - @buffer.start }

internal spec fn Stream.holds_only_items_of(self, sequence: [Item]) -> Bool {
  @pulled() <= sequence.size
    and every at in @buffer.start..@pulled() { identical(@buffer.item_at(at), some(sequence[at])) }
}
