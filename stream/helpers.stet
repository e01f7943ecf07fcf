// The steps that Stream's public calls share: checking, making and ending a handle, and pulling
// items within the limit.

part of forkstream

fn Stream.entry_of(self, handle: Handle) -> Entry {
  claim if succeeds {
    @place(handle) == result.position and @kind(handle) == result.kind
  }

  claim if @is_behind(handle) { @kind(handle) == :lossy }
  claim if succeeds {
    @buffer.holds.count(result.hold_position(@buffer.start), result.kind) > 0
  }

  claim if fails Refusal(reason) { reason == @refusal(handle) }

  if handle.stream_id != @id { fail Refusal.wrong_stream }
  entry = @handles.entries.get(handle.id) else fail Refusal.released
  if entry.serial != handle.serial { fail Refusal.released }
  proof handle_table.entry_is_counted(@handles, @buffer.start, entry)
  entry
}

// A mark of this stream is never behind. But one from a stream with the same id can be taken for a
// lossy reader that is.
fn Stream.entry_unless_behind(self, handle: Handle) -> Entry {
  entry = @entry_of(handle)
  if entry.position < @buffer.start { fail Refusal.behind }
  entry
}

// This and `HandleTable.add` are `inline`, which makes backtracking about 5% faster.
inline fn Stream.open(edit self, position: Int, kind: Kind, is_mark: Bool = false) -> Handle {
  proved require @buffer.holds.is_held_at(position)

  @buffer.hold(position, kind)
  serial = @handles.next_serial
  Handle { stream_id: @id, id: @handles.add(position, kind, is_mark), serial }
}

fn Stream.close(edit self, handle: Handle) {
  claim fails == ((old self).place(handle) is none)
  claim if fails Refusal(reason) { reason == (old self).refusal(handle) }
  claim if fails { identical(self, old self) } else { @closed(old self, handle) }

  entry = @entry_of(handle)
  @handles.remove(handle.id)
  @buffer.release(entry.hold_position(@buffer.start), entry.kind)
  proof handle_table.trim_moves_no_hold(@handles, old @buffer.start, @buffer.start)
}

// Whether the limit rules out looking `distance` past `position`. An exhausted source has nothing
// more to make room for.
fn Stream.lacks_room(self, position: Int, distance: Distance) -> Bool {
  proved require @buffer.holds.is_held_at(position)
  claim result == @is_full_for(position, distance)
  claim result or @is_exhausted or @buffer.has_room(position, distance)

  limit = @buffer.limit else return false
  if @is_exhausted { return false }

  // This is how many items the limit leaves room for before `position`.
  spare = limit - 1 - distance
  spare < 0 or @has_ordinary_before(position - spare)
}

fn Stream.has_ordinary_before(self, position: Int) -> Bool {
  proved require position <= @pulled()
  claim result == @handles.is_ordinary_before(position)
  claim result == not @buffer.can_drop_to(position)

  proof handle_table.ordinary_before_is_counted(@handles, position)
  @buffer.has_ordinary_hold_before(position)
}

// Drops the oldest item, which leaves behind any lossy readers that were at it.
fn Stream.drop_oldest(edit self) {
  proved require @buffered() > 0 and @buffer.holds.count(@buffer.start, :ordinary) == 0
  claim identical(@handles, old @handles)
  claim @buffer.has_dropped_one_of(old @buffer)

  proof handle_table.drop_moves_holds_on(@handles, @buffer.start)
  @buffer.drop_oldest()
}

// Pulls items until the one that's `distance` past `position` is in the buffer. Returns false if
// the source ends first.
internal fn Stream.fill<Source: Any, Item: Copy, E>(
  edit self,
  position: Int,
  distance: Distance,
  fetch: fn(edit Source) -> Item? fails E,
) -> Bool fails E {
  spec wanted = position + distance

  proved require @buffer.holds.is_held_at(position)
  proved require @is_exhausted or @buffer.has_room(position, distance)
  claim identical(@handles, old @handles)
  claim old @buffer.start <= @buffer.start <= position
  claim @buffer.start == old @buffer.start or @limit() == @buffered()
  claim if succeeds and result { wanted < @pulled() } else { @pulled() <= wanted }
  claim if succeeds and not result { @is_exhausted }

  // The source is left alone unless it's needed, and is then read no further than it has to be.
  claim if old @is_exhausted or wanted < old @pulled() { identical(self, old self) }
  claim old @pulled() <= @pulled() <= max(old @pulled(), wanted + 1)
  claim if @is_exhausted and not old @is_exhausted { @pulled() <= wanted }

  // This counts from `position`, since position + distance could overflow. It's a `for` so that an
  // importer can see that it ends, without Buffer's claims.
  for ahead in @buffer.end() - position..=distance {
    invariant @pulled() == position + ahead and @buffer.holds.is_held_at(position)

    // So if the buffer is at its limit, only lossy readers other than this one hold its first item.
    invariant @is_exhausted or @buffer.has_room(position, distance)

    if @is_exhausted { return false }
    item = fetch(edit @source) else {
      @is_exhausted = true
      return false
    }

    if @buffer.limit == @buffer.size() { @drop_oldest() }
    @buffer.push(item)
  }

  true
}
