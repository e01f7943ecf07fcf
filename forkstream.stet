// Gives a source that can be read only once unlimited peeking, marks, rewinding and independent
// readers. Each item is pulled once, on demand, and is kept only while a reader or a mark can
// reach it.
//
// A stream can have a limit on the items that it holds. It makes room by dropping those that only
// lossy readers can reach, and refuses a call that would need more. Every other handle is ordinary,
// and never loses an item.
//
// A call that may need a new item takes `fetch`, which returns the source's next item, or none at
// its end. If `fetch` fails, the call fails in the same way and no reader moves. A failure isn't
// the end, so the next call that needs the item asks for it again.

pub module

part stream/helpers, stream/specs

// No call hangs, unless its `fetch` does.
must terminate

import idmap { Id }
import ./internal/buffer as buffers { Buffer }
import ./internal/handle_table { Entry, HandleTable }
import ./internal/holds { Kind }

// How many items to look past.
pub type Distance = Int where it >= 0

// How many items to read.
pub type Count = Int where it >= 0

// The most items that a stream may hold, which is at least 1.
pub type Limit = buffers.Limit

// A place in a stream that moves forward as it's read.
pub type Reader<Source: Any, Item> { handle: Handle }

// A place in a stream that stays where it is, for readers to come back to.
pub type Mark<Source: Any, Item> { handle: Handle }

// Two handles are equal if one is a copy of the other.
Reader is Equal
Mark is Equal

// An ordinary handle that's as early as any, so that a full stream is waiting for it.
pub type Blocker<Source: Any, Item> = reader(Reader<Source, Item>) | mark(Mark<Source, Item>)

// A stream numbers its handles in the order that it makes them. An IdMap never repeats an id, but
// its claims don't say so, and it's the serial number that proves a released handle stays released.
type Handle { stream_id: Int, id: Id<Entry>, serial: Int }

Handle is Equal

// Why a call was refused. A call that's refused changes nothing. But a `fetch` that reads another
// stream can fail with one of these too, which is passed on like any failed fetch.
pub type Refusal = released | wrong_stream | full | behind

Refusal is Shown {
  fn text(self) -> Text {
    match self {
      :released => "the reader or mark has been released"
      :wrong_stream => "the reader or mark belongs to another stream"
      :full => "the stream would have to hold more items than its limit"
      :behind => "the lossy reader's next item has been dropped"
    }
  }
}

// Owns a source and the items that have been pulled from it. It's unique because a copy would pull
// the same items a second time.
pub unique type Stream<Source: Any, Item: Copy> {
  id: Int,
  pub readonly source: Source,
  // Whether `fetch` has returned none. Readers may still have buffered items to read.
  pub readonly is_exhausted: Bool,
  buffer: Buffer<Item>,
  // Each live handle has an entry here, and a hold in the buffer at `Entry.hold_position`.
  handles: HandleTable,
}
  claim every at: Int {
    @buffer.holds.count(at, :ordinary) == @handles.ordinary_count(at)
  }
  claim every at: Int {
    @buffer.holds.count(at, :lossy) == @handles.lossy_count(@buffer.start, at)
  }
  claim @buffer.is_trimmed()

  // A stream keeps the id that its user chose.
  claim every method { @id == old @id }

  // It keeps its limit until its user sets another.
  claim every method except [set_limit] { @limit() == (old self).limit() }

  // An ordinary handle stays ordinary, and a lossy reader stays lossy.
  claim every method {
    every handle: Handle {
      if (old self).kind(handle) is some(kind) and @kind(handle) is some(now) { now == kind }
    }
  }

  // A call that takes an item from a reader takes no more than it must, so it ends at the limit.
  claim every method except [drop_oldest] {
    @buffer.start == old @buffer.start
      or @limit() == @buffered()
      or not @handles.has_behind(@buffer.start)
  }

  // A released handle is refused for ever.
  claim every method {
    every handle: Handle {
      if (old self).has_released(handle) { @has_released(handle) }
    }
  }

  // An exhausted source is left alone for ever.
  claim every method {
    if old @is_exhausted { @is_exhausted and identical(@source, old @source) }
  }

  // Only a read, a batch or a peek touches the source.
  claim every method except [next, next_batch, peek, fill] {
    identical(@source, old @source)
      and @is_exhausted == old @is_exhausted
      and @pulled() == (old self).pulled()
  }

// Returns a stream and its first reader. Nothing is pulled yet.
//
// Give each stream of one type its own id, which can be any Int, and they'll refuse each other's
// handles. Streams that share an id can't tell their handles apart.
pub fn Stream.new(take source: Source, id: Int) -> (Stream<Source, Item>, Reader<Source, Item>) {
  claim result.0.place(result.1.handle) == 0 and result.0.handle_count() == 1
  claim result.0.kind(result.1.handle) == :ordinary
  claim result.0.buffer.exact_end() == 0 and not result.0.is_exhausted
  claim result.0.id == id and result.0.limit() is none

  var handles = HandleTable.new()
  handle = Handle { stream_id: id, id: handles.add(0, :ordinary, is_mark: false), serial: 0 }
  stream = Stream<Source, Item> { id, source, is_exhausted: false, buffer: Buffer.new(), handles }
  (stream, Reader { handle })
}

// Returns the reader's next item and moves past it, or returns none at the end. It's refused as
// `full` if the limit leaves no room for the item.
pub fn Stream.next<Source: Any, Item: Copy, E>(
  edit self,
  reader: Reader<Source, Item>,
  fetch: fn(edit Source) -> Item? fails E,
) -> Item? fails Refusal | E {
  spec before = (old self).place(reader.handle)
  spec refusal = (old self).read_refusal(reader, 0)

  claim if refusal is not none { fails Refusal and identical(self, old self) }
  claim if fails Refusal(reason) { reason == refusal }
  claim if before is some(at) {
    @place(reader.handle) == at + Int(succeeds and result is not none)
  }

  claim @others_are_as_in(old self, reader.handle) and @live_count() == (old self).live_count()

  Entry { position, kind, .. } = @entry_unless_behind(reader.handle)
  if @lacks_room(position, 0) { fail Refusal.full }
  if not @fill(position, 0, fetch) { return none }
  @handles.move(reader.handle.id, position + 1)
  spec start = @buffer.start
  item = @buffer.pass(position, kind)
  proof handle_table.trim_moves_no_hold(@handles, start, @buffer.start)
  item
}

// Returns the reader's next `count` items and moves past them. The list is only shorter if the
// source ends first. It's refused as `full` if the limit leaves no room for `count` items at once.
pub fn Stream.next_batch<Source: Any, Item: Copy, E>(
  edit self,
  reader: Reader<Source, Item>,
  fetch: fn(edit Source) -> Item? fails E,
  count: Count,
) -> List<Item> fails Refusal | E {
  spec before = (old self).place(reader.handle)
  spec refusal = (old self).batch_refusal(reader, count)

  claim if refusal is not none { fails Refusal and identical(self, old self) }
  claim if fails Refusal(reason) { reason == refusal }
  claim if count == 0 { identical(self, old self) }
  claim if before is some(at) {
    @place(reader.handle) == if succeeds { at + result.size } else { at }
  }

  claim if succeeds {
    result.size == count or (result.size < count and @is_exhausted)
  }

  claim @others_are_as_in(old self, reader.handle) and @live_count() == (old self).live_count()

  Entry { position, kind, .. } = @entry_unless_behind(reader.handle)
  if count == 0 { return [] }

  // Every item is pulled before the reader passes any, or a failed fetch would lose those it had
  // passed.
  if @lacks_room(position, count - 1) { fail Refusal.full }
  size = if @fill(position, count - 1, fetch) { count } else { @buffer.end() - position }
  @handles.move(reader.handle.id, position + size)
  spec start = @buffer.start
  items = @buffer.pass_batch(position, size, kind)
  proof handle_table.trim_moves_no_hold(@handles, start, @buffer.start)
  items
}

// Returns the item that `next` would return after `distance` other calls, or none if the source
// ends before it. The reader doesn't move. It's refused as `full` if the limit leaves no room for
// all the items up to that one.
pub fn Stream.peek<Source: Any, Item: Copy, E>(
  edit self,
  reader: Reader<Source, Item>,
  fetch: fn(edit Source) -> Item? fails E,
  distance: Distance = 0,
) -> Item? fails Refusal | E {
  spec refusal = (old self).read_refusal(reader, distance)

  claim if refusal is not none { fails Refusal and identical(self, old self) }
  claim if fails Refusal(reason) { reason == refusal }
  claim identical(@handles, old @handles)

  position = @entry_unless_behind(reader.handle).position
  if @lacks_room(position, distance) { fail Refusal.full }
  if not @fill(position, distance, fetch) { return none }
  @buffer.get(position + distance)
}

// Returns a new ordinary reader at the same place, which then moves independently.
pub fn Stream.fork(edit self, reader: Reader<Source, Item>) -> Reader<Source, Item> fails Refusal {
  claim fails == ((old self).place_refusal(reader.handle) is not none)
  claim if fails Refusal(reason) { reason == (old self).place_refusal(reader.handle) }
  claim if fails {
    identical(self, old self)
  } else {
    @opened(old self, result.handle, reader.handle, :ordinary)
  }

  Reader { handle: @open(@entry_unless_behind(reader.handle).position, :ordinary) }
}

// Returns a new lossy reader at the same place. It keeps its items until the limit needs their
// room. Once its next item has been dropped, it's refused as `behind` until it's caught up or
// rewound.
pub fn Stream.fork_lossy(edit self, reader: Reader<Source, Item>) -> Reader<Source, Item>
    fails Refusal {
  claim fails == ((old self).place_refusal(reader.handle) is not none)
  claim if fails Refusal(reason) { reason == (old self).place_refusal(reader.handle) }
  claim if fails {
    identical(self, old self)
  } else {
    @opened(old self, result.handle, reader.handle, :lossy)
  }

  Reader { handle: @open(@entry_unless_behind(reader.handle).position, :lossy) }
}

// Moves a reader that's behind to the oldest item held, and returns how many items it missed. For
// any other reader it returns 0.
pub fn Stream.catch_up(edit self, reader: Reader<Source, Item>) -> Int fails Refusal {
  spec before = (old self).place(reader.handle)

  claim fails == (before is none)
  claim if fails Refusal(reason) { reason == (old self).refusal(reader.handle) }
  claim if not (old self).is_behind(reader.handle) { identical(self, old self) }
  claim if succeeds and before is some(at) {
    @place(reader.handle) == at + result and at + result == max(at, @pulled() - @buffered())
  }

  claim identical(@buffer, old @buffer)
  claim @others_are_as_in(old self, reader.handle) and @live_count() == (old self).live_count()

  position = @position(reader)
  if position >= @buffer.start { return 0 }
  @handles.move(reader.handle.id, @buffer.start)
  @buffer.start - position
}

// Ends a reader, and drops the items that only it could reach.
pub fn Stream.release(edit self, reader: Reader<Source, Item>) fails Refusal {
  claim fails == ((old self).place(reader.handle) is none)
  claim if fails Refusal(reason) { reason == (old self).refusal(reader.handle) }
  claim if fails { identical(self, old self) } else { @closed(old self, reader.handle) }

  @close(reader.handle)
}

// Returns a mark at the reader's place. The items from there on are kept until it's released.
pub fn Stream.mark(edit self, reader: Reader<Source, Item>) -> Mark<Source, Item> fails Refusal {
  claim fails == ((old self).place_refusal(reader.handle) is not none)
  claim if fails Refusal(reason) { reason == (old self).place_refusal(reader.handle) }
  claim if fails {
    identical(self, old self)
  } else {
    @opened(old self, result.handle, reader.handle, :ordinary)
  }

  Mark { handle: @open(@entry_unless_behind(reader.handle).position, :ordinary, is_mark: true) }
}

// Moves a reader to a mark, which may have come from any reader, and may be ahead of this one. The
// mark stays live, so it can be used again.
pub fn Stream.rewind(edit self, reader: Reader<Source, Item>, mark: Mark<Source, Item>)
    fails Refusal {
  spec refusal = (old self).refusal(reader.handle) else (old self).place_refusal(mark.handle)

  claim fails == (refusal is not none)
  claim if fails Refusal(reason) { reason == refusal }
  claim if fails { identical(self, old self) }
  claim if succeeds { @place(reader.handle) == (old self).place(mark.handle) }
  claim @others_are_as_in(old self, reader.handle) and @live_count() == (old self).live_count()

  entry = @entry_of(reader.handle)
  target = @entry_unless_behind(mark.handle).position
  @handles.move(reader.handle.id, target)
  @buffer.move_hold(entry.hold_position(@buffer.start), target, entry.kind)
  proof handle_table.trim_moves_no_hold(@handles, old @buffer.start, @buffer.start)
}

// Returns a new reader at a mark.
pub fn Stream.fork_at(edit self, mark: Mark<Source, Item>) -> Reader<Source, Item> fails Refusal {
  claim fails == ((old self).place_refusal(mark.handle) is not none)
  claim if fails Refusal(reason) { reason == (old self).place_refusal(mark.handle) }
  claim if fails {
    identical(self, old self)
  } else {
    @opened(old self, result.handle, mark.handle, :ordinary)
  }

  Reader { handle: @open(@entry_unless_behind(mark.handle).position, :ordinary) }
}

// Ends a mark, and drops the items that only it could reach.
pub fn Stream.release_mark(edit self, mark: Mark<Source, Item>) fails Refusal {
  claim fails == ((old self).place(mark.handle) is none)
  claim if fails Refusal(reason) { reason == (old self).refusal(mark.handle) }
  claim if fails { identical(self, old self) } else { @closed(old self, mark.handle) }

  @close(mark.handle)
}

// Sets the most items that the stream may hold, or removes the limit if it's given none. It's
// refused as `full` if ordinary handles can reach more items than that. Otherwise it drops the
// oldest items that don't fit.
pub fn Stream.set_limit(edit self, limit: Limit?) fails Refusal {
  claim fails == (limit is some(most) and (old self).would_exceed(most, (old self).pulled()))
  claim if fails Refusal(reason) { reason == :full }
  claim if fails { identical(self, old self) } else { @limit() == limit }
  claim identical(@handles, old @handles)

  if limit is some(most) {
    if @has_ordinary_before(@buffer.end() - most) { fail Refusal.full }
    for done in 0..@buffer.size() - most {
      invariant @buffer.start == old @buffer.start + done and @pulled() == (old self).pulled()

      // No ordinary handle can reach an item that's still to be dropped.
      invariant @buffer.can_drop_to(@pulled() - most)

      @drop_oldest()
    }
  }

  @buffer.set_limit(limit)
}

// Returns the most items that the stream may hold, or none if there's no limit.
pub fn Stream.limit(self) -> Limit? { @buffer.limit }

// Returns the ordinary readers and marks that are at the earliest position of any, in the order
// that they were made. A full stream has no more room until they have all moved on or been
// released. This is the only call that looks at every ordinary handle.
pub fn Stream.blockers(self) -> List<Blocker<Source, Item>> {
  @handles.earliest_ordinary_ids().map(id => {
    entry = @handles.entries.at(id)
    handle = Handle { stream_id: @id, id, serial: entry.serial }
    if entry.is_mark {
      Blocker<Source, Item>.mark(Mark { handle })
    } else {
      :reader(Reader { handle })
    }
  })
}

// Returns the index of the reader's next item in the whole sequence, counting from 0.
pub fn Stream.position(self, reader: Reader<Source, Item>) -> Int fails Refusal {
  claim if succeeds { @place(reader.handle) == result } else { @place(reader.handle) is none }
  claim if fails Refusal(reason) { reason == @refusal(reader.handle) }

  @entry_of(reader.handle).position
}

// Returns the position that a reader has after rewinding to the mark.
pub fn Stream.mark_position(self, mark: Mark<Source, Item>) -> Int fails Refusal {
  claim if succeeds { @place(mark.handle) == result } else { @place(mark.handle) is none }
  claim if fails Refusal(reason) { reason == @refusal(mark.handle) }

  @entry_of(mark.handle).position
}

// Returns how many items have been pulled from the source.
pub fn Stream.pulled_count(self) -> Int {
  claim result == @pulled()

  @buffer.end()
}

// Returns how many items the stream is holding.
pub fn Stream.buffered_count(self) -> Size {
  // They're all the pulled items that an ordinary handle can reach, and none that no handle can.
  claim every entry in @handles.entries.values {
    entry.position <= @pulled() and (entry.kind is :lossy or @pulled() - result <= entry.position)
  } by {
    proof handle_table.entry_is_counted(@handles, @buffer.start, entry)
  }

  claim result == 0 or @handles.entries.values.any(entry => entry.position <= @pulled() - result)
  claim result == @buffered()
  claim if @limit() is some(limit) { result <= limit }

  @buffer.size()
}

// Returns how many handles haven't been released. If this keeps growing, some are being forgotten.
pub fn Stream.handle_count(self) -> Size {
  claim result == @live_count()

  @handles.entries.size()
}

// Ends the stream. Returns its source, and the items that were pulled and are still buffered.
pub fn Stream.into_parts(take self) -> (Source, List<Item>) {
  spec before = old self

  claim identical(result.0, before.source) and result.1.size == before.buffered()
  claim every i, item in result.1 {
    identical(some(item), before.buffer.item_at(before.pulled() - result.1.size + i))
  }

  Stream { source, buffer, .. } = take self
  (source, buffer.into_list())
}
