// Gives a source that can be read only once unlimited peeking, marks, rewinding and independent
// readers. Each item is pulled once, on demand, and is kept only while a reader or a mark can
// reach it.
//
// A call that may need a new item takes `fetch`, which returns the source's next item, or none at
// its end. If `fetch` fails, the call fails in the same way and no reader moves. A failure isn't
// the end, so the next call that needs the item asks for it again.

pub module

import idmap { Id, IdMap }
import ./internal/buffer { Buffer }

// How many items to look past.
pub type Distance = Int where it >= 0

// A place in a stream that moves forward as it's read.
pub type Reader<Source, Item> { id: Id<Int> }

// A place in a stream that stays where it is, for readers to come back to.
pub type Mark<Source, Item> { id: Id<Int> }

// A call was given a handle that has been released. The call changes nothing.
pub data Released {}

Released is Shown {
  fn text(self) -> Text { "the reader or mark has been released" }
}

// Owns a source and the items that have been pulled from it. It's unique because a copy would pull
// the same items a second time.
pub unique type Stream<Source: Owned, Item: Owned + Copy> {
  pub readonly source: Source,
  // Whether `fetch` has returned none. Readers may still have buffered items to read.
  pub readonly is_exhausted: Bool,
  buffer: Buffer<Item>,
  // The position of each live handle, which has a hold on it in the buffer.
  positions: IdMap<Int>,
}

// Returns a stream and its first reader. Nothing is pulled yet.
pub fn Stream.new(take source: Source) -> (Stream<Source, Item>, Reader<Source, Item>) {
  var positions = IdMap<Int>.new()
  id = positions.add(0)
  (Stream { source, is_exhausted: false, buffer: Buffer.new(), positions }, Reader { id })
}

// Returns the reader's next item and moves past it, or returns none at the end.
pub fn Stream.next<Source: Owned, Item: Owned + Copy, E>(
  edit self,
  reader: Reader<Source, Item>,
  fetch: fn(edit Source) -> Item? fails E,
) -> Item? fails Released | E {
  position = @position(reader)
  if not @fill(position, 0, fetch) { return none }
  @positions.at(reader.id) = position + 1
  @buffer.pass(position)
}

// Returns the item that `next` would return after `distance` other calls, or none if the source
// ends before it. The reader doesn't move.
pub fn Stream.peek<Source: Owned, Item: Owned + Copy, E>(
  edit self,
  reader: Reader<Source, Item>,
  fetch: fn(edit Source) -> Item? fails E,
  distance: Distance = 0,
) -> Item? fails Released | E {
  position = @position(reader)
  if not @fill(position, distance, fetch) { return none }
  @buffer.get(position + distance)
}

// Returns a new reader at the same place, which then moves independently.
pub fn Stream.fork(edit self, reader: Reader<Source, Item>) -> Reader<Source, Item> fails Released {
  Reader { id: @open(@position(reader)) }
}

// Ends a reader, and drops the items that only it could reach.
pub fn Stream.release(edit self, reader: Reader<Source, Item>) fails Released { @close(reader.id) }

// Returns a mark at the reader's place. The items from there on are kept until it's released.
pub fn Stream.mark(edit self, reader: Reader<Source, Item>) -> Mark<Source, Item> fails Released {
  Mark { id: @open(@position(reader)) }
}

// Moves a reader to a mark, which may have come from any reader, and may be ahead of this one. The
// mark stays live, so it can be used again.
pub fn Stream.rewind(edit self, reader: Reader<Source, Item>, mark: Mark<Source, Item>)
    fails Released {
  origin = @position(reader)
  target = @mark_position(mark)
  @positions.at(reader.id) = target
  @buffer.hold(target)
  @buffer.release(origin)
}

// Returns a new reader at a mark.
pub fn Stream.fork_at(edit self, mark: Mark<Source, Item>) -> Reader<Source, Item> fails Released {
  Reader { id: @open(@mark_position(mark)) }
}

// Ends a mark, and drops the items that only it could reach.
pub fn Stream.release_mark(edit self, mark: Mark<Source, Item>) fails Released { @close(mark.id) }

// Returns the index of the reader's next item in the whole sequence, counting from 0.
pub fn Stream.position(self, reader: Reader<Source, Item>) -> Int fails Released {
  @position_of(reader.id)
}

// Returns the position that a reader has after rewinding to the mark.
pub fn Stream.mark_position(self, mark: Mark<Source, Item>) -> Int fails Released {
  @position_of(mark.id)
}

// Returns how many items have been pulled from the source.
pub fn Stream.pulled_count(self) -> Int { @buffer.end() }

// Returns how many items the stream is holding.
pub fn Stream.buffered_count(self) -> Size { @buffer.size() }

// Returns how many handles haven't been released. If this keeps growing, some are being forgotten.
pub fn Stream.handle_count(self) -> Size { @positions.size() }

fn Stream.position_of(self, id: Id<Int>) -> Int { @positions.get(id) else fail Released {} }

fn Stream.open(edit self, position: Int) -> Id<Int> {
  @buffer.hold(position)
  @positions.add(position)
}

fn Stream.close(edit self, id: Id<Int>) {
  position = @position_of(id)
  _ = @positions.remove(id)
  @buffer.release(position)
}

// Pulls items until the one that's `distance` past `position` is in the buffer. Returns false if
// the source ends first.
fn Stream.fill<Source: Owned, Item: Owned + Copy, E>(
  edit self,
  position: Int,
  distance: Distance,
  fetch: fn(edit Source) -> Item? fails E,
) -> Bool fails E {
  // This subtracts, since position + distance could overflow.
  while @buffer.end() - position <= distance {
    if @is_exhausted { return false }
    match take fetch(edit @source) {
      some(item) => @buffer.push(item)
      none => @is_exhausted = true
    }
  }

  true
}
