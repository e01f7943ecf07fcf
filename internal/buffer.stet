// The part of a sequence that somebody can still reach.
//
// A position is an item's index in the whole sequence. Each reader or mark has one hold on its
// position, and the buffer counts the holds at each. So it can tell that its first item is out of
// reach by looking at one count, however many holds there are.
//
// A lossy hold keeps an item like an ordinary one, but doesn't stop `drop_oldest` from taking it.
//
// The methods that most reads or marks use are `inline`, which saves about 15% in bench/main.stet.

import ./holds { Holds, Kind, Position, block_size }

// A buffer that has never been larger than this keeps its spare capacity, to save reallocating it.
const small_size = 4096

pub type Limit = Int where it >= 1

pub type Buffer<Item: Copy> {
  // The position of the first item.
  pub readonly start: Position,
  // The most items that there may be.
  pub readonly limit: Limit? = none,
  items: Deque<Item>,
  pub readonly holds: Holds,
  // The most items that there have been since spare capacity was last freed.
  peak_size: Size = 0,
}
  claim 0 <= @holds.first_position() <= @start
  claim every at: Int { @start <= at <= @exact_end() or not @holds.is_held_at(at) }
  claim @fits(@limit)
  claim every method except [set_limit] { @limit == old @limit }

  // A large buffer is shrunk by the time that it's down to a quarter of its peak.
  claim @items.size <= @peak_size <= max(small_size, 4 * @items.size + 3)

// Returns an empty buffer with one ordinary hold, on position 0.
pub fn Buffer.new() -> Buffer<Item> {
  claim result.start == 0 and result.size() == 0 and result.limit is none
  claim every at: Int { result.holds.count(at, :ordinary) == Int(at == 0) }
  claim every at: Int { result.holds.count(at, :lossy) == 0 }

  var holds = Holds.new()
  holds.add(0, :ordinary, peak_size: 0)
  Buffer { start: 0, items: Deque(), holds }
}

pub fn Buffer.size(self) -> Size { @items.size }

// The position of the item that will be pushed next.
pub fn Buffer.end(self) -> Int { @start + @items.size }

pub fn Buffer.get(self, position: Int) -> read Item? { @items.get(position - @start) }

pub fn Buffer.has_ordinary_hold_before(self, position: Int) -> Bool {
  proved require position <= @exact_end()
  claim result == not @can_drop_to(position)

  // A single read only asks about the first item, if any.
  if position <= @start { return false }
  if @holds.has(@start, :ordinary) { return true }
  position > @start + 1 and @holds.earliest_ordinary() is some(earliest) and earliest < position
}

pub fn Buffer.into_list(take self) -> List<Item> { @items.into_list() }

pub fn Buffer.set_limit(edit self, limit: Limit?) {
  proved require @fits(limit)
  claim identical(self, Buffer { ..old self, limit })

  @limit = limit
}

pub inline fn Buffer.push(edit self, take item: Item) {
  proved require @limit != @size()
  claim @start == old @start and @size() == old @size() + 1
  claim identical(@item_at(old @exact_end()), some(old item))
  claim every at: Int {
    at == old @exact_end() or identical(@item_at(at), (old self).item_at(at))
  }

  claim @holds.has_counts_of(old @holds)

  @items.push_back(item)
  if @items.size > @peak_size {
    @peak_size = @items.size

    // Each block's worth of items lets the holds straddle one more block.
    if @peak_size % block_size == 0 { @holds.allocate(@start, @peak_size) }
  }
}

pub fn Buffer.hold(edit self, position: Int, kind: Kind) {
  proved require @start <= position <= @exact_end()
  claim @start == old @start and @keeps_items_of(old self)
  claim every at: Int, of: Kind {
    @holds.count(at, of) == (old self).holds.count(at, of) + Int(at == position and of == kind)
  }

  @holds.add(position, kind, @peak_size)
}

// Removes a hold, and drops the items that only it could reach.
pub inline fn Buffer.release(edit self, position: Int, kind: Kind) {
  proved require @is_trimmed() and @holds.count(position, kind) > 0
  claim @keeps_items_of(old self) and @is_trimmed()
  claim every at: Int, of: Kind {
    @holds.count(at, of) == (old self).holds.count(at, of) - Int(at == position and of == kind)
  }

  if @holds.remove(position, kind) and position == @start { @trim() }
}

// Moves a hold, and drops the items that only it could reach.
pub inline fn Buffer.move_hold(edit self, from: Int, to: Int, kind: Kind) {
  proved require @is_trimmed() and @holds.count(from, kind) > 0 and @start <= to <= @exact_end()
  claim @keeps_items_of(old self) and @is_trimmed()
  claim @holds.has_moved(old @holds, from, to, kind)

  if @holds.move(from, to, kind, @peak_size) and from == @start { @trim() }
}

// Moves a hold past the item at its position, and returns that item. The last hold to pass an item
// gets the item itself, so a lone reader never copies one.
pub inline fn Buffer.pass(edit self, position: Int, kind: Kind) -> Item {
  proved require @is_trimmed() and @holds.count(position, kind) > 0 and position < @exact_end()
  claim identical(some(result), (old self).item_at(position))
  claim @keeps_items_of(old self) and @is_trimmed()
  claim @holds.has_moved(old @holds, position, position + 1, kind)

  is_last = @holds.move(position, position + 1, kind, @peak_size) and position == @start
  if is_last { @pop_first() } else { @items[position - @start] }
}

// Moves a hold past `count` items, and returns them.
pub fn Buffer.pass_batch(edit self, position: Int, count: Int, kind: Kind) -> List<Item> {
  proved require @is_trimmed() and @holds.count(position, kind) > 0
  proved require 0 <= count <= @exact_end() - position
  claim result.size == count
  claim every i, item in result { identical(some(item), (old self).item_at(position + i)) }
  claim @keeps_items_of(old self) and @is_trimmed()
  claim @holds.has_moved(old @holds, position, position + count, kind)

  var items = List<Item>()
  items.reserve(count)
  for done in 0..count {
    invariant @keeps_items_of(old self) and @is_trimmed() and @limit == old @limit
    invariant @holds.has_moved(old @holds, position, position + done, kind)

    items.push(@pass(position + done, kind))
  }

  items
}

// Drops the first item, and moves its lossy holds on to the next, so that they keep what remains.
pub fn Buffer.drop_oldest(edit self) {
  proved require @is_trimmed() and @size() > 0 and @holds.count(@start, :ordinary) == 0
  claim @has_dropped_one_of(old self) and @is_trimmed()

  @holds.move_lossy_on(@start, @peak_size)
  _ = @pop_first()
}

// Drops the items that no hold can reach.
fn Buffer.trim(edit self) {
  claim @keeps_items_of(old self) and @holds.has_counts_of(old @holds) and @is_trimmed()

  // An importer can't prove that a `while` ends here, since that would take Buffer's claims.
  for _ in 0..@items.size {
    if @holds.has(@start, :ordinary) or @holds.has(@start, :lossy) { break }
    _ = @pop_first()
  }
}

inline fn Buffer.pop_first(edit self) -> Item {
  proved require @items.size > 0 and not @holds.is_held_at(@start)
  claim identical(some(result), (old self).item_at(old @start))
  claim @start == old @start + 1 and @keeps_items_of(old self)
  claim @holds.has_counts_of(old @holds)

  item = @items.pop_front() else panic("the callers know that there's an item")
  @start += 1
  @holds.forget_one_block_before(@start)
  if @peak_size > small_size and @items.size < @peak_size / 4 {
    shrink(edit @items, edit @holds)
    @peak_size = @items.size
  }

  item
}

// A Deque never shrinks by itself, so one backlog would otherwise cost its memory for good. Each
// item that this moves has been paid for by three that were dropped.
fn shrink<Item>(edit items: Deque<Item>, edit holds: Holds) {
  items.shrink_to_fit()
  holds.shrink()
}

// The same as `end`, but exact.
pub spec fn Buffer.exact_end(self) -> Int { @start + @items.size }

pub spec fn Buffer.item_at(self, position: Int) -> Item? {
  if @start <= position < @exact_end() { some(@items.items()[position - @start]) } else { none }
}

pub spec fn Buffer.fits(self, limit: Limit?) -> Bool {
  if limit is some(most) { @items.size <= most } else { true }
}

pub spec fn Buffer.can_drop_to(self, position: Int) -> Bool {
  every at: Int { at >= position or @holds.count(at, :ordinary) == 0 }
}

// Whether the limit leaves room for the item that's `distance` past `position`, without dropping
// the one at `position` or any that has an ordinary hold.
pub spec fn Buffer.has_room(self, position: Int, distance: Int) -> Bool {
  limit = @limit else return true
  distance < limit and @can_drop_to(position + distance + 1 - limit)
}

// Whether this is `before` without its first item, whose lossy holds have moved on to the next.
pub spec fn Buffer.has_dropped_one_of(self, before: Buffer<Item>) -> Bool {
  @start == before.start + 1
    and @keeps_items_of(before)
    and @holds.count(@start, :lossy)
      == before.holds.count(before.start, :lossy) + before.holds.count(@start, :lossy)
    and every at: Int {
      @holds.count(at, :ordinary) == before.holds.count(at, :ordinary)
    }
    and every at: Int {
      at <= @start or @holds.count(at, :lossy) == before.holds.count(at, :lossy)
    }
}

// Whether every item is within reach of a hold.
pub spec fn Buffer.is_trimmed(self) -> Bool { @items.size == 0 or @holds.is_held_at(@start) }

// Whether this has the same items as `before`, apart from any that were dropped from the front.
pub spec fn Buffer.keeps_items_of(self, before: Buffer<Item>) -> Bool {
  @start >= before.start
    and @exact_end() == before.exact_end()
    and every at in @start..@exact_end() { identical(@item_at(at), before.item_at(at)) }
}
