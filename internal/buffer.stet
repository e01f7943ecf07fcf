// The part of a sequence that somebody can still reach.
//
// A position is an item's index in the whole sequence. Each reader or mark has one hold on its
// position, and the buffer counts the holds at each. So it can tell that its first item is out of
// reach by looking at one count, however many holds there are.
//
// A lossy hold keeps an item like an ordinary one, but doesn't stop `drop_oldest` from taking it.
// So the earliest ordinary hold can be anywhere. To find it without looking at each position, the
// buffer divides them into blocks, and keeps track of which blocks have one.
//
// The methods that most reads or marks use are `inline`, which saves about 15% in bench/main.stet.
// What they seldom do is kept out of line, or a read would be too large to inline in its turn.

import hint
import ./bit_tree { BitTree }

// A buffer that has never been larger than this keeps its spare capacity, to save reallocating it.
const small_size = 4096

// The positions in a block. Tracking each by itself would double the time of a read.
const block_size = 32

pub type Limit = Int where it >= 1

pub type Kind = ordinary | lossy

// The holds on one position. A u32 is enough, since a stream's IdMap has no room for more handles.
type Counts { ordinary: u32 = 0, lossy: u32 = 0 }

fn Counts.of(self, kind: Kind) -> edit u32 {
  if kind is :lossy { @lossy } else { @ordinary }
}

fn Counts.is_zero(self) -> Bool { @ordinary == 0 and @lossy == 0 }

fn Counts.total(self) -> Int { Int(@ordinary) + @lossy }

pub type Buffer<Item: Copy> {
  // The position of the first item.
  pub readonly start: Int,
  // The most items that there may be.
  pub readonly limit: Limit? = none,
  items: Deque<Item>,
  // The counts for each position from `start`, as far as any hold has been. They can take more room
  // than the items do, so those that are only waiting to be read have none.
  holds: Deque<Counts>,
  // The blocks that have an ordinary hold.
  blocks: BitTree,
  // The most items that there have been since spare capacity was last freed.
  peak_size: Size = 0,
}
  claim @start >= 0 and 1 <= @holds.size <= @items.size + 1
  claim tracks(@blocks, @holds, @start)
  claim @fits(@limit)
  claim every method except [set_limit] { @limit == old @limit }

  // A large buffer is shrunk by the time that it's down to a quarter of its peak.
  claim @items.size <= @peak_size <= max(small_size, 4 * @items.size + 3)

// Returns an empty buffer with one ordinary hold, on position 0.
pub fn Buffer.new() -> Buffer<Item> {
  claim result.start == 0 and result.size() == 0 and result.limit is none
  claim every at: Int { result.holds_at(at, :ordinary) == Int(at == 0) }
  claim every at: Int { result.holds_at(at, :lossy) == 0 }

  var blocks = BitTree.new()
  blocks.add(0, floor: 0)
  Buffer { start: 0, items: Deque(), holds: Deque.of([Counts { ordinary: 1 }]), blocks }
}

pub fn Buffer.size(self) -> Size { @items.size }

// The position of the item that will be pushed next.
pub fn Buffer.end(self) -> Int { @start + @items.size }

pub fn Buffer.get(self, position: Int) -> read Item? { @items.get(position - @start) }

pub fn Buffer.has_ordinary_hold_before(self, position: Int) -> Bool {
  proved require position <= @exact_end()
  claim result == not @can_drop_to(position)

  // A single read only asks about the first item, if any.
  if position <= @start { return false }
  prove @holds_at(@start, :ordinary) == @holds[0].ordinary
  prove every at: Int {
    is_ordinary_at(@holds, @start, at) == (@holds_at(at, :ordinary) > 0)
  }

  if @holds[0].ordinary > 0 { return true }
  if position == @start + 1 { return false }

  first_ordinary(@blocks, @holds, @start) is some(first) and first < position
}

pub fn Buffer.into_list(take self) -> List<Item> { @items.into_list() }

pub fn Buffer.set_limit(edit self, limit: Limit?) {
  proved require @fits(limit)
  claim identical(self, Buffer { ..old self, limit })

  @limit = limit
}

pub inline fn Buffer.push(edit self, take item: Item) {
  proved require @limit != @size()
  claim @start == old @start and @size() == old @size() + 1
  claim identical(@item_at(old @exact_end()), some(old item))
  claim every at: Int {
    at == old @exact_end() or identical(@item_at(at), (old self).item_at(at))
  }

  claim @has_holds_of(old self)

  @items.push_back(item)
  @peak_size = max(@peak_size, @items.size)
}

// Adds a hold where there already is one.
pub fn Buffer.hold(edit self, position: Int, kind: Kind) {
  proved require @is_held_at(position)
  claim @start == old @start and @keeps_items_of(old self)
  claim every at: Int, of: Kind {
    @holds_at(at, of) == (old self).holds_at(at, of) + Int(at == position and of == kind)
  }

  edit counts = @holds[position - @start]
  if kind is :ordinary and counts.ordinary == 0 { enter_block(edit @blocks, @start, position) }
  counts.of(kind) += 1
  prove every at: Int {
    is_ordinary_at(@holds, @start, at)
      == (is_ordinary_at(old @holds, @start, at) or (at == position and kind is :ordinary))
  }

  proof ordinary_is_tracked(old @blocks, old @holds, @start)
  prove kind is :lossy or has_ordinary_in(@holds, @start, position / block_size)
}

// Removes a hold, and drops the items that only it could reach.
pub inline fn Buffer.release(edit self, position: Int, kind: Kind) {
  proved require @holds_at(position, kind) > 0
  claim @keeps_items_of(old self) and @is_trimmed()
  claim every at: Int, of: Kind {
    @holds_at(at, of) == (old self).holds_at(at, of) - Int(at == position and of == kind)
  }

  edit counts = @holds[position - @start]
  counts.of(kind) -= 1
  if kind is :ordinary and counts.ordinary == 0 {
    leave_block(edit @blocks, @holds, @start, position)
  }

  // An importer can't prove that a `while` ends here, since that would take Buffer's claims.
  for _ in 0..@items.size {
    if not @holds[0].is_zero() { break }
    _ = @pop_first()
  }
}

// Moves a hold to where there's another, and drops the items that only it could reach.
pub inline fn Buffer.move_hold(edit self, from: Int, to: Int, kind: Kind) {
  proved require @is_trimmed() and @holds_at(from, kind) > 0 and @is_held_at(to)
  claim @keeps_items_of(old self) and @is_trimmed()
  claim @has_moved_hold_of(old self, from, to, kind)

  // Most rewinds are short, and so have nothing to drop and no block to search.
  if from > @start and from / block_size == to / block_size {
    @holds[from - @start].of(kind) -= 1
    @holds[to - @start].of(kind) += 1
  } else {
    @hold(to, kind)
    @release(from, kind)
  }
}

// Moves a hold past the item at its position, and returns that item. The last hold to pass an item
// gets the item itself, so a lone reader never copies one.
pub inline fn Buffer.pass(edit self, position: Int, kind: Kind) -> Item {
  proved require @is_trimmed() and @holds_at(position, kind) > 0 and position < @exact_end()
  claim identical(some(result), (old self).item_at(position))
  claim @keeps_items_of(old self) and @is_trimmed()
  claim @has_moved_hold_of(old self, position, position + 1, kind)

  index = position - @start
  ends_block = (position + 1) % block_size == 0
  is_last = index == 0 and @holds[0].total() == 1

  // The buffer's only hold needn't be moved, since its counts will become the next item's.
  if not is_last or @holds.size > 1 or ends_block {
    if index + 1 == @holds.size { extend(edit @holds, edit @blocks) }
    @holds[index].of(kind) -= 1
    @holds[index + 1].of(kind) += 1
    prove every at: Int {
      at == position
        or at == position + 1
        or is_ordinary_at(@holds, @start, at) == is_ordinary_at(old @holds, @start, at)
    }

    prove is_ordinary_at(old @holds, @start, position) or kind is :lossy
    prove if kind is :lossy {
      every at: Int {
        is_ordinary_at(@holds, @start, at) == is_ordinary_at(old @holds, @start, at)
      }
    } else {
      is_ordinary_at(@holds, @start, position + 1)
    }

    proof ordinary_is_tracked(old @blocks, old @holds, @start)
    if ends_block and kind is :ordinary {
      hint.cold_path()
      enter_block(edit @blocks, @start, position + 1)
      leave_block(edit @blocks, @holds, @start, position)
    }

    proof if kind is :lossy {
      still_tracks(old @blocks, old @holds, @start, @blocks, @holds, @start)
    } else {
      tracks_move(old @blocks, old @holds, @blocks, @holds, @start, position, position + 1)
    }
  }

  if is_last { @pop_first() } else { @items[index] }
}

// Moves a hold past `count` items, and returns them.
pub fn Buffer.pass_batch(edit self, position: Int, count: Int, kind: Kind) -> List<Item> {
  proved require @is_trimmed() and @holds_at(position, kind) > 0
  proved require 0 <= count <= @exact_end() - position
  claim result.size == count
  claim every i, item in result { identical(some(item), (old self).item_at(position + i)) }
  claim @keeps_items_of(old self) and @is_trimmed()
  claim @has_moved_hold_of(old self, position, position + count, kind)

  var items = List<Item>()
  items.reserve(count)
  for done in 0..count {
    invariant @keeps_items_of(old self) and @is_trimmed() and @limit == old @limit
    invariant @has_moved_hold_of(old self, position, position + done, kind)

    items.push(@pass(position + done, kind))
  }

  items
}

// Drops the first item, and moves its lossy holds on to the next, so that they keep what remains.
pub fn Buffer.drop_oldest(edit self) {
  proved require @is_trimmed() and @size() > 0 and @holds_at(@start, :ordinary) == 0
  claim @has_dropped_one_of(old self) and @is_trimmed()

  if @holds.size > 1 {
    @holds[1].lossy += @holds[0].lossy
    @holds[0].lossy = 0
  }

  _ = @pop_first()
}

// Removes the first item. If its counts are the only ones, they become the next item's.
inline fn Buffer.pop_first(edit self) -> Item {
  proved require @items.size > 0 and (@holds.size == 1 or @holds[0].is_zero())
  proved require @holds[0].ordinary == 0 or (@start + 1) % block_size != 0
  claim identical(some(result), (old self).item_at(old @start))
  claim @start == old @start + 1 and @keeps_items_of(old self)
  claim every at: Int, kind: Kind {
    @holds_at(at, kind) == (old self).holds_at(at - Int(old @holds.size == 1), kind)
  }

  item = @items.pop_front() else panic("the callers know that there's an item")
  if @holds.size > 1 { @holds.pop_front() }
  @start += 1
  if @peak_size > small_size and @items.size < @peak_size / 4 {
    shrink(edit @items, edit @holds)
    @blocks.shrink(floor: @start / block_size)
    @peak_size = @items.size
  }

  item
}

// A Deque never shrinks by itself, so one backlog would otherwise cost its memory for good. Each
// item that this moves has been paid for by three that were dropped.
fn shrink<Item>(edit items: Deque<Item>, edit holds: Deque<Counts>) {
  items.shrink_to_fit()
  holds.shrink_to_fit()
}

// Adds counts for one more position. `blocks` grows with them, so that it doesn't allocate later,
// when the buffer has stopped growing.
inline fn extend(edit holds: Deque<Counts>, edit blocks: BitTree) {
  claim holds.items() == old holds.items() + [Counts {}] and blocks.has_numbers_of(old blocks)

  holds.push_back(Counts {})
  if holds.size % block_size == 0 { blocks.reserve(holds.size / block_size) }
}

fn enter_block(edit blocks: BitTree, start: Int, position: Int) {
  proved require 0 <= start <= position and blocks.is_from(start / block_size)
  claim every block: Int {
    blocks.has(block) == (block == position / block_size or (old blocks).has(block))
  }

  hint.no_inline()
  blocks.add(position / block_size, floor: start / block_size)
}

// Removes a block that has just lost an ordinary hold, unless it has another.
fn leave_block(edit blocks: BitTree, holds: Deque<Counts>, start: Int, position: Int) {
  proved require 0 <= start <= position and blocks.has(position / block_size)
  claim every other: Int {
    other == position / block_size or blocks.has(other) == (old blocks).has(other)
  }

  claim blocks.has(position / block_size) == has_ordinary_in(holds, start, position / block_size)

  hint.no_inline()
  block = position / block_size
  if first_ordinary_in(holds, start, block) is none { blocks.remove(block) }
}

fn first_ordinary(blocks: BitTree, holds: Deque<Counts>, start: Int) -> Int? {
  proved require start >= 0 and tracks(blocks, holds, start)
  claim if result is some(first) { is_ordinary_at(holds, start, first) }
  claim every at: Int {
    if is_ordinary_at(holds, start, at) { result is some(first) and first <= at }
  }

  hint.no_inline()
  proof ordinary_is_tracked(blocks, holds, start)
  first_ordinary_in(holds, start, try blocks.least())
}

fn first_ordinary_in(holds: Deque<Counts>, start: Int, block: Int) -> Int? {
  claim (result is not none) == has_ordinary_in(holds, start, block)
  claim if result is some(first) {
    is_ordinary_at(holds, start, first)
      and block * block_size <= first < (block + 1) * block_size
      and every at in block * block_size..first { not is_ordinary_at(holds, start, at) }
  }

  offset = block * block_size - start
  for index in max(offset, 0)..min(offset + block_size, holds.size) {
    if holds[index].ordinary > 0 {
      position = start + index
      prove block * block_size <= position < (block + 1) * block_size
        and is_ordinary_at(holds, start, position)
      prove has_ordinary_in(holds, start, block)
      return position
    }
  }

  none
}

spec fn is_ordinary_at(holds: Deque<Counts>, start: Int, at: Int) -> Bool {
  0 <= at - start < holds.size and holds.items()[at - start].ordinary > 0
}

spec fn has_ordinary_in(holds: Deque<Counts>, start: Int, block: Int) -> Bool {
  any at: Int {
    block * block_size <= at < (block + 1) * block_size and is_ordinary_at(holds, start, at)
  }
}

// Whether `blocks` has just the blocks with an ordinary hold.
spec fn tracks(blocks: BitTree, holds: Deque<Counts>, start: Int) -> Bool {
  every block: Int { blocks.has(block) == has_ordinary_in(holds, start, block) }
}

proof fn ordinary_is_tracked(blocks: BitTree, holds: Deque<Counts>, start: Int) {
  require start >= 0 and tracks(blocks, holds, start)
  claim every at: Int {
    if is_ordinary_at(holds, start, at) { blocks.has(at / block_size) }
  }

  claim blocks.is_from(start / block_size)

  prove every at: Int {
    if is_ordinary_at(holds, start, at) { has_ordinary_in(holds, start, at / block_size) }
  }
}

proof fn still_tracks(
  blocks0: BitTree,
  holds0: Deque<Counts>,
  start0: Int,
  blocks: BitTree,
  holds: Deque<Counts>,
  start: Int,
) {
  require tracks(blocks0, holds0, start0) and blocks.has_numbers_of(blocks0)
  require every at: Int {
    is_ordinary_at(holds, start, at) == is_ordinary_at(holds0, start0, at)
  }

  claim tracks(blocks, holds, start)
}

proof fn tracks_move(
  blocks0: BitTree,
  holds0: Deque<Counts>,
  blocks: BitTree,
  holds: Deque<Counts>,
  start: Int,
  from: Int,
  to: Int,
) {
  require start >= 0 and to <= Int.max_value() and tracks(blocks0, holds0, start)
  require is_ordinary_at(holds0, start, from) and is_ordinary_at(holds, start, to)
  require every at: Int {
    at == from or at == to or is_ordinary_at(holds, start, at) == is_ordinary_at(holds0, start, at)
  }

  require every block: Int {
    block == from / block_size
      or blocks.has(block) == (block == to / block_size or blocks0.has(block))
  }

  require blocks.has(from / block_size)
    == (from / block_size == to / block_size or has_ordinary_in(holds, start, from / block_size))
  claim tracks(blocks, holds, start)

  prove has_ordinary_in(holds, start, to / block_size)
  prove every block: Int {
    block == from / block_size
      or block == to / block_size
      or has_ordinary_in(holds, start, block) == has_ordinary_in(holds0, start, block)
  }
}

// The same as `end`, but exact.
pub spec fn Buffer.exact_end(self) -> Int { @start + @items.size }

pub spec fn Buffer.item_at(self, position: Int) -> Item? {
  if @start <= position < @exact_end() { some(@items.items()[position - @start]) } else { none }
}

pub spec fn Buffer.holds_at(self, position: Int, kind: Kind) -> Int {
  if not (0 <= position - @start < @holds.size) { return 0 }
  counts = @holds.items()[position - @start]
  if kind is :lossy { Int(counts.lossy) } else { Int(counts.ordinary) }
}

pub spec fn Buffer.is_held_at(self, position: Int) -> Bool {
  @holds_at(position, :ordinary) > 0 or @holds_at(position, :lossy) > 0
}

pub spec fn Buffer.has_holds_of(self, before: Buffer<Item>) -> Bool {
  every at: Int, kind: Kind { @holds_at(at, kind) == before.holds_at(at, kind) }
}

// Whether this has the holds of `before`, apart from one of this kind that has moved.
pub spec fn Buffer.has_moved_hold_of(
  self,
  before: Buffer<Item>,
  from: Int,
  to: Int,
  kind: Kind,
) -> Bool {
  every at: Int, of: Kind {
    @holds_at(at, of)
      == before.holds_at(at, of) - Int(at == from and of == kind) + Int(at == to and of == kind)
  }
}

pub spec fn Buffer.fits(self, limit: Limit?) -> Bool {
  if limit is some(most) { @items.size <= most } else { true }
}

pub spec fn Buffer.can_drop_to(self, position: Int) -> Bool {
  every at: Int { at >= position or @holds_at(at, :ordinary) == 0 }
}

// Whether the limit leaves room for the item that's `distance` past `position`, without dropping
// the one at `position` or any that has an ordinary hold.
pub spec fn Buffer.has_room(self, position: Int, distance: Int) -> Bool {
  limit = @limit else return true
  distance < limit and @can_drop_to(position + distance + 1 - limit)
}

// Whether this is `before` without its first item, whose lossy holds have moved on to the next.
pub spec fn Buffer.has_dropped_one_of(self, before: Buffer<Item>) -> Bool {
  @start == before.start + 1
    and @keeps_items_of(before)
    and @holds_at(@start, :lossy)
      == before.holds_at(before.start, :lossy) + before.holds_at(@start, :lossy)
    and every at: Int { @holds_at(at, :ordinary) == before.holds_at(at, :ordinary) }
    and every at: Int {
      at <= @start or @holds_at(at, :lossy) == before.holds_at(at, :lossy)
    }
}

// Whether every item is within reach of a hold.
pub spec fn Buffer.is_trimmed(self) -> Bool { @items.size == 0 or @is_held_at(@start) }

// Whether this has the same items as `before`, apart from any that were dropped from the front.
pub spec fn Buffer.keeps_items_of(self, before: Buffer<Item>) -> Bool {
  @start >= before.start
    and @exact_end() == before.exact_end()
    and every at in @start..@exact_end() { identical(@item_at(at), before.item_at(at)) }
}
