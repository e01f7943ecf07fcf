// The part of a sequence that somebody can still reach.
//
// A position is an item's index in the whole sequence. Each reader or mark has one hold on its
// position, and the buffer counts the holds at each. So it can tell that its first item is out of
// reach by looking at one count, however many holds there are.

// A buffer that has never been larger than this keeps its spare capacity, to save reallocating it.
const small_size = 4096

pub type Limit = Int where it >= 1

pub type Buffer<Item: Copy> {
  // The position of the first item.
  pub readonly start: Int,
  // The most items that there may be.
  pub readonly limit: Limit? = none,
  items: Deque<Item>,
  // A count for each item, and then one for the position of the item that will be pushed next.
  holds: Deque<Int>,
  // The most items that there have been since spare capacity was last freed.
  peak_size: Size = 0,
}
  claim @start >= 0 and @holds.size == @items.size + 1
  claim every count in @holds.items() { count >= 0 }
  claim @fits(@limit)
  claim every method except [set_limit] { @limit == old @limit }

  // A large buffer is shrunk by the time that it's down to a quarter of its peak.
  claim @items.size <= @peak_size <= max(small_size, 4 * @items.size + 3)

// Returns an empty buffer with one hold, on position 0.
pub fn Buffer.new() -> Buffer<Item> {
  claim result.start == 0 and result.size() == 0 and result.limit is none
  claim every at: Int { result.holds_at(at) == Int(at == 0) }

  Buffer { start: 0, items: Deque(), holds: Deque.of([1]) }
}

pub fn Buffer.size(self) -> Size { @items.size }

// The position of the item that will be pushed next.
pub fn Buffer.end(self) -> Int { @start + @items.size }

pub fn Buffer.get(self, position: Int) -> read Item? { @items.get(position - @start) }

pub fn Buffer.into_list(take self) -> List<Item> { @items.into_list() }

pub fn Buffer.set_limit(edit self, limit: Limit?) {
  proved require @fits(limit)
  claim identical(self, Buffer { ..old self, limit })

  @limit = limit
}

pub fn Buffer.push(edit self, take item: Item) {
  proved require @limit != @size()
  claim @start == old @start and @size() == old @size() + 1
  claim identical(@item_at(old @exact_end()), some(old item))
  claim every at: Int {
    at == old @exact_end() or identical(@item_at(at), (old self).item_at(at))
  }

  claim every at: Int { @holds_at(at) == (old self).holds_at(at) }

  @items.push_back(item)
  @holds.push_back(0)
  @peak_size = max(@peak_size, @items.size)
}

pub fn Buffer.hold(edit self, position: Int) {
  proved require @start <= position <= @exact_end()
  claim @start == old @start and @keeps_items_of(old self)
  claim every at: Int {
    @holds_at(at) == (old self).holds_at(at) + Int(at == position)
  }

  @holds[position - @start] += 1
}

// Removes a hold, and drops the items that only it could reach.
pub fn Buffer.release(edit self, position: Int) {
  proved require @holds_at(position) > 0
  claim @keeps_items_of(old self) and @is_trimmed()
  claim every at: Int {
    @holds_at(at) == (old self).holds_at(at) - Int(at == position)
  }

  @holds[position - @start] -= 1

  // An importer can't prove that a `while` ends here, since that would take Buffer's claims.
  for _ in 0..@items.size {
    if @holds[0] > 0 { break }
    _ = @pop_first()
  }
}

// Moves a hold past the item at its position, and returns that item. The last hold to pass an item
// gets the item itself, so a lone reader never copies one.
pub fn Buffer.pass(edit self, position: Int) -> Item {
  proved require @is_trimmed() and @holds_at(position) > 0 and position < @exact_end()
  claim identical(some(result), (old self).item_at(position))
  claim @keeps_items_of(old self) and @is_trimmed()
  claim every at: Int {
    @holds_at(at) == (old self).holds_at(at) - Int(at == position) + Int(at == position + 1)
  }

  index = position - @start
  @holds[index] -= 1
  @holds[index + 1] += 1
  if @holds[0] == 0 { @pop_first() } else { @items[index] }
}

fn Buffer.pop_first(edit self) -> Item {
  proved require @items.size > 0 and @holds[0] == 0
  claim identical(some(result), (old self).item_at(old @start))
  claim @start == old @start + 1 and @keeps_items_of(old self)
  claim every at: Int { @holds_at(at) == (old self).holds_at(at) }

  item = @items.pop_front() else panic("the callers know that there's an item")
  @holds.pop_front()
  @start += 1
  if @peak_size > small_size and @items.size < @peak_size / 4 {
    shrink(edit @items, edit @holds)
    @peak_size = @items.size
  }

  item
}

// A Deque never shrinks by itself, so one backlog would otherwise cost its memory for good. Each
// item that this moves has been paid for by three that were dropped.
fn shrink<Item>(edit items: Deque<Item>, edit holds: Deque<Int>) {
  items.shrink_to_fit()
  holds.shrink_to_fit()
}

// The same as `end`, but exact.
pub spec fn Buffer.exact_end(self) -> Int { @start + @items.size }

pub spec fn Buffer.item_at(self, position: Int) -> Item? {
  if @start <= position < @exact_end() { some(@items.items()[position - @start]) } else { none }
}

pub spec fn Buffer.holds_at(self, position: Int) -> Int {
  if 0 <= position - @start < @holds.size { @holds.items()[position - @start] } else { 0 }
}

pub spec fn Buffer.fits(self, limit: Limit?) -> Bool {
  if limit is some(most) { @items.size <= most } else { true }
}

// Whether every item is within reach of a hold.
pub spec fn Buffer.is_trimmed(self) -> Bool { @items.size == 0 or @holds_at(@start) > 0 }

// Whether this has the same items as `before`, apart from any that were dropped from the front.
pub spec fn Buffer.keeps_items_of(self, before: Buffer<Item>) -> Bool {
  @start >= before.start
    and @exact_end() == before.exact_end()
    and every at in @start..@exact_end() { identical(@item_at(at), before.item_at(at)) }
}
