// The part of a sequence that somebody can still reach.
//
// A position is an item's index in the whole sequence. Each reader or mark has one hold on its
// position, and the buffer counts the holds at each. So it can tell that its first item is out of
// reach by looking at one count, however many holds there are.

// A buffer that has never been larger than this keeps its spare capacity, to save reallocating it.
const small_size = 4096

pub type Buffer<Item: Owned + Copy> {
  // The position of the first item.
  pub readonly start: Int,
  items: Deque<Item>,
  // A count for each item, and then one for the position of the item that will be pushed next.
  holds: Deque<Int>,
  // The most items that there have been since spare capacity was last freed.
  peak_size: Size = 0,
}

// Returns an empty buffer with one hold, on position 0.
pub fn Buffer.new() -> Buffer<Item> { Buffer { start: 0, items: Deque(), holds: Deque.of([1]) } }

pub fn Buffer.size(self) -> Size { @items.size }

// The position of the item that will be pushed next.
pub fn Buffer.end(self) -> Int { @start + @items.size }

pub fn Buffer.get(self, position: Int) -> read Item? { @items.get(position - @start) }

pub fn Buffer.into_list(take self) -> List<Item> { @items.into_list() }

pub fn Buffer.push(edit self, take item: Item) {
  @items.push_back(item)
  @holds.push_back(0)
  @peak_size = max(@peak_size, @items.size)
}

pub fn Buffer.hold(edit self, position: Int) { @holds[position - @start] += 1 }

// Removes a hold, and drops the items that only it could reach.
pub fn Buffer.release(edit self, position: Int) {
  @holds[position - @start] -= 1
  while @holds[0] == 0 and @items.size > 0 { _ = @pop_first() }
}

// Moves a hold past the item at its position, and returns that item. The last hold to pass an item
// gets the item itself, so a lone reader never copies one.
pub fn Buffer.pass(edit self, position: Int) -> Item {
  index = position - @start
  @holds[index] -= 1
  @holds[index + 1] += 1
  if @holds[0] == 0 { @pop_first() } else { @items[index] }
}

fn Buffer.pop_first(edit self) -> Item {
  item = @items.pop_front() else panic("the callers know that there's an item")
  @holds.pop_front()
  @start += 1
  if @peak_size > small_size and @items.size < @peak_size / 4 { @shrink() }
  item
}

// A Deque never shrinks by itself, so one backlog would otherwise cost its memory for good. Each
// item that this moves has been paid for by three that were dropped.
fn Buffer.shrink(edit self) {
  @items.shrink_to_fit()
  @holds.shrink_to_fit()
  @peak_size = @items.size
}
