// The part of a sequence that somebody can still reach.
//
// A position is an item's index in the whole sequence. Each reader or mark has one hold on its
// position, and the buffer counts the holds at each. So it can tell that its first item is out of
// reach by looking at one count, however many holds there are.

pub type Buffer<Item: Owned + Copy> {
  // The position of the first item.
  pub readonly start: Int,
  items: Deque<Item>,
  // A count for each item, and then one for the position of the item that will be pushed next.
  holds: Deque<Int>,
}

// Returns an empty buffer with one hold, on position 0.
pub fn Buffer.new() -> Buffer<Item> { Buffer { start: 0, items: Deque(), holds: Deque.of([1]) } }

pub fn Buffer.size(self) -> Size { @items.size }

// The position of the item that will be pushed next.
pub fn Buffer.end(self) -> Int { @start + @items.size }

pub fn Buffer.get(self, position: Int) -> read Item? { @items.get(position - @start) }

pub fn Buffer.push(edit self, take item: Item) {
  @items.push_back(item)
  @holds.push_back(0)
}

pub fn Buffer.hold(edit self, position: Int) { @holds[position - @start] += 1 }

// Removes a hold, and drops the items that only it could reach.
pub fn Buffer.release(edit self, position: Int) {
  @holds[position - @start] -= 1
  while @holds[0] == 0 and @items.size > 0 { _ = @pop_first() }
}

// Moves a hold past the item at its position, and returns that item. The last hold to pass an item
// gets the item itself, so a lone reader never copies one.
pub fn Buffer.pass(edit self, position: Int) -> Item {
  index = position - @start
  @holds[index] -= 1
  @holds[index + 1] += 1
  if @holds[0] == 0 { @pop_first() } else { @items[index] }
}

fn Buffer.pop_first(edit self) -> Item {
  item = @items.pop_front() else panic("the callers know that there's an item")
  @holds.pop_front()
  @start += 1
  item
}
