// Counts the holds on each position, and finds the earliest ordinary one.
//
// That one can be anywhere, since lossy holds may be far behind it. To find it without looking at
// each position, they're divided into blocks, and a tree of bits says which blocks have one.
//
// Most moves stay inside a block, and so needn't touch the tree.

import ./bit_tree { BitTree }

// The positions in a block. Tracking each by itself would double the time of a read.
const block_size = 32

pub type Position = Int where it >= 0

pub type Kind = ordinary | lossy

// The holds on one position. A u32 is enough, since a stream's IdMap has no room for more handles.
type Counts { ordinary: u32 = 0, lossy: u32 = 0 }

fn Counts.of(self, kind: Kind) -> edit u32 {
  if kind is :lossy { @lossy } else { @ordinary }
}

fn Counts.is_zero(self) -> Bool { @ordinary == 0 and @lossy == 0 }

type Block = [Counts; block_size]

pub type Holds {
  // How many blocks have been forgotten, which is the number of the first that's left.
  first: Int where it >= 0,
  // These only go as far as some hold has been. Counts can take more room than the items do, so the
  // items that are only waiting to be read have none.
  blocks: Deque<Block>,
  // The numbers of the blocks that have an ordinary hold.
  ordinary: BitTree,
  // How far apart two holds can be, which only decides how much room is reserved.
  span: Size = 0,
}
  claim every number: Int { @ordinary.has(number) == @has_ordinary_in(number) }
  claim every method except [forget_before] { @floor() == (old self).floor() }

pub fn Holds.new() -> Holds {
  claim result.floor() == 0 and every at: Int, kind: Kind { result.count(at, kind) == 0 }

  Holds { first: 0, blocks: Deque(), ordinary: BitTree.new() }
}

pub fn Holds.has(self, position: Position, kind: Kind) -> Bool {
  claim result == (@count(position, kind) > 0)

  block = @blocks.get(position / block_size - @first) else return false
  block[position % block_size].of(kind) > 0
}

pub fn Holds.first_ordinary(self) -> Int? {
  claim if result is some(first) { @count(first, :ordinary) > 0 }
  claim every at: Int {
    if @count(at, :ordinary) > 0 { result is some(first) and first <= at }
  }

  number = try @ordinary.least()
  number * block_size + try first_ordinary_in(@blocks[number - @first])
}

pub inline fn Holds.add(edit self, position: Position, kind: Kind) {
  proved require position >= @floor()
  claim every at: Int, of: Kind {
    @count(at, of) == (old self).count(at, of) + Int(at == position and of == kind)
  }

  number = position / block_size
  if number - @first >= @blocks.size { @extend_to(number) }
  edit counts = @blocks[number - @first][position % block_size]
  if kind is :ordinary and counts.ordinary == 0 { @ordinary.add(number, floor: @first) }
  counts.of(kind) += 1
}

// Returns whether that was the position's last hold.
pub inline fn Holds.remove(edit self, position: Position, kind: Kind) -> Bool {
  proved require @count(position, kind) > 0
  claim result == not @is_held_at(position)
  claim every at: Int, of: Kind {
    @count(at, of) == (old self).count(at, of) - Int(at == position and of == kind)
  }

  number = position / block_size
  edit block = @blocks[number - @first]
  block[position % block_size].of(kind) -= 1
  counts = block[position % block_size]
  if kind is :ordinary and counts.ordinary == 0 and first_ordinary_in(block) is none {
    @ordinary.remove(number)
  }

  counts.is_zero()
}

// Returns whether that was the last hold on `from`.
pub inline fn Holds.move(edit self, from: Position, to: Position, kind: Kind) -> Bool {
  proved require @count(from, kind) > 0 and to >= @floor()
  claim result == not @is_held_at(from) and @has_moved(old self, from, to, kind)

  if from / block_size != to / block_size { return @move_to_other_block(from, to, kind) }
  edit block = @blocks[from / block_size - @first]
  block[from % block_size].of(kind) -= 1
  block[to % block_size].of(kind) += 1
  block[from % block_size].is_zero()
}

// Moves all of a position's lossy holds on to the next.
pub fn Holds.move_lossy_on(edit self, position: Position) {
  proved require position >= @floor()
  spec moved = (old self).count(position, :lossy)

  claim every at: Int { @count(at, :ordinary) == (old self).count(at, :ordinary) }
  claim @count(position, :lossy) == 0
  claim @count(position + 1, :lossy) == (old self).count(position + 1, :lossy) + moved
  claim every at: Int {
    at == position or at == position + 1 or @count(at, :lossy) == (old self).count(at, :lossy)
  }

  next = position + 1
  if next / block_size - @first >= @blocks.size { @extend_to(next / block_size) }
  count = replace(edit @blocks[position / block_size - @first][position % block_size].lossy, 0)
  @blocks[next / block_size - @first][next % block_size].lossy += count
}

// Drops the first block if it ends before `position`. No hold can be added there again.
pub inline fn Holds.forget_before(edit self, position: Position) {
  proved require @floor() <= position and every at in 0..position { not @is_held_at(at) }
  claim @floor() <= position and @has_counts_of(old self)

  if position / block_size > @first {
    prove not @has_ordinary_in(@first) by {
      prove every at in 0..block_size { @count(@floor() + at, :ordinary) == 0 }
    }

    @blocks.pop_front()
    @first += 1
  }
}

// Says that two holds can now be `span` apart, which is one more than before.
pub inline fn Holds.widen_to(edit self, span: Size) {
  claim @has_counts_of(old self)

  @span = span
  if span % block_size == 0 { @reserve() }
}

// Frees the room that isn't in use, now that holds can only be `span` apart.
pub fn Holds.shrink(edit self, span: Size) {
  claim @has_counts_of(old self)

  @span = span
  @blocks.shrink_to_fit()
  @ordinary.shrink(floor: @first)
}

fn Holds.move_to_other_block(edit self, from: Position, to: Position, kind: Kind) -> Bool {
  proved require @count(from, kind) > 0 and to >= @floor()
  claim result == not @is_held_at(from) and @has_moved(old self, from, to, kind)

  @add(to, kind)
  @remove(from, kind)
}

fn Holds.extend_to(edit self, number: Int) {
  claim @has_counts_of(old self) and number - @first < @blocks.size

  for _ in @blocks.size..number - @first + 1 { @blocks.push_back([Counts {}; block_size]) }
  @reserve()
}

// Holds that keep their distance can straddle one more block as they move on. Its room is made now,
// so that nothing is allocated once the buffer has stopped growing.
fn Holds.reserve(edit self) {
  claim @has_counts_of(old self) and @blocks.size == old @blocks.size

  count = min(@blocks.size + 1, @span / block_size + 2)
  @blocks.reserve(count - @blocks.size)
  @ordinary.reserve(count)
}

fn first_ordinary_in(block: Block) -> Int? {
  claim (result is not none) == has_ordinary(block)
  claim if result is some(first) {
    0 <= first < block_size
      and block[first].ordinary > 0
      and every at in 0..first { block[at].ordinary == 0 }
  }

  block.find_where(counts => counts.ordinary > 0)
}

pub spec fn Holds.count(self, position: Int, kind: Kind) -> Int {
  opaque
  index = position / block_size - @first
  if position < 0 or not (0 <= index < @blocks.size) { return 0 }
  counts = @blocks.items()[index][position % block_size]
  if kind is :lossy { Int(counts.lossy) } else { Int(counts.ordinary) }
}

pub spec fn Holds.is_held_at(self, position: Int) -> Bool {
  @count(position, :ordinary) > 0 or @count(position, :lossy) > 0
}

// The first position that hasn't been forgotten.
pub spec fn Holds.floor(self) -> Int { @first * block_size }

pub spec fn Holds.has_counts_of(self, before: Holds) -> Bool {
  every at: Int, kind: Kind { @count(at, kind) == before.count(at, kind) }
}

// Whether these are the holds of `before`, apart from one of this kind that has moved.
pub spec fn Holds.has_moved(self, before: Holds, from: Int, to: Int, kind: Kind) -> Bool {
  every at: Int, of: Kind {
    @count(at, of)
      == before.count(at, of) - Int(at == from and of == kind) + Int(at == to and of == kind)
  }
}

spec fn Holds.has_ordinary_in(self, number: Int) -> Bool {
  0 <= number - @first < @blocks.size and has_ordinary(@blocks.items()[number - @first])
}

spec fn has_ordinary(block: Block) -> Bool {
  any at in 0..block_size { block[at].ordinary > 0 }
}
