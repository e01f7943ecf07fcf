// Counts the holds on each position, and finds the earliest ordinary one.
//
// That one can be anywhere, since lossy holds may be far behind it. To find it without looking at
// each position, they're divided into blocks, and a tree of bits says which blocks have one.
//
// Most moves stay inside a block, and so needn't touch the tree.
//
// A call that may need a new block takes the buffer's `peak_size`, to pass on to `allocate`.

import ./bit_tree { BitTree }

// The positions in a block. Tracking each by itself would double the time of a read.
pub const block_size = 32

pub type Position = Int where it >= 0

pub type Kind = ordinary | lossy

// The holds on one position. A u32 is enough, since a stream's IdMap has no room for more handles.
type Counts { ordinary_count: u32 = 0, lossy_count: u32 = 0 }

fn Counts.of(self, kind: Kind) -> edit u32 {
  if kind is :lossy { @lossy_count } else { @ordinary_count }
}

fn Counts.is_zero(self) -> Bool { @ordinary_count == 0 and @lossy_count == 0 }

type Block = [Counts; block_size]

pub type Holds {
  // How many blocks have been forgotten, which is the number of the first that's left.
  first_block: Int where it >= 0,
  // These only go as far as some hold has been. Counts can take more room than the items do, so the
  // items that are only waiting to be read have none.
  blocks: Deque<Block>,
  // The numbers of the blocks that have an ordinary hold.
  ordinary_blocks: BitTree,
}
  claim every number: Int { @ordinary_blocks.has(number) == @has_ordinary_in(number) }
  claim every method except [forget_one_block_before] {
    @first_position() == (old self).first_position()
  }

pub fn Holds.new() -> Holds {
  claim result.first_position() == 0 and every at: Int, kind: Kind { result.count(at, kind) == 0 }

  Holds { first_block: 0, blocks: Deque(), ordinary_blocks: BitTree.new() }
}

pub fn Holds.has(self, position: Position, kind: Kind) -> Bool {
  claim result == (@count(position, kind) > 0)

  block = @blocks.get(position / block_size - @first_block) else return false
  block[position % block_size].of(kind) > 0
}

pub fn Holds.earliest_ordinary(self) -> Int? {
  claim if result is some(earliest) { @count(earliest, :ordinary) > 0 }
  claim every at: Int {
    if @count(at, :ordinary) > 0 { result is some(earliest) and earliest <= at }
  }

  number = try @ordinary_blocks.least()
  number * block_size + try earliest_ordinary_in(@blocks[number - @first_block])
}

pub inline fn Holds.add(edit self, position: Position, kind: Kind, peak_size: Size) {
  proved require position >= @first_position()
  claim every at: Int, of: Kind {
    @count(at, of) == (old self).count(at, of) + Int(at == position and of == kind)
  }

  number = position / block_size
  if number - @first_block >= @blocks.size { @allocate(position, peak_size) }
  edit counts = @blocks[number - @first_block][position % block_size]
  if kind is :ordinary and counts.ordinary_count == 0 {
    @ordinary_blocks.add(number, floor: @first_block)
  }

  counts.of(kind) += 1
}

// Returns whether that was the position's last hold.
pub inline fn Holds.remove(edit self, position: Position, kind: Kind) -> Bool {
  proved require @count(position, kind) > 0
  claim result == not @is_held_at(position)
  claim every at: Int, of: Kind {
    @count(at, of) == (old self).count(at, of) - Int(at == position and of == kind)
  }

  number = position / block_size
  edit block = @blocks[number - @first_block]
  block[position % block_size].of(kind) -= 1
  counts = block[position % block_size]
  if kind is :ordinary and counts.ordinary_count == 0 and earliest_ordinary_in(block) is none {
    @ordinary_blocks.remove(number)
  }

  counts.is_zero()
}

// Returns whether that was the last hold on `from`.
pub inline fn Holds.move(
  edit self,
  from: Position,
  to: Position,
  kind: Kind,
  peak_size: Size,
) -> Bool {
  proved require @count(from, kind) > 0 and to >= @first_position()
  claim result == not @is_held_at(from) and @has_moved(old self, from, to, kind)

  if from / block_size != to / block_size { return @move_to_other_block(from, to, kind, peak_size) }
  edit block = @blocks[from / block_size - @first_block]
  block[from % block_size].of(kind) -= 1
  block[to % block_size].of(kind) += 1
  block[from % block_size].is_zero()
}

// Moves all of a position's lossy holds on to the next.
pub fn Holds.move_lossy_on(edit self, position: Position, peak_size: Size) {
  proved require position >= @first_position()
  spec moved = (old self).count(position, :lossy)

  claim every at: Int { @count(at, :ordinary) == (old self).count(at, :ordinary) }
  claim @count(position, :lossy) == 0
  claim @count(position + 1, :lossy) == (old self).count(position + 1, :lossy) + moved
  claim every at: Int {
    at == position or at == position + 1 or @count(at, :lossy) == (old self).count(at, :lossy)
  }

  next = position + 1
  if next / block_size - @first_block >= @blocks.size { @allocate(next, peak_size) }
  count = replace(
    edit @blocks[position / block_size - @first_block][position % block_size].lossy_count,
    0,
  )
  @blocks[next / block_size - @first_block][next % block_size].lossy_count += count
}

// Drops the first block if it ends before `position`. No hold can be added there again.
pub inline fn Holds.forget_one_block_before(edit self, position: Position) {
  proved require @first_position() <= position and every at in 0..position { not @is_held_at(at) }
  claim @first_position() <= position and @has_counts_of(old self)

  if position / block_size > @first_block {
    prove not @has_ordinary_in(@first_block) by {
      prove every at in 0..block_size { @count(@first_position() + at, :ordinary) == 0 }
    }

    @blocks.pop_front()
    @first_block += 1
  }
}

// Adds blocks as far as `position`, and reserves what the same holds could need as they move on.
//
// Holds that keep their distance can come to straddle one more block than they do now. But no two
// are over `peak_size` apart, so they never straddle more than `most` blocks. Reserving the lesser
// of those, whenever either one grows, is why a steady stream allocates nothing later.
pub fn Holds.allocate(edit self, position: Position, peak_size: Size) {
  claim @has_counts_of(old self) and position / block_size - @first_block < @blocks.size

  for _ in @blocks.size..position / block_size - @first_block + 1 {
    @blocks.push_back([Counts {}; block_size])
  }

  most = peak_size / block_size + 2
  capacity = min(@blocks.size + 1, most)
  @blocks.reserve(capacity - @blocks.size)
  @ordinary_blocks.reserve(capacity)
}

// Frees the room that isn't in use.
pub fn Holds.shrink(edit self) {
  claim @has_counts_of(old self)

  @blocks.shrink_to_fit()
  @ordinary_blocks.shrink(floor: @first_block)
}

fn Holds.move_to_other_block(
  edit self,
  from: Position,
  to: Position,
  kind: Kind,
  peak_size: Size,
) -> Bool {
  proved require @count(from, kind) > 0 and to >= @first_position()
  claim result == not @is_held_at(from) and @has_moved(old self, from, to, kind)

  @add(to, kind, peak_size)
  @remove(from, kind)
}

fn earliest_ordinary_in(block: Block) -> Int? {
  claim (result is not none) == has_ordinary(block)
  claim if result is some(earliest) {
    0 <= earliest < block_size
      and block[earliest].ordinary_count > 0
      and every at in 0..earliest { block[at].ordinary_count == 0 }
  }

  block.find_where(counts => counts.ordinary_count > 0)
}

pub spec fn Holds.count(self, position: Int, kind: Kind) -> Int {
  opaque
  index = position / block_size - @first_block
  if position < 0 or not (0 <= index < @blocks.size) { return 0 }
  counts = @blocks.items()[index][position % block_size]
  if kind is :lossy { Int(counts.lossy_count) } else { Int(counts.ordinary_count) }
}

pub spec fn Holds.is_held_at(self, position: Int) -> Bool {
  @count(position, :ordinary) > 0 or @count(position, :lossy) > 0
}

// The first position that hasn't been forgotten.
pub spec fn Holds.first_position(self) -> Int { @first_block * block_size }

pub spec fn Holds.has_counts_of(self, before: Holds) -> Bool {
  every at: Int, kind: Kind { @count(at, kind) == before.count(at, kind) }
}

// Whether these are the holds of `before`, apart from one of this kind that has moved.
pub spec fn Holds.has_moved(self, before: Holds, from: Int, to: Int, kind: Kind) -> Bool {
  every at: Int, of: Kind {
    @count(at, of)
      == before.count(at, of) - Int(at == from and of == kind) + Int(at == to and of == kind)
  }
}

spec fn Holds.has_ordinary_in(self, number: Int) -> Bool {
  0 <= number - @first_block < @blocks.size and has_ordinary(@blocks.items()[number - @first_block])
}

spec fn has_ordinary(block: Block) -> Bool {
  any at in 0..block_size { block[at].ordinary_count > 0 }
}
