// Picks out some of a list's items, so that they can be visited without looking at the rest. It's
// told of each push and swap_remove that's made on the list, which has no more items than a u32 can
// count.

pub type Subset {
  list_size: Size = 0,
  // The lists below stay empty until an item is left out, so a subset of everything costs nothing.
  is_everything: Bool = true,
  // The indexes of the items that are in the subset, in no special order.
  members: List<u32> = [],
  // For each item in the list, its place in `members`, if it has one.
  places: List<u32?> = [],
}

pub fn Subset.new() -> Subset { Subset {} }

pub fn Subset.indexes(self) -> List<u32> {
  if @is_everything { List.filled_by(@list_size, index => u32(index)) } else { @members }
}

pub inline fn Subset.push(edit self, is_member: Bool) {
  if not (@is_everything and is_member) { @add_place(is_member) }
  @list_size += 1
}

pub inline fn Subset.swap_remove(edit self, index: Size) {
  if not @is_everything { @remove_place(index) }
  @list_size -= 1
}

fn Subset.add_place(edit self, is_member: Bool) {
  if @is_everything {
    @members = @indexes()
    @places = @members.map(index => some(index))
    @is_everything = false
  }

  @places.push(if is_member { some(u32(@members.size)) } else { none })
  if is_member { @members.push(u32(@list_size)) }
}

fn Subset.remove_place(edit self, index: Size) {
  // The last member takes this one's place, and then the list's last item takes its index.
  if @places[index] is some(place) {
    _ = @members.swap_remove(place)
    if place < @members.size { @places[@members[place]] = place }
  }

  _ = @places.swap_remove(index)
  if index < @places.size and @places[index] is some(place) { @members[place] = u32(index) }
}
