// Picks out some of a list's items, so that they can be visited without looking at the rest. It's
// told of each push and swap_remove that's made on the list, which has no more items than a u32 can
// count.

pub type Subset {
  // The indexes of the items that are in the subset, in no special order.
  pub readonly members: List<u32> = [],
  // For each item in the list, its place in `members`, if it has one.
  places: List<u32?> = [],
}

pub fn Subset.new() -> Subset { Subset {} }

pub fn Subset.push(edit self, is_member: Bool) {
  if is_member {
    @members.push(u32(@places.size))
    @places.push(u32(@members.size - 1))
  } else {
    @places.push(none)
  }
}

pub fn Subset.swap_remove(edit self, index: Size) {
  // The last member takes this one's place, and then the list's last item takes its index.
  if @places[index] is some(place) {
    _ = @members.swap_remove(place)
    if place < @members.size { @places[@members[place]] = place }
  }

  _ = @places.swap_remove(index)
  if index < @places.size and @places[index] is some(place) { @members[place] = u32(index) }
}
