type Step = push(Bool) | swap_remove(u8)

test "a subset follows its items as they move about the list" (steps: List<Step>) {
  var subset = Subset.new(), list = List<Bool>()
  for step in steps {
    match step {
      :push(is_member) => {
        list.push(is_member)
        subset.push(is_member)
      }
      :swap_remove(pick) => if not list.is_empty() {
        index = Int(pick) % list.size
        _ = list.swap_remove(index)
        subset.swap_remove(index)
      }
    }

    expect subset.indexes().sorted()
      == List.filled_by(list.size, at => u32(at)).filter(at => list[at])
  }
}
