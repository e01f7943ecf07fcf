type Hold { position: Int, kind: Kind }

// A distance of up to 255 spans several blocks, and a step of up to 3 mostly stays in one.
type Step = add(u8, Kind) | remove(u8) | jump(u8, u8) | step(u8, u8) | move_lossy_on | forget

// This only decides how much capacity is reserved.
const peak_size = 0

test "holds are counted and found as in a plain list of them" (steps: List<Step>) {
  var holds = Holds.new(), list = List<Hold>(), start = 0
  for step in steps {
    match step {
      :add(distance, kind) => {
        holds.add(start + distance, kind, peak_size)
        list.push(Hold { position: start + distance, kind })
      }
      :remove(pick) => if not list.is_empty() {
        Hold { position, kind } = list.remove(Int(pick) % list.size)
        expect holds.remove(position, kind) == not list.any(hold => hold.position == position)
      }
      :jump(pick, distance) | :step(pick, distance) => if not list.is_empty() {
        index = Int(pick) % list.size
        Hold { position, kind } = list[index]
        to = if step is :jump(_, _) { start + distance } else { position + distance % 4 }
        list[index].position = to
        expect holds.move(position, to, kind, peak_size)
          == not list.any(hold => hold.position == position)
      }
      :move_lossy_on => {
        holds.move_lossy_on(start, peak_size)
        for edit hold in list {
          if hold == Hold { position: start, kind: :lossy } { hold.position += 1 }
        }
      }
      :forget => {
        end = list.map(hold => hold.position).min() else start + 100
        for position in start..=end { holds.forget_one_block_before(position) }
        start = end
        holds.shrink()
      }
    }

    expect list.all(hold => holds.has(hold.position, hold.kind))
    expect holds.earliest_ordinary()
      == list.filter(hold => hold.kind is :ordinary).map(hold => hold.position).min()
  }
}
