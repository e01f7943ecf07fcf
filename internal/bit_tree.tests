type Action = add | remove | raise_floor | shrink

// A step's number is past the floor by about a power of 64, so that steps meet in the words of
// every row.
type Power = Int where 0 <= it <= 4

data Step { action: Action, power: Power, offset: Power }

test "a tree's least number is that of a plain list" (steps: List<Step>) {
  var tree = BitTree.new(), numbers = List<Int>(), floor = 0
  for step in steps {
    number = floor + word_size.pow(step.power) + step.offset - 1
    match step.action {
      :add => {
        tree.add(number, floor)
        numbers.push_unique(number)
      }
      :remove => if not numbers.is_empty() { tree.remove(numbers.remove(number % numbers.size)) }
      :raise_floor => floor = min(number, numbers.min() else number)
      :shrink => tree.shrink(floor)
    }

    expect tree.least() == numbers.min()
  }
}

test "the rows only keep the words from the floor on" {
  var tree = BitTree.new()
  tree.add(0, floor: 0)
  for floor in 0..10_000 {
    tree.add(floor + 1, floor)
    tree.remove(floor)
    expect tree.least() == floor + 1 and tree.rows.all(row => row.words.size <= 2)
  }
}
