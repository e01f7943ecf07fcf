fn buffer_of(items: [Text]) -> Buffer<Text> {
  var buffer = Buffer<Text>.new()
  for item in items { buffer.push(item) }
  buffer
}

test "an item is dropped when the last hold passes it" {
  var buffer = buffer_of(["a", "b"])
  buffer.hold(0, :ordinary)
  expect buffer.pass(0, :ordinary) == "a" and buffer.get(0) == "a"
  expect buffer.pass(0, :ordinary) == "a" and buffer.get(0) is none
  expect buffer.start == 1 and buffer.end() == 2 and buffer.get(1) == "b"
}

test "releasing the earliest hold drops the items before the next one" {
  var buffer = buffer_of(["a", "b", "c", "d"])
  buffer.hold(1, :ordinary)
  buffer.hold(3, :ordinary)
  buffer.release(1, :ordinary)
  expect buffer.size() == 4
  buffer.release(0, :ordinary)
  expect buffer.start == 3 and buffer.size() == 1
  buffer.release(3, :ordinary)
  expect buffer.start == 4 and buffer.size() == 0
}

test "a backlog's capacity is freed as it drains, and its items stay in order" {
  var buffer = Buffer<Int>.new()
  for _ in 0..2 {
    first = buffer.start
    end = first + 5 * small_size
    for position in first..end { buffer.push(position) }
    for position in first..end { expect buffer.pass(position, :ordinary) == position }
    expect buffer.size() == 0 and buffer.peak_size <= small_size
  }
}

test "a lossy hold keeps its items until they're dropped, and then keeps the rest" {
  var buffer = buffer_of(["a", "b", "c"])
  buffer.hold(0, :lossy)
  buffer.hold(1, :lossy)
  buffer.release(0, :ordinary)
  expect buffer.size() == 3
  buffer.drop_oldest()
  expect buffer.start == 1 and buffer.pass(1, :lossy) == "b" and buffer.size() == 2
  buffer.release(1, :lossy)
  expect buffer.start == 2 and buffer.get(2) == "c"
}

test "the search for an ordinary hold passes over lossy ones, and stops where it's told to" {
  var buffer = buffer_of(["a", "b", "c"])
  buffer.hold(0, :lossy)
  buffer.hold(2, :ordinary)
  buffer.release(0, :ordinary)
  expect not buffer.has_ordinary_hold_before(each(Int.min_value(), 0, 2))
  expect buffer.has_ordinary_hold_before(3)
}
