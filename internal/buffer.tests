fn buffer_of(items: [Text]) -> Buffer<Text> {
  var buffer = Buffer<Text>.new()
  for item in items { buffer.push(item) }
  buffer
}

test "an item is dropped when the last hold passes it" {
  var buffer = buffer_of(["a", "b"])
  buffer.hold(0)
  expect buffer.pass(0) == "a" and buffer.get(0) == "a"
  expect buffer.pass(0) == "a" and buffer.get(0) is none
  expect buffer.start == 1 and buffer.end() == 2 and buffer.get(1) == "b"
}

test "releasing the earliest hold drops the items before the next one" {
  var buffer = buffer_of(["a", "b", "c", "d"])
  buffer.hold(1)
  buffer.hold(3)
  buffer.release(1)
  expect buffer.size() == 4
  buffer.release(0)
  expect buffer.start == 3 and buffer.size() == 1
  buffer.release(3)
  expect buffer.start == 4 and buffer.size() == 0
}

test "a backlog's capacity is freed as it drains, and its items stay in order" {
  var buffer = Buffer<Int>.new()
  for _ in 0..2 {
    first = buffer.start
    end = first + 5 * small_size
    for position in first..end { buffer.push(position) }
    for position in first..end { expect buffer.pass(position) == position }
    expect buffer.size() == 0 and buffer.peak_size <= small_size
  }
}
