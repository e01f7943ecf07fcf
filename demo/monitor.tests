import system { FakeStdout }

fn printed_lines(readings: [Int]) -> List<Text> {
  var stdout = FakeStdout.new()
  with Console = edit stdout { watch(copy readings) }
  stdout.out.utf8_lossy().lines().map(line => Text(line))
}

test "the readings that are left at the end get a mean, before the last chart" {
  expect printed_lines([20, 21, 20, 35, 22, 23, 24, 25]) == [
    "mean of 20",
    "spike of 35",
    "chart: (2 missed) 20 35 22",
    "mean of 26",
    "mean of 24",
    "chart: 23 24 25",
    "8 readings pulled, 0 still held",
  ]

  expect printed_lines([20, 40])
    == ["spike of 40", "mean of 30", "chart: 20 40", "2 readings pulled, 0 still held"]
}

test "the last chart is empty if it was redrawn at the last reading" {
  expect printed_lines([10, 20, 30, 31, 41]) == [
    "mean of 20",
    "spike of 31",
    "spike of 41",
    "chart: (2 missed) 30 31 41",
    "mean of 36",
    "chart:",
    "5 readings pulled, 0 still held",
  ]
}

test "with no readings, there's no mean" {
  expect printed_lines([]) == ["chart:", "0 readings pulled, 0 still held"]
}

test "every reading goes into exactly one mean" (drawn: List<i16>) {
  readings = drawn.map(reading => Int(reading))
  lines = printed_lines(readings)
  expect lines.filter(line => line.starts_with("mean"))
    == readings.chunks(3).map(group => "mean of {group.sum() / group.size}")
  expect lines.last() == "{readings.size} readings pulled, 0 still held"
}
