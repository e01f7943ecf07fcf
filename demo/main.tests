import system { FakeLog, FakeStdout }

test "the parser backtracks, both detectors see every reading, and the chart shows its gaps" {
  var stdout = FakeStdout.new()
  code = with Console = edit stdout, Log = FakeLog.new() { main() }
  expect code == 0
  expect stdout.out.utf8_lossy() == """
    width , height = size  ->  assign size to width and height
    print width height  ->  run print with width and height
    a , b  ->  not a statement
    mean of 20
    spike of 35
    chart: (2 missed) 20 35 22
    mean of 26
    mean of 25
    chart: (1 missed) 24 25 26
    9 readings pulled, 0 still held

    """
}
