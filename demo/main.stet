// Two programs that use the package: a parser that backtracks, and a monitor whose detectors read
// one sensor at different speeds.
import ./monitor
import ./parser

fn main() {
  for line in ["width , height = size", "print width height", "a , b"] {
    Console.print("{line}  ->  {parser.describe(line)}")
  }

  monitor.watch([20, 21, 20, 35, 22, 23, 24, 25, 26])
}
