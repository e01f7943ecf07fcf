// Runs two detectors and a chart over one sensor, and never holds more than a few readings. The
// alarm looks at each reading as it comes. The mean needs them all too, but only wakes up when it's
// in the way. The chart is redrawn now and then, and had better miss some than stop the others.
import forkstream { Reader, Stream }

const spike_threshold = 30
const batch_size = 3
const redraw_interval = 5

// This stands in for a device, whose `fetch` would use a port and might wait or fail.
type Sensor = Deque<Int>

fn sample(edit sensor: Sensor) -> Int? { sensor.pop_front() }

pub fn watch(take readings: List<Int>) {
  var (stream, alarm) = Stream<Sensor, Int>.new(Deque.of(readings), id: 1)
  stream.set_limit(batch_size)
  means = stream.fork(alarm)
  chart = stream.fork_lossy(alarm)
  loop {
    next = stream.next(alarm, sample) catch :full {
      // Nothing has changed. So let the reader that's in the way go on, and then try again.
      if stream.blockers() != [:reader(means)] { panic("a handle has been forgotten") }
      print_mean(edit stream, means)
      continue
    }

    reading = next else break
    if reading > spike_threshold { Console.print("spike of {reading}") }
    if stream.position(alarm) % redraw_interval == 0 { redraw(edit stream, chart) }
  }

  // The last readings may be too few to have filled the stream, but they need a mean too.
  if stream.position(means) < stream.pulled_count() { print_mean(edit stream, means) }
  redraw(edit stream, chart)
  Console.print("{stream.pulled_count()} readings pulled, {stream.buffered_count()} still held")
}

fn print_mean(edit stream: Stream<Sensor, Int>, means: Reader<Sensor, Int>) {
  readings = stream.next_batch(means, sample, batch_size)
  Console.print("mean of {readings.sum() / readings.size}")
}

// Shows the readings that have come since the last time, after a gap for any that were missed.
fn redraw(edit stream: Stream<Sensor, Int>, chart: Reader<Sensor, Int>) {
  missed = stream.catch_up(chart)
  var line: Text = if missed > 0 { "chart: ({missed} missed)" } else { "chart:" }
  while stream.position(chart) < stream.pulled_count() {
    line.add(" {stream.next(chart, sample) else panic("the alarm has seen this reading")}")
  }

  Console.print(line)
}
