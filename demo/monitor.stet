// Runs two detectors over one sensor. One looks at each reading as it comes, and the other only
// wakes up for every third.
import forkstream { Stream }

const spike_threshold = 30
const batch_size = 3

// This stands in for a device, whose `fetch` would use a port and might wait or fail.
type Sensor = Deque<Int>

fn sample(edit sensor: Sensor) -> Int? { sensor.pop_front() }

pub fn watch(take readings: List<Int>) {
  var (stream, spikes) = Stream<Sensor, Int>.new(Deque.of(readings), id: 1)
  means = stream.fork(spikes)
  while stream.next(spikes, sample) is some(reading) {
    if reading > spike_threshold { Console.print("spike of {reading}") }
    if stream.position(spikes) - stream.position(means) < batch_size { continue }

    var total = 0
    for _ in 0..batch_size {
      total += stream.next(means, sample) else panic("the other reader has seen this reading")
    }

    Console.print("mean of {total / batch_size}")
  }

  Console.print("{stream.pulled_count()} readings pulled, {stream.buffered_count()} still held")
}
