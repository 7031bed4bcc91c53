// Times learning and watching, for a year of readings at one a minute.
import random
import turbine { Monitor, Options }

const history_size = 525_600
const watched = 20_000

// Sensors that each follow their own mix of three hidden causes, with a noise of 1.
fn readings(count: Size, sensor_count: Size) -> List<List<F32>> {
  var rng = random.new(1)
  mixes = List.filled_by(sensor_count, _ => (rng.normal(), rng.normal(), rng.normal()))
  List.filled_by(count, _ => {
    (x, y, z) = (rng.float(), rng.float(), rng.float())
    mixes.map(((a, b, c)) => F32(60.0 * (a * x + b * y + c * z) + rng.normal()))
  })
}

fn main() {
  for (sensor_count, row_limit) in [(16, 512), (64, 1024), (200, 4096)] {
    rows = readings(history_size + watched, sensor_count)
    start = Clock.monotonic()
    var monitor = Monitor.new(turbine.learn(rows[..history_size], Options { row_limit }))
    learned = Clock.monotonic()
    var flagged = 0
    for reading in rows[history_size..] {
      flagged += Int(monitor.observe(reading).label != :healthy)
    }

    micros = (F64((Clock.monotonic() - learned).micros()) / F64(watched)).to_fixed(1)
    Console.print("{sensor_count} sensors, {row_limit} states: learned in {learned - start}")
    Console.print("  {micros} µs a reading, and {flagged} of {watched} weren't healthy")
  }
}
