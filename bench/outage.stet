// Times taking three of 64 sensors out of service, and watching without them.
import random
import turbine { Monitor, Options }
import ./station { Station, readings_per_day }

// The last three sensors are probes of a vibration that the others say nothing about.
fn readings(count: Size) -> List<List<F32>> {
  var station = Station.new(1), rng = random.new(1), rows = station.run(count)
  for edit row in rows {
    vibration = 2.0 + 4.0 * rng.float()
    for at in 61..64 { row[at] = F32(vibration + 0.03 * rng.normal()) }
  }

  rows
}

fn main() {
  history_size = 365 * readings_per_day
  rows = readings(history_size + 30 * readings_per_day)
  model = turbine.learn(rows[..history_size], Options { row_limit: 1024, conditions: [0, 1] })
  outages: List<List<Int>> = [[], [5, 6, 7], [0, 1, 9], [5, 61, 62], [61, 62, 63]]
  for out in outages {
    var monitor = Monitor.new(model), slowest = 0s, flagged = 0
    for sensor in out {
      before = Clock.monotonic()
      monitor.take_out(sensor)
      slowest = max(slowest, Clock.monotonic() - before)
    }

    start = Clock.monotonic()
    for reading in rows[history_size..] {
      flagged += Int(monitor.observe(reading).label != :healthy)
    }

    micros = F64((Clock.monotonic() - start).micros()) / F64(monitor.reading_count)
    Console.print("without {out}: the slowest took {slowest} to take out")
    Console.print("  {micros.to_fixed(1)} µs a reading, and {flagged} weren't healthy")
  }
}
