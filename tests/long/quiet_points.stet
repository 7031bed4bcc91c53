// Draws histories in which a turbine spent a long time at one quiet operating point, or stopped.
// Whichever sensor drifts there, no other may be blamed.
import random
import ../../turbine { Monitor }
import ../checks { Misjudged, check_all, failures_of, learned, watch }
import ../machines { shifted }
import ../peaker { Duty, running, stopped }

// The readings are all alike, so a drift that's beyond doubt has to be named and nothing else.
fn check_drifts(monitor: Monitor, readings: [List<F32>], sensors: [Size]) {
  check_all(monitor, readings, :healthy)
  for sensor in sensors.filter(at => not monitor.out_of_service.has(at)) {
    spread = monitor.spreads()[sensor] else panic("it's in service")
    for size in [-10.0, -7.0, 7.0, 10.0] {
      faults = watch(monitor, shifted(copy readings, sensor, F32(size * spread))).faults
      if faults.map(fault => fault.label) != [:suspect_sensor(sensor)] {
        out = monitor.out_of_service
        fail Misjudged { what: "without {out}, {size} spreads in sensor {sensor} gave {faults}" }
      }
    }
  }
}

fn check_point(seed: Int) {
  var rng = random.new(seed)
  (load, air) = (90.0 + 70.0 * rng.float(), 3.0 + 24.0 * rng.float())
  count: Size = [1000, 2500, 20_000][rng.below(3)]
  is_stopped = rng.chance(0.25)
  point = Duty { ..running, noise: 0.0 }.row_at(edit rng, load, air)
  (quiet, readings) = if is_stopped {
    (stopped.rows(edit rng, count), List.filled_by(40, _ => stopped.row_at(edit rng, 0.0, air)))
  } else {
    (peaker.held(edit rng, count, point), peaker.held(edit rng, 40, point))
  }

  var history = running.rows(edit rng, 2500) + quiet
  rng.shuffle(edit history)
  var monitor = Monitor.new(learned(history))
  thermocouples: List<Size> = [2, 3, 4, 5, 6, 7]
  check_drifts(monitor, readings, thermocouples)
  for sensor in rng.sample(thermocouples, 2) {
    monitor.take_out(sensor) catch e { panic("{e}") }
    check_drifts(monitor, readings, thermocouples)
  }
}

fn main() -> u8 {
  if failures_of("a quiet point", 200, check_point) == 0 { 0 } else { 1 }
}
