// Checks that a sensor's own reading never influences its expected value, on every kind of machine.
import random
import ../bench/station { Station }
import ../turbine { Model, Monitor, Options }
import ./machines

// Tries values all over a sensor's range, at the edges of where it's compared, and far beyond.
fn expect_independence(known: Model, reading: [F32], at: Size) {
  turbine.Sensor { low, high, reach, .. } = known.sensors[at]
  (lowest, highest) = (F32(F64(low) - reach), F32(F64(high) + reach))
  inside = List.filled_by(5, step => F32(F64(low) + F64(step) / 4.0 * (F64(high) - F64(low))))
  edges = [lowest, highest].flat_map(edge => List.filled_by(3, side => {
    edge.nextafter([-F32.infinity(), edge, F32.infinity()][side])
  }))

  var monitor = Monitor.new(known), changed = copy reading
  wanted = known.expected(reading)[at].bits()
  for value in inside + edges + [-0.0, F32.max_value(), -F32.infinity(), F32.nan()] {
    changed[at] = value
    expect monitor.observe(changed).expected[at].bits() == wanted
  }
}

test "a sensor's own reading is ignored on any machine, whatever else is faulty" (seed: u32) {
  set_time_limit(120s)
  var rng = random.new(seed)
  sensor_count = 2 + rng.below(if rng.chance(0.6) { 14 } else { 38 })
  (history, readings) = machines.any_records(edit rng, sensor_count, 2 + rng.below(150), 3)
  options = Options {
    row_limit: 2 * sensor_count + rng.below(100),
    reach: 1.0 - 0.95 * rng.float(),
    conditions: List.filled_by(rng.below(3), _ => rng.below(sensor_count)),
  }

  known = turbine.learn(history, options)
  for reading in readings { expect_independence(known, reading, rng.below(sensor_count)) }
  for at in options.conditions { expect_independence(known, readings[0], at) }
}

test "a sensor's own reading is ignored on a turbine with 64 sensors, in trouble or not" {
  set_time_limit(120s)
  var station = Station.new(1)
  history = station.run(12_000).chunks(50).map(rows => rows[0])
  known = turbine.learn(history, Options { row_limit: 200, conditions: [0, 1] })
  for reading in [station.next(), station.next(0.02), station.eventful_day(40)[700]] {
    // These are the conditions, and the sensors on either side of a fold or a vector's edge.
    for at in [0, 1, 7, 8, 15, 16, 31, 32, 63] { expect_independence(known, reading, at) }
  }
}
