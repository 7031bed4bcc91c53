part of model

// What's near in the memory's units is near in the sensors' own, and the other way around.
proof fn nearness_carries_over(known: Model, reading: [F32], values: [F32], out: [Size]) {
  require reading.size == known.sensors.size, gauges.is_state_of(values, known.sensors, reading)
  require masking.are_hidden(reading, out)

  spec seems_near = masking.has_all_but(values, out)
    and any point in known.judge.predictor.memory.points {
      memory.is_near(point, values, known.reaches.values)
    }

  claim every reach in known.reaches.values { reach >= 0.0 }
  claim if seems_near { known.trusts_state_near_without(reading, 1e-5, out) }
  claim if known.trusts_state_near_without(reading, -1e-5, out) { seems_near }

  prove every row in 0..known.judge.predictor.states.size {
    carries_over(known, reading, values, out, row)
  } by {
    row_carries_over(known, reading, values, out, row)
  }
}

spec fn carries_over(known: Model, reading: [F32], values: [F32], out: [Size], row: Int) -> Bool {
  require 0 <= row < known.judge.predictor.states.size, reading.size == known.sensors.size

  if masking.has_all_but(values, out)
      and memory.is_near(known.judge.predictor.memory.points[row], values, known.reaches.values) {
    every at, each in known.sensors {
      out.has(at) or each.are_within_reach(known.judge.predictor.states[row][at], reading[at], 1e-5)
    }
  } else {
    not every at, each in known.sensors {
      out.has(at)
        or each.are_within_reach(known.judge.predictor.states[row][at], reading[at], -1e-5)
    }
  }
}

proof fn row_carries_over(known: Model, reading: [F32], values: [F32], out: [Size], row: Int) {
  require reading.size == known.sensors.size, gauges.is_state_of(values, known.sensors, reading)
  require 0 <= row < known.judge.predictor.states.size, masking.are_hidden(reading, out)

  claim carries_over(known, reading, values, out, row)

  (state, point) = (known.judge.predictor.states[row], known.judge.predictor.memory.points[row])
  prove every at, each in known.sensors {
    if out.has(at) {
      values[at].is_nan() and not memory.is_beyond(point[at], values[at], known.reaches.values[at])
    } else if not values[at].is_nan()
        and not memory.is_beyond(point[at], values[at], known.reaches.values[at]) {
      each.are_within_reach(state[at], reading[at], 1e-5)
    } else {
      not each.are_within_reach(state[at], reading[at], -1e-5)
    }
  } by {
    sensor.rounding_is_slight(each, state[at], reading[at])
  }

  prove not memory.is_beyond(0.0, 0.0, 0.0)
}
