part of predictor

// What the gauges make of a reading is fit to blend, and blends as `Predictor.state` does.
pub proof fn state_is_tame(known: Predictor, reading: [F32], values: [F32]) {
  require reading.size == known.sensors.size, gauges.is_state_of(values, known.sensors, reading)

  claim known.memory.is_tame(values)
  claim every sensor, each in known.sensors {
    identical(
      each.unscaled(
        formula.blend_at(known.memory.points, values, sensor, known.memory.sensor_count)
      ),
      known.expectation(reading, sensor),
    )
  }

  prove every row, state in known.states {
    every at, each in known.sensors {
      known.memory.points[row][at].abs() <= formula.largest_value
        and (values[at].is_nan() or values[at].abs() <= formula.largest_value)
    }
  } by {
    sensor.rounding_is_slight(each, state[at], reading[at])
  }

  prove every at in 0..known.sensors.size {
    identical(
      formula.blend_at(known.memory.points, values, at, known.memory.sensor_count),
      formula.blend_at(known.memory.points, known.state(reading), at, known.memory.sensor_count),
    )
  } by {
    formula.own_value_is_ignored(
      known.memory.points,
      values,
      known.state(reading),
      at,
      known.memory.sensor_count,
    )
  }
}

pub proof fn expectation_ignores_own(known: Predictor, a: [F32], b: [F32], own: Int) {
  require a.size == b.size, every at, value in a { at == own or identical(value, b[at]) }

  claim identical(known.expectation(a, own), known.expectation(b, own))

  formula.own_value_is_ignored(
    known.memory.points,
    known.state(a),
    known.state(b),
    own,
    known.memory.sensor_count,
  )
}
