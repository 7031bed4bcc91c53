part of model

// What's near in the memory's units is near in the sensors' own, and the other way around.
proof fn nearness_carries_over(known: Model, reading: [F32], values: [F32], out: [Size]) {
  require reading.size == known.sensors.size, gauges.is_state_of(values, known.sensors, reading)
  require is_blank(reading, out)

  spec seems_near = memory.are_all_compared(values, out)
    and any point in known.memory.points { memory.is_near(point, values, known.reaches.values) }

  claim every reach in known.reaches.values { reach >= 0.0 }
  claim if seems_near { known.trusts_state_near_without(reading, 1e-5, out) }
  claim if known.trusts_state_near_without(reading, -1e-5, out) { seems_near }

  prove every row in 0..known.trusted.size { carries_over(known, reading, values, out, row) } by {
    row_carries_over(known, reading, values, out, row)
  }
}

spec fn carries_over(known: Model, reading: [F32], values: [F32], out: [Size], row: Int) -> Bool {
  require 0 <= row < known.trusted.size, reading.size == known.sensors.size

  if memory.are_all_compared(values, out)
      and memory.is_near(known.memory.points[row], values, known.reaches.values) {
    every at, each in known.sensors {
      out.has(at) or each.are_within_reach(known.trusted[row][at], reading[at], 1e-5)
    }
  } else {
    not every at, each in known.sensors {
      out.has(at) or each.are_within_reach(known.trusted[row][at], reading[at], -1e-5)
    }
  }
}

proof fn row_carries_over(known: Model, reading: [F32], values: [F32], out: [Size], row: Int) {
  require reading.size == known.sensors.size, gauges.is_state_of(values, known.sensors, reading)
  require 0 <= row < known.trusted.size, is_blank(reading, out)

  claim carries_over(known, reading, values, out, row)

  (state, point) = (known.trusted[row], known.memory.points[row])
  prove every at, each in known.sensors {
    if out.has(at) {
      values[at].is_nan() and not memory.is_beyond(point[at], values[at], known.reaches.values[at])
    } else if not values[at].is_nan()
        and not memory.is_beyond(point[at], values[at], known.reaches.values[at]) {
      each.are_within_reach(state[at], reading[at], 1e-5)
    } else {
      not each.are_within_reach(state[at], reading[at], -1e-5)
    }
  } by {
    sensor.rounding_is_slight(each, state[at], reading[at])
  }

  prove not memory.is_beyond(0.0, 0.0, 0.0)
}

// What the gauges make of a reading is fit to blend, and blends as `Model.state` does.
internal proof fn state_is_tame(known: Model, reading: [F32], values: [F32]) {
  require reading.size == known.sensors.size, gauges.is_state_of(values, known.sensors, reading)

  claim known.memory.is_tame(values)
  claim every sensor, each in known.sensors {
    identical(
      each.unscaled(
        formula.blend_at(known.memory.points, values, sensor, known.memory.sensor_count)
      ),
      known.expectation(reading, sensor),
    )
  }

  prove every row, state in known.trusted {
    every at, each in known.sensors {
      known.memory.points[row][at].abs() <= formula.largest_value
        and (values[at].is_nan() or values[at].abs() <= formula.largest_value)
    }
  } by {
    sensor.rounding_is_slight(each, state[at], reading[at])
  }

  prove every at in 0..known.sensors.size {
    identical(
      formula.blend_at(known.memory.points, values, at, known.memory.sensor_count),
      formula.blend_at(known.memory.points, known.state(reading), at, known.memory.sensor_count),
    )
  } by {
    formula.own_value_is_ignored(
      known.memory.points,
      values,
      known.state(reading),
      at,
      known.memory.sensor_count,
    )
  }
}

pub proof fn expectation_ignores_own(known: Model, a: [F32], b: [F32], own: Int) {
  require a.size == b.size, every at, value in a { at == own or identical(value, b[at]) }

  claim identical(known.expectation(a, own), known.expectation(b, own))

  formula.own_value_is_ignored(
    known.memory.points,
    known.state(a),
    known.state(b),
    own,
    known.memory.sensor_count,
  )
}
