part of model

// What's near in the memory's units is near in the sensors' own, and the other way around.
proof fn nearness_carries_over(known: Model, reading: [F32], values: [F32]) {
  require reading.size == known.sensors.size, gauges.is_state_of(values, known.sensors, reading)

  spec seems_near = memory.are_all_compared(values)
    and any point in known.memory.points { memory.is_near(point, values, known.reaches.values) }

  claim if seems_near { known.has_state_near(reading, 1e-5) }
  claim if known.has_state_near(reading, -1e-5) { seems_near }

  prove every row in 0..known.states.size { carries_over(known, reading, values, row) } by {
    row_carries_over(known, reading, values, row)
  }
}

spec fn carries_over(known: Model, reading: [F32], values: [F32], row: Int) -> Bool {
  require 0 <= row < known.states.size, reading.size == known.sensors.size

  if memory.are_all_compared(values)
      and memory.is_near(known.memory.points[row], values, known.reaches.values) {
    every at, each in known.sensors {
      each.are_within_reach(known.states[row][at], reading[at], 1e-5)
    }
  } else {
    not every at, each in known.sensors {
      each.are_within_reach(known.states[row][at], reading[at], -1e-5)
    }
  }
}

proof fn row_carries_over(known: Model, reading: [F32], values: [F32], row: Int) {
  require reading.size == known.sensors.size, gauges.is_state_of(values, known.sensors, reading)
  require 0 <= row < known.states.size

  claim carries_over(known, reading, values, row)

  (state, point) = (known.states[row], known.memory.points[row])
  prove every at, each in known.sensors {
    if not values[at].is_nan()
        and not memory.is_beyond(point[at], values[at], known.reaches.values[at]) {
      each.are_within_reach(state[at], reading[at], 1e-5)
    } else {
      not each.are_within_reach(state[at], reading[at], -1e-5)
    }
  } by {
    sensor.rounding_is_slight(each, state[at], reading[at])
  }

  prove not memory.is_beyond(0.0, 0.0, 0.0)
}
