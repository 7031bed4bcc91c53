part of gauges

proof fn lane_is_compared(bank: Bank, lane: Int, sensors: [Sensor], reading: [F32], at: Int) {
  require 0 <= lane < lanes,
    reading.size == sensors.size,
    at >= 0,
    bank.holds(lane, sensors.get(at))

  claim is_value_at(bank.compared(lane, vectors.item(reading, at)), sensors, reading, at)
}

proof fn lanes_are_measured(
  at: Int,
  sensors: [Sensor],
  spreads: [F64],
  reading: [F32],
  state: [F32],
  expected: [F32],
  found: Column,
) {
  require at >= 0,
    (at + 1) * lanes <= spreads.size,
    reading.size == sensors.size,
    expected.size == sensors.size,
    is_state_of(state, sensors, reading)
  require every lane in 0..lanes {
    identical(
      found[lane],
      deviation(
        vectors.item(reading, at * lanes + lane),
        vectors.item(state, at * lanes + lane),
        vectors.item(expected, at * lanes + lane),
        spreads[at * lanes + lane],
      ),
    )
  }

  claim every lane in 0..lanes {
    identical(found[lane], deviation_at(sensors, spreads, reading, expected, at * lanes + lane))
  } by {
    cases at * lanes + lane < sensors.size
  }
}

// Says that no value exceeds its lane's largest, and that each of those is 0 or one of the values.
spec fn are_largest(largest: Column, values: [F64]) -> Bool {
  (every at, value in values { not (value > largest[at % lanes]) }) and every most in largest {
    most >= 0.0 and (most == 0.0 or any value in values { value == most })
  }
}

proof fn largest_are_kept(
  before: Column,
  after: Column,
  earlier: [F64],
  found: Column,
  values: [F64],
) {
  require are_largest(before, earlier),
    earlier.size % lanes == 0,
    values.size == earlier.size + lanes
  require every at, value in earlier { identical(values[at], value) }
  require every lane in 0..lanes {
    identical(values[earlier.size + lane], found[lane])
      and identical(after[lane], greater(found[lane], before[lane]))
  }

  claim are_largest(after, values)
}
