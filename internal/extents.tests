// Sensor 1 isn't a condition. The units are 3 for the load, and 0.9 for the air.
fn extents_of(states: [List<F32>], others: [List<F32>] = []) -> Extents {
  sensors = [Sensor.new(0.0, 100.0), Sensor.new(0.0, 1.0), Sensor.new(0.0, 30.0)]
  Extents.new(sensors, [0, 2], 12.0, states, others)
}

const stopped_and_running: List<List<F32>> = [
  [80.0, 0.0, 20.0],
  [0.0, 0.0, 0.0],
  [100.0, 0.0, 10.0],
  [0.0, 0.0, 10.0],
  [0.0, 0.0, 30.0],
]

test "each group has its own ranges, and is divided again on any condition" {
  known = extents_of(stopped_and_running)
  inside: List<(F32, F32)> = [(80.0, 10.0), (100.0, 20.0), (0.0, 5.0), (0.0, 30.0)]
  outside: List<(F32, F32)> = [
    (79.9, 15.0),
    (0.1, 5.0),
    (90.0, 9.9),
    (0.0, 20.0),
    (F32.nan(), 10.0),
  ]
  expect inside.all(((load, air)) => known.hold([load, 7.0, air], []))
  expect not outside.any(((load, air)) => known.hold([load, 0.0, air], []))
}

test "another row stretches just the group that it's nearest to" {
  known = extents_of(stopped_and_running, [[78.0, 15.0]])
  expect known.hold([78.0, 0.0, 20.0], []) and not known.hold([77.9, 0.0, 15.0], [])
}

test "a condition that's out of service may be anything" {
  known = extents_of(stopped_and_running)
  expect known.hold([F32.nan(), 0.0, 15.0], [0]) and not known.hold([F32.nan(), 0.0, 25.0], [0])
}
