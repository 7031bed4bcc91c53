import ./demo/plant { Plant }
import ./tests/helpers { plant_model, survey }

// Any finite numbers at all, three to a row.
fn finite_rows(values: [(F32, F32, F32)]) -> List<List<F32>> {
  rows: List<List<F32>> = values.map(((a, b, c)) => [a, b, c])
  rows.filter(row => row.all(value => value.is_finite())) + [[0.0, 1.0, 2.0], [1.0, 1.0, 2.0]]
}

test "learning refuses what it can't learn from" {
  expect learn([]) fails HistoryError.empty
  expect learn([[1.0, 2.0], [1.0, 2.0]]) fails HistoryError.never_changes
  expect learn([[5e36, -1500.0], [5e36, -1500.0]]) fails HistoryError.never_changes

  corners: List<List<F32>> = [[0.0, 5.0], [9.0, 5.0], [5.0, 0.0], [5.0, 9.0], [5.0, 5.0]]
  expect learn(corners, Options { row_limit: 3 }) fails RowLimitTooSmall { needed: 4 }
  expect learn(corners, Options { row_limit: 4 }).states == corners[..4]
  expect learn(corners, Options { conditions: [0, 2] }) fails UnknownCondition { sensor: 2 }
}

fn refusal_of(rows: [List<F32>], options: Options) -> Text? {
  _ = learn(rows, options) catch e { return "{e}" }
  none
}

test "too few complete rows are refused first, then an unknown condition, and then the limit" {
  corners: List<List<F32>> = [[0.0, 5.0], [9.0, 5.0], [5.0, 0.0], [5.0, 9.0]]
  blank: List<F32> = [1.0, F32.nan()]
  options = Options { row_limit: 3, conditions: [2] }
  expect refusal_of(corners + List.filled(5, blank), options)
    == "under half of the history's rows are complete, and sensor 1 is missing most often"
  expect refusal_of(corners, options) == "conditions names sensor 2, which the history doesn't have"
  expect refusal_of(corners, Options { row_limit: 3 })
    == "row_limit has to be at least 4, to hold the sensors' extremes"
}

test "the memory keeps to its limit, and has every extreme" (values: [(F32, F32, F32)], spare: u8) {
  rows = finite_rows(values)
  limit = 6 + Int(spare % 4)
  states = learn(rows, Options { row_limit: limit }).states
  expect states.size <= limit
  expect states.all(state => rows.has(state))
  for at in 0..3 {
    expect states.any(state => rows.all(row => state[at] <= row[at]))
    expect states.any(state => rows.all(row => state[at] >= row[at]))
  }
}

test "any reading gets expected values in the healthy ranges" (
  values: [(F32, F32, F32)],
  reading: [F32; 3],
) {
  rows = finite_rows(values)
  for at, expected in learn(rows).expected(reading) {
    expect rows.any(row => row[at] <= expected) and rows.any(row => row[at] >= expected)
  }
}

test "a sensor's own reading never influences its expected value" (
  seed: u16,
  value: F32,
  nudge: i8,
) {
  reading = survey(seed, 1)[0]
  at = Int(seed) % reading.size
  for other in [value, reading[at] + F32(nudge) / 8.0, -9999.0, F32.nan(), F32.infinity()] {
    var changed = copy reading
    changed[at] = other
    expect plant_model.expected(changed)[at].bits() == plant_model.expected(reading)[at].bits()
  }
}

test "expected values follow load and weather" {
  load = each(90.0, 125.0, 160.0)
  air = each(0.0, 10.0, 20.0)
  var machine = Plant.new(2)
  expected = plant_model.expected(machine.read_at(load, air))
  for kind in plant.Sensor.all {
    truth = plant.true_value(kind, load, air)
    expect F64(expected[Int(kind)]).is_near(truth, 2.0 * plant_model.sensors[Int(kind)].spread)
    expect plant_model.sensors[Int(kind)].spread < 5.0 * kind.noise
  }
}

test "a dead sensor doesn't spoil what's expected of the others" {
  var machine = Plant.new(2), reading = machine.read_at(120.0, 10.0)
  healthy = plant_model.expected(reading)
  reading[Int(plant.Sensor.exhaust_2)] = each(0.0, -9999.0, 1e30, F32.nan())
  for at, expected in plant_model.expected(reading) {
    expect F64(expected).is_near(F64(healthy[at]), plant_model.sensors[at].spread)
  }
}

test "a reading of the wrong size is refused" {
  expect plant_model.expected([1.0]) fails WrongReadingSize { size: 1, sensor_count: 12 }
}

// Whether every state differs from the reading by more than `share` of some sensor's reach.
fn is_far(known: Model, reading: [F32], share: F64) -> Bool {
  known.states.all(state => {
    var is_near = true
    for at, value in reading {
      if not ((F64(value) - F64(state[at])).abs() <= share * known.sensors[at].reach) {
        is_near = false
      }
    }

    not is_near
  })
}

test "a reading is familiar just when a state is within reach" (seed: u16, nudges: [i8; 2]) {
  var reading = copy survey(seed, 1)[0]
  reading[Int(seed) % 12] += F32(nudges[0]) / 4.0
  reading[Int(seed) / 12 % 12] += F32(nudges[1]) / 4.0

  // At the very edge of a reach, rounding decides.
  if is_far(plant_model, reading, 1.001) { expect not plant_model.is_familiar(reading) }
  if not is_far(plant_model, reading, 0.999) { expect plant_model.is_familiar(reading) }
}

test "nothing is familiar that's a whole range beyond a sensor's extremes" (
  values: [(F32, F32, F32)],
  reading: [F32; 3],
) {
  rows = finite_rows(values)
  known = learn(rows, Options { reach: 1.0 })

  // Odd rows aren't familiar, and are no more than one in 64 of the rows and the six extremes.
  expect rows.count(row => not known.is_familiar(row)) <= (rows.size + 6) / 64
  for at, value in reading {
    var low = F64.infinity(), high = -F64.infinity()
    for row in rows {
      (low, high) = (min(low, F64(row[at])), max(high, F64(row[at])))
    }

    range = 1.000001 * (high - low)  // At the very edge, rounding decides.
    if not (low - range <= F64(value) <= high + range) { expect not known.is_familiar(reading) }
  }
}

test "only rounding blurs the edge of a reach" {
  known =
    learn([[0.0, 1.414966e-16, 0.0], [0.0, 1.0, 2.0], [1.0, 1.0, 2.0]], Options { reach: 1.0 })
  expect known.is_familiar([0.0, 2.0, 0.0])
  expect not known.is_familiar([0.0, F32(2).nextafter(3.0), 0.0])
}

test "a range can be as narrow or as wide as an F32 allows" {
  (tiny, huge) = (F32.from_bits(1), F32.max_value())
  ends: List<F32> = [
    -huge,
    (-huge).nextafter(0.0),
    -1.0,
    -tiny,
    0.0,
    tiny,
    F32(2).nextafter(0.0),
    2.0,
    huge,
  ]
  (a, b) = (each(ends), each(ends))
  known = learn([[a, 0.0], [b, 1.0]], Options { reach: each(1e-300, 1.0) })
  expect known.is_familiar([a, 0.0]) and known.is_familiar([b, 1.0])
  for value in ends + [F32.nan(), F32.infinity()] {
    if is_far(known, [value, 0.0], 1.001) { expect not known.is_familiar([value, 0.0]) }
  }
}

test "new healthy readings are familiar" {
  expect survey(3, 300).all(reading => plant_model.is_familiar(reading))
}

test "a gap in the history is unfamiliar, though every sensor is within its extremes" {
  known =
    learn(survey(1, 600).filter(row => row[0] < 95.0 or row[0] > 155.0), Options { row_limit: 64 })
  var machine = Plant.new(2)
  expect known.is_familiar(machine.read_at(90.0, 10.0))
  expect not known.is_familiar(machine.read_at(125.0, 10.0))
}

test "any move is unfamiliar in a sensor that never moved" {
  known = learn([[1.0, 2.0, 7.0], [2.0, 4.0, 7.0], [3.0, 6.0, 7.0]])
  expect known.is_familiar([2.0, 4.0, 7.0])
  expect not known.is_familiar([2.0, 4.0, 7.001])
  expect known.expected([2.0, 4.0, 7.001])[2] == 7.0
}

test "a load that has only been seen in other weather is unfamiliar, if both are conditions" {
  rows = survey(1, 600).filter(row => row[0] < 140.0 or row[1] < 15.0)
  var machine = Plant.new(2)
  hot_and_busy = machine.read_at(152.0, 19.0)
  expect learn(rows, Options { row_limit: 400 }).is_familiar(hot_and_busy)

  known = learn(rows, Options { row_limit: 400, conditions: [0, 1] })
  expect not known.is_familiar(hot_and_busy)
  expect rows.all(row => known.is_familiar(row))
}
