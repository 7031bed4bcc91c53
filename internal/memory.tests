import random
import ../tests/plain

fn state_of(values: [F32?]) -> List<F32> {
  vectors.padded(values.map(value => value else F32.nan()))
}

fn predictions(rows: [List<F32>], state: [F32?], ignored_row: Size? = none) -> List<F32> {
  memory = Memory.new(rows)
  var workspace = memory.workspace(), predicted = state_of(state)

  // A workspace is reused, so what an earlier call left in it mustn't matter.
  earlier = memory.query(state_of(List.filled(state.size, some(F32(77)))))
  memory.predict(earlier, edit workspace, edit predicted)
  memory.predict(memory.query(state_of(state), ignored_row), edit workspace, edit predicted)
  predicted[..state.size]
}

// Predicts one sensor from scratch, in double precision.
fn plain_prediction(rows: [List<F32>], state: [F32?], sensor: Size) -> F64 {
  var distances = List<F64>()
  for row in rows {
    var distance = 0.0
    for other, value in state {
      if other != sensor and value is some(x) { distance += (F64(x) - F64(row[other])).powi(2) }
    }

    distances.push(distance)
  }

  nearest = distances.min() else panic("there's always a row")
  var sum = 0.0, weights = 0.0
  for at, row in rows {
    excess = (distances[at] - nearest) / (4.0 * (nearest + F64(state.size)))
    weight = max(1.0 - excess, 0.0).powi(4)
    sum += weight * F64(row[sensor])
    weights += weight
  }

  sum / weights
}

fn any_rows(edit rng: random.Rng) -> List<List<F32>> {
  sensor_count = 2 + rng.below(7)
  List.filled_by(2 + rng.below(50), _ => List.filled_by(sensor_count, _ => F32(rng.float() * 20.0)))
}

fn any_state(edit rng: random.Rng, sensor_count: Size) -> List<F32?> {
  List.filled_by(sensor_count, _ => if rng.chance(0.1) {
    none
  } else {
    some(F32(rng.float() * 24.0))
  })
}

test "a sensor is predicted from the rows that match the other sensors" {
  rows: List<List<F32>> = [[0.0, 100.0], [50.0, 300.0], [100.0, 900.0]]
  expect predictions(rows, [50.0, 900.0]) == [100.0, 300.0]
  expect predictions(rows, [25.0, none]) == [50.0, 200.0]
}

test "the vector loops agree with the plain version" (seed: u32) {
  var rng = random.new(seed)
  rows = any_rows(edit rng)
  state = any_state(edit rng, rows[0].size)
  for sensor, predicted in predictions(rows, state) {
    expect F64(predicted).is_near(plain_prediction(rows, state, sensor), 1e-4)
  }
}

test "both ways of blending add in the plain version's order, in rows of any width" (seed: u32) {
  var rng = random.new(seed)
  sensor_count = 2 + rng.below(70)
  rows = List.filled_by(2 + rng.below(60), _ => {
    List.filled_by(sensor_count, _ => F32(rng.float() * 20.0))
  })

  var state = any_state(edit rng, sensor_count)
  while rng.chance(0.6) { state[rng.below(sensor_count)..].first_items(3).fill(none) }
  ignored_row = if rng.chance(0.5) { none } else { some(rng.below(rows.size)) }
  wanted = plain.predict(rows, state, ignored_row)
  expect predictions(rows, state, ignored_row) == wanted

  memory = Memory.new(rows)
  query = memory.query(state_of(state))
  var workspace = memory.workspace(), by_rows = state_of(state), by_columns = state_of(state)
  listed = List<Size>.filled_by(rows.size, row => row).filter(row => row != ignored_row)
  blending.blend(
    memory.rows,
    listed,
    query.state,
    sensor_count,
    edit workspace.scratch,
    edit by_rows,
    proof_only(Given { points: rows, values: query.values, listed }),
  )
  memory.columns.blend(query.values, ignored_row, edit workspace.sums, edit by_columns)
  expect by_rows[..sensor_count] == wanted and by_columns[..sensor_count] == wanted
}

test "a memory that mostly follows two causes gets the plain answers from a shortlist" (seed: u32) {
  var rng = random.new(seed)
  mixes = List.filled_by(12 + rng.below(30), _ => (rng.float(), rng.float()))
  rows = List.filled_by(100 + rng.below(60), _ => {
    (x, y) = (100.0 * rng.float(), 30.0 * rng.float())
    mixes.map(((a, b)) => F32(a * x + b * y + rng.normal()))
  })

  var state = rows[0].map(value => some(value))
  sensor = rng.below(state.size)
  before = predictions(rows, state, 0)
  expect before == plain.predict(rows, state, 0)
  expect Memory.new(rows).index.can_rule_out()
  state[sensor] = [none, some(F32(300.0 * rng.float())), some(F32(1e30))][rng.below(3)]
  expect predictions(rows, state, 0)[sensor].bits() == before[sensor].bits()
}

test "setting a sensor aside is like never having compared it" (seed: u32) {
  var rng = random.new(seed)
  rows = any_rows(edit rng)
  var state = any_state(edit rng, rows[0].size)
  memory = Memory.new(rows)
  var query = memory.query(state_of(state)), workspace = memory.workspace()
  var predicted = state_of(state)
  sensor = rng.below(state.size)
  memory.set_aside(sensor, edit query)
  memory.predict(query, edit workspace, edit predicted)
  state[sensor] = none
  expect predicted[..state.size] == predictions(rows, state)
}

test "ignoring a row is like never having had it" (seed: u32) {
  var rng = random.new(seed)
  rows = any_rows(edit rng)
  ignored = rng.below(rows.size)
  state = rows[ignored].map(value => some(value))
  others = rows[..ignored] + rows[ignored + 1..]
  for sensor, predicted in predictions(rows, state, ignored) {
    expect F64(predicted).is_near(plain_prediction(others, state, sensor), 1e-4)
  }
}

test "a sensor's own value doesn't change one bit of its prediction" (seed: u32, value: F32?) {
  var rng = random.new(seed)
  rows = any_rows(edit rng)
  var state = any_state(edit rng, rows[0].size)
  sensor = rng.below(state.size)
  before = predictions(rows, state)[sensor]
  state[sensor] = value
  expect predictions(rows, state)[sensor].bits() == before.bits()
}

test "misses are counted as the plain way counts them" (seed: u32) {
  var rng = random.new(seed)
  rows = any_rows(edit rng)
  state = any_state(edit rng, rows[0].size)
  reaches = state.map(_ => F32(rng.float() * 8.0))
  counts = rows.map(row => {
    var count = 0
    for at, value in row {
      if not (state[at] is some(x) and (x - value).abs() <= reaches[at]) { count += 1 }
    }

    count
  })

  memory = Memory.new(rows)
  for limit in 0..=state.size {
    fewest = memory.fewest_misses(memory.query(state_of(state)), Reaches.new(reaches), limit)
    expect fewest == (counts + [limit]).min()
  }
}

// Rows that follow two causes, and fill up to a thousand units, as a real memory's can.
fn following_rows(edit rng: random.Rng) -> List<List<F32>> {
  (size, noise) = ([30.0, 100.0, 500.0][rng.below(3)], [0.0, 1.0][rng.below(2)])
  mixes = List.filled_by(6 + rng.below(30), _ => (rng.float(), 0.3 * rng.float()))
  List.filled_by(100 + rng.below(60), _ => {
    (x, y) = (size * rng.float(), size * rng.float())
    mixes.map(((a, b)) => F32(a * x + b * y + noise * rng.normal()))
  })
}

// A row with a tiny weight seldom changes a bit of a blend, so this looks at the weights
// themselves.
test "a row that's left off the shortlist has no weight for any sensor" (seed: u32) {
  var rng = random.new(seed), rows = following_rows(edit rng)
  var state = rows.remove(0).map(value => some(value))
  while rng.chance(0.4) { state[rng.below(state.size)] = F32(500.0 * rng.float()) }
  while rng.chance(0.4) { state[rng.below(state.size)] = none }
  ignored_row = if rng.chance(0.7) { none } else { some(rng.below(rows.size)) }
  memory = Memory.new(rows)
  var query = memory.query(state_of(state), ignored_row), workspace = memory.workspace()
  if rng.chance(0.3) {
    aside = rng.below(state.size)
    memory.set_aside(aside, edit query)
    state[aside] = none
  }

  if not memory.index.can_rule_out() { return }
  count = memory.shortlist(query, edit workspace.listed)
  listed = workspace.listed[..count]
  expect not listed.any(row => row == ignored_row)
  for weights in plain.weights(rows, state, ignored_row) {
    for row, weight in weights { expect weight == 0.0 or listed.has(row) }
  }
}

test "a sensor's own value can change the shortlist and the way of blending, but not its prediction" {
  var rng = random.new(1)
  rows = List.filled_by(300, row => List.filled_by(20, _ => F32(F64(row) + rng.normal())))
  memory = Memory.new(rows)
  var state = rows[150].map(value => some(value + 0.5)), workspace = memory.workspace()
  sensor = each(0, 9, 19)
  wanted = predictions(rows, state)[sensor]
  var counts = Set<Size>(), ways = Set<Bool>()
  for value in [150.0, 160.0, 200.0, 300.0, 600.0] {
    state[sensor] = F32(value)
    count = memory.shortlist(memory.query(state_of(state)), edit workspace.listed)
    counts.add(count)
    ways.add(blending.cost(count, memory.width) < memory.columns.cost())
    expect predictions(rows, state)[sensor].bits() == wanted.bits()
  }

  expect counts.size >= 4 and ways.size == 2
}
