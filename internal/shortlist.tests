import random
import ./vectors { lanes }

// Rows that follow a few hidden causes, some of which move one sensor far more than the others.
fn any_rows(edit rng: random.Rng, sensor_count: Size, count: Size) -> List<List<F32>> {
  cause_count = 1 + rng.below(5)
  (size, noise) = ([10.0, 100.0, 500.0][rng.below(3)], [0.0, 1.0, 5.0][rng.below(3)])
  mixes = List.filled_by(sensor_count, _ => List.filled_by(cause_count, _ => rng.normal().powi(2)))
  List.filled_by(count, _ => {
    causes = List.filled_by(cause_count, _ => size * rng.float())
    mixes.map(mix => {
      var value = noise * rng.normal()
      for at, share in mix { value += share * causes[at] }
      F32(value)
    })
  })
}

fn packed(values: [F32]) -> List<Vector> {
  vectors.padded(values).chunks(lanes).map(part => vectors.of(lane => part[lane]))
}

fn listed_within(rows: [List<F32>], values: [F32], square: F32) -> List<Size> {
  state = packed(values).map(part => Target.of(part))
  index = Index.new(rows.flat_map(row => packed(row)), state.size, values.size)
  var listed = List<Size>.filled(index.list_size(), 0)
  count = index.list_within(state, index.place_of(state, none), square, edit listed)
  listed[..count]
}

// The squared distance without the sensors that are NaN, and without the one that differs most.
fn least_distance(row: [F32], values: [F32]) -> F64 {
  squares = List.filled_by(row.size, at => (F64(row[at]) - F64(values[at])).powi(2))
  var compared = squares.filter(square => not square.is_nan()).sorted()
  compared.pop()
  compared.sum()
}

test "no row is left off that's within the distance, even by a hair" (seed: u32) {
  var rng = random.new(seed)
  sensor_count = 2 + rng.below(40)
  var rows = any_rows(edit rng, sensor_count, 3 + rng.below(100))
  var values = rows.remove(0)
  while rng.chance(0.4) { values[rng.below(sensor_count)] += F32(100.0 * rng.normal()) }
  while rng.chance(0.4) { values[rng.below(sensor_count)] = F32.nan() }
  distances = rows.map(row => least_distance(row, values))
  square = distances.sorted()[rng.below(min(rows.size, 20))]
  listed = listed_within(rows, values, F32(square))
  expect listed.is_sorted() and Set.of(listed).size == listed.size
  expect listed.all(row => row < rows.size)
  for row, distance in distances {
    if distance <= square { expect listed.has(row) }
  }
}

test "rows that are well beyond the distance are left off, even with a sensor missing" {
  rows = List.filled_by(200, row => List.filled(20, F32(row)))
  var values = List.filled(20, F32(150))
  values[3] = each(150.0, F32.nan())
  expect listed_within(rows, values, 100.0) == [148, 149, 150, 151, 152]
}

// On a line that moves every sensor alike, the bound is exact, so only the margins keep a row
// listed.
test "rounding leaves no row off, where the bound has nothing else to spare" (seed: u32) {
  var rng = random.new(seed)
  sensor_count = 5 + rng.below(if rng.chance(0.8) { 12 } else { 100 })
  signs = List.filled_by(sensor_count, _ => rng.chance(0.5))
  center = [500.0, 1000.0 * rng.float()][rng.below(2)]
  places =
    [0.0, 1000.0] + List.filled_by(40, _ => center + rng.normal() * 10.0.powi(rng.below(7) - 4))
  var rows =
    places.map(place => signs.map(is_rising => F32(if is_rising { place } else { 1000.0 - place })))
  var values = rows.pop() else panic("there are rows")
  while rng.chance(0.3) { values[rng.below(sensor_count)] = F32.nan() }
  state = packed(values).map(part => Target.of(part))
  index = Index.new(rows.flat_map(row => packed(row)), state.size, sensor_count)
  expect index.can_rule_out()
  var listed = List<Size>.filled(index.list_size(), 0)
  for at, row in rows {
    square = F32(least_distance(row, values))
    count = index.list_within(state, index.place_of(state, none), square, edit listed)
    expect listed[..count].has(at)
  }
}
