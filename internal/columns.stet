// Makes the same blend as blending.stet, but of every row, and a sensor at a time. That's quicker
// when few rows can be ruled out, or when there are too few sensors to fill a vector.
import ./blending { slope_for, weight_at }
import ./vectors { Vector, lanes, least_of, plus, times, zeros }

// A vector holds one sensor of sixteen rows. Each column is padded with zeros to whole vectors.
pub type Columns { row_count: Size, sensor_count: Size, height: Size, values: List<Vector> }

pub fn Columns.new(row_count: Size, sensor_count: Size, value: fn(Size, Size) -> F32) -> Columns {
  height = vectors.needed_for(row_count)
  var values = List.filled(sensor_count * height, zeros)
  for row in 0..row_count {
    for sensor in 0..sensor_count {
      values[sensor * height + row / lanes][row % lanes] = value(row, sensor)
    }
  }

  Columns { row_count, sensor_count, height, values }
}

// About how many vector instructions a blend takes.
pub fn Columns.cost(self) -> Size { @sensor_count * (18 * @height + 60) }

// Space for the squared distances from a state to each row.
pub type Sums {
  // These are over the sensors before the one that's being predicted.
  before: List<Vector> = [],
  // A column of zeros, and then a column over each further compared sensor, counting from the last.
  after: List<Vector> = [],
}

pub fn Sums.new() -> Sums { Sums {} }

// A sensor that's NaN in `state` isn't compared, and `ignored_row` gets no weight.
pub simd fn Columns.blend(
  self,
  state: [F32],
  ignored_row: Size?,
  edit sums: Sums,
  edit predicted: [F32],
) {
  var level: Size = 0
  sums.after.grow_to((state[1..@sensor_count].count(value => value == value) + 1) * @height, zeros)
  for sensor in reverse 1..@sensor_count {
    if state[sensor].is_nan() { continue }
    level += 1
    (value, start) = (vectors.all(state[sensor]), level * @height)
    add_squares(
      @values.chunk(sensor, @height),
      value,
      sums.after[..start][start - @height..],
      edit sums.after[start..][..@height],
    )
  }

  sums.before.grow_to(@height, zeros)
  edit before = sums.before[..@height]
  for at, edit part in before {
    count = u32(min(@row_count - at * lanes, lanes))
    part = vectors.of(lane => if u32(lane) < count { 0.0 } else { F32.infinity() })
  }

  if ignored_row is some(row) { before[row / lanes][row % lanes] = F32.infinity() }
  var nearest = F32(0)
  for sensor in 0..@sensor_count {
    is_compared = not state[sensor].is_nan()
    if sensor > 0 and is_compared { level -= 1 }
    (column, after) = (@values.chunk(sensor, @height), sums.after.chunk(level, @height))

    // Neighbors that are both left out have the same distances.
    if sensor == 0 or is_compared or not state[sensor - 1].is_nan() {
      nearest = least_sum(before, after)
    }

    predicted[sensor] = weighted_mean(column, before, after, nearest, @sensor_count)
    if is_compared {
      value = vectors.all(state[sensor])
      for at, edit sum in before { sum = plus(sum, squared_gap(column[at], value)) }
    }
  }
}

inline fn squared_gap(a: Vector, b: Vector) -> Vector {
  differences = vectors.minus(a, b)
  times(differences, differences)
}

inline fn add_squares(column: [Vector], value: Vector, sums: [Vector], edit totals: [Vector]) {
  require sums.size == column.size, totals.size == column.size

  for at, values in column { totals[at] = plus(sums[at], squared_gap(values, value)) }
}

inline fn least_sum(before: [Vector], after: [Vector]) -> F32 {
  require after.size == before.size

  // Two at a time, so that each needn't wait for the last.
  var least = plus(before[0], after[0])
  for pair in 0..before.size / 2 {
    at = before.size - 2 - 2 * pair
    least =
      least_of(least_of(plus(before[at], after[at]), plus(before[at + 1], after[at + 1])), least)
  }

  vectors.least(least)
}

inline fn weighted_mean(
  column: [Vector],
  before: [Vector],
  after: [Vector],
  least: F32,
  sensor_count: Size,
) -> F32 {
  require before.size == column.size, after.size == column.size

  (nearest, slope) = (vectors.all(least), vectors.all(slope_for(least, sensor_count)))
  var weights = zeros, sums = zeros
  for at, values in column {
    weight = weight_at(plus(before[at], after[at]), nearest, slope)
    weights = plus(weights, weight)
    sums = plus(sums, times(weight, values))
  }

  vectors.sum(sums) / vectors.sum(weights)
}
