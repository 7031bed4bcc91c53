// Makes the same blend as blending.stet, but of every row, and a sensor at a time. That's quicker
// when few rows can be ruled out, or when there are too few sensors to fill a vector.
part proofs/columns

import ./blending { slope_for, weight_at }
import ./formula
import ./vectors { Vector, item, lanes, least_of, part, plus, times, zeros }

// A vector holds one sensor of sixteen rows. Each column is padded with zeros to whole vectors.
pub type Columns {
  row_count: Size,
  pub readonly sensor_count: Size,
  height: Size,
  values: List<Vector>,
  // The rows as they were given, which only claims read.
  pub readonly points: ProofOnly<List<List<F32>>>,
}
  claim @row_count == @points.size and @row_count > 0 and @sensor_count > 0
  claim @height == (@row_count + lanes - 1) / lanes
  claim every point in @points { point.size == @sensor_count }
  claim every sensor in 0..@sensor_count {
    is_column(part(@values, sensor, @height), @points, sensor)
  }

pub fn Columns.new(points: [List<F32>]) -> Columns {
  require points.size > 0, points[0].size > 0
  require every point in points { point.size == points[0].size }

  claim identical(result.points, points) and result.sensor_count == points[0].size

  (row_count, sensor_count) = (points.size, points[0].size)
  height = vectors.needed_for(row_count)
  var values = List<Vector>()
  values.reserve_exact(sensor_count * height)
  for sensor in 0..sensor_count {
    invariant values.size == sensor * height

    column = column_of(points, sensor)
    values.extend(column)
  }

  Columns { row_count, sensor_count, height, values, points: proof_only(points) }
}

fn column_of(points: [List<F32>], sensor: Size) -> List<Vector> {
  claim is_column(result, points, sensor)

  values = points.map(point => point[sensor])
  List.filled_by(vectors.needed_for(points.size), at => vectors.load(values, at))
}

// About how many vector instructions a blend takes.
pub fn Columns.cost(self) -> Size { @sensor_count * (18 * @height + 60) }

// Space for the squared distances from a state to each row.
pub type Sums {
  // These are over the sensors before the one that's being predicted.
  before: List<Vector> = [],
  // A column of zeros, and then a column over each further compared sensor, counting from the last.
  after: List<Vector> = [],
}

pub fn Sums.new() -> Sums { Sums {} }

// A sensor that's NaN in `state` isn't compared, and `ignored_row` gets no weight.
pub simd fn Columns.blend(
  self,
  state: [F32],
  ignored_row: Size?,
  edit sums: Sums,
  edit predicted: [F32],
) {
  spec is_covered = @suits(state) and ignored_row is none

  claim if is_covered {
    every sensor in 0..@sensor_count {
      identical(predicted[sensor], formula.blend_at(@points, state, sensor, @sensor_count))
    }
  }

  var level = @sum_backward(state, edit sums.after)
  sums.before.grow_to(@height, zeros)
  edit before = sums.before[..@height]
  clear(@row_count, edit before)
  if ignored_row is some(row) { before[row / lanes][row % lanes] = F32.infinity() }
  var nearest = F32(0)
  for sensor in 0..@sensor_count {
    invariant sensor <= predicted.size and level == compared(state, max(sensor, 1), @sensor_count)
    invariant if is_covered { are_sums_before(before, @points, state, sensor) }
    invariant if is_covered and sensor > 0 {
      identical(nearest, formula.least(formula.distances(@points, state, sensor - 1)))
    }

    // The earlier sensors have been predicted.
    invariant if is_covered {
      every done in 0..sensor {
        identical(predicted[done], formula.blend_at(@points, state, done, @sensor_count))
      }
    }

    is_compared = not state[sensor].is_nan()
    if sensor > 0 and is_compared { level -= 1 }
    (column, after) = (@values.chunk(sensor, @height), sums.after.chunk(level, @height))
    prove level == compared(state, sensor + 1, @sensor_count)
    prove identical(column, part(@values, sensor, @height))
      and identical(after, part(sums.after, level, @height))
    spec all = formula.distances(@points, state, sensor)
    proof if is_covered { sums_make_distances(before, after, @points, state, sensor) }

    // Neighbors that are both left out have the same distances.
    if sensor == 0 or is_compared or not state[sensor - 1].is_nan() {
      nearest = least_sum(before, after)
      proof if is_covered { least_is_found(before, after, all, nearest) }
    } else {
      proof if is_covered { neighbors_are_alike(@points, state, sensor) }
    }

    predicted[sensor] = weighted_mean(column, before, after, nearest, @sensor_count)
    proof if is_covered {
      mean_is_blend(column, before, after, @points, state, sensor, @sensor_count)
    }

    spec earlier = before
    if is_compared { add_squares_to(column, state[sensor], edit before) }
    proof if is_covered {
      one_more_before(earlier, before, column, @points, state, sensor)
    }
  }
}

// Says that this is a state of these sensors, in which no number is near overflowing.
pub spec fn Columns.suits(self, state: [F32]) -> Bool {
  formula.are_tame(@points, state)
    and state.size >= @sensor_count
    and every at in @sensor_count..state.size { state[at] == 0.0 }
}

// Fills in the sums over the later sensors, and returns the number of the last column.
inline fn Columns.sum_backward(self, state: [F32], edit after: List<Vector>) -> Size {
  claim result == compared(state, 1, @sensor_count)
  claim if @suits(state) { has_sums_from(after, 1, self, state) }

  var level: Size = 0
  after.grow_to((state[1..@sensor_count].count(value => value == value) + 1) * @height, zeros)
  after[..@height].fill(zeros)
  proof if @suits(state) { sums_begin(after, self, state) }
  for sensor in reverse 1..@sensor_count {
    // Each later sensor has its sums, in a column that it shares with any that aren't compared.
    invariant level == compared(state, sensor, @sensor_count)
    invariant if @suits(state) { has_sums_from(after, sensor, self, state) }

    spec earlier = after
    if state[sensor].is_nan() {
      proof if @suits(state) { sums_pass_over(after, sensor, self, state) }
      continue
    }

    level += 1
    start = level * @height
    add_squares(
      @values.chunk(sensor, @height),
      state[sensor],
      after[..start][start - @height..],
      edit after[start..][..@height],
    )
    proof if @suits(state) { sums_grow(earlier, after, sensor, self, state) }
  }

  level
}

// Starts the sums at zero, or for the rows that pad the column, at infinity.
inline fn clear(row_count: Size, edit sums: [Vector]) {
  claim every at, sum in sums {
    every lane in 0..lanes {
      identical(sum[lane], if at * lanes + lane < row_count { 0.0 } else { F32.infinity() })
    }
  }

  for at, edit sum in sums {
    count = u32(min(row_count - at * lanes, lanes))
    sum = vectors.of(lane => if u32(lane) < count { 0.0 } else { F32.infinity() })
  }
}

// The `mul_add` is just a subtraction. It's written as the other way of blending has it, since the
// prover doesn't know that the two are the same.
inline fn squared_gap(column: Vector, value: F32) -> Vector {
  claim if not value.is_nan() {
    every lane in 0..lanes { identical(result[lane], formula.square(column[lane], value)) }
  }

  differences = vectors.of(lane => column[lane].mul_add(1.0, -value))
  times(differences, differences)
}

inline fn add_squares(column: [Vector], value: F32, sums: [Vector], edit totals: [Vector]) {
  require sums.size == column.size, totals.size == column.size

  claim if not value.is_nan() { are_added(totals, sums, column, value) }

  for at, values in column { totals[at] = plus(sums[at], squared_gap(values, value)) }
}

inline fn add_squares_to(column: [Vector], value: F32, edit sums: [Vector]) {
  require sums.size == column.size

  claim if not value.is_nan() { are_added(sums, old sums, column, value) }

  for at, edit sum in sums { sum = plus(sum, squared_gap(column[at], value)) }
}

inline fn least_sum(before: [Vector], after: [Vector]) -> F32 {
  require after.size == before.size

  spec are_numbers = every at in 0..before.size {
    every lane in 0..lanes { not sum_at(before, after, at, lane).is_nan() }
  }

  claim if are_numbers { is_least_sum(result, before, after) }

  // Two at a time, so that each needn't wait for the last.
  var least = plus(before[0], after[0])
  for pair in 0..before.size / 2 {
    invariant if are_numbers { are_least_sums(least, before, after, before.size - 2 * pair) }

    at = before.size - 2 - 2 * pair
    spec earlier = least
    least =
      least_of(least_of(plus(before[at], after[at]), plus(before[at + 1], after[at + 1])), least)
    proof if are_numbers { two_more_sums(earlier, least, before, after, at) }
  }

  vectors.least(least)
}

inline fn weighted_mean(
  column: [Vector],
  before: [Vector],
  after: [Vector],
  least: F32,
  sensor_count: Size,
) -> F32 {
  require before.size == column.size, after.size == column.size

  claim identical(result, mean_of(column, before, after, least, sensor_count))

  (nearest, slope) = (vectors.all(least), vectors.all(slope_for(least, sensor_count)))
  var weights = zeros, sums = zeros
  for at, values in column {
    invariant every lane in 0..lanes {
      identical(
        (sums[lane], weights[lane]),
        lane_sums(column, before, after, least, sensor_count, lane, at),
      )
    }

    weight = weight_at(plus(before[at], after[at]), nearest, slope)
    prove every lane in 0..lanes {
      identical(weight[lane], formula.weight(sum_at(before, after, at, lane), least, sensor_count))
    }

    weights = plus(weights, weight)
    sums = plus(sums, times(weight, values))
  }

  vectors.sum(sums) / vectors.sum(weights)
}
