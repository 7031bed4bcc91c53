// The remembered states, and the vector loops that compare a new state with all of them. Each
// sensor's values are in a unit of its own, so that a difference of 1 means as much in any of them.

const lanes = 16

// A row has no weight once its squared distance exceeds the nearest row's by this many times the
// sum of that distance and the number of sensors. The blend therefore widens where rows are sparse.
// Of 1, 2, 4, 8 and 16, this did best overall on simulated machines with 4 to 200 sensors.
const bandwidth: F32 = 4.0

// Stored a sensor at a time, so that a vector holds one sensor of several rows. Each column is
// padded to whole vectors with copies of its last row.
pub type Memory {
  pub readonly row_count: Size,
  pub readonly sensor_count: Size,
  height: Size,
  values: List<F32>,
}

// Space for the squared distances from a state to each row. `before` sums the sensors before the
// one that's being predicted, and `after` has a column for each sensor, that sums those after it.
pub type Workspace { before: List<F32>, after: List<F32> }

pub fn Memory.new(row_count: Size, sensor_count: Size, value: fn(Size, Size) -> F32) -> Memory {
  require row_count > 0, sensor_count > 0

  height = row_count.round_up(lanes)
  var values = List<F32>()
  for sensor in 0..sensor_count {
    for row in 0..height { values.push(value(min(row, row_count - 1), sensor)) }
  }

  Memory { row_count, sensor_count, height, values }
}

pub fn Memory.workspace(self) -> Workspace {
  Workspace { before: List.filled(@height, F32(0)), after: List.filled(@values.size, F32(0)) }
}

inline fn Memory.column(self, sensor: Size) -> [F32] { @values[sensor * @height..][..@height] }

// Predicts each sensor from the others, as a blend of the rows that are most like `state`. A sensor
// that's none in `state` is predicted, but isn't compared. `ignored_row` gets no weight.
//
// It would be less work to sum over all sensors and subtract each one's own term, but rounding
// would then leave a trace of that term. So a sensor's distance is made only of the sums on either
// side.
pub simd fn Memory.predict(
  self,
  state: [F32?],
  ignored_row: Size?,
  edit workspace: Workspace,
  edit predicted: [F32],
) {
  require state.size == @sensor_count, predicted.size == @sensor_count
  require workspace.before.size == @height, workspace.after.size == @values.size

  // Nothing comes after the last sensor, so its column is always zero.
  for sensor in reverse 1..@sensor_count {
    start = sensor * @height
    add_squares(
      @column(sensor),
      state[sensor],
      workspace.after[start..][..@height],
      edit workspace.after[..start][start - @height..],
    )
  }

  workspace.before[..@row_count].fill(0.0)
  workspace.before[@row_count..].fill(F32.infinity())
  if ignored_row is some(row) { workspace.before[row] = F32.infinity() }
  for sensor in 0..@sensor_count {
    after = workspace.after[sensor * @height..][..@height]
    nearest = least_sum(workspace.before, after)
    width = bandwidth * (nearest + F32(@sensor_count))
    predicted[sensor] = blend(@column(sensor), workspace.before, after, nearest, width)
    if state[sensor] is some(value) {
      accumulate_squares(@column(sensor), value, edit workspace.before)
    }
  }
}

inline fn add_squares(column: [F32], value: F32?, sums: [F32], edit totals: [F32]) {
  require sums.size == column.size, totals.size == column.size

  compared = value else return totals.copy_from(sums)
  for row in 0..column.size {
    difference = column[row] - compared
    totals[row] = sums[row] + difference * difference
  }
}

inline fn accumulate_squares(column: [F32], value: F32, edit totals: [F32]) {
  require totals.size == column.size

  for row in 0..column.size {
    difference = column[row] - value
    totals[row] += difference * difference
  }
}

inline fn least_sum(before: [F32], after: [F32]) -> F32 {
  require after.size == before.size

  var least = [F32.infinity(); lanes], at: Size = 0
  while at + lanes <= before.size {
    for lane in 0..lanes {
      distance = before[at + lane] + after[at + lane]
      least[lane] = if distance < least[lane] { distance } else { least[lane] }
    }

    at += lanes
  }

  var nearest = least[0]
  for distance in least {
    nearest = if distance < nearest { distance } else { nearest }
  }

  nearest
}

// The weight (1 - x)^4 is shaped much like a Gaussian's, but needs no exponential and reaches zero.
// The nearest row's is 1, so the weights never add up to nothing.
inline fn blend(column: [F32], before: [F32], after: [F32], nearest: F32, width: F32) -> F32 {
  require before.size == column.size, after.size == column.size

  slope = 1.0 / width
  var weights = [F32(0); lanes], sums = [F32(0); lanes], at: Size = 0
  while at + lanes <= column.size {
    for lane in 0..lanes {
      falling = 1.0 - (before[at + lane] + after[at + lane] - nearest) * slope
      similarity = if falling > 0.0 { falling } else { 0.0 }
      squared = similarity * similarity
      weight = squared * squared
      weights[lane] += weight
      sums[lane] += weight * column[at + lane]
    }

    at += lanes
  }

  lane_sum(sums) / lane_sum(weights)
}

inline fn lane_sum(values: [F32; lanes]) -> F32 {
  var halves = [F32(0); 8]
  for lane in 0..8 { halves[lane] = values[lane] + values[lane + 8] }
  even = (halves[0] + halves[4]) + (halves[2] + halves[6])
  odd = (halves[1] + halves[5]) + (halves[3] + halves[7])
  even + odd
}

// Counts the sensors that are beyond their reach of a row, for the row that has the fewest. A
// sensor that's none in `state` is beyond reach of every row.
pub simd fn Memory.fewest_misses(self, state: [F32?], reaches: [F32]) -> Size {
  require state.size == @sensor_count, reaches.size == @sensor_count

  var fewest = @sensor_count
  for start in 0..@height by lanes {
    var misses = [u32(0); lanes]
    for sensor, compared in state {
      // Every comparison with NaN is false, so it counts as a miss.
      value = compared else F32.nan()
      rows = @column(sensor)[start..][..lanes]
      for lane in 0..lanes {
        misses[lane] += if (rows[lane] - value).abs() <= reaches[sensor] { 0 } else { 1 }
      }
    }

    for count in misses { fewest = min(fewest, count) }
    if fewest == 0 { break }
  }

  fewest
}

// Returns how near the nearest row is, going by its largest difference in just the listed sensors.
pub simd fn Memory.least_gap(self, values: [(Size, F32)], ignored_row: Size?) -> F32 {
  var least = F32.infinity()
  for start in 0..@height by lanes {
    var gaps = [F32(0); lanes]
    for (sensor, value) in values {
      rows = @column(sensor)[start..][..lanes]
      for lane in 0..lanes {
        gap = (rows[lane] - value).abs()
        gaps[lane] = if gap > gaps[lane] { gap } else { gaps[lane] }
      }
    }

    for lane, gap in gaps {
      if gap < least and start + lane < @row_count and start + lane != ignored_row { least = gap }
    }
  }

  least
}
