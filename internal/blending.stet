// Predicts each sensor as a blend of some rows, weighted by how well the other sensors match.
//
// It would be less work to sum a row's squared differences and subtract each sensor's own, but
// rounding would then leave a trace of that term. So a sensor's distance is made only of the sums
// on either side of it, and each of those is added up in order, from its end of the row.
//
// To run both sums at once, a row is *folded* in the middle. The lower half of each vector goes
// forward from the first sensor, and the upper half goes backward from the last.
import ./vectors { Vector, greater, lanes, least_of, plus, times, zeros }

const half = lanes / 2

// A row has no weight once its squared distance exceeds the nearest row's by this many times the
// sum of that distance and the number of sensors. The blend therefore widens where rows are sparse.
// Of 1, 2, 4, 8 and 16, this did best overall on simulated machines with 4 to 200 sensors.
const bandwidth: F32 = 4.0

// No row beyond this squared distance has any weight, if some row is as near as `nearest`.
pub inline fn cutoff(nearest: F32, sensor_count: Size) -> F32 {
  nearest + bandwidth * (nearest + F32(sensor_count))
}

// One vector of each of eight rows, or once it's transposed, sixteen sensors of eight rows.
type Tile = [Vector; half]

// Returns one vector of a row that's been padded to whole vectors, as it is when folded.
pub inline fn folded(values: [F32], at: Size) -> Vector {
  (front, back) = (values[at * half..][..half], values[values.size - (at + 1) * half..][..half])
  vectors.of(lane => if lane < half { front[lane] } else { back[lanes - 1 - lane] })
}

// Returns the vector and the lane that a sensor has, in a folded row of `width` vectors.
pub inline fn folded_position(sensor: Size, width: Size) -> (Size, Size) {
  from_end = width * lanes - 1 - sensor
  if sensor < from_end {
    (sensor / half, sensor % half)
  } else {
    (from_end / half, half + from_end % half)
  }
}

inline fn unfold(vector: Vector, at: Size, edit values: [F32]) {
  edit front = values[at * half..][..half]
  for lane in 0..half { front[lane] = vector[lane] }
  edit back = values[values.size - (at + 1) * half..][..half]
  for lane in 0..half { back[lane] = vector[lanes - 1 - lane] }
}

// Sixteen sensors of a folded state. Both of these are 0 for a sensor that isn't compared, and
// otherwise `is_compared` is 1.
pub data Target { values: Vector, is_compared: Vector }

// A value that's NaN isn't compared.
pub inline fn Target.of(values: Vector) -> Target {
  Target {
    values: vectors.of(lane => if values[lane] == values[lane] { values[lane] } else { 0.0 }),
    is_compared: vectors.of(lane => if values[lane] == values[lane] { 1.0 } else { 0.0 }),
  }
}

// These are 0 for a sensor that isn't compared.
pub inline fn Target.differences(self, row: Vector) -> Vector {
  vectors.of(lane => row[lane].mul_add(@is_compared[lane], -@values[lane]))
}

pub inline fn Target.squared_differences(self, row: Vector) -> Vector {
  differences = @differences(row)
  times(differences, differences)
}

// What's kept of sixteen sensors between the two sweeps over eight rows.
type Strip { squares: Tile, outer_sums: Tile }

pub type Scratch {
  strips: List<Strip>,
  // Each sensor's least distance from any row.
  nearest: List<Vector>,
  // Each sensor's distance from each row, for eight rows at a time.
  distances: List<Tile> = [],
}

pub fn Scratch.new(width: Size) -> Scratch {
  blank = Strip { squares: [zeros; half], outer_sums: [zeros; half] }
  Scratch { strips: List.filled(width, blank), nearest: List.filled(width, zeros) }
}

// Blends the rows that are listed, in rising order. `rows` has them all, folded, one after another.
// A row that would have no weight can be left off the list without changing a bit.
pub simd fn blend(
  rows: [Vector],
  listed: [Size],
  state: [Target],
  sensor_count: Size,
  edit scratch: Scratch,
  edit predicted: [F32],
) {
  require listed.size > 0, predicted.size == state.size * lanes

  width = state.size
  group_count = (listed.size + half - 1) / half
  if scratch.distances.size < group_count * width {
    scratch.distances.grow_to(group_count * width, [zeros; half])
  }

  edit strips = scratch.strips[..width]
  edit nearest = scratch.nearest[..width]
  edit distances = scratch.distances[..]
  for edit least in nearest { least = [F32.infinity(); lanes] }
  for group in 0..group_count {
    // The last group is filled out with copies of its last row.
    var starts = [0; half]
    for k in 0..half {
      starts[k] = listed[min(group * half + k, listed.size - 1)] * width
    }

    measure(
      rows,
      starts,
      state,
      edit strips,
      edit nearest,
      edit distances[group * width..][..width],
    )
  }

  for at in 0..width {
    least = nearest[at]
    slope = vectors.of(lane => 1.0 / (bandwidth * (least[lane] + F32(sensor_count))))

    // Every sixteenth row of the memory goes into the same sum.
    var weights = [zeros; lanes], sums = [zeros; lanes]
    for group in 0..group_count {
      tile = distances[group * width + at]
      for k, row in listed[group * half..].first_items(half) {
        weight = weight_at(tile[k], least, slope)
        values = rows[row * width + at]
        weights[row % 16] = plus(weights[row % 16], weight)
        sums[row % 16] = plus(sums[row % 16], times(weight, values))
      }
    }

    (sum, weight) = (total(sums), total(weights))
    unfold(vectors.of(lane => sum[lane] / weight[lane]), at, edit predicted)
  }
}

// Finds each sensor's distance from the eight rows that begin at `starts`.
inline fn measure(
  rows: [Vector],
  starts: [Int; half],
  state: [Target],
  edit strips: [Strip],
  edit nearest: [Vector],
  edit distances: [Tile],
) {
  require strips.size == state.size, nearest.size == state.size, distances.size == state.size

  // Sweep in from both ends of the rows.
  var sums = zeros
  for at, target in state {
    var squares = [zeros; half]
    for k in 0..half {
      squares[k] = target.squared_differences(rows[starts[k] + at])
    }

    columns = transposed(squares)
    for k in 0..half {
      strips[at].squares[k] = columns[k]
      strips[at].outer_sums[k] = sums
      sums = plus(sums, columns[k])
    }
  }

  // The two sums cross in the middle, and carry on out to the other end.
  var inner = vectors.of(lane => sums[(lane + half) % lanes])
  for at in reverse 0..state.size {
    var columns = [zeros; half]
    for k in reverse 0..half {
      columns[k] = plus(strips[at].outer_sums[k], inner)
      inner = plus(inner, strips[at].squares[k])
    }

    tile = transposed(columns)
    var least = nearest[at]
    for k in 0..half {
      distances[at][k] = tile[k]
      least = least_of(tile[k], least)
    }

    nearest[at] = least
  }
}

// Transposes the lower halves of the vectors, and the upper halves too.
inline fn transposed(tile: Tile) -> Tile {
  var turned = [zeros; half]
  for k in 0..half {
    for lane in 0..lanes { turned[k][lane] = tile[lane % half][lane / half * half + k] }
  }

  turned
}

// The weight (1 - x)^4 is shaped much like a Gaussian's, but needs no exponential and reaches zero.
// The nearest row's is 1, so the weights never add up to nothing.
inline fn weight_at(distance: Vector, nearest: Vector, slope: Vector) -> Vector {
  vectors.of(lane => {
    similarity = greater(1.0 - (distance[lane] - nearest[lane]) * slope[lane], 0.0)
    squared = similarity * similarity
    squared * squared
  })
}

inline fn total(parts: [Vector; lanes]) -> Vector {
  var halves = [zeros; half]
  for k in 0..half { halves[k] = plus(parts[k], parts[k + half]) }
  even = plus(plus(halves[0], halves[4]), plus(halves[2], halves[6]))
  odd = plus(plus(halves[1], halves[5]), plus(halves[3], halves[7]))
  plus(even, odd)
}
