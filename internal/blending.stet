// Predicts each sensor as a blend of some rows, weighted by how well the other sensors match.
//
// It would be less work to sum a row's squared differences and subtract each sensor's own, but
// rounding would then leave a trace of that term. So a sensor's distance is made only of the sums
// on either side of it, and each of those is added up in order, from its end of the row.
//
// To run both sums at once, a row is *folded* in the middle. The lower half of each vector goes
// forward from the first sensor, and the upper half goes backward from the last.
import ./vectors { Vector, greater, item, lanes, least_of, plus, times, vector_in, zeros }

const half = lanes / 2

// A row has no weight once its squared distance exceeds the nearest row's by this many times the
// sum of that distance and the number of sensors. The blend therefore widens where rows are sparse.
// Of 1, 2, 4, 8 and 16, this did best overall on simulated machines with 4 to 200 sensors.
const bandwidth: F32 = 4.0

// No row beyond this squared distance has any weight, if some row is as near as `nearest`.
pub inline fn cutoff(nearest: F32, sensor_count: Size) -> F32 {
  nearest + bandwidth * (nearest + F32(sensor_count))
}

// One vector of each of eight rows, or once it's transposed, sixteen sensors of eight rows.
type Tile = [Vector; half]

// The sensor that's in one lane of a folded row of `width` vectors.
pub spec fn sensor_at(at: Int, lane: Int, width: Int) -> Int {
  if lane < half { at * half + lane } else { width * lanes - 1 - at * half - (lane - half) }
}

// Says that this is one vector of a row of `width` vectors, as it is when folded.
pub spec fn is_fold(vector: Vector, values: [F32], at: Int, width: Int) -> Bool {
  every lane in 0..lanes {
    identical(vector[lane], item(values, sensor_at(at, lane, width)))
  }
}

// Says that `rows` has all the points, folded, one after another.
pub spec fn are_folded(rows: [Vector], points: [List<F32>], width: Int) -> Bool {
  rows.size == points.size * width and every row, point in points {
    every at in 0..width { is_fold(vector_in(rows, row, at, width), point, at, width) }
  }
}

// Returns one vector of a row that's been padded to whole vectors, as it is when folded.
pub inline fn folded(values: [F32], at: Size) -> Vector {
  claim if values.size % lanes == 0 { is_fold(result, values, at, values.size / lanes) }

  (front, back) = (values[at * half..][..half], values[values.size - (at + 1) * half..][..half])
  vectors.of(lane => if lane < half { front[lane] } else { back[lanes - 1 - lane] })
}

// Returns the vector and the lane that a sensor has, in a folded row of `width` vectors.
pub inline fn folded_position(sensor: Size, width: Size) -> (Size, Size) {
  from_end = width * lanes - 1 - sensor
  if sensor < from_end {
    (sensor / half, sensor % half)
  } else {
    (from_end / half, half + from_end % half)
  }
}

inline fn unfold(vector: Vector, at: Size, edit values: [F32]) {
  edit front = values[at * half..][..half]
  for lane in 0..half { front[lane] = vector[lane] }
  edit back = values[values.size - (at + 1) * half..][..half]
  for lane in 0..half { back[lane] = vector[lanes - 1 - lane] }
}

// Sixteen sensors of a folded state. Both of these are 0 for a sensor that isn't compared, and
// otherwise `is_compared` is 1.
pub data Target { values: Vector, is_compared: Vector }

// Says that one lane of a target stands for this value.
pub spec fn Target.holds(self, lane: Int, value: F32) -> Bool {
  require 0 <= lane < lanes

  identical(@values[lane], if value.is_nan() { 0.0 } else { value })
    and identical(@is_compared[lane], if value.is_nan() { 0.0 } else { 1.0 })
}

// Says that the targets are these values, folded.
pub spec fn are_targets(state: [Target], values: [F32]) -> Bool {
  values.size == state.size * lanes and every at, target in state {
    every lane in 0..lanes {
      target.holds(lane, item(values, sensor_at(at, lane, state.size)))
    }
  }
}

// A value that's NaN isn't compared.
pub inline fn Target.of(values: Vector) -> Target {
  claim every lane in 0..lanes { result.holds(lane, values[lane]) }

  Target {
    values: vectors.of(lane => if values[lane] == values[lane] { values[lane] } else { 0.0 }),
    is_compared: vectors.of(lane => if values[lane] == values[lane] { 1.0 } else { 0.0 }),
  }
}

// These are 0 for a sensor that isn't compared.
pub inline fn Target.differences(self, row: Vector) -> Vector {
  vectors.of(lane => row[lane].mul_add(@is_compared[lane], -@values[lane]))
}

pub inline fn Target.squared_differences(self, row: Vector) -> Vector {
  differences = @differences(row)
  times(differences, differences)
}

// Rows are measured in groups of eight, and this is sixteen sensors of a group. The tile has their
// squared differences, and later their distances.
type Strip {
  tile: Tile,
  // The sums over the sensors between these and the ends of the rows.
  outer_sums: Vector,
}

pub type Scratch {
  // Where each listed row begins. The last group is filled out with copies of the last row.
  starts: List<Size> = [],
  // Each group's sums so far.
  sums: List<Vector> = [],
  strips: List<Strip> = [],
}

pub fn Scratch.new() -> Scratch { Scratch {} }

// About how many vector instructions it takes to blend this many rows.
pub fn cost(row_count: Size, width: Size) -> Size { width * (23 * row_count + 100) }

// Blends the rows that are listed, in rising order. `rows` has them all, folded, one after another.
// A row that would have no weight can be left off the list without changing a bit.
pub simd fn blend(
  rows: [Vector],
  listed: [Size],
  state: [Target],
  sensor_count: Size,
  edit scratch: Scratch,
  edit predicted: [F32],
) {
  require listed.size > 0, predicted.size == state.size * lanes

  width = state.size
  group_count = (listed.size + half - 1) / half
  if scratch.sums.size < group_count {
    scratch.starts.grow_to(group_count * half, 0)
    scratch.sums.grow_to(group_count, zeros)
    scratch.strips.grow_to(group_count * width, Strip { tile: [zeros; half], outer_sums: zeros })
  }

  edit starts = scratch.starts[..group_count * half]
  edit sums = scratch.sums[..group_count]
  edit strips = scratch.strips[..]
  for edit start in starts[starts.size - half..] { start = listed[listed.size - 1] * width }
  for at, row in listed { starts[at] = row * width }
  for edit sum in sums { sum = zeros }
  for at, target in state {
    sweep_in(rows[at..], starts, target, edit sums, edit strips.chunk(at, group_count))
  }

  // The two sums cross in the middle, and carry on out to the other end.
  for edit sum in sums { sum = swapped_halves(sum) }
  for at in reverse 0..width {
    edit part = strips.chunk(at, group_count)
    nearest = sweep_out(edit sums, edit part)
    mean = weighted_mean(rows[at..], listed, starts, part, nearest, sensor_count)
    unfold(mean, at, edit predicted)
  }
}

inline fn swapped_halves(vector: Vector) -> Vector {
  vectors.of(lane => vector[(lane + half) % lanes])
}

// Moves each group's sums in from the ends of its rows, by one vector.
inline fn sweep_in(
  rows: [Vector],
  starts: [Size],
  target: Target,
  edit groups: [Vector],
  edit strips: [Strip],
) {
  require strips.size == groups.size

  for number, edit group in groups {
    var squares = [zeros; half], sums = group
    for k, start in starts.chunk(number, half) {
      squares[k] = target.squared_differences(rows[start])
    }

    columns = transposed(squares)
    strips[number].outer_sums = sums
    for k in 0..half {
      strips[number].tile[k] = columns[k]
      sums = plus(sums, columns[k])
    }

    group = sums
  }
}

// Moves the sums back out by one vector, which completes those sensors' distances from each row.
// Returns the least of them.
inline fn sweep_out(edit groups: [Vector], edit strips: [Strip]) -> Vector {
  require strips.size == groups.size

  var nearest = vectors.all(F32.infinity())
  for number, edit strip in strips {
    var columns = [strip.outer_sums; half], sums = groups[number]
    for k in 1..half { columns[k] = plus(columns[k - 1], strip.tile[k - 1]) }
    for k in reverse 0..half {
      columns[k] = plus(columns[k], sums)
      sums = plus(sums, strip.tile[k])
    }

    groups[number] = sums
    distances = transposed(columns)
    var least = distances[0]
    for k in 1..half { least = least_of(distances[k], least) }
    for k in 0..half { strip.tile[k] = distances[k] }
    nearest = least_of(least, nearest)
  }

  nearest
}

inline fn weighted_mean(
  rows: [Vector],
  listed: [Size],
  starts: [Size],
  strips: [Strip],
  nearest: Vector,
  sensor_count: Size,
) -> Vector {
  require starts.size == strips.size * half

  slope = vectors.of(lane => slope_for(nearest[lane], sensor_count))

  // Every sixteenth row of the memory goes into the same sum.
  var weights = [zeros; lanes], sums = [zeros; lanes]
  for number, strip in strips {
    for k, row in listed[number * half..].first_items(half) {
      weight = weight_at(strip.tile[k], nearest, slope)
      weights[row % 16] = plus(weights[row % 16], weight)
      sums[row % 16] = plus(sums[row % 16], times(weight, rows[starts[number * half + k]]))
    }
  }

  (sum, weight) = (total(sums), total(weights))
  vectors.of(lane => sum[lane] / weight[lane])
}

// Transposes the lower halves of the vectors, and the upper halves too.
inline fn transposed(tile: Tile) -> Tile {
  var turned = [zeros; half]
  for k in 0..half {
    for lane in 0..lanes { turned[k][lane] = tile[lane % half][lane / half * half + k] }
  }

  turned
}

// How fast similarity falls with squared distance, beyond the nearest row.
pub inline fn slope_for(nearest: F32, sensor_count: Size) -> F32 {
  1.0 / (bandwidth * (nearest + F32(sensor_count)))
}

// The weight (1 - x)^4 is shaped much like a Gaussian's, but needs no exponential and reaches zero.
// The nearest row's is 1, so the weights never add up to nothing.
pub inline fn weight_at(distance: Vector, nearest: Vector, slope: Vector) -> Vector {
  vectors.of(lane => {
    similarity = greater(1.0 - (distance[lane] - nearest[lane]) * slope[lane], 0.0)
    squared = similarity * similarity
    squared * squared
  })
}

inline fn total(parts: [Vector; lanes]) -> Vector {
  var halves = [zeros; half]
  for k in 0..half { halves[k] = plus(parts[k], parts[k + half]) }
  even = plus(plus(halves[0], halves[4]), plus(halves[2], halves[6]))
  odd = plus(plus(halves[1], halves[5]), plus(halves[3], halves[7]))
  plus(even, odd)
}
