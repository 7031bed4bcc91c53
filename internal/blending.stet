// Predicts each sensor as a blend of some rows, weighted by how well the other sensors match.
//
// It would be less work to sum a row's squared differences and subtract each sensor's own, but
// rounding would then leave a trace of that term. So a sensor's distance is made only of the sums
// on either side of it, and each of those is added up in order, from its end of the row.
//
// To run both sums at once, a row is *folded* in the middle. The lower half of each vector goes
// forward from the first sensor, and the upper half goes backward from the last.
part proofs/blending

import ./formula
import ./vectors { Vector, greater, item, lanes, least_of, part, plus, times, vector_in, zeros }

const half = lanes / 2

// A row has no weight once its squared distance exceeds the nearest row's by this many times the
// sum of that distance and the number of sensors. The blend therefore widens where rows are sparse.
// Of 1, 2, 4, 8 and 16, this did best overall on simulated machines with 4 to 200 sensors.
const bandwidth: F32 = 4.0

// No row beyond this squared distance has any weight, if some row is as near as `nearest`.
pub inline fn cutoff(nearest: F32, sensor_count: Size) -> F32 {
  nearest + bandwidth * (nearest + F32(sensor_count))
}

// One vector of each of eight rows, or once it's transposed, sixteen sensors of eight rows.
type Tile = [Vector; half]

// The sensor that's in one lane of a folded row of `width` vectors.
pub spec fn sensor_at(at: Int, lane: Int, width: Int) -> Int {
  if lane < half { at * half + lane } else { width * lanes - 1 - at * half - (lane - half) }
}

// Says that a sensor is in none of the first `count` vectors of a folded row.
pub spec fn is_inside(sensor: Int, count: Int, width: Int) -> Bool {
  count * half <= sensor < width * lanes - count * half
}

// Says that this is one vector of a row of `width` vectors, as it is when folded.
pub spec fn is_fold(vector: Vector, values: [F32], at: Int, width: Int) -> Bool {
  every lane in 0..lanes {
    identical(vector[lane], item(values, sensor_at(at, lane, width)))
  }
}

// Says that `rows` has all the points, folded, one after another.
pub spec fn are_folded(rows: [Vector], points: [List<F32>], width: Int) -> Bool {
  rows.size == points.size * width and every row, point in points {
    every at in 0..width { is_fold(vector_in(rows, row, at, width), point, at, width) }
  }
}

// Returns one vector of a row that's been padded to whole vectors, as it is when folded.
pub inline fn folded(values: [F32], at: Size) -> Vector {
  claim if values.size % lanes == 0 { is_fold(result, values, at, values.size / lanes) }

  (front, back) = (values[at * half..][..half], values[values.size - (at + 1) * half..][..half])
  vectors.of(lane => if lane < half { front[lane] } else { back[lanes - 1 - lane] })
}

// Returns the vector and the lane that a sensor has, in a folded row of `width` vectors.
pub inline fn folded_position(sensor: Size, width: Size) -> (Size, Size) {
  from_end = width * lanes - 1 - sensor
  if sensor < from_end {
    (sensor / half, sensor % half)
  } else {
    (from_end / half, half + from_end % half)
  }
}

inline fn unfold(vector: Vector, at: Size, edit values: [F32]) {
  claim is_unfolded(values, old values, vector, at)

  edit front = values[at * half..][..half]
  for lane in 0..half { front[lane] = vector[lane] }
  edit back = values[values.size - (at + 1) * half..][..half]
  for lane in 0..half { back[lane] = vector[lanes - 1 - lane] }
}

// Sixteen sensors of a folded state. Both of these are 0 for a sensor that isn't compared, and
// otherwise `is_compared` is 1.
pub data Target { values: Vector, is_compared: Vector }

// Says that one lane of a target stands for this value.
pub spec fn Target.holds(self, lane: Int, value: F32) -> Bool {
  require 0 <= lane < lanes

  identical(@values[lane], if value.is_nan() { 0.0 } else { value })
    and identical(@is_compared[lane], if value.is_nan() { 0.0 } else { 1.0 })
}

// Says that the targets are these values, folded.
pub spec fn are_targets(state: [Target], values: [F32]) -> Bool {
  values.size == state.size * lanes and every at, target in state {
    every lane in 0..lanes {
      target.holds(lane, item(values, sensor_at(at, lane, state.size)))
    }
  }
}

// A value that's NaN isn't compared.
pub inline fn Target.of(values: Vector) -> Target {
  claim every lane in 0..lanes { result.holds(lane, values[lane]) }

  Target {
    values: vectors.of(lane => if values[lane] == values[lane] { values[lane] } else { 0.0 }),
    is_compared: vectors.of(lane => if values[lane] == values[lane] { 1.0 } else { 0.0 }),
  }
}

// These are 0 for a sensor that isn't compared.
pub inline fn Target.differences(self, row: Vector) -> Vector {
  vectors.of(lane => row[lane].mul_add(@is_compared[lane], -@values[lane]))
}

pub inline fn Target.squared_differences(self, row: Vector) -> Vector {
  claim every lane in 0..lanes { identical(result[lane], @square(row, lane)) }

  differences = @differences(row)
  times(differences, differences)
}

// Rows are measured in groups of eight, and this is sixteen sensors of a group. The tile has their
// squared differences, and later their distances.
type Strip {
  tile: Tile,
  // The sums over the sensors between these and the ends of the rows.
  outer_sums: Vector,
}

pub type Scratch {
  // Where each listed row begins. The last group is filled out with copies of the last row.
  starts: List<Size> = [],
  // Each group's sums so far.
  sums: List<Vector> = [],
  strips: List<Strip> = [],
}

pub fn Scratch.new() -> Scratch { Scratch {} }

// About how many vector instructions it takes to blend this many rows.
pub fn cost(row_count: Size, width: Size) -> Size { width * (23 * row_count + 100) }

// Blends the rows that are listed, in rising order. `rows` has them all, folded, one after another.
// A row that would have no weight can be left off the list without changing a bit.
pub simd fn blend(
  rows: [Vector],
  listed: [Size],
  state: [Target],
  sensor_count: Size,
  edit scratch: Scratch,
  edit predicted: [F32],
  given: ProofOnly<Given>,
) {
  require listed.size > 0, predicted.size == state.size * lanes

  spec is_covered = given.is_sound()
    and given.listed == listed
    and sensor_count > 0
    and are_folded(rows, given.points, state.size)
    and are_targets(state, given.values)

  claim if is_covered {
    every sensor, value in predicted { given.is_blend(value, sensor, sensor_count) }
  }

  width = state.size
  group_count = (listed.size + half - 1) / half
  if scratch.sums.size < group_count {
    scratch.starts.grow_to(group_count * half, 0)
    scratch.sums.grow_to(group_count, zeros)
    scratch.strips.grow_to(group_count * width, Strip { tile: [zeros; half], outer_sums: zeros })
  }

  edit starts = scratch.starts[..group_count * half]
  edit sums = scratch.sums[..group_count]
  edit strips = scratch.strips[..]
  find_starts(listed, width, edit starts)
  for edit sum in sums { sum = zeros }
  prove if is_covered {
    given.width() == width and every slot, start in starts { start == given.row(slot) * width }
  }

  for at, target in state {
    invariant if is_covered {
      (every group, sum in sums { given.has_sums(sum, group, false, at * half) })
        and every done in 0..at {
          given.has_strips(part(strips, done, group_count), group_count, done)
        }
    }

    proof if is_covered { rows_are_found(given, rows, starts, at) }
    sweep_in(
      rows[at..],
      starts,
      target,
      edit sums,
      edit strips.chunk(at, group_count),
      given,
      proof_only(at),
    )
  }

  // The two sums cross in the middle, and carry on out to the other end.
  cross(edit sums, given)
  for at in reverse 0..width {
    invariant if is_covered {
      (every group, sum in sums {
        given.has_sums(sum, group, true, given.values.size - at * half)
      })
        and (every left in 0..at {
          given.has_strips(part(strips, left, group_count), group_count, left)
        })
        and given.has_blends(predicted, at, sensor_count)
    }

    spec earlier = strips
    proof if is_covered { rows_are_found(given, rows, starts, at) }
    edit these = strips.chunk(at, group_count)
    prove identical(these, part(earlier, at, group_count))
    nearest = sweep_out(edit sums, edit these, given, proof_only(at))
    mean =
      weighted_mean(rows[at..], listed, starts, these, nearest, sensor_count, given, proof_only(at))
    unfold(mean, at, edit predicted)
    proof vectors.other_parts_are_kept(earlier, strips, at, group_count)
  }
}

inline fn find_starts(listed: [Size], width: Size, edit starts: [Size]) {
  claim if listed.size > starts.size - half {
    every slot, start in starts { start == listed[min(slot, listed.size - 1)] * width }
  }

  for edit start in starts[starts.size - half..] { start = listed[listed.size - 1] * width }
  for at, row in listed { starts[at] = row * width }
}

inline fn cross(edit groups: [Vector], given: ProofOnly<Given>) {
  claim every group, sums in groups {
    if given.has_sums((old groups)[group], group, false, given.width() * half) {
      given.has_sums(sums, group, true, given.width() * half)
    }
  }

  for edit sums in groups { sums = swapped_halves(sums) }
}

inline fn swapped_halves(vector: Vector) -> Vector {
  claim every lane in 0..lanes { identical(result[lane], vector[(lane + half) % lanes]) }

  vectors.of(lane => vector[(lane + half) % lanes])
}

// Moves each group's sums in from the ends of its rows, by one vector.
inline fn sweep_in(
  rows: [Vector],
  starts: [Size],
  target: Target,
  edit groups: [Vector],
  edit strips: [Strip],
  given: ProofOnly<Given>,
  at: ProofOnly<Int>,
) {
  require strips.size == groups.size

  spec is_covered = given.is_sound()
    and 0 <= at < given.width()
    and given.has_rows(rows, starts, at)
    and given.has_target(target, at)
    and every group, sums in old groups { given.has_sums(sums, group, false, at * half) }

  claim if is_covered {
    every group, sums in groups { given.has_sums(sums, group, false, (at + 1) * half) }
  }

  claim if is_covered { given.has_strips(strips, groups.size, at) }

  for number in 0..groups.size {
    invariant if is_covered {
      (every group, sums in groups {
        given.has_sums(sums, group, false, (at + Int(group < number)) * half)
      }) and every group in 0..number { given.has_strip(strips[group], group, at) }
    }

    columns = transposed(squares_of(rows, starts.chunk(number, half), target))
    proof if is_covered {
      squares_are_found(given, columns, rows, starts, target, number, at)
    }

    groups[number] = strips[number].take_in(columns, groups[number], given, proof_only(number), at)
  }
}

inline fn squares_of(rows: [Vector], starts: [Size], target: Target) -> Tile {
  require starts.size == half

  claim every k in 0..half {
    starts[k] < rows.size and every lane in 0..lanes {
      identical(result[k][lane], target.square(rows[starts[k]], lane))
    }
  }

  var squares = [zeros; half]
  for k, start in starts { squares[k] = target.squared_differences(rows[start]) }
  squares
}

// Keeps one group's squares, and returns its sums with those added.
inline fn Strip.take_in(
  edit self,
  columns: Tile,
  outer_sums: Vector,
  given: ProofOnly<Given>,
  group: ProofOnly<Int>,
  at: ProofOnly<Int>,
) -> Vector {
  spec is_covered = 0 <= at < given.width()
    and given.has_sums(outer_sums, group, false, at * half)
    and every k in 0..half { given.has_squares(columns[k], group, at * half + k) }

  claim if is_covered {
    given.has_strip(self, group, at) and given.has_sums(result, group, false, (at + 1) * half)
  }

  var sums = outer_sums
  @outer_sums = sums
  for k in 0..half {
    invariant if is_covered { given.has_sums(sums, group, false, at * half + k) }

    @tile[k] = columns[k]
    sums = plus(sums, columns[k])
  }

  sums
}

// Moves the sums back out by one vector, which completes those sensors' distances from each row.
// Returns the least of them.
inline fn sweep_out(
  edit groups: [Vector],
  edit strips: [Strip],
  given: ProofOnly<Given>,
  at: ProofOnly<Int>,
) -> Vector {
  require strips.size == groups.size

  spec is_covered = given.is_sound()
    and 0 <= at < given.width()
    and given.has_strips(old strips, (old groups).size, at)
    and every group, sums in old groups {
      given.has_sums(sums, group, true, given.values.size - (at + 1) * half)
    }

  claim if is_covered {
    every group, sums in groups {
      given.has_sums(sums, group, true, given.values.size - at * half)
    }
  }

  claim if is_covered {
    every group, strip in strips { given.has_distances(strip.tile, group, at) }
  }

  claim if is_covered { given.has_nearest(result, groups.size * half, at) }

  var nearest = vectors.all(F32.infinity())
  for number in 0..strips.size {
    invariant if is_covered {
      every group, strip in strips {
        if group < number {
          given.has_distances(strip.tile, group, at)
        } else {
          given.has_strip(strip, group, at)
        }
      }
    }

    // The groups that are done have moved their sums out, and are counted in `nearest`.
    invariant if is_covered {
      given.has_nearest(nearest, number * half, at) and every group, sums in groups {
        given.has_sums(sums, group, true, given.values.size - (at + Int(group >= number)) * half)
      }
    }

    columns = strips[number].completed(edit groups[number], given, proof_only(number), at)
    distances = transposed(columns)
    least = least_in(distances)
    strips[number].set_tile(distances)
    spec earlier = nearest
    nearest = least_of(least, nearest)
    proof if is_covered {
      columns_turn(given, columns, distances, number, at)
      nearest_goes_on(given, earlier, least, nearest, distances, number, at)
    }
  }

  nearest
}

// Returns one group's distances, a sensor at a time, and moves its sums out past them.
inline fn Strip.completed(
  self,
  edit inner_sums: Vector,
  given: ProofOnly<Given>,
  group: ProofOnly<Int>,
  at: ProofOnly<Int>,
) -> Tile {
  spec is_covered = given.values.size % lanes == 0
    and 0 <= at < given.width()
    and given.has_strip(self, group, at)
    and given.has_sums(old inner_sums, group, true, given.values.size - (at + 1) * half)

  claim if is_covered {
    given.has_sums(inner_sums, group, true, given.values.size - at * half)
  }

  claim if is_covered {
    every k in 0..half { given.has_column(result[k], group, at, k) }
  }

  var columns = [@outer_sums; half], sums = inner_sums
  for k in 1..half {
    invariant if is_covered {
      every done in 0..k {
        given.has_sums(columns[done], group, false, at * half + done)
      }
    }

    columns[k] = plus(columns[k - 1], @tile[k - 1])
  }

  for k in reverse 0..half {
    invariant if is_covered {
      given.has_sums(sums, group, true, given.values.size - at * half - k)
    }

    invariant if is_covered {
      every each in 0..half {
        if each < k {
          given.has_sums(columns[each], group, false, at * half + each)
        } else {
          given.has_column(columns[each], group, at, each)
        }
      }
    }

    spec (outer, inner) = (columns[k], sums)
    columns[k] = plus(columns[k], sums)
    sums = plus(sums, @tile[k])
    proof if is_covered { sums_meet(given, outer, inner, columns[k], group, at, k) }
  }

  inner_sums = sums
  columns
}

inline fn Strip.set_tile(edit self, tile: Tile) {
  claim identical(@tile, tile)

  for k in 0..half { @tile[k] = tile[k] }
}

inline fn least_in(tile: Tile) -> Vector {
  claim is_least(result, tile, half)

  var least = tile[0]
  for k in 1..half { least = least_of(tile[k], least) }

  least
}

inline fn weighted_mean(
  rows: [Vector],
  listed: [Size],
  starts: [Size],
  strips: [Strip],
  nearest: Vector,
  sensor_count: Size,
  given: ProofOnly<Given>,
  at: ProofOnly<Int>,
) -> Vector {
  require starts.size == strips.size * half

  spec is_covered = given.is_sound()
    and given.listed == listed
    and listed.size <= starts.size
    and sensor_count > 0
    and given.has_rows(rows, starts, at)
    and given.has_nearest(nearest, starts.size, at)
    and every group, strip in strips { given.has_distances(strip.tile, group, at) }

  claim if is_covered {
    every lane in 0..lanes {
      given.is_blend(result[lane], sensor_at(at, lane, given.width()), sensor_count)
    }
  }

  slope = vectors.of(lane => slope_for(nearest[lane], sensor_count))

  // Every sixteenth row of the memory goes into the same sum.
  var weights = [zeros; lanes], sums = [zeros; lanes]
  for number, strip in strips {
    invariant if is_covered {
      given.has_gathered(weights, sums, nearest, at, sensor_count, min(number * half, listed.size))
    }

    for k, row in listed[number * half..].first_items(half) {
      invariant if is_covered {
        given.has_gathered(weights, sums, nearest, at, sensor_count, number * half + k)
      }

      spec earlier = (weights, sums)
      (weight, values) = (weight_at(strip.tile[k], nearest, slope), rows[starts[number * half + k]])
      weights[row % 16] = plus(weights[row % 16], weight)
      sums[row % 16] = plus(sums[row % 16], times(weight, values))
      proof if is_covered {
        row_is_gathered(
          given,
          earlier,
          weights,
          sums,
          weight,
          values,
          nearest,
          at,
          sensor_count,
          number * half + k,
        )
      }
    }
  }

  (sum, weight) = (total(sums), total(weights))
  proof if is_covered {
    prove every lane in 0..lanes {
      given.is_blend(sum[lane] / weight[lane], sensor_at(at, lane, given.width()), sensor_count)
    } by {
      mean_is_blend(given, weights, sums, nearest, starts.size, at, lane, sensor_count)
    }
  }

  vectors.of(lane => sum[lane] / weight[lane])
}

// Transposes the lower halves of the vectors, and the upper halves too.
inline fn transposed(tile: Tile) -> Tile {
  claim is_transposed(result, tile)

  var turned = [zeros; half]
  for k in 0..half {
    for lane in 0..lanes { turned[k][lane] = tile[lane % half][lane / half * half + k] }
  }

  turned
}

// How fast similarity falls with squared distance, beyond the nearest row.
pub inline fn slope_for(nearest: F32, sensor_count: Size) -> F32 {
  1.0 / (bandwidth * (nearest + F32(sensor_count)))
}

// The weight (1 - x)^4 is shaped much like a Gaussian's, but needs no exponential and reaches zero.
// The nearest row's is 1, so the weights never add up to nothing.
pub inline fn weight_at(distance: Vector, nearest: Vector, slope: Vector) -> Vector {
  claim every lane in 0..lanes {
    identical(result[lane], formula.sloped(distance[lane], nearest[lane], slope[lane]))
  }

  vectors.of(lane => {
    similarity = greater(1.0 - (distance[lane] - nearest[lane]) * slope[lane], 0.0)
    squared = similarity * similarity
    squared * squared
  })
}

inline fn total(parts: [Vector; lanes]) -> Vector {
  claim every lane in 0..lanes { identical(result[lane], total_at(parts, lane)) }

  var halves = [zeros; half]
  for k in 0..half { halves[k] = plus(parts[k], parts[k + half]) }
  even = plus(plus(halves[0], halves[4]), plus(halves[2], halves[6]))
  odd = plus(plus(halves[1], halves[5]), plus(halves[3], halves[7]))
  plus(even, odd)
}
