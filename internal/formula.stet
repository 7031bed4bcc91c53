// What a blend is, down to the order of each sum. None of this is compiled: both ways of blending
// are proved to give these bits. A `point` is a trusted state in the memory's units, and `values`
// is a state that's padded to whole vectors.
part proofs/formula

import ./vectors { item, lanes }

// No value is larger than this in the memory's units. A sensor's trusted range is at most 2,000 of
// its units, as Sensor's `where` says, and a value is compared only if it's within one more range
// of that. The proofs allow three ranges, and half as much again for rounding. The size matters
// little, so long as sums of squares stay far from overflowing.
pub const largest_value: F32 = 9000.0

// One sensor's prediction.
pub spec fn blend_at(points: [List<F32>], values: [F32], sensor: Int, sensor_count: Size) -> F32 {
  weights = weights_at(points, values, sensor, sensor_count)
  total(weighted(weights, points, sensor)) / total(weights)
}

pub spec fn weights_at(
  points: [List<F32>],
  values: [F32],
  sensor: Int,
  sensor_count: Size,
) -> [F32] {
  claim result.size == points.size

  all = distances(points, values, sensor)
  all.map(found => weight(found, least(all), sensor_count))
}

pub spec fn weighted(weights: [F32], points: [List<F32>], sensor: Int) -> [F32] {
  claim result.size == points.size

  range_list(0, points.size).map(row => item(weights, row) * item(points[row], sensor))
}

pub spec fn weight(distance: F32, nearest: F32, sensor_count: Size) -> F32 {
  sloped(distance, nearest, 1.0 / (4.0 * (nearest + F32(sensor_count))))
}

pub spec fn sloped(distance: F32, nearest: F32, slope: F32) -> F32 {
  falling = 1.0 - (distance - nearest) * slope
  similarity = if falling > 0.0 { falling } else { 0.0 }
  (similarity * similarity) * (similarity * similarity)
}

pub spec fn least(distances: [F32]) -> F32 {
  last = distances.last() else return F32.infinity()
  others = least(distances[..distances.size - 1])
  if last < others { last } else { others }
}

pub spec fn distances(points: [List<F32>], values: [F32], sensor: Int) -> [F32] {
  claim result.size == points.size

  points.map(point => distance(point, values, sensor))
}

// The squared distance over the sensors on either side of this one.
pub spec fn distance(point: [F32], values: [F32], sensor: Int) -> F32 {
  swept(point, values, false, sensor) + swept(point, values, true, values.size - 1 - sensor)
}

// Adds up `count` squared differences, from the first sensor or else from the last.
pub spec fn swept(point: [F32], values: [F32], is_backward: Bool, count: Int) -> F32 {
  if count <= 0 { return 0.0 }
  sensor = if is_backward { values.size - count } else { count - 1 }
  swept(point, values, is_backward, count - 1) + square(item(point, sensor), item(values, sensor))
}

// A value that's NaN isn't compared.
pub spec fn square(stored: F32, value: F32) -> F32 {
  difference = stored.mul_add(1.0, -value)
  if value.is_nan() { 0.0 } else { difference * difference }
}

// Every sixteenth term goes into the same sum, and then those are added in pairs.
pub spec fn total(terms: [F32]) -> F32 {
  (quarter(terms, 0) + quarter(terms, 2)) + (quarter(terms, 1) + quarter(terms, 3))
}

spec fn quarter(terms: [F32], lane: Int) -> F32 {
  count = (terms.size + lanes - 1) / lanes
  (lane_sum(terms, lane, count) + lane_sum(terms, lane + 8, count))
    + (lane_sum(terms, lane + 4, count) + lane_sum(terms, lane + 12, count))
}

pub spec fn lane_sum(terms: [F32], lane: Int, count: Int) -> F32 {
  if count <= 0 { return 0.0 }
  lane_sum(terms, lane, count - 1) + item(terms, (count - 1) * lanes + lane)
}

// Says that no number is anywhere near overflowing, as holds of all that a model scales.
pub spec fn is_tame(point: [F32], values: [F32]) -> Bool {
  (every stored in point { stored.abs() <= largest_value })
    and every value in values { value.is_nan() or value.abs() <= largest_value }
}

// Says that a number is finite, and isn't negative or -0, so adding 0 to it changes no bit.
pub spec fn is_length(x: F32) -> Bool { 0.0 <= x <= 1e31 and not identical(x, -0.0) }

pub spec fn are_tame(points: [List<F32>], values: [F32]) -> Bool {
  points.size > 0 and every point in points { is_tame(point, values) }
}

// Says that these are rows of the memory, in rising order.
pub spec fn are_rising(listed: [Size], row_count: Int) -> Bool {
  every slot, row in listed {
    row < row_count and every earlier in 0..slot { listed[earlier] < row }
  }
}

// Says that every row which has some weight for this sensor is listed.
pub spec fn has_all_weight(
  listed: [Size],
  points: [List<F32>],
  values: [F32],
  sensor: Int,
  sensor_count: Size,
) -> Bool {
  every row, found in weights_at(points, values, sensor, sensor_count) {
    found == 0.0 or is_listed(listed, row)
  }
}

pub spec fn is_listed(listed: [Size], row: Int) -> Bool {
  any each in listed { each == row }
}
