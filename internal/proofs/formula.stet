// Why the formula ignores a sensor's own value, and what both ways of blending need to know of it.
part of formula

// A sensor's own value has no part in its blend.
pub proof fn own_value_is_ignored(
  points: [List<F32>],
  a: [F32],
  b: [F32],
  sensor: Int,
  sensor_count: Size,
) {
  require differ_only_at(a, b, sensor, sensor_count)
  require every point in points { point.size == sensor_count }

  claim identical(
    blend_at(points, a, sensor, sensor_count),
    blend_at(points, b, sensor, sensor_count),
  )

  prove every point in points {
    identical(distance(point, a, sensor), distance(point, b, sensor))
  } by {
    sweeps_are_alike(point, a, b, sensor, sensor_count, false, sensor)
    sweeps_are_alike(point, a, b, sensor, sensor_count, true, a.size - 1 - sensor)
  }

  prove identical(distances(points, a, sensor), distances(points, b, sensor))
}

// Padding is zero, but of either sign.
pub spec fn differ_only_at(a: [F32], b: [F32], sensor: Int, sensor_count: Int) -> Bool {
  a.size == b.size and every at, value in a {
    at == sensor
      or if at < sensor_count { identical(value, b[at]) } else { value == 0.0 and b[at] == 0.0 }
  }
}

proof fn sweeps_are_alike(
  point: [F32],
  a: [F32],
  b: [F32],
  sensor: Int,
  sensor_count: Int,
  is_backward: Bool,
  count: Int,
) {
  require differ_only_at(a, b, sensor, sensor_count), point.size == sensor_count
  require count <= if is_backward { a.size - 1 - sensor } else { sensor }

  claim identical(swept(point, a, is_backward, count), swept(point, b, is_backward, count))

  if count > 0 {
    sweeps_are_alike(point, a, b, sensor, sensor_count, is_backward, count - 1)
    at = if is_backward { a.size - count } else { count - 1 }
    if at >= sensor_count {
      zeros_have_no_square(item(a, at))
      zeros_have_no_square(item(b, at))
    }
  }
}

pub proof fn square_is_small(stored: F32, value: F32) {
  require stored.abs() <= largest_value, value.is_nan() or value.abs() <= largest_value

  claim is_length(square(stored, value)) and square(stored, value) <= 1e9
}

// However long a sum of small squares is, it stops growing once they're lost in its rounding.
pub proof fn sweep_is_length(point: [F32], values: [F32], is_backward: Bool, count: Int) {
  require is_tame(point, values)

  claim is_length(swept(point, values, is_backward, count))
  claim swept(point, values, is_backward, count) <= 1e30

  if count > 0 {
    sweep_is_length(point, values, is_backward, count - 1)
    sensor = if is_backward { values.size - count } else { count - 1 }
    square_is_small(item(point, sensor), item(values, sensor))
    small_is_lost(
      swept(point, values, is_backward, count - 1),
      square(item(point, sensor), item(values, sensor)),
    )
  }
}

proof fn small_is_lost(sum: F32, small: F32) {
  require 0.0 <= sum <= 1e30, 0.0 <= small <= 1e9

  claim sum + small <= 1e30
}

pub proof fn distance_is_length(point: [F32], values: [F32], sensor: Int) {
  require is_tame(point, values)

  claim is_length(distance(point, values, sensor))

  sweep_is_length(point, values, false, sensor)
  sweep_is_length(point, values, true, values.size - 1 - sensor)
}

// The least distance doesn't depend on the order in which they're compared.
pub proof fn least_is_unique(all: [F32], found: F32) {
  require every each in all { is_length(each) and found <= each }
  require any each in all { identical(each, found) }

  claim identical(least(all), found)
}

pub proof fn least_is_one(all: [F32]) {
  require every each in all { is_length(each) }

  claim every each in all { least(all) <= each }
  claim if all.size > 0 {
    any each in all { identical(each, least(all)) }
  }

  if all.size > 0 { least_is_one(all[..all.size - 1]) }
}

pub proof fn far_has_no_weight(nearest: F32, sensor_count: Size) {
  require is_length(nearest)

  claim identical(weight(F32.infinity(), nearest, sensor_count), 0.0)

  prove F32(sensor_count) >= 0.0

  slope = 1.0 / (4.0 * (nearest + F32(sensor_count)))
  falling = 1.0 - (F32.infinity() - nearest) * slope
  similarity = if falling > 0.0 { falling } else { 0.0 }
  zero_squared(similarity)
}

pub proof fn zero_squared(x: F32) {
  require x == 0.0

  claim identical(x * x, 0.0)
}

pub proof fn zeros_have_no_square(value: F32) {
  require value == 0.0

  claim identical(square(0.0, value), 0.0)

  zero_squared(F32(0).mul_add(1.0, -value))
}

pub proof fn nearest_has_weight(nearest: F32, sensor_count: Size) {
  require is_length(nearest), sensor_count > 0

  claim weight(nearest, nearest, sensor_count) != 0.0
}
