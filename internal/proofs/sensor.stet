// The prover takes the worst case of each rounding, so these follow one operation at a time. Each
// error is measured against the sensor's trusted range.
part of sensor

// Scaling moves the edge of a sensor's reach by less than a hundred-thousandth of its range.
internal proof fn rounding_is_slight(sensor: Sensor, stored: F32, value: F32) {
  require sensor.trusted_low <= stored <= sensor.trusted_high

  claim if sensor.seems_near(stored, value) { sensor.are_within_reach(stored, value, 1e-5) }
  claim if sensor.are_within_reach(stored, value, -1e-5) { sensor.seems_near(stored, value) }

  // So no scaled value is near the limits of an F32.
  claim sensor.scale(stored).abs() <= formula.largest_value
  claim if sensor.can_compare(value) { sensor.scale(value).abs() <= formula.largest_value }

  (low, high, unit, reach) =
    (F64(sensor.trusted_low), F64(sensor.trusted_high), sensor.unit, sensor.reach)
  (s, v, range) = (F64(stored), F64(value), high - low)
  prove low.abs() <= 1e39 and high.abs() <= 1e39
  if sensor.trusted_low == sensor.trusted_high {
    prove s == low and high == low
    prove range == 0.0 and reach == 0.0
    prove s - low == 0.0
    prove sensor.scaled_reach() == 0.0 and sensor.scale(stored) == 0.0
    prove low - reach == low and high + reach == low
    prove sensor.can_compare(value) == (v == s)
    prove if v == s { v - low == 0.0 and s - v == 0.0 }
    prove if v == s { sensor.scale(value) == 0.0 }
    prove if v == s {
      sensor.scale(stored).mul_add(1.0, -sensor.scale(value)) == 0.0
    }

    prove reach + 1e-5 * range == 0.0 and reach + -1e-5 * range == 0.0
    prove if (s - v).abs() <= 0.0 { s == v }
  } else {
    prove suits(unit, range)
    offset_is_small(low, high, s, reach)
    scaling_is_close(s - low, unit, range)
    if sensor.are_within_reach(stored, value, -1e-5) {
      prove v.abs() <= 1e39
      near_is_comparable(low, high, s, v, reach)
    }

    if sensor.can_compare(value) {
      prove v.abs() <= 1e39
      offset_is_small(low, high, v, reach)
      scaling_is_close(v - low, unit, range)
      lows_cancel(low, s, v, range)
      scaled_comparison(s - low, v - low, s - v, reach, unit, range)
    }
  }
}

spec fn suits(unit: F64, range: F64) -> Bool {
  1e-50 <= unit <= 1e40 and 0.5 * unit <= range <= 2000.0 * unit and 1e-51 <= range <= 1e40
}

spec fn is_range(low: F64, high: F64) -> Bool {
  low.abs() <= 1e39
    and high.abs() <= 1e39
    and 1e-51 <= high - low
    and low.abs() <= 1e8 * (high - low)
}

proof fn near_is_comparable(low: F64, high: F64, s: F64, v: F64, reach: F64) {
  require is_range(low, high), 0.0 <= reach <= high - low, low <= s <= high, v.abs() <= 1e39
  require (s - v).abs() <= reach + -1e-5 * (high - low)

  claim low - reach <= v <= high + reach

  cases low >= 0.0, high >= 0.0, v >= s, low - reach >= 0.0, high + reach >= 0.0
}

proof fn offset_is_small(low: F64, high: F64, v: F64, reach: F64) {
  require is_range(low, high), 0.0 <= reach <= high - low, low - reach <= v <= high + reach

  claim (v - low).abs() <= 3.0 * (high - low)

  cases low >= 0.0, high >= 0.0, v >= low, low - reach >= 0.0, high + reach >= 0.0
}

proof fn lows_cancel(low: F64, s: F64, v: F64, range: F64) {
  require low.abs() <= 1e39, s.abs() <= 1e39, v.abs() <= 1e39, 1e-51 <= range <= 1e40
  require (s - low).abs() <= 3.0 * range, (v - low).abs() <= 3.0 * range, low.abs() <= 1e8 * range

  claim (((s - low) - (v - low)) - (s - v)).abs() <= 1e-6 * range

  cases s - low >= 0.0, v - low >= 0.0, s - v >= 0.0, low >= 0.0
}

// Compares two offsets from the low end, whose true difference is `gap`, in the memory's units.
proof fn scaled_comparison(x: F64, y: F64, gap: F64, reach: F64, unit: F64, range: F64) {
  require suits(unit, range), x.abs() <= 3.0 * range, y.abs() <= 3.0 * range, 0.0 <= reach <= range
  require gap.abs() <= 1e50, ((x - y) - gap).abs() <= 1e-6 * range

  spec (a, b, limit) = (F32(x / unit), F32(y / unit), F32(reach / unit))

  claim not b.is_nan()
  claim if a.mul_add(1.0, -b).abs() > limit {
    gap.abs() > reach + -1e-5 * range
  } else {
    gap.abs() <= reach + 1e-5 * range
  }

  scaling_is_close(x, unit, range)
  scaling_is_close(y, unit, range)
  scaling_is_close(reach, unit, range)
  difference_is_close(a, b, unit, range)
  difference = a.mul_add(1.0, -b)
  (back, parts) = (F64(difference) * unit, F64(a) * unit - F64(b) * unit)
  differences_are_close(x, y, F64(a) * unit, F64(b) * unit, range)
  errors_add(back, parts, x - y, gap, range)
  unscaling_keeps_order(difference, limit, unit)
  close_values_compare_alike(gap, back, reach, F64(limit) * unit, unit, range)
}

proof fn scaling_is_close(x: F64, unit: F64, range: F64) {
  require suits(unit, range), x.abs() <= 3.0 * range

  claim F32(x / unit).abs() <= formula.largest_value
  claim (F64(F32(x / unit)) * unit - x).abs() <= 2e-7 * range
  claim (F64(F32(x / unit)) * unit).abs() <= 4.0 * range
}

proof fn difference_is_close(a: F32, b: F32, unit: F64, range: F64) {
  require suits(unit, range), a.abs() <= formula.largest_value, b.abs() <= formula.largest_value
  require (F64(a) * unit).abs() <= 4.0 * range, (F64(b) * unit).abs() <= 4.0 * range

  claim a.mul_add(1.0, -b).abs() <= 20_000.0
  claim (F64(a.mul_add(1.0, -b)) * unit - (F64(a) * unit - F64(b) * unit)).abs() <= 1e-6 * range

  cases a >= b, a >= 0.0, b >= 0.0
}

proof fn differences_are_close(x: F64, y: F64, a: F64, b: F64, range: F64) {
  require 1e-51 <= range <= 1e40, x.abs() <= 3.0 * range, y.abs() <= 3.0 * range
  require a.abs() <= 1e50, (a - x).abs() <= 2e-7 * range
  require b.abs() <= 1e50, (b - y).abs() <= 2e-7 * range

  claim ((a - b) - (x - y)).abs() <= 1e-6 * range
  claim (x - y).abs() <= 7.0 * range

  cases a >= x, b >= y, a >= b, x >= y, a - b >= x - y
}

proof fn errors_add(a: F64, b: F64, c: F64, d: F64, range: F64) {
  require a.abs() <= 1e50, b.abs() <= 1e50, d.abs() <= 1e50, 1e-51 <= range <= 1e40
  require (a - b).abs() <= 1e-6 * range, (b - c).abs() <= 1e-6 * range
  require (c - d).abs() <= 1e-6 * range, c.abs() <= 7.0 * range

  claim (a - d).abs() <= 4e-6 * range

  cases a - b >= 0.0, b - c >= 0.0, c - d >= 0.0, a - d >= 0.0
}

proof fn unscaling_keeps_order(a: F32, limit: F32, unit: F64) {
  require 1e-50 <= unit <= 1e40, a.abs() <= 20_000.0, limit.abs() <= 20_000.0

  claim (F64(a) * unit).abs() <= 1e50
  claim if a.abs() <= limit { (F64(a) * unit).abs() <= F64(limit) * unit + 1e-9 * unit }
  claim if a.abs() > limit { (F64(a) * unit).abs() >= F64(limit) * unit - 1e-9 * unit }
}

proof fn close_values_compare_alike(
  gap: F64,
  near_gap: F64,
  reach: F64,
  near_reach: F64,
  unit: F64,
  range: F64,
) {
  require 1e-51 <= range <= 1e40, 0.0 <= reach <= range, 1e-50 <= unit <= 3.0 * range
  require gap.abs() <= 1e50, near_gap.abs() <= 1e50, near_reach.abs() <= 1e50
  require (near_reach - reach).abs() <= 2e-7 * range, (near_gap - gap).abs() <= 4e-6 * range

  claim if near_gap.abs() <= near_reach + 1e-9 * unit { gap.abs() <= reach + 1e-5 * range }
  claim if near_gap.abs() >= near_reach - 1e-9 * unit { gap.abs() > reach + -1e-5 * range }

  cases near_reach >= reach,
    near_gap >= gap,
    near_gap >= 0.0,
    gap >= 0.0,
    reach >= 1e-5 * range,
    near_reach >= 0.0
}
