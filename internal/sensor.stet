// What's known of one sensor from its healthy history.
part proofs/sensor

import ./formula
import ./vectors

// However well a sensor is predicted, its spread is taken to be at least this share of its range.
const least_spread = 0.001

// Before anything has been predicted, a spread is guessed to be this share of the range.
const guessed_spread = 0.03

// A sensor's reach is widened to this many spreads, so that noise alone doesn't exceed it.
const spreads_in_reach = 8.0

// The arithmetic is in F64, where no difference between two finite readings can overflow.
pub type Sensor {
  // Its lowest and highest readings in the whole history.
  pub readonly low: F32,
  pub readonly high: F32,
  // Its range in the states that are trusted, which is the one that all the judging goes by.
  internal readonly trusted_low: F32,
  internal readonly trusted_high: F32,
  // The root mean square of a healthy reading's difference from its expected value, leaving out the
  // rare ones that are far larger. Where ways of running differ much, it's that of the noisiest.
  pub readonly spread: F64,
  // How far a reading can be from a trusted state's, and still resemble it.
  pub readonly reach: F64,
  // The memory counts this sensor in these units, from `trusted_low`.
  internal unit: F64,
}
  // This is what keeps the rounding of a scaled value small beside the sensor's range.
  where low.is_finite()
    and high.is_finite()
    and trusted_low.is_finite()
    and trusted_high.is_finite()
    and low <= trusted_low
    and trusted_high <= high
    and 0.0 <= reach <= F64(trusted_high) - F64(trusted_low)
    and 1e-50 <= unit <= 1e40
    and (trusted_low == trusted_high
      or 0.5 * unit <= F64(trusted_high) - F64(trusted_low) <= 2000.0 * unit)
    and (trusted_low == trusted_high
      or F64(trusted_low).abs() <= 1e8 * (F64(trusted_high) - F64(trusted_low)))

// Makes a first guess at a sensor from its range, all of which is trusted.
internal fn Sensor.new(low: F32, high: F32) -> Sensor {
  range = F64(high) - F64(low)
  spread = guessed_spread * range
  Sensor {
    low,
    high,
    trusted_low: low,
    trusted_high: high,
    spread,
    reach: range,
    unit: unit_for(spread),
  }
}

// Takes in the whole history's extremes, which may be in states that aren't trusted.
internal fn Sensor.with_extremes(self, low: F32, high: F32) -> Sensor {
  Sensor { ..self, low, high }
}

internal fn Sensor.trusted_range(self) -> F64 { F64(@trusted_high) - F64(@trusted_low) }

internal fn Sensor.is_in_trusted_range(self, value: F32) -> Bool {
  @trusted_low <= value <= @trusted_high
}

internal fn Sensor.spread_for(self, measured: F64) -> F64 {
  max(measured, least_spread * @trusted_range())
}

// Takes in a spread that was measured. `reach` is a share of the trusted range.
internal fn Sensor.calibrated(self, spread: F64, reach: F64) -> Sensor {
  require 0.0 < reach <= 1.0

  claim result.has_reach_of(reach)

  Sensor {
    ..self,
    spread: @spread_for(spread),
    reach: min(max(reach * @trusted_range(), spreads_in_reach * spread), @trusted_range()),
  }
}

// Counts the sensor in these units, or the nearest that suit its range.
internal fn Sensor.counted_in(self, unit: F64) -> Sensor {
  Sensor { ..self, unit: unit_for(min(@spread_for(unit), @trusted_range())) }
}

// Counts the sensor in spreads, so that one that's mostly noise has little say in what's similar.
internal fn Sensor.counted_in_spreads(self) -> Sensor { @counted_in(@spread) }

// Guesses the unit from how far the sensor moves in one way of running, and not from its range.
internal fn Sensor.counted_in_span(self, span: F64) -> Sensor { @counted_in(guessed_spread * span) }

// Counts the sensor in whole ranges, so that the memory's rows hardly differ in it.
internal fn Sensor.counted_in_ranges(self) -> Sensor { @counted_in(@trusted_range()) }

// Takes a spread that was measured with fewer sensors. The reach stays as it is.
internal fn Sensor.widened(self, spread: F64) -> Sensor {
  Sensor { ..self, spread: max(@spread, spread) }
}

// A sensor that never moved has no spread, and is 0 in every row whatever its unit.
fn unit_for(spread: F64) -> F64 {
  if spread > 0.0 { spread } else { 1.0 }
}

internal fn Sensor.scale(self, value: F32) -> F32 { F32((F64(value) - F64(@trusted_low)) / @unit) }

internal fn Sensor.scaled_reach(self) -> F32 { F32(@reach / @unit) }

internal spec fn Sensor.has_reach_of(self, share: F64) -> Bool {
  @reach <= max(share * (F64(@high) - F64(@low)), 8.0 * @spread)
}

internal spec fn is_in_trusted_ranges(row: [F32], sensors: [Sensor]) -> Bool {
  row.size == sensors.size
    and every at, each in sensors { each.trusted_low <= row[at] <= each.trusted_high }
}

internal spec fn is_in_extremes(row: [F32], sensors: [Sensor]) -> Bool {
  row.size == sensors.size and every at, each in sensors { each.low <= row[at] <= each.high }
}

internal spec fn have_same_ranges(sensors: [Sensor], others: [Sensor]) -> Bool {
  sensors.size == others.size and every at, each in sensors {
    identical(each.low, others[at].low)
      and identical(each.high, others[at].high)
      and identical(each.trusted_low, others[at].trusted_low)
      and identical(each.trusted_high, others[at].trusted_high)
  }
}

internal spec fn have_same_units(sensors: [Sensor], others: [Sensor]) -> Bool {
  have_same_ranges(sensors, others)
    and every at, each in sensors { identical(each.unit, others[at].unit) }
}

// Says that a value is no more than its reach outside the trusted range, and so isn't NaN.
internal spec fn Sensor.can_compare(self, value: F32) -> Bool {
  F64(@trusted_low) - @reach <= F64(value) <= F64(@trusted_high) + @reach
}

// What a value is in a reading's state.
internal spec fn Sensor.compared(self, value: F32) -> F32 {
  if @can_compare(value) { @scale(value) } else { F32.nan() }
}

// The comparison that's made in the memory's units, with all its rounding.
internal spec fn Sensor.seems_near(self, stored: F32, value: F32) -> Bool {
  not @compared(value).is_nan()
    and not (@scale(stored).mul_add(1.0, -@scale(value)).abs() > @scaled_reach())
}

// Says that two values differ by no more than the reach, plus this share of the trusted range.
pub spec fn Sensor.are_within_reach(self, a: F32, b: F32, margin: F64) -> Bool {
  (F64(a) - F64(b)).abs() <= @reach + margin * (F64(@trusted_high) - F64(@trusted_low))
}

// How many spreads a value is from what was expected, in either direction.
pub spec fn Sensor.deviation(self, value: F32, expected: F32, spread: F64) -> F64 {
  gap = (F64(value) - F64(expected)).abs()
  if @compared(value).is_nan() { F64.infinity() } else if gap == 0.0 { 0.0 } else { gap / spread }
}

// Takes a blend out of the memory's units.
internal spec fn Sensor.unscaled(self, blend: F32) -> F32 {
  F32(
    vectors.limited(F64(@trusted_low) + F64(blend) * @unit, F64(@trusted_low), F64(@trusted_high))
  )
}
