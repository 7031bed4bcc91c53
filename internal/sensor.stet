// What's known of one sensor from its healthy history.

// However well a sensor is predicted, its spread is taken to be at least this share of its range.
const least_spread = 0.001

// Before anything has been predicted, a spread is guessed to be this share of the range.
const guessed_spread = 0.03

// A sensor's reach is widened to this many spreads, so that noise alone doesn't exceed it.
const spreads_in_reach = 8.0

// The arithmetic is in F64, where no difference between two finite readings can overflow.
pub type Sensor {
  pub readonly low: F32,
  pub readonly high: F32,
  // The root mean square of a healthy reading's difference from its expected value.
  pub readonly spread: F64,
  // How far a reading can be from a remembered state's, and still resemble it.
  pub readonly reach: F64,
  // The memory counts this sensor in these units, from `low`.
  internal unit: F64,
}

internal fn Sensor.new(low: F32, high: F32) -> Sensor {
  range = F64(high) - F64(low)
  Sensor { low, high, spread: guessed_spread * range, reach: range, unit: 1.0 }.counted_in_spreads()
}

fn Sensor.range(self) -> F64 { F64(@high) - F64(@low) }

internal fn Sensor.is_in_range(self, value: F32) -> Bool { @low <= value <= @high }

// Takes in a spread that was measured. `reach` is a share of the healthy range.
internal fn Sensor.calibrated(self, spread: F64, reach: F64) -> Sensor {
  Sensor {
    ..self,
    spread: max(spread, least_spread * @range()),
    reach: min(max(reach * @range(), spreads_in_reach * spread), @range()),
  }
}

// Counts the sensor in spreads, so that one that's mostly noise has little say in what's similar.
// One that never moved has no spread, and is 0 in every row whatever its unit.
internal fn Sensor.counted_in_spreads(self) -> Sensor {
  Sensor { ..self, unit: if @spread > 0.0 { @spread } else { 1.0 } }
}

internal fn Sensor.scale(self, value: F32) -> F32 { F32((F64(value) - F64(@low)) / @unit) }

internal fn Sensor.scaled_reach(self) -> F32 { F32(@reach / @unit) }

internal spec fn have_same_ranges(sensors: [Sensor], others: [Sensor]) -> Bool {
  sensors.size == others.size and every at, each in sensors {
    identical(each.low, others[at].low) and identical(each.high, others[at].high)
  }
}
