// Puts readings into the memory's units and takes blends out of them, sixteen sensors at a time.
// The arithmetic is in F64, where no difference between two finite readings can overflow.
part proofs/gauges

import ./sensor { Sensor }
import ./vectors { Vector, lanes }

type Column = [F64; lanes]

// Sixteen sensors. Those that pad the last bank always read 0.
type Bank {
  trusted_low: Column,
  trusted_high: Column,
  unit: Column,
  reach: Column,
  rough_origin: Vector,
  rough_factor: Vector,
}

pub type Gauges {
  banks: List<Bank>,
  // A row of the history that's roughly scaled is within this distance of its point.
  pub readonly roughness: F32,
  // The sensors as they were given, which only claims read.
  pub readonly sensors: ProofOnly<List<Sensor>>,
}
  claim @banks.size == (@sensors.size + lanes - 1) / lanes
  claim every at, bank in @banks {
    every lane in 0..lanes { bank.holds(lane, @sensors.get(at * lanes + lane)) }
  }

spec fn Bank.holds(self, lane: Int, sensor: Sensor?) -> Bool {
  require 0 <= lane < lanes

  identical(
    (@trusted_low[lane], @trusted_high[lane], @unit[lane], @reach[lane]),
    if sensor is some(it) {
      (F64(it.trusted_low), F64(it.trusted_high), it.unit, it.reach)
    } else {
      (0.0, 0.0, 1.0, 0.0)
    },
  )
}

pub fn Gauges.new(sensors: [Sensor]) -> Gauges {
  claim identical(result.sensors, sensors)

  blank = Bank {
    trusted_low: [0.0; lanes],
    trusted_high: [0.0; lanes],
    unit: [1.0; lanes],
    reach: [0.0; lanes],
    rough_origin: vectors.zeros,
    rough_factor: vectors.zeros,
  }

  var banks = List.filled(vectors.needed_for(sensors.size), blank)
  for at, each in sensors {
    invariant every number, bank in banks {
      every lane in 0..lanes { bank.holds(lane, sensors[..at].get(number * lanes + lane)) }
    }

    edit bank = banks[at / lanes]
    bank.trusted_low[at % lanes] = F64(each.trusted_low)
    bank.trusted_high[at % lanes] = F64(each.trusted_high)
    bank.unit[at % lanes] = each.unit
    bank.reach[at % lanes] = each.reach
    bank.rough_origin[at % lanes] = each.trusted_low
    bank.rough_factor[at % lanes] = F32(1.0 / each.unit)
  }

  diagonal = sensors.sum(each => F64(each.scale(each.trusted_high)).powi(2)).sqrt()
  Gauges { banks, roughness: F32(2e-6 * diagonal), sensors: proof_only(sensors) }
}

// Says that this is what a reading's state has at one position.
spec fn is_value_at(value: F32, sensors: [Sensor], reading: [F32], at: Int) -> Bool {
  if sensors.get(at) is some(sensor) {
    identical(value, sensor.compared(vectors.item(reading, at)))
  } else {
    value == 0.0
  }
}

pub spec fn is_state_of(state: [F32], sensors: [Sensor], reading: [F32]) -> Bool {
  state.size == (sensors.size + lanes - 1) / lanes * lanes
    and every at, value in state { is_value_at(value, sensors, reading, at) }
}

// Returns a state, padded to whole vectors. A value that's out of every trusted state's reach is
// NaN in it, since it says nothing about which state is nearest, and would swamp those that do.
pub simd fn Gauges.state_of(self, reading: [F32]) -> List<F32> {
  claim if reading.size == @sensors.size { is_state_of(result, @sensors, reading) }

  var state = List.filled(@banks.size * lanes, F32(0))
  for at, bank in @banks {
    invariant if reading.size == @sensors.size {
      every done in 0..at * lanes { is_value_at(state[done], @sensors, reading, done) }
    }

    values = vectors.load(reading, at)
    scaled = vectors.of(lane => bank.compared(lane, values[lane]))
    prove if reading.size == @sensors.size {
      every lane in 0..lanes {
        is_value_at(bank.compared(lane, values[lane]), @sensors, reading, at * lanes + lane)
      }
    } by {
      prove every lane in 0..lanes {
        is_value_at(bank.compared(lane, values[lane]), @sensors, reading, at * lanes + lane)
      } by {
        lane_is_compared(bank, lane, @sensors, reading, at * lanes + lane)
      }
    }

    vectors.store(scaled, at, edit state)
  }

  state
}

inline fn Bank.compared(self, lane: Int, reading: F32) -> F32 {
  (value, low, reach) = (F64(reading), @trusted_low[lane], @reach[lane])
  is_comparable = (low - reach <= value) & (value <= @trusted_high[lane] + reach)
  scaled = (value - low) / @unit[lane]
  F32(if is_comparable { scaled } else { F64.nan() })
}

// Puts a row of the history in the memory's units.
pub simd fn Gauges.point_of(self, row: [F32]) -> List<Vector> {
  var point = List.filled(@banks.size, vectors.zeros)
  for at, bank in @banks {
    values = vectors.load(row, at)
    point[at] =
      vectors.of(lane => F32((F64(values[lane]) - bank.trusted_low[lane]) / bank.unit[lane]))
  }

  point
}

// Returns one vector of `point_of`, to within a millionth of each value, and without dividing. It
// may be infinite or NaN instead, if a range is near the limits of an F32.
pub inline fn Gauges.roughly_scaled(self, row: [F32], at: Size) -> Vector {
  bank = @banks[at]
  vectors.times(vectors.minus(vectors.load(row, at), bank.rough_origin), bank.rough_factor)
}

// A blend of trusted values lies between them, so the limits only take off rounding.
pub simd fn Gauges.unscale(self, edit blends: [F32]) {
  claim every at, each in @sensors { identical(blends[at], each.unscaled((old blends)[at])) }

  for at, bank in @banks {
    invariant at * lanes <= blends.size and every sensor, value in blends {
      if sensor >= at * lanes {
        identical(value, (old blends)[sensor])
      } else {
        sensor >= @sensors.size or identical(value, @sensors[sensor].unscaled((old blends)[sensor]))
      }
    }

    values = bank.unscaled(vectors.load(blends, at))
    prove every lane in 0..lanes {
      if @sensors.get(at * lanes + lane) is some(each) {
        identical(values[lane], each.unscaled(vectors.item(old blends, at * lanes + lane)))
      }
    }

    vectors.store(values, at, edit blends)
  }
}

inline fn Bank.unscaled(self, scaled: Vector) -> Vector {
  claim every lane in 0..lanes {
    identical(
      result[lane],
      F32(
        vectors.limited(
          @trusted_low[lane] + F64(scaled[lane]) * @unit[lane],
          @trusted_low[lane],
          @trusted_high[lane],
        )
      ),
    )
  }

  vectors.of(lane => {
    (low, high) = (@trusted_low[lane], @trusted_high[lane])
    F32(vectors.limited(low + F64(scaled[lane]) * @unit[lane], low, high))
  })
}

// Finds how many spreads each value is from what was expected, in either direction, and returns the
// most. That's infinite for a sensor that's NaN in the reading's state.
pub simd fn Gauges.deviations(
  self,
  spreads: [F64],
  reading: [F32],
  state: [F32],
  expected: [F32],
  edit deviations: [F64],
) -> F64 {
  spec suits = is_state_of(state, @sensors, reading)
    and reading.size == @sensors.size
    and expected.size == reading.size
    and (old deviations).size == state.size

  claim if suits {
    every at, found in deviations {
      identical(found, deviation_at(@sensors, spreads, reading, expected, at))
    }
  }

  claim if suits {
    every found in deviations { not (found > result) }
  }

  claim if suits {
    result == 0.0 or any found in deviations { found == result }
  }

  var largest = [0.0; lanes]
  for at in 0..@banks.size {
    // The banks before this one have their deviations.
    invariant if suits {
      every done in 0..at * lanes {
        identical(deviations[done], deviation_at(@sensors, spreads, reading, expected, done))
      }
    }

    found = deviations_of(
      spreads.chunk(at, lanes),
      vectors.load(reading, at),
      vectors.load(state, at),
      vectors.load(expected, at),
    )
    proof if suits {
      lanes_are_measured(at, @sensors, spreads, reading, state, expected, found)
    }

    spec (earlier, most) = (deviations[..at * lanes], largest)
    largest = greater_of(found, largest)
    store(found, at, edit deviations)
    proof largest_are_kept(most, largest, earlier, found, deviations[..(at + 1) * lanes])
  }

  greatest(largest)
}

inline fn deviations_of(
  spreads: [F64],
  values: Vector,
  scaled: Vector,
  expected: Vector,
) -> Column {
  require spreads.size == lanes

  claim every lane in 0..lanes {
    identical(result[lane], deviation(values[lane], scaled[lane], expected[lane], spreads[lane]))
  }

  var found = [0.0; lanes]
  for lane in 0..lanes {
    found[lane] = deviation(values[lane], scaled[lane], expected[lane], spreads[lane])
  }

  found
}

inline fn greater_of(a: Column, b: Column) -> Column {
  claim every lane in 0..lanes { identical(result[lane], greater(a[lane], b[lane])) }

  var found = [0.0; lanes]
  for lane in 0..lanes { found[lane] = greater(a[lane], b[lane]) }
  found
}

inline fn greater(a: F64, b: F64) -> F64 {
  if a > b { a } else { b }
}

inline fn greatest(column: Column) -> F64 {
  claim if (every value in column { value >= 0.0 }) {
    (every value in column { value <= result }) and any value in column { value == result }
  }

  vectors.reduced(column, greater)
}

inline fn store(column: Column, at: Size, edit values: [F64]) {
  claim (at + 1) * lanes <= values.size
  claim every other, value in values {
    identical(value, if other / lanes == at { column[other % lanes] } else { (old values)[other] })
  }

  edit part = values.chunk(at, lanes)
  for lane in 0..lanes { part[lane] = column[lane] }
}

inline fn deviation(value: F32, scaled: F32, expected: F32, spread: F64) -> F64 {
  gap = (F64(value) - F64(expected)).abs()
  spreads = gap / spread
  compared = if gap == 0.0 { 0.0 } else { spreads }
  if scaled == scaled { compared } else { F64.infinity() }
}

pub spec fn deviation_at(
  sensors: [Sensor],
  spreads: [F64],
  reading: [F32],
  expected: [F32],
  at: Int,
) -> F64 {
  sensor = sensors.get(at) else return 0.0
  sensor.deviation(vectors.item(reading, at), vectors.item(expected, at), spreads.get(at) else 1.0)
}
