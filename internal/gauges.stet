// Puts readings into the memory's units and takes blends out of them, sixteen sensors at a time.
// The arithmetic is in F64, where no difference between two finite readings can overflow.
import ./sensor { Sensor }
import ./vectors { Vector, lanes }

type Column = [F64; lanes]

// Sixteen sensors. Those that pad the last bank always read 0.
type Bank {
  low: Column,
  high: Column,
  unit: Column,
  spread: Column,
  reach: Column,
  rough_low: Vector,
  rough_factor: Vector,
}

pub type Gauges {
  banks: List<Bank>,
  // A row of the history that's roughly scaled is within this distance of its point.
  pub readonly roughness: F32,
}

pub fn Gauges.new(sensors: [Sensor]) -> Gauges {
  blank = Bank {
    low: [0.0; lanes],
    high: [0.0; lanes],
    unit: [1.0; lanes],
    spread: [1.0; lanes],
    reach: [0.0; lanes],
    rough_low: vectors.zeros,
    rough_factor: vectors.zeros,
  }

  var banks = List.filled(vectors.needed_for(sensors.size), blank)
  for at, each in sensors {
    edit bank = banks[at / lanes]
    bank.low[at % lanes] = F64(each.low)
    bank.high[at % lanes] = F64(each.high)
    bank.unit[at % lanes] = each.unit
    bank.spread[at % lanes] = each.spread
    bank.reach[at % lanes] = each.reach
    bank.rough_low[at % lanes] = each.low
    bank.rough_factor[at % lanes] = F32(1.0 / each.unit)
  }

  diagonal = sensors.sum(each => F64(each.scale(each.high)).powi(2)).sqrt()
  Gauges { banks, roughness: F32(2e-6 * diagonal) }
}

// Returns a state, padded to whole vectors. A value that's out of every remembered state's reach is
// NaN in it, since it says nothing about which state is nearest, and would swamp those that do.
pub simd fn Gauges.state_of(self, reading: [F32]) -> List<F32> {
  var state = List.filled(@banks.size * lanes, F32(0))
  for at, bank in @banks {
    values = vectors.load(reading, at)
    scaled = vectors.of(lane => {
      (value, low, reach) = (F64(values[lane]), bank.low[lane], bank.reach[lane])
      is_comparable = (low - reach <= value) & (value <= bank.high[lane] + reach)
      scaled = (value - low) / bank.unit[lane]
      F32(if is_comparable { scaled } else { F64.nan() })
    })

    vectors.store(scaled, at, edit state)
  }

  state
}

// Puts a row of the history in the memory's units.
pub simd fn Gauges.point_of(self, row: [F32]) -> List<Vector> {
  var point = List.filled(@banks.size, vectors.zeros)
  for at, bank in @banks {
    values = vectors.load(row, at)
    point[at] = vectors.of(lane => F32((F64(values[lane]) - bank.low[lane]) / bank.unit[lane]))
  }

  point
}

// Returns one vector of `point_of`, to within a millionth of each value, and without dividing. It
// may be infinite or NaN instead, if a range is near the limits of an F32.
pub inline fn Gauges.roughly_scaled(self, row: [F32], at: Size) -> Vector {
  bank = @banks[at]
  vectors.times(vectors.minus(vectors.load(row, at), bank.rough_low), bank.rough_factor)
}

// A blend of remembered values lies between them, so the limits only take off rounding.
pub simd fn Gauges.unscale(self, edit blends: [F32]) {
  for at, bank in @banks {
    scaled = vectors.load(blends, at)
    values = vectors.of(lane => {
      (low, high) = (bank.low[lane], bank.high[lane])
      F32(vectors.limited(low + F64(scaled[lane]) * bank.unit[lane], low, high))
    })

    vectors.store(values, at, edit blends)
  }
}

// Finds how many spreads each value is from what was expected, in either direction, and returns the
// most. That's infinite for a sensor that's NaN in the reading's state.
pub simd fn Gauges.deviations(
  self,
  reading: [F32],
  state: [F32],
  expected: [F32],
  edit deviations: [F64],
) -> F64 {
  var largest = [0.0; lanes]
  for at, bank in @banks {
    (values, scaled) = (vectors.load(reading, at), vectors.load(state, at))
    wanted = vectors.load(expected, at)
    var found = [0.0; lanes]
    for lane in 0..lanes {
      gap = (F64(values[lane]) - F64(wanted[lane])).abs()
      spreads = gap / bank.spread[lane]
      compared = if gap == 0.0 { 0.0 } else { spreads }
      found[lane] = if scaled[lane] == scaled[lane] { compared } else { F64.infinity() }
      largest[lane] = if found[lane] > largest[lane] { found[lane] } else { largest[lane] }
    }

    edit part = deviations.chunk(at, lanes)
    for lane in 0..lanes { part[lane] = found[lane] }
  }

  vectors.reduced(largest, (a, b) => if a > b { a } else { b })
}
