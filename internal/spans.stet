// How far each sensor moves while the machine is run in one way. A stop stretches a thermocouple's
// range several times over, and leaves a tank level's as it was. Going by the ranges, the levels
// would then say what's similar, and a running turbine would be blended with a stopped one.
import parallel
import ./sensor { Sensor }

// A stretch of a range is all but empty if it has no more than one row in this many.
const rows_per_passer = 16

// The widest stretch of a sensor's range that's all but empty, and which rows are above its middle.
data Jump { width: F64, range: F64, are_above: List<Bool> }

// Guesses each sensor's unit from its span in these rows.
pub fn counted(sensors: [Sensor], rows: [List<F32>]) -> List<Sensor> {
  claim sensor.have_same_ranges(result, sensors)

  spans = of(rows)
  List.filled_by(sensors.size, at => sensors[at].counted_in_span(spans[at]))
}

// Returns each sensor's range, less a jump that it makes along with another sensor, if that's most
// of either's range. A flag or a spike jumps alone, and says nothing of how the machine is run.
fn of(rows: [List<F32>]) -> List<F64> {
  jumps = parallel.filled_by(rows[0].size, at => jump_in(rows.map(row => F64(row[at]))))
  List.filled_by(jumps.size, at => {
    own = jumps[at]
    for other, jump in jumps {
      if other != at and (own.is_wide() or jump.is_wide()) and own.goes_with(jump) {
        return own.range - own.width
      }
    }

    own.range
  })
}

fn jump_in(values: [F64]) -> Jump {
  sorted = values.sorted()
  step = 1 + values.size / rows_per_passer
  var low = sorted[0], high = low
  for at in step..sorted.size {
    if sorted[at] - sorted[at - step] > high - low { (low, high) = (sorted[at - step], sorted[at]) }
  }

  range = sorted[sorted.size - 1] - sorted[0]
  Jump { width: high - low, range, are_above: values.map(value => value > (low + high) / 2.0) }
}

fn Jump.is_wide(self) -> Bool { 2.0 * @width > @range }

// Says whether two jumps divide the rows alike, either way up, but for a quarter of the smaller
// part.
fn Jump.goes_with(self, other: Jump) -> Bool {
  var above = 0, differing = 0
  for at, is_above in @are_above {
    above += Int(is_above)
    differing += Int(is_above != other.are_above[at])
  }

  4 * min(differing, @are_above.size - differing) <= min(above, @are_above.size - above)
}
