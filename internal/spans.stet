// How far each sensor moves while the machine is run in one way. A stop stretches a thermocouple's
// range several times over, and leaves a tank level's as it was. Going by the ranges, the levels
// would then say what's similar, and a running turbine would be blended with a stopped one.
import ./sensor { Sensor }

// A stretch of a range is all but empty if it has no more than one row in this many.
const rows_per_passer = 16

// An all but empty stretch that's most of a sensor's range, and which rows are above its middle.
data Jump { width: F64, are_above: List<Bool> }

// Returns each sensor's range, less any jump that it makes along with another sensor. A flag or a
// spike jumps alone, and says nothing of how the machine is run. The rows include the extremes.
pub fn of(rows: [List<F32>], sensors: [Sensor]) -> List<F64> {
  claim result.size == sensors.size

  jumps = List.filled_by(sensors.size, at => jump_in(rows.map(row => F64(row[at]))))
  List.filled_by(sensors.size, at => {
    range = sensors[at].range()
    own = jumps[at] else return range
    company = jumps.count(other => other is some(jump) and own.goes_with(jump))
    if company > 1 { range - own.width } else { range }
  })
}

fn jump_in(values: [F64]) -> Jump? {
  sorted = values.sorted()
  step = 1 + values.size / rows_per_passer
  var low = sorted[0], high = low
  for at in step..sorted.size {
    if sorted[at] - sorted[at - step] > high - low { (low, high) = (sorted[at - step], sorted[at]) }
  }

  if 2.0 * (high - low) <= sorted[sorted.size - 1] - sorted[0] { return none }
  Jump { width: high - low, are_above: values.map(value => value > (low + high) / 2.0) }
}

// Says whether two jumps divide the rows alike, either way up, but for a quarter of the smaller
// part.
fn Jump.goes_with(self, other: Jump) -> Bool {
  var above = 0, differing = 0
  for at, is_above in @are_above {
    above += Int(is_above)
    differing += Int(is_above != other.are_above[at])
  }

  4 * min(differing, @are_above.size - differing) <= min(above, @are_above.size - above)
}
