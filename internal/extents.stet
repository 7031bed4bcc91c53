// How far the conditions went while the machine was run in each separate way. A stop puts a load of
// 0 in the history, but no load between that and the least that the machine ran at, and it says
// nothing about running in that day's weather.
import ./sensor { Sensor }

// The lowest and highest value of each condition, in one group of rows.
type Extent = List<(F32, F32)>

pub type Extents { conditions: List<Size>, groups: List<Extent> }

// Divides the trusted states wherever some condition has a gap of more than `widest_gap` of its
// units. Then each of the `others`, which are just the conditions of some rows, stretches its
// nearest group.
pub fn Extents.new(
  sensors: [Sensor],
  conditions: [Size],
  widest_gap: F64,
  states: [List<F32>],
  others: [List<F32>],
) -> Extents {
  units = conditions.map(at => sensors[at].unit)
  var undivided = List.filled(1, states.map(state => conditions.map(at => state[at])))
  var groups = List<Extent>()
  while undivided.pop() is some(points) {
    if halves(points, units, widest_gap) is some((lower, upper)) {
      undivided.push(lower)
      undivided.push(upper)
    } else {
      var extent = points[0].map(value => (value, value))
      for point in points { stretch(edit extent, point) }
      groups.push(extent)
    }
  }

  for point in others {
    nearest = groups.find_min_by(extent => gap(extent, point, units)) else panic("there's a state")
    stretch(edit groups[nearest], point)
  }

  Extents { conditions, groups }
}

fn halves(
  points: [List<F32>],
  units: [F64],
  widest_gap: F64,
) -> (List<List<F32>>, List<List<F32>>)? {
  for at, unit in units {
    values = points.map(point => point[at]).sorted()
    for next in 1..values.size {
      if F64(values[next]) - F64(values[next - 1]) > widest_gap * unit {
        edge = values[next]
        return (points.filter(point => point[at] < edge), points.filter(point => point[at] >= edge))
      }
    }
  }

  none
}

fn stretch(edit extent: Extent, point: [F32]) {
  for at, edit ends in extent { ends = (min(ends.0, point[at]), max(ends.1, point[at])) }
}

// How many units a point is outside an extent, on the condition where that's most.
fn gap(extent: Extent, point: [F32], units: [F64]) -> F64 {
  var most = 0.0
  for at, (low, high) in extent {
    most = max(most, max(F64(low) - F64(point[at]), F64(point[at]) - F64(high)) / units[at])
  }

  most
}

// Says whether one group's extent holds all of a reading's conditions that aren't `out`.
pub fn Extents.hold(self, reading: [F32], out: [Size]) -> Bool {
  @groups.any(extent => {
    for at, sensor in @conditions {
      (low, high) = extent[at]
      if not (low <= reading[sensor] <= high) and not out.has(sensor) { return false }
    }

    true
  })
}
