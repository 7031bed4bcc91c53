// Says how far off each sensor of a reading is. A model has one judge, and a monitor has another
// while sensors are out of service. What's familiar is only for the model to say.
import ./dependents { Dependent }
import ./gauges
import ./masking { Masked }
import ./memory { Query, Workspace }
import ./predictor { Predictor }
import ./ways { Ways }

// A sensor is another's twin if its spread is over this many times as wide without that one. A
// drift in either then puts both about as far off, so which is further says little.
const twin_widening = 3.0

pub data Judge {
  predictor: Predictor,
  ways: Ways,
  // For each sensor, those that are predicted much less well without it.
  dependents: List<List<Dependent>>,
}

// A drifting sensor is in every other sensor's comparison, and pulls their expected values off too.
// So the one that's furthest off is set aside, and the others are judged without it. If it was the
// only fault they then look normal, and if the machine has changed they don't.
pub fn Judge.isolate_deviations(
  self,
  slack: F64,
  reading: Masked,
  query: Query,
  expected: [F32],
  edit workspace: Workspace,
  edit deviations: [F64],
) {
  proved require @predictor.is_query_of(query, reading.values), expected.size == reading.values.size
  proved require deviations.size == query.values.size, slack >= 0.0

  spec first = @deviations(reading.values, expected, reading.out)

  claim if every found in first { found <= slack } {
    every at, found in first { identical(deviations[at], found) }
  }

  claim every at, found in first {
    if is_furthest(first, at) { deviations[at] == found }
  }

  claim every at in reading.out { at < deviations.size and deviations[at] == 0.0 }

  seeming_way = @ways.way_of(reading.values)
  largest = @find_deviations(reading, query, expected, seeming_way, edit deviations)
  prove every at, found in first { identical(deviations[at], found) }
  if largest <= slack { return }
  worst = deviations.find(largest) else panic("the largest deviation is some sensor's")

  // A value that's missing or far out of range is set aside already, and is wrong beyond doubt. Any
  // other may also have put the reading in the wrong way of running.
  is_dead = query.values[worst].is_nan()
  way = if is_dead { seeming_way } else { @ways.way_of(masking.blanked(reading.values, [worst])) }
  if not is_dead {
    without_worst = @predictor.predict_without(worst, query, edit workspace)
    _ = @find_deviations(reading, query, without_worst, way, edit deviations)
  }

  // Less can be expected of a sensor that relied on the worst one. But it may be the one that's
  // wrong, so it's only excused if the worst is still off without it. If not, twins share the
  // blame.
  for Dependent { sensor, widenings } in @dependents[worst] {
    widening = widenings.at(way)
    if widening == 1.0 or reading.out.has(sensor) { continue }
    is_excused =
      is_dead or @deviation_without(sensor, worst, reading, query, way, edit workspace) > slack
    if is_excused {
      deviations[sensor] /= widening
    } else if widening > twin_widening {
      deviations[sensor] = largest
    }
  }

  // Its own expected value never depended on it, so it's as far off as it was.
  deviations[worst] = largest
}

// Finds how many spreads each value is from what was expected, and returns the most. A sensor
// that's `out` is never off at all.
fn Judge.find_deviations(
  self,
  reading: Masked,
  query: Query,
  expected: [F32],
  way: Size?,
  edit deviations: [F64],
) -> F64 {
  spec suits = @predictor.is_query_of(query, reading.values)
    and expected.size == reading.values.size
    and (old deviations).size == query.values.size

  claim every at in reading.out { at < deviations.size and deviations[at] == 0.0 }
  claim if suits {
    every at, found in deviations {
      identical(
        found,
        if reading.out.has(at) {
          0.0
        } else {
          gauges.deviation_at(
            @predictor.sensors,
            @ways.spreads.at(way),
            reading.values,
            expected,
            at,
          )
        },
      )
    }
  }

  claim if suits {
    (every found in deviations { not (found > result) })
      and (result == 0.0 or any found in deviations { found == result })
  }

  largest = @predictor.gauges.deviations(
    @ways.spreads.at(way),
    reading.values,
    query.values,
    expected,
    edit deviations,
  )
  if reading.out.is_empty() { return largest }
  for at in reading.out { deviations[at] = 0.0 }
  var most = 0.0
  for found in deviations {
    if found > most { most = found }
  }

  most
}

// How far off a sensor is when another is set aside, in the spreads that it has then.
fn Judge.deviation_without(
  self,
  aside: Size,
  sensor: Size,
  reading: Masked,
  query: Query,
  way: Size?,
  edit workspace: Workspace,
) -> F64 {
  expected = @predictor.predict_without(aside, query, edit workspace)[sensor]
  dependent = @dependents[aside].first_where(each => each.sensor == sensor)
  widening = dependent.map(each => each.widenings.at(way)) else 1.0
  (F64(reading.values[sensor]) - F64(expected)).abs() / @ways.spreads.at(way)[sensor] / widening
}

// How far each value of a reading is from what was expected, in its way of running's spreads.
// A sensor that's `out` is never off at all.
pub spec fn Judge.deviations(self, reading: [F32], expected: [F32], out: [Size]) -> [F64] {
  spreads = @ways.spreads.at(@ways.way_of(reading))
  range_list(0, @predictor.sensors.size).map(at => if out.has(at) {
    0.0
  } else {
    gauges.deviation_at(@predictor.sensors, spreads, reading, expected, at)
  })
}

// Says that one sensor is further from its expected value than every other.
pub spec fn is_furthest(deviations: [F64], sensor: Int) -> Bool {
  0 <= sensor < deviations.size
    and deviations[sensor] > 0.0
    and every other, found in deviations { other == sensor or found < deviations[sensor] }
}
