// Measures a model again for a monitor that has sensors out of service. The states, the reaches and
// the ways of running stay as they are, and no spread gets narrower.
import ./dependents
import ./masking
import ./model { Model }
import ./sensor { Sensor }
import ./spreads
import ./survey { Errors, errors_in }
import ./ways { PerWay, Way, Ways }

// A way passes for another if at least one of its rows in this many is now taken to be in that one.
const rows_per_mistake = 32

// A sensor whose spread is over this many times as wide has lost what it was predicted from.
const lost_widening = 2.0

// Such a sensor is never further off than this in a trusted state. It's inside the usual slack.
const most_in_a_state = 2.5

// Returns a model for readings in which the sensors that are `out` are NaN, or none if none is out.
pub fn reduce(whole: Model, out: [Size]) -> Model? {
  claim (result is none) == out.is_empty()
  claim if result is some(reduced) {
    identical(reduced.predictor.states, whole.predictor.states)
      and sensor.have_same_ranges(reduced.sensors, whole.sensors)
  }

  if out.is_empty() { return none }
  var reduced = model.new(recounted(whole, out), whole.predictor.states)
  errors = errors_in(whole.survey.ways, reduced.predictor, out)
  reduced.recalibrate(widened(reduced.sensors, whole, errors))
  reduced.ways = widened_ways(reduced.sensors, whole, errors, out)
  allow_for_states(edit reduced, whole, out)
  reduced.ways.allow_for_pull(reduced.sensors, whole.sensors, out)
  reduced.dependents =
    dependents.find(reduced.predictor, reduced.ways, whole.survey.ways, errors, out)
  reduced
}

fn widened(sensors: [Sensor], whole: Model, errors: Errors) -> List<Sensor> {
  claim sensor.have_same_units(result, sensors)

  List.filled_by(sensors.size, at => {
    sensors[at].widened(spreads.measured(whole.survey, errors, at))
  })
}

// In their old units, the sensors that are out would keep rows from being skipped. So would one
// that relied on them, which would also have too much say in what's similar.
fn recounted(whole: Model, out: [Size]) -> List<Sensor> {
  claim sensor.have_same_ranges(result, whole.sensors)

  drafts = widened(whole.sensors, whole, errors_in(whole.survey.ways, whole.predictor, out))
  List.filled_by(whole.sensors.size, at => {
    known = whole.sensors[at]
    if out.has(at) {
      known.counted_in_ranges()
    } else if drafts[at].spread > dependents.least_widening * known.spread {
      drafts[at].counted_in_spreads()
    } else {
      known
    }
  })
}

fn widened_ways(sensors: [Sensor], whole: Model, errors: Errors, out: [Size]) -> Ways {
  var found = whole.ways
  for at, each in sensors { found.widen(none, at, each.spread) }
  for own, way in whole.survey.ways {
    affected = [some(Size(own))] + mistaken_for(whole.ways, way, out)
    for at, each in sensors {
      (was, now) = (whole.survey.errors[own][at], errors[own][at])

      // A rare way may have been allowed less than its errors, and then it gets the same share.
      spread = whole.ways.spreads.in_each[own][at]
      needed = if was > spread { now * (spread / was) } else { now }
      least = if way.is_well_sampled() { 0.0 } else { each.spread }
      for other in affected { found.widen(other, at, max(needed, least)) }
    }
  }

  found
}

// The sensors that are out may be all that told a noisy way from a quiet one. This lists the ways
// whose spreads some of this one's readings will now be judged by.
fn mistaken_for(known: Ways, way: Way, out: [Size]) -> List<Size?> {
  var counts = PerWay<Int>.filled_by(known.spreads.in_each.size, _ => 0)
  for row in way.sample {
    now = known.way_of(masking.blanked(row.values, out))
    if now != known.way_of(row.values) { counts.at(now) += 1 }
  }

  known.all().filter(other => counts.at(other) * rows_per_mistake >= way.sample.size)
}

// The errors of a sensor that has lost what it was predicted from aren't noise, but its own ups and
// downs, and a rare one can last for hours. A typical error leaves those out, but the memory has
// them. A way in which the sensor is still well predicted is left as it is.
fn allow_for_states(edit reduced: Model, whole: Model, out: [Size]) {
  var workspace = reduced.predictor.memory.workspace()
  for row, state in whole.predictor.states {
    reading = masking.blanked(state, out)
    expected = reduced.predictor.predict(
      reduced.predictor.memory.query(reduced.predictor.gauges.state_of(reading), row),
      edit workspace,
    )
    way = reduced.ways.way_of(reading)
    for at, known in whole.sensors {
      is_lost = reduced.sensors[at].spread > lost_widening * known.spread
      if is_lost
          and reduced.ways.spreads.at(way)[at] > lost_widening * whole.ways.spreads.at(way)[at] {
        reduced.ways.widen(way, at, (F64(state[at]) - F64(expected[at])).abs() / most_in_a_state)
      }
    }
  }
}
