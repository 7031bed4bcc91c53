// Makes a judge for a monitor that has sensors out of service. The states, the reaches and
// the ways of running stay as they are, and no spread gets narrower.
import ./dependents
import ./judging { Judge }
import ./masking
import ./model { Model }
import ./predictor { Predictor }
import ./sensor { Sensor }
import ./spreads
import ./survey { Errors, errors_in }
import ./ways { PerWay, Way, Ways }

// A way passes for another if at least one of its rows in this many is now taken to be in that one.
const rows_per_mistake = 32

// A sensor whose spread is over this many times as wide has lost what it was predicted from.
const lost_widening = 2.0

// Such a sensor is never further off than this in a trusted state. It's inside the usual slack.
const most_in_a_state = 2.5

// Measures the model again without the sensors that are `out`, or returns none if none is.
pub fn reduce(whole: Model, out: [Size]) -> Judge? {
  claim (result is none) == out.is_empty()
  claim if result is some(reduced) {
    identical(reduced.predictor.states, whole.judge.predictor.states)
      and sensor.have_same_ranges(reduced.predictor.sensors, whole.sensors)
  }

  if out.is_empty() { return none }
  var known = Predictor.new(recounted(whole, out), whole.judge.predictor.states)
  errors = errors_in(whole.survey.ways, known, out)
  known.recalibrate(widened(known.sensors, whole, errors))
  var found = widened_ways(known.sensors, whole, errors, out)
  allow_for_states(edit found, known, whole, out)
  found.allow_for_pull(known.sensors, whole.sensors, out)
  relying = dependents.find(known, found, whole.survey.ways, errors, out)
  Judge { predictor: known, ways: found, dependents: relying }
}

fn widened(sensors: [Sensor], whole: Model, errors: Errors) -> List<Sensor> {
  claim sensor.have_same_units(result, sensors)

  List.filled_by(sensors.size, at => {
    sensors[at].widened(spreads.measured(whole.survey, errors, at))
  })
}

// In their old units, the sensors that are out would keep rows from being skipped. So would one
// that relied on them, which would also have too much say in what's similar.
fn recounted(whole: Model, out: [Size]) -> List<Sensor> {
  claim sensor.have_same_ranges(result, whole.sensors)

  drafts = widened(whole.sensors, whole, errors_in(whole.survey.ways, whole.judge.predictor, out))
  List.filled_by(whole.sensors.size, at => {
    known = whole.sensors[at]
    if out.has(at) {
      known.counted_in_ranges()
    } else if drafts[at].spread > dependents.least_widening * known.spread {
      drafts[at].counted_in_spreads()
    } else {
      known
    }
  })
}

fn widened_ways(sensors: [Sensor], whole: Model, errors: Errors, out: [Size]) -> Ways {
  var found = whole.judge.ways
  for at, each in sensors { found.widen(none, at, each.spread) }
  for own, way in whole.survey.ways {
    affected = [some(Size(own))] + mistaken_for(whole.judge.ways, way, out)
    for at, each in sensors {
      (was, now) = (whole.survey.errors[own][at], errors[own][at])

      // A rare way may have been allowed less than its errors, and then it gets the same share.
      spread = whole.judge.ways.spreads.in_each[own][at]
      needed = if was > spread { now * (spread / was) } else { now }
      least = if way.is_well_sampled() { 0.0 } else { each.spread }
      for other in affected { found.widen(other, at, max(needed, least)) }
    }
  }

  found
}

// The sensors that are out may be all that told a noisy way from a quiet one. This lists the ways
// whose spreads some of this one's readings will now be judged by.
fn mistaken_for(known: Ways, way: Way, out: [Size]) -> List<Size?> {
  var counts = PerWay<Int>.filled_by(known.spreads.in_each.size, _ => 0)
  for row in way.sample.rows {
    now = known.way_of(masking.blanked(row, out))
    if now != known.way_of(row) { counts.at(now) += 1 }
  }

  known.all().filter(other => counts.at(other) * rows_per_mistake >= way.sample.rows.size)
}

// The errors of a sensor that has lost what it was predicted from aren't noise, but its own ups and
// downs, and a rare one can last for hours. A typical error leaves those out, but the memory has
// them. A way in which the sensor is still well predicted is left as it is.
fn allow_for_states(edit found: Ways, known: Predictor, whole: Model, out: [Size]) {
  var workspace = known.memory.workspace()
  for row, state in known.states {
    reading = masking.blanked(state, out)
    expected =
      known.predict(known.memory.query(known.gauges.state_of(reading), row), edit workspace)
    way = found.way_of(reading)
    for at, each in whole.sensors {
      is_lost = known.sensors[at].spread > lost_widening * each.spread
      if is_lost
          and found.spreads.at(way)[at] > lost_widening * whole.judge.ways.spreads.at(way)[at] {
        found.widen(way, at, (F64(state[at]) - F64(expected[at])).abs() / most_in_a_state)
      }
    }
  }
}
