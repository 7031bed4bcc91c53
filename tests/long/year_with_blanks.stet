// Learns a year of 64 sensors that has a blank in one row in twenty, and compares the next ninety
// days with what the complete rows alone make of them. It logs how long learning took.
import random
import ../../turbine { Model, Monitor, Options }
import ../../bench/station { Station, readings_per_day, sensor_count }
import ../checks { Misjudged, watch }

const options = Options { row_limit: 1024, conditions: [0, 1] }

fn check_sensors(model: Model, alone: Model, history: [List<F32>]) {
  for at, sensor in model.sensors {
    seen = history.map(row => row[at]).filter(value => not value.is_nan())
    remembered = model.states.map(state => state[at])
    if (remembered.min(), remembered.max()) != (seen.min(), seen.max()) {
      fail Misjudged { what: "an extreme of sensor {at} was forgotten" }
    }

    if model.missing_counts[at] != history.size - seen.size {
      fail Misjudged { what: "sensor {at} has a count of {model.missing_counts[at]}" }
    }

    usual = alone.sensors[at].spread
    if not sensor.spread.is_near(usual, usual / 4.0) {
      fail Misjudged { what: "sensor {at} has a spread of {sensor.spread}, and not {usual}" }
    }
  }
}

fn flagged(model: Model, readings: [List<F32>]) -> Int {
  watch(Monitor.new(model), readings).labels.count(label => label != :healthy)
}

fn check(title: Str, history: [List<F32>], later: [List<F32>]) {
  start = Clock.monotonic()
  model = turbine.learn(history, options)
  Log.line("{title}: learned in {Clock.monotonic() - start}")
  if model.states.size != 1024 { fail Misjudged { what: "{model.states.size} states" } }

  alone = turbine.learn(history.filter(row => row.all(value => not value.is_nan())), options)
  check_sensors(model, alone, history)
  (count, usual) = (flagged(model, later), flagged(alone, later))
  Log.line("{count} of {later.size} healthy readings were flagged, against {usual}")
  if count > usual + later.size / 200 { fail Misjudged { what: "that's too many" } }
}

fn main() {
  var station = Station.new(1), rng = random.new(1)
  var history = station.run(365 * readings_per_day)
  later = station.run(90 * readings_per_day)
  for at in 0..history.size by 20 { history[at][rng.below(sensor_count)] = F32.nan() }
  check("scattered blanks", history, later)

  // At worst, every extreme is in a row that has a blank.
  for at in 0..sensor_count {
    for sign in [F32(-1), F32(1)] {
      row = history.find_max_by(each => sign * each[at]) else panic("no rows")
      history[row][(at + 1 + rng.below(sensor_count - 1)) % sensor_count] = F32.nan()
    }
  }

  check("blanks beside the extremes", history, later)
}
