// Histories with stops, trips and blanks that were once misjudged.
import random
import ../../demo/plant { Plant, readings_per_day }
import ../../turbine { Label, Monitor }
import ../checks {
  Misjudged, check_all, check_fair, check_named, check_near, expected_of, failures_of, learned,
  watch,
}
import ../machines { shifted, tripped }
import ../peaker { running, steady, stopped, with_gauges }

const year = 365 * readings_per_day

fn check_gauges(seed: Int, gauge_count: Size, offset: F32) {
  var rng = random.new(seed)
  rows = peaker.history(edit rng, [(running, 2500), (stopped, 47_500)])
  monitor = Monitor.new(learned(with_gauges(edit rng, rows, gauge_count)))
  readings = List.filled(100, steady + List<F32>.filled(gauge_count, 0.5))
  failed = shifted(readings, 4, offset)
  check_named(monitor, failed, 4)
  if offset == -500.0 and watch(monitor, failed).labels.has(:healthy) {
    fail Misjudged { what: "a failed thermocouple was healthy" }
  }

  for duty in [running, stopped] {
    healthy = duty.rows(edit rng, 5000)
    check_fair(watch(monitor, with_gauges(edit rng, healthy, gauge_count)).labels)
  }
}

fn check_low_load(seed: Int, is_daily: Bool) {
  var machine = Plant.new(seed), history = machine.run(year)
  if is_daily {
    for at, edit row in history {
      if at % readings_per_day >= 72 { row = plant.at_rest(row[1]) }
    }
  } else {
    history.push(plant.at_rest(12.0))
  }

  monitor = Monitor.new(learned(history))
  for (load, label) in [(76.0, Label.unfamiliar), (74.0, :unfamiliar), (120.0, :healthy)] {
    check_all(monitor, List.filled_by(200, _ => machine.read_at(load, 12.0)), label)
  }
}

fn check_trip(seed: Int) {
  var rng = random.new(seed)
  rows = running.rows(edit rng, 2500)
  var history = rows + [tripped(steady)]
  rng.shuffle(edit history)
  (known, usual) = (learned(history), learned(rows).sensors[0].spread)
  check_near("load's lowest reading", F64(known.sensors[0].low), 0.0, 0.0)
  check_near("load's spread", known.sensors[0].spread, usual, usual / 4.0)
  check_all(Monitor.new(known), List.filled(100, steady), :healthy)
  check_near("load's expected value", expected_of(known, steady, 0), 120.0, 5.0)
}

fn check_trip_in_a_year(seed: Int) {
  var machine = Plant.new(seed)
  rows = machine.run(year)
  check_near("load's spread", learned(rows + [tripped(rows[1000])]).sensors[0].spread, 0.5, 0.5)

  // This is twice as many as README.md allows.
  many = rows + rows.chunks(500).map(part => tripped(part[0]))
  check_near("load's spread after many trips", learned(many).sensors[0].spread, 0.5, 0.5)
}

// A row in which only one sensor was logged.
fn only(sensor: Size, value: F32, sensor_count: Size) -> List<F32> {
  List.filled_by(sensor_count, at => if at == sensor { value } else { F32.nan() })
}

fn check_only_shaft_speed(seed: Int) {
  var machine = Plant.new(seed)
  known = learned(machine.run(year) + [only(11, 0.0, 12)])
  check_named(Monitor.new(known), shifted(machine.run(1000), 11, 100.0), 11)
}

fn check_only_cold_thermocouple(seed: Int) {
  var rng = random.new(seed)
  var history = running.rows(edit rng, 2500) + [only(4, 15.0, 8)]
  rng.shuffle(edit history)
  known = learned(history)
  reading: List<F32> = [82.0, 2.0, 464.0, 464.0, 464.0, 464.0, 464.0, 464.0]
  check_all(Monitor.new(known), List.filled(100, reading), :healthy)
  check_near("sensor 4's lowest reading", F64(known.sensors[4].low), 15.0, 0.0)
  check_near("sensor 4's expected value", expected_of(known, reading, 4), 464.0, 5.0)
}

fn check_missed_stops(seed: Int) {
  var rng = random.new(seed)
  for missing in [4, 0] {
    var history = shifted(stopped.rows(edit rng, 300), missing, F32.nan())
    history.append(running.rows(edit rng, 2500))
    rng.shuffle(edit history)
    var without_load = Monitor.new(learned(history))
    without_load.take_out(0) catch e { panic("{e}") }
    readings = stopped.rows(edit rng, 2000)
    check_all(Monitor.new(learned(history, [])), readings, :unfamiliar)
    check_all(without_load, readings, :unfamiliar)
  }
}

fn check_held_load(seed: Int) {
  var rng = random.new(seed)
  var history = running.rows(edit rng, 2500) + peaker.held(edit rng, 2500)
  rng.shuffle(edit history)
  var monitor = Monitor.new(learned(history))
  readings = peaker.held(edit rng, 100)
  check_all(monitor, readings, :healthy)
  check_named(monitor, shifted(readings, 4, 14.0), 4)
  monitor.take_out(3) catch e { panic("{e}") }
  check_all(monitor, readings, :healthy)
  check_named(monitor, shifted(readings, 4, 14.0), 4)
}

fn main() -> u8 {
  failures = [
    failures_of(
      "a failed thermocouple among 56 gauges",
      10,
      seed => check_gauges(seed, 56, -500.0),
    ),
    failures_of("a drift among six gauges", 20, seed => check_gauges(seed, 6, 12.0)),
    failures_of("a low load after daily stops", 20, seed => check_low_load(seed, true)),
    failures_of("a low load after one stop", 20, seed => check_low_load(seed, false)),
    failures_of("a trip", 20, check_trip),
    failures_of("a trip in a year", 20, check_trip_in_a_year),
    failures_of("a row with only shaft speed", 20, check_only_shaft_speed),
    failures_of("a row with only a cold thermocouple", 20, check_only_cold_thermocouple),
    failures_of("stops that one logger missed", 20, check_missed_stops),
    failures_of("a drift at a held load", 300, check_held_load),
  ]

  if failures.sum() == 0 { 0 } else { 1 }
}
