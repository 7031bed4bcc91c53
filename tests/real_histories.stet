// The owner's cases of histories that have stops, trips and blanks. test/real_histories.sh runs it.
import random
import ../demo/plant { Plant, readings_per_day }
import ../turbine { Label, Monitor }
import ./checks { check_all, check_fair, check_named, failures_of, learned, shifted }
import ./peaker { running, steady, stopped, with_gauges }

const year = 365 * readings_per_day

fn check_gauges(seed: Int, gauge_count: Size, offset: F32) {
  var rng = random.new(seed)
  rows = peaker.history(edit rng, [(running, 2500), (stopped, 47_500)])
  monitor = Monitor.new(learned(with_gauges(edit rng, rows, gauge_count)))
  readings = List.filled(100, steady + List<F32>.filled(gauge_count, 0.5))
  failed = shifted(readings, 4, offset)
  check_named(monitor, failed, 4)
  if offset == -500.0 and checks.watch(monitor, failed).labels.has(:healthy) {
    fail checks.Misjudged { what: "a failed thermocouple was healthy" }
  }

  for duty in [running, stopped] {
    healthy = duty.rows(edit rng, 5000)
    check_fair(monitor, with_gauges(edit rng, healthy, gauge_count))
  }
}

fn check_low_load(seed: Int, is_daily: Bool) {
  var machine = Plant.new(seed), history = machine.run(year)
  if is_daily {
    for at, edit row in history {
      if at % readings_per_day >= 72 { row = plant.at_rest(row[1]) }
    }
  } else {
    history.push(plant.at_rest(12.0))
  }

  monitor = Monitor.new(learned(history))
  for (load, label) in [(76.0, Label.unfamiliar), (74.0, :unfamiliar), (120.0, :healthy)] {
    check_all(monitor, List.filled_by(200, _ => machine.read_at(load, 12.0)), label)
  }
}

fn check_held_load(seed: Int) {
  var rng = random.new(seed)
  var history = running.rows(edit rng, 2500) + peaker.held(edit rng, 2500)
  rng.shuffle(edit history)
  var monitor = Monitor.new(learned(history))
  readings = peaker.held(edit rng, 100)
  check_all(monitor, readings, :healthy)
  check_named(monitor, shifted(readings, 4, 14.0), 4)
  monitor.take_out(3) catch e { panic("{e}") }
  check_all(monitor, readings, :healthy)
  check_named(monitor, shifted(readings, 4, 14.0), 4)
}

fn main() -> u8 {
  failures = [
    failures_of(
      "a failed thermocouple among 56 gauges",
      10,
      seed => check_gauges(seed, 56, -500.0),
    ),
    failures_of("a drift among six gauges", 20, seed => check_gauges(seed, 6, 12.0)),
    failures_of("a low load after daily stops", 20, seed => check_low_load(seed, true)),
    failures_of("a low load after one stop", 20, seed => check_low_load(seed, false)),
    failures_of("a drift at a held load", 300, check_held_load),
  ]

  if failures.sum() == 0 { 0 } else { 1 }
}
