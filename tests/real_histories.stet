// The owner's cases of histories that have stops, trips and blanks. test/real_histories.sh runs it.
import random
import ../turbine { Monitor }
import ./checks { check_all, check_fair, check_named, failures_of, learned, shifted }
import ./peaker { running, steady, stopped, with_gauges }

fn check_gauges(seed: Int, gauge_count: Size, offset: F32) {
  var rng = random.new(seed)
  rows = peaker.history(edit rng, [(running, 2500), (stopped, 47_500)])
  monitor = Monitor.new(learned(with_gauges(edit rng, rows, gauge_count)))
  readings = List.filled(100, steady + List<F32>.filled(gauge_count, 0.5))
  failed = shifted(readings, 4, offset)
  check_named(monitor, failed, 4)
  if offset == -500.0 and checks.watch(monitor, failed).labels.has(:healthy) {
    fail checks.Misjudged { what: "a failed thermocouple was healthy" }
  }

  for duty in [running, stopped] {
    healthy = duty.rows(edit rng, 5000)
    check_fair(monitor, with_gauges(edit rng, healthy, gauge_count))
  }
}

fn check_held_load(seed: Int) {
  var rng = random.new(seed)
  var history = running.rows(edit rng, 2500) + peaker.held(edit rng, 2500)
  rng.shuffle(edit history)
  var monitor = Monitor.new(learned(history))
  readings = peaker.held(edit rng, 100)
  check_all(monitor, readings, :healthy)
  check_named(monitor, shifted(readings, 4, 14.0), 4)
  monitor.take_out(3) catch e { panic("{e}") }
  check_all(monitor, readings, :healthy)
  check_named(monitor, shifted(readings, 4, 14.0), 4)
}

fn main() -> u8 {
  failures = [
    failures_of(
      "a failed thermocouple among 56 gauges",
      10,
      seed => check_gauges(seed, 56, -500.0),
    ),
    failures_of("a drift among six gauges", 20, seed => check_gauges(seed, 6, 12.0)),
    failures_of("a drift at a held load", 300, check_held_load),
  ]

  if failures.sum() == 0 { 0 } else { 1 }
}
