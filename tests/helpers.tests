// The models that several test files start from.
import random
import ../demo/plant { Plant }
import ../turbine { Model, Monitor, Options }
import ./checks { check_fair, check_named_soon, watch }
import ./machines { shifted }
import ./peaker { Duty }

// Readings from all over the plant's range of load and weather.
pub fn survey(seed: Int, count: Size) -> List<List<F32>> {
  var machine = Plant.new(seed), rng = random.new(seed)
  List.filled_by(count, _ => machine.read_at(80.0 + 90.0 * rng.float(), 30.0 * rng.float() - 5.0))
}

pub const plant_model = turbine.learn(survey(1, 600), Options { row_limit: 128 }) catch e {
  panic("{e}")
}

pub fn learn_running() -> Model {
  var rng = random.new(1)
  turbine.learn(peaker.running.rows(edit rng, 2500), peaker.options)
}

// A new monitor, with some sensors out of service.
pub fn monitor_without(known: Model, out: [Int]) -> Monitor {
  var monitor = Monitor.new(known)
  for sensor in out { monitor.take_out(sensor) }
  monitor
}

// Healthy readings pass in this way of running, and a thermocouple that's 12 degrees high is named.
pub fn expect_watched(edit rng: random.Rng, known: Model, duty: Duty) {
  expect check_fair(watch(Monitor.new(known), duty.rows(edit rng, 5000)).labels) succeeds
  expect check_named_soon(
    Monitor.new(known),
    shifted(duty.rows(edit rng, 500), 4, 12.0),
    4,
  ) succeeds
}
