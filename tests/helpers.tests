import random
import ../demo/plant { Plant }
import ../turbine { Episode, Model, Monitor, Options }
import ./peaker { Duty }

// Readings from all over the plant's range of load and weather.
pub fn survey(seed: Int, count: Size) -> List<List<F32>> {
  var machine = Plant.new(seed), rng = random.new(seed)
  List.filled_by(count, _ => machine.read_at(80.0 + 90.0 * rng.float(), 30.0 * rng.float() - 5.0))
}

pub const learned = turbine.learn(survey(1, 600), Options { row_limit: 128 }) catch e {
  panic("{e}")
}

// The fault episodes that a new monitor finds in some readings.
pub fn faults_of(known: Model, readings: [List<F32>]) -> List<Episode> {
  var monitor = Monitor.new(known)
  for reading in readings { _ = monitor.observe(reading) }
  episodes = monitor.take_finished_episodes() + monitor.open_episodes()
  episodes.filter(episode => episode.label != :unfamiliar)
}

// A new monitor, with some sensors out of service.
pub fn monitor_without(known: Model, out: [Int]) -> Monitor {
  var monitor = Monitor.new(known)
  for sensor in out { monitor.take_out(sensor) }
  monitor
}

pub fn episodes_of(edit monitor: Monitor) -> List<Episode> {
  monitor.take_finished_episodes() + monitor.open_episodes()
}

// Expects healthy readings to pass, and a thermocouple that's 12 degrees high to be named.
pub fn expect_fair(edit rng: random.Rng, known: Model, duty: Duty) {
  var monitor = Monitor.new(known)
  labels = duty.rows(edit rng, 5000).map(reading => monitor.observe(reading).label)
  expect labels.count(label => label is :suspect_sensor(_) | :wider_change) <= 50
  expect labels.count(label => label == :unfamiliar) <= 150

  var drifted = duty.rows(edit rng, 500)
  for edit reading in drifted { reading[4] += 12.0 }
  faults = faults_of(known, drifted)
  expect faults.map(fault => fault.label) == [:suspect_sensor(4)]
  expect faults[0].first < 20
}
