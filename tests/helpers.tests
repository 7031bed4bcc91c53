import random
import ../demo/plant { Plant }
import ../turbine { Episode, Model, Monitor, Options }

// Readings from all over the plant's range of load and weather.
pub fn survey(seed: Int, count: Size) -> List<List<F32>> {
  var machine = Plant.new(seed), rng = random.new(seed)
  List.filled_by(count, _ => machine.read_at(80.0 + 90.0 * rng.float(), 30.0 * rng.float() - 5.0))
}

pub const learned = turbine.learn(survey(1, 600), Options { row_limit: 128 }) catch e {
  panic("{e}")
}

// The fault episodes that a new monitor finds in some readings.
pub fn faults_of(known: Model, readings: [List<F32>]) -> List<Episode> {
  var monitor = Monitor.new(known)
  for reading in readings { _ = monitor.observe(reading) }
  episodes = monitor.take_finished_episodes() + monitor.open_episodes()
  episodes.filter(episode => episode.label != :unfamiliar)
}

// A new monitor, with some sensors out of service.
pub fn monitor_without(known: Model, out: [Int]) -> Monitor {
  var monitor = Monitor.new(known)
  for sensor in out { monitor.take_out(sensor) }
  monitor
}

pub fn episodes_of(edit monitor: Monitor) -> List<Episode> {
  monitor.take_finished_episodes() + monitor.open_episodes()
}
