// Learns a whole simulated year with the default options, and checks what's found in the next.
import ../../turbine { Episode, Label, Model, Monitor, Options }
import ../../demo/plant { Plant, Sensor, readings_per_day }
import ../checks { Misjudged, watch }

const year = 365 * readings_per_day

fn check_memory(model: Model, history: [List<F32>]) {
  if model.states.size != 512 { fail Misjudged { what: "{model.states.size} states" } }
  for sensor in Sensor.all {
    remembered = model.states.map(state => state[Int(sensor)])
    seen = history.map(row => row[Int(sensor)])
    if (remembered.min(), remembered.max()) != (seen.min(), seen.max()) {
      fail Misjudged { what: "an extreme of {sensor.title} was forgotten" }
    }
  }
}

fn check_healthy_year(model: Model, start: Plant) {
  var machine = copy start
  flagged = watch(Monitor.new(model), machine.run(year)).labels.count(label => label != :healthy)
  if flagged > year / 500 {
    fail Misjudged { what: "{flagged} healthy readings were flagged" }
  }
}

// The drift reaches 15 times the sensor's noise in two weeks.
fn check_slow_drift(model: Model, start: Plant, sensor: Sensor, direction: F64) {
  count = 14 * readings_per_day
  var monitor = Monitor.new(model), machine = copy start
  for at in 0..count {
    var reading = machine.next()
    reading[Int(sensor)] += F32(direction * 15.0 * sensor.noise * F64(at) / F64(count))
    _ = monitor.observe(reading)
  }

  suspect = Label.suspect_sensor(Int(sensor))
  open = monitor.open_episodes()
  found = monitor.take_finished_episodes() + open
  is_named = open.any(episode => episode.label == suspect and episode.first < count * 2 / 3)
  if not is_named or found.any(episode => not [suspect, :unfamiliar].has(episode.label)) {
    fail Misjudged { what: "a drift in {sensor.title} gave {found}" }
  }
}

fn check_slow_fouling(model: Model, start: Plant) {
  count = 14 * readings_per_day
  var monitor = Monitor.new(model), machine = copy start
  for at in 0..count {
    _ = monitor.observe(machine.next(0.03 * F64(at) / F64(count)))
  }

  open = monitor.open_episodes()
  if not open.any(episode => episode.label == :wider_change and episode.first < count / 2) {
    fail Misjudged { what: "slow fouling gave {open}" }
  }
}

fn main() {
  var machine = Plant.new(1)
  history = machine.run(year)
  conditions: List<Size> = [Int(Sensor.load), Int(Sensor.air_temperature)]
  model = turbine.learn(history, Options { conditions })
  check_memory(model, history)
  check_healthy_year(model, machine)
  for sensor in Sensor.all {
    for direction in [-1.0, 1.0] { check_slow_drift(model, machine, sensor, direction) }
  }

  check_slow_fouling(model, machine)
}
