// What a monitor makes of drifts, dead sensors, fouling and new conditions, and its episodes.
import random
import ../demo/plant { Plant, Sensor }
import ../turbine { Episode, Label, Monitor, Options, Thresholds, WrongReadingSize }
import ./checks { episodes_of, suspect }
import ./helpers { learn_running, plant_model, survey }
import ./machines { shifted }
import ./peaker { steady }

const exhaust_2: Size = Int(Sensor.exhaust_2)

// Sweeps the load up and down in mild weather.
fn sweep(count: Size, fouling: F64 = 0.0) -> List<List<F32>> {
  var machine = Plant.new(5)
  List.filled_by(count, at => {
    machine.read_at(
      125.0 + 35.0 * (F64(at) / 9.0).sin(),
      10.0 + 8.0 * (F64(at) / 23.0).sin(),
      fouling,
    )
  })
}

// The labels in order, without repeats.
fn phases(edit monitor: Monitor, readings: [List<F32>]) -> List<Label> {
  var labels = readings.map(reading => monitor.observe(reading).label)
  labels.dedup()
  labels
}

test "a healthy machine stays healthy" {
  var monitor = Monitor.new(plant_model)
  expect phases(edit monitor, sweep(500)) == [:healthy]
}

test "whichever sensor drifts is named, and cleared once it's mended" {
  sensor = each(Sensor.all)
  known = plant_model.sensors[Int(sensor)]
  drift = F32(each(-1.0, 1.0) * min(7.0 * known.spread, 0.9 * known.reach))
  var monitor = Monitor.new(plant_model)
  readings = shifted(sweep(60), Int(sensor), drift) + sweep(30)
  labels = phases(edit monitor, readings)
  expect labels == [:healthy, :suspect_sensor(Int(sensor)), :healthy]
}

test "one odd reading accuses nothing, whatever it holds" (values: [(u8, F32)], size: u8) {
  var monitor = Monitor.new(plant_model, Thresholds { persistence: each(2, 12) })
  var readings = sweep(8)
  for (at, value) in values {
    spreads = F32(F64(size % 16) * plant_model.sensors[at % 12].spread)
    readings[3][at % 12] += if at < 128 { spreads } else { value }
  }

  expect phases(edit monitor, readings).all(label => [Label.healthy, :unfamiliar].has(label))
  episodes = episodes_of(edit monitor)
  expect episodes.all(episode => episode.label == :unfamiliar)
}

test "with a `persistence` of 1, one odd reading is an episode" {
  var monitor = Monitor.new(learn_running(), Thresholds { persistence: 1 })
  var readings = List.filled(4, steady)
  readings[1][4] = 529.0
  labels = readings.map(reading => monitor.observe(reading).label)
  expect labels == [:healthy, :suspect_sensor(4), :healthy, :healthy]
  expect monitor.take_finished_episodes() == [suspect(4, 1, 1)] and monitor.open_episodes() == []
}

// Only the sensor that's furthest off is sure to be weighed, and here that keeps changing.
test "two sensors that stay off by the same amount are reported" {
  (first, second) = (each(0..12), each(0..12))
  if second <= first { return }
  sign = each(-1.0, 1.0)
  var monitor = Monitor.new(plant_model), readings = sweep(24)
  for edit reading in readings {
    for (at, direction) in [(first, 1.0), (second, sign)] {
      known = plant_model.sensors[at]
      reading[at] += F32(direction * min(7.0 * known.spread, 0.9 * known.reach))
    }
  }

  expect phases(edit monitor, readings).last() != :healthy
  expect not monitor.open_episodes().is_empty()
}

// Instruments that all measure the same thing, with a noise of 1.
fn alike(edit rng: random.Rng, sensor_count: Size, value: F64) -> List<F32> {
  List.filled_by(sensor_count, _ => F32(value + rng.normal()))
}

test "a drift that pulls the other expected values off is still one sensor's" {
  var rng = random.new(1)
  known = turbine.learn(List.filled_by(200, at => alike(edit rng, 3, F64(at))))
  var readings = List.filled_by(40, at => alike(edit rng, 3, F64(80 + at)))
  for edit reading in readings {
    reading[1] += 25.0
    expect F64(known.expected(reading)[0] - reading[0]) > 5.0 * known.sensors[0].spread
  }

  var monitor = Monitor.new(known)
  expect phases(edit monitor, readings) == [:healthy, :suspect_sensor(1)]
}

test "when two sensors disagree and there's no third, neither is singled out" {
  var rng = random.new(1)
  var monitor = Monitor.new(turbine.learn(List.filled_by(200, at => alike(edit rng, 2, F64(at)))))
  var readings = List.filled_by(40, at => alike(edit rng, 2, F64(130 + at)))
  for edit reading in readings { reading[1] += 25.0 }
  expect phases(edit monitor, readings) == [:healthy, :wider_change]
}

test "a fouled compressor is a wider change" {
  var monitor = Monitor.new(plant_model)
  expect phases(edit monitor, sweep(60, 0.03) + sweep(30)) == [:healthy, :wider_change, :healthy]
}

test "a load that was never seen is unfamiliar at once, and leaves no evidence behind" {
  var monitor = Monitor.new(plant_model), machine = Plant.new(2)
  readings = List.filled_by(40, _ => machine.read_at(30.0, 10.0)) + sweep(20)
  expect phases(edit monitor, readings) == [:unfamiliar, :healthy]
}

test "unfamiliar readings don't clear an alarm" {
  var monitor = Monitor.new(plant_model), machine = Plant.new(2)
  idling = List.filled_by(40, _ => machine.read_at(30.0, 10.0))
  readings = sweep(30, 0.03) + idling + sweep(1)
  expect phases(edit monitor, readings) == [:healthy, :wider_change, :unfamiliar, :wider_change]
}

test "a verdict has the model's own expected values, whatever came before" (values: [(u8, F32)]) {
  var monitor = Monitor.new(plant_model)
  for at, healthy in sweep(min(values.size, 20)) {
    var reading = copy healthy
    reading[values[at].0 % 12] += values[at].1
    verdict = monitor.observe(reading)
    expect verdict.expected == plant_model.expected(reading)
    expect (verdict.label == :unfamiliar) == not plant_model.is_familiar(reading)
  }
}

test "a monitor refuses a reading of the wrong size" {
  var monitor = Monitor.new(plant_model)
  expect monitor.observe([]) fails WrongReadingSize { size: 0, sensor_count: 12 }
  expect monitor.reading_count == 0
}

test "an episode is open while the drift lasts, and is handed over once when it ends" {
  var monitor = Monitor.new(plant_model)
  _ = phases(edit monitor, sweep(10) + shifted(sweep(30), exhaust_2, 15.0))
  drift = Episode { label: :suspect_sensor(6), first: 21, last: 39, sensors: [6] }
  expect monitor.open_episodes() == [drift] and monitor.take_finished_episodes() == []

  _ = phases(edit monitor, sweep(30))
  expect monitor.open_episodes() == []
  expect monitor.take_finished_episodes() == [Episode { ..drift, last: 50 }]
  expect monitor.take_finished_episodes() == []
}

test "a dead sensor is unfamiliar, and is named once that persists" {
  var monitor = Monitor.new(plant_model)
  dead = shifted(sweep(30), exhaust_2, each(F32.nan(), -9999.0, F32.infinity()))
  expect phases(edit monitor, dead) == [:unfamiliar]
  expect monitor.open_episodes() == [
    Episode { label: :suspect_sensor(6), first: 11, last: 29, sensors: [6] },
    Episode { label: :unfamiliar, first: 0, last: 29, sensors: [6] },
  ]
}

test "a dead sensor doesn't hide a change in the machine" {
  var monitor = Monitor.new(plant_model)
  _ = phases(edit monitor, shifted(sweep(40, 0.03), exhaust_2, F32.nan()))
  expect monitor.open_episodes().map(episode => episode.label) == [:wider_change, :unfamiliar]
}

test "repeated dropouts make one episode, and accuse nothing" {
  var monitor = Monitor.new(plant_model), readings = sweep(60)
  for at in 5..40 by 5 { readings[at][6] = F32.nan() }
  _ = phases(edit monitor, readings)
  expect monitor.open_episodes() == []
  expect monitor.take_finished_episodes()
    == [Episode { label: :unfamiliar, first: 5, last: 35, sensors: [6] }]
}

type Spell = normal | drifting(Sensor) | dead(Sensor) | fouled | idling
type Spells = List<(Spell, u8)> where it.size <= 12

fn readings_of(spell: Spell, count: Size) -> List<List<F32>> {
  var machine = Plant.new(2)
  match spell {
    :normal => sweep(count)
    :drifting(sensor) => shifted(sweep(count), Int(sensor), F32(10.0 * sensor.noise))
    :dead(sensor) => shifted(sweep(count), Int(sensor), F32.nan())
    :fouled => sweep(count, 0.03)
    :idling => List.filled_by(count, _ => machine.read_at(30.0, 10.0))
  }
}

test "the episodes account for every label" (spells: Spells, persistence: u8) {
  var monitor = Monitor.new(plant_model, Thresholds { persistence: 1 + u32(persistence % 4) })
  readings = spells.flat_map(((spell, count)) => readings_of(spell, 1 + count % 8))
  labels = readings.map(reading => monitor.observe(reading).label)
  found = episodes_of(edit monitor)
  for at, label in labels {
    around = found.filter(episode => episode.first <= at <= episode.last)
    expect around.count(episode => episode.label == label) == Int(label != :healthy)
    expect around.all(episode => [episode.label, label].has(:unfamiliar) or episode.label == label)
  }

  for episode in found {
    expect [episode.label, :unfamiliar].has(labels[episode.first])
    expect [episode.label, :unfamiliar].has(labels[episode.last])
    if episode.label is :suspect_sensor(sensor) { expect episode.sensors == [sensor] }
    if episode.label is :wider_change { expect episode.sensors.size >= 2 }
  }
}

test "weather just beyond the history is unfamiliar if it's known to be a condition" {
  var machine = Plant.new(2)
  heat_wave = List.filled_by(30, _ => machine.read_at(120.0, 29.5))
  var unaware = Monitor.new(plant_model)
  expect phases(edit unaware, heat_wave).last() == :wider_change

  options = Options { row_limit: 128, conditions: [Int(Sensor.load), Int(Sensor.air_temperature)] }
  var aware = Monitor.new(turbine.learn(survey(1, 600), options))
  expect phases(edit aware, heat_wave + sweep(5)) == [:unfamiliar, :healthy]
  expect aware.open_episodes().map(episode => episode.label) == [:unfamiliar]
  expect phases(edit aware, sweep(30, 0.03)) == [:healthy, :wider_change]
}

// The plain version gathers episodes with the real code, so this works them out from the labels.
test "episodes begin and end where the labels say" (spells: Spells, persistence: u8) {
  patience = 1 + persistence % 4
  var monitor = Monitor.new(plant_model, Thresholds { persistence: u32(patience) })
  var labels = List<Label>(), finished = List<Episode>()
  for reading in spells.flat_map(((spell, count)) => readings_of(spell, 1 + count % 8)) {
    labels.push(monitor.observe(reading).label)
    finished.append(monitor.take_finished_episodes())
  }

  var stretches = List<(Int, Int)>()
  for at, label in labels {
    if label != :unfamiliar { continue }
    if edit stretches.last() is some(last) and at - last.1 <= Int(patience) {
      last.1 = at
    } else {
      stretches.push((at, at))
    }
  }

  found = finished + monitor.open_episodes()
  unfamiliar = found.filter(episode => episode.label == :unfamiliar)
  expect unfamiliar.map(episode => (episode.first, episode.last)) == stretches
  expect monitor.open_episodes().any(episode => episode.label == :unfamiliar)
    == labels.last_items(patience).has(:unfamiliar)

  // A fault isn't cut in two while its label stays the same.
  for episode in found.filter(episode => episode.label != :unfamiliar) {
    expect labels.get(episode.first - 1) != episode.label
    expect labels.get(episode.last + 1) != episode.label
  }
}
