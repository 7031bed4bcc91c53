// A thermocouple with a loose wire is far off now and then, and right in between.
import random
import ../demo/plant
import ../turbine { Monitor, Thresholds }
import ./checks { suspect, watch }
import ./helpers { learn_running, plant_model }
import ./peaker { steady }

// Sensor 4 reads `value` in reading 0, and again after every `step` as far as `last`.
fn loose(value: F32, step: Int, last: Int) -> List<List<F32>> {
  var readings = List.filled(1100, steady)
  for at in 0..=last / step { readings[at * step][4] = value }
  readings
}

test "a sensor that's far off in every fourth reading is named, until it's mended" {
  known = learn_running()
  readings = loose(each(495.0, 535.0), 4, 996)
  expect watch(Monitor.new(known), readings).faults == [suspect(4, 44, 1007)]

  var monitor = Monitor.new(known)
  for at, reading in readings {
    expect monitor.observe(reading).label
      == if 44 <= at <= 1007 { :suspect_sensor(4) } else { :healthy }
  }
}

test "far-off readings add up, unless there are `persistence` others between them" {
  known = learn_running()
  expect watch(Monitor.new(known), loose(495.0, 12, 996)).faults == [suspect(4, 132, 1007)]
  expect watch(Monitor.new(known), loose(495.0, 13, 988)).faults == []
}

test "fewer than `persistence` far-off readings accuse nothing" {
  expect watch(Monitor.new(learn_running()), loose(495.0, 4, 40)).faults == []
}

test "a sensor that's about 5 spreads off in every fourth reading isn't accused" {
  expect watch(Monitor.new(learn_running()), loose(505.0, 4, 996)).faults == []
}

test "a sensor that's missing from every fourth reading is named, and those are unfamiliar" {
  known = learn_running()
  readings = loose(F32.nan(), 4, 996)
  expect watch(Monitor.new(known), readings).faults == [suspect(4, 44, 1007)]

  var monitor = Monitor.new(known)
  for reading in readings {
    expect (monitor.observe(reading).label == :unfamiliar) == reading[4].is_nan()
  }
}

test "any sensor that keeps going far off is named, however its bad readings are spaced" (
  seed: u32,
) {
  var rng = random.new(seed)
  (faulty, persistence) = (rng.below(12), 1 + rng.below(8))
  var monitor = Monitor.new(plant_model, Thresholds { persistence: u32(persistence) })
  healthy = plant.Sensor.all.map(kind => F32(plant.true_value(kind, 120.0, 10.0)))
  for count in 1..=2 * persistence {
    var reading = copy healthy
    spreads = [12.0, -12.0, 1e9, F64.nan()][rng.below(4)]
    reading[faulty] += F32(spreads * plant_model.sensors[faulty].spread)
    for each_reading in [reading] + List.filled(rng.below(persistence), healthy) {
      _ = monitor.observe(each_reading)
      open = monitor.open_episodes().map(episode => episode.label)
      expect open.has(:suspect_sensor(faulty)) == (count >= persistence)
    }
  }

  for _ in 0..persistence { _ = monitor.observe(healthy) }
  expect monitor.open_episodes() == []
}

test "readings that can't be judged neither add to the count nor end it" {
  var unknown_load = copy steady, readings = List<List<F32>>()
  (unknown_load[0], unknown_load[4]) = (30.0, each(495.0, 515.0))
  for reading in loose(495.0, 4, 44)[..60] {
    readings.append([reading] + List.filled(19, unknown_load))
  }

  expect watch(Monitor.new(learn_running()), readings).faults == [suspect(4, 44 * 20, 55 * 20)]
}

test "a loose wire is found while another sensor is further off" {
  var readings = loose(495.0, 4, 1096)
  for edit reading in readings { reading[6] += 24.0 }
  found =
    watch(Monitor.new(learn_running()), readings).faults.map(fault => (fault.label, fault.first))
  expect found == [(:suspect_sensor(6), 11), (:wider_change, 44)]
}
