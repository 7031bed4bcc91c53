// With sensors out of service, the rest are judged fairly, and as closely as they can be.
import random
import ../turbine { Episode, Label, Monitor, Options }
import ./helpers { episodes_of, monitor_without }
import ./peaker { Duty, running, stopped, with_probes }

// The sensors that are out are missing.
fn labels_of(edit monitor: Monitor, take readings: List<List<F32>>) -> List<Label> {
  for edit reading in readings {
    for at in monitor.out_of_service { reading[at] = F32.nan() }
  }

  readings.map(reading => monitor.observe(reading).label)
}

fn expect_fair(take monitor: Monitor, readings: [List<F32>]) {
  labels = labels_of(edit monitor, readings)
  expect labels.count(label => label is :suspect_sensor(_) | :wider_change) <= readings.size / 100
  expect labels.count(label => label == :unfamiliar) <= 3 * readings.size / 100
}

fn faults(take monitor: Monitor, readings: [List<F32>]) -> List<Episode> {
  _ = labels_of(edit monitor, readings)
  episodes_of(edit monitor).filter(episode => episode.label != :unfamiliar)
}

fn expect_named(monitor: Monitor, take readings: List<List<F32>>, faulty: Size, offset: F32) {
  for edit reading in readings { reading[faulty] += offset }
  found = faults(monitor, readings)
  expect found.map(fault => fault.label) == [:suspect_sensor(faulty)]
  expect found[0].first < 20
}

// How many times as wide a sensor's spread is as the model's.
fn widening(monitor: Monitor, at: Size) -> F64 {
  (monitor.spreads()[at] else panic("it's in service")) / monitor.model.sensors[at].spread
}

fn vibrating(edit rng: random.Rng, count: Size) -> List<List<F32>> {
  running.rows(edit rng, count).map(row => {
    vibration = 2.0 + 4.0 * rng.float()
    with_probes(edit rng, row, vibration)
  })
}

test "little is lost with two of six thermocouples out" {
  var rng = random.new(1)
  monitor = monitor_without(turbine.learn(running.rows(edit rng, 2500), peaker.options), [5, 3])
  expect_fair(monitor, running.rows(edit rng, 5000))
  expect 1.0 <= widening(monitor, 4) <= 1.5
  expect monitor.spreads().map(spread => spread is none)
    == List.filled_by(8, at => at == 3 or at == 5)
}

test "with air out, load is harder to predict, and a drifting thermocouple is still named" {
  var rng = random.new(1)
  monitor = monitor_without(turbine.learn(running.rows(edit rng, 2500), peaker.options), [1])
  expect_fair(monitor, running.rows(edit rng, 5000))
  expect widening(monitor, 0) >= 2.0
  expect_named(monitor, running.rows(edit rng, 500), 4, 14.0)
}

test "a turbine that was mostly stopped is judged fairly with sensors out, running or not" {
  set_time_limit(120s)
  var rng = random.new(1)
  history = peaker.history(edit rng, [(running, 2500), (stopped, 47_500)])
  out: List<Int> = each([0], [1], [3, 5])
  monitor = monitor_without(turbine.learn(history, peaker.options), out)
  for duty in [running, stopped] {
    expect_fair(monitor, duty.rows(edit rng, 5000))
    expect_named(monitor, duty.rows(edit rng, 500), 4, 14.0)
  }

  // While it's stopped, these are predicted about as well as ever, even if load is out.
  expect_named(monitor, stopped.rows(edit rng, 100), 4, 4.0)
  at_rest: List<F32> = [0.0, 3.0, 3.0, 3.0, 3.0, 3.0, 3.0, 3.0]
  expect_named(Monitor.new(monitor.model), List.filled(100, at_rest), 1, 5.0)
  if out != [1] { expect_named(monitor, List.filled(100, at_rest), 1, 5.0) }
}

test "the last of three probes isn't accused, and a drift elsewhere is named" {
  set_time_limit(120s)
  var rng = random.new(1)
  monitor = monitor_without(turbine.learn(vibrating(edit rng, 2500), peaker.options), [8, 9])
  expect_fair(monitor, vibrating(edit rng, 5000))
  expect widening(monitor, 10) >= 5.0
  expect_named(monitor, vibrating(edit rng, 500), 4, 20.0)
}

test "with one of three probes out, the other two are twins" {
  set_time_limit(120s)
  var rng = random.new(1)
  monitor = monitor_without(turbine.learn(vibrating(edit rng, 2500), peaker.options), [8])
  var readings = List.filled_by(100, _ => with_probes(edit rng, peaker.steady, 5.9))
  expect_named(monitor, readings, 9, F32.nan())

  for edit reading in readings { reading[9] -= 0.7 }
  expect faults(monitor, readings).map(fault => (fault.label, fault.sensors))
    == [(:wider_change, [9, 10])]
}

test "the last probe isn't accused for lingering at a level that's rare in the history" {
  set_time_limit(120s)
  var rng = random.new(1)
  history = running.rows(edit rng, 900).map(row => {
    vibration = rng.float() + if rng.chance(0.03) { 6.0 } else { 2.0 }
    with_probes(edit rng, row, vibration)
  })

  monitor = monitor_without(turbine.learn(history, peaker.options), [8, 9])
  expect faults(monitor, List.filled_by(100, _ => with_probes(edit rng, peaker.steady, 6.5))) == []
}

test "a noisy way isn't judged as a quiet one, though the sensor that told them apart is out" {
  set_time_limit(120s)
  var rng = random.new(1)

  // Sensor 8 says which of two fuels is burning.
  quiet = Duty { ..running, noise: 0.1 }
  history = running.rows(edit rng, 1000).map(row => row + [1.0])
    + quiet.rows(edit rng, 19_000).map(row => row + [0.0])
  monitor = monitor_without(turbine.learn(history, Options { conditions: [0, 1, 8] }), [8])
  lingering = running.rows(edit rng, 200).flat_map(row => List.filled(25, row + [1.0]))
  expect_fair(monitor, lingering)
}

test "a stop that's logged as one row isn't accused when nothing else shows that it's stopped" {
  set_time_limit(120s)
  var rng = random.new(1)
  parked = stopped.rows(edit rng, 1)[0]
  known = turbine.learn(running.rows(edit rng, 1000) + List.filled(9000, parked), peaker.options)
  monitor = monitor_without(known, [each(0, 4), 2, 3, 5, 6, 7])
  expect faults(monitor, List.filled(100, parked)) == []
  expect_fair(monitor, running.rows(edit rng, 1000))
}
