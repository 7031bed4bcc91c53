// With sensors out of service, the rest are judged fairly, and as closely as they can be.
import random
import ../turbine { Monitor, Options }
import ./checks { check_fair, check_named_soon, watch }
import ./helpers { monitor_without }
import ./machines { shifted }
import ./peaker { Duty, running, stopped, with_probes }

// How many times as wide a sensor's spread is as the model's.
fn widening(monitor: Monitor, at: Size) -> F64 {
  (monitor.spreads()[at] else panic("it's in service")) / monitor.model.sensors[at].spread
}

fn vibrating(edit rng: random.Rng, count: Size) -> List<List<F32>> {
  running.rows(edit rng, count).map(row => {
    vibration = 2.0 + 4.0 * rng.float()
    with_probes(edit rng, row, vibration)
  })
}

test "little is lost with two of six thermocouples out" {
  var rng = random.new(1)
  monitor = monitor_without(turbine.learn(running.rows(edit rng, 2500), peaker.options), [5, 3])
  expect check_fair(watch(monitor, running.rows(edit rng, 5000)).labels) succeeds
  expect 1.0 <= widening(monitor, 4) <= 1.5
  expect monitor.spreads().map(spread => spread is none)
    == List.filled_by(8, at => at == 3 or at == 5)
}

test "with air out, load is harder to predict, and a drifting thermocouple is still named" {
  var rng = random.new(1)
  monitor = monitor_without(turbine.learn(running.rows(edit rng, 2500), peaker.options), [1])
  expect check_fair(watch(monitor, running.rows(edit rng, 5000)).labels) succeeds
  expect widening(monitor, 0) >= 2.0
  expect check_named_soon(monitor, shifted(running.rows(edit rng, 500), 4, 14.0), 4) succeeds
}

test "a turbine that was mostly stopped is judged fairly with sensors out, running or not" {
  set_time_limit(120s)
  var rng = random.new(1)
  history = peaker.history(edit rng, [(running, 2500), (stopped, 47_500)])
  out: List<Int> = each([0], [1], [3, 5])
  monitor = monitor_without(turbine.learn(history, peaker.options), out)
  for duty in [running, stopped] {
    expect check_fair(watch(monitor, duty.rows(edit rng, 5000)).labels) succeeds
    expect check_named_soon(monitor, shifted(duty.rows(edit rng, 500), 4, 14.0), 4) succeeds
  }

  // While it's stopped, these are predicted about as well as ever, even if load is out.
  expect check_named_soon(monitor, shifted(stopped.rows(edit rng, 100), 4, 4.0), 4) succeeds
  at_rest: List<F32> = [0.0, 3.0, 3.0, 3.0, 3.0, 3.0, 3.0, 3.0]
  warm_air = shifted(List.filled(100, at_rest), 1, 5.0)
  expect check_named_soon(Monitor.new(monitor.model), warm_air, 1) succeeds
  if out != [1] { expect check_named_soon(monitor, warm_air, 1) succeeds }
}

test "the last of three probes isn't accused, and a drift elsewhere is named" {
  set_time_limit(120s)
  var rng = random.new(1)
  monitor = monitor_without(turbine.learn(vibrating(edit rng, 2500), peaker.options), [8, 9])
  expect check_fair(watch(monitor, vibrating(edit rng, 5000)).labels) succeeds
  expect widening(monitor, 10) >= 5.0
  expect check_named_soon(monitor, shifted(vibrating(edit rng, 500), 4, 20.0), 4) succeeds
}

test "with one of three probes out, the other two are twins" {
  set_time_limit(120s)
  var rng = random.new(1)
  monitor = monitor_without(turbine.learn(vibrating(edit rng, 2500), peaker.options), [8])
  var readings = List.filled_by(100, _ => with_probes(edit rng, peaker.steady, 5.9))
  expect check_named_soon(monitor, shifted(readings, 9, F32.nan()), 9) succeeds

  for edit reading in readings { reading[9] -= 0.7 }
  expect watch(monitor, readings).faults.map(fault => (fault.label, fault.sensors))
    == [(:wider_change, [9, 10])]
}

test "the last probe isn't accused for lingering at a level that's rare in the history" {
  set_time_limit(120s)
  var rng = random.new(1)
  history = running.rows(edit rng, 900).map(row => {
    vibration = rng.float() + if rng.chance(0.03) { 6.0 } else { 2.0 }
    with_probes(edit rng, row, vibration)
  })

  monitor = monitor_without(turbine.learn(history, peaker.options), [8, 9])
  expect watch(monitor, List.filled_by(100, _ => with_probes(edit rng, peaker.steady, 6.5))).faults
    == []
}

test "a noisy way isn't judged as a quiet one, though the sensor that told them apart is out" {
  set_time_limit(120s)
  var rng = random.new(1)

  // Sensor 8 says which of two fuels is burning.
  quiet = Duty { ..running, noise: 0.1 }
  history = running.rows(edit rng, 1000).map(row => row + [1.0])
    + quiet.rows(edit rng, 19_000).map(row => row + [0.0])
  monitor = monitor_without(turbine.learn(history, Options { conditions: [0, 1, 8] }), [8])
  lingering = running.rows(edit rng, 200).flat_map(row => List.filled(25, row + [1.0]))
  expect check_fair(watch(monitor, lingering).labels) succeeds
}

test "a stop that's logged as one row isn't accused when nothing else shows that it's stopped" {
  set_time_limit(120s)
  var rng = random.new(1)
  parked = stopped.rows(edit rng, 1)[0]
  known = turbine.learn(running.rows(edit rng, 1000) + List.filled(9000, parked), peaker.options)
  monitor = monitor_without(known, [each(0, 4), 2, 3, 5, 6, 7])
  expect watch(monitor, List.filled(100, parked)).faults == []
  expect check_fair(watch(monitor, running.rows(edit rng, 1000)).labels) succeeds
}
