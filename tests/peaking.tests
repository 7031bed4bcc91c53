// Time spent in one way of running mustn't spoil the judging of another.
import random
import ../turbine { Monitor }
import ./checks { episodes_of, learned, watch }
import ./helpers { expect_watched }
import ./machines { shifted }
import ./peaker { Duty, running, steady, stopped }

test "a turbine that was mostly stopped is judged fairly, running or not" {
  set_time_limit(120s)
  var rng = random.new(1)
  count: Size = each(2500, 1000)
  history = peaker.history(edit rng, [(running, count), (stopped, 50_000 - count)])
  known = turbine.learn(history, peaker.options)
  expect_watched(edit rng, known, running)
  expect_watched(edit rng, known, stopped)
}

test "one stopped row doesn't spoil the judging of a running turbine" {
  set_time_limit(120s)
  var rng = random.new(1)
  history = peaker.history(edit rng, [(running, 50_000), (stopped, 1)])
  expect_watched(edit rng, turbine.learn(history, peaker.options), running)
}

test "a stop that's logged as one row, over and over, doesn't set the spreads" {
  set_time_limit(120s)
  var rng = random.new(1)
  parked = stopped.rows(edit rng, 1)[0]
  known = turbine.learn(running.rows(edit rng, 1000) + List.filled(49_000, parked), peaker.options)
  expect_watched(edit rng, known, running)
  expect watch(Monitor.new(known), List.filled(100, parked)).faults == []
}

test "a noisier way of running is allowed its noise, and doesn't hide a drift in another" {
  set_time_limit(120s)
  var rng = random.new(1)
  idling = Duty { least_load: 30.0, most_load: 35.0, noise: 10.0 }
  known =
    turbine.learn(peaker.history(edit rng, [(running, 49_000), (idling, 1000)]), peaker.options)
  expect_watched(edit rng, known, running)
  expect watch(Monitor.new(known), idling.rows(edit rng, 2000).sorted_by(row => row[1])).faults
    == []
}

// Noisy rows from between stopped and running.
fn starts(edit rng: random.Rng, count: Size) -> List<List<F32>> {
  List.filled_by(count, _ => 80.0 * rng.float()).flat_map(load => {
    Duty { least_load: load, most_load: load, heat: 4.75 * load, noise: 25.0 }.rows(edit rng, 1)
  })
}

test "a few rows from starts don't set the spreads, though they lead up to a way of running" {
  set_time_limit(120s)
  var rng = random.new(each(0..4))
  rare = starts(edit rng, 20)
  known = turbine.learn(running.rows(edit rng, 2500) + rare, peaker.options)
  expect known.sensors[2..].all(sensor => 1.7 <= sensor.spread <= 2.5)
}

test "starts are just as rare when the stops are all copies of one row" {
  set_time_limit(120s)
  var rng = random.new(1)
  parked = List.filled(49_000, stopped.rows(edit rng, 1)[0])
  known =
    turbine.learn(running.rows(edit rng, 1000) + starts(edit rng, 300) + parked, peaker.options)
  expect_watched(edit rng, known, running)
}

test "naming a condition twice changes nothing" {
  set_time_limit(120s)
  var rng = random.new(1)
  history = peaker.history(edit rng, [(running, 2500), (stopped, 2500)])
  var once = Monitor.new(learned(history, [0, 1])), twice = Monitor.new(learned(history, [0, 1, 0]))
  expect once.model.states == twice.model.states and once.spreads() == twice.spreads()

  healthy = [running, stopped].flat_map(duty => duty.rows(edit rng, 500))
  for reading in healthy + shifted(List.filled(100, steady), 4, 14.0) {
    expect once.observe(reading) == twice.observe(reading)
  }

  expect episodes_of(edit once) == episodes_of(edit twice)
}
