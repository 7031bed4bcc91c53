// Time spent in one way of running mustn't spoil the judging of another.
import random
import ../turbine { Model, Monitor }
import ./helpers { faults_of }
import ./peaker { Duty, running, stopped }

// Expects healthy readings to pass, and a thermocouple that's 12 degrees high to be named.
fn expect_fair(edit rng: random.Rng, known: Model, duty: Duty) {
  var monitor = Monitor.new(known)
  labels = duty.rows(edit rng, 5000).map(reading => monitor.observe(reading).label)
  expect labels.count(label => label is :suspect_sensor(_) | :wider_change) <= 50
  expect labels.count(label => label == :unfamiliar) <= 150

  var drifted = duty.rows(edit rng, 500)
  for edit reading in drifted { reading[4] += 12.0 }
  faults = faults_of(known, drifted)
  expect faults.map(fault => fault.label) == [:suspect_sensor(4)]
  expect faults[0].first < 20
}

test "a turbine that was mostly stopped is judged fairly, running or not" {
  set_time_limit(120s)
  var rng = random.new(1)
  count: Size = each(2500, 1000)
  history = peaker.history(edit rng, [(running, count), (stopped, 50_000 - count)])
  known = turbine.learn(history, peaker.options)
  expect_fair(edit rng, known, running)
  expect_fair(edit rng, known, stopped)
}

test "one stopped row doesn't spoil the judging of a running turbine" {
  set_time_limit(120s)
  var rng = random.new(1)
  history = peaker.history(edit rng, [(running, 50_000), (stopped, 1)])
  expect_fair(edit rng, turbine.learn(history, peaker.options), running)
}
