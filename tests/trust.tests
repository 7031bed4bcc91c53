// A state that's odd or filled in is remembered, and sets `low` or `high`, but it isn't trusted.
import random
import ../turbine { Episode, Model, Monitor }
import ./checks { check_all, learned, suspect, watch }
import ./helpers { monitor_without }
import ./machines { shifted, tripped }
import ./peaker { running, steady }

// Learns from 2,500 running rows and this one.
fn learn_with(row: [F32], conditions: [Size] = [0, 1]) -> Model {
  var rng = random.new(1), history = running.rows(edit rng, 2500)
  history.push(row)
  rng.shuffle(edit history)
  learned(history, conditions)
}

test "a trip is unfamiliar though it's remembered, and load is a suspect if it isn't a condition" {
  set_time_limit(120s)
  conditions: List<Size> = each([0, 1], [])
  known = learn_with(tripped(steady), conditions)
  expect known.sensors[0].low == 0.0

  found = watch(Monitor.new(known), List.filled(100, tripped(steady)))
  unfamiliar = Episode { label: :unfamiliar, first: 0, last: 99, sensors: [0] }
  expect found.labels.all(label => label == :unfamiliar)
  expect found.episodes
    == if conditions.is_empty() { [suspect(0, 11, 99), unfamiliar] } else { [unfamiliar] }
}

test "with load out of service, a trip is healthy, and its load is expected to be a running one" {
  set_time_limit(120s)
  var monitor = monitor_without(learn_with(tripped(steady)), [0])
  for _ in 0..100 {
    verdict = monitor.observe(tripped(steady))
    expect verdict.label == :healthy and (verdict.expected[0] - 120.0).abs() <= 5.0
  }
}

test "a large glitch is a sensor's lowest reading, but has no say in how it's watched" {
  set_time_limit(120s)
  var glitch = copy steady
  glitch[4] = -9999.0
  known = learn_with(glitch)
  expect known.sensors[4].low == -9999.0
  expect known.sensors[4].spread < 3.0 and known.sensors[4].reach < 30.0

  readings = List.filled(100, steady)
  expect check_all(Monitor.new(known), readings, :healthy) succeeds
  expect watch(Monitor.new(known), shifted(readings, 4, 14.0)).faults == [suspect(4, 11, 99)]
}

test "a reading that's just like a state that was filled in is unfamiliar" {
  known = turbine.learn([[0.0, 0.0], [1.0, 1.0], [2.0, 2.0], [3.0, 3.0], [9.0, F32.nan()]])
  expect known.states.has([9.0, 3.0]) and known.sensors[0].high == 9.0

  var monitor = Monitor.new(known)
  verdict = monitor.observe([9.0, 3.0])
  expect verdict.label == :unfamiliar and verdict.expected[0] <= 3.0
  expect monitor.open_episodes()
    == [Episode { label: :unfamiliar, first: 0, last: 0, sensors: [0] }]
}

test "a state that was filled in is trusted if the complete rows are all the same" {
  var monitor = Monitor.new(turbine.learn([[3.0, F32.nan()], [1.0, 2.0]]))
  expect monitor.observe([3.0, 2.0]).label == :healthy
}
