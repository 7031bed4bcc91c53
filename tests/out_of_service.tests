// Taking sensors out of service and putting them back, and what that does to alarms and episodes.
import random
import ../turbine { Episode, Label, Monitor, ServiceError, WrongReadingSize }
import ./checks { check_fair, episodes_of, suspect }
import ./helpers { learn_running, monitor_without }
import ./peaker { running, steady }

// Gives the monitor a steady reading with these changes, so many times.
fn feed(edit monitor: Monitor, count: Size, changes: [(Size, F32)]) -> List<Label> {
  var reading = copy steady
  for (at, value) in changes { reading[at] = value }
  List.filled_by(count, _ => monitor.observe(reading).label)
}

const missing: List<(Size, F32)> = [(3, F32.nan()), (5, F32.nan())]

test "the values of sensors that are out change nothing, then or after they're put back" {
  set_time_limit(120s)
  var rng = random.new(2), dead = monitor_without(learn_running(), [5, 3]), other = copy dead
  expect dead.out_of_service == [3, 5]
  offset: F32 = each(0.0, F32.infinity(), 30.0)
  var labels = List<Label>()
  for at, healthy in running.rows(edit rng, 5200) {
    var a = copy healthy, b = copy healthy
    if at >= 5000 { (a[4], b[4]) = (a[4] + 14.0, b[4] + 14.0) }
    if at < 5100 {
      (a[3], a[5], b[3], b[5]) = (F32.nan(), -9999.0, b[3] + offset, b[5] + offset)
    } else if at == 5100 {
      for sensor in [3, 5] {
        dead.put_back(sensor)
        other.put_back(sensor)
      }
    }

    (first, second) = (dead.observe(a), other.observe(b))
    labels.push(first.label)
    expect first.label == second.label
    expect first.expected.map(value => value.bits()) == second.expected.map(value => value.bits())
    expect dead.open_episodes() == other.open_episodes()
  }

  expect episodes_of(edit dead) == episodes_of(edit other)
  expect check_fair(labels[..5000]) succeeds
}

test "a sensor that's out still gets an expected value" {
  var monitor = monitor_without(learn_running(), [5, 3]), reading = copy steady
  (reading[3], reading[5]) = (F32.nan(), -9999.0)
  verdict = monitor.observe(reading)
  expect verdict.label == :healthy
  expect [3, 5].all(at => (verdict.expected[at] - 515.0).abs() <= 5.0)
}

test "a drift beside two sensors that are out is named" {
  var monitor = monitor_without(learn_running(), [3, 5])
  _ = feed(edit monitor, 100, missing + [(4, 529.0)])
  expect episodes_of(edit monitor) == [suspect(4, 11, 99)]
}

test "a wider change doesn't include the sensors that are out" {
  var monitor = monitor_without(learn_running(), [3, 5])
  _ = feed(edit monitor, 100, missing + [(4, 529.0), (6, 501.0)])
  found = episodes_of(edit monitor)
  expect found.map(each => (each.label, each.first, each.last)) == [(:wider_change, 11, 99)]
  expect [3, 4, 5, 6].map(at => found[0].sensors.has(at)) == [false, true, false, true]
}

test "one further failed sensor is unfamiliar and named, and two stop fault finding" {
  var one = monitor_without(learn_running(), [3, 5]), two = copy one
  dead: F32 = each(700.0, F32.nan())
  unfamiliar = Episode { label: :unfamiliar, first: 0, last: 99, sensors: [4] }
  expect feed(edit one, 100, missing + [(4, dead)]).all(label => label == :unfamiliar)
  expect episodes_of(edit one) == [suspect(4, 11, 99), unfamiliar]

  _ = feed(edit two, 100, missing + [(4, dead), (6, dead)])
  expect episodes_of(edit two) == [Episode { ..unfamiliar, sensors: [4, 6] }]
}

test "a loose wire beside two sensors that are out is named, and one odd reading isn't" {
  var monitor = monitor_without(learn_running(), [3, 5])
  _ = feed(edit monitor, 1, missing + [(4, 495.0)]) + feed(edit monitor, 19, missing)
  for _ in 0..20 {
    _ = feed(edit monitor, 1, missing + [(4, 495.0)]) + feed(edit monitor, 3, missing)
  }

  expect episodes_of(edit monitor) == [suspect(4, 64, 99)]
}

test "taking out the suspect ends its episode at once, and it's named again if it's put back" {
  var monitor = Monitor.new(learn_running())
  _ = feed(edit monitor, 50, [(4, 529.0)])
  monitor.take_out(4)
  expect monitor.take_finished_episodes() == [suspect(4, 11, 49)] and monitor.open_episodes() == []

  var labels = feed(edit monitor, 50, [(4, 529.0)])
  monitor.put_back(4)
  labels.append(feed(edit monitor, 100, [(4, 529.0)]))
  expect labels[..61].all(label => label == :healthy)
  expect episodes_of(edit monitor) == [suspect(4, 111, 199)]
  expect monitor.spreads() == monitor.model.sensors.map(each => some(each.spread))
}

test "taking a sensor out clears its sum and its far-off readings, even if it's put straight back" {
  var monitor = Monitor.new(learn_running())
  drift: List<(Size, F32)> = [(4, each(529.0, 495.0))]
  _ = feed(edit monitor, 11, drift)
  monitor.take_out(4)
  monitor.put_back(4)
  _ = feed(edit monitor, 19, drift)
  expect episodes_of(edit monitor) == [suspect(4, 22, 29)]
}

test "what's held against the others is kept" {
  var monitor = Monitor.new(learn_running())
  _ = feed(edit monitor, 6, [(4, 529.0)])
  monitor.take_out(3)
  _ = feed(edit monitor, 24, [(4, 529.0)])
  monitor.put_back(3)
  monitor.put_back(4)
  _ = feed(edit monitor, 70, [(4, 529.0)])
  expect episodes_of(edit monitor) == [suspect(4, 11, 99)]
}

test "a wider change that loses one of its two sensors turns into a suspect sensor as it would" {
  var monitor = Monitor.new(learn_running())
  changes: List<(Size, F32)> = [(4, 529.0), (6, 501.0)]
  _ = feed(edit monitor, 50, changes)
  monitor.take_out(6)
  _ = feed(edit monitor, 5, changes)

  // Taking out a sensor that has no alarm doesn't start the wait again.
  if each(false, true) { monitor.take_out(2) }
  _ = feed(edit monitor, 45, changes)
  wider = Episode { label: :wider_change, first: 11, last: 61, sensors: [4, 6] }
  expect episodes_of(edit monitor) == [wider, suspect(4, 62, 99)]
}

test "a fault that's ended among skipped readings keeps the last reading that it had" {
  var monitor = Monitor.new(learn_running())
  _ = feed(edit monitor, 20, [(4, 529.0)]) + feed(edit monitor, 10, [(0, F32.nan())])
  monitor.take_out(4)
  expect monitor.take_finished_episodes() == [suspect(4, 11, 19)]
  expect monitor.open_episodes()
    == [Episode { label: :unfamiliar, first: 20, last: 29, sensors: [0] }]
}

test "a condition that's in service is still checked" {
  var monitor = monitor_without(learn_running(), [1])
  expect monitor.observe([175.0, F32.nan()] + List<F32>.filled(6, 570.0)).label == :unfamiliar
  expect monitor.observe([169.0, F32.nan()] + List<F32>.filled(6, 564.0)).label == :healthy
  expect monitor.open_episodes()[0].sensors == [0]
}

test "what a monitor finds depends on which sensors are out, and not on how they came to be" {
  known = learn_running()
  var direct = monitor_without(known, [1, 3]), roundabout = monitor_without(known, [3, 0, 6, 1])
  expect roundabout.model.sensors.map(each => each.spread) == known.sensors.map(each => each.spread)
  expect roundabout.model.expected(steady) == known.expected(steady)
  roundabout.put_back(0)
  roundabout.put_back(6)
  expect roundabout.spreads() == direct.spreads()
  expect roundabout.observe(steady).expected == direct.observe(steady).expected

  direct.put_back(1)
  direct.put_back(3)
  expect direct.observe(steady).expected == known.expected(steady)
}

test "an unknown sensor is refused, and so is leaving fewer than two in service" {
  var monitor = Monitor.new(learn_running())
  for unknown in [8, -1] {
    expect monitor.take_out(unknown) fails ServiceError.unknown_sensor(unknown)
    expect monitor.put_back(unknown) fails ServiceError.unknown_sensor(unknown)
  }

  for sensor in 0..=5 { monitor.take_out(sensor) }
  expect monitor.take_out(6) fails ServiceError.too_few_in_service
  monitor.take_out(5)
  monitor.put_back(7)
  expect monitor.out_of_service == [0, 1, 2, 3, 4, 5]
  expect monitor.observe([515.0, 515.0]) fails WrongReadingSize { size: 2, sensor_count: 8 }
}
