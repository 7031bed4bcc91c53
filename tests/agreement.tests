// Checks that the package gives exactly the answers of the plain version.
import random
import ../bench/station { Station }
import ../turbine { Monitor, Options, Thresholds }
import ./machines
import ./peaker { running, stopped }
import ./plain

fn bits_of(values: [F32]) -> List<u32> { values.map(value => value.bits()) }

// Each switch is a reading, and a sensor that's taken out or put back just before it.
fn expect_agreement(
  history: [List<F32>],
  options: Options,
  readings: [List<F32>],
  thresholds: Thresholds,
  switches: [(Int, Size)] = [],
) {
  var fast = Monitor.new(turbine.learn(history, options), thresholds)
  var slow = plain.Monitor.new(plain.learn(history, options), thresholds)
  expect fast.model.states == slow.model.remembered
  expect fast.model.sensors.map(each => (F64(each.low), F64(each.high), each.spread, each.reach))
    == slow.model.described()
  for at, reading in readings {
    for (_, sensor) in switches.filter(each => each.0 == at) {
      if fast.out_of_service.has(sensor) {
        fast.put_back(sensor)
      } else {
        fast.take_out(sensor) catch :too_few_in_service {
          expect slow.model.out.size == reading.size - 2
          continue
        }
      }

      slow.switch([sensor])
      expect fast.out_of_service == slow.model.out and fast.spreads() == slow.spreads()
      expect fast.open_episodes() == slow.journal.open()
    }

    verdict = fast.observe(reading)
    (label, expected) = slow.observe(reading)
    expect (verdict.label, bits_of(verdict.expected)) == (label, bits_of(expected))
    expect fast.open_episodes() == slow.journal.open()
  }

  expect fast.take_finished_episodes() == slow.journal.finished
}

test "a turbine with 64 sensors gets the plain answers, through every kind of trouble" {
  set_time_limit(120s)
  var station = Station.new(1)
  history = station.run(12_000).chunks(50).map(rows => rows[0])
  var readings = List<List<F32>>()
  for day in [0, 24, 1, 60, 40] {
    readings.append(station.eventful_day(day).chunks(120).map(rows => rows[0]))
  }

  readings[3][20] = F32.nan()
  options = Options { row_limit: 140, conditions: each([], [0, 1]) }
  expect_agreement(history, options, readings, Thresholds { persistence: 3 })
}

test "a peaking turbine gets the plain answers, running, stopped and in between" {
  set_time_limit(120s)
  var rng = random.new(1)
  starting = peaker.Duty { least_load: 0.0, most_load: 80.0, heat: 200.0, noise: 50.0 }
  history = peaker.history(edit rng, [(running, 700), (stopped, 1000), (starting, 10)])
  var readings = [running, starting, stopped].flat_map(duty => duty.rows(edit rng, 120))
  for at, edit reading in readings {
    reading[at / 15 % 8] += [0.0, 0.0, 3.0, 6.0, -20.0, F32.nan()][rng.below(6)]
  }

  options = Options { row_limit: 100, conditions: [0, 1] }
  switches: List<(Int, Size)> = each([], [(20, 1), (170, 4), (230, 1), (280, 0)])
  expect_agreement(history, options, readings, Thresholds { persistence: 3 }, switches)
}

test "a turbine that has tripped gets the plain answers" {
  set_time_limit(120s)
  var rng = random.new(1), trips = running.rows(edit rng, 3)
  for edit row in trips { row[0] = 0.0 }
  trips[2][5] = 0.0
  history = peaker.history(edit rng, [(running, 700), (stopped, each(0, 500))]) + trips + trips[..1]
  readings = trips + running.rows(edit rng, 20)
  options = Options { row_limit: 100, conditions: [0, 1] }
  expect_agreement(history, options, readings, Thresholds { persistence: 2 }, [(10, 1)])
}

test "any machine gets the plain answers" (seed: u32) {
  set_time_limit(120s)
  var rng = random.new(seed)
  sensor_count = 2 + rng.below(if rng.chance(0.7) { 8 } else { 34 })
  (history, readings) = machines.any_records(edit rng, sensor_count, 2 + rng.below(80), 14)
  options = Options {
    row_limit: 2 * sensor_count + rng.below(40),
    reach: 1.0 - 0.95 * rng.float(),
    conditions: List.filled_by(rng.below(3), _ => rng.below(sensor_count)),
  }

  thresholds = Thresholds { slack: 3.0 * rng.float(), persistence: u32(1 + rng.below(3)) }
  expect_agreement(history, options, readings, thresholds)
}

test "any machine gets the plain answers, as sensors are taken out and put back" (seed: u32) {
  set_time_limit(120s)
  var rng = random.new(seed)
  sensor_count = 2 + rng.below(if rng.chance(0.9) { 7 } else { 17 })
  (history, readings) = machines.any_records(edit rng, sensor_count, 2 + rng.below(40), 24)
  options = Options {
    row_limit: 2 * sensor_count + rng.below(20),
    reach: 1.0 - 0.95 * rng.float(),
    conditions: List.filled_by(rng.below(3), _ => rng.below(sensor_count)),
  }

  thresholds = Thresholds { slack: 3.0 * rng.float(), persistence: u32(1 + rng.below(3)) }
  switches: List<(Int, Size)> = List.filled_by(5, _ => (rng.below(20), rng.below(sensor_count)))
  expect_agreement(history, options, readings, thresholds, switches)
}

test "any machine gets the plain answers, when its history has blanks" (seed: u32) {
  set_time_limit(120s)
  var rng = random.new(seed)
  sensor_count = 2 + rng.below(if rng.chance(0.9) { 7 } else { 17 })
  (records, readings) = machines.any_records(edit rng, sensor_count, 2 + rng.below(40), 14)
  var history = copy records
  machines.make_blanks(edit rng, edit history)
  rng.shuffle(edit history)
  options = Options {
    row_limit: 2 * sensor_count + rng.below(20),
    conditions: List.filled_by(rng.below(3), _ => rng.below(sensor_count)),
  }

  switches: List<(Int, Size)> = [(rng.below(20), rng.below(sensor_count))]
  expect_agreement(history, options, readings, Thresholds { persistence: 2 }, switches)
}

test "a sensor that's far better predicted once another is out gets the plain answers" {
  set_time_limit(120s)

  // Once the first pair is out, the states are far closer together in what is left.
  var rng = random.new(1)
  rows: List<List<F32>> = List.filled_by(310, _ => {
    (wandering, truth) = (F32(rng.float()), F32(rng.float()))
    [wandering, wandering, truth, truth]
  })

  switches: List<(Int, Size)> = [(2, 0), (4, 1)]
  expect_agreement(rows[..300], Options { row_limit: 300 }, rows[300..], Thresholds {}, switches)
}
