// Learning from a history in which some values are missing.
import random
import ../turbine { HistoryError, Model, Monitor, Options, RowLimitTooSmall, Thresholds }
import ./checks { episodes_of, suspect, watch }
import ./helpers { expect_watched, monitor_without }
import ./machines
import ./peaker { running, steady, stopped }

const every_sensor: List<Size> = [0, 1, 2, 3, 4, 5, 6, 7]

fn lacking(sensors: [Size], take row: List<F32> = steady) -> List<F32> {
  for at in sensors { row[at] = F32.nan() }
  row
}

fn learn_shuffled(edit rng: random.Rng, take rows: List<List<F32>>) -> Model {
  rng.shuffle(edit rows)
  turbine.learn(rows, peaker.options)
}

test "blanks are counted, and the model judges about as well as one of the complete rows" {
  set_time_limit(120s)
  var rng = random.new(1)
  complete = running.rows(edit rng, 2500)
  known = learn_shuffled(edit rng, complete + List.filled(100, lacking([4])))
  expect known.missing_counts == [0, 0, 0, 0, 100, 0, 0, 0]
  expect_watched(edit rng, known, running)

  alone = turbine.learn(complete, peaker.options)
  expect alone.missing_counts == [0, 0, 0, 0, 0, 0, 0, 0]
  for at, sensor in alone.sensors {
    expect known.sensors[at].spread.is_near(sensor.spread, sensor.spread / 4.0)
  }
}

test "a sensor that had blanks is watched as any other" {
  set_time_limit(120s)
  var rng = random.new(1), high = copy steady
  known = learn_shuffled(edit rng, running.rows(edit rng, 2500) + List.filled(100, lacking([4])))
  high[4] = 529.0
  outages: List<List<Int>> = [[], [3]]
  for out in outages {
    expect watch(monitor_without(known, out), List.filled(100, high)).episodes
      == [suspect(4, 11, 99)]
  }

  var fresh = Monitor.new(known)
  verdict = fresh.observe(lacking([4]))
  expect verdict.label == :unfamiliar and (verdict.expected[4] - 515.0).abs() <= 5.0
}

test "a row may lack a condition, or every value, even if it's the first" {
  set_time_limit(120s)
  var rng = random.new(1), rows = running.rows(edit rng, 2500)
  rows += List.filled(50, lacking([0])) + List.filled(50, lacking([1, 7]))
  rows += List.filled(9, lacking(every_sensor))
  rng.shuffle(edit rows)
  known = turbine.learn([lacking(every_sensor)] + rows, peaker.options)
  expect known.missing_counts == [60, 60, 10, 10, 10, 10, 10, 60]
  expect_watched(edit rng, known, running)
}

test "half of the rows have to be complete, or the sensor that's missing most is named" {
  set_time_limit(120s)
  var rng = random.new(1)
  complete = running.rows(edit rng, 2500)
  expect learn_shuffled(edit rng, complete + List.filled(2500, lacking([6]))).missing_counts[6]
    == 2500
  expect learn_shuffled(
    edit rng,
    complete + List.filled(2501, lacking([6])),
  ) fails HistoryError.too_few_complete_rows(6)
  expect learn_shuffled(
    edit rng,
    complete + List.filled(2501, lacking([3, 6])),
  ) fails HistoryError.too_few_complete_rows(3)
  expect learn_shuffled(
    edit rng,
    List.filled(10, lacking(every_sensor)),
  ) fails HistoryError.too_few_complete_rows(0)
}

test "an infinite value or a short row is refused first, by the caller's row number" {
  var infinite = List.filled(10, lacking([1])), short = copy infinite
  infinite[7][2] = F32.infinity()
  expect turbine.learn(infinite, peaker.options) fails HistoryError.not_finite(7, 2)
  short[5].truncate(7)
  expect turbine.learn(short, peaker.options) fails HistoryError.wrong_row_size(5)
}

test "blanks in one way of running don't spoil the judging of either" {
  set_time_limit(120s)
  var rng = random.new(1)
  parked = lacking([5], [0.0, 15.0, 15.0, 15.0, 15.0, 15.0, 15.0, 15.0])
  complete = peaker.history(edit rng, [(running, 2500), (stopped, 47_500)])
  known = learn_shuffled(edit rng, complete + List.filled(2000, parked))
  expect known.missing_counts[5] == 2000
  expect_watched(edit rng, known, running)
  expect_watched(edit rng, known, stopped)
}

test "a blank isn't a change" {
  expect turbine.learn([[1.0, 2.0], [1.0, F32.nan()]]) fails HistoryError.never_changes
}

test "an extreme is remembered though its row has a blank, which is filled in from its like" {
  set_time_limit(120s)
  var rng = random.new(1)
  hot = lacking([4], [120.0, 33.0, 533.0, 533.0, 533.0, 533.0, 533.0, 533.0])
  cold = lacking([5], [0.0, -2.0, -2.0, -2.0, -2.0, -2.0, -2.0, -2.0])
  complete = peaker.history(edit rng, [(running, 2500), (stopped, 2500)])
  known = learn_shuffled(edit rng, complete + [hot, cold])
  expect (known.sensors[1].low, known.sensors[1].high) == (-2.0, 33.0)
  expect known.states.any(state => state[1] == 33.0 and (state[4] - 533.0).abs() <= 8.0)
  expect known.states.any(state => state[1] == -2.0 and state[5].abs() <= 2.0)
  expect_watched(edit rng, known, running)
  expect_watched(edit rng, known, stopped)
}

test "an extreme is remembered though it's all that its row has" {
  set_time_limit(120s)
  var rng = random.new(1), rows = running.rows(edit rng, 2500)
  for at, value in [175.0, 35.0, 590.0, 450.0, 590.0, 450.0, 590.0, 450.0] {
    rows.push(lacking(every_sensor))
    rows[2500 + at][at] = F32(value)
  }

  known = learn_shuffled(edit rng, rows)
  for at, row in rows[2500..] { expect known.states.any(state => state[at] == row[at]) }
  expect_watched(edit rng, known, running)
}

test "a row with a blank isn't used for an extreme that a complete row has too" {
  rows: List<List<F32>> = [[0.0, F32.nan()], [F32.nan(), 9.0], [0.0, 5.0], [3.0, 9.0]]
  expect turbine.learn(rows).states == rows[2..]
}

test "rows that are filled in count toward the row limit, and those that they outdo don't" {
  corners: List<List<F32>> = [[1.0, 5.0], [8.0, 5.0], [5.0, 1.0], [5.0, 8.0]]
  rows = corners.map(row => row + [0.0]) + [[0.0, 0.0, F32.nan()], [9.0, 9.0, F32.nan()]]
  expect turbine.learn(rows, Options { row_limit: 2 }) fails RowLimitTooSmall { needed: 3 }
  expect turbine.learn(rows, Options { row_limit: 3 }).states
    == [[0.0, 0.0, 0.0], [9.0, 9.0, 0.0], [1.0, 5.0, 0.0]]
}

test "a history is learned though only its incomplete rows change" {
  expect turbine.learn([[3.0, F32.nan()], [1.0, 2.0]]).states == [[1.0, 2.0], [3.0, 2.0]]
}

test "any blanks leave every extreme in the memory, and nothing NaN" (
  values: [(F32, F32, F32)],
  reading: [F32; 3],
  spare: u8,
) {
  drawn: List<List<F32>> = values.map(((a, b, c)) => [a, b, c])
  var rows = drawn.map(row => row.map(value => if value.is_finite() { value } else { F32.nan() }))
  for at, edit row in rows {
    if at % 4 < 3 and at % 2 == spare % 2 { row[at % 4] = F32.nan() }
  }

  rows += List.filled_by(rows.size + 2, at => [F32(at % 2), 1.0, 2.0])
  limit = 6 + Int(spare / 64)
  known = turbine.learn(rows, Options { row_limit: limit, conditions: [0] })
  expect known.states.size <= limit
  expect known.states.all(state => state.all(value => value.is_finite()))
  expect known.expected(reading).all(value => value.is_finite())
  for at, sensor in known.sensors {
    seen = rows.map(row => row[at]).filter(value => not value.is_nan())
    remembered = known.states.map(state => state[at])
    expect known.missing_counts[at] == rows.size - seen.size
    expect seen.min() == sensor.low and seen.max() == sensor.high
    expect remembered.min() == sensor.low and remembered.max() == sensor.high
    expect sensor.spread.is_finite() and sensor.reach.is_finite()
  }
}

test "rows that are filled in don't widen the spreads, however far off they are" {
  set_time_limit(120s)
  var rng = random.new(1)
  complete = running.rows(edit rng, each(600, 2500))
  stops = stopped.rows(edit rng, 500).map(row => lacking([5], row))
  known = turbine.learn(complete + stops, peaker.options)
  for at, sensor in turbine.learn(complete, peaker.options).sensors {
    expect known.sensors[at].spread.is_near(sensor.spread, sensor.spread / 4.0)
  }
}

test "a heat wave that one logger missed is unfamiliar, and nothing is accused in it" {
  set_time_limit(120s)
  var rng = random.new(1)
  wave = running.rows(edit rng, 200).map(row => {
    [row[0]] + row[1..].map(value => value - row[1] + 30.1 + 0.4 * row[1])
  })

  known =
    learn_shuffled(edit rng, running.rows(edit rng, 2500) + wave.map(row => lacking([4], row)))
  expect known.sensors[1].high > 41.0
  expect wave.all(reading => not known.is_familiar(reading))
  expect watch(Monitor.new(known), wave.flat_map(reading => List.filled(20, reading))).faults == []
  expect_watched(edit rng, known, running)
}

test "a state that was filled in doesn't make its conditions familiar, though they're in range" {
  set_time_limit(120s)
  var rng = random.new(1)
  firing = peaker.Duty { least_load: 50.0, most_load: 50.0, heat: 600.0, noise: 3.0 }
  complete = peaker.history(edit rng, [(running, 1500), (stopped, 1500)])
  missed = firing.rows(edit rng, 100)
  known = learn_shuffled(edit rng, complete + missed.map(row => lacking([5], row)))
  expect watch(Monitor.new(known), missed.flat_map(reading => List.filled(20, reading))).faults
    == []
}

// Rows with blanks take up some room in the memory. Beyond that they have no say in anything.
test "any machine is judged just as by its complete rows, whatever the others hold" (seed: u32) {
  set_time_limit(120s)
  var rng = random.new(seed)
  sensor_count = 2 + rng.below(7)
  (complete, readings) = machines.any_records(edit rng, sensor_count, 12 + rng.below(40), 20)
  odd = List.filled_by(1 + rng.below(complete.size), _ => {
    var row = copy complete[rng.below(complete.size)]
    for edit value in row { value *= F32([1.0, 1.0, 1.1, 0.0, -1.0][rng.below(5)]) }
    row
  })

  var history = copy odd
  for edit row in history { machines.blank_some(edit rng, edit row) }
  options = Options {
    row_limit: 4 * sensor_count + rng.below(20),
    conditions: List.filled_by(rng.below(3), _ => rng.below(sensor_count)),
  }

  known = turbine.learn(history + complete, options)
  room = options.row_limit - known.states.count(state => not complete.has(state))
  alone = turbine.learn(complete, Options { ..options, row_limit: room })
  thresholds = Thresholds { persistence: 2 }
  var mixed = Monitor.new(known, thresholds), plain = Monitor.new(alone, thresholds)
  for at, reading in readings + odd.first_items(10) {
    if at == 10 and sensor_count > 2 {
      mixed.take_out(0)
      plain.take_out(0)
    }

    expect mixed.observe(reading) == plain.observe(reading)
  }

  expect mixed.spreads() == plain.spreads()
  expect episodes_of(edit mixed) == episodes_of(edit plain)
}
