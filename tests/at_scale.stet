// Prints digests of the answers for histories that are long enough to be sampled and shared among
// threads. Given `plain`, it prints those of the plain version. test/at_scale.sh compares them.
import cores
import random
import ../bench/station { Station }
import ../turbine { Label, Monitor, Options, Thresholds }
import ./machines
import ./plain

const thresholds = Thresholds { persistence: 3 }

// Everything that a caller can see of a model and its monitor.
data Answers {
  states: List<List<F32>>,
  sensors: List<(F64, F64, F64, F64)>,
  verdicts: List<(Label, List<F32>)>,
  episodes: List<turbine.Episode>,
  // These are as they stand at the end.
  spreads: List<F64?>,
}

// The readings are watched with every sensor, and then again without these.
fn retired(sensor_count: Size) -> List<Size> {
  all: List<Size> = [1, 4, 9]
  all.filter(at => at < sensor_count - 1)
}

fn real_answers(history: [List<F32>], options: Options, readings: [List<F32>]) -> Answers {
  var monitor = Monitor.new(turbine.learn(history, options), thresholds)
  var found = readings.map(reading => monitor.observe(reading))
  for at in retired(history[0].size) { monitor.take_out(at) }
  found.append(readings.map(reading => monitor.observe(reading)))
  verdicts = found.map(verdict => (verdict.label, verdict.expected))

  episodes = monitor.take_finished_episodes() + monitor.open_episodes()
  sensors =
    monitor.model.sensors.map(each => (F64(each.low), F64(each.high), each.spread, each.reach))
  Answers { states: monitor.model.states, sensors, verdicts, episodes, spreads: monitor.spreads() }
}

fn plain_answers(history: [List<F32>], options: Options, readings: [List<F32>]) -> Answers {
  var monitor = plain.Monitor.new(plain.learn(history, options), thresholds)
  var verdicts = readings.map(reading => monitor.observe(reading))
  monitor.switch(retired(history[0].size))
  verdicts.append(readings.map(reading => monitor.observe(reading)))
  episodes = monitor.journal.finished + monitor.journal.open()
  (states, sensors) = (monitor.model.remembered, monitor.model.described())
  Answers { states, sensors, verdicts, episodes, spreads: monitor.spreads() }
}

// Mixes in every bit of some values.
fn digest(values: [F32]) -> u64 {
  var sum: u64 = 0
  for value in values {
    sum = (sum ^ u64(value.bits())).rotate_left(23) *% 0x100_0000_01b3
  }

  sum
}

fn report(title: Str, history: [List<F32>], options: Options, readings: [List<F32>]) {
  answers = if Env.args().any(arg => arg == "plain") {
    plain_answers(history, options, readings)
  } else {
    real_answers(history, options, readings)
  }

  for at, state in answers.states { Console.print("{title}: state {at} is {digest(state)}") }
  for at, sensor in answers.sensors { Console.print("{title}: sensor {at} is {sensor}") }
  for at, (label, expected) in answers.verdicts {
    Console.print("{title}: reading {at} is {label}, and expects {digest(expected)}")
  }

  for episode in answers.episodes { Console.print("{title}: {episode}") }
  for spread in answers.spreads { Console.print("{title}: a spread is now {spread else -1.0}") }
}

fn main() {
  Log.line("cores: {cores.count()}")

  // A turbine's rows come in order, so neighbors are alike.
  var station = Station.new(2)
  history = station.run(70_000)
  readings =
    [0, 24, 1, 60, 40].flat_map(day => station.eventful_day(day).chunks(8).map(rows => rows[0]))
  report("turbine", history, Options { row_limit: 300, conditions: [0, 1] }, readings)

  // These sizes are on either side of the default limit, a sample, and each kind of stretch.
  sizes: List<Size> = [500, 513, 4095, 4096, 4097, 8191, 8193, 20_000, 32_768, 32_769, 65_537]
  sensor_counts: List<Size> = [2, 5, 16, 17, 40]
  var rng = random.new(1)
  for size in sizes {
    for sensor_count in sensor_counts {
      (rows, later) = machines.any_records(edit rng, sensor_count, size, 60)
      options = Options {
        row_limit: 2 * sensor_count + rng.below(100),
        conditions: List.filled_by(rng.below(3), _ => rng.below(sensor_count)),
      }

      report("{size} rows of {sensor_count}", rows, options, later)
    }
  }

  // With blanks, the complete rows are fewer than a sample, or fill one stretch or two.
  gappy_sizes: List<Size> = [900, 5000, 40_000, 70_000]
  for size in gappy_sizes {
    (records, later) = machines.any_records(edit rng, 17, size, 60)
    var rows = copy records
    machines.make_blanks(edit rng, edit rows)
    report("{size} rows with blanks", rows, Options { row_limit: 80, conditions: [0] }, later)
  }

  // Stops and trips, some of them alike, in histories that are divided and one that isn't.
  tripping_sizes: List<Size> = [900, 5000, 70_000]
  for size in tripping_sizes {
    var rows = history[..size].map(row => copy row[..17])
    for at in 0..size by 7 {
      for edit value in rows[at][2..] { value *= 0.01 }
    }

    for at in 1..size - 1 by size / 6 {
      (rows[at][0], rows[at + 1][0], rows[at + 1][4]) = (0.0, 0.0, 0.0)
    }

    later = readings.map(row => copy row[..17])
    report("{size} rows with trips", rows, Options { row_limit: 200, conditions: [0, 1] }, later)
  }
}
