// Made-up machines of every kind, and the things that go wrong with their rows.
import random

// Sensors that follow a few hidden causes. Some are exact, some stuck, and some coarse.
fn any_machine(edit rng: random.Rng, sensor_count: Size, count: Size) -> List<List<F32>> {
  cause_count = 1 + rng.below(6)
  noise = [0.0, 0.002, 0.02, 1.0][rng.below(4)]
  step = if rng.chance(0.2) { 0.5 } else { 1e-9 }
  sizes = List.filled_by(sensor_count, _ => [1.0, 1.0, 500.0, 1e-42, 1e37, 0.0][rng.below(6)])
  mixes = sizes.map(_ => List.filled_by(cause_count, _ => rng.normal()))
  List.filled_by(count, _ => {
    causes = List.filled_by(cause_count, _ => rng.float())
    List.filled_by(sensor_count, at => {
      var value = noise * rng.normal()
      for cause, share in mixes[at] { value += share * causes[cause] }
      F32(sizes[at] * step * (value / step).round())
    })
  })
}

// Returns a history that can be learned from, and later readings, many of which are faulty.
pub fn any_records(
  edit rng: random.Rng,
  sensor_count: Size,
  history_size: Size,
  reading_count: Size,
) -> (List<List<F32>>, List<List<F32>>) {
  var history = any_machine(edit rng, sensor_count, history_size + reading_count)
  var readings = history.split_off(history_size)
  history[0][0] += 1.0 + history[1][0].abs() + history[0][0].abs()

  // Something has to change, and beside a huge value that nudge can round onto it.
  if history[0] == history[1] {
    history[0][0] = if history[1][0] == 0.0 { 1.0 } else { 0.0 }
  }

  faulty = rng.below(sensor_count)
  for edit reading in readings {
    if rng.chance(0.5) { reading[faulty] *= 1.3 }
    while rng.chance(0.3) {
      odd = [F32.nan(), F32.infinity(), -1e30, 0.0, history[0][faulty]][rng.below(5)]
      reading[rng.below(sensor_count)] = odd
    }
  }

  (history, readings)
}

// Makes blanks in up to half of a history's rows. The first two stay, so something still changes.
pub fn make_blanks(edit rng: random.Rng, edit history: List<List<F32>>) {
  for _ in 0..min(history.size - 2, 1 + rng.below(history.size / 2)) {
    blank_some(edit rng, edit history[2 + rng.below(history.size - 2)])
  }
}

// Blanks one of a row's values, or some, or nearly all.
pub fn blank_some(edit rng: random.Rng, edit row: [F32]) {
  share = [0.0, 0.3, 0.9][rng.below(3)]
  row[rng.below(row.size)] = F32.nan()
  for edit value in row {
    if rng.chance(share) { value = F32.nan() }
  }
}

pub fn shifted(take readings: List<List<F32>>, sensor: Size, by: F32) -> List<List<F32>> {
  for edit reading in readings { reading[sensor] += by }
  readings
}

// The breaker has opened, so load and perhaps other sensors have fallen, but nothing has cooled
// yet.
pub fn tripped(take row: List<F32>, fallen: [Size] = [0]) -> List<F32> {
  for sensor in fallen { row[sensor] = 0.0 }
  row
}
