// Checks a healthy history, which has a row for each moment and a column for each sensor, and finds
// each sensor's extremes in it.
import parallel
import ./vectors { lanes }

// The rows are shared among threads in stretches of this many.
const stretch_size = 32_768

pub type HistoryError =
  | empty
  | too_few_sensors
  | wrong_row_size(Size)
  | not_finite(Size, Size)
  | never_changes

HistoryError is Shown {
  fn text(self) -> Text {
    match self {
      :never_changes => "every row of the history is the same"
      :empty => "the history has no rows"
      :too_few_sensors => "a sensor is predicted from the others, so there have to be at least two"
      :wrong_row_size(row) => "row {row} of the history isn't the same size as row 0"
      :not_finite(row, sensor) =>
        "sensor {sensor} isn't a finite number in row {row} of the history"
    }
  }
}

// The first rows in which a sensor has its lowest and its highest reading.
pub data Extremes { lowest_row: Size, highest_row: Size }

pub spec fn is_well_formed(history: [List<F32>]) -> Bool {
  history.size > 0 and history[0].size >= 2 and every row in history {
    row.size == history[0].size and every value in row { value.is_finite() }
  }
}

// Returns each sensor's extremes, or fails at the first thing that's wrong with the history.
pub fn find_extremes(history: [List<F32>]) -> List<Extremes> {
  claim succeeds == is_well_formed(history)
  claim if succeeds { result.size == history[0].size }
  claim if succeeds {
    every sensor, found in result {
      found.lowest_row < history.size
        and found.highest_row < history.size
        and every row in history {
          history[found.lowest_row][sensor] <= row[sensor] <= history[found.highest_row][sensor]
        }
    }
  }

  first = history.first() else fail HistoryError.empty
  if first.size < 2 { fail HistoryError.too_few_sensors }
  stretches =
    parallel.filled_by(history.size.ceil_div(stretch_size), at => { extremes_in(history, at) })

  prove every at in 0..history.size { is_sound(history[at], first.size) } by {
    prove 0 <= at / stretch_size < stretches.size
    prove stretches[at / stretch_size].size == first.size
  }

  prove every at, stretch in stretches { covers(stretch, history, at) }
  List.filled_by(first.size, sensor => joined(history, stretches, sensor))
}

// Returns a sensor's extremes in the whole history, given those in each stretch.
fn joined(history: [List<F32>], stretches: [List<Extremes>], sensor: Size) -> Extremes {
  proved require is_well_formed(history), sensor < history[0].size
  proved require stretches.size == history.size.ceil_div(stretch_size)
  proved require every at, stretch in stretches { covers(stretch, history, at) }

  claim bounds(result, sensor, history, 0, history.size)

  var found = Extremes { lowest_row: 0, highest_row: 0 }
  for at, stretch in stretches {
    invariant bounds(found, sensor, history, 0, min(at * stretch_size, history.size))

    Extremes { lowest_row, highest_row } = stretch[sensor]
    if history[lowest_row][sensor] < history[found.lowest_row][sensor] {
      found.lowest_row = lowest_row
    }

    if history[highest_row][sensor] > history[found.highest_row][sensor] {
      found.highest_row = highest_row
    }
  }

  found
}

// Few rows set a record, and one that isn't finite always seems to, so only those are looked into.
simd fn extremes_in(history: [List<F32>], stretch: Size) -> List<Extremes> {
  require stretch * stretch_size < history.size

  claim succeeds
    == every at in stretch * stretch_size..min((stretch + 1) * stretch_size, history.size) {
      is_sound(history[at], history[0].size)
    }

  claim if succeeds { covers(result, history, stretch) }

  (start, end) = (stretch * stretch_size, min((stretch + 1) * stretch_size, history.size))
  sensor_count = history[0].size
  check_row(history, start)
  var extremes = List.filled(sensor_count, Extremes { lowest_row: start, highest_row: start })
  var lows = copy history[start], highs = copy history[start]
  for at in start..end {
    invariant every sensor, found in extremes {
      bounds(found, sensor, history, start, at)
        and lows[sensor].is_finite()
        and highs[sensor].is_finite()
        and lows[sensor] == value_at(history, found.lowest_row, sensor)
        and highs[sensor] == value_at(history, found.highest_row, sensor)
    }

    if history.get(at + 16) is some(later) {
      for part in 0..vectors.needed_for(sensor_count) { later.prefetch(part * lanes) }
    }

    row = history[at]
    if row.size == sensor_count and is_within(row, lows, highs) { continue }
    check_row(history, at)
    for sensor, value in row {
      invariant every each, found in extremes {
        bounds(found, each, history, start, if each < sensor { at + 1 } else { at })
          and lows[each].is_finite()
          and highs[each].is_finite()
          and lows[each] == value_at(history, found.lowest_row, each)
          and highs[each] == value_at(history, found.highest_row, each)
      }

      if value < lows[sensor] { (lows[sensor], extremes[sensor].lowest_row) = (value, at) }
      if value > highs[sensor] { (highs[sensor], extremes[sensor].highest_row) = (value, at) }
    }
  }

  extremes
}

inline fn is_within(row: [F32], lows: [F32], highs: [F32]) -> Bool {
  require lows.size == row.size, highs.size == row.size

  claim result == every at, value in row { lows[at] <= value <= highs[at] }

  var outside: u32 = 0
  for at, value in row {
    outside = max(outside, if (lows[at] <= value) & (value <= highs[at]) { 0 } else { 1 })
  }

  outside == 0
}

fn check_row(history: [List<F32>], at: Size) {
  require at < history.size

  claim succeeds == is_sound(history[at], history[0].size)

  if history[at].size != history[0].size { fail HistoryError.wrong_row_size(at) }
  if history[at].find_where(value => not value.is_finite()) is some(sensor) {
    fail HistoryError.not_finite(at, sensor)
  }
}

spec fn covers(extremes: [Extremes], history: [List<F32>], stretch: Int) -> Bool {
  history.size > 0 and extremes.size == history[0].size and every sensor, found in extremes {
    bounds(
      found,
      sensor,
      history,
      stretch * stretch_size,
      min((stretch + 1) * stretch_size, history.size),
    )
  }
}

spec fn is_sound(row: [F32], sensor_count: Int) -> Bool {
  row.size == sensor_count and every value in row { value.is_finite() }
}

// Says that the rows which were found bound a sensor's values in the rows from `start` to `end`.
spec fn bounds(found: Extremes, sensor: Int, history: [List<F32>], start: Int, end: Int) -> Bool {
  found.lowest_row < history.size and found.highest_row < history.size and every at in start..end {
    value_at(history, found.lowest_row, sensor)
      <= value_at(history, at, sensor)
      <= value_at(history, found.highest_row, sensor)
  }
}

spec fn value_at(history: [List<F32>], row: Int, sensor: Int) -> F32 {
  if 0 <= row < history.size and 0 <= sensor < history[row].size {
    history[row][sensor]
  } else {
    0.0
  }
}
