// Checks a healthy history, which has a row for each moment and a column for each sensor, and finds
// each sensor's extremes in it. A value that's NaN is missing, and a row with none is *complete*.
import parallel
import ./vectors { lanes }

// The rows are shared among threads in stretches of this many.
const stretch_size = 32_768

pub type HistoryError =
  | empty
  | too_few_sensors
  | wrong_row_size(Size)
  | not_finite(Size, Size)
  | never_changes
  // This names the first of the sensors that are missing most often.
  | too_few_complete_rows(Size)

HistoryError is Shown {
  fn text(self) -> Text {
    match self {
      :never_changes => "every row of the history is the same"
      :empty => "the history has no rows"
      :too_few_sensors => "a sensor is predicted from the others, so there have to be at least two"
      :wrong_row_size(row) => "row {row} of the history isn't the same size as row 0"
      :not_finite(row, sensor) =>
        "sensor {sensor} isn't a finite number in row {row} of the history"
      :too_few_complete_rows(sensor) =>
        "under half of the history's rows are complete, and sensor {sensor} is missing most often"
    }
  }
}

// The first rows in which a sensor has its lowest and its highest reading.
pub data Extremes { lowest_row: Size, highest_row: Size }

// What's found in a history, or in a stretch of one.
pub data Summary { extremes: List<Extremes>, missing_counts: List<Size>, incomplete_rows: Size }

pub spec fn is_well_formed(history: [List<F32>]) -> Bool {
  history.size > 0
    and history[0].size >= 2
    and every row in history { is_sound(row, history[0].size) }
}

pub spec fn has_blank(row: [F32]) -> Bool {
  any value in row { value.is_nan() }
}

pub spec fn are_complete(rows: [List<F32>]) -> Bool {
  every row in rows { not has_blank(row) }
}

pub spec fn has_a_change(rows: [List<F32>]) -> Bool {
  any a in rows {
    any b in rows {
      any at, value in a { value < vectors.item(b, at) }
    }
  }
}

pub spec fn are_among(states: [List<F32>], rows: [List<F32>]) -> Bool {
  every state in states {
    any row in rows { identical(state, row) }
  }
}

pub spec fn incomplete_count(rows: [List<F32>]) -> Int { rows.count(row => has_blank(row)) }

pub spec fn missing_count(rows: [List<F32>], sensor: Int) -> Int {
  rows.count(row => vectors.item(row, sensor).is_nan())
}

pub spec fn is_half_complete(history: [List<F32>]) -> Bool {
  2 * incomplete_count(history) <= history.size
}

pub spec fn is_first_most_missing(history: [List<F32>], sensor: Int) -> Bool {
  history.size > 0 and 0 <= sensor < history[0].size and every other in 0..history[0].size {
    missing_count(history, other) + (if other < sensor { 1 } else { 0 })
      <= missing_count(history, sensor)
  }
}

// Says that the rows which were found have each sensor's lowest and highest value.
pub spec fn are_extremes(extremes: [Extremes], history: [List<F32>]) -> Bool {
  is_well_formed(history) and extremes.size == history[0].size and every sensor, found in extremes {
    found.lowest_row < history.size
      and found.highest_row < history.size
      and history[found.lowest_row][sensor] <= history[found.highest_row][sensor]
      and every row in history {
        row[sensor].is_nan()
          or history[found.lowest_row][sensor] <= row[sensor] <= history[found.highest_row][sensor]
      }
  }
}

// Fails at the first thing that's wrong with the history, or else if too few rows are complete.
pub fn summarize(history: [List<F32>]) -> Summary {
  claim succeeds == (is_well_formed(history) and is_half_complete(history))
  claim if is_well_formed(history) and not is_half_complete(history) {
    fails HistoryError.too_few_complete_rows(sensor) and is_first_most_missing(history, sensor)
  }

  claim if succeeds {
    are_extremes(result.extremes, history) and counts(result, history, history[0].size)
  }

  first = history.first() else fail HistoryError.empty
  if first.size < 2 { fail HistoryError.too_few_sensors }
  stretches = parallel.filled_by(history.size.ceil_div(stretch_size), at => scan(history, at))

  prove every at in 0..history.size { is_sound(history[at], first.size) } by {
    prove 0 <= at / stretch_size < stretches.size
    prove stretches[at / stretch_size].extremes.size == first.size
  }

  prove every at, stretch in stretches { covers(stretch, history, at) }
  proof counts_add_up(history, stretches, stretches.size)
  missing_counts: List<Size> =
    List.filled_by(first.size, sensor => stretches.sum(each => each.missing_counts[sensor]))
  incomplete_rows = stretches.sum(each => each.incomplete_rows)
  if 2 * incomplete_rows > history.size {
    worst = missing_counts.find_max_by(count => count) else panic("there are two sensors or more")
    fail HistoryError.too_few_complete_rows(worst)
  }

  extremes = List.filled_by(first.size, sensor => joined(history, stretches, sensor))
  Summary { extremes, missing_counts, incomplete_rows }
}

// Returns a sensor's extremes in the whole history, given those in each stretch.
fn joined(history: [List<F32>], stretches: [Summary], sensor: Size) -> Extremes {
  proved require is_well_formed(history), sensor < history[0].size
  proved require stretches.size == history.size.ceil_div(stretch_size)
  proved require every at, stretch in stretches { covers(stretch, history, at) }

  claim bounds(result, sensor, history, 0, history.size)

  var found = Extremes { lowest_row: 0, highest_row: 0 }
  var low = F32.infinity(), high = -F32.infinity()
  for at, stretch in stretches {
    invariant are_records(low, high, found, sensor, history)
    invariant hold(low, high, sensor, history, 0, min(at * stretch_size, history.size))

    Extremes { lowest_row, highest_row } = stretch.extremes[sensor]
    (lowest, highest) = (history[lowest_row][sensor], history[highest_row][sensor])
    if lowest < low { (low, found.lowest_row) = (lowest, lowest_row) }
    if highest > high { (high, found.highest_row) = (highest, highest_row) }
  }

  found
}

// Few rows set a record, and one that isn't finite always seems to, so only those are looked into.
// If a sensor is missing from the whole stretch, its extremes are both a blank.
simd fn scan(history: [List<F32>], stretch: Size) -> Summary {
  require stretch * stretch_size < history.size

  claim succeeds
    == every at in stretch * stretch_size..min((stretch + 1) * stretch_size, history.size) {
      is_sound(history[at], history[0].size)
    }

  claim if succeeds { covers(result, history, stretch) }

  (start, end) = (stretch * stretch_size, min((stretch + 1) * stretch_size, history.size))
  sensor_count = history[0].size
  var extremes = List.filled(sensor_count, Extremes { lowest_row: start, highest_row: start })
  var lows = List.filled(sensor_count, F32.infinity())
  var highs = List.filled(sensor_count, -F32.infinity())
  var missing_counts = List<Size>.filled(sensor_count, 0), incomplete_rows: Size = 0
  for at in start..end {
    invariant every done in start..at { is_sound(history[done], sensor_count) }
    invariant incomplete_rows == incomplete_count(history[start..at])
    invariant every sensor, count in missing_counts {
      count == missing_count(history[start..at], sensor)
    }

    invariant every sensor, found in extremes {
      hold(lows[sensor], highs[sensor], sensor, history, start, at)
        and are_records(lows[sensor], highs[sensor], found, sensor, history)
    }

    proof one_more_row(history, start, at)
    if history.get(at + 16) is some(later) {
      for part in 0..vectors.needed_for(sensor_count) { later.prefetch(part * lanes) }
    }

    row = history[at]
    if row.size == sensor_count and is_within(row, lows, highs) { continue }
    check_row(history, at)
    if not is_complete(row) { incomplete_rows += 1 }
    for sensor, value in row {
      invariant every each, count in missing_counts {
        count == missing_count(history[start..if each < sensor { at + 1 } else { at }], each)
      }

      invariant every each, found in extremes {
        hold(lows[each], highs[each], each, history, start, if each < sensor { at + 1 } else { at })
          and are_records(lows[each], highs[each], found, each, history)
      }

      if value.is_nan() { missing_counts[sensor] += 1 }
      if value < lows[sensor] { (lows[sensor], extremes[sensor].lowest_row) = (value, at) }
      if value > highs[sensor] { (highs[sensor], extremes[sensor].highest_row) = (value, at) }
    }
  }

  Summary { extremes, missing_counts, incomplete_rows }
}

pub fn is_complete(row: [F32]) -> Bool {
  claim result == not has_blank(row)

  not row.any(value => value.is_nan())
}

inline fn is_within(row: [F32], lows: [F32], highs: [F32]) -> Bool {
  require lows.size == row.size, highs.size == row.size

  claim result == every at, value in row { lows[at] <= value <= highs[at] }

  var outside: u32 = 0
  for at, value in row {
    outside = max(outside, if (lows[at] <= value) & (value <= highs[at]) { 0 } else { 1 })
  }

  outside == 0
}

fn check_row(history: [List<F32>], at: Size) {
  require at < history.size

  claim succeeds == is_sound(history[at], history[0].size)

  if history[at].size != history[0].size { fail HistoryError.wrong_row_size(at) }
  if history[at].find_where(value => value.abs() == F32.infinity()) is some(sensor) {
    fail HistoryError.not_finite(at, sensor)
  }
}

pub spec fn is_sound(row: [F32], sensor_count: Int) -> Bool {
  row.size == sensor_count and every value in row { value.is_finite() or value.is_nan() }
}

spec fn counts(summary: Summary, rows: [List<F32>], sensor_count: Int) -> Bool {
  summary.incomplete_rows == incomplete_count(rows)
    and summary.missing_counts.size == sensor_count
    and every sensor, count in summary.missing_counts { count == missing_count(rows, sensor) }
}

spec fn covers(summary: Summary, history: [List<F32>], stretch: Int) -> Bool {
  (start, end) = (stretch * stretch_size, min((stretch + 1) * stretch_size, history.size))
  0 <= start < end
    and counts(summary, history[start..end], history[0].size)
    and summary.extremes.size == history[0].size
    and every sensor, found in summary.extremes { bounds(found, sensor, history, start, end) }
}

// Says that these are the values in the rows that were found, or else that there's none yet.
spec fn are_records(
  low: F32,
  high: F32,
  found: Extremes,
  sensor: Int,
  history: [List<F32>],
) -> Bool {
  found.lowest_row < history.size
    and found.highest_row < history.size
    and (low == F32.infinity()
      or (low.is_finite() and low == value_at(history, found.lowest_row, sensor)))
    and (high == -F32.infinity()
      or (high.is_finite() and high == value_at(history, found.highest_row, sensor)))
}

// Says that the rows which were found bound a sensor's values in the rows from `start` to `end`.
spec fn bounds(found: Extremes, sensor: Int, history: [List<F32>], start: Int, end: Int) -> Bool {
  (low, high) =
    (value_at(history, found.lowest_row, sensor), value_at(history, found.highest_row, sensor))
  found.lowest_row < history.size
    and found.highest_row < history.size
    and hold(low, high, sensor, history, start, end)
}

spec fn hold(low: F32, high: F32, sensor: Int, history: [List<F32>], start: Int, end: Int) -> Bool {
  every at in start..end {
    value_at(history, at, sensor).is_nan() or low <= value_at(history, at, sensor) <= high
  }
}

spec fn value_at(history: [List<F32>], row: Int, sensor: Int) -> F32 {
  if 0 <= row < history.size and 0 <= sensor < history[row].size {
    history[row][sensor]
  } else {
    0.0
  }
}

proof fn one_more_row(history: [List<F32>], start: Int, at: Int) {
  require 0 <= start <= at < history.size

  claim incomplete_count(history[start..at + 1])
    == incomplete_count(history[start..at]) + if has_blank(history[at]) { 1 } else { 0 }

  claim every sensor: Int {
    missing_count(history[start..at + 1], sensor)
      == missing_count(history[start..at], sensor)
        + if vectors.item(history[at], sensor).is_nan() { 1 } else { 0 }
  }
}

// The counts in the first stretches add up to those in their rows.
proof fn counts_add_up(history: [List<F32>], stretches: [Summary], done: Int) {
  require 0 <= done <= stretches.size, history.size > 0
  require every at, stretch in stretches { covers(stretch, history, at) }

  spec rows = history[..min(done * stretch_size, history.size)]

  claim stretches[..done].sum(each => each.incomplete_rows) == incomplete_count(rows)
  claim every sensor in 0..history[0].size {
    stretches[..done].sum(each => each.missing_counts.get(sensor) else 0)
      == missing_count(rows, sensor)
  }

  if done > 0 { counts_add_up(history, stretches, done - 1) }
}
