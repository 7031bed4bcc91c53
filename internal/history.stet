// Checks a healthy history, which has a row for each moment and a column for each sensor, and finds
// each sensor's extremes in it.
import masks
import parallel
import ./vectors { lanes }

// The rows are shared among threads in stretches of this many.
const stretch_size = 32_768

pub type HistoryError =
  | empty
  | too_few_sensors
  | wrong_row_size(Size)
  | not_finite(Size, Size)
  | never_changes

HistoryError is Shown {
  fn text(self) -> Text {
    match self {
      :never_changes => "every row of the history is the same"
      :empty => "the history has no rows"
      :too_few_sensors => "a sensor is predicted from the others, so there have to be at least two"
      :wrong_row_size(row) => "row {row} of the history isn't the same size as row 0"
      :not_finite(row, sensor) =>
        "sensor {sensor} isn't a finite number in row {row} of the history"
    }
  }
}

// The first rows in which a sensor has its lowest and its highest reading.
pub data Extremes { lowest_row: Size, highest_row: Size }

pub spec fn is_well_formed(history: [List<F32>]) -> Bool {
  history.size > 0 and history[0].size >= 2 and every row in history {
    row.size == history[0].size and every value in row { value.is_finite() }
  }
}

// Returns each sensor's extremes, or fails at the first thing that's wrong with the history.
pub fn find_extremes(history: [List<F32>]) -> List<Extremes> {
  tested claim succeeds == is_well_formed(history)
  tested claim if succeeds { result.size == history[0].size }
  tested claim if succeeds {
    every sensor, found in result {
      found.lowest_row < history.size
        and found.highest_row < history.size
        and every row in history {
          history[found.lowest_row][sensor] <= row[sensor] <= history[found.highest_row][sensor]
        }
    }
  }

  first = history.first() else fail HistoryError.empty
  if first.size < 2 { fail HistoryError.too_few_sensors }
  stretches = parallel.filled_by(history.size.ceil_div(stretch_size), at => {
    extremes_between(history, at * stretch_size, min((at + 1) * stretch_size, history.size))
  })

  var extremes = copy stretches[0]
  for stretch in stretches[1..] {
    for sensor, edit found in extremes {
      Extremes { lowest_row, highest_row } = stretch[sensor]
      if history[lowest_row][sensor] < history[found.lowest_row][sensor] {
        found.lowest_row = lowest_row
      }

      if history[highest_row][sensor] > history[found.highest_row][sensor] {
        found.highest_row = highest_row
      }
    }
  }

  extremes
}

// Few values set a record, and one that isn't finite always seems to, so only those are looked at.
simd fn extremes_between(history: [List<F32>], start: Size, end: Size) -> List<Extremes> {
  sensor_count = history[0].size
  var extremes = List.filled(sensor_count, Extremes { lowest_row: start, highest_row: start })
  var lows = vectors.padded(List.filled(sensor_count, F32.infinity()))
  var highs = vectors.padded(List.filled(sensor_count, -F32.infinity()))
  for at in start..end {
    row = history[at]
    if row.size != sensor_count { fail HistoryError.wrong_row_size(at) }
    for part in 0..lows.size / lanes {
      if history.get(at + 16) is some(later) { later.prefetch(part * lanes) }
      (values, low, high) =
        (vectors.load(row, part), lows.chunk(part, lanes), highs.chunk(part, lanes))
      var records =
        ~masks.bitmask_x16(lane => (low[lane] <= values[lane]) & (values[lane] <= high[lane]))
      while records != 0 {
        sensor = part * lanes + records.trailing_zeros()
        records &= records - 1
        value = row[sensor]
        if not value.is_finite() { fail HistoryError.not_finite(at, sensor) }
        if value < lows[sensor] { (lows[sensor], extremes[sensor].lowest_row) = (value, at) }
        if value > highs[sensor] { (highs[sensor], extremes[sensor].highest_row) = (value, at) }
      }
    }
  }

  extremes
}
