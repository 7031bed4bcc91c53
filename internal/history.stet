// Checks a healthy history, which has a row for each moment and a column for each sensor, and finds
// each sensor's extremes in it.

pub type HistoryError =
  | empty
  | too_few_sensors
  | wrong_row_size(Size)
  | not_finite(Size, Size)
  | never_changes

HistoryError is Shown {
  fn text(self) -> Text {
    match self {
      :never_changes => "every row of the history is the same"
      :empty => "the history has no rows"
      :too_few_sensors => "a sensor is predicted from the others, so there have to be at least two"
      :wrong_row_size(row) => "row {row} of the history isn't the same size as row 0"
      :not_finite(row, sensor) =>
        "sensor {sensor} isn't a finite number in row {row} of the history"
    }
  }
}

// The first rows in which a sensor has its lowest and its highest reading.
pub data Extremes { lowest_row: Size, highest_row: Size }

pub spec fn is_well_formed(history: [List<F32>]) -> Bool {
  history.size > 0 and history[0].size >= 2 and every row in history {
    row.size == history[0].size and every value in row { value.is_finite() }
  }
}

// Returns the number of sensors.
pub fn check(history: [List<F32>]) -> Size {
  claim succeeds == is_well_formed(history)
  claim if succeeds { result == history[0].size }

  first = history.first() else fail HistoryError.empty
  if first.size < 2 { fail HistoryError.too_few_sensors }
  for at, row in history {
    if row.size != first.size { fail HistoryError.wrong_row_size(at) }
    if row.find_where(value => not value.is_finite()) is some(sensor) {
      fail HistoryError.not_finite(at, sensor)
    }
  }

  first.size
}

pub fn find_extremes(history: [List<F32>]) -> List<Extremes> {
  proved require is_well_formed(history)

  claim result.size == history[0].size
  claim every sensor, found in result {
    found.lowest_row < history.size and found.highest_row < history.size and every row in history {
      history[found.lowest_row][sensor] <= row[sensor] <= history[found.highest_row][sensor]
    }
  }

  var extremes = List.filled(history[0].size, Extremes { lowest_row: 0, highest_row: 0 })
  for at, row in history {
    invariant every each, found in extremes { bounds(found, each, history, at) }

    for sensor, value in row {
      edit found = extremes[sensor]
      if value < history[found.lowest_row][sensor] { found.lowest_row = at }
      if value > history[found.highest_row][sensor] { found.highest_row = at }
    }
  }

  extremes
}

// Says that the rows which were found bound a sensor's values in the first `count` rows.
spec fn bounds(found: Extremes, sensor: Int, history: [List<F32>], count: Int) -> Bool {
  found.lowest_row < history.size and found.highest_row < history.size and every at in 0..count {
    value_at(history, found.lowest_row, sensor)
      <= value_at(history, at, sensor)
      <= value_at(history, found.highest_row, sensor)
  }
}

spec fn value_at(history: [List<F32>], row: Int, sensor: Int) -> F32 {
  if 0 <= row < history.size and 0 <= sensor < history[row].size {
    history[row][sensor]
  } else {
    0.0
  }
}
