// What learning takes from the sensors' extremes.
import ./history { Extremes, HistoryError }
import ./options { RowLimitTooSmall }
import ./sensor { Sensor }

// Lists the rows that the memory has to have, which are those with an extreme.
pub fn required_rows(extremes: [Extremes], row_limit: Size) -> List<Size> {
  required = rows_of(extremes)
  if required.size < 2 { fail HistoryError.never_changes }
  if required.size > row_limit { fail RowLimitTooSmall { needed: required.size } }
  required
}

fn rows_of(extremes: [Extremes]) -> List<Size> {
  claim every found in extremes {
    result.has(found.lowest_row) and result.has(found.highest_row)
  }

  claim result.size <= 2 * extremes.size

  var rows = List<Size>()
  for found in extremes {
    rows.push_unique(found.lowest_row)
    rows.push_unique(found.highest_row)
  }

  rows
}

// Guesses at each sensor from its range alone.
pub fn guessed_sensors(rows: [List<F32>], extremes: [Extremes]) -> List<Sensor> {
  List.filled_by(extremes.size, at => {
    Sensor.new(rows[extremes[at].lowest_row][at], rows[extremes[at].highest_row][at])
  })
}
