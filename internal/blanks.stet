// A row with blanks is mostly of no use to learning. But it's healthy, so if it has an extreme that
// no complete row has, the memory needs it, and its blanks have to be filled in.
import ./history { Extremes }
import ./model { Model }

// Lists in order the rows whose extremes are beyond those of the complete rows.
pub fn needed_rows(
  rows: [List<F32>],
  extremes: [Extremes],
  complete: [List<F32>],
  complete_extremes: [Extremes],
) -> List<Size> {
  var needed = List<Size>()
  for at, Extremes { lowest_row, highest_row } in extremes {
    if rows[lowest_row][at] < complete[complete_extremes[at].lowest_row][at] {
      needed.push_unique(lowest_row)
    }

    if rows[highest_row][at] > complete[complete_extremes[at].highest_row][at] {
      needed.push_unique(highest_row)
    }
  }

  needed.sorted()
}

// Returns the remembered state that's most like the values that a row has. A blend could fall
// between two ways of running. The differences aren't squared, or the extreme would decide alone.
pub fn most_like(known: Model, row: [F32]) -> List<F32> {
  known.states.min_by(state => {
    var distance = 0.0
    for at, value in row {
      if not value.is_nan() {
        distance += (F64(value) - F64(state[at])).abs() / known.sensors[at].unit
      }
    }

    distance
  }) else panic("a model has states")
}

pub fn filled(row: [F32], source: [F32]) -> List<F32> {
  List.filled_by(row.size, at => if row[at].is_nan() { source[at] } else { row[at] })
}
