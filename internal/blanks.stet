// A row with blanks is mostly of no use to learning. But it's healthy, so if it has an extreme that
// no complete row has, the memory needs it, and its blanks have to be filled in.
part proofs/blanks

import parallel
import ./history { Extremes }
import ./sensor { Sensor }
import ./vectors { item }

// Lists in order the rows whose extremes are beyond those of the complete rows.
pub fn needed_rows(
  rows: [List<F32>],
  extremes: [Extremes],
  complete: [List<F32>],
  complete_extremes: [Extremes],
) -> List<Size> {
  proved require history.are_extremes(extremes, rows)
  proved require history.are_extremes(complete_extremes, complete), complete[0].size == rows[0].size

  claim are_needed(result, rows, complete)

  var needed = List<Size>()
  for at, Extremes { lowest_row, highest_row } in extremes {
    invariant every row in needed { row < rows.size and has_an_extreme(rows[row], rows) }
    invariant every done, found in extremes[..at] {
      (needed.has(found.lowest_row) or has_at_most(complete, done, rows[found.lowest_row][done]))
        and (needed.has(found.highest_row)
          or has_at_least(complete, done, rows[found.highest_row][done]))
    }

    if rows[lowest_row][at] < complete[complete_extremes[at].lowest_row][at] {
      needed.push_unique(lowest_row)
    }

    if rows[highest_row][at] > complete[complete_extremes[at].highest_row][at] {
      needed.push_unique(highest_row)
    }
  }

  needed.sorted()
}

// Adds the needed rows to some states, and fills in each one's blanks from the state most like it.
pub fn added(
  states: [List<F32>],
  sensors: [Sensor],
  rows: [List<F32>],
  needed: [Size],
) -> List<List<F32>> {
  proved require history.is_well_formed(rows), states.size > 0, are_complete_in(states, rows)

  claim if are_needed(needed, rows, states) { stand_for(result, rows) }

  more = parallel.map(needed, row => filled(rows[row], most_like(rows[row], states, sensors)))
  proof if are_needed(needed, rows, states) { filled_rows_stand_in(states, more, rows, needed) }
  states + more
}

// A blend could fall between two ways of running, so this picks one state. The differences aren't
// squared, or the row's extreme would decide alone.
fn most_like(row: [F32], states: [List<F32>], sensors: [Sensor]) -> List<F32> {
  claim any state in states { identical(result, state) }

  states.min_by(state => distance(row, state, sensors)) else panic("there's always a state")
}

fn distance(row: [F32], state: [F32], sensors: [Sensor]) -> F64 {
  var sum = 0.0
  for at, value in row {
    if not value.is_nan() {
      sum += (F64(value) - F64(state[at])).abs() / sensors[at].unit
    }
  }

  sum
}

fn filled(row: [F32], source: [F32]) -> List<F32> {
  claim is_filled(result, row, source)

  List.filled_by(row.size, at => if row[at].is_nan() { source[at] } else { row[at] })
}

// Says that each state is one of the rows, or else fills in one that has an extreme.
pub spec fn are_drawn_from(states: [List<F32>], rows: [List<F32>]) -> Bool {
  every state in states {
    any row in rows {
      identical(state, row) or (has_an_extreme(row, rows) and fills(state, row, rows))
    }
  }
}

// Says that a row has some sensor's lowest or highest value.
pub spec fn has_an_extreme(row: [F32], rows: [List<F32>]) -> Bool {
  any at, value in row {
    not value.is_nan()
      and ((every other in rows { not (item(other, at) < value) })
        or every other in rows { not (item(other, at) > value) })
  }
}

// Says that a state has every value that the row has, and that the rest were read in some row too.
pub spec fn fills(state: [F32], row: [F32], rows: [List<F32>]) -> Bool {
  state.size == row.size and every at, value in state {
    (row[at].is_nan() or identical(value, row[at]))
      and any other in rows { item(other, at) == value }
  }
}
