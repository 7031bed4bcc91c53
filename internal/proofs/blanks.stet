part of blanks

pub spec fn has_at_most(rows: [List<F32>], at: Int, value: F32) -> Bool {
  any row in rows { item(row, at) <= value }
}

pub spec fn has_at_least(rows: [List<F32>], at: Int, value: F32) -> Bool {
  any row in rows { item(row, at) >= value }
}

// Says that no value in the rows is beyond the extremes of a few others.
pub spec fn are_within(rows: [List<F32>], few: [List<F32>]) -> Bool {
  every row in rows {
    every at, value in row {
      value.is_nan() or (has_at_most(few, at, value) and has_at_least(few, at, value))
    }
  }
}

// Says that each state is a complete row.
pub spec fn are_complete_in(states: [List<F32>], rows: [List<F32>]) -> Bool {
  every state in states {
    not history.has_blank(state) and any row in rows { identical(state, row) }
  }
}

// Says that these rows all have extremes, and have all of those that the states lack.
pub spec fn are_needed(needed: [Size], rows: [List<F32>], states: [List<F32>]) -> Bool {
  (every number in needed { number < rows.size and has_an_extreme(rows[number], rows) })
    and every row in rows {
      every at, value in row {
        value.is_nan()
          or ((has_at_most(states, at, value)
              or any number in needed { item(rows[number], at) <= value })
            and (has_at_least(states, at, value)
              or any number in needed { item(rows[number], at) >= value }))
      }
    }
}

// Says that a few rows with no blanks are drawn from a history, and have its extremes.
pub spec fn stand_for(few: [List<F32>], rows: [List<F32>]) -> Bool {
  history.is_well_formed(rows)
    and history.is_well_formed(few)
    and few[0].size == rows[0].size
    and (every row in few { not history.has_blank(row) })
    and are_drawn_from(few, rows)
    and are_within(rows, few)
}

spec fn is_filled(state: [F32], row: [F32], source: [F32]) -> Bool {
  state.size == row.size and every at, value in state {
    identical(value, if row[at].is_nan() { item(source, at) } else { row[at] })
  }
}

// Rows that stand for a history can be learned from if it can, and so can states that are chosen
// from them.
pub proof fn carries_over(few: [List<F32>], rows: [List<F32>]) {
  require stand_for(few, rows)

  claim history.is_half_complete(few)
  claim if history.has_a_change(rows) { history.has_a_change(few) }
  claim every states: List<List<F32>> {
    if stand_for(states, few) and history.are_among(states, few) { stand_for(states, rows) }
  }
}

// Fewer states will do, if they have the same extremes.
pub proof fn still_needed(
  needed: [Size],
  rows: [List<F32>],
  complete: [List<F32>],
  states: [List<F32>],
) {
  require history.is_well_formed(rows), are_complete_in(complete, rows)
  require are_needed(needed, rows, complete), are_within(complete, states)

  claim are_needed(needed, rows, states)
}

proof fn filled_rows_stand_in(
  states: [List<F32>],
  more: [List<F32>],
  rows: [List<F32>],
  needed: [Size],
) {
  require history.is_well_formed(rows), states.size > 0, are_complete_in(states, rows)
  require are_needed(needed, rows, states), more.size == needed.size
  require every at, state in more {
    any source in states { is_filled(state, rows[needed[at]], source) }
  }

  claim stand_for(states + more, rows)

  prove are_within(rows, states + more)
}
