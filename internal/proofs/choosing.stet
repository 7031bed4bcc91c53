part of choosing

proof fn some_are_complete(complete: [List<F32>], rows: [List<F32>]) {
  require history.is_well_formed(rows), history.is_half_complete(rows)
  require identical(complete, rows.filter(row => not history.has_blank(row)))

  claim history.is_well_formed(complete) and complete[0].size == rows[0].size
  claim history.is_half_complete(complete) and blanks.are_complete_in(complete, rows)
}

proof fn states_stand_in(states: [List<F32>], rows: [List<F32>], extremes: [Extremes]) {
  require history.are_extremes(extremes, rows), history.are_complete(rows), are_among(states, rows)
  require every found in extremes {
    (any state in states { identical(state, rows[found.lowest_row]) })
      and any state in states { identical(state, rows[found.highest_row]) }
  }

  claim blanks.stand_for(states, rows)
}
