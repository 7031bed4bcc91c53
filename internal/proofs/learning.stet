part of learning

proof fn some_are_complete(complete: [List<F32>], rows: [List<F32>]) {
  require history.is_well_formed(rows), history.is_half_complete(rows)
  require identical(complete, rows.filter(row => not history.has_blank(row)))

  claim history.is_well_formed(complete) and complete[0].size == rows[0].size
  claim history.is_half_complete(complete) and blanks.are_complete_in(complete, rows)
}

proof fn states_stand_in(states: [List<F32>], rows: [List<F32>], extremes: [Extremes]) {
  require history.are_extremes(extremes, rows), are_complete(rows), model.are_among(states, rows)
  require every found in extremes {
    (any state in states { identical(state, rows[found.lowest_row]) })
      and any state in states { identical(state, rows[found.highest_row]) }
  }

  claim blanks.stand_for(states, rows)
}

// What's true of learning from a few rows is true of the history that they stand for.
proof fn carries_over(few: [List<F32>], rows: [List<F32>], options: Options) {
  require blanks.stand_for(few, rows)

  claim history.is_half_complete(few)
  claim if has_a_change(rows) { has_a_change(few) }
  claim every known: Model {
    if spans(known, few, options) and model.are_among(known.states, few) {
      spans(known, rows, options) and blanks.are_drawn_from(known.states, rows)
    }
  }
}
