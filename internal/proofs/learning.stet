part of learning

// What's true of a model of a few rows is true of the history that they stand for.
proof fn carries_over(few: [List<F32>], rows: [List<F32>]) {
  require blanks.stand_for(few, rows)

  claim if has_a_change(rows) { has_a_change(few) }
  claim every known: Model {
    if history.are_among(known.states, few) and have_extremes(known.states, known.sensors, few) {
      blanks.are_drawn_from(known.states, rows) and have_extremes(known.states, known.sensors, rows)
    }
  }
}
