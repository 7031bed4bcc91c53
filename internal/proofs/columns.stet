// Why blending a sensor at a time gives the formula's bits.
part of columns

// The rows that pad a column are all zeros.
spec fn point_at(points: [List<F32>], row: Int) -> [F32] {
  if 0 <= row < points.size { points[row] } else { [] }
}

spec fn is_column(column: [Vector], points: [List<F32>], sensor: Int) -> Bool {
  column.size == (points.size + lanes - 1) / lanes and every at, values in column {
    every lane in 0..lanes {
      identical(values[lane], item(point_at(points, at * lanes + lane), sensor))
    }
  }
}

// How many sensors are compared, from `start` up to `end`.
spec fn compared(state: [F32], start: Int, end: Int) -> Int {
  decreases end - start

  claim result >= 0

  if start >= end { return 0 }
  compared(state, start + 1, end) + if item(state, start).is_nan() { 0 } else { 1 }
}

spec fn are_added(totals: [Vector], sums: [Vector], column: [Vector], value: F32) -> Bool {
  totals.size == column.size and sums.size == column.size and every at, total in totals {
    every lane in 0..lanes {
      identical(total[lane], sums[at][lane] + formula.square(column[at][lane], value))
    }
  }
}

spec fn are_sums_before(sums: [Vector], points: [List<F32>], state: [F32], sensor: Int) -> Bool {
  sums.size == (points.size + lanes - 1) / lanes and every at, sum in sums {
    every lane in 0..lanes {
      identical(sum[lane], sum_before(points, at * lanes + lane, state, sensor))
    }
  }
}

spec fn sum_before(points: [List<F32>], row: Int, state: [F32], sensor: Int) -> F32 {
  if row < points.size {
    formula.swept(point_at(points, row), state, false, sensor)
  } else {
    F32.infinity()
  }
}

// Says that these are the sums over this sensor and the later ones.
spec fn are_sums_from(sums: [Vector], points: [List<F32>], state: [F32], sensor: Int) -> Bool {
  sums.size == (points.size + lanes - 1) / lanes and every at, sum in sums {
    every lane in 0..lanes {
      identical(
        sum[lane],
        formula.swept(point_at(points, at * lanes + lane), state, true, state.size - sensor),
      )
    }
  }
}

spec fn has_sums_from(after: [Vector], first: Int, known: Columns, state: [F32]) -> Bool {
  every sensor in first..known.sensor_count + 1 {
    compared(state, sensor, known.sensor_count) <= compared(state, first, known.sensor_count)
      and are_sums_from(
        part(after, compared(state, sensor, known.sensor_count), known.height),
        known.points,
        state,
        sensor,
      )
  }
}

proof fn sums_begin(after: [Vector], known: Columns, state: [F32]) {
  require known.suits(state), after.size >= known.height
  require every at in 0..known.height { identical(after[at], zeros) }

  claim has_sums_from(after, known.sensor_count, known, state)

  prove every at in 0..known.height {
    every lane in 0..lanes {
      identical(
        formula.swept(
          point_at(known.points, at * lanes + lane),
          state,
          true,
          state.size - known.sensor_count,
        ),
        0.0,
      )
    }
  } by {
    padding_adds_nothing(
      point_at(known.points, at * lanes + lane),
      state,
      known.sensor_count,
      state.size - known.sensor_count,
    )
  }
}

proof fn padding_adds_nothing(point: [F32], state: [F32], sensor_count: Int, count: Int) {
  require 0 <= sensor_count <= state.size - count, point.size <= sensor_count
  require every at in sensor_count..state.size { state[at] == 0.0 }

  claim identical(formula.swept(point, state, true, count), 0.0)

  if count > 0 {
    padding_adds_nothing(point, state, sensor_count, count - 1)
    formula.zeros_have_no_square(state[state.size - count])
    (was, square) = (
      formula.swept(point, state, true, count - 1),
      formula.square(item(point, state.size - count), item(state, state.size - count)),
    )
    prove identical(was + square, was)
  }
}

proof fn sums_pass_over(after: [Vector], sensor: Int, known: Columns, state: [F32]) {
  require known.suits(state), 0 <= sensor < known.sensor_count, state[sensor].is_nan()
  require has_sums_from(after, sensor + 1, known, state)

  claim has_sums_from(after, sensor, known, state)

  sums = part(after, compared(state, sensor + 1, known.sensor_count), known.height)
  prove are_sums_from(sums, known.points, state, sensor + 1)
  prove every at, sum in sums {
    every lane in 0..lanes {
      identical(
        sum[lane],
        formula.swept(point_at(known.points, at * lanes + lane), state, true, state.size - sensor),
      )
    }
  } by {
    formula.sweep_is_length(
      point_at(known.points, at * lanes + lane),
      state,
      true,
      state.size - sensor - 1,
    )
  }
}

proof fn sums_grow(earlier: [Vector], after: [Vector], sensor: Int, known: Columns, state: [F32]) {
  spec level = compared(state, sensor + 1, known.sensor_count)

  require known.suits(state), 0 <= sensor < known.sensor_count, not state[sensor].is_nan()
  require has_sums_from(earlier, sensor + 1, known, state)
  require are_added(
    part(after, level + 1, known.height),
    part(earlier, level, known.height),
    part(known.values, sensor, known.height),
    state[sensor],
  )
  require vectors.has_other_parts(after, earlier, level + 1, known.height)

  claim has_sums_from(after, sensor, known, state)

  prove are_sums_from(part(after, level + 1, known.height), known.points, state, sensor)
}

proof fn one_more_before(
  earlier: [Vector],
  sums: [Vector],
  column: [Vector],
  points: [List<F32>],
  state: [F32],
  sensor: Int,
) {
  require formula.are_tame(points, state), 0 <= sensor < state.size
  require are_sums_before(earlier, points, state, sensor), is_column(column, points, sensor)
  require if state[sensor].is_nan() {
    identical(sums, earlier)
  } else {
    are_added(sums, earlier, column, state[sensor])
  }

  claim are_sums_before(sums, points, state, sensor + 1)

  prove every at, sum in sums {
    every lane in 0..lanes {
      identical(sum[lane], sum_before(points, at * lanes + lane, state, sensor + 1))
    }
  } by {
    point = point_at(points, at * lanes + lane)
    formula.sweep_is_length(point, state, false, sensor)
    formula.square_is_small(item(point, sensor), state[sensor])
    (was, square) = (
      sum_before(points, at * lanes + lane, state, sensor),
      formula.square(item(point, sensor), state[sensor]),
    )
    prove identical(was + square, sum_before(points, at * lanes + lane, state, sensor + 1))
    prove if state[sensor].is_nan() { identical(was + square, was) }
  }
}

spec fn sum_at(before: [Vector], after: [Vector], at: Int, lane: Int) -> F32 {
  if 0 <= at < before.size and at < after.size and 0 <= lane < lanes {
    before[at][lane] + after[at][lane]
  } else {
    0.0
  }
}

// Says that the sums add up to these distances, and to infinity in the rows that pad them.
spec fn make_distances(before: [Vector], after: [Vector], all: [F32]) -> Bool {
  before.size == (all.size + lanes - 1) / lanes
    and after.size == before.size
    and all.size > 0
    and (every found in all { formula.is_length(found) })
    and every at in 0..before.size {
      every lane in 0..lanes {
        identical(sum_at(before, after, at, lane), all.get(at * lanes + lane) else F32.infinity())
      }
    }
}

proof fn sums_make_distances(
  before: [Vector],
  after: [Vector],
  points: [List<F32>],
  state: [F32],
  sensor: Int,
) {
  require formula.are_tame(points, state)
  require are_sums_before(before, points, state, sensor),
    are_sums_from(after, points, state, sensor + 1)

  claim make_distances(before, after, formula.distances(points, state, sensor))

  all = formula.distances(points, state, sensor)
  prove every row, found in all { formula.is_length(found) } by {
    formula.distance_is_length(points[row], state, sensor)
  }

  prove every at in 0..before.size {
    every lane in 0..lanes {
      identical(sum_at(before, after, at, lane), all.get(at * lanes + lane) else F32.infinity())
    }
  } by {
    formula.sweep_is_length(
      point_at(points, at * lanes + lane),
      state,
      true,
      state.size - sensor - 1,
    )
    cases at * lanes + lane < points.size
  }
}

proof fn neighbors_are_alike(points: [List<F32>], state: [F32], sensor: Int) {
  require formula.are_tame(points, state), 0 < sensor < state.size
  require state[sensor - 1].is_nan(), state[sensor].is_nan()

  claim identical(
    formula.distances(points, state, sensor),
    formula.distances(points, state, sensor - 1),
  )

  prove every point in points {
    identical(formula.distance(point, state, sensor), formula.distance(point, state, sensor - 1))
  } by {
    formula.sweep_is_length(point, state, false, sensor - 1)
    formula.sweep_is_length(point, state, true, state.size - sensor - 1)
  }
}

spec fn is_least_sum(least: F32, before: [Vector], after: [Vector]) -> Bool {
  (every at in 0..before.size {
    every lane in 0..lanes { least <= sum_at(before, after, at, lane) }
  })
    and any at in 0..before.size {
      any lane in 0..lanes { identical(least, sum_at(before, after, at, lane)) }
    }
}

// Says that each lane has the least of its first sum and those from `start` on.
spec fn are_least_sums(least: Vector, before: [Vector], after: [Vector], start: Int) -> Bool {
  every lane in 0..lanes {
    (every at in 0..before.size {
      (0 < at < start) or least[lane] <= sum_at(before, after, at, lane)
    }) and any at in 0..before.size { identical(least[lane], sum_at(before, after, at, lane)) }
  }
}

proof fn two_more_sums(earlier: Vector, least: Vector, before: [Vector], after: [Vector], at: Int) {
  require 0 <= at, at + 2 <= before.size, are_least_sums(earlier, before, after, at + 2)
  require every lane in 0..lanes {
    not sum_at(before, after, at, lane).is_nan()
      and not sum_at(before, after, at + 1, lane).is_nan()
      and identical(
        least[lane],
        vectors.lesser(
          vectors.lesser(sum_at(before, after, at, lane), sum_at(before, after, at + 1, lane)),
          earlier[lane],
        ),
      )
  }

  claim are_least_sums(least, before, after, at)
}

proof fn least_is_found(before: [Vector], after: [Vector], all: [F32], nearest: F32) {
  require make_distances(before, after, all), is_least_sum(nearest, before, after)

  claim identical(nearest, formula.least(all))

  prove every row, found in all { nearest <= found } by {
    prove identical(sum_at(before, after, row / lanes, row % lanes), found)
  }

  formula.least_is_unique(all, nearest)
}

// One lane's weighted values and its weights, each added up over `count` vectors.
spec fn lane_sums(
  column: [Vector],
  before: [Vector],
  after: [Vector],
  least: F32,
  sensor_count: Size,
  lane: Int,
  count: Int,
) -> (F32, F32) {
  if not (0 < count <= column.size and 0 <= lane < lanes) { return (0.0, 0.0) }
  (sum, weights) = lane_sums(column, before, after, least, sensor_count, lane, count - 1)
  weight = formula.weight(sum_at(before, after, count - 1, lane), least, sensor_count)
  (sum + weight * column[count - 1][lane], weights + weight)
}

spec fn mean_of(
  column: [Vector],
  before: [Vector],
  after: [Vector],
  least: F32,
  sensor_count: Size,
) -> F32 {
  all = range_list(0, lanes)
    .map(lane => lane_sums(column, before, after, least, sensor_count, lane, column.size))
  paired_sum(all.map(pair => pair.0)) / paired_sum(all.map(pair => pair.1))
}

spec fn paired_sum(sums: [F32]) -> F32 {
  (four(sums, 0) + four(sums, 2)) + (four(sums, 1) + four(sums, 3))
}

spec fn four(sums: [F32], lane: Int) -> F32 {
  (item(sums, lane) + item(sums, lane + 8)) + (item(sums, lane + 4) + item(sums, lane + 12))
}

proof fn mean_is_blend(
  column: [Vector],
  before: [Vector],
  after: [Vector],
  points: [List<F32>],
  state: [F32],
  sensor: Int,
  sensor_count: Size,
) {
  spec all = formula.distances(points, state, sensor)

  require is_column(column, points, sensor), make_distances(before, after, all)

  claim identical(
    mean_of(column, before, after, formula.least(all), sensor_count),
    formula.blend_at(points, state, sensor, sensor_count),
  )

  weights = formula.weights_at(points, state, sensor, sensor_count)
  terms = formula.weighted(weights, points, sensor)
  formula.least_is_one(all)
  formula.far_has_no_weight(formula.least(all), sensor_count)
  prove every lane in 0..lanes {
    identical(
      lane_sums(column, before, after, formula.least(all), sensor_count, lane, column.size),
      (formula.lane_sum(terms, lane, column.size), formula.lane_sum(weights, lane, column.size)),
    )
  } by {
    prove every at in 0..column.size {
      identical(
        formula.weight(sum_at(before, after, at, lane), formula.least(all), sensor_count),
        item(weights, at * lanes + lane),
      )
        and identical(
          item(weights, at * lanes + lane) * column[at][lane],
          item(terms, at * lanes + lane),
        )
    } by {
      cases at * lanes + lane < points.size
    }

    lanes_add_up(
      column,
      before,
      after,
      formula.least(all),
      sensor_count,
      weights,
      terms,
      lane,
      column.size,
    )
  }
}

proof fn lanes_add_up(
  column: [Vector],
  before: [Vector],
  after: [Vector],
  least: F32,
  sensor_count: Size,
  weights: [F32],
  terms: [F32],
  lane: Int,
  count: Int,
) {
  require 0 <= lane < lanes, 0 <= count <= column.size
  require every at in 0..column.size {
    identical(
      formula.weight(sum_at(before, after, at, lane), least, sensor_count),
      item(weights, at * lanes + lane),
    )
      and identical(
        item(weights, at * lanes + lane) * column[at][lane],
        item(terms, at * lanes + lane),
      )
  }

  claim identical(
    lane_sums(column, before, after, least, sensor_count, lane, count),
    (formula.lane_sum(terms, lane, count), formula.lane_sum(weights, lane, count)),
  )

  if count > 0 {
    lanes_add_up(column, before, after, least, sensor_count, weights, terms, lane, count - 1)
  }
}
