// Why blending the listed rows gives the formula's bits. A *slot* is a place in a group of eight
// listed rows, and a *position* counts sensors from one end of a row.
part of blending

// What a blend is of.
pub spec data Given { points: List<List<F32>>, values: List<F32>, listed: List<Size> }

spec fn Given.width(self) -> Int { @values.size / lanes }

// The last group is filled out with copies of the last row.
spec fn Given.row(self, slot: Int) -> Int {
  if 0 <= slot and @listed.size > 0 { @listed[min(slot, @listed.size - 1)] } else { 0 }
}

spec fn Given.point(self, slot: Int) -> [F32] {
  if 0 <= @row(slot) < @points.size { @points[@row(slot)] } else { [] }
}

spec fn Given.is_sound(self) -> Bool {
  formula.are_tame(@points, @values)
    and @values.size % lanes == 0
    and @listed.size > 0
    and formula.are_rising(@listed, @points.size)
}

spec fn Given.square(self, slot: Int, is_backward: Bool, position: Int) -> F32 {
  sensor = if is_backward { @values.size - 1 - position } else { position }
  formula.square(item(@point(slot), sensor), item(@values, sensor))
}

spec fn Given.distance(self, slot: Int, at: Int, lane: Int) -> F32 {
  formula.distance(@point(slot), @values, sensor_at(at, lane, @width()))
}

// Says that these are a group's sums over `count` sensors. Until they've crossed, the lower half
// goes forward.
spec fn Given.has_sums(self, sums: Vector, group: Int, have_crossed: Bool, count: Int) -> Bool {
  every lane in 0..lanes {
    identical(
      sums[lane],
      formula.swept(
        @point(group * half + lane % half),
        @values,
        (lane >= half) != have_crossed,
        count,
      ),
    )
  }
}

spec fn Given.has_squares(self, squares: Vector, group: Int, position: Int) -> Bool {
  every lane in 0..lanes {
    identical(squares[lane], @square(group * half + lane % half, lane >= half, position))
  }
}

spec fn Given.has_strip(self, strip: Strip, group: Int, at: Int) -> Bool {
  @has_sums(strip.outer_sums, group, false, at * half)
    and every k in 0..half { @has_squares(strip.tile[k], group, at * half + k) }
}

spec fn Given.has_strips(self, strips: [Strip], count: Int, at: Int) -> Bool {
  strips.size == count and every group, strip in strips { @has_strip(strip, group, at) }
}

spec fn Given.has_distances(self, tile: Tile, group: Int, at: Int) -> Bool {
  every k in 0..half {
    every lane in 0..lanes {
      identical(tile[k][lane], @distance(group * half + k, at, lane))
    }
  }
}

// Says that each lane has the least distance of the first `count` slots.
spec fn Given.has_nearest(self, nearest: Vector, count: Int, at: Int) -> Bool {
  every lane in 0..lanes {
    (every slot in 0..count { nearest[lane] <= @distance(slot, at, lane) })
      and if count == 0 {
        identical(nearest[lane], F32.infinity())
      } else {
        any slot in 0..count { identical(nearest[lane], @distance(slot, at, lane)) }
      }
  }
}

// Says that each start leads to one vector of its slot's row.
spec fn Given.has_rows(self, rows: [Vector], starts: [Size], at: Int) -> Bool {
  every slot, start in starts {
    start < rows.size and is_fold(rows[start], @point(slot), at, @width())
  }
}

spec fn Given.has_target(self, target: Target, at: Int) -> Bool {
  every lane in 0..lanes {
    target.holds(lane, item(@values, sensor_at(at, lane, @width())))
  }
}

proof fn rows_are_found(given: Given, rows: [Vector], starts: [Size], at: Int) {
  require given.is_sound(), 0 <= at < given.width(), are_folded(rows, given.points, given.width())
  require every slot, start in starts { start == given.row(slot) * given.width() }

  claim at <= rows.size and given.has_rows(rows[at..], starts, at)
}

proof fn squares_are_found(
  given: Given,
  columns: Tile,
  rows: [Vector],
  starts: [Size],
  target: Target,
  group: Int,
  at: Int,
) {
  require given.is_sound(), given.has_rows(rows, starts, at), given.has_target(target, at)
  require 0 <= group, (group + 1) * half <= starts.size
  require every k in 0..half {
    every lane in 0..lanes {
      identical(
        columns[k][lane],
        target.square(rows[starts[group * half + lane % half]], lane / half * half + k),
      )
    }
  }

  claim every k in 0..half { given.has_squares(columns[k], group, at * half + k) }

  prove every k in 0..half {
    every lane in 0..lanes {
      identical(
        columns[k][lane],
        given.square(group * half + lane % half, lane >= half, at * half + k),
      )
    }
  } by {
    (slot, place) = (group * half + lane % half, lane / half * half + k)
    sensor = sensor_at(at, place, given.width())
    square_is_found(
      target,
      rows[starts[slot]],
      place,
      item(given.point(slot), sensor),
      item(given.values, sensor),
    )
  }
}

spec fn Target.square(self, row: Vector, lane: Int) -> F32 {
  if not (0 <= lane < lanes) { return 0.0 }
  difference = row[lane].mul_add(@is_compared[lane], -@values[lane])
  difference * difference
}

proof fn square_is_found(target: Target, row: Vector, lane: Int, stored: F32, value: F32) {
  require 0 <= lane < lanes,
    target.holds(lane, value),
    identical(row[lane], stored),
    stored.abs() <= formula.largest_value

  claim identical(target.square(row, lane), formula.square(stored, value))

  if value.is_nan() {
    formula.zero_squared(row[lane].mul_add(target.is_compared[lane], -target.values[lane]))
  }
}

proof fn sums_meet(
  given: Given,
  outer: Vector,
  inner: Vector,
  whole: Vector,
  group: Int,
  at: Int,
  k: Int,
) {
  require given.values.size % lanes == 0, 0 <= k < half
  require given.has_sums(outer, group, false, at * half + k)
  require given.has_sums(inner, group, true, given.values.size - 1 - (at * half + k))
  require every lane in 0..lanes { identical(whole[lane], outer[lane] + inner[lane]) }

  claim given.has_column(whole, group, at, k)

  prove every lane in 0..lanes {
    identical(whole[lane], given.distance(group * half + lane % half, at, lane / half * half + k))
  } by {
    (point, position) = (given.point(group * half + lane % half), at * half + k)
    (near, far) = (
      formula.swept(point, given.values, lane >= half, position),
      formula.swept(point, given.values, lane < half, given.values.size - 1 - position),
    )
    prove identical(near + far, far + near)
  }
}

// Says that these are a group's distances at one position, before they're transposed.
spec fn Given.has_column(self, column: Vector, group: Int, at: Int, k: Int) -> Bool {
  every lane in 0..lanes {
    identical(column[lane], @distance(group * half + lane % half, at, lane / half * half + k))
  }
}

proof fn columns_turn(given: Given, columns: Tile, turned: Tile, group: Int, at: Int) {
  require every k in 0..half { given.has_column(columns[k], group, at, k) }
  require is_transposed(turned, columns)

  claim given.has_distances(turned, group, at)
}

spec fn is_transposed(turned: Tile, tile: Tile) -> Bool {
  every k in 0..half {
    every lane in 0..lanes {
      identical(turned[k][lane], tile[lane % half][lane / half * half + k])
    }
  }
}

// Says that each lane has the least of a tile's numbers in that lane, unless one is NaN.
spec fn is_least(least: Vector, tile: Tile, count: Int) -> Bool {
  every lane in 0..lanes {
    (any k in 0..half { tile[k][lane].is_nan() })
      or ((every k in 0..half { k >= count or least[lane] <= tile[k][lane] })
        and any k in 0..half { identical(least[lane], tile[k][lane]) })
  }
}

proof fn nearest_goes_on(
  given: Given,
  earlier: Vector,
  least: Vector,
  nearest: Vector,
  tile: Tile,
  group: Int,
  at: Int,
) {
  require given.is_sound(), group >= 0, given.has_nearest(earlier, group * half, at)
  require given.has_distances(tile, group, at), is_least(least, tile, half)
  require every lane in 0..lanes {
    identical(nearest[lane], vectors.lesser(least[lane], earlier[lane]))
  }

  claim given.has_nearest(nearest, (group + 1) * half, at)

  prove every k in 0..half {
    every lane in 0..lanes { formula.is_length(tile[k][lane]) }
  } by {
    formula.distance_is_length(
      given.point(group * half + k),
      given.values,
      sensor_at(at, lane, given.width()),
    )
  }

  prove every lane in 0..lanes {
    every slot in group * half..(group + 1) * half { least[lane] <= given.distance(slot, at, lane) }
  }

  prove every lane in 0..lanes {
    any slot in group * half..(group + 1) * half {
      identical(least[lane], given.distance(slot, at, lane))
    }
  }

  prove every lane in 0..lanes {
    formula.is_length(least[lane]) and not earlier[lane].is_nan()
  }
}

// Each row's weight for one lane, going by the nearest distance that the code found.
spec fn Given.weights(self, nearest: Vector, at: Int, lane: Int, sensor_count: Size) -> [F32] {
  claim result.size == @points.size

  least = item(nearest, lane)
  formula.distances(@points, @values, sensor_at(at, lane, @width()))
    .map(found => formula.weight(found, least, sensor_count))
}

spec fn Given.terms(self, nearest: Vector, at: Int, lane: Int, sensor_count: Size) -> [F32] {
  formula.weighted(
    @weights(nearest, at, lane, sensor_count),
    @points,
    sensor_at(at, lane, @width()),
  )
}

// Says that the first `count` listed rows have been added to their sums.
spec fn Given.has_gathered(
  self,
  weights: [Vector; lanes],
  sums: [Vector; lanes],
  nearest: Vector,
  at: Int,
  sensor_count: Size,
  count: Int,
) -> Bool {
  every bin in 0..lanes {
    every lane in 0..lanes {
      identical(
        weights[bin][lane],
        gathered(@weights(nearest, at, lane, sensor_count), @listed, bin, count),
      )
        and identical(
          sums[bin][lane],
          gathered(@terms(nearest, at, lane, sensor_count), @listed, bin, count),
        )
    }
  }
}

spec fn gathered(terms: [F32], listed: [Size], bin: Int, count: Int) -> F32 {
  if not (0 < count <= listed.size) { return 0.0 }
  (sum, row) = (gathered(terms, listed, bin, count - 1), listed[count - 1])
  if row % lanes == bin { sum + item(terms, row) } else { sum }
}

proof fn row_is_gathered(
  given: Given,
  earlier: ([Vector; lanes], [Vector; lanes]),
  weights: [Vector; lanes],
  sums: [Vector; lanes],
  weight: Vector,
  values: Vector,
  nearest: Vector,
  at: Int,
  sensor_count: Size,
  slot: Int,
) {
  require given.is_sound(),
    0 <= slot < given.listed.size,
    is_fold(values, given.point(slot), at, given.width())
  require every lane in 0..lanes {
    identical(
      weight[lane],
      formula.weight(given.distance(slot, at, lane), nearest[lane], sensor_count),
    )
  }

  require given.has_gathered(earlier.0, earlier.1, nearest, at, sensor_count, slot)
  require every bin in 0..lanes {
    every lane in 0..lanes {
      if bin == given.listed[slot] % lanes {
        identical(weights[bin][lane], earlier.0[bin][lane] + weight[lane])
          and identical(sums[bin][lane], earlier.1[bin][lane] + weight[lane] * values[lane])
      } else {
        identical(weights[bin][lane], earlier.0[bin][lane])
          and identical(sums[bin][lane], earlier.1[bin][lane])
      }
    }
  }

  claim given.has_gathered(weights, sums, nearest, at, sensor_count, slot + 1)
}

// Leaving out terms that are zero changes no bit of a sum.
proof fn zeros_can_be_skipped(terms: [F32], listed: [Size], bin: Int, count: Int, end: Int) {
  require 0 <= bin < lanes,
    0 <= count <= listed.size,
    end >= 0,
    formula.are_rising(listed, terms.size)
  require every row, term in terms { term == 0.0 or formula.is_listed(listed, row) }
  require every slot, row in listed { (slot < count) == (row < end) }
  decreases end

  claim identical(
    gathered(terms, listed, bin, count),
    formula.lane_sum(terms, bin, (end - bin + lanes - 1) / lanes),
  )
  claim not identical(gathered(terms, listed, bin, count), -0.0)

  if end > 0 and count > 0 and listed[count - 1] == end - 1 {
    zeros_can_be_skipped(terms, listed, bin, count - 1, end - 1)
    adding_keeps_sign(gathered(terms, listed, bin, count - 1), item(terms, end - 1))
  } else if end > 0 {
    zeros_can_be_skipped(terms, listed, bin, count, end - 1)
    adding_keeps_sign(gathered(terms, listed, bin, count), item(terms, end - 1))
  }
}

proof fn adding_keeps_sign(sum: F32, term: F32) {
  require not identical(sum, -0.0)

  claim not identical(sum + term, -0.0)
  claim if term == 0.0 { identical(sum + term, sum) }
}

spec fn total_at(parts: [Vector; lanes], lane: Int) -> F32 {
  (quarter_at(parts, 0, lane) + quarter_at(parts, 2, lane))
    + (quarter_at(parts, 1, lane) + quarter_at(parts, 3, lane))
}

spec fn quarter_at(parts: [Vector; lanes], k: Int, lane: Int) -> F32 {
  if not (0 <= k < 4 and 0 <= lane < lanes) { return 0.0 }
  (parts[k][lane] + parts[k + 8][lane]) + (parts[k + 4][lane] + parts[k + 12][lane])
}

proof fn total_is_found(parts: [Vector; lanes], lane: Int, terms: [F32], listed: [Size]) {
  require 0 <= lane < lanes, formula.are_rising(listed, terms.size)
  require every row, term in terms { term == 0.0 or formula.is_listed(listed, row) }
  require every bin in 0..lanes {
    identical(parts[bin][lane], gathered(terms, listed, bin, listed.size))
  }

  claim identical(total_at(parts, lane), formula.total(terms))

  count = (terms.size + lanes - 1) / lanes
  prove every bin in 0..lanes {
    identical(parts[bin][lane], formula.lane_sum(terms, bin, count))
  } by {
    zeros_can_be_skipped(terms, listed, bin, listed.size, count * lanes)
  }
}

// The nearest row has a weight of 1, so it's listed, and the code finds the formula's distance.
proof fn nearest_is_found(
  given: Given,
  nearest: Vector,
  slots: Int,
  at: Int,
  lane: Int,
  sensor_count: Size,
) {
  spec sensor = sensor_at(at, lane, given.width())
  spec all = formula.distances(given.points, given.values, sensor)

  require given.is_sound(),
    0 <= lane < lanes,
    sensor_count > 0,
    slots >= given.listed.size,
    given.has_nearest(nearest, slots, at)
  require formula.has_all_weight(given.listed, given.points, given.values, sensor, sensor_count)

  claim identical(nearest[lane], formula.least(all))

  prove every row, found in all { formula.is_length(found) } by {
    formula.distance_is_length(given.points[row], given.values, sensor)
  }

  formula.least_is_one(all)
  formula.nearest_has_weight(formula.least(all), sensor_count)

  prove every row, found in all {
    if identical(found, formula.least(all)) { nearest[lane] <= found }
  } by {
    prove formula.is_listed(given.listed, row)
    prove every slot, each in given.listed {
      if each == row {
        nearest[lane] <= given.distance(slot, at, lane) and given.row(slot) == row
      }
    }
  }

  formula.least_is_unique(all, nearest[lane])
}

proof fn mean_is_blend(
  given: Given,
  weights: [Vector; lanes],
  sums: [Vector; lanes],
  nearest: Vector,
  slots: Int,
  at: Int,
  lane: Int,
  sensor_count: Size,
) {
  spec sensor = sensor_at(at, lane, given.width())

  require given.is_sound(),
    0 <= lane < lanes,
    sensor_count > 0,
    slots >= given.listed.size,
    given.has_nearest(nearest, slots, at)
  require given.has_gathered(weights, sums, nearest, at, sensor_count, given.listed.size)

  claim given.is_blend(total_at(sums, lane) / total_at(weights, lane), sensor, sensor_count)

  if formula.has_all_weight(given.listed, given.points, given.values, sensor, sensor_count) {
    nearest_is_found(given, nearest, slots, at, lane, sensor_count)
    (all, terms) =
      (given.weights(nearest, at, lane, sensor_count), given.terms(nearest, at, lane, sensor_count))
    prove identical(all, formula.weights_at(given.points, given.values, sensor, sensor_count))
    prove every row, term in terms { term == 0.0 or formula.is_listed(given.listed, row) } by {
      prove formula.is_tame(given.points[row], given.values)
      prove item(given.points[row], sensor).abs() <= formula.largest_value
      prove identical(term, all[row] * item(given.points[row], sensor))
    }

    total_is_found(weights, lane, all, given.listed)
    total_is_found(sums, lane, terms, given.listed)
  }
}

// Says that this is a sensor's blend, unless a row that has some weight for it isn't listed.
spec fn Given.is_blend(self, value: F32, sensor: Int, sensor_count: Size) -> Bool {
  not formula.has_all_weight(@listed, @points, @values, sensor, sensor_count)
    or identical(value, formula.blend_at(@points, @values, sensor, sensor_count))
}

spec fn Given.has_blends(self, predicted: [F32], at: Int, sensor_count: Size) -> Bool {
  every sensor, value in predicted {
    not is_inside(sensor, at, @width()) or @is_blend(value, sensor, sensor_count)
  }
}

spec fn is_unfolded(values: [F32], earlier: [F32], vector: Vector, at: Int) -> Bool {
  values.size == earlier.size and every sensor, value in values {
    identical(
      value,
      if at * half <= values.size - 1 - sensor < (at + 1) * half {
        vector[half + values.size - 1 - sensor - at * half]
      } else if at * half <= sensor < (at + 1) * half {
        vector[sensor - at * half]
      } else {
        earlier[sensor]
      },
    )
  }
}
