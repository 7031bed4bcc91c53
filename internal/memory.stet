// The trusted states, and how a new state is compared with them. Each sensor's values are in a unit
// of its own, so that a difference of 1 means as much in any of them.
//
// A state has a value for each sensor, and is padded with zeros to whole vectors. A sensor that's
// NaN in it isn't compared.
import ./blending {
  Given, Scratch, Target, are_folded, are_targets, folded, is_fold, is_inside, sensor_at,
}
import ./columns { Columns, Sums }
import ./formula
import ./shortlist { Index, Place }
import ./vectors { Vector, item, lanes, vector_in }

pub type Memory {
  pub readonly row_count: Size,
  pub readonly sensor_count: Size,
  // The number of vectors in a row.
  width: Size,
  // The rows one after another, each folded for blending.
  rows: List<Vector>,
  index: Index,
  // The same values again, a sensor at a time.
  columns: Columns,
  // The rows as they were given, which only claims read.
  pub readonly points: ProofOnly<List<List<F32>>>,
}
  claim @row_count == @points.size and @row_count > 0
  claim @width == (@sensor_count + lanes - 1) / lanes and @sensor_count > 0
  claim every point in @points { point.size == @sensor_count }
  claim are_folded(@rows, @points, @width)
  claim if @sensor_count < 5 { not @index.can_rule_out() }
  claim identical(@columns.points, @points) and @columns.sensor_count == @sensor_count

// A state that's ready to be compared with the rows. `ignored_row` gets no weight.
pub type Query {
  pub readonly values: List<F32>,
  // The same values, folded as the rows are.
  state: List<Target>,
  pub readonly place: Place,
  pub readonly ignored_row: Size?,
}

pub type Workspace { listed: List<Size>, scratch: Scratch, sums: Sums }

pub fn Memory.new(points: [List<F32>]) -> Memory {
  require points.size > 0, points[0].size > 0
  require every point in points { point.size == points[0].size }

  claim identical(result.points, points)

  (row_count, sensor_count) = (points.size, points[0].size)
  width = vectors.needed_for(sensor_count)
  rows = folded_rows(points, width)
  index = Index.new(rows, width, sensor_count)
  columns = Columns.new(points)
  Memory { row_count, sensor_count, width, rows, index, columns, points: proof_only(points) }
}

fn folded_rows(points: [List<F32>], width: Size) -> List<Vector> {
  proved require every point in points { (point.size + lanes - 1) / lanes == width }

  claim are_folded(result, points, width)

  var rows = List<Vector>()
  rows.reserve_exact(points.size * width)
  for point in points { rows.extend(folded_row(point)) }
  rows
}

fn folded_row(point: [F32]) -> List<Vector> {
  claim result.size == (point.size + lanes - 1) / lanes
  claim every at, vector in result { is_fold(vector, point, at, result.size) }

  values = vectors.padded(point)
  List.filled_by(values.size / lanes, at => folded(values, at))
}

pub fn Memory.workspace(self) -> Workspace {
  Workspace { listed: List.filled(@index.list_size(), 0), scratch: Scratch.new(), sums: Sums.new() }
}

inline fn Memory.row(self, row: Size) -> [Vector] {
  claim row < @row_count and result.size == @width
  claim every at, vector in result { is_fold(vector, @points[row], at, @width) }

  @rows[row * @width..][..@width]
}

// Says that a query is of this memory's size, and that its two forms agree.
pub spec fn Memory.suits(self, query: Query) -> Bool {
  query.state.size == @width and are_targets(query.state, query.values)
}

pub simd fn Memory.query(self, take values: List<F32>, ignored_row: Size? = none) -> Query {
  require values.size == @width * lanes

  claim @suits(result) and identical(result.values, old values)
  claim result.ignored_row == ignored_row

  var state = List<Target>()
  state.reserve_exact(@width)
  for at in 0..@width {
    invariant state.size == at and every done, target in state {
      every lane in 0..lanes {
        target.holds(lane, item(values, sensor_at(done, lane, @width)))
      }
    }

    state.push(Target.of(folded(values, at)))
  }

  Query { place: @index.place_of(state, ignored_row), values, state, ignored_row }
}

// Stops comparing one more sensor.
pub simd fn Memory.set_aside(self, sensor: Size, edit query: Query) {
  (at, aside) = blending.folded_position(sensor, @width)
  Target { values, is_compared } = query.state[at]
  keep = vectors.of(lane => if u32(lane) == u32(aside) { 0.0 } else { is_compared[lane] })
  query.state[at] = Target { values: vectors.times(values, keep), is_compared: keep }
  query.values[sensor] = F32.nan()
  query.place = @index.moved(query.state, query.place)
}

// Predicts each sensor from the others, as a blend of the rows that are most like the state. A
// sensor that isn't compared is still predicted.
pub fn Memory.predict(self, query: Query, edit workspace: Workspace, edit predicted: [F32]) {
  claim if @suits(query) and query.ignored_row is none and @is_tame(query.values) {
    every sensor in 0..@sensor_count {
      if @skips_no_weight(query, old workspace, sensor) {
        identical(predicted[sensor], formula.blend_at(@points, query.values, sensor, @sensor_count))
      }
    }
  }

  if @index.can_rule_out() {
    count = @shortlist(query, edit workspace.listed)
    if blending.cost(count, @width) < @columns.cost() {
      listed = workspace.listed[..count]
      return blending.blend(
        @rows,
        listed,
        query.state,
        @sensor_count,
        edit workspace.scratch,
        edit predicted,
        proof_only(Given { points: @points, values: query.values, listed }),
      )
    }
  }

  @columns.blend(query.values, query.ignored_row, edit workspace.sums, edit predicted)
}

// Says that no number is near overflowing, and that the padding is zero.
pub spec fn Memory.is_tame(self, values: [F32]) -> Bool { @columns.suits(values) }

// Says that the shortlist is in order, and has every row that has some weight for this sensor. This
// rests on the geometry in shortlist.stet, which is only tested.
pub spec fn Memory.skips_no_weight(self, query: Query, workspace: Workspace, sensor: Int) -> Bool {
  if not @index.can_rule_out() { return true }
  listed = @shortlisted(query, workspace.listed)
  formula.are_rising(listed, @row_count)
    and formula.has_all_weight(listed, @points, query.values, sensor, @sensor_count)
}

// This is for claims, which can't call a function that edits its argument.
fn Memory.shortlisted(self, query: Query, take listed: List<Size>) -> List<Size> {
  count = @shortlist(query, edit listed)
  listed[..count]
}

// Lists the rows that may have some weight, and returns how many there are. Any row's distance over
// all the sensors sets a limit on that, and the nearer the row is, the fewer are listed.
simd fn Memory.shortlist(self, query: Query, edit listed: [Size]) -> Size {
  var squares = vectors.zeros
  for at, values in @row(query.place.likely_row) {
    squares = vectors.plus(squares, query.state[at].squared_differences(values))
  }

  square = blending.cutoff(vectors.sum(squares), @sensor_count)
  count = @index.list_within(query.state, query.place, square, edit listed)
  ignored = query.ignored_row else return count
  at = listed[..count].find(ignored) else return count
  listed.copy_items(at + 1, at, count - at - 1)
  count - 1
}

// Each sensor's reach, in the form that `fewest_misses` takes.
pub type Reaches { folded: List<Vector>, pub readonly values: ProofOnly<List<F32>> }
  claim @folded.size == (@values.size + lanes - 1) / lanes
  claim every at, vector in @folded { is_fold(vector, @values, at, @folded.size) }

pub fn Reaches.new(reaches: [F32]) -> Reaches {
  claim identical(result.values, reaches)

  Reaches { folded: folded_row(reaches), values: proof_only(reaches) }
}

pub spec fn is_beyond(stored: F32, value: F32, reach: F32) -> Bool {
  not value.is_nan() and stored.mul_add(1.0, -value).abs() > reach
}

// Says that no sensor is beyond its reach of a point.
pub spec fn is_near(point: [F32], values: [F32], reaches: [F32]) -> Bool {
  every sensor in 0..values.size {
    not is_beyond(item(point, sensor), values[sensor], item(reaches, sensor))
  }
}

spec fn Memory.can_count_misses(self, query: Query, reaches: Reaches) -> Bool {
  @suits(query)
    and formula.are_tame(@points, query.values)
    and reaches.values.size == @sensor_count
    and every reach in reaches.values { reach >= 0.0 }
}

// Counts the sensors that are beyond their reach of a row, for the row that has the fewest, and
// stops counting at `limit`. A sensor that isn't compared is beyond reach of every row.
pub simd fn Memory.fewest_misses(self, query: Query, reaches: Reaches, limit: Size) -> Size {
  spec least = query.values.count(value => value.is_nan())

  claim result >= min(least, limit)
  claim if @can_count_misses(query, reaches) and limit > least {
    (result == least) == any point in @points { is_near(point, query.values, reaches.values) }
  }

  uncompared = count_uncompared(query.values)
  if uncompared >= limit { return limit }
  var fewest = @misses(query.place.likely_row, query, reaches, limit - uncompared)
  for row in 0..@row_count {
    invariant if @can_count_misses(query, reaches) {
      if fewest == 0 {
        any point in @points { is_near(point, query.values, reaches.values) }
      } else {
        every done in 0..row { not is_near(@points[done], query.values, reaches.values) }
      }
    }

    if fewest == 0 { break }
    fewest = @misses(row, query, reaches, fewest)
  }

  uncompared + fewest
}

inline fn count_uncompared(values: [F32]) -> Size {
  claim result == values.count(value => value.is_nan())

  var uncompared: Size = 0
  for value in values { uncompared += Int(value.is_nan()) }
  uncompared
}

// Counts the compared sensors that are beyond their reach of a row, up to `limit`.
inline fn Memory.misses(self, row: Size, query: Query, reaches: Reaches, limit: Size) -> Size {
  claim row < @row_count
  claim if @can_count_misses(query, reaches) and limit > 0 {
    (result == 0) == is_near(@points[row], query.values, reaches.values)
  }

  var misses: Size = 0
  for at, values in @row(row) {
    invariant if @can_count_misses(query, reaches) {
      (misses == 0) == every sensor, value in query.values {
        is_inside(sensor, at, @width)
          or not is_beyond(item(@points[row], sensor), value, item(reaches.values, sensor))
      }
    }

    differences = query.state[at].differences(values)
    prove if @can_count_misses(query, reaches) {
      every lane in 0..lanes {
        (differences[lane].abs() > reaches.folded[at][lane]) == is_beyond(
          item(@points[row], sensor_at(at, lane, @width)),
          item(query.values, sensor_at(at, lane, @width)),
          item(reaches.values, sensor_at(at, lane, @width)),
        )
      }
    } by {
      prove every lane in 0..lanes {
        (differences[lane].abs() > reaches.folded[at][lane]) == is_beyond(
          item(@points[row], sensor_at(at, lane, @width)),
          item(query.values, sensor_at(at, lane, @width)),
          item(reaches.values, sensor_at(at, lane, @width)),
        )
      } by {
        lane_is_beyond(
          query.state[at],
          lane,
          values[lane],
          item(query.values, sensor_at(at, lane, @width)),
          reaches.folded[at][lane],
        )
      }
    }

    misses += vectors.count_above(vectors.of(lane => differences[lane].abs()), reaches.folded[at])
    if misses >= limit { return limit }
  }

  misses
}

// A value that's NaN differs by nothing in a target, and isn't beyond any reach either.
proof fn lane_is_beyond(target: Target, lane: Int, stored: F32, value: F32, reach: F32) {
  require 0 <= lane < lanes,
    target.holds(lane, value),
    reach >= 0.0,
    stored.abs() <= formula.largest_value

  claim (stored.mul_add(target.is_compared[lane], -target.values[lane]).abs() > reach)
    == is_beyond(stored, value, reach)
}
