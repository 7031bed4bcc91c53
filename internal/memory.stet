// The remembered states, and how a new state is compared with them. Each sensor's values are in a
// unit of its own, so that a difference of 1 means as much in any of them.
//
// A state has a value for each sensor, and is padded with zeros to whole vectors. A sensor that's
// NaN in it isn't compared.
import masks
import ./blending { Scratch, Target, folded }
import ./columns { Columns, Sums }
import ./shortlist { Index, Place }
import ./vectors { Vector, lanes }

pub type Memory {
  pub readonly row_count: Size,
  pub readonly sensor_count: Size,
  // The number of vectors in a row.
  width: Size,
  // The rows one after another, each folded for blending.
  rows: List<Vector>,
  index: Index,
  // The same values again, a sensor at a time.
  columns: Columns,
}

// A state that's ready to be compared with the rows. `ignored_row` gets no weight.
pub type Probe {
  pub readonly values: List<F32>,
  // The same values, folded as the rows are.
  state: List<Target>,
  pub readonly place: Place,
  ignored_row: Size?,
}

pub type Workspace { listed: List<Size>, scratch: Scratch, sums: Sums }

pub fn Memory.new(row_count: Size, sensor_count: Size, value: fn(Size, Size) -> F32) -> Memory {
  require row_count > 0, sensor_count > 0

  width = vectors.needed_for(sensor_count)
  var rows = List<Vector>(), values = List.filled(width * lanes, F32(0))
  rows.reserve_exact(row_count * width)
  for row in 0..row_count {
    for sensor in 0..sensor_count { values[sensor] = value(row, sensor) }
    for at in 0..width { rows.push(folded(values, at)) }
  }

  index = Index.new(rows, width, sensor_count)
  columns = Columns.new(row_count, sensor_count, (row, sensor) => {
    (at, lane) = blending.folded_position(sensor, width)
    rows[row * width + at][lane]
  })

  Memory { row_count, sensor_count, width, rows, index, columns }
}

pub fn Memory.workspace(self) -> Workspace {
  Workspace { listed: List.filled(@index.list_size(), 0), scratch: Scratch.new(), sums: Sums.new() }
}

inline fn Memory.row(self, row: Size) -> [Vector] { @rows[row * @width..][..@width] }

pub simd fn Memory.probe(self, take values: List<F32>, ignored_row: Size? = none) -> Probe {
  require values.size == @width * lanes

  var state = List<Target>()
  state.reserve_exact(@width)
  for at in 0..@width { state.push(Target.of(folded(values, at))) }
  Probe { place: @index.place_of(state, ignored_row), values, state, ignored_row }
}

// Stops comparing one more sensor.
pub simd fn Memory.set_aside(self, sensor: Size, edit probe: Probe) {
  (at, aside) = blending.folded_position(sensor, @width)
  Target { values, is_compared } = probe.state[at]
  keep = vectors.of(lane => if u32(lane) == u32(aside) { 0.0 } else { is_compared[lane] })
  probe.state[at] = Target { values: vectors.times(values, keep), is_compared: keep }
  probe.values[sensor] = F32.nan()
  probe.place = @index.moved(probe.state, probe.place)
}

// Predicts each sensor from the others, as a blend of the rows that are most like the state. A
// sensor that isn't compared is still predicted.
pub fn Memory.predict(self, probe: Probe, edit workspace: Workspace, edit predicted: [F32]) {
  if @index.can_rule_out() {
    count = @shortlist(probe, edit workspace.listed)
    if blending.cost(count, @width) < @columns.cost() {
      listed = workspace.listed[..count]
      return blending.blend(
        @rows,
        listed,
        probe.state,
        @sensor_count,
        edit workspace.scratch,
        edit predicted,
      )
    }
  }

  @columns.blend(probe.values, probe.ignored_row, edit workspace.sums, edit predicted)
}

// Lists the rows that may have some weight, and returns how many there are. Any row's distance over
// all the sensors sets a limit on that, and the nearer the row is, the fewer are listed.
simd fn Memory.shortlist(self, probe: Probe, edit listed: [Size]) -> Size {
  var squares = vectors.zeros
  for at, values in @row(probe.place.likely_row) {
    squares = vectors.plus(squares, probe.state[at].squared_differences(values))
  }

  square = blending.cutoff(vectors.sum(squares), @sensor_count)
  count = @index.list_within(probe.state, probe.place, square, edit listed)
  ignored = probe.ignored_row else return count
  at = listed[..count].find(ignored) else return count
  listed.copy_items(at + 1, at, count - at - 1)
  count - 1
}

// Each sensor's reach, in the form that `fewest_misses` takes.
pub type Reaches { folded: List<Vector> }

pub fn Reaches.new(take reaches: List<F32>) -> Reaches {
  values = vectors.padded(reaches)
  Reaches { folded: List.filled_by(values.size / lanes, at => folded(values, at)) }
}

// Counts the sensors that are beyond their reach of a row, for the row that has the fewest, and
// stops counting at `limit`. A sensor that isn't compared is beyond reach of every row.
pub simd fn Memory.fewest_misses(self, probe: Probe, reaches: Reaches, limit: Size) -> Size {
  var uncompared: Size = 0
  for target in probe.state {
    uncompared += masks.bitmask_x16(lane => target.is_compared[lane] == 0.0).count_ones()
  }

  if uncompared >= limit { return limit }
  var fewest = @misses(probe.place.likely_row, probe, reaches, limit - uncompared)
  for row in 0..@row_count {
    if fewest == 0 { break }
    fewest = @misses(row, probe, reaches, fewest)
  }

  uncompared + fewest
}

// Counts the compared sensors that are beyond their reach of a row, up to `limit`.
inline fn Memory.misses(self, row: Size, probe: Probe, reaches: Reaches, limit: Size) -> Size {
  var misses: Size = 0
  for at, values in @row(row) {
    (differences, reach) = (probe.state[at].differences(values), reaches.folded[at])
    misses += masks.bitmask_x16(lane => differences[lane].abs() > reach[lane]).count_ones()
    if misses >= limit { return limit }
  }

  misses
}
