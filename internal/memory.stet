// The remembered states, and how a new state is compared with them. Each sensor's values are in a
// unit of its own, so that a difference of 1 means as much in any of them.
//
// A state has a value for each sensor, and is padded with zeros to whole vectors. A sensor that's
// NaN in it isn't compared.
import masks
import ./blending { Scratch, Target, folded }
import ./shortlist { Index, Place }
import ./vectors { Vector, lanes }

pub type Memory {
  pub readonly row_count: Size,
  pub readonly sensor_count: Size,
  // The number of vectors in a row.
  width: Size,
  // The rows one after another, each folded for blending.
  rows: List<Vector>,
  index: Index,
}

pub type Workspace { state: List<Target>, listed: List<Size>, scratch: Scratch }

pub fn Memory.new(row_count: Size, sensor_count: Size, value: fn(Size, Size) -> F32) -> Memory {
  require row_count > 0, sensor_count > 0

  width = vectors.needed_for(sensor_count)
  var rows = List<Vector>(), values = List.filled(width * lanes, F32(0))
  rows.reserve_exact(row_count * width)
  for row in 0..row_count {
    for sensor in 0..sensor_count { values[sensor] = value(row, sensor) }
    for at in 0..width { rows.push(folded(values, at)) }
  }

  Memory { row_count, sensor_count, width, rows, index: Index.new(rows, width, sensor_count) }
}

pub fn Memory.workspace(self) -> Workspace {
  Workspace {
    state: List.filled(@width, Target.of(vectors.zeros)),
    listed: List.filled(@index.list_size(), 0),
    scratch: Scratch.new(@width),
  }
}

inline fn Memory.row(self, row: Size) -> [Vector] { @rows[row * @width..][..@width] }

// Predicts each sensor from the others, as a blend of the rows that are most like `state`. A sensor
// that isn't compared is still predicted. `ignored_row` gets no weight.
pub simd fn Memory.predict(
  self,
  state: [F32],
  ignored_row: Size?,
  edit workspace: Workspace,
  edit predicted: [F32],
) {
  require state.size == @width * lanes, predicted.size == state.size

  for at, edit target in workspace.state { target = Target.of(folded(state, at)) }
  place = @index.place_of(workspace.state, ignored_row)
  count = @shortlist(place, ignored_row, edit workspace)
  blending.blend(
    @rows,
    workspace.listed[..count],
    workspace.state,
    @sensor_count,
    edit workspace.scratch,
    edit predicted,
  )
}

// Lists the rows that may have some weight, and returns how many there are. Any row's distance over
// all the sensors sets a limit on that, and the nearer the row is, the fewer are listed.
inline fn Memory.shortlist(
  self,
  place: Place,
  ignored_row: Size?,
  edit workspace: Workspace,
) -> Size {
  var squares = vectors.zeros
  for at, values in @row(place.likely_row) {
    squares = vectors.plus(squares, workspace.state[at].squared_differences(values))
  }

  square = blending.cutoff(vectors.sum(squares), @sensor_count)
  count = @index.list_within(workspace.state, place, square, edit workspace.listed)
  ignored = ignored_row else return count
  at = workspace.listed[..count].find(ignored) else return count
  workspace.listed.copy_items(at + 1, at, count - at - 1)
  count - 1
}

// Counts the sensors that are beyond their reach of a row, for the row that has the fewest, and
// stops counting at `limit`. A sensor that isn't compared is beyond reach of every row.
pub simd fn Memory.fewest_misses(self, state: [F32], reaches: [F32], limit: Size) -> Size {
  require state.size == @width * lanes, reaches.size == state.size

  unavoidable = state.count(value => value != value)
  var fewest = limit
  for row in 0..@row_count {
    if fewest <= unavoidable { break }
    var misses: Size = 0
    for at, values in @row(row) {
      (wanted, reach) = (folded(state, at), folded(reaches, at))

      // Every comparison with NaN is false, so it counts as a miss.
      hits = masks.bitmask_x16(lane => (values[lane] - wanted[lane]).abs() <= reach[lane])
      misses += lanes - hits.count_ones()
      if misses >= fewest { break }
    }

    fewest = min(fewest, misses)
  }

  fewest
}
