// The load and weather of each remembered state, in the memory's units.
import masks
import ./vectors { Vector, greater, lanes }

pub type Conditions {
  row_count: Size,
  // The conditions of sixteen rows, and then those of the next sixteen. Padding is infinite.
  columns: List<Vector>,
  sensors: List<Size>,
  // How far the conditions can be from the nearest row's.
  pub readonly reach: F32 = 0.0,
}

pub fn Conditions.new(
  row_count: Size,
  sensors: [Size],
  value: fn(Size, Size) -> F32,
) -> Conditions {
  var columns = List.filled(vectors.needed_for(row_count) * sensors.size, [F32.infinity(); lanes])
  for row in 0..row_count {
    for at, sensor in sensors {
      columns[row / lanes * sensors.size + at][row % lanes] = value(row, sensor)
    }
  }

  Conditions { row_count, columns, sensors }
}

// Each row's largest difference from the state, for the sixteen rows of a block.
inline fn Conditions.gaps(self, block: Size, state: [F32]) -> Vector {
  var gaps = vectors.zeros
  for at, column in @columns.chunk(block, @sensors.size) {
    value = state[@sensors[at]]
    gaps = vectors.of(lane => greater((column[lane] - value).abs(), gaps[lane]))
  }

  gaps
}

// Says whether this row's conditions are all within reach of this state's.
pub fn Conditions.is_near(self, state: [F32], row: Size) -> Bool {
  for at, column in @columns.chunk(row / lanes, @sensors.size) {
    if (column[row % lanes] - state[@sensors[at]]).abs() > @reach { return false }
  }

  true
}

// Says whether some row's conditions are all within reach of this state's.
pub simd fn Conditions.has_near(self, state: [F32], ignored_row: Size? = none) -> Bool {
  for block in 0..vectors.needed_for(@row_count) {
    gaps = @gaps(block, state)
    var near = masks.bitmask_x16(lane => gaps[lane] <= @reach)
    if ignored_row is some(row) and row / lanes == block { near &= ~(u16(1) << (row % lanes)) }
    if near != 0 { return true }
  }

  false
}

// Widens the reach just enough that this state is near a row other than `ignored_row`.
pub fn Conditions.admit(edit self, state: [F32], ignored_row: Size?) {
  if @has_near(state, ignored_row) { return }
  var least = F32.infinity()
  for block in 0..vectors.needed_for(@row_count) {
    for lane, gap in @gaps(block, state) {
      if block * lanes + lane != ignored_row { least = min(least, gap) }
    }
  }

  @reach = least
}
