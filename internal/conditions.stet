// The load and weather of each trusted state, in the memory's units.
import masks
import ./vectors { Vector, greater, lanes }

pub type Conditions {
  row_count: Size,
  // The conditions of sixteen rows, and then those of the next sixteen. Padding is infinite.
  columns: List<Vector>,
  sensors: List<Size>,
  // How far the conditions can be from the nearest row's.
  pub readonly reach: F32 = 0.0,
}

pub fn Conditions.new(
  row_count: Size,
  sensors: [Size],
  value: fn(Size, Size) -> F32,
) -> Conditions {
  var columns = List.filled(vectors.needed_for(row_count) * sensors.size, [F32.infinity(); lanes])
  for row in 0..row_count {
    for at, sensor in sensors {
      columns[row / lanes * sensors.size + at][row % lanes] = value(row, sensor)
    }
  }

  Conditions { row_count, columns, sensors }
}

// Each row's largest difference from the state, for the sixteen rows of a block. A condition that's
// NaN makes no difference, here or in `is_near`.
inline fn Conditions.gaps(self, block: Size, state: [F32]) -> Vector {
  var gaps = vectors.zeros
  for at, column in @columns.chunk(block, @sensors.size) {
    value = state[@sensors[at]]
    gaps = vectors.of(lane => greater((column[lane] - value).abs(), gaps[lane]))
  }

  gaps
}

// Says whether this row's conditions are all within reach of this state's.
pub fn Conditions.is_near(self, state: [F32], row: Size) -> Bool {
  for at, column in @columns.chunk(row / lanes, @sensors.size) {
    if (column[row % lanes] - state[@sensors[at]]).abs() > @reach { return false }
  }

  true
}

// Says whether some row's conditions are all within reach of this state's.
pub simd fn Conditions.has_near(self, state: [F32]) -> Bool {
  for block in 0..vectors.needed_for(@row_count) {
    gaps = @gaps(block, state)
    if masks.bitmask_x16(lane => gaps[lane] <= @reach) != 0 { return true }
  }

  false
}

// Returns the least reach that would put this state near a row other than `ignored_row`.
pub simd fn Conditions.least_gap(self, state: [F32], ignored_row: Size?) -> F32 {
  var least = vectors.all(F32.infinity())
  for block in 0..vectors.needed_for(@row_count) {
    var gaps = @gaps(block, state)
    if ignored_row is some(row) and row / lanes == block { gaps[row % lanes] = F32.infinity() }
    least = vectors.least_of(gaps, least)
  }

  vectors.least(least)
}

pub fn Conditions.widen_reach(edit self, gap: F32) { @reach = max(@reach, gap) }
