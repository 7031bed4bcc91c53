// A turbine's sensors mostly move together, with load and weather, so its states differ along just
// a few directions. Two states are at least as far apart as their shadows on those axes, and
// shadows are far cheaper to compare. The axes only affect how much work is skipped, and never an
// answer.
import ./vectors { Vector, dot, greatest, greatest_of, lanes, times_plus, zeros }

pub const axis_count = 4

// The axes are fitted to at most this many rows, each by this many rounds of power iteration.
pub const fitted_rows = 256
const rounds = 3

// A state's position along each axis.
pub type Shadow = [F32; axis_count]

// Sixteen sensors' share of the axes.
pub data Part {
  center: Vector,
  // These are at right angles to each other, and have a length of 1, or of 0 if they're unused.
  directions: [Vector; axis_count],
  // A move of length 1 along the axes moves a sensor by at most the root of this.
  leverage: Vector,
}

pub type Axes {
  pub readonly parts: List<Part>,
  // How many of the axes are used.
  pub readonly count: Size,
}

// Takes rows of `width` vectors, one after another. It stops before an axis along which their
// variance is at most `least_variance`, or that would give a sensor more than `most_leverage`.
pub simd fn Axes.fit(rows: [Vector], width: Size, least_variance: F32, most_leverage: F32) -> Axes {
  require width > 0, rows.size >= width

  claim if least_variance == F32.infinity() { result.count == 0 }

  row_count = min(rows.size / width, fitted_rows)
  var rest = copy rows[..row_count * width], center = List.filled(width, zeros)
  for row in rest.chunks(width) { add_scaled(row, 1.0 / F32(row_count), edit center) }
  for row in 0..row_count { add_scaled(center, -1.0, edit rest.chunk(row, width)) }

  var found = List<List<Vector>>(), leverage = List.filled(width, zeros)
  while found.size < axis_count {
    direction = widest_direction(rest, width, found)
    var variance = F32(0), most = zeros
    for row in 0..row_count {
      along = dot(rest.chunk(row, width), direction)
      variance += along * along / F32(row_count)
      add_scaled(direction, -along, edit rest.chunk(row, width))
    }

    for at, part in direction {
      most = greatest_of(times_plus(part, part, leverage[at]), most)
    }

    // Rows with nothing left in them give a direction that's only rounding, or NaN.
    tolerance = vectors.rounding(width) / 8.0
    is_true = (dot(direction, direction) - 1.0).abs() < tolerance
      and found.all(other => dot(other, direction).abs() < tolerance)
    if not (is_true and variance > least_variance and greatest(most) <= most_leverage) { break }
    for at, part in direction { leverage[at] = times_plus(part, part, leverage[at]) }
    found.push(direction)
  }

  parts = List.filled_by(width, at => {
    var directions = [zeros; axis_count]
    for axis, direction in found { directions[axis] = direction[at] }
    Part { center: center[at], directions, leverage: leverage[at] }
  })

  Axes { parts, count: found.size }
}

// Returns roughly the direction in which the rows vary most, at right angles to those found.
inline fn widest_direction(rows: [Vector], width: Size, found: [List<Vector>]) -> List<Vector> {
  var direction = copy rows[..width], longest = F32(0)
  for row in rows.chunks(width) {
    length = dot(row, row)
    if length > longest {
      longest = length
      direction.copy_from(row)
    }
  }

  for _ in 0..rounds {
    var next = List.filled(width, zeros)
    for row in rows.chunks(width) { add_scaled(row, dot(row, direction), edit next) }
    for other in found { add_scaled(other, -dot(other, next), edit next) }
    direction.fill(zeros)
    add_scaled(next, 1.0 / dot(next, next).sqrt(), edit direction)
  }

  direction
}

inline fn add_scaled(xs: [Vector], factor: F32, edit totals: [Vector]) {
  require xs.size == totals.size

  for at, x in xs { totals[at] = times_plus(x, vectors.all(factor), totals[at]) }
}

// Takes each vector of a state's offset from the center.
pub inline fn Axes.shadow_of(self, offset: fn(Size) -> Vector) -> Shadow {
  var sums = [zeros; axis_count], shadow = [F32(0); axis_count]
  for at, part in @parts {
    values = offset(at)
    for axis in 0..axis_count {
      sums[axis] = times_plus(part.directions[axis], values, sums[axis])
    }
  }

  for axis in 0..axis_count { shadow[axis] = vectors.sum(sums[axis]) }
  shadow
}

// Takes sixteen states, as each one's first vector, then each one's second, and so on. Returns
// their positions on each axis.
pub inline fn Axes.shadows_of(self, states: [[Vector; lanes]]) -> [Vector; axis_count] {
  require states.size == @parts.size

  var shadows = [zeros; axis_count]
  for axis in 0..@count {
    var sums = [zeros; lanes], origin = zeros
    for at, part in @parts {
      direction = part.directions[axis]
      origin = times_plus(direction, part.center, origin)
      for k in 0..lanes { sums[k] = times_plus(direction, states[at][k], sums[k]) }
    }

    shadows[axis] = vectors.minus(vectors.each_sum(sums), vectors.all(vectors.sum(origin)))
  }

  shadows
}

pub inline fn Part.offset_of(self, values: Vector) -> Vector {
  vectors.of(lane => values[lane] - @center[lane])
}

// The offset from the center of the state that lies on the axes and has this shadow.
pub inline fn Part.offset_at(self, shadow: Shadow) -> Vector {
  var offset = zeros
  for axis in 0..axis_count {
    offset = times_plus(@directions[axis], vectors.all(shadow[axis]), offset)
  }

  offset
}
