// Sixteen numbers that are worked on at once. Each of these is a few instructions in a `simd fn`.
import masks

pub const lanes = 16

pub type Vector = [F32; lanes]

pub const zeros: Vector = [0.0; lanes]

// The number of vectors that hold this many numbers.
pub inline fn needed_for(count: Size) -> Size { (count + lanes - 1) / lanes }

// A generous bound on the error in a length that's worked out from rows of this many vectors, as a
// share of the longest that went into it.
pub inline fn rounding(width: Size) -> F32 { 1e-6 * F32(width + 16) }

// One number of a list that's padded with zeros.
pub spec fn item(values: [F32], at: Int) -> F32 {
  if 0 <= at < values.size { values[at] } else { 0.0 }
}

// One vector of a row, where rows of `width` vectors come one after another.
pub spec fn vector_in(rows: [Vector], row: Int, at: Int, width: Int) -> Vector {
  if 0 <= row * width + at < rows.size { rows[row * width + at] } else { zeros }
}

// What `chunk` returns, or nothing if it would panic.
pub spec fn part<T: Exact>(items: [T], number: Int, size: Int) -> [T] {
  if size >= 0 and number >= 0 and (number + 1) * size <= items.size {
    items[number * size..(number + 1) * size]
  } else {
    []
  }
}

pub spec fn has_other_parts<T: Exact>(after: [T], before: [T], changed: Int, size: Int) -> Bool {
  every number: Int {
    number == changed
      or part(before, number, size).size == 0
      or identical(part(after, number, size), part(before, number, size))
  }
}

// Changing one part of a list, or adding it, leaves the others alone.
pub proof fn other_parts_are_kept<T: Exact>(before: [T], after: [T], changed: Int, size: Int) {
  require size > 0, changed >= 0, after.size >= before.size
  require every at, each in before {
    changed * size <= at < (changed + 1) * size or identical(after[at], each)
  }

  claim has_other_parts(after, before, changed, size)
}

// Adds zeros, to make whole vectors.
pub fn padded(take values: List<F32>) -> List<F32> {
  claim result.size == needed_for((old values).size) * lanes
  claim every at, value in result { identical(value, item(old values, at)) }

  values.grow_to(needed_for(values.size) * lanes, 0.0)
  values
}

pub inline fn of(value: fn(Int) -> F32) -> Vector {
  var made = zeros
  for lane in 0..lanes { made[lane] = value(lane) }
  made
}

// Returns the vector with this number, and zeros for any of it that's past the end.
pub inline fn load(values: [F32], at: Size) -> Vector {
  claim every lane in 0..lanes { identical(result[lane], item(values, at * lanes + lane)) }

  rest = values[at * lanes..]
  if rest.size >= lanes { return of(lane => rest[lane]) }
  of(lane => if lane < rest.size { rest[lane] } else { 0.0 })
}

pub inline fn store(vector: Vector, at: Size, edit values: [F32]) {
  claim every other, value in values {
    identical(value, if other / lanes == at { vector[other % lanes] } else { (old values)[other] })
  }

  edit part = values.chunk(at, lanes)
  for lane in 0..lanes { part[lane] = vector[lane] }
}

pub inline fn plus(a: Vector, b: Vector) -> Vector {
  claim every lane in 0..lanes { identical(result[lane], a[lane] + b[lane]) }

  of(lane => a[lane] + b[lane])
}

pub inline fn minus(a: Vector, b: Vector) -> Vector { of(lane => a[lane] - b[lane]) }

pub inline fn times(a: Vector, b: Vector) -> Vector {
  claim every lane in 0..lanes { identical(result[lane], a[lane] * b[lane]) }

  of(lane => a[lane] * b[lane])
}

// Unlike `min` and `max`, these are one instruction. They return `b` if either is NaN.
pub inline fn lesser(a: F32, b: F32) -> F32 {
  if a < b { a } else { b }
}

pub inline fn greater(a: F32, b: F32) -> F32 {
  if a > b { a } else { b }
}

// This is `clamp` in two instructions, for a value that isn't NaN.
pub inline fn limited(value: F64, low: F64, high: F64) -> F64 {
  raised = if low > value { low } else { value }
  if high < raised { high } else { raised }
}

pub inline fn least_of(a: Vector, b: Vector) -> Vector {
  claim every lane in 0..lanes { identical(result[lane], lesser(a[lane], b[lane])) }

  of(lane => lesser(a[lane], b[lane]))
}

pub inline fn greatest_of(a: Vector, b: Vector) -> Vector { of(lane => greater(a[lane], b[lane])) }

// Counts the lanes in which `a` is greater.
pub inline fn count_above(a: Vector, b: Vector) -> Size {
  claim (result == 0) == every lane in 0..lanes { not (a[lane] > b[lane]) }

  masks.bitmask_x16(lane => a[lane] > b[lane]).count_ones()
}

// Returns `a * b + c`.
pub inline fn times_plus(a: Vector, b: Vector, c: Vector) -> Vector {
  of(lane => a[lane].mul_add(b[lane], c[lane]))
}

pub inline fn all(value: F32) -> Vector { [value; lanes] }

// Combines the second half of the lanes with the first, until one number is left. The last bits of
// a blend depend on this order.
pub inline fn reduced<T: Plain>(vector: [T; lanes], combine: fn(T, T) -> T) -> T {
  var eight = [vector[0]; 8], four = [vector[0]; 4]
  for lane in 0..8 { eight[lane] = combine(vector[lane], vector[lane + 8]) }
  for lane in 0..4 { four[lane] = combine(eight[lane], eight[lane + 4]) }
  combine(combine(four[0], four[2]), combine(four[1], four[3]))
}

pub inline fn sum(vector: Vector) -> F32 { reduced(vector, (a, b) => a + b) }

pub inline fn least(vector: Vector) -> F32 {
  claim if every value in vector { not value.is_nan() } {
    (every value in vector { result <= value }) and any value in vector { identical(value, result) }
  }

  reduced(vector, lesser)
}

pub inline fn greatest(vector: Vector) -> F32 { reduced(vector, greater) }

// Returns the sums of sixteen vectors, one in each lane.
pub inline fn each_sum(all: [Vector; lanes]) -> Vector {
  var eight = [zeros; 8], four = [zeros; 4]
  for k in 0..8 { eight[k] = paired(all[2 * k], all[2 * k + 1]) }
  for k in 0..4 { four[k] = paired(eight[2 * k], eight[2 * k + 1]) }
  paired(paired(four[0], four[1]), paired(four[2], four[3]))
}

// Adds neighboring lanes, first those of `a` and then those of `b`.
inline fn paired(a: Vector, b: Vector) -> Vector {
  evens = of(lane => if lane < 8 { a[2 * lane] } else { b[2 * lane - lanes] })
  odds = of(lane => if lane < 8 { a[2 * lane + 1] } else { b[2 * lane + 1 - lanes] })
  plus(evens, odds)
}

pub inline fn dot(xs: [Vector], ys: [Vector]) -> F32 {
  require xs.size == ys.size

  var sums = zeros
  for at, x in xs { sums = times_plus(x, ys[at], sums) }
  sum(sums)
}
