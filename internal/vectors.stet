// Sixteen numbers that are worked on at once. Each of these is a few instructions in a `simd fn`.

pub const lanes = 16

pub type Vector = [F32; lanes]

pub const zeros: Vector = [0.0; lanes]

// The number of vectors that hold this many numbers.
pub inline fn needed_for(count: Size) -> Size { (count + lanes - 1) / lanes }

// Adds zeros, to make whole vectors.
pub fn padded(take values: List<F32>) -> List<F32> {
  values.grow_to(needed_for(values.size) * lanes, 0.0)
  values
}

pub inline fn of(value: fn(Int) -> F32) -> Vector {
  var made = zeros
  for lane in 0..lanes { made[lane] = value(lane) }
  made
}

pub inline fn plus(a: Vector, b: Vector) -> Vector { of(lane => a[lane] + b[lane]) }

// Unlike `min` and `max`, these are one instruction. They return `b` if either is NaN.
pub inline fn lesser(a: F32, b: F32) -> F32 {
  if a < b { a } else { b }
}

pub inline fn greater(a: F32, b: F32) -> F32 {
  if a > b { a } else { b }
}

pub inline fn least_of(a: Vector, b: Vector) -> Vector { of(lane => lesser(a[lane], b[lane])) }
