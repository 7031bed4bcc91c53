// How large an error usually is. A history has a few rows that are unlike any other, as from a
// start or a stop. Nothing predicts those, and one of them could outweigh all the rest in a plain
// mean.

// An error that's more than this many times the typical one is wild. Noise doesn't get so far, and
// errors that are all of one size only do if they're fewer than one in 64.
pub const wild_factor = 8.0

// Ways of running are alike if one's errors are no more than this many times the other's.
const alike_factor = 3.0

// Returns the root mean square of the errors that aren't wild.
pub fn size_of(take errors: List<F64>) -> F64 {
  require errors.size > 0

  // The wildest can hide others, so it's measured again until none is left.
  loop {
    count = errors.size
    size = (errors.sum(error => error * error) / F64(count)).sqrt()
    errors.retain(error => error.abs() <= wild_factor * size)
    if errors.size == count { return size }
  }
}

// Takes the size of the errors in each way of running, with its number of rows. Returns the widest
// that's reached in `enough` rows, by one way or by several.
pub fn widest_in(ways: [(F64, Size)], enough: Size) -> F64 {
  require ways.size > 0

  var widest = 0.0, total = 0
  for (size, row_count) in ways.sorted_by(way => -way.0) {
    widest = size
    total += row_count
    if total >= enough { break }
  }

  widest
}

pub fn are_alike(a: F64, b: F64) -> Bool { a <= alike_factor * b and b <= alike_factor * a }

// Returns the typical size among those that are like `own`, which is one of them.
pub fn pooled(sizes: [F64], own: F64) -> F64 { size_of(sizes.filter(size => are_alike(size, own))) }
