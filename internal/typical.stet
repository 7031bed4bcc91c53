// How large an error usually is. A history has a few rows that are unlike any other, as from a
// start or a stop. Nothing predicts those, and one of them could outweigh all the rest in a plain
// mean.

// An error that's more than this many times the typical one is wild. Noise doesn't get so far, and
// errors that are all of one size only do if they're fewer than one in 64.
const wild_factor = 8.0

// Returns the root mean square of the errors that aren't wild.
pub fn size_of(take errors: List<F64>) -> F64 {
  require errors.size > 0

  // The wildest can hide others, so it's measured again until none is left.
  loop {
    count = errors.size
    size = (errors.sum(error => error * error) / F64(count)).sqrt()
    errors.retain(error => error.abs() <= wild_factor * size)
    if errors.size == count { return size }
  }
}
