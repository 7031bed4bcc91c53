// Hides the values of the sensors that are out of service.

// Returns a reading with no values for the sensors that are `out`, whatever its size.
pub fn blanked(take values: List<F32>, out: [Size]) -> List<F32> {
  claim result.size == (old values).size
  claim every at, value in result {
    identical(value, if out.has(at) { F32.nan() } else { (old values)[at] })
  }

  for at in out {
    if at < values.size { values[at] = F32.nan() }
  }

  values
}
