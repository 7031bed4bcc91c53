// Hides the values of the sensors that are out of service, before anything can depend on them.

// A reading as a monitor sees it. A value that's NaN is left out of every comparison, whether it's
// missing or hidden. Only `out` says which sensors aren't to be blamed for that.
pub type Masked { pub readonly values: [F32], pub readonly out: [Size] }
  claim are_hidden(@values, @out)

// Takes what `blanked` returned. With no sensor out, that's the reading itself, and needs no copy.
pub fn Masked.new(values: [F32], out: [Size] = []) -> Masked {
  proved require are_hidden(values, out)

  Masked { values, out }
}

// Returns a reading with no values for the sensors that are `out`, whatever its size.
pub fn blanked(take values: List<F32>, out: [Size]) -> List<F32> {
  claim result.size == (old values).size
  claim every at, value in result {
    identical(value, if out.has(at) { F32.nan() } else { (old values)[at] })
  }

  for at in out {
    if at < values.size { values[at] = F32.nan() }
  }

  values
}

pub spec fn are_in_order(out: [Size], sensor_count: Int) -> Bool {
  every at, sensor in out {
    sensor < sensor_count and every earlier in 0..at { out[earlier] < sensor }
  }
}

pub spec fn are_hidden(values: [F32], out: [Size]) -> Bool {
  are_in_order(out, values.size) and every at in out { values[at].is_nan() }
}

pub spec fn has_all_but(values: [F32], out: [Size]) -> Bool {
  every at, value in values { not value.is_nan() or out.has(at) }
}

// So counting the values that are NaN shows whether any sensor in service lacks one.
pub proof fn hidden_are_counted(values: [F32], out: [Size]) {
  require are_hidden(values, out)

  spec count = values.count(value => value.is_nan())

  claim count >= out.size and (count == out.size) == has_all_but(values, out)

  if values.size > 0 {
    last = values.size - 1
    is_out = out.size > 0 and out[out.size - 1] == last
    hidden_are_counted(values[..last], if is_out { out[..out.size - 1] } else { out })
  }
}
