import random

test "the reach is widened to the least gap, as the plain way finds it" (seed: u32) {
  var rng = random.new(seed)
  count = 1 + rng.below(3)
  rows = List.filled_by(2 + rng.below(50), _ => List.filled_by(count, _ => F32(rng.float() * 20.0)))
  ignored = if rng.chance(0.5) { rows.size - 1 } else { rng.below(rows.size) }
  values = rows[ignored]
  others = rows[..ignored] + rows[ignored + 1..]
  gaps = others.filter_map(row => List.filled_by(count, at => (row[at] - values[at]).abs()).max())

  var known =
    Conditions.new(rows.size, List<Size>.filled_by(count, at => at), (row, at) => rows[row][at])
  known.admit(values, none)
  expect known.reach == 0.0 and known.has_near(values)
  expect known.has_near(values, ignored) == gaps.has(0.0)
  known.admit(values, ignored)
  expect known.reach == gaps.min() and known.has_near(values, ignored)
  for at, gap in gaps {
    expect known.is_near(values, at + Int(at >= ignored)) == (gap == known.reach)
  }
}
