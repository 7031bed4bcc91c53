import random

test "the reach is widened to the least gap, as the plain way finds it" (seed: u32) {
  var rng = random.new(seed)
  count = 1 + rng.below(3)
  rows = List.filled_by(2 + rng.below(50), _ => List.filled_by(count, _ => F32(rng.float() * 20.0)))
  ignored = if rng.chance(0.5) { rows.size - 1 } else { rng.below(rows.size) }
  values = rows[ignored]
  others = rows[..ignored] + rows[ignored + 1..]
  gaps = others.filter_map(row => List.filled_by(count, at => (row[at] - values[at]).abs()).max())

  var known =
    Conditions.new(rows.size, List<Size>.filled_by(count, at => at), (row, at) => rows[row][at])
  known.widen_reach(known.least_gap(values, none))
  expect known.reach == 0.0 and known.has_near(values)
  known.widen_reach(known.least_gap(values, ignored))
  known.widen_reach(0.0)
  expect known.reach == gaps.min()
  for at, gap in gaps {
    expect known.is_near(values, at + Int(at >= ignored)) == (gap == known.reach)
  }

  var rest =
    Conditions.new(others.size, List<Size>.filled_by(count, at => at), (row, at) => others[row][at])
  expect rest.has_near(values) == gaps.has(0.0)
  rest.widen_reach(known.reach)
  expect rest.has_near(values)
}
