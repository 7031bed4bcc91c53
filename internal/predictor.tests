test "a row is matched with the first state that's equal to it" (picks: [(u8, u8)]) {
  values: List<F32> = [-0.0, 0.0, 1.0, 2.0]
  rows: List<List<F32>> = picks.map(((a, b)) => [values[a % 4], values[b % 4]])
  states = rows[..rows.size / 2] + [[2.0, 2.0]]
  known = Predictor.new(List.filled(2, Sensor.new(0.0, 2.0)), states)
  sample = known.sample(rows, List<Size>.filled_by(rows.size, at => at))
  expect sample.rows == rows
  for at, found in sample.own_states { expect found == states.find(rows[at]) }
}
