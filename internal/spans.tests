test "sensors that jump together lose the jump, whichever way and however seldom they do" {
  stops = each(1, 32, 63)
  rows: List<List<F32>> = List.filled_by(64, at => {
    level = F32(at * 5 % 64)
    if at < stops { [0.0, 900.0, level] } else { [500.0, 0.0, level] }
  })

  expect of(rows) == [0.0, 0.0, 63.0]
}

test "a few rows in the middle of a jump don't bridge it" {
  values: List<F32> = List.filled(30, 0.0) + [200.0, 300.0] + List.filled(30, 500.0) + [600.0]
  expect of(values.map(value => [value, value])) == [100.0, 100.0]
}

test "flags and spikes that jump alone keep their ranges, and so does a sensor that never moved" {
  rows: List<List<F32>> = List.filled_by(64, at => {
    [F32(at % 2), F32(at / 32), F32(Int(at == 3)), F32(Int(at == 4)), 7.0]
  })

  expect of(rows) == [1.0, 1.0, 1.0, 1.0, 0.0]
}
