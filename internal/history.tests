expect find_extremes([[1.0, 2.0, 3.0]]).size == 3

test "a history that can't be learned from is refused, with the place" {
  expect find_extremes([]) fails :empty
  expect find_extremes([[1.0], [2.0]]) fails :too_few_sensors
  expect find_extremes([[1.0, 2.0], [1.0, 2.0], [3.0]]) fails :wrong_row_size(2)
  bad = each(F32.nan(), F32.infinity(), -F32.infinity())
  expect find_extremes([[1.0, 2.0, 3.0], [1.0, 2.0, bad]]) fails :not_finite(1, 2)
}

test "each sensor has its own extremes, and a tie goes to the first row" {
  expect find_extremes([[5.0, 1.0, 7.0], [9.0, 1.0, 7.0], [9.0, -3.0, 7.0]]) == [
    Extremes { lowest_row: 0, highest_row: 1 },
    Extremes { lowest_row: 2, highest_row: 0 },
    Extremes { lowest_row: 0, highest_row: 0 },
  ]
}

test "ties and faults are taken in order, across stretches too" {
  var rows = List<List<F32>>.filled(2 * stretch_size + 9, [1.0, 1.0])
  (middle, late) = (stretch_size + 5, 2 * stretch_size + 5)
  rows[middle] = [0.0, 2.0]
  rows[late] = [0.0, 3.0]
  expect find_extremes(rows) == [
    Extremes { lowest_row: middle, highest_row: 0 },
    Extremes { lowest_row: 0, highest_row: late },
  ]

  rows[late] = [1.0]
  expect find_extremes(rows) fails :wrong_row_size(65_541)
  rows[stretch_size][1] = each(F32.nan(), F32.infinity(), -F32.infinity())
  expect find_extremes(rows) fails :not_finite(32_768, 1)
}
