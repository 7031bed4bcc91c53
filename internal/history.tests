expect check([[1.0, 2.0, 3.0]]) == 3

test "a history that can't be learned from is refused, with the place" {
  expect check([]) fails :empty
  expect check([[1.0], [2.0]]) fails :too_few_sensors
  expect check([[1.0, 2.0], [1.0, 2.0], [3.0]]) fails :wrong_row_size(2)
  bad = each(F32.nan(), F32.infinity(), -F32.infinity())
  expect check([[1.0, 2.0, 3.0], [1.0, 2.0, bad]]) fails :not_finite(1, 2)
}

test "each sensor has its own extremes, and a tie goes to the first row" {
  expect find_extremes([[5.0, 1.0, 7.0], [9.0, 1.0, 7.0], [9.0, -3.0, 7.0]]) == [
    Extremes { lowest_row: 0, highest_row: 1 },
    Extremes { lowest_row: 2, highest_row: 0 },
    Extremes { lowest_row: 0, highest_row: 0 },
  ]
}
