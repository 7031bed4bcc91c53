expect summarize([[1.0, 2.0, 3.0]]).extremes.size == 3

test "a history that can't be learned from is refused, with the place" {
  expect summarize([]) fails :empty
  expect summarize([[1.0], [2.0]]) fails :too_few_sensors
  expect summarize([[1.0, 2.0], [1.0, 2.0], [3.0]]) fails :wrong_row_size(2)
  bad = each(F32.infinity(), -F32.infinity())
  expect summarize([[1.0, 2.0, 3.0], [1.0, 2.0, bad]]) fails :not_finite(1, 2)
}

test "each sensor has its own extremes, and a tie goes to the first row" {
  expect summarize([[5.0, 1.0, 7.0], [9.0, 1.0, 7.0], [9.0, -3.0, 7.0]]).extremes == [
    Extremes { lowest_row: 0, highest_row: 1 },
    Extremes { lowest_row: 2, highest_row: 0 },
    Extremes { lowest_row: 0, highest_row: 0 },
  ]
}

test "ties and faults are taken in order, across stretches too" {
  var rows = List<List<F32>>.filled(2 * stretch_size + 9, [1.0, 1.0])
  (middle, late) = (stretch_size + 5, 2 * stretch_size + 5)
  rows[middle] = [0.0, 2.0]
  rows[late] = [0.0, 3.0]
  expect summarize(rows).extremes == [
    Extremes { lowest_row: middle, highest_row: 0 },
    Extremes { lowest_row: 0, highest_row: late },
  ]

  rows[late] = [1.0]
  expect summarize(rows) fails :wrong_row_size(65_541)
  rows[stretch_size][1] = each(F32.infinity(), -F32.infinity())
  expect summarize(rows) fails :not_finite(32_768, 1)
}

test "a blank is counted, and is never an extreme, though it's all that a stretch has" {
  var rows = List<List<F32>>.filled(2 * stretch_size + 9, [1.0, 1.0])
  for edit row in rows[..stretch_size + 1] { row[0] = F32.nan() }
  rows[2 * stretch_size] = [F32.nan(), F32.nan()]
  rows[2 * stretch_size + 1] = [F32.nan(), 2.0]
  expect summarize(rows) == Summary {
    extremes: [
      Extremes { lowest_row: stretch_size + 1, highest_row: stretch_size + 1 },
      Extremes { lowest_row: 0, highest_row: 2 * stretch_size + 1 },
    ],
    missing_counts: [stretch_size + 3, 1],
    incomplete_rows: stretch_size + 3,
  }
}

test "it's rows that have to be half complete, and not each sensor's values" {
  blank = F32.nan()
  expect summarize([[1.0, 1.0], [1.0, blank], [blank, 1.0]]) fails :too_few_complete_rows(0)
}
