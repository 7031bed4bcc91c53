fn sample_of(rows: [List<F32>]) -> Samples {
  Samples.of(rows, List.filled(2, Sensor.new(0.0, 1000.0)), [7])
}

// The first rows are near 900 on one sensor, and the rest are at 0.
fn lopsided(rare: Size, total: Size) -> List<List<F32>> {
  List.filled_by(total, at => [if at < rare { F32(900 + at % 7) } else { 0.0 }, F32(at % 100)])
}

test "a short history is sampled whole, and isn't divided" {
  samples = sample_of(lopsided(20, 1000))
  expect samples.overall == [7] + List<Size>.filled_by(1000, row => row)
  expect samples.by_way == []
}

test "a rare way of running has far more than its share of the sample, and is counted truly" {
  (rare, common) = (1000, 49_000)
  ways = sample_of(lopsided(rare, rare + common)).by_way
  expect ways.all(way => way.rows.all(row => (row < rare) == (way.center < rare)))

  rare_ways = ways.filter(way => way.center < rare)
  expect rare_ways.sum(way => way.rows.size) >= 500
  expect rare - centers.most <= rare_ways.sum(way => way.row_count) <= rare + 1
}

test "a row that's like no other isn't sampled with others" {
  var rows = lopsided(0, 3000)
  stray: Size = each(0..6)
  rows[stray][0] = 500.0
  expect sample_of(rows).by_way.all(way => way.rows == [stray] or not way.rows.has(stray))
}
