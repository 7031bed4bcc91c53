import random
import ./sensor { Sensor }

// Chooses with each sensor counted in ones, from 0.
fn choose_from(rows: [List<Int>], required: [Size], limit: Size) -> List<Size> {
  in_ones = Sensor.new(0.0, 1000.0).calibrated(1.0, 1.0).counted_in_spreads()
  gauges = Gauges.new(List.filled(rows[0].size, in_ones))
  choose(rows.map(row => row.map(value => F32(value))), gauges, required, limit)
}

// Measures every row against every chosen one, in whole numbers.
fn plain_choose(rows: [List<Int>], required: [Size], limit: Size) -> List<Size> {
  var chosen = copy required
  while chosen.size < limit {
    var farthest: Size = 0, widest = 0
    for at, row in rows {
      var gap = Int.max_value()
      for other in chosen {
        var distance = 0
        for sensor, value in row { distance += (value - rows[other][sensor]).pow(2) }
        gap = min(gap, distance)
      }

      if gap > widest { (farthest, widest) = (at, gap) }
    }

    if widest == 0 { break }
    chosen.push(farthest)
  }

  chosen
}

test "a rare state is remembered before a second common one" {
  rows: List<List<Int>> = [[0, 0], [1, 0], [0, 1], [1, 1], [50, 50], [100, 100]]
  expect choose_from(rows, [0, 5], 3) == [0, 5, 4]
}

test "copies of a remembered state take no room" {
  rows: List<List<Int>> = [[0, 0], [7, 7], [0, 0], [3, 3], [7, 7], [3, 3]]
  expect choose_from(rows, [0, 1], 6) == [0, 1, 3]
}

test "skipping points never changes the choice" (seed: u32) {
  var rng = random.new(seed)
  sensor_count = 1 + rng.below(18)
  levels = 2 + rng.below(30)
  rows =
    List.filled_by(2 + rng.below(50), _ => List.filled_by(sensor_count, _ => rng.below(levels)))
  required: List<Size> = [rows.size - 1, 0]
  limit = 2 + rng.below(20)
  expect choose_from(rows, required, limit) == plain_choose(rows, required, limit)
}

test "a tie goes to the earlier row, across stretches too" {
  var rng = random.new(1)
  rows = List.filled_by(2 * stretch_size + 50, _ => List.filled_by(2, _ => rng.below(90)))
  expect choose_from(rows, [7], 12) == plain_choose(rows, [7], 12)
}

test "rows that differ by almost nothing are still told apart" {
  in_ones = Sensor.new(0.0, 1000.0).calibrated(1.0, 1.0).counted_in_spreads()
  rows: List<List<F32>> = [[0.0, 0.0], [9.0, 9.0], [1e-30, 0.0], [0.0, 4e-23], [3e-20, 0.0]]
  expect choose(rows, Gauges.new([in_ones, in_ones]), [0, 1], 9) == [0, 1, 4, 3]
}

// Rows on a line and far from zero, of which some are very close together.
fn crowded_rows(edit rng: random.Rng) -> List<List<F32>> {
  scales = List.filled_by(2 + rng.below(40), _ => (rng.normal(), 0.5 + rng.float()))
  center = rng.float()
  places =
    [-1.0, 2.0] + List.filled_by(46, _ => center + 0.2 * rng.normal() * 10.0.powi(-rng.below(7)))
  places.map(place => scales.map(((offset, slope)) => F32(offset + slope * place)))
}

test "rounding never makes a bound too low, or hides the nearest center" (seed: u32) {
  var rng = random.new(seed)
  rows = crowded_rows(edit rng)
  gauges = Gauges.new(List.filled_by(rows[0].size, at => {
    values = rows.map(row => row[at])
    (low, high) = (values.min() else 0.0, values.max() else 0.0)
    Sensor.new(low, high).calibrated(0.0, 1.0).counted_in_spreads()
  }))

  centers = first_picks(rows, gauges, List<Size>.filled_by(32, row => row))
  points = List.filled_by(centers.width, part => {
    var all = [zeros; lanes]
    for k in 0..lanes { all[k] = gauges.roughly_scaled(rows[32 + k], part) }
    all
  })

  var listed = List<Size>.filled(centers.shadows.list_size(), 0)
  for k in 0..lanes {
    point = gauges.point_of(rows[32 + k])
    distances = List.filled_by(32, center => squared_distance(point, centers.at(center)))
    for center, distance in distances {
      expect centers.bounds(points, [u32(center); lanes], gauges.roughness)[k] >= distance
      expect centers.gap(point, center, edit listed) == distances.min()
    }
  }
}
