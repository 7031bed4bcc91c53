// The package's method in its plainest form: every row is compared, one number at a time. The real
// code has to give the same bits, so each sum here is in the order that it has to keep to.
import random
import ../internal/episodes { Journal }
import ../turbine { Label, Options, Thresholds }

pub data Sensor { low: F64, high: F64, spread: F64, reach: F64, unit: F64 }

fn Sensor.scale(self, value: F32) -> F32 { F32((F64(value) - @low) / @unit) }

fn Sensor.is_in_range(self, value: F32) -> Bool { @low <= F64(value) <= @high }

fn Sensor.comparable(self, value: F32) -> F32? {
  if @low - @reach <= F64(value) <= @high + @reach { @scale(value) } else { none }
}

fn Sensor.deviation(self, value: F32, expected: F32, spread: F64) -> F64 {
  if @comparable(value) is none { return F64.infinity() }
  if value == expected { 0.0 } else { (F64(value) - F64(expected)).abs() / spread }
}

fn counted_in(sensor: Sensor, unit: F64) -> Sensor {
  range = sensor.high - sensor.low
  Sensor { ..sensor, unit: if range > 0.0 { unit.clamp(0.001 * range, range) } else { 1.0 } }
}

fn in_spreads(sensor: Sensor) -> Sensor { counted_in(sensor, sensor.spread) }

fn scaled(sensors: [Sensor], rows: [List<F32>]) -> List<List<F32>> {
  rows.map(row => List.filled_by(row.size, at => sensors[at].scale(row[at])))
}

// Adds the second half to the first, until one number is left.
fn folded_sum(take sums: List<F32>) -> F32 {
  while sums.size > 1 {
    for at, value in sums.split_off(sums.size / 2) { sums[at] += value }
  }

  sums[0]
}

// For each sensor, the squared distance over the sensors before it and those after it.
fn distances_without_each(row: [F32], state: [F32?]) -> List<F32> {
  squares = List.filled_by(row.size, at => state[at].map(x => (row[at] - x) * (row[at] - x)))
  var distances = List.filled(row.size, F32(0)), before = F32(0), after = F32(0)
  for at in 0..row.size {
    distances[at] = before
    before += squares[at] else 0.0
  }

  for at in reverse 0..row.size {
    distances[at] += after
    after += squares[at] else 0.0
  }

  distances
}

// For each sensor, the weight of each row.
pub fn weights(rows: [List<F32>], state: [F32?], ignored_row: Size?) -> List<List<F32>> {
  var distances = rows.map(row => distances_without_each(row, state))
  if ignored_row is some(row) { distances[row].fill(F32.infinity()) }
  List.filled_by(state.size, sensor => {
    var nearest = F32.infinity()
    for row in distances { nearest = min(nearest, row[sensor]) }
    slope = 1.0 / (4.0 * (nearest + F32(state.size)))
    distances.map(row => {
      similarity = max(1.0 - (row[sensor] - nearest) * slope, 0.0)
      (similarity * similarity) * (similarity * similarity)
    })
  })
}

pub fn predict(rows: [List<F32>], state: [F32?], ignored_row: Size?) -> List<F32> {
  all = weights(rows, state, ignored_row)
  List.filled_by(state.size, sensor => {
    var totals = List.filled(16, F32(0)), sums = List.filled(16, F32(0))
    for at, weight in all[sensor] {
      totals[at % 16] += weight
      sums[at % 16] += weight * rows[at][sensor]
    }

    folded_sum(sums) / folded_sum(totals)
  })
}

// Keeps taking the first of the points that are farthest from all that have been chosen.
pub fn choose(points: [List<F32>], required: [Size], limit: Size) -> List<Size> {
  var chosen = copy required, gaps = List.filled(points.size, F32.infinity()), measured = 0
  while chosen.size < limit {
    for center in chosen[measured..] {
      for at, point in points {
        var sums = List.filled(8, F32(0))
        for sensor, value in point {
          difference = value - points[center][sensor]
          sums[sensor % 8] += difference * difference
        }

        gaps[at] = min(gaps[at], folded_sum(sums))
      }
    }

    measured = chosen.size
    var farthest: Size = 0
    for at, gap in gaps {
      if gap > gaps[farthest] { farthest = at }
    }

    if gaps[farthest] == 0.0 { break }
    chosen.push(farthest)
  }

  chosen
}

pub data Model {
  sensors: List<Sensor>,
  states: List<List<F32>>,
  memory: List<List<F32>>,
  conditions: List<Size> = [],
  condition_reach: F32 = 0.0,
  // All that's remembered, and its extremes. The sensors and states above are just what's trusted.
  remembered: List<List<F32>> = [],
  extremes: List<Sensor> = [],
  // Each sensor's range, in each group of rows whose conditions are apart from the rest.
  groups: List<List<(F32, F32)>> = [],
  // For each sensor that's set aside, how many times as wide each sensor's spread is in each way
  // of running, and then in none.
  widenings: List<List<List<F64>>> = [],
  // Each way of running's center, and each sensor's bounds and spread there. The last spreads are
  // for a reading that's in none.
  centers: List<List<F32>> = [],
  bounds: List<List<(F32, F32)>> = [],
  spreads: List<List<F64>> = [],
  // The ways that it was measured on, and the size of the history.
  ways: List<Way> = [],
  row_count: Int = 0,
  // The sensors that are out of service, from which nothing is predicted.
  out: List<Size> = [],
}

fn remember(rows: [List<F32>], sensors: [Sensor], required: [Size], limit: Size) -> Model {
  states = choose(scaled(sensors, rows), required, limit).map(row => rows[row])
  Model { sensors, states, memory: scaled(sensors, states) }
}

fn Model.state_of(self, reading: [F32]) -> List<F32?> {
  List.filled_by(reading.size, at => if @out.has(at) {
    none
  } else {
    @sensors[at].comparable(reading[at])
  })
}

fn Model.expected(self, state: [F32?], ignored_row: Size? = none) -> List<F32> {
  blends = predict(@memory, state, ignored_row)
  List.filled_by(state.size, at => {
    Sensor { low, high, unit, .. } = @sensors[at]
    F32((low + F64(blends[at]) * unit).clamp(low, high))
  })
}

// The root mean square, once nothing is left that's more than 8 times that.
fn typical(take values: List<F64>) -> F64 {
  loop {
    var squares = 0.0
    for value in values { squares += value * value }
    root = (squares / F64(values.size)).sqrt()
    if values.all(value => value.abs() <= 8.0 * root) { return root }
    values = values.filter(value => value.abs() <= 8.0 * root)
  }
}

// Leaves out the second and later copies of each remembered state.
fn Model.thinned(self, sample: [List<F32>]) -> List<List<F32>> {
  var kept = List<List<F32>>()
  for row in sample {
    if not (@states.has(row) and kept.has(row)) { kept.push(row) }
  }

  kept
}

fn Model.errors(self, sample: [List<F32>], aside: Size? = none) -> List<F64> {
  var errors = @sensors.map(_ => List<F64>())
  for row in sample {
    var state = @state_of(row)
    if aside is some(at) { state[at] = none }
    for at, expected in @expected(state, @states.find(row)) {
      errors[at].push(F64(row[at]) - F64(expected))
    }
  }

  errors.map(values => typical(values))
}

// A way of running: its center, a sample of its rows, and about how many it has in the history.
pub data Way { center: List<F32>, sample: List<List<F32>>, row_count: Int }

// One item from each of at most so many stretches.
fn picked<T: Copy>(items: [T], most: Size) -> List<T> {
  count = min(items.size, most)
  var rng = random.new(0)
  List.filled_by(count, at => {
    start = at * items.size / count
    items[start + rng.below((at + 1) * items.size / count - start)]
  })
}

// The squared distance in shares of each range, over the values that are within it.
fn apart(sensors: [Sensor], center: [F32], reading: [F32], out: [Size] = []) -> F32 {
  var square = F32(0)
  for at, sensor in sensors {
    if out.has(at) or sensor.low == sensor.high or not sensor.is_in_range(reading[at]) { continue }
    shares = [center[at], reading[at]].map(
      value => F32((F64(value) - sensor.low) * (1.0 / (sensor.high - sensor.low)))
    )
    square += (shares[0] - shares[1]) * (shares[0] - shares[1])
  }

  square
}

fn divided(rows: [List<F32>], sensors: [Sensor]) -> List<Way> {
  if rows.size <= 1000 { return [] }
  centers = remember(picked(rows, 1024), sensors, [0], 32).states
  surveyed = picked(rows, 32_768)
  var members = centers.map(_ => List<List<F32>>())
  for row in surveyed {
    nearest = centers.find_min_by(center => apart(sensors, center, row)) else panic("no centers")
    members[nearest].push(row)
  }

  List.filled_by(centers.size, at => {
    center = centers[at]
    squares = members[at].map(row => apart(sensors, center, row)).sorted()
    near = members[at].filter(row => apart(sensors, center, row) <= 4.0 * squares[squares.size / 2])
    Way {
      center,
      sample: picked(near, 128),
      row_count: members[at].size * rows.size / surveyed.size,
    }
  })
}

// Thins each way's sample, and leaves out the ways that then have under two rows.
fn Model.measurable(self, ways: [Way], whole: Way) -> List<Way> {
  all = ways.map(way => Way { ..way, sample: @thinned(way.sample) })
  kept = all.filter(way => way.sample.size >= 2)
  if kept.is_empty() { [Way { ..whole, sample: @thinned(whole.sample) }] } else { kept }
}

// The greatest of the ways' sizes that's matched or exceeded in enough rows.
fn reached(ways: [Way], sizes: [F64], enough: Int) -> F64 {
  var greatest = 0.0
  for size in sizes {
    var row_count = 0
    for at, way in ways {
      if sizes[at] >= size { row_count += way.row_count }
    }

    if row_count >= enough { greatest = max(greatest, size) }
  }

  greatest
}

fn enough_rows(ways: [Way], total: Int) -> Int {
  min(min(max(total / 50, 1000) * 2 / 3, ways.sum(way => way.row_count) * 2 / 3), total / 8)
}

fn pooled(sizes: [F64], own: F64) -> F64 {
  typical(sizes.filter(size => size <= 3.0 * own and own <= 3.0 * size))
}

fn widest(ways: [Way], total: Int, sizes: [F64]) -> F64 {
  pooled(sizes, reached(ways, sizes, enough_rows(ways, total)))
}

fn Model.calibrated(self, ways: [Way], total: Int, share: F64) -> List<Sensor> {
  errors = ways.map(way => @errors(way.sample))
  spreads = List.filled_by(@sensors.size, at => widest(ways, total, errors.map(way => way[at])))
  List.filled_by(spreads.size, at => {
    range = @sensors[at].high - @sensors[at].low
    reach = min(max(share * range, 8.0 * spreads[at]), range)
    Sensor { ..@sensors[at], spread: max(spreads[at], 0.001 * range), reach }
  })
}

fn Way.bounds(self) -> List<(F32, F32)> {
  List.filled_by(@center.size, at => {
    var sum = 0.0
    for row in @sample { sum += F64(row[at]) }
    mean = sum / F64(@sample.size)
    margin = 3.0 * typical(@sample.map(row => F64(row[at]) - mean))
    (F32(mean - margin), F32(mean + margin))
  })
}

fn Model.spreads_in(self, ways: [Way], total: Int) -> List<List<F64>> {
  errors = ways.map(way => @errors(way.sample))
  List.filled_by(ways.size, way => List.filled_by(@sensors.size, at => {
    Sensor { low, high, spread, .. } = @sensors[at]
    (own, all) = (errors[way][at], errors.map(each => each[at]))
    least =
      max(if ways[way].sample.size < 16 { spread } else { 0.3 * spread }, 0.001 * (high - low))
    max(
      min(max(own, pooled(all, own)), reached(ways, all, enough_rows(ways, total) * 3 / 8)),
      least,
    )
  }))
}

// Returns the number of ways, for a reading that's in none of them.
fn Model.way_of(self, reading: [F32]) -> Int {
  way = @centers.find_min_by(center => apart(@sensors, center, reading, @out)) else return 0
  var outside = 0
  for at, (floor, ceiling) in @bounds[way] {
    if not @out.has(at) and (reading[at] < floor or reading[at] > ceiling) { outside += 1 }
  }

  if outside <= 1 { way } else { @centers.size }
}

fn Model.widenings_in(self, ways: [Way]) -> List<List<List<F64>>> {
  count = 128 / ways.size
  few = ways.map(
    way => way.sample.chunks((way.sample.size + count - 1) / count).map(rows => rows[rows.size - 1])
  )
  errors = ways.map(way => @errors(way.sample))
  usual = few.map(rows => @errors(rows))
  List.filled_by(@sensors.size, aside => {
    without = few.map(rows => @errors(rows, Size(aside)))
    List.filled_by(@sensors.size, at => List.filled_by(ways.size + 1, way => {
      least = 0.001 * (@sensors[at].high - @sensors[at].low)
      own = if way < ways.size { max(errors[way][at], least) } else { @sensors[at].spread }
      var peers = List.filled_by(ways.size, peer => peer)
      peers.retain(
        peer => max(errors[peer][at], least) <= 3.0 * own
          and own <= 3.0 * max(errors[peer][at], least)
      )
      if peers.is_empty() { peers = List.filled_by(ways.size, peer => peer) }
      if peers.any(peer => ways[peer].sample.size >= 16) {
        peers.retain(peer => ways[peer].sample.size >= 16)
      }

      wide = typical(peers.map(peer => without[peer][at]))
      narrow = max(typical(peers.map(peer => usual[peer][at])), @spreads[way][at])
      if wide > 1.25 * narrow { wide / narrow } else { 1.0 }
    }))
  })
}

fn Model.condition_gap(self, reading: [F32], ignored_row: Size?) -> F32 {
  var least = F32.infinity()
  for row, state in @memory {
    var gap = F32(0)
    for at in @conditions {
      if @out.has(at) { continue }
      value = @sensors[at].comparable(reading[at]) else continue
      gap = max(gap, (state[at] - value).abs())
    }

    if row != ignored_row { least = min(least, gap) }
  }

  least
}

fn Model.usual_gap(self, sample: [List<F32>]) -> F64 {
  typical(sample.map(row => F64(@condition_gap(row, @states.find(row)))))
}

fn Model.widen(edit self, sample: [List<F32>], usual: F64) {
  for row in sample {
    gap = @condition_gap(row, @states.find(row))
    if @states.has(row) and F64(gap) > 3.0 * usual { continue }
    @condition_reach = max(@condition_reach, gap)
  }
}

// Cuts the rows in two at the first gap of over twice the conditions' reach, and then each part.
// allow(deep-input): each part has fewer rows, and they're no more than the memory's.
fn Model.grouped(self, rows: [List<F32>]) -> List<List<List<F32>>> {
  decreases rows.size

  for at in @conditions {
    sorted = rows.sorted_by(row => row[at])
    for cut in 1..rows.size {
      gap = F64(sorted[cut][at]) - F64(sorted[cut - 1][at])
      if gap > 2.0 * F64(@condition_reach) * @sensors[at].unit {
        return @grouped(sorted[cut..]) + @grouped(sorted[..cut])
      }
    }
  }

  List.filled(1, copy rows)
}

fn ranges_of(rows: [List<F32>]) -> List<(F32, F32)> {
  List.filled_by(rows[0].size, at => {
    values = rows.map(row => row[at]).sorted()
    (values[0], values[values.size - 1])
  })
}

// How many units the furthest of a row's conditions is outside its range.
fn Model.beyond(self, ranges: [(F32, F32)], row: [F32]) -> F64 {
  gaps = @conditions.map(at => {
    (F64(row[at]) - F64(row[at].clamp(ranges[at].0, ranges[at].1))).abs() / @sensors[at].unit
  })

  gaps.max() else 0.0
}

// Returns the first rows with each sensor's extremes, and a guess at each sensor.
fn extremes_of(rows: [List<F32>]) -> (List<Size>, List<Sensor>) {
  var required = List<Size>(), guessed = List<Sensor>()
  for at in 0..rows[0].size {
    var lowest: Size = 0, highest: Size = 0
    for row, values in rows {
      if values[at] < rows[lowest][at] { lowest = row }
      if values[at] > rows[highest][at] { highest = row }
    }

    required.push_unique(lowest)
    required.push_unique(highest)
    (low, high) = (F64(rows[lowest][at]), F64(rows[highest][at]))
    range = high - low
    guessed.push(in_spreads(Sensor { low, high, spread: 0.03 * range, reach: range, unit: 1.0 }))
  }

  (required, guessed)
}

// A sensor's range in some rows, and the ends of the widest stretch that has no more than a
// sixteenth of them inside it.
fn jump_of(rows: [List<F32>], at: Size) -> (F64, F64, F64) {
  values = rows.map(row => F64(row[at])).sorted()
  inside = values.size / 16
  stretches = List.filled_by(values.size - inside - 1, k => (values[k], values[k + inside + 1]))
  (low, high) = stretches.max_by(((a, b)) => b - a) else panic("there are two rows or more")
  (values[values.size - 1] - values[0], low, high)
}

// Guesses the units again, leaving out of each range a jump that another sensor shares.
fn without_jumps(sensors: [Sensor], rows: [List<F32>]) -> List<Sensor> {
  jumps = List.filled_by(sensors.size, at => jump_of(rows, at))
  List.filled_by(sensors.size, at => {
    (range, low, high) = jumps[at]
    above = rows.count(row => F64(row[at]) > (low + high) / 2.0)
    var span = range
    for other, (whole, a, b) in jumps {
      if other == at or not (high - low > range / 2.0 or b - a > whole / 2.0) { continue }
      alike =
        rows.count(row => (F64(row[at]) > (low + high) / 2.0) == (F64(row[other]) > (a + b) / 2.0))
      if 4 * min(alike, rows.size - alike) <= min(above, rows.size - above) {
        span = range - (high - low)
      }
    }

    counted_in(sensors[at], 0.03 * span)
  })
}

// Adds each incomplete row that's the first with an extreme which the complete rows don't reach.
// Its blanks come from the nearest of the states.
fn with_extremes(states: [List<F32>], sensors: [Sensor], rows: [List<F32>]) -> List<List<F32>> {
  var needed = Set<Int>()
  for at, sensor in sensors {
    seen = rows.map(row => row[at]).filter(value => not value.is_nan())
    for extreme in [seen.min(), seen.max()] {
      first = rows.find_where(row => row[at] == extreme) else panic("no extreme")
      if not sensor.is_in_range(rows[first][at]) { _ = needed.add(first) }
    }
  }

  states + needed.keys().sorted().map(number => {
    row = rows[number]
    present = List.filled_by(row.size, at => at).filter(at => not row[at].is_nan())
    var source = copy states.min_by(
      state => present.sum(at => (F64(row[at]) - F64(state[at])).abs() / sensors[at].unit)
    ) else panic("no states")
    for at in present { source[at] = row[at] }
    source
  })
}

// Takes a history and options that the package accepts.
pub fn learn(rows: [List<F32>], options: Options) -> Model {
  complete = rows.filter(row => row.all(value => not value.is_nan()))
  (own_rows, own_sensors) = extremes_of(complete)
  few = with_extremes([complete[0]], own_sensors, rows)
  if few.size > 1 and own_rows.size == 1 { return learn_rows(few, few, options) }
  learn_rows(rows, complete, options)
}

fn learn_rows(rows: [List<F32>], complete: [List<F32>], options: Options) -> Model {
  (own_rows, own_sensors) = extremes_of(complete)
  filled_count = with_extremes(complete[..1], own_sensors, rows).size - 1
  room = if filled_count == 0 {
    options.row_limit
  } else {
    max(options.row_limit - filled_count, 2 * rows[0].size)
  }

  var samples = Samples {
    overall: own_rows.map(row => complete[row]) + picked(complete, 4096),
    parts: divided(complete, own_sensors),
    row_count: complete.size,
  }

  units = drafted(complete, samples, room, options.reach)
  chosen = remember(complete, units, own_rows, room)
  usual = screened(chosen, edit samples)
  candidates = with_extremes(chosen.states, chosen.sensors, rows)
  (required, extremes) = extremes_of(candidates)
  var remembered = copy candidates
  if candidates.size > options.row_limit {
    first = required.map(at => candidates[at])
    remembered = (first + candidates.filter(row => not first.has(row)))[..options.row_limit]
  }

  var trusted = remembered.filter(row => usual.has(row))
  if trusted.size < 2 { trusted = remembered }
  var sensors = extremes_of(trusted).1
  for at, edit sensor in sensors { sensor = counted_in(sensor, chosen.sensors[at].unit) }
  model = Model { sensors, states: trusted, memory: scaled(sensors, trusted), remembered, extremes }
  measured(model, complete, samples.overall, samples.parts, options)
}

// The sensors, counted in the spreads that they have in a memory of just the samples.
fn drafted(rows: [List<F32>], take samples: Samples, limit: Size, reach: F64) -> List<Sensor> {
  (required, guessed) = extremes_of(rows)
  first_rows: List<Size> = List.filled_by(required.size, row => row)
  rough = without_jumps(guessed, samples.overall[..required.size] + picked(samples.evened(), 256))
  var draft =
    remember(samples.overall + samples.parts.flat_map(way => way.sample), rough, first_rows, limit)
  usual = screened(draft, edit samples)
  if usual.size < draft.states.size {
    sensors = without_jumps(guessed, usual)
    draft = Model { sensors, states: usual, memory: scaled(sensors, usual) }
  }

  whole = Way { center: rows[0], sample: samples.overall, row_count: rows.size }
  draft.calibrated(draft.measurable(samples.parts, whole), rows.size, reach).map(in_spreads)
}

// Samples of a history of so many rows: from all of it, and from each way of running.
data Samples { overall: List<List<F32>>, parts: List<Way>, row_count: Int }

fn Samples.evened_ways(self) -> List<Way> {
  if @parts.is_empty() {
    return [Way { center: [], sample: @overall, row_count: @overall.size }]
  }

  least = max(@parts.sum(way => way.row_count) / 50, 1000)
  @parts.map(way => Way {
    ..way,
    sample: picked(way.sample, (256 * way.row_count + least - 1) / least),
  })
}

fn Samples.evened(self) -> List<List<F32>> { @evened_ways().flat_map(way => way.sample) }

// The most that each sensor can differ without that being wild, or none if that's its whole range.
fn tolerances(known: Model, samples: Samples) -> List<F64?> {
  states = picked(samples.evened(), min(known.states.size, 1024))
  plain = Model { sensors: known.sensors, states, memory: scaled(known.sensors, states) }
  step = max(samples.evened().size / 256, 4)
  ways = samples.evened_ways().filter(way => not way.sample.is_empty()).map(way => {
    Way { ..way, sample: picked(way.sample, (way.sample.size + step - 1) / step) }
  })

  errors = ways.map(way => way.sample.map(row => {
    expected = plain.expected(plain.state_of(row), states.find(row))
    List.filled_by(row.size, at => (F64(row[at]) - F64(expected[at])).abs())
  }))

  List.filled_by(known.sensors.size, at => {
    falling = errors.map(way => way.map(row => row[at]).sorted().reversed())
    middle =
      reached(ways, falling.map(way => way[way.size / 2]), enough_rows(ways, samples.row_count))
    all = falling.flatten().sorted().reversed()
    range = known.sensors[at].high - known.sensors[at].low
    most = max(8.0 * max(middle, 0.001 * range), 1.5 * all[all.size / 32])
    if most < range { some(most) } else { none }
  })
}

fn wild_count(a: [F32], b: [F32], limits: [F64?]) -> Int {
  var count = 0
  for at, limit in limits {
    count += Int(limit is some(most) and (F64(a[at]) - F64(b[at])).abs() > most)
  }

  count
}

// Returns the states that aren't odd, and takes what's linked to the others out of the samples.
fn screened(known: Model, edit samples: Samples) -> List<List<F32>> {
  (states, limits) = (known.states, tolerances(known, samples))

  // Each group is named after its last state, and they're listed from the last name to the first.
  var names = List.filled_by(states.size, at => at)
  for a in 0..states.size {
    for b in 0..a {
      if names[a] != names[b] and wild_count(states[a], states[b], limits) == 0 {
        joined = names[b]
        names = names.map(name => if name == joined { a } else { name })
      }
    }
  }

  groups = Set.of(names).keys().sorted().reversed().map(name => {
    List.filled_by(states.size, at => at).filter(at => names[at] == name).map(at => states[at])
  })

  homes = samples.evened().map(row => {
    groups.find_where(group => group.any(state => wild_count(row, state, limits) == 0))
  })

  counted = List.filled_by(groups.size, at => (homes.count(home => home == at), groups[at]))
  common = counted.filter(((count, _)) => count > homes.size / 64).flat_map(each => each.1)
  informative = limits.count(limit => limit is not none)
  var odd = List<List<F32>>(), total = 0
  for (count, group) in counted.sorted_by(each => each.0) {
    is_alike =
      group.all(state => common.any(other => 2 * wild_count(state, other, limits) < informative))
    if is_alike and total + count <= homes.size / 64 {
      odd.extend(group)
      total += count
    }
  }

  usual = states.filter(state => not odd.has(state))
  if odd.is_empty() or usual.size < 2 { return states }
  samples.overall.retain(row => odd.all(state => wild_count(row, state, limits) > 0))
  samples.overall.extend(usual[..2])
  for edit way in samples.parts {
    way.sample.retain(row => odd.all(state => wild_count(row, state, limits) > 0))
  }

  usual
}

fn measured(
  take model: Model,
  rows: [List<F32>],
  sample: [List<F32>],
  parts: [Way],
  options: Options,
) -> Model {
  whole = Way { center: rows[0], sample, row_count: rows.size }
  ways = model.measurable(parts, whole)
  model.sensors = model.calibrated(ways, rows.size, options.reach)
  model.centers = ways.map(way => way.center)
  model.bounds = ways.map(way => way.bounds())
  model.spreads = model.spreads_in(ways, rows.size) + [model.sensors.map(each => each.spread)]
  model.allow_for_pull(model.sensors)
  (model.ways, model.row_count) = (ways, rows.size)
  model.conditions = options.conditions
  model.widenings = model.widenings_in(ways)
  thinned = model.thinned(sample)
  model.widen(thinned, model.usual_gap(thinned))
  sparsest = widest(ways, rows.size, ways.map(way => model.usual_gap(way.sample)))
  for way in ways { model.widen(way.sample, sparsest) }
  model.groups = model.grouped(model.states).map(group => ranges_of(group))
  for row in thinned + ways.flat_map(way => way.sample) {
    nearest = model.groups.find_min_by(ranges => model.beyond(ranges, row)) else panic("no groups")
    for at, edit range in model.groups[nearest] {
      range = (min(range.0, row[at]), max(range.1, row[at]))
    }
  }

  model
}

// Each sensor's lowest and highest reading, its spread and its reach.
pub fn Model.described(self) -> List<(F64, F64, F64, F64)> {
  List.filled_by(@sensors.size, at => {
    (@extremes[at].low, @extremes[at].high, @sensors[at].spread, @sensors[at].reach)
  })
}

// Takes the sensors as they are with none out.
fn Model.allow_for_pull(edit self, whole: [Sensor]) {
  all: List<Size> = List.filled_by(@sensors.size, at => at)
  moving = all.filter(at => not @out.has(at) and @sensors[at].spread > 0.0)
  pull = min(0.6 * F64(all.size - 1) / F64(all.size - 1 - @out.size), 1.0)
  for edit spreads in @spreads {
    most = moving.map(at => min(spreads[at] / @sensors[at].spread, 1.0)).max() else 0.0
    for at, sensor in whole { spreads[at] = max(spreads[at], pull * most * sensor.spread) }
  }
}

// Each sensor's spread as this model measures it, or as it was if that's wider.
fn Model.no_narrower(self) -> List<Sensor> {
  errors = @ways.map(way => @errors(way.sample))
  List.filled_by(@sensors.size, at => {
    spread = max(@sensors[at].spread, widest(@ways, @row_count, errors.map(way => way[at])))
    Sensor { ..@sensors[at], spread }
  })
}

// The model that predicts and judges while some sensors are out of service.
fn Model.without(self, out: [Size]) -> Model {
  if out.is_empty() { return self }
  var fewer = Model { ..self, out }
  for at, draft in fewer.no_narrower() {
    if out.has(at) {
      fewer.sensors[at].unit = if draft.low < draft.high { draft.high - draft.low } else { 1.0 }
    } else if draft.spread > 1.25 * @sensors[at].spread {
      fewer.sensors[at] = in_spreads(draft)
    }
  }

  fewer.memory = scaled(fewer.sensors, @states)
  fewer.sensors = fewer.no_narrower()
  fewer.spreads[@ways.size] = fewer.sensors.map(each => each.spread)
  for own, way in @ways {
    (was, now) = (@errors(way.sample), fewer.errors(way.sample))
    moved =
      way.sample.filter(row => fewer.way_of(row) != @way_of(row)).map(row => fewer.way_of(row))
    for other in 0..=@ways.size {
      if other != own and 32 * moved.count(each => each == other) < way.sample.size { continue }
      for at, sensor in fewer.sensors {
        share = if was[at] > @spreads[own][at] { @spreads[own][at] / was[at] } else { 1.0 }
        least = if way.sample.size < 16 { sensor.spread } else { 0.0 }
        fewer.spreads[other][at] = max(fewer.spreads[other][at], max(share * now[at], least))
      }
    }
  }

  for row, state in @states {
    way = fewer.way_of(state)
    for at, expected in fewer.expected(fewer.state_of(state), Size(row)) {
      spread = fewer.spreads[way][at]
      if fewer.sensors[at].spread > 2.0 * @sensors[at].spread and spread > 2.0 * @spreads[way][at] {
        fewer.spreads[way][at] = max(spread, (F64(state[at]) - F64(expected)).abs() / 2.5)
      }
    }
  }

  fewer.allow_for_pull(@sensors)
  fewer.widenings = fewer.widenings_in(@ways)
  fewer
}

// Counts the sensors that are out of reach of the row that has the fewest, or 2 in unknown weather.
fn Model.misses(self, reading: [F32]) -> Int {
  state = @state_of(reading)
  watched = @conditions.filter(at => not @out.has(at))
  if not @groups.any(ranges => watched.all(at => ranges[at].0 <= reading[at] <= ranges[at].1)) {
    return 2
  }

  if @condition_gap(reading, none) > @condition_reach { return 2 }
  var fewest = reading.size
  for row in @memory {
    var count = 0
    for at, sensor in @sensors {
      if @out.has(at) { continue }
      reach = F32(sensor.reach / sensor.unit)
      count += Int(not (state[at] is some(value) and (row[at] - value).abs() <= reach))
    }

    fewest = min(fewest, count)
  }

  fewest
}

pub data Monitor {
  // The first says what's familiar, and the second does the rest.
  model: Model,
  judge: Model,
  thresholds: Thresholds,
  levels: List<F64>,
  // The sensors whose levels have been full, and not yet empty again.
  lasting: List<Size> = [],
  // Each sensor's count of far-off readings, and of the others since the last.
  far_counts: List<(Int, Int)>,
  alarmed: List<Size> = [],
  diagnosis: Label = :healthy,
  lone_readings: Int = 0,
  reading_count: Int = 0,
  journal: Journal,
}

pub fn Monitor.new(take model: Model, thresholds: Thresholds) -> Monitor {
  levels = List.filled(model.sensors.size, 0.0)
  far_counts = List.filled(model.sensors.size, (0, 0))
  Monitor { model, judge: model, thresholds, levels, far_counts, journal: Journal.new() }
}

// Takes these sensors out of service, or puts back those that are out. Two have to stay in.
pub fn Monitor.switch(edit self, sensors: [Size]) {
  all: List<Size> = List.filled_by(@levels.size, at => at)
  out = all.filter(at => @model.out.has(at) != sensors.has(at))
  @judge = Model { ..@model, out: [] }.without(out)
  @model.out = out
  for at in sensors { (@levels[at], @far_counts[at]) = (0.0, (0, 0)) }
  @lasting.retain(at => not sensors.has(at))
  if @alarmed.any(at => sensors.has(at)) { @lone_readings = 0 }
  @alarmed.retain(at => not sensors.has(at))
  if @alarmed.is_empty() {
    @diagnosis = :healthy
    @journal.note_diagnosis(@reading_count, :healthy, [])
  }
}

pub fn Monitor.spreads(self) -> List<F64?> {
  List.filled_by(@levels.size, at => if @judge.out.has(at) {
    none
  } else {
    some(@judge.sensors[at].spread)
  })
}

fn Monitor.weigh(edit self, reading: [F32], state: [F32?]) {
  var deviations = @judge.deviations(reading, state, @judge.way_of(reading)), worst: Size = 0
  for at, deviation in deviations {
    if deviation > deviations[worst] { worst = at }
  }

  if deviations[worst] > @thresholds.slack {
    largest = deviations[worst]
    var others = copy reading
    if state[worst] is not none { others[worst] = F32.nan() }
    way = @judge.way_of(others)
    deviations = @judge.deviations_without(worst, reading, copy state, way)
    deviations[worst] = largest
    for at, widenings in @judge.widenings[worst] {
      widening = widenings[way]
      if widening == 1.0 or @judge.out.has(at) { continue }
      remaining = @judge.deviations_without(at, reading, copy state, way)[worst]
        / @judge.widenings[at][worst][way]
      if remaining > @thresholds.slack {
        deviations[at] /= widening
      } else if widening > 3.0 {
        deviations[at] = largest
      }
    }
  }

  full = F64(@thresholds.persistence)
  var lasting = List<Size>(), alarmed = List<Size>()
  for at, edit level in @levels {
    level = (level + (deviations[at] - @thresholds.slack).clamp(-1.0, 1.0)).clamp(0.0, full)
    if level == full or (level > 0.0 and @lasting.has(at)) { lasting.push(at) }
  }

  @lasting = lasting
  for at, edit far in @far_counts {
    far = if deviations[at] - @thresholds.slack >= 5.0 {
      (far.0 + 1, 0)
    } else {
      (far.0, far.1 + 1)
    }

    if far.1 >= @thresholds.persistence { far.0 = 0 }
    if @lasting.has(at) or far.0 >= @thresholds.persistence { alarmed.push(at) }
  }

  if alarmed != @alarmed { @lone_readings = 0 }
  @lone_readings = if alarmed.size == 1 { @lone_readings + 1 } else { 0 }
  is_passing = @diagnosis == :wider_change and @lone_readings <= @thresholds.persistence
  @diagnosis = match alarmed {
    [] => :healthy
    [sensor] if not is_passing => :suspect_sensor(sensor)
    else => :wider_change
  }

  @alarmed = alarmed
}

fn Model.deviations(self, reading: [F32], state: [F32?], way: Int) -> List<F64> {
  expected = @expected(state)
  spreads = @spreads[way]
  List.filled_by(reading.size, at => {
    if @out.has(at) {
      0.0
    } else {
      @sensors[at].deviation(reading[at], expected[at], spreads[at])
    }
  })
}

fn Model.deviations_without(
  self,
  aside: Size,
  reading: [F32],
  take state: List<F32?>,
  way: Int,
) -> List<F64> {
  state[aside] = none
  @deviations(reading, state, way)
}

pub fn Monitor.observe(edit self, reading: [F32]) -> (Label, List<F32>) {
  state = @judge.state_of(reading)
  misses = @model.misses(reading)
  at = @reading_count
  @reading_count += 1
  if misses <= 1 {
    @weigh(reading, state)
    @journal.note_diagnosis(at, @diagnosis, @alarmed)
  }

  if misses == 0 {
    @journal.note_familiar(at, @thresholds.persistence)
    return (@diagnosis, @judge.expected(state))
  }

  all: List<Size> = List.filled_by(reading.size, sensor => sensor)
  outside = all.filter(
    sensor => not @model.out.has(sensor) and not @model.sensors[sensor].is_in_range(reading[sensor])
  )
  @journal.note_unfamiliar(at, outside)
  (:unfamiliar, @judge.expected(state))
}
