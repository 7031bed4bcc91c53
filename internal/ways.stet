// The ways that a machine was run in its history, each with its own spreads. A stopped machine's
// sensors may be far quieter than a running one's, and neither should be judged by the other.
import ./centers { Centers }
import ./sensor { Sensor }
import ./typical
import ./vectors

// A way's bounds are this many typical distances on either side of its mean.
const bounds_factor = 3.0

// A drift of one spread pulls another sensor's expected value by under this many of its own. With
// 0.5, a drift at a quiet point was still blamed on others in one history in 1,000.
const pull = 0.6

// What each sensor usually reads in one way of running.
pub type Bounds { floors: List<F32>, ceilings: List<F32> } where floors.size == ceilings.size

pub fn Bounds.of(rows: [List<F32>], sample: [Size]) -> Bounds {
  var floors = List<F32>(), ceilings = List<F32>()
  for at in 0..rows[0].size {
    values = sample.map(row => F64(rows[row][at]))
    mean = values.sum() / F64(values.size)
    margin = bounds_factor * typical.size_of(values.map(value => value - mean))
    floors.push(F32(mean - margin))
    ceilings.push(F32(mean + margin))
  }

  Bounds { floors, ceilings }
}

// Says whether a reading is inside, but for one sensor that may be faulty.
simd fn Bounds.hold(self, reading: [F32]) -> Bool {
  if reading.size != @floors.size { return false }
  var outside = 0
  for at, value in reading {
    outside += Int((value < @floors[at]) | (value > @ceilings[at]))
  }

  outside <= 1
}

pub data Way { center: List<F32>, bounds: Bounds, spreads: List<F64> }

pub type Ways {
  centers: Centers,
  bounds: List<Bounds>,
  // Each way's spreads, padded to whole vectors. The last are for a reading that's in none of them.
  pub readonly spreads: List<List<F64>>,
} where bounds.size == centers.count and spreads.size == centers.count + 1

pub fn Ways.new(sensors: [Sensor], ways: [Way]) -> Ways {
  var spreads = ways.map(way => way.spreads) + [sensors.map(each => each.spread)]
  for edit each in spreads { each.grow_to(sensors.size.round_up(vectors.lanes), 1.0) }
  centers = Centers.new(sensors, ways.map(way => way.center))
  Ways { centers, bounds: ways.map(way => way.bounds), spreads }
}

pub fn Ways.widen(edit self, way: Size, sensor: Size, spread: F64) {
  @spreads[way][sensor] = max(@spreads[way][sensor], spread)
}

// A drift in one sensor pulls the others' expected values, and further if some are `out`. If their
// spreads are much narrower than its own in some way of running, one of them would seem to be the
// furthest off. This takes the sensors as they are now, and as they were with none out.
pub fn Ways.allow_for_pull(edit self, sensors: [Sensor], whole: [Sensor], out: [Size]) {
  least_share = pull * F64(whole.size - 1) / F64(whole.size - 1 - out.size)
  for way in 0..@spreads.size {
    var widest_share = 0.0
    for at, each in sensors {
      if each.spread > 0.0 and not out.has(at) {
        widest_share = max(widest_share, @spreads[way][at] / each.spread)
      }
    }

    share = min(least_share, 1.0) * min(widest_share, 1.0)
    for at, each in whole { @widen(way, at, share * each.spread) }
  }
}

// Says whose spreads a reading is judged by. Being nearest to a way isn't enough, since a quiet and
// steady one can lie in the middle of one that's noisy and rare.
pub fn Ways.way_of(self, reading: [F32]) -> Size {
  claim result < @spreads.size

  if @centers.count == 0 { return 0 }
  (way, _) = @centers.nearest(reading)
  if @bounds[way].hold(reading) { way } else { @centers.count }
}
