// The ways that a machine was run in its history, each with its own spreads. A stopped machine's
// sensors may be far quieter than a running one's, and neither should be judged by the other.
import parallel
import ./centers { Centers }
import ./predictor { Sample }
import ./sensor { Sensor }
import ./typical
import ./vectors

// A way's bounds are this many typical distances on either side of its mean.
const bounds_factor = 3.0

// A drift of one spread pulls another sensor's expected value by under this many of its own. With
// 0.5, a drift at a quiet point was still blamed on others in one history in 1,000.
const pull = 0.6

// A way with fewer sampled rows than this may only seem quiet, or seem to tie two sensors together.
const fewest_reliable = 16

// One way of running: the row at its center, about how many the history has, and a sample of them.
pub data Way { center: List<F32>, row_count: Size, sample: Sample }

pub fn Way.is_well_sampled(self) -> Bool { @sample.rows.size >= fewest_reliable }

// Something that each way has, and that a reading which is in no way has too.
pub data PerWay<T: Owned> { in_each: List<T>, in_none: T }

pub fn PerWay.filled_by(way_count: Size, make: fn(Size?) -> T) -> PerWay<T> {
  PerWay { in_each: List.filled_by(way_count, way => make(Size(way))), in_none: make(none) }
}

pub inline fn PerWay.at(self, way: Size?) -> edit T {
  if way is some(number) { @in_each[number] } else { @in_none }
}

// What each sensor usually reads in one way of running.
type Bounds { least: List<F32>, most: List<F32> } where least.size == most.size

fn Bounds.of(way: Way) -> Bounds {
  var least = List<F32>(), most = List<F32>()
  for at in 0..way.center.size {
    values = way.sample.rows.map(row => F64(row[at]))
    mean = values.sum() / F64(values.size)
    margin = bounds_factor * typical.size_of(values.map(value => value - mean))
    least.push(F32(mean - margin))
    most.push(F32(mean + margin))
  }

  Bounds { least, most }
}

// Says whether a reading is inside, but for one sensor that may be faulty.
simd fn Bounds.hold(self, reading: [F32]) -> Bool {
  if reading.size != @least.size { return false }
  var outside = 0
  for at, value in reading { outside += Int((value < @least[at]) | (value > @most[at])) }

  outside <= 1
}

// Finds which way a reading is in, and has the spreads that it's judged by there.
pub type Ways {
  centers: Centers,
  bounds: List<Bounds>,
  // These are padded to whole vectors.
  pub readonly spreads: PerWay<List<F64>>,
} where centers.count > 0 and bounds.size == centers.count and spreads.in_each.size == centers.count

// Takes each way's spreads. A reading that's in no way gets the sensors' own.
pub fn Ways.new(sensors: [Sensor], ways: [Way], spreads: [List<F64>]) -> Ways {
  Ways {
    centers: Centers.new(sensors, ways.map(way => way.center)),
    bounds: parallel.map(ways, way => Bounds.of(way)),
    spreads: PerWay {
      in_each: spreads.map(each => padded(each)),
      in_none: padded(sensors.map(each => each.spread)),
    },
  }
}

fn padded(take spreads: List<F64>) -> List<F64> {
  spreads.grow_to(spreads.size.round_up(vectors.lanes), 1.0)
  spreads
}

// Lists all that `way_of` can return.
pub fn Ways.all(self) -> List<Size?> {
  List.filled_by(@centers.count, way => some(Size(way))) + [none]
}

pub fn Ways.widen(edit self, way: Size?, sensor: Size, spread: F64) {
  @spreads.at(way)[sensor] = max(@spreads.at(way)[sensor], spread)
}

// A drift in one sensor pulls the others' expected values, and further if some are `out`. If their
// spreads are much narrower than its own in some way of running, one of them would seem to be the
// furthest off. This takes the sensors as they are now, and as they were with none out.
pub fn Ways.allow_for_pull(edit self, sensors: [Sensor], whole: [Sensor], out: [Size]) {
  least_share = pull * F64(whole.size - 1) / F64(whole.size - 1 - out.size)
  for way in @all() {
    var widest_share = 0.0
    for at, each in sensors {
      if each.spread > 0.0 and not out.has(at) {
        widest_share = max(widest_share, @spreads.at(way)[at] / each.spread)
      }
    }

    share = min(least_share, 1.0) * min(widest_share, 1.0)
    for at, each in whole { @widen(way, at, share * each.spread) }
  }
}

// Says which way a reading is in, if any. Being nearest to one isn't enough, since a quiet and
// steady way can lie in the middle of one that's noisy and rare.
pub fn Ways.way_of(self, reading: [F32]) -> Size? {
  claim if result is some(way) { way < @spreads.in_each.size }

  (way, _) = @centers.nearest(reading)
  if @bounds[way].hold(reading) { way } else { none }
}
