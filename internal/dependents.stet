// Finds which sensors rely on which. One of two twin probes is far harder to predict once the other
// is set aside, and shouldn't be blamed for that.
import parallel
import ./predictor { Predictor }
import ./sensor { Sensor }
import ./survey { Errors, typical_errors }
import ./typical
import ./ways { PerWay, Way, Ways }

// This many sampled rows are predicted again without each sensor. Few will do, since they're
// compared with their own errors.
const small_sample_size = 128

// A spread that widens by less than this without some sensor is taken not to depend on it.
pub const least_widening = 1.25

// A sensor whose spread is wider when some other one is set aside, and how many times as wide.
pub data Dependent { sensor: Size, widenings: PerWay<F64> }

// Sets each sensor aside in turn, and lists the others that are then much less well predicted. The
// errors are those that this predictor has, without the sensors that are `out`.
pub fn find(
  known: Predictor,
  judged: Ways,
  ways: [Way],
  errors: Errors,
  out: [Size] = [],
) -> List<List<Dependent>> {
  few = ways.map(way => {
    count = way.sample.rows.size
    step = count.ceil_div(small_sample_size / ways.size)
    way.sample.part(List.filled_by(count.ceil_div(step), at => min((at + 1) * step, count) - 1))
  })

  usual = few.map(sample => typical_errors(known, sample, out))
  peers = parallel.filled_by(known.sensors.size, at => {
    peers_of(known.sensors[at], ways, errors.map(way => way[at]))
  })

  parallel.filled_by(known.sensors.size, aside => {
    without = few.map(sample => typical_errors(known, sample, out, Size(aside)))
    var dependents = List<Dependent>()
    for at in 0..known.sensors.size {
      pairs = List.filled_by(ways.size, way => (without[way][at], usual[way][at]))
      if pairs.all(((wide, narrow)) => wide <= least_widening * narrow) { continue }
      widenings = PerWay<F64>.filled_by(ways.size, way => {
        widening(judged.spreads.at(way)[at], peers[at].at(way).map(peer => pairs[peer]))
      })

      if widenings.in_none > 1.0 or widenings.in_each.any(found => found > 1.0) {
        dependents.push(Dependent { sensor: at, widenings })
      }
    }

    dependents
  })
}

// A way has too few of those rows to go by, so it's pooled with the ways in which the sensor is
// about as noisy. This takes the sensor's errors in each way, and lists those peers.
fn peers_of(known: Sensor, ways: [Way], errors: [F64]) -> PerWay<List<Int>> {
  sizes = PerWay { in_each: errors.map(error => known.spread_for(error)), in_none: known.spread }
  all = List.filled_by(ways.size, way => way)
  PerWay<List<Int>>.filled_by(ways.size, way => {
    var alike = all.filter(other => typical.are_alike(sizes.in_each[other], sizes.at(way)))

    // With sensors out, a spread stays as wide as it was, and so may be unlike any way's errors.
    if alike.is_empty() { alike = all }
    reliable = alike.filter(other => ways[other].is_well_sampled())
    if reliable.is_empty() { alike } else { reliable }
  })
}

// Takes a sensor's typical errors in some ways of running, without another sensor and with it. At a
// quiet point those can differ many times over by chance, and both still be well inside its spread.
fn widening(spread: F64, errors: [(F64, F64)]) -> F64 {
  wide = typical.size_of(errors.map(each => each.0))
  narrow = max(typical.size_of(errors.map(each => each.1)), spread)
  if wide > least_widening * narrow { wide / narrow } else { 1.0 }
}
