// Which load and weather a history covers. A blend can't go beyond the memory, so a record heat
// wave would look like a changed machine. So would a load that has only been seen in other weather.
import parallel
import ./conditions { Conditions }
import ./extents { Extents }
import ./masking { Masked }
import ./memory { Query }
import ./predictor { Predictor, Sample }
import ./survey { Survey }
import ./typical

// A state stands alone if its conditions are more than this many typical gaps from any other's. On
// simulated years, 4 let in more false faults, and 2.5 made more healthy readings unfamiliar.
const gaps_to_stand_alone = 3.0

// Conditions are covered if they're near a trusted state's, and within one of the extents.
pub type Coverage { near: Conditions, extents: Extents }

// Measures the named sensors, on the survey's samples and an `overall` one of the whole history.
pub fn Coverage.of(named: [Size], known: Predictor, overall: Sample, surveyed: Survey) -> Coverage {
  var near = Conditions.new(known.states.size, named, (row, at) => {
    known.sensors[at].scale(known.states[row][at])
  })

  gaps = gaps_of(overall, near, known)
  widen_reach(edit near, overall, gaps, typical_gap(gaps))

  by_way = parallel.map(surveyed.ways, way => gaps_of(way.sample, near, known))
  sparsest = surveyed.widest(by_way.map(each => typical_gap(each)))
  for at, way in surveyed.ways { widen_reach(edit near, way.sample, by_way[at], sparsest) }

  // States are in separate groups if some conditions between them are out of reach of both.
  widest_gap = 2.0 * F64(near.reach)
  others = values_of(named, overall)
    + parallel.map(surveyed.ways, way => values_of(named, way.sample)).flatten()
  Coverage { near, extents: Extents.new(known.sensors, named, widest_gap, known.states, others) }
}

// How far each row's conditions are from the nearest state's. One that's a state itself is measured
// from the others, as a new reading would be.
fn gaps_of(sample: Sample, near: Conditions, known: Predictor) -> List<F32> {
  parallel.filled_by(sample.rows.size, row => {
    near.least_gap(known.gauges.state_of(sample.rows[row]), sample.own_states[row])
  })
}

fn values_of(named: [Size], sample: Sample) -> List<List<F32>> {
  parallel.map(sample.rows, row => named.map(at => row[at]))
}

fn typical_gap(gaps: [F32]) -> F64 { typical.size_of(gaps.map(gap => F64(gap))) }

// Lets conditions be as far from the states as those of a sample are. But a state is familiar
// anyway, so one that stands alone has no say: its gap would make all that's around it familiar.
fn widen_reach(edit near: Conditions, sample: Sample, gaps: [F32], usual_gap: F64) {
  lonely_gap = gaps_to_stand_alone * usual_gap
  for at, own_state in sample.own_states {
    if own_state is none or F64(gaps[at]) <= lonely_gap { near.widen_reach(gaps[at]) }
  }
}

pub fn Coverage.has(self, reading: Masked, query: Query) -> Bool {
  @extents.hold(reading.values, reading.out)
    and (@near.is_near(query.values, query.place.likely_row) or @near.has_near(query.values))
}
