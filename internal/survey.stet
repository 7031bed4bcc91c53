// Measures how well each sensor is predicted in each way of running. A model keeps its survey, so
// that it can be measured again without some sensors, and without the history.
import parallel
import ./predictor { Predictor, Sample }
import ./sampling { Samples }
import ./typical
import ./ways { Way }

// For each way of running, each sensor's typical distance from its expected value.
pub type Errors = List<List<F64>>

pub data Survey {
  ways: List<Way>,
  // These were measured with every sensor.
  errors: Errors,
  // Ways are rare if they have fewer rows than this between them.
  enough: Size,
}

// A row isn't predicted from its own state, so a way that's all copies of one state can't be
// measured, and is left out. If none can be, the history is one way.
pub fn Survey.of(known: Predictor, rows: [List<F32>], samples: Samples) -> Survey {
  var ways = parallel.map(samples.by_way, way => Way {
    center: rows[way.center],
    row_count: way.row_count,
    sample: thinned_sample(known, rows, way.rows),
  })

  ways.retain(way => way.sample.rows.size >= 2)
  if ways.is_empty() {
    sample = thinned_sample(known, rows, samples.overall)
    if sample.rows.size < 2 { panic("the extremes are two states or more") }
    ways.push(Way { center: rows[0], row_count: rows.size, sample })
  }

  enough = sampling.enough_rows(ways.sum(way => way.row_count), rows.size)
  Survey { errors: errors_in(ways, known), ways, enough }
}

// Samples these rows, but keeps just one copy of each state. A rare state may have been logged for
// hours on end, and its copies would make its errors look typical.
pub fn thinned_sample(known: Predictor, rows: [List<F32>], numbers: [Size]) -> Sample {
  sample = known.sample(rows, numbers)
  var seen = Set<Size>(), kept = List<Int>()
  for at, own_state in sample.own_states {
    if own_state is some(state) and not seen.add(state) { continue }
    kept.push(at)
  }

  if kept.size == numbers.size { sample } else { sample.part(kept) }
}

pub fn errors_in(ways: [Way], known: Predictor, out: [Size] = []) -> Errors {
  parallel.map(ways, way => typical_errors(known, way.sample, out))
}

// Returns each sensor's typical distance from its expected value, in a sample. Nothing is predicted
// from the sensors that are `out` or `aside`.
pub fn typical_errors(
  known: Predictor,
  sample: Sample,
  out: [Size],
  aside: Size? = none,
) -> List<F64> {
  expected = known.predict_each(sample, out, aside)
  parallel.filled_by(known.sensors.size, at => {
    typical.size_of(List.filled_by(sample.rows.size, row => {
      F64(sample.rows[row][at]) - F64(expected[row][at])
    }))
  })
}

// Takes the size of something in each way. Returns its typical size in the ways where it's largest,
// passing over rare ones.
pub fn Survey.widest(self, sizes: [F64]) -> F64 { typical.pooled(sizes, @reached(sizes, @enough)) }

// Takes the same, and returns the largest size that's reached in so many rows.
pub fn Survey.reached(self, sizes: [F64], row_count: Size) -> F64 {
  typical.widest_in(
    List.filled_by(sizes.size, way => (sizes[way], @ways[way].row_count)),
    row_count,
  )
}
