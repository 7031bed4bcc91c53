// Finds the unit that each sensor is counted in. What's similar depends on the units, which are the
// spreads, and those come from predicting. So a draft of the memory is made with guessed ones.
import ./gauges { Gauges }
import ./oddities
import ./options { Options }
import ./predictor { Predictor }
import ./sampling { Samples }
import ./selection
import ./sensor { Sensor }
import ./spans
import ./spreads
import ./survey { Survey }

// This many sampled rows are enough to show where a sensor's range is empty.
const span_sample_size = 256

// Counts the sensors in the spreads that they have in a draft. That is chosen from just the
// samples, which begin with the required rows.
pub fn measured(
  rows: [List<F32>],
  take samples: Samples,
  sensors: [Sensor],
  required: [Size],
  options: Options,
) -> List<Sensor> {
  proved require every row in rows { sensor.is_in_trusted_ranges(row, sensors) }

  claim sensor.have_same_ranges(result, sensors)

  few = required + sampling.some_of(samples.evened(), span_sample_size)
  rough = spans.counted(sensors, few.map(row => rows[row]))
  sample = samples.all()
  first_rows: List<Size> = List.filled_by(required.size, row => row)
  chosen =
    selection.choose(sample.map(row => rows[row]), Gauges.new(rough), first_rows, options.row_limit)
  numbers = chosen.map(at => sample[at])
  odd = oddities.screen(rows, numbers, rough, edit samples)

  // An odd row may have stretched a range too.
  states = numbers.filter(row => not odd.has(row)).map(row => rows[row])
  known = Predictor.new(if odd.is_empty() { rough } else { spans.counted(sensors, states) }, states)
  drafted = spreads.calibrated(known.sensors, Survey.of(known, rows, samples), options.reach)
  drafted.map(each => each.counted_in_spreads())
}
