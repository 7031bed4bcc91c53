// Makes a model from a healthy history.
part proofs/learning

import parallel
import ./blanks
import ./coverage { Coverage }
import ./dependents
import ./gauges { Gauges }
import ./history { Extremes, HistoryError }
import ./judging { Judge }
import ./model { Model }
import ./oddities
import ./predictor { Predictor }
import ./sampling { Samples }
import ./selection
import ./sensor { Sensor }
import ./spans
import ./spreads
import ./survey { Survey }
import ./vectors

// This many sampled rows are enough to show where a sensor's range is empty.
const span_sample_size = 256

pub type Share = F64 where 0.0 < it <= 1.0

pub data Options {
  // The most states to remember. Twice the number of sensors is always enough to learn with.
  row_limit: Size = 512,
  // How far one sensor can be from a state that the reading resembles, as a share of its range.
  reach: Share = 0.2,
  // The sensors that say how the machine is being run, such as load and air temperature. While they
  // are unlike any in the history, operation is unfamiliar and nothing is blamed on the machine.
  conditions: List<Size> = [],
}

pub data RowLimitTooSmall { needed: Size }

RowLimitTooSmall is Shown {
  fn text(self) -> Text {
    "row_limit has to be at least {@needed}, to hold the sensors' extremes"
  }
}

pub data UnknownCondition { sensor: Size }

UnknownCondition is Shown {
  fn text(self) -> Text {
    "conditions names sensor {@sensor}, which the history doesn't have"
  }
}

// The states that were chosen from some complete rows, in these sensors' units, and which of them
// are odd. The samples have no odd rows.
data Choice {
  samples: Samples,
  sensors: List<Sensor>,
  states: List<List<F32>>,
  are_odd: List<Bool>,
}

// The states to remember, those of them that are trusted, and the sensors that go with both.
data States { remembered: List<List<F32>>, trusted: List<List<F32>>, sensors: List<Sensor> }

pub fn learn(rows: [List<F32>], options: Options) -> Model {
  claim if succeeds {
    spans(result, rows, options) and blanks.are_drawn_from(result.states, rows)
  }

  claim if succeeds {
    result.missing_counts.size == rows[0].size
      and every at, count in result.missing_counts { count == history.missing_count(rows, at) }
  }

  claim if history.is_well_formed(rows) and not history.is_half_complete(rows) {
    fails HistoryError.too_few_complete_rows(at) and history.is_first_most_missing(rows, at)
  }

  claim if not history.is_well_formed(rows) { fails }
  claim if history.is_well_formed(rows)
      and history.is_half_complete(rows)
      and has_a_change(rows)
      and suit(options, rows[0].size) {
    succeeds
  }

  summary = history.summarize(rows)
  if options.conditions.first_where(at => at >= summary.extremes.size) is some(unknown) {
    fail UnknownCondition { sensor: unknown }
  }

  if summary.incomplete_rows == 0 {
    learn_complete(rows, summary.extremes, options, summary.missing_counts)
  } else {
    learn_with_blanks(rows, summary.extremes, options, summary.missing_counts)
  }
}

// Learns from rows that have no blanks.
fn learn_complete(
  rows: [List<F32>],
  extremes: [Extremes],
  options: Options,
  missing_counts: [Size],
) -> Model {
  proved require history.are_extremes(extremes, rows), are_complete(rows)

  claim if succeeds {
    spans(result, rows, options) and model.are_among(result.states, rows)
  }

  claim if has_a_change(rows) and options.row_limit >= 2 * rows[0].size { succeeds }

  choice = choose(rows, extremes, options)
  proof carries_over(choice.states, rows, options)
  finish(assemble(choice.states, choice, options), rows, choice.samples, options, missing_counts)
}

// Learns from the complete rows, and leaves room for any others that have an extreme. Those get no
// say in the judging, since they're partly guessed.
fn learn_with_blanks(
  rows: [List<F32>],
  extremes: [Extremes],
  options: Options,
  missing_counts: [Size],
) -> Model {
  proved require history.are_extremes(extremes, rows), history.is_half_complete(rows)

  claim if succeeds {
    spans(result, rows, options) and blanks.are_drawn_from(result.states, rows)
  }

  claim if has_a_change(rows) and options.row_limit >= 2 * rows[0].size { succeeds }

  complete = parallel.filter(rows, row => history.is_complete(row))
  proof some_are_complete(complete, rows)
  complete_extremes = history.summarize(complete).extremes
  needed = blanks.needed_rows(rows, extremes, complete, complete_extremes)
  if needed.is_empty() {
    proof carries_over(complete, rows, options)
    return learn_complete(complete, complete_extremes, options, missing_counts)
  }

  // If the complete rows are all the same, there's nothing to measure without the others.
  if complete.all(row => row == complete[0]) {
    proof blanks.still_needed(needed, rows, complete, complete[..1])
    few = blanks.added(complete[..1], guess(complete, complete_extremes), rows, needed)
    proof carries_over(few, rows, options)
    return learn_complete(few, history.summarize(few).extremes, options, missing_counts)
  }

  // Their own extremes may take more room than is left.
  room = max(options.row_limit - needed.size, 2 * extremes.size)
  prove has_a_change(complete)
  choice = choose(complete, complete_extremes, Options { ..options, row_limit: room })
  proof blanks.still_needed(needed, rows, complete, choice.states)
  candidates = blanks.added(choice.states, choice.sensors, rows, needed)
  proof carries_over(candidates, rows, options)
  finish(assemble(candidates, choice, options), complete, choice.samples, options, missing_counts)
}

// Chooses states from rows that have no blanks.
fn choose(rows: [List<F32>], extremes: [Extremes], options: Options) -> Choice {
  proved require history.are_extremes(extremes, rows), are_complete(rows)

  claim if succeeds {
    blanks.stand_for(result.states, rows) and model.are_among(result.states, rows)
  }

  claim if has_a_change(rows) and options.row_limit >= 2 * rows[0].size { succeeds }

  required = required_rows(extremes, options.row_limit)

  // What's similar depends on the spreads, which come from predicting, so a draft goes first.
  guessed = guess(rows, extremes)
  var samples = Samples.of(rows, guessed, required)
  sensors = draft(rows, samples, guessed, required, options).map(each => each.counted_in_spreads())

  chosen = selection.choose(rows, Gauges.new(sensors), required, options.row_limit)
  odd = oddities.screen(rows, chosen, sensors, edit samples)
  states = chosen.map(row => rows[row])
  proof states_stand_in(states, rows, extremes)
  Choice { samples, sensors, states, are_odd: chosen.map(row => odd.has(row)) }
}

// Makes a model of the candidates, which are the chosen states and then any that were filled in.
fn assemble(candidates: [List<F32>], choice: Choice, options: Options) -> States {
  proved require history.is_well_formed(candidates), are_complete(candidates)

  claim if succeeds { model.are_among(result.remembered, candidates) }
  claim if has_a_change(candidates) and options.row_limit >= 2 * candidates[0].size { succeeds }

  extremes = history.summarize(candidates).extremes
  kept = fitted(candidates.size, required_rows(extremes, options.row_limit), options.row_limit)
  states = kept.map(at => candidates[at])

  whole = guess(candidates, extremes)
  prove model.are_among(states, candidates)
  prove every at, each in whole {
    (any state in states { state[at] == each.low })
      and any state in states { state[at] == each.high }
  }

  // It takes two states to measure anything.
  usual = kept.filter(at => choice.are_odd.get(at) == false).map(at => candidates[at])
  trusted = if usual.size < 2 { states } else { usual }
  own = guess(trusted, history.summarize(trusted).extremes)
  sensors = List.filled_by(whole.size, at => {
    own[at].counted_in(choice.sensors[at].unit).with_extremes(whole[at].low, whole[at].high)
  })

  States { remembered: states, trusted, sensors }
}

// Says which of so many candidates to keep. If they don't all fit, the last that aren't required
// go.
fn fitted(count: Size, required: [Size], limit: Size) -> List<Size> {
  proved require required.size <= limit, every at in required { at < count }

  claim result.size <= limit and every at in required { result.has(at) }
  claim every at in result { at < count }

  if count <= limit {
    all: List<Size> = List.filled_by(count, at => at)
    prove every at in required { all[at] == at }
    return all
  }

  var kept = copy required
  for at in 0..count {
    if kept.size < limit { kept.push_unique(at) }
  }

  kept
}

fn required_rows(extremes: [Extremes], row_limit: Size) -> List<Size> {
  required = extreme_rows(extremes)
  if required.size < 2 { fail HistoryError.never_changes }
  if required.size > row_limit { fail RowLimitTooSmall { needed: required.size } }
  required
}

fn guess(rows: [List<F32>], extremes: [Extremes]) -> List<Sensor> {
  List.filled_by(extremes.size, at => {
    Sensor.new(rows[extremes[at].lowest_row][at], rows[extremes[at].highest_row][at])
  })
}

// Measures how well the trusted states predict samples of these rows, and makes the model.
fn finish(
  take states: States,
  rows: [List<F32>],
  samples: Samples,
  options: Options,
  missing_counts: [Size],
) -> Model {
  var known = Predictor.new(states.sensors, states.trusted)
  surveyed = Survey.of(known, rows, samples)
  known.recalibrate(spreads.calibrated(known.sensors, surveyed, options.reach))
  ways = spreads.by_way(known.sensors, surveyed)
  relying = dependents.find(known, ways, surveyed.ways, surveyed.errors)
  covered = if options.conditions.is_empty() {
    none
  } else {
    overall = survey.thinned_sample(known, rows, samples.overall)
    some(Coverage.of(options.conditions, known, overall, surveyed))
  }

  judge = Judge { predictor: known, ways, dependents: relying }
  model.new(states.remembered, judge, options.conditions, covered, surveyed, missing_counts)
}

// Calibrates the sensors by a memory of just the samples, which begin with the required rows.
fn draft(
  rows: [List<F32>],
  take samples: Samples,
  sensors: [Sensor],
  required: [Size],
  options: Options,
) -> List<Sensor> {
  proved require every row in rows { sensor.is_in_trusted_ranges(row, sensors) }

  claim sensor.have_same_ranges(result, sensors)

  few = required + sampling.some_of(samples.evened(), span_sample_size)
  rough = spans.counted(sensors, few.map(row => rows[row]))
  sample = samples.all()
  first_rows: List<Size> = List.filled_by(required.size, row => row)
  chosen =
    selection.choose(sample.map(row => rows[row]), Gauges.new(rough), first_rows, options.row_limit)
  numbers = chosen.map(at => sample[at])
  odd = oddities.screen(rows, numbers, rough, edit samples)

  // An odd row may have stretched a range too.
  states = numbers.filter(row => not odd.has(row)).map(row => rows[row])
  known = Predictor.new(if odd.is_empty() { rough } else { spans.counted(sensors, states) }, states)
  spreads.calibrated(known.sensors, Survey.of(known, rows, samples), options.reach)
}

fn extreme_rows(extremes: [Extremes]) -> List<Size> {
  claim every found in extremes {
    result.has(found.lowest_row) and result.has(found.highest_row)
  }

  claim result.size <= 2 * extremes.size

  var rows = List<Size>()
  for found in extremes {
    rows.push_unique(found.lowest_row)
    rows.push_unique(found.highest_row)
  }

  rows
}

spec fn are_complete(rows: [List<F32>]) -> Bool {
  every row in rows { not history.has_blank(row) }
}

spec fn spans(known: Model, rows: [List<F32>], options: Options) -> Bool {
  has_extremes(known, rows, options)
    and every each in known.sensors { each.has_reach_of(options.reach) }
}

// Says that a model has the extremes of these rows, within its limit, and the conditions it's
// given.
spec fn has_extremes(known: Model, rows: [List<F32>], options: Options) -> Bool {
  history.is_well_formed(rows)
    and known.states.size <= options.row_limit
    and known.conditions == options.conditions
    and known.sensors.size == rows[0].size
    and every at, each in known.sensors {
      (every row in rows { row[at].is_nan() or each.low <= row[at] <= each.high })
        and (any state in known.states { state[at] == each.low })
        and (any state in known.states { state[at] == each.high })
    }
}

pub spec fn has_a_change(rows: [List<F32>]) -> Bool {
  any a in rows {
    any b in rows {
      any at, value in a { value < vectors.item(b, at) }
    }
  }
}

spec fn suit(options: Options, sensor_count: Int) -> Bool {
  options.row_limit >= 2 * sensor_count and every at in options.conditions { at < sensor_count }
}
