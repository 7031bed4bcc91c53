// A memory of healthy states, with what's needed to compare a reading with it.
part proofs/model

import parallel
import ./conditions { Conditions }
import ./dependents { Dependent }
import ./extents { Extents }
import ./gauges
import ./memory { Query, Reaches, Workspace }
import ./predictor { Predictor, Sampled }
import ./sensor { Sensor }
import ./survey { Survey }
import ./typical
import ./ways { Ways }

// A state stands alone if its conditions are more than this many typical gaps from any other's. On
// simulated years, 4 let in more false faults, and 2.5 made more healthy readings unfamiliar.
const gaps_to_stand_alone = 3.0

pub type Model {
  pub readonly sensors: List<Sensor>,
  // The remembered rows, as the history had them, but with any blanks filled in.
  pub readonly states: List<List<F32>>,
  // It has the trusted states, which leave out any that's odd, as a trip is, or that was filled in.
  internal readonly predictor: Predictor,
  // The sensors that say how the machine is being run.
  pub readonly conditions: List<Size>,
  // How many of each sensor's values were missing from the history.
  pub readonly missing_counts: List<Size> = [],
  known_conditions: Conditions,
  // Familiar conditions are also within one of these.
  extents: Extents = Extents.empty(),
  // Each sensor's reach, in the memory's units.
  reaches: Reaches,
  internal ways: Ways,
  // For each sensor, those that are predicted much less well without it.
  internal dependents: List<List<Dependent>>,
  internal survey: Survey = Survey { ways: [], errors: [], enough: 0 },
}
  claim are_among(@predictor.states, @states)
  claim every state in @states { sensor.is_in_extremes(state, @sensors) }

  claim identical(@predictor.sensors, @sensors)
  claim @reaches.values.size == @sensors.size
  claim every at, each in @sensors { identical(@reaches.values[at], each.scaled_reach()) }

internal spec fn are_among(states: [List<F32>], rows: [List<F32>]) -> Bool {
  every state in states {
    any row in rows { identical(state, row) }
  }
}

// Says that a trusted state is within reach of the reading on every sensor, if each reach is
// widened by this share of its sensor's trusted range.
pub spec fn Model.trusts_state_near(self, reading: [F32], margin: F64) -> Bool {
  @trusts_state_near_without(reading, margin, [])
}

// Says the same of just the sensors that aren't `out`.
pub spec fn Model.trusts_state_near_without(
  self,
  reading: [F32],
  margin: F64,
  out: [Size],
) -> Bool {
  reading.size == @sensors.size and any state in @predictor.states {
    every at, each in @sensors {
      out.has(at) or each.are_within_reach(state[at], reading[at], margin)
    }
  }
}

// These two say the same of any remembered state, trusted or not.
pub spec fn Model.has_state_near(self, reading: [F32], margin: F64) -> Bool {
  @has_state_near_without(reading, margin, [])
}

pub spec fn Model.has_state_near_without(self, reading: [F32], margin: F64, out: [Size]) -> Bool {
  reading.size == @sensors.size and any state in @states {
    every at, each in @sensors {
      out.has(at) or each.are_within_reach(state[at], reading[at], margin)
    }
  }
}

// How much of a reading is within reach of a single trusted state.
internal type Resemblance = whole | all_but_one_sensor | less

// How far each value of a reading is from what was expected, in its way of running's spreads.
// A sensor that's `out` is never off at all.
pub spec fn Model.deviations(self, reading: [F32], expected: [F32], out: [Size]) -> [F64] {
  spreads = @ways.spreads.at(@ways.way_of(reading))
  range_list(0, @sensors.size).map(at => if out.has(at) {
    0.0
  } else {
    gauges.deviation_at(@sensors, spreads, reading, expected, at)
  })
}

pub data WrongReadingSize { size: Size, sensor_count: Size }

WrongReadingSize is Shown {
  fn text(self) -> Text {
    "the reading has {@size} values, and there are {@sensor_count} sensors"
  }
}

pub fn new(
  take sensors: List<Sensor>,
  take states: List<List<F32>>,
  conditions: [Size] = [],
) -> Model {
  proved require every state in states { sensor.is_in_trusted_ranges(state, sensors) }

  claim identical(result.predictor.states, old states) and identical(result.sensors, old sensors)

  predicting = Predictor.new(sensors, states)
  known_conditions =
    Conditions.new(states.size, conditions, (row, at) => sensors[at].scale(states[row][at]))
  reaches = Reaches.new(sensors.map(each => each.scaled_reach()))
  ways = Ways.new(sensors, [], [])
  Model {
    sensors,
    states,
    predictor: predicting,
    conditions,
    known_conditions,
    reaches,
    ways,
    dependents: [],
  }
}

// Returns what each sensor should read, going by all the other sensors.
pub fn Model.expected(self, reading: [F32]) -> List<F32> fails WrongReadingSize {
  claim fails == (reading.size != @sensors.size)
  claim if succeeds { @are_expected(result, reading, @new_space()) }

  @check_size(reading)
  query = @predictor.query(reading)
  var workspace = @predictor.memory.workspace()
  proof predictor.state_is_tame(@predictor, reading, query.values)
  @predictor.predict(query, edit workspace)
}

// What a sensor should read. proved.stet shows that its own reading has no part in this.
pub spec fn Model.expectation(self, reading: [F32], sensor: Int) -> F32 {
  @predictor.expectation(reading, sensor)
}

// Says that each value is that sensor's expectation, unless a row that mattered was skipped.
pub spec fn Model.are_expected(self, values: [F32], reading: [F32], workspace: Workspace) -> Bool {
  @predictor.are_expected(values, reading, workspace)
}

// This is for proved.stet, which can't read an internal field.
pub spec fn predictor_of(known: Model) -> Predictor { known.predictor }

pub spec fn Model.new_space(self) -> Workspace { @predictor.memory.workspace() }

pub spec fn Model.skips_no_weight(self, reading: [F32], workspace: Workspace, sensor: Int) -> Bool {
  @predictor.skips_no_weight(reading, workspace, sensor)
}

// Says whether the conditions are like some in the history, and a trusted state is within reach
// of the reading on every sensor. If not, the expected values are only those of the least distant
// states.
pub fn Model.is_familiar(self, reading: [F32]) -> Bool fails WrongReadingSize {
  claim fails == (reading.size != @sensors.size)
  claim if succeeds and result { @has_state_near(reading, 1e-5) }
  claim if succeeds and result { @trusts_state_near(reading, 1e-5) }
  claim if @conditions.is_empty() and @trusts_state_near(reading, -1e-5) { succeeds and result }

  @check_size(reading)
  @resemblance(reading, @predictor.query(reading)) == :whole
}

// Says that a reading's conditions are familiar, and that some state is within reach of it on all
// sensors but one. Alarms neither build nor clear in any other. This is for claims.
pub fn can_judge(known: Model, reading: [F32], out: [Size] = []) -> Bool {
  reading.size == known.sensors.size
    and known.resemblance(reading, known.predictor.query(reading), out) != :less
}

// This leaves out the sensors that are `out`, whose values have to be NaN.
internal fn Model.resemblance(self, reading: [F32], query: Query, out: [Size] = []) -> Resemblance {
  proved require @predictor.is_query_of(query, reading)

  claim if is_blank(reading, out) and result == :whole {
    @trusts_state_near_without(reading, 1e-5, out)
  }

  claim if is_blank(reading, out)
      and @conditions.is_empty()
      and @trusts_state_near_without(reading, -1e-5, out) {
    result == :whole
  }

  proof predictor.state_is_tame(@predictor, reading, query.values)
  proof if is_blank(reading, out) { nearness_carries_over(self, reading, query.values, out) }
  if not @knows_conditions(reading, query, out) { return :less }
  match @predictor.memory.fewest_misses(query, @reaches, 2, out) {
    0 => :whole
    1 => :all_but_one_sensor
    else => :less
  }
}

internal fn Model.sensors_out_of_range(self, reading: [F32], out: [Size]) -> List<Size> {
  claim every at in result { not out.has(at) }

  var outside = List<Size>()
  for at, sensor in @sensors {
    if not sensor.is_in_trusted_range(reading[at]) and not out.has(at) { outside.push(at) }
  }

  outside
}

spec fn is_blank(reading: [F32], out: [Size]) -> Bool {
  every at, value in reading { not out.has(at) or value.is_nan() }
}

internal fn Model.check_size(self, reading: [F32]) fails WrongReadingSize {
  if reading.size != @sensors.size {
    fail WrongReadingSize { size: reading.size, sensor_count: @sensors.size }
  }
}

// Finds how many spreads each value is from what was expected, and returns the most. A sensor
// that's `out` is never off at all.
internal fn Model.find_deviations(
  self,
  reading: [F32],
  query: Query,
  expected: [F32],
  way: Size?,
  out: [Size],
  edit deviations: [F64],
) -> F64 {
  spec suits = @predictor.is_query_of(query, reading)
    and expected.size == reading.size
    and (old deviations).size == query.values.size

  claim every at in out { at < deviations.size and deviations[at] == 0.0 }
  claim if suits {
    every at, found in deviations {
      identical(
        found,
        if out.has(at) {
          0.0
        } else {
          gauges.deviation_at(@sensors, @ways.spreads.at(way), reading, expected, at)
        },
      )
    }
  }

  claim if suits {
    (every found in deviations { not (found > result) })
      and (result == 0.0 or any found in deviations { found == result })
  }

  largest = @predictor.gauges.deviations(
    @ways.spreads.at(way),
    reading,
    query.values,
    expected,
    edit deviations,
  )
  if out.is_empty() { return largest }
  for at in out { deviations[at] = 0.0 }
  var most = 0.0
  for found in deviations {
    if found > most { most = found }
  }

  most
}

// How far off a sensor is when another is set aside, in the spreads that it has then.
internal fn Model.deviation_without(
  self,
  aside: Size,
  sensor: Size,
  reading: [F32],
  query: Query,
  way: Size?,
  edit workspace: Workspace,
) -> F64 {
  expected = @predictor.predict_without(aside, query, edit workspace)[sensor]
  dependent = @dependents[aside].first_where(each => each.sensor == sensor)
  widening = dependent.map(each => each.widenings.at(way)) else 1.0
  (F64(reading[sensor]) - F64(expected)).abs() / @ways.spreads.at(way)[sensor] / widening
}

// A blend can't go beyond the memory, so a record heat wave would look like a changed machine. So
// would a load that has only been seen in other weather.
fn Model.knows_conditions(self, reading: [F32], query: Query, out: [Size]) -> Bool {
  if @conditions.is_empty() { return true }
  if not @extents.hold(reading, out) { return false }
  @known_conditions.is_near(query.values, query.place.likely_row)
    or @known_conditions.has_near(query.values)
}

// Takes new spreads and reaches for the sensors. Their units have to be as they were.
internal fn Model.recalibrate(edit self, take sensors: List<Sensor>) {
  proved require sensor.have_same_units(sensors, @sensors)

  @predictor.recalibrate(sensors)
  @reaches = Reaches.new(sensors.map(each => each.scaled_reach()))
  @sensors = sensors
}

internal fn Model.remember(edit self, take states: List<List<F32>>) {
  proved require are_among(@predictor.states, states)
  proved require every state in states { sensor.is_in_extremes(state, @sensors) }

  @states = states
}

internal fn Model.note_missing(edit self, take counts: List<Size>) { @missing_counts = counts }

// How far each sampled row's conditions are from the memory. A trusted state is measured from the
// others, as a new reading would be.
fn Model.condition_gaps(self, sample: [Sampled]) -> List<F32> {
  if @conditions.is_empty() { return List.filled(sample.size, 0.0) }
  parallel.map(sample, row => {
    @known_conditions.least_gap(@predictor.gauges.state_of(row.values), row.own_state)
  })
}

internal fn Model.typical_gap(self, sample: [Sampled]) -> F64 {
  typical.size_of(@condition_gaps(sample).map(gap => F64(gap)))
}

// Lets the conditions be as far from the memory as those of the rows in a sample of the history
// are. But a trusted state is familiar anyway, so one that stands alone has no say: its gap would
// make all that's around it familiar.
internal fn Model.widen_condition_reach(edit self, sample: [Sampled], typical_gap: F64) {
  gaps = @condition_gaps(sample)
  lonely_gap = gaps_to_stand_alone * typical_gap
  for at, row in sample {
    if row.own_state is none or F64(gaps[at]) <= lonely_gap {
      @known_conditions.widen_reach(gaps[at])
    }
  }
}

// States are in separate groups if some conditions between them are out of reach of both, so the
// reach has to be settled first.
internal fn Model.find_extents(edit self, sample: [Sampled]) {
  if @conditions.is_empty() { return }
  widest_gap = 2.0 * F64(@known_conditions.reach)
  others = parallel.map(sample, row => @conditions.map(at => row.values[at]))
  @extents = Extents.new(@sensors, @conditions, widest_gap, @predictor.states, others)
}
