// All that was learned from a history. It gives expected values, and says what's familiar.
part proofs/model

import ./coverage { Coverage }
import ./gauges
import ./history
import ./judging { Judge }
import ./masking { Masked }
import ./memory { Query, Reaches, Workspace }
import ./predictor
import ./sensor { Sensor }
import ./survey { Survey }

pub type Model {
  pub readonly sensors: List<Sensor>,
  // The remembered rows, as the history had them, but with any blanks filled in.
  pub readonly states: List<List<F32>>,
  // The sensors that say how the machine is being run.
  pub readonly conditions: List<Size>,
  // How many of each sensor's values were missing from the history.
  pub readonly missing_counts: List<Size>,
  // Its predictor has just the trusted states.
  internal readonly judge: Judge,
  // This is none if no conditions are named.
  coverage: Coverage?,
  // Each sensor's reach, in the memory's units.
  reaches: Reaches,
  internal readonly survey: Survey,
}
  claim if @conditions.is_empty() { @coverage is none }
  claim history.are_among(@judge.predictor.states, @states)
  claim every state in @states { sensor.is_in_extremes(state, @sensors) }

  // What's kept in two forms is never out of step.
  claim identical(@judge.predictor.sensors, @sensors)
  claim @reaches.values.size == @sensors.size
  claim every at, each in @sensors { identical(@reaches.values[at], each.scaled_reach()) }

// Says that a remembered state is within reach of the reading on every sensor that isn't `out`, if
// each reach is widened by this share of its sensor's trusted range.
pub spec fn Model.has_state_near_without(self, reading: [F32], margin: F64, out: [Size]) -> Bool {
  is_any_near(@states, @sensors, reading, margin, out)
}

// Says the same of a trusted state.
pub spec fn Model.trusts_state_near_without(
  self,
  reading: [F32],
  margin: F64,
  out: [Size],
) -> Bool {
  is_any_near(@judge.predictor.states, @sensors, reading, margin, out)
}

spec fn is_any_near(
  states: [List<F32>],
  sensors: [Sensor],
  reading: [F32],
  margin: F64,
  out: [Size],
) -> Bool {
  reading.size == sensors.size and any state in states {
    state.size == sensors.size and every at, each in sensors {
      out.has(at) or each.are_within_reach(state[at], reading[at], margin)
    }
  }
}

// How much of a reading is within reach of a single trusted state.
internal type Resemblance = whole | all_but_one_sensor | less

pub data WrongReadingSize { size: Size, sensor_count: Size }

WrongReadingSize is Shown {
  fn text(self) -> Text {
    "the reading has {@size} values, and there are {@sensor_count} sensors"
  }
}

pub fn new(
  take states: List<List<F32>>,
  take judge: Judge,
  take conditions: List<Size>,
  take coverage: Coverage?,
  take survey: Survey,
  take missing_counts: List<Size>,
) -> Model {
  proved require history.are_among(judge.predictor.states, states)
  proved require every state in states { sensor.is_in_extremes(state, judge.predictor.sensors) }
  proved require if conditions.is_empty() { coverage is none }

  sensors = copy judge.predictor.sensors
  reaches = Reaches.new(sensors.map(each => each.scaled_reach()))
  Model { sensors, states, conditions, missing_counts, judge, coverage, reaches, survey }
}

// Returns what each sensor should read, going by all the other sensors.
pub fn Model.expected(self, reading: [F32]) -> List<F32> fails WrongReadingSize {
  claim fails == (reading.size != @sensors.size)
  claim if succeeds { @are_expected(result, reading, @new_space()) }

  @check_size(reading)
  query = @judge.predictor.query(reading)
  var workspace = @judge.predictor.memory.workspace()
  proof predictor.state_is_tame(@judge.predictor, reading, query.values)
  @judge.predictor.predict(query, edit workspace)
}

// What a sensor should read. proved.stet shows that its own reading has no part in this.
pub spec fn Model.expectation(self, reading: [F32], sensor: Int) -> F32 {
  @judge.predictor.expectation(reading, sensor)
}

// Says that each value is that sensor's expectation, unless a row that mattered was skipped.
pub spec fn Model.are_expected(self, values: [F32], reading: [F32], workspace: Workspace) -> Bool {
  @judge.predictor.are_expected(values, reading, workspace)
}

pub spec fn Model.new_space(self) -> Workspace { @judge.predictor.memory.workspace() }

pub spec fn Model.skips_no_weight(self, reading: [F32], workspace: Workspace, sensor: Int) -> Bool {
  @judge.predictor.skips_no_weight(reading, workspace, sensor)
}

// How far each value of a reading is from what was expected, in its way of running's spreads.
pub spec fn Model.deviations(self, reading: [F32], expected: [F32], out: [Size]) -> [F64] {
  @judge.deviations(reading, expected, out)
}

// This is for proved.stet, which can't read an internal field.
pub spec fn judge_of(known: Model) -> Judge { known.judge }

// Says whether the conditions are like some in the history, and a trusted state is within reach
// of the reading on every sensor. If not, the expected values are only those of the least distant
// states.
pub fn Model.is_familiar(self, reading: [F32]) -> Bool fails WrongReadingSize {
  claim fails == (reading.size != @sensors.size)
  claim if succeeds and result { @trusts_state_near_without(reading, 1e-5, []) }
  claim if @conditions.is_empty() and @trusts_state_near_without(reading, -1e-5, []) {
    succeeds and result
  }

  @check_size(reading)
  @resemblance(Masked.new(reading), @judge.predictor.query(reading)) == :whole
}

// This goes by the sensors that are in service.
internal fn Model.resemblance(self, reading: Masked, query: Query) -> Resemblance {
  proved require @judge.predictor.is_query_of(query, reading.values)

  claim if result == :whole {
    @trusts_state_near_without(reading.values, 1e-5, reading.out)
  }

  claim if @conditions.is_empty()
      and @trusts_state_near_without(reading.values, -1e-5, reading.out) {
    result == :whole
  }

  proof predictor.state_is_tame(@judge.predictor, reading.values, query.values)
  proof nearness_carries_over(self, reading.values, query.values, reading.out)
  proof masking.hidden_are_counted(query.values, reading.out)
  if @coverage is some(covered) and not covered.has(reading, query) { return :less }

  // A sensor that's out has no value, so it misses every state.
  excused = reading.out.size
  match @judge.predictor.memory.fewest_misses(query, @reaches, excused + 2) - excused {
    0 => :whole
    1 => :all_but_one_sensor
    else => :less
  }
}

// Lists the sensors in service that are outside their trusted ranges.
internal fn Model.sensors_out_of_range(self, reading: Masked) -> List<Size> {
  claim every at in result { not reading.out.has(at) }

  var outside = List<Size>()
  for at, each in @sensors {
    if not each.is_in_trusted_range(reading.values[at]) and not reading.out.has(at) {
      outside.push(at)
    }
  }

  outside
}

internal fn Model.check_size(self, reading: [F32]) fails WrongReadingSize {
  if reading.size != @sensors.size {
    fail WrongReadingSize { size: reading.size, sensor_count: @sensors.size }
  }
}
