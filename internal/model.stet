// A memory of healthy states, with what's needed to compare a reading with it.
part proofs/model

import parallel
import ./conditions { Conditions }
import ./extents { Extents }
import ./formula
import ./gauges { Gauges }
import ./learning { Survey }
import ./memory { Memory, Query, Reaches, Workspace }
import ./sensor { Sensor }
import ./typical
import ./vectors
import ./ways { Ways }

// A state stands alone if its conditions are more than this many typical gaps from any other's. On
// simulated years, 4 let in more false faults, and 2.5 made more healthy readings unfamiliar.
const gaps_to_stand_alone = 3.0

pub type Model {
  pub readonly sensors: List<Sensor>,
  // The remembered rows, as the history had them, but with any blanks filled in.
  pub readonly states: List<List<F32>>,
  // Those of them that readings are compared with. That leaves out any that's odd, as a trip is,
  // or that was filled in, and so is partly a guess.
  internal readonly trusted: List<List<F32>>,
  // Their positions, in the order of their values.
  order: List<Int>,
  // The sensors that say how the machine is being run.
  pub readonly conditions: List<Size>,
  // How many of each sensor's values were missing from the history.
  pub readonly missing_counts: List<Size> = [],
  known_conditions: Conditions,
  // Familiar conditions are also within one of these.
  extents: Extents = Extents.empty(),
  internal readonly gauges: Gauges,
  internal readonly memory: Memory,
  // Each sensor's reach, in the memory's units.
  reaches: Reaches,
  internal ways: Ways,
  // For each sensor, those that are predicted much less well without it.
  internal dependents: List<List<Dependent>>,
  internal survey: Survey = Survey {},
}
  claim are_among(@trusted, @states)
  claim every state in @states { is_in_extremes(state, @sensors) }

  // The states are within the sensors' ranges, and what's kept in other forms is never out of date.
  claim every state in @trusted { is_in_ranges(state, @sensors) }
  claim identical(@gauges.sensors, @sensors)
  claim @memory.row_count == @trusted.size and @memory.sensor_count == @sensors.size
  claim every row, state in @trusted {
    every at, each in @sensors { identical(@memory.points[row][at], each.scale(state[at])) }
  }

  claim @reaches.values.size == @sensors.size
  claim every at, each in @sensors { identical(@reaches.values[at], each.scaled_reach()) }

internal spec fn is_in_ranges(row: [F32], sensors: [Sensor]) -> Bool {
  row.size == sensors.size
    and every at, each in sensors { each.trusted_low <= row[at] <= each.trusted_high }
}

internal spec fn is_in_extremes(row: [F32], sensors: [Sensor]) -> Bool {
  row.size == sensors.size and every at, each in sensors { each.low <= row[at] <= each.high }
}

internal spec fn are_among(states: [List<F32>], rows: [List<F32>]) -> Bool {
  every state in states {
    any row in rows { identical(state, row) }
  }
}

// Says that a trusted state is within reach of the reading on every sensor, if each reach is
// widened by this share of its sensor's trusted range.
pub spec fn Model.trusts_state_near(self, reading: [F32], margin: F64) -> Bool {
  @trusts_state_near_without(reading, margin, [])
}

// Says the same of just the sensors that aren't `out`.
pub spec fn Model.trusts_state_near_without(
  self,
  reading: [F32],
  margin: F64,
  out: [Size],
) -> Bool {
  reading.size == @sensors.size and any state in @trusted {
    every at, each in @sensors {
      out.has(at) or each.are_within_reach(state[at], reading[at], margin)
    }
  }
}

// These two say the same of any remembered state, trusted or not.
pub spec fn Model.has_state_near(self, reading: [F32], margin: F64) -> Bool {
  @has_state_near_without(reading, margin, [])
}

pub spec fn Model.has_state_near_without(self, reading: [F32], margin: F64, out: [Size]) -> Bool {
  reading.size == @sensors.size and any state in @states {
    every at, each in @sensors {
      out.has(at) or each.are_within_reach(state[at], reading[at], margin)
    }
  }
}

// A sensor whose spread is wider when some other one is set aside. `widenings` says how many times
// as wide, for each of the ways' spreads.
internal data Dependent { sensor: Size, widenings: List<F64> }

// How much of a reading is within reach of a single trusted state.
internal type Resemblance = whole | all_but_one_sensor | less

// A row of the history, and the trusted state that's equal to it if there is one.
internal type Sampled = (Size, Size?)

// How far each value of a reading is from what was expected, in its way of running's spreads.
// A sensor that's `out` is never off at all.
pub spec fn Model.deviations(self, reading: [F32], expected: [F32], out: [Size]) -> [F64] {
  spreads = @ways.spreads[@ways.way_of(reading)]
  range_list(0, @sensors.size).map(at => if out.has(at) {
    0.0
  } else {
    gauges.deviation_at(@sensors, spreads, reading, expected, at)
  })
}

pub data WrongReadingSize { size: Size, sensor_count: Size }

WrongReadingSize is Shown {
  fn text(self) -> Text {
    "the reading has {@size} values, and there are {@sensor_count} sensors"
  }
}

pub fn new(
  take sensors: List<Sensor>,
  take states: List<List<F32>>,
  conditions: [Size] = [],
) -> Model {
  proved require every state in states { is_in_ranges(state, sensors) }

  claim identical(result.trusted, old states) and identical(result.sensors, old sensors)

  points = states.map(state => List.filled_by(sensors.size, at => sensors[at].scale(state[at])))
  memory = Memory.new(points)
  known_conditions = Conditions.new(states.size, conditions, (row, at) => points[row][at])
  gauges = Gauges.new(sensors)
  reaches = Reaches.new(sensors.map(each => each.scaled_reach()))
  order = states.sorted_indexes((a, b) => a < b)
  ways = Ways.new(sensors, [])
  dependents = List.filled(sensors.size, List<Dependent>())
  Model {
    sensors,
    states,
    trusted: states,
    order,
    conditions,
    known_conditions,
    gauges,
    memory,
    reaches,
    ways,
    dependents,
  }
}

// Returns what each sensor should read, going by all the other sensors.
pub fn Model.expected(self, reading: [F32]) -> List<F32> fails WrongReadingSize {
  claim fails == (reading.size != @sensors.size)
  claim if succeeds { @are_expected(result, reading, @new_space()) }

  query = @query(reading)
  var workspace = @memory.workspace()
  proof state_is_tame(self, reading, query.values)
  @predict(query, edit workspace)
}

// What a sensor should read. proved.stet shows that its own reading has no part in this.
pub spec fn Model.expectation(self, reading: [F32], sensor: Int) -> F32 {
  each = @sensors.get(sensor) else return 0.0
  each.unscaled(formula.blend_at(@memory.points, @state(reading), sensor, @memory.sensor_count))
}

// A reading in the memory's units, padded to whole vectors.
spec fn Model.state(self, reading: [F32]) -> [F32] {
  claim gauges.is_state_of(result, @sensors, reading)

  range_list(0, (@sensors.size + vectors.lanes - 1) / vectors.lanes * vectors.lanes).map(at => {
    if @sensors.get(at) is some(each) { each.compared(vectors.item(reading, at)) } else { 0.0 }
  })
}

// Says that each value is that sensor's expectation, unless a row that mattered was skipped.
pub spec fn Model.are_expected(self, values: [F32], reading: [F32], workspace: Workspace) -> Bool {
  values.size == @sensors.size and every sensor, value in values {
    not @skips_no_weight(reading, workspace, sensor)
      or identical(value, @expectation(reading, sensor))
  }
}

pub spec fn Model.new_space(self) -> Workspace { @memory.workspace() }

pub spec fn Model.skips_no_weight(self, reading: [F32], workspace: Workspace, sensor: Int) -> Bool {
  @memory.skips_no_weight(@query_of(reading), workspace, sensor)
}

// Says whether the conditions are like some in the history, and a trusted state is within reach
// of the reading on every sensor. If not, the expected values are only those of the least distant
// states.
pub fn Model.is_familiar(self, reading: [F32]) -> Bool fails WrongReadingSize {
  claim fails == (reading.size != @sensors.size)
  claim if succeeds and result { @has_state_near(reading, 1e-5) }
  claim if succeeds and result { @trusts_state_near(reading, 1e-5) }
  claim if @conditions.is_empty() and @trusts_state_near(reading, -1e-5) { succeeds and result }

  @resemblance(reading, @query(reading)) == :whole
}

// Says that a reading's conditions are familiar, and that some state is within reach of it on all
// sensors but one. Alarms neither build nor clear in any other. This is for claims.
pub fn can_judge(known: Model, reading: [F32], out: [Size] = []) -> Bool {
  reading.size == known.sensors.size
    and known.resemblance(reading, known.query_of(reading), out) != :less
}

// This leaves out the sensors that are `out`, whose values have to be NaN.
internal fn Model.resemblance(self, reading: [F32], query: Query, out: [Size] = []) -> Resemblance {
  proved require @is_query_of(query, reading)

  claim if is_blank(reading, out) and result == :whole {
    @trusts_state_near_without(reading, 1e-5, out)
  }

  claim if is_blank(reading, out)
      and @conditions.is_empty()
      and @trusts_state_near_without(reading, -1e-5, out) {
    result == :whole
  }

  proof state_is_tame(self, reading, query.values)
  proof if is_blank(reading, out) { nearness_carries_over(self, reading, query.values, out) }
  if not @knows_conditions(reading, query, out) { return :less }
  match @memory.fewest_misses(query, @reaches, 2, out) {
    0 => :whole
    1 => :all_but_one_sensor
    else => :less
  }
}

internal fn Model.sensors_out_of_range(self, reading: [F32], out: [Size]) -> List<Size> {
  claim every at in result { not out.has(at) }

  var outside = List<Size>()
  for at, sensor in @sensors {
    if not sensor.is_in_trusted_range(reading[at]) and not out.has(at) { outside.push(at) }
  }

  outside
}

internal spec fn Model.is_query_of(self, query: Query, reading: [F32]) -> Bool {
  reading.size == @sensors.size
    and @memory.suits(query)
    and gauges.is_state_of(query.values, @sensors, reading)
}

spec fn is_blank(reading: [F32], out: [Size]) -> Bool {
  every at, value in reading { not out.has(at) or value.is_nan() }
}

// Returns a reading with no values for the sensors that are `out`, whatever its size.
internal fn blanked(take values: List<F32>, out: [Size]) -> List<F32> {
  claim result.size == (old values).size
  claim every at, value in result {
    identical(value, if out.has(at) { F32.nan() } else { (old values)[at] })
  }

  for at in out {
    if at < values.size { values[at] = F32.nan() }
  }

  values
}

// Puts a reading in the memory's units, ready to be compared with the states.
internal fn Model.query(self, reading: [F32]) -> Query {
  claim if succeeds { @is_query_of(result, reading) and result.ignored_row is none }
  claim if succeeds { identical(result, @query_of(reading)) }

  if reading.size != @sensors.size {
    fail WrongReadingSize { size: reading.size, sensor_count: @sensors.size }
  }

  @query_of(reading)
}

fn Model.query_of(self, reading: [F32]) -> Query { @memory.query(@gauges.state_of(reading)) }

internal fn Model.predict(self, query: Query, edit workspace: Workspace) -> List<F32> {
  claim result.size == @sensors.size
  claim if @memory.suits(query) and query.ignored_row is none and @memory.is_tame(query.values) {
    every sensor, each in @sensors {
      if @memory.skips_no_weight(query, old workspace, sensor) {
        identical(
          result[sensor],
          each.unscaled(
            formula.blend_at(@memory.points, query.values, sensor, @memory.sensor_count)
          ),
        )
      }
    }
  }

  var expected = List.filled(@sensors.size.round_up(vectors.lanes), F32(0))
  @memory.predict(query, edit workspace, edit expected)
  @gauges.unscale(edit expected)
  expected.truncate(@sensors.size)
  expected
}

internal fn Model.predict_without(
  self,
  aside: Size,
  take query: Query,
  edit workspace: Workspace,
) -> List<F32> {
  @memory.set_aside(aside, edit query)
  @predict(query, edit workspace)
}

// Finds how many spreads each value is from what was expected, and returns the most. A sensor
// that's `out` is never off at all.
internal fn Model.find_deviations(
  self,
  reading: [F32],
  query: Query,
  expected: [F32],
  way: Size,
  out: [Size],
  edit deviations: [F64],
) -> F64 {
  spec suits = @is_query_of(query, reading)
    and expected.size == reading.size
    and (old deviations).size == query.values.size

  claim every at in out { at < deviations.size and deviations[at] == 0.0 }
  claim if suits {
    every at, found in deviations {
      identical(
        found,
        if out.has(at) {
          0.0
        } else {
          gauges.deviation_at(@sensors, @ways.spreads[way], reading, expected, at)
        },
      )
    }
  }

  claim if suits {
    (every found in deviations { not (found > result) })
      and (result == 0.0 or any found in deviations { found == result })
  }

  largest = @gauges.deviations(@ways.spreads[way], reading, query.values, expected, edit deviations)
  if out.is_empty() { return largest }
  for at in out { deviations[at] = 0.0 }
  var most = 0.0
  for found in deviations {
    if found > most { most = found }
  }

  most
}

// How far off a sensor is when another is set aside, in the spreads that it has then.
internal fn Model.deviation_without(
  self,
  aside: Size,
  sensor: Size,
  reading: [F32],
  query: Query,
  way: Size,
  edit workspace: Workspace,
) -> F64 {
  expected = @predict_without(aside, query, edit workspace)[sensor]
  dependent = @dependents[aside].first_where(each => each.sensor == sensor)
  widening = dependent.map(each => each.widenings[way]) else 1.0
  (F64(reading[sensor]) - F64(expected)).abs() / @ways.spreads[way][sensor] / widening
}

// A blend can't go beyond the memory, so a record heat wave would look like a changed machine. So
// would a load that has only been seen in other weather.
fn Model.knows_conditions(self, reading: [F32], query: Query, out: [Size]) -> Bool {
  if @conditions.is_empty() { return true }
  if not @extents.hold(reading, out) { return false }
  @known_conditions.is_near(query.values, query.place.likely_row)
    or @known_conditions.has_near(query.values)
}

// Takes new spreads and reaches for the sensors. Their units have to be as they were.
internal fn Model.recalibrate(edit self, take sensors: List<Sensor>) {
  proved require sensor.have_same_units(sensors, @sensors)

  @gauges = Gauges.new(sensors)
  @reaches = Reaches.new(sensors.map(each => each.scaled_reach()))
  @sensors = sensors
}

internal fn Model.remember(edit self, take states: List<List<F32>>) {
  proved require are_among(@trusted, states)
  proved require every state in states { is_in_extremes(state, @sensors) }

  @states = states
}

internal fn Model.note_missing(edit self, take counts: List<Size>) { @missing_counts = counts }

// How far each sampled row's conditions are from the memory. A trusted state is measured from the
// others, as a new reading would be.
fn Model.condition_gaps(self, rows: [List<F32>], sample: [Sampled]) -> List<F32> {
  if @conditions.is_empty() { return List.filled(sample.size, 0.0) }
  parallel.map(sample, ((row, own_state)) => {
    @known_conditions.least_gap(@gauges.state_of(rows[row]), own_state)
  })
}

internal fn Model.typical_gap(self, rows: [List<F32>], sample: [Sampled]) -> F64 {
  typical.size_of(@condition_gaps(rows, sample).map(gap => F64(gap)))
}

// Lets the conditions be as far from the memory as those of the rows in a sample of the history
// are. But a trusted state is familiar anyway, so one that stands alone has no say: its gap would
// make all that's around it familiar.
internal fn Model.widen_condition_reach(
  edit self,
  rows: [List<F32>],
  sample: [Sampled],
  typical_gap: F64,
) {
  gaps = @condition_gaps(rows, sample)
  lonely_gap = gaps_to_stand_alone * typical_gap
  for at, (_, own_state) in sample {
    if own_state is none or F64(gaps[at]) <= lonely_gap { @known_conditions.widen_reach(gaps[at]) }
  }
}

// States are in separate groups if some conditions between them are out of reach of both, so the
// reach has to be settled first.
internal fn Model.find_extents(edit self, rows: [List<F32>], sample: [Sampled]) {
  if @conditions.is_empty() { return }
  widest_gap = 2.0 * F64(@known_conditions.reach)
  others = parallel.map(sample, ((row, _)) => @conditions.map(at => rows[row][at]))
  @extents = Extents.new(@sensors, @conditions, widest_gap, @trusted, others)
}

// Pairs each row of a sample with the first trusted state that's equal to it, if there is one.
internal fn Model.with_own_states(self, rows: [List<F32>], sample: [Size]) -> List<Sampled> {
  parallel.map(sample, row => {
    next = @order.get(@order.partition_point(at => @trusted[at] < rows[row]))
    (
      row,
      if next is some(state) and @trusted[state] == rows[row] { some(Size(state)) } else { none },
    )
  })
}
