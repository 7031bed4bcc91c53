// Predicts each sensor from the others, as a blend of some states. It says nothing about whether a
// reading is familiar or healthy.
part proofs/predictor

import parallel
import ./formula
import ./gauges { Gauges }
import ./masking
import ./memory { Memory, Query, Workspace }
import ./sensor { Sensor }
import ./vectors

// A sample is shared among threads in batches of this many rows.
const batch_size = 32

pub type Predictor {
  pub readonly sensors: List<Sensor>,
  pub readonly states: List<List<F32>>,
  // Their positions, in the order of their values.
  order: List<Int>,
  pub readonly gauges: Gauges,
  pub readonly memory: Memory,
}
  // The states are within the sensors' ranges, and what's kept in other forms is never out of date.
  claim every state in @states { sensor.is_in_trusted_ranges(state, @sensors) }
  claim identical(@gauges.sensors, @sensors)
  claim @memory.row_count == @states.size and @memory.sensor_count == @sensors.size
  claim every row, state in @states {
    every at, each in @sensors { identical(@memory.points[row][at], each.scale(state[at])) }
  }

// Some rows of the history, and for each the predictor's state that's equal to it, if there is one.
pub data Sample { rows: List<List<F32>>, own_states: List<Size?> }
  where rows.size == own_states.size

// Copies just the rows at these positions.
pub fn Sample.part(self, positions: [Int]) -> Sample {
  Sample { rows: positions.map(at => @rows[at]), own_states: positions.map(at => @own_states[at]) }
}

pub fn Predictor.new(take sensors: List<Sensor>, take states: List<List<F32>>) -> Predictor {
  proved require every state in states { sensor.is_in_trusted_ranges(state, sensors) }

  claim identical(result.states, old states) and identical(result.sensors, old sensors)

  points = states.map(state => List.filled_by(sensors.size, at => sensors[at].scale(state[at])))
  order = states.sorted_indexes((a, b) => a < b)
  Predictor { gauges: Gauges.new(sensors), memory: Memory.new(points), sensors, states, order }
}

// Takes new spreads and reaches for the sensors. Their units have to be as they were.
pub fn Predictor.recalibrate(edit self, take sensors: List<Sensor>) {
  proved require sensor.have_same_units(sensors, @sensors)

  @gauges = Gauges.new(sensors)
  @sensors = sensors
}

// Puts a reading in the memory's units, ready to be compared with the states.
pub fn Predictor.query(self, reading: [F32]) -> Query {
  claim if reading.size == @sensors.size { @is_query_of(result, reading) }
  claim result.ignored_row is none

  @memory.query(@gauges.state_of(reading))
}

pub fn Predictor.predict(self, query: Query, edit workspace: Workspace) -> List<F32> {
  claim result.size == @sensors.size
  claim if @memory.suits(query) and query.ignored_row is none and @memory.is_tame(query.values) {
    every sensor, each in @sensors {
      if @memory.skips_no_weight(query, old workspace, sensor) {
        identical(
          result[sensor],
          each.unscaled(
            formula.blend_at(@memory.points, query.values, sensor, @memory.sensor_count)
          ),
        )
      }
    }
  }

  var expected = List.filled(@sensors.size.round_up(vectors.lanes), F32(0))
  @memory.predict(query, edit workspace, edit expected)
  @gauges.unscale(edit expected)
  expected.truncate(@sensors.size)
  expected
}

pub fn Predictor.predict_without(
  self,
  aside: Size,
  take query: Query,
  edit workspace: Workspace,
) -> List<F32> {
  @memory.set_aside(aside, edit query)
  @predict(query, edit workspace)
}

// Copies these rows of a history.
pub fn Predictor.sample(self, rows: [List<F32>], numbers: [Size]) -> Sample {
  Sample {
    rows: parallel.map(numbers, row => rows[row]),
    own_states: parallel.map(numbers, row => @find_state(rows[row])),
  }
}

// Finds the first state that's equal to a row.
fn Predictor.find_state(self, row: List<F32>) -> Size? {
  next = try @order.get(@order.partition_point(at => @states[at] < row))
  if @states[next] == row { Size(next) } else { none }
}

// Predicts each row of a sample, from none of the sensors that are `out` or `aside`. A row isn't
// predicted from its own state, which would make the errors look smaller than a new reading's.
pub fn Predictor.predict_each(
  self,
  sample: Sample,
  out: [Size] = [],
  aside: Size? = none,
) -> List<List<F32>> {
  batches = parallel.filled_by(sample.rows.size.ceil_div(batch_size), batch => {
    var workspace = @memory.workspace()
    rows = sample.rows.chunk_up_to(batch, batch_size)
    own_states = sample.own_states.chunk_up_to(batch, batch_size)
    List.filled_by(rows.size, row => {
      var query = @memory.query(masking.blanked(@gauges.state_of(rows[row]), out), own_states[row])
      if aside is some(at) { @memory.set_aside(at, edit query) }
      @predict(query, edit workspace)
    })
  })

  batches.flatten()
}

pub spec fn Predictor.is_query_of(self, query: Query, reading: [F32]) -> Bool {
  reading.size == @sensors.size
    and @memory.suits(query)
    and gauges.is_state_of(query.values, @sensors, reading)
}

// What a sensor should read. proved.stet shows that its own reading has no part in this.
pub spec fn Predictor.expectation(self, reading: [F32], sensor: Int) -> F32 {
  each = @sensors.get(sensor) else return 0.0
  each.unscaled(formula.blend_at(@memory.points, @state(reading), sensor, @memory.sensor_count))
}

// A reading in the memory's units, padded to whole vectors.
spec fn Predictor.state(self, reading: [F32]) -> [F32] {
  claim gauges.is_state_of(result, @sensors, reading)

  range_list(0, (@sensors.size + vectors.lanes - 1) / vectors.lanes * vectors.lanes).map(at => {
    if @sensors.get(at) is some(each) { each.compared(vectors.item(reading, at)) } else { 0.0 }
  })
}

// Says that each value is that sensor's expectation, unless a row that mattered was skipped.
pub spec fn Predictor.are_expected(
  self,
  values: [F32],
  reading: [F32],
  workspace: Workspace,
) -> Bool {
  values.size == @sensors.size and every sensor, value in values {
    not @skips_no_weight(reading, workspace, sensor)
      or identical(value, @expectation(reading, sensor))
  }
}

pub spec fn Predictor.skips_no_weight(
  self,
  reading: [F32],
  workspace: Workspace,
  sensor: Int,
) -> Bool {
  @memory.skips_no_weight(@query(reading), workspace, sensor)
}
