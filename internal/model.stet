// A memory of healthy states, with what's needed to compare a reading with it.
import ./memory { Memory, Workspace }
import ./sensor { Sensor }

pub type Model {
  pub readonly sensors: List<Sensor>,
  // The remembered rows, exactly as the history had them.
  pub readonly states: List<List<F32>>,
  memory: Memory,
}

pub data WrongReadingSize { size: Size, sensor_count: Size }

WrongReadingSize is Shown {
  fn text(self) -> Text {
    "the reading has {@size} values, and there are {@sensor_count} sensors"
  }
}

pub fn new(take sensors: List<Sensor>, take states: List<List<F32>>) -> Model {
  memory = Memory.new(states.size, sensors.size, (row, at) => sensors[at].scale(states[row][at]))
  Model { sensors, states, memory }
}

// Returns what each sensor should read, going by all the other sensors.
pub fn Model.expected(self, reading: [F32]) -> List<F32> fails WrongReadingSize {
  var workspace = @workspace()
  @predict(@state_of(reading), edit workspace)
}

internal fn Model.workspace(self) -> Workspace { @memory.workspace() }

// Puts a reading in the memory's units.
internal fn Model.state_of(self, reading: [F32]) -> List<F32?> {
  if reading.size != @sensors.size {
    fail WrongReadingSize { size: reading.size, sensor_count: @sensors.size }
  }

  List.filled_by(reading.size, at => @sensors[at].comparable(reading[at]))
}

internal fn Model.predict(
  self,
  state: [F32?],
  edit workspace: Workspace,
  ignored_row: Size? = none,
) -> List<F32> {
  var expected = List.filled(state.size, F32(0))
  @memory.predict(state, ignored_row, edit workspace, edit expected)
  for at, sensor in @sensors { expected[at] = sensor.unscale(expected[at]) }
  expected
}
