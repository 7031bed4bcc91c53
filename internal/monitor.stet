// Follows one machine's readings in order, labels each, and gathers the labels into episodes.
import ./episodes { Episode, Journal }
import ./evidence { Evidence, Label, Thresholds }
import ./memory { Workspace }
import ./model { Model, WrongReadingSize }

pub type Monitor {
  pub readonly model: Model,
  pub readonly reading_count: Int = 0,
  workspace: Workspace,
  evidence: Evidence,
  journal: Journal,
}

pub data Verdict { label: Label, expected: List<F32> }

pub fn Monitor.new(take model: Model, thresholds: Thresholds = Thresholds {}) -> Monitor {
  workspace = model.workspace()
  evidence = Evidence.new(model.sensors.size, thresholds)
  Monitor { model, workspace, evidence, journal: Journal.new() }
}

// Takes the next reading. A value that's missing can be given as NaN.
pub fn Monitor.observe(edit self, reading: [F32]) -> Verdict fails WrongReadingSize {
  claim fails == (reading.size != @model.sensors.size)
  claim if fails { identical(self, old self) }
  claim identical(@model, old @model)
  claim if succeeds {
    (result.label == :unfamiliar) == not @model.is_familiar(reading)
  }

  // No label goes unreported.
  claim if succeeds and result.label != :healthy {
    @open_episodes()
      .any(episode => episode.label == result.label and episode.last == old @reading_count)
  }

  state = @model.state_of(reading)
  expected = @model.predict(state, edit @workspace)
  resemblance = @model.resemblance(reading, state)
  at = @reading_count
  @reading_count += 1

  // Far from the memory, a difference says nothing for or against the machine, so the evidence is
  // left as it is. But if only one sensor is far, the rest can still judge it and each other.
  if resemblance != :less {
    @evidence.add(@isolated_deviations(reading, state, expected))
    @journal.note_diagnosis(at, @evidence.diagnosis, @evidence.alarmed())
  }

  if resemblance != :whole {
    @journal.note_unfamiliar(at, @model.sensors_out_of_range(reading))
    return Verdict { label: :unfamiliar, expected }
  }

  @journal.note_familiar(at, @evidence.thresholds.persistence)
  Verdict { label: @evidence.diagnosis, expected }
}

// Returns the episodes that have ended since the last call, in the order that they ended.
pub fn Monitor.take_finished_episodes(edit self) -> List<Episode> { @journal.take_finished() }

// Returns the episodes that are still going on: at most one fault, and then at most one stretch of
// unfamiliar operation.
pub fn Monitor.open_episodes(self) -> List<Episode> { @journal.open() }

// A drifting sensor is in every other sensor's comparison, and pulls their expected values off too.
// So the one that's furthest off is set aside, and the others are judged without it. If it was the
// only fault they then look normal, and if the machine has changed they don't.
fn Monitor.isolated_deviations(
  edit self,
  reading: [F32],
  state: [F32?],
  expected: [F32],
) -> List<F64> {
  deviations = @deviations(reading, expected)
  var worst: Size? = none, largest = @evidence.thresholds.slack
  for at, deviation in deviations {
    if deviation > largest { (worst, largest) = (at, deviation) }
  }

  sensor = worst else return deviations
  if state[sensor] is none { return deviations }
  var others = copy state
  others[sensor] = none
  @deviations(reading, @model.predict(others, edit @workspace))
}

fn Monitor.deviations(self, reading: [F32], expected: [F32]) -> List<F64> {
  List.filled_by(reading.size, at => @model.sensors[at].deviation(reading[at], expected[at]))
}
