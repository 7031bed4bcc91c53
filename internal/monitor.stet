// Follows one machine's readings in order, labels each, and gathers the labels into episodes.
import ./episodes { Episode, Journal }
import ./evidence { Evidence, Label, Thresholds }
import ./memory { Probe, Workspace }
import ./model { Model, WrongReadingSize }
import ./vectors

pub type Monitor {
  pub readonly model: Model,
  pub readonly reading_count: Int = 0,
  workspace: Workspace,
  // Room for how far each sensor is from its expected value, padded to whole vectors.
  deviations: List<F64>,
  evidence: Evidence,
  journal: Journal,
}

pub data Verdict { label: Label, expected: List<F32> }

pub fn Monitor.new(take model: Model, thresholds: Thresholds = Thresholds {}) -> Monitor {
  workspace = model.memory.workspace()
  deviations = List.filled(model.sensors.size.round_up(vectors.lanes), 0.0)
  evidence = Evidence.new(model.sensors.size, thresholds)
  Monitor { model, workspace, deviations, evidence, journal: Journal.new() }
}

// Takes the next reading. A value that's missing can be given as NaN.
pub fn Monitor.observe(edit self, reading: [F32]) -> Verdict fails WrongReadingSize {
  claim fails == (reading.size != @model.sensors.size)
  claim if fails { identical(self, old self) }
  claim identical(@model, old @model)
  claim if succeeds {
    (result.label == :unfamiliar) == not @model.is_familiar(reading)
  }

  // A reading that's far from every remembered state is unfamiliar, and so never healthy.
  claim if succeeds and not @model.has_state_near(reading, 1e-5) { result.label == :unfamiliar }

  // No label goes unreported.
  claim if succeeds and result.label != :healthy {
    @open_episodes()
      .any(episode => episode.label == result.label and episode.last == old @reading_count)
  }

  probe = @model.probe(reading)
  expected = @model.predict(probe, edit @workspace)
  resemblance = @model.resemblance(reading, probe)
  at = @reading_count
  @reading_count += 1

  // Far from the memory, a difference says nothing for or against the machine, so the evidence is
  // left as it is. But if only one sensor is far, the rest can still judge it and each other.
  if resemblance != :less {
    @isolate_deviations(reading, probe, expected)
    @evidence.add(@deviations[..reading.size])
    @journal.note_diagnosis(at, @evidence.diagnosis, @evidence.alarmed)
  }

  if resemblance != :whole {
    @journal.note_unfamiliar(at, @model.sensors_out_of_range(reading))
    return Verdict { label: :unfamiliar, expected }
  }

  @journal.note_familiar(at, @evidence.thresholds.persistence)
  Verdict { label: @evidence.diagnosis, expected }
}

// Returns the episodes that have ended since the last call, in the order that they ended.
pub fn Monitor.take_finished_episodes(edit self) -> List<Episode> { @journal.take_finished() }

// Returns the episodes that are still going on: at most one fault, and then at most one stretch of
// unfamiliar operation.
pub fn Monitor.open_episodes(self) -> List<Episode> { @journal.open() }

// A drifting sensor is in every other sensor's comparison, and pulls their expected values off too.
// So the one that's furthest off is set aside, and the others are judged without it. If it was the
// only fault they then look normal, and if the machine has changed they don't.
fn Monitor.isolate_deviations(edit self, reading: [F32], take probe: Probe, expected: [F32]) {
  largest = @model.gauges.deviations(reading, probe.values, expected, edit @deviations)
  if largest <= @evidence.thresholds.slack { return }
  worst = @deviations.find(largest) else panic("the largest deviation is some sensor's")
  if probe.values[worst].is_nan() { return }
  @model.memory.set_aside(worst, edit probe)
  without_worst = @model.predict(probe, edit @workspace)
  _ = @model.gauges.deviations(reading, probe.values, without_worst, edit @deviations)

  // Its own expected value never depended on it, so it's as far off as it was.
  @deviations[worst] = largest
}
