// Follows one machine's readings in order, labels each, and gathers the labels into episodes.
import ./episodes { Episode, Journal, lists }
import ./evidence { Evidence, Label, Tally, Thresholds }
import ./judging { Judge, is_furthest }
import ./masking { Masked }
import ./memory { Workspace }
import ./model { Model, WrongReadingSize }
import ./outage
import ./predictor
import ./vectors

pub type Monitor {
  pub readonly model: Model,
  pub readonly reading_count: Int = 0,
  // The sensors that the caller has taken out of service, in order.
  pub readonly out_of_service: List<Size> = [],
  // While any are, this takes the place of the model's own judge.
  reduced: Judge? = none,
  workspace: Workspace,
  // Room for how far each sensor is from its expected value, padded to whole vectors.
  deviations: List<F64>,
  evidence: Evidence,
  journal: Journal,
}
  claim @evidence.levels.size == @model.sensors.size
  claim @deviations.size
    == (@model.sensors.size + vectors.lanes - 1) / vectors.lanes * vectors.lanes

  claim @journal.ends_by(@reading_count - 1)

  // A fault is open just while there's a diagnosis.
  claim @evidence.diagnosis == (@journal.fault?.label else :healthy)

  // With no sensor out of service, everything goes by the model itself.
  claim (@reduced is none) == @out_of_service.is_empty()
  claim if @reduced is some(reduced) { reduced.predictor.sensors.size == @model.sensors.size }

  // The sensors that are out are in order, and nothing is held against them.
  claim masking.are_in_order(@out_of_service, @model.sensors.size)
  claim every sensor in @out_of_service {
    @evidence.levels[sensor] == 0.0
      and @evidence.tallies[sensor].count == 0
      and not @evidence.alarmed.has(sensor)
  }

  claim @out_of_service.is_empty() or @model.sensors.size - @out_of_service.size >= 2

pub data Verdict { label: Label, expected: List<F32> }

pub type ServiceError = unknown_sensor(Int) | too_few_in_service

ServiceError is Shown {
  fn text(self) -> Text {
    match self {
      :unknown_sensor(sensor) => "the model has no sensor {sensor}"
      :too_few_in_service => "a sensor is predicted from the others, so two have to stay in service"
    }
  }
}

pub fn Monitor.new(take model: Model, thresholds: Thresholds = Thresholds {}) -> Monitor {
  claim result.is_settled() and identical(result.model, old model)
  claim identical(result.thresholds(), thresholds) and result.out_of_service.is_empty()

  workspace = model.judge.predictor.memory.workspace()
  deviations = List.filled(model.sensors.size.round_up(vectors.lanes), 0.0)
  evidence = Evidence.new(model.sensors.size, thresholds)
  Monitor { model, workspace, deviations, evidence, journal: Journal.new() }
}

// Takes the next reading. A value that's missing can be given as NaN, and one from a sensor that's
// out of service can be anything.
pub fn Monitor.observe(edit self, reading: [F32]) -> Verdict fails WrongReadingSize {
  spec before = (old self).levels()

  claim fails == (reading.size != @model.sensors.size)
  claim if fails { identical(self, old self) }
  claim identical(@model, old @model) and identical(working(self), working(old self))
  claim @out_of_service == old @out_of_service
  claim if succeeds and @out_of_service.is_empty() {
    (result.label == :unfamiliar) == not @model.is_familiar(reading)
  }

  // A reading that's far from every trusted state is unfamiliar. proved.stet has SPEC.md's rule,
  // which follows from this.
  claim if succeeds and not @model.trusts_state_near_without(reading, 1e-5, @out_of_service) {
    result.label == :unfamiliar
  }

  // Sensors that are out of service don't make one unfamiliar, and aren't added to an episode.
  claim if succeeds
      and @model.conditions.is_empty()
      and @model.trusts_state_near_without(reading, -1e-5, @out_of_service) {
    result.label != :unfamiliar
  }

  claim every sensor in @out_of_service {
    (not lists(@journal.fault, sensor) or lists(old @journal.fault, sensor))
      and (not lists(@journal.unfamiliar, sensor) or lists(old @journal.unfamiliar, sensor))
  }

  // Their values have no part in the verdict, or in what the monitor is left with.
  claim if succeeds {
    identical((result, self), outcome(old self, masking.blanked(reading, @out_of_service)))
  }

  // What came before has no part in the expected values.
  claim if succeeds {
    working(self).predictor.are_expected(result.expected, @seen(reading), (old self).space())
  }

  // No label goes unreported.
  claim if succeeds and result.label != :healthy {
    @open_episodes()
      .any(episode => episode.label == result.label and episode.last == old @reading_count)
  }

  // Nor is one forgotten, until its episode has been handed over.
  claim if succeeds and result.label != :healthy { @has_reported(old @reading_count, result.label) }
  claim every at: Int {
    every label: Label {
      if (old self).has_reported(at, label) { @has_reported(at, label) }
    }
  }

  // What a reading does to the evidence. proved.stet follows that through a run of readings.
  claim identical(@thresholds(), (old self).thresholds())
  claim if succeeds { result.label == :unfamiliar or result.label == @diagnosis() }
  claim if succeeds {
    every at, level in @levels() {
      (result.label == :unfamiliar and identical(level, before[at]))
        or is_weighed(
          before[at],
          level,
          at,
          deviations_in(self, reading, result.expected),
          @thresholds(),
        )
    }
  }

  claim if succeeds { result.label == :unfamiliar or can_judge(self, reading) }

  claim if succeeds {
    every at, tally in tallies(self) {
      if can_judge(self, reading) {
        is_tallied(
          tallies(old self)[at],
          tally,
          at,
          deviations_in(self, reading, result.expected),
          @thresholds(),
        )
      } else {
        tally == tallies(old self)[at]
      }
    }
  }

  claim if succeeds
      and (old self).diagnosis() == :healthy
      and (every level in @levels() { level < F64(@thresholds().persistence) })
      and (every tally in tallies(self) { tally.count < @thresholds().persistence }) {
    @diagnosis() == :healthy
  }

  @model.check_size(reading)
  @take_in(masking.blanked(reading, @out_of_service))
}

fn Monitor.take_in(edit self, values: [F32]) -> Verdict {
  proved require values.size == @model.sensors.size, masking.are_hidden(values, @out_of_service)

  reading = Masked.new(values, @out_of_service)
  judge = in_use(@reduced, @model)
  query = judge.predictor.query(values)
  proof predictor.state_is_tame(judge.predictor, values, query.values)
  expected = judge.predictor.predict(query, edit @workspace)

  // What's familiar is for the model to say. Any other judge counts in other units, so its query
  // won't do.
  resemblance = if @reduced is none {
    @model.resemblance(reading, query)
  } else {
    @model.resemblance(reading, @model.judge.predictor.query(values))
  }

  at = @reading_count
  @reading_count += 1

  // Far from the memory, a difference says nothing for or against the machine, so the evidence is
  // left as it is. But if only one sensor is far, the rest can still judge it and each other.
  if resemblance != :less {
    slack = @evidence.thresholds.slack
    judge.isolate_deviations(slack, reading, query, expected, edit @workspace, edit @deviations)
    prove every sensor in @out_of_service { @deviations[sensor] - slack <= 0.0 }

    @evidence.add(@deviations[..values.size])
    @journal.note_diagnosis(at, @evidence.diagnosis, @evidence.alarmed)
  }

  if resemblance != :whole {
    @journal.note_unfamiliar(at, @model.sensors_out_of_range(reading))
    return Verdict { label: :unfamiliar, expected }
  }

  @journal.note_familiar(at, @evidence.thresholds.persistence)
  Verdict { label: @evidence.diagnosis, expected }
}

// This takes the two fields, and not the monitor, so that the others can change while it's in use.
fn in_use(reduced: Judge?, whole: Model) -> read Judge { reduced else whole.judge }

// This is for claims, which can't call a function that edits its argument.
fn outcome(take watcher: Monitor, values: [F32]) -> (Verdict, Monitor) {
  proved require values.size == watcher.model.sensors.size
  proved require masking.are_hidden(values, watcher.out_of_service)

  verdict = watcher.take_in(values)
  (verdict, watcher)
}

// Stops watching a sensor that's known to be bad, and drops all that was held against it. Its value
// is ignored until it's put back, and it still gets an expected value.
pub fn Monitor.take_out(edit self, sensor: Int) fails ServiceError {
  spec was_out = any at in old @out_of_service { at == sensor }

  claim succeeds
    == (was_out
      or (0 <= sensor < @model.sensors.size
        and @model.sensors.size - (old @out_of_service).size > 2))
  claim if fails or was_out { identical(self, old self) }
  claim identical(@model, old @model) and identical(@thresholds(), (old self).thresholds())
  claim if succeeds {
    every at: Size {
      @out_of_service.has(at) == (at == sensor or (old @out_of_service).has(at))
    }
  }

  // What's held against the others is kept.
  claim every at, level in @levels() {
    at == sensor
      or (identical(level, (old self).levels()[at])
        and tallies(self)[at] == tallies(old self)[at]
        and @evidence.alarmed.has(at) == (old @evidence.alarmed).has(at))
  }

  // The open fault finishes, just as it was, if no alarm is left. No other episode is touched.
  claim @reading_count == old @reading_count and @journal.unfamiliar == old @journal.unfamiliar
  claim if @evidence.alarmed.is_empty() and (old self).open_fault() is some(fault) {
    @open_fault() is none and @journal.finished == old @journal.finished + [fault]
  } else {
    @open_fault() == (old self).open_fault() and @journal.finished == old @journal.finished
  }

  if not (0 <= sensor < @model.sensors.size) { fail :unknown_sensor(sensor) }
  if @out_of_service.has(sensor) { return }
  if @model.sensors.size - @out_of_service.size <= 2 { fail :too_few_in_service }

  @out_of_service.insert(@out_of_service.partition_point(other => other < sensor), sensor)
  @reduced = outage.reduce(@model, @out_of_service)
  @evidence.clear(sensor)
  if @evidence.diagnosis == :healthy { @journal.end_fault() }
}

// Watches a sensor again, with nothing held against it.
pub fn Monitor.put_back(edit self, sensor: Int) fails ServiceError {
  claim succeeds == (0 <= sensor < @model.sensors.size)
  claim if every at in old @out_of_service { at != sensor } { identical(self, old self) }
  claim every at: Size {
    @out_of_service.has(at) == (at != sensor and (old @out_of_service).has(at))
  }

  claim identical(@model, old @model) and @reading_count == old @reading_count
  claim identical(@evidence, old @evidence) and identical(@journal, old @journal)

  if not (0 <= sensor < @model.sensors.size) { fail :unknown_sensor(sensor) }
  if not @out_of_service.has(sensor) { return }

  @out_of_service.retain(other => other != sensor)
  @reduced = outage.reduce(@model, @out_of_service)
}

// Returns each sensor's spread as it now stands, or none for one that's out of service.
pub fn Monitor.spreads(self) -> List<F64?> {
  claim result.size == @model.sensors.size
  claim every at, spread in result {
    (spread is none) == @out_of_service.has(at)
      and if @out_of_service.is_empty() { identical(spread, some(@model.sensors[at].spread)) }
  }

  known = in_use(@reduced, @model).predictor
  List.filled_by(known.sensors.size, at => {
    if @out_of_service.has(at) { none } else { some(known.sensors[at].spread) }
  })
}

// Returns the episodes that have ended since the last call, in the order that they ended.
pub fn Monitor.take_finished_episodes(edit self) -> List<Episode> {
  claim every at: Int {
    every label: Label {
      if (old self).has_reported(at, label) {
        @has_reported(at, label) or any episode in result { episode.covers(at, label) }
      }
    }
  }

  // Asking for episodes, however often, has no effect on what's found later.
  claim identical(@model, old @model) and @reading_count == old @reading_count
  claim identical(@evidence, old @evidence) and identical(@space(), (old self).space())
  claim @out_of_service == old @out_of_service and identical(@reduced, old @reduced)
  claim identical(@journal.fault, old @journal.fault)
  claim identical(@journal.unfamiliar, old @journal.unfamiliar)

  // Each is handed over once, as it was.
  claim identical(result, old @journal.finished) and @journal.finished.is_empty()

  @journal.take_finished()
}

// Returns the episodes that are still going on: at most one fault, and then at most one stretch of
// unfamiliar operation.
pub fn Monitor.open_episodes(self) -> List<Episode> { @journal.open() }

// What predicts the sensors and has their spreads, as things stand.
pub spec fn working(watcher: Monitor) -> Judge { in_use(watcher.reduced, watcher.model) }

// A reading without the values of the sensors that are out of service.
pub spec fn Monitor.seen(self, reading: [F32]) -> [F32] {
  masking.blanked(reading, @out_of_service)
}

// How far each value of a reading is from what was expected, in the spreads that it's judged by.
pub spec fn deviations_in(watcher: Monitor, reading: [F32], expected: [F32]) -> [F64] {
  working(watcher).deviations(watcher.seen(reading), expected, watcher.out_of_service)
}

// Says that a reading's conditions are familiar, and that some trusted state is within reach of it
// on all sensors in service but one. Alarms neither build nor clear in any other. This is for
// claims.
pub fn can_judge(watcher: Monitor, reading: [F32]) -> Bool {
  if reading.size != watcher.model.sensors.size { return false }
  values = masking.blanked(reading, watcher.out_of_service)
  masked = Masked.new(values, watcher.out_of_service)
  watcher.model.resemblance(masked, watcher.model.judge.predictor.query(values)) != :less
}

pub spec fn Monitor.thresholds(self) -> Thresholds { @evidence.thresholds }

// How much each sensor's differences have added up to.
pub spec fn Monitor.levels(self) -> [F64] { @evidence.levels }

pub spec fn tallies(watcher: Monitor) -> [Tally] { watcher.evidence.tallies }

pub spec fn Monitor.diagnosis(self) -> Label { @evidence.diagnosis }

pub spec fn Monitor.space(self) -> Workspace { @workspace }

// Says that a reading is in an episode with this label, which is open or not yet handed over.
pub spec fn Monitor.has_reported(self, at: Int, label: Label) -> Bool { @journal.covers(at, label) }

pub spec fn Monitor.open_fault(self) -> Episode? { @journal.fault }

// Says that nothing is held against any sensor, as in a new monitor.
pub spec fn Monitor.is_settled(self) -> Bool {
  (every level in @evidence.levels { level == 0.0 })
    and every tally in @evidence.tallies { tally.count == 0 }
}

// Says that a sensor is judged by this deviation. Otherwise another sensor is set aside, and this
// one's deviation is found again without it.
spec fn is_as_given(deviations: [F64], sensor: Int, slack: F64) -> Bool {
  is_furthest(deviations, sensor) or every found in deviations { found <= slack }
}

// Says what a reading with these deviations can do to one sensor's level.
pub spec fn is_weighed(
  before: F64,
  after: F64,
  sensor: Int,
  deviations: [F64],
  thresholds: Thresholds,
) -> Bool {
  full = F64(thresholds.persistence)
  0 <= sensor < deviations.size
    and after <= before + 1.0
    and (not is_as_given(deviations, sensor, thresholds.slack)
      or evidence.is_step(before, after, deviations[sensor] - thresholds.slack, full))
}

// Says what a reading with these deviations can do to one sensor's tally.
pub spec fn is_tallied(
  before: Tally,
  after: Tally,
  sensor: Int,
  deviations: [F64],
  thresholds: Thresholds,
) -> Bool {
  Thresholds { slack, persistence } = thresholds
  0 <= sensor < deviations.size
    and if is_as_given(deviations, sensor, slack) {
      evidence.is_counted(before, after, not (deviations[sensor] - slack < 5.0), persistence)
    } else {
      evidence.is_counted(before, after, true, persistence)
        or evidence.is_counted(before, after, false, persistence)
    }
}

// A settled monitor accuses nothing, and a sensor with a full level or a full tally is accused.
pub proof fn diagnosis_follows_levels(watcher: Monitor) {
  claim if watcher.is_settled() { watcher.diagnosis() == :healthy }
  claim (watcher.open_fault() is none) == (watcher.diagnosis() == :healthy)
  claim every at, level in watcher.levels() {
    0.0 <= level <= F64(watcher.thresholds().persistence)
      and (level < F64(watcher.thresholds().persistence)
        or watcher.diagnosis() == :wider_change
        or (watcher.diagnosis() is :suspect_sensor(sensor) and sensor == at))
  }

  claim every at, tally in tallies(watcher) {
    tally.readings_left <= watcher.thresholds().persistence
      and (tally.count < watcher.thresholds().persistence
        or watcher.diagnosis() == :wider_change
        or (watcher.diagnosis() is :suspect_sensor(sensor) and sensor == at))
  }

  if watcher.evidence.alarmed.first() is some(sensor) {
    prove watcher.levels()[sensor] > 0.0 or tallies(watcher)[sensor].count > 0
  }
}
