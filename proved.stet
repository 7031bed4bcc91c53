// Laws about the public calls. Each function makes the calls as a caller would, and its claims say
// what comes of that. Nothing calls them, and `stet prove` proves them.
import ./internal/judging { is_furthest }
import ./internal/model { Model, judge_of }
import ./internal/monitor { Monitor, Verdict, deviations_in, tallies, working }
import ./internal/predictor

// A reading that's far from all remembered states is labeled unfamiliar, and so is never declared
// healthy. Far is out of reach on some sensor in service, with a margin for rounding.
pub fn far_reading_is_unfamiliar(edit watcher: Monitor, reading: [F32]) -> Verdict {
  claim if succeeds
      and not watcher.model.has_state_near_without(reading, 1e-5, watcher.out_of_service) {
    result.label == :unfamiliar
  }

  watcher.observe(reading)
}

// A model says the same.
pub fn familiar_reading_is_near(known: Model, reading: [F32]) -> Bool {
  claim if succeeds and result { known.has_state_near_without(reading, 1e-5, []) }

  known.is_familiar(reading)
}

// Two readings that differ only in one sensor get the same bits as its expected value, one from the
// model and one from a monitor with any past and no sensor out. With five sensors or more, rows may
// be skipped, and then this holds as long as none that was skipped had any weight.
pub fn own_reading_is_ignored(edit watcher: Monitor, a: [F32], b: [F32], own: Size) -> (F32, F32) {
  require a.size == b.size, own < a.size

  spec known = old watcher.model
  spec is_same_elsewhere = (old watcher).out_of_service.is_empty()
    and every at, value in a { at == own or identical(value, b[at]) }

  claim if succeeds and is_same_elsewhere and a.size < 5 { identical(result.0, result.1) }
  claim if succeeds
      and is_same_elsewhere
      and known.skips_no_weight(a, known.new_space(), own)
      and known.skips_no_weight(b, (old watcher).space(), own) {
    identical(result.0, result.1)
  }

  // With no sensor out, the monitor gives the reading to its model as it is.
  prove if is_same_elsewhere {
    identical(watcher.seen(b), b) and identical(working(watcher), judge_of(known))
  }

  proof if is_same_elsewhere {
    predictor.expectation_ignores_own(judge_of(watcher.model).predictor, a, b, own)
  }

  first = watcher.model.expected(a)[own]
  (first, watcher.observe(b).expected[own])
}

// The same goes for two copies of a monitor, whichever sensors are out of service.
pub fn own_reading_is_ignored_with_some_out(
  watcher: Monitor,
  a: [F32],
  b: [F32],
  own: Size,
) -> (F32, F32) {
  require a.size == b.size, own < a.size

  spec known = working(watcher).predictor
  spec is_same_elsewhere = every at, value in a { at == own or identical(value, b[at]) }

  claim if succeeds and is_same_elsewhere and a.size < 5 { identical(result.0, result.1) }
  claim if succeeds
      and is_same_elsewhere
      and known.skips_no_weight(watcher.seen(a), watcher.space(), own)
      and known.skips_no_weight(watcher.seen(b), watcher.space(), own) {
    identical(result.0, result.1)
  }

  proof if is_same_elsewhere {
    predictor.expectation_ignores_own(known, watcher.seen(a), watcher.seen(b), own)
  }

  var first = copy watcher, second = copy watcher
  (first.observe(a).expected[own], second.observe(b).expected[own])
}

// Two readings that differ only in sensors that are out of service get the same verdict to the last
// bit, and leave two copies of a monitor the same in every way. So nothing later can differ either.
pub fn out_values_are_ignored(
  edit first: Monitor,
  edit second: Monitor,
  a: [F32],
  b: [F32],
) -> (Verdict, Verdict) {
  require a.size == b.size

  claim if succeeds
      and identical(old first, old second)
      and every at, value in a { first.out_of_service.has(at) or identical(value, b[at]) } {
    identical(result.0, result.1) and identical(first, second)
  }

  prove if every at, value in a { first.out_of_service.has(at) or identical(value, b[at]) } {
    identical(first.seen(a), first.seen(b))
  }

  (first.observe(a), second.observe(b))
}

// A sensor that's the furthest off, and a spread or more beyond the slack, is reported within
// `persistence` familiar readings, whatever came before them. By then it's the suspect, or part of
// a wider change.
pub fn lasting_difference(
  edit watcher: Monitor,
  readings: [List<F32>],
  sensor: Size,
) -> List<Verdict> {
  spec start = old watcher
  spec persistence = (old watcher).thresholds().persistence

  claim if succeeds { result.size == readings.size }
  claim if succeeds
      and readings.size >= persistence
      and every at, verdict in result { stands_out(start, readings[at], verdict, sensor) } {
    result[result.size - 1].label == :suspect_sensor(sensor)
      or result[result.size - 1].label == :wider_change
  }

  var verdicts = List<Verdict>()
  for count, reading in readings {
    // The sensor's level has risen by 1 with each reading, until it's full.
    invariant verdicts.size == count and is_same_watch(watcher, start)
    invariant if count > 0
        and every at, verdict in verdicts { stands_out(start, readings[at], verdict, sensor) } {
      sensor < watcher.levels().size
        and watcher.levels()[sensor] >= F64(min(count, persistence))
        and verdicts[count - 1].label == watcher.diagnosis()
    }

    spec before = watcher
    verdicts.push(watcher.observe(reading))
    proof if every at, each in verdicts { stands_out(start, readings[at], each, sensor) } {
      monitor.diagnosis_follows_levels(before)
      (was, now) = (before.levels()[sensor], watcher.levels()[sensor])
      prove was >= F64(min(count, persistence))
      prove now >= was + 1.0 or now == F64(persistence)
      rises(was, now, count, persistence)
    }
  }

  proof monitor.diagnosis_follows_levels(watcher)
  verdicts
}

// A sensor that's far off in `persistence` readings, with never `persistence` others in a row
// between them or since, is reported, whatever came before them and whatever the others hold. A
// reading that can't be judged is skipped, and has no verdict here.
pub fn recurring_difference(
  edit watcher: Monitor,
  readings: [List<F32>],
  sensor: Size,
) -> List<Verdict?> {
  spec start = old watcher
  spec persistence = (old watcher).thresholds().persistence

  claim if succeeds { result.size == readings.size }
  claim if succeeds and far_run(start, readings, result, sensor).count >= persistence {
    watcher.open_fault() is some(fault)
      and (fault.label == :suspect_sensor(sensor) or fault.label == :wider_change)
  }

  var verdicts = List<Verdict?>()
  for count, reading in readings {
    invariant verdicts.size == count and is_same_watch(watcher, start)
    invariant has_counted(watcher, sensor, far_run(start, readings, verdicts, sensor))

    verdict = watcher.observe(reading)
    verdicts.push(if monitor.can_judge(watcher, reading) { some(verdict) } else { none })
  }

  verdicts
}

// A settled monitor accuses nothing until `persistence` readings have had some sensor beyond the
// slack, however far beyond it they were.
pub fn few_odd_readings(edit watcher: Monitor, readings: [List<F32>]) -> List<Verdict> {
  spec start = old watcher
  spec persistence = (old watcher).thresholds().persistence

  claim if succeeds { result.size == readings.size }
  claim if succeeds and start.is_settled() and odd_count(start, readings, result) < persistence {
    watcher.open_fault() is none
      and every verdict in result { verdict.label == :healthy or verdict.label == :unfamiliar }
  }

  proof monitor.diagnosis_follows_levels(watcher)
  var verdicts = List<Verdict>()
  for count, reading in readings {
    invariant verdicts.size == count and is_same_watch(watcher, start)
    invariant if start.is_settled() and odd_count(start, readings, verdicts) < persistence {
      watcher.open_fault() is none
        and (every level in watcher.levels() { level <= F64(odd_count(start, readings, verdicts)) })
        and every verdict in verdicts { verdict.label == :healthy or verdict.label == :unfamiliar }
    }

    invariant if start.is_settled() and odd_count(start, readings, verdicts) < persistence {
      every tally in tallies(watcher) { tally.count <= odd_count(start, readings, verdicts) }
    }

    spec (before, earlier) = (watcher, verdicts)
    verdicts.push(watcher.observe(reading))
    prove identical(verdicts[..count], earlier)
    spec (was, now) = (odd_count(start, readings, earlier), odd_count(start, readings, verdicts))
    proof if start.is_settled() and now < persistence {
      deviations = deviations_in(start, reading, verdicts[count].expected)
      slack = start.thresholds().slack
      prove now == was + if (every found in deviations { found <= slack }) { 0 } else { 1 }
      counts_exactly(was)
      prove F64(was) <= F64(now) < F64(persistence)
      prove every at, level in watcher.levels() { level <= F64(now) } by {
        prove before.levels()[at] <= F64(was)
        prove before.levels()[at] + 1.0 <= F64(was) + 1.0
        prove if now == was { deviations[at] - slack <= 0.0 }
      }

      prove every at, tally in tallies(watcher) { tally.count <= now } by {
        prove tallies(before)[at].count <= was
        prove if now == was { deviations[at] - slack <= 0.0 }
      }

      monitor.diagnosis_follows_levels(before)
      monitor.diagnosis_follows_levels(watcher)
    }
  }

  proof monitor.diagnosis_follows_levels(watcher)
  verdicts
}

// Any monitor is settled and healthy again after `persistence` familiar readings in which every
// sensor is a spread or more inside the slack.
pub fn recovery(edit watcher: Monitor, readings: [List<F32>]) -> List<Verdict> {
  spec start = old watcher
  spec persistence = (old watcher).thresholds().persistence

  claim if succeeds { result.size == readings.size }
  claim if succeeds
      and readings.size >= persistence
      and every at, verdict in result { is_calm(start, readings[at], verdict) } {
    watcher.is_settled()
      and watcher.open_fault() is none
      and result[result.size - 1].label == :healthy
  }

  proof monitor.diagnosis_follows_levels(watcher)
  var verdicts = List<Verdict>()
  for count, reading in readings {
    invariant verdicts.size == count and is_same_watch(watcher, start)
    invariant if every at, verdict in verdicts { is_calm(start, readings[at], verdict) } {
      (every level in watcher.levels() { level <= F64(max(persistence - count, 0)) })
        and (every tally in tallies(watcher) {
          tally.readings_left <= max(persistence - count, 0)
            and (count < persistence or tally.count == 0)
        })
        and (count == 0 or verdicts[count - 1].label == watcher.diagnosis())
    }

    spec (before, earlier) = (watcher, verdicts)
    verdicts.push(watcher.observe(reading))
    spec verdict = verdicts[count]
    proof if every at, each in verdicts { is_calm(start, readings[at], each) } {
      prove every at, each in earlier {
        identical(each, verdicts[at]) and is_calm(start, readings[at], each)
      }

      prove is_calm(start, reading, verdict)
      prove every found in deviations_in(start, reading, verdict.expected) {
        found <= start.thresholds().slack
      } by {
        calm_is_inside(found, start.thresholds().slack)
      }

      prove every at, level in watcher.levels() {
        level <= F64(max(persistence - count - 1, 0))
      } by {
        prove before.levels()[at] <= F64(max(persistence - count, 0))
        prove deviations_in(start, reading, verdict.expected)[at] - start.thresholds().slack <= -1.0
        prove level <= before.levels()[at] + -1.0 or level == 0.0
        falls(before.levels()[at], level, max(persistence - count, 0))
      }
    }
  }

  proof monitor.diagnosis_follows_levels(watcher)
  verdicts
}

pub spec fn stands_out(watcher: Monitor, reading: [F32], verdict: Verdict, sensor: Int) -> Bool {
  deviations = deviations_in(watcher, reading, verdict.expected)
  verdict.label != :unfamiliar
    and is_furthest(deviations, sensor)
    and deviations[sensor] - watcher.thresholds().slack >= 1.0
}

// A missing or dead value is infinitely far from what was expected, so it's far off too.
pub spec fn is_far_off(watcher: Monitor, reading: [F32], verdict: Verdict, sensor: Int) -> Bool {
  deviations = deviations_in(watcher, reading, verdict.expected)
  is_furthest(deviations, sensor) and deviations[sensor] - watcher.thresholds().slack >= 5.0
}

// How many far-off readings a sensor has had lately, and how many others since the last.
pub spec data Run { count: Int, others: Int }

// `persistence` other readings in a row end a run.
pub spec fn far_run(
  watcher: Monitor,
  readings: [List<F32>],
  verdicts: [Verdict?],
  sensor: Int,
) -> Run {
  require verdicts.size <= readings.size

  claim result.count >= 0 and result.others >= 0

  if verdicts.is_empty() { return Run { count: 0, others: 0 } }
  reading = readings[verdicts.size - 1]
  run = far_run(watcher, readings, verdicts[..verdicts.size - 1], sensor)
  last = verdicts[verdicts.size - 1] else return run
  if is_far_off(watcher, reading, last, sensor) { return Run { count: run.count + 1, others: 0 } }
  others = run.others + 1
  Run { count: if others < watcher.thresholds().persistence { run.count } else { 0 }, others }
}

pub spec fn is_calm(watcher: Monitor, reading: [F32], verdict: Verdict) -> Bool {
  verdict.label != :unfamiliar
    and every found in deviations_in(watcher, reading, verdict.expected) {
      found - watcher.thresholds().slack <= -1.0
    }
}

// How many of the readings that have a verdict had some sensor beyond the slack.
pub spec fn odd_count(watcher: Monitor, readings: [List<F32>], verdicts: [Verdict]) -> Int {
  require verdicts.size <= readings.size

  claim result >= 0

  last = verdicts.last() else return 0
  deviations = deviations_in(watcher, readings[verdicts.size - 1], last.expected)
  is_ordinary = every found in deviations { found <= watcher.thresholds().slack }
  odd_count(watcher, readings, verdicts[..verdicts.size - 1]) + if is_ordinary { 0 } else { 1 }
}

// The tally may be ahead of the run, as a sensor can be far off without being the furthest.
spec fn has_counted(watcher: Monitor, sensor: Int, run: Run) -> Bool {
  persistence = watcher.thresholds().persistence
  run.count == 0
    or (tallies(watcher).get(sensor) is some(tally)
      and tally.count >= min(run.count, persistence)
      and tally.readings_left >= persistence - run.others)
}

spec fn is_same_watch(watcher: Monitor, start: Monitor) -> Bool {
  identical(watcher.model, start.model)
    and watcher.out_of_service == start.out_of_service
    and identical(working(watcher), working(start))
    and identical(watcher.thresholds(), start.thresholds())
}

proof fn rises(was: F64, now: F64, count: Int, persistence: u32) {
  require count >= 0,
    was >= F64(min(count, persistence)),
    now >= was + 1.0 or now == F64(persistence)

  claim now >= F64(min(count + 1, persistence))

  prove was + 1.0 >= F64(min(count, persistence)) + 1.0
}

proof fn falls(was: F64, now: F64, most: Int) {
  require 0 <= most < 1 << 32, was <= F64(most), now <= was + -1.0 or now == 0.0

  claim now <= F64(max(most - 1, 0))

  prove was + -1.0 <= F64(most) + -1.0
}

proof fn calm_is_inside(deviation: F64, slack: F64) {
  claim if deviation - slack <= -1.0 { deviation <= slack }
}

proof fn counts_exactly(count: Int) {
  require 0 <= count < 1 << 32

  claim F64(count) + 1.0 == F64(count + 1) and F64(count + 1) + -1.0 == F64(count)
}
