// How the tests and the long checks watch some readings, and what they ask of the answers. A
// monitor that's passed in is left as it was.
import ../turbine { Episode, Label, Model, Monitor, Options }

pub data Misjudged { what: Text }

Misjudged is Shown {
  fn text(self) -> Text { @what }
}

// Learns from a history that can be learned from.
pub fn learned(history: [List<F32>], conditions: [Size] = [0, 1]) -> Model {
  turbine.learn(history, Options { conditions }) catch e { panic("{e}") }
}

// The faults are the episodes that aren't unfamiliar.
pub data Watch { labels: List<Label>, episodes: List<Episode>, faults: List<Episode> }

// The values of any sensors that are out of service are given as missing.
pub fn watch(start: Monitor, readings: [List<F32>]) -> Watch {
  var monitor = copy start, labels = List<Label>()
  for reading in readings {
    var logged = copy reading
    for at in monitor.out_of_service { logged[at] = F32.nan() }
    verdict = monitor.observe(logged) catch e { panic("{e}") }
    labels.push(verdict.label)
  }

  episodes = episodes_of(edit monitor)
  Watch { labels, episodes, faults: episodes.filter(episode => episode.label != :unfamiliar) }
}

pub fn episodes_of(edit monitor: Monitor) -> List<Episode> {
  monitor.take_finished_episodes() + monitor.open_episodes()
}

pub fn suspect(sensor: Size, first: Int, last: Int) -> Episode {
  Episode { label: :suspect_sensor(sensor), first, last, sensors: [sensor] }
}

// Takes the labels of healthy readings. At most 1% may be accused, and at most 3% unfamiliar.
pub fn check_fair(labels: [Label]) {
  accused = labels.count(label => label is :suspect_sensor(_) | :wider_change)
  unfamiliar = labels.count(label => label == :unfamiliar)
  if 100 * accused > labels.size or 100 * unfamiliar > 3 * labels.size {
    fail Misjudged { what: "{accused} of {labels.size} were accused, and {unfamiliar} unfamiliar" }
  }
}

// The only fault episode names this sensor, as soon as it can and until the last reading.
pub fn check_named(monitor: Monitor, readings: [List<F32>], sensor: Size) {
  found = watch(monitor, readings).faults
  if found != [suspect(sensor, 11, readings.size - 1)] {
    fail Misjudged { what: "a fault in sensor {sensor} gave {found}" }
  }
}

// In noisy readings an alarm can take longer, so this allows the episode 20 readings to begin.
pub fn check_named_soon(monitor: Monitor, readings: [List<F32>], sensor: Size) {
  found = watch(monitor, readings).faults
  if found.map(fault => fault.label) != [:suspect_sensor(sensor)] or found[0].first >= 20 {
    fail Misjudged { what: "a fault in sensor {sensor} gave {found}" }
  }
}

// Every reading has this label, and there's no fault episode.
pub fn check_all(monitor: Monitor, readings: [List<F32>], label: Label) {
  Watch { labels, faults, .. } = watch(monitor, readings)
  count = labels.count(each => each == label)
  if count < labels.size or not faults.is_empty() {
    fail Misjudged { what: "{count} of {labels.size} were {label}, and the faults were {faults}" }
  }
}

pub fn check_near(title: Str, value: F64, wanted: F64, margin: F64) {
  if not ((value - wanted).abs() <= margin) {
    fail Misjudged { what: "{title} is {value}, and not within {margin} of {wanted}" }
  }
}

pub fn expected_of(known: Model, reading: [F32], sensor: Size) -> F64 {
  F64(known.expected(reading)[sensor]) catch e { panic("{e}") }
}

// Runs a check with so many seeds, logs those that fail, and returns how many did.
pub fn failures_of(title: Str, seed_count: Size, check: fn(Int) fails Misjudged) -> Int {
  var failures = 0
  for seed in 1..=seed_count {
    check(seed) catch e {
      Log.line("{title}, seed {seed}: {e}")
      failures += 1
    }
  }

  failures
}
