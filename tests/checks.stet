// What the optimized scripts ask of a monitor. Each check watches a copy of the one it's given.
import ../turbine { Episode, Label, Model, Monitor }

pub data Misjudged { what: Text }

Misjudged is Shown {
  fn text(self) -> Text { @what }
}

pub data Watch { labels: List<Label>, faults: List<Episode> }

pub fn watch(start: Monitor, readings: [List<F32>]) -> Watch {
  var monitor = copy start
  labels = readings.map(reading => monitor.observe(reading).label) catch e { panic("{e}") }
  episodes = monitor.take_finished_episodes() + monitor.open_episodes()
  Watch { labels, faults: episodes.filter(episode => episode.label != :unfamiliar) }
}

pub fn shifted(take readings: List<List<F32>>, sensor: Size, by: F32) -> List<List<F32>> {
  for edit reading in readings { reading[sensor] += by }
  readings
}

// At most 1% of the readings are accused, and at most 3% are unfamiliar.
pub fn check_fair(monitor: Monitor, readings: [List<F32>]) {
  labels = watch(monitor, readings).labels
  accused = labels.count(label => label is :suspect_sensor(_) | :wider_change)
  unfamiliar = labels.count(label => label == :unfamiliar)
  if 100 * accused > labels.size or 100 * unfamiliar > 3 * labels.size {
    fail Misjudged { what: "{accused} of {labels.size} were accused, and {unfamiliar} unfamiliar" }
  }
}

// The only fault episode names this sensor, as soon as it can and until the last reading.
pub fn check_named(monitor: Monitor, readings: [List<F32>], sensor: Size) {
  found = watch(monitor, readings).faults
  last = readings.size - 1
  if found != [Episode { label: :suspect_sensor(sensor), first: 11, last, sensors: [sensor] }] {
    fail Misjudged { what: "a fault in sensor {sensor} gave {found}" }
  }
}

// Every reading has this label, and there's no fault episode.
pub fn check_all(monitor: Monitor, readings: [List<F32>], label: Label) {
  Watch { labels, faults } = watch(monitor, readings)
  count = labels.count(each => each == label)
  if count < labels.size or not faults.is_empty() {
    fail Misjudged { what: "{count} of {labels.size} were {label}, and the faults were {faults}" }
  }
}

pub fn check_near(title: Str, value: F64, wanted: F64, margin: F64) {
  if not ((value - wanted).abs() <= margin) {
    fail Misjudged { what: "{title} is {value}, and not within {margin} of {wanted}" }
  }
}

pub fn expected_of(known: Model, reading: [F32], sensor: Size) -> F64 {
  F64(known.expected(reading)[sensor]) catch e { panic("{e}") }
}

// Runs a check with so many seeds, logs those that fail, and returns how many did.
pub fn failures_of(title: Str, seed_count: Size, check: fn(Int) fails Misjudged) -> Int {
  var failures = 0
  for seed in 1..=seed_count {
    check(seed) catch e {
      Log.line("{title}, seed {seed}: {e}")
      failures += 1
    }
  }

  failures
}

// Learns from a history that can be learned from.
pub fn learned(history: [List<F32>], conditions: [Size] = [0, 1]) -> Model {
  turbine.learn(history, turbine.Options { conditions }) catch e { panic("{e}") }
}
