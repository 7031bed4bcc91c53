// Two probes often measure one thing that the other sensors say little about. Each then relies on
// the other for its expected value, which is far less sure once the other is set aside.
import random
import ../turbine { Episode, Label, Model, Monitor, Options }

// Instruments with these noises, which all measure the same thing. The noise is uniform, so that it
// doesn't go beyond the slack by chance.
fn probes(edit rng: random.Rng, noises: [F64], truth: F64) -> List<F32> {
  noises.map(noise => F32(truth + noise * 3.46 * (rng.float() - 0.5)))
}

// Learns them from 0 to 1,000.
fn learn_probes(edit rng: random.Rng, noises: [F64]) -> Model {
  history = List.filled_by(500, at => probes(edit rng, noises, 2.0 * F64(at)))
  turbine.learn(history, Options { row_limit: 200 })
}

// Returns the faults that are found while one of them is off, and the truth stays where it is.
fn faults(
  edit rng: random.Rng,
  known: Model,
  noises: [F64],
  truth: F64,
  faulty: Size,
  offset: F64,
) -> List<Episode> {
  var monitor = Monitor.new(known)
  for _ in 0..30 {
    var reading = probes(edit rng, noises, truth)
    reading[faulty] += F32(offset)
    _ = monitor.observe(reading)
  }

  episodes = monitor.take_finished_episodes() + monitor.open_episodes()
  episodes.filter(episode => episode.label != :unfamiliar)
}

test "a dead probe is named, though its twin relied on it" {
  var rng = random.new(1)
  (noises, faulty) = ([1.0, 1.0], each(0, 1))
  known = learn_probes(edit rng, noises)
  found = faults(edit rng, known, noises, 800.0, faulty, F64.nan())
  expect found.map(episode => episode.label) == [:suspect_sensor(faulty)]
}

test "a coarse third probe settles which twin has drifted far" {
  var rng = random.new(1)
  (noises, faulty) = ([1.0, 1.0, 25.0], each(0, 1))
  known = learn_probes(edit rng, noises)
  found = faults(edit rng, known, noises, 300.0, faulty, 180.0)
  expect found.map(episode => episode.label) == [:suspect_sensor(faulty)]
}

test "a healthy probe isn't named because its twin has drifted to the middle of the range" {
  var rng = random.new(1)
  (noises, faulty) = ([1.0, 1.0], each(0, 1))
  known = learn_probes(edit rng, noises)
  middle = F64(known.expected([F32.nan(), F32.nan()])[0])
  found = faults(edit rng, known, noises, middle - 30.0, faulty, 30.0)
  expect found.map(episode => (episode.label, episode.sensors)) == [(:wider_change, [0, 1])]
}

test "however probes rely on each other, one that fails is reported and no other is named" (
  seed: u32,
) {
  set_time_limit(120s)
  var rng = random.new(seed)
  noises = List.filled_by(2 + rng.below(3), _ => [1.0, 1.0, 3.0, 10.0, 30.0][rng.below(5)])
  known = learn_probes(edit rng, noises)
  faulty = rng.below(noises.size)
  suspect = Label.suspect_sensor(faulty)

  // There's no doubt about one that's dead.
  dead = faults(edit rng, known, noises, 50.0 + 900.0 * rng.float(), faulty, F64.nan())
  expect dead.map(episode => episode.label) == [suspect]

  // A drift may be beyond settling, and then it's a wider change that includes that probe.
  offset = known.sensors[faulty].spread * (8.0 + 30.0 * rng.float())
    * if rng.chance(0.5) { 1.0 } else { -1.0 }
  drifted = faults(edit rng, known, noises, 400.0 + 200.0 * rng.float(), faulty, offset)
  expect not drifted.is_empty()
  for episode in drifted {
    expect [suspect, :wider_change].has(episode.label) and episode.sensors.has(faulty)
  }
}

test "a dead twin is named while the machine runs, though it was mostly stopped" {
  set_time_limit(120s)
  var rng = random.new(1)
  (noises, faulty) = ([1.0, 1.0, 25.0], each(0, 1))

  // While it's stopped, the probes read unrelated noise, and none relies on another.
  stopped = List.filled(3, each(0.1, 3.0))
  history = List.filled_by(50_000, at => {
    if at % 50 == 0 {
      probes(edit rng, noises, 500.0 + F64(at) / 100.0)
    } else {
      probes(edit rng, stopped, 0.0)
    }
  })

  found = faults(edit rng, turbine.learn(history), noises, 800.0, faulty, F64.nan())
  expect found.map(episode => episode.label) == [:suspect_sensor(faulty)]
}
