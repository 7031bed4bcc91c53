// Two probes often measure one thing that the other sensors say little about. Each then relies on
// the other for its expected value, which is far less sure once the other is set aside.
import random
import ../turbine { Label, Model, Monitor, Options }
import ./checks { watch }
import ./machines { shifted }

// Instruments with these noises, which all measure the same thing. The noise is uniform, so that it
// doesn't go beyond the slack by chance.
fn probes(edit rng: random.Rng, noises: [F64], truth: F64) -> List<F32> {
  noises.map(noise => F32(truth + noise * 3.46 * (rng.float() - 0.5)))
}

// Learns them from 0 to 1,000.
fn learn_probes(edit rng: random.Rng, noises: [F64]) -> Model {
  history = List.filled_by(500, at => probes(edit rng, noises, 2.0 * F64(at)))
  turbine.learn(history, Options { row_limit: 200 })
}

// Thirty readings in which one of them is off, and the truth stays where it is.
fn spell(
  edit rng: random.Rng,
  noises: [F64],
  truth: F64,
  faulty: Size,
  offset: F64,
) -> List<List<F32>> {
  shifted(List.filled_by(30, _ => probes(edit rng, noises, truth)), faulty, F32(offset))
}

test "a dead probe is named, though its twin relied on it" {
  var rng = random.new(1)
  (noises, faulty) = ([1.0, 1.0], each(0, 1))
  known = learn_probes(edit rng, noises)
  found = watch(Monitor.new(known), spell(edit rng, noises, 800.0, faulty, F64.nan())).faults
  expect found.map(episode => episode.label) == [:suspect_sensor(faulty)]
}

test "a coarse third probe settles which twin has drifted far" {
  var rng = random.new(1)
  (noises, faulty) = ([1.0, 1.0, 25.0], each(0, 1))
  known = learn_probes(edit rng, noises)
  found = watch(Monitor.new(known), spell(edit rng, noises, 300.0, faulty, 180.0)).faults
  expect found.map(episode => episode.label) == [:suspect_sensor(faulty)]
}

test "a healthy probe isn't named because its twin has drifted to the middle of the range" {
  var rng = random.new(1)
  (noises, faulty) = ([1.0, 1.0], each(0, 1))
  known = learn_probes(edit rng, noises)
  middle = F64(known.expected([F32.nan(), F32.nan()])[0])
  found = watch(Monitor.new(known), spell(edit rng, noises, middle - 30.0, faulty, 30.0)).faults
  expect found.map(episode => (episode.label, episode.sensors)) == [(:wider_change, [0, 1])]
}

test "however probes rely on each other, one that fails is reported and no other is named" (
  seed: u32,
) {
  set_time_limit(120s)
  var rng = random.new(seed)
  noises = List.filled_by(2 + rng.below(3), _ => [1.0, 1.0, 3.0, 10.0, 30.0][rng.below(5)])
  known = learn_probes(edit rng, noises)
  faulty = rng.below(noises.size)
  suspect = Label.suspect_sensor(faulty)

  // There's no doubt about one that's dead.
  truth = 50.0 + 900.0 * rng.float()
  dead = watch(Monitor.new(known), spell(edit rng, noises, truth, faulty, F64.nan())).faults
  expect dead.map(episode => episode.label) == [suspect]

  // A drift may be beyond settling, and then it's a wider change that includes that probe.
  offset = known.sensors[faulty].spread * (8.0 + 30.0 * rng.float())
    * if rng.chance(0.5) { 1.0 } else { -1.0 }
  later = 400.0 + 200.0 * rng.float()
  drifted = watch(Monitor.new(known), spell(edit rng, noises, later, faulty, offset)).faults
  expect not drifted.is_empty()
  for episode in drifted {
    expect [suspect, :wider_change].has(episode.label) and episode.sensors.has(faulty)
  }
}

test "a dead twin is named while the machine runs, though it was mostly stopped" {
  set_time_limit(120s)
  var rng = random.new(1)
  (noises, faulty) = ([1.0, 1.0, 25.0], each(0, 1))

  // While it's stopped, the probes read unrelated noise, and none relies on another.
  stopped = List.filled(3, each(0.1, 3.0))
  history = List.filled_by(50_000, at => {
    if at % 50 == 0 {
      probes(edit rng, noises, 500.0 + F64(at) / 100.0)
    } else {
      probes(edit rng, stopped, 0.0)
    }
  })

  known = turbine.learn(history)
  found = watch(Monitor.new(known), spell(edit rng, noises, 800.0, faulty, F64.nan())).faults
  expect found.map(episode => episode.label) == [:suspect_sensor(faulty)]
}
