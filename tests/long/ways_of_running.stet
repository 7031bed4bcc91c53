// Draws histories that were spent unevenly in a few ways of running, and checks that each way is
// judged fairly, with every sensor and with some out of service.
import random
import ../checks { Misjudged, check_fair, watch }
import ../machines { shifted }
import ../peaker { Duty }
import ../../turbine { Monitor, Options }

// Running on load, and one or two of stopped, idling, a steady load and peak firing. One of
// them takes up most of the history, and the others have as little as README.md promises to cover.
fn any_duties(edit rng: random.Rng) -> List<(Duty, Size)> {
  steady = 80.0 + 90.0 * rng.float()
  others = [(0.0, 0.0), (25.0, 35.0), (steady, steady), (190.0, 200.0)].map(
    ((least_load, most_load)) => {
      heat = if most_load > 0.0 { 380.0 } else { 0.0 }
      Duty { least_load, most_load, heat, noise: [0.0, 0.1, 1.0, 3.0][rng.below(4)] }
    }
  )

  var duties = rng.sample(others, 1 + rng.below(2)) + [peaker.running]
  rng.shuffle(edit duties)
  total = [8000, 50_000, 200_000][rng.below(3)]
  rarer = duties[1..].map(duty => (duty, Size(max(total / 50, 1000) * [1, 1, 3][rng.below(3)])))
  rarer + [(duties[0], Size(total - rarer.sum(each => each.1)))]
}

fn check_drift(edit rng: random.Rng, monitor: Monitor, duty: Duty) {
  all: List<Size> = [2, 3, 4, 5, 6, 7]
  watched = all.filter(at => not monitor.out_of_service.has(at))
  (faulty, drift) = (watched[rng.below(watched.size)], if rng.chance(0.5) { 12.0 } else { -12.0 })
  drifted = shifted(duty.rows(edit rng, 500), faulty, F32(drift))
  var labels = watch(monitor, drifted).labels[19..].filter(label => label != :unfamiliar)
  labels.dedup()
  if labels != [:suspect_sensor(faulty)] {
    fail Misjudged { what: "a drift in sensor {faulty} gave {labels}" }
  }
}

fn main() {
  for seed in 0..130 {
    var rng = random.new(seed)
    duties = any_duties(edit rng)
    var history = duties.flat_map(((duty, count)) => duty.rows(edit rng, count))

    // A few rows from starts and trips, which are like no others.
    starting = Duty { least_load: 0.0, most_load: 80.0, heat: 200.0, noise: 150.0 }
    history.append(starting.rows(edit rng, [0, 3, 30][rng.below(3)]))

    // The last thirty histories also have rows with blanks, from each way and from starts.
    if seed >= 100 {
      var more = duties.flat_map(((duty, count)) => duty.rows(edit rng, count / 2))
      more.append(starting.rows(edit rng, [0, 3, 30][rng.below(3)]))
      for edit row in more { machines.blank_some(edit rng, edit row) }
      history.append(more)
    }

    if rng.chance(0.5) { rng.shuffle(edit history) }
    known = turbine.learn(history, Options {
      conditions: [0, 1],
      row_limit: [512, 512, 2048][rng.below(3)],
    })

    // With any two sensors out a drift is still named, and with any number nothing is accused.
    var monitor = Monitor.new(known), order = [0, 1, 2, 3, 4, 5, 6, 7], shuffler = random.new(seed)
    shuffler.shuffle(edit order)
    for out_count in [0, 2, 3 + seed % 4] {
      for sensor in order[..out_count] { monitor.take_out(sensor) }
      for (duty, count) in duties {
        {
          check_fair(watch(monitor, duty.rows(edit rng, 5000)).labels)
          if out_count <= 2 { check_drift(edit rng, monitor, duty) }
        } catch Misjudged(e) {
          out = monitor.out_of_service
          fail Misjudged { what: "seed {seed}, without {out}, {count} rows of {duty}: {e.what}" }
        }
      }
    }
  }
}
