// A real history has a few rows that are unlike the rest, from a start, a stop or a trip. They're
// remembered, and shouldn't change how the rest of the machine's life is judged.
import random
import ../demo/plant { Plant, Sensor }
import ../turbine { Label, Model, Monitor, Options }
import ./helpers { learned, survey }

const options = Options { row_limit: 128, conditions: [0, 1] }

fn label_after(known: Model, readings: [List<F32>]) -> Label? {
  var monitor = Monitor.new(known)
  readings.map(reading => monitor.observe(reading).label).last()
}

// Up to three ways of running, in which four or more sensors are one to five ranges from the usual.
// Each may have many copies. A row with one wild sensor is an instrument's fault, so isn't healthy.
fn rare_rows(edit rng: random.Rng) -> List<List<F32>> {
  var rows = List<List<F32>>()
  for healthy in survey(2, 1 + rng.below(3)) {
    var row = copy healthy, moved = List.filled_by(healthy.size, at => at)
    rng.shuffle(edit moved)
    for at in moved[..4 + rng.below(9)] {
      range = F64(learned.sensors[at].high - learned.sensors[at].low)
      row[at] += F32(range * (1.0 + 4.0 * rng.float()) * if rng.chance(0.5) { 1.0 } else { -1.0 })
    }

    rows.append(List.filled(if rng.chance(0.3) { 1 + rng.below(200) } else { 1 }, row))
  }

  rows
}

test "a stopped machine in the history doesn't hide faults in a running one" {
  stopped: List<F32> = [0.0, 12.0, 12.0, 1.0, 0.0, 15.0, 15.0, 15.0, 15.0, 12.0, 20.0, 0.0]
  known = turbine.learn(survey(1, 600) + List.filled(each(1, 200), stopped), options)

  var machine = Plant.new(2), drifted = List.filled_by(20, _ => machine.read_at(120.0, 10.0))
  for edit reading in drifted { reading[Int(Sensor.exhaust_2)] += 20.0 }
  expect label_after(known, drifted) == :suspect_sensor(Int(Sensor.exhaust_2))

  fouled = List.filled_by(20, _ => machine.read_at(120.0, 10.0, 0.03))
  expect label_after(known, fouled) == :wider_change
}

// They can still double, since rare rows widen the ranges that the first guess at them comes from.
test "a few rare rows don't set the spreads" (seed: u32) {
  set_time_limit(120s)
  var rng = random.new(seed)
  known = turbine.learn(survey(1, 600) + rare_rows(edit rng), options)
  for at, sensor in known.sensors {
    expect 0.5 <= sensor.spread / learned.sensors[at].spread <= 3.0
  }
}

test "one reading at idle doesn't make the loads above it familiar" {
  var machine = Plant.new(2)
  known = turbine.learn(survey(1, 600) + [machine.read_at(35.0, 12.0)], options)
  expect label_after(known, List.filled_by(20, _ => machine.read_at(68.0, 10.0))) == :unfamiliar
}

// The usual history has loads of 80 to 170 MW, in air of -5 to 25 degrees. With so few states,
// three typical gaps come to at most about 11 MW or 7 degrees.
test "conditions that are unlike any row's are unfamiliar, whatever rare rows there are" (
  seed: u32,
) {
  set_time_limit(120s)
  var rng = random.new(seed), machine = Plant.new(seed)
  rare = List.filled_by(1 + rng.below(4), _ => {
    machine.read_at(250.0 * rng.float(), 90.0 * rng.float() - 35.0)
  })

  history = survey(1, 600) + rare
  known = turbine.learn(history, options)
  expect rare.all(row => known.is_familiar(row))
  for _ in 0..40 {
    reading = machine.read_at(50.0 + 150.0 * rng.float(), 70.0 * rng.float() - 25.0)
    is_unseen =
      history.all(row => (row[0] - reading[0]).abs() > 12.0 or (row[1] - reading[1]).abs() > 8.0)
    if is_unseen { expect not known.is_familiar(reading) }
  }
}
