// A real history has a few rows that are unlike the rest, from a start, a stop or a trip. They're
// remembered, and shouldn't change how the rest of the machine's life is judged.
import random
import ../demo/plant { Plant, Sensor }
import ../turbine { Monitor, Options }
import ./checks { watch }
import ./helpers { plant_model, survey }
import ./machines { tripped }

const options = Options { row_limit: 128, conditions: [0, 1] }

// Up to three ways of running, in which four or more sensors are one to five ranges from the usual.
// Each may have many copies.
fn rare_rows(edit rng: random.Rng) -> List<List<F32>> {
  var rows = List<List<F32>>()
  for healthy in survey(2, 1 + rng.below(3)) {
    var row = copy healthy, moved = List.filled_by(healthy.size, at => at)
    rng.shuffle(edit moved)
    for at in moved[..4 + rng.below(9)] {
      range = F64(plant_model.sensors[at].high - plant_model.sensors[at].low)
      row[at] += F32(range * (1.0 + 4.0 * rng.float()) * if rng.chance(0.5) { 1.0 } else { -1.0 })
    }

    rows.append(List.filled(if rng.chance(0.3) { 1 + rng.below(200) } else { 1 }, row))
  }

  rows
}

test "a stopped machine in the history doesn't hide faults in a running one" {
  stopped: List<F32> = [0.0, 12.0, 12.0, 1.0, 0.0, 15.0, 15.0, 15.0, 15.0, 12.0, 20.0, 0.0]
  known = turbine.learn(survey(1, 600) + List.filled(each(1, 200), stopped), options)

  var machine = Plant.new(2), drifted = List.filled_by(20, _ => machine.read_at(120.0, 10.0))
  for edit reading in drifted { reading[Int(Sensor.exhaust_2)] += 20.0 }
  expect watch(Monitor.new(known), drifted).labels.last() == :suspect_sensor(Int(Sensor.exhaust_2))

  fouled = List.filled_by(20, _ => machine.read_at(120.0, 10.0, 0.03))
  expect watch(Monitor.new(known), fouled).labels.last() == :wider_change
}

// They can still double, since rare rows can widen the ranges that the first guess comes from.
test "a few rare rows don't set the spreads" (seed: u32) {
  set_time_limit(120s)
  var rng = random.new(seed)
  known = turbine.learn(survey(1, 600) + rare_rows(edit rng), options)
  for at, sensor in known.sensors {
    expect 0.5 <= sensor.spread / plant_model.sensors[at].spread <= 3.0
  }
}

test "one reading at idle doesn't make the loads above it familiar" {
  var machine = Plant.new(2)
  known = turbine.learn(survey(1, 600) + [machine.read_at(35.0, 12.0)], options)
  expect watch(Monitor.new(known), List.filled_by(20, _ => machine.read_at(68.0, 10.0))).labels
      .last()
    == :unfamiliar
}

// The usual history has loads of 80 to 170 MW, in air of -5 to 25 degrees. With so few states,
// three typical gaps come to at most about 11 MW or 7 degrees.
test "conditions that are unlike any row's are unfamiliar, whatever rare rows there are" (
  seed: u32,
) {
  set_time_limit(120s)
  var rng = random.new(seed), machine = Plant.new(seed)
  rare = List.filled_by(1 + rng.below(4), _ => {
    machine.read_at(250.0 * rng.float(), 90.0 * rng.float() - 35.0)
  })

  history = survey(1, 600) + rare
  known = turbine.learn(history, options)

  // One that's like the usual rows on most sensors may be taken for odd, but is never accused.
  for row in rare {
    expect known.is_familiar(row)
      or (row[0] > 40.0 and watch(Monitor.new(known), List.filled(12, row)).faults == [])
  }

  for _ in 0..40 {
    reading = machine.read_at(50.0 + 150.0 * rng.float(), 70.0 * rng.float() - 25.0)
    is_unseen =
      history.all(row => (row[0] - reading[0]).abs() > 12.0 or (row[1] - reading[1]).abs() > 8.0)
    if is_unseen { expect not known.is_familiar(reading) }
  }
}

test "a trip is remembered, but a sensor that reads as it did then has failed" {
  set_time_limit(120s)
  fallen: List<Size> = each([Int(Sensor.load)], [Int(Sensor.load), Int(Sensor.fuel_flow)])
  trips = survey(2, each(1, 4)).map(row => tripped(row, fallen))
  known = turbine.learn(survey(1, 600) + trips, Options { row_limit: 128 })
  expect known.sensors[0].low == 0.0 and known.states.has(trips[0])
  expect trips.all(row => not known.is_familiar(row))
  for sensor in fallen {
    failed = List.filled(20, tripped(survey(2, 1)[0], [sensor]))
    expect watch(Monitor.new(known), failed).faults.map(fault => fault.label)
      == [:suspect_sensor(sensor)]
  }
}

test "a few stops aren't taken for trips, and nor is a flag that's on in one row in fifty" {
  set_time_limit(120s)
  stops = List.filled_by(5, at => plant.at_rest(F32(at)) + [0.0])
  var rows = survey(1, 600)
  for at, edit row in rows { row.push(F32(Int(at % 50 == 0))) }
  known = turbine.learn(rows + stops, options)
  expect stops.all(row => watch(Monitor.new(known), List.filled(20, row)).labels.last() == :healthy)
  expect known.is_familiar(rows[50]) and known.is_familiar(rows[100])
}

test "a history is learned though all but one of its states look odd" {
  rows: List<List<F32>> = List.filled(500, [1.0, 2.0, 3.0, 4.0, 5.0])
  known = turbine.learn(rows + [[0.0, 2.0, 3.0, 4.0, 5.0], [1.0, 0.0, 3.0, 4.0, 5.0]])
  expect known.states.size == 3 and known.is_familiar(rows[0])
}
