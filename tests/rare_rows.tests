// A real history has a few rows that are unlike the rest, from a start, a stop or a trip. They're
// remembered, and shouldn't change how the rest of the machine's life is judged.
import ../demo/plant { Plant, Sensor }
import ../turbine { Label, Model, Monitor, Options }
import ./helpers { survey }

const options = Options { row_limit: 128, conditions: [0, 1] }

fn label_after(known: Model, readings: [List<F32>]) -> Label? {
  var monitor = Monitor.new(known)
  readings.map(reading => monitor.observe(reading).label).last()
}

test "a stopped machine in the history doesn't hide faults in a running one" {
  stopped: List<F32> = [0.0, 12.0, 12.0, 1.0, 0.0, 15.0, 15.0, 15.0, 15.0, 12.0, 20.0, 0.0]
  known = turbine.learn(survey(1, 600) + List.filled(each(1, 200), stopped), options)

  var machine = Plant.new(2), drifted = List.filled_by(20, _ => machine.read_at(120.0, 10.0))
  for edit reading in drifted { reading[Int(Sensor.exhaust_2)] += 20.0 }
  expect label_after(known, drifted) == :suspect_sensor(Int(Sensor.exhaust_2))

  fouled = List.filled_by(20, _ => machine.read_at(120.0, 10.0, 0.03))
  expect label_after(known, fouled) == :wider_change
}
