// Learns a year of a simulated turbine, and then watches it through forty days in which three
// things go wrong.
import turbine { Episode, Monitor, Options }
import ./plant { Plant, Sensor, readings_per_day }

const days = 40

fn reading_on(edit machine: Plant, day: F64) -> List<F32> {
  // The turbine idles, far below any load in its history.
  if 20.0 <= day < 20.5 { return machine.read_at(35.0, 12.0) }

  // The compressor swallows something, and loses 2% of its efficiency.
  var reading = machine.next(fouling: if day >= 30.0 { 0.02 } else { 0.0 })

  // A thermocouple drifts by 2 degrees a day, until it's replaced.
  if 5.0 <= day < 15.0 { reading[Int(Sensor.exhaust_2)] += F32(2.0 * (day - 5.0)) }
  reading
}

fn day_of(reading: Int) -> F64 { F64(reading) / F64(readings_per_day) }

fn describe(episode: Episode) -> Text {
  names = episode.sensors.map(at => Sensor.all[at].title).join(", ")
  finding = match episode.label {
    :suspect_sensor(_) => "suspect sensor: {names}"
    :wider_change => "wider change in {episode.sensors.size} sensors"
    :unfamiliar => "unfamiliar operation"
    :healthy => panic("an episode is never healthy")
  }

  "day {day_of(episode.first).to_fixed(1)} to {day_of(episode.last).to_fixed(1)}: {finding}"
}

fn main() {
  var machine = Plant.new(1)
  history = machine.run(365 * readings_per_day)
  conditions: List<Size> = [Int(Sensor.load), Int(Sensor.air_temperature)]
  model = turbine.learn(history, Options { conditions })
  Console.print("remembered {model.states.size} of {history.size} healthy states")

  var monitor = Monitor.new(model)
  for at in 0..days * readings_per_day {
    _ = monitor.observe(reading_on(edit machine, day_of(at)))
    for episode in monitor.take_finished_episodes() { Console.print(describe(episode)) }
  }

  for episode in monitor.open_episodes() { Console.print("{describe(episode)} (still open)") }
}
