// Times a replay of one turbine's records: a healthy year is learned, and the next ninety days are
// watched. The answers go to standard output, so that two builds can be compared, and the times go
// to the log.
import turbine { Monitor, Options }
import ./station { Station, readings_per_day }

// Mixes in every bit of some values.
fn digest(start: u64, values: [F32]) -> u64 {
  var sum: u64 = 0
  for at, value in values { sum = sum +% u64(value.bits()) *% u64(2 * at + 1) }
  (start ^ sum).rotate_left(23) *% 0x100_0000_01b3
}

fn main() {
  var station = Station.new(1)
  history = station.run(365 * readings_per_day)
  start = Clock.monotonic()
  var monitor = Monitor.new(turbine.learn(history, Options { row_limit: 1024, conditions: [0, 1] }))
  learning = Clock.monotonic() - start

  var answers: u64 = 0, healthy = 0, watching = 0s
  for state in monitor.model.states { answers = digest(answers, state) }
  for day in 0..90 {
    readings = station.eventful_day(day)
    morning = Clock.monotonic()
    for reading in readings {
      verdict = monitor.observe(reading)
      healthy += Int(verdict.label == :healthy)
      answers = digest(answers, verdict.expected)
    }

    episodes = monitor.take_finished_episodes()
    watching += Clock.monotonic() - morning
    for episode in episodes { Console.print("{episode}") }
  }

  Console.print("{healthy} of {monitor.reading_count} readings were healthy; digest {answers}")
  Log.line("learned in {learning}, and watched in {watching}")
}
