// The demo's turbine with 64 instruments, read once a minute. The first twelve are the demo's own.
// The others measure the same things in other places, and also feel the humidity a little.
import math { tau }
import random
import ../demo/plant { Sensor }

pub const sensor_count = 64
pub const readings_per_day = 1440

// How an instrument responds to its kind's true value, and to the humidity.
type Instrument { kind: Sensor, gain: F64, damp: F64, noise: F64 }

pub type Station {
  instruments: List<Instrument>,
  rng: random.Rng,
  minute: Int = 0,
  weather: F64 = 0.0,
  humidity: F64 = 0.0,
  demand: F64 = 140.0,
  load: F64 = 140.0,
}

pub fn Station.new(seed: Int) -> Station {
  var rng = random.new(seed)
  kinds = Sensor.all
  instruments = List.filled_by(sensor_count, at => if at < kinds.size {
    Instrument { kind: kinds[at], gain: 1.0, damp: 0.0, noise: kinds[at].noise }
  } else {
    kind = kinds[2 + at % (kinds.size - 2)]
    noise = kind.noise * (0.7 + 0.8 * rng.float())
    Instrument { kind, gain: 0.8 + 0.4 * rng.float(), damp: 0.5 * noise * rng.normal(), noise }
  })

  Station { instruments, rng }
}

// Moves on a minute. `fouling` is the share of its efficiency that the compressor has lost.
pub fn Station.next(edit self, fouling: F64 = 0.0, is_idling: Bool = false) -> List<F32> {
  @minute += 1
  if @rng.chance(0.004) { @demand = 80.0 + 90.0 * @rng.float() }
  @load += ((if is_idling { 35.0 } else { @demand }) - @load).clamp(-0.8, 0.8)
  @weather = 0.999 * @weather + 0.125 * @rng.normal()
  @humidity = 0.998 * @humidity + 0.063 * @rng.normal()
  day = F64(@minute) / F64(readings_per_day)
  air = 12.0 + 10.0 * (tau * day / 365.0).sin() + 4.0 * (tau * day).sin() + @weather
  truths = Sensor.all.map(kind => plant.true_value(kind, @load, air, fouling))
  List.filled_by(sensor_count, at => {
    Instrument { kind, gain, damp, noise } = @instruments[at]
    F32(gain * truths[Int(kind)] + damp * @humidity + noise * @rng.normal())
  })
}

pub fn Station.run(edit self, count: Size) -> List<List<F32>> {
  List.filled_by(count, _ => @next())
}

// Reads one of ninety days. A thermocouple drifts for ten of them, the machine idles for two, and
// the compressor is fouled for ten. About one reading in a thousand has a missing value.
pub fn Station.eventful_day(edit self, day: Int) -> List<List<F32>> {
  List.filled_by(readings_per_day, minute => {
    var reading = @next(if 60 <= day < 70 { 0.02 } else { 0.0 }, is_idling: 40 <= day < 42)
    if 15 <= day < 25 {
      days = F64(day - 15) + F64(minute) / F64(readings_per_day)
      reading[Int(Sensor.exhaust_2)] += F32(2.0 * days)
    }

    if @rng.chance(0.001) { reading[@rng.below(sensor_count)] = F32.nan() }
    reading
  })
}
