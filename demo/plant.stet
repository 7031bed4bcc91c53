// A made-up gas turbine, for the demo and the tests. It's read every ten minutes, while it follows
// a changing demand through the days and seasons.
import math { tau }
import random

pub table Sensor      | title: Str            | noise: F64 {
  load                | "load"                | 0.4
  air_temperature     | "air temperature"     | 0.2
  compressor_outlet   | "compressor outlet"   | 1.0
  compressor_pressure | "compressor pressure" | 0.04
  fuel_flow           | "fuel flow"           | 0.03
  exhaust_1           | "exhaust 1"           | 1.2
  exhaust_2           | "exhaust 2"           | 1.2
  exhaust_3           | "exhaust 3"           | 1.2
  exhaust_4           | "exhaust 4"           | 1.2
  inlet_temperature   | "inlet temperature"   | 0.3
  bearing_temperature | "bearing temperature" | 0.3
  shaft_speed         | "shaft speed"         | 1.0
}

pub const readings_per_day = 144

pub type Plant {
  rng: random.Rng,
  step: Int = 0,
  weather: F64 = 0.0,
  demand: F64 = 140.0,
  load: F64 = 140.0,
}

pub fn Plant.new(seed: Int) -> Plant { Plant { rng: random.new(seed) } }

// Moves on ten minutes. `fouling` is the share of its efficiency that the compressor has lost.
pub fn Plant.next(edit self, fouling: F64 = 0.0) -> List<F32> {
  @step += 1
  if @rng.chance(0.04) { @demand = 80.0 + 90.0 * @rng.float() }
  @load += (@demand - @load).clamp(-8.0, 8.0)
  @weather = 0.99 * @weather + 0.4 * @rng.normal()
  day = F64(@step) / F64(readings_per_day)
  air = 12.0 + 10.0 * (tau * day / 365.0).sin() + 4.0 * (tau * day).sin() + @weather
  @read_at(@load, air, fouling)
}

// Reads the sensors at a load in megawatts and an air temperature in degrees Celsius.
pub fn Plant.read_at(edit self, load: F64, air: F64, fouling: F64 = 0.0) -> List<F32> {
  Sensor.all.map(
    sensor => F32(true_value(sensor, load, air, fouling) + sensor.noise * @rng.normal())
  )
}

pub fn Plant.run(edit self, count: Size) -> List<List<F32>> { List.filled_by(count, _ => @next()) }

// What the sensors read once the turbine has stopped and cooled.
pub fn at_rest(air: F32) -> List<F32> { [0.0, air, air, 1.0, 0.0] + List.filled(6, air) + [0.0] }

pub fn true_value(sensor: Sensor, load: F64, air: F64, fouling: F64 = 0.0) -> F64 {
  pressure = 7.0 + 0.055 * load - 0.02 * air
  exhaust = 380.0 + 1.5 * load - 0.002 * load * load + 1.1 * air + 400.0 * fouling
  match sensor {
    :load => load
    :air_temperature => air
    :compressor_outlet => air + (air + 273.0) * (pressure.pow(0.286) - 1.0) / (0.88 - fouling)
    :compressor_pressure => pressure * (1.0 - fouling)
    :fuel_flow => (2.2 + 0.045 * load + 0.004 * air) * (1.0 + fouling)
    :exhaust_1 => exhaust + 3.0
    :exhaust_2 => exhaust - 0.03 * load
    :exhaust_3 => exhaust - 2.0
    :exhaust_4 => exhaust + 0.02 * load
    :inlet_temperature => air + 1.5
    :bearing_temperature => 62.0 + 0.12 * load + 0.3 * air
    :shaft_speed => 3000.0
  }
}
