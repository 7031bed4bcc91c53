// A made-up peaking turbine, with sensors for load, air and six thermocouples.
import random
import ../turbine { Options }

pub const options = Options { conditions: [0, 1] }

// A way of running. Each thermocouple reads `heat` + load + air, give or take `noise`.
pub data Duty { least_load: F64, most_load: F64, heat: F64 = 380.0, noise: F64 }

pub const running = Duty { least_load: 80.0, most_load: 170.0, noise: 3.0 }
pub const stopped = Duty { least_load: 0.0, most_load: 0.0, heat: 0.0, noise: 0.1 }

pub const steady: List<F32> = [120.0, 15.0, 515.0, 515.0, 515.0, 515.0, 515.0, 515.0]

pub fn Duty.rows(self, edit rng: random.Rng, count: Size) -> List<List<F32>> {
  List.filled_by(count, _ => {
    load = @least_load + (@most_load - @least_load) * rng.float()
    air = 30.0 * rng.float()
    @row_at(edit rng, load, air)
  })
}

pub fn Duty.row_at(self, edit rng: random.Rng, load: F64, air: F64) -> List<F32> {
  exhaust = List.filled_by(6, _ => F32(@heat + load + air + @noise * (2.0 * rng.float() - 1.0)))
  [F32(load), F32(air)] + exhaust
}

// Steady rows from holding one load very quietly.
pub fn held(edit rng: random.Rng, count: Size, row: [F32] = steady) -> List<List<F32>> {
  List.filled_by(count, _ => row.map(value => value + F32(0.2 * rng.float() - 0.1)))
}

// A shuffled history, with so many rows of each way of running.
pub fn history(edit rng: random.Rng, duties: [(Duty, Size)]) -> List<List<F32>> {
  var rows = duties.flat_map(((duty, count)) => duty.rows(edit rng, count))
  rng.shuffle(edit rows)
  rows
}

// Adds three vibration probes to a row, each with its own noise.
pub fn with_probes(edit rng: random.Rng, row: [F32], vibration: F64) -> List<F32> {
  row + List.filled_by(3, _ => F32(vibration + 0.05 * (2.0 * rng.float() - 1.0)))
}

// Adds gauges that have nothing to do with load, such as tank levels, each drawn from 0 to 1.
pub fn with_gauges(edit rng: random.Rng, rows: [List<F32>], count: Size) -> List<List<F32>> {
  rows.map(row => row + List.filled_by(count, _ => F32(rng.float())))
}
