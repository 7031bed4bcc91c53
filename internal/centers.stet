// A few rows that are far apart, each at the center of a way of running. Distances from them count
// each sensor in shares of its trusted range, which don't depend on what the machine did most.
import ./sensor { Sensor }

pub const most = 32

// One sensor's trusted range, and where each center is in it.
type Ruler { trusted_low: F32, trusted_high: F32, factor: F64, places: [F32; most] }

inline fn Ruler.place_of(self, value: F32) -> F32 {
  F32((F64(value) - F64(@trusted_low)) * @factor)
}

pub type Centers { pub readonly count: Size, rulers: List<Ruler> } where count <= most

pub fn Centers.new(sensors: [Sensor], rows: [List<F32>]) -> Centers {
  rulers = List.filled_by(sensors.size, at => {
    Sensor { trusted_low, trusted_high, .. } = sensors[at]
    factor = if trusted_low < trusted_high { 1.0 / sensors[at].trusted_range() } else { 0.0 }
    var ruler = Ruler { trusted_low, trusted_high, factor, places: [0.0; most] }
    for center, row in rows { ruler.places[center] = ruler.place_of(row[at]) }
    ruler
  })

  Centers { count: rows.size, rulers }
}

// Returns the first of the nearest centers, and the square of its distance. That leaves out any
// value that's missing or outside that range.
pub simd fn Centers.nearest(self, reading: [F32]) -> (Size, F32) {
  require @count > 0

  claim result.0 < @count

  var squares = [F32(0); most]
  for at, ruler in @rulers {
    if reading.get(at) is some(value) and ruler.trusted_low <= value <= ruler.trusted_high {
      place = ruler.place_of(value)
      for center in 0..most {
        difference = ruler.places[center] - place
        squares[center] += difference * difference
      }
    }
  }

  var nearest: Size = 0, least = squares[0]
  for center in 1..@count {
    if squares[center] < least { (nearest, least) = (center, squares[center]) }
  }

  (nearest, least)
}
