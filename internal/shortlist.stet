// Finds the few rows of a memory that can have any weight in a blend, mostly from their shadows.
//
// Split the difference between the state and a row into its shadow, of length p, and the rest. In
// any one sensor the first is at most p times the root of the sensor's leverage, and the second is
// at most how far the state and the row stray from the axes there. So when some sensors are left
// out, the squared distance over the others is still at least
//
//     (1 - leverage) p^2 - 2 pull p
//
// where `leverage` is the sum of theirs, and `pull` is the sum of each one's root times its stray.
import ./axes { Axes, Shadow }
import ./blending { Target }
import ./shadows { Shadows }
import ./vectors { Vector, greatest, greatest_of, plus, sum, times_plus, zeros }

// With more than this in one sensor, the bound above would be too weak to rule much out.
const most_leverage: F32 = 0.7

// With fewer sensors than this, comparing every row costs no more than comparing the shadows.
const fewest_sensors = 5

pub type Index {
  axes: Axes,
  shadows: Shadows,
  // The root of each sensor's leverage.
  roots: List<Vector>,
  // The farthest that any row strays from the axes, in each sensor.
  strays: List<Vector>,
}

// Takes rows of `width` vectors, one after another.
pub simd fn Index.new(rows: [Vector], width: Size, sensor_count: Size) -> Index {
  claim if sensor_count < fewest_sensors { not result.can_rule_out() }

  // Noise alone puts rows about this far apart, so a narrower axis would rule none of them out.
  least_variance = if sensor_count < fewest_sensors { F32.infinity() } else { F32(sensor_count) }
  axes = Axes.fit(rows, width, least_variance, most_leverage)
  var shadows = Shadows.new(axes.count), strays = List.filled(width, zeros)
  for row in rows.chunks(width) {
    shadow = axes.shadow_of(at => axes.parts[at].offset_of(row[at]))
    var squares = zeros
    for at, part in axes.parts {
      offset = part.offset_of(row[at])
      squares = times_plus(offset, offset, squares)
      strays[at] = greatest_of(gap(offset, part.offset_at(shadow)), strays[at])
    }

    shadows.add(shadow, sum(squares))
  }

  roots = axes.parts.map(part => vectors.of(lane => part.leverage[lane].sqrt()))
  Index { axes, shadows, roots, strays }
}

inline fn gap(a: Vector, b: Vector) -> Vector { vectors.of(lane => (a[lane] - b[lane]).abs()) }

// Where a state is. A sensor that isn't compared could be given any value, and is given the one
// that it has at the shadow `filling`, so that it doesn't drag the state's own shadow away.
pub data Place { filling: Shadow, shadow: Shadow, likely_row: Size }

inline fn Index.offset(self, state: [Target], filling: Shadow, at: Size) -> Vector {
  (part, target) = (@axes.parts[at], state[at])
  (own, filled) = (part.offset_of(target.values), part.offset_at(filling))
  vectors.of(lane => if target.is_compared[lane] > 0.0 { own[lane] } else { filled[lane] })
}

pub inline fn Index.place_of(self, state: [Target], ignored_row: Size?) -> Place {
  var filling = [F32(0); axes.axis_count], shadow = filling
  if not @can_rule_out() { return Place { filling, shadow, likely_row: 0 } }
  var compared = vectors.all(1.0)
  for target in state { compared = vectors.least_of(target.is_compared, compared) }
  for _ in 0..if vectors.least(compared) > 0.0 { 1 } else { 4 } {
    filling = shadow
    shadow = @axes.shadow_of(at => @offset(state, filling, at))
  }

  likely_row = @shadows.likely_nearest(shadow)
  if likely_row != ignored_row { return Place { filling, shadow, likely_row } }
  Place { filling, shadow, likely_row: @shadows.likely_nearest_but(likely_row, shadow) }
}

// Returns the place of a state that has had one more sensor set aside.
pub inline fn Index.moved(self, state: [Target], place: Place) -> Place {
  filling = place.shadow
  Place { ..place, filling, shadow: @axes.shadow_of(at => @offset(state, filling, at)) }
}

pub inline fn Index.can_rule_out(self) -> Bool { @axes.count > 0 }

pub inline fn Index.list_size(self) -> Size { @shadows.list_size() }

// Lists in order at least the rows that are within a squared distance of the state when any one
// more sensor is left out, and returns how many it listed.
pub inline fn Index.list_within(
  self,
  state: [Target],
  place: Place,
  square: F32,
  edit listed: [Size],
) -> Size {
  var leverages = zeros, pulls = zeros, most_leverages = zeros, most_pulls = zeros, squares = zeros
  for at, part in @axes.parts {
    offset = @offset(state, place.filling, at)
    squares = times_plus(offset, offset, squares)
    stray = plus(gap(offset, part.offset_at(place.shadow)), @strays[at])
    pull = vectors.times(@roots[at], stray)

    // Every sensor that isn't compared is left out, and so is any one that is.
    is_compared = state[at].is_compared
    is_missing = vectors.minus(vectors.all(1.0), is_compared)
    leverages = times_plus(part.leverage, is_missing, leverages)
    pulls = times_plus(pull, is_missing, pulls)
    most_leverages = greatest_of(vectors.times(part.leverage, is_compared), most_leverages)
    most_pulls = greatest_of(vectors.times(pull, is_compared), most_pulls)
  }

  rounding = vectors.rounding(state.size)
  blur = rounding * (sum(squares).sqrt() + @shadows.greatest_square.sqrt())
  kept = 1.0 - 100.0 * rounding - (sum(leverages) + greatest(most_leverages))
  pull = sum(pulls) + greatest(most_pulls) + blur
  radius = (pull + (pull * pull + kept * square).sqrt()) / kept + blur
  limit = if kept > 0.0 { radius * radius } else { F32.infinity() }
  @shadows.list_within(place.shadow, limit, edit listed)
}
