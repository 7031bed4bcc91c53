// Chooses the states to remember. After those that are required, it keeps taking the state that's
// farthest from all that it has, so a rare way of running is covered as well as a common one.
//
// A point's *gap* is its squared distance from the nearest chosen one. Gaps only shrink, so a point
// can be ignored until the widest gap has come down to a bound on its own. Each round therefore
// looks again at just the points with the highest bounds. For most of them, a rough distance to one
// chosen point gives a lower bound than that. The few that are left are measured exactly, and
// compete.
import ./axes { Axes, Shadow }
import ./ceilings { Ceilings }
import ./gauges { Gauges }
import ./shadows { Shadows }
import ./vectors { Vector, lanes, times_plus, zeros }

// A round chooses every point whose gap is at least this share of the highest bound.
const round_share: F32 = 0.9

// The points are shared among threads in stretches of this many.
const stretch_size = 4096

// The points that have been chosen so far, in the memory's units.
type Picks { axes: Axes, width: Size, values: List<Vector> = [], shadows: Shadows }

inline fn Picks.at(self, pick: Size) -> [Vector] { @values.chunk(pick, @width) }

inline fn Picks.shadow_of(self, point: [Vector]) -> Shadow {
  @axes.shadow_of(at => @axes.parts[at].offset_of(point[at]))
}

simd fn Picks.add(edit self, point: [Vector]) {
  var squares = zeros
  for at, part in @axes.parts {
    offset = part.offset_of(point[at])
    squares = times_plus(offset, offset, squares)
  }

  @shadows.add(@shadow_of(point), vectors.sum(squares))
  @values.extend(point)
}

// Bounds the gaps of sixteen points that were roughly scaled, by their distances from some picks.
inline fn Picks.bounds(
  self,
  points: [[Vector; lanes]],
  likely: [u32; lanes],
  roughness: F32,
) -> Vector {
  var squares = [zeros; lanes]
  for at, part in points {
    column = @values[at..]
    for k in 0..lanes {
      differences = vectors.minus(part[k], column[Int(likely[k]) * @width])
      squares[k] = times_plus(differences, differences, squares[k])
    }
  }

  (sums, margin) = (vectors.each_sum(squares), 1.0 + vectors.rounding(@width))
  distances = vectors.of(lane => sums[lane].sqrt() * margin + roughness)
  vectors.times(distances, distances)
}

// Returns a point's exact gap, given one pick that's probably near it.
inline fn Picks.gap(self, point: [Vector], likely: Size, edit listed: [Size]) -> F32 {
  var gap = squared_distance(point, @at(likely))
  shadow = @shadow_of(point)
  rounding = vectors.rounding(@width)
  radius = gap.sqrt() * (1.0 + rounding) + 2.0 * rounding * @shadows.greatest_square.sqrt()
  count = @shadows.list_within(shadow, radius * radius + F32.smallest_normal(), edit listed)
  for pick in listed[..count] {
    gap = vectors.lesser(squared_distance(point, @at(pick)), gap)
  }

  gap
}

// Every eighth sensor goes into the same sum.
inline fn squared_distance(xs: [Vector], ys: [Vector]) -> F32 {
  require xs.size == ys.size

  var sums = [F32(0); 8]
  for at, x in xs {
    differences = vectors.minus(x, ys[at])
    squares = vectors.times(differences, differences)
    for lane in 0..8 { sums[lane] = sums[lane] + squares[lane] + squares[lane + 8] }
  }

  ((sums[0] + sums[4]) + (sums[2] + sums[6])) + ((sums[1] + sums[5]) + (sums[3] + sums[7]))
}

// A point whose exact gap is wide enough to be chosen in this round.
type Contender { point: Size, gap: F32, values: List<Vector> }

// A stretch of the points, with a bound on each one's gap.
type Stretch { bounds: Ceilings, highest: F32, contenders: List<Contender> = [] }

// Returns the required rows, and then others until there are `limit` or only copies are left. Of
// two that are equally far, the earlier is chosen.
pub fn choose(rows: [List<F32>], gauges: Gauges, required: [Size], limit: Size) -> List<Size> {
  require 1 <= required.size <= limit

  claim required.size <= result.size <= limit
  claim result[..required.size] == required

  var chosen = copy required, picks = first_picks(rows, gauges, required)
  var stretches = rows.chunks(stretch_size).map(part => {
    Stretch { bounds: Ceilings.unknown(part.size), highest: F32.infinity() }
  })

  // The first round only finds bounds, as no gap is infinite.
  var floor = F32.infinity()
  while chosen.size < limit {
    stretches.parallel_each((at, edit stretch) => {
      if stretch.highest >= floor {
        stretch.review(rows.chunk_up_to(at, stretch_size), at * stretch_size, gauges, picks, floor)
      }
    })

    var contenders = List<Contender>()
    for edit stretch in stretches { contenders.append(stretch.contenders.take()) }
    while chosen.size < limit and not contenders.is_empty() {
      winner = contenders.remove(farthest(contenders))
      chosen.push(winner.point)
      picks.add(winner.values)
      set_bound(edit stretches, winner.point, 0.0)
      narrow(edit contenders, winner.values, floor, edit stretches)
    }

    floor = next_floor(floor, stretches) else break
  }

  chosen
}

// Returns none if only copies are left.
fn next_floor(floor: F32, stretches: [Stretch]) -> F32? {
  var highest = F32(0)
  for stretch in stretches { highest = vectors.greater(stretch.highest, highest) }
  highest = min(highest, min(floor, F32.max_value()))
  if highest >= F32.smallest_normal() { return round_share * highest }

  // Smaller numbers may not shrink when they're multiplied, so they all share one last round.
  least = F32.from_bits(1)
  if highest > 0.0 and floor > least { least } else { none }
}

fn first_picks(rows: [List<F32>], gauges: Gauges, required: [Size]) -> Picks {
  step = rows.size.ceil_div(axes.fitted_rows)
  sample = rows.chunks(step).map(part => gauges.point_of(part[0])).flatten()
  width = vectors.needed_for(rows[0].size)
  fitted = Axes.fit(sample, width, 0.0, F32.infinity())
  var picks = Picks { shadows: Shadows.new(fitted.count), axes: fitted, width }
  for row in required { picks.add(gauges.point_of(rows[row])) }
  picks
}

// Lowers each bound that's at least `floor`, or else makes its point a contender.
simd fn Stretch.review(
  edit self,
  rows: [List<F32>],
  start: Size,
  gauges: Gauges,
  picks: Picks,
  floor: F32,
) {
  due = @bounds.reaching(floor)
  var points = List.filled(picks.width, [zeros; lanes])
  var listed = List<Size>.filled(picks.shadows.list_size(), 0)
  for first in 0..due.size by lanes {
    batch = due[first..].first_items(lanes)
    for k, at in batch {
      prefetch(rows, due[first + k..], picks.width)
      for part, edit values in points { values[k] = gauges.roughly_scaled(rows[at], part) }
    }

    shadows = picks.axes.shadows_of(points)
    likely = picks.shadows.likely_nearest_each(shadows, floor.sqrt(), edit listed)
    bounds = picks.bounds(points, likely, gauges.roughness)
    for k, at in batch {
      if bounds[k] < floor {
        @bounds.set(at, bounds[k])
        continue
      }

      values = gauges.point_of(rows[at])
      gap = picks.gap(values, likely[k], edit listed)
      @bounds.set(at, gap)
      if gap >= floor {
        @contenders.push(Contender { point: start + at, gap, values })
      }
    }
  }

  @highest = @bounds.highest()
}

// Asks for the values of a row in the next batch, and for the address of one in the batch after.
inline fn prefetch(rows: [List<F32>], due: [u16], width: Size) {
  if due.get(2 * lanes) is some(at) { rows.prefetch(at) }
  if due.get(lanes) is some(at) {
    row = rows[at]
    for part in 0..width { row.prefetch(part * lanes) }
  }
}

fn farthest(contenders: [Contender]) -> Size {
  var farthest: Size = 0
  for at, contender in contenders {
    if contender.gap > contenders[farthest].gap { farthest = at }
  }

  farthest
}

// Takes a new pick into account, and drops the contenders that it brings below `floor`.
simd fn narrow(
  edit contenders: List<Contender>,
  pick: [Vector],
  floor: F32,
  edit stretches: [Stretch],
) {
  for edit contender in contenders {
    contender.gap = vectors.lesser(squared_distance(contender.values, pick), contender.gap)
    if contender.gap < floor { set_bound(edit stretches, contender.point, contender.gap) }
  }

  contenders.retain(contender => contender.gap >= floor)
}

inline fn set_bound(edit stretches: [Stretch], point: Size, gap: F32) {
  stretches[point / stretch_size].bounds.set(point % stretch_size, gap)
}
