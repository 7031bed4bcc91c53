// Chooses the states to remember. After those that are required, it keeps taking the state that's
// farthest from all that it has, so a rare way of running is covered as well as a common one.
//
// A point's *gap* is its squared distance from the nearest chosen one. Gaps only shrink, so a point
// can be ignored until the widest gap has come down to a bound on its own. Each round therefore
// looks again at just the points with the highest bounds. For most of them, a rough distance to one
// chosen point gives a lower bound than that. The few that are left are measured exactly, and
// compete.
import masks
import ./axes { Axes, Shadow }
import ./gauges { Gauges }
import ./shadows { Shadows }
import ./vectors { Vector, lanes, times_plus, zeros }

// A round chooses every point whose gap is at least this share of the highest bound.
const round_share: F32 = 0.9

// The points are shared among threads in stretches of this many.
const stretch_size = 4096

// The chosen points, in the memory's units.
type Centers { axes: Axes, width: Size, values: List<Vector> = [], shadows: Shadows }

inline fn Centers.at(self, center: Size) -> [Vector] { @values.chunk(center, @width) }

inline fn Centers.shadow_of(self, point: [Vector]) -> Shadow {
  @axes.shadow_of(at => @axes.parts[at].offset_of(point[at]))
}

simd fn Centers.add(edit self, point: [Vector]) {
  var squares = zeros
  for at, part in @axes.parts {
    offset = part.offset_of(point[at])
    squares = times_plus(offset, offset, squares)
  }

  @shadows.add(@shadow_of(point), vectors.sum(squares))
  @values.extend(point)
}

// Bounds the gaps of sixteen points that were roughly scaled, by their distances from some centers.
inline fn Centers.bounds(
  self,
  points: [[Vector; lanes]],
  likely: [u32; lanes],
  roughness: F32,
) -> Vector {
  var squares = [zeros; lanes]
  for at, part in points {
    column = @values[at..]
    for k in 0..lanes {
      differences = vectors.minus(part[k], column[Int(likely[k]) * @width])
      squares[k] = times_plus(differences, differences, squares[k])
    }
  }

  (sums, margin) = (vectors.each_sum(squares), 1.0 + vectors.rounding(@width))
  distances = vectors.of(lane => sums[lane].sqrt() * margin + roughness)
  vectors.times(distances, distances)
}

// Returns a point's exact gap, given one center that's probably near it.
inline fn Centers.gap(self, point: [Vector], likely: Size, edit listed: [Size]) -> F32 {
  var gap = squared_distance(point, @at(likely))
  shadow = @shadow_of(point)
  rounding = vectors.rounding(@width)
  radius = gap.sqrt() * (1.0 + rounding) + 2.0 * rounding * @shadows.greatest_square.sqrt()
  count = @shadows.list_within(shadow, radius * radius + F32.smallest_normal(), edit listed)
  for center in listed[..count] {
    gap = vectors.lesser(squared_distance(point, @at(center)), gap)
  }

  gap
}

// Every eighth sensor goes into the same sum.
inline fn squared_distance(xs: [Vector], ys: [Vector]) -> F32 {
  require xs.size == ys.size

  var sums = [F32(0); 8]
  for at, x in xs {
    differences = vectors.minus(x, ys[at])
    squares = vectors.times(differences, differences)
    for lane in 0..8 { sums[lane] = sums[lane] + squares[lane] + squares[lane + 8] }
  }

  ((sums[0] + sums[4]) + (sums[2] + sums[6])) + ((sums[1] + sums[5]) + (sums[3] + sums[7]))
}

// A point whose exact gap is wide enough to be chosen in this round.
type Contender { point: Size, gap: F32, values: List<Vector> }

// A stretch of the points, with a bound on each one's gap.
type Stretch { bounds: List<F32>, highest: F32, contenders: List<Contender> = [] }

// Returns the required rows, and then others until there are `limit` or only copies are left. Of
// two that are equally far, the earlier is chosen.
pub fn choose(rows: [List<F32>], gauges: Gauges, required: [Size], limit: Size) -> List<Size> {
  require 1 <= required.size <= limit

  tested claim required.size <= result.size <= limit
  tested claim result[..required.size] == required

  var chosen = copy required, centers = first_centers(rows, gauges, required)
  var stretches = rows.chunks(stretch_size).map(part => {
    Stretch { bounds: List.filled(part.size, F32.infinity()), highest: F32.infinity() }
  })

  var floor = F32.infinity()
  while chosen.size < limit {
    highest = stretches.map(stretch => stretch.highest).max() else break
    if highest == 0.0 { break }
    floor = round_share * min(highest, floor)
    stretches.parallel_each((at, edit stretch) => {
      if stretch.highest >= floor {
        stretch.review(
          rows.chunk_up_to(at, stretch_size),
          at * stretch_size,
          gauges,
          centers,
          floor,
        )
      }
    })

    var contenders = List<Contender>()
    for edit stretch in stretches { contenders.append(stretch.contenders.take()) }
    while chosen.size < limit and not contenders.is_empty() {
      winner = contenders.remove(farthest(contenders))
      chosen.push(winner.point)
      centers.add(winner.values)
      stretches[winner.point / stretch_size].bounds[winner.point % stretch_size] = 0.0
      narrow(edit contenders, winner.values, floor, edit stretches)
    }
  }

  chosen
}

fn first_centers(rows: [List<F32>], gauges: Gauges, required: [Size]) -> Centers {
  step = rows.size.ceil_div(axes.fitted_rows)
  sample = rows.chunks(step).map(part => gauges.point_of(part[0])).flatten()
  width = vectors.needed_for(rows[0].size)
  fitted = Axes.fit(sample, width, 0.0, F32.infinity())
  var centers = Centers { shadows: Shadows.new(fitted.count), axes: fitted, width }
  for row in required { centers.add(gauges.point_of(rows[row])) }
  centers
}

// Lowers each bound that's at least `floor`, or else makes its point a contender.
simd fn Stretch.review(
  edit self,
  rows: [List<F32>],
  start: Size,
  gauges: Gauges,
  centers: Centers,
  floor: F32,
) {
  due = @due(floor)
  var points = List.filled(centers.width, [zeros; lanes])
  var listed = List<Size>.filled(centers.shadows.list_size(), 0)
  for first in 0..due.size by lanes {
    batch = due[first..].first_items(lanes)
    for k, at in batch {
      prefetch(rows, due[first + k..], centers.width)
      for part, edit values in points { values[k] = gauges.roughly_scaled(rows[at], part) }
    }

    shadows = centers.axes.shadows_of(points)
    likely = centers.shadows.likely_nearest_each(shadows, floor.sqrt(), edit listed)
    bounds = centers.bounds(points, likely, gauges.roughness)
    for k, at in batch {
      @bounds[at] = vectors.lesser(bounds[k], @bounds[at])
      if @bounds[at] < floor { continue }
      values = gauges.point_of(rows[at])
      gap = centers.gap(values, likely[k], edit listed)
      @bounds[at] = gap
      if gap >= floor {
        @contenders.push(Contender { point: start + at, gap, values })
      }
    }
  }

  var highest = zeros
  for at in 0..vectors.needed_for(@bounds.size) {
    highest = vectors.greatest_of(vectors.load(@bounds, at), highest)
  }

  @highest = vectors.greatest(highest)
}

// Asks for the values of a row in the next batch, and for the address of one in the batch after.
inline fn prefetch(rows: [List<F32>], due: [Size], width: Size) {
  if due.get(2 * lanes) is some(at) { rows.prefetch(at) }
  if due.get(lanes) is some(at) {
    row = rows[at]
    for part in 0..width { row.prefetch(part * lanes) }
  }
}

// Lists the points whose bounds are at least `floor`, which is above zero.
inline fn Stretch.due(self, floor: F32) -> List<Size> {
  var due = List<Size>()
  due.reserve_exact(@bounds.size)
  for at in 0..vectors.needed_for(@bounds.size) {
    bounds = vectors.load(@bounds, at)
    var found = masks.bitmask_x16(lane => bounds[lane] >= floor)
    while found != 0 {
      due.push(at * lanes + found.trailing_zeros())
      found &= found - 1
    }
  }

  due
}

fn farthest(contenders: [Contender]) -> Size {
  var farthest: Size = 0
  for at, contender in contenders {
    if contender.gap > contenders[farthest].gap { farthest = at }
  }

  farthest
}

// Takes a new center into account, and drops the contenders that it brings below `floor`.
simd fn narrow(
  edit contenders: List<Contender>,
  center: [Vector],
  floor: F32,
  edit stretches: [Stretch],
) {
  for edit contender in contenders {
    contender.gap = vectors.lesser(squared_distance(contender.values, center), contender.gap)
    if contender.gap < floor {
      stretches[contender.point / stretch_size].bounds[contender.point % stretch_size] =
        contender.gap
    }
  }

  contenders.retain(contender => contender.gap >= floor)
}
