// Picks the rows of a history that learning measures. A plain sample is mostly of whatever the
// machine did most, so the history is also divided into ways of running, and each is sampled.
//
// A way is just the rows that are nearest to one center. What a person would call one way of
// running, such as being stopped, is usually several of these.
import parallel
import random
import ./centers { Centers }
import ./gauges { Gauges }
import ./selection
import ./sensor { Sensor }

// The plain sample has about this many rows, which pins a spread to within a few percent.
const sample_size = 4096

// The ways' samples have no more between them.
const way_sample_size = sample_size / centers.most

// A history of up to this many rows is too short to divide.
const short_history = 1000

// The centers are chosen from this many rows. With more, rare rows could be most of the centers.
const candidate_count = 1024

// This many rows are sorted into ways, so that a fiftieth of them is still some hundreds.
const survey_size = 32_768

// The rarest way that README.md covers has about this many rows in an evened sample.
const evened_rows = 256

pub data Samples { overall: List<Size>, by_way: List<WaySample> }

// The rows that were picked from one way, by their numbers in the history. `row_count` is about how
// many it has in all.
pub data WaySample { center: Size, rows: List<Size>, row_count: Size }

// The overall sample begins with the required rows.
pub fn Samples.of(rows: [List<F32>], sensors: [Sensor], required: [Size]) -> Samples {
  Samples {
    overall: required + from_all(rows.size, sample_size),
    by_way: if rows.size > short_history { from_each_way(rows, sensors) } else { [] },
  }
}

pub fn Samples.all(self) -> List<Size> { @overall + @by_way.flat_map(way => way.rows) }

// Returns rows in which no way of running that README.md covers is rare, and any rarer one is.
pub fn Samples.evened(self) -> List<Size> { @evened_ways().flat_map(way => way.rows) }

// A rare way's own sample may be as large as any, so this cuts each to its share. A history that
// isn't divided is one way.
pub fn Samples.evened_ways(self) -> List<WaySample> {
  if @by_way.is_empty() {
    return [WaySample { center: 0, rows: @overall, row_count: @overall.size }]
  }

  promised = promised_rows(@by_way.sum(way => way.row_count))
  @by_way.map(way => {
    WaySample { ..way, rows: some_of(way.rows, (way.row_count * evened_rows).ceil_div(promised)) }
  })
}

pub fn Samples.remove(edit self, unwanted: Set<Size>) {
  @overall.retain(row => not unwanted.has(row))
  for edit way in @by_way { way.rows.retain(row => not unwanted.has(row)) }
}

// Ways of running are rare if they have fewer rows than this between them, where all the ways have
// `counted`. It's two thirds of what README.md promises to cover, since a commoner way may overlap
// one and take some of its rows. But an eighth of a short history isn't rare, and nor is most of
// what was counted.
pub fn enough_rows(counted: Size, row_count: Size) -> Size {
  min(min(promised_rows(row_count), counted) * 2 / 3, row_count / 8)
}

fn promised_rows(row_count: Size) -> Size { max(row_count / 50, 1000) }

fn from_each_way(rows: [List<F32>], sensors: [Sensor]) -> List<WaySample> {
  candidates = from_all(rows.size, candidate_count)
  chosen =
    selection.choose(candidates.map(row => rows[row]), Gauges.new(sensors), [0], centers.most)
  all = Centers.new(sensors, chosen.map(at => rows[candidates[at]]))

  surveyed = from_all(rows.size, survey_size)
  var members = List.filled(chosen.size, List<(Size, F32)>())
  for at, (way, square) in parallel.map(surveyed, row => all.nearest(rows[row])) {
    members[way].push((surveyed[at], square))
  }

  parallel.filled_by(chosen.size, way => WaySample {
    center: candidates[chosen[way]],
    rows: some_of(without_strays(members[way]), way_sample_size),
    row_count: members[way].size * rows.size / surveyed.size,
  })
}

// Takes a row from each stretch of the history. A fixed step could fall in time with a daily cycle.
fn from_all(row_count: Size, most: Size) -> List<Size> {
  count = min(row_count, most)
  var rng = random.new(0)
  List.filled_by(count, at => {
    start = at * row_count / count
    start + rng.below((at + 1) * row_count / count - start)
  })
}

pub fn some_of(rows: [Size], most: Size) -> List<Size> {
  from_all(rows.size, most).map(at => rows[at])
}

// A rare row is nearest to some center, however unlike it. So this leaves out those that are over
// twice as far as the middle one, given the square of each one's distance.
fn without_strays(members: [(Size, F32)]) -> List<Size> {
  middle = members.map(((_, square)) => square).sorted().get(members.size / 2) else return []
  members.filter(((_, square)) => square <= 4.0 * middle).map(((row, _)) => row)
}
