// Finds the rows of a history that look like a fault, such as a trip, in which the load is gone and
// the exhaust is still hot. Such a row is like the running ones on most sensors, so it would get
// into their blends, and drag the expected values of the rest far off.
//
// Two rows are *linked* if no sensor differs wildly in them, and links join the states into groups.
// A group is *odd* if it's rare, and each of its states is like a common one on most sensors.
import parallel
import ./predictor { Predictor }
import ./sampling { Samples }
import ./sensor { Sensor }
import ./typical

// Odd groups have no more than one sampled row in this many between them.
const rows_per_odd_row = 64

// An error is common if one row in this many has one as large.
const rows_per_common_error = 32

// Rows are linked if they differ by up to this many common errors, since some healthy ones are a
// little larger. With 1, one drawn history had 4% of its healthy running called unfamiliar. With 3,
// a test in tests/rare_rows.tests fails.
const common_error_margin = 1.5

// Rough spreads will do, so they're measured on about this many rows, or on a quarter of the evened
// sample if that's fewer.
const trial_count = 256

// They're predicted from as many rows as the memory has, up to this many.
const most_plain_rows = 1024

// How far apart a sensor can be in two rows that are linked.
data Link { sensor: Size, most: F64 }

// Takes the rows that were chosen as states, and says which are odd. Any sampled rows that are
// linked to those are removed. It takes two states to measure anything, so two are always left in
// both.
pub fn screen(
  rows: [List<F32>],
  chosen: [Size],
  sensors: [Sensor],
  edit samples: Samples,
) -> Set<Size> {
  proved require every row in rows { sensor.is_in_trusted_ranges(row, sensors) }

  links = links_of(rows, samples, sensors, min(chosen.size, most_plain_rows))
  groups = grouped(rows, chosen, links)
  if groups.size == 1 { return Set() }

  evened = samples.evened()
  homes =
    parallel.map(evened, row => groups.find_where(group => is_linked(rows, row, group, links)))
  var counts = List.filled(groups.size, 0)
  for home in homes {
    if home is some(group) { counts[group] += 1 }
  }

  odd = odd_states(rows, groups, counts, evened.size / rows_per_odd_row, links)
  usual = chosen.filter(row => not odd.has(row))
  if odd.is_empty() or usual.size < 2 { return Set() }

  samples.remove(Set.of(parallel.filter(samples.all(), row => is_linked(rows, row, odd, links))))
  samples.overall.extend(usual[..2])
  Set.of(odd)
}

// The rarest groups go first, until they have `allowance` sampled rows between them. A group that
// has more than that by itself is common.
fn odd_states(
  rows: [List<F32>],
  groups: [List<Size>],
  counts: [Int],
  allowance: Int,
  links: [Link],
) -> List<Size> {
  order = counts.sorted_indexes((a, b) => a < b)
  common = order.filter(group => counts[group] > allowance).flat_map(group => groups[group])
  var odd = List<Size>(), left = allowance
  for group in order {
    if counts[group] > left { break }
    if groups[group].all(state => resembles(rows, state, common, links)) {
      odd.extend(groups[group])
      left -= counts[group]
    }
  }

  odd
}

// What's wild goes by spreads that odd rows have little say in. A memory has as much of a rare
// state as of a common one, so these come from a plain sample of `size` rows. A sensor that
// nothing predicts, such as a tank level, can't differ wildly, and isn't listed.
fn links_of(rows: [List<F32>], samples: Samples, sensors: [Sensor], size: Size) -> List<Link> {
  proved require every row in rows { sensor.is_in_trusted_ranges(row, sensors) }

  evened = samples.evened()
  plain = Predictor.new(sensors, sampling.some_of(evened, size).map(row => rows[row]))
  step = max(evened.size / trial_count, 4)
  var ways = samples.evened_ways().filter(way => not way.rows.is_empty())
  for edit way in ways {
    way.rows = sampling.some_of(way.rows, way.rows.size.ceil_div(step))
  }

  expected = parallel.map(ways, way => plain.predict_each(plain.sample(rows, way.rows)))

  enough = sampling.enough_rows(ways.sum(way => way.row_count), rows.size)
  links = parallel.filled_by(sensors.size, at => {
    errors = List.filled_by(ways.size, way => List.filled_by(ways[way].rows.size, number => {
      (F64(rows[ways[way].rows[number]][at]) - F64(expected[way][number][at])).abs()
    }))

    // An odd row in the sample spoils its neighbors' errors too, but not a way's middle one.
    middles = List.filled_by(ways.size, way => (reached(errors[way], 2), ways[way].row_count))
    spread = sensors[at].spread_for(typical.widest_in(middles, enough))

    // Nor is what happens often wild, as when a flag is on.
    often = reached(errors.flatten(), rows_per_common_error)
    Link { sensor: Size(at), most: max(typical.wild_factor * spread, common_error_margin * often) }
  })

  links.filter(link => link.most < sensors[link.sensor].trusted_range())
}

// The size that one error in so many reaches.
fn reached(errors: [F64], one_in: Size) -> F64 {
  errors.sorted()[errors.size - 1 - errors.size / one_in]
}

// Going on from the newest member crosses a group in a few steps, and soon leaves little to search.
fn grouped(rows: [List<F32>], chosen: [Size], links: [Link]) -> List<List<Size>> {
  var groups = List<List<Size>>(), left = copy chosen
  while left.pop() is some(first) {
    var group = List<Size>(), pending: List<Size> = [first]
    while pending.pop() is some(state) {
      group.push(state)
      left.retain(other => {
        joins = are_linked(rows[state], rows[other], links)
        if joins { pending.push(other) }
        not joins
      })
    }

    groups.push(group)
  }

  groups
}

inline fn Link.holds(self, a: [F32], b: [F32]) -> Bool {
  (F64(a[@sensor]) - F64(b[@sensor])).abs() <= @most
}

fn are_linked(a: [F32], b: [F32], links: [Link]) -> Bool { links.all(link => link.holds(a, b)) }

fn is_linked(rows: [List<F32>], row: Size, states: [Size], links: [Link]) -> Bool {
  states.any(state => are_linked(rows[row], rows[state], links))
}

// Says whether a row is like one of these states on most sensors.
fn resembles(rows: [List<F32>], row: Size, states: [Size], links: [Link]) -> Bool {
  states.any(state => 2 * links.count(link => link.holds(rows[row], rows[state])) > links.size)
}
