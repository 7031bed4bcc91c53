// The shadows of a list of rows, kept so that all of them can be searched in a few instructions.
import masks
import ./axes { Shadow, axis_count }
import ./vectors { Vector, lanes, least_of, times_plus }

// A block holds as many rows as a mask has bits.
const block_size = 64
const block_vectors = block_size / lanes

type Column = [Vector; block_vectors]

// The squared distance between shadows a and b is a·a - 2a·b + b·b. For a row a, this has a·a and
// each part of -2a, so comparing it with b takes one multiply-add for each axis.
type Block {
  // These two are infinite where there's no row. The first is the whole row's, and not its
  // shadow's.
  row_squares: Column = [[F32.infinity(); lanes]; block_vectors],
  shadow_squares: Column = [[F32.infinity(); lanes]; block_vectors],
  factors: [Column; axis_count] = [[vectors.zeros; block_vectors]; axis_count],
}

pub type Shadows {
  used_axes: Size,
  pub readonly count: Size = 0,
  blocks: List<Block> = [],
  // The greatest squared distance of a row from the center.
  pub readonly greatest_square: F32 = 0.0,
}

pub fn Shadows.new(used_axes: Size) -> Shadows { Shadows { used_axes } }

inline fn squared_length(shadow: Shadow) -> F32 {
  (shadow[0] * shadow[0] + shadow[1] * shadow[1]) + (shadow[2] * shadow[2] + shadow[3] * shadow[3])
}

// Adds a row, given its shadow and its squared distance from the center.
pub fn Shadows.add(edit self, shadow: Shadow, square: F32) {
  if @count % block_size == 0 { @blocks.push(Block {}) }
  edit block = @blocks[@count / block_size]
  (at, lane) = (@count % block_size / lanes, @count % lanes)
  block.row_squares[at][lane] = square
  block.shadow_squares[at][lane] = squared_length(shadow)
  for axis in 0..axis_count { block.factors[axis][at][lane] = -2.0 * shadow[axis] }
  @greatest_square = max(@greatest_square, square)
  @count += 1
}

inline fn Block.scores(self, squares: Vector, at: Size, shadow: Shadow, used_axes: Size) -> Vector {
  var scores = squares
  for axis in 0..used_axes {
    scores = times_plus(@factors[axis][at], vectors.all(shadow[axis]), scores)
  }

  scores
}

// Guesses which row is nearest to a state with this shadow. It's the row that's nearest to the
// shadow itself, since what the axes leave out of two states is mostly unrelated noise.
pub inline fn Shadows.likely_nearest(self, shadow: Shadow) -> Size {
  if @used_axes <= 2 { @nearest_on(2, shadow) } else { @nearest_on(axis_count, shadow) }
}

inline fn Shadows.nearest_on(self, used_axes: Size, shadow: Shadow) -> Size {
  var best = vectors.all(F32.infinity()), best_blocks = [u32(0); lanes]
  for number, block in @blocks {
    var scores = [vectors.zeros; block_vectors]
    for at in 0..block_vectors {
      scores[at] = block.scores(block.row_squares[at], at, shadow, used_axes)
    }

    lowest = least_of(least_of(scores[0], scores[1]), least_of(scores[2], scores[3]))
    this_block = u32(number)
    for lane in 0..lanes {
      best_blocks[lane] = if lowest[lane] < best[lane] { this_block } else { best_blocks[lane] }
    }

    best = least_of(lowest, best)
  }

  lowest = vectors.least(best)
  winners = masks.bitmask_x16(lane => best[lane] == lowest)
  number = Int(best_blocks[winners.trailing_zeros() % lanes])
  block = @blocks[number]
  found = block.within(block.row_squares, lowest, shadow, used_axes)

  // Nothing is found if the shadow isn't finite, and then any row will do.
  if found == 0 or lowest == F32.infinity() {
    0
  } else {
    number * block_size + found.trailing_zeros()
  }
}

// Makes the same guess, more slowly, from all the rows but one.
pub simd fn Shadows.likely_nearest_but(self, ignored_row: Size, shadow: Shadow) -> Size {
  require @count > 1

  var likely: Size = if ignored_row == 0 { 1 } else { 0 }, lowest = F32.infinity()
  for number, block in @blocks {
    var found = block.within(block.row_squares, lowest, shadow, axis_count)
    while found != 0 {
      bit = found.trailing_zeros()
      found &= found - 1
      score =
        block.scores(block.row_squares[bit / lanes], bit / lanes, shadow, axis_count)[bit % lanes]
      row = number * block_size + bit
      if score < lowest and row != ignored_row { (likely, lowest) = (row, score) }
    }
  }

  likely
}

// Makes that guess for sixteen shadows at once, given their positions on each axis. It passes over
// the rows that are more than `reach` from all of them, so it's quick when they're close together.
pub inline fn Shadows.likely_nearest_each(
  self,
  shadows: [Vector; axis_count],
  reach: F32,
  edit listed: [Size],
) -> [u32; lanes] {
  var middle = [F32(0); axis_count], squares = vectors.zeros
  for axis in 0..axis_count {
    middle[axis] = shadows[axis][lanes / 2]
    offsets = vectors.minus(shadows[axis], vectors.all(middle[axis]))
    squares = times_plus(offsets, offsets, squares)
  }

  radius = vectors.greatest(squares).sqrt() + reach
  count = @list_within(middle, radius * radius, edit listed)
  var best = vectors.all(F32.infinity()), likely = [u32(0); lanes]
  for row in listed[..count] {
    block = @blocks[row / block_size]
    (at, k, this_row) = (row % block_size / lanes, row % lanes, u32(row))
    var scores = vectors.all(block.row_squares[at][k])
    for axis in 0..axis_count {
      scores = times_plus(vectors.all(block.factors[axis][at][k]), shadows[axis], scores)
    }

    for lane in 0..lanes {
      likely[lane] = if scores[lane] < best[lane] { this_row } else { likely[lane] }
    }

    best = least_of(scores, best)
  }

  likely
}

// Sets a bit for each row whose score isn't above the limit.
inline fn Block.within(self, squares: Column, limit: F32, shadow: Shadow, used_axes: Size) -> u64 {
  var found: u64 = 0
  for at in 0..block_vectors {
    scores = @scores(squares[at], at, shadow, used_axes)
    found |= u64(masks.bitmask_x16(lane => scores[lane] <= limit)) << (at * lanes)
  }

  found
}

// The room that `list_within` needs, since it may write a little past what it lists.
pub inline fn Shadows.list_size(self) -> Size { @count + 4 }

// Lists in order the rows whose shadows may be within a squared distance of this one, and returns
// how many there are. It lists every row if the distance or the shadow isn't finite.
pub inline fn Shadows.list_within(self, shadow: Shadow, square: F32, edit listed: [Size]) -> Size {
  require listed.size == @list_size()

  // A score is the difference of two large numbers, so it's allowed some of their rounding.
  own = squared_length(shadow)
  limit = square - own + 2e-6 * (own + @greatest_square)
  if not limit.is_finite() {
    for row in 0..@count { listed[row] = row }
    return @count
  }

  if @used_axes <= 2 {
    @list_on(2, shadow, limit, edit listed)
  } else {
    @list_on(axis_count, shadow, limit, edit listed)
  }
}

inline fn Shadows.list_on(
  self,
  used_axes: Size,
  shadow: Shadow,
  limit: F32,
  edit listed: [Size],
) -> Size {
  var count: Size = 0
  for number, block in @blocks {
    var found = block.within(block.shadow_squares, limit, shadow, used_axes), end = count
    count += found.count_ones()

    // Writing four whether or not they're there saves branches that can't be predicted.
    loop {
      edit four = listed[end..][..4]
      for k in 0..4 {
        four[k] = number * block_size + found.trailing_zeros()
        found &= found -% 1
      }

      if found == 0 { break }
      end += 4
    }
  }

  count
}
