// Compares one tile's points, the rows, with another's, the columns. Most of the time goes here.
//
// If a and b are two points' offsets, and s is the shift between their centers, their squared
// distance is |s + a|² + (|b|² - 2 s·b) - 2 a·b. Only the last term needs both points.
//
// Before that, s·a and s·b say where each point lies along the line between the centers, and a row
// that's too far along it from all the columns is dropped.

import masks
import ./ball { Ball }
import ./bytes
import ./cloud { Cloud, estimate_square }
import ./estimates { finest_share, fits_f32, float_share, least_square, telling_dimensions }
import ./lanewise { Row, largest_of_half, smaller }
import ./limits { Limits, unwanted }
import ./shift { Shift, Side }
import ./tile { Lane, Tile, each_lane, half, lanes }
import ./words

// What `run` found, in space that's reused from one call to the next.
pub type Comparison {
  // Estimates of the squared distances. Only the candidates' are up to date.
  pub readonly squares: [Row; lanes],
  // An estimate is within this of the real square. For a pair that's beyond the largest limit, it
  // may be lower than that, but only as far as this below the limit's square.
  pub readonly tolerance: F32,
  // For each half of the columns and each row, the columns that may be within their limits.
  hits: [[u32; lanes]; 2],
  shift: List<i16>,
  byte_shift: List<i8>,
}

pub fn Comparison.new(cloud: Cloud) -> Comparison {
  Comparison {
    squares: [[F32(0); lanes]; lanes],
    tolerance: 0.0,
    hits: [[u32(0); lanes]; 2],
    shift: List.filled(cloud.dimensions.round_up(2), i16(0)),
    byte_shift: List.filled(cloud.dimensions.round_up(4), i8(0)),
  }
}

// Returns the columns that may be within their limits of a row.
pub inline fn Comparison.candidates(self, row: Lane) -> u64 {
  u64(@hits[0][row]) | (u64(@hits[1][row]) << half)
}

// Returns the rows that have candidates in one half of the columns.
pub inline fn Comparison.rows_with_candidates(self, side: Int) -> u64 {
  require 0 <= side <= 1

  masks.bitmask_x64(row => @hits[side][row] != 0)
}

// Returns the columns whose estimates are below a square. That's stale for all but the candidates.
pub inline fn Comparison.columns_below(self, row: Lane, square: F32) -> u64 {
  masks.bitmask_x64(column => @squares[row][column] < square)
}

// A tile is sparse, as one of strays is, if its radius is more than this many times the reach. A
// narrower one is likely to be part of a clump, where a first pass over a few dimensions would drop
// too few rows to pay for itself. It's a rough guess, which can cost time but never changes an
// answer.
const sparse = 1.5

// Compares the wanted rows with the columns, and returns the rows that have candidates.
pub fn Comparison.run(
  edit self,
  cloud: Cloud,
  rows: Tile,
  wanted: u64,
  columns: Tile,
  limits: Limits,
) -> u64 {
  reach = limits.reach
  var hopeful = wanted & lanes_near(cloud, rows, columns.ball, reach)
  near = lanes_near(cloud, columns, rows.ball, reach)
  if hopeful == 0 or near == 0 { return 0 }

  var near_limits = copy limits
  each_lane(columns.present & ~near, column => near_limits.lower(column, unwanted))

  // In many dimensions, the squared distance across two sparse tiles is usually about a² + b² or
  // more, which is at least 2ab.
  (a, b) = (rows.ball.radius, columns.ball.radius)
  if min(a, b) > sparse * reach
      and telling_dimensions(cloud, 2.0 * a * b, reach) is some(dimensions) {
    hopeful = @run_over(dimensions, cloud, rows, [hopeful; 2], columns, near_limits)
  }

  if hopeful == 0 { return 0 }
  @run_over(cloud.dimensions, cloud, rows, [hopeful; 2], columns, near_limits)
}

// Returns the lanes of a tile that may be within reach of a ball. If the tile is too wide for
// estimates to tell, its points are measured.
inline fn lanes_near(cloud: Cloud, tile: Tile, ball: Ball, reach: F64) -> u64 {
  farthest = ball.radius + reach
  if farthest >= finest_share * tile.ball.radius { return tile.present }

  var near: u64 = 0
  for lane, point in tile.points {
    apart = cloud.root_lower_bound(estimate_square(cloud.point(point), ball.center))
    near |= u64(apart <= farthest) << lane
  }

  near
}

// Compares a tile with itself. A row may lack the candidates that come after it, which have it.
pub fn Comparison.run_within(edit self, cloud: Cloud, tile: Tile, limits: Limits) -> u64 {
  @run_over(
    cloud.dimensions,
    cloud,
    tile,
    [tile.present, (tile.present >> half) << half],
    tile,
    limits,
  )
}

// Does `run`'s work as if there were only so many dimensions. Each half of the columns has its own
// wanted rows.
fn Comparison.run_over(
  edit self,
  dimensions: Size,
  cloud: Cloud,
  rows: Tile,
  wanted: [u64; 2],
  columns: Tile,
  limits: Limits,
) -> u64 {
  if dimensions == cloud.dimensions
      and @run_on_bytes(cloud, rows, wanted, columns, limits) is some(matched) {
    return matched
  }

  @run_on_words(dimensions, cloud, rows, wanted, columns, limits)
}

simd fn Comparison.run_on_words(
  edit self,
  dimensions: Size,
  cloud: Cloud,
  rows: Tile,
  wanted: [u64; 2],
  columns: Tile,
  limits: Limits,
) -> u64 {
  shift = Shift(
    cloud,
    limits.scale,
    rows.ball.center[..dimensions],
    columns.ball.center[..dimensions],
    edit @shift,
  )
  rows.with_words(dimensions, row_steps => columns.with_words(dimensions, column_steps => {
    from = Side.of_words(cloud, rows, row_steps, @shift, shift, 1.0)
    to = Side.of_words(cloud, columns, column_steps, @shift, shift, -1.0)
    plan = Plan.of(rows, from, columns, to, shift, limits)
      else return @give_up(wanted[0] | wanted[1], columns, limits)

    @carry_out(
      plan,
      wanted,
      (chosen, side) => words.block(row_steps, chosen, column_steps, side),
      (chosen, side) => words.block(row_steps, chosen, column_steps, side),
    )
  }))
}

// Returns none unless both tiles are in bytes, and the shift between them fits in bytes too.
simd fn Comparison.run_on_bytes(
  edit self,
  cloud: Cloud,
  rows: Tile,
  wanted: [u64; 2],
  columns: Tile,
  limits: Limits,
) -> u64? {
  :bytes(a) = rows.offsets else return none
  :bytes(b) = columns.offsets else return none
  shift = try Shift.in_bytes(
    cloud,
    limits.scale,
    rows.ball.center,
    columns.ball.center,
    edit @shift,
    edit @byte_shift,
  )
  from = Side(rows, rows.lengths, a.dots_with(@byte_shift), shift, 1.0)
  to = Side(columns, columns.lengths, b.dots_with(@byte_shift), shift, -1.0)
  @carry_out(
    try Plan.of(rows, from, columns, to, shift, limits),
    wanted,
    (chosen, side) => bytes.block(a, chosen, b, side),
    (chosen, side) => bytes.block(a, chosen, b, side),
  )
}

// What's known of two tiles before any two of their points are compared.
data Plan {
  // For each half of the columns, the rows that may be near.
  hopeful: [u64; 2],
  // A pair's square is its row's term plus its column's, plus `factor` times their dot product.
  rows: Row,
  columns: Row,
  factor: F32,
  tolerance: F32,
  // The highest estimate that's a candidate, for each column.
  ceilings: Row,
}

// Returns none if the distances are too long for an F32.
inline fn Plan.of(
  rows: Tile,
  from: Side,
  columns: Tile,
  to: Side,
  shift: Shift,
  limits: Limits,
) -> Plan? {
  (scale, reach) = (limits.scale, limits.reach)
  error = (rows.error + columns.error) * scale + shift.error
  span = shift.length + (rows.ball.radius + columns.ball.radius) * scale + error
  if not fits_f32(span, max(rows.cell, columns.cell) * scale) { return none }

  float_error = float_share * span * span + least_square
  tolerance = F32(error * (2.0 * min(span, 1.001 * reach * scale) + error) + float_error)
  slack = F32(2.0 * error + float_share * span + 1e-18)

  var lean = [F32(0); lanes], ceilings = [F32(0); lanes], own = [F32(0); lanes]
  row_radius = F32(rows.ball.radius * scale) + slack
  for k in 0..lanes {
    // A column that can't reach the rows' ball is left out.
    farthest = row_radius + limits.columns[k]
    is_near = to.squares[k] <= 1.00001 * farthest * farthest + F32(float_error)
    is_wanted = is_near & (limits.columns[k] >= 0.0) & ((columns.present >> k) & 1 != 0)
    lean[k] = if is_wanted { limits.columns[k] - to.along[k] } else { unwanted }
    ceilings[k] = if is_wanted {
      limits.columns[k] * limits.columns[k] + tolerance
    } else {
      unwanted
    }

    own[k] = to.squares[k] - F32(shift.length * shift.length)
  }

  farthest = F32((columns.ball.radius + reach) * scale) + slack
  near_square = 1.00001 * farthest * farthest + F32(float_error)
  near = masks.bitmask_x64(k => from.squares[k] <= near_square)
  var hopeful = [u64(0); 2]
  for side in 0..2 {
    last = largest_of_half(lean, side) + slack - F32(shift.length)
    hopeful[side] = near & masks.bitmask_x64(k => from.along[k] <= last)
  }

  factor = F32(-2.0 * (rows.cell * scale) * (columns.cell * scale))
  Plan { hopeful, rows: from.squares, columns: own, factor, tolerance, ceilings }
}

// Makes every pair a candidate.
fn Comparison.give_up(edit self, wanted: u64, columns: Tile, limits: Limits) -> u64 {
  all = columns.present & masks.bitmask_x64(k => limits.columns[k] >= 0.0)
  @squares = [[F32(0); lanes]; lanes]
  @tolerance = F32.infinity()
  @hits = [[u32(0); lanes]; 2]
  each_lane(wanted, row => {
    (@hits[0][row], @hits[1][row]) = (u32.wrap(all), u32(all >> half))
  })

  if all == 0 { 0 } else { wanted }
}

// `eight` and `four` return the dot products of so many rows with one half of the columns.
inline fn Comparison.carry_out(
  edit self,
  plan: Plan,
  wanted: [u64; 2],
  eight: fn([Lane; 8], Int) -> [[i32; half]; 8],
  four: fn([Lane; 4], Int) -> [[i32; half]; 4],
) -> u64 {
  @tolerance = plan.tolerance
  @hits = [[u32(0); lanes]; 2]
  for side in 0..2 {
    var left = wanted[side] & plan.hopeful[side]
    while left.count_ones() > 4 {
      chosen = take_rows<8>(edit left)
      @record(plan, chosen, side, eight(chosen, side))
    }

    if left != 0 {
      chosen = take_rows<4>(edit left)
      @record(plan, chosen, side, four(chosen, side))
    }
  }

  masks.bitmask_x64(row => (@hits[0][row] | @hits[1][row]) != 0)
}

// If there are too few rows left, the last is repeated.
inline fn take_rows<height>(edit left: u64) -> [Lane; height] {
  var chosen: [Lane; height] = [0; height], row: Lane = 0
  for r in 0..height {
    if left != 0 { row = masks.first_set_bit(left) }
    left &= left -% 1
    chosen[r] = row
  }

  chosen
}

// Turns a block of dot products into estimates and candidates.
inline fn Comparison.record<height>(
  edit self,
  plan: Plan,
  chosen: [Lane; height],
  side: Int,
  products: [[i32; half]; height],
) {
  require 0 <= side <= 1

  start = half * side

  // Many blocks have no candidate at all, which each column's least square shows.
  var partial = [[F32(0); half]; height], least = [F32.infinity(); half]
  for r in 0..height {
    term = plan.rows[chosen[r]]
    for k in 0..half {
      partial[r][k] = F32(products[r][k]).mul_add(plan.factor, term)
      least[k] = smaller(least[k], partial[r][k])
    }
  }

  if masks.bitmask_x32(k => least[k] + plan.columns[start + k] <= plan.ceilings[start + k]) == 0 {
    return
  }

  for r in 0..height {
    at = chosen[r]
    var squares = [F32(0); half], hits: u32 = 0
    for k in 0..half { squares[k] = partial[r][k] + plan.columns[start + k] }
    for k in 0..half { @squares[at][start + k] = squares[k] }
    for k in 0..half {
      hits |= if squares[k] <= plan.ceilings[start + k] { u32(1) << k } else { 0 }
    }

    @hits[side][at] = hits
  }
}
