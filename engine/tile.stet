// Compares 64 points with 64 others on the grid. This is where nearly all of the time goes.
//
// A squared distance is |a|² + |b|² - 2 a·b, so the inner loop is a dot product, which takes one
// instruction for two coordinates of 16 pairs with AVX-512. The sums are exact. They use wrapping
// operators because a step may leave an i32, though the grid makes sure that a square doesn't.

import masks
import ./grid { Grid }

// In a mask, bit k stands for the point in a tile's lane k.
pub const lanes = 64
pub type Lane = Int where 0 <= it < lanes

// Pairs are compared in blocks of this shape, whose sums stay in registers.
const block_rows = 4
const block_columns = 32

pub type Tile {
  // Each lane's point, as an index into the cloud. The last tile may have lanes to spare.
  pub readonly points: List<Size>,
  pub readonly present: u64,
  pub readonly pulled_in: u64,
  // Two coordinates of every lane, side by side.
  steps: List<[i16; 2 * lanes]>,
  // Each lane's squared length, over all of the steps.
  lengths: [i32; lanes],
}

// What `compare` found, in space that's reused from one call to the next.
pub data Comparison {
  // For each row, the columns whose square is within the row's limit.
  candidates: [u64; lanes] = [u64(0); lanes],
  // Squared distances on the grid. Only the candidates' are up to date.
  squares: [[i32; lanes]; lanes] = [[i32(0); lanes]; lanes],
}

pub fn Tile.new(grid: Grid, points: [Size]) -> Tile {
  require points.size <= lanes

  var steps = List.filled(grid.dimensions.ceil_div(2), [i16(0); 2 * lanes])
  var lengths = [i32(0); lanes]
  for lane, point in points {
    for d, x in grid.point(point) {
      steps[d / 2][2 * lane + d % 2] = x
      lengths[lane] += i32(x) * i32(x)
    }
  }

  present = masks.bitmask_x64(lane => lane < points.size)
  pulled_in = masks.bitmask_x64(lane => lane < points.size and grid.is_pulled_in[points[lane]])
  Tile { points, present, pulled_in, steps, lengths }
}

// Returns the mask of the lanes whose points pass a test.
pub fn Tile.lanes_where(self, test: fn(Size) -> Bool) -> u64 {
  var mask: u64 = 0
  for lane, point in @points {
    if test(point) { mask |= bit(lane) }
  }

  mask
}

pub inline fn bit(lane: Lane) -> u64 { u64(1) << lane }

pub inline fn each_lane(mask: u64, visit: fn(Lane)) {
  var left = mask
  while left != 0 {
    visit(masks.first_set_bit(left))
    left = masks.clear_first_set_bit(left)
  }
}

// Compares the wanted rows with every column, and returns the rows that have candidates. What
// `found` holds for any other row is stale.
pub simd fn compare(
  rows: Tile,
  wanted: u64,
  limits: [i32; lanes],
  columns: Tile,
  edit found: Comparison,
) -> u64 {
  require rows.steps.size == columns.steps.size

  var matched: u64 = 0, top = 0
  while top <= lanes - block_rows {
    if (wanted >> top) & 0b1111 != 0 {
      for r in 0..block_rows { found.candidates[top + r] = 0 }
      compare_block(rows, top, limits, columns, 0, edit found)
      compare_block(rows, top, limits, columns, block_columns, edit found)
      for r in 0..block_rows {
        found.candidates[top + r] &= columns.present
        matched |= u64(found.candidates[top + r] != 0) << (top + r)
      }
    }

    top += block_rows
  }

  matched & wanted & rows.present
}

inline fn compare_block(
  rows: Tile,
  top: Int,
  limits: [i32; lanes],
  columns: Tile,
  left: Int,
  edit found: Comparison,
) {
  require 0 <= top <= lanes - block_rows, 0 <= left <= lanes - block_columns
  require rows.steps.size == columns.steps.size

  var dots = [[i32(0); block_columns]; block_rows]
  for step in 0..rows.steps.size {
    for r in 0..block_rows {
      x = i32(rows.steps[step][2 * (top + r)])
      y = i32(rows.steps[step][2 * (top + r) + 1])
      for k in 0..block_columns {
        first = x *% i32(columns.steps[step][2 * (left + k)])
        second = y *% i32(columns.steps[step][2 * (left + k) + 1])
        dots[r][k] = dots[r][k] +% (first +% second)
      }
    }
  }

  for r in 0..block_rows {
    var squares = [i32(0); block_columns], within: u32 = 0
    for k in 0..block_columns {
      squares[k] = rows.lengths[top + r] +% columns.lengths[left + k] -% 2 *% dots[r][k]
    }

    for k in 0..block_columns { found.squares[top + r][left + k] = squares[k] }
    for k in 0..block_columns {
      within |= if squares[k] <= limits[top + r] { u32(1) << k } else { 0 }
    }

    found.candidates[top + r] |= u64(within) << left
  }
}
