// Compares 64 points with 64 others on the grid. This is where nearly all of the time goes.
//
// A squared distance is |a|² + |b|² - 2 a·b, so the inner loop is a dot product, which takes one
// instruction for two coordinates of 16 pairs with AVX-512. The sums are exact. They use wrapping
// operators because a step may leave an i32, though the grid makes sure that a square doesn't.
//
// The dimensions are taken in stages, each as long as all those before it. More dimensions can only
// add to a distance, so a block of pairs is dropped after any stage that puts them all too far
// apart.

import masks
import ./grid { Grid }

// In a mask, bit k stands for the point in a tile's lane k.
pub const lanes = 64
pub type Lane = Int where 0 <= it < lanes

// Pairs are compared in blocks of this shape, whose sums stay in registers.
const block_rows = 4
const block_columns = 32

const first_stage_steps = 8

pub type Tile {
  // Each lane's point, as an index into the cloud. The last tile may have lanes to spare.
  pub readonly points: List<Size>,
  pub readonly present: u64,
  pub readonly pulled_in: u64,
  // Two coordinates of every lane, side by side.
  steps: List<[i16; 2 * lanes]>,
  // Each lane's squared length, up to the end of each stage.
  lengths: List<[i32; lanes]>,
}

// What `compare` found, in space that's reused from one call to the next.
pub data Comparison {
  // For each row, the columns whose square is within the row's limit.
  candidates: [u64; lanes] = [u64(0); lanes],
  // Squared distances on the grid. Only the candidates' are up to date.
  squares: [[i32; lanes]; lanes] = [[i32(0); lanes]; lanes],
}

// `dimensions` has each of the grid's dimensions once, in the same order for every tile.
pub fn Tile.new(grid: Grid, points: [Size], dimensions: [Size]) -> Tile {
  require points.size <= lanes, dimensions.size == grid.dimensions

  var steps = List.filled(dimensions.size.ceil_div(2), [i16(0); 2 * lanes])
  for lane, point in points {
    cells = grid.point(point)
    for at, d in dimensions { steps[at / 2][2 * lane + at % 2] = cells[d] }
  }

  var lengths = List<[i32; lanes]>(), so_far = [i32(0); lanes], done: Size = 0
  while done < steps.size {
    decreases steps.size - done

    end = stage_end(done, steps.size)
    for step in steps[done..end] {
      for k, x in step { so_far[k / 2] += i32(x) * i32(x) }
    }

    lengths.push(so_far)
    done = end
  }

  present = masks.bitmask_x64(lane => lane < points.size)
  pulled_in = masks.bitmask_x64(lane => lane < points.size and grid.is_pulled_in[points[lane]])
  Tile { points, present, pulled_in, steps, lengths }
}

inline fn stage_end(start: Size, steps: Size) -> Size {
  min(max(2 * start, first_stage_steps), steps)
}

// Starts to load the first stage into the cache. Most comparisons read no more than that, which is
// too little for the processor to see it coming.
pub inline fn Tile.prefetch(self) {
  for step in 0..first_stage_steps { @steps.prefetch(step) }
  @lengths.prefetch(0)
}

// Returns the mask of the lanes whose points pass a test.
pub fn Tile.lanes_where(self, test: fn(Size) -> Bool) -> u64 {
  var mask: u64 = 0
  for lane, point in @points {
    if test(point) { mask |= bit(lane) }
  }

  mask
}

pub inline fn bit(lane: Lane) -> u64 { u64(1) << lane }

pub inline fn each_lane(mask: u64, visit: fn(Lane)) {
  var left = mask
  while left != 0 {
    visit(masks.first_set_bit(left))
    left = masks.clear_first_set_bit(left)
  }
}

// Compares the wanted rows with every column, and returns the rows that have candidates. What
// `found` holds for any other row is stale.
pub simd fn compare(
  rows: Tile,
  wanted: u64,
  limits: [i32; lanes],
  columns: Tile,
  edit found: Comparison,
) -> u64 {
  require rows.steps.size == columns.steps.size

  // This has a bit for the top row of each block that's wanted.
  tops = (wanted | (wanted >> 1) | (wanted >> 2) | (wanted >> 3)) & 0x1111_1111_1111_1111
  var matched: u64 = 0
  for left in 0..lanes by block_columns {
    each_lane(
      tops,
      top => compare_block(rows, top, limits, columns, left, edit matched, edit found),
    )
  }

  matched & wanted & rows.present
}

inline fn compare_block(
  rows: Tile,
  top: Int,
  limits: [i32; lanes],
  columns: Tile,
  left: Int,
  edit matched: u64,
  edit found: Comparison,
) {
  require 0 <= top <= lanes - block_rows, 0 <= left <= lanes - block_columns
  require rows.steps.size == columns.steps.size

  var dots = [[i32(0); block_columns]; block_rows], stage: Size = 0, done: Size = 0
  loop {
    end = stage_end(done, rows.steps.size)
    for step in done..end {
      for r in 0..block_rows {
        x = i32(rows.steps[step][2 * (top + r)])
        y = i32(rows.steps[step][2 * (top + r) + 1])
        for k in 0..block_columns {
          first = x *% i32(columns.steps[step][2 * (left + k)])
          second = y *% i32(columns.steps[step][2 * (left + k) + 1])
          dots[r][k] = dots[r][k] +% (first +% second)
        }
      }
    }

    // A square is within its limit only if a·b - (|a|² - limit) / 2 >= |b|² / 2. Rounding the
    // halves down can only keep a block.
    row_lengths = rows.lengths[stage]
    column_lengths = columns.lengths[stage]
    var best = [i32.min_value(); block_columns]
    for r in 0..block_rows {
      handicap = (row_lengths[top + r] -% limits[top + r]) >> 1
      for k in 0..block_columns { best[k] = max(best[k], dots[r][k] -% handicap) }
    }

    for k in 0..block_columns { best[k] = best[k] -% (column_lengths[left + k] >> 1) }
    hopeful = masks.bitmask_x32(k => best[k] >= 0)
    if hopeful == 0 { return }
    if end == rows.steps.size { break }
    (stage, done) = (stage + 1, end)
  }

  for r in 0..block_rows {
    row = top + r
    var squares = [i32(0); block_columns], within: u32 = 0
    for k in 0..block_columns {
      squares[k] = rows.lengths[stage][row] +% columns.lengths[stage][left + k] -% 2 *% dots[r][k]
    }

    for k in 0..block_columns { found.squares[row][left + k] = squares[k] }
    for k in 0..block_columns {
      within |= if squares[k] <= limits[row] { u32(1) << k } else { 0 }
    }

    earlier = if matched & bit(row) != 0 { found.candidates[row] } else { 0 }
    added = (u64(within) << left) & columns.present
    found.candidates[row] = earlier | added
    matched |= u64(added != 0) << row
  }
}
