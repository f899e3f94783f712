// Up to 64 points, as offsets from their own center on a grid of their own. So 16 bits can see
// inside a clump, however far it is from the others.

import masks
import ./ball { Ball }
import ./cloud { Cloud }
import ./grid { Extent }

// In a mask, bit k stands for the point in a tile's lane k.
pub const lanes = 64
pub type Lane = Int where 0 <= it < lanes

// Two coordinates of every lane, side by side.
pub type Step = [i16; 2 * lanes]

// A dot product for each lane. The grids make sure that they fit, so they can be added up with the
// wrapping operators that vectors have.
pub type Sums = [i32; lanes]

pub type Tile {
  // Each lane's point, as an index into the cloud. There may be spare lanes, which repeat others or
  // hold zeros.
  pub readonly points: List<Size>,
  pub readonly present: u64,
  pub readonly ball: Ball,
  // Whether the points are all copies of one another.
  pub readonly is_one_place: Bool,
  // The size of a cell, and the most that rounding to one moved any point.
  pub readonly cell: F64,
  pub readonly error: F64,
  // If the ball's radius is infinite, these are all zero.
  pub readonly steps: List<Step>,
  // Each lane's squared length, in cells.
  pub readonly lengths: Sums,
}

pub simd fn Tile.new(cloud: Cloud, take points: List<Size>) -> Tile {
  require 1 <= points.size <= lanes

  center = ball.middle(points.size, lane => cloud.point(points[lane]))
  var extent = Extent {}
  for point in points { extent.include(cloud.point(point), center) }

  cell = extent.cell(cloud)
  var steps = List.filled(cloud.dimensions.ceil_div(2), [i16(0); 2 * lanes])
  var moved = 0.0
  if cell.is_finite() {
    // Lanes are written a cache line's worth at a time.
    var cells = List.filled(band * 2 * steps.size, i16(0))
    for first in 0..points.size by band {
      for k, point in points[first..].first_items(band) {
        edit rounded = cells.chunk(k, 2 * steps.size)
        moved = max(moved, grid.round_into(edit rounded, cloud.point(point), center, cell))
      }

      put_lanes(edit steps, first, cells)
    }
  }

  Tile {
    present: masks.bitmask_x64(lane => lane < points.size),
    points,
    ball: Ball { center, radius: cloud.root_at_most(extent.square) },
    is_one_place: extent.widest == 0.0,
    cell,
    error: grid.error(cloud, cell, moved),
    lengths: lengths_of(steps),
    steps,
  }
}

pub inline fn lengths_of(steps: [Step]) -> Sums {
  var lengths = [i32(0); lanes]
  for step in steps {
    for k in 0..lanes {
      (a, b) = (i32(step[2 * k]), i32(step[2 * k + 1]))
      lengths[k] = lengths[k] +% (a *% a +% b *% b)
    }
  }

  lengths
}

// Returns each lane's dot product with one other offset.
pub inline fn dots_with(steps: [Step], cells: [i16]) -> Sums {
  require cells.size == 2 * steps.size

  var dots = [i32(0); lanes]
  for s, step in steps {
    (x, y) = (i32(cells[2 * s]), i32(cells[2 * s + 1]))
    for k in 0..lanes {
      dots[k] = dots[k] +% (x *% i32(step[2 * k]) +% y *% i32(step[2 * k + 1]))
    }
  }

  dots
}

const band = 16

// `cells` has one lane's coordinates after another's.
inline fn put_lanes(edit steps: [Step], first: Size, cells: [i16]) {
  require first + band <= lanes, cells.size == band * 2 * steps.size

  stride = 2 * steps.size
  for s in 0..steps.size {
    for k in 0..band {
      (steps[s][2 * (first + k)], steps[s][2 * (first + k) + 1]) =
        (cells[k * stride + 2 * s], cells[k * stride + 2 * s + 1])
    }
  }
}

pub inline fn bit(lane: Lane) -> u64 { u64(1) << lane }

pub inline fn each_lane(mask: u64, visit: fn(Lane)) {
  var left = mask
  while left != 0 {
    visit(masks.first_set_bit(left))
    left = masks.clear_first_set_bit(left)
  }
}
