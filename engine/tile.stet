// Up to 64 points, as offsets from their own center on a grid of their own. So 16 bits can see
// inside a clump, however far it is from the others.

import masks
import ./ball { Ball }
import ./cloud { Cloud }
import ./grid { Extent }
import ./words

// In a mask, bit k stands for the point in a tile's lane k.
pub const lanes = 64
pub type Lane = Int where 0 <= it < lanes

// Columns are compared half a tile at a time, so that the sums for eight rows stay in registers.
pub const half = 32

// Lanes are filled this many at a time, which is a cache line's worth.
pub const band = 16

// A dot product for each lane.
pub type Sums = [i32; lanes]

pub type Tile {
  // Each lane's point, as an index into the cloud. There may be spare lanes, which repeat others or
  // hold zeros.
  pub readonly points: List<Size>,
  pub readonly present: u64,
  pub readonly ball: Ball,
  // Whether the points are all copies of one another.
  pub readonly is_one_place: Bool,
  // The size of a cell, and the most that rounding to one moved any point.
  pub readonly cell: F64,
  pub readonly error: F64,
  // If the ball's radius is infinite, these are all zero.
  pub readonly steps: List<words.Step>,
  // Each lane's squared length, in cells.
  pub readonly lengths: Sums,
}

pub simd fn Tile.new(cloud: Cloud, take points: List<Size>) -> Tile {
  require 1 <= points.size <= lanes

  center = ball.middle(points.size, lane => cloud.point(points[lane]))
  var extent = Extent {}
  for point in points { extent.include(cloud.point(point), center) }

  cell = extent.cell(cloud)
  var steps = List.filled(cloud.dimensions.ceil_div(2), [i16(0); 2 * lanes])
  var moved = 0.0
  if cell.is_finite() {
    var cells = List.filled(band * 2 * steps.size, i16(0))
    for first in 0..points.size by band {
      for k, point in points[first..].first_items(band) {
        edit rounded = cells.chunk(k, 2 * steps.size)
        moved = max(moved, grid.round_into(edit rounded, cloud.point(point), center, cell))
      }

      words.put_band(edit steps, first, cells)
    }
  }

  Tile {
    present: masks.bitmask_x64(lane => lane < points.size),
    points,
    ball: Ball { center, radius: cloud.root_at_most(extent.square) },
    is_one_place: extent.widest == 0.0,
    cell,
    error: grid.error(cloud, cell, moved),
    lengths: words.lengths(steps),
    steps,
  }
}

pub inline fn bit(lane: Lane) -> u64 { u64(1) << lane }

pub inline fn each_lane(mask: u64, visit: fn(Lane)) {
  var left = mask
  while left != 0 {
    visit(masks.first_set_bit(left))
    left = masks.clear_first_set_bit(left)
  }
}
