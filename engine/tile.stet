// Up to 64 points, as offsets from their own center on a grid of their own. So 16 bits can see
// inside a clump, however far it is from the others.

import masks
import ./ball { Ball }
import ./bytes { Bytes }
import ./cloud { Cloud, is_whole }
import ./grid { Extent }
import ./words

// In a mask, bit k stands for the point in a tile's lane k.
pub const lanes = 64
pub type Lane = Int where 0 <= it < lanes

// Columns are compared half a tile at a time, so that the sums for eight rows stay in registers.
pub const half = 32

// Lanes are filled this many at a time, which is a cache line's worth.
pub const band = 16

// A dot product for each lane.
pub type Sums = [i32; lanes]

pub type Offsets = words(List<words.Step>) | bytes(Bytes)

pub type Tile {
  // Each lane's point, as an index into the cloud. There may be spare lanes, which repeat others or
  // hold zeros.
  pub readonly points: List<Size>,
  pub readonly present: u64,
  pub readonly ball: Ball,
  // Whether the points are all copies of one another.
  pub readonly is_one_place: Bool,
  // Whether all of their coordinates are whole numbers.
  pub readonly is_whole: Bool,
  // The size of a cell, and the most that rounding to one moved any point.
  pub readonly cell: F64,
  pub readonly error: F64,
  // If the ball's radius is infinite, these are all zero.
  pub readonly offsets: Offsets,
  // Each lane's squared length, in cells.
  pub readonly lengths: Sums,
}
  claim 1 <= @points.size <= lanes
  claim if @offsets is :words(steps) { words.are_short(steps) }
  claim every lane in 0..lanes { has_bit(@present, lane) == (lane < @points.size) }

pub simd fn Tile.new(cloud: Cloud, take points: List<Size>) -> Tile {
  require 1 <= points.size <= lanes

  var center = ball.middle(points.size, lane => cloud.point(points[lane]))
  are_whole = points.all(point => is_whole(cloud.point(point)))
  if are_whole {
    for edit x in center { x = x.round_half_even() }
  }

  var extent = Extent {}
  for point in points { extent.include(cloud.point(point), center) }

  finest = extent.cell(cloud)
  fits_bytes = are_whole
    and extent.widest <= bytes.widest
    and finest <= 1.0
    and cloud.dimensions <= 4 * bytes.most_steps
  cell = if fits_bytes { 1.0 } else { finest }
  (offsets, lengths, moved) = if fits_bytes {
    pack_bytes(cloud, points, center)
  } else {
    pack_words(cloud, points, center, cell)
  }

  Tile {
    present: masks.bitmask_x64(lane => lane < points.size),
    points,
    ball: Ball { center, radius: cloud.root_upper_bound(extent.square) },
    is_one_place: extent.widest == 0.0,
    is_whole: are_whole,
    cell,
    error: grid.error(cloud, cell, moved),
    offsets,
    lengths,
  }
}

// These two return the offsets, their squared lengths, and the most that `round_into` returned.
inline fn pack_words(
  cloud: Cloud,
  points: [Size],
  center: [F64],
  cell: F64,
) -> (Offsets, Sums, F64) {
  claim result.0 is :words(packed) and words.are_short(packed)

  var steps = List.filled(cloud.dimensions.ceil_div(2), [i16(0); 2 * lanes]), moved = 0.0
  if cell.is_finite() {
    moved = round_bands(
      cloud,
      points,
      center,
      cell,
      2 * steps.size,
      (first, cells) => words.put_band(edit steps, first, cells),
    )
  }

  lengths = words.checked_lengths(steps)
  (:words(steps), lengths, moved)
}

inline fn pack_bytes(cloud: Cloud, points: [Size], center: [F64]) -> (Offsets, Sums, F64) {
  var steps = List.filled(cloud.dimensions.ceil_div(4), [u8(128); 4 * lanes])
  moved = round_bands(
    cloud,
    points,
    center,
    1.0,
    4 * steps.size,
    (first, cells) => bytes.put_band(edit steps, first, cells),
  )
  packed = Bytes(steps)
  lengths = packed.lengths()
  (:bytes(packed), lengths, moved)
}

// Rounds a band of points at a time, each padded to `stride` cells, and passes `put` their first
// lane.
inline fn round_bands(
  cloud: Cloud,
  points: [Size],
  center: [F64],
  cell: F64,
  stride: Size,
  put: fn(Size, [i16]),
) -> F64 {
  var cells = List.filled(band * stride, i16(0)), moved = 0.0
  for first in 0..points.size by band {
    for k, point in points[first..].first_items(band) {
      moved =
        max(moved, grid.round_into(edit cells.chunk(k, stride), cloud.point(point), center, cell))
    }

    put(first, cells)
  }

  moved
}

// Passes on the words for the first dimensions, which for a tile of bytes have to be made.
pub inline fn Tile.with_words<T: Owned>(self, dimensions: Size, use: fn([words.Step]) -> T) -> T {
  count = dimensions.ceil_div(2)
  made = if @offsets is :bytes(packed) { packed.to_words(count) } else { [] }
  use(if @offsets is :words(steps) { words.first_steps(steps, count) } else { made[..] })
}

pub inline fn bit(lane: Lane) -> u64 { u64(1) << lane }

pub inline fn each_lane(mask: u64, visit: fn(Int)) {
  var left = mask
  while left != 0 {
    // So an invariant in `visit` can tell which lanes are done, by the one that's next.
    invariant every lane in 0..lanes {
      has_bit(left, lane) == (has_bit(mask, lane) and lane >= masks.first_set_bit(left))
    }

    visit(masks.first_set_bit(left))
    left = masks.clear_first_set_bit(left)
  }
}

pub proof fn shared_lane(a: u64, b: u64) {
  claim (a & b != 0) == any lane in 0..lanes { has_bit(a, lane) and has_bit(b, lane) }
}
