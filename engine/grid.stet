// A copy of the points in 16-bit integers, which vectors compare quickly and without rounding.
// Moving a point to the grid changes its distances by a known amount at most, so the grid can say
// of most pairs that they're surely near or surely far. The cloud is asked about the rest.
//
// The center and the scale only affect how many pairs that leaves, and never an answer.

import math
import ./cloud { Cloud }

pub type Grid {
  pub readonly size: Size,
  pub readonly dimensions: Int,
  cells: List<i16>,
  // A point that's too far out to fit is pulled in. That can shorten its distances by any amount,
  // but can't lengthen one, since it's a projection onto a convex shape.
  pub readonly is_pulled_in: List<Bool>,
  // How many cells one of the caller's units spans.
  scale: F64,
  // The most that rounding moved any point, in cells.
  error: F64,
}

// No point is farther from the center than this, so every squared distance fits in an i32.
const max_length = 23_170.0

pub fn Grid.new(cloud: Cloud) -> Grid {
  center = center_of(cloud)

  // Rounding adds at most half a cell to a coordinate, and at most doubles it.
  reach = max(max_length - 1.0 - F64(cloud.dimensions).sqrt() / 2.0, max_length / 2.0 - 1.0)
  scale = scale_for(cloud, center, reach)

  var cells = List.filled(cloud.size * cloud.dimensions, i16(0))
  var is_pulled_in = List<Bool>(), error = 0.0
  var place = List.filled(center.size, 0.0)
  for index in 0..cloud.size {
    for d, x in cloud.point(index) { place[d] = (x - center[d]) * scale }
    is_pulled_in.push(pull_in(edit place, reach))
    error = max(error, round_into(edit cells.chunk(index, cloud.dimensions), place))
  }

  // This is far more than the floats here, and in the limits below, can be off by.
  error += 1e-9 * F64(cloud.dimensions)
  Grid { size: cloud.size, dimensions: cloud.dimensions, cells, is_pulled_in, scale, error }
}

pub fn Grid.point(self, index: Size) -> [i16] { @cells.chunk(index, @dimensions) }

// Two points are more than `radius` apart if their squared distance on the grid is above this.
pub fn Grid.far_limit(self, radius: F64) -> i32 { limit_of(radius * @scale + 2.0 * @error) }

// Two points are within `radius` if their squared distance on the grid is at most this, and
// neither was pulled in.
pub fn Grid.near_limit(self, radius: F64) -> i32 { limit_of(radius * @scale - 2.0 * @error) }

// Returns the largest square on the grid whose root is at most `length`.
fn limit_of(length: F64) -> i32 {
  if length < 0.0 { -1 } else { i32((length * length).to_int_clamped(0, i32.max_value())) }
}

// Returns each coordinate's median in a sample, which outliers can't drag away.
fn center_of(cloud: Cloud) -> List<F64> {
  if cloud.size == 0 { return [] }

  count = min(cloud.size, 255)
  List.filled_by(cloud.dimensions, d => {
    List.filled_by(count, i => cloud.point(i * cloud.size / count)[d]).sorted()[count / 2]
  })
}

// Fits the grid to the bulk of the points, so that a few wild ones can't make it coarse.
fn scale_for(cloud: Cloud, center: [F64], reach: F64) -> F64 {
  lengths = List.filled_by(cloud.size, i => cloud.estimate_length(i, center)).sorted()
  longest = lengths.last() else return 1.0
  usual = lengths[lengths.size * 9 / 10]
  extent = if usual > 0.0 { min(longest, 4.0 * usual) } else { longest }

  // Within these bounds, an offset from the center that overflows is really off the grid.
  scale = ((reach - 1.0) / extent).clamp(1e-150, 1e150)

  // A whole scale puts whole numbers exactly on cells.
  if cloud.is_whole and scale >= 1.0 { scale.floor() } else { scale }
}

// Moves a place to within `reach` of the center, and returns whether it had to.
fn pull_in(edit place: [F64], reach: F64) -> Bool {
  if math.dot(place, place) <= reach * reach { return false }

  // This comes first so that the length is finite.
  for edit x in place { x = x.clamp(-reach, reach) }
  factor = min(reach / math.dot(place, place).sqrt(), 1.0)
  for edit x in place { x *= factor }
  true
}

// Rounds a place to the nearest cell, and returns how far that moved it.
fn round_into(edit cells: [i16], place: [F64]) -> F64 {
  require cells.size == place.size

  var moved = 0.0
  for d, x in place {
    nearest = x.round_half_even()
    cells[d] = i16(nearest.to_int() else panic("a place is within reach"))
    moved += (x - nearest) * (x - nearest)
  }

  moved.sqrt()
}
