// Holds one tile against a place, to rule the tile out without measuring any of its points.

import masks
import ./ball { Ball }
import ./cloud { Cloud, estimate_square }
import ./estimates { fits_f32, float_share, least_square, scale_for, telling_dimensions }
import ./lanewise { larger }
import ./shift { Shift, Side }
import ./tile { Tile, lanes }

// Space for a shift's cells, which is reused from one call to the next.
pub type Lookout { cells: List<i16> }

pub fn Lookout.new(cloud: Cloud) -> Lookout {
  Lookout { cells: List.filled(cloud.dimensions.round_up(2), i16(0)) }
}

// A tile's radius reaches its farthest point, so a usual point's squared offset is only about this
// share of the radius's square. It's a rough guess, which can cost time but never changes an
// answer.
const usual_share = 0.7

// Returns false only if all of a tile's points are farther than `reach` from a ball.
pub fn Lookout.may_reach(edit self, cloud: Cloud, tile: Tile, ball: Ball, reach: F64) -> Bool {
  apart = cloud.root_lower_bound(estimate_square(tile.ball.center, ball.center))
  farthest = ball.radius + reach
  if apart > tile.ball.radius + farthest { return false }

  // A wide tile is mostly empty, so it's worth looking at each point.
  if tile.ball.radius <= farthest { return true }

  // In many dimensions, a point's offset is nearly at right angles to the line between the centers.
  usual_square = apart * apart + usual_share * tile.ball.radius * tile.ball.radius
  if telling_dimensions(cloud, usual_square, farthest) is some(dimensions)
      and not @has_point_near(dimensions, cloud, tile, ball.center, farthest) {
    return false
  }

  @has_point_near(cloud.dimensions, cloud, tile, ball.center, farthest)
}

// Returns false only if the first dimensions put all of a tile's points beyond `reach` of a place.
simd fn Lookout.has_point_near(
  edit self,
  dimensions: Size,
  cloud: Cloud,
  tile: Tile,
  place: [F64],
  reach: F64,
) -> Bool {
  (shift, side) = @look(dimensions, cloud, tile, place) else return true
  error = tile.error * shift.scale + shift.error
  span = shift.length + tile.ball.radius * shift.scale + error
  if not fits_f32(span, tile.cell * shift.scale) { return true }

  farthest = reach * shift.scale + error
  ceiling = F32(1.00001 * farthest * farthest + float_share * span * span + least_square)
  masks.bitmask_x64(k => side.squares[k] <= ceiling) & tile.present != 0
}

// Returns a bound on how much nearer to a place any of a tile's points is than its center. That's
// often far less than its radius, since little of a tile's width lies along any one line.
pub simd fn Lookout.lead_toward(edit self, cloud: Cloud, tile: Tile, place: [F64]) -> F64 {
  radius = tile.ball.radius
  (shift, side) = @look(cloud.dimensions, cloud, tile, place) else return radius
  if shift.length == 0.0 { return radius }

  var lead = F32(0)
  for k in 0..lanes { lead = larger(lead, -side.along[k]) }

  // Rounding the shift turns it by at most twice its error over its length.
  turn = 2.0 * shift.error / shift.length
  min(radius, F64(lead) / shift.scale + tile.error + (turn + float_share) * (radius + tile.error))
}

// Returns the shift from a place to a tile, and where the tile's points lie, in the first
// dimensions. Returns none if the shift is infinite, or the tile is too wide for an F32. The side's
// squares may still overflow, since a place can be any distance away.
inline fn Lookout.look(
  edit self,
  dimensions: Size,
  cloud: Cloud,
  tile: Tile,
  place: [F64],
) -> (Shift, Side)? {
  scale = scale_for(tile.ball.radius)
  shift = Shift(cloud, scale, tile.ball.center[..dimensions], place[..dimensions], edit @cells)
  if not (shift.length.is_finite() and fits_f32(tile.ball.radius * scale, tile.cell * scale)) {
    return none
  }

  (
    shift,
    tile.with_words(dimensions, steps => Side.of_words(cloud, tile, steps, @cells, shift, 1.0)),
  )
}
