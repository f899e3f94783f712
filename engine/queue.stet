// The tiles that a search goes through.

import ./cloud { estimate_square }
import ./findings { Request }
import ./space { Space }
import ./tile { Tile }

// A tile, and the estimated square of its center's distance from that of the request's own tile.
pub data Stop { tile: read Tile, square: F64 }

// Finding near points early makes a search's limits tight. Once a place has `rank` copies in the
// queue, further tiles of them are left out, since they can't change any point's `rank`th nearest.
pub simd fn nearest_first(space: Space, request: Request, near: [Size]) -> List<Stop> {
  from space

  // Plain numbers sort faster than stops would, and squares are in the same order as their bits.
  var pairs =
    near.map(t => (estimate_square(request.home.ball.center, space.tiles[t].ball.center), t))
  pairs.sort_by_int(((square, _)) => Int(square.bits()))

  var stops = List<Stop>(), streak = Streak { place: [], copies: 0 }
  stops.reserve_exact(pairs.size)
  for (square, t) in pairs {
    tile = space.tiles[t]
    if tile.is_one_place {
      earlier = if tile.ball.center == streak.place { streak.copies } else { 0 }
      streak = Streak { place: tile.ball.center, copies: earlier + tile.points.size }
      if earlier >= request.rank { continue }
    }

    stops.push(Stop { tile, square })
  }

  stops
}

// The latest place that filled a whole tile, and how many copies of it there have been.
data Streak { place: [F64], copies: Size }
