// The tiles that a search goes through.

import ./cloud { estimate_square }
import ./findings { Request }
import ./space { Space }
import ./tile { Tile }

// A tile, and the estimated square of its center's distance from that of the request's own tile.
pub data Stop { tile: read Tile, square: F64 }

// Finding near points early makes a search's limits tight.
pub simd fn nearest_first(space: Space, request: Request, near: [Size]) -> List<Stop> {
  from space

  // Plain numbers sort faster than stops would, and squares are in the same order as their bits.
  var pairs =
    near.map(t => (estimate_square(request.home.ball.center, space.tiles[t].ball.center), t))
  pairs.sort_by_int(((square, _)) => Int(square.bits()))
  pairs.map(((square, t)) => Stop { tile: space.tiles[t], square })
}
