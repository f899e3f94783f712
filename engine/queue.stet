// The tiles that a search goes through, nearest first, since finding near points early makes its
// limits tight.

import ./cloud { estimate_square }
import ./findings { Request }
import ./space { Space }
import ./tile { Tile }

// A tile, and the estimated square of its center's distance from that of the request's own tile.
pub data Stop { tile: read Tile, square: F64 }

// Most stops are soon out of reach, so they're kept as plain numbers, which sort faster.
pub type Queue { request: Request, tiles: [Tile], order: List<(F64, Size)> }

pub simd fn Queue.new(space: Space, request: Request, near: [Size]) -> Queue {
  from space, request

  center = request.home.ball.center[..]
  var order = near.map(t => (estimate_square(center, space.tiles[t].ball.center), t))
  order.sort_by(((square, _)) => square)
  Queue { request, tiles: space.tiles, order }
}

// Returns roughly how far a search has to look, which is across the first tiles that have `rank`
// points among them.
pub fn Queue.length_to_enough(self) -> F64 {
  var length = 0.0, count: Size = 0
  for (square, t) in @order {
    length = max(length, square.sqrt() + @tiles[t].ball.radius)
    count += @tiles[t].points.size
    if count >= @request.rank { break }
  }

  // A tile of whole copies has no width, but the scale needs room for its cell.
  max(@request.home.ball.radius, @request.home.cell) + length
}

// Returns all the stops that a walk would make at one reach.
pub fn Queue.stops_within(self, reach: F64) -> List<Stop> {
  var walk = @walk(), stops = List<Stop>()
  while walk.next(reach) is some(stop) { stops.push(stop) }
  stops
}

// One pass through a queue.
pub type Walk {
  queue: read Queue,
  at: Size,
  // The latest place that filled a whole tile, and how many copies of it there have been.
  place: [F64],
  copies: Size,
}

pub fn Queue.walk(self) -> Walk { Walk { queue: self, at: 0, place: [], copies: 0 } }

// Returns the next tile that may have a point within `reach` of one in the request's own tile. It
// passes over spare copies, since more than `rank` can't change any point's `rank`th nearest.
pub inline fn Walk.next(edit self, reach: F64) -> Stop? {
  request = @queue.request
  while @queue.order.get(@at) is some((square, t)) {
    decreases @queue.order.size - @at

    @at += 1
    tile = @queue.tiles[t]
    apart = request.cloud.root_lower_bound(square)
    if apart > request.home.ball.radius + tile.ball.radius + reach { continue }

    if tile.is_one_place {
      earlier = if tile.ball.center == @place { @copies } else { 0 }
      (@place, @copies) = (tile.ball.center[..], earlier + tile.points.size)
      if earlier >= request.rank { continue }
    }

    return Stop { tile, square }
  }

  none
}
