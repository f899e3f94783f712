import ./samples { tile_of }
import ./tile { lanes }

test "the queue has just enough tiles of each place's copies, nearest first" {
  space = samples.space(List.filled(4 * lanes, 9.5) + List.filled(4 * lanes, 0.5) + [2.0], 1)
  home = tile_of(space.cloud, 8 * lanes, 8 * lanes + 1)
  (rank, enough) = each((2, 1), (lanes, 1), (lanes + 1, 2))
  request = Request { cloud: space.cloud, home, wanted: home.present, rank, cap: F64.infinity() }
  queue = Queue(space, request, List<Size>.filled_by(space.tiles.size, t => t))
  expect queue.stops_within(F64.infinity()).map(stop => stop.tile.ball.center[0])
    == [2.0] + List.filled(enough, 0.5) + List.filled(enough, 9.5)
  expect queue.stops_within(1.5).size == 1 + enough
}
