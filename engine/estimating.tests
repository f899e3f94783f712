import ./samples

test "a search doesn't keep every copy of the nearest point" {
  space = samples.space(List.filled(20 * lanes, 0.5) + [7.25], 1)
  stray = Tile(space.cloud, [20 * lanes])
  rank = each(2, 65, 200)
  request = Request {
    cloud: space.cloud,
    home: stray,
    wanted: stray.present,
    rank,
    cap: F64.infinity(),
  }

  queue = Queue(space, request, List<Size>.filled_by(space.tiles.size, t => t))
  var estimator = Estimator(space.cloud)
  expect estimator.search(request, queue)?.measure(0) == 6.75
  expect estimator.halves[0].size() <= rank + 2 * lanes
}
