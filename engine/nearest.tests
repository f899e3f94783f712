import ./samples

test "a search doesn't keep every copy of the nearest point" {
  space = samples.space(List.filled(20 * lanes, 0.5) + [7.25], 1)
  stray = Tile(space.cloud, [20 * lanes])
  rank = each(2, 65, 200)
  var searcher = Searcher(space.cloud, rank, F64.infinity())
  findings = searcher.run(space, stray, List<Size>.filled_by(space.tiles.size, t => t))
  expect findings.measure(space.cloud, stray, 0) == 6.75
  expect searcher.halves[0].met.size <= rank + 2 * lanes
}
