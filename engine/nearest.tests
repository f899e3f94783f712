import random
import ./samples

test "a search doesn't keep every copy of the nearest point" {
  space = samples.space(List.filled(20 * lanes, 0.5) + [7.25], 1)
  stray = Tile(space.cloud, [20 * lanes])
  rank = each(2, 65, 200)
  var searcher = Searcher(space.cloud, rank, F64.infinity())
  findings =
    searcher.run(space, stray, stray.present, List<Size>.filled_by(space.tiles.size, t => t))
  expect findings.measure(space.cloud, stray, 0) == 6.75
  expect searcher.halves[0].met.size <= rank + 2 * lanes
}

test "copies count toward a core radius until they run out" {
  space = samples.space(List.filled(2 * lanes, 0.5) + List.filled(2 * lanes, 9.5), 1)
  expect space.tiles.map(tile => tile.is_one_place) == [true, true, true, true]

  home = Tile(space.cloud, [0, 2 * lanes])
  rank = each(1..4) * lanes + each(0, 1)
  var searcher = Searcher(space.cloud, rank, F64.infinity())
  findings = searcher.run(space, home, home.present, [0, 1, 2, 3])
  expect findings.measure(space.cloud, home, each(0, 1))
    == if rank <= 2 * lanes { 0.0 } else { 9.0 }
}

test "copies that are a hair apart are each counted, in any order" (seed: u32) {
  var rng = random.new(seed)
  lengths = List.filled_by(40, _ => 1.0 + F64(rng.below(4)) * F64.epsilon())
  space = samples.space([0.0] + lengths, 1)
  home = Tile(space.cloud, [0])
  rank = rng.between(2, 41)
  var searcher = Searcher(space.cloud, rank, F64.infinity())
  findings = searcher.run(space, home, home.present, [0])
  expect findings.measure(space.cloud, home, 0) == lengths.sorted()[rank - 2]
}
