import random
import ./samples

test "copies count toward a core radius until they run out" {
  space = samples.space(List.filled(2 * lanes, 0.5) + List.filled(2 * lanes, 9.5), 1)
  expect space.tiles.map(tile => tile.is_one_place) == [true, true, true, true]

  home = Tile(space.cloud, [0, 2 * lanes])
  rank = each(1..4) * lanes + each(0, 1)
  var searcher = Searcher(space.cloud, rank, F64.infinity())
  findings = searcher.run(space, home, home.present, [0, 1, 2, 3])
  expect findings.measure(each(0, 1)) == if rank <= 2 * lanes { 0.0 } else { 9.0 }
}

test "copies that are a hair apart are each counted, in any order" (seed: u32) {
  var rng = random.new(seed)
  lengths = List.filled_by(40, _ => 1.0 + F64(rng.below(4)) * F64.epsilon())
  space = samples.space([0.0] + lengths, 1)
  home = Tile(space.cloud, [0])
  rank = rng.between(2, 41)
  var searcher = Searcher(space.cloud, rank, F64.infinity())
  findings = searcher.run(space, home, home.present, [0])
  expect findings.measure(0) == lengths.sorted()[rank - 2]
}
