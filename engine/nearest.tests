import random
import ./samples

test "a search doesn't keep every copy of the nearest point" {
  space = samples.space(List.filled(20 * lanes, 0.5) + [7.25], 1)
  stray = Tile(space.cloud, [20 * lanes])
  rank = each(2, 65, 200)
  var searcher = Searcher(space.cloud, rank, F64.infinity())
  findings =
    searcher.run(space, stray, stray.present, List<Size>.filled_by(space.tiles.size, t => t))
  expect findings.measure(0) == 6.75
  expect searcher.halves[0].met.size <= rank + 2 * lanes
}

test "copies count toward a core radius until they run out" {
  space = samples.space(List.filled(2 * lanes, 0.5) + List.filled(2 * lanes, 9.5), 1)
  expect space.tiles.map(tile => tile.is_one_place) == [true, true, true, true]

  home = Tile(space.cloud, [0, 2 * lanes])
  rank = each(1..4) * lanes + each(0, 1)
  var searcher = Searcher(space.cloud, rank, F64.infinity())
  findings = searcher.run(space, home, home.present, [0, 1, 2, 3])
  expect findings.measure(each(0, 1)) == if rank <= 2 * lanes { 0.0 } else { 9.0 }
}

test "copies that are a hair apart are each counted, in any order" (seed: u32) {
  var rng = random.new(seed)
  lengths = List.filled_by(40, _ => 1.0 + F64(rng.below(4)) * F64.epsilon())
  space = samples.space([0.0] + lengths, 1)
  home = Tile(space.cloud, [0])
  rank = rng.between(2, 41)
  var searcher = Searcher(space.cloud, rank, F64.infinity())
  findings = searcher.run(space, home, home.present, [0])
  expect findings.measure(0) == lengths.sorted()[rank - 2]
}

test "measuring finds the radii that sorting does, with markers in two columns" (
  seed: u32,
  shape: samples.Shape,
) {
  var rng = random.new(seed)
  (size, dimensions) = (rng.between(70, 200), rng.between(2, 4))
  var coordinates =
    samples.floats(samples.coordinates(edit rng, shape, size, dimensions), [1.0, 0.1][rng.below(2)])
  marker = [-999_999.0, 1e20, -3.4e38, F64.max_value()][rng.below(4)]
  for column in 0..2 {
    share = [0.0, 0.03, 0.3][rng.below(3)]
    for point in 0..size {
      if point == 0 or rng.chance(share) { coordinates[point * dimensions + column] = marker }
    }
  }

  space = samples.space(coordinates, dimensions)
  home = Tile(space.cloud, [0, 1, 2])
  rank = rng.between(1, 60)
  radii = home.points.map(from => {
    var distances = List.filled_by(size, to => space.cloud.distance(from, to))
    distances.sort_with((a, b) => space.cloud.compare(a, b) < 0)
    space.cloud.round_up(distances[rank - 1])
  })

  cap = [F64.infinity(), radii[0], radii[2].nextafter(0.0)][rng.below(3)]
  queue = List.filled_by(space.tiles.size, t => (0.0, Size(t)))
  findings = Searcher(space.cloud, rank, cap).run_by_measuring(space, home, 0b101, queue)
  for lane, radius in radii {
    expect findings.measure(lane)
      == if lane != 1 and radius <= cap { radius } else { F64.infinity() }
  }
}
