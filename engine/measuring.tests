import random
import ./samples
import ./tile { Tile }

test "measuring finds the radii that sorting does, with markers in two columns" (
  seed: u32,
  shape: samples.Shape,
) {
  var rng = random.new(seed)
  (size, dimensions) = (rng.between(70, 200), rng.between(2, 4))
  unit = [1.0, 0.1][rng.below(2)]
  var coordinates = samples.coordinates(edit rng, shape, size, dimensions, unit)
  marker = [-999_999.0, 1e20, -3.4e38, F64.max_value()][rng.below(4)]
  for column in 0..2 {
    share = [0.0, 0.03, 0.3][rng.below(3)]
    for point in 0..size {
      if point == 0 or rng.chance(share) { coordinates[point * dimensions + column] = marker }
    }
  }

  space = samples.space(coordinates, dimensions)
  home = Tile(space.cloud, [0, 1, 2])
  rank = rng.between(1, 60)
  radii = home.points.map(from => {
    var distances = List.filled_by(size, to => space.cloud.distance(from, to))
    distances.sort_with((a, b) => space.cloud.compare(a, b) < 0)
    space.cloud.round_up(distances[rank - 1])
  })

  cap = [F64.infinity(), radii[0], radii[2].nextafter(0.0)][rng.below(3)]
  request = Request { cloud: space.cloud, home, wanted: 0b101, rank, cap }
  findings = search(request, space.tiles.map(tile => Stop { tile, square: 0.0 }))
  for lane, radius in radii {
    expect findings.measure(lane)
      == if lane != 1 and radius <= cap { radius } else { F64.infinity() }
  }
}
