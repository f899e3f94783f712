import random
import ./samples

test "no tile that holds a neighbor is left out of the near ones" (
  seed: u32,
  shape: samples.Shape,
) {
  var rng = random.new(seed)
  dimensions = [1, 2, 5][rng.below(3)]
  unit = [1.0, 1.0, 0.1, 1e-160, 1e150, 1e296][rng.below(6)]
  coordinates = samples.coordinates(edit rng, shape, 300, dimensions, unit)
  space = samples.space(coordinates, dimensions)
  expect space.patches.flat_map(home => List.filled_by(home.end - home.start, i => home.start + i))
    == List.filled_by(space.tiles.size, t => t)

  // The reach is right on the distance from a point to the nearest in some tile.
  for home in space.patches {
    a = rng.between(home.start, home.end - 1)
    b = rng.below(space.tiles.size)
    from = space.tiles[a].points[rng.below(space.tiles[a].points.size)]
    lengths = space.tiles[b].points.map(
      to => samples.length(space.cloud.point(from), space.cloud.point(to))
    )
    reach = (lengths.min() else panic("a tile has points")) * (1.0 + 1e-12)
    expect space.tiles_near(home, space.patches.size, reach)[a - home.start].has(b)
  }
}

test "a wide tile isn't near a clump that's only inside its ball" {
  var rng = random.new(1)
  coordinates = List.filled_by(80 * 20, i => rng.normal() * if i < 40 * 20 { 50.0 } else { 1.0 })
  cloud = Cloud(coordinates, 20)
  tiles = List.filled_by(2, t => Tile(cloud, List.filled_by(40, i => 40 * t + i)))
  space = Space.of_tiles(cloud, tiles)
  expect space.tiles[0].ball.may_reach(space.cloud, space.tiles[1].ball, 0.0)
  expect space.patches.map(home => space.tiles_near(home, 2, 5.0)) == [[[0]], [[1]]]
}

test "rows with a marker in either or both of any two columns get tiles of their own" {
  (dimensions, first) = (70, 3)
  second = (first + each(1..70)) % dimensions
  markers = each((-999_999.0, -999_999.0), (-3.4e38, -999_999.0))
  var rng = random.new(1)
  kinds = List.filled_by(600, _ => (rng.chance(0.3), rng.chance(0.3)))
  coordinates = kinds.flat_map(kind => List.filled_by(dimensions, d => {
    if d == first and kind.0 {
      markers.0
    } else if d == second and kind.1 {
      markers.1
    } else {
      rng.float()
    }
  }))

  // What's left over from the full tiles may be mixed.
  tiles = samples.space(coordinates, dimensions).tiles
  expect tiles.count(tile => tile.points.any(point => kinds[point] != kinds[tile.points[0]])) <= 1
}

test "a clump that's too fine for the first sketches still gets narrow tiles" {
  var rng = random.new(1)
  coordinates = List.filled_by(2000, point => if point % 4 == 0 {
    90.0 + 1e-9 * rng.float()
  } else {
    rng.float()
  })

  fine = samples.space(coordinates, 1).tiles.filter(tile => tile.points[0] % 4 == 0)
  expect fine.size >= 8 and fine.all(tile => tile.ball.radius < 2e-10)
}
