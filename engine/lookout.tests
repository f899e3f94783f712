import random
import ./samples { tile_of }

test "a tile reaches a ball exactly as far off as its nearest point" (seed: u32) {
  var rng = random.new(seed)
  dimensions = [3, 33, 70][rng.below(3)]
  var coordinates = List.filled_by(20 * dimensions, _ => 100.0 * rng.normal())

  // The ball is off to one side of a point, in the first dimension.
  var center = coordinates.chunk(rng.below(20), dimensions).list()
  center[0] += [3.0, 10.0][rng.below(2)]
  cloud = Cloud(coordinates, dimensions)
  tile = tile_of(cloud, 0, 20)
  nearest = tile.points.map(point => samples.length(cloud.point(point), center)).sorted()[0]
  ball = Ball { center, radius: nearest / 2.0 }
  var lookout = Lookout(cloud)
  expect lookout.may_reach(cloud, tile, ball, nearest / 2.0 * (1.0 + 1e-12))

  // In a tile this wide, the margin for F32s can add 10 to a square, which hides 3 from 2.
  if nearest > 9.0 {
    expect not lookout.may_reach(cloud, tile, ball, nearest / 2.0 - 1.0)
  }
}

test "the margins cover a tile's and a shift's worst rounding" (seed: u32, is_whole: Bool) {
  var rng = random.new(seed)
  dimensions = if rng.chance(0.3) { 1 } else { rng.between(2, 70) }
  inner = if is_whole { 100.0 } else { 40.0 + 50.0 * rng.float() }
  cloud = samples.diagonal([-100.0, 100.0, -inner, inner], dimensions)
  place = if is_whole { 20.0 + 60.0 * rng.float() } else { 0.0 }
  ball = Ball { center: List.filled(dimensions, place), radius: 0.0 }
  reach = samples.length(cloud.point(3), ball.center) * (1.0 + 1e-12)
  var lookout = Lookout(cloud)
  expect lookout.may_reach(cloud, tile_of(cloud, 0, 4), ball, reach)
}

test "no point of a tile is nearer to a place than its lead allows" (
  seed: u32,
  shape: samples.Shape,
) {
  var rng = random.new(seed)
  dimensions = [1, 2, 7, 33][rng.below(4)]
  unit = [1.0, 1.0, 0.1, 1e-20, 1e-160, 1e140][rng.below(6)]
  size = rng.between(1, 64)
  cloud = Cloud(samples.coordinates(edit rng, shape, size, dimensions, unit), dimensions)
  tile = tile_of(cloud, 0, size)
  far = [unit, 1e3 * unit, 1e20 * unit, 1e38, 1e300][rng.below(5)]
  place = tile.ball.center.map(x => x + far * rng.normal())
  var lookout = Lookout(cloud)
  lead = lookout.lead_toward(cloud, tile, place)

  // A point is nearer by no more than its offset along the line to the place.
  apart = samples.length(place, tile.ball.center)
  for point in tile.points {
    var along = 0.0
    for d, x in tile.ball.center {
      along += (cloud.point(point)[d] - x) * ((place[d] - x) / apart)
    }

    expect apart == 0.0 or along <= lead
  }
}

test "a tile that lies across the line to a place has hardly any lead" {
  cloud = Cloud([0.0, -50.5, 1.0, 0.0, -1.0, 50.5], 2)
  var lookout = Lookout(cloud)
  expect 1.0 <= lookout.lead_toward(cloud, tile_of(cloud, 0, 3), [each(1e6, -3.4e38), 0.0]) < 1.01
}
