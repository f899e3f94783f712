import random
import ./cloud { Cloud }
import ./samples

test "the order has each point once" (seed: u32, shape: samples.Shape, size: u8) {
  var rng = random.new(seed)
  grid = Grid(Cloud(samples.floats(samples.coordinates(edit rng, shape, 2 * Int(size), 3)), 3))
  expect of_points(grid).sorted() == List<Size>.filled_by(grid.size, i => i)
}

test "clumps that were mixed together get tiles of their own" {
  var rng = random.new(1), coordinates = List<F64>()
  for i in 0..4 * lanes {
    coordinates.extend([rng.float(), 50.0 * F64(i % 2), 90.0 * F64(i / 2 % 2)])
  }

  for points in of_points(Grid(Cloud(coordinates, 3))).chunks(lanes) {
    expect points.all(point => point % 4 == points[0] % 4)
  }
}

test "the dimensions that vary most come first" {
  expect of_dimensions(Grid(Cloud([5.0, 0.0, 90.0, 5.0, 7.0, 92.0], 3))) == [1, 2, 0]
}
