import random
import ./samples

fn Grid.square(self, a: Size, b: Size) -> Int {
  var total = 0
  for d, x in @point(a) { total += (Int(x) - @point(b)[d]).pow(2) }
  total
}

test "the grid is never sure of something false" (seed: u32, shape: samples.Shape) {
  var rng = random.new(seed)
  dimensions = [1, 2, 5, 20][rng.below(4)]
  unit = [1.0, 1.0, 0.1, 1e-20, 1e-160, 5e-324, 1e150, 1e296][rng.below(8)]
  cloud =
    Cloud(samples.floats(samples.coordinates(edit rng, shape, 40, dimensions), unit), dimensions)
  grid = Grid(cloud)
  for a in 0..40 {
    b = rng.below(40)
    var length = 0.0
    for d, x in cloud.point(a) { length = length.hypot(x - cloud.point(b)[d]) }
    expect grid.square(a, b) <= i32.max_value()
    for radius in [0.0, length * 0.999, length.nextafter(0.0), length, length * 1.001] {
      if cloud.is_within(cloud.distance(a, b), radius) {
        expect grid.square(a, b) <= grid.far_limit(radius)
      } else if not grid.is_pulled_in[a] and not grid.is_pulled_in[b] {
        expect grid.square(a, b) > grid.near_limit(radius)
      }
    }
  }
}

test "small whole numbers leave only exact ties in doubt" {
  grid = Grid(Cloud([0.0, 0.0, 3.0, 4.0, 250.0, 255.0], 2))
  expect grid.square(0, 1) <= grid.near_limit(5.000001)
  expect grid.square(0, 1) > grid.far_limit(4.999999)
}

test "a wild point doesn't make the grid coarse" {
  grid = Grid(Cloud(List.filled_by(50, i => F64(i) / 7.0) + [F64.max_value()], 1))
  expect grid.is_pulled_in == List.filled(50, false) + [true]
  expect grid.square(0, 7) <= grid.near_limit(1.01)
  expect grid.square(0, 7) > grid.far_limit(0.99)
}

test "opposite wild points still have a square that fits" {
  for dimensions in [1, 2, 3, 1000] {
    var coordinates = List.filled_by(30 * dimensions, i => F64(i % 7) / 3.0)
    coordinates.grow_by(dimensions, F64.max_value())
    coordinates.grow_by(dimensions, -F64.max_value())
    expect 2_000_000_000 < Grid(Cloud(coordinates, dimensions)).square(30, 31) <= i32.max_value()
  }
}
