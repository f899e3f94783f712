import big
import random

// Returns x * 2^1126, which is a whole number for any finite F64.
fn scaled(x: F64) -> big.Integer {
  (fraction, exponent) = x.abs().frexp()
  mantissa = fraction.ldexp(53).to_int() else panic("a mantissa has 53 bits")
  magnitude = big.Nat.from_u64(u64(mantissa)).shl(exponent + 1073)
  big.Integer.from_sign_and_magnitude(x < 0.0, magnitude)
}

fn true_square(a: [F64], b: [F64]) -> big.Integer {
  var total = big.Integer.from_int(0)
  for i, x in a {
    gap = scaled(x).sub(scaled(b[i]))
    total = total.add(gap.mul(gap))
  }

  total
}

// Returns three points whose coordinates are small multiples of one or two units, so that their
// distances often tie, or would if they were rounded.
fn awkward_cloud(seed: u32) -> Cloud {
  var rng = random.new(seed)
  units = [1.0, 0.1, 94_906_267.0, 1e16, 1e-162, 5e-324, 6e153, F64.max_value() / 4.0]
  chosen = [units[rng.below(units.size)], units[rng.below(units.size)]]
  dimensions = [1, 2, 3, 9][rng.below(4)]
  var coordinates = List<F64>()
  for _ in 0..3 * dimensions {
    coordinates.push(F64(rng.below(7) - 3) * chosen[rng.below(2)])
  }

  Cloud(coordinates, dimensions)
}

test "two distances compare as big integers do" (seed: u32) {
  cloud = awkward_cloud(seed)
  first = true_square(cloud.point(0), cloud.point(1))
  second = true_square(cloud.point(0), cloud.point(2))
  expect cloud.compare(cloud.distance(0, 1), cloud.distance(0, 2)) == first.compare(second)
  expect cloud.compare(cloud.distance(0, 1), cloud.distance(1, 0)) == 0
}

test "a distance and a radius that's close to it compare as big integers do" (seed: u32) {
  cloud = awkward_cloud(seed)
  var length = 0.0
  for i, x in cloud.point(0) { length = length.hypot(x - cloud.point(1)[i]) }
  square = true_square(cloud.point(0), cloud.point(1))
  for radius in [0.0, length.nextafter(0.0), length, length.nextafter(F64.infinity())] {
    expected = not radius.is_finite() or square.compare(true_square([radius], [0.0])) <= 0
    expect cloud.is_within(cloud.distance(0, 1), radius) == expected
  }
}

test "a distance is rounded up to the very next float" (seed: u32) {
  cloud = awkward_cloud(seed)
  square = true_square(cloud.point(0), cloud.point(1))
  radius = cloud.round_up(cloud.distance(0, 1))
  expect radius == F64.infinity() or true_square([radius], [0.0]).compare(square) >= 0
  expect radius == 0.0 or true_square([radius.nextafter(0.0)], [0.0]).compare(square) < 0
}

test "the quick way to round up agrees with the exact one" (seed: u32) {
  var rng = random.new(seed)
  dimensions = [1, 2, 8, 21, 130][rng.below(5)]
  unit = [1.0, 1e-120, 1e120][rng.below(3)]
  cloud =
    Cloud(List.filled_by(2 * dimensions, _ => unit * rng.normal().ldexp(rng.below(40))), dimensions)
  distance = cloud.distance(0, 1)
  expect cloud.round_up(distance) == cloud.round_up_exactly(distance)
}

test "only copies are no distance apart, whatever the sign of their zeros" {
  cloud = Cloud([0.0, 1.0, -0.0, 2.0, -0.0, 1.0, 5e-324, 1.0], 2)
  expect List.filled_by(4, i => cloud.is_zero(cloud.distance(0, i))) == [true, false, true, false]
}

fn reaches(point: [F64], radius: F64) -> Bool {
  cloud = Cloud(List.filled(point.size, 0.0) + point, point.size)
  cloud.is_within(cloud.distance(0, 1), radius)
}

test reaches {
  [3.0, 4.0], 5.0               => true
  [3.0, 4.0], 4.999999999999999 => false
  [1.0, 1.0, 1.0], 3.0.sqrt()   => false
  [3e9, 4e9, 0.0], 5e9          => true
  [3e9, 4e9, 1.0], 5e9          => false
  [5e-324], 0.0                 => false
  [0.0], 0.0                    => true
  [1.7e308, 1.7e308], 1.79e308  => false
  [1.7e308, 1.7e308], 1.0 / 0.0 => true
}

// Each of 99 small terms is about half of the sum's last place, so all of them round the same way.
test "the margin covers a long sum whose roundings all lean one way" {
  for small in [1.4, 1.42] {
    point = List.filled_by(3200, d => if d == 0 {
      1.0
    } else if d % 32 == 0 {
      small.ldexp(-27)
    } else {
      0.0
    })

    for places in [2, 24, 25, 45] {
      expect reaches(point, 1.0 + F64(places) * F64.epsilon()) == (places >= 25)
    }
  }
}

// Three of each half, quarter and so on, and one more of the last, have squares that add up to 1.
test "a distance that's exactly a float isn't rounded up past it" (seed: u32) {
  var rng = random.new(seed)
  (length, halvings) = (1.0 + rng.float(), rng.between(1, 40))
  var point = List.filled_by(3 * halvings + 1, d => length.ldexp(-min(d / 3 + 1, halvings)))
  rng.shuffle(edit point)
  cloud = Cloud(List.filled(point.size, 0.0) + point, point.size)
  expect cloud.round_up(cloud.distance(0, 1)) == length
}

// Returns a point with a marker in one column, two or all, and then some that are close together.
fn far_cloud(edit rng: random.Rng, size: Size) -> Cloud {
  dimensions = [1, 2, 8, 21][rng.below(4)]
  marker = [-999_999.0, 1e15, 1e20, -3.4e38, 1e160, -F64.max_value()][rng.below(6)]
  unit = [1.0, 1.0, 0.1, 1e-17, 1e-300][rng.below(5)]
  is_on_grid = rng.chance(0.5)
  var coordinates = List.filled_by(size * dimensions, _ => {
    unit * if is_on_grid { F64(rng.between(-2, 2)) } else { rng.normal() }
  })

  for d in 0..min([1, 2, dimensions][rng.below(3)], dimensions) { coordinates[d] = marker }
  Cloud(coordinates, dimensions)
}

test "distances from a far point compare as big integers do" (seed: u32) {
  var rng = random.new(seed)
  cloud = far_cloud(edit rng, 3)
  first = true_square(cloud.point(0), cloud.point(1))
  second = true_square(cloud.point(0), cloud.point(2))
  expect cloud.compare(cloud.distance(0, 1), cloud.distance(0, 2)) == first.compare(second)
}

// Every term is rounded, and in an order of its own, but they add up to nothing.
test "a far point is equally far from a point and its columns shuffled" (seed: u32) {
  var rng = random.new(seed)
  dimensions = rng.between(2, 40)
  place = List.filled_by(dimensions, _ => rng.normal().ldexp(rng.below(20)))
  var shuffled = copy place
  rng.shuffle(edit shuffled)
  marker = [-999_999.0, 1e20, F64.max_value()][rng.below(3)]
  cloud = Cloud(List.filled(dimensions, marker) + place + shuffled, dimensions)
  expect cloud.compare(cloud.distance(0, 1), cloud.distance(0, 2)) == 0
}

test "the excess tells apart two points that are equally far in an F64" {
  cloud = Cloud([each(1e20, -3.4e38, -F64.max_value()), 0.0, 0.5, 3.0, each(0.5, 0.75), 4.0], 2)
  (excess, error) = cloud.excess(cloud.distance(0, 1), cloud.point(2))
  expect excess.abs() > 1e6 * error
}

test "a distance only falls short of a ball whose points are all farther" (seed: u32) {
  var rng = random.new(seed)
  cloud = far_cloud(edit rng, 6)
  squares = List.filled_by(6, point => true_square(cloud.point(0), cloud.point(point)))

  // The ball is around point 2, and just holds point 3.
  radius = if rng.chance(0.2) { 0.0 } else { cloud.round_up(cloud.distance(2, 3)) }
  for end in 1..6 {
    if cloud.falls_short(cloud.distance(0, end), cloud.point(2), radius) {
      expect squares[end].compare(squares[2]) < 0
      expect radius == 0.0 or squares[end].compare(squares[3]) < 0
    }
  }
}

test "a distance falls short of a ball that's just behind its end, however far that is" {
  cloud = Cloud([each(-5.0, -999_999.0, -3.4e38), 1.0, 3.0], 1)
  expect cloud.falls_short(cloud.distance(0, 1), cloud.point(2), 1.99)
  expect not cloud.falls_short(cloud.distance(0, 1), cloud.point(2), 2.0)
}

test "a spare length counts even if it's too small to be shrunk" {
  cloud = Cloud([-3.4e38, 1e-300, 2e-300], 1)
  expect cloud.falls_short(cloud.distance(0, 1), cloud.point(2), 0.9e-300)
  expect not cloud.falls_short(cloud.distance(0, 1), cloud.point(2), 1e-300)
}
