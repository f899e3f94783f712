import dbscan { Points }
import random
import ../engine/samples { Shape }
import ./cases { Case, on_a_line }
import ./plain_rounding

fn rounded(places: [F64], digits: Int) -> F64 {
  on_a_line(places).suggest_rounded_radius(2, digits)
}

test "the suggestion is rounded to as many digits as are asked for" {
  places: List<F64> = [0.0, 1.0, 3.0, 6.0, 10.4375]
  expect on_a_line(places).suggest_radius(2) == 4.4375
  expect [1, 2, 3, 4].map(digits => rounded(places, digits)) == [4.0, 4.4, 4.44, 4.438]
  expect rounded(places, each(5, 17, 1_000_000, Int.max_value())) == 4.4375
}

test "clustering goes by the rounded radius" {
  points = on_a_line([0.0, 1.0, 3.0, 6.0, 10.4375])
  found = points.cluster(points.suggest_rounded_radius(2, 2), 2)
  expect found.groups == [[1, 2, 3, 4]] and found.strays == [5]
  expect points.cluster(points.suggest_rounded_radius(2, 3), 2).groups == [[1, 2, 3, 4, 5]]
}

test "an exact half rounds up" {
  expect rounded([0.0, 2.5], 1) == 3.0
  expect rounded([0.0, 0.125], 2) == 0.13

  // Here most points would be core at 4 as well.
  expect rounded([0.0, 1.0, 3.0, 6.0, 10.5], 1) == 5.0
}

test "the exact value is rounded, and not its printed form" {
  places: List<F64> = [-0.1875, -0.15625, -0.09375, 0.0, 0.15]
  expect on_a_line(places).suggest_radius(2) == 0.15
  expect rounded(places, 1) == 0.1 and rounded(places, 2) == 0.15
}

test "a square root is rounded, even up to the next power of ten" {
  points = Points([1, 2], [0.0, 0.0, 1.0, 2.0], 2)
  expect points.suggest_rounded_radius(2, 3) == 2.24
  expect points.suggest_rounded_radius(2, 17) == 2.23606797749979
  expect Points([1, 2], [0.0, 0.0, 9.0, 4.0], 2).suggest_rounded_radius(2, 1) == 10.0
}

test "digits are significant ones, at any scale" {
  expect rounded([0.0, 123_456_789.0], 4) == 123_500_000.0
  expect rounded([0.0, 0.000012389], 3) == 0.0000124
  expect rounded([0.0, 5e-324], 1) == 5e-324
}

test "zero and infinity stay, and a decimal that's too large is infinite" {
  expect rounded([5.0, 5.0, 9.0, 9.0], 3) == 0.0
  expect rounded([-1e308, 1e308], 3) == F64.infinity()
  expect rounded([0.0, 1.76e308], 3) == 1.76e308
  expect rounded([0.0, 1.76e308], 2) == F64.infinity()
}

test "the suggestion is rounded up if the nearest would leave no more than half core" {
  expect rounded([0.0, 2.4], 1) == 3.0
  expect rounded([0.0, 0.15], 1) == 0.2
  expect rounded([0.0, 9.4], 1) == 10.0
  expect rounded([0.0, 1.74e308], 2) == F64.infinity()

  // At 2, exactly half are core, and then just over half.
  expect rounded([0.0, 2.0, 10.0, 12.25], 1) == 3.0
  expect rounded([0.0, 2.0, 3.5, 5.0, 7.25, 20.0, 22.25], 1) == 2.0
}

test "the suggestion is rounded up even if that merges groups" {
  points = on_a_line([0.0, 1.1, 3.0, 4.1])
  expect points.cluster(points.suggest_radius(2), 2).groups == [[1, 2], [3, 4]]
  expect points.suggest_rounded_radius(2, 1) == 2.0
  expect points.cluster(2.0, 2).groups == [[1, 2, 3, 4]]
}

test "copies and far strays both count in whether most points are core" {
  expect rounded([0.0, 0.0, 0.0, 10.0, 12.25], 1) == 2.0
  expect rounded([0.0, 0.0, 0.0, 10.0, 12.25, 1000.0], 1) == 3.0
}

test "a rounded suggestion is the plain one, and makes most points core, in any order" (
  seed: u32,
  shape: Shape,
) {
  var case = Case(seed, shape), rng = random.new(seed)
  (min_points, unit) = (min(case.min_points, case.points.size), [1.0, 0.1, 0.37][rng.below(3)])
  points = case.prepared(unit)
  (unrounded, radii) = (points.suggest_radius(min_points), points.core_radii(min_points))
  rng.shuffle(edit case.points)
  shuffled = case.prepared(unit)
  for digits in [1, rng.between(2, 18)] {
    radius = points.suggest_rounded_radius(min_points, digits)
    expect radius == plain_rounding.suggestion(unrounded, radii, digits)
    expect shuffled.suggest_rounded_radius(min_points, digits) == radius
    expect 2 * points.neighbor_counts(radius).count(count => count >= min_points) > radii.size
    expect (radius == 0.0) == (unrounded == 0.0)

    (printed, _) = radius.decimal_digits() else panic("the samples' radii are finite")
    expect "{printed}".size <= digits and "{radius}".to_float() == radius
  }
}
