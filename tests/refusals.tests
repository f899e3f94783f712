import dbscan { BadDigits, Points, Problem }
import ./cases { on_a_line, tight_and_loose }

test "points that have no meaning are refused" {
  expect Points([1], [], each(0, -1)) fails :no_dimensions
  expect Points([1, 2], [0.0, 0.0, 0.0], each(1, 2, Int.max_value())) fails :wrong_size(_)
  expect Points([7, 8, 7], [1.0, 2.0, 3.0], 1) fails :repeated_id(7)
  bad = each(F64.nan(), F64.infinity(), -F64.infinity())
  expect Points([7, 8], [0.0, 0.0, bad, 0.0], 2) fails :not_finite(8)
}

test "a bad coordinate is found anywhere in a large table, and the first is named" {
  unit = each(1.0, 1e307)
  var coordinates = List.filled_by(600 * 35, i => F64(i % 11) * unit)
  at = each(0, 31, 34, 256 * 35 - 1, 256 * 35, 600 * 35 - 2)
  coordinates[at] = each(F64.nan(), -F64.infinity())
  if each(false, true) { coordinates[600 * 35 - 1] = F64.infinity() }
  expect Points(List.filled_by(600, i => i - at / 35), coordinates, 35) fails :not_finite(0)
}

test "the first ID to be repeated is named" {
  expect Points([9, 3, 9, 3], [1.0, 2.0, 3.0, 4.0], 1) fails :repeated_id(9)
}

test "a radius that's negative or not a number is refused" {
  radius = each(-1.0, -5e-324, F64.nan())
  expect Points([1], [0.0], 1).neighbor_counts(radius) fails :bad_radius
  expect Points([1], [0.0], 1).cluster(radius, 1) fails :bad_radius
}

test "min_points below 1 is refused" {
  min_points = each(0, Int.min_value())
  expect Points([1], [0.0], 1).cluster(1.0, min_points) fails :bad_min_points
  expect Points([1], [0.0], 1).suggest_radius(min_points) fails :bad_min_points
}

test "no radius is suggested if none could make a core point" {
  expect Points([], [], 1).suggest_radius(1) fails :too_few_points
  expect Points([1, 2], [0.0, 1.0], 1).suggest_radius(3) fails :too_few_points
}

test "fewer than 1 digit is refused, after what any suggestion refuses" {
  points = on_a_line([0.0, 1.0, 3.0, 6.0, 10.4375])
  digits = each(0, -1, Int.min_value())
  expect points.suggest_rounded_radius(2, digits) fails BadDigits {}
  expect on_a_line([5.0, 5.0]).suggest_rounded_radius(2, digits) fails BadDigits {}
  expect points.suggest_rounded_radius(0, digits) fails :bad_min_points
  expect points.suggest_rounded_radius(6, each(3, 0)) fails :too_few_points
  expect "{BadDigits {}}" == "the number of digits has to be at least 1"
}

test "a refusal names the point at fault" {
  expect "{Problem.repeated_id(7)}" == "two points have the ID 7"
}

test "no ladder is suggested where no radius is, or if no core radius remains" {
  expect tight_and_loose().suggest_ladder(0) fails :bad_min_points
  expect tight_and_loose().suggest_ladder(12) fails :too_few_points
  expect on_a_line([]).suggest_ladder(1) fails :too_few_points
  expect tight_and_loose().suggest_ladder(1) fails :no_core_radius
  expect on_a_line([5.0, 5.0, 9.0, 9.0]).suggest_ladder(2) fails :no_core_radius
  expect on_a_line([-1e308, -1e308, 1e308]).suggest_ladder(2) fails :no_core_radius
}

test "a ladder, min_points or min_size that has no meaning is refused, even with no points" {
  points = each(tight_and_loose(), on_a_line([]))
  bad = each(0.0, -0.0, -1.0, F64.infinity(), F64.nan())
  expect points.cluster_ladder([], 2, 3) fails :empty_ladder
  expect points.cluster_ladder([bad, 1.0], 2, 3) fails :bad_ladder_radius(0)
  expect points.cluster_ladder([2.0, 1.0, bad, bad], 2, 3) fails :bad_ladder_radius(2)
  expect points.cluster_ladder([1.0], 0, 3) fails :bad_min_points
  expect points.cluster_ladder([1.0], 2, 0) fails :bad_min_size
}

fn refusal_of<T: Owned>(call: fn() -> T fails Problem) -> Text {
  _ = call() catch problem { return "{problem}" }
  "nothing was refused"
}

test "points with several faults are refused for the first" {
  (ids, coordinates) = ([7, 7, 8], [0.0, 1.0, F64.nan()])
  expect refusal_of(() => Points(ids, coordinates, 0)) == "points need at least one dimension"
  expect refusal_of(() => Points(ids, coordinates, 2))
    == "3 coordinates don't make 3 points of 2 dimensions"
  expect refusal_of(() => Points(ids, coordinates, 1))
    == "point 8 has a coordinate that's infinite or not a number"
}

test "a call over a ladder with several faults is refused for the first" {
  points = on_a_line([0.0, 1.0])
  expect refusal_of(() => points.cluster_ladder([], 0, 0)) == "the ladder needs at least one radius"
  expect refusal_of(() => points.cluster_ladder([1.0, F64.nan()], 0, 0))
    == "the ladder's radius at index 1 has to be finite and above zero"
  expect refusal_of(() => points.cluster_ladder([1.0], 0, 0)) == "min_points has to be at least 1"
  expect refusal_of(() => points.cluster_ladder([1.0], 1, 0)) == "min_size has to be at least 1"
}
