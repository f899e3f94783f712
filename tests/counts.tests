import dbscan { Points }
import ../engine/samples { Shape }
import ./cases { Case }
import ./plain

test "neighbor counts match the plain version" (seed: u32, shape: Shape) {
  case = Case(seed, shape)
  expect case.prepared().neighbor_counts(case.radius())
    == plain.neighbor_counts(case.points, case.quarters)
}

test "a point counts itself, its copies, and points exactly one radius away" {
  points = Points([1, 2, 3, 4], [0.0, 0.0, 0.0, 0.0, 3.0, 4.0, 9.0, 9.0], 2)
  expect points.neighbor_counts(0.0) == [2, 2, 1, 1]
  expect points.neighbor_counts(4.999) == [2, 2, 1, 1]
  expect points.neighbor_counts(5.0) == [3, 3, 3, 1]
  expect points.neighbor_counts(F64.infinity()) == [4, 4, 4, 4]
}

test "the largest and smallest floats are told apart" {
  most = F64.max_value()
  points = Points([1, 2, 3, 4], [-most, 0.0, 5e-324, most], 1)
  expect points.neighbor_counts(0.0) == [1, 1, 1, 1]
  expect points.neighbor_counts(5e-324) == [1, 2, 2, 1]
  expect points.neighbor_counts(most) == [2, 4, 3, 3]
}

test "no points have no counts" {
  expect Points([], [], each(3, Int.max_value())).neighbor_counts(1.0) == []
}

// The origin is whole, so its copies' tile has cells of 1, however small everything else is.
test "copies of the origin have their neighbors among very small points" {
  unit = 1.0.ldexp(each(-50, -66, -70, -76, -90))
  places = List.filled_by(200, i => if i % 3 == 0 { 0 } else { 1000 + i })
  ids = List.filled_by(200, i => i)
  expect Points(ids, places.map(x => F64(x) * unit), 1).neighbor_counts(1100.0 * unit)
    == places.map(x => places.count(y => (x - y).abs() <= 1100))
}
