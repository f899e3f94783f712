import dbscan { Points }
import random
import ../engine/samples { Shape }
import ./cases { Case }
import ./plain

fn expect_plain_radii(case: Case, min_points: Int) {
  radii = case.prepared().core_radii(min_points)
  for i, point in case.points {
    square = case.points.map(other => plain.square(point, other)).sorted()[min_points - 1]
    nearest = F64(square).sqrt()
    expect nearest.nextafter(0.0) <= radii[i] <= nearest.nextafter(1e99).nextafter(1e99)
  }
}

test "core radii are the plain version's distances" (seed: u32, shape: Shape) {
  case = Case(seed, shape)
  expect_plain_radii(case, min(case.min_points, case.points.size))
}

test "a large min_points has the plain version's distances too" (seed: u32, shape: Shape) {
  case = Case(seed, shape)
  min_points = case.points.size - Int(seed) % case.points.size.ceil_div(2)
  expect_plain_radii(case, min_points)
}

test "points with many copies have a core radius of zero" {
  set_time_limit(120s)
  coordinates = List.filled(1200, 0.5) + List.filled_by(40, i => F64(i + 1))
  points = Points(List.filled_by(1240, i => i), coordinates, 1)
  radii = points.core_radii(each(41, 100, 1200))
  expect radii[..1200].all(radius => radius == 0.0)
  expect radii[1200..] == List.filled_by(40, i => F64(i) + 0.5)
}

test "a point becomes core exactly at its core radius" (seed: u32, shape: Shape, is_whole: Bool) {
  case = Case(seed, shape)
  min_points = min(case.min_points, case.points.size)
  points = case.prepared(if is_whole { 1.0 } else { 0.1 })
  radii = points.core_radii(min_points)
  chosen = radii[seed % radii.size]
  for radius in [chosen, chosen.nextafter(0.0)] {
    expect points.neighbor_counts(radius).map(count => count >= min_points)
      == radii.map(needed => needed <= radius)
  }
}

test "the suggestion makes most points core, in any order" (seed: u32, shape: Shape) {
  var case = Case(seed, shape), rng = random.new(seed)
  min_points = min(case.min_points, case.points.size)
  radius = case.prepared(0.1).suggest_radius(min_points)
  rng.shuffle(edit case.points)
  points = case.prepared(0.1)
  expect points.suggest_radius(min_points) == radius
  cores = points.cluster(radius, min_points).labels.count(label => label.role is :core)
  expect 2 * cores > case.points.size
}

test "the suggestion keeps two uneven rows whole, and leaves out the strays" {
  row: List<F64> = [0.0, 1.0, 3.0, 4.0, 7.0, 9.0, 10.0, 12.0]
  coordinates = row + row.map(x => x + 100.0) + [50.0, -70.0, 1e9]
  points = Points(List.filled_by(19, i => i), coordinates, 1)
  expect points.suggest_radius(3) == 3.0

  found = points.cluster(3.0, 3)
  expect found.groups == [[0, 1, 2, 3, 4, 5, 6, 7], [8, 9, 10, 11, 12, 13, 14, 15]]
  expect found.strays == [16, 17, 18]
}
