import dbscan { Points }
import random
import ../engine/samples { Shape }
import ./cases { Case, on_a_line }
import ./plain

fn expect_plain_radii(case: Case, min_points: Int) {
  radii = case.prepared().core_radii(min_points)
  for i, point in case.points {
    square = case.points.map(other => plain.square(point, other)).sorted()[min_points - 1]
    nearest = F64(square).sqrt()
    expect nearest.nextafter(0.0) <= radii[i] <= nearest.nextafter(1e99).nextafter(1e99)
  }
}

test "core radii are the plain version's distances" (seed: u32, shape: Shape) {
  case = Case(seed, shape)
  expect_plain_radii(case, min(case.min_points, case.points.size))
}

test "a large min_points has the plain version's distances too" (seed: u32, shape: Shape) {
  case = Case(seed, shape)
  min_points = case.points.size - Int(seed) % case.points.size.ceil_div(2)
  expect_plain_radii(case, min_points)
}

test "points with many copies have a core radius of zero" {
  set_time_limit(120s)
  coordinates = List.filled(1200, 0.5) + List.filled_by(40, i => F64(i + 1))
  points = Points(List.filled_by(1240, i => i), coordinates, 1)
  radii = points.core_radii(each(41, 100, 1200))
  expect radii[..1200].all(radius => radius == 0.0)
  expect radii[1200..] == List.filled_by(40, i => F64(i) + 0.5)
}

test "a point becomes core exactly at its core radius" (seed: u32, shape: Shape, is_whole: Bool) {
  case = Case(seed, shape)
  min_points = min(case.min_points, case.points.size)
  points = case.prepared(if is_whole { 1.0 } else { 0.1 })
  radii = points.core_radii(min_points)
  chosen = radii[seed % radii.size]
  for radius in [chosen, chosen.nextafter(0.0)] {
    expect points.neighbor_counts(radius).map(count => count >= min_points)
      == radii.map(needed => needed <= radius)
  }
}

test "the suggestion makes most points core, in any order" (seed: u32, shape: Shape) {
  var case = Case(seed, shape), rng = random.new(seed)
  min_points = min(case.min_points, case.points.size)
  radius = case.prepared(0.1).suggest_radius(min_points)
  rng.shuffle(edit case.points)
  points = case.prepared(0.1)
  expect points.suggest_radius(min_points) == radius
  cores = points.cluster(radius, min_points).labels.count(label => label.role is :core)
  expect 2 * cores > case.points.size
}

test "repeated rows make the suggestion zero only if every core radius is" (
  seed: u32,
  shape: Shape,
) {
  var case = Case(seed, shape), rng = random.new(seed)
  share = [0.1, 0.5, 0.9, 1.0][rng.below(4)]
  var rows = List<List<Int>>()
  for point in case.points.first_items(30) {
    times = if rng.chance(share) { case.min_points + rng.below(2) } else { rng.between(1, 3) }
    rows.grow_by(times, point.place)
  }

  case.points = List.filled_by(rows.size, id => plain.Point { id, place: rows[id] })
  (min_points, unit) = (min(case.min_points, rows.size), [1.0, 0.1][rng.below(2)])
  points = case.prepared(unit)
  radius = points.suggest_radius(min_points)
  expect radius == plain.suggestion(points.core_radii(min_points))
  expect (radius == 0.0) == rows.all(row => rows.count(other => other == row) >= min_points)
  expect 2 * points.neighbor_counts(radius).count(count => count >= min_points) > rows.size

  rng.shuffle(edit case.points)
  expect case.prepared(unit).suggest_radius(min_points) == radius
}

test "the suggestion keeps two uneven rows whole, and leaves out the strays" {
  row: List<F64> = [0.0, 1.0, 3.0, 4.0, 7.0, 9.0, 10.0, 12.0]
  coordinates = row + row.map(x => x + 100.0) + [50.0, -70.0, 1e9]
  points = Points(List.filled_by(19, i => i), coordinates, 1)
  expect points.suggest_radius(3) == 3.0

  found = points.cluster(3.0, 3)
  expect found.groups == [[0, 1, 2, 3, 4, 5, 6, 7], [8, 9, 10, 11, 12, 13, 14, 15]]
  expect found.strays == [16, 17, 18]
}

test "six copies don't drag the suggestion to zero" {
  points = on_a_line([0.0, 0.0, 0.0, 0.0, 0.0, 0.0, 10.0, 11.0, 12.0, 13.0, 50.0])
  expect points.core_radii(2) == [0.0, 0.0, 0.0, 0.0, 0.0, 0.0, 1.0, 1.0, 1.0, 1.0, 37.0]
  expect points.suggest_radius(2) == 1.0

  found = points.cluster(1.0, 2)
  expect found.groups == [[1, 2, 3, 4, 5, 6], [7, 8, 9, 10]]
  expect found.strays == [11]
}

test "copies that are left out are still the others' neighbors" {
  points = on_a_line([0.0, 0.0, 0.0, 1.0, 2.0, 2.0, 2.0, 10.0, 10.0, 10.0, 11.0, 30.0])
  expect points.core_radii(3).filter(radius => radius > 0.0) == [1.0, 1.0, 20.0]
  expect points.suggest_radius(3) == 1.0

  found = points.cluster(1.0, 3)
  expect found.groups == [[1, 2, 3, 4, 5, 6, 7], [8, 9, 10, 11]]
  expect found.strays == [12]
}

test "copies are left out even if they're fewer than half" {
  points = on_a_line([0.0, 0.0, 0.0, 0.0, 20.0, 22.0, 24.0, 26.0, 33.0])
  expect points.suggest_radius(2) == 2.0

  found = points.cluster(2.0, 2)
  expect found.groups == [[1, 2, 3, 4], [5, 6, 7, 8]]
  expect found.strays == [9]
}

test "the suggestion is zero if no radius remains" {
  expect on_a_line([5.0, 5.0, 9.0, 9.0]).suggest_radius(2) == 0.0
  expect on_a_line([1.0, 2.0, 4.0]).suggest_radius(1) == 0.0
  expect on_a_line([0.0, -0.0, 9.0, 9.0]).suggest_radius(2) == 0.0
}

test "copies that are too few to be core remain" {
  points = on_a_line([0.0, 0.0, 4.0, 4.0, 9.0])
  expect points.core_radii(3) == [4.0, 4.0, 4.0, 4.0, 5.0]
  expect points.suggest_radius(3) == 4.0
}

test "a point that remains alone sets the suggestion, however far off it is" {
  points = on_a_line([0.0, 0.0, 0.0, 7.0])
  expect points.suggest_radius(3) == 7.0
  expect points.cluster(7.0, 3).groups == [[1, 2, 3, 4]]
  expect on_a_line([-1e308, -1e308, 1e308]).suggest_radius(2) == F64.infinity()
}

test "a radius that's tiny but not zero remains" {
  points = on_a_line([0.0, 5e-324, 1e-323, 5.0, 6.0])
  expect points.core_radii(2) == [5e-324, 5e-324, 5e-324, 1.0, 1.0]
  expect points.suggest_radius(2) == 5e-324
}

test "the corners of two grids of copies set the suggestion, in any order" {
  set_time_limit(120s)
  var rows: List<List<F64>> = [[50.0, 50.0]], rng = random.new(1)
  for left in [0, 100] {
    for x in 0..10 {
      for y in 0..10 {
        is_corner = x % 9 == 0 and y % 9 == 0
        rows.grow_by(if is_corner { 1 } else { 50 }, [F64(left + x), F64(y)])
      }
    }
  }

  if each(false, true) { rng.shuffle(edit rows) }
  points = Points(List.filled_by(9609, i => i + 1), rows.flatten(), 2)
  expect points.suggest_radius(10) == 1.0

  found = points.cluster(1.0, 10)
  expect found.groups.map(ids => ids.size) == [4804, 4804]
  expect found.strays.map(id => rows[id - 1]) == [[50.0, 50.0]]
}

test "the suggested ladder runs from the lowest core radius that isn't zero to twice the highest" {
  points = on_a_line([0.0, 0.0, 10.0, 11.0, 523.0, 262_667.0])
  expect points.core_radii(2) == [0.0, 0.0, 1.0, 1.0, 512.0, 262_144.0]
  expect points.suggest_ladder(2) == List.filled_by(20, rung => F64(1 << rung))
}

test "one far point in a hundred doesn't stretch the suggested ladder" {
  ladder = on_a_line(List.filled_by(99, i => F64(4 * i)) + [1e6]).suggest_ladder(2)
  expect ladder.size == 20 and ladder[0] == 4.0 and ladder[19] == 8.0
}

test "a core radius that overflows is left out of the ladder" {
  ladder = on_a_line([-1.5e308, 1e308, 1.25e308]).suggest_ladder(2)
  expect ladder[0] == 1.25e308 - 1e308 and ladder[19] == 2.0 * ladder[0]
}

test "shuffling doesn't change the suggested ladder" (seed: u32, shape: Shape) {
  var case = Case(seed, shape), rng = random.new(seed)
  min_points = min(case.min_points, case.points.size)
  before = case.prepared(0.1)
  rng.shuffle(edit case.points)
  if before.core_radii(min_points).all(radius => radius == 0.0) {
    expect case.prepared(0.1).suggest_ladder(min_points) fails :no_core_radius
  } else {
    expect case.prepared(0.1).suggest_ladder(min_points) == before.suggest_ladder(min_points)
  }
}

test "README.md's first example gives two groups and a stray" {
  coordinates: List<F64> = [0, 0, 0, 1, 1, 0, 9, 9, 9, 8, 8, 9, 40, -40]
  points = Points([1, 2, 3, 4, 5, 6, 7], coordinates, 2)
  radius = points.suggest_radius(3)
  expect radius == 1.4142135623730951

  found = points.cluster(radius, 3)
  expect found.groups == [[1, 2, 3], [4, 5, 6]] and found.strays == [7]
}
